// A sheet of labels to print and stick on the packets. It has letters, and never names.
import icons { Icon }
import ../../src/seeds
import ../../src/trials
import ./layout { Shell }

// A page with thousands of labels would freeze a phone.
const most_per_variety = 100

view LabelsScreen(id: Text) at "/trials/{id}/labels" in Shell {
  live trial = await Server.trials.one(id)
  live all = await Server.seeds.list(id)

  <title>"Packet labels"</title>
  <header class="screen-only">
    <hgroup>
      <h1>"Packet labels"</h1>
      <p>"Repack each variety in plain envelopes, and stick its letter on each."</p>
    </hgroup>
    <a class="button" href="/trials/{id}/seed">"Back to the seed"</a>
    <button class="primary" on.click={Window.print()}><Icon name={icons.printer}/>"Print"</button>
  </header>
  if @all.any(seed => seed.lot.packets > most_per_variety) {
    <p class="alert screen-only">
      "This has up to {most_per_variety} of each letter. Print it again for more."
    </p>
  }
  <ul class="labels">
    for seed in @all {
      for number in 0..min(seed.lot.packets, most_per_variety) key number {
        <li><strong>{seed.letter}</strong><small>{@trial.details.title}</small></li>
      }
    }
  </ul>
}
