// What a coordinator can do next with their trial.
import calls
import router
import widgets/dialog
import ../../src/forecast { Forecast }
import ../../src/households
import ../../src/trials { Summary }
import ./forecast_view { Figures, SeedForecast }
import ./wording

pub view CoordinatorPanel(trial: Summary) {
  if trial.phase is :draft { <DraftPanel trial={trial}/> } else { <Turnout trial={trial}/> }
}

view DraftPanel(trial: Summary) {
  live loaded = Server.forecast.of_trial(trial.id)

  if @loaded is some(figures) { <DraftSteps trial={trial} figures={figures}/> }
}

view DraftSteps(trial: Summary, figures: Forecast) {
  live decision = calls.deciding_on((trial, figures))

  action delete() {
    skip if running

    if await dialog.confirm("Delete this draft?", accept: "Delete", is_destructive: true) {
      await Server.trials.delete(trial.id, @decision.seen)
      router.replace("/")
    }
  }

  <div class="card stack">
    <h2>"Get ready to open"</h2>
    <ol class="steps">
      <li>
        <a href="/trials/{trial.id}/seed">"List your seed"</a>". Each variety is given a letter."
      </li>
      <li>"Put just that letter on each of its packets."</li>
      <li>"Open the trial. Each gardener who joins is assigned three."</li>
    </ol>
    <p class="muted">"So far: {trial.varieties.with_noun("variety", "varieties")}."</p>
    <Figures figures={figures} is_draft={true}/>
    <div class="row">
      <button class="primary" on.click={await Server.trials.open(trial.id)}>
        "Open to gardeners"
      </button>
      <button class="ghost end" on.click={delete()}>"Delete draft"</button>
    </div>
  </div>
}

view Turnout(trial: Summary) {
  live listed = Server.households.list(trial.id)

  growers = @listed else return

  <dl class="card stats">
    <div><dt>"Households"</dt><dd>"{growers.size}"</dd></div>
    <div><dt>"To collect"</dt><dd>"{growers.count(it => it.progress is :to_collect)}"</dd></div>
    <div><dt>"Answered both"</dt><dd>"{growers.count(it => it.progress is :answered)}"</dd></div>
    <div><dt>"Crops failed"</dt><dd>"{growers.count(it => it.progress is :failed)}"</dd></div>
  </dl>
  <SeedForecast trial={trial}/>

  writers = growers.filter(grower => not grower.note.is_blank())

  if not writers.is_empty() {
    <div class="card stack">
      <h2>"Notes from the gardens"</h2>
      <ul class="list notes">
        for grower in writers key grower.place.gardener_id {
          <li>
            <div>
              <p class="typed">{grower.note}</p>
              <small>
                "{wording.household(grower)}, {grower.area} · {grower.place.letters.join(" ")}"
              </small>
            </div>
          </li>
        }
      </ul>
    </div>
  }
}

pub view Closing(trial: Summary) {
  live decision = calls.deciding_on(trial.households)

  action close() {
    skip if running

    answers = trial.answers  // The trial may be redrawn while they're being asked.
    detail = "It has {answers} of a possible {2 * trial.households} answers. "
      + "No more can be given, and this can't be undone."
    if await dialog.confirm(
      "Close this trial?",
      detail,
      accept: "Close and reveal",
      is_destructive: true,
    ) {
      await Server.trials.close(trial.id, @decision.seen, answers)
    }
  }

  <div class="card stack">
    <h2>"When the replies are in"</h2>
    <p>"Closing the trial shows everyone the names and the results."</p>
    <button on.click={close()}>"Close the trial"</button>
  </div>
}
