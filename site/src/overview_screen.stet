// A trial's first screen. What it offers depends on who is looking.
import icons { Icon }
import ../../src/growing
import ../../src/replies
import ../../src/trials { Summary }
import ./coordinator_panel { Closing, CoordinatorPanel }
import ./gardener_panel { GardenerPanel }
import ./layout { Shell }
import ./trial_header { TrialHeader }
import ./wording

view OverviewScreen(id: Text) at "/trials/{id}" in Shell {
  live trial = await Server.trials.one(id)
  live garden = await Server.growing.mine(id)
  live reply = await Server.replies.mine(id)

  <TrialHeader trial={@trial}/>
  <div class="overview">
    <div class="stack">
      if @trial.phase is :closed {
        <div class="card row">
          <h2>"The names and results are out"</h2>
          <a class="button primary end" href="/trials/{id}/results">"See which did best"</a>
        </div>
      }
      if @trial.is_mine {
        <CoordinatorPanel trial={@trial}/>
      } else {
        <GardenerPanel trial={@trial} garden={@garden} reply={@reply}/>
      }
      if @trial.may_close { <Closing trial={@trial}/> }
    </div>
    <About trial={@trial}/>
  </div>
}

view About(trial: Summary) {
  details = trial.details

  <aside class="about stack">
    <dl>
      <dt><Icon name={icons.map_pin}/>"Collect packets"</dt>
      <dd>{details.pickup}</dd>
      <dt><Icon name={icons.calendar}/>"Last day to join"</dt>
      <dd>{wording.day(details.join_by)}</dd>
      <dt><Icon name={icons.calendar_check}/>"Replies due"</dt>
      <dd>{wording.day(details.reply_by)}</dd>
      if not details.instructions.is_blank() {
        <dt><Icon name={icons.shovel}/>"How to grow them"</dt>
        <dd class="typed">{details.instructions}</dd>
      }
    </dl>
    if trial.is_mine {
      if trial.phase is :closed {
        <a class="button" href="/trials/{trial.id}/again">"Run it again"</a>
      } else {
        <a class="button" href="/trials/{trial.id}/edit">"Edit details"</a>
      }
    }
  </aside>
}
