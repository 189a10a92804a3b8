// What a coordinator can do next with their trial.
import calls
import router
import widgets/dialog
import ../../src/trials { Summary }

pub view CoordinatorPanel(trial: Summary) {
  if trial.phase is :draft { <DraftSteps trial={trial}/> }
}

view DraftSteps(trial: Summary) {
  live decision = calls.deciding_on(trial.details)

  action delete() {
    skip if running

    if await dialog.confirm("Delete this draft?", accept: "Delete", is_destructive: true) {
      await Server.trials.delete(trial.id, @decision.seen)
      router.replace("/")
    }
  }

  <div class="card stack">
    <h2>"Get ready to open"</h2>
    <div class="row">
      <a class="button" href="/trials/{trial.id}/edit">"Edit details"</a>
      <button class="ghost end" on.click={delete()}>"Delete draft"</button>
    </div>
  </div>
}
