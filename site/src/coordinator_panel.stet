// What a coordinator can do next with their trial.
import calls
import router
import widgets/dialog
import ../../src/trials { Summary }

pub view CoordinatorPanel(trial: Summary) {
  if trial.phase is :draft { <DraftSteps trial={trial}/> }
}

view DraftSteps(trial: Summary) {
  live decision = calls.deciding_on(trial.details)

  action delete() {
    skip if running

    if await dialog.confirm("Delete this draft?", accept: "Delete", is_destructive: true) {
      await Server.trials.delete(trial.id, @decision.seen)
      router.replace("/")
    }
  }

  <div class="card stack">
    <h2>"Get ready to open"</h2>
    <ol class="steps">
      <li>
        <a href="/trials/{trial.id}/seed">"List your seed"</a>". Each variety is given a letter."
      </li>
      <li>"Put just that letter on each of its packets."</li>
      <li>"Open the trial. Each gardener who joins is assigned three."</li>
    </ol>
    <p class="muted">
      "So far: {trial.varieties.with_noun("variety", "varieties")}, "
      "with seed for up to {trial.room.with_noun("household", "households")}."
    </p>
    <div class="row">
      <button class="primary" on.click={await Server.trials.open(trial.id)}>
        "Open to gardeners"
      </button>
      <a class="button" href="/trials/{trial.id}/edit">"Edit details"</a>
      <button class="ghost end" on.click={delete()}>"Delete draft"</button>
    </div>
  </div>
}
