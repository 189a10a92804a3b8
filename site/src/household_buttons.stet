// The buttons with which a coordinator hands over a household's packets, or releases them.
import calls
import widgets/dialog
import ../../src/households { Grower, Progress }
import ./saving
import ./wording

pub view ReleaseButton(trial_id: Text, grower: Grower) {
  live decision = calls.deciding_on(grower.place)
  live name = wording.household(grower)

  action release() {
    skip if running

    detail = "They'll lose their place, and their three packets will go back in stock."
    if await dialog.confirm(
      "Release {@name}'s packets?",
      detail,
      accept: "Release packets",
      is_destructive: true,
    ) {
      seen = @decision.seen
      await saving.press(
        () => await Server.households.release(trial_id, seen),
        () => await progress_now(trial_id, grower) is none,
      )
    }
  }

  if grower.progress is :to_collect {
    <button class="ghost small" aria-label="Release {@name}'s packets" on.click={release()}>
      "Release"
    </button>
  }
}

pub view HandoverButton(trial_id: Text, grower: Grower) {
  live decision = calls.deciding_on(grower.place)
  live name = wording.household(grower)

  fn hand_over() {
    seen = @decision.seen
    await saving.press(
      () => await Server.households.hand_over(trial_id, seen),
      () => await progress_now(trial_id, grower) is some(progress) and progress is not :to_collect,
    )
  }

  fn undo_handover() {
    seen = @decision.seen
    await saving.press(
      () => await Server.households.undo_handover(trial_id, seen),
      () => await progress_now(trial_id, grower) == :to_collect,
    )
  }

  if grower.progress is :to_collect {
    <button class="small" aria-label="Hand over to {@name}" on.click={await hand_over()}>
      "Hand over"
    </button>
  } else if grower.progress is :growing {
    <button
      class="ghost small"
      aria-label="Undo handover to {@name}"
      on.click={await undo_handover()}
    >
      "Undo handover"
    </button>
  }
}

// Returns none if the household has left the trial.
fn progress_now(trial_id: Text, grower: Grower) -> Progress? {
  growers = await Server.households.list(trial_id)
  growers.first_where(it => it.place.gardener_id == grower.place.gardener_id)?.progress
}
