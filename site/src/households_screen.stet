// The coordinator's list of households, for the table where packets are handed out.
import calls
import extra/data_table { DataTable, FilterOption }
import widgets/dialog
import ../../src/households { Grower, Progress }
import ../../src/trials
import ./layout { Shell }
import ./letter_views { LetterTag }
import ./saving
import ./trial_header { TrialHeader }
import ./wording

table label_of(progress: Progress) -> Str {
  :to_collect    => "To collect"
  :growing       => "Growing"
  :half_answered => "Answered one"
  :answered      => "Answered both"
  :failed        => "Crop failed"
}

table tone_of(progress: Progress) -> Literal {
  :to_collect => "warning"
  :answered   => "success"
  :failed     => "danger"
  else        => ""
}

pub fn owes_answer(progress: Progress) -> Bool { progress is not :answered | :failed }

pub view ProgressBadge(progress: Progress) {
  <span class="badge {tone_of(progress)}">{label_of(progress)}</span>
}

view HouseholdsScreen(id: Text, edit paper: Bool = false) at "/trials/{id}/households" in Shell {
  live trial = await Server.trials.one(id)
  live growers = await Server.households.list(id)
  live shown = @growers.filter(it => not @paper or it.card is not none)
  live options = Progress.all.map(it => FilterOption { value: it.name, label: label_of(it) })
  live columns = [
    data_table.column("name", "Gardener", cell_class: "wrap"),
    data_table.column("area", "Neighbourhood", cell_class: "wrap"),
    data_table.column("packets", "Packets", has_data: false),
    data_table.column("progress", "Progress", options: @options),
    data_table.column("card", "Card"),
    data_table.column("phone", "Phone", cell_class: "wrap"),
    data_table.actions_column("Actions", width: 210),
  ]
  live table = data_table.table(@shown, it => it.place.gardener_id, @columns, default_sort: "name")

  <TrialHeader trial={@trial}/>
  <DataTable
    table={@table}
    label="Who is growing what"
    empty={if @paper { "Nobody is on paper." } else { "Nobody has joined yet." }}
  >
    view filters() {
      <label><input type="checkbox" checked={edit @paper}/>"Only paper households"</label>
    }

    view cell(grower, field) {
      match field {
        "packets" => <span class="letters">
          for letter in grower.place.letters { <LetterTag letter={letter}/> }
        </span>
        "progress" => <ProgressBadge progress={grower.progress}/>
        "card" => if grower.card is some(number) {
          <a href="/trials/{id}/paper/{number}">"Card {number}"</a>
        }
        "actions" => if @trial.phase is not :closed {
          <ReleaseButton trial_id={id} grower={grower}/>
          <HandoverButton trial_id={id} grower={grower}/>
        }
        else => "{@table.cell_text(grower, field)}"
      }
    }
  </DataTable>
}

view ReleaseButton(trial_id: Text, grower: Grower) {
  live decision = calls.deciding_on(grower.place)
  live name = wording.household(grower)

  action release() {
    skip if running

    detail = "They'll lose their place, and their three packets will go back in stock."
    if await dialog.confirm(
      "Release {@name}'s packets?",
      detail,
      accept: "Release packets",
      is_destructive: true,
    ) {
      seen = @decision.seen
      await saving.press(
        () => await Server.households.release(trial_id, seen),
        () => await progress_now(trial_id, grower) is none,
      )
    }
  }

  if grower.progress is :to_collect {
    <button class="ghost small" aria-label="Release {@name}'s packets" on.click={release()}>
      "Release"
    </button>
  }
}

pub view HandoverButton(trial_id: Text, grower: Grower) {
  live decision = calls.deciding_on(grower.place)
  live name = wording.household(grower)

  fn hand_over() {
    seen = @decision.seen
    await saving.press(
      () => await Server.households.hand_over(trial_id, seen),
      () => await progress_now(trial_id, grower) is some(progress) and progress is not :to_collect,
    )
  }

  fn undo_handover() {
    seen = @decision.seen
    await saving.press(
      () => await Server.households.undo_handover(trial_id, seen),
      () => await progress_now(trial_id, grower) == :to_collect,
    )
  }

  if grower.progress is :to_collect {
    <button class="small" aria-label="Hand over to {@name}" on.click={await hand_over()}>
      "Hand over"
    </button>
  } else if grower.progress is :growing {
    <button
      class="ghost small"
      aria-label="Undo handover to {@name}"
      on.click={await undo_handover()}
    >
      "Undo handover"
    </button>
  }
}

// Returns none if the household has left the trial.
fn progress_now(trial_id: Text, grower: Grower) -> Progress? {
  growers = await Server.households.list(trial_id)
  growers.first_where(it => it.place.gardener_id == grower.place.gardener_id)?.progress
}
