// What a gardener fills in once they have their packets.
import calls { Edit }
import editing { Draft }
import icons { Icon }
import widgets/toasts
import ../../src/growing { Garden }
import ../../src/replies { Reply }
import ../../src/state { LongText }
import ../../src/trials { Summary }
import ./question_card { QuestionCard }
import ./saving
import ./wording

pub view HarvestReport(trial: Summary, garden: Garden, reply: Reply) {
  live is_open = trial.phase is not :closed

  if garden.status is :failed {
    <div class="card stack">
      <h2>"Pole! Your crop failed"</h2>
      <p>"Thank you for saying so. A failed crop doesn't count against any variety."</p>
      if @is_open {
        <button on.click={await set_failed(trial.id, false)}>"It grew after all"</button>
      }
    </div>
  } else {
    if @is_open {
      <p class="notice">
        <Icon name={icons.eye}/>
        {wording.answers_warning}
      </p>
    }
    <div class="questions">
      for answer in reply.answers {
        <QuestionCard
          trial_id={trial.id}
          choices={trial.my_letters}
          answer={answer}
          is_open={@is_open}
        />
      }
    </div>
    if @is_open and reply.answers.all(answer => answer.order.is_empty()) {
      <div class="row">
        <span class="muted">"Lost it to goats, drought or a flood?"</span>
        <button on.click={await set_failed(trial.id, true)}>"My crop failed"</button>
      </div>
    }
  }
}

fn set_failed(trial_id: Text, has_failed: Bool) {
  await saving.press(
    () => await Server.replies.set_failed(trial_id, has_failed),
    () => ((await Server.growing.mine(trial_id))?.status == :failed) == has_failed,
  )
}

pub view OwnNote(trial: Summary, garden: Garden, reply: Reply) {
  has_note = not reply.note.is_blank()

  if trial.phase is not :closed {
    // A note outlasts a handover that's undone.
    if has_note or garden.status is not :reserved { <NoteForm trial={trial} reply={reply}/> }
  } else if has_note {
    <div class="card stack">
      <h2>"Your note for {trial.coordinator}"</h2>
      <p class="typed">{reply.note}</p>
    </div>
  }
}

view NoteForm(trial: Summary, reply: Reply) {
  var draft = Draft.of(reply.note)

  fn save(edited: Edit<LongText>) {
    await saving.change(
      typed: @draft.value(),
      save: () => await Server.replies.write_note(trial.id, edited),
      fetch: () => (await Server.replies.mine(trial.id)).note,
    )
    toasts.show("Your note is saved.", kind: :success)
  }

  <form
    class="card"
    edits={edit @draft}
    key={trial.id}
    on.submit={await save(form) catch saving.Unsaved(press) {
      form.reset()
      await press.refuse(typed => @draft.set(typed))
    }}
  >
    <div>
      <label>
        "A note for {trial.coordinator}"
        <textarea rows="2" placeholder="Pests, bolting, how you cooked them…" value={edit @draft}/>
      </label>
    </div>
    <button>"Save note"</button>
  </form>
}
