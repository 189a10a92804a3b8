// Typing in the cards that come back, one after another. These screens show letters, and never a
// variety's name or a score.
import calls { Edit }
import editing { Draft }
import json { Json }
import page
import router
import widgets/toasts
import ../../src/cards { Card, Entry, Ticks }
import ../../src/households
import ../../src/letters { Letter }
import ../../src/ranking { Question }
import ../../src/trials
import ./layout { Field, Shell }
import ./letter_views { LetterTag }
import ./progress_views { owes_answer }
import ./saving
import ./unsaved
import ./wording

type CardNumber = Int where it >= 1, "Enter the number that's on the card."

view NumberScreen(id: Text) at "/trials/{id}/paper/type-in" in Shell {
  live trial = await Server.trials.one(id)
  live growers = await Server.households.list(id)
  live owing = @growers.count(it => it.card is not none and owes_answer(it.progress))

  // Asking first puts a refusal beside the number, where it can be retyped.
  fn open_card(number: CardNumber) {
    _ = await Server.cards.to_type_in(id, number)
    router.push("/trials/{id}/paper/type-in/{number}")
  }

  <title>"Type in cards"</title>
  <hgroup>
    <h1>"Type in cards"</h1>
    <p>"{@trial.details.title} · {@owing.with_noun("card", "cards")} still owing an answer"</p>
  </hgroup>
  <form class="card" data-never-store="" on.submit={await open_card(form)}>
    <Field
      label="Card number"
      name="number"
      inputmode="numeric"
      autocomplete="off"
      autofocus
      required
    />
    <footer>
      <button type="button" on.click={router.push("/trials/{id}/paper")}>"Done"</button>
      <button class="primary">"Open card"</button>
    </footer>
  </form>
}

// What's kept of a card's form. Unlike an Entry's, its note may be too long to save.
data Marks { yield: Ticks, taste: Ticks, has_failed: Bool, note: Text }

Marks is Json

fn marks_of(draft: Draft<Entry>) -> Marks {
  Marks {
    yield: Ticks { best: draft.yield.best.value(), worst: draft.yield.worst.value() },
    taste: Ticks { best: draft.taste.best.value(), worst: draft.taste.worst.value() },
    has_failed: draft.has_failed.value() == true,
    note: draft.note.text(),
  }
}

view CardScreen(id: Text, number: Int) at "/trials/{id}/paper/type-in/{number}" in Shell {
  live card = await Server.cards.to_type_in(id, number)
  var draft = Draft.of(@card.entry)
  live slot = unsaved.card_slot(id, number)
  live saved = marks_of(Draft.of(@card.entry))
  var appearance = page.uuid()  // With a new key, Stet puts nothing back in the form.

  fn restore(marks: Marks) {
    @draft.yield.set(marks.yield)
    @draft.taste.set(marks.taste)
    @draft.has_failed.set(marks.has_failed)
    editing.enter(edit @draft.note, marks.note)
  }

  fn leave() {
    unsaved.forget(@slot)
    router.replace("/trials/{id}/paper/type-in")
  }

  fn save(edited: Edit<Entry>) {
    await saving.change(
      typed: @draft.value(),
      save: () => await Server.cards.save(id, number, edited),
      fetch: () => (await Server.cards.to_type_in(id, number)).entry,
    )
    toasts.show("Card {number} is saved.", kind: :success)
    leave()
  }

  <unsaved.Keeper slot={@slot} saved={@saved} shown={marks_of(@draft)} on.restore={restore(value)}/>
  <title>"Card {number}"</title>
  <hgroup>
    <h1>"Card {number}: {@card.name}"</h1>
    <p>"{@card.area} · {@card.letters.join(" ")}"</p>
  </hgroup>
  <form
    class="card entry"
    data-never-store=""
    edits={edit @draft}
    key={@appearance}
    on.submit={await save(form) catch saving.Unsaved(press) {
      form.reset()
      await press.refuse(typed => @draft.set(typed))
    }}
  >
    <div class="questions">
      <TicksFields question={:yield} choices={@card.letters} ticks={edit @draft.yield}/>
      <TicksFields question={:taste} choices={@card.letters} ticks={edit @draft.taste}/>
    </div>
    <label><input type="checkbox" checked={edit @draft.has_failed}/>"The crop failed"</label>
    <div><label>"Note" <textarea rows="2" value={edit @draft.note}/></label></div>
    <footer>
      <button type="button" on.click={leave()}>"Cancel"</button>
      <button class="primary">"Save card"</button>
    </footer>
  </form>
}

view TicksFields(question: Question, choices: List<Letter>, edit ticks: Draft<Ticks>) {
  <div class="stack">
    <h2>{wording.title(question)}</h2>
    <Picker label="Best" question={question} choices={choices} picked={edit @ticks.best}/>
    <Picker label="Worst" question={question} choices={choices} picked={edit @ticks.worst}/>
  </div>
}

// A radio button can't be unticked, so there's one for leaving it blank.
view Picker(label: Str, question: Question, choices: List<Letter>, edit picked: Draft<Letter?>) {
  live group = "{label} {question.name}"

  <fieldset class="picker">
    <legend>{label}</legend>
    for letter in choices key letter {
      <label>
        <input
          type="radio"
          name="ticks-{label}-{question.name}"
          aria-label="{@group}: {letter}"
          value={letter}
          checked={edit @picked}
        />
        <LetterTag letter={letter}/>
      </label>
    }
    <label class="blank">
      <input
        type="radio"
        name="ticks-{label}-{question.name}"
        aria-label="{@group}: blank"
        checked={@picked.text() == ""}
        form-part={edit @picked}
        on.change={@picked.set(none)}
      />
      "Blank"
    </label>
  </fieldset>
}
