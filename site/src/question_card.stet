// One question, with the form for answering it or the answer that was saved.
import calls
import icons { Icon }
import ../../src/cards { Ticks }
import ../../src/letters { Letter }
import ../../src/ranking { Question }
import ../../src/replies { Answer }
import ./letter_views { LetterTag }
import ./saving
import ./unsaved
import ./wording

const places: List<Text> = ["Best", "Middle", "Worst"]

pub view QuestionCard(trial_id: Text, choices: List<Letter>, answer: Answer, is_open: Bool) {
  var ticks: Ticks? = none  // until one is ticked
  var is_changing = false
  live saved = Ticks { best: answer.order.first(), worst: answer.order.last() }
  live has_form = is_open and (answer.order.is_empty() or @is_changing)
  live decision = calls.deciding_on(answer.order)
  live name = answer.question.name

  fn restore(as_left: Ticks) {
    @ticks = as_left
    @is_changing = not answer.order.is_empty()
  }

  fn take_back() {
    seen = @decision.seen
    await saving.press(
      () => await Server.replies.take_back(trial_id, answer.question, seen),
      () => (await saved_order(trial_id, answer.question)).is_empty(),
    )
  }

  <unsaved.Keeper
    slot={unsaved.answer_slot(trial_id, answer.question, choices)}
    saved={@saved}
    shown={@ticks}
    has_form={@has_form}
    on.restore={restore(value)}
    on.discard={@ticks = none}
  />
  <div class="card stack question-{@name}">
    <div class="row">
      <Icon
        name={if answer.question is :yield { icons.shopping_basket } else { icons.cooking_pot }}
      />
      <h2>{wording.title(answer.question)}</h2>
      if not answer.order.is_empty() { <span class="badge success end">"Answered"</span> }
    </div>
    if @has_form {
      <AnswerForm
        trial_id={trial_id}
        choices={choices}
        answer={answer}
        ticks={@ticks else @saved}
        on.tick={@ticks = value}
        on.close={
          @is_changing = false
          @ticks = none
        }
      />
    } else if answer.order.is_empty() {
      <p class="muted">"You didn't answer this one."</p>
    } else {
      <SavedAnswer answer={answer}/>
      if is_open {
        <div class="row">
          <button aria-label="Change {@name}" on.click={@is_changing = true}>"Change"</button>
          <button class="ghost" aria-label="Take back {@name}" on.click={await take_back()}>
            "Take back"
          </button>
        </div>
      }
    }
  </div>
}

fn saved_order(trial_id: Text, question: Question) -> List<Letter> {
  (await Server.replies.mine(trial_id)).answers.first_where(it => it.question == question)?.order
    else panic("a reply has both questions")
}

view SavedAnswer(answer: Answer) {
  <ol class="order">
    for i, letter in answer.order key letter {
      <li><LetterTag letter={letter}/><small>{places[i]}</small></li>
    }
  </ol>
  <p class="muted">
    "That's three results: {answer.results.map(it => "{it.0} beat {it.1}").join(", ")}."
  </p>
}

view AnswerForm(
  trial_id: Text,
  choices: List<Letter>,
  answer: Answer,
  ticks: Ticks,
  on.tick: Ticks,
  on.close,
) {
  live decision = calls.deciding_on(answer.order)
  live question = answer.question

  fn save(seen: calls.Seen<List<Letter>>, best: Letter, worst: Letter) {
    await saving.press(
      () => await Server.replies.answer(trial_id, answer.question, seen, best, worst),
      () => {
        order = await saved_order(trial_id, answer.question)
        order.first() == best and order.last() == worst
      },
    )
  }

  <form
    on.submit={
      await save(@decision.seen, form)
      on.close()
    }
  >
    <p class="muted">{wording.prompt(@question)}</p>
    <fieldset class="picker">
      <legend>"Best"</legend>
      for letter in choices key letter {
        <Pick
          letter={letter}
          name="best"
          aria-label="Best {@question.name}: {letter}"
          checked={ticks.best == letter}
          on.change={on.tick(Ticks { ..ticks, best: letter })}
        />
      }
    </fieldset>
    <fieldset class="picker">
      <legend>"Worst"</legend>
      for letter in choices key letter {
        <Pick
          letter={letter}
          name="worst"
          aria-label="Worst {@question.name}: {letter}"
          checked={ticks.worst == letter}
          on.change={on.tick(Ticks { ..ticks, worst: letter })}
        />
      }
    </fieldset>
    <div class="row">
      <button class="primary">"Save {@question.name}"</button>
      if not answer.order.is_empty() {
        <button type="button" class="ghost" on.click={on.close()}>"Cancel"</button>
      }
    </div>
  </form>
}

view Pick(letter: Str, ...input) {
  <label><input type="radio" value={letter} required .../><LetterTag letter={letter}/></label>
}
