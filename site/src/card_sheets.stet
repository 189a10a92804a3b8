// Cards to print, one to a page. These screens fetch no variety's name, so no card can have one.
import ../../src/households { Grower }
import ../../src/ranking { Question }
import ../../src/trials { Details }
import ./fitting { Fitted, Share }
import ./layout { Shell }
import ./print_header { PrintHeader }
import ./progress_views { owes_answer }
import ./wording

// Without a number, this has the card of each paper household that still owes an answer.
view CardsScreen(id: Text, number: Int? = none) at "/trials/{id}/paper/cards" in Shell {
  live trial = await Server.trials.one(id)
  live growers = await Server.households.list(id)
  live wanted = @growers.filter(it => is_wanted(it, number)).sorted_by(it => it.card else 0)

  <PrintHeader trial_id={id} title={@wanted.size.with_noun("card", "cards")}/>
  if @wanted.is_empty() {
    <p class="empty">
      if number is none { "No paper household owes an answer." } else { "Nobody has that card." }
    </p>
  }
  for grower in @wanted key grower.place.gardener_id {
    <PrintedCard details={@trial.details} grower={grower}/>
  }
}

fn is_wanted(grower: Grower, number: Int?) -> Bool {
  if grower.card is none { return false }
  if number is none { owes_answer(grower.progress) } else { grower.card == number }
}

view BlankCardScreen(id: Text) at "/trials/{id}/paper/blank" in Shell {
  live details = await Server.trials.details_to_edit(id)

  <PrintHeader trial_id={id} title="Blank card"/>
  <PrintedCard details={@details} grower={none}/>
}

// Instructions with more lines than this are run together, so that they fit on the page.
const most_lines = 12

fn as_printed(instructions: Str) -> Text {
  if instructions.lines().size <= most_lines {
    instructions
  } else {
    instructions.replace("\n", " ")
  }
}

// The shares of a card that typed text gets. They have to agree with the print rules in style.css,
// and test/printing.py fails if a card spills over its page.
// - `page_width` is A4's 210 mm less the two 12 mm margins of `@page sheets`, in points.
// - The name's column of `.holder` is about half of that, less a little for the letters to widen
//   into.
// - `points` is the font size of `.sheet h2` for the title, and of `.sheet` for the others.
// - At the `.sheet` line height, all the `lines` take about 150 mm of `.printed-card`'s 272. The
//   rest is for the questions, the note and the warning.
const page_width = 527
const title_share = Share { width: page_width, lines: 3, points: 15 }
const name_share = Share { width: 240, lines: 5, points: 11 }
const instructions_share = Share { width: page_width, lines: 21, points: 11 }

// Without a household, it has spaces to write the name, the number and the letters in.
view PrintedCard(details: Details, grower: Grower?) {
  live choices = grower?.place.letters.map(letter => "{letter}") else ["", "", ""]

  <article class="sheet light printed-card">
    <h2><Fitted text={details.title} share={title_share}/></h2>
    <dl class="holder">
      <div>
        <dt>"Name"</dt>
        <dd><Fitted text={grower?.name else ""} share={name_share}/></dd>
      </div>
      <div><dt>"Card number"</dt><dd class="big">{grower?.card.map(it => "{it}") else ""}</dd></div>
      <div><dt>"Your three letters"</dt><dd class="big">{@choices.join(" ")}</dd></div>
    </dl>
    if not details.instructions.is_blank() {
      <p class="instructions typed">
        <Fitted text={as_printed(details.instructions)} share={instructions_share}/>
      </p>
    }
    <p>
      <strong>"Please return this card by {wording.day(details.reply_by)}."</strong>
      " For each question, tick one best and a different worst."
    </p>
    <div class="asked">
      for question in Question.all { <TickBoxes question={question} choices={@choices}/> }
    </div>
    <p class="failed">
      <span class="box"></span>"My crop failed, so I've left both questions blank."
    </p>
    <p class="note">"A note for the coordinator"</p>
    <p>{wording.answers_warning}</p>
  </article>
}

view TickBoxes(question: Question, choices: List<Text>) {
  <div>
    <h3>{wording.title(question)}</h3>
    <p>{wording.prompt(question)}</p>
    <div class="ticks">
      <span>"Letter"</span>
      for i, letter in choices key i { <b class.unwritten={letter == ""}>{letter}</b> }
      for row in ["Best", "Worst"] key row {
        <span>{row}</span>
        for i in 0..3 key i { <span class="box"></span> }
      }
    </div>
  </div>
}
