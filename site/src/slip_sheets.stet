// Slips to print once a trial has closed, which tell each paper household what it grew and how
// those did.
import ../../src/cards { Card, Ticks }
import ../../src/letters { Letter }
import ../../src/ranking { Question }
import ../../src/results { Findings, Survey }
import ../../src/trials
import ./layout { Shell }
import ./letter_views { VarietyLabel }
import ./print_header { PrintHeader }
import ./standings_views { Leaders }
import ./wording

// Without a number, this has a slip for each paper household that collected.
view SlipsScreen(id: Text, number: Int? = none) at "/trials/{id}/paper/slips" in Shell {
  live trial = await Server.trials.one(id)
  live survey = await Server.results.survey(id)
  live collected = await Server.cards.for_slips(id)
  live wanted = @collected.filter(card => number is none or number == card.number)

  <PrintHeader trial_id={id} title={@wanted.size.with_noun("slip", "slips")}/>
  if @wanted.is_empty() {
    <p class="empty">"Only a paper household that collected its packets gets a slip."</p>
  }
  for card in @wanted {
    <Slip title={@trial.details.title} survey={@survey} card={card}/>
  }
}

view Slip(title: Str, survey: Survey, card: Card) {
  <article class="sheet light slip">
    <h2>{title}</h2>
    <p><strong>"Card {card.number}: {card.name}"</strong></p>
    <table>
      <thead>
        <tr>
          <th scope="col">"Your three"</th>
          for findings in survey.findings {
            <th scope="col">"Place for {findings.question.name}"</th>
          }
        </tr>
      </thead>
      <tbody>
        for letter in card.letters key letter {
          <tr>
            <th scope="row"><VarietyLabel letter={letter} varieties={survey.varieties}/></th>
            for findings in survey.findings { <td>{place_of(letter, findings)}</td> }
          </tr>
        }
      </tbody>
    </table>
    if card.entry.has_failed {
      <p class="own">"Your crop failed, so you didn't judge them."</p>
    } else {
      <p class="own">{own_answer(:yield, card.entry.yield, survey)}</p>
      <p class="own">{own_answer(:taste, card.entry.taste, survey)}</p>
    }
    <Leaders survey={survey} is_final={true}/>
  </article>
}

fn place_of(letter: Letter, findings: Findings) -> Text {
  standings = findings.scores?.standings else []
  place = standings.first_where(it => it.letter == letter)?.place else return "not judged"
  "{wording.ordinal(place)} of {standings.count(it => it.place is not none)}"
}

fn own_answer(question: Question, ticks: Ticks, survey: Survey) -> Text {
  (some(best), some(worst)) =
    (ticks.best, ticks.worst) else return "You didn't answer for {question.name}."
  "For {question.name}, you chose {named(best, survey)} as best and {named(worst, survey)} as worst."
}

fn named(letter: Letter, survey: Survey) -> Text {
  name = survey.varieties.first_where(it => it.letter == letter)?.name else return letter
  "{name} ({letter})"
}
