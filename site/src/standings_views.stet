// The varieties in order of merit.
import fields
import icons { Icon }
import extra/data_table
import ../../src/growing { Variety }
import ../../src/results { Scores, Survey }
import ./letter_views { VarietyLabel }

// With fewer households than this, one of them could overturn a variety's place.
const enough_households = 5

// Each household that judges a variety puts it in two head-to-heads.
fn judges(won: Int, lost: Int) -> Int { (won + lost) / 2 }

pub view Leaders(survey: Survey, is_final: Bool) {
  <div class="leaders">
    for findings in survey.findings if findings.answers > 0 {
      scores = findings.scores else continue
      <div class="leader">
        <p class="crop row">
          <Icon name={icons.trophy}/>
          if is_final {
            "Best for {findings.question.name}"
          } else {
            "Ahead on {findings.question.name}"
          }
        </p>
        for first in scores.standings.filter(it => it.place == 1) key first.letter {
          households = judges(first.won, first.lost)
          <h2><VarietyLabel letter={first.letter} varieties={survey.varieties}/></h2>
          <p>
            "Won {first.won} of {first.won + first.lost} head-to-heads."
            if households < enough_households {
              " Only {households.with_noun("household", "households")} judged it, so take that as a hint."
            }
          </p>
        }
      </div>
    }
  </div>
}

data Row { letter: Text, place: Int?, percent: Int?, won: Int, lost: Int, households: Int }

Row is fields.Fields

fn percent(won: Int, played: Int) -> Int? {
  if played == 0 { none } else { (200 * won + played) / (2 * played) }
}

expect percent(2, 3) == 67 and percent(1, 3) == 33 and percent(0, 0) is none

pub view Standings(varieties: List<Variety>, scores: Scores) {
  var query = data_table.Query { page_size: 50 }  // One page holds the whole alphabet.
  live rows = scores.standings.map(it => Row {
    letter: it.letter,
    place: it.place,
    percent: percent(it.won, it.won + it.lost),
    won: it.won,
    lost: it.lost,
    households: judges(it.won, it.lost),
  })

  live columns = [
    data_table.column("letter", "Variety", cell_class: "wrap"),
    data_table.column("percent", "Share won"),
    data_table.column("won", "Won"),
    data_table.column("lost", "Lost"),
    data_table.column("households", "Households", cell_class: "wide-only"),
  ]
  live table =
    data_table.table(@rows, row => row.letter, @columns, @query, on.query: @query = value)

  <div class="card stack standings">
    <h2>"Standings"</h2>
    <data_table.Table table={@table} label="Varieties, best first">
      view cell(row, field) {
        match field {
          "letter" => <span class="variety">
            <span class="place">
              if row.place is some(place) { "{place}" } else { "–" }
            </span>
            <VarietyLabel letter={row.letter} varieties={varieties}/>
          </span>
          "percent" => <ShareBar share={row.percent}/>
          else => "{@table.cell_text(row, field)}"
        }
      }
    </data_table.Table>
  </div>
}

view ShareBar(share: Int?) {
  if share is some(filled) {
    <span class="share">
      <span class="bar"><span style.width="{filled}%"></span></span>"{filled}%"
    </span>
  } else {
    <span class="muted">"Not judged"</span>
  }
}
