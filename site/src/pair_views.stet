// Every pair of varieties as a grid, and the list of those that have no comparison.
import ../../src/growing { Variety }
import ../../src/results { Coverage, Findings }
import ./letter_views { LetterTag, VarietyLabel }
import ./records { Records }

// `tone` is the cell's class, and `meaning` says in words what its `mark` shows.
data Cell { mark: Text, tone: Literal, meaning: Text }

// Returns the cells by their row's letter and their column's.
fn cells_of(findings: Findings, is_final: Bool) -> Map<(Text, Text), Cell> {
  records = Records.of(findings)
  var cells = Map<(Text, Text), Cell>()
  for pair in findings.pairs {
    for key in [(pair.one, pair.other), (pair.other, pair.one)] {
      cells[key] = if pair.is_compared and findings.scores is not none {
        (won, lost) = records.won_and_lost(key.0, key.1)
        record_cell(won, lost)
      } else {
        coverage_cell(pair, is_final)
      }
    }
  }

  cells
}

fn record_cell(won: Int, lost: Int) -> Cell {
  tone: Literal = if won > lost { "ahead" } else if won < lost { "behind" } else { "level" }
  Cell { mark: "{won}–{lost}", tone, meaning: "won {won}, lost {lost}" }
}

fn coverage_cell(pair: Coverage, is_final: Bool) -> Cell {
  if pair.is_compared {
    Cell { mark: "✓", tone: "compared", meaning: "compared" }
  } else if is_awaited(pair) and not is_final {
    Cell { mark: "…", tone: "awaited", meaning: "waiting for an answer" }
  } else {
    Cell { mark: "?", tone: "missing", meaning: "no comparison" }
  }
}

fn is_awaited(pair: Coverage) -> Bool { pair.awaited is some(households) and households > 0 }

pub view PairGrid(varieties: List<Variety>, findings: Findings, is_final: Bool) {
  live cells = cells_of(findings, is_final)

  <div class="card stack">
    <h2>"Head to head"</h2>
    <p class="muted">
      if findings.scores is none {
        "A tick means that the pair has been compared."
      } else {
        "Read along a row: 3–1 means that three households put it above that column's variety, and one below."
      }
    </p>
    <div class="pair-grid" tabindex="0" role="region" aria-label="Every pair">
      <table>
        <thead>
          <tr>
            <th><span class="sr-only">"Variety"</span></th>
            for column in varieties { <th scope="col"><LetterTag letter={column.letter}/></th> }
          </tr>
        </thead>
        <tbody>
          for row in varieties {
            <tr>
              <th scope="row"><VarietyLabel letter={row.letter} varieties={varieties}/></th>
              for column in varieties {
                if @cells.get((row.letter, column.letter)) is some(cell) {
                  <td
                    class={cell.tone}
                    title="{row.letter} against {column.letter}: {cell.meaning}"
                  >
                    {cell.mark}
                  </td>
                } else {
                  <td></td>
                }
              }
            </tr>
          }
        </tbody>
      </table>
    </div>
    <p class="row legend">
      if findings.scores is not none and not is_final {
        <span><b class="awaited">"…"</b>" Waiting for an answer"</span>
      }
      <span><b class="missing">"?"</b>" No comparison"</span>
    </p>
  </div>
}

pub view Gaps(varieties: List<Variety>, findings: Findings, is_final: Bool) {
  live gaps = findings.pairs.filter(pair => not pair.is_compared)

  <div class="card stack gaps">
    <h2>"Pairs with no comparison"</h2>
    if @gaps.is_empty() {
      <p>"None. Every pair has been compared for {findings.question.name}."</p>
    } else if is_final {
      <PairList heading="Left for another season" pairs={@gaps} varieties={varieties}/>
    } else if findings.scores is none {
      <PairList heading="Not compared yet" pairs={@gaps} varieties={varieties}/>
    } else {
      <PairList
        heading="Nobody is growing both"
        pairs={@gaps.filter(pair => not is_awaited(pair))}
        varieties={varieties}
      />
      <PairList
        heading="Waiting for an answer"
        pairs={@gaps.filter(is_awaited)}
        varieties={varieties}
      />
    }
  </div>
}

view PairList(heading: Str, pairs: List<Coverage>, varieties: List<Variety>) {
  if pairs.is_empty() { return }
  <h3>"{heading} ({pairs.size})"</h3>
  <ul class="pair-list">
    for pair in pairs key "{pair.one}{pair.other}" {
      <li>
        <VarietyLabel letter={pair.one} varieties={varieties}/>
        <small>"and"</small>
        <VarietyLabel letter={pair.other} varieties={varieties}/>
      </li>
    }
  </ul>
}
