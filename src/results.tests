import calls { Seen }
import server/scenarios
import server/scenarios { TestClient }
import ./main { play }
import ./replies
import ./scenes { coordinator, garden_of, grower, letters_of, open_trial, unanswered }
import ./seeds

with scenarios

// Letters are drawn at random, so these tests call a trial's five 1 to 5, in alphabetical order.
data Season { id: Text, wanjiru: TestClient, ann: TestClient, listed: List<seeds.Seed> }

// Replaces "#1" with the first variety's letter and "@1" with its name, and so on.
fn Season.spell(self, lines: [Text]) -> List<Text> {
  lines.map(line => {
    var spelled = copy line
    for i, seed in @listed {
      spelled = spelled.replace("#{i + 1}", seed.letter).replace("@{i + 1}", seed.lot.name)
    }

    spelled
  })
}

fn Season.answer(self, gardener: TestClient, question: Question, best: Int, worst: Int) {
  gardener.send(
    Server.replies.answer(
      @id,
      question,
      unanswered(),
      @listed[best - 1].letter,
      @listed[worst - 1].letter,
    )
  )
}

// - Ann has 1, 2 and 3. Her order is 3 1 2 for yield, and 2 1 3 for taste.
// - Bo has 1, 4 and 5, and his crop has failed.
// - Cy has 2, 4 and 5, which were all new pairs by then, and hasn't answered.
// - Di has 1, 3 and 4. Her order for yield is 3 4 1.
fn season() -> Season {
  wanjiru = coordinator()
  id = open_trial(wanjiru, [9, 9, 9, 9, 9])
  made = Season { id, ann: grower("ann", id), listed: wanjiru.send(Server.seeds.list(id)), wanjiru }
  bo = grower("bo", id)
  bo.send(Server.growing.collect(id, Seen.of(garden_of(bo, id).varieties)))
  bo.send(Server.replies.set_failed(id, true))
  (_, di) = (grower("cy", id), grower("di", id))
  made.answer(made.ann, :yield, best: 3, worst: 2)
  made.answer(made.ann, :taste, best: 2, worst: 3)
  made.answer(di, :yield, best: 3, worst: 1)
  made
}

test "two answers make six results, and a gardener gets the coverage without the scores" {
  play(() => {
    kale = season()
    found = kale.wanjiru.send(Server.results.survey(kale.id)).findings[0]
    wins = found.scores?.wins else panic("the coordinator sees them")
    expect wins.map(it => "{it.winner}>{it.loser} {it.households}")
      == kale.spell(["#1>#2 1", "#3>#1 2", "#3>#2 1", "#3>#4 1", "#4>#1 1"])

    // The pairs are 12, 13, 14, 15, 23, 24, 25, 34, 35 and 45.
    expect found.pairs.map(pair => pair.compared) == [1, 2, 1, 0, 1, 0, 0, 1, 0, 0]
    expect found.pairs.map(pair => pair.awaited) == [0, 0, 0, 0, 0, 1, 1, 0, 0, 1]

    blind = kale.ann.send(Server.results.survey(kale.id))
    expect blind.findings[0] == Findings { ..found, scores: none }
    expect blind.varieties.all(variety => variety.name is none)
  })
}
