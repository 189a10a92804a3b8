import calls { Seen }
import test_tabs { css }
import server/scenarios { TestClient, wait }
import ./account { joined, signed_in }
import ./main { play }
import ./people { invited }
import ./replies
import ./scenes {
  answer_on_paper, close_trial, collector, coordinator, draft_of, enrol_collector, grower,
  kale_details, letter_of, open_trial, unanswered,
}
import ./seeds
import ./trials

with scenarios

// Letters are drawn at random, so these tests call a trial's five 1 to 5, in alphabetical order.
data Season { id: Text, wanjiru: TestClient, ann: TestClient, listed: List<seeds.Seed> }

// Replaces "#1" with the first variety's letter and "@1" with its name, and so on.
fn Season.spell(self, lines: [Text]) -> List<Text> {
  lines.map(line => {
    var spelled = copy line
    for i, seed in @listed {
      spelled = spelled.replace("#{i + 1}", seed.letter).replace("@{i + 1}", seed.lot.name)
    }

    spelled
  })
}

fn Season.answer(self, gardener: TestClient, question: Question, best: Int, worst: Int) {
  gardener.send(
    Server.replies.answer(
      @id,
      question,
      unanswered(),
      @listed[best - 1].letter,
      @listed[worst - 1].letter,
    )
  )
}

// - Ann has 1, 2 and 3. Her order is 3 1 2 for yield, and 2 1 3 for taste.
// - Bo has 1, 4 and 5, and his crop has failed.
// - Cy has 2, 4 and 5, which were all new pairs by then, and hasn't answered.
// - Di has 1, 3 and 4. Her order for yield is 3 4 1.
fn season() -> Season {
  wanjiru = coordinator()
  id = open_trial(wanjiru, [9, 9, 9, 9, 9])
  (ann, bo) = (collector("ann", id, wanjiru), collector("bo", id, wanjiru))
  made = Season { id, ann, listed: wanjiru.send(Server.seeds.list(id)), wanjiru }
  bo.send(Server.replies.set_failed(id, true))
  (_, di) = (grower("cy", id), collector("di", id, wanjiru))
  made.answer(made.ann, :yield, best: 3, worst: 2)
  made.answer(made.ann, :taste, best: 2, worst: 3)
  made.answer(di, :yield, best: 3, worst: 1)
  made
}

test "two answers make six results, and a gardener is told only which pairs were compared" {
  play(() => {
    kale = season()
    found = kale.wanjiru.send(Server.results.survey(kale.id)).findings[0]
    wins = found.scores?.wins else panic("the coordinator sees them")
    expect wins.map(it => "{it.winner}>{it.loser} {it.households}")
      == kale.spell(["#1>#2 1", "#3>#1 2", "#3>#2 1", "#3>#4 1", "#4>#1 1"])

    // The pairs are 12, 13, 14, 15, 23, 24, 25, 34, 35 and 45.
    expect found.pairs.map(pair => pair.compared) == [1, 2, 1, 0, 1, 0, 0, 1, 0, 0]
    expect found.pairs.map(pair => pair.awaited) == [0, 0, 0, 0, 0, 1, 1, 0, 0, 1]

    blind = kale.ann.send(Server.results.survey(kale.id))
    uncounted = found.pairs.map(pair => Coverage { ..pair, compared: none, awaited: none })
    expect blind.findings[0] == Findings { ..found, pairs: uncounted, scores: none }
    expect uncounted.map(pair => Int(pair.is_compared)) == [1, 1, 1, 0, 1, 0, 0, 1, 0, 0]
    expect blind.varieties.all(variety => variety.name is none)
  })
}

// ## Through the page

test "the coordinator's results show each figure, record and gap for yield" with test_tabs {
  play(() => {
    kale = season()
    tab = kale.wanjiru.open_tab("/trials/{kale.id}/results")
    expect tab.texts(css(".stats dd")) == ["2", "6", "5 of 10"]
    expect tab.texts(css(".leader")) == kale.spell([
      "Ahead on yield #3 @3 Won 4 of 4 head-to-heads. Only 2 households judged it, so take that as a hint.",
      "Ahead on taste #2 @2 Won 2 of 2 head-to-heads. Only 1 household judged it, so take that as a hint.",
    ])
    expect rows_of(tab.texts(css(".standings td"))) == kale.spell([
      "1 #3 @3|100%|4|0|2",
      "2 #4 @4|50%|1|1|1",
      "3 #1 @1|25%|1|3|2",
      "4 #2 @2|0%|0|2|1",
      "– #5 @5|Not judged|0|0|0",
    ])
    expect tab.texts(css(".pair-grid tbody th"))
      == kale.spell(["#1 @1", "#2 @2", "#3 @3", "#4 @4", "#5 @5"])
    expect rows_of(tab.texts(css(".pair-grid td"))) == [
      "|1–0|0–2|0–1|?",
      "0–1||0–1|…|…",
      "2–0|1–0||1–0|?",
      "1–0|…|0–1||…",
      "?|…|?|…|",
    ]
    expect tab.texts(css("td.ahead")) == ["1–0", "2–0", "1–0", "1–0", "1–0"]
    expect tab.texts(css(".gaps h3")) == ["Nobody is growing both (2)", "Waiting for an answer (3)"]
  })
}

test "a gardener sees the gaps by letter, and the scores only once the trial closes"
    with test_tabs {
  play(() => {
    kale = season()
    tab = kale.ann.open_tab("/trials/{kale.id}/results")
    tab.click("Taste")
    expect tab.texts(css(".stats dd")) == ["1", "3", "3 of 10"]
    expect rows_of(tab.texts(css(".pair-grid td")))[0] == "|✓|✓|?|?"
    expect tab.texts(css(".gaps li")) == kale.spell([
      "#1 and #4", "#1 and #5", "#2 and #4", "#2 and #5", "#3 and #4", "#3 and #5", "#4 and #5",
    ])
    expect tab.count(css(".leader")) == 0 and tab.count(css(".standings")) == 0
    expect not kale.listed.any(seed => tab.screen().contains(seed.lot.name))

    close_trial(kale.wanjiru, kale.id)
    tab.reload()
    expect tab.texts(css(".leader h2")) == kale.spell(["#3 @3", "#2 @2"])
    expect rows_of(tab.texts(css(".pair-grid td")))[0] == "|0–1|1–0|?|?"
    expect tab.texts(css(".gaps h3")) == ["Left for another season (7)"]
  })
}

test "only a coordinator who still has the role can tell which uncompared pairs are being grown"
    with test_tabs {
  play(() => {
    (wanjiru, wanjiru_id) = invited("wanjiru", :coordinator)
    id = open_trial(wanjiru, [3, 3, 3, 3])
    answer_on_paper(wanjiru, id, enrol_collector(wanjiru, id))
    _ = enrol_collector(wanjiru, id)
    desk = wanjiru.open_tab("/trials/{id}/results")
    expect desk.texts(css("td.ahead")) == ["1–0", "1–0", "1–0"]
    expect desk.texts(css(".gaps h3"))
      == ["Nobody is growing both (1)", "Waiting for an answer (2)"]

    ann = joined("ann")
    signed_in("admin").send(Server.people.set_role(wanjiru_id, :gardener))
    expect wanjiru.send(Server.results.survey(id)) == ann.send(Server.results.survey(id))
    wait(15s)
    for tab in [ann.open_tab("/trials/{id}/results"), desk] {
      expect tab.texts(css(".pair-grid td")).chunks(4).map(row => row.join("|"))
        == ["|✓|✓|?", "✓||✓|?", "✓|✓||?", "?|?|?|"]
      expect tab.texts(css(".gaps h3")) == ["Not compared yet (3)"]
      expect tab.texts(css(".legend")) == ["? No comparison"]
    }
  })
}

test "two households that disagree make a level record, and varieties can share the lead"
    with test_tabs {
  play(() => {
    wanjiru = coordinator()
    id = open_trial(wanjiru, [2, 2, 2])
    kale = Season {
      id,
      ann: collector("ann", id, wanjiru),
      listed: wanjiru.send(Server.seeds.list(id)),
      wanjiru,
    }

    kale.answer(kale.ann, :yield, best: 1, worst: 3)
    kale.answer(collector("bo", id, wanjiru), :yield, best: 2, worst: 3)
    tab = kale.wanjiru.open_tab("/trials/{id}/results")
    expect tab.texts(css(".leader h2")) == kale.spell(["#1 @1", "#2 @2"])
    expect tab.texts(css(".place")) == ["1", "1", "3"]
    expect tab.count(css(`.bar span[style*="75%"]`)) == 2
    expect tab.texts(css("td.level")) == ["1–1", "1–1"]
    expect tab.is_visible("None. Every pair has been compared for yield.")
  })
}

test "a leader has a caution until five households have judged it" with test_tabs {
  play(() => {
    wanjiru = coordinator()
    id = open_trial(wanjiru, [5, 5, 5])
    (mfalme, tosha) = (letter_of(wanjiru, id, "Mfalme"), letter_of(wanjiru, id, "Tosha"))
    answering = Server.replies.answer(id, :yield, unanswered(), mfalme, tosha)
    gardeners = ["ann", "bo", "cy", "di", "ed"].map(name => collector(name, id, wanjiru))
    for gardener in gardeners[..4] { gardener.send(answering) }
    (tab, ahead) = (wanjiru.open_tab("/trials/{id}/results"), "Ahead on yield {mfalme} Mfalme")
    expect tab.texts(css(".leader"))
      == ["{ahead} Won 8 of 8 head-to-heads. Only 4 households judged it, so take that as a hint."]

    gardeners[4].send(answering)
    wait(15s)
    expect tab.texts(css(".leader")) == ["{ahead} Won 10 of 10 head-to-heads."]
  })
}

test "the spreadsheet has each pair's record for each question" with test_tabs {
  play(() => {
    kale = season()
    expect not kale.ann.open_tab("/trials/{kale.id}/results")
      .is_visible("Download as a spreadsheet")
    tab = kale.wanjiru.open_tab("/trials/{kale.id}/results")
    tab.click("Download as a spreadsheet")
    lines = tab.downloads()[0].text().lines().map(line => Text(line))
    expect lines.size == 21 and lines[0].ends_with("Question,Variety,Against,Won,Lost")
    expect lines[1..3] == kale.spell(["yield,@1,@2,1,0", "yield,@1,@3,0,2"])
    expect lines[10..12] == kale.spell(["yield,@4,@5,0,0", "taste,@1,@2,0,1"])
  })
}

test "the spreadsheet quotes a name's commas, defuses a formula and keeps an accent"
    with test_tabs {
  play(() => {
    wanjiru = coordinator()
    lots = [`Kale, "Giant"`, "=1+1", "Terere ũ"].map(name => seeds.Lot { name, packets: 1 })
    id = draft_of(wanjiru, lots, trials.Details { ..kale_details(), title: "Kale" })
    wanjiru.send(Server.trials.open(id))
    answer_on_paper(wanjiru, id, enrol_collector(wanjiru, id))
    tab = wanjiru.open_tab("/trials/{id}/results")
    tab.click("Download as a spreadsheet")
    [file] = tab.downloads() else panic("there's one")
    expect file.name == "Kale.csv" and file.body.starts_with("\u{feff}")
    lines = file.text().lines().map(line => Text(line))
    expect lines.size == 7
    for written in [`"Kale, ""Giant"""`, `"'=1+1"`, "Terere ũ"] {
      expect lines.count(line => line.contains(written)) == 4
    }
  })
}

// Both tables have five cells to a row.
fn rows_of(cells: [Text]) -> List<Text> { cells.chunks(5).map(row => row.join("|")) }
