import calls { Seen }
import test_tabs { css }
import server/scenarios { TestClient, wait }
import ./main { play }
import ./replies
import ./results
import ./scenes {
  blank_entry, card_place, close_trial, collector, coordinator, enrol, enrol_collector, letters_of,
  open_trial, SmallTrial, type_in, unanswered,
}
import ./paper

with scenarios

// Ann has named Mfalme best and Tosha worst for yield. Card 1 is yet to be typed in.
fn after_anns_answer() -> SmallTrial {
  kale = SmallTrial()
  kale.ann.send(Server.replies.answer(kale.id, :yield, unanswered(), kale.a, kale.c))
  kale
}

// What came back on card 1.
fn SmallTrial.entry(self) -> Entry {
  Entry {
    yield: Ticks { best: @c, worst: @b },
    taste: Ticks { best: @b, worst: @a },
    has_failed: false,
    note: "Aphids in May.",
  }
}

// For each question, how many answers the gardener is told of, and how many of those from paper.
fn SmallTrial.answer_counts(self) -> List<(Int, Int)> {
  @ann.send(Server.results.survey(@id)).findings.map(it => (it.answers, it.from_paper))
}

// The records of Mfalme against Ahadi, Mfalme against Tosha, and Ahadi against Tosha.
fn SmallTrial.records(self, question: Question) -> List<Text> {
  scores = @wanjiru.send(Server.results.survey(@id)).findings[Int(question)].scores
  wins = Map.of(scores?.wins else [], it => ((it.winner, it.loser), it.households))
  [(@a, @b), (@a, @c), (@b, @c)].map(((one, other)) => {
    "{wins.get((one, other)) else 0}–{wins.get((other, one)) else 0}"
  })
}

test "a card's answers weigh the same as a gardener's, and can be typed in after the last day" {
  play(() => {
    kale = after_anns_answer()
    wait(72h)
    expect kale.saved_card() == blank_entry()
    type_in(kale.wanjiru, kale.id, 1, kale.entry())
    expect kale.saved_card() == kale.entry()
    expect kale.records(:yield) == ["2–0", "1–1", "1–1"]
    expect kale.records(:taste) == ["0–1", "0–1", "1–0"]
    expect kale.answer_counts() == [(2, 1), (1, 1)]
    expect kale.ann.send(Server.results.survey(kale.id)).findings.all(it => it.scores is none)
  })
}

test "a card is refused before its handover, after its release, and once the trial has closed" {
  play(() => {
    kale = after_anns_answer()
    SmallTrial { id, wanjiru, .. } = kale
    number = enrol(wanjiru, id)
    (refused, why) = each((number, "handover hasn't"), (number, "was released"), (1, "has closed"))
    if why == "was released" {
      wanjiru.send(Server.households.release(id, card_place(wanjiru, id, number)))
    }

    if why == "has closed" { close_trial(wanjiru, id) }
    expect wanjiru.send(Server.cards.to_type_in(id, refused)) fails e and e.message.contains(why)
    expect wanjiru.send(
      Server.cards.save(id, refused, Edit.of(blank_entry(), kale.entry()))
    ) fails e and e.message.contains(why)
    expect kale.answer_counts() == [(1, 0), (0, 0)]
  })
}

test "a card that's refused is left as it was, and a later save replaces all of it" {
  play(() => {
    kale = after_anns_answer()
    (SmallTrial { id, wanjiru, a, b, c, .. }, first) = (kale, kale.entry())
    type_in(wanjiru, id, 1, first)
    stray = letters.alphabet.first_where(it => not [a, b, c].has(it)) else never
    redone = Entry { ..first, yield: Ticks { best: a, worst: b }, note: "Redone." }
    mistakes = [
      (Entry { ..redone, taste: Ticks { best: b, worst: b } }, "must be different varieties"),
      (Entry { ..redone, taste: Ticks { best: b, worst: none } }, "both a best and a worst"),
      (Entry { ..redone, yield: Ticks { best: none, worst: b } }, "both a best and a worst"),
      (Entry { ..redone, taste: Ticks { best: stray, worst: b } }, "this card's three letters"),
      (Entry { ..redone, yield: Ticks { best: a, worst: stray } }, "this card's three letters"),
      (Entry { ..blank_entry(), yield: first.yield, has_failed: true }, "can't be judged"),
      (Entry { ..blank_entry(), taste: first.taste, has_failed: true }, "can't be judged"),
    ]

    for (entry, why) in mistakes {
      expect wanjiru.send(Server.cards.save(id, 1, Edit.of(first, entry))) fails e
        and e.message.contains(why)
      expect kale.saved_card() == first
    }

    expect wanjiru.send(Server.cards.save(id, 1, Edit.of(blank_entry(), redone))) fails e
      and e.code == "changed_elsewhere"
    expect wanjiru.send(Server.households.undo_handover(id, card_place(wanjiru, id, 1))) fails e
      and e.message.contains("they did collect")
    expect kale.saved_card() == first and kale.answer_counts() == [(2, 1), (1, 1)]

    failed = Entry { ..blank_entry(), has_failed: true }
    type_in(wanjiru, id, 1, failed)
    expect kale.saved_card() == failed and kale.answer_counts() == [(1, 0), (0, 0)]
    type_in(wanjiru, id, 1, Entry { ..blank_entry(), taste: first.taste })
    expect wanjiru.send(Server.paper.one(id, 1)).grower.progress is :half_answered
  })
}

test "a card is saved whole or not at all, even if the server crashes or its disk fails" {
  play(() => {
    kale = after_anns_answer()
    saving = Server.cards.save(kale.id, 1, Edit.of(blank_entry(), kale.entry()))
    reply = simulate(() => kale.wanjiru.post_call(saving))
    if kale.saved_card() != kale.entry() {
      expect kale.saved_card() == blank_entry() and not reply.body.contains(kale.entry().note)
    }
  })
}

// ## Through the page

test "a coordinator types in a card, is ready for the next, and then takes an answer back"
    with test_tabs {
  play(() => {
    kale = after_anns_answer()
    SmallTrial { id, wanjiru, a, b, c, .. } = kale
    _ = enrol(wanjiru, id)
    tab = wanjiru.open_tab("/trials/{id}/paper")
    tab.click("Type in cards")
    for (number, why) in [
      (3, "There's no card 3."),
      (2, "Card 2's handover hasn't been marked yet."),
    ] {
      tab.type("Card number", "{number}")
      tab.click("Open card")
      expect tab.is_visible(why)
    }

    tab.type("Card number", "1")
    tab.click("Open card")
    expect tab.is_visible("Card 1: Plot 7") and tab.is_checked("Best yield: blank")
    for box in ["Best yield: {c}", "Worst yield: {b}", "Best taste: {b}"] { tab.click(box) }
    tab.type("Note", "Aphids in May.")
    tab.click("Save card")
    expect tab.is_visible("For taste, tick both a best and a worst, or neither.")
    tab.click("Worst taste: {a}")
    tab.set_network(each(:ok, :lost_reply(1)))
    tab.click("Save card")
    wait(10s)
    expect kale.saved_card() == kale.entry()
    expect tab.value("Card number") == "" and tab.is_focused("Card number")
    expect tab.is_visible("Long rains kale · 1 card still owing an answer")

    tab.type("Card number", "1")
    tab.press("enter")
    expect tab.is_checked("Best yield: {c}") and tab.is_checked("Worst taste: {a}")
    expect tab.value("Note") == "Aphids in May."
    tab.click("Best yield: blank")
    tab.click("Worst yield: blank")
    tab.click("Save card")
    expect kale.saved_card() == Entry { ..kale.entry(), yield: blank_entry().yield }
    for hidden in scenes.kales + ["standings"] { expect not tab.received_text().contains(hidden) }
  })
}

test "a form that was opened before the card was entered doesn't save over it" with test_tabs {
  play(() => {
    kale = after_anns_answer()
    tab = kale.wanjiru.open_tab("/trials/{kale.id}/paper/type-in/1")
    tab.click("Best yield: {kale.a}")
    tab.click("Worst yield: {kale.c}")
    type_in(kale.wanjiru, kale.id, 1, kale.entry())
    wait(each(0s, 15s))  // The page hasn't heard of that yet, or it has.
    tab.click("Save card")
    wait(15s)
    expect kale.saved_card() == kale.entry() and tab.is_visible("Card 1: Plot 7")
    expect tab.count(css(".form-error")) == 1
  })
}

test "the results say how many answers came from paper, to a gardener too" with test_tabs {
  play(() => {
    kale = after_anns_answer()
    type_in(kale.wanjiru, kale.id, 1, Entry { ..kale.entry(), taste: blank_entry().taste })
    tab = each(kale.ann, kale.wanjiru).open_tab("/trials/{kale.id}/results")
    expect tab.texts(css(".stats dd"))[0] == "2"
    expect tab.is_visible(
      "1 answer came from paper, typed in by the coordinator, who knows the names."
    )

    tab.click("Taste")
    expect tab.is_visible("No answer came from paper.")
  })
}

// ## Printing

test "the cards of those who owe an answer are printed in order, with letters and no variety's name"
    with test_tabs {
  play(() => {
    kale = after_anns_answer()
    SmallTrial { id, wanjiru, .. } = kale
    type_in(wanjiru, id, 1, Entry { ..blank_entry(), has_failed: true })
    _ = (enrol(wanjiru, id, "Zawadi"), enrol_collector(wanjiru, id, "Yusuf"))
    half = Entry { ..kale.entry(), taste: blank_entry().taste }
    type_in(wanjiru, id, enrol_collector(wanjiru, id, "Wambui"), half)
    type_in(wanjiru, id, enrol_collector(wanjiru, id), kale.entry())

    tab = wanjiru.open_tab("/trials/{id}/paper")
    tab.click("Cards of all who owe an answer")
    own = [kale.a, kale.b, kale.c].sorted().join(" ")
    expect tab.texts(css(".holder dd"))
      == ["Zawadi", "2", own, "Yusuf", "3", own, "Wambui", "4", own]
    expect tab.texts(css(".sheet"))[0]
      == [
        "Long rains kale Name Zawadi Card number 2 Your three letters {own} One sack each.",
        "Please return this card by 5 March 2027.",
        "For each question, tick one best and a different worst.",
        "Yield Over the whole harvest, which gave you the most, and which the least?",
        "Letter {own} Best Worst",
        "Taste Cooked the same way, which did your household like most, and which least?",
        "Letter {own} Best Worst",
        "My crop failed, so I've left both questions blank. A note for the coordinator",
        "After the trial closes, someone who knows your three letters may be able to work out your",
        "answers from the results.",
      ].join(" ")

    tab.visit("/trials/{id}/paper/5")
    tab.click("Their card")
    expect tab.texts(css(".holder dd")) == ["Plot 7", "5", own] and tab.count(css(".box")) == 13
    tab.click("Back")
    tab.click("A blank card")
    expect tab.texts(css(".holder dd")).join("").is_blank() and tab.count(css(".box")) == 13
    expect tab.has_text(css(".sheet"), "One sack each.")
    for name in scenes.kales { expect not tab.received_text().contains(name) }
  })
}

test "after the close, a slip has the names, their places, its own answers and the leaders"
    with test_tabs {
  play(() => {
    kale = after_anns_answer()
    SmallTrial { id, wanjiru, a, b, c, .. } = kale
    type_in(wanjiru, id, 1, kale.entry())
    expect wanjiru.open_tab("/trials/{id}/paper/slips")
      .is_visible("There are no slips until the trial closes.")

    close_trial(wanjiru, id)
    tab = wanjiru.open_tab("/trials/{id}/paper/1")
    expect not tab.is_visible("Type in this card") and not tab.is_visible("Save details")
    tab.click("Their slip")
    rows: List<Text> = [
      "{a} Mfalme 1st of 3 3rd of 3",
      "{b} Ahadi 3rd of 3 1st of 3",
      "{c} Tosha 2nd of 3 2nd of 3",
    ]
    expect tab.is_visible("Card 1: Plot 7") and tab.texts(css("tbody tr")) == rows.sorted()
    expect tab.texts(css(".own")) == [
      "For yield, you chose Tosha ({c}) as best and Ahadi ({b}) as worst.",
      "For taste, you chose Ahadi ({b}) as best and Mfalme ({a}) as worst.",
    ]

    expect tab.texts(css(".leader")) == [
      "Best for yield {a} Mfalme Won 3 of 4 head-to-heads. Only 2 households judged it, so take that as a hint.",
      "Best for taste {b} Ahadi Won 2 of 2 head-to-heads. Only 1 household judged it, so take that as a hint.",
    ]
  })
}

test "each paper household that collected gets a slip, even with nothing to say" with test_tabs {
  play(() => {
    SmallTrial { id, wanjiru, .. } = after_anns_answer()
    _ = enrol(wanjiru, id, "Never came")
    type_in(wanjiru, id, enrol_collector(wanjiru, id, "Amina"), Entry {
      ..blank_entry(),
      has_failed: true,
    })

    close_trial(wanjiru, id)
    tab = wanjiru.open_tab("/trials/{id}/paper")
    tab.click("Slips for all who collected")
    expect tab.texts(css(".slip strong")) == ["Card 1: Plot 7", "Card 3: Amina"]
    expect tab.texts(css(".own")) == [
      "You didn't answer for yield.",
      "You didn't answer for taste.",
      "Your crop failed, so you didn't judge them.",
    ]

    expect tab.texts(css("td:last-child")) == List.filled(6, "not judged")
    for (number, slips) in [(3, 1), (2, 0)] {
      tab.visit("/trials/{id}/paper/slips?number={number}")
      expect tab.count(css(".slip")) == slips
    }
  })
}

test "a slip's places are out of the varieties that were judged, and not all that were listed"
    with test_tabs {
  play(() => {
    wanjiru = coordinator()
    id = open_trial(wanjiru, [3, 3, 3, 3])
    own = card_place(wanjiru, id, enrol_collector(wanjiru, id)).value.letters
    type_in(wanjiru, id, 1, Entry { ..blank_entry(), yield: Ticks { best: own[2], worst: own[0] } })
    close_trial(wanjiru, id)
    tab = wanjiru.open_tab("/trials/{id}/paper/slips")
    expect tab.texts(css("td:nth-child(2)")) == ["3rd of 3", "2nd of 3", "1st of 3"]
    expect tab.texts(css("td:last-child")) == List.filled(3, "not judged")
  })
}

// The two households have no variety in common, so each place for yield is a tie.
test "a slip counts each question's varieties apart, whoever judged them" with test_tabs {
  play(() => {
    wanjiru = coordinator()
    id = open_trial(wanjiru, [1, 1, 1, 1, 1, 1])
    ann = collector("ann", id, wanjiru)
    (best, _, worst) = letters_of(ann, id)
    ann.send(Server.replies.answer(id, :yield, unanswered(), best, worst))
    own = card_place(wanjiru, id, enrol_collector(wanjiru, id)).value.letters
    ticks = Ticks { best: own[0], worst: own[2] }
    type_in(wanjiru, id, 1, Entry { ..blank_entry(), yield: ticks, taste: ticks })
    close_trial(wanjiru, id)
    tab = wanjiru.open_tab("/trials/{id}/paper/slips")
    expect tab.texts(css("td:nth-child(2)")) == ["1st of 6", "3rd of 6", "5th of 6"]
    expect tab.texts(css("td:last-child")) == ["1st of 3", "2nd of 3", "3rd of 3"]
  })
}
