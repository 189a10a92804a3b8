import test_tabs { css }
import server/scenarios { wait }
import ./account { joined }
import ./households
import ./main { play }
import ./scenes {
  close_trial, collector, coordinator, grower, hand_over, letters_of, open_trial, place_of,
  unanswered,
}
import ./state { Status }

with scenarios

test "the server takes only two different letters of the gardener's own, and says why" {
  play(() => {
    wanjiru = coordinator()
    id = open_trial(wanjiru, [1, 1, 1, 1, 1, 1])
    (ann, bo) = (collector("ann", id, wanjiru), grower("bo", id))
    ((a, b, _), (bos, _, _)) = (letters_of(ann, id), letters_of(bo, id))
    expect ann.send(Server.replies.answer(id, :taste, unanswered(), a, a)) fails e
      and e.message == "The best and the worst must be different varieties."
    expect ann.send(Server.replies.answer(id, :taste, unanswered(), a, bos)) fails e
      and e.message == "Choose from your own three varieties."
    expect joined("mal").send(Server.replies.answer(id, :taste, unanswered(), a, b)) fails e
      and e.message == "You aren't growing in this trial."
  })
}

test "an answer is taken after replies are due, and a stale screen can't replace it" {
  play(() => {
    wanjiru = coordinator()
    id = open_trial(wanjiru, [1, 1, 1])
    ann = collector("ann", id, wanjiru)
    (a, b, c) = letters_of(ann, id)
    wait(120h)
    ann.send(Server.replies.answer(id, :yield, unanswered(), c, a))
    expect ann.send(Server.replies.answer(id, :yield, unanswered(), a, b)) fails e
      and e.code == "changed_elsewhere"
    expect ann.send(Server.replies.take_back(id, :yield, unanswered())) fails e
      and e.code == "changed_elsewhere"
    expect ann.send(Server.replies.mine(id)).answers[0].results == [(c, b), (c, a), (b, a)]
  })
}

test "a crop is judged or has failed, but not both, and either way it stays collected" {
  play(() => {
    wanjiru = coordinator()
    id = open_trial(wanjiru, [2, 2, 2])
    (ann, bo) = (grower("ann", id), grower("bo", id))
    (a, b, _) = letters_of(ann, id)
    expect ann.send(Server.replies.set_failed(id, true)) fails e
      and e.message.contains("hasn't marked your handover")
    hand_over(wanjiru, id, "ann")
    ann.send(Server.replies.answer(id, :yield, unanswered(), a, b))
    expect ann.send(Server.replies.set_failed(id, true)) fails e
      and e.message.contains("Take back your answers")

    for row in wanjiru.send(Server.households.list(id)) {
      wanjiru.send(Server.households.hand_over(id, Seen.of(row.place)))
    }

    bo.send(Server.replies.set_failed(id, true))
    expect bo.send(Server.replies.answer(id, :yield, unanswered(), a, b)) fails e
      and e.message.contains("your crop failed")
    for row in wanjiru.send(Server.households.list(id)) {
      expect wanjiru.send(Server.households.undo_handover(id, Seen.of(row.place))) fails e
        and e.message.contains("they did collect")
    }
  })
}

// ## Through the page

test "a gardener answers, is told of a mistake, changes the answer and takes it back"
    with test_tabs {
  play(() => {
    wanjiru = coordinator()
    id = open_trial(wanjiru, [1, 1, 1])
    ann = collector("ann", id, wanjiru)
    (a, b, c) = letters_of(ann, id)
    tab = ann.open_tab("/trials/{id}")
    tab.click("Best taste: {c}")
    tab.click("Worst taste: {c}")
    tab.click("Save taste")
    expect tab.is_visible("The best and the worst must be different varieties.")

    tab.click("Worst taste: {b}")
    tab.set_network(each(:ok, :lost_reply(1)))
    tab.click("Save taste")
    wait(45s)
    expect tab.texts(css(".question-taste li")) == ["{c} Best", "{a} Middle", "{b} Worst"]
    expect tab.is_visible("That's three results: {c} beat {a}, {c} beat {b}, {a} beat {b}.")

    tab.click("Change taste")
    tab.click("Best taste: {a}")
    tab.click("Save taste")
    expect tab.texts(css(".order li")) == ["{a} Best", "{c} Middle", "{b} Worst"]
    tab.click("Take back taste")
    expect tab.count(css(".order")) == 0 and tab.is_visible("Save taste")
  })
}

test "the coordinator sees a failed crop and its note, and each answer as it comes" with test_tabs {
  play(() => {
    wanjiru = coordinator()
    id = open_trial(wanjiru, [1, 1, 1])
    ann = collector("ann", id, wanjiru)
    (tab, desk) = (ann.open_tab("/trials/{id}"), wanjiru.open_tab("/trials/{id}/households"))
    tab.click("My crop failed")
    tab.type("A note for wanjiru", "Goats.")
    tab.click("Save note")
    wait(15s)
    expect desk.texts(css("tbody .badge")) == ["Crop failed"]
    expect wanjiru.send(Server.households.list(id))[0].note == "Goats."

    tab.click("It grew after all")
    (a, b, _) = letters_of(ann, id)
    for i, question in Question.all {
      ann.send(Server.replies.answer(id, question, unanswered(), a, b))
      wait(15s)
      expect desk.texts(css("tbody .badge")) == [["Answered one", "Answered both"][i]]
    }
  })
}

test "choices that weren't saved stay with their own question through a reload" with test_tabs {
  play(() => {
    wanjiru = coordinator()
    id = open_trial(wanjiru, [1, 1, 1])
    ann = collector("ann", id, wanjiru)
    (a, _, _) = letters_of(ann, id)
    tab = ann.open_tab("/trials/{id}")
    tab.click("Best taste: {a}")
    tab.reload()
    expect not tab.is_checked("Best yield: {a}")
    expect tab.is_checked("Best taste: {a}")
  })
}

test "after the close, a gardener sees the one answer that they gave, and no button"
    with test_tabs {
  play(() => {
    wanjiru = coordinator()
    id = open_trial(wanjiru, [1, 1, 1])
    ann = collector("ann", id, wanjiru)
    (a, b, c) = letters_of(ann, id)
    ann.send(Server.replies.answer(id, :yield, unanswered(), c, a))
    close_trial(wanjiru, id)
    tab = ann.open_tab("/trials/{id}")
    expect tab.texts(css(".question-yield li")) == ["{c} Best", "{b} Middle", "{a} Worst"]
    expect tab.texts(css(".question-taste p")) == ["You didn't answer this one."]
    expect tab.count(css(".questions button")) == 0
  })
}

test "a gardener can still read their note once the trial has closed" with test_tabs {
  play(() => {
    wanjiru = coordinator()
    id = open_trial(wanjiru, [1, 1, 1])
    tab = collector("ann", id, wanjiru).open_tab("/trials/{id}")
    tab.type("A note for wanjiru", "The first one bolted.")
    tab.click("Save note")
    close_trial(wanjiru, id)
    tab.reload()
    expect tab.is_visible("The first one bolted.")
  })
}

test "a saved note is on its writer's page in every state, and can be changed until the close"
    with test_tabs {
  set_time_limit(5m)
  play(() => {
    wanjiru = coordinator()
    id = open_trial(wanjiru, [1, 1, 1])
    ann = collector("ann", id, wanjiru)
    _ = ann.send(Server.replies.write_note(id, Edit.of("", "Aphids.")))
    match each(Status.all) {
      :reserved => wanjiru.send(Server.households.undo_handover(id, place_of(wanjiru, id, "ann")))
      :growing => {}
      :failed => ann.send(Server.replies.set_failed(id, true))
    }

    wait(each(0s, 72h))  // Sign-ups end in that time.
    tab = ann.open_tab("/trials/{id}")
    expect tab.value("A note for wanjiru") == "Aphids."
    tab.type("A note for wanjiru", "Whitefly.")
    tab.click("Save note")
    close_trial(wanjiru, id)
    wait(15s)
    expect tab.is_visible("Whitefly.") and not tab.is_visible("Save note")
  })
}
