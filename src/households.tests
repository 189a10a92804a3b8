import calls { Edit }
import json
import test_tabs { css }
import server/scenarios { wait }
import ./account { joined }
import ./growing
import ./main { play }
import ./replies
import ./results
import ./scenes {
  coordinator, day, garden_of, grower, kale_details, letters_of, open_trial, unanswered,
}
import ./seeds
import ./trials { Details }

with scenarios

test "a coordinator hands over one household's packets and releases another's" with test_tabs {
  play(() => {
    wanjiru = coordinator()
    id = open_trial(wanjiru, [5, 5, 5])
    (_, ann) = (grower("bo", id), grower("ann", id))
    tab = wanjiru.open_tab("/trials/{id}/households")
    anns_letters = garden_of(ann, id).varieties.map(it => it.letter).join(" ")
    expect tab.texts(css("tbody td"))[..4] == ["ann", "Kibera", anns_letters, "To collect"]

    tab.click("Hand over to bo")
    expect tab.texts(css("tbody .badge")) == ["To collect", "Growing"]
    tab.click("Undo handover to bo")
    tab.click("Hand over to ann")
    tab.click("Release bo's packets")
    tab.click("Release packets")
    expect tab.texts(css("tbody .badge")) == ["Growing"]
    tab.click("Seed")
    expect tab.texts(css("tbody td"))[1..4] == ["5", "1", "4"]
  })
}

test "a gardener can leave and join again, until they've collected" with test_tabs {
  play(() => {
    wanjiru = coordinator()
    id = open_trial(wanjiru, [1, 1, 1])
    ann = grower("ann", id)
    tab = ann.open_tab("/trials/{id}")
    tab.click("Leave this trial")
    tab.click("Leave")
    tab.type("Your neighbourhood", "Kibera")
    tab.click("Join and get my three")
    scenes.hand_over(wanjiru, id, "ann")
    wait(15s)
    expect not tab.is_visible("Leave this trial")
    expect ann.send(Server.growing.leave(id, Seen.of(garden_of(ann, id).varieties))) fails e
      and e.message.contains("You've collected your packets")
  })
}

test "packets aren't released once they're collected, even from a list that's out of date" {
  play(() => {
    wanjiru = coordinator()
    id = open_trial(wanjiru, [1, 1, 1])
    _ = grower("ann", id)
    stale = scenes.place_of(wanjiru, id, "ann")
    scenes.hand_over(wanjiru, id, "ann")
    expect wanjiru.send(Server.households.release(id, stale)) fails e
      and e.code == "changed_elsewhere"

    current = scenes.place_of(wanjiru, id, "ann")
    expect wanjiru.send(Server.households.release(id, current)) fails e
      and e.message.contains("have been collected")
  })
}

test "a note goes with its household, whether they leave or are released" {
  play(() => {
    wanjiru = coordinator()
    id = open_trial(wanjiru, [1, 1, 1])
    ann = grower("ann", id)
    _ = ann.send(Server.replies.write_note(id, Edit.of("", "I'll be late.")))
    if each(true, false) {
      ann.send(Server.growing.leave(id, Seen.of(garden_of(ann, id).varieties)))
    } else {
      wanjiru.send(Server.households.release(id, scenes.place_of(wanjiru, id, "ann")))
    }

    expect ann.send(Server.replies.mine(id)).note == ""
  })
}

test "people who never came for seed can't answer, or keep it from anyone else" with test_tabs {
  play(() => {
    (wanjiru, cy) = (coordinator(), joined("cy"))
    id = open_trial(wanjiru, [2, 2, 2])
    for name in ["ann+1", "ann+2"] {
      ann = grower(name, id)
      (a, b, c) = letters_of(ann, id)
      expect ann.send(Server.replies.answer(id, :yield, unanswered(), a, b)) fails e
        and e.message.contains("hasn't marked your handover")
      expect ann.send(Server.replies.set_failed(id, true)) fails e
        and e.message.contains("hasn't marked your handover")
      for row in wanjiru.send(Server.households.list(id)) {
        expect ann.send(Server.households.hand_over(id, Seen.of(row.place))) fails e
          and e.kind is :forbidden
      }

      // This is what an earlier release's page sends.
      own = json.fill(
        `{"trial_id": ?, "seen": [{"letter": ?}, {"letter": ?}, {"letter": ?}]}`,
        id,
        a,
        b,
        c,
      )
      expect ann.post("/_calls/growing/collect", own).text_at("kind") == "out_of_date"

      tab = ann.open_tab("/trials/{id}")
      expect tab.texts(css("main button")) == ["Leave this trial"]
      expect tab.is_visible(
        "The questions will appear here once wanjiru has marked the handover. "
          + "If you already have your packets, ask them to mark it."
      )
    }

    desk = wanjiru.open_tab("/trials/{id}/households")
    expect desk.texts(css("tbody .badge")) == ["To collect", "To collect"]
    expect wanjiru.send(Server.results.survey(id)).findings.all(it => it.scores?.wins.size == 0)
    expect cy.send(Server.growing.join(id, "Kibera")) fails e
      and e.message == "Sorry, the last packets have been taken."

    for name in ["ann+1", "ann+2"] {
      wait(1s)
      desk.click("Release {name}'s packets")
      desk.click("Release packets")
    }

    expect wanjiru.send(Server.seeds.list(id)).map(seed => seed.left) == [2, 2, 2]
    cy.send(Server.growing.join(id, "Kibera"))
  })
}

test "a handover after the last day brings the questions, and undoing it takes them away"
    with test_tabs {
  play(() => {
    (wanjiru, details) = (coordinator(), kale_details())
    id = open_trial(wanjiru, [1, 1, 1])
    ann = grower("ann", id)
    (tab, (a, b, c)) = (ann.open_tab("/trials/{id}"), letters_of(ann, id))
    ended = Details { ..details, join_by: day("2027-02-28") }
    _ = wanjiru.send(Server.trials.change(id, Edit.of(details, ended)))
    scenes.hand_over(wanjiru, id, "ann")
    wait(15s)
    expect tab.texts(css(".questions h2")) == ["Yield", "Taste"]
    expect tab.is_visible(
      "After the trial closes, someone who knows your three letters may be able to work out your "
        + "answers from the results."
    )

    tab.click("Best yield: {a}")
    tab.click("Worst yield: {c}")
    tab.click("Save yield")
    expect tab.is_visible("That's three results: {a} beat {b}, {a} beat {c}, {b} beat {c}.")
    undoing = Server.households.undo_handover(id, scenes.place_of(wanjiru, id, "ann"))
    expect wanjiru.send(undoing) fails e and e.message.contains("they did collect")

    tab.click("Take back yield")
    wanjiru.send(undoing)
    expect ann.send(Server.replies.answer(id, :yield, unanswered(), a, c)) fails e
      and e.message == "The coordinator hasn't marked your handover yet."
    wait(15s)
    expect tab.count(css(".questions")) == 0
  })
}
