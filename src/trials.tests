import test_tabs { css }
import server/scenarios { TestClient, anonymous, wait }
import ./account { joined, signed_in }
import ./growing
import ./replies
import ./results
import ./main { play }
import ./scenes {
  as_shown, close_trial, collector, coordinator, draft_with, garden_of, grower, kale_details,
  letters_of, open_trial, place_of, unanswered,
}
import ./seeds { Lot }

with scenarios

test "a coordinator starts a draft, mends its dates, edits it and deletes it" with test_tabs {
  play(() => {
    tab = coordinator().open_tab("/")
    tab.click("Start a trial")
    tab.type("Title", "Managu")
    tab.type("Crop", "Nightshade")
    tab.type("Where and when to collect packets", "Mathare")
    tab.type("Last day to join", "2027-03-10")
    tab.type("Replies due", "2027-03-09")
    tab.click("Save draft")
    expect tab.is_visible("Replies can't be due before the last day to join.")

    tab.type("Replies due", "2027-06-01")
    tab.click("Save draft")
    tab.type("New variety", "Giant")
    tab.type("How many packets", "5")
    tab.click("Add variety")
    tab.click("Overview")
    tab.click("Edit details")
    tab.type("How to grow them", "Water daily.")
    tab.click("Save")
    expect tab.texts(css(".about dd"))
      == ["Mathare", "10 March 2027", "1 June 2027", "Water daily."]

    tab.click("Delete draft")
    tab.click("Delete")
    expect tab.address() == "/" and tab.has_text(css("main"), "There are no trials yet.")
  })
}

test "only a coordinator starts a trial, and nobody else sees the draft" {
  play(() => {
    ann = joined("ann")
    expect ann.send(Server.trials.start(kale_details())) fails e and e.kind is :forbidden
    id = draft_with(coordinator(), [])
    for other in [ann, coordinator("otieno"), signed_in("admin")] {
      expect other.send(Server.trials.list()).is_empty()
      expect other.send(Server.trials.one(id)) fails e and e.kind is :not_found
      expect other.send(Server.results.survey(id)) fails e and e.kind is :not_found
      expect other.send(Server.growing.join(id, "Kibera")) fails e and e.kind is :not_found
    }

    expect anonymous().send(Server.trials.list()) fails e and e.kind is :signed_out
  })
}

test "an edit from a screen that's out of date doesn't undo a newer one" {
  play(() => {
    (wanjiru, first) = (coordinator(), kale_details())
    id = draft_with(wanjiru, [])
    _ = wanjiru.send(Server.trials.change(id, Edit.of(first, Details { ..first, title: "New" })))
    stale = Edit.of(first, Details { ..first, title: "Stale" })
    expect wanjiru.send(Server.trials.change(id, stale)) fails e and e.code == "changed_elsewhere"
    expect wanjiru.send(Server.trials.one(id)).details.title == "New"
  })
}

test "a trial doesn't open without three varieties in stock, or after its last day to join" {
  play(() => {
    wanjiru = coordinator()
    id = draft_with(wanjiru, [0, 1, 2])
    expect wanjiru.send(Server.trials.open(id)) fails e and e.message.contains("at least three")

    _ = wanjiru.send(Server.seeds.add(id, Lot { name: "Siku", packets: 1 }))
    wait(72h)
    expect wanjiru.send(Server.trials.open(id)) fails e and e.message.contains("has passed")
  })
}

test "a coordinator opens a draft, and follows its households" with test_tabs {
  play(() => {
    wanjiru = coordinator()
    id = draft_with(wanjiru, [12, 13, 14])
    tab = wanjiru.open_tab("/trials/{id}")
    expect tab.is_visible("So far: 3 varieties.")
    expect tab.is_visible("There's seed for 12 households, with 3 packets left over.")
    tab.click("Open to gardeners")

    people = ["ann", "bo", "cy", "di"].map(name => collector(name, id, wanjiru))
      + ["ed", "flo", "gus"].map(name => grower(name, id))
    (a, b, c) = letters_of(people[0], id)
    for person in people[..3] {
      person.send(Server.replies.answer(id, :yield, unanswered(), a, b))
    }

    for person in people[..2] {
      person.send(Server.replies.answer(id, :taste, unanswered(), a, b))
    }

    people[3].send(Server.replies.set_failed(id, true))
    _ = people[3].send(Server.replies.write_note(id, Edit.of("", "Goats.")))
    wait(15s)
    expect tab.texts(css(".stats dd")) == ["7", "3", "2", "1"]
    expect tab.is_visible("There's seed for 5 more households, with 3 packets left over.")
    expect tab.texts(css(".notes li")) == ["Goats. di, Kibera · {a} {b} {c}"]
    tab.click("Close the trial")
    expect tab.has_text(css("dialog"), "It has 5 of a possible 14 answers.")

    steps: List<Text> = [
      "Answered. Asante!",
      "One question to go",
      "Your crop failed",
      "Collect your packets",
    ]
    for i, step in steps { expect people[i + 1].open_tab("/").is_visible(step) }
  })
}

test "closing a trial, as its coordinator or an admin, reveals a gardener's names" with test_tabs {
  play(() => {
    wanjiru = coordinator()
    id = open_trial(wanjiru, [1, 1, 1])
    tab = grower("ann", id).open_tab("/trials/{id}")
    expect not tab.is_visible("Close the trial") and not tab.screen().contains("Mfalme")
    desk = signed_in(each("wanjiru", "admin")).open_tab("/trials/{id}")
    desk.click("Close the trial")
    desk.click("Close and reveal")
    wait(15s)
    expect tab.texts(css(".packet"))
      == wanjiru.send(Server.seeds.list(id)).map(it => "{it.letter} {it.lot.name}")
  })
}

test "a running trial isn't deleted, or closed on a household that its coordinator hasn't seen" {
  play(() => {
    wanjiru = coordinator()
    id = open_trial(wanjiru, [1, 1, 1])
    _ = grower("ann", id)
    expect wanjiru.send(Server.trials.close(id, Seen.of(0), 0)) fails e
      and e.code == "changed_elsewhere"
    summary = Seen.of(as_shown(wanjiru, id))
    expect wanjiru.send(Server.trials.delete(id, summary)) fails e
      and e.message.contains("can't be deleted")
  })
}

test "nothing in a closed trial can change" {
  play(() => {
    wanjiru = coordinator()
    id = open_trial(wanjiru, [5, 5, 5])
    ann = grower("ann", id)
    (a, b, _) = letters_of(ann, id)
    place = place_of(wanjiru, id, "ann")
    close_trial(wanjiru, id)

    refusals = [
      ann.post_call(Server.replies.answer(id, :yield, unanswered(), a, b)),
      ann.post_call(Server.replies.take_back(id, :yield, unanswered())),
      ann.post_call(Server.replies.set_failed(id, true)),
      ann.post_call(Server.replies.write_note(id, Edit.of("", "Late"))),
      ann.post_call(Server.growing.leave(id, Seen.of(garden_of(ann, id).varieties))),
      wanjiru.post_call(Server.households.hand_over(id, place)),
      wanjiru.post_call(Server.households.release(id, place)),
      wanjiru.post_call(Server.seeds.add(id, Lot { name: "Late", packets: 1 })),
      wanjiru.post_call(Server.trials.change(id, Edit.of(kale_details(), kale_details()))),
      wanjiru.post_call(Server.trials.open(id)),
    ]
    for refusal in refusals { expect refusal.contains("This trial has closed") }
    expect joined("bo").post_call(Server.growing.join(id, "Kibera")).contains("have ended")
  })
}

test "the first screen groups a trial by its phase and by who is looking" with test_tabs {
  play(() => {
    wanjiru = coordinator()
    id = open_trial(wanjiru, [2, 2, 2])
    people = [copy wanjiru, grower("ann", id), joined("bo")]
    expect people.flat_map(headings) == ["You're running", "In your sacks", "Open to join"]
    wait(72h)
    expect people.flat_map(headings)
      == ["You're running", "In your sacks", "In other people's sacks"]
    close_trial(wanjiru, id)
    expect people.flat_map(headings) == ["Finished", "Finished", "Finished"]
  })
}

fn headings(person: TestClient) -> List<Text> {
  tab = person.open_tab("/")
  shown = tab.texts(css("main h2"))
  tab.close()
  shown
}

test "the overview's four figures are in one row or two even ones, at any width" with test_tabs {
  set_time_limit(2m)
  play(() => {
    wanjiru = coordinator()
    tab = wanjiru.open_tab("/trials/{open_trial(wanjiru, [1, 1, 1])}")
    for width in [320, 390, 560, 700, 900, 960, 1_000, 1_100, 1_200, 1_600] {
      tab.resize(width, 800)
      [a, b, c, d] = tab.bounding_boxes(css(".stats dd")).map(box => box.y) else panic("four")
      expect a == b and c == d
      expect not tab.overflows_horizontally(css(".trial-nav"))
    }
  })
}
