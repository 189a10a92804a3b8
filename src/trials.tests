import test_tabs { css }
import server/scenarios { anonymous, wait }
import ./account { joined, signed_in }
import ./main { play }
import ./scenes { coordinator, kale_details }
import ./seeds { Lot }

with scenarios

test "a coordinator starts a draft, mends its dates, edits it and deletes it" with test_tabs {
  play(() => {
    tab = coordinator().open_tab("/")
    tab.click("Start a trial")
    tab.type("Title", "Managu")
    tab.type("Crop", "Nightshade")
    tab.type("Where and when to collect packets", "Mathare")
    tab.type("Last day to join", "2027-03-10")
    tab.type("Replies due", "2027-03-09")
    tab.click("Save draft")
    expect tab.is_visible("Replies can't be due before the last day to join.")

    tab.type("Replies due", "2027-06-01")
    tab.click("Save draft")
    tab.click("Overview")
    tab.click("Edit details")
    tab.type("How to grow them", "Water daily.")
    tab.click("Save")
    expect tab.texts(css(".about dd"))
      == ["Mathare", "10 March 2027", "1 June 2027", "Water daily."]

    tab.click("Delete draft")
    tab.click("Delete")
    expect tab.address() == "/" and tab.has_text(css("main"), "There are no trials yet.")
  })
}

test "only a coordinator starts a trial, and nobody else sees the draft" {
  play(() => {
    ann = joined("ann")
    expect ann.send(Server.trials.start(kale_details())) fails e and e.kind is :forbidden
    id = coordinator().send(Server.trials.start(kale_details()))
    for other in [ann, coordinator("otieno"), signed_in("admin")] {
      expect other.send(Server.trials.list()).is_empty()
      expect other.send(Server.trials.one(id)) fails e and e.kind is :not_found
    }

    expect anonymous().send(Server.trials.list()) fails e and e.kind is :signed_out
  })
}

test "an edit from a screen that's out of date doesn't undo a newer one" {
  play(() => {
    (wanjiru, first) = (coordinator(), kale_details())
    id = wanjiru.send(Server.trials.start(first))
    _ = wanjiru.send(Server.trials.change(id, Edit.of(first, Details { ..first, title: "New" })))
    stale = Edit.of(first, Details { ..first, title: "Stale" })
    expect wanjiru.send(Server.trials.change(id, stale)) fails e and e.code == "changed_elsewhere"
    expect wanjiru.send(Server.trials.one(id)).details.title == "New"
  })
}

test "a trial doesn't open without three varieties in stock, or after its last day to join" {
  play(() => {
    wanjiru = coordinator()
    id = wanjiru.send(Server.trials.start(kale_details()))
    for packets in [0, 1, 2] {
      _ = wanjiru.send(Server.seeds.add(id, Lot { name: "Kale {packets}", packets }))
    }

    expect wanjiru.send(Server.trials.open(id)) fails e and e.message.contains("at least three")

    _ = wanjiru.send(Server.seeds.add(id, Lot { name: "Tosha", packets: 1 }))
    wait(72h)
    expect wanjiru.send(Server.trials.open(id)) fails e and e.message.contains("has passed")
  })
}
