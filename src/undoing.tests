// Doing something again after it has been undone, when the page never heard that it was first
// saved.
import calls { Edit, Seen }
import test_server { every_time }
import test_tabs { BrowserTab, becomes_true, css }
import server/scenarios { TestClient, wait }
import ./account { joined, signed_in }
import ./letters { Letter }
import ./main { play }
import ./scenes {
  as_shown, blank_entry, card_place, close_trial, collector, coordinator, enrol_collector,
  garden_of, grower, hand_over, kale_details, letters_of, open_trial, place_of, plot, type_in,
  unanswered,
}
import ./seeds { Lot }
import ./people { invited }
import ./trials
import ./households
import ./growing
import ./paper
import ./replies

with scenarios, test_tabs

const in_doubt = "This may or may not have been saved. Please check."

// The server saves the press, and for a minute the page doesn't hear so. In an outage it can't read
// either.
fn press_unheard(tab: BrowserTab, target: Str, is_outage: Bool) {
  tab.set_network(:lost_reply(every_time), only: if is_outage { "/_calls/" } else { "" })
  tab.click(target)
  wait(1m)
  tab.set_network(:ok)
  wait(20s)
}

// If a press is refused, the page has to say so and nothing else, and the next one has to save.
fn press_until_saved(tab: BrowserTab, target: Str, is_saved: fn() -> Bool) {
  tab.click(target)
  wait(1s)
  if is_saved() { return }
  expect_told_not_saved(tab)
  tab.click(target)
  wait(1s)
  expect is_saved() and not tab.screen().contains("wasn't saved")
}

fn expect_told_not_saved(tab: BrowserTab) {
  shown = tab.screen()
  expect not ["saved only once", "Added.", "is saved", "are saved"].any(it => shown.contains(it))
  expect shown.contains("wasn't saved")
}

test "a variety that's removed and added again is listed, under the letter that's told" {
  play(() => {
    wanjiru = coordinator()
    id = open_trial(wanjiru, [3, 3, 3])
    tab = wanjiru.open_tab("/trials/{id}/seed")
    tab.type("New variety", "Malkia")
    tab.type("How many packets", "5")
    press_unheard(tab, "Add variety", is_outage: true)
    expect tab.is_visible(in_doubt)
    tab.click("Remove Malkia")
    tab.click(css("dialog button", text: "Remove"))
    press_until_saved(tab, "Add variety", () => wanjiru.send(Server.seeds.list(id)).size > 3)

    [added] = wanjiru.send(Server.seeds.list(id)).filter(it => it.lot.name == "Malkia")
      else panic("it's listed once")
    expect added.lot == malkia and tab.is_visible("Added. Label its packets {added.letter}.")
  })
}

test "someone whose invitation is deleted can be invited again" {
  play(() => {
    wanjiru = coordinator()
    tab = wanjiru.open_tab("/people")
    tab.type("Their name", "Bo")
    tab.type("Their email", "bo@example.com")
    press_unheard(tab, "Invite", is_outage: true)
    tab.click("Delete bo@example.com")
    press_until_saved(tab, "Invite", () => wanjiru.send(Server.people.list()).size == 3)
    expect tab.is_visible("Delete bo@example.com")
  })
}

test "a trial whose new draft is deleted can be run again with the same dates" {
  play(() => {
    wanjiru = coordinator()
    id = open_trial(wanjiru, [3, 3, 3])
    close_trial(wanjiru, id)
    tab = wanjiru.open_tab("/trials/{id}/again")
    for label in ["Last day to join", "Replies due"] { tab.type(label, "2027-10-15") }
    press_unheard(tab, "Save draft", is_outage: true)
    for target in ["Cancel", "Trials", css(".group-running a"), "Delete draft"] {
      tab.click(target)
    }

    tab.click(css("dialog button", text: "Delete"))
    for target in ["Long rains kale", "Run it again"] { tab.click(target) }
    for label in ["Last day to join", "Replies due"] { tab.type(label, "2027-10-15") }
    press_until_saved(tab, "Save draft", () => wanjiru.send(Server.trials.list()).size > 1)

    [draft, _] = wanjiru.send(Server.trials.list()) else panic("there's one more")
    expect tab.address() == "/trials/{draft.id}/seed" and tab.is_visible("Edit Mfalme")
  })
}

test "an answer that's taken back can be given again" {
  play(() => {
    wanjiru = coordinator()
    id = open_trial(wanjiru, [3, 3, 3])
    ann = collector("ann", id, wanjiru)
    ((a, b, c), tab) = (letters_of(ann, id), ann.open_tab("/trials/{id}"))
    for tick in ["Best yield: {c}", "Worst yield: {a}"] { tab.click(tick) }
    press_unheard(tab, "Save yield", is_outage: false)
    for target in ["Take back yield", "Best yield: {c}", "Worst yield: {a}"] { tab.click(target) }
    press_until_saved(tab, "Save yield", () => ann.send(Server.trials.one(id)).answers == 1)
    expect tab.is_visible("That's three results: {c} beat {b}, {c} beat {a}, {b} beat {a}.")
  })
}

test "a handover that's undone can be marked again" {
  play(() => {
    wanjiru = coordinator()
    id = open_trial(wanjiru, [3, 3, 3])
    (ann, tab) = (grower("ann", id), wanjiru.open_tab("/trials/{id}/households"))
    press_unheard(tab, "Hand over to ann", is_outage: false)
    tab.click("Undo handover to ann")
    wait(1s)
    press_until_saved(tab, "Hand over to ann", () => garden_of(ann, id).status is :growing)
  })
}

test "a gardener who is released can join again" {
  play(() => {
    (wanjiru, ann) = (coordinator(), joined("ann"))
    id = open_trial(wanjiru, [3, 3, 3])
    tab = ann.open_tab("/trials/{id}")
    tab.type("Your neighbourhood", "Kibera")
    press_unheard(tab, "Join and get my three", is_outage: false)
    wanjiru.send(Server.households.release(id, place_of(wanjiru, id, "ann")))
    wait(15s)
    tab.type("Your neighbourhood", "Kibera")
    press_until_saved(tab, "Join and get my three", () => {
      ann.send(Server.growing.mine(id)) is not none
    })

    expect tab.is_visible("Your three")
  })
}

// ## Every press that can be undone

type Deed =
  | start_trial
  | run_again
  | edit_details
  | add_variety
  | recount
  | remove_variety
  | invite
  | promote
  | disable
  | join
  | leave
  | hand_over
  | undo_handover
  | release
  | enrol
  | correct
  | save_card
  | answer
  | take_back
  | fail_crop
  | revive_crop
  | write_note

// Where a deed is done, and what's pressed and typed there. The `buttons` are those that save it.
data Script {
  person: TestClient,
  path: Text,
  clicks: List<Text> = [],
  typing: List<(Text, Text)> = [],
  buttons: List<Text>,
}

fn Script.fill_in(self, tab: BrowserTab) {
  if tab.count(css("dialog[open]")) == 0 {
    for target in @clicks { tab.click(target) }
  }

  for (label, text) in @typing { tab.type(label, text) }
}

fn Script.press(self, tab: BrowserTab) {
  for target in @buttons { tab.click(target) }
}

// A trial in which Ann and card 1 have the same three, and have got as far as the deed needs.
data Setup {
  deed: Deed,
  id: Text,
  wanjiru: TestClient,
  admin: TestClient,
  ann: TestClient,
  ann_id: Text,
  order: List<Letter>,
}

const malkia = Lot { name: "Malkia", packets: 5 }

fn Setup.new(deed: Deed) -> Setup {
  (wanjiru, (ann, ann_id)) = (coordinator(), invited("ann"))
  id = open_trial(wanjiru, [9, 9, 9])
  order = card_place(wanjiru, id, enrol_collector(wanjiru, id)).value.letters
  if deed is not :join { ann.send(Server.growing.join(id, "Kibera")) }
  if deed is not :join | :leave | :hand_over | :release { hand_over(wanjiru, id, "ann") }
  if deed is :run_again { close_trial(wanjiru, id) }
  setup = Setup { deed, id, wanjiru, admin: signed_in("admin"), ann, ann_id, order }

  // With every letter taken, a variety that's added again gets the one that it had.
  if deed is :remove_variety {
    for i in 0..22 {
      _ = wanjiru.send(Server.seeds.add(id, Lot { name: "Kale {i}", packets: 1 }))
    }
  }

  if deed is :remove_variety | :take_back | :revive_crop { setup.undo() }
  setup
}

fn Setup.script(self) -> Script {
  trial = "/trials/{@id}"
  (seed, table) =
    (Script { person: @wanjiru, path: "{trial}/seed", buttons: [] }, "{trial}/households")
  (desk, garden) =
    (Script { ..seed, path: table }, Script { person: @ann, path: trial, buttons: [] })
  office = Script { person: @admin, path: "/people", buttons: [] }
  ticks: List<Text> = ["Best yield: {@order[0]}", "Worst yield: {@order[2]}"]
  details: List<(Text, Text)> = [
    ("Title", "Managu"),
    ("Crop", "Managu"),
    ("Where and when to collect packets", "Hall"),
    ("Last day to join", "2027-10-15"),
    ("Replies due", "2027-10-15"),
  ]

  match @deed {
    :start_trial => Script { ..desk, path: "/new-trial", typing: details, buttons: ["Save draft"] }
    :run_again => Script { ..desk, path: "{trial}/again", typing: details, buttons: ["Save draft"] }
    :edit_details => Script { ..desk, path: "{trial}/edit", typing: details, buttons: ["Save"] }
    :add_variety => Script {
      ..seed,
      typing: [("New variety", "Malkia"), ("How many packets", "5")],
      buttons: ["Add variety"],
    }
    :recount => Script {
      ..seed,
      clicks: ["Edit Tosha"],
      typing: [("Packets in all", "5")],
      buttons: ["Save"],
    }
    :remove_variety => Script { ..seed, buttons: ["Remove Malkia", yes("Remove")] }
    :invite => Script {
      ..office,
      typing: [("Their name", "Bo"), ("Their email", "Bo@Example.com")],
      buttons: ["Invite"],
    }
    :promote => Script { ..office, buttons: ["Make ann@example.com coordinator"] }
    :disable => Script { ..office, buttons: ["Disable ann@example.com"] }
    :join => Script {
      ..garden,
      typing: [("Your neighbourhood", "Kibera")],
      buttons: ["Join and get my three"],
    }
    :leave => Script { ..garden, buttons: ["Leave this trial", yes("Leave")] }
    :hand_over => Script { ..desk, buttons: ["Hand over to ann"] }
    :undo_handover => Script { ..desk, buttons: ["Undo handover to ann"] }
    :release => Script { ..desk, buttons: ["Release ann's packets", yes("Release packets")] }
    :enrol => Script {
      ..desk,
      path: "{trial}/paper",
      typing: [("Name", "Amina"), ("Neighbourhood", "Kibera")],
      buttons: ["Enrol"],
    }
    :correct => Script {
      ..desk,
      path: "{trial}/paper/1",
      typing: [("Name", "Amina")],
      buttons: ["Save details"],
    }
    :save_card => Script {
      ..desk,
      path: "{trial}/paper/type-in/1",
      clicks: ticks,
      buttons: ["Save card"],
    }
    :answer => Script { ..garden, clicks: ticks, buttons: ["Save yield"] }
    :take_back => Script { ..garden, buttons: ["Take back yield"] }
    :fail_crop => Script { ..garden, buttons: ["My crop failed"] }
    :revive_crop => Script { ..garden, buttons: ["It grew after all"] }
    :write_note => Script {
      ..garden,
      typing: [("A note for wanjiru", "Aphids.")],
      buttons: ["Save note"],
    }
  }
}

fn yes(label: Str) -> Text { css("dialog button", text: label) }

// How many times the deed's result is there, as the server has it.
fn Setup.results(self) -> Int {
  (trials, growers) =
    (@wanjiru.send(Server.trials.list()), @wanjiru.send(Server.households.list(@id)))
  lots = @wanjiru.send(Server.seeds.list(@id)).map(it => it.lot)
  everyone = @admin.send(Server.people.list())
  anns = growers.filter(it => it.name == "ann")
  match @deed {
    :start_trial | :run_again | :edit_details => trials.count(it => it.details.title == "Managu")
    :add_variety | :recount => lots.count(it => it.packets == 5)
    :remove_variety => Int(not lots.has(malkia))
    :invite => everyone.count(it => it.name == "Bo")
    :promote => everyone.count(it => it.name == "ann" and it.role is :coordinator)
    :disable => everyone.count(it => it.is_disabled)
    :join => anns.size
    :leave | :release => 1 - anns.size
    :hand_over | :take_back | :revive_crop => anns.count(it => it.progress is :growing)
    :undo_handover => anns.count(it => it.progress is :to_collect)
    :enrol | :correct => growers.count(it => it.name == "Amina")
    :save_card | :answer => growers.count(it => it.progress is :half_answered)
    :fail_crop => anns.count(it => it.progress is :failed)
    :write_note => anns.count(it => it.note == "Aphids.")
  }
}

// This is done from another device, so the page can only learn of it from the server.
fn Setup.undo(self) {
  Setup { id, wanjiru, admin, ann, ann_id, order, .. } = self
  newest = wanjiru.send(Server.trials.list())[0]
  of_five = wanjiru.send(Server.seeds.list(id)).filter(it => it.lot.packets == 5)
  match @deed {
    :start_trial | :run_again =>
      wanjiru.send(Server.trials.delete(newest.id, Seen.of(as_shown(wanjiru, newest.id))))
    :edit_details =>
      _ = wanjiru.send(Server.trials.change(id, Edit.of(newest.details, kale_details())))
    :add_variety => wanjiru.send(Server.seeds.remove(id, of_five[0].letter, Seen.of(malkia)))
    :recount => _ = wanjiru.send(
      Server.seeds.change(id, of_five[0].letter, Edit.of(of_five[0].lot, Lot {
        name: "Tosha",
        packets: 9,
      }))
    )
    :remove_variety => _ = wanjiru.send(Server.seeds.add(id, malkia))
    :invite => for bo in admin.send(Server.people.list()).filter(it => it.name == "Bo") {
      admin.send(Server.people.withdraw(bo.id))
    }
    :promote => admin.send(Server.people.set_role(ann_id, :gardener))
    :disable => admin.send(Server.people.set_disabled(ann_id, false))
    :join => wanjiru.send(Server.households.release(id, place_of(wanjiru, id, "ann")))
    :leave | :release => ann.send(Server.growing.join(id, "Kibera"))
    :hand_over => wanjiru.send(Server.households.undo_handover(id, place_of(wanjiru, id, "ann")))
    :undo_handover => hand_over(wanjiru, id, "ann")
    :enrol => wanjiru.send(Server.households.release(id, place_of(wanjiru, id, "Amina")))
    :correct => _ = wanjiru.send(Server.paper.correct(id, 1, Edit.of(plot("Amina"), plot())))
    :save_card => type_in(wanjiru, id, 1, blank_entry())
    :answer => ann.send(Server.replies.take_back(id, :yield, Seen.of(order)))
    :take_back => ann.send(Server.replies.answer(id, :yield, unanswered(), order[0], order[2]))
    :fail_crop | :revive_crop => ann.send(Server.replies.set_failed(id, @deed is :revive_crop))
    :write_note => _ = ann.send(Server.replies.write_note(id, Edit.of("Aphids.", "")))
  }
}

// Returns the tab, once the deed has been saved and the page has given up on hearing so.
fn Setup.do_unheard(self) -> BrowserTab {
  script = @script()
  tab = script.person.open_tab(script.path)
  script.fill_in(tab)
  tab.set_network(:lost_reply(every_time))
  script.press(tab)
  wait(1m)
  tab.set_network(:ok)
  wait(20s)
  expect @results() == 1
  tab
}

test "whatever is undone and done again is saved once, or the page says that it wasn't" {
  set_time_limit(10m)
  play(() => {
    setup = Setup(each(Deed.all))
    (script, tab) = (setup.script(), setup.do_unheard())
    setup.undo()
    wait(20s)
    expect setup.results() == 0  // No resend has brought it back.

    script.fill_in(tab)
    script.press(tab)
    wait(1s)
    if setup.results() == 0 {
      expect_told_not_saved(tab)
      script.press(tab)
      wait(1s)
    }

    expect setup.results() == 1 and not tab.screen().contains("wasn't saved")
  })
}

// The first press never arrives. The second is saved, and is undone while it's still being resent.
test "a resend never brings back what was undone, and nor does the page say that it's saved" {
  set_time_limit(10m)
  play(() => {
    setup = Setup(each(Deed.all))
    script = setup.script()
    tab = script.person.open_tab(script.path)
    script.fill_in(tab)
    tab.set_network(:lost_request(every_time))
    script.press(tab)
    wait(1m)
    tab.set_network(:lost_reply(every_time))
    script.press(tab)
    wait(5s)
    expect setup.results() == 1
    setup.undo()
    tab.set_network(:ok)
    wait(20s)
    expect setup.results() == 0
    expect_told_not_saved(tab)
    script.press(tab)
    wait(1s)
    expect setup.results() == 1
  })
}

test "if nothing is undone, a second press leaves one, and isn't called unsaved" {
  play(() => {
    setup = Setup(each(Deed.start_trial, :run_again, :add_variety, :invite, :enrol))
    tab = setup.do_unheard()
    setup.script().press(tab)
    wait(1s)
    expect setup.results() == 1 and not tab.screen().contains("wasn't saved")
    expect tab.is_visible("That was the same as your earlier try, so it's been saved only once.")
  })
}

test "a second press isn't called saved or unsaved while the page can't ask which it is" {
  play(() => {
    (setup, is_undone) = (Setup(:add_variety), each(false, true))
    tab = setup.do_unheard()
    if is_undone { setup.undo() }
    tab.set_network(:lost_reply(every_time), only: "/_calls/seeds/list")
    tab.click("Add variety")
    wait(2m)
    expect not ["saved", "Added."].any(it => tab.screen().contains(it))
    tab.set_network(:ok)
    expect becomes_true(
      1m,
      () => tab.screen().contains(if is_undone { "wasn't saved" } else { "Added." }),
    )
    expect setup.results() == Int(not is_undone)
  })
}
