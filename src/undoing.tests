// Doing something again after it has been undone, when the page never heard that it was first
// saved.
import calls { Seen }
import test_server { every_time }
import test_tabs { BrowserTab, css }
import server/scenarios { wait }
import ./account { joined }
import ./main { play }
import ./scenes { collector, coordinator, garden_of, grower, letters_of, open_trial, place_of }
import ./seeds
import ./people
import ./trials
import ./households
import ./growing

with scenarios, test_tabs

const in_doubt = "This may or may not have been saved. Please check."

// The server saves the press, and for a minute the page doesn't hear so. In an outage it can't read
// either.
fn press_unheard(tab: BrowserTab, target: Str, is_outage: Bool) {
  tab.set_network(:lost_reply(every_time), only: if is_outage { "/_calls/" } else { "" })
  tab.click(target)
  wait(1m)
  tab.set_network(:ok)
  wait(20s)
}

// If a press is refused, the page has to say so and nothing else, and the next one has to save.
fn press_until_saved(tab: BrowserTab, target: Str, is_saved: fn() -> Bool) {
  tab.click(target)
  wait(1s)
  if is_saved() { return }
  expect_told_not_saved(tab)
  tab.click(target)
  wait(1s)
  expect is_saved() and not tab.screen().contains("wasn't saved")
}

fn expect_told_not_saved(tab: BrowserTab) {
  shown = tab.screen()
  expect not ["saved only once", "Added.", "is saved", "are saved"].any(it => shown.contains(it))
  expect shown.contains("This wasn't saved") or shown.contains("this one wasn't sent")
}

test "a variety that's removed and added again is listed, under the letter that's told" {
  play(() => {
    wanjiru = coordinator()
    id = open_trial(wanjiru, [3, 3, 3])
    tab = wanjiru.open_tab("/trials/{id}/seed")
    tab.type("New variety", "Malkia")
    tab.type("How many packets", "5")
    press_unheard(tab, "Add variety", is_outage: true)
    expect tab.is_visible(in_doubt)
    tab.click("Remove Malkia")
    tab.click(css("dialog button", text: "Remove"))
    press_until_saved(tab, "Add variety", () => wanjiru.send(Server.seeds.list(id)).size > 3)

    [malkia] = wanjiru.send(Server.seeds.list(id)).filter(it => it.lot.name == "Malkia")
      else panic("it's listed once")
    expect malkia.lot.packets == 5 and tab.is_visible("Added. Label its packets {malkia.letter}.")
  })
}

test "someone whose invitation is deleted can be invited again" {
  play(() => {
    wanjiru = coordinator()
    tab = wanjiru.open_tab("/people")
    tab.type("Their name", "Bo")
    tab.type("Their email", "bo@example.com")
    press_unheard(tab, "Invite", is_outage: true)
    tab.click("Delete bo@example.com")
    press_until_saved(tab, "Invite", () => wanjiru.send(Server.people.list()).size == 3)
    expect tab.is_visible("Delete bo@example.com")
  })
}

test "a trial whose new draft is deleted can be run again with the same dates" {
  play(() => {
    wanjiru = coordinator()
    id = open_trial(wanjiru, [3, 3, 3])
    wanjiru.send(Server.trials.close(id, Seen.of(0), 0))
    tab = wanjiru.open_tab("/trials/{id}/again")
    for label in ["Last day to join", "Replies due"] { tab.type(label, "2027-10-15") }
    press_unheard(tab, "Save draft", is_outage: true)
    for target in ["Cancel", "Trials", css(".group-running a"), "Delete draft"] {
      tab.click(target)
    }

    tab.click(css("dialog button", text: "Delete"))
    for target in ["Long rains kale", "Run it again"] { tab.click(target) }
    for label in ["Last day to join", "Replies due"] { tab.type(label, "2027-10-15") }
    press_until_saved(tab, "Save draft", () => wanjiru.send(Server.trials.list()).size > 1)

    [draft, _] = wanjiru.send(Server.trials.list()) else panic("there's one more")
    expect tab.address() == "/trials/{draft.id}/seed" and tab.is_visible("Edit Mfalme")
  })
}

test "an answer that's taken back can be given again" {
  play(() => {
    wanjiru = coordinator()
    id = open_trial(wanjiru, [3, 3, 3])
    ann = collector("ann", id, wanjiru)
    ((a, b, c), tab) = (letters_of(ann, id), ann.open_tab("/trials/{id}"))
    for tick in ["Best yield: {c}", "Worst yield: {a}"] { tab.click(tick) }
    press_unheard(tab, "Save yield", is_outage: false)
    for target in ["Take back yield", "Best yield: {c}", "Worst yield: {a}"] { tab.click(target) }
    press_until_saved(tab, "Save yield", () => ann.send(Server.trials.one(id)).answers == 1)
    expect tab.is_visible("That's three results: {c} beat {b}, {c} beat {a}, {b} beat {a}.")
  })
}

test "a handover that's undone can be marked again" {
  play(() => {
    wanjiru = coordinator()
    id = open_trial(wanjiru, [3, 3, 3])
    (ann, tab) = (grower("ann", id), wanjiru.open_tab("/trials/{id}/households"))
    press_unheard(tab, "Hand over to ann", is_outage: false)
    tab.click("Undo handover to ann")
    wait(1s)
    press_until_saved(tab, "Hand over to ann", () => garden_of(ann, id).status is :growing)
  })
}

test "a gardener who is released can join again" {
  play(() => {
    (wanjiru, ann) = (coordinator(), joined("ann"))
    id = open_trial(wanjiru, [3, 3, 3])
    tab = ann.open_tab("/trials/{id}")
    tab.type("Your neighbourhood", "Kibera")
    press_unheard(tab, "Join and get my three", is_outage: false)
    wanjiru.send(Server.households.release(id, place_of(wanjiru, id, "ann")))
    wait(15s)
    tab.type("Your neighbourhood", "Kibera")
    press_until_saved(tab, "Join and get my three", () => {
      ann.send(Server.growing.mine(id)) is not none
    })

    expect tab.is_visible("Your three")
  })
}
