import calls { Edit }
import test_tabs { open_tab }
import server/scenarios { checkpoint, wait }
import ./account { joined }
import ./main { play }
import ./people
import ./scenes { coordinator, draft_of, draft_with, kale_details, open_trial }
import ./seeds { Lot }
import ./trials

with scenarios, test_tabs

const fill_this_in = "Fill this in, with up to 80 characters."
const already_listed = "That variety is already listed."
const enter_a_name = "Enter a name of up to 100 characters."

// The first is a plain blank, which the others have to be refused just like.
fn unseen() -> Text { each(" ", "\u{ad}", "\u{ad} \u{ad}", "\u{fffc}") }

// Spaces, controls, joiners, direction marks, fillers, selectors, tags, blank symbols and the
// stand-in for a picture in copied text.
const invisibles: List<Text> = [
  " ", "\t", "\u{a0}", "\u{3000}", "\u{2028}", "\u{1}", "\u{7f}", "\u{9f}", "\u{ad}", "\u{34f}",
  "\u{200b}", "\u{200d}", "\u{2060}", "\u{feff}", "\u{200e}", "\u{202e}", "\u{61c}", "\u{115f}",
  "\u{3164}", "\u{ffa0}", "\u{180e}", "\u{fe0f}", "\u{e0041}", "\u{fff9}", "\u{2800}", "\u{1d159}",
  "\u{fffc}",
]

test "text can be seen exactly when there's a mark among its invisible characters" (
  before: List<u8>,
  after: List<u8>,
) {
  spell = [before, after].map(picks => picks.map(at => invisibles[at % invisibles.size]).join(""))
  expect not can_be_seen(spell.join(""))
  expect can_be_seen(spell.join(each("a", "7", "-", "ũ", "ሀ", "菜", "🥬")))
}

test "a variety can't be given a name that can't be seen" {
  play(() => {
    (wanjiru, name) = (coordinator(), unseen())
    id = open_trial(wanjiru, [1, 1, 1])
    (tab, before) = (wanjiru.open_tab("/trials/{id}/seed"), wanjiru.send(Server.seeds.list(id)))
    if each(true, false) {
      tab.type("New variety", name)
      tab.type("How many packets", "5")
      tab.click("Add variety")
    } else {
      tab.click("Edit Mfalme")
      tab.type("Name", name)
      tab.click("Save")
    }

    expect tab.is_visible(fill_this_in) and wanjiru.send(Server.seeds.list(id)) == before
  })
}

test "a name with something invisible after it is the same name, in adding and in renaming" {
  play(() => {
    (wanjiru, ending) = (coordinator(), each("\u{fffc}", "\u{2800}", "\u{1d159}"))
    id = open_trial(wanjiru, [1, 1, 1])
    tosha = wanjiru.send(Server.seeds.list(id)).first_where(it => it.lot.name == "Tosha") else never
    twin = Lot { name: "Mfalme{ending}", packets: 1 }
    expect wanjiru.send(Server.seeds.add(id, twin)) fails e and e.message == already_listed
    expect wanjiru.send(Server.seeds.change(id, tosha.letter, Edit.of(tosha.lot, twin))) fails e
      and e.message == already_listed

    malkia = Lot { name: "Malkia{ending}", packets: 1 }
    _ = wanjiru.send(Server.seeds.add(id, malkia))
    expect wanjiru.send(Server.seeds.list(id)).count(it => it.lot == malkia) == 1
  })
}

test "a name with a soft hyphen in its middle is saved as it was typed" {
  play(() => {
    wanjiru = coordinator()
    id = draft_of(wanjiru, [Lot { name: "Suku\u{ad}ma", packets: 1 }])
    expect wanjiru.send(Server.seeds.list(id)).map(it => it.lot.name) == ["Suku\u{ad}ma"]
  })
}

test "a trial can't be given a title, a crop or a pickup place that can't be seen" {
  set_time_limit(5m)
  play(() => {
    (wanjiru, is_new) = (coordinator(), each(true, false))
    id = draft_with(wanjiru, [])
    tab = wanjiru.open_tab(if is_new { "/new-trial" } else { "/trials/{id}/edit" })
    labels: List<Text> = ["Title", "Crop", "Where and when to collect packets"]
    for label in labels { tab.type(label, "Managu") }
    for label in ["Last day to join", "Replies due"] { tab.type(label, "2027-03-10") }
    label = each(labels)
    tab.type(label, unseen())
    tab.click(if is_new { "Save draft" } else { "Save" })
    expect tab.is_visible(fill_this_in) and tab.attribute(label, "aria-invalid") == "true"
    expect wanjiru.send(Server.trials.list()).map(it => it.details) == [kale_details()]
  })
}

test "a household can't give a neighbourhood that can't be seen" {
  play(() => {
    (id, ann) = (open_trial(coordinator(), [1, 1, 1]), joined("ann"))
    tab = ann.open_tab("/trials/{id}")
    tab.type("Your neighbourhood", unseen())
    tab.click("Join and get my three")
    expect tab.is_visible(fill_this_in) and ann.send(Server.trials.one(id)).households == 0
  })
}

test "a paper household can't be given a name or a neighbourhood that can't be seen" {
  play(() => {
    (wanjiru, text) = (coordinator(), unseen())
    id = open_trial(wanjiru, [1, 1, 1])
    tab = wanjiru.open_tab("/trials/{id}/paper")
    (label, refusal) = each(("Name", enter_a_name), ("Neighbourhood", fill_this_in))
    for other in ["Name", "Neighbourhood"] { tab.type(other, "Amani") }
    tab.type(label, text)
    tab.click("Enrol")
    expect tab.is_visible(refusal) and wanjiru.send(Server.trials.one(id)).households == 0
  })
}

test "nobody creates an account, or is invited, under a name that can't be seen" {
  play(() => {
    (wanjiru, name) = (coordinator(), unseen())
    (desk, tab, since) = (wanjiru.open_tab("/people"), open_tab("/"), checkpoint())
    desk.type("Their name", name)
    desk.type("Their email", "ann@example.com")
    desk.click("Invite")
    expect desk.is_visible(enter_a_name)

    tab.click("Create an account")
    tab.type("Email", "bo@example.com")
    tab.type("Name", name)
    tab.type("Password", "a-password")
    tab.click("Join")
    expect tab.is_visible(enter_a_name)
    wait(30s)
    expect since.outgoing_calls("MAIL").is_empty() and wanjiru.send(Server.people.list()).size == 2
  })
}
