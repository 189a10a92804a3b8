// Leaving a form that has unsaved ticks, and coming back to it.
import test_tabs { BrowserTab, css }
import server/scenarios { TestClient, wait }
import ./cards { Entry, Ticks }
import ./letters { Letter }
import ./main { play }
import ./scenes {
  blank_entry, collector, coordinator, enrol_collector, letters_of, open_trial, type_in,
}

with scenarios, test_tabs

// A trial in which Ann and card 1 have both collected the letters that are here called A, E and K.
data Sacks { id: Text, wanjiru: TestClient, ann: TestClient, a: Letter, e: Letter, k: Letter }

fn Sacks.new() -> Sacks {
  wanjiru = coordinator()
  id = open_trial(wanjiru, [9, 9, 9])
  (ann, _) = (collector("ann", id, wanjiru), enrol_collector(wanjiru, id))
  (a, e, k) = letters_of(ann, id)
  Sacks { id, wanjiru, ann, a, e, k }
}

fn Sacks.open_form(self, is_card: Bool) -> BrowserTab {
  if is_card {
    @wanjiru.open_tab("/trials/{@id}/paper/type-in/1")
  } else {
    @ann.open_tab("/trials/{@id}")
  }
}

const rows: List<Text> = ["Best yield", "Worst yield", "Best taste", "Worst taste"]

// The letter that's ticked in each row, if any is.
fn Sacks.ticked(self, tab: BrowserTab) -> List<Letter?> {
  rows.map(row => [@a, @e, @k].first_where(letter => tab.is_checked("{row}: {letter}")))
}

test "after Back, a card has all of its correction, and saves what it shows" {
  play(() => {
    sacks = Sacks()
    Sacks { id, wanjiru, a, e, k, .. } = sacks
    ticks = Ticks { best: a, worst: k }
    type_in(wanjiru, id, 1, Entry { ..blank_entry(), yield: ticks, taste: ticks })
    tab = sacks.open_form(is_card: true)
    for target in ["Best yield: blank", "Worst yield: blank", "Best taste: {e}", "Trials"] {
      tab.click(target)
    }

    tab.back()
    expect sacks.ticked(tab) == [none, none, some(e), some(k)]
    expect tab.is_checked("Best yield: blank") and tab.is_checked("Worst yield: blank")
    tab.click("Save card")
    expect wanjiru.send(Server.cards.to_type_in(id, 1)).entry
      == Entry { ..blank_entry(), taste: Ticks { best: e, worst: k } }
  })
}

test "after Back, a tick that was moved is where it was left" {
  play(() => {
    sacks = Sacks()
    (Sacks { a, e, k, .. }, tab) = (sacks, sacks.open_form(is_card: each(true, false)))
    for target in ["Best yield: {a}", "Best yield: {e}", "Worst yield: {k}", "Trials"] {
      tab.click(target)
    }

    tab.back()
    expect sacks.ticked(tab) == [some(e), some(k), none, none]
  })
}
