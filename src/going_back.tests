// Leaving a form that has unsaved ticks, and coming back to it.
import calls { Seen }
import test_tabs { BrowserTab, css }
import server/scenarios { TestClient, wait }
import ./account { sign_in_by_form }
import ./cards { Entry, Ticks }
import ./letters { Letter }
import ./main { play }
import ./ranking { Question }
import ./scenes { blank_entry, collector, letters_of, SmallTrial, type_in }
import ./replies

with scenarios, test_tabs

fn SmallTrial.open_form(self, is_card: Bool, browser: Str = "") -> BrowserTab {
  if is_card {
    @wanjiru.open_tab("/trials/{@id}/paper/type-in/1", browser: browser)
  } else {
    @ann.open_tab("/trials/{@id}", browser: browser)
  }
}

const rows: List<Text> = ["Best yield", "Worst yield", "Best taste", "Worst taste"]

// The letter that's ticked in each row, if any is.
fn SmallTrial.ticked(self, tab: BrowserTab) -> List<Letter?> {
  rows.map(
    row => [@a, @b, @c].first_where(
      letter => tab.is_visible("{row}: {letter}") and tab.is_checked("{row}: {letter}")
    )
  )
}

test "after Back, a card has all of its correction, and saves what it shows" {
  play(() => {
    kale = SmallTrial()
    SmallTrial { id, wanjiru, a, b, c, .. } = kale
    ticks = Ticks { best: a, worst: c }
    type_in(wanjiru, id, 1, Entry { ..blank_entry(), yield: ticks, taste: ticks })
    tab = kale.open_form(is_card: true)
    for target in ["Best yield: blank", "Worst yield: blank", "Best taste: {b}", "Trials"] {
      tab.click(target)
    }

    tab.back()
    expect kale.ticked(tab) == [none, none, some(b), some(c)]
    expect tab.is_checked("Best yield: blank") and tab.is_checked("Worst yield: blank")
    tab.click("Save card")
    expect kale.saved_card() == Entry { ..blank_entry(), taste: Ticks { best: b, worst: c } }
  })
}

test "after Back, a tick that was moved is where it was left" {
  play(() => {
    kale = SmallTrial()
    (SmallTrial { a, b, c, .. }, tab) = (kale, kale.open_form(is_card: each(true, false)))
    for target in ["Best yield: {a}", "Best yield: {b}", "Worst yield: {c}", "Trials"] {
      tab.click(target)
    }

    tab.back()
    expect kale.ticked(tab) == [some(b), some(c), none, none]
  })
}

test "after Back, a card has a note that's too long to save, and saves once that's cut" {
  set_time_limit(5m)
  play(() => {
    kale = SmallTrial()
    (SmallTrial { a, c, .. }, tab) = (kale, kale.open_form(is_card: true))
    for target in ["Best yield: {a}", "Worst yield: {c}"] { tab.click(target) }
    tab.type("Note", "n".repeat(1_001))
    tab.click("Trials")
    tab.back()
    expect kale.ticked(tab) == [some(a), some(c), none, none]
    expect tab.value("Note") == "n".repeat(1_001)

    tab.click("Save card")
    expect tab.is_visible("Keep this to 1,000 characters.")
    expect kale.saved_card() == blank_entry()

    tab.type("Note", "n".repeat(1_000))
    tab.click("Save card")
    expect kale.saved_card()
      == Entry { ..blank_entry(), yield: Ticks { best: a, worst: c }, note: "n".repeat(1_000) }
  })
}

test "the next gardener on the same tab gets none of the last one's ticks, and no notice" {
  play(() => {
    kale = SmallTrial()
    SmallTrial { id, wanjiru, a, b, c, .. } = kale
    expect letters_of(collector("bo", id, wanjiru), id) == letters_of(kale.ann, id)
    kale.save_yield(a, c)
    tab = kale.open_form(is_card: false)
    for target in ["Change yield", "Best yield: {b}", "Best taste: {a}", "Worst taste: {c}"] {
      tab.click(target)
    }

    expect kale.ticked(tab) == [some(b), some(c), some(a), some(c)]
    tab.click("Sign out")
    sign_in_by_form(tab, "bo", "a-password")
    tab.click("Long rains kale")
    wait(2s)
    expect tab.is_visible("Save yield") and tab.is_visible("Save taste")
    expect kale.ticked(tab).all(it => it is none) and not tab.screen().contains("were lost.")
  })
}

// ## Any ticks, and any way back

type OfFour = Int where 0 <= it < 4

// A row's fourth choice is Blank, which only a card has.
type Change = tick(row: OfFour, choice: OfFour) | tick_failed | write_note

type Trip =
  | back
  | back_twice
  | forward
  | back_after_other_save
  | back_after_blanking
  | links
  | reload
  | new_tab

// What each of the screen's forms shows, with a gardener's closed form counted as its saved answer.
fn SmallTrial.forms(self, tab: BrowserTab, is_card: Bool) -> List<Text> {
  ticks = @ticked(tab).map(letter => Text(letter else "-"))
  if is_card {
    return ["{ticks.join("")} {tab.is_checked("The crop failed")} {tab.value("Note")}"]
  }

  Question.all.map(question => {
    if tab.texts(css(".question-{question.name} .order .letter")) is [best, _, worst] {
      return best + worst
    }

    ticks[2 * Int(question)] + ticks[2 * Int(question) + 1]
  })
}

fn note_label(is_card: Bool) -> Str {
  if is_card { "Note" } else { "A note for wanjiru" }
}

fn SmallTrial.make(self, tab: BrowserTab, is_card: Bool, change: Change) {
  match change {
    :tick(row, choice) if is_card or choice < 3 => {
      opener = "Change {Question.all[row / 2].name}"
      if tab.is_visible(opener) { tab.click(opener) }
      tab.click("{rows[row]}: {[Text(@a), Text(@b), Text(@c), "blank"][choice]}")
    }
    :tick_failed if is_card => tab.click("The crop failed")
    :write_note => tab.type(note_label(is_card), "Aphids.")
    else => {}
  }
}

// Saves an answer for yield from another device, for both households.
fn SmallTrial.save_yield(self, best: Letter, worst: Letter) {
  type_in(@wanjiru, @id, 1, Entry { ..blank_entry(), yield: Ticks { best, worst } })
  seen = Seen.of(@ann.send(Server.replies.mine(@id)).answers[0].order)
  @ann.send(Server.replies.answer(@id, :yield, seen, best, worst))
}

// Returns the tab that the form is then in.
fn SmallTrial.go(self, tab: BrowserTab, is_card: Bool, trip: Trip) -> BrowserTab {
  if trip is not :reload | :new_tab { tab.click("Trials") }
  match trip {
    :back => tab.back()
    :back_twice => {
      tab.back()
      tab.click("Trials")
      tab.back()
    }
    :forward => {
      tab.back()
      tab.forward()
      tab.back()
    }
    :back_after_other_save => {
      @save_yield(@c, @b)
      tab.back()
    }
    :back_after_blanking => {
      type_in(@wanjiru, @id, 1, blank_entry())
      seen = Seen.of(@ann.send(Server.replies.mine(@id)).answers[0].order)
      @ann.send(Server.replies.take_back(@id, :yield, seen))
      tab.back()
    }
    :links => {
      tab.click("Long rains kale")
      if is_card {
        for link in ["Households", "Card 1", "Type in this card"] { tab.click(link) }
      }
    }
    :reload => tab.reload()
    :new_tab => {
      tab.close()
      return @open_form(is_card)
    }
  }

  tab
}

fn come_back(is_card: Bool, is_saved: Bool, changes: [Change], trip: Trip) {
  kale = SmallTrial()
  if is_saved { kale.save_yield(kale.a, kale.c) }
  first_tab = kale.open_form(is_card)
  began = kale.forms(first_tab, is_card)
  for change in changes { kale.make(first_tab, is_card, change) }
  left = kale.forms(first_tab, is_card)
  tab = kale.go(first_tab, is_card, trip)
  wait(2s)

  // Only its own tab knows that a form had changes, and nothing of a card outlasts a reload.
  can_tell = trip is not :new_tab and not (is_card and trip is :reload)
  saved = kale.forms(kale.open_form(is_card, browser: "phone"), is_card)
  for i, shown in kale.forms(tab, is_card) {
    if shown == left[i] { continue }
    expect shown == saved[i]
    if can_tell and left[i] != began[i] { expect tab.screen().contains("were lost.") }
  }

  if trip is :back | :back_twice | :forward or (trip is :reload | :links and not is_card) {
    expect kale.forms(tab, is_card) == left and not tab.screen().contains("were lost.")
    expect (tab.value(note_label(is_card)) == "Aphids.") == changes.has(:write_note)
  }
}

test "a form comes back as it was left, or else wholly as saved, and says that its changes were lost" (
  is_card: Bool,
  is_saved: Bool,
  changes: [Change; 6],
  trip: Trip,
) {
  set_time_limit(10m)
  play(() => come_back(is_card, is_saved, changes, trip))
}

test "so does one with a tick that was moved, one that was blanked, one left alone and a note" {
  set_time_limit(10m)
  changes: List<Change> = [
    :tick(0, 2), :tick(0, 1), :tick(1, 0), :tick(1, 3), :tick(2, 0), :tick_failed, :write_note,
  ]
  play(() => come_back(each(true, false), each(true, false), changes, each(Trip.all)))
}

test "so does one with a note and a single tick or blank" {
  set_time_limit(5m)
  changes: List<Change> = [:write_note, each(Change.tick(0, 1), :tick(0, 3))]
  play(() => come_back(each(true, false), true, changes, each(Trip.back, :back_after_other_save)))
}

test "ticks that were cancelled or saved don't come back, and aren't called lost" {
  play(() => {
    (kale, is_card, is_saving) = (SmallTrial(), each(true, false), each(true, false))
    kale.save_yield(kale.a, kale.c)
    tab = kale.open_form(is_card)
    kale.make(tab, is_card, :tick(0, 1))
    tab.click(if not is_saving { "Cancel" } else if is_card { "Save card" } else { "Save yield" })
    kale.save_yield(kale.c, kale.b)
    wait(15s)
    _ = kale.go(tab, is_card, :links)
    expect kale.forms(tab, is_card)[0].starts_with(kale.c + kale.b)
    expect not tab.screen().contains("were lost.")
  })
}
