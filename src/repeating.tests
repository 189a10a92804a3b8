// Running a closed trial again.
import calls { Edit, Seen }
import test_tabs { css }
import server/scenarios { TestClient, anonymous, kill, start, wait }
import ./account { joined, signed_in }
import ./people { invited }
import ./cards { Entry, Ticks }
import ./forecast
import ./growing
import ./households
import ./letters { alphabet }
import ./main { play }
import ./replies
import ./results
import ./scenes {
  answer_on_paper, as_shown, close_trial, collector, coordinator, day, draft_with, enrol,
  enrol_collector, kale_details, letters_of, lots_of, open_trial, type_in, unanswered,
}
import ./seeds { Lot }
import ./trials { Details }

with scenarios

// A closed trial, in which Ann, Bo and a paper household collected, answered and left notes.
data LongRains { id: Text, wanjiru: TestClient, ann: TestClient }

fn LongRains.new() -> LongRains {
  wanjiru = coordinator()
  id = open_trial(wanjiru, [4, 4, 4, 0])
  (ann, bo) = (collector("ann", id, wanjiru), collector("bo", id, wanjiru))
  (a, b, c) = letters_of(ann, id)
  for gardener in [copy ann, bo] {
    gardener.send(Server.replies.answer(id, :yield, unanswered(), a, c))
    _ = gardener.send(Server.replies.write_note(id, Edit.of("", "Aphids.")))
  }

  ticks = Ticks { best: b, worst: a }
  type_in(wanjiru, id, enrol_collector(wanjiru, id), Entry {
    yield: ticks,
    taste: ticks,
    has_failed: false,
    note: "Goats.",
  })

  close_trial(wanjiru, id)
  LongRains { id, wanjiru, ann }
}

fn LongRains.run_again(self) -> Text { @wanjiru.send(Server.trials.run_again(@id, short_rains())) }

fn short_rains() -> Details {
  Details {
    ..kale_details(),
    title: "Short rains kale",
    join_by: day("2027-10-15"),
    reply_by: day("2028-01-20"),
  }
}

// Each variety's name, its packets, and how many of those are given out.
fn stock_of(owner: TestClient, id: Str) -> List<Text> {
  owner.send(Server.seeds.list(id)).map(it => "{it.lot.name} {it.lot.packets} {it.given}").sorted()
}

const whole_stock: List<Text> = ["Ahadi 4 0", "Mfalme 4 0", "Siku 0 0", "Tosha 4 0"]

// All that its coordinator is sent about a trial.
fn all_about(owner: TestClient, id: Str) -> List<Text> {
  [
    owner.post_call(Server.trials.one(id)).body,
    owner.post_call(Server.seeds.list(id)).body,
    owner.post_call(Server.households.list(id)).body,
    owner.post_call(Server.results.survey(id)).body,
    owner.post_call(Server.cards.for_slips(id)).body,
  ]
}

test "the draft has every variety with its full count, and no gardener sees it" {
  play(() => {
    past = LongRains()
    LongRains { wanjiru, ann, .. } = past
    id = past.run_again()
    draft = wanjiru.send(Server.trials.one(id))
    expect draft.details == short_rains() and draft.phase is :draft and draft.is_mine
    expect stock_of(wanjiru, id) == whole_stock
    expect wanjiru.send(Server.forecast.of_trial(id)) == :exactly(4, 0)
    expect ann.send(Server.trials.list()).map(it => it.id) == [past.id]
    expect ann.send(Server.trials.one(id)) fails e and e.kind is :not_found
  })
}

test "once it's opened, it has no households, answers, notes, pairings or cards" {
  play(() => {
    past = LongRains()
    LongRains { wanjiru, ann, .. } = past
    id = past.run_again()
    wanjiru.send(Server.trials.open(id))
    expect wanjiru.send(Server.households.list(id)).is_empty()
    for found in wanjiru.send(Server.results.survey(id)).findings {
      expect found.answers == 0 and found.scores?.wins.size == 0
      expect found.pairs.map(it => it.compared == 0 and it.awaited == 0) == List.filled(6, true)
    }

    expect ann.send(Server.growing.mine(id)) is none
    ann.send(Server.growing.join(id, "Kibera"))
    expect ann.send(Server.growing.mine(id))?.varieties.map(it => it.name is none)
      == List.filled(3, true)
    expect enrol(wanjiru, id) == 1
    expect wanjiru.send(Server.households.list(id)).map(it => (it.progress, it.note.size))
      == List.filled(2, (households.Progress.to_collect, 0))
  })
}

test "what's done to a second draft changes neither the closed trial nor the first" {
  play(() => {
    past = LongRains()
    wanjiru = past.wanjiru
    closed = all_about(wanjiru, past.id)
    first_id = past.run_again()
    first = all_about(wanjiru, first_id)
    id = past.run_again()
    expect id != first_id

    named = Map.of(wanjiru.send(Server.seeds.list(id)), it => (Text(it.lot.name), copy it))
    (tosha, ahadi, siku) = (named["Tosha"], named["Ahadi"], named["Siku"])
    _ = wanjiru.send(Server.seeds.change(id, tosha.letter, Edit.of(tosha.lot, Lot {
      name: "Tosha F1",
      packets: 4,
    })))

    _ = wanjiru.send(Server.seeds.change(id, ahadi.letter, Edit.of(ahadi.lot, Lot {
      name: "Ahadi",
      packets: 9,
    })))

    wanjiru.send(Server.seeds.remove(id, siku.letter, Seen.of(siku.lot)))
    expect stock_of(wanjiru, id) == ["Ahadi 9 0", "Mfalme 4 0", "Tosha F1 4 0"]
    wanjiru.send(Server.trials.delete(id, Seen.of(as_shown(wanjiru, id))))

    expect all_about(wanjiru, past.id) == closed and all_about(wanjiru, first_id) == first
    expect wanjiru.send(Server.trials.list()).map(it => it.id) == [first_id, past.id]
  })
}

test "all 26 varieties come across, each with its own count" {
  play(() => {
    wanjiru = coordinator()
    piles = List.filled_by(26, i => i + 1)
    closed_id = open_trial(wanjiru, piles)
    close_trial(wanjiru, closed_id)

    listed = wanjiru.send(
      Server.seeds.list(wanjiru.send(Server.trials.run_again(closed_id, short_rains())))
    )
    expect listed.map(it => it.lot).sorted_by(it => it.packets) == lots_of(piles)
    expect listed.map(it => it.letter) == alphabet and listed.sum(it => it.left) == 351
  })
}

// If a fair draw could fail this, it would be less than once in a hundred thousand runs.
test "a variety's old letter says nothing of its new one" {
  play(() => {
    past = LongRains()
    var mfalmes_letters = Set<Text>(), orders = Set<List<Text>>()
    for _ in 0..400 {
      listed = past.wanjiru.send(Server.seeds.list(past.run_again()))
      mfalmes_letters.add(listed.first_where(it => it.lot.name == "Mfalme")?.letter else "")
      orders.add(listed.map(it => Text(it.lot.name)))
    }

    expect mfalmes_letters.size == 26 and orders.size == 24
  })
}

// Enrols households until the seed runs out, has each answer for yield, and says how many did.
fn fill_and_answer(owner: TestClient, id: Str) -> Int {
  :exactly(households, _) = owner.send(Server.forecast.of_trial(id)) else panic("it's under 200")
  for _ in 0..households { answer_on_paper(owner, id, enrol_collector(owner, id)) }
  households
}

test "with unequal piles, the new trial's results don't tell one letter from another until it closes"
    with test_tabs {
  play(() => {
    (wanjiru, outsiders) =
      (coordinator(), [joined("ann"), coordinator("otieno"), signed_in("admin")])
    closed_id = open_trial(wanjiru, [10, 11, 12, 13, 14, 15])
    answers = fill_and_answer(wanjiru, closed_id)
    close_trial(wanjiru, closed_id)
    id = wanjiru.send(Server.trials.run_again(closed_id, short_rains()))
    wanjiru.send(Server.trials.open(id))
    expect fill_and_answer(wanjiru, id) == answers

    for outsider in outsiders {
      survey = outsider.send(Server.results.survey(id))
      expect survey.varieties.all(it => it.name is none)
      expect survey.findings.map(it => (it.answers, it.from_paper)) == [(answers, answers), (0, 0)]
      for found in survey.findings {
        unlettered = found.pairs.map(it => results.Coverage { ..it, one: "A", other: "B" })
        expect unlettered == List.filled(15, unlettered[0]) and found.scores is none
      }

      tab = outsider.open_tab("/trials/{id}/results")
      expect tab.texts(css(".stats dd")) == ["{answers}", "{3 * answers}", "15 of 15"]
      expect tab.texts(css(".pair-grid td[title]")) == List.filled(30, "✓")
      tab.click("Taste")
      expect tab.texts(css(".stats dd")) == ["0", "0", "0 of 15"]
      expect tab.texts(css(".pair-grid td[title]")) == List.filled(30, "?")
      tab.close()
    }

    records = wanjiru.send(Server.results.survey(id))
    close_trial(wanjiru, id)
    for outsider in outsiders { expect outsider.send(Server.results.survey(id)) == records }
  })
}

test "the form starts with the old details and no dates, and leads to the draft" with test_tabs {
  play(() => {
    LongRains { id, wanjiru, .. } = LongRains()
    tab = wanjiru.open_tab("/trials/{id}")
    tab.click("Run it again")
    labels = [
      "Title",
      "Crop",
      "Where and when to collect packets",
      "How to grow them",
      "Last day to join",
      "Replies due",
    ]
    expect labels.map(label => tab.value(label))
      == ["Long rains kale", "Sukuma wiki", "Kibera hall", "One sack each.", "", ""]

    tab.type("Title", "Short rains kale")
    tab.type("Last day to join", "2027-10-15")
    tab.type("Replies due", "2028-01-20")
    tab.click("Save draft")
    [draft, _] = wanjiru.send(Server.trials.list()) else panic("there's one more")
    expect draft.details == short_rains() and tab.address() == "/trials/{draft.id}/seed"
    expect tab.texts(css("tbody tr")).map(row => Text(row[2..])).sorted() == [
      "Ahadi 4 0 4 RemoveEdit",
      "Mfalme 4 0 4 RemoveEdit",
      "Siku 0 0 0 RemoveEdit",
      "Tosha 4 0 4 RemoveEdit",
    ]

    expect tab.is_visible("There's seed for 4 households, with no packets left over.")
    tab.click("Overview")
    expect tab.is_visible("Edit details") and not tab.is_visible("Run it again")
  })
}

test "the form warns that unequal counts can hint at a name, and only if they're unequal"
    with test_tabs {
  play(() => {
    wanjiru = coordinator()
    warning = "These varieties have unequal counts of packets, which can hint at the name behind a "
      + "letter. Equal counts prevent that. You can change them in the draft, before you open it."
    (piles, is_warned) = each(
      ([10, 11, 12, 13, 14, 15], true),
      ([12, 12, 12, 12, 12, 0], true),
      ([12, 12, 12, 12, 12, 12], false),
    )

    // It goes by the full counts, and not by what one household has left of them.
    id = open_trial(wanjiru, piles)
    _ = enrol(wanjiru, id)
    close_trial(wanjiru, id)
    tab = wanjiru.open_tab("/trials/{id}/again")
    expect tab.is_visible("Save draft") and tab.is_visible(warning) == is_warned
  })
}

test "a blank title, dates in the wrong order and cancelling each leave no draft" with test_tabs {
  play(() => {
    LongRains { id, wanjiru, .. } = LongRains()
    tab = wanjiru.open_tab("/trials/{id}/again")
    tab.type("Title", each(" ", "\u{ad}"))
    tab.type("Last day to join", "2027-10-15")
    tab.type("Replies due", "2027-10-14")
    tab.click("Save draft")
    expect tab.is_visible("Fill this in, with up to 80 characters.")

    tab.type("Title", "Short rains kale")
    tab.click("Save draft")
    expect tab.is_visible("Replies can't be due before the last day to join.")

    tab.type("Replies due", "2027-10-15")
    tab.click("Cancel")
    expect tab.address() == "/trials/{id}" and wanjiru.send(Server.trials.list()).size == 1
    tab.click("Run it again")
    expect tab.value("Title") == "Long rains kale" and tab.value("Replies due") == ""
  })
}

test "nobody else can run it again, and nor can its coordinator once demoted" with test_tabs {
  play(() => {
    ((wanjiru, wanjiru_id), admin) = (invited("wanjiru", :coordinator), signed_in("admin"))
    id = open_trial(wanjiru, [1, 1, 1])
    (ann, otieno) = (collector("ann", id, wanjiru), coordinator("otieno"))
    close_trial(wanjiru, id)
    expect_refused(anonymous(), id, 401, "Sign in")
    for other in [ann, otieno, copy admin] { expect_refused(other, id, 403, only_its_coordinator) }

    admin.send(Server.people.set_role(wanjiru_id, :gardener))
    expect_refused(wanjiru, id, 403, only_its_coordinator)
    admin.send(Server.people.set_role(wanjiru_id, :coordinator))
    for person in [wanjiru, otieno, admin] { expect person.send(Server.trials.list()).size == 1 }
  })
}

const only_its_coordinator = "That's only for this trial's coordinator."

// The person has no button, is shown this in place of the form, and can't call the server.
fn expect_refused(person: TestClient, id: Str, status: Int, shown: Str) {
  tab = person.open_tab("/trials/{id}")
  expect not tab.is_visible("Run it again")
  tab.visit("/trials/{id}/again")
  expect tab.is_visible(shown) and not tab.is_visible("Save draft")
  tab.close()
  expect person.post_call(Server.trials.details_to_repeat(id)).status() == status
  expect person.post_call(Server.trials.run_again(id, short_rains())).status() == status
}

test "a draft or a running trial can't be run again, but one that an admin closed can"
    with test_tabs {
  play(() => {
    wanjiru = coordinator()
    (draft_id, id) = (draft_with(wanjiru, []), open_trial(wanjiru, [4, 4, 4, 0]))
    for unclosed in [draft_id, copy id] {
      expect_refused(wanjiru, unclosed, 400, "A trial can't be run again until it has closed.")
    }

    expect wanjiru.send(Server.trials.list()).size == 2
    close_trial(signed_in("admin"), id)
    expect wanjiru.open_tab("/trials/{id}").is_visible("Run it again")
    expect stock_of(wanjiru, wanjiru.send(Server.trials.run_again(id, short_rains())))
      == whole_stock
  })
}

test "a request that arrives twice, with a restart in between, leaves one draft" {
  play(() => {
    LongRains { id, wanjiru, .. } = LongRains()
    same_call = wanjiru.with_header("idempotency-key", "again")
    draft_id = same_call.send(Server.trials.run_again(id, short_rains()))
    listed = wanjiru.send(Server.seeds.list(draft_id))
    kill()
    start([])
    expect same_call.send(Server.trials.run_again(id, short_rains())) == draft_id
    expect wanjiru.send(Server.trials.list()).map(it => it.id) == [copy draft_id, id]
    expect wanjiru.send(Server.seeds.list(draft_id)) == listed
  })
}

test "there's one whole draft, even if the server crashes or its disk fails" {
  play(() => {
    wanjiru = coordinator()
    id = open_trial(wanjiru, [4, 4, 4, 0])
    close_trial(wanjiru, id)
    same_call = wanjiru.with_header("idempotency-key", "again")
    _ = simulate(() => same_call.post_call(Server.trials.run_again(id, short_rains())))
    draft_id = same_call.send(Server.trials.run_again(id, short_rains()))
    expect wanjiru.send(Server.trials.list()).map(it => it.id) == [copy draft_id, id]
    expect stock_of(wanjiru, draft_id) == whole_stock
  })
}

test "pressing twice makes one draft, whatever the network does" with test_tabs {
  play(() => {
    LongRains { id, wanjiru, .. } = LongRains()
    tab = wanjiru.open_tab("/trials/{id}/again")
    tab.type("Last day to join", "2027-10-15")
    tab.type("Replies due", "2028-01-20")
    tab.set_network(each(:ok, :lost_request(1), :lost_reply(1), :late_request(1s)))
    tab.double_click("Save draft")
    wait(45s)
    [draft, _] = wanjiru.send(Server.trials.list()) else panic("there's one more")
    expect tab.address() == "/trials/{draft.id}/seed"
  })
}

test "pressing again, after the page has given up on a reply, makes no second draft"
    with test_tabs {
  play(() => {
    LongRains { id, wanjiru, .. } = LongRains()
    tab = wanjiru.open_tab("/trials/{id}/again")
    tab.type("Last day to join", "2027-10-15")
    tab.type("Replies due", "2028-01-20")
    tab.set_network(:lost_reply(1_000))
    tab.click("Save draft")
    wait(2m)
    [draft, _] = wanjiru.send(Server.trials.list()) else panic("it was saved")
    tab.set_network(:ok)
    tab.click("Save draft")
    expect tab.address() == "/trials/{draft.id}/seed"
      and wanjiru.send(Server.trials.list()).size == 2
  })
}
