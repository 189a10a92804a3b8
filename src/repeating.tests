// Running a closed trial again.
import calls { Edit, Seen }
import server/scenarios { TestClient }
import ./cards { Entry, Ticks }
import ./forecast
import ./growing
import ./households
import ./letters { alphabet }
import ./main { play }
import ./replies
import ./results
import ./scenes {
  as_shown, blank_entry, card_place, collector, coordinator, day, enrol, enrol_collector,
  kale_details, letters_of, open_trial, type_in, unanswered,
}
import ./seeds { Lot }
import ./trials { Details }

with scenarios

// A closed trial, in which Ann, Bo and a paper household collected, answered and left notes.
data LongRains { id: Text, wanjiru: TestClient, ann: TestClient }

fn LongRains.new() -> LongRains {
  wanjiru = coordinator()
  id = open_trial(wanjiru, [4, 4, 4, 0])
  (ann, bo) = (collector("ann", id, wanjiru), collector("bo", id, wanjiru))
  (a, b, c) = letters_of(ann, id)
  for gardener in [copy ann, bo] {
    gardener.send(Server.replies.answer(id, :yield, unanswered(), a, c))
    _ = gardener.send(Server.replies.write_note(id, Edit.of("", "Aphids.")))
  }

  ticks = Ticks { best: b, worst: a }
  type_in(wanjiru, id, enrol_collector(wanjiru, id), Entry {
    yield: ticks,
    taste: ticks,
    has_failed: false,
    note: "Goats.",
  })

  wanjiru.send(Server.trials.close(id, Seen.of(3), 4))
  LongRains { id, wanjiru, ann }
}

fn LongRains.run_again(self) -> Text { @wanjiru.send(Server.trials.run_again(@id, short_rains())) }

fn short_rains() -> Details {
  Details {
    ..kale_details(),
    title: "Short rains kale",
    join_by: day("2027-10-15"),
    reply_by: day("2028-01-20"),
  }
}

// Each variety's name, its packets, and how many of those are given out.
fn stock_of(owner: TestClient, id: Str) -> List<Text> {
  owner.send(Server.seeds.list(id)).map(it => "{it.lot.name} {it.lot.packets} {it.given}").sorted()
}

const whole_stock: List<Text> = ["Ahadi 4 0", "Mfalme 4 0", "Siku 0 0", "Tosha 4 0"]

// All that its coordinator is sent about a trial.
fn all_about(owner: TestClient, id: Str) -> List<Text> {
  [
    owner.post_call(Server.trials.one(id)).body,
    owner.post_call(Server.seeds.list(id)).body,
    owner.post_call(Server.households.list(id)).body,
    owner.post_call(Server.results.survey(id)).body,
    owner.post_call(Server.cards.for_slips(id)).body,
  ]
}

test "the draft has every variety with its full count, and no gardener sees it" {
  play(() => {
    past = LongRains()
    LongRains { wanjiru, ann, .. } = past
    id = past.run_again()
    draft = wanjiru.send(Server.trials.one(id))
    expect draft.details == short_rains() and draft.phase is :draft and draft.is_mine
    expect stock_of(wanjiru, id) == whole_stock
    expect wanjiru.send(Server.forecast.of_trial(id)) == :exactly(4, 0)
    expect ann.send(Server.trials.list()).map(it => it.id) == [past.id]
    expect ann.send(Server.trials.one(id)) fails e and e.kind is :not_found
  })
}

test "once it's opened, it has no households, answers, notes, pairings or cards" {
  play(() => {
    past = LongRains()
    LongRains { wanjiru, ann, .. } = past
    id = past.run_again()
    wanjiru.send(Server.trials.open(id))
    expect wanjiru.send(Server.households.list(id)).is_empty()
    for found in wanjiru.send(Server.results.survey(id)).findings {
      expect found.answers == 0 and found.scores?.wins.size == 0
      expect found.pairs.map(it => (it.compared, it.awaited)) == List.filled(6, (0, 0))
    }

    expect ann.send(Server.growing.mine(id)) is none
    ann.send(Server.growing.join(id, "Kibera"))
    expect ann.send(Server.growing.mine(id))?.varieties.map(it => it.name is none)
      == List.filled(3, true)
    expect enrol(wanjiru, id) == 1
    expect wanjiru.send(Server.households.list(id)).map(it => (it.progress, it.note.size))
      == List.filled(2, (households.Progress.to_collect, 0))
  })
}

test "what's done to a second draft changes neither the closed trial nor the first" {
  play(() => {
    past = LongRains()
    wanjiru = past.wanjiru
    closed = all_about(wanjiru, past.id)
    first_id = past.run_again()
    first = all_about(wanjiru, first_id)
    id = past.run_again()
    expect id != first_id

    named = Map.of(wanjiru.send(Server.seeds.list(id)), it => (Text(it.lot.name), copy it))
    (tosha, ahadi, siku) = (named["Tosha"], named["Ahadi"], named["Siku"])
    _ = wanjiru.send(Server.seeds.change(id, tosha.letter, Edit.of(tosha.lot, Lot {
      name: "Tosha F1",
      packets: 4,
    })))

    _ = wanjiru.send(Server.seeds.change(id, ahadi.letter, Edit.of(ahadi.lot, Lot {
      name: "Ahadi",
      packets: 9,
    })))

    wanjiru.send(Server.seeds.remove(id, siku.letter, Seen.of(siku.lot)))
    expect stock_of(wanjiru, id) == ["Ahadi 9 0", "Mfalme 4 0", "Tosha F1 4 0"]
    wanjiru.send(Server.trials.delete(id, Seen.of(as_shown(wanjiru, id))))

    expect all_about(wanjiru, past.id) == closed and all_about(wanjiru, first_id) == first
    expect wanjiru.send(Server.trials.list()).map(it => it.id) == [first_id, past.id]
  })
}

test "all 26 varieties come across, each with its own count" {
  play(() => {
    wanjiru = coordinator()
    closed_id = wanjiru.send(Server.trials.start(kale_details()))
    lots = List.filled_by(26, i => Lot { name: "Kale {i + 1}", packets: i + 1 })
    for lot in lots { _ = wanjiru.send(Server.seeds.add(closed_id, lot)) }
    wanjiru.send(Server.trials.open(closed_id))
    wanjiru.send(Server.trials.close(closed_id, Seen.of(0), 0))

    listed = wanjiru.send(
      Server.seeds.list(wanjiru.send(Server.trials.run_again(closed_id, short_rains())))
    )
    expect listed.map(it => it.lot).sorted_by(it => it.packets) == lots
    expect listed.map(it => it.letter) == alphabet and listed.sum(it => it.left) == 351
  })
}

// If a fair draw could fail this, it would be less than once in a hundred thousand runs.
test "a variety's old letter says nothing of its new one" {
  play(() => {
    past = LongRains()
    var mfalmes_letters = Set<Text>(), orders = Set<List<Text>>()
    for _ in 0..400 {
      listed = past.wanjiru.send(Server.seeds.list(past.run_again()))
      mfalmes_letters.add(listed.first_where(it => it.lot.name == "Mfalme")?.letter else "")
      orders.add(listed.map(it => Text(it.lot.name)))
    }

    expect mfalmes_letters.size == 26 and orders.size == 24
  })
}
