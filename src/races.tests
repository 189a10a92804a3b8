// Two calls that can't both have their way are sent at the same moment. Each test checks both
// replies and what was saved, whichever call wins. growing.tests races sign-ups against each other.
import calls { Edit, Seen }
import tasks
import server/scenarios { Reply }
import ./account { joined, signed_in }
import ./cards { Entry, Ticks }
import ./growing
import ./households
import ./main { play }
import ./people { invited }
import ./replies
import ./results
import ./scenes {
  blank_entry, card_place, close_trial, closing, collector, coordinator, enrol_collector, garden_of,
  grower, kale_details, letters_of, open_trial, place_of, unanswered,
}
import ./seeds { Lot }
import ./trials

with scenarios

// Each call gets a turn at being started first.
fn race(one: concurrent fn() -> Reply, other: concurrent fn() -> Reply) -> (Reply, Reply) {
  ones_turn = each(0, 1)
  sent =
    simulate(only: [], () => tasks.map_index(2, i => if i == ones_turn { one() } else { other() }))
  (sent[ones_turn], sent[1 - ones_turn])
}

test "a sign-up races a count that's lowered, or a variety that's removed" {
  play(() => {
    (wanjiru, ann, removes) = (coordinator(), joined("ann"), each(false, true))
    id = open_trial(wanjiru, [1, 1, 1])
    seed = wanjiru.send(Server.seeds.list(id))[0]
    emptied = Edit.of(seed.lot, Lot { ..seed.lot, packets: 0 })
    (joining, lowering) = race(
      () => ann.post_call(Server.growing.join(id, "Kibera")),
      () => if removes {
        wanjiru.post_call(Server.seeds.remove(id, seed.letter, Seen.of(seed.lot)))
      } else {
        wanjiru.post_call(Server.seeds.change(id, seed.letter, emptied))
      },
    )

    stock = wanjiru.send(Server.seeds.list(id))
    (given, packets) = (stock.sum(it => it.given), stock.sum(it => it.lot.packets))
    if joining.status() == 200 {
      expect lowering.contains(if removes { "A gardener has this" } else { "already have 1" })
      expect (given, packets) == (3, 3)
    } else {
      expect lowering.status() == 200 and joining.contains("the last packets have been taken")
      expect (given, packets) == (0, 2)
    }
  })
}

test "a sign-up races the release of the last packets" {
  play(() => {
    (wanjiru, bo) = (coordinator(), joined("bo"))
    id = open_trial(wanjiru, [1, 1, 1])
    _ = grower("ann", id)
    place = place_of(wanjiru, id, "ann")
    (joining, releasing) = race(
      () => bo.post_call(Server.growing.join(id, "Kibera")),
      () => wanjiru.post_call(Server.households.release(id, place)),
    )

    expect releasing.status() == 200
    names = wanjiru.send(Server.households.list(id)).map(it => it.name)
    left = wanjiru.send(Server.seeds.list(id)).map(seed => seed.left)
    if joining.status() == 200 {
      expect names == ["bo"] and left == [0, 0, 0]
    } else {
      expect joining.contains("the last packets have been taken")
      expect names.is_empty() and left == [1, 1, 1]
    }
  })
}

test "a handover races the packets' release, or their gardener's leaving" {
  play(() => {
    (wanjiru, leaves) = (coordinator(), each(false, true))
    id = open_trial(wanjiru, [1, 1, 1])
    ann = grower("ann", id)
    (own, place) = (Seen.of(garden_of(ann, id).varieties), place_of(wanjiru, id, "ann"))
    (handing, returning) = race(
      () => wanjiru.post_call(Server.households.hand_over(id, place)),
      () => if leaves {
        ann.post_call(Server.growing.leave(id, own))
      } else {
        wanjiru.post_call(Server.households.release(id, place))
      },
    )

    left = wanjiru.send(Server.seeds.list(id)).map(seed => seed.left)
    if handing.status() == 200 {
      expect returning.contains(if leaves { "You've collected" } else { "changed_elsewhere" })
      expect left == [0, 0, 0]
    } else {
      expect handing.contains("That gardener has left the trial")
      expect returning.status() == 200 and left == [1, 1, 1]
    }
  })
}

test "an answer races the undoing of its handover" {
  play(() => {
    wanjiru = coordinator()
    id = open_trial(wanjiru, [1, 1, 1])
    ann = collector("ann", id, wanjiru)
    ((a, b, _), place) = (letters_of(ann, id), place_of(wanjiru, id, "ann"))
    (answering, undoing) = race(
      () => ann.post_call(Server.replies.answer(id, :yield, unanswered(), a, b)),
      () => wanjiru.post_call(Server.households.undo_handover(id, place)),
    )

    trial = ann.send(Server.trials.one(id))
    if answering.status() == 200 {
      expect undoing.contains("they did collect") and trial.my_progress == :half_answered
    } else {
      expect answering.contains("hasn't marked your handover") and undoing.status() == 200
      expect trial.my_progress == :to_collect and trial.answers == 0
    }
  })
}

test "a sign-up races the close" {
  play(() => {
    (wanjiru, ann) = (coordinator(), joined("ann"))
    id = open_trial(wanjiru, [1, 1, 1])
    with_nobody = closing(wanjiru, id)
    (joining, closed) = race(
      () => ann.post_call(Server.growing.join(id, "Kibera")),
      () => wanjiru.post_call(with_nobody),
    )

    trial = wanjiru.send(Server.trials.one(id))
    if joining.status() == 200 {
      expect closed.contains("changed_elsewhere")
      expect trial.phase is :joining and trial.households == 1
    } else {
      expect closed.status() == 200 and joining.contains("Sign-ups for this trial have ended")
      expect trial.phase is :closed and trial.households == 0
    }
  })
}

test "a sign-up races the disabling of the trial's coordinator" {
  play(() => {
    ((wanjiru, wanjiru_id), ann) = (invited("wanjiru", :coordinator), joined("ann"))
    (id, admin) = (open_trial(wanjiru, [1, 1, 1]), signed_in("admin"))
    (joining, disabling) = race(
      () => ann.post_call(Server.growing.join(id, "Kibera")),
      () => admin.post_call(Server.people.set_disabled(wanjiru_id, true)),
    )

    trial = ann.send(Server.trials.one(id))
    expect disabling.status() == 200 and trial.phase is :paused
    if joining.status() == 200 {
      expect trial.households == 1
    } else {
      expect joining.contains("Sign-ups are paused") and trial.households == 0
    }
  })
}

test "an answer that races the close is in the first results that are revealed, or is refused" {
  play(() => {
    wanjiru = coordinator()
    id = open_trial(wanjiru, [1, 1, 1])
    ann = collector("ann", id, wanjiru)
    ((a, b, _), with_no_answer) = (letters_of(ann, id), closing(wanjiru, id))
    (answering, revealed) = race(
      () => ann.post_call(Server.replies.answer(id, :yield, unanswered(), a, b)),
      () => {
        expect wanjiru.post_call(with_no_answer).status() == 200
        wanjiru.post_call(Server.results.survey(id))
      },
    )

    expect revealed.body == wanjiru.post_call(Server.results.survey(id)).body
    counted = ann.send(Server.results.survey(id)).findings[0].scores?.wins.size
    if answering.status() == 200 {
      expect counted == 3
    } else {
      expect answering.contains("This trial has closed") and counted == 0
    }
  })
}

test "a card races another save of it, the undoing of its handover, or the close" {
  play(() => {
    wanjiru = coordinator()
    id = open_trial(wanjiru, [1, 1, 1])
    card = enrol_collector(wanjiru, id)
    place = card_place(wanjiru, id, card)
    ticks = Ticks { best: place.value.letters[0], worst: place.value.letters[1] }
    answered = Edit.of(blank_entry(), Entry { ..blank_entry(), yield: ticks, taste: ticks })
    failed = Edit.of(blank_entry(), Entry { ..blank_entry(), has_failed: true })
    (rival, with_no_answer) = (each("save", "undo", "close"), closing(wanjiru, id))
    (typing, other) = race(
      () => wanjiru.post_call(Server.cards.save(id, card, answered)),
      () => match rival {
        "save" => wanjiru.post_call(Server.cards.save(id, card, failed))
        "undo" => wanjiru.post_call(Server.households.undo_handover(id, place))
        else => wanjiru.post_call(with_no_answer)
      },
    )

    outcome =
      (typing.status(), other.status(), wanjiru.send(Server.households.list(id))[0].progress)
    match rival {
      "save" => expect outcome is (200, 400, :answered) | (400, 200, :failed)
      "undo" => expect outcome is (200, 400, :answered) | (400, 200, :to_collect)
      else => expect outcome is (200, 200, :answered) | (400, 200, :growing)
    }
  })
}

test "running a trial again races its own resending, or its coordinator's demotion" {
  play(() => {
    ((wanjiru, wanjiru_id), admin) = (invited("wanjiru", :coordinator), signed_in("admin"))
    (id, demotes) = (open_trial(wanjiru, [1, 1, 1]), each(false, true))
    close_trial(wanjiru, id)
    same_call = wanjiru.with_header("idempotency-key", "again")
    (repeating, other) = race(
      () => same_call.post_call(Server.trials.run_again(id, kale_details())),
      () => if demotes {
        admin.post_call(Server.people.set_role(wanjiru_id, :gardener))
      } else {
        same_call.post_call(Server.trials.run_again(id, kale_details()))
      },
    )

    admin.send(Server.people.set_role(wanjiru_id, :coordinator))
    drafts = wanjiru.send(Server.trials.list()).filter(it => it.id != id).map(it => it.varieties)
    outcome = (repeating.status(), other.status(), drafts)
    if demotes {
      expect outcome is (200, 200, [3]) | (403, 200, [])
    } else {
      expect outcome is (200, 200, [3]) and repeating.body == other.body
    }
  })
}
