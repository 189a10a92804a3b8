// Closing a trial and deleting a draft can't be undone. These tests change a trial while its
// coordinator is being asked to confirm one of those.
import calls { Edit, Seen }
import test_tabs { css }
import server/scenarios { wait }
import ./growing
import ./main { play }
import ./replies
import ./scenes {
  as_shown, collector, coordinator, draft_with, garden_of, grower, hand_over, kale_details,
  letters_of, open_trial, unanswered,
}
import ./seeds { Lot }
import ./trials { Details }

with scenarios

test "a trial isn't closed on an answer that has just been taken back" with test_tabs {
  play(() => {
    wanjiru = coordinator()
    id = open_trial(wanjiru, [1, 1, 1])
    ann = collector("ann", id, wanjiru)
    (a, _, c) = letters_of(ann, id)
    ann.send(Server.replies.answer(id, :yield, unanswered(), a, c))
    ann.send(Server.replies.answer(id, :taste, unanswered(), a, c))
    tab = wanjiru.open_tab("/trials/{id}")
    tab.click("Close the trial")
    expect tab.has_text(css("dialog"), "It has 2 of a possible 2 answers.")

    order = ann.send(Server.replies.mine(id)).answers[0].order
    ann.send(Server.replies.take_back(id, :yield, Seen.of(order)))
    wait(15s)
    tab.click("Close and reveal")
    expect ann.send(Server.trials.one(id)).phase is :joining
    expect tab.screen().contains("An answer has just been taken back")

    tab.click("Close the trial")
    expect tab.has_text(css("dialog"), "It has 1 of a possible 2 answers.")
    tab.click("Close and reveal")
    expect ann.send(Server.trials.one(id)).phase is :closed
  })
}

test "a draft isn't deleted along with seed that its screen never showed" with test_tabs {
  play(() => {
    wanjiru = coordinator()
    id = draft_with(wanjiru, [])
    tab = wanjiru.open_tab("/trials/{id}")
    expect tab.is_visible("So far: 0 varieties.")
    tab.click("Delete draft")

    _ = wanjiru.send(Server.seeds.add(id, Lot { name: "Mfalme", packets: 40 }))
    tab.click("Delete")
    expect wanjiru.send(Server.trials.list()).map(it => it.varieties) == [1]
  })
}

// ## Each kind of change
// The page hears of a change if it's given time, and otherwise only the server can notice it.

type TurnoutChange = nothing | join | leave | hand_over | answer | change_answer | take_back

test "a trial closes exactly when it still has the households and answers that were quoted"
    with test_tabs {
  set_time_limit(5m)
  play(() => {
    wanjiru = coordinator()
    id = open_trial(wanjiru, [3, 3, 3])
    (ann, bo) = (collector("ann", id, wanjiru), grower("bo", id))
    ((a, b, c), bos) = (letters_of(ann, id), Seen.of(garden_of(bo, id).varieties))
    ann.send(Server.replies.answer(id, :yield, unanswered(), a, c))
    anns = Seen.of(ann.send(Server.replies.mine(id)).answers[0].order)
    (tab, quoted) = (wanjiru.open_tab("/trials/{id}"), wanjiru.send(Server.trials.one(id)))
    tab.click("Close the trial")

    match each(TurnoutChange.all) {
      :nothing => {}
      :join => _ = grower("cy", id)
      :leave => bo.send(Server.growing.leave(id, bos))
      :hand_over => hand_over(wanjiru, id, "bo")
      :answer => ann.send(Server.replies.answer(id, :taste, unanswered(), a, b))
      :change_answer => ann.send(Server.replies.answer(id, :yield, anns, c, a))
      :take_back => ann.send(Server.replies.take_back(id, :yield, anns))
    }

    wait(each(0s, 15s))
    tab.click("Close and reveal")
    trial = wanjiru.send(Server.trials.one(id))
    expect (trial.phase is :closed)
      == (trial.households == quoted.households and trial.answers >= quoted.answers)
  })
}

type DraftChange = nothing | retitle | add_seed | recount | top_up | remove_seed | open

test "a draft is deleted exactly when it's still as its screen showed it" with test_tabs {
  set_time_limit(5m)
  play(() => {
    (wanjiru, details) = (coordinator(), kale_details())
    id = draft_with(wanjiru, [2, 2, 2])
    seed = wanjiru.send(Server.seeds.list(id))[0]
    retitled = Edit.of(details, Details { ..details, title: "New" })
    recounted = Edit.of(seed.lot, Lot { ..seed.lot, packets: 1 })
    topped_up = Edit.of(seed.lot, Lot { ..seed.lot, packets: 9 })  // Only the leftovers change.
    (tab, shown) = (wanjiru.open_tab("/trials/{id}"), as_shown(wanjiru, id))
    tab.click("Delete draft")

    match each(DraftChange.all) {
      :nothing => {}
      :retitle => _ = wanjiru.send(Server.trials.change(id, retitled))
      :add_seed => _ = wanjiru.send(Server.seeds.add(id, Lot { name: "Siku", packets: 0 }))
      :recount => _ = wanjiru.send(Server.seeds.change(id, seed.letter, recounted))
      :top_up => _ = wanjiru.send(Server.seeds.change(id, seed.letter, topped_up))
      :remove_seed => wanjiru.send(Server.seeds.remove(id, seed.letter, Seen.of(seed.lot)))
      :open => wanjiru.send(Server.trials.open(id))
    }

    current = as_shown(wanjiru, id)
    wait(each(0s, 15s))

    // The page stops asking once it hears that the trial has opened.
    if tab.screen().contains("Open to join") {
      expect tab.count(css("dialog")) == 0
    } else {
      tab.click("Delete")
    }

    expect wanjiru.send(Server.trials.list()).is_empty() == (current == shown)
  })
}
