// Closing a trial and deleting a draft can't be undone. These tests change a trial while its
// coordinator is being asked to confirm one of those.
import calls { Seen }
import test_tabs { css }
import server/scenarios { wait }
import ./main { play }
import ./replies
import ./scenes { coordinator, grower, kale_details, letters_of, open_trial, unanswered }
import ./seeds { Lot }
import ./trials

with scenarios

test "a trial isn't closed on an answer that has just been taken back" with test_tabs {
  play(() => {
    wanjiru = coordinator()
    id = open_trial(wanjiru, [1, 1, 1])
    ann = grower("ann", id)
    (a, _, c) = letters_of(ann, id)
    ann.send(Server.replies.answer(id, :yield, unanswered(), a, c))
    ann.send(Server.replies.answer(id, :taste, unanswered(), a, c))
    tab = wanjiru.open_tab("/trials/{id}")
    tab.click("Close the trial")
    expect tab.has_text(css("dialog"), "It has 2 of a possible 2 answers.")

    order = ann.send(Server.replies.mine(id)).answers[0].order
    ann.send(Server.replies.take_back(id, :yield, Seen.of(order)))
    wait(15s)
    tab.click("Close and reveal")
    expect ann.send(Server.trials.one(id)).phase is :joining
    expect tab.screen().contains("An answer has just been taken back")

    tab.click("Close the trial")
    expect tab.has_text(css("dialog"), "It has 1 of a possible 2 answers.")
    tab.click("Close and reveal")
    expect ann.send(Server.trials.one(id)).phase is :closed
  })
}

test "a draft isn't deleted along with seed that its screen never showed" with test_tabs {
  play(() => {
    wanjiru = coordinator()
    id = wanjiru.send(Server.trials.start(kale_details()))
    tab = wanjiru.open_tab("/trials/{id}")
    expect tab.is_visible("So far: 0 varieties, with seed for up to 0 households.")
    tab.click("Delete draft")

    _ = wanjiru.send(Server.seeds.add(id, Lot { name: "Mfalme", packets: 40 }))
    tab.click("Delete")
    expect wanjiru.send(Server.trials.list()).map(it => it.varieties) == [1]
  })
}
