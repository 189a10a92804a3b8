import server/scenarios
import server/scenarios { wait }
import ./account { joined }
import ./households
import ./main { play }
import ./scenes { coordinator, grower, letters_of, open_trial, unanswered }

with scenarios

test "the server takes only two different letters of the gardener's own, and says why" {
  play(() => {
    id = open_trial(coordinator(), [1, 1, 1, 1, 1, 1])
    (ann, bo) = (grower("ann", id), grower("bo", id))
    ((a, b, _), (bos, _, _)) = (letters_of(ann, id), letters_of(bo, id))
    expect ann.send(Server.replies.answer(id, :taste, unanswered(), a, a)) fails e
      and e.message == "The best and the worst must be different varieties."
    expect ann.send(Server.replies.answer(id, :taste, unanswered(), a, bos)) fails e
      and e.message == "Choose from your own three varieties."
    expect joined("mal").send(Server.replies.answer(id, :taste, unanswered(), a, b)) fails e
      and e.message == "You aren't growing in this trial."
  })
}

test "an answer is taken after replies are due, and a stale screen can't replace it" {
  play(() => {
    id = open_trial(coordinator(), [1, 1, 1])
    ann = grower("ann", id)
    (a, b, c) = letters_of(ann, id)
    wait(120h)
    ann.send(Server.replies.answer(id, :yield, unanswered(), c, a))
    expect ann.send(Server.replies.answer(id, :yield, unanswered(), a, b)) fails e
      and e.code == "changed_elsewhere"
    expect ann.send(Server.replies.take_back(id, :yield, unanswered())) fails e
      and e.code == "changed_elsewhere"
    expect ann.send(Server.replies.mine(id)).answers[0].results == [(c, b), (c, a), (b, a)]
  })
}

test "a crop is judged or has failed, but not both, and either way it stays collected" {
  play(() => {
    wanjiru = coordinator()
    id = open_trial(wanjiru, [2, 2, 2])
    (ann, bo) = (grower("ann", id), grower("bo", id))
    (a, b, _) = letters_of(ann, id)
    expect ann.send(Server.replies.set_failed(id, true)) fails e
      and e.message.contains("haven't collected")
    ann.send(Server.replies.answer(id, :yield, unanswered(), a, b))
    expect ann.send(Server.replies.set_failed(id, true)) fails e
      and e.message.contains("Take back your answers")

    for row in wanjiru.send(Server.households.list(id)) {
      wanjiru.send(Server.households.hand_over(id, Seen.of(row.place)))
    }

    bo.send(Server.replies.set_failed(id, true))
    expect bo.send(Server.replies.answer(id, :yield, unanswered(), a, b)) fails e
      and e.message.contains("your crop failed")
    for row in wanjiru.send(Server.households.list(id)) {
      expect wanjiru.send(Server.households.undo_handover(id, Seen.of(row.place))) fails e
        and e.message.contains("they did collect")
    }
  })
}
