// Each test plays a scene twice, changing only a secret. The outsiders then try every route, and
// the test fails if they're sent anything different.
import calls { Edit, Seen }
import server/scenarios
import server/two_worlds
import ./growing
import ./letters { Letter }
import ./main { play }
import ./replies
import ./scenes { coordinator, garden_of, grower, letters_of, open_trial, unanswered }
import ./seeds { Lot }

with scenarios

test "neither a gardener who grows a variety nor another coordinator can learn its name" {
  set_time_limit(10m)
  two_worlds.run(play, worlds => {
    wanjiru = coordinator()
    id = open_trial(wanjiru, [2, 2, 2])
    seed = wanjiru.send(Server.seeds.list(id))[0]
    ann = grower("ann", id)
    (first, last) = (Lot { ..seed.lot, name: "Aardvark" }, Lot { ..seed.lot, name: "Zebra" })
    _ = worlds.secretly_either(
      owner: wanjiru,
      outsiders: [copy ann, coordinator("otieno")],
      () => wanjiru.post_call(Server.seeds.change(id, seed.letter, Edit.of(seed.lot, first))),
      () => wanjiru.post_call(Server.seeds.change(id, seed.letter, Edit.of(seed.lot, last))),
    )

    // These need arguments that agree with each other, which the test can't make up.
    (own, (a, b, c)) = (garden_of(ann, id).varieties, letters_of(ann, id))
    ann.send(Server.growing.leave(id, Seen.of(own)))
    ann.send(Server.growing.join(id, "Kibera"))
    ann.send(Server.growing.collect(id, Seen.of(own)))
    ann.send(Server.replies.answer(id, :yield, unanswered(), a, c))
    order: List<Letter> = [a, b, c]
    ann.send(Server.replies.take_back(id, :yield, Seen.of(order)))
    ann.send(Server.replies.set_failed(id, true))
    _ = ann.send(Server.replies.write_note(id, Edit.of("", "Aardvark?")))
  })
}

test "a gardener can't learn what a neighbour answered" {
  set_time_limit(10m)
  two_worlds.run(play, worlds => {
    id = open_trial(coordinator(), [2, 2, 2])
    (ann, bo) = (grower("ann", id), grower("bo", id))
    (a, b, c) = letters_of(ann, id)
    _ = worlds.secretly_either(
      owner: ann,
      outsiders: [bo],
      () => ann.post_call(Server.replies.answer(id, :yield, unanswered(), a, b)),
      () => ann.post_call(Server.replies.answer(id, :yield, unanswered(), c, a)),
    )
  })
}
