import calls { Edit, Seen }
import tasks
import server/scenarios { kill, start, wait }
import ./account { joined }
import ./main { play }
import ./scenes { coordinator, garden_of, grower, open_trial }
import ./seeds { Lot }
import ./trials

with scenarios

test "six people sign up at once for two households' packets, and exactly two get them" {
  play(() => {
    wanjiru = coordinator()
    id = open_trial(wanjiru, [2, 2, 1, 1])
    people = ["ann", "bo", "cy", "di", "ed", "flo"].map(name => joined(name))
    simulate(only: [], () => {
      replies = tasks.map_index(6, i => people[i].post_call(Server.growing.join(id, "Kibera")))
      expect replies.count(reply => reply.status() == 200) == 2
      expect replies.count(reply => reply.contains("the last packets have been taken")) == 4
    })

    expect wanjiru.send(Server.seeds.list(id)).all(seed => seed.given == seed.lot.packets)
  })
}

test "a sign-up takes three packets once, even if the server crashes or its disk fails" {
  play(() => {
    (wanjiru, ann) = (coordinator(), joined("ann"))
    id = open_trial(wanjiru, [5, 5, 5])
    same_call = ann.with_header("idempotency-key", "joining")
    _ = simulate(() => same_call.post_call(Server.growing.join(id, "Kibera")))
    same_call.send(Server.growing.join(id, "Kibera"))
    expect ann.send(Server.growing.join(id, "Kibera")) fails e
      and e.message.contains("already joined")
    expect wanjiru.send(Server.seeds.list(id)).map(seed => seed.left) == [4, 4, 4]
  })
}

test "the next household shares no pair with the first, even after a restart" {
  play(() => {
    // Going by stock alone, both would get the first three.
    id = open_trial(coordinator(), [9, 9, 9, 1, 1])
    first = garden_of(grower("ann", id), id).varieties
    kill()
    start([])
    expect garden_of(grower("bo", id), id).varieties.count(variety => first.has(variety)) == 1
  })
}

test "sign-ups end at midnight in Nairobi on the last day" {
  play(() => {
    (id, bo) = (open_trial(coordinator(), [5, 5, 5]), joined("bo"))
    wait(59h)
    _ = grower("ann", id)
    wait(1h)
    expect bo.send(Server.trials.one(id)).phase is :growing
    expect bo.send(Server.growing.join(id, "Kibera")) fails e
      and e.message == "Sign-ups for this trial have ended."
  })
}

test "a coordinator can grow in someone else's trial, blind, but not in their own" {
  play(() => {
    (wanjiru, otieno) = (coordinator(), coordinator("otieno"))
    id = open_trial(wanjiru, [5, 5, 5])
    expect wanjiru.send(Server.growing.join(id, "Kibera")) fails e and e.kind is :forbidden
    otieno.send(Server.growing.join(id, "Mathare"))
    expect garden_of(otieno, id).varieties.all(variety => variety.name is none)
  })
}

test "seed that a gardener has just taken can't be counted away or removed" {
  play(() => {
    wanjiru = coordinator()
    id = open_trial(wanjiru, [5, 5, 5])
    seed = wanjiru.send(Server.seeds.list(id))[0]
    _ = grower("ann", id)
    emptied = Edit.of(seed.lot, Lot { ..seed.lot, packets: 0 })
    expect wanjiru.send(Server.seeds.change(id, seed.letter, emptied)) fails e
      and e.message.contains("Gardeners already have 1")
    expect wanjiru.send(Server.seeds.remove(id, seed.letter, Seen.of(seed.lot))) fails e
      and e.message.contains("A gardener has this variety")
  })
}
