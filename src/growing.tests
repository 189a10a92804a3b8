import calls { Edit, Seen }
import tasks
import test_tabs { css }
import server/scenarios { kill, start, wait }
import ./account { joined }
import ./main { play }
import ./scenes { coordinator, garden_of, grower, open_trial }
import ./seeds { Lot }
import ./trials

with scenarios

test "six people sign up at once for two households' packets, and exactly two get them" {
  play(() => {
    wanjiru = coordinator()
    id = open_trial(wanjiru, [2, 2, 1, 1])
    people = ["ann", "bo", "cy", "di", "ed", "flo"].map(name => joined(name))
    simulate(only: [], () => {
      replies = tasks.map_index(6, i => people[i].post_call(Server.growing.join(id, "Kibera")))
      expect replies.count(reply => reply.status() == 200) == 2
      expect replies.count(reply => reply.contains("the last packets have been taken")) == 4
    })

    expect wanjiru.send(Server.seeds.list(id)).all(seed => seed.given == seed.lot.packets)
  })
}

test "a sign-up takes three packets once, even if the server crashes or its disk fails" {
  play(() => {
    (wanjiru, ann) = (coordinator(), joined("ann"))
    id = open_trial(wanjiru, [5, 5, 5])
    same_call = ann.with_header("idempotency-key", "joining")
    _ = simulate(() => same_call.post_call(Server.growing.join(id, "Kibera")))
    same_call.send(Server.growing.join(id, "Kibera"))
    expect ann.send(Server.growing.join(id, "Kibera")) fails e
      and e.message.contains("already joined")
    expect wanjiru.send(Server.seeds.list(id)).map(seed => seed.left) == [4, 4, 4]
  })
}

test "the next household shares no pair with the first, even after a restart" {
  play(() => {
    // Going by stock alone, both would get the first three.
    id = open_trial(coordinator(), [9, 9, 9, 1, 1])
    first = garden_of(grower("ann", id), id).varieties
    kill()
    start([])
    expect garden_of(grower("bo", id), id).varieties.count(variety => first.has(variety)) == 1
  })
}

test "sign-ups end at midnight in Nairobi on the last day" {
  play(() => {
    (id, bo) = (open_trial(coordinator(), [5, 5, 5]), joined("bo"))
    wait(59h)
    _ = grower("ann", id)
    wait(1h)
    expect bo.send(Server.trials.one(id)).phase is :growing
    expect bo.send(Server.growing.join(id, "Kibera")) fails e
      and e.message == "Sign-ups for this trial have ended."
  })
}

test "a coordinator can grow in someone else's trial, blind, but not in their own" {
  play(() => {
    (wanjiru, otieno) = (coordinator(), coordinator("otieno"))
    id = open_trial(wanjiru, [5, 5, 5])
    expect wanjiru.send(Server.growing.join(id, "Kibera")) fails e and e.kind is :forbidden
    otieno.send(Server.growing.join(id, "Mathare"))
    expect garden_of(otieno, id).varieties.all(variety => variety.name is none)
  })
}

test "seed that a gardener has just taken can't be counted away or removed" {
  play(() => {
    wanjiru = coordinator()
    id = open_trial(wanjiru, [5, 5, 5])
    seed = wanjiru.send(Server.seeds.list(id))[0]
    _ = grower("ann", id)
    emptied = Edit.of(seed.lot, Lot { ..seed.lot, packets: 0 })
    expect wanjiru.send(Server.seeds.change(id, seed.letter, emptied)) fails e
      and e.message.contains("Gardeners already have 1")
    expect wanjiru.send(Server.seeds.remove(id, seed.letter, Seen.of(seed.lot))) fails e
      and e.message.contains("A gardener has this variety")
  })
}

// ## Through the page

test "a gardener joins once, whatever the network does, and sees three letters" with test_tabs {
  play(() => {
    (id, ann) = (open_trial(coordinator(), [9, 2, 2, 1]), joined("ann"))
    tab = ann.open_tab("/")
    expect tab.texts(css(".group-joining p"))
      == ["4 varieties · 0 households", "Join by 3 March 2027"]
    tab.click("Long rains kale")
    expect tab.is_visible("There's seed for up to 2 more households.")
    tab.type("Your neighbourhood", "Kibera")
    tab.set_network(each(:ok, :lost_request(1), :lost_reply(1)))
    tab.click("Join and get my three")
    wait(45s)

    own_letters = garden_of(ann, id).varieties.map(variety => "{variety.letter}")
    expect tab.texts(css(".packet strong")) == own_letters
    expect tab.texts(css(".packet span")) == ["Name hidden", "Name hidden", "Name hidden"]
    tab.click("Trials")
    expect tab.texts(css(".group-joined .letter")) == own_letters
    expect tab.is_visible("4 varieties · 1 household")
  })
}

test "of two people who both see room for one, the second is told that it's gone" with test_tabs {
  play(() => {
    (id, bo) = (open_trial(coordinator(), [1, 1, 1]), joined("bo"))
    tab = joined("ann").open_tab("/trials/{id}")
    tab.type("Your neighbourhood", "Kibera")
    tab.set_network(:late_request(2s))
    tab.click("Join and get my three")
    bo.send(Server.growing.join(id, "Mathare"))
    wait(5s)
    expect tab.is_visible("Sorry, the last packets have been taken.")
    expect tab.is_visible("All the packets are taken") and tab.count(css(".packet")) == 0
  })
}
