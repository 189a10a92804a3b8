import calls { Edit, Seen }
import tasks
import test_tabs { css }
import server/scenarios { TestClient, kill, start, wait }
import ./account { joined, signed_in }
import ./main { play }
import ./people { invited }
import ./replies
import ./scenes { collector, coordinator, garden_of, grower, letters_of, open_trial, unanswered }
import ./seeds { Lot }
import ./trials

with scenarios

test "six people sign up at once for two households' packets, and exactly two get them" {
  play(() => {
    wanjiru = coordinator()
    id = open_trial(wanjiru, [2, 2, 1, 1])
    people = ["ann", "bo", "cy", "di", "ed", "flo"].map(name => joined(name))
    simulate(only: [], () => {
      replies = tasks.map_index(6, i => people[i].post_call(Server.growing.join(id, "Kibera")))
      expect replies.count(reply => reply.status() == 200) == 2
      expect replies.count(reply => reply.contains("the last packets have been taken")) == 4
    })

    expect wanjiru.send(Server.seeds.list(id)).all(seed => seed.given == seed.lot.packets)
  })
}

test "a sign-up takes three packets once, even if the server crashes or its disk fails" {
  play(() => {
    (wanjiru, ann) = (coordinator(), joined("ann"))
    id = open_trial(wanjiru, [5, 5, 5])
    same_call = ann.with_header("idempotency-key", "joining")
    _ = simulate(() => same_call.post_call(Server.growing.join(id, "Kibera")))
    same_call.send(Server.growing.join(id, "Kibera"))
    expect ann.send(Server.growing.join(id, "Kibera")) fails e
      and e.message.contains("already joined")
    expect wanjiru.send(Server.seeds.list(id)).map(seed => seed.left) == [4, 4, 4]
  })
}

test "the next household shares no pair with the first, even after a restart" {
  play(() => {
    // Going by stock alone, both would get the first three.
    id = open_trial(coordinator(), [9, 9, 9, 1, 1])
    first = garden_of(grower("ann", id), id).varieties
    kill()
    start([])
    expect garden_of(grower("bo", id), id).varieties.count(variety => first.has(variety)) == 1
  })
}

test "sign-ups end at midnight in Nairobi on the last day" {
  play(() => {
    (id, bo) = (open_trial(coordinator(), [5, 5, 5]), joined("bo"))
    wait(59h)
    _ = grower("ann", id)
    wait(1h)
    expect bo.send(Server.trials.one(id)).phase is :growing
    expect bo.send(Server.growing.join(id, "Kibera")) fails e
      and e.message == "Sign-ups for this trial have ended."
  })
}

test "a coordinator can grow in someone else's trial, blind, but not in their own" {
  play(() => {
    (wanjiru, otieno) = (coordinator(), coordinator("otieno"))
    id = open_trial(wanjiru, [5, 5, 5])
    expect wanjiru.send(Server.growing.join(id, "Kibera")) fails e and e.kind is :forbidden
    otieno.send(Server.growing.join(id, "Mathare"))
    expect garden_of(otieno, id).varieties.all(variety => variety.name is none)
  })
}

test "seed that a gardener has just taken can't be counted away or removed" {
  play(() => {
    wanjiru = coordinator()
    id = open_trial(wanjiru, [5, 5, 5])
    seed = wanjiru.send(Server.seeds.list(id))[0]
    _ = grower("ann", id)
    emptied = Edit.of(seed.lot, Lot { ..seed.lot, packets: 0 })
    expect wanjiru.send(Server.seeds.change(id, seed.letter, emptied)) fails e
      and e.message.contains("Gardeners already have 1")
    expect wanjiru.send(Server.seeds.remove(id, seed.letter, Seen.of(seed.lot))) fails e
      and e.message.contains("A gardener has this variety")
  })
}

// ## Through the page

test "a gardener joins once, whatever the network does, and sees three letters" with test_tabs {
  play(() => {
    (id, ann) = (open_trial(coordinator(), [9, 2, 2, 1]), joined("ann"))
    tab = ann.open_tab("/")
    expect tab.texts(css(".group-joining p"))
      == ["4 varieties · 0 households", "Join by 3 March 2027"]
    tab.click("Long rains kale")
    expect tab.is_visible("There's seed for up to 2 more households.")
    tab.type("Your neighbourhood", "Kibera")
    tab.set_network(each(:ok, :lost_request(1), :lost_reply(1)))
    tab.click("Join and get my three")
    wait(45s)

    own_letters = garden_of(ann, id).varieties.map(variety => "{variety.letter}")
    expect tab.texts(css(".packet strong")) == own_letters
    expect tab.texts(css(".packet span")) == ["Name hidden", "Name hidden", "Name hidden"]
    tab.click("Trials")
    expect tab.texts(css(".group-joined .letter")) == own_letters
    expect tab.is_visible("4 varieties · 1 household")
  })
}

test "of two people who both see room for one, the second is told that it's gone" with test_tabs {
  play(() => {
    (id, bo) = (open_trial(coordinator(), [1, 1, 1]), joined("bo"))
    tab = joined("ann").open_tab("/trials/{id}")
    tab.type("Your neighbourhood", "Kibera")
    tab.set_network(:late_request(2s))
    tab.click("Join and get my three")
    bo.send(Server.growing.join(id, "Mathare"))
    wait(5s)
    expect tab.is_visible("Sorry, the last packets have been taken.")
    expect tab.is_visible("All the packets are taken") and tab.count(css(".packet")) == 0
  })
}

// ## While the coordinator is away

type Absence = disabled | demoted

fn set_absent(admin: TestClient, id: Str, absence: Absence, is_absent: Bool) {
  match absence {
    :disabled => admin.send(Server.people.set_disabled(id, is_absent))
    :demoted =>
      admin.send(Server.people.set_role(id, if is_absent { :gardener } else { :coordinator }))
  }
}

test "sign-ups pause while the coordinator is away, and households carry on" with test_tabs {
  play(() => {
    ((wanjiru, wanjiru_id), admin) = (invited("wanjiru", :coordinator), signed_in("admin"))
    (id, absence) = (open_trial(wanjiru, [5, 5, 5, 5]), each(Absence.all))
    (ann, bo, cy) = (collector("ann", id, wanjiru), grower("bo", id), joined("cy"))
    (tab, list) = (cy.open_tab("/trials/{id}"), cy.open_tab("/", browser: "phone"))
    tab.type("Your neighbourhood", "Kibera")
    tab.set_network(:late_request(1s))
    tab.click("Join and get my three")
    set_absent(admin, wanjiru_id, absence, true)
    wait(5s)
    expect cy.send(Server.growing.mine(id)) is none
    expect tab.is_visible("Sign-ups are paused until this trial's coordinator is back.")
    expect tab.texts(css("main h2")) == ["Sign-ups are paused"]
    expect list.texts(css(".trial-card .badge")) == ["Sign-ups paused"]
    expect list.texts(css("main h2")) == ["Paused for now"]

    (a, b, _) = letters_of(ann, id)
    ann.send(Server.replies.answer(id, :yield, unanswered(), a, b))
    bo.send(Server.growing.leave(id, Seen.of(garden_of(bo, id).varieties)))

    set_absent(admin, wanjiru_id, absence, false)
    expect signed_in("wanjiru").send(Server.seeds.list(id)).sum(seed => seed.given) == 3
    wait(5s)
    expect list.texts(css(".trial-card .badge")) == ["Open to join"]
    tab.type("Your neighbourhood", "Kibera")
    tab.click("Join and get my three")
    expect tab.count(css(".packet")) == 3
  })
}

test "sign-ups don't resume after the last day, and only the absent coordinator's are paused" {
  play(() => {
    ((wanjiru, wanjiru_id), admin) = (invited("wanjiru", :coordinator), signed_in("admin"))
    (id, absence, ann) = (open_trial(wanjiru, [5, 5, 5]), each(Absence.all), joined("ann"))
    admins = open_trial(admin, [5, 5, 5])
    set_absent(admin, wanjiru_id, absence, true)
    expect ann.send(Server.growing.join(id, "Kibera")) fails e and e.message.contains("paused")
    ann.send(Server.growing.join(admins, "Kibera"))

    wait(72h)
    for is_absent in [true, false] {
      set_absent(admin, wanjiru_id, absence, is_absent)
      expect ann.send(Server.trials.one(id)).phase is :growing
      expect ann.send(Server.growing.join(id, "Kibera")) fails e
        and e.message == "Sign-ups for this trial have ended."
    }
  })
}
