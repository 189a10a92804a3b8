import calls { Seen }
import tasks
import test_tabs { css }
import server/scenarios { kill, start, wait }
import ./account { joined, signed_in }
import ./cards { Entry, Ticks }
import ./forecast
import ./letters
import ./main { play }
import ./people
import ./scenes {
  blank_entry, card_place, close_trial, coordinator, draft_with, enrol, enrol_collector, grower,
  open_trial, plot, type_in,
}
import ./seeds
import ./trials
import ./growing

with scenarios

test "paper households and gardeners get their three in turn, from the same stock" {
  play(() => {
    wanjiru = coordinator()
    id = open_trial(wanjiru, [3, 3, 3, 3])
    for turn in 0..4 {
      expect wanjiru.send(Server.forecast.of_trial(id)) == :exactly(4 - turn, 0)
      if turn % 2 == 0 {
        _ = grower("gardener{turn}", id)
      } else {
        expect enrol(wanjiru, id) == (turn + 1) / 2
      }
    }

    expect wanjiru.send(Server.forecast.of_trial(id)) == :exactly(0, 0)
    expect wanjiru.send(Server.trials.one(id)).households == 4
    trios = wanjiru.send(Server.households.list(id)).map(it => it.place.letters)
    pairs = letters.all_pairs(wanjiru.send(Server.seeds.list(id)).map(seed => seed.letter))
    expect Set.of(trios).size == 4
    expect pairs.map(it => trios.count(trio => trio.has(it.0) and trio.has(it.1)))
      == [2, 2, 2, 2, 2, 2]

    sold_out = "Sorry, the last packets have been taken."
    expect enrol(wanjiru, id) fails e and e.message == sold_out
    expect joined("ed").send(Server.growing.join(id, "Kibera")) fails e and e.message == sold_out
    expect wanjiru.send(Server.people.list()).map(person => person.name).sorted()
      == ["Admin", "ed", "gardener0", "gardener2", "wanjiru"]
  })
}

test "a request that comes again enrols once, and a released card's number isn't given again" {
  play(() => {
    wanjiru = coordinator()
    id = open_trial(wanjiru, [2, 2, 2])
    same_call = wanjiru.with_header("idempotency-key", "enrolling")
    expect enrol(same_call, id) == 1 and enrol(same_call, id) == 1
    expect wanjiru.send(Server.households.list(id)).map(it => it.card) == [some(1)]

    expect enrol(wanjiru, id) == 2
    wanjiru.send(Server.households.release(id, card_place(wanjiru, id, 2)))
    kill()
    start([])
    expect enrol(same_call, id) == 1 and enrol(wanjiru, id) == 3
    expect wanjiru.send(Server.paper.one(id, 2)) fails e and e.message.contains("was released")
    expect wanjiru.send(Server.paper.one(id, 4)) fails e and e.message == "There's no card 4."
    expect enrol(wanjiru, open_trial(wanjiru, [1, 1, 1])) == 1
  })
}

test "an enrolment takes one card and three packets, even if the server crashes or its disk fails" {
  play(() => {
    wanjiru = coordinator()
    id = open_trial(wanjiru, [5, 5, 5])
    same_call = wanjiru.with_header("idempotency-key", "enrolling")
    _ = simulate(() => same_call.post_call(Server.paper.enrol(id, plot())))
    expect enrol(same_call, id) == 1 and enrol(wanjiru, id) == 2
    expect wanjiru.send(Server.seeds.list(id)).map(seed => seed.left) == [3, 3, 3]
  })
}

test "a correction keeps the number and the letters, and one that's out of date is refused" {
  play(() => {
    wanjiru = coordinator()
    id = open_trial(wanjiru, [2, 2, 2, 2])
    (_, _, place) = (enrol(wanjiru, id), enrol(wanjiru, id), card_place(wanjiru, id, 1).value)
    moved = Enrolment { name: "Plot 9", area: "Kibera", phone: "" }
    wait(72h)
    expect wanjiru.send(Server.paper.correct(id, 1, Edit.of(plot(), moved))) == moved
    expect wanjiru.send(Server.paper.correct(id, 1, Edit.of(plot(), plot("Plot 8")))) fails e
      and e.code == "changed_elsewhere"

    listed = wanjiru.send(Server.households.list(id))
    expect listed.map(it => "{it.card else 0} {it.name}, {it.area}, {it.phone}")
      == ["1 Plot 9, Kibera, ", "2 Plot 7, Mathare, 0712 345678"]
    expect listed[0].place == place
  })
}

test "a name or a neighbourhood has to be visible, and a phone number has up to 30 characters" {
  play(() => {
    wanjiru = coordinator()
    id = open_trial(wanjiru, [2, 2, 2])
    _ = enrol(wanjiru, id)
    (unseen, field) =
      each((plot("\u{ad}"), "name"), (Enrolment { ..plot(), area: "\u{ad}" }, "area"))
    expect wanjiru.send(Server.paper.enrol(id, unseen)) fails e and e.field == field
    expect wanjiru.send(Server.paper.correct(id, 1, Edit.of(plot(), unseen))) fails e
      and e.field == field

    for (digits, status) in [(31, 400), (30, 200)] {
      details = `{"name": "Plot", "area": "K", "phone": "` + "٧".repeat(digits) + `"}`
      body = "\{\"trial_id\": \"{id}\", \"details\": {details}}"
      expect wanjiru.post("/_calls/paper/enrol", body).status() == status
    }

    expect wanjiru.send(Server.households.list(id)).map(it => it.card) == [some(1), some(2)]
  })
}

test "nobody is enrolled in a draft, after midnight on the last day, or after the close" {
  play(() => {
    wanjiru = coordinator()
    draft = draft_with(wanjiru, [])
    expect enrol(wanjiru, draft) fails e and e.message == "This trial hasn't opened yet."

    (id, closed) = (open_trial(wanjiru, [5, 5, 5]), open_trial(wanjiru, [5, 5, 5]))
    ended = "Sign-ups for this trial have ended."
    _ = enrol(wanjiru, closed)
    close_trial(wanjiru, closed)
    expect enrol(wanjiru, closed) fails e and e.message == ended
    expect wanjiru.send(Server.paper.correct(closed, 1, Edit.of(plot(), plot("Plot 9")))) fails e
      and e.message.contains("This trial has closed")

    wait(59h)
    expect enrol(wanjiru, id) == 1
    wait(1h)
    expect enrol(wanjiru, id) fails e and e.message == ended
  })
}

test "of ten sign-ups and ten enrolments at once, five get seed, and cards go from 1 with no gap" {
  set_time_limit(5m)
  play(() => {
    wanjiru = coordinator()
    (id, papers_turn) = (open_trial(wanjiru, [5, 5, 5]), each(0, 1))
    gardeners = List.filled_by(10, i => joined("gardener{i}"))
    replies = simulate(only: [], () => tasks.map_index(20, i => if i % 2 == papers_turn {
      wanjiru.post_call(Server.paper.enrol(id, plot("Plot {i}")))
    } else {
      gardeners[i / 2].post_call(Server.growing.join(id, "Kibera"))
    }))

    expect replies.count(reply => reply.status() == 200) == 5
    expect replies.count(reply => reply.contains("the last packets have been taken")) == 15
    listed = wanjiru.send(Server.households.list(id))
    cards = listed.filter_map(it => it.card).sorted()
    expect listed.size == 5 and cards == List.filled_by(cards.size, i => i + 1)
    for i, reply in replies {
      if i % 2 != papers_turn { continue }
      card = listed.first_where(it => it.name == "Plot {i}")?.card
      expect reply.body.to_int() == card
    }
  })
}

// ## Through the page

test "a coordinator enrols a household once, whatever the network does, and hands over its packets"
    with test_tabs {
  play(() => {
    wanjiru = coordinator()
    id = open_trial(wanjiru, [5, 5, 5, 5])
    tab = wanjiru.open_tab("/trials/{id}")
    tab.click("Paper")
    tab.type("Name", "Plot 7")
    tab.type("Neighbourhood", "Mathare")
    tab.set_network(each(:ok, :lost_request(1), :lost_reply(1), :late_request(1s)))
    tab.double_click("Enrol")
    wait(45s)

    [only] = wanjiru.send(Server.households.list(id)) else panic("there's one")
    expect tab.is_visible("Card 1: Plot 7") and only.phone == ""
    expect tab.texts(css(".packet strong")) == only.place.letters.map(letter => "{letter}")
    tab.set_network(:ok)
    tab.click("Hand over to Plot 7 (card 1)")
    expect tab.texts(css(".paper .badge")) == ["Growing"]

    tab.click("Enrol another")
    expect tab.value("Name") == "" and tab.is_visible("This trial has 1 paper household.")
    tab.type("Name", "Plot 7")
    tab.type("Neighbourhood", "Mathare")
    tab.click("Enrol")
    expect tab.is_visible("Card 2: Plot 7")
  })
}

test "the list has cards and phones, can be narrowed to paper, and leads to a correction"
    with test_tabs {
  play(() => {
    wanjiru = coordinator()
    id = open_trial(wanjiru, [5, 5, 5])
    _ = (grower("ann", id), enrol(wanjiru, id), enrol(wanjiru, id))
    tab = wanjiru.open_tab("/trials/{id}/households")
    expect tab.texts(css("tbody td:first-child")) == ["ann", "Plot 7", "Plot 7"]
    tab.click("Only paper households")
    expect tab.texts(css("tbody a")) == ["Card 1", "Card 2"] and tab.count(css("tbody tr")) == 2
    tab.click("Release Plot 7 (card 2)'s packets")
    tab.click("Release packets")

    tab.click("Card 1")
    tab.type("Name", "Plot 9")
    tab.type("Phone (optional)", "7".repeat(31))
    tab.click("Save details")
    expect tab.is_visible("Keep this to 30 characters.")
    tab.type("Phone (optional)", "0733 000111")
    tab.click("Save details")
    tab.back()
    letters_shown = card_place(wanjiru, id, 1).value.letters.join(" ")
    expect tab.count(css("tbody tr")) == 1
    expect tab.texts(css("tbody td"))[..6]
      == ["Plot 9", "Mathare", letters_shown, "To collect", "Card 1", "0733 000111"]
  })
}

test "a draft's screens say that there's nobody to enrol and nothing to compare yet"
    with test_tabs {
  play(() => {
    wanjiru = coordinator()
    tab = wanjiru.open_tab("/trials/{draft_with(wanjiru, [])}/paper")
    expect tab.is_visible("You can enrol them once the trial opens.")
    tab.click("Results")
    expect tab.is_visible("There are no pairs to compare yet.")
  })
}

test "after the last day cards can still be typed in, and a screen with none to print says why"
    with test_tabs {
  play(() => {
    wanjiru = coordinator()
    id = open_trial(wanjiru, [5, 5, 5])
    own = card_place(wanjiru, id, enrol_collector(wanjiru, id)).value.letters
    ticks = Ticks { best: own[0], worst: own[2] }
    type_in(wanjiru, id, 1, Entry { ..blank_entry(), yield: ticks, taste: ticks })

    wait(72h)
    tab = wanjiru.open_tab("/trials/{id}/paper")
    expect tab.is_visible("Sign-ups have ended, so no more can be enrolled.")
    expect tab.is_visible("Type in cards")
    tab.click("Cards of all who owe an answer")
    expect tab.is_visible("No paper household owes an answer.")
    tab.visit("/trials/{id}/paper/cards?number=2")
    expect tab.is_visible("Nobody has that card.")
  })
}
