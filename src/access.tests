import calls { Edit, Seen }
import test_tabs { css }
import server/access_test { Customer }
import server/scenarios { TestClient, anonymous }
import server/two_worlds
import ./account { joined, signed_in }
import ./main { play }
import ./people { invited }
import ./cards { Entry, Ticks }
import ./forecast
import ./growing
import ./households
import ./replies
import ./results
import ./scenes {
  as_shown, blank_entry, card_place, close_trial, closing, collector, coordinator, draft_with,
  enrol_collector, garden_of, grower, hand_over, kale_details, letters_of, open_trial, place_of,
  plot, type_in, unanswered,
}
import ./seeds { Lot }
import ./trials { Details }
import ./paper

// This fails if a user can see or change what's another's, or use what's only for staff. It finds
// each export by itself. What the app is meant to share is listed here.
test "each route for accounts keeps users apart" with scenarios {
  set_time_limit(5m)
  access_test.run(play, set_up_users, [
    :shared("/_calls/account/join"),
    :shared("/_calls/reset/*"),
    // The next test has these.
    :untested("/_calls/trials/* /_calls/seeds/* /_calls/forecast/* /_calls/households/*"),
    :untested("/_calls/growing/* /_calls/replies/* /_calls/results/*"),
    :untested("/_calls/paper/* /_calls/cards/*"),
  ])
}

test "each route for trials keeps one trial's people out of another's" with scenarios {
  set_time_limit(10m)
  access_test.run(play, set_up_trial, [
    // Anyone may look at a trial and join it. blindness.tests has what these must still hide.
    :shared("/_calls/trials/list /_calls/trials/one /_calls/results/survey /_calls/growing/join"),
    :untested("/_calls/account/* /_calls/people/* /_calls/reset/*"),
  ])
}

// The tests above let a `:shared` route send anything. This one plays a scene twice, changing only
// a secret, and fails if any route then sends an outsider something different.
test "only staff can tell what a member's email address is" with scenarios {
  set_time_limit(5m)
  two_worlds.run(play, worlds => {
    (admin, (bo, _)) = (signed_in("admin"), invited("bo"))
    _ = worlds.secretly_either(
      owner: admin,
      outsiders: [bo, anonymous()],
      () => admin.post_call(Server.people.invite("Ann", "ann@example.com", :gardener)),
      () => admin.post_call(Server.people.invite("Ann", "amy@example.com", :gardener)),
    )
  })
}

// What a coordinator may use follows `except`, so that a new route is expected to refuse them.
const only_for_admins =
  "/_calls/people/* except /_calls/people/list /_calls/people/invite /_calls/people/withdraw"

// This is called for each of two users, on one server.
fn set_up_users(name: Str) -> Customer {
  (user, signed_out, admin) = (joined(name), joined("old-{name}"), signed_in("admin"))
  expect signed_out.post("/_calls/sign_out", "").status() == 204
  ((clerk, _), (leaver, leaver_id)) =
    (invited("clerk-{name}", :coordinator), invited("left-{name}", :coordinator))
  Customer {
    people: [user],
    staff: [copy admin, copy clerk],  // They may see every account.
    staff_only: ["/_calls/people/*"],
    refused: [(signed_out, "/_calls/account/my_name"), (clerk, only_for_admins)],
    leavers: [(leaver, admin.new_call(Server.people.set_disabled(leaver_id, true)))],
  }
}

// A coordinator with a draft and a running trial, in which one gardener has replied, one has
// collected and one has only joined. It also has a paper household.
fn set_up_trial(name: Str) -> Customer {
  owner = coordinator(name)
  id = open_trial(owner, [9, 9, 9])
  _ = owner.send(Server.seeds.add(id, Lot { name: "{name} kale", packets: 0 }))
  _ = owner.send(Server.trials.start(Details { ..kale_details(), title: "{name} draft" }))
  (replier, planter, joiner) =
    (collector("ann-{name}", id, owner), collector("bo-{name}", id, owner), grower("cy-{name}", id))
  (a, b, _) = letters_of(replier, id)
  replier.send(Server.replies.answer(id, :yield, unanswered(), a, b))
  _ = replier.send(Server.replies.write_note(id, Edit.of("", "{name} had aphids")))
  own_order = replier.send(Server.replies.mine(id)).answers[0].order
  replier.send(Server.replies.answer(id, :taste, unanswered(), a, b))
  replier.send(Server.replies.take_back(id, :taste, Seen.of(own_order)))
  run_paper_household(name, owner, id)
  run_past_trial(name, owner, joiner)
  Customer { people: [owner, replier, planter, joiner] }
}

fn run_paper_household(name: Str, owner: TestClient, trial_id: Str) {
  card = enrol_collector(owner, trial_id)
  _ = owner.send(Server.paper.correct(trial_id, card, Edit.of(plot(), plot("{name} plot"))))
  own = card_place(owner, trial_id, card).value.letters
  ticks = Ticks { best: own[0], worst: own[1] }
  entry = Entry { yield: ticks, taste: ticks, has_failed: false, note: "{name} had goats" }
  type_in(owner, trial_id, card, entry)
}

// Sends the calls whose arguments the test can't work out for itself.
fn run_past_trial(name: Str, owner: TestClient, gardener: TestClient) {
  id = open_trial(owner, [1, 1, 1])
  spare = Lot { name: "{name} spare", packets: 0 }
  letter = owner.send(Server.seeds.add(id, Lot { ..spare, packets: 1 }))
  _ = owner.send(Server.seeds.change(id, letter, Edit.of(Lot { ..spare, packets: 1 }, spare)))
  owner.send(Server.seeds.remove(id, letter, Seen.of(spare)))
  gardener.send(Server.growing.join(id, "Kibera"))
  gardener.send(Server.growing.leave(id, Seen.of(garden_of(gardener, id).varieties)))
  gardener.send(Server.growing.join(id, "Kibera"))
  gardener_name = gardener.send(Server.account.my_name())
  hand_over(owner, id, gardener_name)
  owner.send(Server.households.undo_handover(id, place_of(owner, id, gardener_name)))
  owner.send(Server.households.release(id, place_of(owner, id, gardener_name)))
  _ = enrol_collector(owner, id, "{name} past plot")
  close_trial(owner, id)
  _ = owner.send(Server.trials.run_again(id, Details { ..kale_details(), title: "{name} again" }))
  draft = draft_with(owner, [])
  owner.send(Server.trials.delete(draft, Seen.of(as_shown(owner, draft))))
}

test "nobody else can use a coordinator's screens or buttons, even an admin" with scenarios {
  play(() => {
    ((wanjiru, wanjiru_id), admin) = (invited("wanjiru", :coordinator), signed_in("admin"))
    id = open_trial(wanjiru, [5, 5, 5])
    (ann, otieno) = (grower("ann", id), coordinator("otieno"))
    seed = wanjiru.send(Server.seeds.list(id))[0]
    place = place_of(wanjiru, id, "ann")
    summary = Seen.of(as_shown(wanjiru, id))

    // Nor can she, once she has lost the role.
    admin.send(Server.people.set_role(wanjiru_id, :gardener))
    expect wanjiru.post_call(Server.growing.join(id, "Kibera")).status() == 403
    survey = wanjiru.send(Server.results.survey(id))
    expect survey.varieties.all(it => it.name is none)
      and survey.findings.all(it => it.scores is none)
    for other in [copy ann, copy otieno, copy wanjiru] {
      expect other.post_call(closing(other, id)).status() == 403
    }

    for other in [ann, otieno, wanjiru, admin] {
      refusals = [
        other.post_call(Server.trials.change(id, Edit.of(kale_details(), kale_details()))),
        other.post_call(Server.trials.details_to_edit(id)),
        other.post_call(Server.trials.open(id)),
        other.post_call(Server.trials.delete(id, summary)),
        other.post_call(Server.seeds.list(id)),
        other.post_call(Server.seeds.add(id, seed.lot)),
        other.post_call(Server.seeds.change(id, seed.letter, Edit.of(seed.lot, seed.lot))),
        other.post_call(Server.seeds.remove(id, seed.letter, Seen.of(seed.lot))),
        other.post_call(Server.forecast.of_trial(id)),
        other.post_call(Server.households.list(id)),
        other.post_call(Server.households.hand_over(id, place)),
        other.post_call(Server.households.undo_handover(id, place)),
        other.post_call(Server.households.release(id, place)),
      ]
      for refusal in refusals {
        expect refusal.contains("That's only for this trial's coordinator.")
      }
    }
  })
}

test "only its coordinator can enrol, correct, print or type in, or learn a paper household's details"
    with scenarios, test_tabs {
  set_time_limit(5m)
  play(() => {
    ((wanjiru, wanjiru_id), admin) = (invited("wanjiru", :coordinator), signed_in("admin"))
    id = open_trial(wanjiru, [5, 5, 5])
    (ann, otieno) = (collector("ann", id, wanjiru), coordinator("otieno"))
    card = enrol_collector(wanjiru, id, "Zawadi")
    (correcting, typing) = (
      Server.paper.correct(id, card, Edit.of(plot("Zawadi"), plot("Zawadi"))),
      Server.cards.save(id, card, Edit.of(blank_entry(), Entry { ..blank_entry(), note: "Goats" })),
    )

    // The server keeps the replies to these two, in case they're sent again.
    (first_key, second_key) =
      (wanjiru.with_header("idempotency-key", "1"), wanjiru.with_header("idempotency-key", "2"))
    _ = (first_key.send(correcting), second_key.send(typing))
    if each(false, true) { close_trial(wanjiru, id) }
    admin.send(Server.people.set_role(wanjiru_id, :gardener))
    secrets = ["Zawadi", "345678", "Mathare", "Goats"]
    for again in [first_key.post_call(correcting), second_key.post_call(typing)] {
      expect again.status() == 409 and not secrets.any(secret => again.contains(secret))
    }

    for i, other in [anonymous(), ann, otieno, admin, wanjiru] {
      refusals = [
        other.post_call(Server.paper.enrol(id, plot())),
        other.post_call(Server.paper.one(id, card)),
        other.post_call(correcting),
        other.post_call(Server.households.list(id)),
        other.post_call(Server.cards.to_type_in(id, card)),
        other.post_call(typing),
        other.post_call(Server.cards.for_slips(id)),
      ]
      expect refusals.all(refusal => refusal.status() == if i == 0 { 401 } else { 403 })

      tab = other.open_tab("/trials/{id}", browser: "browser{i}")
      expect not tab.is_visible("Paper")
      for screen in ["", "/1", "/type-in", "/type-in/1", "/cards", "/blank", "/slips"] {
        tab.visit("/trials/{id}/paper{screen}")
        expect tab.is_visible(
          if i == 0 { "Sign in" } else { "That's only for this trial's coordinator." }
        )
        expect tab.count(css(".sheet")) == 0
      }

      tab.visit("/trials/{id}/results")
      for secret in secrets {
        expect not tab.received_text().contains(secret)
          and not refusals.any(it => it.contains(secret))
      }
    }
  })
}

test "a coordinator can't enter a card for a gardener who has an account" with scenarios {
  play(() => {
    wanjiru = coordinator()
    id = open_trial(wanjiru, [5, 5, 5])
    ann = collector("ann", id, wanjiru)
    (a, b, _) = letters_of(ann, id)
    entry = Edit.of(blank_entry(), Entry { ..blank_entry(), yield: Ticks { best: a, worst: b } })
    expect wanjiru.send(Server.households.list(id))[0].card is none
    for number in [-1, 0, 1] {
      expect wanjiru.send(Server.cards.save(id, number, entry)) fails e and e.kind is :not_found
    }

    expect wanjiru.send(Server.replies.answer(id, :yield, unanswered(), a, b)) fails e
      and e.kind is :forbidden
    expect ann.send(Server.trials.one(id)).answers == 0
  })
}
