// Each test plays a scene twice, changing only a secret. The outsiders then try every route, and
// the test fails if they're sent anything different.
import calls { Edit, Seen }
import server/scenarios { Reply, TestClient, anonymous }
import server/two_worlds
import ./account { joined, signed_in }
import ./cards { Entry, Ticks }
import ./growing
import ./households { Place }
import ./letters { Letter }
import ./main { play }
import ./paper { Enrolment }
import ./people { invited }
import ./replies
import ./scenes {
  answer_on_paper, as_shown, blank_entry, close_trial, collector, coordinator, draft_with,
  enrol_collector, garden_of, grower, hand_over, kale_details, letters_of, open_trial, place_of,
  plot, type_in, unanswered,
}
import ./seeds { Lot, Seed }
import ./trials

with scenarios

// A trial of three varieties, which Bo has joined and Ann hasn't yet.
data Cast {
  id: Text,
  wanjiru: TestClient,
  ann: TestClient,
  ann_id: Text,
  bo: TestClient,
  admin: TestClient,
  outsiders: List<TestClient>,  // Bo, another coordinator, an admin and a visitor
}

fn Cast.new() -> Cast {
  (wanjiru, (ann, ann_id)) = (coordinator(), invited("ann"))
  id = open_trial(wanjiru, [4, 4, 4])
  (bo, admin) = (grower("bo", id), signed_in("admin"))
  outsiders: List<TestClient> = [copy bo, coordinator("otieno"), copy admin, anonymous()]
  Cast { id, wanjiru, ann, ann_id, bo, admin, outsiders }
}

const guess = Lot { name: "Aardvark", packets: 4 }

// Sends the writes whose arguments have to agree with each other, which the test can't make up.
fn Cast.pry(self) {
  for outsider in @outsiders { @act_as_coordinator(outsider) }

  (own, (a, b, c)) = (Seen.of(garden_of(@bo, @id).varieties), letters_of(@bo, @id))
  order: List<Letter> = [a, b, c]
  @bo.send(Server.growing.leave(@id, own))
  @bo.send(Server.growing.join(@id, "Kibera"))
  hand_over(@wanjiru, @id, "bo")
  @bo.send(Server.replies.answer(@id, :yield, unanswered(), a, c))
  @bo.send(Server.replies.take_back(@id, :yield, Seen.of(order)))
  @bo.send(Server.replies.set_failed(@id, true))
  _ = @bo.send(Server.replies.write_note(@id, Edit.of("", "Aardvark?")))
}

fn Cast.act_as_coordinator(self, person: TestClient) {
  (a, b, c) = letters_of(@bo, @id)
  place = Seen.of(Place { gardener_id: @ann_id, letters: [a, b, c], status: :reserved })
  _ = person.post_call(Server.seeds.add(@id, guess))
  _ = person.post_call(Server.seeds.change(@id, a, Edit.of(guess, guess)))
  _ = person.post_call(Server.seeds.remove(@id, a, Seen.of(guess)))
  _ = person.post_call(Server.households.hand_over(@id, place))
  _ = person.post_call(Server.households.undo_handover(@id, place))
  _ = person.post_call(Server.households.release(@id, place))
  _ = person.post_call(Server.paper.enrol(@id, plot()))
  _ = person.post_call(Server.paper.correct(@id, 1, Edit.of(plot(), plot())))
  _ = person.post_call(Server.cards.save(@id, 1, Edit.of(blank_entry(), blank_entry())))
  _ = person.post_call(Server.trials.run_again(@id, kale_details()))

  trial = @wanjiru.send(Server.trials.one(@id))
  _ = person.post_call(Server.trials.delete(@id, Seen.of(as_shown(@wanjiru, @id))))

  // Both have wrong counts, so that even the admin's is refused and the trial stays blind.
  _ = person.post_call(Server.trials.close(@id, Seen.of(0), 0))
  _ = person.post_call(Server.trials.close(@id, Seen.of(trial.households), trial.answers + 1))
}

// The same writes as they succeed, for a secret that's kept from the coordinator too.
fn Cast.do_coordinators_chores(self) {
  letter = @wanjiru.send(Server.seeds.add(@id, guess))
  _ = @wanjiru.send(Server.seeds.change(@id, letter, Edit.of(guess, guess)))
  @wanjiru.send(Server.seeds.remove(@id, letter, Seen.of(guess)))
  draft = draft_with(@wanjiru, [])
  @wanjiru.send(Server.trials.delete(draft, Seen.of(as_shown(@wanjiru, draft))))
  _ = grower("di", @id)
  hand_over(@wanjiru, @id, "di")
  @wanjiru.send(Server.households.undo_handover(@id, place_of(@wanjiru, @id, "di")))
  @wanjiru.send(Server.households.release(@id, place_of(@wanjiru, @id, "di")))
  card = enrol_collector(@wanjiru, @id)
  _ = @wanjiru.send(Server.paper.correct(@id, card, Edit.of(plot(), plot())))
  type_in(@wanjiru, @id, card, blank_entry())
}

// An admin may close a trial, which is meant to show everyone its names and results.
const reveals: [Str] = ["POST /_calls/trials/close"]

test "while a trial runs, only its coordinator can learn a variety's name" {
  set_time_limit(10m)
  two_worlds.run(play, worlds => {
    cast = Cast()
    Cast { id, wanjiru, .. } = cast
    seed = wanjiru.send(Server.seeds.list(id))[0]
    other = Lot { ..guess, name: "Zebra" }
    _ = worlds.secretly_either(
      owner: wanjiru,
      outsiders: cast.outsiders,
      () => wanjiru.post_call(Server.seeds.change(id, seed.letter, Edit.of(seed.lot, guess))),
      () => wanjiru.post_call(Server.seeds.change(id, seed.letter, Edit.of(seed.lot, other))),
    )

    cast.pry()
  }, except: reveals)
}

test "while a trial runs, only its coordinator can learn what another household answered" {
  set_time_limit(10m)
  two_worlds.run(play, worlds => {
    cast = Cast()
    Cast { id, ann, .. } = cast
    ann.send(Server.growing.join(id, "Kibera"))
    hand_over(cast.wanjiru, id, "ann")
    (a, b, c) = letters_of(ann, id)
    _ = worlds.secretly_either(
      owner: ann,
      outsiders: cast.outsiders,
      () => ann.post_call(Server.replies.answer(id, :yield, unanswered(), a, b)),
      () => ann.post_call(Server.replies.answer(id, :yield, unanswered(), c, a)),
    )

    cast.pry()
  }, except: reveals)
}

// The last household gets a different three in each world. Either it's the only one, and hasn't
// answered, or four others have already compared every pair, and it may compare some again. Joining
// is left out, since a gardener's own three have to depend on what has been grown.
test "while a trial runs, only its coordinator can learn how many have, or have compared, any pair" {
  set_time_limit(10m)
  (earlier, does_last_answer) = each((0, false), (4, false), (4, true))
  two_worlds.run(
    play,
    worlds => {
      wanjiru = coordinator()
      id = open_trial(wanjiru, [9, 9, 9, 9])
      for _ in 0..earlier { answer_on_paper(wanjiru, id, enrol_collector(wanjiru, id)) }
      listed = wanjiru.send(Server.seeds.list(id))
      _ = worlds.secretly_either(
        owner: wanjiru,
        outsiders: [joined("bo"), coordinator("otieno"), signed_in("admin"), anonymous()],
        () => enrol_without(wanjiru, id, listed[0], does_last_answer),
        () => enrol_without(wanjiru, id, listed[3], does_last_answer),
      )
    },
    except: reveals + ["POST /_calls/growing/join"],
  )
}

// Takes a variety out of stock while one more household is enrolled.
fn enrol_without(owner: TestClient, id: Str, seed: Seed, does_answer: Bool) -> Reply {
  used_up = Lot { ..seed.lot, packets: seed.given }
  _ = owner.send(Server.seeds.change(id, seed.letter, Edit.of(seed.lot, used_up)))
  number = enrol_collector(owner, id)
  if does_answer { answer_on_paper(owner, id, number) }
  owner.post_call(Server.seeds.change(id, seed.letter, Edit.of(used_up, seed.lot)))
}

test "a note is only for its writer and their coordinator, even once the trial has closed" {
  set_time_limit(10m)
  closes = each(false, true)
  two_worlds.run(play, worlds => {
    cast = Cast()
    Cast { id, ann, .. } = cast
    ann.send(Server.growing.join(id, "Kibera"))
    _ = worlds.secretly(
      owner: cast.wanjiru,
      outsiders: cast.outsiders,
      () => ann.post_call(Server.replies.write_note(id, Edit.of("", "Bo's goat ate it."))),
    )

    cast.pry()
    if closes { close_trial(cast.admin, cast.id) }
  })
}

test "only its coordinator can tell who else is growing, or where, even once a trial has closed" {
  set_time_limit(10m)
  closes = each(false, true)
  two_worlds.run(play, worlds => {
    (cast, cy) = (Cast(), joined("cy"))
    _ = worlds.secretly_either(
      owner: cast.wanjiru,
      outsiders: cast.outsiders,
      () => cast.ann.post_call(Server.growing.join(cast.id, "Mathare")),
      () => cy.post_call(Server.growing.join(cast.id, "Kawangware")),
    )

    cast.pry()
    if closes { close_trial(cast.admin, cast.id) }
  })
}

test "only its coordinator can learn a paper household's details, or what's on its card" {
  set_time_limit(10m)
  two_worlds.run(play, worlds => {
    cast = Cast()
    Cast { id, wanjiru, .. } = cast
    (card, (a, b, c)) = (enrol_collector(wanjiru, id), letters_of(cast.bo, id))
    moved = Enrolment { name: "Zawadi", area: "Kawangware", phone: "0733 000111" }
    one = Entry { ..blank_entry(), yield: Ticks { best: a, worst: b } }
    other = Entry { ..blank_entry(), yield: Ticks { best: c, worst: a }, note: "Goats." }
    _ = worlds.secretly_either(
      owner: wanjiru,
      outsiders: cast.outsiders,
      () => wanjiru.post_call(Server.cards.save(id, card, Edit.of(blank_entry(), one))),
      () => {
        _ = wanjiru.send(Server.paper.correct(id, card, Edit.of(plot(), moved)))
        wanjiru.post_call(Server.cards.save(id, card, Edit.of(blank_entry(), other)))
      },
    )

    cast.pry()
  }, except: reveals)
}

// Ann and Cy have the same three, and trade answers between the worlds, so the totals are the same.
test "a closed trial doesn't tell anyone, even its coordinator, which household gave which answer" {
  set_time_limit(10m)
  two_worlds.run(play, worlds => {
    cast = Cast()
    Cast { id, ann, .. } = cast
    ann.send(Server.growing.join(id, "Kibera"))
    hand_over(cast.wanjiru, id, "ann")
    (cy, (a, b, c)) = (collector("cy", id, cast.wanjiru), letters_of(ann, id))
    _ = worlds.secretly_either(
      owner: ann,
      outsiders: cast.outsiders + [cast.wanjiru],
      () => {
        ann.send(Server.replies.answer(id, :yield, unanswered(), a, b))
        cy.post_call(Server.replies.answer(id, :yield, unanswered(), c, b))
      },
      () => {
        ann.send(Server.replies.answer(id, :yield, unanswered(), c, b))
        cy.post_call(Server.replies.answer(id, :yield, unanswered(), a, b))
      },
    )

    cast.do_coordinators_chores()
    cast.pry()
    close_trial(cast.wanjiru, cast.id)
    _ = cast.wanjiru.send(Server.trials.run_again(id, kale_details()))
  })
}
