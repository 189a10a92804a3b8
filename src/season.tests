// Plays generated seasons on the server and on a plain model of NOTES.md, and compares them after
// each step. Two trials share their gardeners and some of their letters, so that a row which was
// counted in the wrong one would show. The model calls none of the server's code.
import calls { Edit, Seen }
import server/scenarios { Reply, TestClient }
import ./account { joined }
import ./cards { Entry, Ticks }
import ./growing
import ./households
import ./letters { Letter }
import ./main { play }
import ./paper
import ./ranking { Question }
import ./replies
import ./results { Coverage, Findings, Wins }
import ./scenes {
  blank_entry, card_place, coordinator, draft_with, garden_of, kale_details, place_of, plot,
}
import ./seeds { Lot }
import ./trials

// ## The model

type Gardener = ann | bo | cy | di

data Home {
  gardener: Gardener,
  letters: List<Letter>,
  card: Int?,  // if they were enrolled on paper, and don't use their account
  has_collected: Bool = false,
  has_failed: Bool = false,
  orders: Map<Question, List<Letter>> = Map(),  // Each has the best first.
}

data Plan {
  id: Text,
  piles: Map<Letter, Int>,
  homes: List<Home> = [],
  cards_given: Int = 0,
  is_closed: Bool = false,
}

fn Plan.left(self, letter: Letter) -> Int {
  @piles[letter] - @homes.count(home => home.letters.has(letter))
}

fn Plan.grown_together(self, one: Letter, other: Letter) -> Int {
  @homes.count(home => not home.has_failed and home.letters.has(one) and home.letters.has(other))
}

fn Plan.wins(self, question: Question, winner: Letter, loser: Letter) -> Int {
  @homes.count(home => {
    order = home.orders.get(question) else return false
    (order.find(winner), order.find(loser)) is (some(above), some(below)) and above < below
  })
}

// A larger merit is better.
fn Plan.merit(self, trio: [Letter]) -> (Int, Int, Int) {
  met = [(0, 1), (0, 2), (1, 2)].map(((i, j)) => @grown_together(trio[i], trio[j]))
  (met.count(times => times == 0), -met.sum(), trio.sum(letter => @left(letter)))
}

fn Plan.trios_in_stock(self) -> List<List<Letter>> {
  in_stock = @piles.keys().filter(letter => @left(letter) > 0)
  var trios = List<List<Letter>>()
  for a in in_stock {
    for b in in_stock {
      for c in in_stock {
        if a < b < c { trios.push([a, b, c]) }
      }
    }
  }

  trios
}

type OfThree = Int where 0 <= it < 3

// What can happen to a household that has joined.
type Event =
  | leave
  | release
  | hand_over
  | undo_handover
  | set_failed(Bool)
  | answer(Question, OfThree, OfThree)
  | take_back(Question)

// A card as it came back. A question has a best and a worst, or was left blank.
data Filled { yield: (OfThree, OfThree)?, taste: (OfThree, OfThree)?, has_failed: Bool }

// A card replaces all that the home had said, or else none of it.
fn Home.after_card(self, filled: Filled) -> Home? {
  if not @has_collected { return none }
  var next = Home { ..self, has_failed: filled.has_failed, orders: Map() }
  for (question, ticked) in [(Question.yield, filled.yield), (Question.taste, filled.taste)] {
    (best, worst) = ticked else continue
    if best == worst or filled.has_failed { return none }
    next.orders[question] = [best, 3 - best - worst, worst].map(i => @letters[i])
  }

  next
}

fn Home.allows(self, event: Event) -> Bool {
  match event {
    :leave | :release => not @has_collected
    :hand_over | :take_back(_) => true
    :undo_handover => not @has_failed and @orders.is_empty()
    :set_failed(has_failed) => @has_collected and (@orders.is_empty() or not has_failed)
    :answer(_, best, worst) => best != worst and @has_collected and not @has_failed
  }
}

fn Plan.apply(edit self, at: Int, event: Event) {
  match event {
    :leave | :release => _ = @homes.remove(at)
    :hand_over => @homes[at].has_collected = true
    :undo_handover => @homes[at].has_collected = false
    :set_failed(has_failed) => @homes[at].has_failed = has_failed
    :take_back(question) => _ = @homes[at].orders.swap_remove(question)
    :answer(question, best, worst) => {
      edit home = @homes[at]
      home.orders[question] = [best, 3 - best - worst, worst].map(i => home.letters[i])
    }
  }
}

// ## Taking each step on both

data People { wanjiru: TestClient, gardeners: List<TestClient> }

// Letters are drawn at random, so this lists all 26 and removes those that aren't wanted.
fn People.open_trial(self, wanted: [Letter]) -> Plan {
  id = draft_with(@wanjiru, List.filled(26, 2))
  for seed in @wanjiru.send(Server.seeds.list(id)).filter(it => not wanted.has(it.letter)) {
    @wanjiru.send(Server.seeds.remove(id, seed.letter, Seen.of(seed.lot)))
  }

  @wanjiru.send(Server.trials.open(id))
  Plan { id, piles: Map.of(wanted, letter => (letter, 2)) }
}

// Each variety keeps its name and its whole pile, under whichever letter it's given.
fn People.run_again(self, closed: Plan) -> Plan {
  id = @wanjiru.send(Server.trials.run_again(closed.id, kale_details()))
  @wanjiru.send(Server.trials.open(id))
  (before, after) =
    (@wanjiru.send(Server.seeds.list(closed.id)), @wanjiru.send(Server.seeds.list(id)))
  expect after.map(it => it.lot.name).sorted() == before.map(it => it.lot.name).sorted()
  pile_named = Map.of(before, it => (it.lot.name, closed.piles[it.letter]))
  Plan { id, piles: Map.of(after, it => (it.letter, pile_named[it.lot.name])) }
}

fn People.join(self, edit plan: Plan, gardener: Gardener, is_on_paper: Bool) {
  (client, trios) = (@gardeners[Int(gardener)], plan.trios_in_stock())
  is_allowed = not plan.is_closed and not trios.is_empty()
  reply = if is_on_paper {
    @wanjiru.post_call(Server.paper.enrol(plan.id, plot(gardener.name)))
  } else {
    client.post_call(Server.growing.join(plan.id, "Kibera"))
  }

  expect was_taken(reply) == is_allowed
  if not is_allowed { return }

  plan.cards_given += Int(is_on_paper)
  card: Int? = if is_on_paper { plan.cards_given } else { none }
  letters = if card is some(number) {
    expect reply.body == "{number}"
    card_place(@wanjiru, plan.id, number).value.letters
  } else {
    garden_of(client, plan.id).varieties.map(variety => variety.letter)
  }

  expect trios.has(letters) and trios.all(other => plan.merit(other) <= plan.merit(letters))
  plan.homes.push(Home { gardener, letters, card })
}

fn People.send(self, id: Str, home: Home, event: Event) -> Reply {
  client = @gardeners[Int(home.gardener)]
  place = place_of(@wanjiru, id, home.gardener.name)
  match event {
    :leave => client.post_call(Server.growing.leave(id, Seen.of(garden_of(client, id).varieties)))
    :release => @wanjiru.post_call(Server.households.release(id, place))
    :hand_over => @wanjiru.post_call(Server.households.hand_over(id, place))
    :undo_handover => @wanjiru.post_call(Server.households.undo_handover(id, place))
    :set_failed(has_failed) => client.post_call(Server.replies.set_failed(id, has_failed))
    :take_back(question) =>
      client.post_call(Server.replies.take_back(id, question, home.seen(question)))
    :answer(question, best, worst) => client.post_call(
      Server.replies.answer(
        id,
        question,
        home.seen(question),
        home.letters[best],
        home.letters[worst],
      )
    )
  }
}

fn Home.seen(self, question: Question) -> Seen<List<Letter>> {
  Seen.of(@orders.get(question) else List<Letter>())
}

fn People.type_in(self, edit plan: Plan, at: Int, number: Int, filled: Filled) {
  home = plan.homes[at]
  saved = Question.all.map(question => {
    Ticks { best: home.orders.get(question)?.first(), worst: home.orders.get(question)?.last() }
  })

  typed = [filled.yield, filled.taste].map(ticked => {
    Ticks {
      best: ticked.map(it => home.letters[it.0]),
      worst: ticked.map(it => home.letters[it.1]),
    }
  })

  edited = Edit.of(
    Entry { ..blank_entry(), yield: saved[0], taste: saved[1], has_failed: home.has_failed },
    Entry { ..blank_entry(), yield: typed[0], taste: typed[1], has_failed: filled.has_failed },
  )
  next = if plan.is_closed { none } else { home.after_card(filled) }
  expect was_taken(@wanjiru.post_call(Server.cards.save(plan.id, number, edited)))
    == (next is not none)
  if next is some(changed) { plan.homes[at] = changed }
}

fn People.recount(self, edit plan: Plan, variety: Int, packets: Int) {
  seed = @wanjiru.send(Server.seeds.list(plan.id))[variety]
  recounted = Edit.of(seed.lot, Lot { ..seed.lot, packets })
  is_allowed = not plan.is_closed and packets >= plan.homes.count(it => it.letters.has(seed.letter))
  reply = @wanjiru.post_call(Server.seeds.change(plan.id, seed.letter, recounted))
  expect was_taken(reply) == is_allowed
  if is_allowed { plan.piles[seed.letter] = packets }
}

// A refusal has to be the mutation's own, and not a broken rule or a panic.
fn was_taken(reply: Reply) -> Bool {
  expect reply.status() is 200 | 400
  reply.status() == 200
}

fn People.compare(self, plan: Plan) {
  listed = plan.piles.keys()
  expect @wanjiru.send(Server.seeds.list(plan.id)).map(seed => seed.left)
    == listed.map(letter => plan.left(letter))

  expect @wanjiru.send(Server.households.list(plan.id))
      .map(it => (it.name, it.card else 0, it.place.letters))
      .sorted()
    == plan.homes.map(it => (Text(it.gardener.name), it.card else 0, it.letters)).sorted()

  pairs = listed.flat_map(one => listed.map(other => (one, other)))
  shown_to_gardeners = @gardeners[0].send(Server.results.survey(plan.id)).findings
  for found in @wanjiru.send(Server.results.survey(plan.id)).findings {
    question = found.question
    expect found.answers == plan.homes.count(home => home.orders.has(question))
    expect found.from_paper
      == plan.homes.count(home => home.orders.has(question) and home.card is not none)
    expect found.pairs == pairs.filter(it => it.0 < it.1).map(((one, other)) => {
      compared = plan.wins(question, one, other) + plan.wins(question, other, one)
      awaited = plan.grown_together(one, other) - compared
      Coverage { one, other, is_compared: compared > 0, compared, awaited }
    })

    // A gardener is sent all that once the trial has closed, and until then no count for a pair.
    uncounted = found.pairs.map(it => Coverage { ..it, compared: none, awaited: none })
    expect shown_to_gardeners[Int(question)]
      == if plan.is_closed {
        copy found
      } else {
        Findings { ..found, pairs: uncounted, scores: none }
      }

    scores = found.scores else panic("the coordinator sees them")
    expect scores.wins
      == pairs
        .map(((winner, loser)) => Wins {
          winner,
          loser,
          households: plan.wins(question, winner, loser),
        })
        .filter(it => it.households > 0)
    expect scores.standings.map(it => it.letter).sorted() == listed
    for it in scores.standings {
      expect it.won == listed.sum(other => plan.wins(question, it.letter, other))
      expect it.lost == listed.sum(other => plan.wins(question, other, it.letter))
    }
  }
}

type OfFive = Int where 0 <= it < 5

// A gardener who isn't in the trial tries to join, in place of the event. Without
// `starts_with_handover`, few households would get as far as an answer. A paper household returns
// its `card` in place of an event that takes an account.
data Step {
  is_second_trial: Bool,
  gardener: Gardener,
  starts_with_handover: Bool,
  event: Event,
  joins_on_paper: Bool,
  card: Filled,
  recount: (OfFive, OfFive)?,
}

fn People.take_step(self, edit plan: Plan, step: Step) {
  if step.recount is some((variety, packets)) { @recount(edit plan, variety, packets) }
  at = plan.homes.find_where(home => home.gardener == step.gardener)
    else return @join(edit plan, step.gardener, step.joins_on_paper)
  if step.starts_with_handover { @try_event(edit plan, at, :hand_over) }
  if plan.homes[at].card is some(number)
      and step.event is not :release | :hand_over | :undo_handover {
    @type_in(edit plan, at, number, step.card)
  } else {
    @try_event(edit plan, at, step.event)
  }
}

fn People.try_event(self, edit plan: Plan, at: Int, event: Event) {
  is_allowed = not plan.is_closed and plan.homes[at].allows(event)
  expect was_taken(@send(plan.id, plan.homes[at], event)) == is_allowed
  if is_allowed { plan.apply(at, event) }
}

test "two trials agree with a plain model, and one closes near the end" (steps: [Step; 60])
    with scenarios {
  set_time_limit(10m)
  play(() => {
    people = People { wanjiru: coordinator(), gardeners: Gardener.all.map(it => joined(it.name)) }
    var plans = [
      people.open_trial(["A", "B", "C", "D", "E"]),
      people.open_trial(["A", "B", "C", "D", "Y", "Z"]),
    ]

    for number, step in steps {
      edit plan = plans[Int(step.is_second_trial)]
      if number == 50 {
        answers = plan.homes.sum(home => home.orders.size)
        people.wanjiru.send(Server.trials.close(plan.id, Seen.of(plan.homes.size), answers))
        plan.is_closed = true
      }

      people.take_step(edit plan, step)
      people.compare(plan)
    }

    // The closed one is run again, with the same gardeners.
    closed = plans[Int(steps[50].is_second_trial)]
    if closed.piles.values().count(packets => packets > 0) < 3 { return }  // It couldn't open.
    var repeat = people.run_again(closed)
    for step in steps[..12] {
      people.take_step(edit repeat, step)
      people.compare(repeat)
    }

    for plan in plans { people.compare(plan) }
  })
}
