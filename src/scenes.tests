// What the scenes share. Each starts on Monday 1 March 2027, just after noon in Nairobi.
import calls { Edit, ExportCall, Seen }
import time
import server/scenarios { TestClient }
import ./account { joined }
import ./cards { Entry, Ticks }
import ./forecast { Forecast }
import ./growing { Garden }
import ./households
import ./letters { Letter }
import ./paper { Enrolment }
import ./people { invited }
import ./seeds { Lot }
import ./trials { Details, Summary }

pub fn coordinator(name: Str = "wanjiru") -> TestClient { invited(name, :coordinator).0 }

pub fn day(text: Str) -> time.Date { time.Date.parse(text) else panic("that's a date") }

pub fn kale_details() -> Details {
  Details {
    title: "Long rains kale",
    crop: "Sukuma wiki",
    pickup: "Kibera hall",
    instructions: "One sack each.",
    join_by: day("2027-03-03"),
    reply_by: day("2027-03-05"),
  }
}

pub const kales: List<Text> = ["Mfalme", "Ahadi", "Tosha", "Siku", "Malkia", "Kanzira"]

// Starts a draft that has these lots, and returns its id.
pub fn draft_of(owner: TestClient, lots: [Lot], details: Details = kale_details()) -> Text {
  id = owner.send(Server.trials.start(details))
  for lot in lots { _ = owner.send(Server.seeds.add(id, lot)) }
  id
}

// This many packets of each variety. Once the `kales` run out, they're "Kale 7" and so on.
pub fn lots_of(piles: [Int]) -> List<Lot> {
  List.filled_by(piles.size, i => Lot { name: kales.get(i) else "Kale {i + 1}", packets: piles[i] })
}

pub fn draft_with(owner: TestClient, piles: [Int]) -> Text { draft_of(owner, lots_of(piles)) }

pub fn open_trial(owner: TestClient, piles: [Int]) -> Text {
  id = draft_with(owner, piles)
  owner.send(Server.trials.open(id))
  id
}

// The call that closes a trial as this person now sees it. A test gives `trials.close` its own
// counts only where they're the point.
pub fn closing(person: TestClient, trial_id: Str) -> ExportCall<()> {
  trial = person.send(Server.trials.one(trial_id))
  Server.trials.close(trial_id, Seen.of(trial.households), trial.answers)
}

pub fn close_trial(person: TestClient, trial_id: Str) { person.send(closing(person, trial_id)) }

// Returns a new gardener, who has joined the trial.
pub fn grower(name: Str, trial_id: Str) -> TestClient {
  gardener = joined(name)
  gardener.send(Server.growing.join(trial_id, "Kibera"))
  gardener
}

// The same, once the trial's owner has handed over their packets.
pub fn collector(name: Str, trial_id: Str, owner: TestClient) -> TestClient {
  gardener = grower(name, trial_id)
  hand_over(owner, trial_id, name)
  gardener
}

pub fn plot(name: Str = "Plot 7") -> Enrolment {
  Enrolment { name, area: "Mathare", phone: "0712 345678" }
}

// Enrols a paper household, and returns its card's number.
pub fn enrol(owner: TestClient, trial_id: Str, name: Str = "Plot 7") -> Int {
  owner.send(Server.paper.enrol(trial_id, plot(name)))
}

pub fn card_place(owner: TestClient, trial_id: Str, number: Int) -> Seen<households.Place> {
  Seen.of(owner.send(Server.paper.one(trial_id, number)).grower.place)
}

// The same as `enrol`, and then hands over its packets.
pub fn enrol_collector(owner: TestClient, trial_id: Str, name: Str = "Plot 7") -> Int {
  number = enrol(owner, trial_id, name)
  owner.send(Server.households.hand_over(trial_id, card_place(owner, trial_id, number)))
  number
}

pub fn blank_entry() -> Entry {
  unticked = Ticks { best: none, worst: none }
  Entry { yield: unticked, taste: unticked, has_failed: false, note: "" }
}

// Opens a card, and saves this in place of what it had.
pub fn type_in(owner: TestClient, trial_id: Str, number: Int, entry: Entry) {
  shown = owner.send(Server.cards.to_type_in(trial_id, number)).entry
  expect owner.send(Server.cards.save(trial_id, number, Edit.of(shown, entry))) == entry
}

// Types in a card that has its first letter best for yield, and its last worst.
pub fn answer_on_paper(owner: TestClient, trial_id: Str, number: Int) {
  own = card_place(owner, trial_id, number).value.letters
  type_in(owner, trial_id, number, Entry {
    ..blank_entry(),
    yield: Ticks { best: own[0], worst: own[2] },
  })
}

pub fn hand_over(owner: TestClient, trial_id: Str, name: Str) {
  owner.send(Server.households.hand_over(trial_id, place_of(owner, trial_id, name)))
}

pub fn place_of(owner: TestClient, trial_id: Str, name: Str) -> Seen<households.Place> {
  listed = owner.send(Server.households.list(trial_id))
  Seen.of(listed.first_where(it => it.name == name)?.place else panic("they haven't joined"))
}

pub fn garden_of(gardener: TestClient, trial_id: Str) -> Garden {
  gardener.send(Server.growing.mine(trial_id)) else panic("they haven't joined")
}

pub fn letters_of(gardener: TestClient, trial_id: Str) -> (Letter, Letter, Letter) {
  varieties = garden_of(gardener, trial_id).varieties
  (varieties[0].letter, varieties[1].letter, varieties[2].letter)
}

pub fn letter_of(owner: TestClient, trial_id: Str, variety: Str) -> Letter {
  owner.send(Server.seeds.list(trial_id)).first_where(it => it.lot.name == variety)?.letter
    else panic("it's listed")
}

// What its owner's screen shows of a trial, which deleting it depends on.
pub fn as_shown(owner: TestClient, trial_id: Str) -> (Summary, Forecast) {
  (owner.send(Server.trials.one(trial_id)), owner.send(Server.forecast.of_trial(trial_id)))
}

pub fn unanswered() -> Seen<List<Letter>> { Seen.of(List<Letter>()) }

// A trial in which Ann and card 1 have both collected its only three varieties, and not answered.
// Mfalme's letter is `a`, Ahadi's is `b` and Tosha's is `c`.
pub data SmallTrial {
  id: Text,
  wanjiru: TestClient,
  ann: TestClient,
  a: Letter,
  b: Letter,
  c: Letter,
}

pub fn SmallTrial.new() -> SmallTrial {
  wanjiru = coordinator()
  id = open_trial(wanjiru, [9, 9, 9])
  ann = collector("ann", id, wanjiru)
  expect enrol_collector(wanjiru, id) == 1
  SmallTrial {
    a: letter_of(wanjiru, id, "Mfalme"),
    b: letter_of(wanjiru, id, "Ahadi"),
    c: letter_of(wanjiru, id, "Tosha"),
    id,
    wanjiru,
    ann,
  }
}

pub fn SmallTrial.saved_card(self) -> Entry { @wanjiru.send(Server.cards.to_type_in(@id, 1)).entry }
