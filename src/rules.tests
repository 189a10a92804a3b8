// These tests break each rule on purpose. The mutations never do, so nothing else would notice if a
// rule were weakened or removed.

// Wanjiru and Otieno are coordinators, and everyone else but the admin is a gardener.
table role_of(user_id: Str) -> Role {
  "admin"               => :admin
  "wanjiru" or "otieno" => :coordinator
  else                  => :gardener
}

fn kale_trial(stage: Stage, title: ShortText = "Kale") -> Trial {
  day = time.date(Moment.epoch())
  details = Details {
    title,
    crop: "Kale",
    pickup: "Hall",
    instructions: "",
    join_by: day,
    reply_by: day,
  }

  Trial { coordinator_id: "wanjiru", details, stage }
}

// A household that has B, C and one other letter.
fn household(other: Letter, status: Status = :reserved) -> Household {
  Household { trio: Trio { first: other, second: "B", third: "C" }, area: "Kibera", status }
}

fn answer_by(household_id: Str, best: Letter) -> Private<Ranking> {
  Private(household_id, Ranking { best, middle: "C", worst: "B" })
}

// Ann and Bo have both packets of A. Ann has judged her yield, and Bo hasn't collected. Di is
// growing hers, and Ed's crop has failed. On paper, card 1 has been released, and card 2 is
// growing.
fn sample_state(stage: Stage) -> State {
  var sample = State {}
  sample.trials.insert("kale", kale_trial(stage))
  sample.packets.insert(("kale", "A"), 2)
  for letter in ["B", "C", "D"] { sample.packets.insert(("kale", letter), 6) }
  for letter in ["A", "B", "C", "D"] {
    sample.variety_names.insert(("kale", letter), Private("kale", "Kale {letter}"))
  }

  sample.households.insert(("kale", "ann"), household("A", :growing))
  sample.households.insert(("kale", "bo"), household("A"))
  sample.households.insert(("kale", "di"), household("D", :growing))
  sample.households.insert(("kale", "ed"), household("D", :failed))
  sample.cards.insert(("kale", 1), "plot 1")
  enrol(edit sample, "plot 2", 2)
  mark(edit sample, "plot 2", :growing)
  sample.answers.insert(("kale", "ann", "yield"), answer_by("ann", "A"))
  sample.notes.insert(("kale", "bo"), Private("bo", "I'll be late."))
  sample
}

fn contact(name: UserName = "Plot", owner: Str = "kale") -> Private<Contact> {
  Private(owner, Contact { name, phone: "" })
}

fn enrol(edit db: State, household_id: Str, number: Int) {
  db.cards.put(("kale", number), household_id)
  db.households.put(("kale", household_id), Household { ..household("D"), card: number })
  db.contacts.put(("kale", household_id), contact())
}

fn drop_bo(edit db: State) {
  db.households.remove(("kale", "bo"))
  db.notes.remove(("kale", "bo"))
}

// Returns the name of the first rule that this edit of the sample breaks, or "" if it's allowed.
fn broken_by(
  user_id: Str,
  stage: Stage = :running,
  late_by: Duration = 0s,
  make_edit: fn(edit State),
) -> Text {
  before = sample_state(stage)
  var after = copy before
  var tx = saved_state.fake_tx(user_id, Moment.epoch() + late_by, role_of(user_id).rank())
  make_edit(edit after)
  first_broken(before, after, edit tx)
}

// The same for a sign-up of Cy's, which depends on the account of the trial's coordinator.
fn broken_by_sign_up(row: Household, role: Role = :coordinator, is_disabled: Bool = false) -> Text {
  var tx = saved_state.fake_tx("cy", Moment.epoch())
  id = members.add_account(edit tx, "wanjiru", members.no_password(), database).id
  members.set_role(edit tx, id, role.rank(), members.allowed_by_app(), database)
  if is_disabled {
    members.disable(edit tx, id, members.allowed_by_app(), database)
  }

  var before = sample_state(:running)
  before.trials.put("kale", Trial { ..kale_trial(:running), coordinator_id: id })
  var after = copy before
  after.households.put(("kale", "cy"), row)
  first_broken(before, after, edit tx)
}

// The same for an edit by the trial's coordinator, who here has an account.
fn broken_by_enrolment(late_by: Duration = 0s, make_edit: fn(edit State)) -> Text {
  var setting_up = saved_state.fake_tx("admin", Moment.epoch())
  id = members.add_account(edit setting_up, "wanjiru", members.no_password(), database).id
  var tx = saved_state.fake_tx(id, Moment.epoch() + late_by, Role.coordinator.rank())
  expect members.add_account(edit tx, "wanjiru", members.no_password(), database).id == id
  members.set_role(edit tx, id, Role.coordinator.rank(), members.allowed_by_app(), database)

  var before = sample_state(:running)
  before.trials.put("kale", Trial { ..kale_trial(:running), coordinator_id: id })
  var after = copy before
  make_edit(edit after)
  first_broken(before, after, edit tx)
}

fn first_broken(before: State, after: State, edit tx: saved_state.Tx) -> Text {
  saved_state.run_rules(before, after, edit tx)
  if tx.broken_rule is some(rule) { "{rule.text()}" } else { "" }
}

test "only a coordinator can set someone else's name" {
  expect broken_by(each("ann", "otieno"), db => db.names.put("ann", "Ann")) == ""
  expect broken_by("bo", db => db.names.put("ann", "Ann")) != ""
}

test "only its coordinator changes a trial, though an admin may close it" {
  rule = "only its coordinator changes a trial"
  renamed = kale_trial(:running, "Mine")
  expect broken_by("wanjiru", db => db.trials.put("kale", renamed)) == ""
  expect broken_by(each("ann", "otieno", "admin"), db => db.trials.put("kale", renamed)) == rule
  expect broken_by("admin", db => db.trials.put("kale", kale_trial(:closed))) == ""
  expect broken_by("admin", db => db.trials.put("kale", kale_trial(:closed, "Mine"))) == rule
  expect broken_by("otieno", db => db.trials.put("kale", kale_trial(:closed))) == rule

  taken_over = Trial { ..kale_trial(:running), coordinator_id: "otieno" }
  expect broken_by("otieno", db => db.trials.put("kale", taken_over)) == rule
  expect broken_by(each("wanjiru", "admin"), db => db.trials.put("kale", taken_over)) == rule
  anns = Trial { ..kale_trial(:draft), coordinator_id: "ann" }
  expect broken_by("ann", db => db.trials.put("new", anns)) == rule
}

test "a trial only moves forward" {
  rule = "a trial only moves forward"
  expect broken_by("wanjiru", db => db.trials.put("new", kale_trial(:draft))) == ""
  expect broken_by("wanjiru", db => db.trials.put("new", kale_trial(:running))) == rule
  expect broken_by("wanjiru", db => db.trials.put("kale", kale_trial(:draft))) == rule
  expect broken_by("wanjiru", db => db.trials.remove("kale")) == rule
  changed = each(kale_trial(:running), kale_trial(:closed, "Mine"))
  expect broken_by("wanjiru", :closed, db => db.trials.put("kale", changed)) == rule
}

test "only its coordinator changes a trial's seed, until it closes" {
  rule = "only its coordinator changes a trial's seed, until it closes"
  (name, other) = (Private<ShortText>("kale", "Mfalme"), each("ann", "otieno", "admin"))
  expect broken_by("wanjiru", db => db.packets.put(("kale", "D"), 9)) == ""
  expect broken_by("wanjiru", :closed, db => db.packets.put(("kale", "D"), 9)) == rule
  expect broken_by(other, db => db.packets.put(("kale", "D"), 9)) == rule
  expect broken_by(other, db => db.variety_names.put(("kale", "D"), name)) == rule
}

fn list_mfalme(edit db: State, trial_id: Str) {
  db.packets.put((trial_id, "A"), 9)
  db.variety_names.put((trial_id, "A"), Private(trial_id, "Mfalme"))
}

test "a new draft can come with seed, which opens no other trial's seed to a change" {
  rule = "only its coordinator changes a trial's seed, until it closes"
  for (seeded, broken) in [("new", ""), ("kale", rule), ("no such trial", rule)] {
    expect broken_by("wanjiru", :closed, db => {
      db.trials.put("new", kale_trial(:draft))
      list_mfalme(edit db, seeded)
    }) == broken
  }
}

test "gardeners sign themselves up, in time" {
  rule = "gardeners sign themselves up, in time"
  expect broken_by_sign_up(household("D")) == ""
  expect broken_by("cy", late_by: 24h, db => db.households.put(("kale", "cy"), household("D")))
    == rule
  expect broken_by(
    "wanjiru",
    db => db.households.put(("kale", each("cy", "wanjiru")), household("D")),
  ) == rule
}

test "nobody gets a place while the trial's coordinator is away" {
  rule = "nobody gets a place while the trial's coordinator is away"
  role = each(Role.coordinator, Role.admin)
  expect broken_by_sign_up(household("D"), role) == ""
  expect broken_by_sign_up(household("D"), role, is_disabled: true) == rule
  expect broken_by_sign_up(household("D"), :gardener) == rule

  // Here Wanjiru has no account at all.
  expect broken_by("cy", db => db.households.put(("kale", "cy"), household("D"))) == rule
}

test "only its gardener or coordinator changes a household, while the trial runs" {
  rule = "only its gardener or coordinator changes a household, while the trial runs"
  expect broken_by(each("bo", "wanjiru"), db => drop_bo(edit db)) == ""
  expect broken_by(each("ann", "otieno", "admin"), db => drop_bo(edit db)) == rule
  expect broken_by("bo", :closed, db => drop_bo(edit db)) == rule
}

test "packets aren't swapped, or returned once collected" {
  rule = "packets aren't swapped, or returned once collected"
  expect broken_by("bo", db => db.households.put(("kale", "bo"), household("D"))) == rule
  expect broken_by("ann", db => db.households.remove(("kale", "ann"))) == rule
}

fn mark(edit db: State, household_id: Str, status: Status) {
  expect db.households.update(("kale", household_id), saved => { saved.status = status })
}

test "only its coordinator marks packets as collected" {
  rule = "only its coordinator marks packets as collected"
  status = each(Status.growing, Status.failed)
  expect broken_by("wanjiru", db => mark(edit db, "bo", :growing)) == ""
  expect broken_by("bo", db => mark(edit db, "bo", status)) == rule
  expect broken_by("cy", db => db.households.put(("kale", "cy"), household("D", status))) == rule
  expect broken_by(each("ann", "otieno", "admin"), db => mark(edit db, "bo", :growing)) != ""
}

test "only its coordinator undoes a handover, until the household reports" {
  rule = "only its coordinator undoes a handover, until the household reports"
  expect broken_by("wanjiru", db => mark(edit db, "di", :reserved)) == ""
  gardener = each("ann", "di", "ed")
  expect broken_by(gardener, db => mark(edit db, gardener, :reserved)) == rule
  expect broken_by("wanjiru", db => mark(edit db, each("ann", "ed"), :reserved)) == rule
}

test "only its household says whether a collected crop failed" {
  rule = "only its household says whether a collected crop failed"
  expect broken_by("di", db => mark(edit db, "di", :failed)) == ""
  expect broken_by("ed", db => mark(edit db, "ed", :growing)) == ""
  expect broken_by("wanjiru", db => mark(edit db, "di", :failed)) == rule
  expect broken_by("wanjiru", db => mark(edit db, "ed", :growing)) == rule
  expect broken_by("wanjiru", db => mark(edit db, "bo", :failed)) == rule
}

test "no more packets are given out than exist" {
  rule = "no more packets are given out than exist"
  (first, second, third) = each(("A", "B", "C"), ("B", "A", "C"), ("B", "C", "A"))
  greedy = Household { ..household("A"), trio: Trio { first, second, third } }
  expect broken_by_sign_up(greedy) == rule
  expect broken_by("wanjiru", db => db.packets.put(("kale", "B"), 5)) == ""
  expect broken_by("wanjiru", db => db.packets.put(("kale", "B"), 4)) == rule
  expect broken_by("wanjiru", db => db.packets.put(("kale", first), 1)) == rule
  expect broken_by("wanjiru", db => db.packets.remove(("kale", third))) == rule
}

test "only its gardener changes a reply, while the trial runs" {
  rule = "only its gardener changes a reply, while the trial runs"
  taste: (Text, Text, Text) = ("kale", "ann", "taste")
  anns = answer_by("ann", "A")
  expect broken_by("ann", db => db.answers.put(taste, anns)) == ""
  expect broken_by("ann", :closed, db => db.answers.put(taste, anns)) == rule

  other = each("bo", "wanjiru", "admin")
  expect broken_by(other, db => db.answers.put(taste, anns)) == rule
  expect broken_by(other, db => db.answers.remove(("kale", "ann", "yield"))) == rule
  expect broken_by(other, db => db.notes.put(("kale", "ann"), Private("ann", "Hi"))) == rule
  expect broken_by("wanjiru", db => db.notes.remove(("kale", "bo"))) == rule
  expect broken_by("bo", :closed, db => db.notes.remove(("kale", "bo"))) == rule
}

test "a name or a place that's newly saved can be seen" {
  (rule, text) = ("a name or a place that's newly saved can be seen", "\u{ad}")
  name = Private<ShortText>("kale", "\u{ad}")
  expect broken_by("ann", db => db.names.put("ann", text)) == rule
  expect broken_by("wanjiru", db => db.variety_names.put(("kale", "D"), name)) == rule
  expect broken_by_sign_up(Household { ..household("D"), area: text }) == rule

  trial = kale_trial(:running)
  details = each(
    Details { ..trial.details, title: text },
    Details { ..trial.details, crop: text },
    Details { ..trial.details, pickup: text },
  )
  expect broken_by("wanjiru", db => db.trials.put("kale", Trial { ..trial, details })) == rule
}

test "an answer ranks the three that its household grew" {
  rule = "an answer ranks the three that its household grew"
  expect broken_by("ann", db => db.answers.put(("kale", "ann", "taste"), answer_by("ann", "D")))
    == rule
  name = each("bo", "cy")
  expect broken_by(name, db => db.answers.put(("kale", name, "taste"), answer_by(name, "A")))
    == rule
  expect broken_by("ann", db => mark(edit db, "ann", :failed)) == rule
}

test "an answer is for yield or for taste" {
  rule = "an answer is for yield or for taste"
  key: (Text, Text, Text) = ("kale", "ann", each("colour", "Yield", ""))
  expect broken_by("ann", db => db.answers.put(key, answer_by("ann", "A"))) == rule
}

test "a variety has both a name and a count" {
  rule = "a variety has both a name and a count"
  (name, misfiled) = (Private<ShortText>("kale", "Siku"), Private<ShortText>("managu", "Siku"))
  expect broken_by("wanjiru", db => db.packets.put(("kale", "E"), 1)) == rule
  expect broken_by("wanjiru", db => db.variety_names.put(("kale", "E"), name)) == rule
  expect broken_by("wanjiru", db => db.variety_names.remove(("kale", "D"))) == rule
  expect broken_by("wanjiru", db => db.variety_names.put(("kale", "D"), misfiled)) == rule
  expect broken_by("wanjiru", db => {
    db.packets.put(("kale", "E"), 1)
    db.variety_names.put(("kale", "E"), name)
  }) == ""
}

test "a note belongs to a household" {
  rule = "a note belongs to a household"
  expect broken_by("ann", db => db.notes.put(("kale", "ann"), Private("ann", "Hi"))) == ""
  expect broken_by("ann", db => db.notes.put(("kale", "ann"), Private("bo", "Hi"))) == rule
  expect broken_by("cy", db => db.notes.put(("kale", "cy"), Private("cy", "Hi"))) == rule
  expect broken_by("bo", db => db.households.remove(("kale", "bo"))) == rule
}

// ## Paper households

test "only its coordinator enrols a paper household, in time" {
  rule = "only its coordinator enrols a paper household, in time"
  expect broken_by_enrolment(db => enrol(edit db, "plot 3", 3)) == ""
  expect broken_by_enrolment(late_by: 24h, db => enrol(edit db, "plot 3", 3)) == rule
  other = each("cy", "otieno", "admin")
  expect broken_by(other, db => enrol(edit db, each("plot 3", other), 3)) == rule
  expect broken_by("wanjiru", each(:draft, :closed), db => enrol(edit db, "plot 3", 3)) != ""
}

test "cards are numbered in turn, and each only ever means one household" {
  rule = "cards are numbered in turn, and each only ever means one household"
  expect broken_by_enrolment(db => enrol(edit db, "plot 3", each(0, 1, 2, 4))) == rule
  expect broken_by("wanjiru", db => db.cards.remove(("kale", each(1, 2)))) == rule
  expect broken_by("wanjiru", db => db.cards.put(("kale", 3), each("di", "plot 2", "cy"))) == rule

  // A released card doesn't come back, even with its own id, and no two households share one.
  expect broken_by_enrolment(db => enrol(edit db, "plot 1", 1)) == rule
  twin = Household { ..household("D"), card: 2 }
  expect broken_by_enrolment(db => db.households.put(("kale", "plot 3"), twin)) == rule

  // Nobody with an account is moved onto paper, where the coordinator could reply for them.
  expect broken_by("wanjiru", db => {
    enrol(edit db, "di", 3)
    mark(edit db, "di", :growing)
  }) == rule

  expect broken_by("wanjiru", db => db.households.put(("kale", "plot 2"), household("D", :growing)))
    == rule
}

test "a paper household has a name, which only its coordinator changes" {
  rule = "a paper household has a name, which only its coordinator changes"
  plot: (Text, Text) = ("kale", "plot 2")
  expect broken_by("wanjiru", db => db.contacts.put(plot, contact("Plot 9"))) == ""
  expect broken_by("wanjiru", :closed, db => db.contacts.put(plot, contact("Plot 9"))) == rule
  other = each("ann", "otieno", "admin")
  expect broken_by(other, db => db.contacts.put(plot, contact("Plot 9"))) == rule
  expect broken_by("wanjiru", db => db.contacts.put(plot, contact(owner: "managu"))) == rule
  expect broken_by("wanjiru", db => db.contacts.put(("kale", "di"), contact())) == rule
  expect broken_by("wanjiru", db => db.contacts.remove(plot)) == rule
  expect broken_by_enrolment(db => {
    enrol(edit db, "plot 3", 3)
    db.contacts.remove(("kale", "plot 3"))
  }) == rule

  expect broken_by("wanjiru", db => db.contacts.put(plot, contact("\u{ad}")))
    == "a name or a place that's newly saved can be seen"
}

test "only its coordinator replies for a paper household, even if an account had its id" {
  rule = "only its gardener changes a reply, while the trial runs"
  taste: (Text, Text, Text) = ("kale", "plot 2", "taste")
  (answer, note) = (answer_by("plot 2", "D"), Private<LongText>("plot 2", "Hi"))
  expect broken_by("wanjiru", db => db.answers.put(taste, answer)) == ""
  expect broken_by("wanjiru", db => db.notes.put(("kale", "plot 2"), note)) == ""
  expect broken_by("wanjiru", db => mark(edit db, "plot 2", :failed)) == ""
  expect broken_by("wanjiru", :closed, db => db.answers.put(taste, answer)) == rule

  other = each("ann", "otieno", "admin", "plot 2")
  expect broken_by(other, db => db.answers.put(taste, answer)) == rule
  expect broken_by(other, db => db.notes.put(("kale", "plot 2"), note)) == rule
  expect broken_by(other, db => mark(edit db, "plot 2", :failed))
    == "only its gardener or coordinator changes a household, while the trial runs"
}
