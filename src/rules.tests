// These tests break each rule on purpose. The mutations never do, so nothing else would notice if a
// rule were weakened or removed.

// Wanjiru and Otieno are coordinators, and everyone else but the admin is a gardener.
table role_of(user_id: Str) -> Role {
  "admin"               => :admin
  "wanjiru" or "otieno" => :coordinator
  else                  => :gardener
}

fn kale_trial(stage: Stage, title: ShortText = "Kale") -> Trial {
  day = time.date(Moment.epoch())
  details = Details {
    title,
    crop: "Kale",
    pickup: "Hall",
    instructions: "",
    join_by: day,
    reply_by: day,
  }

  Trial { coordinator_id: "wanjiru", details, stage }
}

fn sample_state(stage: Stage) -> State {
  var sample = State {}
  sample.trials.insert("kale", kale_trial(stage))
  for letter in ["A", "B", "C", "D"] { sample.packets.insert(("kale", letter), 2) }
  sample
}

// Returns the name of the first rule that this edit of the sample breaks, or "" if it's allowed.
fn broken_by(user_id: Str, stage: Stage = :running, make_edit: fn(edit State)) -> Text {
  before = sample_state(stage)
  var after = copy before
  var tx = saved_state.fake_tx(user_id, Moment.epoch(), role_of(user_id).rank())
  make_edit(edit after)
  saved_state.run_rules(before, after, edit tx)
  if tx.broken_rule is some(rule) { "{rule.text()}" } else { "" }
}

test "only a coordinator can set someone else's name" {
  expect broken_by(each("ann", "otieno"), db => db.names.put("ann", "Ann")) == ""
  expect broken_by("bo", db => db.names.put("ann", "Ann")) != ""
}

test "only its coordinator changes a trial, though an admin may close it" {
  rule = "only its coordinator changes a trial"
  renamed = kale_trial(:running, "Mine")
  expect broken_by("wanjiru", db => db.trials.put("kale", renamed)) == ""
  expect broken_by(each("ann", "otieno", "admin"), db => db.trials.put("kale", renamed)) == rule
  expect broken_by("admin", db => db.trials.put("kale", kale_trial(:closed))) == ""
  expect broken_by("admin", db => db.trials.put("kale", kale_trial(:closed, "Mine"))) == rule
  expect broken_by("otieno", db => db.trials.put("kale", kale_trial(:closed))) == rule

  taken_over = Trial { ..kale_trial(:running), coordinator_id: "otieno" }
  expect broken_by("otieno", db => db.trials.put("kale", taken_over)) == rule
  anns = Trial { ..kale_trial(:draft), coordinator_id: "ann" }
  expect broken_by("ann", db => db.trials.put("new", anns)) == rule
}

test "a trial only moves forward" {
  rule = "a trial only moves forward"
  expect broken_by("wanjiru", db => db.trials.put("new", kale_trial(:draft))) == ""
  expect broken_by("wanjiru", db => db.trials.put("new", kale_trial(:running))) == rule
  expect broken_by("wanjiru", db => db.trials.put("kale", kale_trial(:draft))) == rule
  expect broken_by("wanjiru", db => db.trials.remove("kale")) == rule
  changed = each(kale_trial(:running), kale_trial(:closed, "Mine"))
  expect broken_by("wanjiru", :closed, db => db.trials.put("kale", changed)) == rule
}

test "only its coordinator changes a trial's seed, until it closes" {
  rule = "only its coordinator changes a trial's seed, until it closes"
  (name, other) = (Private<ShortText>("kale", "Mfalme"), each("ann", "otieno", "admin"))
  expect broken_by("wanjiru", db => db.packets.put(("kale", "D"), 9)) == ""
  expect broken_by("wanjiru", :closed, db => db.packets.put(("kale", "D"), 9)) == rule
  expect broken_by(other, db => db.packets.put(("kale", "D"), 9)) == rule
  expect broken_by(other, db => db.variety_names.put(("kale", "D"), name)) == rule
}
