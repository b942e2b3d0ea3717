// These tests break each rule on purpose. The mutations never do, so nothing else would notice if a
// rule were weakened or removed.

fn sample_state() -> State {
  var sample = State {}
  sample.buildings.insert("alder", Building { name: "Alder House", address: "" })
  sample
}

// Returns the first rule that this edit of the sample breaks. Kit is the caretaker.
fn broken_by(user_id: Str, make_edit: fn(edit State)) -> Text? {
  role = if user_id == "kit" { Role.caretaker } else { Role.tenant }
  before = sample_state()
  var after = copy before, tx = saved_state.fake_tx(user_id, Moment.epoch(), role.rank())
  make_edit(edit after)
  saved_state.run_rules(before, after, edit tx)
  tx.broken_rule.map(rule => "{rule.text()}")
}

test "only the caretaker can set someone else's name" {
  expect broken_by(each("ann", "kit"), db => db.names.put("ann", "Ann")) is none
  expect broken_by("bo", db => db.names.put("ann", "Ann"))
    == "only the caretaker can set someone else's name"
}

test "only the caretaker runs the desk" {
  rule = "only the caretaker runs the desk"
  mill = Building { name: "Mill Yard", address: "" }
  expect broken_by("kit", db => db.buildings.put("mill", mill)) is none
  expect broken_by("ann", db => db.buildings.put(each("alder", "mill"), mill)) == rule
}
