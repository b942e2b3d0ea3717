// These tests break each rule on purpose. The mutations never do, so nothing else would notice if a
// rule were weakened or removed.
import ./calendar { morning }

fn sample_state() -> State {
  var sample = State {}
  sample.buildings.insert("alder", Building { name: "Alder House", address: "" })
  sample.homes.insert("ann", leaky_tap().home())
  sample.repairs.insert("tap", leaky_tap())
  sample
}

fn leaky_tap() -> Repair {
  Repair {
    tenant_id: "ann",
    building_id: "alder",
    apartment: "1",
    title: "Tap",
    details: "",
    reported: Moment.epoch(),
    may_use_key: false,
  }
}

// Returns the first rule that this edit of the sample breaks. Kit is the caretaker.
fn broken_by(user_id: Str, make_edit: fn(edit State)) -> Text? {
  role = if user_id == "kit" { Role.caretaker } else { Role.tenant }
  before = sample_state()
  var after = copy before, tx = saved_state.fake_tx(user_id, Moment.epoch(), role.rank())
  make_edit(edit after)
  saved_state.run_rules(before, after, edit tx)
  tx.broken_rule.map(rule => "{rule.text()}")
}

test "only the caretaker can set someone else's name" {
  expect broken_by(each("ann", "kit"), db => db.names.put("ann", "Ann")) is none
  expect broken_by("bo", db => db.names.put("ann", "Ann"))
    == "only the caretaker can set someone else's name"
}

test "only the caretaker runs the desk" {
  rule = "only the caretaker runs the desk"
  mill = Building { name: "Mill Yard", address: "" }
  expect broken_by("kit", db => db.buildings.put("mill", mill)) is none
  expect broken_by("ann", db => db.buildings.put(each("alder", "mill"), mill)) == rule
  expect broken_by("ann", db => db.notes.put("tap", Private("ann", Paragraph("Urgent")))) == rule
  expect broken_by("ann", db => db.repairs.put("tap", Repair { ..leaky_tap(), minutes: 5 })) == rule
  expect broken_by("ann", db => db.usual_hours.put((1, "morning"), 0)) == rule
  expect broken_by("ann", db => { db.time_zone = "Asia/Tokyo" }) == rule
}

test "only the caretaker settles where someone lives" {
  rule = "only the caretaker settles where someone lives"
  asked = Home { building_id: "alder", apartment: "2" }
  expect broken_by("bo", db => db.homes.put("bo", asked)) is none
  expect broken_by("bo", db => db.homes.put("bo", Home { ..asked, is_confirmed: true })) == rule
  expect broken_by(each("ann", "bo"), db => db.homes.put("ann", asked)) == rule
}

test "a repair belongs to the tenant who lives there" {
  expect broken_by("bo", db => db.repairs.remove("tap"))
    == "a tenant can't change a neighbor's repair"

  rule = "a repair is only reported by someone who lives there"
  expect broken_by("ann", db => db.repairs.put("new", leaky_tap())) is none
  expect broken_by(each("bo", "kit"), db => db.repairs.put("new", leaky_tap())) == rule
  expect broken_by("ann", db => db.repairs.put("tap", Repair { ..leaky_tap(), apartment: "2" }))
    == rule
}

test "only the tenant can say that they're home" {
  times = Private("ann", List.filled(1, morning(3)))
  expect broken_by("ann", db => db.home_times.put("ann", times)) is none
  expect broken_by(each("bo", "kit"), db => db.home_times.put("ann", times))
    == "only the tenant can say that they're home"
}

test "only the tenant can allow the use of their key" {
  with_key = Repair { ..leaky_tap(), may_use_key: true }
  expect broken_by("ann", db => db.repairs.put("tap", with_key)) is none
  expect broken_by("kit", db => db.repairs.put("tap", with_key))
    == "only the tenant can allow the use of their key"
}
