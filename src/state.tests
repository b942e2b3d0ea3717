// These tests break each rule on purpose. The mutations never do, so nothing else would notice if a
// rule were weakened or removed.
import ./helpers { morning }
import ./progress

// Ann has three repairs of 150 minutes each. She is home on Tuesday morning, when one is booked.
fn sample_state() -> State {
  var sample = State {}
  sample.buildings.insert("alder", Building { name: "Alder House", address: "" })
  sample.homes.insert("ann", leaky_tap().home())
  sample.repairs.insert("tap", leaky_tap())
  sample.home_times.put("ann", Private("ann", List.filled(1, morning(2))))
  sample.repairs.insert("door", Repair { ..leaky_tap(), may_use_key: true })
  sample.repairs.insert("bulb", leaky_tap())
  force_booking(edit sample, "bulb", morning(2))
  sample
}

// Books a job without any of the checks that confirming a visit makes.
fn force_booking(edit db: State, id: Str, half_day: HalfDay) {
  progress.book(edit db, id, db.repairs.get(id) else panic("it's in the sample"), half_day, 150)
}

fn leaky_tap() -> Repair {
  Repair {
    tenant_id: "ann",
    building_id: "alder",
    apartment: "1",
    title: "Tap",
    details: "",
    reported: Moment.epoch(),
    may_use_key: false,
    minutes: 150,
  }
}

fn monday_at_nine() -> Moment { morning(1).date.start_of_day() + 9h }

fn new_report() -> Repair {
  Repair { ..leaky_tap(), minutes: none, reported: monday_at_nine() }
}

// The same report, made by the caretaker.
fn taken_down() -> Repair { Repair { ..new_report(), is_reported_by_caretaker: true } }

// Returns the first rule that this edit of the sample breaks. Kit is the caretaker.
fn broken_by(user_id: Str, make_edit: fn(edit State)) -> Text? {
  broken_in(sample_state(), user_id, make_edit)
}

fn broken_in(before: State, user_id: Str, make_edit: fn(edit State)) -> Text? {
  broken_at(monday_at_nine(), before, user_id, make_edit)
}

// The same, at noon on Tuesday.
fn broken_after_visit(user_id: Str, make_edit: fn(edit State)) -> Text? {
  broken_at(morning(2).date.start_of_day() + 12h, sample_state(), user_id, make_edit)
}

fn broken_at(now: Moment, before: State, user_id: Str, make_edit: fn(edit State)) -> Text? {
  role = if user_id == "kit" { Role.caretaker } else { Role.tenant }
  var after = copy before
  var tx = saved_state.fake_tx(user_id, now, role.rank())
  make_edit(edit after)
  saved_state.run_rules(before, after, edit tx)
  tx.broken_rule.map(rule => "{rule.text()}")
}

test "only the caretaker can set someone else's name" {
  expect broken_by(each("ann", "kit"), db => db.names.put("ann", "Ann")) is none
  expect broken_by("bo", db => db.names.put("ann", "Ann"))
    == "only the caretaker can set someone else's name"
}

test "only the caretaker runs the desk" {
  rule = "only the caretaker runs the desk"
  mill = Building { name: "Mill Yard", address: "" }
  expect broken_by("kit", db => db.buildings.put("mill", mill)) is none
  expect broken_by("ann", db => db.buildings.put(each("alder", "mill"), mill)) == rule
  expect broken_by("ann", db => db.notes.put("tap", Private("ann", Paragraph("Urgent")))) == rule
  expect broken_by("ann", db => db.repairs.put("tap", Repair { ..leaky_tap(), minutes: 5 })) == rule
  fixed = Repair { ..leaky_tap(), status: :done(morning(1).date) }
  expect broken_by("ann", db => db.repairs.put("tap", fixed)) == rule
  expect broken_by("ann", db => db.usual_hours.put((1, "morning"), 0)) == rule
  expect broken_by("ann", db => { db.time_zone = "Asia/Tokyo" }) == rule
}

test "only the caretaker settles where someone lives" {
  rule = "only the caretaker settles where someone lives"
  asked = Home { building_id: "alder", apartment: "2" }
  expect broken_by("bo", db => db.homes.put("bo", asked)) is none
  expect broken_by("bo", db => db.homes.put("bo", Home { ..asked, is_confirmed: true })) == rule
  expect broken_by(each("ann", "bo"), db => db.homes.put("ann", asked)) == rule
}

test "a repair belongs to the tenant who lives there" {
  expect broken_by("bo", db => db.repairs.remove("tap")) == "only the caretaker runs the desk"
  expect broken_by("bo", db => db.repairs.put("tap", Repair { ..leaky_tap(), status: :canceled }))
    == "a tenant can't change a neighbor's repair"

  rule = "a repair is only reported for someone who lives there"
  expect broken_by("ann", db => db.repairs.put("new", new_report())) is none
  expect broken_by("ann", db => db.repairs.put("tap", Repair { ..leaky_tap(), apartment: "2" }))
    == rule
  astray =
    each(Repair { ..taken_down(), apartment: "2" }, Repair { ..taken_down(), tenant_id: "bo" })
  expect broken_by("kit", db => db.repairs.put("new", astray)) == rule
}

test "only the caretaker reports for someone else, and the repair says so" {
  rule = "only the caretaker reports for someone else, and the repair says so"
  expect broken_by("kit", db => db.repairs.put("new", taken_down())) is none
  expect broken_by(each("bo", "kit"), db => db.repairs.put("new", new_report())) == rule
  expect broken_by(each("ann", "bo"), db => db.repairs.put("new", taken_down())) == rule
}

test "a repair goes on saying who reported it" {
  was_by_caretaker = each(false, true)
  var before = sample_state()
  before.repairs.put("tap", Repair { ..leaky_tap(), is_reported_by_caretaker: was_by_caretaker })
  changed = Repair { ..leaky_tap(), is_reported_by_caretaker: not was_by_caretaker }
  expect broken_in(before, each("ann", "kit"), db => db.repairs.put("tap", changed))
    == "a report never changes"
}

test "nobody changes a repair's title or details" {
  reworded =
    each(Repair { ..leaky_tap(), title: "Washer" }, Repair { ..leaky_tap(), details: "Bo is away" })
  expect broken_by(each("ann", "kit"), db => db.repairs.put("tap", reworded))
    == "a report never changes"
}

test "a repair stays with the tenant and the home that it was reported for" {
  var before = sample_state()
  before.homes.put("kit", leaky_tap().home())
  taken_over = Repair { ..leaky_tap(), tenant_id: "kit" }
  expect broken_in(before, "kit", db => db.repairs.put("tap", taken_over))
    == "a report never changes"

  moved = Repair { ..leaky_tap(), apartment: "2" }
  before.homes.put("ann", moved.home())
  expect broken_in(before, "ann", db => db.repairs.put("tap", moved)) == "a report never changes"
}

test "a tenant adds up to 60 repairs in 30 days" {
  rule = "a tenant adds up to 60 repairs in 30 days"
  canceled = Repair { ..new_report(), status: :canceled }
  var busy = sample_state()
  for i in 0..59 { busy.repairs.put("{i}", canceled) }
  expect broken_in(busy, "ann", db => db.repairs.put("new", new_report())) is none
  expect broken_in(busy, "ann", db => {
    for id in ["a", "b"] { db.repairs.put(id, new_report()) }
  }) == "repairs are added one at a time"

  backdated = Repair { ..new_report(), reported: Moment.epoch() }
  expect broken_in(busy, "ann", db => db.repairs.put("new", backdated)) == rule

  busy.repairs.put("59", canceled)
  expect broken_in(busy, "ann", db => db.repairs.put("new", new_report())) == rule
  expect broken_in(busy, "kit", db => db.repairs.put("new", taken_down())) == rule
}

const visits_rule = "a tenant can only take their own planned job off a visit"

fn set_stop(edit db: State, id: Str, stop: Stop) {
  _ = db.visits.update(morning(2), visit => { visit.stops[id] = stop })
}

test "a tenant can take their own planned job off a visit, but can't mark it" {
  expect broken_by("ann", db => progress.end_booking(edit db, "bulb", each(:withdrawn, :canceled)))
    is none
  marked = each(rows.Outcome.done, :unfinished, :no_answer, :taken_off)
  expect broken_by("kit", db => progress.end_booking(edit db, "bulb", marked)) is none
  expect broken_by("ann", db => progress.end_booking(edit db, "bulb", marked)) == visits_rule
}

test "a tenant can't change a neighbor's stop, a stop's length or one that's marked" {
  withdrawn = Stop { minutes: 150, outcome: :withdrawn }
  expect broken_by("bo", db => set_stop(edit db, "bulb", withdrawn)) == visits_rule
  expect broken_by("ann", db => set_stop(edit db, "bulb", Stop { ..withdrawn, minutes: 5 }))
    == visits_rule

  var marked = sample_state()
  progress.end_booking(edit marked, "bulb", :no_answer)
  expect broken_in(marked, each("ann", "bo"), db => set_stop(edit db, "bulb", withdrawn))
    == visits_rule
}

test "a tenant can't add or remove a visit or a stop, or move a visit" {
  empty = Visit { building_id: "alder" }
  expect broken_by("ann", db => db.visits.put(morning(each(2, 3)), empty)) == visits_rule
  expect broken_by("ann", db => db.visits.remove(morning(2))) == visits_rule
  expect broken_by("ann", db => set_stop(edit db, "tap", Stop { minutes: 5, outcome: :done }))
    == visits_rule
  expect broken_by("ann", db => _ = db.visits.update(morning(2), it => { it.building_id = "mill" }))
    == visits_rule
}

test "only the tenant can say that they're home" {
  times = Private<List<HalfDay>>("ann", [morning(2), morning(3)])
  expect broken_by("ann", db => db.home_times.put("ann", times)) is none
  expect broken_by(each("bo", "kit"), db => db.home_times.put("ann", times))
    == "only the tenant can say that they're home"
}

test "only a confirmed home has times, or gets a repair reopened" {
  rule = "only a confirmed home has times, or gets a repair reopened"
  times = Private<List<HalfDay>>("bo", [morning(2)])
  expect broken_by("bo", db => db.home_times.put("bo", times)) == rule

  var closed = sample_state()
  progress.cancel(edit closed, "tap")
  expect broken_in(closed, "kit", db => db.repairs.put("tap", leaky_tap())) is none
  home = leaky_tap().home()
  closed.homes.put(
    "ann",
    each(Home { ..home, apartment: "2" }, Home { ..home, is_confirmed: false }),
  )
  expect broken_in(closed, "kit", db => db.repairs.put("tap", leaky_tap())) == rule
}

test "only the tenant can allow the use of their key" {
  with_key = Repair { ..leaky_tap(), may_use_key: true }
  expect broken_by("ann", db => db.repairs.put("tap", with_key)) is none
  expect broken_by("kit", db => db.repairs.put("tap", with_key))
    == "only the tenant can allow the use of their key"
  expect broken_by("kit", db => db.repairs.put("new", Repair { ..taken_down(), may_use_key: true }))
    == "only the tenant can allow the use of their key"
}

test "permission to use the key ends with the repair" {
  expect broken_by("kit", db => progress.cancel(edit db, "door")) is none
  closed = each(rows.Status.canceled, :done(morning(1).date))
  expect broken_by("kit", db => _ = db.repairs.update("door", it => { it.status = closed }))
    == "permission to use the key ends with the repair"
}

fn set_urgency(edit db: State, id: Str, urgency: rows.Urgency) {
  _ = db.repairs.update(id, repair => { repair.urgency = urgency })
}

test "only the caretaker decides what's urgent" {
  rule = "only the caretaker decides what's urgent"
  expect broken_by("kit", db => set_urgency(edit db, "tap", :urgent)) is none
  expect broken_by("ann", db => set_urgency(edit db, "tap", :urgent)) == rule
  expect broken_by("ann", db => db.repairs.put("new", Repair { ..new_report(), urgency: :urgent }))
    == rule

  var urgent = sample_state()
  set_urgency(edit urgent, "tap", :urgent)
  expect broken_in(urgent, "ann", db => set_urgency(edit db, "tap", :ordinary)) == rule
  expect broken_in(urgent, "ann", db => progress.cancel(edit db, "tap")) is none
}

test "a tenant can't answer their own request" {
  var asked = sample_state()
  set_urgency(edit asked, "tap", :asked)
  answer = each(rows.Urgency.granted, :declined)
  expect broken_in(asked, "kit", db => set_urgency(edit db, "tap", answer)) is none
  expect broken_in(asked, "ann", db => set_urgency(edit db, "tap", answer))
    == "only the caretaker decides what's urgent"
}

test "only its tenant asks to hurry a repair, and only once" {
  rule = "only its tenant asks to hurry a repair, and only once"
  expect broken_by("ann", db => set_urgency(edit db, "tap", :asked)) is none
  expect broken_by("kit", db => set_urgency(edit db, "tap", each(:asked, :declined, :granted)))
    == rule

  var answered = sample_state()
  set_urgency(edit answered, "tap", :declined)
  expect broken_in(answered, "ann", db => set_urgency(edit db, "tap", :asked)) is not none
  expect broken_in(
    answered,
    "kit",
    db => set_urgency(edit db, "tap", each(:ordinary, :urgent, :asked)),
  ) == rule
}

test "urgency ends with the repair" {
  urgency = each(rows.Urgency.all.filter(it => it is not :ordinary))
  var before = sample_state()
  set_urgency(edit before, "tap", urgency)
  expect broken_in(before, "kit", db => progress.cancel(edit db, "tap")) is none
  closed = each(rows.Status.canceled, :done(morning(1).date))
  expect broken_in(before, "kit", db => _ = db.repairs.update("tap", it => { it.status = closed }))
    == "urgency ends with the repair"
}

test "only the caretaker books a job, and only ahead" {
  rule = "only the caretaker books a job, and only ahead"
  expect broken_by("kit", db => force_booking(edit db, "door", morning(3))) is none
  expect broken_by("ann", db => force_booking(edit db, "door", morning(3))) == rule
  expect broken_by("kit", db => force_booking(edit db, "door", morning(1))) == rule
}

test "a visit that's over keeps its jobs until the caretaker marks them" {
  marked = each(rows.Outcome.done, :unfinished, :no_answer, :taken_off)
  expect broken_after_visit("kit", db => progress.end_booking(edit db, "bulb", marked)) is none
  (user_id, dropped) = (each("ann", "kit"), each(rows.Outcome.withdrawn, :canceled))
  expect broken_after_visit(user_id, db => progress.end_booking(edit db, "bulb", dropped))
    == "a visit that's over keeps its jobs until the caretaker marks them"
}

test "a visit fits the caretaker's hours" {
  rule = "a visit fits the caretaker's hours"
  expect broken_by("kit", db => force_booking(edit db, "door", morning(each(2, 7)))) == rule
  expect broken_by("kit", db => db.special_hours.put(morning(2), 150)) is none
  expect broken_by("kit", db => db.special_hours.put(morning(2), 149)) == rule
  expect broken_by("kit", db => db.usual_hours.put((2, "morning"), 149)) == rule
}

test "only an emptied visit gives way to another building" {
  outcome = each(rows.Outcome.all)
  var before = sample_state()
  if outcome is not :planned { progress.end_booking(edit before, "bulb", outcome) }
  broken = broken_in(before, "kit", db => db.visits.put(morning(2), Visit { building_id: "mill" }))
  if outcome is :taken_off | :withdrawn | :canceled {
    expect broken is none
  } else {
    expect broken == "only an emptied visit gives way to another building"
  }
}

test "no job is booked, or stays booked, without access" {
  expect broken_by("kit", db => force_booking(edit db, "tap", morning(3)))
    == "a job is only booked with access"
  expect broken_by("ann", db => db.home_times.remove("ann"))
    == "a job doesn't stay booked once its time is unticked"
}

test "a visit that's over needs no access, unless a new time zone brings it back" {
  expect broken_after_visit("ann", db => db.home_times.remove("ann")) is none

  var unticked = sample_state()
  unticked.home_times.remove("ann")
  noon = morning(2).date.start_of_day() + 12h
  expect broken_at(noon, unticked, "kit", db => { db.time_zone = "Europe/Berlin" }) is none
  expect broken_at(noon, unticked, "kit", db => { db.time_zone = "Atlantic/Azores" })
    == "a new time zone doesn't bring back a booking that has no access"
}

test "a job is planned in just the visit that it's booked for" {
  rule = "a job is planned in just the visit that it's booked for"
  expect broken_by("kit", db => db.visits.remove(morning(2))) == rule
  expect broken_by("kit", db => db.repairs.put("bulb", leaky_tap())) == rule
  expect broken_by("kit", db => _ = db.repairs.update("bulb", it => { it.minutes = 200 })) == rule
  expect broken_by("kit", db => db.visits.put(morning(3), db.visits.get(morning(2)) else return))
    == rule
}

test "someone who moves leaves no open repairs or times" {
  expect broken_by("kit", db => db.homes.remove("ann"))
    == "someone who moves leaves no open repairs or times"
}
