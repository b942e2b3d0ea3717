// Plays drawn steps against the server and a plain model of its planner, and compares every
// proposal. The model shares no code with the server.
import server/scenarios { TestClient, wait }
import ../share/half_days { Part }
import ./drawn_steps { Step, half_day_of, ids_of, perform, tenant_of }
import ./helpers { morning }
import ./hours
import ./main { play }
import ./proposals
import ./scenes { Estate, estate }
import ./visits { Mark }

const every_job: List<Int> = [0, 1, 2, 3, 4]
const building_of: List<Int> = [0, 0, 1, 0, 0]

type Model {
  lengths: List<Int> = [60, 150, 120, 45, 15],
  has_key: List<Bool> = [false, false, false, true, false],
  is_urgent: List<Bool> = [false, false, false, false, false],
  booked_for: List<Int?> = [none, none, none, none, none],
  is_home: List<List<Bool>> = [[true, true, false], [false, true, true], [false, true, false]],
  minutes: List<Int> = [240, 240, 240],

  // The length that each job had if it was marked in the first half day's visit, or else 0.
  marked: List<Int> = [0, 0, 0, 0, 0],
}

fn Model.can_reach(self, job: Int, when: Int) -> Bool {
  @has_key[job] or @is_home[tenant_of[job]][when]
}

fn Model.is_marked(self, job: Int, when: Int) -> Bool { when == 0 and @marked[job] > 0 }

fn Model.marked_minutes(self, when: Int) -> Int {
  if when == 0 { @marked.sum() } else { 0 }
}

fn Model.used(self, when: Int) -> Int {
  var used = @marked_minutes(when)
  for job in 0..5 {
    if @booked_for[job] == when { used += @lengths[job] }
  }

  used
}

fn Model.is_elsewhere(self, building: Int, when: Int) -> Bool {
  every_job.any(
    job => (@booked_for[job] == when or @is_marked(job, when)) and building_of[job] != building
  )
}

// The jobs that it adds, and those that come off.
fn Model.proposal(self, building: Int, when: Int) -> (List<Int>, List<Int>) {
  if @is_elsewhere(building, when) { return ([], []) }

  var added = List<Int>(), off = List<Int>(), used = @marked_minutes(when)
  for (is_planned, is_urgent) in [(true, true), (false, true), (true, false), (false, false)] {
    for job in 0..5 {
      if building_of[job] != building or @is_urgent[job] != is_urgent { continue }
      if @is_marked(job, when) { continue }
      if is_planned and @booked_for[job] != when { continue }
      if not is_planned and (@booked_for[job] is not none or not @can_reach(job, when)) { continue }
      if (is_planned and is_urgent) or used + @lengths[job] <= @minutes[when] {
        used += @lengths[job]
        if not is_planned { added.push(job) }
      } else if is_planned {
        off.push(job)
      }
    }
  }

  (added, off)
}

// The building and the half day of each proposal, with the best first.
fn Model.ranking(self, counts_urgency: Bool) -> List<(Int, Int)> {
  var ranked = List<(List<Int>, Int, Int)>()
  for building in 0..2 {
    for when in 0..3 {
      added = @proposal(building, when).0
      if added.is_empty() { continue }
      urgent = if counts_urgency { added.count(job => @is_urgent[job]) } else { 0 }
      urgency: List<Int> = if urgent > 0 { [0, when, -urgent] } else { [1] }
      ranked.push((urgency + [-added.sum(job => @lengths[job]), -added.size, when], building, when))
    }
  }

  ranked.sorted().map(it => (it.1, it.2))
}

// The first half day in which it's proposed, and the first before that which another building has.
fn Model.prospects(self, job: Int) -> (Int?, Int?) {
  var taken: Int? = none
  for when in 0..3 {
    if @proposal(building_of[job], when).0.has(job) { return (when, taken) }
    would_do = @can_reach(job, when) and @lengths[job] <= @minutes[when]
    if taken is none and would_do and @is_elsewhere(building_of[job], when) { taken = when }
  }

  (none, taken)
}

// Returns whether the step is accepted.
fn Model.apply(edit self, step: Step) -> Bool {
  match step {
    :tick(tenant, when, is_home) => @is_home[tenant][when] = is_home
    :allow_key(job, has_key) => @has_key[job] = has_key
    :estimate(job, _) if @booked_for[job] is not none => return false
    :estimate(job, minutes) => @lengths[job] = minutes
    :set_hours(when, minutes) if minutes < @used(when) => return false
    :set_hours(when, minutes) => @minutes[when] = minutes
    :set_urgent(job, is_urgent) => @is_urgent[job] = is_urgent
    :confirm(building, when) => {
      (added, off) = @proposal(building, when)
      if added.is_empty() { return false }
      for job in added { @booked_for[job] = when }
      for job in off { @booked_for[job] = none }
    }
  }

  for job in 0..5 {
    if @booked_for[job] is some(when) and not @can_reach(job, when) { @booked_for[job] = none }
  }

  true
}

test "every proposal matches a plain model, whatever people do" (steps: [Step; 12]) with scenarios {
  set_time_limit(5m)
  expect_model(steps)
}

// Drawn steps seldom empty a visit, so these begin with one that's empty.
test "every proposal matches the model once a visit is emptied" (steps: [Step; 6]) with scenarios {
  set_time_limit(5m)
  emptying: List<Step> = [:confirm(1, 1), :tick(2, 1, false), :tick(2, 1, true)]
  expect_model(emptying + steps[..])
}

// Nor do they often push a job out, so these begin with a full visit that an urgent job is left out
// of.
test "every proposal matches the model once a job is urgent" (steps: [Step; 8]) with scenarios {
  set_time_limit(5m)
  crowding: List<Step> = [:confirm(0, 1), :set_urgent(3, true), :set_urgent(2, true)]
  expect_model(crowding + steps[..])
}

// The first half day's visit is marked in part, and a new time zone then puts it back in the
// future.
test "every proposal matches the model once a job is marked" (steps: [Step; 8]) with scenarios {
  set_time_limit(5m)
  play(() => {
    real = estate()
    ids = ids_of(real)
    keep_to_three_half_days(real.kit)
    var model = Model {}
    expect perform(real, ids, :confirm(0, 0)) and model.apply(:confirm(0, 0))
    wait(25h)
    for (job, mark) in [(0, Mark.unfinished), (3, :no_answer)] {
      real.kit.send(Server.visits.mark(morning(2), ids[job], mark))
      model.booked_for[job] = none
      model.marked[job] = model.lengths[job]
    }

    real.kit.send(Server.hours.set_time_zone("America/New_York"))
    expect_steps(real, ids, model, steps)
  })
}

fn expect_model(steps: [Step]) {
  play(() => {
    real = estate()
    ids = ids_of(real)
    keep_to_three_half_days(real.kit)
    expect_steps(real, ids, Model {}, steps)
  })
}

fn expect_steps(real: Estate, ids: [Text], start: Model, steps: [Step]) {
  var model = copy start
  for step in steps {
    expect perform(real, ids, step) == model.apply(step)
    expect_board(real, ids, model)
  }
}

// The model ranks only its own half days, so the caretaker mustn't work in any other.
fn keep_to_three_half_days(kit: TestClient) {
  for weekday in 1..=5 {
    for part in Part.all { kit.send(Server.hours.set_usual(weekday, part, 0)) }
  }

  for when in 0..3 { kit.send(Server.hours.set(half_day_of(when), 240)) }
}

fn expect_board(real: Estate, ids: [Text], model: Model) {
  board = real.kit.send(Server.proposals.board())
  building_ids = [real.alder, real.mill]
  ranking = model.ranking(counts_urgency: true)
  expect board.offers.size == ranking.size
  for i, (building, when) in ranking {
    proposal = board.offers[i].proposal
    (added, off) = model.proposal(building, when)
    expect proposal.building_id == building_ids[building] and proposal.half_day == half_day_of(when)
    expect proposal.stops.map(stop => stop.job_id) == added.map(job => ids[job])
    expect proposal.comes_off.map(it => it.job_id) == off.map(job => ids[job])
    expect (board.most_work == proposal)
      == (model.ranking(counts_urgency: false)[0] == (building, when))
  }

  waiting = every_job.filter(job => model.is_urgent[job] and model.booked_for[job] is none)
  expect board.urgent.map(it => it.job_id) == waiting.map(job => ids[job])
  for i, job in waiting {
    (soonest, taken) = model.prospects(job)
    expect board.urgent[i].soonest == soonest.map(half_day_of)
    expect board.urgent[i].taken == taken.map(half_day_of)
  }
}
