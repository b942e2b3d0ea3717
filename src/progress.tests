// Plays generated steps against the server and a plain model of it, and compares every proposal.
import calls { Seen }
import server/scenarios { TestClient, checkpoint, move_clock, set_peer, wait }
import ../share/half_days { Part }
import ./diary
import ./helpers {
  afternoon, job, mails_to, morning, offered, priority_of, signed_in, subjects_to, tenancy_of,
}
import ./home_times
import ./hours
import ./jobs { Standing }
import ./main { play }
import ./people
import ./repairs
import ./scenes { Estate, estate }
import ./tenancies { Tenancy }
import ./visits { Mark, Remaining }

// These number the estate's tenants, its jobs from the oldest, and three of its half days.
type Who = Int where 0 <= it < 3
type Which = Int where 0 <= it < 5
type When = Int where 0 <= it < 3
type Where = Int where 0 <= it < 2

type Step =
  | tick(Who, When, Bool)
  | allow_key(Which, Bool)
  | estimate(Which, JobMinutes)
  | set_hours(When, JobMinutes)
  | set_urgent(Which, Bool)
  | confirm(Where, When)

const every_job: List<Int> = [0, 1, 2, 3, 4]
const titles: List<Text> = ["Tap", "Window", "Boiler", "Door", "Bulb"]
const tenant_of: List<Int> = [0, 1, 2, 1, 0]
const building_of: List<Int> = [0, 0, 1, 0, 0]

type Model {
  lengths: List<Int> = [60, 150, 120, 45, 15],
  has_key: List<Bool> = [false, false, false, true, false],
  is_urgent: List<Bool> = [false, false, false, false, false],
  booked_for: List<Int?> = [none, none, none, none, none],
  is_home: List<List<Bool>> = [[true, true, false], [false, true, true], [false, true, false]],
  minutes: List<Int> = [240, 240, 240],

  // The length that each job had if it was marked in the first half day's visit, or else 0.
  marked: List<Int> = [0, 0, 0, 0, 0],
}

fn Model.can_reach(self, job: Int, when: Int) -> Bool {
  @has_key[job] or @is_home[tenant_of[job]][when]
}

fn Model.is_marked(self, job: Int, when: Int) -> Bool { when == 0 and @marked[job] > 0 }

fn Model.marked_minutes(self, when: Int) -> Int {
  if when == 0 { @marked.sum() } else { 0 }
}

fn Model.used(self, when: Int) -> Int {
  var used = @marked_minutes(when)
  for job in 0..5 {
    if @booked_for[job] == when { used += @lengths[job] }
  }

  used
}

fn Model.is_elsewhere(self, building: Int, when: Int) -> Bool {
  every_job.any(
    job => (@booked_for[job] == when or @is_marked(job, when)) and building_of[job] != building
  )
}

// The jobs that it adds, and those that come off.
fn Model.proposal(self, building: Int, when: Int) -> (List<Int>, List<Int>) {
  if @is_elsewhere(building, when) { return ([], []) }

  var added = List<Int>(), off = List<Int>(), used = @marked_minutes(when)
  for (is_planned, is_urgent) in [(true, true), (false, true), (true, false), (false, false)] {
    for job in 0..5 {
      if building_of[job] != building or @is_urgent[job] != is_urgent { continue }
      if @is_marked(job, when) { continue }
      if is_planned and @booked_for[job] != when { continue }
      if not is_planned and (@booked_for[job] is not none or not @can_reach(job, when)) { continue }
      if (is_planned and is_urgent) or used + @lengths[job] <= @minutes[when] {
        used += @lengths[job]
        if not is_planned { added.push(job) }
      } else if is_planned {
        off.push(job)
      }
    }
  }

  (added, off)
}

// The building and the half day of each proposal, with the best first.
fn Model.ranking(self, counts_urgency: Bool) -> List<(Int, Int)> {
  var ranked = List<(List<Int>, Int, Int)>()
  for building in 0..2 {
    for when in 0..3 {
      added = @proposal(building, when).0
      if added.is_empty() { continue }
      urgent = if counts_urgency { added.count(job => @is_urgent[job]) } else { 0 }
      urgency: List<Int> = if urgent > 0 { [0, when, -urgent] } else { [1] }
      ranked.push((urgency + [-added.sum(job => @lengths[job]), -added.size, when], building, when))
    }
  }

  ranked.sorted().map(it => (it.1, it.2))
}

// The first half day in which it's proposed, and the first before that which another building has.
fn Model.prospects(self, job: Int) -> (Int?, Int?) {
  var taken: Int? = none
  for when in 0..3 {
    if @proposal(building_of[job], when).0.has(job) { return (when, taken) }
    would_do = @can_reach(job, when) and @lengths[job] <= @minutes[when]
    if taken is none and would_do and @is_elsewhere(building_of[job], when) { taken = when }
  }

  (none, taken)
}

// Returns whether the step is accepted.
fn Model.apply(edit self, step: Step) -> Bool {
  match step {
    :tick(tenant, when, is_home) => @is_home[tenant][when] = is_home
    :allow_key(job, has_key) => @has_key[job] = has_key
    :estimate(job, _) if @booked_for[job] is not none => return false
    :estimate(job, minutes) => @lengths[job] = minutes
    :set_hours(when, minutes) if minutes < @used(when) => return false
    :set_hours(when, minutes) => @minutes[when] = minutes
    :set_urgent(job, is_urgent) => @is_urgent[job] = is_urgent
    :confirm(building, when) => {
      (added, off) = @proposal(building, when)
      if added.is_empty() { return false }
      for job in added { @booked_for[job] = when }
      for job in off { @booked_for[job] = none }
    }
  }

  for job in 0..5 {
    if @booked_for[job] is some(when) and not @can_reach(job, when) { @booked_for[job] = none }
  }

  true
}

fn half_day_of(when: Int) -> HalfDay { [morning(2), afternoon(3), morning(4)][when] }

// A tenant agrees to give up any booking that their step ends.
fn perform(real: Estate, ids: [Text], step: Step) -> Bool {
  Estate { kit, ann, bo, cy, alder, mill } = real
  tenants = [ann, bo, cy]
  reply = match step {
    :tick(tenant, when, is_home) => tenants[tenant].post_call(
      Server.home_times.set(half_day_of(when), is_home, half_day_of(when))
    )
    :allow_key(job, has_key) => {
      booked = planned(real).first_where(it => it.0 == ids[job]).map(it => it.1)
      tenants[tenant_of[job]].post_call(Server.repairs.set_key(ids[job], has_key, booked))
    }
    :estimate(job, minutes) => kit.post_call(Server.jobs.set_length(ids[job], minutes))
    :set_hours(when, minutes) => kit.post_call(Server.hours.set(half_day_of(when), minutes))
    :set_urgent(job, is_urgent) =>
      kit.post_call(Server.jobs.set_urgent(priority_of(kit, titles[job]), is_urgent))
    :confirm(building, when) => {
      proposal = offered(kit, [alder, mill][building], half_day_of(when)) else return false
      kit.post_call(Server.visits.confirm(Seen.of(proposal)))
    }
  }

  expect reply.status() < 500
  reply.status() == 200
}

test "every proposal matches a plain model, whatever people do" (steps: [Step; 12]) with scenarios {
  set_time_limit(5m)
  expect_model(steps)
}

// Drawn steps seldom empty a visit, so these begin with one that's empty.
test "every proposal matches the model once a visit is emptied" (steps: [Step; 6]) with scenarios {
  set_time_limit(5m)
  emptying: List<Step> = [:confirm(1, 1), :tick(2, 1, false), :tick(2, 1, true)]
  expect_model(emptying + steps[..])
}

// Nor do they often push a job out, so these begin with a full visit that an urgent job is left out
// of.
test "every proposal matches the model once a job is urgent" (steps: [Step; 8]) with scenarios {
  set_time_limit(5m)
  crowding: List<Step> = [:confirm(0, 1), :set_urgent(3, true), :set_urgent(2, true)]
  expect_model(crowding + steps[..])
}

// The first half day's visit is marked in part, and a new time zone then puts it back in the
// future.
test "every proposal matches the model once a job is marked" (steps: [Step; 8]) with scenarios {
  set_time_limit(5m)
  play(() => {
    real = estate()
    ids = titles.map(title => job(real.kit, title).id)
    keep_to_three_half_days(real.kit)
    var model = Model {}
    expect perform(real, ids, :confirm(0, 0)) and model.apply(:confirm(0, 0))
    wait(25h)
    for (job, mark) in [(0, Mark.unfinished), (3, :no_answer)] {
      real.kit.send(Server.visits.mark(morning(2), ids[job], mark))
      model.booked_for[job] = none
      model.marked[job] = model.lengths[job]
    }

    real.kit.send(Server.hours.set_time_zone("America/New_York"))
    expect_steps(real, ids, model, steps)
  })
}

fn expect_model(steps: [Step]) {
  play(() => {
    real = estate()
    ids = titles.map(title => job(real.kit, title).id)
    keep_to_three_half_days(real.kit)
    expect_steps(real, ids, Model {}, steps)
  })
}

fn expect_steps(real: Estate, ids: [Text], start: Model, steps: [Step]) {
  var model = copy start
  for step in steps {
    expect perform(real, ids, step) == model.apply(step)
    expect_board(real, ids, model)
  }
}

// The model ranks only its own half days, so the caretaker mustn't work in any other.
fn keep_to_three_half_days(kit: TestClient) {
  for weekday in 1..=5 {
    for part in Part.all { kit.send(Server.hours.set_usual(weekday, part, 0)) }
  }

  for when in 0..3 { kit.send(Server.hours.set(half_day_of(when), 240)) }
}

fn expect_board(real: Estate, ids: [Text], model: Model) {
  board = real.kit.send(Server.proposals.board())
  building_ids = [real.alder, real.mill]
  ranking = model.ranking(counts_urgency: true)
  expect board.offers.size == ranking.size
  for i, (building, when) in ranking {
    proposal = board.offers[i].proposal
    (added, off) = model.proposal(building, when)
    expect proposal.building_id == building_ids[building] and proposal.half_day == half_day_of(when)
    expect proposal.stops.map(stop => stop.job_id) == added.map(job => ids[job])
    expect proposal.comes_off.map(it => it.job_id) == off.map(job => ids[job])
    expect (board.most_work == proposal)
      == (model.ranking(counts_urgency: false)[0] == (building, when))
  }

  waiting = every_job.filter(job => model.is_urgent[job] and model.booked_for[job] is none)
  expect board.urgent.map(it => it.job_id) == waiting.map(job => ids[job])
  for i, job in waiting {
    (soonest, taken) = model.prospects(job)
    expect board.urgent[i].soonest == soonest.map(half_day_of)
    expect board.urgent[i].taken == taken.map(half_day_of)
  }
}

// ## Everything else that can happen to a booking

type Hours = Int where 1 <= it <= 36
type Zone = Int where 0 <= it < 3

type Event =
  | plan(Step)
  | book(Where, When)
  | mark(Which, Mark)
  | call_off(When)
  | ask_to_hurry(Which)
  | cancel(Which)
  | close(Which, Bool)
  | reopen(Which)
  | disable(Who)
  | move_out(Who)
  | change_zone(Zone)
  | pass(Hours)

const zones: List<Text> = ["UTC", "Pacific/Honolulu", "Pacific/Auckland"]

fn bring_about(real: Estate, ids: [Text], homes: [Tenancy], event: Event) {
  Estate { kit, ann, bo, cy, .. } = real
  reply = match event {
    :plan(step) => {
      _ = perform(real, ids, step)
      return
    }
    :book(building, when) => {
      _ = perform(real, ids, :confirm(building, when))
      return
    }
    :pass(length) => return move_clock(1h * length)
    :mark(job, mark) => {
      :booked(half_day) = standing(real, ids[job]).value.status else return
      kit.post_call(Server.visits.mark(half_day, ids[job], mark))
    }
    :call_off(when) => {
      half_day = half_day_of(when)
      job_ids = planned(real).filter(it => it.1 == half_day).map(it => it.0)
      kit.post_call(Server.visits.call_off(Seen.of(Remaining { half_day, job_ids })))
    }
    :ask_to_hurry(job) =>
      [ann, bo, cy][tenant_of[job]].post_call(Server.repairs.ask_to_hurry(ids[job]))
    :cancel(job) => [ann, bo, cy][tenant_of[job]].post_call(Server.repairs.cancel(ids[job]))
    :close(job, is_done) => kit.post_call(Server.jobs.close(standing(real, ids[job]), is_done))
    :reopen(job) => kit.post_call(Server.jobs.reopen(standing(real, ids[job])))
    :disable(tenant) => kit.post_call(Server.people.set_disabled(homes[tenant].tenant_id, true))
    :move_out(tenant) => kit.post_call(Server.tenancies.end(Seen.of(homes[tenant])))
    :change_zone(zone) => kit.post_call(Server.hours.set_time_zone(zones[zone]))
  }

  expect reply.status() < 500
}

fn standing(real: Estate, id: Str) -> Seen<Standing> {
  Seen.of(Standing { id, status: real.kit.send(Server.jobs.one(id)).status })
}

// The id and the half day of each job that the diary has as planned.
fn planned(real: Estate) -> List<(Text, HalfDay)> {
  real.kit.send(Server.diary.entries()).flat_map(entry => {
    entry.stops.filter(stop => stop.outcome is :planned).map(stop => (stop.job.id, entry.half_day))
  })
}

test "no call breaks a rule, and the diary has each booked job once" (events: [Event; 24])
    with scenarios {
  set_time_limit(5m)
  play(() => {
    var real = estate()
    ids = titles.map(title => job(real.kit, title).id)
    homes = [real.ann, real.bo, real.cy].map(tenant => tenancy_of(tenant).value)
    helpers.book(real.kit, real.alder, morning(2))
    for event in events {
      bring_about(real, ids, homes, event)
      if event is :pass(_) { real.kit = signed_in("admin") }  // A session lasts 30 days.
      booked = real.kit.send(Server.jobs.list(false)).filter_map(job => {
        if job.status is :booked(half_day) { some((job.id, half_day)) } else { none }
      })

      expect planned(real).sorted() == booked.sorted()
    }
  })
}

// The half days for which this tenant has a job booked.
fn expected_visits(real: Estate, name: Str) -> List<HalfDay> {
  booked = real.kit.send(Server.jobs.list(false)).filter_map(job => {
    if job.tenant == name and job.status is :booked(half_day) { some(half_day) } else { none }
  })

  Set.of(booked).into_list()
}

// Whether a booking that this ends is one that the caretaker has decided not to keep.
fn is_calling_off(event: Event) -> Bool {
  event is not :plan(:tick(_, _, _) | :allow_key(_, _))
    | :cancel(_)
    | :mark(_, :done | :unfinished | :no_answer)
}

test "a tenant hears that a visit is off exactly when the caretaker takes their last job off it" (
  events: [Event; 12],
) with scenarios {
  set_time_limit(5m)
  names: List<Text> = ["ann", "bo", "cy"]
  play(() => {
    var real = estate()
    ids = titles.map(title => job(real.kit, title).id)
    homes = [real.ann, real.bo, real.cy].map(tenant => tenancy_of(tenant).value)
    for when in [0, 2] { helpers.book(real.kit, real.alder, half_day_of(when)) }
    helpers.book(real.kit, real.mill, half_day_of(1))
    wait(1m)
    for event in events {
      (since, before) = (checkpoint(), names.map(name => expected_visits(real, name)))
      everyone = real.kit.send(Server.people.list())
      bring_about(real, ids, homes, event)
      wait(1m)
      today = real.kit.send(Server.hours.schedule()).shifts[0].half_day.date
      for i, name in names {
        was_disabled = everyone.any(it => it.name == name and it.is_disabled)
        after = expected_visits(real, name)
        lost = before[i].filter(it => not after.has(it) and it.date >= today)
        news = if is_calling_off(event) and not was_disabled { lost } else { [] }

        mails = mails_to(name, since)
        expect mails.filter(it => it.contains("is off")).map(it => Text(it.cut('\n').0))
          == news.map(it => "What was still planned for you on {it.label()} is off.").sorted()
        expect mails.is_empty() or not was_disabled
      }
    }
  })
}

// What the caretaker does to the visits on Wednesday afternoon and the next morning, and what Ann
// does about them. Her jobs are the tap and the bulb.
type Turn =
  | book(is_later: Bool)
  | call_off(is_later: Bool)
  | mark(is_tap: Bool, Mark)
  | tick(is_later: Bool, is_home: Bool)
  | allow_key(is_tap: Bool, Bool)

fn event_for(turn: Turn) -> Event {
  match turn {
    :book(is_later) => :book(0, if is_later { 2 } else { 1 })
    :call_off(is_later) => :call_off(if is_later { 2 } else { 1 })
    :mark(is_tap, mark) => :mark(if is_tap { 0 } else { 4 }, mark)
    :tick(is_later, is_home) => :plan(:tick(0, if is_later { 2 } else { 1 }, is_home))
    :allow_key(is_tap, has_key) => :plan(:allow_key(if is_tap { 0 } else { 4 }, has_key))
  }
}

// Mail goes down at noon on Wednesday, and comes back during that afternoon's visit.
test "after an outage, a tenant gets one mail for each visit that changed, unless that has since ended" (
  told: [Turn; 3],
  before_visit: [Turn; 5],
  during_visit: [Turn; 3],
) with scenarios {
  set_time_limit(5m)
  play(() => {
    real = estate()
    ids = titles.map(title => job(real.kit, title).id)
    helpers.book(real.kit, real.alder, afternoon(3))
    for turn in told { bring_about(real, ids, [], event_for(turn)) }
    wait(51h)

    since = checkpoint()
    set_peer("smtp", :down, optional: true)

    // For each half day, whether the caretaker's last change left her with a job in it.
    var left_on = Map<HalfDay, Bool>()
    for i, turn in before_visit[..] + during_visit[..] {
      if i == before_visit.size { wait(1h) }
      was = planned(real).filter(it => it.0 == ids[0] or it.0 == ids[4])
      bring_about(real, ids, [], event_for(turn))
      now = planned(real).filter(it => it.0 == ids[0] or it.0 == ids[4])
      if not is_calling_off(event_for(turn)) { continue }
      for (_, half_day) in was.filter(it => not now.has(it)) + now.filter(it => not was.has(it)) {
        left_on[half_day] = now.any(it => it.1 == half_day)
      }
    }

    set_peer("smtp", :ok)
    wait(1h)
    var news = List<Text>()
    for half_day, was_on in left_on {
      if not was_on { news.push("Called off: {half_day.label()}") }
      if expected_visits(real, "ann").has(half_day) { news.push("A visit on {half_day.label()}") }
    }

    expect subjects_to("ann", since).sorted() == news.sorted()
  })
}
