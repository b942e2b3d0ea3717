// What a proposal has to be, in terms of the saved rows. Only claims use this.
import ../share/half_days { HalfDay }
import ./planner { Booking, Candidate, Placement }
import ./proposals { Proposal }
import ./rows { Repair, Stop }
import ./state { State }

// The hours go to the visit's jobs that always stay, to waiting urgent jobs, to the visit's other
// jobs, and then to waiting ordinary jobs.
pub spec fn is_current(db: State, proposal: Proposal) -> Bool {
  opaque

  (urgent, ordinary) = (urgent_stops(db, proposal), ordinary_stops(db, proposal))
  proposal.stops == urgent + ordinary
    and is_filled(db, urgent_round(db, proposal.building_id, proposal.half_day), urgent)
    and makes_room(db, proposal)
    and is_filled(db, ordinary_round(db, proposal), ordinary)
}

pub spec fn is_urgent(db: State, id: Text) -> Bool {
  db.repairs.row(id)?.urgency is some(:urgent | :granted)
}

pub spec fn urgent_stops(db: State, proposal: Proposal) -> [Placement] {
  proposal.stops.filter(stop => is_urgent(db, stop.job_id))
}

spec fn ordinary_stops(db: State, proposal: Proposal) -> [Placement] {
  proposal.stops.filter(stop => not is_urgent(db, stop.job_id))
}

// Some job could be done there and then.
pub spec fn has_work(db: State, building_id: Text, half_day: HalfDay) -> Bool {
  opaque

  as_it_stands = Proposal { building_id, half_day, stops: [] }
  any id: Text {
    has_its_turn(db, urgent_round(db, building_id, half_day), [], id)
      or has_its_turn(db, ordinary_round(db, as_it_stands), [], id)
  }
}

// ## Who gets which minutes

// A building's urgent waiting jobs, or its ordinary ones, and the minutes that they may share.
pub spec data Round { building_id: Text, half_day: HalfDay, is_urgent: Bool, minutes: Int }

pub spec fn urgent_round(db: State, building_id: Text, half_day: HalfDay) -> Round {
  minutes =
    time_left(db, building_id, half_day) + length_of(movable_jobs(db, building_id, half_day))
  Round { building_id, half_day, is_urgent: true, minutes: max(0, minutes) }
}

pub spec fn ordinary_round(db: State, proposal: Proposal) -> Round {
  Proposal { building_id, half_day, .. } = proposal
  minutes = time_left(db, building_id, half_day)
    + length_of(proposal.comes_off)
    - urgent_minutes(db, proposal)
  Round { building_id, half_day, is_urgent: false, minutes: max(0, minutes) }
}

spec fn urgent_minutes(db: State, proposal: Proposal) -> Int {
  urgent_stops(db, proposal).sum(stop => stop.minutes)
}

// Only a job that's planned or marked keeps other buildings out of a half day.
pub spec fn time_left(db: State, building_id: Str, half_day: HalfDay) -> Int {
  visit = db.visits.row(half_day) else return db.working_minutes(half_day)
  if visit.stops.values().all(stop => rows.work_in(stop) == 0) {
    return db.working_minutes(half_day)
  }

  spare = db.working_minutes(half_day) - visit.stops.values().sum(rows.work_in)
  if visit.building_id == building_id { spare } else { 0 }
}

// ## Planned jobs

// The ordinary jobs that are planned in the building's own visit. All its others always stay.
pub spec fn movable_jobs(db: State, building_id: Str, half_day: HalfDay) -> [Booking] {
  visit = db.visits.row(half_day) else return []
  if visit.building_id != building_id { return [] }
  visit.stops.keys().filter_map(job_id => {
    stop = try visit.stops.get(job_id)
    is_planned = stop.outcome is :planned and db.repairs.row(job_id)?.booked_for() == half_day
    if is_planned and not is_urgent(db, job_id) {
      Booking { job_id, minutes: stop.minutes }
    } else {
      none
    }
  })
}

// Nothing comes off unless an urgent job is added. The planned jobs then share what that leaves.
pub spec fn makes_room(db: State, proposal: Proposal) -> Bool {
  Proposal { building_id, half_day, comes_off, .. } = proposal
  if urgent_stops(db, proposal).is_empty() { return comes_off.is_empty() }
  room = urgent_round(db, building_id, half_day).minutes - urgent_minutes(db, proposal)
  is_cut_to(db, room, movable_jobs(db, building_id, half_day), comes_off)
}

// A job comes off exactly when it doesn't fit beside the older ones that stay.
pub spec fn is_cut_to(db: State, room: Int, planned: [Booking], comes_off: [Booking]) -> Bool {
  opaque

  has_no_others = every job in comes_off { planned.has(job) }
  is_fair = every job in planned {
    comes_off.has(job)
      == (older_minutes(db, planned, job) - older_minutes(db, comes_off, job) + job.minutes > room)
  }

  kept = length_of(planned) - length_of(comes_off)
  none_would_fit = every job in comes_off { kept + job.minutes > room }
  has_no_others and is_fair and 0 <= kept <= room and none_would_fit and is_by_age(db, comes_off)
}

pub spec fn length_of(jobs: [Booking]) -> Int { jobs.sum(job => job.minutes) }

spec fn older_minutes(db: State, jobs: [Booking], than: Booking) -> Int {
  jobs.sum(job => if db.is_older(job.job_id, than.job_id) { Int(job.minutes) } else { 0 })
}

pub spec fn is_by_age(db: State, jobs: [Booking]) -> Bool {
  every j in 0..jobs.size {
    every i in 0..j { db.is_older(jobs[i].job_id, jobs[j].job_id) }
  }
}

// ## Waiting jobs

// The repair, if it's in that building, is waiting and has a length.
pub spec fn waiting_job(db: State, building_id: Str, id: Text) -> Repair? {
  repair = try db.repairs.row(id)
  is_ready = repair.status is :waiting and repair.minutes is not none
  if is_ready and repair.building_id == building_id { repair } else { none }
}

// Such a job may be waiting again, but not for this visit.
pub spec fn is_marked(db: State, half_day: HalfDay, id: Text) -> Bool {
  db.visits.row(half_day)?.stops.get(id)?.outcome is some(:done | :unfinished | :no_answer)
}

// The stops are the round's jobs that can be reached, oldest first, for as long as they fit.
pub spec fn is_filled(db: State, round: Round, stops: [Placement]) -> Bool {
  opaque

  has_access = every stop in stops {
    is_reachable_job(db, round.building_id, round.half_day, stop)
      and is_urgent(db, stop.job_id) == round.is_urgent
  }

  is_oldest_first = every j in 0..stops.size {
    every i in 0..j { db.is_older(stops[i].job_id, stops[j].job_id) }
  }

  fits = stops.sum(stop => stop.minutes) <= round.minutes
  skips_nobody = every id: Text {
    if has_its_turn(db, round, stops, id) {
      any stop in stops { stop.job_id == id }
    }
  }

  has_access and is_oldest_first and fits and skips_nobody
}

// The stop has its job's length, isn't marked in that visit, and says to use the key only if that's
// allowed and nobody is home.
pub spec fn is_reachable_job(
  db: State,
  building_id: Str,
  half_day: HalfDay,
  stop: Placement,
) -> Bool {
  repair = waiting_job(db, building_id, stop.job_id) else return false
  if repair.minutes != stop.minutes or is_marked(db, half_day, stop.job_id) { return false }
  if db.is_home(repair.tenant_id, half_day) { return stop.verdict is :someone_home }
  stop.verdict is :by_key and repair.may_use_key
}

// The job is in the round, isn't marked in its visit, can be reached, and fits in the time that its
// older stops leave.
pub spec fn has_its_turn(db: State, round: Round, stops: [Placement], id: Text) -> Bool {
  repair = waiting_job(db, round.building_id, id) else return false
  is_urgent(db, id) == round.is_urgent
    and not is_marked(db, round.half_day, id)
    and (repair.may_use_key or db.is_home(repair.tenant_id, round.half_day))
    and minutes_ahead(db, stops, id) + (repair.minutes else 0) <= round.minutes
}

pub spec fn minutes_ahead(db: State, stops: [Placement], id: Text) -> Int {
  stops.sum(stop => if db.is_older(stop.job_id, id) { Int(stop.minutes) } else { 0 })
}

// The line has just the building's waiting jobs of one kind, oldest first, and so has none twice.
pub spec fn is_line_of(
  db: State,
  building_id: Str,
  is_for_urgent: Bool,
  line: [Candidate],
) -> Bool {
  has_no_others = every job in line {
    is_as_saved(db, building_id, job) and is_urgent(db, job.job_id) == is_for_urgent
  }

  has_them_all = every id: Text {
    if waiting_job(db, building_id, id) is not none and is_urgent(db, id) == is_for_urgent {
      any job in line { job.job_id == id }
    }
  }

  is_oldest_first = every j in 0..line.size {
    every i in 0..j { db.is_older(line[i].job_id, line[j].job_id) }
  }

  has_no_others and has_them_all and is_oldest_first
}

// The job has its own length, its own key and its own tenant's times.
spec fn is_as_saved(db: State, building_id: Str, job: Candidate) -> Bool {
  repair = waiting_job(db, building_id, job.job_id) else return false
  repair.minutes == job.minutes
    and repair.may_use_key == job.may_use_key
    and every half_day: HalfDay {
      job.home_times.has(half_day) == db.is_home(repair.tenant_id, half_day)
    }
}

// ## What confirming relies on

// The jobs can be booked, and those that come off are planned there and have to make way.
pub spec fn is_safe(db: State, proposal: Proposal) -> Bool {
  Proposal { building_id, half_day, stops, comes_off } = proposal
  can_book = every stop in stops { is_reachable_job(db, building_id, half_day, stop) }
  has_none_twice = every j in 0..stops.size {
    every i in 0..j { stops[i].job_id != stops[j].job_id }
  }

  is_free = db.booked_minutes(half_day) == 0 or db.visits.row(half_day)?.building_id == building_id
  total = db.booked_minutes(half_day) + stops.sum(stop => stop.minutes) - length_of(comes_off)
  must_make_way = every job in comes_off {
    is_movable(db, building_id, half_day, job)
      and total + job.minutes > db.working_minutes(half_day)
  }

  can_book
    and has_none_twice
    and is_free
    and total <= db.working_minutes(half_day)
    and must_make_way
    and is_by_age(db, comes_off)
    and (comes_off.is_empty() or stops.any(stop => is_urgent(db, stop.job_id)))
}

pub spec fn is_movable(db: State, building_id: Text, half_day: HalfDay, job: Booking) -> Bool {
  visit = db.visits.row(half_day) else return false
  visit.building_id == building_id
    and visit.stops.get(job.job_id) == Stop { minutes: job.minutes, outcome: :planned }
    and db.repairs.row(job.job_id)?.booked_for() == half_day
    and not is_urgent(db, job.job_id)
}

// ## Lemmas

// Following the order of the groups never does the harm that `is_safe` rules out.
pub proof fn current_is_safe(db: State, proposal: Proposal) {
  require is_current(db, proposal) and proposal.stops.size > 0
  claim is_safe(db, proposal)

  Proposal { building_id, half_day, stops, comes_off } = proposal
  (urgent, ordinary) = (urgent_stops(db, proposal), ordinary_stops(db, proposal))
  prove every stop in stops { is_reachable_job(db, building_id, half_day, stop) }
  prove every j in 0..stops.size {
    every i in 0..j { stops[i].job_id != stops[j].job_id }
  }

  prove every job in movable_jobs(db, building_id, half_day) {
    is_movable(db, building_id, half_day, job)
  }

  prove stops.sum(stop => stop.minutes)
    == urgent_minutes(db, proposal) + ordinary.sum(stop => stop.minutes)
  prove stops.sum(stop => stop.minutes) > 0
  prove stops.sum(stop => stop.minutes)
    <= time_left(db, building_id, half_day) + length_of(comes_off)

  // Another building's visit would leave no time, and has nothing that may come off.
  prove if db.visits.row(half_day)?.building_id != building_id {
    movable_jobs(db, building_id, half_day).is_empty()
  }

  prove if comes_off.size > 0 { movable_jobs(db, building_id, half_day).has(comes_off[0]) }
  prove if db.visits.row(half_day)?.building_id != building_id { comes_off.is_empty() }
  prove db.booked_minutes(half_day) == 0 or db.visits.row(half_day)?.building_id == building_id
  prove time_left(db, building_id, half_day)
    == db.working_minutes(half_day) - db.booked_minutes(half_day)
  prove every job in comes_off { is_movable(db, building_id, half_day, job) }
  prove ordinary.sum(stop => stop.minutes) >= 0
  prove every job in comes_off {
    urgent_minutes(db, proposal) + job.minutes
      > time_left(db, building_id, half_day) + length_of(comes_off)
  }

  prove if not urgent.is_empty() { stops.has(urgent[0]) and is_urgent(db, urgent[0].job_id) }
}

// What `planner.pushed_out` gives is what has to come off.
pub proof fn overflow_is_fair(db: State, room: Int, line: [Booking]) {
  require is_by_age(db, line) and room >= 0
  claim is_cut_to(db, room, line, planner.overflow(line, room))

  if line.size > 0 {
    (older, youngest) = (line[..line.size - 1], line[line.size - 1])
    overflow_is_fair(db, room, older)
    prove line == older + [youngest]
    cut_one_more(db, room, older, planner.overflow(older, room), youngest)
  }
}

proof fn cut_one_more(db: State, room: Int, older: [Booking], off: [Booking], job: Booking) {
  require is_cut_to(db, room, older, off)
  require every it in older { db.is_older(it.job_id, job.job_id) }

  spec fits = length_of(older) - length_of(off) + job.minutes <= room
  claim if fits { is_cut_to(db, room, older + [job], off) }
  claim if not fits { is_cut_to(db, room, older + [job], off + [job]) }

  prove not off.has(job)
  prove older_minutes(db, older + [job], job) == length_of(older)
  prove older_minutes(db, off, job) == length_of(off)
  prove older_minutes(db, off + [job], job) == length_of(off)
  prove every it in older {
    older_minutes(db, older + [job], it) == older_minutes(db, older, it)
  }

  prove every it in older {
    older_minutes(db, off + [job], it) == older_minutes(db, off, it)
  }
}

pub proof fn cut_ignores_order(db: State, room: Int, a: [Booking], b: [Booking], off: [Booking]) {
  require is_cut_to(db, room, a, off) and is_permutation(a, b)
  claim is_cut_to(db, room, b, off)

  prove every job in b { older_minutes(db, a, job) == older_minutes(db, b, job) }
}

// If two lists of what comes off begin alike, then the same job is next in both.
proof fn cuts_agree_from(
  db: State,
  room: Int,
  planned: [Booking],
  a: [Booking],
  b: [Booking],
  at: Int,
) {
  require is_cut_to(db, room, planned, a) and is_cut_to(db, room, planned, b)
  require 0 <= at <= a.size and at <= b.size and a[..at] == b[..at]
  claim a == b

  if at < a.size { has_next_cut(db, room, planned, a, b, at) }
  if at < b.size { has_next_cut(db, room, planned, b, a, at) }
  if at < a.size { cuts_agree_from(db, room, planned, a, b, at + 1) }
}

proof fn has_next_cut(
  db: State,
  room: Int,
  planned: [Booking],
  a: [Booking],
  b: [Booking],
  at: Int,
) {
  require is_cut_to(db, room, planned, a) and is_cut_to(db, room, planned, b)
  require 0 <= at < a.size and at <= b.size and a[..at] == b[..at]
  claim at < b.size and (a[at] == b[at] or db.is_older(b[at].job_id, a[at].job_id))

  job = a[at]
  if at == b.size or not db.is_older(b[at].job_id, job.job_id) {
    prove every it in a[at..] { not db.is_older(it.job_id, job.job_id) }
    prove every it in b[at..] { not db.is_older(it.job_id, job.job_id) }
    prove older_minutes(db, a, job) == older_minutes(db, a[..at], job)
    prove older_minutes(db, b, job) == older_minutes(db, b[..at], job)
    prove b.has(job)
  }
}

// The two rounds and what comes off between them make a current proposal.
pub proof fn rounds_make_current(
  db: State,
  proposal: Proposal,
  urgent: [Placement],
  ordinary: [Placement],
) {
  spec first = urgent_round(db, proposal.building_id, proposal.half_day)
  spec used = urgent.sum(stop => stop.minutes)
  spec left =
    time_left(db, proposal.building_id, proposal.half_day) + length_of(proposal.comes_off) - used

  require proposal.stops == urgent + ordinary and is_filled(db, first, urgent)
  require is_filled(db, Round { ..first, is_urgent: false, minutes: max(0, left) }, ordinary)
  require if used == 0 {
    proposal.comes_off.is_empty()
  } else {
    is_cut_to(
      db,
      first.minutes - used,
      movable_jobs(db, proposal.building_id, proposal.half_day),
      proposal.comes_off,
    )
  }

  claim is_current(db, proposal) and urgent_stops(db, proposal) == urgent

  prove urgent_stops(db, proposal) == urgent
  prove ordinary_stops(db, proposal) == ordinary
  prove urgent.is_empty() == (used == 0)
}

pub proof fn current_has_a_stop(db: State, proposal: Proposal) {
  require is_current(db, proposal) and has_work(db, proposal.building_id, proposal.half_day)
  claim proposal.stops.size > 0
}

// In a list that's oldest first, the included jobs that are older than one are those before it.
proof fn older_jobs_come_first(db: State, placements: [Placement], at: Int) {
  require 0 <= at < placements.size
  require every j in 0..placements.size {
    every i in 0..j { db.is_older(placements[i].job_id, placements[j].job_id) }
  }

  spec id = placements[at].job_id
  claim minutes_ahead(db, placements.filter(it => it.is_included()), id)
    == placements[..at].sum(planner.time_taken)

  prove placements == placements[..at] + placements[at..]
  prove every it in placements[at..] { not db.is_older(it.job_id, id) }
  prove minutes_ahead(db, placements[at..].filter(it => it.is_included()), id) == 0
}

// What `planner.fill` includes from a round's line is what the round has to have.
pub proof fn filling_is_fair(
  db: State,
  round: Round,
  line: [Candidate],
  marked: [Text],
  placements: [Placement],
) {
  spec half_day = round.half_day
  spec available = round.minutes
  spec stops = placements.filter(it => it.is_included())

  require is_line_of(db, round.building_id, round.is_urgent, line) and placements.size == line.size
  require every id: Text { marked.has(id) == is_marked(db, half_day, id) }
  require placements.sum(planner.time_taken) <= available
  require every i in 0..line.size {
    planner.is_fair(
      line[i],
      half_day,
      marked,
      available - placements[..i].sum(planner.time_taken),
      placements[i],
    )
  }

  require every i in 0..line.size {
    if placements[i].is_included() {
      (placements[i].verdict is :someone_home) == line[i].home_times.has(half_day)
    }
  }

  claim is_filled(db, round, stops)

  prove every j in 0..placements.size {
    every i in 0..j { db.is_older(placements[i].job_id, placements[j].job_id) }
  }

  prove every j in 0..stops.size {
    every i in 0..j { db.is_older(stops[i].job_id, stops[j].job_id) }
  }

  prove every i in 0..line.size {
    if has_its_turn(db, round, stops, line[i].job_id) { stops.has(placements[i]) }
  } by {
    older_jobs_come_first(db, placements, i)
  }
}

// A proposal that's current is the very one that the server would make.
pub proof fn only_one_is_current(db: State, a: Proposal, b: Proposal) {
  require is_current(db, a) and is_current(db, b)
  require a.building_id == b.building_id and a.half_day == b.half_day
  claim a == b

  agree_from(
    db,
    urgent_round(db, a.building_id, a.half_day),
    urgent_stops(db, a),
    urgent_stops(db, b),
    0,
  )
  if not urgent_stops(db, a).is_empty() {
    room = urgent_round(db, a.building_id, a.half_day).minutes - urgent_minutes(db, a)
    cuts_agree_from(
      db,
      room,
      movable_jobs(db, a.building_id, a.half_day),
      a.comes_off,
      b.comes_off,
      0,
    )
  }

  agree_from(db, ordinary_round(db, a), ordinary_stops(db, a), ordinary_stops(db, b), 0)
}

// If two fillings of a round begin alike, then the same job has the next turn in both.
proof fn agree_from(db: State, round: Round, a: [Placement], b: [Placement], at: Int) {
  require is_filled(db, round, a) and is_filled(db, round, b)
  require 0 <= at <= a.size and at <= b.size and a[..at] == b[..at]
  claim a == b

  if at < a.size { has_next_stop(db, round, a, b, at) }
  if at < b.size { has_next_stop(db, round, b, a, at) }
  if at < a.size { agree_from(db, round, a, b, at + 1) }
}

proof fn has_next_stop(db: State, round: Round, a: [Placement], b: [Placement], at: Int) {
  require is_filled(db, round, a) and is_filled(db, round, b)
  require 0 <= at < a.size and at <= b.size and a[..at] == b[..at]
  claim at < b.size and not db.is_older(a[at].job_id, b[at].job_id)

  id = a[at].job_id
  if at == b.size or db.is_older(id, b[at].job_id) {
    prove every it in b[at..] { db.is_older(id, it.job_id) }
    prove minutes_ahead(db, b[..at], id) == b[..at].sum(stop => stop.minutes)
    prove minutes_ahead(db, b, id) == a[..at].sum(stop => stop.minutes)
    prove a[..at].sum(stop => stop.minutes) + a[at].minutes <= a.sum(stop => stop.minutes)

    // Then b would have skipped a job whose turn it was, so this case can't happen.
    prove has_its_turn(db, round, b, id)
  }
}
