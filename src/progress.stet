// How a repair moves from one status to another, with its visit kept in step. The callers have
// checked who is asking.
import time { Date }
import server/backend { Tx }
import ../share/half_days { HalfDay }
import ./calendar { Calendar }
import ./fairness { length_of }
import ./planner { Booking, Placement }
import ./proposals { Proposal }
import ./rows { Attempt, JobMinutes, Outcome, Repair, Status, Stop, Visit }
import ./state { State }
import ./visit_mail

pub fn carry_out(edit db: State, proposal: Proposal) {
  proved require fairness.is_safe(db, proposal) and proposal.stops.size > 0
  claim carries_out(old db, db, proposal)
  claim db.booked_minutes(proposal.half_day) <= db.working_minutes(proposal.half_day)

  book_all(edit db, proposal)
  take_off_all(edit db, proposal.building_id, proposal.half_day, proposal.comes_off)
}

fn take_off_all(edit db: State, building_id: Text, half_day: HalfDay, jobs: [Booking]) {
  proved require every job in jobs { fairness.is_movable(db, building_id, half_day, job) }
  proved require every j in 0..jobs.size {
    every i in 0..j { jobs[i].job_id != jobs[j].job_id }
  }

  proved require db.visits.row(half_day)?.building_id == building_id
  claim every job in jobs { is_taken_off(old db, db, half_day, job) }
  claim changes_only(old db, db, building_id, half_day, [], jobs)
  claim db.visits.row(half_day)?.building_id == building_id
  claim db.booked_minutes(half_day) == (old db).booked_minutes(half_day) - length_of(jobs)

  for done, job in jobs {
    invariant every i in 0..done { is_taken_off(old db, db, half_day, jobs[i]) }
    invariant changes_only(old db, db, building_id, half_day, [], jobs[..done])
    invariant db.visits.row(half_day)?.building_id == building_id
    invariant db.booked_minutes(half_day)
      == (old db).booked_minutes(half_day) - length_of(jobs[..done])

    prove every earlier in jobs[..done] { earlier.job_id != job.job_id }
    prove fairness.is_movable(db, building_id, half_day, job)
    end_booking(edit db, job.job_id, :taken_off)
  }
}

fn book_all(edit db: State, proposal: Proposal) {
  proved require fairness.is_safe(db, proposal) and proposal.stops.size > 0
  claim carries_out(old db, db, Proposal { ..proposal, comes_off: [] })
  claim db.booked_minutes(proposal.half_day)
    <= (old db).booked_minutes(proposal.half_day) + proposal.stops.sum(stop => stop.minutes)

  Proposal { building_id, half_day, stops, .. } = proposal

  // The proposal is current, so another building's visit has been emptied. Its jobs have their own
  // record of why they came off.
  if db.visits.get(half_day)?.building_id != building_id { db.visits.remove(half_day) }
  for done, stop in stops {
    invariant every i in 0..done { is_booked(old db, db, half_day, stops[i]) }
    invariant changes_only(old db, db, building_id, half_day, stops[..done], [])
    invariant db.booked_minutes(half_day)
      <= (old db).booked_minutes(half_day) + stops[..done].sum(it => it.minutes)

    // No job comes twice, so this one is still as the proposal found it.
    prove every earlier in stops[..done] { earlier.job_id != stop.job_id }
    repair = db.repairs.get(stop.job_id) else panic("a current proposal has only saved jobs")
    prove (old db).repairs.row(stop.job_id) == repair and repair.building_id == building_id
    prove if db.visits.row(half_day) is some(visit) { visit.building_id == building_id }
    book(edit db, stop.job_id, repair, half_day, stop.minutes)
  }
}

// The proposal's jobs have been booked, in place of any other building's visit, those that it
// pushes out have been taken off, and nothing else has changed.
pub spec fn carries_out(before: State, after: State, proposal: Proposal) -> Bool {
  Proposal { building_id, half_day, stops, comes_off } = proposal
  changes_only(before, after, building_id, half_day, stops, comes_off)
    and every stop in stops { is_booked(before, after, half_day, stop) }
    and every job in comes_off { is_taken_off(before, after, half_day, job) }
}

// It keeps its age, and has the same record as a job that was taken off by hand.
spec fn is_taken_off(before: State, after: State, half_day: HalfDay, job: Booking) -> Bool {
  (some(was), some(now)) =
    (before.repairs.row(job.job_id), after.repairs.row(job.job_id)) else return false
  was.status == :booked(half_day)
    and now == Repair { ..was, status: :waiting, attempts: now.attempts }
    and now.attempts == was.attempts + [Attempt { half_day, outcome: :taken_off }]
    and after.visits.row(half_day)?.stops.get(job.job_id)
      == Stop { minutes: job.minutes, outcome: :taken_off }
}

spec fn is_booked(before: State, after: State, half_day: HalfDay, stop: Placement) -> Bool {
  repair = before.repairs.row(stop.job_id) else return false
  visit = after.visits.row(half_day) else return false
  after.repairs.row(stop.job_id) == Repair { ..repair, status: :booked(half_day) }
    and visit.building_id == repair.building_id
    and visit.stops.get(stop.job_id) == Stop { minutes: stop.minutes, outcome: :planned }
}

spec fn changes_only(
  before: State,
  after: State,
  building_id: Text,
  half_day: HalfDay,
  stops: [Placement],
  comes_off: [Booking],
) -> Bool {
  is_top_up = before.visits.row(half_day)?.building_id == building_id
  leaves_other_jobs = every id: Text {
    if stops.all(stop => stop.job_id != id) and comes_off.all(job => job.job_id != id) {
      after.repairs.row(id) == before.repairs.row(id)
        and after.visits.row(half_day)?.stops.get(id)
          == if is_top_up { before.visits.row(half_day)?.stops.get(id) } else { none }
    }
  }

  leaves_other_jobs
    and after.visits.differs_only_at(before.visits, half_day)
    and identical(after, State { ..before, repairs: after.repairs, visits: after.visits })
}

pub fn book(edit db: State, id: Str, repair: Repair, half_day: HalfDay, minutes: JobMinutes) {
  var visit = db.visits.get(half_day) else Visit { building_id: repair.building_id }
  visit.stops[id] = Stop { minutes }
  db.visits.put(half_day, visit)
  db.repairs.put(id, Repair { ..repair, status: :booked(half_day) })
}

// If the repair is booked, it goes back to waiting, in the place that it had before.
pub fn end_booking(edit db: State, id: Str, outcome: Outcome) {
  claim adds_no_work(old db, db)

  var repair = db.repairs.get(id) else return
  half_day = repair.booked_for() else return
  _ = db.visits.update(half_day, visit => {
    if edit visit.stops.get(id) is some(stop) and stop.outcome is :planned {
      stop.outcome = outcome
    }
  })

  repair.status = :waiting
  repair.attempts.push(Attempt { half_day, outcome })
  db.repairs.put(id, repair)
}

pub spec fn adds_no_work(before: State, after: State) -> Bool {
  every half_day: HalfDay {
    after.booked_minutes(half_day) <= before.booked_minutes(half_day)
  }
}

// Each job whose visit is over is still there to be marked.
pub spec fn keeps_unmarked(before: State, after: State, calendar: Calendar) -> Bool {
  every id: Text {
    if before.repairs.row(id)?.awaits_mark(calendar) is some(half_day) {
      after.repairs.row(id)?.booked_for() == half_day
    }
  }
}

// Each job that was booked still is, unless that was for the half day that its tenant gave up.
pub spec fn keeps_bookings(before: State, after: State, given_up: HalfDay?) -> Bool {
  every id: Text {
    if before.repairs.row(id)?.booked_for() is some(half_day) and half_day != given_up {
      after.repairs.row(id)?.booked_for() == half_day
    }
  }
}

spec fn leaves_neighbors(before: State, after: State, tenant_id: Str) -> Bool {
  every id: Text {
    after.repairs.row(id)?.tenant_id == before.repairs.row(id)?.tenant_id
      and (before.repairs.row(id)?.tenant_id == tenant_id
        or after.repairs.row(id) == before.repairs.row(id))
  }
}

pub fn finish(edit db: State, id: Str, date: Date) {
  end_booking(edit db, id, :done)
  close(edit db, id, :done(date))
}

pub fn cancel(edit db: State, id: Str) {
  end_booking(edit db, id, :canceled)
  close(edit db, id, :canceled)
}

pub fn cancel_all(edit db: State, tenant_id: Str) {
  claim every id: Text { db.repair_of(tenant_id, id)?.is_open() != true }
  claim adds_no_work(old db, db) and leaves_neighbors(old db, db, tenant_id)

  ids = db.open_repair_ids(tenant_id)
  for done, id in ids {
    invariant every other: Text {
      ids[done..].has(other) or db.repair_of(tenant_id, other)?.is_open() != true
    }

    invariant adds_no_work(old db, db) and leaves_neighbors(old db, db, tenant_id)

    cancel(edit db, id)
  }
}

// Permission to use the key ends with the repair, and so does its urgency.
fn close(edit db: State, id: Str, status: Status) {
  _ = db.repairs.update(id, repair => {
    repair.status = status
    repair.may_use_key = false
    repair.urgency = :ordinary
  })
}

// Takes off their visits the tenant's jobs that need someone home at any other time than these.
pub fn drop_unreachable(edit db: State, tenant_id: Str, home_times: [HalfDay], calendar: Calendar) {
  claim every id: Text {
    is_dropped_if_unreachable(
      (old db).repairs.row(id),
      db.repairs.row(id),
      tenant_id,
      home_times,
      calendar,
    )
  }

  claim identical(db, State { ..old db, repairs: db.repairs, visits: db.visits })

  ids = db.open_repair_ids(tenant_id)
  for done, id in ids {
    invariant every i in 0..done {
      is_dropped_if_unreachable(
        (old db).repairs.row(ids[i]),
        db.repairs.row(ids[i]),
        tenant_id,
        home_times,
        calendar,
      )
    }

    invariant every other: Text {
      ids[..done].has(other) or db.repairs.row(other) == (old db).repairs.row(other)
    }

    needed = db.repairs.get(id)?.needs_someone_home(calendar) else continue
    if not home_times.has(needed) { end_booking(edit db, id, :withdrawn) }
  }
}

spec fn is_dropped_if_unreachable(
  was: Repair?,
  now: Repair?,
  tenant_id: Str,
  home_times: [HalfDay],
  calendar: Calendar,
) -> Bool {
  (some(before), some(after)) = (was, now) else return was == now
  half_day = before.needs_someone_home(calendar) else return after == before
  if before.tenant_id != tenant_id or home_times.has(half_day) { return after == before }
  after == Repair { ..before, status: :waiting, attempts: after.attempts }
    and after.attempts == before.attempts + [Attempt { half_day, outcome: :withdrawn }]
}

// This is for a tenant who can no longer withdraw it themselves, so they're told of each visit that
// it ends.
pub fn withdraw_all_access(edit db: State, edit tx: Tx, tenant_id: Str, calendar: Calendar) {
  claim not db.home_times.has(tenant_id) and leaves_neighbors(old db, db, tenant_id)
  claim adds_no_work(old db, db) and keeps_unmarked(old db, db, calendar)
  claim every id: Text { gives_no_access(db.repair_of(tenant_id, id), calendar) }

  visit_mail.tell_leaver(db, edit tx, tenant_id, calendar)
  db.home_times.remove(tenant_id)
  ids = db.open_repair_ids(tenant_id)
  for done, id in ids {
    invariant every other: Text {
      ids[done..].has(other) or gives_no_access(db.repair_of(tenant_id, other), calendar)
    }

    invariant adds_no_work(old db, db) and keeps_unmarked(old db, db, calendar)
    invariant leaves_neighbors(old db, db, tenant_id)

    if db.repairs.get(id)?.awaits_mark(calendar) is none { end_booking(edit db, id, :withdrawn) }
    _ = db.repairs.update(id, repair => { repair.may_use_key = false })
  }
}

pub spec fn gives_no_access(row: Repair?, calendar: Calendar) -> Bool {
  repair = row else return true
  expects_nobody = repair.status is :waiting or repair.awaits_mark(calendar) is not none
  not repair.is_open() or (expects_nobody and not repair.may_use_key)
}
