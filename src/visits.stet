// Confirming a visit, marking what got done in it, and calling it off.
import calls { Seen }
import server/backend { Staff, Tx }
import ../share/half_days { HalfDay }
import ./access
import ./account
import ./buildings
import ./fairness { is_current }
import ./progress { carries_out }
import ./proposals { Proposal }
import ./secrecy { shows_only_to_tenants_of }
import ./state { State }
import ./visit_mail

// Books and takes off just what the caretaker saw, or nothing at all.
// allow(mass-assignment): A HalfDay only names a time.
export mutation confirm(staff: Staff, edit db: State, edit tx: Tx, seen: Seen<Proposal>) {
  claim succeeds == can_confirm(old db, old tx.now, seen.value)
  claim if succeeds { carries_out(old db, db, seen.value) } else { identical(db, old db) }
  claim shows_only_to_tenants_of(seen.value.job_ids(), old db, db)

  // The caretaker never runs over, or is sent to a door whose tenant has withdrawn access.
  claim if succeeds {
    db.booked_minutes(seen.value.half_day) <= db.working_minutes(seen.value.half_day)
  }

  claim if succeeds {
    every stop in seen.value.stops {
      (old db).repairs.row(stop.job_id) is some(repair)
        and (repair.may_use_key or (old db).is_home(repair.tenant_id, seen.value.half_day))
    }
  }

  claim keeps_work(old db, db, seen.value)
  claim keeps_marks(old db, db)

  // The proof of the rule that a job is only booked with access needs this.
  claim books_only_with_access(old db, db)

  check_can_confirm(db, staff, tx.now, seen)
  proof fairness.current_is_safe(db, seen.value)
  progress.carry_out(edit db, seen.value)
  proof safe_list_keeps_work(old db, db, seen.value)
  proof safe_list_keeps_marks(old db, db, seen.value)
  proof safe_list_has_access(old db, db, seen.value)
  visit_mail.tell_tenants(db, edit tx, seen.value.half_day, seen.value.job_ids())
}

// Each job that was planned or marked in a visit still is, and in the same building, unless it had
// to make way.
spec fn keeps_work(before: State, after: State, seen: Proposal) -> Bool {
  every half_day: HalfDay, id: Text {
    if building_of_work(before, half_day, id) is some(building_id) {
      building_of_work(after, half_day, id) == building_id
        or (half_day == seen.half_day
          and building_id == seen.building_id
          and had_to_make_way(before, seen, id))
    }
  }
}

// The list said so, and adds an urgent job. This one is neither marked nor urgent, and keeping it
// would have run over the hours.
spec fn had_to_make_way(db: State, seen: Proposal, id: Text) -> Bool {
  stop = db.visits.row(seen.half_day)?.stops.get(id) else return false
  new_total = db.booked_minutes(seen.half_day)
    + seen.stops.sum(it => it.minutes)
    - seen.comes_off.sum(it => it.minutes)
  seen.comes_off.any(it => it.job_id == id)
    and seen.stops.any(it => db.repairs.row(it.job_id)?.urgency.is_urgent == true)
    and stop.outcome is :planned
    and db.repairs.row(id)?.urgency.is_urgent == false
    and new_total + stop.minutes > db.working_minutes(seen.half_day)
}

proof fn safe_list_keeps_work(before: State, after: State, seen: Proposal) {
  require fairness.is_safe(before, seen)
    and seen.stops.size > 0
    and carries_out(before, after, seen)
  claim keeps_work(before, after, seen)

  prove every job in seen.comes_off { had_to_make_way(before, seen, job.job_id) }
  prove after.visits.row(seen.half_day)?.building_id == seen.building_id
  prove every id: Text {
    if building_of_work(before, seen.half_day, id) is some(building_id) {
      building_id == seen.building_id
    }
  }

  prove every id: Text {
    if building_of_work(before, seen.half_day, id) is not none
        and seen.comes_off.all(job => job.job_id != id) {
      building_of_work(after, seen.half_day, id) == seen.building_id
    }
  }
}

spec fn building_of_work(db: State, half_day: HalfDay, id: Text) -> Text? {
  visit = try db.visits.row(half_day)
  stop = try visit.stops.get(id)
  if stop.outcome is :planned | :done | :unfinished | :no_answer { visit.building_id } else { none }
}

// What the caretaker has marked is never written over.
spec fn keeps_marks(before: State, after: State) -> Bool {
  every half_day: HalfDay, id: Text {
    if before.visits.row(half_day)?.stops.get(id) is some(stop)
        and stop.outcome is :done | :unfinished | :no_answer {
      after.visits.row(half_day)?.stops.get(id) == stop
    }
  }
}

proof fn safe_list_keeps_marks(before: State, after: State, seen: Proposal) {
  require fairness.is_safe(before, seen) and carries_out(before, after, seen)
  claim keeps_marks(before, after)

  // A visit with a mark holds its half day, and the list names none of its marked jobs.
  prove every id: Text {
    if fairness.is_marked(before, seen.half_day, id) {
      before.booked_minutes(seen.half_day) > 0
        and seen.stops.all(stop => stop.job_id != id)
        and seen.comes_off.all(job => job.job_id != id)
    }
  }
}

spec fn books_only_with_access(before: State, after: State) -> Bool {
  every id: Text {
    after.repairs.row(id) == before.repairs.row(id) or has_way_in(after, id)
  }
}

spec fn has_way_in(db: State, id: Text) -> Bool {
  repair = db.repairs.row(id) else return false
  :booked(half_day) = repair.status else return true
  repair.may_use_key or db.is_home(repair.tenant_id, half_day)
}

proof fn safe_list_has_access(before: State, after: State, seen: Proposal) {
  require fairness.is_safe(before, seen) and carries_out(before, after, seen)
  claim books_only_with_access(before, after)

  prove every stop in seen.stops { has_way_in(after, stop.job_id) }
  prove every job in seen.comes_off { has_way_in(after, job.job_id) }
}

spec fn can_confirm(db: State, now: Moment, proposal: Proposal) -> Bool {
  is_current(db, proposal)
    and proposal.stops.size > 0
    and db.calendar(now).is_coming(proposal.half_day)
}

fn check_can_confirm(db: State, staff: Staff, now: Moment, seen: Seen<Proposal>) {
  claim succeeds == can_confirm(db, now, seen.value)

  Proposal { building_id, half_day, stops, .. } = seen.value
  prove if can_confirm(db, now, seen.value) { fairness.is_safe(db, seen.value) } by {
    fairness.current_is_safe(db, seen.value)
  }

  check_is_free(db, now, building_id, half_day)
  if stops.is_empty() { fail calls.invalid("A visit needs at least one job.") }
  for stop in stops { check_is_bookable(db, staff, stop.job_id, half_day) }

  // This follows the refusals that can say what has changed.
  current = proposals.current(db, staff, building_id, half_day)
  prove if is_current(db, seen.value) { seen.value == current } by {
    fairness.only_one_is_current(db, seen.value, current)
  }

  seen.check_unchanged(
    current,
    message: "That proposal has changed since you saw it. Look at the new list.",
  )
}

fn check_is_free(db: State, now: Moment, building_id: Str, half_day: HalfDay) {
  calendar = db.calendar(now)
  if calendar.has_begun(half_day) { fail calls.invalid("That half day has already begun.") }
  if not calendar.is_coming(half_day) { fail calls.invalid("You can only plan two weeks ahead.") }
  if db.booked_building(half_day) is some(booked) and booked != building_id {
    fail calls.invalid("You're already booked at {buildings.name_of(db, booked)} then.")
  }
}

fn check_is_bookable(db: State, staff: Staff, id: Str, half_day: HalfDay) {
  repair = access.job(db, staff, id)
  if not repair.is_open() { fail calls.invalid("“{repair.title}” has been closed.") }
  if repair.status is :booked(_) { fail calls.invalid("“{repair.title}” is already booked.") }
  if not repair.may_use_key and not access.home_times(db, staff, repair.tenant_id).has(half_day) {
    tenant = account.name_of(db, repair.tenant_id)
    fail calls.invalid("{tenant} has withdrawn access for “{repair.title}”, so nothing was booked.")
  }
}

pub type Mark = done | unfinished | no_answer | taken_off

// allow(mass-assignment): A HalfDay only names a time.
export mutation mark(
  staff: Staff,
  edit db: State,
  edit tx: Tx,
  half_day: HalfDay,
  id: Text,
  chosen: Mark,
) {
  claim shows_only_to_tenants_of([id], old db, db)
  claim succeeds
    == ((old db).repairs.row(id)?.booked_for() == half_day
      and (chosen is :taken_off or (old db).calendar(old tx.now).has_begun(half_day)))
  claim if succeeds {
    db.repairs.row(id) is some(marked)
      and marked.reported == (old db).repairs.row(id)?.reported
      and if chosen is :done {
        marked.status == :done(half_day.date)
      } else {
        marked.status is :waiting
      }
  }

  repair = access.job(db, staff, id)
  if repair.booked_for() != half_day {
    fail calls.invalid("“{repair.title}” has been marked already, or has come off this visit.")
  }

  if chosen is not :taken_off and not db.calendar(tx.now).has_begun(half_day) {
    fail calls.invalid("That visit hasn't begun yet.")
  }

  match chosen {
    :done => progress.finish(edit db, id, half_day.date)
    :unfinished => progress.end_booking(edit db, id, :unfinished)
    :no_answer => progress.end_booking(edit db, id, :no_answer)
    :taken_off => {
      progress.end_booking(edit db, id, :taken_off)
      visit_mail.tell_tenants(db, edit tx, half_day, [id])
    }
  }
}

// What the caretaker saw was left to do in a visit.
pub data Remaining { half_day: HalfDay, job_ids: List<Text> }

// allow(mass-assignment): A HalfDay only names a time.
export mutation call_off(_: Staff, edit db: State, edit tx: Tx, seen: Seen<Remaining>) {
  claim shows_only_to_tenants_of(seen.value.job_ids, old db, db)
  claim only_takes_off(old db, db)

  half_day = seen.value.half_day
  visit =
    db.visits.get(half_day) else fail calls.not_found("That visit has been called off already.")
  job_ids = visit.planned_ids()
  seen.check_unchanged(Remaining { half_day, job_ids })
  for id in job_ids {
    invariant only_takes_off(old db, db)
    invariant every listed in job_ids { db.visits.row(half_day)?.stops.has(listed) == true }

    progress.end_booking(edit db, id, :taken_off)
  }

  visit_mail.tell_tenants(db, edit tx, half_day, job_ids)

  // A visit in which some work was marked stays in the diary.
  if db.booked_minutes(half_day) == 0 { db.visits.remove(half_day) }
}

// Each job is as it was, or has been taken off its visit and is waiting again.
spec fn only_takes_off(before: State, after: State) -> Bool {
  every id: Text {
    match (before.repairs.row(id), after.repairs.row(id)) {
      (some(was), some(now)) if now != was => now.status is :waiting
        and now.attempts.size == was.attempts.size + 1
        and now.attempts.last()?.outcome is some(:taken_off)
      (was, now) => now == was
    }
  }
}
