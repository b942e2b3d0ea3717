// Confirming a visit, marking what got done in it, and calling it off.
part visits_proofs

import calls { Seen }
import server/backend { Staff, Tx }
import ../share/half_days { HalfDay }
import ./access
import ./account
import ./buildings
import ./fairness { is_current }
import ./progress { carries_out }
import ./proposals { Proposal }
import ./secrecy { shows_only_to_tenants_of }
import ./state { State }
import ./visit_mail

// Books and takes off just what the caretaker saw, or nothing at all.
// allow(mass-assignment): A HalfDay only names a time.
export mutation confirm(staff: Staff, edit db: State, edit tx: Tx, seen: Seen<Proposal>) {
  claim succeeds == can_confirm(old db, old tx.now, seen.value)
  claim if succeeds { carries_out(old db, db, seen.value) } else { identical(db, old db) }
  claim shows_only_to_tenants_of(seen.value.job_ids(), old db, db)

  // The first two claims seem to cover these harms, but they trust fairness.stet to say what a
  // right list is, and these would catch a mistake there. The last is also needed to prove the rule
  // that a job is only booked with access.
  claim if succeeds {
    db.booked_minutes(seen.value.half_day) <= db.working_minutes(seen.value.half_day)
  }

  claim keeps_work(old db, db, seen.value)
  claim keeps_marks(old db, db)
  claim books_only_with_access(old db, db)

  check_can_confirm(db, staff, tx.now, seen)
  proof fairness.current_is_safe(db, seen.value)
  progress.carry_out(edit db, seen.value)
  proof safe_list_keeps_work(old db, db, seen.value)
  proof safe_list_keeps_marks(old db, db, seen.value)
  proof safe_list_has_access(old db, db, seen.value)
  visit_mail.tell_tenants(db, edit tx, seen.value.half_day, seen.value.job_ids())
}

fn check_can_confirm(db: State, staff: Staff, now: Moment, seen: Seen<Proposal>) {
  claim succeeds == can_confirm(db, now, seen.value)

  Proposal { building_id, half_day, stops, .. } = seen.value
  prove if can_confirm(db, now, seen.value) { fairness.is_safe(db, seen.value) } by {
    fairness.current_is_safe(db, seen.value)
  }

  check_is_free(db, now, building_id, half_day)
  if stops.is_empty() { fail calls.invalid("A visit needs at least one job.") }
  for stop in stops { check_is_bookable(db, staff, stop.job_id, half_day) }

  // This follows the refusals that can say what has changed.
  current = proposals.current(db, staff, building_id, half_day)
  prove if is_current(db, seen.value) { seen.value == current } by {
    fairness.only_one_is_current(db, seen.value, current)
  }

  seen.check_unchanged(
    current,
    message: "That proposal has changed since you saw it. Look at the new list.",
  )
}

fn check_is_free(db: State, now: Moment, building_id: Str, half_day: HalfDay) {
  calendar = db.calendar(now)
  if calendar.has_begun(half_day) { fail calls.invalid("That half day has already begun.") }
  if not calendar.is_coming(half_day) { fail calls.invalid("You can only plan two weeks ahead.") }
  if db.booked_building(half_day) is some(booked) and booked != building_id {
    fail calls.invalid("You're already booked at {buildings.name_of(db, booked)} then.")
  }
}

fn check_is_bookable(db: State, staff: Staff, id: Str, half_day: HalfDay) {
  repair = access.job(db, staff, id)
  if not repair.is_open() { fail calls.invalid("“{repair.title}” has been closed.") }
  if repair.status is :booked(_) { fail calls.invalid("“{repair.title}” is already booked.") }
  if not repair.may_use_key and not access.home_times(db, staff, repair.tenant_id).has(half_day) {
    tenant = account.name_of(db, repair.tenant_id)
    fail calls.invalid("{tenant} has withdrawn access for “{repair.title}”, so nothing was booked.")
  }
}

pub type Mark = done | unfinished | no_answer | taken_off

// allow(mass-assignment): A HalfDay only names a time.
export mutation mark(
  staff: Staff,
  edit db: State,
  edit tx: Tx,
  half_day: HalfDay,
  id: Text,
  chosen: Mark,
) {
  claim shows_only_to_tenants_of([id], old db, db)
  claim succeeds
    == ((old db).repairs.row(id)?.booked_for() == half_day
      and (chosen is :taken_off or (old db).calendar(old tx.now).has_begun(half_day)))
  claim if succeeds {
    db.repairs.row(id) is some(marked)
      and marked.reported == (old db).repairs.row(id)?.reported
      and if chosen is :done {
        marked.status == :done(half_day.date)
      } else {
        marked.status is :waiting
      }
  }

  repair = access.job(db, staff, id)
  if repair.booked_for() != half_day {
    fail calls.invalid("“{repair.title}” has been marked already, or has come off this visit.")
  }

  if chosen is not :taken_off and not db.calendar(tx.now).has_begun(half_day) {
    fail calls.invalid("That visit hasn't begun yet.")
  }

  match chosen {
    :done => progress.finish(edit db, id, half_day.date)
    :unfinished => progress.end_booking(edit db, id, :unfinished)
    :no_answer => progress.end_booking(edit db, id, :no_answer)
    :taken_off => {
      progress.end_booking(edit db, id, :taken_off)
      visit_mail.tell_tenants(db, edit tx, half_day, [id])
    }
  }
}

// What the caretaker saw was left to do in a visit.
pub data Remaining { half_day: HalfDay, job_ids: List<Text> }

// allow(mass-assignment): A HalfDay only names a time.
export mutation call_off(_: Staff, edit db: State, edit tx: Tx, seen: Seen<Remaining>) {
  claim shows_only_to_tenants_of(seen.value.job_ids, old db, db)
  claim only_takes_off(old db, db)

  half_day = seen.value.half_day
  visit =
    db.visits.get(half_day) else fail calls.not_found("That visit has been called off already.")
  job_ids = visit.planned_ids()
  seen.check_unchanged(Remaining { half_day, job_ids })
  for id in job_ids {
    invariant only_takes_off(old db, db)
    invariant every listed in job_ids { db.visits.row(half_day)?.stops.has(listed) == true }

    progress.end_booking(edit db, id, :taken_off)
  }

  visit_mail.tell_tenants(db, edit tx, half_day, job_ids)

  // A visit in which some work was marked stays in the diary.
  if db.booked_minutes(half_day) == 0 { db.visits.remove(half_day) }
}
