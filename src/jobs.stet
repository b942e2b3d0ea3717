// Repairs as the caretaker sees them, with their lengths and private notes.
import calls { Edit, Seen }
import json { Json }
import server/backend { Now, Staff }
import server/private_rows { Private }
import ../share/half_days { HalfDay }
import ./access
import ./account
import ./buildings
import ./calendar { Calendar }
import ./progress
import ./repairs { max_open_repairs }
import ./rows { Attempt, JobMinutes, Paragraph, Repair, Status, Urgency }
import ./secrecy
import ./state { State }

pub data Job {
  key id: Text,
  title: Text,
  details: Text,
  building: Text,
  apartment: Text,
  tenant: Text,
  reported: Moment,
  is_reported_by_caretaker: Bool,
  status: Status,
  urgency: Urgency,
  attempts: List<Attempt>,
  minutes: Int?,
  notes: Paragraph,

  // The tenant allows the key, whether or not it will be needed.
  may_use_key: Bool,

  // It's booked for a half day that the tenant hasn't ticked, so the caretaker has to use that key.
  // This is only about the booking that it has now, and not about a proposal or an earlier visit.
  is_booked_by_key: Bool,

  // The coming half days in which the tenant is home and the caretaker works.
  home_times: List<HalfDay>,

  // The most minutes that the caretaker works in any coming half day in which it can be reached,
  // whatever is booked then.
  longest_shift: Int,
}

pub Job is Json { is_booked_by_key as "by_key" }

pub fn describe(db: State, staff: Staff, calendar: Calendar, id: Str, repair: Repair) -> Job {
  claim result.minutes == repair.minutes and result.status == repair.status
  claim result.urgency == repair.urgency
  claim result.is_booked_by_key
    == (repair.status is :booked(booked)
      and repair.may_use_key
      and not db.is_home(repair.tenant_id, booked))
  claim every half_day: HalfDay {
    minutes_with_access(db, calendar, repair, half_day) <= result.longest_shift
  }

  claim result.longest_shift == 0 or any half_day: HalfDay {
    minutes_with_access(db, calendar, repair, half_day) == result.longest_shift
  }

  Repair { title, details, apartment, reported, status, minutes, may_use_key, .. } = repair
  ticked = access.home_times(db, staff, repair.tenant_id)
  home_times =
    ticked.filter(half_day => calendar.is_coming(half_day) and db.working_minutes(half_day) > 0)
  reachable = if may_use_key {
    calendar.half_days().filter(it => calendar.is_coming(it))
  } else {
    home_times
  }

  prove every half_day: HalfDay {
    if minutes_with_access(db, calendar, repair, half_day) > 0 { reachable.has(half_day) }
  }

  Job {
    id,
    title,
    details,
    building: buildings.name_of(db, repair.building_id),
    apartment,
    tenant: account.name_of(db, repair.tenant_id),
    reported,
    is_reported_by_caretaker: repair.is_reported_by_caretaker,
    status,
    urgency: repair.urgency,
    attempts: repair.attempts,
    minutes,
    notes: access.notes(db, staff, id),
    may_use_key,
    is_booked_by_key: may_use_key and status is :booked(half_day) and not ticked.has(half_day),
    home_times: home_times.sorted(),
    longest_shift: reachable.map(half_day => db.working_minutes(half_day)).max() else 0,
  }
}

spec fn minutes_with_access(
  db: State,
  calendar: Calendar,
  repair: Repair,
  half_day: HalfDay,
) -> Int {
  has_access = repair.may_use_key or db.is_home(repair.tenant_id, half_day)
  if has_access and calendar.is_coming(half_day) { db.working_minutes(half_day) } else { 0 }
}

export query list(staff: Staff, db: State, now: Now, is_closed: Bool) -> List<Job> {
  found = if is_closed {
    access.closed_jobs(db, staff)
  } else {
    db.buildings.all().keys().flat_map(id => access.open_jobs(db, staff, id))
  }

  calendar = db.calendar(now)
  found.map(((id, repair)) => describe(db, staff, calendar, id, repair))
}

export query one(staff: Staff, db: State, now: Now, id: Text) -> Job {
  describe(db, staff, db.calendar(now), id, access.job(db, staff, id))
}

export mutation set_length(staff: Staff, edit db: State, id: Text, minutes: JobMinutes) {
  repair = access.job(db, staff, id)
  if not repair.is_open() { fail calls.invalid("That repair is closed.") }
  if repair.status is :booked(_) {
    fail calls.invalid("That job is booked. Take it off its visit to change its length.")
  }

  db.repairs.put(id, Repair { ..repair, minutes })
}

// What the caretaker saw when they chose urgent or ordinary.
pub data JobUrgency { id: Text, urgency: Urgency }

export mutation set_urgent(staff: Staff, edit db: State, seen: Seen<JobUrgency>, is_urgent: Bool) {
  spec id = seen.value.id
  spec was = (old db).repairs.row(id)
  claim succeeds == (was?.is_open() == true and was?.urgency == seen.value.urgency)
  claim if succeeds {
    db.repairs.row(id) is some(now)
      and now.urgency.is_urgent == is_urgent
      and now.urgency is not :asked
  }

  // No booking changes, and no neighbor can tell.
  claim db.repairs.row(id)?.status == was?.status and identical(db.visits, (old db).visits)
  claim db.repairs.differs_only_at((old db).repairs, id)
  claim secrecy.shows_only_to_tenants_of([id], old db, db)

  repair = access.job(db, staff, seen.value.id)
  if not repair.is_open() { fail calls.invalid("That repair is closed.") }
  seen.check_unchanged(JobUrgency { ..seen.value, urgency: repair.urgency })
  db.repairs.put(seen.value.id, Repair { ..repair, urgency: repair.urgency.decided(is_urgent) })
}

export mutation set_notes(
  staff: Staff,
  edit db: State,
  id: Text,
  change: Edit<Paragraph>,
) -> Paragraph {
  claim every tenant_id: Text { secrecy.look_alike(tenant_id, old db, db) }

  _ = access.job(db, staff, id)
  notes = change.over(access.notes(db, staff, id))
  db.notes.put(id, Private(access.notes_owner, notes))
  notes
}

// What the caretaker saw when they chose to close or reopen a job.
pub data JobStatus { id: Text, status: Status }

// This is for a job that was done in passing, or that needs no visit after all.
// allow(mass-assignment): The status is only compared.
export mutation close(
  staff: Staff,
  edit db: State,
  now: Now,
  seen: Seen<JobStatus>,
  is_done: Bool,
) {
  id = seen.value.id
  if unchanged_job(db, staff, seen).status is not :waiting {
    fail calls.invalid(
      "Only a job that's waiting can be closed here. Mark a booked one in its visit."
    )
  }

  if is_done {
    progress.finish(edit db, id, db.calendar(now).today)
  } else {
    progress.cancel(edit db, id)
  }
}

// allow(mass-assignment): The status is only compared.
export mutation reopen(staff: Staff, edit db: State, seen: Seen<JobStatus>) {
  repair = unchanged_job(db, staff, seen)
  if repair.is_open() { fail calls.invalid("That job is open already.") }
  if db.homes.get(repair.tenant_id) != repair.home() {
    fail calls.invalid("Its tenant has moved out, so whoever lives there now has to report it.")
  }

  if db.repairs.count_by(it => it.open_for_tenant, repair.tenant_id) >= max_open_repairs {
    fail calls.invalid("Its tenant has {max_open_repairs} open repairs. Close one of those first.")
  }

  db.repairs.put(seen.value.id, Repair { ..repair, status: :waiting })
}

fn unchanged_job(db: State, staff: Staff, seen: Seen<JobStatus>) -> Repair {
  id = seen.value.id
  repair = access.job(db, staff, id)
  seen.check_unchanged(JobStatus { id, status: repair.status })
  repair
}
