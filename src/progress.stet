// How a repair moves from one status to another, with its visit kept in step. The callers have
// checked who is asking.
import time { Date }
import ../share/half_days { HalfDay }
import ./rows { Attempt, JobMinutes, Outcome, Repair, Status, Stop, Visit }
import ./state { State }

pub fn book(edit db: State, id: Str, repair: Repair, half_day: HalfDay, minutes: JobMinutes) {
  var visit = db.visits.get(half_day) else Visit { building_id: repair.building_id }
  visit.stops[id] = Stop { minutes }
  db.visits.put(half_day, visit)
  db.repairs.put(id, Repair { ..repair, status: :booked(half_day) })
}

// If the repair is booked, it goes back to waiting, in the place that it had before.
pub fn end_booking(edit db: State, id: Str, outcome: Outcome) {
  var repair = db.repairs.get(id) else return
  half_day = repair.booked_for() else return
  _ = db.visits.update(half_day, visit => {
    if edit visit.stops.get(id) is some(stop) and stop.outcome is :planned {
      stop.outcome = outcome
    }
  })

  repair.status = :waiting
  repair.attempts.push(Attempt { half_day, outcome })
  db.repairs.put(id, repair)
}

pub fn finish(edit db: State, id: Str, date: Date) {
  end_booking(edit db, id, :done)
  close(edit db, id, :done(date))
}

pub fn cancel(edit db: State, id: Str) {
  end_booking(edit db, id, :canceled)
  close(edit db, id, :canceled)
}

// Permission to use the key ends with the repair.
fn close(edit db: State, id: Str, status: Status) {
  _ = db.repairs.update(id, repair => {
    repair.status = status
    repair.may_use_key = false
  })
}

// Takes off their visits the tenant's jobs that need someone home at any other time than these.
pub fn drop_unreachable(edit db: State, tenant_id: Str, home_times: [HalfDay]) {
  for id in db.open_repair_ids(tenant_id) {
    needed = db.repairs.get(id)?.needs_someone_home() else continue
    if not home_times.has(needed) { end_booking(edit db, id, :withdrawn) }
  }
}

// This is for a tenant who can no longer withdraw it themselves.
pub fn withdraw_all_access(edit db: State, tenant_id: Str) {
  db.home_times.remove(tenant_id)
  for id in db.open_repair_ids(tenant_id) {
    end_booking(edit db, id, :withdrawn)
    _ = db.repairs.update(id, repair => { repair.may_use_key = false })
  }
}
