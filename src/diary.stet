// The confirmed visits, as the caretaker reads them.
import time
import server/backend { Now, Staff }
import ../share/half_days { HalfDay }
import ./access
import ./buildings
import ./calendar { Calendar }
import ./jobs { Job }
import ./rows { Outcome, Visit }
import ./state { State }

const days_remembered = 30

pub data DiaryStop {
  job: Job,
  minutes: Int,
  outcome: Outcome,
  takes_time: Bool,

  // The caretaker has to use the key in this visit. That's never so of a stop that's marked or has
  // come off, even if its job is now booked by key for another visit.
  by_key: Bool,
}

pub data Entry {
  half_day: HalfDay,
  building_id: Text,
  building: buildings.Details,
  available: Int,
  has_begun: Bool,
  stops: List<DiaryStop>,
}

// In order of time. An old visit is listed for as long as one of its jobs hasn't been marked.
export query entries(staff: Staff, db: State, now: Now) -> List<Entry> {
  calendar = db.calendar(now)
  access.visits(db, staff).filter_map(((half_day, visit)) => {
    is_old = time.days_between(half_day.date, calendar.today) > days_remembered
    if is_old and visit.planned_ids().is_empty() { return none }
    entry(db, staff, calendar, half_day, visit)
  })
}

fn entry(db: State, staff: Staff, calendar: Calendar, half_day: HalfDay, visit: Visit) -> Entry {
  // The caretaker is never told to let themselves in without permission.
  claim if succeeds {
    every stop in result.stops {
      if stop.by_key or stop.job.may_use_key { db.repairs.row(stop.job.id)?.may_use_key == true }
    }
  }

  var stops = List<DiaryStop>()
  for id, stop in visit.stops {
    job = jobs.describe(db, staff, calendar, id, access.job(db, staff, id))
    by_key = stop.outcome is :planned and job.is_booked_by_key
    stops.push(DiaryStop {
      job,
      minutes: stop.minutes,
      outcome: stop.outcome,
      takes_time: stop.outcome.takes_time,
      by_key,
    })
  }

  Entry {
    half_day,
    building_id: visit.building_id,
    building: buildings.find(db, visit.building_id),
    // The usual hours may have been cut since a past visit.
    available: max(db.working_minutes(half_day), visit.minutes()),
    has_begun: calendar.has_begun(half_day),
    stops,
  }
}
