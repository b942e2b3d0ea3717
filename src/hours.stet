// When the caretaker works.
import calls
import text_search
import tzdata
import server/backend { Now, Staff }
import ../share/half_days { HalfDay, Part, length_text }
import ./access
import ./calendar { Calendar }
import ./rows { Weekday, WorkingMinutes }
import ./state { State }

pub data UsualDay { weekday: Weekday, morning: Int, afternoon: Int }
pub data Shift { half_day: HalfDay, minutes: Int, is_usual: Bool, has_begun: Bool }
pub data Schedule { usual_week: List<UsualDay>, shifts: List<Shift>, time_zone: Text }

export query schedule(_: Staff, db: State, now: Now) -> Schedule {
  var usual_week = List<UsualDay>()
  for weekday in 1..=7 {
    usual_week.push(UsualDay {
      weekday,
      morning: db.usual_minutes(weekday, :morning),
      afternoon: db.usual_minutes(weekday, :afternoon),
    })
  }

  calendar = db.calendar(now)
  shifts = calendar.half_days().map(half_day => Shift {
    half_day,
    minutes: db.working_minutes(half_day),
    is_usual: db.working_minutes(half_day) == usual_for(db, half_day),
    has_begun: calendar.has_begun(half_day),
  })

  Schedule { usual_week, shifts, time_zone: db.time_zone }
}

fn usual_for(db: State, half_day: HalfDay) -> Int {
  db.usual_minutes(half_day.date.weekday(), half_day.part())
}

export mutation set_usual(
  _: Staff,
  edit db: State,
  now: Now,
  weekday: Weekday,
  part: Part,
  minutes: WorkingMinutes,
) {
  db.usual_hours.put((weekday, part.name), minutes)
  check_visits_fit(db, now)
}

// allow(mass-assignment): A HalfDay only names a time.
export mutation set(
  _: Staff,
  edit db: State,
  now: Now,
  half_day: HalfDay,
  minutes: WorkingMinutes,
) {
  if not db.calendar(now).is_coming(half_day) {
    fail calls.invalid("You can only change a half day that's to come in the next two weeks.")
  }

  if minutes == usual_for(db, half_day) {
    db.special_hours.remove(half_day)
  } else {
    db.special_hours.put(half_day, minutes)
  }

  check_visits_fit(db, now)
}

export query time_zones(_: Staff, search: Text) -> List<Text> {
  var found = tzdata.names()
    .filter(name => text_search.contains(name.replace("_", " "), search.replace("_", " ")))
  found.truncate(min(found.size, 20))
  found
}

export mutation set_time_zone(staff: Staff, edit db: State, now: Now, name: Text) {
  if tzdata.load(name) is none {
    fail calls.invalid("There's no such time zone.", field: "name")
  }

  db.time_zone = name
  check_visits_fit(db, now)
  check_bookings_have_access(db, staff, db.calendar(now))
}

// Putting the clocks back can revive a visit that was over, and whose access has since ended.
fn check_bookings_have_access(db: State, staff: Staff, calendar: Calendar) {
  claim succeeds == every id: Text { db.can_reach(id, calendar) }

  for id in db.repairs.all().keys() {
    repair = access.job(db, staff, id)
    half_day = repair.needs_someone_home(calendar) else continue
    if not access.home_times(db, staff, repair.tenant_id).has(half_day) {
      fail calls.invalid("First mark what got done on {half_day.label()}.")
    }
  }
}

// Failing here undoes the change.
fn check_visits_fit(db: State, now: Moment) {
  half_day = db.overbooked(now) else return
  booked = length_text(db.booked_minutes(half_day))
  fail calls.invalid("You have {booked} booked on {half_day.label()}. Shorten that visit first.")
}
