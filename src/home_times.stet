// The mornings and afternoons when a tenant can open the door.
import calls
import server/backend { Now, User }
import server/private_rows { Private }
import ../share/half_days { HalfDay }
import ./access
import ./progress
import ./state { State }

// This says nothing of where the caretaker is booked, which would show when a neighbor is home.
pub data Tick {
  half_day: HalfDay,
  is_home: Bool,
  has_begun: Bool,
  has_ended: Bool,
  is_worked: Bool,
}

// A newcomer's page awaits this too, so they get no half days in place of a refusal.
export query mine(user: User, db: State, now: Now) -> List<Tick> {
  if not access.has_calendar(db, user) { return [] }
  (calendar, times) = (db.calendar(now), access.own_home_times(db, user))
  calendar.half_days().map(half_day => Tick {
    half_day,
    is_home: times.has(half_day),
    has_begun: calendar.has_begun(half_day),
    has_ended: calendar.has_ended(half_day),
    is_worked: db.working_minutes(half_day) > 0,
  })
}

// If this would end a booking that the tenant hasn't agreed to give up, it saves nothing, and
// returns that booking's half day to ask them about.
// allow(mass-assignment): A HalfDay only names a time.
export mutation set(
  user: User,
  edit db: State,
  now: Now,
  half_day: HalfDay,
  is_home: Bool,
  gives_up: HalfDay? = none,
) -> HalfDay? {
  claim progress.keeps_bookings(old db, db, gives_up)
  claim if succeeds and result is none {
    db.is_home(user.id, half_day) == is_home and db.is_home_for_bookings(user.id, db.calendar(now))
  }

  // They're only asked about a booking that would be left with no way in, and only until they
  // agree.
  claim if succeeds and result is some(asked) {
    identical(db, old db)
      and asked != gives_up
      and (if asked == half_day { not is_home } else { not db.is_home(user.id, asked) })
      and any id: Text {
        db.repair_of(user.id, id)?.needs_someone_home(db.calendar(now)) == asked
      }
  }

  claim every other: HalfDay {
    if other != half_day and db.is_home(user.id, other) { (old db).is_home(user.id, other) }
  }

  claim if not is_home and (old db).homes.row(user.id)?.is_confirmed == true { succeeds }

  _ = access.confirmed_home(db, user)
  calendar = db.calendar(now)
  if is_home and not calendar.is_coming(half_day) {
    fail calls.invalid("You can only tick a half day that's to come in the next two weeks.")
  }

  // Past days are dropped, so that no record of someone's habits builds up. One stays for as long
  // as its visit hasn't been marked.
  own = access.own_repairs(db, user)
  booked = own.filter_map(((_, repair)) => repair.booked_for())
  var times = access.own_home_times(db, user)
  times.retain(other => other != half_day and (other.date >= calendar.today or booked.has(other)))
  if is_home { times.push(half_day) }
  relied_on = own.filter_map(((_, repair)) => repair.needs_someone_home(calendar))
  if relied_on.first_where(it => not times.has(it) and it != gives_up) is some(at_stake) {
    return at_stake
  }

  progress.drop_unreachable(edit db, user.id, times, calendar)
  spec saved = times
  db.home_times.put(user.id, Private(user.id, times))
  prove db.calendar(now) == calendar
  prove every other: HalfDay { db.is_home(user.id, other) == saved.has(other) }
  prove every id: Text {
    if db.repair_of(user.id, id)?.needs_someone_home(calendar) is some(needed) { saved.has(needed) }
  }

  none
}
