// The mornings and afternoons when a tenant can open the door.
import calls
import server/backend { Now, User }
import server/private_rows { Private }
import ../share/half_days { HalfDay }
import ./access
import ./calendar { Calendar }
import ./progress
import ./rows { Repair }
import ./state { State }

// This says nothing of where the caretaker is booked, which would show when a neighbor is home.
pub data Tick {
  half_day: HalfDay,
  is_home: Bool,
  has_begun: Bool,
  has_ended: Bool,
  is_worked: Bool,
}

// A newcomer's page awaits this too, so they get no half days in place of a refusal.
export query mine(user: User, db: State, now: Now) -> List<Tick> {
  if not access.has_calendar(db, user) { return [] }
  (calendar, times) = (db.calendar(now), access.own_home_times(db, user))
  calendar.half_days().map(half_day => Tick {
    half_day,
    is_home: times.has(half_day),
    has_begun: calendar.has_begun(half_day),
    has_ended: calendar.has_ended(half_day),
    is_worked: db.working_minutes(half_day) > 0,
  })
}

// If this would end a booking that the tenant hasn't agreed to give up, it saves nothing, and
// returns that booking's half day to ask them about.
// allow(mass-assignment): A HalfDay only names a time.
export mutation set(
  user: User,
  edit db: State,
  now: Now,
  half_day: HalfDay,
  is_home: Bool,
  gives_up: HalfDay? = none,
) -> HalfDay? {
  claim progress.keeps_bookings(old db, db, gives_up)
  claim if succeeds and result is none {
    db.is_home(user.id, half_day) == is_home and db.is_home_for_bookings(user.id, db.calendar(now))
  }

  // They're only asked about a booking that would be left with no way in, and only until they
  // agree.
  claim if succeeds and result is some(asked) {
    identical(db, old db)
      and asked != gives_up
      and (if asked == half_day { not is_home } else { not db.is_home(user.id, asked) })
      and any id: Text {
        db.repair_of(user.id, id)?.needs_someone_home(db.calendar(now)) == asked
      }
  }

  claim every other: HalfDay {
    if other != half_day and db.is_home(user.id, other) { (old db).is_home(user.id, other) }
  }

  claim if not is_home and (old db).homes.row(user.id)?.is_confirmed == true { succeeds }

  _ = access.confirmed_home(db, user)
  calendar = db.calendar(now)
  if is_home and not calendar.is_coming(half_day) {
    fail calls.invalid("You can only tick a half day that's to come in the next two weeks.")
  }

  own = access.own_repairs(db, user)
  var times = worth_keeping(access.own_home_times(db, user), own, calendar)
  times.retain(other => other != half_day)
  if is_home { times.push(half_day) }
  if booking_at_stake(own, times, gives_up, calendar) is some(at_stake) { return at_stake }

  save(edit db, user.id, times, calendar)
  prove db.calendar(now) == calendar
  prove every other: HalfDay { db.is_home(user.id, other) == times.has(other) }
  prove every id: Text {
    if db.repair_of(user.id, id)?.needs_someone_home(calendar) is some(needed) { times.has(needed) }
  }

  none
}

// Past days are dropped, so that no record of someone's habits builds up. One stays for as long as
// its visit hasn't been marked.
fn worth_keeping(times: [HalfDay], own: [(Text, Repair)], calendar: Calendar) -> List<HalfDay> {
  booked = own.filter_map(((_, repair)) => repair.booked_for())
  times.filter(half_day => half_day.date >= calendar.today or booked.has(half_day))
}

// A half day whose booking these times would leave with no way in, and that isn't being given up.
fn booking_at_stake(
  own: [(Text, Repair)],
  times: [HalfDay],
  gives_up: HalfDay?,
  calendar: Calendar,
) -> HalfDay? {
  relied_on = own.filter_map(((_, repair)) => repair.needs_someone_home(calendar))
  relied_on.first_where(half_day => not times.has(half_day) and half_day != gives_up)
}

// This also ends each booking that the times leave with no way in.
fn save(edit db: State, tenant_id: Text, times: List<HalfDay>, calendar: Calendar) {
  progress.drop_unreachable(edit db, tenant_id, times, calendar)
  db.home_times.put(tenant_id, Private(tenant_id, times))
}
