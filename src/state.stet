// What the server saves, and the rules that it follows. Rows are held in memory, and each change is
// synced to a log on disk before the reply is sent.
import server/members
import server/private_rows { Private }
import server/saved_state
import server/store
import ../share/half_days { HalfDay, Part, half_day_minutes }
import ./calendar { Calendar }
import ./roles { Role }
import ./rows { Building, Home, Paragraph, Repair, RepairIndexes, UserName, Visit, WorkingMinutes }

pub type State {
  pub names: store.Table<Text, UserName> = store.Table(),  // by user id
  pub buildings: store.Table<Text, Building> = store.Table(),
  pub homes: store.Table<Text, Home> = store.Table(),  // by tenant id
  pub repairs: store.Table<Text, Repair, store.InMemory, RepairIndexes> = store.Table(),
  pub visits: store.Table<HalfDay, Visit> = store.Table(),  // so there's one in a half day at most

  // When each tenant will be home, by their id. Only access.stet can look inside a private row.
  pub home_times: store.Table<Text, Private<List<HalfDay>>> = store.Table(),
  pub notes: store.Table<Text, Private<Paragraph>> = store.Table(),  // by repair id

  pub time_zone: Text = "UTC",

  // The usual week is keyed by the weekday and the Part's name. A single half day can differ from
  // it.
  pub usual_hours: store.Table<(Int, Text), WorkingMinutes> = store.Table(),
  pub special_hours: store.Table<HalfDay, WorkingMinutes> = store.Table(),
}

pub State is store.Tables

pub fn State.calendar(self, now: Moment) -> Calendar { Calendar(@time_zone, now) }

pub fn State.open_repair_ids(self, tenant_id: Str) -> List<Text> {
  @repairs.all_with_key(it => it.open_for_tenant, tenant_id).keys()
}

// Until the caretaker says otherwise, they work in full from Monday to Friday.
pub fn State.usual_minutes(self, weekday: Int, part: Part) -> WorkingMinutes {
  @usual_hours.get((weekday, part.name)) else if weekday <= 5 { half_day_minutes } else { 0 }
}

pub fn State.working_minutes(self, half_day: HalfDay) -> WorkingMinutes {
  @special_hours.get(half_day) else @usual_minutes(half_day.date.weekday(), half_day.part())
}

pub fn State.booked_minutes(self, half_day: HalfDay) -> Int {
  @visits.get(half_day)?.minutes() else 0
}

// The first coming half day that has more work booked than the caretaker has hours.
pub fn State.overbooked(self, now: Moment) -> HalfDay? {
  calendar = @calendar(now)
  for half_day in calendar.half_days() {
    if calendar.is_coming(half_day) and @booked_minutes(half_day) > @working_minutes(half_day) {
      return half_day
    }
  }

  none
}

pub const database = saved_state.Database<State>.new()

// Users sign in with an email address that they've shown is theirs. Their session is in a cookie.
pub const store_options: saved_state.Options = saved_state.Options {
  members: members.Options {
    token_transport: :cookie,
    names: :confirmed_emails,
    // This lets a manager who leaves be removed by another.
    top_role: Role.manager.rank(),
  },
}

pub State is saved_state.Stored {
  keeps_members = true
  keeps_jobs = true
  staff_role = Role.caretaker.rank()  // The lowest rank for an export that takes `Staff`.

  // This runs after every change, whichever mutation made it. If a rule is broken, nothing is
  // saved.
  fn rules(before: State, after: State, edit tx: saved_state.Tx) {
    // A new table won't compile until it's listed here.
    State {
      names,
      buildings,
      homes,
      repairs,
      visits,
      home_times,
      notes,
      time_zone,
      usual_hours,
      special_hours,
    } = after

    is_caretaker = tx.role >= Role.caretaker.rank()

    only_own_name = names.all_changes(before.names, (id, _, _) => id == tx.user_id)
    tx.guard_rule("only the caretaker can set someone else's name", is_caretaker or only_own_name)

    desk_is_untouched = buildings.all_changes(before.buildings, (_, _, _) => false)
      and usual_hours.all_changes(before.usual_hours, (_, _, _) => false)
      and special_hours.all_changes(before.special_hours, (_, _, _) => false)
      and notes.all_changes(before.notes, (_, _, _) => false)
      and repairs.all_changes(before.repairs, (_, was, now) => was?.minutes == now?.minutes)
      and time_zone == before.time_zone
    kept_desk = tx.keeps_rule("only the caretaker runs the desk", is_caretaker or desk_is_untouched)
    proved require kept_desk

    is_just_asking = homes.all_changes(before.homes, (id, old_home, new_home) => {
      id == tx.user_id and old_home?.is_confirmed != true and new_home?.is_confirmed != true
    })

    kept_homes = tx.keeps_rule(
      "only the caretaker settles where someone lives",
      is_caretaker or is_just_asking,
    )
    proved require kept_homes

    only_own_repairs =
      repairs.all_old_rows(before.repairs, repair => repair.tenant_id == tx.user_id)
    kept_repairs =
      tx.keeps_rule("a tenant can't change a neighbor's repair", is_caretaker or only_own_repairs)
    proved require kept_repairs

    is_own_home = repairs.all_new_values(
      before.repairs,
      repair => (repair.tenant_id, repair.home()),
      ((tenant_id, home)) => tenant_id == tx.user_id and homes.get(tenant_id) == home,
    )
    kept_reports =
      tx.keeps_rule("a repair is only reported by someone who lives there", is_own_home)
    proved require kept_reports

    is_own_key = repairs.all_new_values(
      before.repairs,
      repair => (repair.tenant_id, repair.may_use_key),
      ((tenant_id, may_use_key)) => not may_use_key or tenant_id == tx.user_id,
    )
    kept_keys = tx.keeps_rule("only the tenant can allow the use of their key", is_own_key)
    proved require kept_keys

    // The caretaker can only clear them, for someone who has left.
    only_own_times = home_times.all_changes(before.home_times, (id, _, times) => {
      id == tx.user_id or (is_caretaker and times is none)
    })

    kept_times = tx.keeps_rule("only the tenant can say that they're home", only_own_times)
    proved require kept_times

    is_booked_ahead = repairs.all_new_values(
      before.repairs,
      repair => repair.booked_for(),
      booked => {
        half_day = booked else return true
        is_caretaker and not after.calendar(tx.now).has_begun(half_day)
      },
    )
    kept_bookings = tx.keeps_rule("only the caretaker books a job, and only ahead", is_booked_ahead)
    proved require kept_bookings

    visits_fit = visits.all_changes(before.visits, (half_day, _, _) => {
      after.booked_minutes(half_day)
        <= max(before.booked_minutes(half_day), after.working_minutes(half_day))
    })

    tx.guard_rule(
      "a visit fits the caretaker's hours",
      visits_fit and after.overbooked(tx.now) is none,
    )
  }

  // These are tested after every change too, and on all the rows that a new release starts with.
  fn invariants(before: State, after: State, edit checks: saved_state.Checks) {
    State { repairs, visits, home_times, .. } = after

    is_booked_with_access = repairs.all_new_values(
      before.repairs,
      repair => (repair.tenant_id, repair.needs_someone_home()),
      ((tenant_id, needed)) => after.is_home_if_needed(tenant_id, needed),
    )
    kept_access = checks.keeps_rule("a job is only booked with access", is_booked_with_access)
    proved require kept_access

    keeps_access = home_times.all_changes(before.home_times, (tenant_id, _, _) => {
      open = repairs.all_with_key(it => it.open_for_tenant, tenant_id).values()
      open.all(repair => after.is_home_if_needed(tenant_id, repair.needs_someone_home()))
    })

    checks.guard_rule("a job doesn't stay booked once its time is unticked", keeps_access)

    repairs_agree = repairs.all_changes(before.repairs, (id, was, now) => {
      [was?.booked_for(), now?.booked_for()].all(
        booked => after.agrees_on(id, booked else return true)
      )
    })

    visits_agree = visits.all_changes(before.visits, (half_day, was, now) => {
      ids = (was?.stops.keys() else []) + (now?.stops.keys() else [])
      ids.all(id => after.agrees_on(id, half_day))
    })

    checks.guard_rule(
      "a job is planned in just the visit that it's booked for",
      repairs_agree and visits_agree,
    )
  }
}

fn State.is_home_if_needed(self, tenant_id: Str, needed: HalfDay?) -> Bool {
  half_day = needed else return true
  stored = @home_times.get(tenant_id) else return false
  stored.read(private_rows.read_as(tenant_id)) is some(times) and times.has(half_day)
}

fn State.agrees_on(self, repair_id: Str, half_day: HalfDay) -> Bool {
  repair = @repairs.get(repair_id) else return false
  is_booked = repair.booked_for() == half_day
  if @visits.get(half_day) is some(visit)
      and visit.stops.get(repair_id) is some(stop)
      and stop.outcome is :planned {
    is_booked and repair.minutes == stop.minutes and repair.building_id == visit.building_id
  } else {
    not is_booked
  }
}
