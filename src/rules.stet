// The conditions of `State.rules` and `State.invariants`, in their order. Each compares the State
// before a change with the State after it.
//
// Four are `inline`, because the prover otherwise loses track of them in the mutations' loops.
part of state

// ## The desk and its people

fn sets_own_name(before: State, after: State, user_id: Str) -> Bool {
  after.names.all_changes(before.names, (id, _, _) => id == user_id)
}

fn leaves_desk_alone(before: State, after: State) -> Bool {
  leaves_hours_alone(before, after)
    and after.buildings.all_changes(before.buildings, (_, _, _) => false)
    and after.notes.all_changes(before.notes, (_, _, _) => false)
    and after.repairs.all_changes(before.repairs, (_, was, now) => was?.minutes == now?.minutes)
    and after.repairs.all_new_values(
      before.repairs,
      it => it.status,
      status => status is not :done(_),
    )
}

fn leaves_hours_alone(before: State, after: State) -> Bool {
  after.usual_hours.all_changes(before.usual_hours, (_, _, _) => false)
    and after.special_hours.all_changes(before.special_hours, (_, _, _) => false)
    and after.time_zone == before.time_zone
}

fn only_asks_for_home(before: State, after: State, user_id: Str) -> Bool {
  after.homes.all_changes(before.homes, (id, was, now) => {
    id == user_id and was?.is_confirmed != true and now?.is_confirmed != true
  })
}

// ## Reports

fn edits_own_repairs(before: State, after: State, user_id: Str) -> Bool {
  after.repairs.all_old_rows(before.repairs, repair => repair.tenant_id == user_id)
}

inline fn reports_for_own_home(before: State, after: State) -> Bool {
  after.repairs.all_new_values(
    before.repairs,
    repair => (repair.tenant_id, repair.home()),
    ((tenant_id, home)) => after.homes.get(tenant_id) == home,
  )
}

fn says_who_reported(before: State, after: State, user_id: Str, is_caretaker: Bool) -> Bool {
  after.repairs.all_changes(before.repairs, (_, was, now) => {
    (none, some(added)) = (was, now) else return true
    if added.tenant_id == user_id { return not added.is_reported_by_caretaker }
    is_caretaker and added.is_reported_by_caretaker
  })
}

// The tenant reads the title and details, so they're where a note could be copied later.
fn keeps_reports(before: State, after: State) -> Bool {
  after.repairs.all_changes(before.repairs, (_, old_repair, new_repair) => {
    (some(was), some(now)) = (old_repair, new_repair) else return true
    now.tenant_id == was.tenant_id
      and now.home() == was.home()
      and now.title == was.title
      and now.details == was.details
      and now.is_reported_by_caretaker == was.is_reported_by_caretaker
  })
}

inline fn reports_within_limit(before: State, after: State, now: Moment) -> Bool {
  after.repairs.all_new_values(
    before.repairs,
    repair => (repair.tenant_id, repair.reported),
    ((tenant_id, reported)) => {
      reported == now and before.reports_since(tenant_id, now - 24h * 30) < 60
    },
  )
}

// The limit above counts the repairs from before the change, so it depends on this.
fn adds_one_repair_at_most(before: State, after: State) -> Bool {
  after.repairs.size() <= before.repairs.size() + 1
}

// ## The key

fn allows_own_key(before: State, after: State, user_id: Str) -> Bool {
  after.repairs.all_new_values(
    before.repairs,
    repair => (repair.tenant_id, repair.may_use_key),
    ((tenant_id, may_use_key)) => not may_use_key or tenant_id == user_id,
  )
}

fn closes_without_key(before: State, after: State) -> Bool {
  after.repairs.all_new_values(
    before.repairs,
    repair => repair.may_use_key and not repair.is_open(),
    has_stale_key => not has_stale_key,
  )
}

// ## Urgency

fn decides_no_urgency(before: State, after: State) -> Bool {
  after.repairs.all_changes(before.repairs, (_, was, now) => {
    repair = now else return true
    match (was?.urgency else :ordinary, repair.urgency) {
      (earlier, :ordinary) => earlier is :ordinary or not repair.is_open()
      (:ordinary, :asked) => true
      (earlier, later) => later == earlier
    }
  })
}

// A request is remembered for as long as its repair is open, so that it can't be made again.
fn asks_once(before: State, after: State, user_id: Str) -> Bool {
  after.repairs.all_changes(before.repairs, (_, was, now) => {
    repair = now else return true
    earlier = was?.urgency else :ordinary
    if repair.urgency == earlier or not repair.is_open() { return true }
    if repair.urgency is :asked { return earlier is :ordinary and repair.tenant_id == user_id }
    repair.urgency.was_asked == earlier.was_asked
  })
}

fn closes_as_ordinary(before: State, after: State) -> Bool {
  after.repairs.all_new_values(
    before.repairs,
    repair => repair.is_open() or repair.urgency is :ordinary,
    is_allowed => is_allowed,
  )
}

// ## Times at home

// The caretaker can only clear someone's times, as when they leave.
fn ticks_own_times(before: State, after: State, user_id: Str, is_caretaker: Bool) -> Bool {
  after.home_times.all_changes(before.home_times, (id, _, times) => {
    id == user_id or (is_caretaker and times is none)
  })
}

inline fn opens_for_own_home(before: State, after: State) -> Bool {
  after.repairs.all_new_values(
    before.repairs,
    repair => (repair.tenant_id, repair.home(), repair.is_open()),
    ((tenant_id, home, is_open)) => not is_open or after.homes.get(tenant_id) == home,
  )
}

fn ticks_for_confirmed_home(before: State, after: State) -> Bool {
  after.home_times.all_changes(before.home_times, (id, _, times) => {
    times is none or after.homes.get(id)?.is_confirmed == true
  })
}

// ## Bookings, and their way in by a tick or the key

inline fn books_ahead(before: State, after: State, now: Moment, is_caretaker: Bool) -> Bool {
  after.repairs.all_new_values(
    before.repairs,
    repair => repair.booked_for(),
    booked => {
      half_day = booked else return true
      is_caretaker and not after.calendar(now).has_begun(half_day)
    },
  )
}

fn books_with_access(before: State, after: State, now: Moment) -> Bool {
  after.repairs.all_new_values(
    before.repairs,
    repair => (repair.tenant_id, repair.needs_someone_home(after.calendar(now))),
    ((tenant_id, needed)) => after.is_home_if_needed(tenant_id, needed),
  )
}

fn unticks_cleanly(before: State, after: State, now: Moment) -> Bool {
  calendar = after.calendar(now)
  after.home_times.all_changes(
    before.home_times,
    (id, _, _) => after.is_home_for_bookings(id, calendar),
  )
}

fn changes_zone_cleanly(before: State, after: State, now: Moment) -> Bool {
  after.time_zone == before.time_zone or after.can_reach_bookings(after.calendar(now))
}

pub fn State.is_home_for_bookings(self, tenant_id: Text, calendar: Calendar) -> Bool {
  claim result == every id: Text {
    @is_home_if_needed(tenant_id, @repair_of(tenant_id, id)?.needs_someone_home(calendar))
  }

  @open_repair_ids(tenant_id)
    .all(id => @is_home_if_needed(tenant_id, @repairs.get(id)?.needs_someone_home(calendar)))
}

fn State.can_reach_bookings(self, calendar: Calendar) -> Bool {
  claim result == every id: Text { @can_reach(id, calendar) }

  @repairs.all().keys().all(id => {
    repair = @repairs.get(id) else panic("its key was just listed")
    @is_home_if_needed(repair.tenant_id, repair.needs_someone_home(calendar))
  })
}

pub spec fn State.can_reach(self, id: Text, calendar: Calendar) -> Bool {
  repair = @repairs.row(id) else return true
  @is_home_if_needed(repair.tenant_id, repair.needs_someone_home(calendar))
}

fn State.is_home_if_needed(self, tenant_id: Str, needed: HalfDay?) -> Bool {
  half_day = needed else return true
  @has_ticked(tenant_id, half_day)
}

// ## Visits

fn only_leaves_visits(before: State, after: State, user_id: Str) -> Bool {
  after.visits.all_changes(before.visits, (_, old_visit, new_visit) => {
    (some(was), some(now)) = (old_visit, new_visit) else return false
    now.building_id == was.building_id
      and now.stops.keys() == was.stops.keys()
      and was.stops.all((id, stop) => {
        now.stops.get(id) == stop
          or (before.repairs.get(id)?.tenant_id == user_id and is_given_up(stop, now.stops.get(id)))
      })
  })
}

fn is_given_up(was: Stop, now: Stop?) -> Bool {
  was.outcome is :planned
    and now is some(stop)
    and stop.outcome is :withdrawn | :canceled
    and stop.minutes == was.minutes
}

fn waits_for_marks(before: State, after: State, now: Moment, is_caretaker: Bool) -> Bool {
  calendar = after.calendar(now)
  after.repairs.all_changes(before.repairs, (_, was, repair) => {
    half_day = was?.booked_for() else return true
    if not calendar.has_ended(half_day) or repair?.booked_for() == half_day { return true }
    is_caretaker
      and (repair?.attempts.size else 0) > (was?.attempts.size else 0)
      and repair?.attempts.last()?.outcome is some(:done | :unfinished | :no_answer | :taken_off)
  })
}

// A visit can be overfilled by adding to it, or by cutting the hours.
fn visits_fit(before: State, after: State, now: Moment) -> Bool {
  additions_fit = after.visits.all_changes(before.visits, (half_day, _, _) => {
    booked = after.booked_minutes(half_day)
    booked <= before.booked_minutes(half_day) or booked <= after.working_minutes(half_day)
  })

  additions_fit and (leaves_hours_alone(before, after) or after.overbooked(now) is none)
}

fn replaces_only_empty_visits(before: State, after: State) -> Bool {
  after.visits.all_changes(before.visits, (half_day, old_visit, new_visit) => {
    (some(was), some(now)) = (old_visit, new_visit) else return true
    now.building_id == was.building_id or before.booked_minutes(half_day) == 0
  })
}

// ## Invariants

fn bookings_agree(before: State, after: State) -> Bool {
  repairs_agree = after.repairs.all_changes(before.repairs, (id, was, now) => {
    half_days = [was?.booked_for(), now?.booked_for()].filter_map(it => it)
    half_days.all(half_day => after.agrees_on(id, half_day))
  })

  visits_agree = after.visits.all_changes(before.visits, (half_day, was, now) => {
    ids = (was?.stops.keys() else []) + (now?.stops.keys() else [])
    ids.all(id => after.agrees_on(id, half_day))
  })

  repairs_agree and visits_agree
}

fn State.agrees_on(self, repair_id: Str, half_day: HalfDay) -> Bool {
  repair = @repairs.get(repair_id) else return false
  is_booked = repair.booked_for() == half_day
  if @visits.get(half_day) is some(visit)
      and visit.stops.get(repair_id) is some(stop)
      and stop.outcome is :planned {
    is_booked and repair.minutes == stop.minutes and repair.building_id == visit.building_id
  } else {
    not is_booked
  }
}

fn moves_cleanly(before: State, after: State) -> Bool {
  after.homes.all_changes(before.homes, (id, was, now) => {
    if was?.is_confirmed != true or was == now { return true }
    after.open_repair_ids(id).is_empty() and not after.home_times.has(id)
  })
}
