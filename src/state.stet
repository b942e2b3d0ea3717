// What the server saves, and the rules that it follows. Rows are held in memory, and each change is
// synced to a log on disk before the reply is sent.
part rules

import server/members
import server/private_rows { Private }
import server/saved_state
import server/store
import ../share/half_days { HalfDay, Part, half_day_minutes }
import ./calendar { Calendar }
import ./roles { Role }
import ./rows {
  Building, Home, Paragraph, Repair, RepairIndexes, Stop, UserName, Visit, WorkingMinutes,
}

pub type State {
  pub names: store.Table<Text, UserName> = store.Table(),  // by user id
  pub buildings: store.Table<Text, Building> = store.Table(),
  pub homes: store.Table<Text, Home> = store.Table(),  // by tenant id
  pub repairs: store.Table<Text, Repair, store.InMemory, RepairIndexes> = store.Table(),
  pub visits: store.Table<HalfDay, Visit> = store.Table(),  // so there's one in a half day at most

  // When each tenant will be home, by their id. main.stet lists what may read a private row.
  pub home_times: store.Table<Text, Private<List<HalfDay>>> = store.Table(),
  pub notes: store.Table<Text, Private<Paragraph>> = store.Table(),  // by repair id

  pub time_zone: Text = "UTC",

  // The usual week is by weekday and the Part's name. Special hours override it for one half day.
  pub usual_hours: store.Table<(Int, Text), WorkingMinutes> = store.Table(),
  pub special_hours: store.Table<HalfDay, WorkingMinutes> = store.Table(),
}

pub State is store.Tables

pub fn State.calendar(self, now: Moment) -> Calendar { Calendar(@time_zone, now) }

pub fn State.repair_ids(self, tenant_id: Str) -> List<Text> {
  claim every id: Text { result.has(id) == (@repair_of(tenant_id, id) is not none) }
  claim every j in 0..result.size {
    every i in 0..j { result[i] < result[j] }
  }

  @repairs.all_with_key(it => it.tenant, tenant_id).keys()
}

pub fn State.open_repair_ids(self, tenant_id: Str) -> List<Text> {
  claim every id: Text {
    result.has(id) == (@repair_of(tenant_id, id)?.is_open() == true)
  }

  claim every j in 0..result.size {
    every i in 0..j { result[i] < result[j] }
  }

  @repairs.all_with_key(it => it.open_for_tenant, tenant_id).keys()
}

// This counts closed repairs too, since their rows are kept for good.
pub fn State.reports_since(self, tenant_id: Str, since: Moment) -> Int {
  newest_first = @repairs.all_with_key(it => it.tenant, tenant_id).reversed().to_list()
  newest_first.count(((_, repair)) => repair.reported > since)
}

// The repair, if it's this tenant's.
pub spec fn State.repair_of(self, tenant_id: Str, id: Text) -> Repair? {
  repair = try @repairs.row(id)
  if repair.tenant_id == tenant_id { repair } else { none }
}

// Ids settle a tie, since they're given out in order.
pub spec fn State.is_older(self, id: Text, other_id: Text) -> Bool {
  (some(repair), some(other)) = (@repairs.row(id), @repairs.row(other_id)) else return false
  repair.reported < other.reported or (repair.reported == other.reported and id < other_id)
}

// For claims. Code outside this module gets a tenant's times from access.stet.
pub spec fn State.is_home(self, tenant_id: Text, half_day: HalfDay) -> Bool {
  @has_ticked(tenant_id, half_day)
}

fn State.has_ticked(self, tenant_id: Str, half_day: HalfDay) -> Bool {
  stored = @home_times.get(tenant_id) else return false
  stored.read(private_rows.read_as(tenant_id)) is some(times) and times.has(half_day)
}

// Until the caretaker says otherwise, they work in full from Monday to Friday.
pub fn State.usual_minutes(self, weekday: Int, part: Part) -> WorkingMinutes {
  @usual_hours.get((weekday, part.name)) else if weekday <= 5 { half_day_minutes } else { 0 }
}

// The rule that a visit fits shares the next two with the code that fills it, so each has claims.
pub fn State.working_minutes(self, half_day: HalfDay) -> WorkingMinutes {
  spec weekday = half_day.date.weekday()
  spec usual =
    @usual_hours.row((weekday, if half_day.is_afternoon { "afternoon" } else { "morning" }))
  claim match (@special_hours.row(half_day), usual) {
    (some(minutes), _) | (none, some(minutes)) => result == minutes
    (none, none) => result == if weekday is 6 | 7 { 0 } else { 4 * 60 }
  }

  @special_hours.get(half_day) else @usual_minutes(half_day.date.weekday(), half_day.part())
}

pub fn State.booked_minutes(self, half_day: HalfDay) -> Int {
  claim result == (@visits.row(half_day)?.stops.values().sum(rows.work_in) else 0)

  @visits.get(half_day)?.minutes() else 0
}

// The building that has this half day. A visit with no job planned or marked holds nothing.
pub fn State.booked_building(self, half_day: HalfDay) -> Text? {
  visit = try @visits.get(half_day)
  if visit.minutes() > 0 { visit.building_id } else { none }
}

// The first visit still to come that has more work booked than the caretaker has hours. This looks
// past the calendar's end, since a change of time zone can leave a visit there.
pub fn State.overbooked(self, now: Moment) -> HalfDay? {
  claim if result is some(half_day) { @is_overbooked(now, half_day) }
  claim if result is none {
    every half_day: HalfDay { not @is_overbooked(now, half_day) }
  }

  calendar = @calendar(now)
  for half_day in @visits.all().keys() {
    if calendar.has_begun(half_day) { continue }
    if @booked_minutes(half_day) > @working_minutes(half_day) { return half_day }
  }

  none
}

spec fn State.is_overbooked(self, now: Moment, half_day: HalfDay) -> Bool {
  not @calendar(now).has_begun(half_day) and @booked_minutes(half_day) > @working_minutes(half_day)
}

pub const database = saved_state.Database<State>.new()

// Users sign in with an email address that they've shown is theirs. Their session is in a cookie.
pub const store_options: saved_state.Options = saved_state.Options {
  members: members.Options {
    token_transport: :cookie,
    names: :confirmed_emails,
    // This lets a manager who leaves be removed by another.
    top_role: Role.manager.rank(),
  },
}

pub State is saved_state.Stored {
  keeps_members = true
  keeps_jobs = true
  staff_role = Role.caretaker.rank()  // The lowest rank for an export that takes `Staff`.

  // This runs after every change, and nothing is saved if a rule is broken. Those with a
  // `proved require` are also proved for every mutation. rules.stet has each rule's condition,
  // under the same heading.
  fn rules(before: State, after: State, edit tx: saved_state.Tx) {
    // A new table won't compile until it's listed here, which is the time to give it a rule.
    State {
      names: _,
      buildings: _,
      homes: _,
      repairs: _,
      visits: _,
      home_times: _,
      notes: _,
      time_zone: _,
      usual_hours: _,
      special_hours: _,
    } = after

    is_caretaker = tx.role >= Role.caretaker.rank()

    // ## The desk and its people

    kept_names = tx.keeps_rule(
      "only the caretaker can set someone else's name",
      is_caretaker or sets_own_name(before, after, tx.user_id),
    )
    proved require kept_names

    kept_desk = tx.keeps_rule(
      "only the caretaker runs the desk",
      is_caretaker or leaves_desk_alone(before, after),
    )
    proved require kept_desk

    kept_homes = tx.keeps_rule(
      "only the caretaker settles where someone lives",
      is_caretaker or only_asks_for_home(before, after, tx.user_id),
    )
    proved require kept_homes

    // ## Reports

    kept_repairs = tx.keeps_rule(
      "a tenant can't change a neighbor's repair",
      is_caretaker or edits_own_repairs(before, after, tx.user_id),
    )
    proved require kept_repairs

    kept_reports = tx.keeps_rule(
      "a repair is only reported for someone who lives there",
      reports_for_own_home(before, after),
    )
    proved require kept_reports

    kept_reporters = tx.keeps_rule(
      "only the caretaker reports for someone else, and the repair says so",
      says_who_reported(before, after, tx.user_id, is_caretaker),
    )
    proved require kept_reporters

    kept_as_reported = tx.keeps_rule("a report never changes", keeps_reports(before, after))
    proved require kept_as_reported

    kept_pace = tx.keeps_rule(
      "a tenant adds up to 60 repairs in 30 days",
      reports_within_limit(before, after, tx.now),
    )
    proved require kept_pace

    tx.guard_rule("repairs are added one at a time", adds_one_repair_at_most(before, after))

    // ## The key

    kept_keys = tx.keeps_rule(
      "only the tenant can allow the use of their key",
      allows_own_key(before, after, tx.user_id),
    )
    proved require kept_keys

    kept_closing = tx.keeps_rule(
      "permission to use the key ends with the repair",
      closes_without_key(before, after),
    )
    proved require kept_closing

    // ## Urgency

    kept_urgency = tx.keeps_rule(
      "only the caretaker decides what's urgent",
      is_caretaker or decides_no_urgency(before, after),
    )
    proved require kept_urgency

    kept_requests = tx.keeps_rule(
      "only its tenant asks to hurry a repair, and only once",
      asks_once(before, after, tx.user_id),
    )
    proved require kept_requests

    kept_fresh_start =
      tx.keeps_rule("urgency ends with the repair", closes_as_ordinary(before, after))
    proved require kept_fresh_start

    // ## Times at home

    kept_times = tx.keeps_rule(
      "only the tenant can say that they're home",
      ticks_own_times(before, after, tx.user_id, is_caretaker),
    )
    proved require kept_times

    kept_doors = tx.keeps_rule(
      "only a confirmed home has times, or gets a repair reopened",
      opens_for_own_home(before, after) and ticks_for_confirmed_home(before, after),
    )
    proved require kept_doors

    // ## Bookings, and their way in by a tick or the key

    kept_bookings = tx.keeps_rule(
      "only the caretaker books a job, and only ahead",
      books_ahead(before, after, tx.now, is_caretaker),
    )
    proved require kept_bookings

    kept_access =
      tx.keeps_rule("a job is only booked with access", books_with_access(before, after, tx.now))
    proved require kept_access

    kept_unticking = tx.keeps_rule(
      "a job doesn't stay booked once its time is unticked",
      unticks_cleanly(before, after, tx.now),
    )
    proved require kept_unticking

    kept_zone = tx.keeps_rule(
      "a new time zone doesn't bring back a booking that has no access",
      changes_zone_cleanly(before, after, tx.now),
    )
    proved require kept_zone

    // ## Visits

    kept_visits = tx.keeps_rule(
      "a tenant can only take their own planned job off a visit",
      is_caretaker or only_leaves_visits(before, after, tx.user_id),
    )
    proved require kept_visits

    kept_marks = tx.keeps_rule(
      "a visit that's over keeps its jobs until the caretaker marks them",
      waits_for_marks(before, after, tx.now, is_caretaker),
    )
    proved require kept_marks

    kept_hours =
      tx.keeps_rule("a visit fits the caretaker's hours", visits_fit(before, after, tx.now))
    proved require kept_hours

    kept_buildings = tx.keeps_rule(
      "only an emptied visit gives way to another building",
      replaces_only_empty_visits(before, after),
    )
    proved require kept_buildings
  }

  // These are tested after every change too, and on all the rows that a new release starts with.
  fn invariants(before: State, after: State, edit checks: saved_state.Checks) {
    checks.guard_rule(
      "a job is planned in just the visit that it's booked for",
      bookings_agree(before, after),
    )

    kept_moving = checks.keeps_rule(
      "someone who moves leaves no open repairs or times",
      moves_cleanly(before, after),
    )
    proved require kept_moving
  }
}
