// What the server saves, and the rules that it follows. Rows are held in memory, and each change is
// synced to a log on disk before the reply is sent.
import server/members
import server/private_rows { Private }
import server/saved_state
import server/store
import ../share/half_days { HalfDay, Part, half_day_minutes }
import ./calendar { Calendar }
import ./roles { Role }
import ./rows { Building, Home, Paragraph, Repair, RepairIndexes, UserName, WorkingMinutes }

pub type State {
  pub names: store.Table<Text, UserName> = store.Table(),  // by user id
  pub buildings: store.Table<Text, Building> = store.Table(),
  pub homes: store.Table<Text, Home> = store.Table(),  // by tenant id
  pub repairs: store.Table<Text, Repair, store.InMemory, RepairIndexes> = store.Table(),

  // When each tenant will be home, by their id. Only access.stet can look inside a private row.
  pub home_times: store.Table<Text, Private<List<HalfDay>>> = store.Table(),
  pub notes: store.Table<Text, Private<Paragraph>> = store.Table(),  // by repair id

  pub time_zone: Text = "UTC",

  // The usual week is keyed by the weekday and the Part's name. A single half day can differ from
  // it.
  pub usual_hours: store.Table<(Int, Text), WorkingMinutes> = store.Table(),
  pub special_hours: store.Table<HalfDay, WorkingMinutes> = store.Table(),
}

pub State is store.Tables

pub fn State.calendar(self, now: Moment) -> Calendar { Calendar(@time_zone, now) }

pub fn State.open_repair_ids(self, tenant_id: Str) -> List<Text> {
  @repairs.all_with_key(it => it.open_for_tenant, tenant_id).keys()
}

// Until the caretaker says otherwise, they work in full from Monday to Friday.
pub fn State.usual_minutes(self, weekday: Int, part: Part) -> WorkingMinutes {
  @usual_hours.get((weekday, part.name)) else if weekday <= 5 { half_day_minutes } else { 0 }
}

pub fn State.working_minutes(self, half_day: HalfDay) -> WorkingMinutes {
  @special_hours.get(half_day) else @usual_minutes(half_day.date.weekday(), half_day.part())
}

pub const database = saved_state.Database<State>.new()

// Users sign in with an email address that they've shown is theirs. Their session is in a cookie.
pub const store_options: saved_state.Options = saved_state.Options {
  members: members.Options {
    token_transport: :cookie,
    names: :confirmed_emails,
    // This lets a manager who leaves be removed by another.
    top_role: Role.manager.rank(),
  },
}

pub State is saved_state.Stored {
  keeps_members = true
  keeps_jobs = true
  staff_role = Role.caretaker.rank()  // The lowest rank for an export that takes `Staff`.

  // This runs after every change, whichever mutation made it. If a rule is broken, nothing is
  // saved.
  fn rules(before: State, after: State, edit tx: saved_state.Tx) {
    // A new table won't compile until it's listed here.
    State {
      names,
      buildings,
      homes,
      repairs,
      home_times,
      notes,
      time_zone,
      usual_hours,
      special_hours,
    } = after

    is_caretaker = tx.role >= Role.caretaker.rank()

    only_own_name = names.all_changes(before.names, (id, _, _) => id == tx.user_id)
    tx.guard_rule("only the caretaker can set someone else's name", is_caretaker or only_own_name)

    desk_is_untouched = buildings.all_changes(before.buildings, (_, _, _) => false)
      and usual_hours.all_changes(before.usual_hours, (_, _, _) => false)
      and special_hours.all_changes(before.special_hours, (_, _, _) => false)
      and notes.all_changes(before.notes, (_, _, _) => false)
      and repairs.all_changes(before.repairs, (_, was, now) => was?.minutes == now?.minutes)
      and time_zone == before.time_zone
    kept_desk = tx.keeps_rule("only the caretaker runs the desk", is_caretaker or desk_is_untouched)
    proved require kept_desk

    is_just_asking = homes.all_changes(before.homes, (id, old_home, new_home) => {
      id == tx.user_id and old_home?.is_confirmed != true and new_home?.is_confirmed != true
    })

    kept_homes = tx.keeps_rule(
      "only the caretaker settles where someone lives",
      is_caretaker or is_just_asking,
    )
    proved require kept_homes

    only_own_repairs =
      repairs.all_old_rows(before.repairs, repair => repair.tenant_id == tx.user_id)
    kept_repairs =
      tx.keeps_rule("a tenant can't change a neighbor's repair", is_caretaker or only_own_repairs)
    proved require kept_repairs

    is_own_home = repairs.all_new_values(
      before.repairs,
      repair => (repair.tenant_id, repair.home()),
      ((tenant_id, home)) => tenant_id == tx.user_id and homes.get(tenant_id) == home,
    )
    kept_reports =
      tx.keeps_rule("a repair is only reported by someone who lives there", is_own_home)
    proved require kept_reports

    is_own_key = repairs.all_new_values(
      before.repairs,
      repair => (repair.tenant_id, repair.may_use_key),
      ((tenant_id, may_use_key)) => not may_use_key or tenant_id == tx.user_id,
    )
    kept_keys = tx.keeps_rule("only the tenant can allow the use of their key", is_own_key)
    proved require kept_keys

    // The caretaker can only clear them, for someone who has left.
    only_own_times = home_times.all_changes(before.home_times, (id, _, times) => {
      id == tx.user_id or (is_caretaker and times is none)
    })

    kept_times = tx.keeps_rule("only the tenant can say that they're home", only_own_times)
    proved require kept_times
  }
}
