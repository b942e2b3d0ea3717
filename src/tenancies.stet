// Who lives where. A tenant names their apartment, and the caretaker confirms it.
import calls { Seen }
import server/backend { Now, Staff, Tx, User }
import ./buildings
import ./calendar { Calendar }
import ./progress
import ./rows { Apartment, Home }
import ./state { State }

pub data Tenancy { tenant_id: Text, building: Text, apartment: Text, is_confirmed: Bool }

pub fn of(db: State, tenant_id: Str) -> Tenancy? {
  Home { building_id, apartment, is_confirmed } = try db.homes.get(tenant_id)
  Tenancy { tenant_id, building: buildings.name_of(db, building_id), apartment, is_confirmed }
}

export mutation ask(user: User, edit db: State, building_id: Text, apartment: Apartment) {
  if db.homes.get(user.id)?.is_confirmed == true {
    fail calls.forbidden("Your home is already confirmed. If you've moved, tell the caretaker.")
  }

  if not db.buildings.has(building_id) {
    fail calls.invalid("Choose your building.", field: "building_id")
  }

  db.homes.put(user.id, Home { building_id, apartment })
}

export mutation confirm(_: Staff, edit db: State, seen: Seen<Tenancy>) {
  check_unchanged(db, seen)
  _ = db.homes.update(seen.value.tenant_id, home => { home.is_confirmed = true })
}

// This is for a tenant who has moved out, and for a newcomer who never lived there.
export mutation end(_: Staff, edit db: State, edit tx: Tx, now: Now, seen: Seen<Tenancy>) {
  claim if succeeds {
    db.open_repair_ids(seen.value.tenant_id).is_empty()
      and not db.home_times.has(seen.value.tenant_id)
  }

  claim progress.adds_no_work(old db, db) and progress.keeps_unmarked(old db, db, db.calendar(now))

  check_unchanged(db, seen)
  (tenant_id, calendar) = (seen.value.tenant_id, db.calendar(now))
  check_visits_are_marked(db, tenant_id, calendar)
  progress.withdraw_all_access(edit db, edit tx, tenant_id, calendar)
  progress.cancel_all(edit db, tenant_id)
  db.homes.remove(tenant_id)
  prove not db.home_times.has(tenant_id)
  prove db.open_repair_ids(tenant_id).first() is none
}

// Once they've left, a job that was done could never be reopened to say so.
fn check_visits_are_marked(db: State, tenant_id: Str, calendar: Calendar) {
  claim succeeds == every id: Text { db.repair_of(tenant_id, id)?.awaits_mark(calendar) is none }

  for id in db.open_repair_ids(tenant_id) {
    half_day = db.repairs.get(id)?.awaits_mark(calendar) else continue
    fail calls.invalid("First mark what got done on {half_day.label()}.")
  }
}

fn check_unchanged(db: State, seen: Seen<Tenancy>) {
  current = of(db, seen.value.tenant_id) else fail calls.not_found("They no longer live here.")
  seen.check_unchanged(current)
}
