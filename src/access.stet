// Who may see and do what. Queries and mutations get their rows from these functions, and don't
// test the user themselves. An export that takes `Staff` is for caretakers and managers alone.
import calls
import server/backend { Staff, User }
import server/private_rows
import ../share/half_days { HalfDay }
import ./roles { Role }
import ./rows { Home, Paragraph, Repair, Visit }
import ./state { State }

pub fn is_caretaker(user: User) -> Bool { user.role >= Role.caretaker.rank() }
pub fn is_manager(user: User) -> Bool { user.role >= Role.manager.rank() }

// ## For a tenant

// Anyone can join, so only a confirmed tenant's calendar may show when the caretaker works.
pub fn has_calendar(db: State, user: User) -> Bool { db.homes.get(user.id)?.is_confirmed == true }

pub fn confirmed_home(db: State, user: User) -> Home {
  if db.homes.get(user.id) is some(home) and home.is_confirmed { return home }
  fail calls.forbidden("The caretaker has to confirm where you live first.")
}

// A neighbor's repair gets the same answer as one that doesn't exist.
pub fn own_repair(db: State, user: User, id: Str) -> Repair {
  if db.repairs.get(id) is some(repair) and repair.tenant_id == user.id { return repair }
  fail calls.not_found("There's no such repair.")
}

// Newest first, with their ids.
pub fn own_repairs(db: State, user: User) -> List<(Text, Repair)> {
  claim every (id, repair) in result { db.repair_of(user.id, id) == repair }
  claim every id: Text {
    if db.repair_of(user.id, id) is some(repair) { result.has((id, repair)) }
  }

  claim every j in 0..result.size {
    every i in 0..j { result[j].0 < result[i].0 }
  }

  db.repairs.all_with_key(it => it.tenant, user.id).reversed().to_list()
}

pub fn own_home_times(db: State, user: User) -> List<HalfDay> {
  stored = db.home_times.get(user.id) else return []
  stored.read(private_rows.read_as(user.id)) else []
}

// ## For the caretaker
// Only the server library can make a Staff, so a tenant's export has none to pass to these.

pub fn job(db: State, _staff: Staff, id: Str) -> Repair {
  db.repairs.get(id) else fail calls.not_found("There's no such repair.")
}

// Oldest first, with their ids.
pub fn open_jobs(db: State, _staff: Staff, building_id: Str) -> List<(Text, Repair)> {
  claim every (id, repair) in result {
    db.repairs.row(id) == repair and repair.building_id == building_id and repair.is_open()
  }

  claim every id: Text {
    if db.repairs.row(id) is some(repair)
        and repair.building_id == building_id
        and repair.is_open() {
      any (listed, _) in result { listed == id }
    }
  }

  claim every j in 0..result.size {
    every i in 0..j { db.is_older(result[i].0, result[j].0) }
  }

  in_building = db.repairs.all_with_key(it => it.open_in_building, building_id).to_list()
  in_building.sorted_by(((_, repair)) => repair.reported)
}

// Oldest first, with their ids.
pub fn waiting_urgent_jobs(db: State, _staff: Staff) -> List<(Text, Repair)> {
  claim every (id, repair) in result {
    db.repairs.row(id) == repair and repair.status is :waiting and repair.urgency.is_urgent
  }

  claim every id: Text {
    if db.repairs.row(id) is some(repair)
        and repair.status is :waiting
        and repair.urgency.is_urgent {
      any (listed, _) in result { listed == id }
    }
  }

  claim every j in 0..result.size {
    every i in 0..j { db.is_older(result[i].0, result[j].0) }
  }

  urgent = db.repairs.all_with_key(it => it.waiting_by_urgency, true).to_list()
  urgent.sorted_by(((_, repair)) => repair.reported)
}

pub fn closed_jobs(db: State, _staff: Staff) -> List<(Text, Repair)> {
  db.repairs.all().to_list().filter(((_, repair)) => not repair.is_open())
}

pub fn visits(db: State, _staff: Staff) -> List<(HalfDay, Visit)> { db.visits.all().to_list() }

pub fn home_times(db: State, _staff: Staff, tenant_id: Str) -> List<HalfDay> {
  stored = db.home_times.get(tenant_id) else return []
  stored.read(private_rows.read_as(tenant_id)) else []
}

// Notes belong to the desk, so every caretaker can read them.
pub const notes_owner = "the desk"

pub fn notes(db: State, _staff: Staff, repair_id: Str) -> Paragraph {
  stored = db.notes.get(repair_id) else return ""
  stored.read(private_rows.read_as(notes_owner)) else ""
}
