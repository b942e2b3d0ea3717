// The buildings that the caretaker travels between.
import calls { Edit }
import unicode
import server/backend { Staff, Tx, User }
import ./rows { Address, Building, BuildingName }
import ./state { State }

pub data Details { name: BuildingName, address: Address }
pub data ListedBuilding { key id: Text, details: Details }

pub fn by_name(db: State) -> List<ListedBuilding> {
  claim succeeds and every id: Text {
    db.buildings.has(id) == any it in result { it.id == id }
  }

  listed = db.buildings.all().keys().map(id => ListedBuilding { id, details: find(db, id) })
  listed.sorted_by(building => name_key(building.details.name))
}

pub fn name_of(db: State, id: Str) -> Text { db.buildings.get(id)?.name else "" }

pub fn find(db: State, id: Str) -> Details {
  building = db.buildings.get(id) else fail calls.not_found("There's no such building.")
  Details { name: building.name, address: building.address }
}

// A newcomer needs this list too, to say where they live.
export query list(_user: User, db: State) -> List<ListedBuilding> { by_name(db) }

export mutation add(_: Staff, edit db: State, edit tx: Tx, details: Details) -> Text {
  id = tx.new_id()
  save(edit db, id, details)
  id
}

export mutation update(_: Staff, edit db: State, id: Text, change: Edit<Details>) -> Details {
  details = change.over(find(db, id))
  save(edit db, id, details)
  details
}

fn save(edit db: State, id: Str, details: Details) {
  name = name_key(details.name)
  if by_name(db).any(other => other.id != id and name_key(other.details.name) == name) {
    fail calls.invalid("Another building has that name.", field: "name")
  }

  db.buildings.put(id, Building { name: details.name, address: details.address })
}

// A browser draws any run of spaces as one.
fn name_key(name: Str) -> Text { unicode.name_key(unicode.words(name).join(" ")) }
