// The desks that the tests start from.
import server/scenarios { TestClient, wait }
import ./helpers {
  add_building, add_job, afternoon, allow_key, book, job, make_urgent, morning, reported,
  reported_for, signed_in, tenant, tick,
}
import ./jobs

// Kit is the caretaker. Ann and Bo live in Alder House.
pub data Cast { kit: TestClient, alder: Text, ann: TestClient, bo: TestClient }

pub fn cast() -> Cast {
  kit = signed_in("admin")
  alder = add_building(kit, "Alder House")
  Cast { ann: tenant(kit, "ann", alder, "1A"), bo: tenant(kit, "bo", alder, "2B"), kit, alder }
}

pub data Estate {
  kit: TestClient,
  ann: TestClient,
  bo: TestClient,
  cy: TestClient,
  alder: Text,
  mill: Text,
}

// Most scenes start from this. Everyone is home on Wednesday afternoon, when Alder House has 270
// minutes of work that can be reached, which is more than fits. The fan has no length yet, and
// the caretaker reported the bulb.
pub fn estate() -> Estate {
  Cast { kit, alder, ann, bo } = cast()
  mill = add_building(kit, "Mill Yard")
  cy = tenant(kit, "cy", mill, "7")
  _ = add_job(kit, ann, "Tap", 60)
  _ = add_job(kit, bo, "Window", 150)
  _ = add_job(kit, cy, "Boiler", 120)
  _ = add_job(kit, bo, "Door", 45, may_use_key: true)
  kit.send(Server.jobs.set_length(reported_for(kit, "ann", "Bulb"), 15))
  _ = reported(ann, "Fan")
  tick(ann, [morning(2), afternoon(3)])
  tick(bo, [afternoon(3), morning(4)])
  tick(cy, [afternoon(1), afternoon(3)])
  Estate { kit, ann, bo, cy, alder, mill }
}

pub data Rivals { kit: TestClient, ann: TestClient, bo: TestClient, alder: Text, mill: Text }

// Two buildings want the same half day. Ann has an hour's work in Alder House, and Bo has four in
// Mill Yard. Both are home only on Wednesday afternoon.
pub fn rivals() -> Rivals {
  kit = signed_in("admin")
  (alder, mill) = (add_building(kit, "Alder House"), add_building(kit, "Mill Yard"))
  (ann, bo) = (tenant(kit, "ann", alder, "1A"), tenant(kit, "bo", mill, "7"))
  _ = add_job(kit, ann, "Tap", 60)
  _ = add_job(kit, bo, "Boiler", 240)
  for resident in [ann, bo] { tick(resident, [afternoon(3)]) }
  Rivals { kit, ann, bo, alder, mill }
}

// Ann also has a bulb to change, for which she allows the key.
pub fn rivals_with_bulb() -> Rivals {
  scene = rivals()
  _ = add_job(scene.kit, scene.ann, "Bulb", 15, may_use_key: true)
  scene
}

pub data Street {
  kit: TestClient,
  ann: TestClient,
  bo: TestClient,
  cy: TestClient,
  di: TestClient,
  alder: Text,
  mill: Text,
}

// The scenes about urgent work start from this. Alder House is home only on Tuesday morning, which
// the three jobs ahead of Cy's leak fill. Di is home only on Wednesday afternoon.
pub fn street() -> Street {
  Cast { kit, alder, ann, bo } = cast()
  mill = add_building(kit, "Mill Yard")
  (cy, di) = (tenant(kit, "cy", alder, "3C"), tenant(kit, "di", mill, "7"))
  _ = add_job(kit, ann, "Window", 120)
  _ = add_job(kit, bo, "Door", 60)
  _ = add_job(kit, ann, "Tap", 60)
  _ = add_job(kit, cy, "Leak", 90)
  _ = add_job(kit, di, "Boiler", 240)
  for resident in [ann, bo, cy] { tick(resident, [morning(2)]) }
  tick(di, [afternoon(3)])
  Street { kit, ann, bo, cy, di, alder, mill }
}

// Window, Door and Tap fill Tuesday morning.
pub fn full_visit() -> Street {
  scene = street()
  book(scene.kit, scene.alder, morning(2))
  wait(1m)
  scene
}

// Di allows the key for a short boiler job, and both it and the leak are urgent.
pub fn two_urgent_jobs() -> Street {
  scene = street()
  boiler = job(scene.kit, "Boiler").id
  allow_key(scene.di, boiler)
  scene.kit.send(Server.jobs.set_length(boiler, 30))
  for title in ["Boiler", "Leak"] { make_urgent(scene.kit, title) }
  scene
}
