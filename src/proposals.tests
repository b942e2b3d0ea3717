import server/scenarios { TestClient, wait }
import ./buildings { add_building }
import ./calendar { afternoon, morning }
import ./home_times { tick }
import ./main { play }
import ./repairs { Cast, cast, reported }
import ./tenancies { tenant }
import ./jobs
import ./hours

pub data Estate {
  kit: TestClient,
  ann: TestClient,
  bo: TestClient,
  cy: TestClient,
  alder: Text,
  mill: Text,
}

// Most scenes start from this. Everyone is home on Wednesday afternoon, when Alder House has 270
// minutes of work that can be reached, which is more than fits. The fan has no length yet.
pub fn estate() -> Estate {
  Cast { kit, alder, ann, bo } = cast()
  mill = add_building(kit, "Mill Yard")
  cy = tenant(kit, "cy", mill, "7")
  kit.send(Server.jobs.set_length(reported(ann, "Tap"), 60))
  kit.send(Server.jobs.set_length(reported(bo, "Window"), 150))
  kit.send(Server.jobs.set_length(reported(cy, "Boiler"), 120))
  kit.send(Server.jobs.set_length(reported(bo, "Door", may_use_key: true), 45))
  kit.send(Server.jobs.set_length(reported(ann, "Bulb"), 15))
  _ = reported(ann, "Fan")
  tick(ann, [morning(2), afternoon(3)])
  tick(bo, [afternoon(3), morning(4)])
  tick(cy, [afternoon(1), afternoon(3)])
  Estate { kit, ann, bo, cy, alder, mill }
}

pub fn job(kit: TestClient, title: Str) -> jobs.Job {
  every_job = kit.send(Server.jobs.list(false)) + kit.send(Server.jobs.list(true))
  copy (every_job.first_where(it => it.title == title) else panic("there's no such job"))
}

pub fn offered(kit: TestClient, building_id: Str, half_day: HalfDay) -> Proposal? {
  all = kit.send(Server.proposals.board()).offers.map(it => it.proposal)
  copy (try all.first_where(it => it.building_id == building_id and it.half_day == half_day))
}

pub fn titles_offered(kit: TestClient, building_id: Str, half_day: HalfDay) -> List<Text> {
  proposal = offered(kit, building_id, half_day) else return []
  proposal.stops.map(stop => kit.send(Server.jobs.one(stop.job_id)).title)
}

test "each half day gets the jobs that can be reached in it, oldest first" with scenarios {
  play(() => {
    Estate { kit, alder, mill, .. } = estate()
    expect titles_offered(kit, alder, morning(2)) == ["Tap", "Door", "Bulb"]
    expect titles_offered(kit, alder, afternoon(2)) == ["Door"]
    expect titles_offered(kit, alder, afternoon(3)) == ["Tap", "Window", "Bulb"]
    expect titles_offered(kit, alder, morning(4)) == ["Window", "Door"]
    expect titles_offered(kit, mill, afternoon(3)) == ["Boiler"]
    expect offered(kit, mill, morning(2)) is none
  })
}

test "the most minutes come first, then the most jobs, and then the earliest" with scenarios {
  play(() => {
    offers = estate().kit.send(Server.proposals.board()).offers
    expect offers[..5].map(it => (it.minutes, it.proposal.half_day)) == [
      (225, afternoon(3)), (195, morning(4)), (120, morning(2)), (120, afternoon(1)),
      (120, afternoon(3)),
    ]
  })
}

test "proposals keep to the caretaker's hours, and to half days that haven't begun" with scenarios {
  play(() => {
    Estate { kit, alder, .. } = estate()
    kit.send(Server.hours.set(afternoon(3), 120))
    expect titles_offered(kit, alder, afternoon(3)) == ["Tap", "Door", "Bulb"]
    expect offered(kit, alder, morning(6)) is none

    expect offered(kit, alder, afternoon(1)) is not none
    wait(4h)
    expect offered(kit, alder, afternoon(1)) is none
  })
}
