import test_tabs { BrowserTab, css }
import server/scenarios { TestClient, wait }
import ./helpers {
  add_job, afternoon, book, job, make_urgent, morning, reported, tick, untick, urgency_shown,
}
import ./hours
import ./jobs
import ./main { play }
import ./scenes { Street, full_visit, street, two_urgent_jobs }
import ./visits

// Each urgent job that Plan lists, with its half day or what's holding it up.
fn prospects_on(tab: BrowserTab) -> List<Text> {
  prospects = tab.texts(css(".urgent-jobs .prospect"))
  var lines = List<Text>()
  for i, title in tab.texts(css(".urgent-jobs .title")) { lines.push("{title}: {prospects[i]}") }
  lines
}

fn taken(kit: TestClient) -> List<HalfDay?> {
  kit.send(Server.proposals.board()).urgent.map(it => it.taken)
}

test "the plan lists urgent jobs oldest first, and opens each one's soonest proposal"
    with scenarios, test_tabs {
  play(() => {
    tab = two_urgent_jobs().kit.open_tab("/plan")
    expect prospects_on(tab) == [
      "Leak: Proposed for Tuesday morning, Mar 2",
      "Boiler: Proposed for Monday afternoon, Mar 1",
    ]
    tab.click("Proposed for Tuesday morning, Mar 2: Leak")
    expect tab.texts(css("article li a")) == ["Leak", "Window"]
    tab.click("Proposed for Monday afternoon, Mar 1: Boiler")
    expect tab.texts(css("article hgroup p")) == ["Monday afternoon, Mar 1"]
  })
}

test "an urgent job that isn't proposed says why" with scenarios, test_tabs {
  play(() => {
    Street { kit, di, .. } = full_visit()
    _ = reported(di, "Sparks")
    for title in ["Sparks", "Boiler", "Leak", "Door"] { make_urgent(kit, title) }
    kit.send(Server.jobs.set_length(job(kit, "Leak").id, 240))
    kit.send(Server.hours.set(afternoon(3), 180))
    tab = kit.open_tab("/plan")
    expect prospects_on(tab) == ["Leak: No room", "Boiler: Doesn't fit", "Sparks: Needs a length"]
    expect tab.count(css(".in-the-way")) == 0
  })
}

test "another building's visit is named, and isn't pushed out until it's called off"
    with scenarios, test_tabs {
  play(() => {
    Street { kit, di, mill, .. } = full_visit()
    tick(di, [morning(2)])
    make_urgent(kit, "Boiler")
    all = kit.send(Server.proposals.board()).offers.map(it => it.proposal)
    expect all.filter(it => it.building_id == mill).map(it => it.half_day) == [afternoon(3)]
    tab = kit.open_tab("/plan")
    expect prospects_on(tab) == ["Boiler: Proposed for Wednesday afternoon, Mar 3"]

    tab.click("your visit to Alder House on Tuesday morning, Mar 2")
    tab.click("Call off Tuesday morning, Mar 2")
    tab.click("Call it off")
    tab.click("Plan")
    expect tab.texts(css(".best h3, .best hgroup p")) == ["Mill Yard", "Tuesday morning, Mar 2"]
    expect prospects_on(tab) == ["Boiler: Proposed for Tuesday morning, Mar 2"]
      and tab.count(css(".in-the-way")) == 0
  })
}

test "only the earliest visit is named that's sooner, has a way in and is long enough"
    with scenarios {
  play(() => {
    Street { kit, ann, di, alder, .. } = full_visit()
    for half_day in [afternoon(2), morning(4)] {
      _ = add_job(kit, ann, "Hinge", 30, may_use_key: true)
      book(kit, alder, half_day)
    }

    make_urgent(kit, "Boiler")
    tick(di, [morning(4)])
    expect taken(kit) == [none]
    untick(di, afternoon(3))
    expect taken(kit) == [some(morning(4))]
    tick(di, [afternoon(2)])
    expect taken(kit) == [some(afternoon(2))]
    kit.send(Server.hours.set(afternoon(2), 239))
    expect taken(kit) == [some(morning(4))]

    tick(di, [morning(2)])
    expect taken(kit) == [some(morning(2))]
    wait(24h)
    expect taken(kit) == [some(morning(4))]
  })
}

test "a job that isn't finished stays urgent, and one that's reopened starts afresh"
    with scenarios, test_tabs {
  play(() => {
    Street { kit, cy, alder, .. } = street()
    make_urgent(kit, "Leak")
    book(kit, alder, morning(2))
    expect kit.send(Server.proposals.board()).urgent.is_empty()

    wait(25h)
    id = job(kit, "Leak").id
    kit.send(Server.visits.mark(morning(2), id, :unfinished))
    expect urgency_shown(cy) == ["Urgent"]
      and prospects_on(kit.open_tab("/plan")) == ["Leak: No way in"]

    tab = kit.open_tab("/jobs/{id}")
    tab.click("Done without a visit")
    tab.click("Reopen")
    expect tab.texts(css("[aria-pressed=true]")) == ["Ordinary"]
      and urgency_shown(cy) == ["This can't wait"]
    tab.click("Plan")
    expect tab.count(css(".urgent-jobs")) == 0
  })
}
