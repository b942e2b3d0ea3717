import calls { Seen }
import test_tabs { BoundingBox, css, open_blank_tab }
import server/scenarios { TestClient, becomes_true, checkpoint, wait }
import ./helpers {
  add_job, afternoon, allow_key, job, mails_to, make_urgent, morning, offered, reported,
  sign_in_by_form, titles_offered, untick, urgency_shown,
}
import ./hours
import ./jobs
import ./main { play }
import ./repairs
import ./scenes { Estate, Rivals, Street, estate, full_visit, rivals, street, two_urgent_jobs }
import ./visits

test "each half day gets the jobs that can be reached in it, oldest first" with scenarios {
  play(() => {
    Estate { kit, alder, mill, .. } = estate()
    expect titles_offered(kit, alder, morning(2)) == ["Tap", "Door", "Bulb"]
    expect titles_offered(kit, alder, afternoon(2)) == ["Door"]
    expect titles_offered(kit, alder, afternoon(3)) == ["Tap", "Window", "Bulb"]
    expect titles_offered(kit, alder, morning(4)) == ["Window", "Door"]
    expect titles_offered(kit, mill, afternoon(3)) == ["Boiler"]
    expect offered(kit, mill, morning(2)) is none
  })
}

test "the most minutes come first, then the most jobs, and then the earliest" with scenarios {
  play(() => {
    offers = estate().kit.send(Server.proposals.board()).offers
    expect offers[..5].map(it => (it.minutes, it.proposal.half_day)) == [
      (225, afternoon(3)), (195, morning(4)), (120, morning(2)), (120, afternoon(1)),
      (120, afternoon(3)),
    ]
  })
}

test "proposals keep to the caretaker's hours, and to half days that haven't begun" with scenarios {
  play(() => {
    Estate { kit, alder, .. } = estate()
    kit.send(Server.hours.set(afternoon(3), 120))
    expect titles_offered(kit, alder, afternoon(3)) == ["Tap", "Door", "Bulb"]
    expect offered(kit, alder, morning(6)) is none

    expect offered(kit, alder, afternoon(1)) is not none
    wait(4h)
    expect offered(kit, alder, afternoon(1)) is none
  })
}

// ## Urgent work

test "urgent jobs get the hours first, and the oldest of them goes first" with scenarios {
  play(() => {
    Street { kit, alder, .. } = street()
    make_urgent(kit, "Leak")
    expect titles_offered(kit, alder, morning(2)) == ["Leak", "Window"]
    make_urgent(kit, "Tap")
    expect titles_offered(kit, alder, morning(2)) == ["Tap", "Leak", "Door"]
    make_urgent(kit, "Window")
    expect titles_offered(kit, alder, morning(2)) == ["Window", "Tap", "Door"]
  })
}

test "an urgent job still needs a length, a way in and enough hours" with scenarios {
  play(() => {
    Street { kit, cy, alder, .. } = street()
    _ = reported(cy, "Sparks")
    for title in ["Leak", "Sparks"] { make_urgent(kit, title) }
    expect offered(kit, alder, afternoon(1)) is none
    kit.send(Server.hours.set(morning(2), 89))
    expect titles_offered(kit, alder, morning(2)) == ["Door"]
    kit.send(Server.hours.set(morning(2), 90))
    expect titles_offered(kit, alder, morning(2)) == ["Leak"]
    untick(cy, morning(2))
    expect titles_offered(kit, alder, morning(2)) == ["Door"]
  })
}

fn ranking(kit: TestClient) -> List<(Text, HalfDay)> {
  board = kit.send(Server.proposals.board())
  board.offers.map(offer => {
    building = board.buildings.first_where(it => it.id == offer.proposal.building_id)
      else panic("it's listed")
    (Text(building.details.name), offer.proposal.half_day)
  })
}

test "urgent work is ranked by the soonest, then the most urgent jobs, then the most work"
    with scenarios {
  play(() => {
    Street { kit, di, .. } = two_urgent_jobs()
    expect ranking(kit)[..4] == [
      ("Mill Yard", afternoon(1)), ("Alder House", morning(2)), ("Mill Yard", morning(2)),
      ("Mill Yard", afternoon(2)),
    ]

    _ = add_job(kit, di, "Sparks", 10, may_use_key: true)
    make_urgent(kit, "Sparks")
    expect ranking(kit)[1..3] == [("Mill Yard", morning(2)), ("Alder House", morning(2))]
  })
}

test "a tie for the most work still goes to the first building, if the other's is urgent"
    with scenarios {
  play(() => {
    Rivals { kit, alder, .. } = rivals()
    kit.send(Server.jobs.set_length(job(kit, "Boiler").id, 60))
    make_urgent(kit, "Boiler")
    expect ranking(kit).map(it => it.0) == ["Mill Yard", "Alder House"]
    expect kit.send(Server.proposals.board()).most_work?.building_id == alder
  })
}

// ## Through the page

test "the caretaker starts at the plan, which shows each half day's work"
    with scenarios, test_tabs {
  play(() => {
    tab = estate().kit.open_tab("/")
    expect tab.address() == "/plan"
    expect tab.texts(css(".reminders a")) == ["1 job needs a length"]
    expect tab.texts(css("thead tr:first-child th"))[..6]
      == ["Mon 1", "Tue 2", "Wed 3", "Thu 4", "Fri 5", "Mon 8"]
    expect tab.attribute(css("th", text: "Mon 1"), "colspan") == "1"
    expect tab.attribute(css("th", text: "Tue 2"), "colspan") == "2"
    expect tab.texts(css("button.hours-4")) == ["3:45", "3:15"]
    expect tab.texts(css("thead .part"))[..3] == ["pm", "am", "pm"]
    expect tab.texts(css("tbody tr:first-child td"))[..6]
      == ["0:45", "2:00", "0:45", "0:45", "3:45", "3:15"]
    expect tab.texts(css("tbody tr:last-child td"))[..6] == ["2:00", "–", "–", "–", "2:00", "–"]
  })
}

test "the best visits are compared, and the caretaker can pick others" with scenarios, test_tabs {
  play(() => {
    Estate { kit, bo, .. } = estate()
    tab = kit.open_tab("/plan")
    expect tab.texts(css("article h3")) == ["Alder House", "Alder House", "Mill Yard"]
    expect tab.texts(css(".total"))
      == ["3 h 45 min of 4 h · 3 jobs", "3 h 15 min of 4 h · 2 jobs", "2 h of 4 h · 1 job"]
    expect tab.texts(css(".best li a")) == ["Tap", "Window", "Bulb"]
    expect tab.texts(css(".best li .number")) == ["1 h", "2 h 30 min", "15 min"]
    expect tab.attribute(css(".best .time-bar span:first-child"), "style")?.contains("25%") == true
    expect tab.count(css("li"), showing: "Use the key") == 0
    tab.click("1 left out")
    expect tab.is_visible("Door (2B): doesn't fit")

    tab.click("Alder House, Thursday morning, Mar 4: 2 jobs, 3 h 15 min")
    tab.click("Alder House, Tuesday morning, Mar 2: 3 jobs, 2 h")
    expect tab.texts(css("article hgroup p"))
      == ["Wednesday afternoon, Mar 3", "Tuesday morning, Mar 2", "Monday afternoon, Mar 1"]
    expect tab.count(css("li"), showing: "Use the key") == 1

    tab.click("Show the best again")
    untick(bo, afternoon(3))
    expect becomes_true(15s, () => tab.texts(css(".best li a")) == ["Window", "Door"])
  })
}

test "a new desk says what to do first" with scenarios, test_tabs {
  play(() => {
    tab = open_blank_tab()
    tab.set_time_zone("Europe/Berlin")
    tab.visit("/")
    sign_in_by_form(tab, "admin", "a-password")
    expect tab.texts(css(".reminders a"))
      == ["Add your first building", "The desk's time zone is UTC, which isn't this device's"]
  })
}

test "a request changes no proposal, and granting it puts its visit first"
    with scenarios, test_tabs {
  play(() => {
    Street { kit, cy, alder, .. } = street()
    since = checkpoint()
    cy.send(Server.repairs.ask_to_hurry(job(kit, "Leak").id))
    wait(1m)
    expect mails_to("admin", since).size == 1
    tab = kit.open_tab("/plan")
    expect tab.texts(css(".reminders a")) == ["1 request to hurry"]
    expect tab.texts(css(".best li a")) == ["Window", "Door", "Tap"]
    expect tab.texts(css(".merits")) == ["Finishes the most", ""]
      and tab.count(css(".urgent-mark")) == 0
    earlier = offered(kit, alder, morning(2)) else panic("they're home then")

    make_urgent(kit, "Leak")
    tab.reload()
    expect tab.count(css(".reminders a")) == 0 and urgency_shown(cy) == ["Urgent"]
    expect tab.texts(css(".best li a")) == ["Leak", "Window"]
    expect tab.texts(css(".best .total")) == ["3 h 30 min of 4 h · 2 jobs"]
    expect tab.texts(css("article h3")) == ["Alder House", "Mill Yard"]
    expect tab.texts(css(".merits")) == ["Soonest for urgent work", "Finishes the most"]
    expect tab.attribute(css("button:has(.urgent-mark svg)"), "aria-label")
      == "Alder House, Tuesday morning, Mar 2: 2 jobs (1 urgent), 3 h 30 min"
    expect kit.send(Server.visits.confirm(Seen.of(earlier))) fails e
      and e.code == "changed_elsewhere"
  })
}

test "one proposal can be both the soonest and the fullest, and no other says so"
    with scenarios, test_tabs {
  play(() => {
    kit = street().kit
    for title in ["Window", "Boiler"] { make_urgent(kit, title) }
    tab = kit.open_tab("/plan")
    expect tab.texts(css(".best .merits .badge"))
      == ["Soonest for urgent work", "Finishes the most"]
    expect tab.count(css(".merits .badge")) == 2 and tab.count(css(".urgent-mark")) == 2
  })
}

test "the mark for urgent work keeps clear of every figure in the grid" with scenarios, test_tabs {
  width = each(390, 1280)
  play(() => {
    Street { kit, di, .. } = full_visit()
    allow_key(di, job(kit, "Boiler").id)
    for title in ["Leak", "Boiler"] { make_urgent(kit, title) }
    tab = kit.open_tab("/plan")
    tab.resize(width, 800)
    expect tab.texts(css("button:has(.urgent-mark) .figures"))[..2] == ["1:30", "4:00"]
    figures = tab.bounding_boxes(css(".figures"))
    for mark in tab.bounding_boxes(css(".urgent-mark")) {
      // It has a ring, which its box leaves out.
      ringed = BoundingBox {
        x: mark.x - 1.5,
        y: mark.y - 1.5,
        width: mark.width + 3.0,
        height: mark.height + 3.0,
      }

      expect not figures.any(it => it.overlaps(ringed))
    }
  })
}
