import test_tabs { css }
import server/scenarios { TestClient, checkpoint, kill, start, wait }
import ../share/half_days { Part }
import ./helpers {
  add_job, afternoon, allow_key, book, booked_titles, job, mails_to, make_urgent, morning, own,
  reported, seen_urgency, tenancy_of, tick, untick,
}
import ./hours
import ./main { play }
import ./proposals
import ./scenes { Cast, Rivals, Street, cast, rivals, street }
import ./tenancies

test "the list has the open jobs, oldest first, and what each is waiting for"
    with scenarios, test_tabs {
  play(() => {
    Cast { kit, ann, bo, .. } = cast()
    _ = reported(ann, "Tap")
    _ = reported(bo, "Window")
    _ = reported(bo, "Door", may_use_key: true)
    ann.send(Server.repairs.cancel(reported(ann, "Bulb")))

    // The first of these will have begun, and the caretaker doesn't work on the last.
    tick(ann, [afternoon(1), morning(3), morning(2), morning(7)])
    wait(5h)

    tab = kit.open_tab("/jobs")
    expect tab.texts(css("td a")) == ["Tap", "Window", "Door"]
    expect tab.is_visible("2 half days") and tab.is_visible("Key")
    tab.type("Length of Tap", "45 min")
    tab.type("Length of Window", "1 h")
    expect tab.texts(css("td .badge")) == ["Ready to plan", "No way in", "Needs a length"]

    tab.click("Tap")
    expect tab.value("Length of Tap") == "45"
    expect tab.texts(css(".ways-in .badge"))
      == ["Tuesday morning, Mar 2", "Wednesday morning, Mar 3"]

    tab.back()
    tab.click("Closed")
    expect tab.texts(css("td a")) == ["Bulb"]
  })
}

test "notes are saved, but not over someone else's, and a tenant can't read them"
    with scenarios, test_tabs {
  play(() => {
    Cast { kit, ann, .. } = cast()
    tap = reported(ann, "Tap")
    tab = kit.open_tab("/jobs/{tap}")
    tab.type("Private notes", "Bring a washer")
    tab.click("Save notes")
    expect kit.send(Server.jobs.set_notes(tap, Edit.of("", "Call first"))) fails e
      and e.code == "changed_elsewhere"
    expect kit.send(Server.jobs.one(tap)).notes == "Bring a washer"
    expect ann.send(Server.jobs.one(tap)) fails e and e.kind is :forbidden
    expect ann.send(Server.jobs.set_length(tap, 10)) fails e and e.kind is :forbidden
  })
}

test "a job that's done in passing can be reopened, until its tenant moves out"
    with scenarios, test_tabs {
  play(() => {
    Cast { kit, ann, .. } = cast()
    tap = reported(ann, "Tap", may_use_key: true)
    tab = kit.open_tab("/jobs/{tap}")
    tab.click("Done without a visit")
    expect own(ann, tap).status == :done(morning(1).date)
    tab.click("Reopen")
    expect own(ann, tap).status is :waiting and not own(ann, tap).may_use_key

    kit.send(Server.tenancies.end(tenancy_of(ann)))
    tab.reload()
    tab.click("Reopen")
    expect tab.has_text(css("body"), "Its tenant has moved out")
  })
}

test "a job's page follows its ways in, and has none once it's canceled and reopened"
    with scenarios, test_tabs {
  play(() => {
    Cast { kit, ann, .. } = cast()
    tap = add_job(kit, ann, "Tap", 60)
    tick(ann, [morning(2)])
    kit.send(Server.hours.set(morning(2), 0))
    tab = kit.open_tab("/jobs/{tap}")
    expect tab.is_visible("No way in") and tab.is_visible("They gave no details.")
    expect tab.is_visible("ann hasn't ticked a time when you work, or allowed the key.")

    allow_key(ann, tap)
    tab.reload()
    expect tab.is_visible("Ready to plan") and tab.is_visible("With the key, at any time")

    tab.click("Cancel the job")
    expect tab.is_visible("Cancel “Tap”?")
    tab.click("Cancel it")
    home = ann.open_tab("/")
    expect home.is_visible("Earlier repairs") and home.texts(css("li .badge")) == ["Canceled"]
    tab.click("Reopen")
    expect tab.is_visible("No way in")
  })
}

test "reopening a job can't give its tenant more than 20 open repairs" with scenarios {
  play(() => {
    Cast { kit, ann, .. } = cast()
    tap = reported(ann, "Tap")
    ann.send(Server.repairs.cancel(tap))
    others = List.filled_by(20, i => reported(ann, "Fault {i}"))
    reopening = Server.jobs.reopen(Seen.of(JobStatus { id: tap, status: :canceled }))
    expect kit.send(reopening) fails e
      and e.message == "Its tenant has 20 open repairs. Close one of those first."
    ann.send(Server.repairs.cancel(others[0]))
    kit.send(reopening)
    expect own(ann, tap).status is :waiting
  })
}

// ## A job that doesn't fit

// Each open job's stage, oldest first, and then the plan's reminders.
fn stages_and_reminders(kit: TestClient) -> (List<Text>, List<Text>) {
  tab = kit.open_tab("/jobs")
  stages = tab.texts(css("td .badge"))
  tab.click("Plan")
  reminders = tab.texts(css(".reminders a"))
  tab.close()
  (stages, reminders)
}

fn set_weekdays(kit: TestClient, minutes: rows.WorkingMinutes) {
  for weekday in 1..=5 {
    for part in Part.all { kit.send(Server.hours.set_usual(weekday, part, minutes)) }
  }
}

type Remedy = shorter | more_hours | another_time | by_key

test "a job that's longer than the hours doesn't fit, until something helps"
    with scenarios, test_tabs {
  remedy = each(Remedy.all)
  play(() => {
    Rivals { kit, bo, .. } = rivals()
    kit.send(Server.hours.set(afternoon(3), 180))
    expect stages_and_reminders(kit) == (["Ready to plan", "Doesn't fit"], ["1 job doesn't fit"])

    boiler = job(kit, "Boiler").id
    match remedy {
      :shorter => kit.send(Server.jobs.set_length(boiler, 180))
      :more_hours => kit.send(Server.hours.set(afternoon(3), 240))
      :another_time => tick(bo, [morning(4)])
      :by_key => allow_key(bo, boiler)
    }

    expect stages_and_reminders(kit) == (["Ready to plan", "Ready to plan"], [])
  })
}

test "jobs that don't fit are counted and filtered, and their pages say what would help"
    with scenarios, test_tabs {
  play(() => {
    Rivals { kit, bo, .. } = rivals()
    _ = add_job(kit, bo, "Roof", 210)
    kit.send(Server.hours.set(afternoon(3), 180))
    kit.send(Server.hours.set(morning(4), 120))
    tick(bo, [morning(4)])
    tab = kit.open_tab("/plan")
    tab.click(css("a", text: "2 jobs don't fit"))
    tab.click("Filter by Stage")
    tab.click("Doesn't fit")
    expect tab.texts(css("td a")) == ["Boiler", "Roof"]

    tab.visit("/jobs/{job(kit, "Boiler").id}")
    expect tab.is_visible("You work 3 h at most in a half day when this can be reached.")
    expect tab.is_visible("It needs more hours, a shorter length or another time.")
    tab.type("Length of Boiler", "3 h")
    expect tab.is_visible("Ready to plan") and tab.count(css(".alert")) == 0

    home = bo.open_tab("/")
    expect not home.screen().contains("fit") and not home.received_text().contains("longest_shift")
  })
}

test "having no length or no way in comes before not fitting" with scenarios, test_tabs {
  play(() => {
    Rivals { kit, bo, .. } = rivals()
    kit.send(Server.hours.set(afternoon(3), 180))
    _ = reported(bo, "Fan")
    untick(bo, afternoon(3))
    expect stages_and_reminders(kit)
      == (
        ["Ready to plan", "No way in", "Needs a length"],
        ["1 job needs a length", "1 job has no way in"],
      )
  })
}

test "even with the key, a job needs one half day that's long enough" with scenarios, test_tabs {
  play(() => {
    Rivals { kit, bo, mill, .. } = rivals()
    set_weekdays(kit, 180)
    allow_key(bo, job(kit, "Boiler").id)
    expect stages_and_reminders(kit) == (["Ready to plan", "Doesn't fit"], ["1 job doesn't fit"])

    kit.send(Server.hours.set(morning(6), 240))
    expect stages_and_reminders(kit) == (["Ready to plan", "Ready to plan"], [])
    all = kit.send(Server.proposals.board()).offers.map(it => it.proposal)
    expect all.filter(it => it.building_id == mill).map(it => it.half_day) == [morning(6)]

    wait(24h * 5)  // until that has begun
    expect stages_and_reminders(kit).0 == ["No way in", "Doesn't fit"]
  })
}

test "a job with the key doesn't fit if the caretaker has no hours at all"
    with scenarios, test_tabs {
  play(() => {
    Cast { kit, ann, .. } = cast()
    tap = add_job(kit, ann, "Tap", 10, may_use_key: true)
    set_weekdays(kit, 0)
    tab = kit.open_tab("/jobs/{tap}")
    expect tab.is_visible("Doesn't fit")
      and tab.is_visible("You have no hours in any coming half day.")
  })
}

// With one job and nothing booked, the plan shows whether it fits anywhere. The special hours are
// in a half day that has begun, on a Saturday, or in the calendar's last half day.
test "a job says that it's ready exactly when an empty diary would have a proposal for it"
    with scenarios, test_tabs {
  set_time_limit(5m)
  special = each(afternoon(1), morning(6), afternoon(14))
  (special_minutes, may_use_key) = (each(0, 119, 120), each(false, true))
  play(() => {
    Cast { kit, ann, .. } = cast()
    _ = add_job(kit, ann, "Tap", 120, may_use_key: may_use_key)
    kit.send(Server.hours.set(special, special_minutes))
    if not may_use_key { tick(ann, [morning(2), special]) }
    wait(4h)
    for usual_minutes in [0, 119, 120] {
      set_weekdays(kit, usual_minutes)
      is_proposed = not kit.send(Server.proposals.board()).offers.is_empty()
      (stages, reminders) = stages_and_reminders(kit)
      expect (stages == ["Ready to plan"]) == is_proposed and reminders.is_empty() == is_proposed
    }
  })
}

// ## Urgent jobs

test "the caretaker makes a job urgent and ordinary again, and its tenant sees which"
    with scenarios, test_tabs {
  play(() => {
    Street { kit, cy, .. } = street()
    tab = kit.open_tab("/jobs/{job(kit, "Leak").id}")
    for _ in 0..2 { tab.click(css(".segmented button:first-child")) }
    expect tab.texts(css(".urgency")) == ["Urgent"]
    expect cy.open_tab("/").is_visible("Urgent")

    tab.click("Make ordinary")
    expect tab.count(css(".urgency")) == 0
    expect not cy.open_tab("/").is_visible("Urgent")
  })
}

test "an urgent job shows in a proposal, among those left out, in a visit and in the list"
    with scenarios, test_tabs {
  play(() => {
    Street { kit, alder, .. } = street()
    for title in ["Window", "Leak"] { make_urgent(kit, title) }
    kit.send(Server.jobs.set_length(job(kit, "Leak").id, 180))
    tab = kit.open_tab("/plan")
    expect tab.texts(css("article .job:has(.urgency) a")) == ["Window"]
    tab.click("1 left out")
    expect tab.texts(css("details p")) == ["Leak (3C): doesn't fit Urgent"]

    book(kit, alder, morning(2))
    tab.click("Visits")
    expect tab.texts(css(".job:has(.urgency) a")) == ["Window"]

    tab.click("Jobs")
    expect tab.texts(css("tr:has(.urgency) a")) == ["Window", "Leak"]
    tab.click("Filter by Urgency")
    tab.click("Urgent")
    expect tab.texts(css("td a")) == ["Window", "Leak"]
  })
}

test "deciding on urgency changes no booking, mails nobody and outlasts a restart" with scenarios {
  play(() => {
    Street { kit, alder, .. } = street()
    book(kit, alder, morning(2))
    wait(1m)

    since = checkpoint()
    for title in ["Leak", "Door", "Tap"] { make_urgent(kit, title) }
    make_urgent(kit, "Tap", is_urgent: false)
    wait(1m)
    expect ["ann", "bo", "cy", "di"].all(name => mails_to(name, since).is_empty())
    kill()
    start([])
    expect booked_titles(kit) == ["Window", "Door", "Tap"]
    expect kit.send(Server.jobs.list(false)).filter(it => it.urgency.is_urgent).map(it => it.title)
      == ["Door", "Leak"]
  })
}

test "a choice from a screen that's behind doesn't undo another caretaker's" with scenarios {
  play(() => {
    kit = street().kit
    stale = seen_urgency(kit, "Leak")
    make_urgent(kit, "Leak")
    expect kit.send(Server.jobs.set_urgent(stale, false)) fails e and e.code == "changed_elsewhere"
    expect job(kit, "Leak").urgency.is_urgent
  })
}

test "a closed job can't be made urgent" with scenarios {
  play(() => {
    Street { kit, cy, .. } = street()
    make_urgent(kit, "Leak")
    cy.send(Server.repairs.cancel(job(kit, "Leak").id))
    expect job(kit, "Leak").urgency is :ordinary
    expect make_urgent(kit, "Leak") fails e and e.message == "That repair is closed."
  })
}
