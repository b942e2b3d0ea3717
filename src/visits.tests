import tasks
import test_tabs { css }
import server/scenarios { TestClient, checkpoint, kill, start, wait }
import ./diary
import ./helpers {
  add_job, afternoon, book, booked_titles, job, mail_closing, mails_to, make_urgent, morning,
  offered, seen_offer, seen_urgency, take_back_key, tenancy_of, tick, titles_offered, untick,
}
import ./home_times
import ./hours
import ./jobs { JobStatus }
import ./main { play }
import ./people
import ./planner { Placement }
import ./repairs
import ./rows { Outcome }
import ./scenes {
  Cast, Estate, Rivals, Street, cast, estate, full_visit, rivals, rivals_with_bulb, street,
}
import ./tenancies

test "a visit takes its jobs and its half day out of the plan, and outlasts a restart"
    with scenarios {
  play(() => {
    Estate { kit, alder, mill, .. } = estate()
    (same_jobs, same_time) =
      (seen_offer(kit, alder, morning(4)), seen_offer(kit, mill, afternoon(3)))
    book(kit, alder, afternoon(3))
    kill()
    start([])
    expect booked_titles(kit) == ["Tap", "Window", "Bulb"]
    expect titles_offered(kit, alder, morning(4)) == ["Door"]
    expect offered(kit, mill, afternoon(3)) is none
    expect kit.send(Server.visits.confirm(same_jobs)) fails e
      and e.message == "“Window” is already booked."
    expect kit.send(Server.visits.confirm(same_time)) fails e
      and e.message == "You're already booked at Alder House then."
  })
}

test "a proposal is refused once a tenant has withdrawn a time, or the key" with scenarios {
  play(() => {
    Estate { kit, bo, alder, .. } = estate()
    (tuesday, wednesday) =
      (seen_offer(kit, alder, morning(2)), seen_offer(kit, alder, afternoon(3)))
    untick(bo, afternoon(3))
    expect kit.send(Server.visits.confirm(wednesday)) fails e
      and e.message == "bo has withdrawn access for “Window”, so nothing was booked."
    take_back_key(bo, job(kit, "Door").id)
    expect kit.send(Server.visits.confirm(tuesday)) fails e
      and e.message == "bo has withdrawn access for “Door”, so nothing was booked."
    expect booked_titles(kit).is_empty()
  })
}

test "a proposal is refused once a length, the hours or the date have moved on" with scenarios {
  play(() => {
    Estate { kit, alder, .. } = estate()
    for half_day in [morning(2), afternoon(3)] {
      stale = seen_offer(kit, alder, half_day)
      if half_day == morning(2) {
        kit.send(Server.hours.set(half_day, 60))
      } else {
        kit.send(Server.jobs.set_length(job(kit, "Tap").id, 75))
      }

      expect kit.send(Server.visits.confirm(stale)) fails e and e.code == "changed_elsewhere"
    }

    today = seen_offer(kit, alder, afternoon(1))
    wait(4h)
    expect kit.send(Server.visits.confirm(today)) fails e
      and e.message == "That half day has already begun."
    expect booked_titles(kit).is_empty()
  })
}

test "a proposal that the server never made is refused" with scenarios {
  play(() => {
    Estate { kit, alder, mill, .. } = estate()
    real = seen_offer(kit, alder, afternoon(2)).value
    forgeries = [
      Proposal { ..real, stops: [] },
      Proposal { ..real, stops: real.stops + real.stops },
      Proposal { ..real, stops: [Placement { ..real.stops[0], minutes: 1 }] },
      Proposal { ..real, building_id: mill },
      Proposal { ..real, half_day: morning(7) },
      Proposal { ..real, half_day: morning(30) },
    ]
    for forged in forgeries {
      expect kit.send(Server.visits.confirm(Seen.of(forged))) fails e and e.kind is :invalid
    }

    expect kit.send(Server.diary.entries()).is_empty()
  })
}

test "a visit is booked whole and once, even if the server crashes or its disk fails"
    with scenarios {
  set_time_limit(5m)
  play(() => {
    Estate { kit, alder, .. } = estate()
    confirming = Server.visits.confirm(seen_offer(kit, alder, afternoon(3)))
    same_call = kit.with_header("idempotency-key", "wednesday")
    _ = simulate(() => same_call.post_call(confirming))
    same_call.send(confirming)
    expect booked_titles(kit) == ["Tap", "Window", "Bulb"]
  })
}

test "hours that a visit needs go back on the page, with the reason" with scenarios, test_tabs {
  play(() => {
    Estate { kit, alder, .. } = estate()
    book(kit, alder, morning(2))
    tab = kit.open_tab("/hours")
    tab.type("Every Tuesday morning", "Off")
    expect tab.has_text(css("body"), "You have 2 h booked on Tuesday morning, Mar 2.")
    expect tab.value("Every Tuesday morning") == "240"
  })
}

test "withdrawing after it's confirmed frees that job's time, which can be filled" with scenarios {
  play(() => {
    Estate { kit, bo, alder, .. } = estate()
    book(kit, alder, afternoon(3))
    untick(bo, afternoon(3))
    expect booked_titles(kit) == ["Tap", "Bulb"]
    expect titles_offered(kit, alder, morning(4)) == ["Window", "Door"]

    book(kit, alder, afternoon(3))
    expect booked_titles(kit) == ["Tap", "Door", "Bulb"]
    take_back_key(bo, job(kit, "Door").id)
    expect booked_titles(kit) == ["Tap", "Bulb"]
  })
}

test "a visit can't be overfilled by cutting the hours or lengthening a job" with scenarios {
  play(() => {
    Estate { kit, alder, .. } = estate()
    book(kit, alder, afternoon(3))
    refusal = "You have 3 h 45 min booked on Wednesday afternoon, Mar 3. Shorten that visit first."
    expect kit.send(Server.hours.set(afternoon(3), 224)) fails e and e.message == refusal
    expect kit.send(Server.hours.set_usual(3, :afternoon, 0)) fails e and e.message == refusal
    kit.send(Server.hours.set(afternoon(3), 225))
    expect kit.send(Server.jobs.set_length(job(kit, "Tap").id, 90)) fails e
      and e.message.starts_with("That job is booked.")
  })
}

test "a visit keeps its hours when a new time zone puts it past the calendar's end" with scenarios {
  play(() => {
    Estate { kit, alder, .. } = estate()
    kit.send(Server.hours.set_usual(7, :morning, 60))
    book(kit, alder, morning(14))

    // It's still February 28 there, so the calendar ends on March 13.
    kit.send(Server.hours.set_time_zone("Pacific/Honolulu"))
    expect kit.send(Server.hours.set_usual(7, :morning, 44)) fails e
      and e.message == "You have 45 min booked on Sunday morning, Mar 14. Shorten that visit first."
    kit.send(Server.hours.set_usual(7, :morning, 45))
  })
}

test "two confirmations and a withdrawal race, and no job is left without access" with scenarios {
  play(() => {
    Estate { kit, bo, alder, mill, .. } = estate()
    lists = [seen_offer(kit, alder, afternoon(3)), seen_offer(kit, mill, afternoon(3))]
    simulate(only: [], () => {
      replies = tasks.map_index(3, i => {
        if i < 2 {
          kit.post_call(Server.visits.confirm(lists[i]))
        } else {
          bo.post_call(Server.home_times.set(afternoon(3), false, afternoon(3)))
        }
      })

      expect replies[2].status() == 200 and replies.count(reply => reply.status() == 200) == 2
    })

    expect booked_titles(kit).join(" ") is "Tap Bulb" | "Boiler"
  })
}

test "a job is marked once, by the caretaker, after its visit has begun" with scenarios {
  play(() => {
    Estate { kit, bo, alder, .. } = estate()
    book(kit, alder, afternoon(1))
    marking = Server.visits.mark(afternoon(1), job(kit, "Door").id, :done)
    expect kit.send(marking) fails e and e.message == "That visit hasn't begun yet."
    wait(4h)
    expect bo.send(marking) fails e and e.kind is :forbidden
    kit.send(marking)
    expect kit.send(marking) fails e and e.message.contains("marked already")
    expect not job(kit, "Door").may_use_key
  })
}

test "a visit that has changed isn't called off from a screen that's behind" with scenarios {
  play(() => {
    Estate { kit, alder, .. } = estate()
    book(kit, alder, morning(2))
    kit.send(Server.jobs.set_length(job(kit, "Fan").id, 120))
    book(kit, alder, morning(2))
    expect helpers.call_off(kit, morning(2), ["Tap", "Door", "Bulb"]) fails e
      and e.code == "changed_elsewhere"
  })
}

test "canceling a booked repair, or moving out, takes it off the visit" with scenarios {
  play(() => {
    Estate { kit, ann, bo, alder, .. } = estate()
    book(kit, alder, afternoon(3))
    ann.send(Server.repairs.cancel(job(kit, "Tap").id))
    kit.send(Server.tenancies.end(tenancy_of(bo)))
    stops = kit.send(Server.diary.entries())[0].stops
    expect stops.map(stop => stop.outcome) == [:canceled, :withdrawn, :planned]
  })
}

test "canceling, moving out and disabling leave a visit that's over to be marked" with scenarios {
  play(() => {
    Estate { kit, ann, bo, alder, .. } = estate()
    book(kit, alder, morning(2))
    wait(27h)  // until just after noon
    (tap, door, bo_home) = (job(kit, "Tap").id, job(kit, "Door").id, tenancy_of(bo))
    expect ann.send(Server.repairs.cancel(tap)) fails e
      and e.message == "You can cancel that once the caretaker has marked how the visit went."
    expect kit.send(Server.tenancies.end(bo_home)) fails e
      and e.message == "First mark what got done on Tuesday morning, Mar 2."
    kit.send(Server.people.set_disabled(bo_home.value.tenant_id, true))
    expect not job(kit, "Door").may_use_key

    kit.send(Server.visits.mark(morning(2), tap, :unfinished))
    kit.send(Server.visits.mark(morning(2), door, :done))
    ann.send(Server.repairs.cancel(tap))
    kit.send(Server.tenancies.end(bo_home))
    stops = kit.send(Server.diary.entries())[0].stops
    expect stops.map(stop => stop.outcome) == [:unfinished, :done, :planned]
  })
}

test "access can be withdrawn until a visit's last minute" with scenarios {
  play(() => {
    Estate { kit, ann, bo, alder, .. } = estate()
    book(kit, alder, morning(2))
    wait(26h + 59m)
    take_back_key(bo, job(kit, "Door").id)
    untick(ann, morning(2))
    expect booked_titles(kit).is_empty()
  })
}

test "the clocks can't be put back into a visit whose access has been withdrawn" with scenarios {
  play(() => {
    Estate { kit, bo, alder, .. } = estate()
    book(kit, alder, afternoon(1))
    wait(8h)
    door = job(kit, "Door").id
    take_back_key(bo, door)
    expect kit.send(Server.hours.set_time_zone("America/New_York")) fails e
      and e.message == "First mark what got done on Monday afternoon, Mar 1."
    kit.send(Server.visits.mark(afternoon(1), door, :done))
    kit.send(Server.hours.set_time_zone("America/New_York"))
  })
}

// ## A visit with no job left

type Exit = unticked | canceled | taken_off | moved_out | disabled

test "an emptied visit gives way to another building, however its job left" with scenarios {
  exit = each(Exit.all)
  play(() => {
    Rivals { kit, ann, alder, mill, .. } = rivals()
    book(kit, alder, afternoon(3))
    (tap, home) = (job(kit, "Tap").id, tenancy_of(ann))
    match exit {
      :unticked => untick(ann, afternoon(3))
      :canceled => ann.send(Server.repairs.cancel(tap))
      :taken_off => kit.send(Server.visits.mark(afternoon(3), tap, :taken_off))
      :moved_out => kit.send(Server.tenancies.end(home))
      :disabled => kit.send(Server.people.set_disabled(home.value.tenant_id, true))
    }

    expect titles_offered(kit, mill, afternoon(3)) == ["Boiler"]
    expect diary_titles(kit) == ["Alder House: Tap"]
    book(kit, mill, afternoon(3))
    expect diary_titles(kit) == ["Mill Yard: Boiler"]
    expect job(kit, "Tap").attempts.map(it => it.half_day) == [afternoon(3)]
  })
}

fn diary_titles(kit: TestClient) -> List<Text> {
  kit.send(Server.diary.entries())
    .map(entry => "{entry.building.name}: {entry.stops.map(stop => stop.job.title).join(", ")}")
}

test "a visit with one job left still holds its half day" with scenarios, test_tabs {
  play(() => {
    Rivals { kit, ann, alder, mill, .. } = rivals_with_bulb()
    earlier = seen_offer(kit, mill, afternoon(3))
    book(kit, alder, afternoon(3))
    untick(ann, afternoon(3))
    expect booked_titles(kit) == ["Bulb"] and offered(kit, mill, afternoon(3)) is none
    expect kit.send(Server.visits.confirm(earlier)) fails e
      and e.message == "You're already booked at Alder House then."
    expect kit.open_tab("/jobs").texts(css("td .badge")) == ["No way in", "Ready to plan", "Booked"]
  })
}

test "an emptied visit that's filled again holds its half day again" with scenarios {
  play(() => {
    Rivals { kit, ann, alder, mill, .. } = rivals()
    book(kit, alder, afternoon(3))
    untick(ann, afternoon(3))
    tick(ann, [afternoon(3)])
    expect titles_offered(kit, alder, afternoon(3)) == ["Tap"]
    expect titles_offered(kit, mill, afternoon(3)) == ["Boiler"]

    just_seen = seen_offer(kit, mill, afternoon(3))
    book(kit, alder, afternoon(3))
    expect kit.send(Server.visits.confirm(just_seen)) fails e
      and e.message == "You're already booked at Alder House then."
    expect booked_titles(kit) == ["Tap"]
  })
}

test "calling off an emptied visit from a screen that's behind leaves the one in its place"
    with scenarios {
  play(() => {
    Rivals { kit, ann, alder, mill, .. } = rivals()
    book(kit, alder, afternoon(3))
    untick(ann, afternoon(3))
    book(kit, mill, afternoon(3))
    expect helpers.call_off(kit, afternoon(3), []) fails e and e.code == "changed_elsewhere"
    expect booked_titles(kit) == ["Boiler"]
  })
}

test "a marked job holds its half day, even if a new time zone puts that ahead" with scenarios {
  chosen = each(Mark.done, :unfinished, :no_answer)
  play(() => {
    Rivals { kit, alder, mill, .. } = rivals()
    earlier = seen_offer(kit, mill, afternoon(3))
    book(kit, alder, afternoon(3))
    wait(53h)  // until just after 2 pm on Wednesday
    kit.send(Server.visits.mark(afternoon(3), job(kit, "Tap").id, chosen))
    kit.send(Server.hours.set_time_zone("America/New_York"))
    expect offered(kit, mill, afternoon(3)) is none
    expect kit.send(Server.visits.confirm(earlier)) fails e
      and e.message == "You're already booked at Alder House then."
  })
}

test "a marked job is proposed for other half days, but never for that visit again"
    with scenarios, test_tabs {
  (chosen, outcome) =
    each((Mark.unfinished, Outcome.unfinished), (:no_answer, :no_answer), (:done, :done))
  play(() => {
    Cast { kit, alder, ann, .. } = cast()
    tap = add_job(kit, ann, "Tap", 60)
    tick(ann, [morning(2), morning(3)])
    earlier = seen_offer(kit, alder, morning(2))
    book(kit, alder, morning(2))
    wait(25h)
    kit.send(Server.visits.mark(morning(2), tap, chosen))
    if chosen is :done {
      kit.send(Server.jobs.reopen(Seen.of(JobStatus { id: tap, status: job(kit, "Tap").status })))
    }

    kit.send(Server.hours.set_time_zone("America/New_York"))
    expect kit.send(Server.proposals.board()).offers.map(it => it.proposal.half_day) == [morning(3)]
    expect titles_offered(kit, alder, morning(3)) == ["Tap"]
    expect kit.send(Server.visits.confirm(earlier)) fails e and e.code == "changed_elsewhere"

    _ = add_job(kit, ann, "Bulb", 15)
    expect titles_offered(kit, alder, morning(2)) == ["Bulb"]
    tab = kit.open_tab("/plan")
    tab.click("1 left out")
    expect tab.is_visible("Tap (1A): already marked in this visit")
    book(kit, alder, morning(2))
    expect kit.send(Server.diary.entries())[0].stops.map(it => (it.job.title, it.outcome))
      == [("Tap", outcome), ("Bulb", :planned)]
  })
}

test "two buildings race for an emptied half day, and just one gets it" with scenarios {
  play(() => {
    Rivals { kit, ann, alder, mill, .. } = rivals()
    book(kit, alder, afternoon(3))
    untick(ann, afternoon(3))
    tick(ann, [afternoon(3)])
    lists = [seen_offer(kit, alder, afternoon(3)), seen_offer(kit, mill, afternoon(3))]
    simulate(only: [], () => {
      replies = tasks.map_index(2, i => kit.post_call(Server.visits.confirm(lists[i])))
      expect replies.count(reply => reply.status() == 200) == 1
    })

    expect (booked_titles(kit).join(" "), diary_titles(kit).join(" ")) is (
      "Tap",
      "Alder House: Tap",
    ) | ("Boiler", "Mill Yard: Boiler")
  })
}

// ## Urgent work

test "a list is refused once urgency has changed its jobs or their order" with scenarios {
  (title, is_same_list) = each(("Window", true), ("Tap", false), ("Leak", false))
  play(() => {
    Street { kit, alder, .. } = street()
    earlier = seen_offer(kit, alder, morning(2))
    make_urgent(kit, title)
    if is_same_list {
      kit.send(Server.visits.confirm(earlier))
    } else {
      expect kit.send(Server.visits.confirm(earlier)) fails e and e.code == "changed_elsewhere"
      expect booked_titles(kit).is_empty()
    }
  })
}

// What Tuesday morning's proposal adds, and what it takes off.
fn tuesdays_change(kit: TestClient, alder: Str) -> (List<Text>, List<Text>) {
  comes_off = offered(kit, alder, morning(2))?.comes_off else []
  (
    titles_offered(kit, alder, morning(2)),
    comes_off.map(it => kit.send(Server.jobs.one(it.job_id)).title),
  )
}

test "an urgent job pushes ordinary ones out, whose tenants are told nothing of it"
    with scenarios, test_tabs {
  play(() => {
    Street { kit, ann, bo, cy, alder, .. } = full_visit()
    since = checkpoint()
    make_urgent(kit, "Leak")
    tab = kit.open_tab("/plan")
    expect tab.texts(css("article:has(.comes-off) > ol a")) == ["Leak"]
    expect tab.is_visible("Comes off") and tab.texts(css(".comes-off a")) == ["Door", "Tap"]
    expect tab.texts(css("article:has(.comes-off) .total")) == ["1 h 30 min of 2 h · 1 job"]
    tab.click("Confirm Alder House, Tuesday morning, Mar 2")
    expect tab.has_text(css("dialog"), "This takes “Door” and “Tap” off the visit")
    expect booked_titles(kit) == ["Window", "Door", "Tap"]

    tab.click("Book it")
    wait(1m)
    expect booked_titles(kit) == ["Window", "Leak"]
    coming = "The caretaker is coming on Tuesday morning, Mar 2, 8 am to noon, for:"
    expect mails_to("bo", since)
      == ["What was still planned for you on Tuesday morning, Mar 2 is off.{mail_closing}"]
    expect mails_to("ann", since) == ["{coming}\n- Window{mail_closing}"]
    expect mails_to("cy", since) == ["{coming}\n- Leak{mail_closing}"]
    for neighbor in [ann, bo] {
      home = neighbor.open_tab("/")
      expect not home.screen().contains("Urgent") and not home.received_text().contains("Leak")
    }

    untick(cy, morning(2))
    expect booked_titles(kit) == ["Window"] and tuesdays_change(kit, alder) == (["Door", "Tap"], [])
  })
}

test "only the jobs that no longer fit come off, and what's left goes to waiting jobs"
    with scenarios {
  play(() => {
    Street { kit, bo, alder, .. } = full_visit()
    make_urgent(kit, "Leak")
    leak = job(kit, "Leak").id
    kit.send(Server.jobs.set_length(leak, 60))
    expect tuesdays_change(kit, alder) == (["Leak"], ["Tap"])
    kit.send(Server.jobs.set_length(leak, 150))
    expect tuesdays_change(kit, alder) == (["Leak"], ["Window", "Tap"])
    kit.send(Server.jobs.set_length(leak, 30))
    _ = add_job(kit, bo, "Bulb", 15)
    expect tuesdays_change(kit, alder) == (["Leak", "Bulb"], ["Tap"])
  })
}

test "a list is refused once what comes off has changed, and an urgent job stays" with scenarios {
  play(() => {
    Street { kit, alder, .. } = full_visit()
    make_urgent(kit, "Leak")
    earlier = seen_offer(kit, alder, morning(2))
    make_urgent(kit, "Door")
    for stale in [earlier.value, Proposal { ..earlier.value, comes_off: [] }] {
      expect kit.send(Server.visits.confirm(Seen.of(stale))) fails e
        and e.code == "changed_elsewhere"
    }

    expect booked_titles(kit) == ["Window", "Door", "Tap"]
    expect tuesdays_change(kit, alder) == (["Leak"], ["Window"])
    kit.send(Server.jobs.set_length(job(kit, "Leak").id, 240))
    expect offered(kit, alder, morning(2)) is none
  })
}

test "planned jobs stay by their age, and ahead of older ones that are waiting" with scenarios {
  play(() => {
    Street { kit, ann, bo, alder, .. } = street()
    untick(ann, morning(2))
    book(kit, alder, morning(2))
    tick(ann, [morning(2)])
    book(kit, alder, morning(2))
    expect diary_titles(kit) == ["Alder House: Door, Leak, Tap"]

    _ = add_job(kit, bo, "Sparks", 60)
    make_urgent(kit, "Sparks")
    expect tuesdays_change(kit, alder) == (["Sparks"], ["Leak"])
  })
}

test "a visit that has begun makes no room, and a marked job never does" with scenarios {
  play(() => {
    Street { kit, alder, .. } = full_visit()
    make_urgent(kit, "Leak")
    earlier = seen_offer(kit, alder, morning(2))
    wait(25h)
    expect offered(kit, alder, morning(2)) is none
    expect kit.send(Server.visits.confirm(earlier)) fails e
      and e.message == "That half day has already begun."

    kit.send(Server.visits.mark(morning(2), job(kit, "Tap").id, :done))
    kit.send(Server.hours.set_time_zone("America/New_York"))
    expect tuesdays_change(kit, alder) == (["Leak"], ["Window"])
  })
}

test "an urgent job that's marked keeps its time in that visit, and pushes nothing out of it"
    with scenarios {
  play(() => {
    Street { kit, alder, .. } = street()
    make_urgent(kit, "Leak")
    book(kit, alder, morning(2))
    wait(25h)
    kit.send(Server.visits.mark(morning(2), job(kit, "Leak").id, :unfinished))
    kit.send(Server.hours.set_time_zone("America/New_York"))
    expect tuesdays_change(kit, alder) == ([], [])
    expect kit.send(Server.proposals.board()).urgent.map(it => it.soonest) == [none]
  })
}

test "a job that's made urgent as it's being pushed out either stays or was off already"
    with scenarios {
  play(() => {
    Street { kit, alder, .. } = full_visit()
    make_urgent(kit, "Leak")
    confirming = Server.visits.confirm(seen_offer(kit, alder, morning(2)))
    deciding = Server.jobs.set_urgent(seen_urgency(kit, "Door"), true)
    statuses = simulate(only: [], () => {
      tasks.map_index(3, i => if i < 2 {
        kit.post_call(confirming).status()
      } else {
        kit.post_call(deciding).status()
      })
    })

    expect statuses[2] == 200 and job(kit, "Door").urgency.is_urgent
    expect (statuses[..2].count(it => it == 200), booked_titles(kit).join(" ")) is (
      0,
      "Window Door Tap",
    ) | (1, "Window Leak")
  })
}
