import test_tabs { css }
import server/scenarios { wait }
import ./calendar { afternoon, morning }
import ./home_times { tick }
import ./main { play }
import ./repairs { Cast, cast, own, reported }
import ./tenancies { tenancy_of }

test "the list has the open jobs, oldest first, and what each is waiting for"
    with scenarios, test_tabs {
  play(() => {
    Cast { kit, ann, bo, .. } = cast()
    _ = reported(ann, "Tap")
    _ = reported(bo, "Window")
    _ = reported(bo, "Door", may_use_key: true)
    ann.send(Server.repairs.cancel(reported(ann, "Bulb")))

    // The first of these will have begun, and the caretaker doesn't work on the last.
    tick(ann, [afternoon(1), morning(3), morning(2), morning(7)])
    wait(5h)

    tab = kit.open_tab("/jobs")
    expect tab.texts(css("td a")) == ["Tap", "Window", "Door"]
    expect tab.is_visible("2 half days") and tab.is_visible("Key")
    tab.type("Length of Tap", "45 min")
    tab.type("Length of Window", "1 h")
    expect tab.texts(css("td .badge")) == ["Ready to plan", "No way in", "Needs a length"]

    tab.click("Tap")
    expect tab.value("Length of Tap") == "45"
    expect tab.texts(css(".ways-in .badge"))
      == ["Tuesday morning, Mar 2", "Wednesday morning, Mar 3"]

    tab.back()
    tab.click("Closed")
    expect tab.texts(css("td a")) == ["Bulb"]
  })
}

test "notes are saved, but not over someone else's, and a tenant can't read them"
    with scenarios, test_tabs {
  play(() => {
    Cast { kit, ann, .. } = cast()
    tap = reported(ann, "Tap")
    tab = kit.open_tab("/jobs/{tap}")
    tab.type("Private notes", "Bring a washer")
    tab.click("Save notes")
    expect kit.send(Server.jobs.set_notes(tap, Edit.of("", "Call first"))) fails e
      and e.code == "changed_elsewhere"
    expect kit.send(Server.jobs.one(tap)).notes == "Bring a washer"
    expect ann.send(Server.jobs.one(tap)) fails e and e.kind is :forbidden
    expect ann.send(Server.jobs.set_length(tap, 10)) fails e and e.kind is :forbidden
  })
}

test "a job that's done in passing can be reopened, until its tenant moves out"
    with scenarios, test_tabs {
  play(() => {
    Cast { kit, ann, .. } = cast()
    tap = reported(ann, "Tap", may_use_key: true)
    tab = kit.open_tab("/jobs/{tap}")
    tab.click("Done without a visit")
    expect own(ann, tap).status == :done(morning(1).date)
    tab.click("Reopen")
    expect own(ann, tap).status is :waiting and not own(ann, tap).may_use_key

    kit.send(Server.tenancies.end(tenancy_of(ann)))
    tab.reload()
    tab.click("Reopen")
    expect tab.has_text(css("body"), "Its tenant has moved out")
  })
}

test "reopening a job can't give its tenant more than 20 open repairs" with scenarios {
  play(() => {
    Cast { kit, ann, .. } = cast()
    tap = reported(ann, "Tap")
    ann.send(Server.repairs.cancel(tap))
    others = List.filled_by(20, i => reported(ann, "Fault {i}"))
    reopening = Server.jobs.reopen(Seen.of(Standing { id: tap, status: :canceled }))
    expect kit.send(reopening) fails e
      and e.message == "Its tenant has 20 open repairs. Close one of those first."
    ann.send(Server.repairs.cancel(others[0]))
    kit.send(reopening)
    expect own(ann, tap).status is :waiting
  })
}
