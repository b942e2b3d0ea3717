import calls { Seen }
import test_tabs { css }
import server/scenarios { wait }
import ./helpers {
  job, joined, make_urgent, own, reported, seen_urgency, signed_in, tenancy_of, urgency_shown,
}
import ./jobs { JobStatus }
import ./main { play }
import ./proposals
import ./scenes { Cast, Street, cast, street }
import ./tenancies

test "a tenant reports a repair, allows the key, and cancels it" with scenarios, test_tabs {
  play(() => {
    Cast { ann, bo, .. } = cast()
    _ = reported(bo, "Bo's window")
    tab = ann.open_tab("/")
    tab.click("Report a repair")
    tab.type("What's wrong?", " ")
    tab.click("Send report")
    expect tab.is_visible("Say what's wrong, in up to 80 characters.")
    tab.type("What's wrong?", "Dripping tap")
    tab.click("Send report")
    expect tab.texts(css("article h3")) == ["Dripping tap"]
    expect not ann.send(Server.repairs.mine())[0].may_use_key

    tab.click("Allow the key for Dripping tap")
    expect ann.send(Server.repairs.mine())[0].may_use_key

    tab.click("Cancel Dripping tap")
    tab.click("Cancel the repair")
    expect tab.count(css("article")) == 0 and tab.texts(css("li .badge")) == ["Canceled"]
    expect not ann.send(Server.repairs.mine())[0].may_use_key
  })
}

test "a report that's half written isn't thrown away without asking" with scenarios, test_tabs {
  play(() => {
    tab = cast().ann.open_tab("/")
    tab.click("Report a repair")
    tab.press("escape")
    expect not tab.is_visible("Send report")

    tab.click("Report a repair")
    tab.type("Anything else that would help", "It began in May")
    tab.press("escape")
    tab.click("Keep writing")
    expect tab.value("Anything else that would help") == "It began in May"
    tab.press("escape")
    tab.click("Discard it")
    expect not tab.is_visible("Send report")
  })
}

test "a repair is reported once, whatever the network does" with scenarios, test_tabs {
  play(() => {
    Cast { ann, .. } = cast()
    tab = ann.open_tab("/")
    tab.click("Report a repair")
    tab.type("What's wrong?", "Dripping tap")
    tab.set_network(each(:lost_request(1), :lost_reply(1), :repeat(5s)))
    tab.click("Send report")
    wait(45s)
    expect ann.send(Server.repairs.mine()).size == 1
  })
}

test "nobody reports without a confirmed home, or touches another's repair" with scenarios {
  play(() => {
    Cast { kit, alder, ann, bo } = cast()
    mal = joined("mal")
    mal.send(Server.tenancies.ask(alder, "1A"))
    expect reported(mal, "Let me in", may_use_key: true) fails e and e.kind is :forbidden

    tap = reported(ann, "Tap")
    for other in [bo, kit, mal] {
      expect other.send(Server.repairs.set_key(tap, true)) fails e and e.kind is :not_found
      expect other.send(Server.repairs.cancel(tap)) fails e and e.kind is :not_found
    }
  })
}

test "a tenant has up to 20 open repairs, and a closed one can't be changed" with scenarios {
  play(() => {
    Cast { ann, .. } = cast()
    ids = List.filled_by(20, number => reported(ann, "Repair {number}"))
    expect reported(ann, "One more") fails e and e.message.contains("20 open repairs")
    ann.send(Server.repairs.cancel(ids[0]))
    _ = reported(ann, "One more")
    expect ann.send(Server.repairs.set_key(ids[0], true)) fails e
      and e.message == "That repair is closed."
  })
}

test "a tenant reports up to 60 repairs in 30 days, even if they cancel each one" with scenarios {
  play(() => {
    Cast { ann, bo, .. } = cast()
    for _ in 0..3 {
      full_list = List.filled_by(20, _ => reported(ann, "Tap"))
      for id in full_list { ann.send(Server.repairs.cancel(id)) }
    }

    wait(24h * 30 - 1h)
    later = signed_in("ann")
    expect reported(later, "Tap") fails e
      and e.message == "You've reported 60 repairs in 30 days. Please speak to the caretaker."
    _ = reported(bo, "Window")
    wait(1h)
    _ = reported(later, "Tap")
  })
}

test "moving out cancels a tenant's repairs, and nobody else's" with scenarios {
  play(() => {
    Cast { kit, ann, bo, .. } = cast()
    (tap, window) = (reported(ann, "Tap", may_use_key: true), reported(bo, "Window"))
    kit.send(Server.tenancies.end(tenancy_of(ann)))
    expect own(ann, tap).status is :canceled and not own(ann, tap).may_use_key
    expect own(bo, window).status is :waiting
  })
}

// ## Asking to hurry

test "a tenant asks when reporting or later, and the caretaker finds and answers each request"
    with scenarios, test_tabs {
  play(() => {
    Street { kit, cy, .. } = street()
    home = cy.open_tab("/")
    home.click("This can't wait: Leak")
    home.click("Report a repair")
    home.type("What's wrong?", "Sparks")
    home.click(css("input[name=cannot_wait]"))
    home.click("Send report")
    expect urgency_shown(cy) == ["You asked to hurry this", "You asked to hurry this"]

    make_urgent(kit, "Door")
    desk = kit.open_tab("/plan")
    desk.click(css("a", text: "2 requests to hurry"))
    desk.click("Filter by Urgency")
    desk.click(css("label", text: "Asked 2"))
    expect desk.texts(css("td a")) == ["Leak", "Sparks"]
    for (title, answer) in [("Leak", "Make ordinary"), ("Sparks", "Make urgent")] {
      desk.visit("/jobs/{job(kit, title).id}")
      expect desk.is_visible("cy says that this can't wait. Choose one to answer.")
      desk.click(answer)
    }

    expect urgency_shown(cy) == ["Urgent", "In the usual order"]
    desk.click("Make ordinary")
    expect urgency_shown(cy) == ["In the usual order", "In the usual order"]
  })
}

test "a request that's declined changes no proposal, can't be repeated, and shows to no neighbor"
    with scenarios, test_tabs {
  play(() => {
    Street { kit, ann, bo, cy, .. } = street()
    offers = kit.send(Server.proposals.board()).offers
    screens = [ann, bo].map(it => it.open_tab("/").screen())
    asking = Server.repairs.ask_to_hurry(job(kit, "Leak").id)
    cy.send(asking)
    expect cy.send(asking) fails e and e.message == "You've already asked to hurry that repair."
    expect kit.send(Server.proposals.board()).offers == offers
    expect kit.open_tab("/plan").texts(css(".reminders a")) == ["1 request to hurry"]
    expect [ann, bo].map(it => it.open_tab("/").screen()) == screens

    make_urgent(kit, "Leak", is_urgent: false)
    expect kit.open_tab("/plan").count(css(".reminders a")) == 0
    expect kit.send(Server.proposals.board()).offers == offers
    expect urgency_shown(cy) == ["In the usual order"]
    expect cy.send(asking) fails e and e.message == "You've already asked to hurry that repair."
    expect cy.send(Server.repairs.ask_to_hurry(job(kit, "Tap").id)) fails e and e.kind is :not_found
    expect cy.send(Server.jobs.set_urgent(seen_urgency(kit, "Leak"), true)) fails e
      and e.kind is :forbidden
    expect [ann, bo].map(it => it.open_tab("/").screen()) == screens
  })
}

test "nobody asks about a repair that's urgent or closed, and a reopened one starts afresh"
    with scenarios {
  play(() => {
    Street { kit, cy, .. } = street()
    id = job(kit, "Leak").id
    asking = Server.repairs.ask_to_hurry(id)
    make_urgent(kit, "Leak")
    expect cy.send(asking) fails e and e.message == "That repair is urgent already."
    make_urgent(kit, "Leak", is_urgent: false)
    cy.send(asking)

    cy.send(Server.repairs.cancel(id))
    expect cy.send(asking) fails e and e.message == "That repair is closed."
    kit.send(Server.jobs.reopen(Seen.of(JobStatus { id, status: :canceled })))
    expect own(cy, id).urgency is :ordinary
    cy.send(asking)
  })
}
