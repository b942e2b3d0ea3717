import calls { Edit }
import tasks
import test_tabs { BrowserTab, css }
import server/scenarios { TestClient, anonymous, checkpoint, kill, start, wait }
import ./buildings { Details }
import ./helpers {
  add_building, add_job, book, invited, job, joined, mail_closing, mails_to, morning, own, reported,
  reported_for, resident_named, signed_in, tenancy_of, tick, titles_offered, urgency_shown,
}
import ./jobs { JobStatus }
import ./main { play }
import ./people
import ./proposals
import ./scenes { Cast, cast }
import ./tenancies

fn open_titles(kit: TestClient) -> List<Text> {
  kit.send(Server.jobs.list(false)).map(it => it.title)
}

test "the caretaker's report takes its place in the line, and its tenant is mailed the visit"
    with scenarios {
  play(() => {
    Cast { kit, alder, ann, bo } = cast()
    _ = add_job(kit, bo, "Door", 180)
    kit.send(Server.jobs.set_length(reported_for(kit, "ann", "Tap"), 60))
    _ = add_job(kit, bo, "Bulb", 60)
    expect kit.send(Server.proposals.board()).offers.is_empty()
    for tenant in [ann, bo] { tick(tenant, [morning(2)]) }
    expect titles_offered(kit, alder, morning(2)) == ["Door", "Tap"]

    since = checkpoint()
    book(kit, alder, morning(2))
    wait(1m)
    coming = "The caretaker is coming on Tuesday morning, Mar 2, 8 am to noon, for:"
    expect mails_to("ann", since) == ["{coming}\n- Tap{mail_closing}"]
  })
}

test "only its tenant can allow the key for it" with scenarios {
  play(() => {
    Cast { kit, ann, bo, .. } = cast()
    tap = reported_for(kit, "ann", "Tap")
    allowing = Server.repairs.set_key(tap, true)
    for other in [kit, bo] { expect other.send(allowing) fails e and e.kind is :not_found }
    expect not own(ann, tap).may_use_key
    _ = ann.send(allowing)
    expect own(ann, tap).may_use_key
  })
}

test "it counts toward its tenant's 20 open repairs, and nobody else's" with scenarios {
  play(() => {
    Cast { kit, ann, .. } = cast()
    for _ in 0..19 { _ = reported(ann, "Tap") }
    _ = reported_for(kit, "ann", "Fan")
    expect reported(ann, "One more") fails e and e.message.contains("20 open repairs")
    expect reported_for(kit, "ann", "One more") fails e
      and e.message == "ann has reached the limit of 20 open repairs."
    _ = reported_for(kit, "bo", "Door")
  })
}

test "it counts toward its tenant's 60 repairs in 30 days" with scenarios {
  play(() => {
    Cast { kit, ann, .. } = cast()
    for _ in 0..59 { ann.send(Server.repairs.cancel(reported(ann, "Tap"))) }
    ann.send(Server.repairs.cancel(reported_for(kit, "ann", "Fan")))
    expect reported(ann, "One more") fails e and e.message.contains("60 repairs in 30 days")
    expect reported_for(kit, "ann", "One more") fails e
      and e.message == "ann has reached the limit of 60 repairs in 30 days."
    _ = reported_for(kit, "bo", "Door")
    wait(24h * 30)
    _ = reported_for(signed_in("admin"), "ann", "One more")
  })
}

test "it's refused for someone who is unconfirmed, disabled, moved out or unknown" with scenarios {
  play(() => {
    Cast { kit, alder, ann, .. } = cast()
    (for_ann, for_bo, cy) = (resident_named(kit, "ann"), resident_named(kit, "bo"), joined("cy"))
    cy.send(Server.tenancies.ask(alder, "3C"))
    for_cy = Resident {
      tenant_id: tenancy_of(cy).value.tenant_id,
      building_id: alder,
      apartment: "3C",
    }

    kit.send(Server.people.set_disabled(for_bo.value.tenant_id, true))
    kit.send(Server.tenancies.end(tenancy_of(ann)))
    for (wanted, refusal) in [
      (for_cy, "cy has no confirmed home."),
      (for_bo.value, "bo's account is disabled."),
      (for_ann.value, "ann has no confirmed home."),
      (Resident { ..for_cy, tenant_id: "nobody" }, "There's no such tenant."),
    ] {
      expect kit.send(Server.on_behalf.report(Seen.of(wanted), "Tap", "")) fails e
        and e.message == refusal
    }

    expect open_titles(kit).is_empty()
  })
}

test "it's refused for another building or apartment, but not for a building's new name"
    with scenarios {
  play(() => {
    Cast { kit, alder, .. } = cast()
    (home, mill) = (resident_named(kit, "ann"), add_building(kit, "Mill Yard"))
    for astray in [
      Resident { ..home.value, building_id: mill },
      Resident { ..home.value, apartment: "2B" },
    ] {
      expect kit.send(Server.on_behalf.report(Seen.of(astray), "Fan", "")) fails e
        and e.code == "changed_elsewhere"
    }

    was = kit.send(Server.buildings.list())[0].details
    _ = kit.send(Server.buildings.update(alder, Edit.of(was, Details { ..was, name: "Elm House" })))
    _ = kit.send(Server.on_behalf.report(home, "Tap", ""))
    expect open_titles(kit) == ["Tap"]
  })
}

test "a caretaker can report for a tenant, but a neighbor or a visitor can't" with scenarios {
  play(() => {
    Cast { kit, ann, bo, .. } = cast()
    reporting = Server.on_behalf.report(resident_named(kit, "ann"), "Tap", "")
    for tenant in [ann, bo] {
      expect tenant.send(reporting) fails e and e.kind is :forbidden
    }

    expect anonymous().send(reporting) fails e and e.kind is :signed_out
    expect open_titles(kit).is_empty()
    expect own(ann, invited("eve", :caretaker).0.send(reporting)).is_reported_by_caretaker
  })
}

test "a caretaker who lives there can be reported for, but not by themselves" with scenarios {
  play(() => {
    Cast { kit, alder, .. } = cast()
    eve = invited("eve", :caretaker).0
    eve.send(Server.tenancies.ask(alder, "4D"))
    kit.send(Server.tenancies.confirm(tenancy_of(eve)))
    reporting = Server.on_behalf.report(resident_named(kit, "eve"), "Tap", "")
    expect eve.send(reporting) fails e
      and e.message == "Report your own repairs from your home page."
    expect own(eve, kit.send(reporting)).is_reported_by_caretaker
    expect not own(eve, reported(eve, "Fan")).is_reported_by_caretaker
  })
}

test "a tenant and the caretaker race for the last open repair, and just one gets it"
    with scenarios {
  play(() => {
    Cast { kit, ann, .. } = cast()
    for _ in 0..19 { _ = reported(ann, "Tap") }
    reporting = Server.on_behalf.report(resident_named(kit, "ann"), "Fan", "")
    statuses = simulate(only: [], () => {
      tasks.map_index(3, i => if i < 2 {
        kit.post_call(reporting).status()
      } else {
        ann.post_call(Server.repairs.report("Bulb", "", false)).status()
      })
    })

    expect statuses.sorted() == [200, 400, 400] and open_titles(kit).size == 20
  })
}

test "a report that races a move is either refused or canceled" with scenarios {
  play(() => {
    Cast { kit, ann, .. } = cast()
    reporting = Server.on_behalf.report(resident_named(kit, "ann"), "Tap", "")
    moving_out = Server.tenancies.end(tenancy_of(ann))
    statuses = simulate(only: [], () => {
      tasks.map_index(2, i => if i == 0 {
        kit.post_call(reporting).status()
      } else {
        kit.post_call(moving_out).status()
      })
    })

    expect statuses[1] == 200 and open_titles(kit).is_empty()
    expect (statuses[0], kit.send(Server.jobs.list(true)).size) is (200, 1) | (400, 0)
  })
}

// ## Through the page

const by_caretaker = "Reported for you by the caretaker"

fn open_form(tab: BrowserTab, name: Str) {
  tab.click("Change {name}@example.com")
  tab.click("Report a repair…")
}

test "the caretaker takes down a repair, which says so and tells nobody else"
    with scenarios, test_tabs {
  play(() => {
    Cast { kit, ann, bo, .. } = cast()
    (since, seen_by_bo) = (checkpoint(), bo.open_tab("/").screen())
    desk = kit.open_tab("/people")
    open_form(desk, "ann")
    expect desk.texts(css("dialog hgroup > *")) == ["Report a repair for ann", "Alder House, 1A"]
    expect desk.has_text(css("dialog"), "ann will read the title and details")
    expect desk.count(css("dialog input[type=checkbox]")) == 0
    desk.type("What's wrong?", "Tap")
    desk.type("Anything else that would help", "Drips at night")
    desk.click("Send report")
    expect not desk.is_visible("Send report")

    desk.click("Jobs")
    expect desk.texts(css("tbody td"))[..4] == ["Tap", "Ordinary", "Alder House", "1A · ann"]
    expect desk.texts(css("td .badge")) == ["Needs a length"]
    desk.click("Tap")
    expect desk.is_visible("Reported for ann") and desk.is_visible("Drips at night")
    desk.click("Plan")
    expect desk.texts(css(".reminders a")) == ["1 job needs a length"]
    wait(1m)
    expect ["admin", "ann", "bo"].all(name => mails_to(name, since).is_empty())
    expect bo.open_tab("/").screen() == seen_by_bo

    fan = reported(ann, "Fan")
    home = ann.open_tab("/")
    expect home.texts(css("article hgroup > *"))
      == ["Fan", "Reported on Mar 1", "Tap", "Reported on Mar 1", by_caretaker]
    expect home.is_visible("Drips at night")
    desk.visit("/jobs/{fan}")
    expect desk.is_visible("Fan") and not desk.screen().contains("Reported for")
  })
}

test "its tenant asks to hurry it and cancels it, and it goes on saying who reported it"
    with scenarios, test_tabs {
  play(() => {
    Cast { kit, ann, .. } = cast()
    (since, id) = (checkpoint(), reported_for(kit, "ann", "Tap"))
    home = ann.open_tab("/")
    home.click("This can't wait: Tap")
    wait(1m)
    expect mails_to("admin", since).size == 1
    home.click("Cancel Tap")
    home.click("Cancel the repair")
    expect home.has_text(css("main li"), by_caretaker) and home.is_visible("Canceled")
    home.close()

    kit.send(Server.jobs.reopen(Seen.of(JobStatus { id, status: :canceled })))
    kill()
    start([])
    expect job(kit, "Tap").urgency is :ordinary and urgency_shown(ann) == ["This can't wait"]
    expect ann.open_tab("/").has_text(css("article"), by_caretaker)
    expect kit.open_tab("/jobs/{id}").is_visible("Reported for ann")
  })
}

fn menu_of(tab: BrowserTab, name: Str) -> List<Text> {
  tab.click("Change {name}@example.com")
  items = tab.texts(css("[role=menuitem]"))
  tab.press("escape")
  items
}

test "it's offered for each confirmed tenant who isn't disabled" with scenarios, test_tabs {
  play(() => {
    Cast { kit, alder, bo, .. } = cast()
    joined("cy").send(Server.tenancies.ask(alder, "3C"))
    kit.send(Server.people.set_disabled(tenancy_of(bo).value.tenant_id, true))
    eve = invited("eve", :caretaker).0
    for colleague in [kit, eve] {
      colleague.send(Server.tenancies.ask(alder, "4D"))
      kit.send(Server.tenancies.confirm(tenancy_of(colleague)))
    }

    tab = eve.open_tab("/people")
    expect menu_of(tab, "ann") == ["Report a repair…", "Move out…", "Disable"]
    expect menu_of(tab, "bo") == ["Move out…", "Enable"]
    expect menu_of(tab, "cy") == ["Disable"]
    expect menu_of(tab, "admin") == ["Report a repair…"]
    expect not tab.is_visible("Change eve@example.com")
  })
}

test "a form for a home that its tenant has left is refused, and keeps what was typed"
    with scenarios, test_tabs {
  has_heard = each(false, true)
  play(() => {
    Cast { kit, ann, .. } = cast()
    (eve, mill) = (invited("eve", :caretaker).0, add_building(kit, "Mill Yard"))
    tab = kit.open_tab("/people")
    open_form(tab, "ann")
    tab.type("What's wrong?", "Tap")
    eve.send(Server.tenancies.end(tenancy_of(ann)))
    if has_heard { wait(15s) }
    ann.send(Server.tenancies.ask(mill, "7"))
    eve.send(Server.tenancies.confirm(tenancy_of(ann)))
    if has_heard { wait(15s) }

    // Pressing again mustn't send it to the new home.
    for _ in 0..2 {
      tab.click("Send report")
      expect tab.has_text(css("dialog"), "ann no longer lives there, so nothing was reported.")
      expect tab.value("What's wrong?") == "Tap" and tab.has_text(css("dialog"), "Alder House, 1A")
    }

    expect open_titles(kit).is_empty()
  })
}

test "a bad title or a full list is refused in the form, whose text goes to no other tenant"
    with scenarios, test_tabs {
  play(() => {
    Cast { kit, ann, .. } = cast()
    for _ in 0..20 { _ = reported(ann, "Tap") }
    tab = kit.open_tab("/people")
    open_form(tab, "ann")
    tab.type("Anything else that would help", "Drips at night")
    for (title, refusal) in [
      (Text(" "), "Say what's wrong, in up to 80 characters."),
      ("t".repeat(81), "Say what's wrong, in up to 80 characters."),
      ("t".repeat(80), "ann has reached the limit of 20 open repairs."),
    ] {
      tab.type("What's wrong?", title)
      tab.click("Send report")
      expect tab.is_visible(refusal) and tab.value("What's wrong?") == title
      expect tab.value("Anything else that would help") == "Drips at night"
    }

    expect open_titles(kit).size == 20
    tab.click("Cancel")
    open_form(tab, "bo")
    expect tab.value("What's wrong?") == "" and tab.value("Anything else that would help") == ""
  })
}

test "it's reported once, whatever the network does" with scenarios, test_tabs {
  play(() => {
    Cast { kit, ann, .. } = cast()
    tab = kit.open_tab("/people")
    open_form(tab, "ann")
    tab.type("What's wrong?", "Tap")
    tab.set_network(each(:lost_request(1), :lost_reply(1), :repeat(5s)))
    tab.click("Send report")
    wait(45s)
    expect ann.send(Server.repairs.mine()).size == 1 and not tab.is_visible("Send report")
  })
}
