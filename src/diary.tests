import calls { Edit }
import test_tabs { BrowserTab, css }
import server/scenarios { TestClient, becomes_true, wait }
import ./helpers {
  add_job, afternoon, book, booked_titles, invited, job, make_urgent, morning, signed_in,
  tenancy_of, tick, titles_offered, untick,
}
import ./main { play }
import ./repairs
import ./scenes { Cast, Estate, Rivals, cast, estate, rivals }
import ./tenancies
import ./visits

fn confirm_wednesday(tab: BrowserTab) {
  tab.click("Confirm Alder House, Wednesday afternoon, Mar 3")
  tab.click("Book it")
}

test "the caretaker confirms a visit once, and each tenant sees just their part"
    with scenarios, test_tabs {
  play(() => {
    Estate { kit, ann, cy, .. } = estate()
    tab = kit.open_tab("/plan")
    tab.set_network(each(:ok, :lost_reply(1)))
    confirm_wednesday(tab)
    expect becomes_true(
      30s,
      () => tab.is_visible("You're booked at Alder House on Wednesday afternoon, Mar 3."),
    )
    expect tab.texts(css("tbody tr:last-child td"))[4] == "Elsewhere"

    tab.click("Booked")
    expect tab.texts(css("article h3")) == ["Wednesday afternoon, Mar 3"]
    expect tab.texts(css("li a")) == ["Tap", "Window", "Bulb"]
    expect tab.texts(css(".total")) == ["3 h 45 min of 4 h · 3 jobs"]

    home = ann.open_tab("/")
    expect home.is_visible("The caretaker is coming on Wednesday afternoon, Mar 3, 1 to 5 pm.")
    expect home.is_visible("That's for “Bulb” and “Tap”. You said that someone will be home.")
    expect not home.received_text().contains("Window")
    expect cy.open_tab("/").count(css(".coming-visit")) == 0
  })
}

test "a confirmation that a withdrawal overtakes is refused, and says why"
    with scenarios, test_tabs {
  play(() => {
    Estate { kit, ann, .. } = estate()
    tab = kit.open_tab("/plan")
    tab.set_network(:late_request(2s))
    confirm_wednesday(tab)
    untick(ann, afternoon(3))
    expect becomes_true(
      15s,
      () => tab.is_visible("ann has withdrawn access for “Tap”, so nothing was booked."),
    )
    expect booked_titles(kit).is_empty()
  })
}

test "a list that changes on the screen isn't confirmed by the next press"
    with scenarios, test_tabs {
  play(() => {
    Estate { kit, ann, .. } = estate()
    tab = kit.open_tab("/plan")
    untick(ann, afternoon(3))
    expect becomes_true(15s, () => tab.texts(css(".best li a")) == ["Window", "Door"])
    confirm_wednesday(tab)
    expect tab.has_text(css("body"), "has changed since") and booked_titles(kit).is_empty()
    confirm_wednesday(tab)
    expect booked_titles(kit) == ["Window", "Door"]
  })
}

test "the caretaker marks what got done, and the rest keeps its place in the line"
    with scenarios, test_tabs {
  play(() => {
    Estate { kit, ann, alder, .. } = estate()
    book(kit, alder, morning(2))
    wait(48h)

    // Ticking another day mustn't count as withdrawing yesterday.
    tick(ann, [morning(5)])
    desk = kit.open_tab("/plan")
    desk.click(css("a", text: "1 visit to mark"))
    for button in ["Not finished: Tap", "No answer: Door", "Done: Bulb"] { desk.click(button) }
    expect desk.texts(css("h2")) == ["In the last month"]
    expect desk.texts(css(".outcome")) == ["Not finished", "No answer", "Done"]
    expect titles_offered(kit, alder, morning(5)) == ["Tap", "Door"]
    desk.click("Tap")
    expect desk.texts(css(".outcome")) == ["Not finished"]

    home = ann.open_tab("/")
    expect home.texts(css("li .badge")) == ["Done on Mar 2"]
    expect home.texts(css(".setback"))
      == ["Tuesday morning, Mar 2: this turned out to need more work."]
  })
}

test "a job is taken off, and calling off the visit frees its half day" with scenarios, test_tabs {
  play(() => {
    Estate { kit, alder, mill, .. } = estate()
    book(kit, alder, afternoon(3))
    desk = kit.open_tab("/visits")
    desk.click("Take off: Window")
    expect desk.texts(css(".total")) == ["1 h 15 min of 4 h · 2 jobs"]
    desk.click("Call off Wednesday afternoon, Mar 3")
    desk.click("Call it off")
    expect desk.count(css("article")) == 0 and booked_titles(kit).is_empty()
    expect titles_offered(kit, mill, afternoon(3)) == ["Boiler"]
  })
}

test "an emptied visit isn't shown as booked, and stays until another takes its place"
    with scenarios, test_tabs {
  play(() => {
    Rivals { kit, ann, alder, .. } = rivals()
    book(kit, alder, afternoon(3))
    untick(ann, afternoon(3))

    desk = kit.open_tab("/plan")
    expect desk.count(css("td.booked, td .away")) == 0
    expect desk.texts(css("article h3")) == ["Mill Yard"]
    expect desk.texts(css("article li a")) == ["Boiler"]
    expect desk.texts(css("article button")) == ["Confirm this visit"]
    desk.click(css("a", text: "Access was withdrawn for Wednesday afternoon, Mar 3"))
    expect desk.texts(css("li a")) == ["Tap"]
    expect desk.texts(css(".outcome")) == ["Access withdrawn"]

    desk.visit("/plan")
    desk.click("Confirm Mill Yard, Wednesday afternoon, Mar 3")
    desk.click("Book it")
    expect desk.texts(css(".reminders a")) == ["1 job has no way in"]
    desk.click("Booked")
    expect desk.texts(css("article p > strong")) == ["Mill Yard", "4 h"]
    expect desk.texts(css("li a")) == ["Boiler"]

    desk.visit("/jobs/{job(kit, "Tap").id}")
    expect desk.texts(css("ol li div")) == ["Wednesday afternoon, Mar 3"]
    expect desk.texts(css(".outcome")) == ["Access withdrawn"]
  })
}

test "screens that are left open follow a visit as it begins and ends" with scenarios, test_tabs {
  play(() => {
    Estate { kit, bo, alder, .. } = estate()
    book(kit, alder, afternoon(1))
    wait(3h + 57m)
    desk = kit.open_tab("/visits")
    expect not desk.is_visible("Done: Door")
    wait(6m)
    expect desk.is_visible("Done: Door")
    desk.close()

    wait(3h + 54m)
    home = bo.open_tab("/")
    window = "Waiting for a visit at one of your 2 times"
    expect home.texts(css("article .status")) == ["Booked for Monday afternoon, Mar 1", window]
    wait(6m)
    expect home.texts(css("article .status"))
      == ["The caretaker has yet to mark how it went", window]
    expect home.count(css(".coming-visit")) == 0
  })
}

test "a visit leaves the diary after 30 days, but not until it's marked" with scenarios {
  play(() => {
    Estate { kit, alder, .. } = estate()
    book(kit, alder, afternoon(1))
    wait(24h * 31)
    later = signed_in("admin")
    door = later.send(Server.diary.entries())[0].stops[0].job.id
    later.send(Server.visits.mark(afternoon(1), door, :done))
    expect later.send(Server.diary.entries()).is_empty()
  })
}

test "time to spare in a visit is offered as extra jobs" with scenarios, test_tabs {
  play(() => {
    Estate { kit, alder, .. } = estate()
    book(kit, alder, morning(2))
    kit.send(Server.jobs.set_length(job(kit, "Fan").id, 90))
    desk = kit.open_tab("/plan")
    desk.click("Alder House, Tuesday morning, Mar 2: 1 job, 1 h 30 min")
    expect desk.texts(css(".total")).last() == "1 h 30 min of 2 h · 1 job"
    expect desk.texts(css("article button"))[2..]
      == ["Confirm this visit", "Confirm the extra jobs"]
  })
}

test "calling off the rest of a visit keeps what was done in the diary" with scenarios, test_tabs {
  play(() => {
    Estate { kit, alder, .. } = estate()
    book(kit, alder, morning(2))
    wait(24h)
    desk = kit.open_tab("/visits")
    for button in ["Done: Tap", "Call off Tuesday morning, Mar 2", "Call it off"] {
      desk.click(button)
    }

    expect desk.texts(css(".outcome")) == ["Done", "Taken off", "Taken off"]
  })
}

// ## "Use the key"

// Returns her, and the id of her tap. She has allowed the key for it, and ticked no time.
fn tenant_who_is_out(scene: Cast, name: Str, apartment: Str) -> (TestClient, Text) {
  margaret = invited("margaret", full_name: name).0
  margaret.send(Server.tenancies.ask(scene.alder, apartment))
  scene.kit.send(Server.tenancies.confirm(tenancy_of(margaret)))
  tap = add_job(scene.kit, margaret, "Tap", 45, may_use_key: true)
  (margaret, tap)
}

const key_badge = css(".badge", text: "Use the key")

// A data table scrolls by itself, and reaches into the margins of whatever holds it.
fn is_all_in_sight(tab: BrowserTab) -> Bool {
  not tab.overflows_horizontally(
    css("html, main .badge, main :has(.badge):not(.data-table, :has(.data-table))")
  )
}

test "all of “Use the key” shows on Plan, under Visits and on the job's page, until she's home"
    with scenarios, test_tabs {
  set_time_limit(5m)
  is_longest = each(false, true)
  width = each(390, 1280)
  play(() => {
    scene = cast()
    (margaret, tap) = if is_longest {
      tenant_who_is_out(scene, "W".repeat(100), "W".repeat(20))
    } else {
      tenant_who_is_out(scene, "Margaret Thompson", "Flat 2B")
    }

    desk = scene.kit.open_tab("/plan")
    desk.resize(width, 800)
    expect desk.texts(css("article hgroup p")).has("Tuesday morning, Mar 2")
    expect desk.count(key_badge) == desk.count(css("article")) and is_all_in_sight(desk)

    book(scene.kit, scene.alder, morning(2))
    for address in ["/visits", "/jobs/{tap}"] {
      desk.visit(address)
      expect desk.count(key_badge) == 1 and is_all_in_sight(desk)
    }

    tick(margaret, [morning(2)])
    for address in ["/visits", "/jobs/{tap}"] {
      desk.visit(address)
      expect desk.count(key_badge) == 0 and is_all_in_sight(desk)
    }
  })
}

test "no screen cuts off a badge or scrolls sideways, with the longest texts"
    with scenarios, test_tabs {
  set_time_limit(5m)
  word = each("W", "Wmw ")
  play(() => {
    scene = cast()
    kit = scene.kit
    (margaret, tap) =
      tenant_who_is_out(scene, word.repeat(100 / word.size), word.repeat(20 / word.size))
    book(kit, scene.alder, morning(2))

    title = word.repeat(80 / word.size)
    waiting = add_job(kit, margaret, title, 240, may_use_key: true)
    _ = kit.send(Server.jobs.set_notes(waiting, Edit.of("", word.repeat(2_000 / word.size))))
    make_urgent(kit, title)
    margaret.send(Server.repairs.ask_to_hurry(tap))

    screens: List<Text> = ["/plan", "/visits", "/jobs", "/jobs/{tap}", "/jobs/{waiting}", "/people"]
    eve = invited("eve", :caretaker, full_name: word.repeat(100 / word.size)).0
    (desk, home) = (eve.open_tab("/plan"), margaret.open_tab("/"))
    var cut = List<(Int, Text)>()
    for width in [390, 600, 768, 770, 1100, 1280] {
      for tab in [desk, home] { tab.resize(width, 800) }
      if not is_all_in_sight(home) { cut.push((width, "/")) }
      for address in screens {
        desk.visit(address)
        if not is_all_in_sight(desk) { cut.push((width, address)) }
      }
    }

    expect cut == []
  })
}

test "a job's page says “Use the key” whenever Visits does" with scenarios, test_tabs {
  set_time_limit(5m)
  (has_key, is_home) = each((true, false), (true, true), (false, true))
  (time_passed, is_marked) = each((0h, false), (24h, false), (24h, true), (48h, false))
  play(() => {
    Cast { kit, alder, ann, .. } = cast()
    tap = add_job(kit, ann, "Tap", 45, may_use_key: has_key)
    tick(ann, [morning(if is_home { 2 } else { 4 })])
    book(kit, alder, morning(2))
    wait(time_passed)
    if is_marked { kit.send(Server.visits.mark(morning(2), tap, :no_answer)) }

    for address in ["/visits", "/jobs/{tap}"] {
      expect kit.open_tab(address).is_visible("Use the key") == (not is_home and not is_marked)
    }
  })
}

test "only the visit that a job is now booked for says “Use the key”" with scenarios, test_tabs {
  play(() => {
    Cast { kit, alder, ann, .. } = cast()
    tap = add_job(kit, ann, "Tap", 60, may_use_key: true)
    book(kit, alder, morning(2))
    wait(24h)
    desk = kit.open_tab("/visits")
    desk.click("No answer: Tap")
    expect ann.open_tab("/").is_visible("Tuesday morning, Mar 2: nobody answered the door.")

    book(kit, alder, morning(4))
    desk.reload()
    expect desk.texts(css("article h3")) == ["Thursday morning, Mar 4", "Tuesday morning, Mar 2"]
    expect desk.texts(css(".resident")) == ["1A · ann Use the key", "1A · ann · key allowed"]
    expect desk.texts(css(".outcome")) == ["No answer"]

    desk.visit("/jobs/{tap}")
    expect desk.count(key_badge) == 1
    expect desk.texts(css("ol li div")) == ["Tuesday morning, Mar 2", "Thursday morning, Mar 4"]
    expect desk.texts(css(".outcome")) == ["No answer", "Planned"]
  })
}

test "a job that's about to come off doesn't say “Use the key”" with scenarios, test_tabs {
  play(() => {
    Cast { kit, alder, ann, bo } = cast()
    _ = add_job(kit, ann, "Tap", 240, may_use_key: true)
    book(kit, alder, morning(2))
    _ = add_job(kit, bo, "Leak", 60)
    _ = add_job(kit, bo, "Door", 240)
    tick(bo, [morning(2)])
    _ = add_job(kit, ann, "Fan", 15)
    make_urgent(kit, "Leak")

    desk = kit.open_tab("/plan")
    expect desk.texts(css("article > ol a")) == ["Leak"]
    expect desk.texts(css(".comes-off a")) == ["Tap"]
    expect desk.texts(css(".comes-off .resident")) == ["1A · ann · key allowed"]
    desk.click("2 left out")
    expect desk.texts(css("details p")) == ["Door (2B): doesn't fit", "Fan (1A): no way in then"]

    desk.click("Confirm Alder House, Tuesday morning, Mar 2")
    desk.click("Book it")
    expect ann.open_tab("/").texts(css(".setback"))
      == ["Tuesday morning, Mar 2: this booking was called off."]
  })
}
