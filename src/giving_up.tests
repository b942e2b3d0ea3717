// A tenant takes back a tick or the key, and is asked first if that would end a booking.
import calls { Seen }
import tasks
import test_tabs { BrowserTab, css }
import server/scenarios { becomes_true, checkpoint, wait }
import ../share/half_days { HalfDay }
import ./helpers {
  add_job, book, booked_titles, call_off, job, mails_to, morning, offered, own, take_back_key, tick,
  ticked, titles_offered,
}
import ./home_times
import ./hours
import ./jobs
import ./main { play }
import ./repairs
import ./scenes { Cast, Estate, cast, estate }
import ./visits

table WayIn | label: Str {
  ticked    | "Tuesday morning, Mar 2"
  by_key    | "Allow the key for Tap"
}

// Returns the id of Ann's tap, which takes an hour, and has just this way in.
fn tap_with(scene: Cast, way_in: WayIn) -> Text {
  tap = add_job(scene.kit, scene.ann, "Tap", 60, may_use_key: way_in is :by_key)
  if way_in is :ticked { tick(scene.ann, [morning(2)]) }
  tap
}

fn is_asked(tab: BrowserTab, half_day: HalfDay) -> Bool {
  becomes_true(20s, () => tab.is_visible("Give up your booking on {half_day.label()}?"))
}

test "a tenant is asked before they give up a booking, and the caretaker is told"
    with scenarios, test_tabs {
  play(() => {
    Estate { kit, ann, bo, alder, .. } = estate()
    book(kit, alder, morning(2))
    home = ann.open_tab("/")
    home.click("Tuesday morning, Mar 2")
    home.click("Keep it")
    expect home.is_checked("Tuesday morning, Mar 2") and booked_titles(kit).size == 3
    home.click("Tuesday morning, Mar 2")
    home.click("Give it up")

    desk = kit.open_tab("/plan")
    desk.click(css("a", text: "Access was withdrawn for Tuesday morning, Mar 2"))
    expect desk.texts(css("li .badge")) == ["Access withdrawn", "Use the key", "Access withdrawn"]
    expect desk.texts(css(".total")) == ["45 min of 4 h · 1 job"]

    next_door = bo.open_tab("/")
    expect next_door.is_visible("That's for “Door”. They'll use the key.")
    next_door.click("Allow the key for Door")
    next_door.click("Give it up")
    expect booked_titles(kit).is_empty()
  })
}

test "giving up a half day leaves a job that has the key booked, and sends no mail"
    with scenarios, test_tabs {
  play(() => {
    scene = cast()
    Cast { kit, alder, ann, .. } = scene
    _ = tap_with(scene, :ticked)
    _ = add_job(kit, ann, "Bulb", 15, may_use_key: true)
    book(kit, alder, morning(2))
    wait(1m)
    desk = kit.open_tab("/visits")
    expect desk.texts(css(".resident")) == ["1A · ann", "1A · ann · key allowed"]

    (since, home) = (checkpoint(), ann.open_tab("/"))
    home.click("Tuesday morning, Mar 2")
    expect is_asked(home, morning(2))
    home.click("Give it up")
    wait(1m)
    expect desk.texts(css(".outcome")) == ["Access withdrawn"] and booked_titles(kit) == ["Bulb"]
    expect desk.texts(css(".resident")) == ["1A · ann", "1A · ann Use the key"]
    expect home.is_visible("That's for “Bulb”. They'll use the key.")
    expect mails_to("ann", since).is_empty()
  })
}

test "a tenant is asked exactly when a click would take away a booking's last way in"
    with scenarios, test_tabs {
  set_time_limit(5m)
  switches: List<Text> = ["Allow the key for Door", "Friday morning, Mar 5"]
  (clicks, is_slow) = ([each(0, 1), each(0, 1), each(0, 1)], each(false, true))
  play(() => {
    Estate { kit, bo, alder, .. } = estate()
    book(kit, alder, morning(5))
    tick(bo, [morning(5)])
    home = bo.open_tab("/")
    if is_slow { home.set_network(:late_request(3s)) }
    var is_on = [true, true]
    for clicked in clicks {
      home.click(switches[clicked])
      is_last_way_in = not is_on[1 - clicked]
      if not is_last_way_in { is_on[clicked] = not is_on[clicked] }
      expect home.is_checked(switches[clicked]) == is_on[clicked]
      if is_last_way_in and is_slow { expect is_asked(home, morning(5)) }
      expect home.is_visible("Keep it") == is_last_way_in
      if is_last_way_in { home.click("Keep it") }
    }

    wait(30s)
    expect booked_titles(kit) == ["Door"] and not home.is_visible("Keep it")
    expect switches.map(label => home.is_checked(label)) == is_on
  })
}

test "an untick that ends no booking needs no answer, and gets its proposal refused"
    with scenarios, test_tabs {
  play(() => {
    Cast { kit, alder, bo, .. } = cast()
    _ = add_job(kit, bo, "Door", 30)
    tick(bo, [morning(4)])
    seen = Seen.of(offered(kit, alder, morning(4)) else panic("Bo is home"))
    home = bo.open_tab("/")
    home.click("Thursday morning, Mar 4")
    expect not home.is_visible("Keep it") and ticked(bo).is_empty()
    expect kit.send(Server.visits.confirm(seen)) fails e
      and e.message == "bo has withdrawn access for “Door”, so nothing was booked."
  })
}

test "a booking that a new time zone puts past the calendar's end is still shown and asked about"
    with scenarios, test_tabs {
  play(() => {
    Estate { kit, bo, alder, .. } = estate()
    kit.send(Server.hours.set_usual(7, :morning, 60))
    book(kit, alder, morning(14))
    kit.send(Server.hours.set_time_zone("Pacific/Honolulu"))
    home = bo.open_tab("/")
    expect home.texts(css("article .status"))[0] == "Booked for Sunday morning, Mar 14"
    home.click("Allow the key for Door")
    expect home.is_visible("Keep it")
  })
}

test "a tenant who takes back access once the visit is over leaves their job to be marked"
    with scenarios, test_tabs {
  play(() => {
    Estate { kit, ann, bo, alder, .. } = estate()
    book(kit, alder, morning(2))
    wait(27h)  // until just after noon
    take_back_key(bo, job(kit, "Door").id)
    expect booked_titles(kit) == ["Tap", "Door", "Bulb"]
    expect not job(kit, "Door").may_use_key

    // There's no booking to lose, so she isn't asked.
    home = ann.open_tab("/")
    home.click("Tuesday morning, Mar 2")
    expect not home.is_visible("Keep it") and not home.is_checked("Tuesday morning, Mar 2")

    desk = kit.open_tab("/visits")
    for button in ["Done: Tap", "Not finished: Door", "No answer: Bulb"] { desk.click(button) }
    expect desk.texts(css(".outcome")) == ["Done", "Not finished", "No answer"]
    expect titles_offered(kit, alder, morning(5)).is_empty()
  })
}

// ## When the page is behind the server

test "a tenant is asked before they give up a booking, even while a save is on its way"
    with scenarios, test_tabs {
  play(() => {
    Estate { kit, bo, alder, .. } = estate()
    tick(bo, [morning(5)])
    bo.send(Server.repairs.cancel(job(kit, "Window").id))
    book(kit, alder, morning(5))
    home = bo.open_tab("/")
    home.set_network(:late_request(3s))
    home.click("Allow the key for Door")
    home.click("Friday morning, Mar 5")
    expect is_asked(home, morning(5))
    home.click("Keep it")
    wait(30s)
    expect booked_titles(kit) == ["Door"]
  })
}

test "a tenant is asked about a booking that their page didn't know of" with scenarios, test_tabs {
  (way_in, agrees) = (each(WayIn.all), each(false, true))
  play(() => {
    scene = cast()
    Cast { kit, alder, ann, .. } = scene
    tap = tap_with(scene, way_in)
    home = ann.open_tab("/")
    home.set_network(:offline)
    book(kit, alder, morning(2))
    wait(10s)
    home.click(way_in.label)
    home.set_network(:ok)
    expect is_asked(home, morning(2))
    expect own(ann, tap).status == :booked(morning(2)) and home.is_checked(way_in.label)

    home.click(if agrees { "Give it up" } else { "Keep it" })
    wait(1m)
    expect (own(ann, tap).status is :waiting) == agrees and home.is_checked(way_in.label) != agrees
    expect (own(ann, tap).may_use_key or ticked(ann) == [morning(2)]) != agrees
    expect kit.open_tab("/visits").is_visible("Access withdrawn") == agrees
  })
}

test "swapping a tick for the key keeps the booking, even if only the untick gets through"
    with scenarios, test_tabs {
  is_offline = each(false, true)
  play(() => {
    scene = cast()
    tap = tap_with(scene, :ticked)
    book(scene.kit, scene.alder, morning(2))
    home = scene.ann.open_tab("/")
    if is_offline { home.set_network(:offline) }
    home.click("Allow the key for Tap")
    wait(10s)
    home.click("Tuesday morning, Mar 2")
    wait(25s)
    home.set_network(:ok)
    wait(1m)
    expect own(scene.ann, tap).status == :booked(morning(2))
    expect own(scene.ann, tap).may_use_key != is_offline
    expect ticked(scene.ann).has(morning(2)) == is_offline
    expect home.is_visible("Keep it") == is_offline
  })
}

test "giving up one half day doesn't end a booking in another" with scenarios, test_tabs {
  play(() => {
    scene = cast()
    Cast { kit, alder, ann, .. } = scene
    tap = tap_with(scene, :by_key)
    book(kit, alder, morning(2))
    home = ann.open_tab("/")
    home.click("Allow the key for Tap")
    expect is_asked(home, morning(2))
    call_off(kit, morning(2), ["Tap"])
    book(kit, alder, morning(3))
    wait(5s)
    home.click("Give it up")
    expect is_asked(home, morning(3))
    expect own(ann, tap).status == :booked(morning(3)) and home.is_checked("Allow the key for Tap")

    wait(1s)
    home.click("Give it up")
    expect own(ann, tap).status is :waiting and not own(ann, tap).may_use_key
  })
}

test "a tenant isn't asked about a booking that only their page still has"
    with scenarios, test_tabs {
  way_in = each(WayIn.all)
  play(() => {
    scene = cast()
    tap = tap_with(scene, way_in)
    book(scene.kit, scene.alder, morning(2))
    home = scene.ann.open_tab("/")
    home.set_network(:offline)
    call_off(scene.kit, morning(2), ["Tap"])
    home.click(way_in.label)
    home.set_network(:ok)
    wait(20s)
    expect not home.is_visible("Keep it") and not home.is_checked(way_in.label)
    expect ticked(scene.ann).is_empty() and not own(scene.ann, tap).may_use_key
  })
}

test "each of two bookings that were unticked on a dropped connection gets its own question"
    with scenarios, test_tabs {
  play(() => {
    scene = cast()
    Cast { kit, alder, ann, .. } = scene
    tap = tap_with(scene, :ticked)
    book(kit, alder, morning(2))
    door = add_job(kit, ann, "Door", 30)
    tick(ann, [morning(3)])
    book(kit, alder, morning(3))
    home = ann.open_tab("/")
    home.set_network(:offline)
    for day in [2, 3] { home.click(morning(day).label()) }
    expect home.is_checked(morning(2).label()) and home.is_checked(morning(3).label())
    home.set_network(:ok)
    for (day, answer) in [(2, "Keep it"), (3, "Give it up")] {
      expect is_asked(home, morning(day))
      wait(1s)
      home.click(answer)
    }

    expect own(ann, tap).status == :booked(morning(2)) and own(ann, door).status is :waiting
    expect ticked(ann) == [morning(2)]
  })
}

test "a tenant who has changed their mind by the time that the server replies isn't asked"
    with scenarios, test_tabs {
  way_in = each(WayIn.all)
  play(() => {
    scene = cast()
    tap = tap_with(scene, way_in)
    home = scene.ann.open_tab("/")
    home.set_network(:offline)
    book(scene.kit, scene.alder, morning(2))
    for _ in 0..2 { home.click(way_in.label) }
    home.set_network(:ok)
    wait(20s)
    expect not home.is_visible("Keep it") and home.is_checked(way_in.label)
    expect own(scene.ann, tap).status == :booked(morning(2))
  })
}

test "a tenant who races a confirmation either gets it refused, or is asked" with scenarios {
  way_in = each(WayIn.all)
  play(() => {
    scene = cast()
    Cast { kit, alder, ann, .. } = scene
    tap = tap_with(scene, way_in)
    seen = Seen.of(offered(kit, alder, morning(2)) else panic("there's a way in"))
    withdrawing = match way_in {
      :ticked => Server.home_times.set(morning(2), false)
      :by_key => Server.repairs.set_key(tap, false)
    }

    simulate(only: [], () => {
      sides = tasks.map_index(2, i => {
        if i == 0 {
          kit.post_call(Server.visits.confirm(seen)).status() == 200
        } else {
          ann.send(withdrawing) == morning(2)
        }
      })

      (is_confirmed, was_asked) = (sides[0], sides[1])
      expect was_asked == is_confirmed
      expect (own(ann, tap).status == :booked(morning(2))) == is_confirmed
      expect (own(ann, tap).may_use_key or ticked(ann) == [morning(2)]) == is_confirmed
    })
  })
}

// ## Drawn clicks, bookings and faults

type Day = Int where 2 <= it <= 3
type Seconds = Int where 1 <= it <= 40
type Line = good | down | slow | loses_reply
type Happening = click(WayIn) | book(Day) | call_off | line(Line) | pass(Seconds)

fn keep_if_asked(home: BrowserTab) {
  while home.is_visible("Keep it") {
    home.click("Keep it")
    wait(1s)
  }
}

test "a tenant keeps their booking until they agree, and can then give it up, whatever the network did" (
  first: WayIn,
  happenings: [Happening; 12],
) with scenarios, test_tabs {
  set_time_limit(5m)
  play(() => {
    scene = cast()
    Cast { kit, alder, ann, .. } = scene
    tap = tap_with(scene, first)
    home = ann.open_tab("/")
    for happening in happenings {
      keep_if_asked(home)
      match happening {
        :click(way_in) => home.click(way_in.label)
        :book(day) => if offered(kit, alder, morning(day)) is not none {
          book(kit, alder, morning(day))
        }
        :call_off => if own(ann, tap).status is :booked(half_day) {
          call_off(kit, half_day, ["Tap"])
        }
        :line(:good) => home.set_network(:ok)
        :line(:down) => home.set_network(:offline)
        :line(:slow) => home.set_network(:late_request(5s), optional: true)
        :line(:loses_reply) => home.set_network(:lost_reply(1), optional: true)
        :pass(seconds) => wait(1s * seconds)
      }
    }

    home.set_network(:ok)
    wait(1m)
    keep_if_asked(home)
    expect kit.send(Server.jobs.one(tap)).attempts.all(it => it.outcome is :taken_off)
    expect home.is_checked(WayIn.ticked.label) == ticked(ann).has(morning(2))
    expect home.is_checked(WayIn.by_key.label) == own(ann, tap).may_use_key

    was_booked = own(ann, tap).status is :booked(_)
    var questions = 0
    for way_in in WayIn.all.filter(it => home.is_checked(it.label)) {
      home.click(way_in.label)
      if not home.is_visible("Give it up") { continue }
      home.click("Give it up")
      questions += 1
      wait(1s)
    }

    expect own(ann, tap).status is :waiting and questions == if was_booked { 1 } else { 0 }
  })
}
