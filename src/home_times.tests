import calls { Seen }
import tasks
import test_tabs { BrowserTab, css }
import server/scenarios { becomes_true, wait }
import ./helpers {
  add_job, afternoon, book, call_off, is_asked, joined, morning, offered, own, reported, signed_in,
  tenancy_of, tick, ticked,
}
import ./hours
import ./jobs
import ./main { play }
import ./people
import ./repairs
import ./scenes { Cast, cast }
import ./tenancies
import ./visits

test "a tenant ticks and unticks half days, and is told how they can be reached"
    with scenarios, test_tabs {
  play(() => {
    Cast { ann, bo, .. } = cast()
    _ = reported(ann, "Tap")
    tick(bo, [morning(4)])
    tab = ann.open_tab("/")
    expect tab.texts(css("article .status")) == ["Tick a time below, or allow the key"]
    expect not tab.is_checked("Thursday morning, Mar 4")
    expect tab.is_disabled("Monday morning, Mar 1") and tab.is_disabled("Sunday morning, Mar 7")

    for half_day in [morning(2), afternoon(3), morning(5), morning(2)] {
      tab.click(half_day.label())
    }

    expect ticked(ann) == [afternoon(3), morning(5)]
    expect tab.texts(css("article .status")) == ["Waiting for a visit at one of your 2 times"]

    tab.click("Allow the key for Tap")
    expect tab.texts(css("article .status")) == ["Waiting for a visit, at any time"]
  })
}

test "an untick that can't be saved goes back, and says so" with scenarios, test_tabs {
  play(() => {
    Cast { ann, .. } = cast()
    tick(ann, [morning(2)])
    tab = ann.open_tab("/")
    tab.set_network(:offline)
    tab.click("Tuesday morning, Mar 2")
    wait(1m)
    expect tab.is_checked("Tuesday morning, Mar 2")
    expect tab.has_text(css("body"), "The server can't be reached")
  })
}

test "a half day that has begun or is far off can't be ticked, nor any by a newcomer"
    with scenarios {
  play(() => {
    Cast { ann, .. } = cast()
    for half_day in [morning(1), morning(15)] {
      expect tick(ann, [half_day]) fails e and e.kind is :invalid
    }

    expect tick(joined("mal"), [morning(2)]) fails e and e.kind is :forbidden
  })
}

test "someone who is disabled or moved out no longer gives access" with scenarios {
  play(() => {
    Cast { kit, ann, bo, .. } = cast()
    (tap, ann_id) = (reported(ann, "Tap", may_use_key: true), tenancy_of(ann).value.tenant_id)
    tick(ann, [morning(2)])
    for is_disabled in [true, false] { kit.send(Server.people.set_disabled(ann_id, is_disabled)) }
    expect ticked(signed_in("ann")).is_empty() and not own(signed_in("ann"), tap).may_use_key

    tick(bo, [morning(2)])
    kit.send(Server.tenancies.end(tenancy_of(bo)))
    expect ticked(bo).is_empty()
  })
}

test "the calendar is only sent once a home is confirmed" with scenarios, test_tabs {
  play(() => {
    Cast { kit, alder, bo, .. } = cast()
    kit.send(Server.hours.set(morning(2), 0))
    (cy, di) = (joined("cy"), joined("di"))
    di.send(Server.tenancies.ask(alder, "4D"))
    kit.send(Server.tenancies.end(tenancy_of(bo)))
    for outsider in [bo, cy, di] { expect outsider.send(Server.home_times.mine()).is_empty() }

    for homeless in [bo, cy] {
      tab = homeless.open_tab("/")
      tab.type("Building", "Alder House")
      tab.type("Apartment", "3C")
      tab.click("Send to the caretaker")
      expect tab.has_text(css("main"), "confirm that you live in Alder House, 3C")
    }

    home = di.open_tab("/")
    expect home.is_visible("Where do you live?")
    kit.send(Server.tenancies.confirm(tenancy_of(di)))
    expect becomes_true(15s, () => home.is_visible("When will someone be home?"))
    expect home.texts(css(".day label"))[2..4] == ["No visits", "Afternoon"]
    expect kit.open_tab("/").address() == "/plan"
  })
}

// ## Giving up a booking

table WayIn | label: Str {
  ticked    | "Tuesday morning, Mar 2"
  by_key    | "Allow the key for Tap"
}

// Returns the id of Ann's tap, which takes an hour, and has just this way in.
fn tap_with(scene: Cast, way_in: WayIn) -> Text {
  tap = add_job(scene.kit, scene.ann, "Tap", 60, may_use_key: way_in is :by_key)
  if way_in is :ticked { tick(scene.ann, [morning(2)]) }
  tap
}

test "a tenant is asked about a booking that their page didn't know of" with scenarios, test_tabs {
  (way_in, agrees) = (each(WayIn.all), each(false, true))
  play(() => {
    scene = cast()
    Cast { kit, alder, ann, .. } = scene
    tap = tap_with(scene, way_in)
    home = ann.open_tab("/")
    home.set_network(:offline)
    book(kit, alder, morning(2))
    wait(10s)
    home.click(way_in.label)
    home.set_network(:ok)
    expect is_asked(home, morning(2))
    expect own(ann, tap).status == :booked(morning(2)) and home.is_checked(way_in.label)

    home.click(if agrees { "Give it up" } else { "Keep it" })
    wait(1m)
    expect (own(ann, tap).status is :waiting) == agrees and home.is_checked(way_in.label) != agrees
    expect (own(ann, tap).may_use_key or ticked(ann) == [morning(2)]) != agrees
    expect kit.open_tab("/visits").is_visible("Access withdrawn") == agrees
  })
}

test "swapping a tick for the key keeps the booking, even if only the untick gets through"
    with scenarios, test_tabs {
  is_offline = each(false, true)
  play(() => {
    scene = cast()
    tap = tap_with(scene, :ticked)
    book(scene.kit, scene.alder, morning(2))
    home = scene.ann.open_tab("/")
    if is_offline { home.set_network(:offline) }
    home.click("Allow the key for Tap")
    wait(10s)
    home.click("Tuesday morning, Mar 2")
    wait(25s)
    home.set_network(:ok)
    wait(1m)
    expect own(scene.ann, tap).status == :booked(morning(2))
    expect own(scene.ann, tap).may_use_key != is_offline
    expect ticked(scene.ann).has(morning(2)) == is_offline
    expect home.is_visible("Keep it") == is_offline
  })
}

test "giving up one half day doesn't end a booking in another" with scenarios, test_tabs {
  play(() => {
    scene = cast()
    Cast { kit, alder, ann, .. } = scene
    tap = tap_with(scene, :by_key)
    book(kit, alder, morning(2))
    home = ann.open_tab("/")
    home.click("Allow the key for Tap")
    expect is_asked(home, morning(2))
    call_off(kit, morning(2), ["Tap"])
    book(kit, alder, morning(3))
    wait(5s)
    home.click("Give it up")
    expect is_asked(home, morning(3))
    expect own(ann, tap).status == :booked(morning(3)) and home.is_checked("Allow the key for Tap")

    wait(1s)
    home.click("Give it up")
    expect own(ann, tap).status is :waiting and not own(ann, tap).may_use_key
  })
}

test "an untick that ends no booking needs no answer, and gets its proposal refused"
    with scenarios, test_tabs {
  play(() => {
    Cast { kit, alder, bo, .. } = cast()
    _ = add_job(kit, bo, "Door", 30)
    tick(bo, [morning(4)])
    seen = Seen.of(offered(kit, alder, morning(4)) else panic("Bo is home"))
    home = bo.open_tab("/")
    home.click("Thursday morning, Mar 4")
    expect not home.is_visible("Keep it") and ticked(bo).is_empty()
    expect kit.send(Server.visits.confirm(seen)) fails e
      and e.message == "bo has withdrawn access for “Door”, so nothing was booked."
  })
}

test "a tenant isn't asked about a booking that only their page still has"
    with scenarios, test_tabs {
  way_in = each(WayIn.all)
  play(() => {
    scene = cast()
    tap = tap_with(scene, way_in)
    book(scene.kit, scene.alder, morning(2))
    home = scene.ann.open_tab("/")
    home.set_network(:offline)
    call_off(scene.kit, morning(2), ["Tap"])
    home.click(way_in.label)
    home.set_network(:ok)
    wait(20s)
    expect not home.is_visible("Keep it") and not home.is_checked(way_in.label)
    expect ticked(scene.ann).is_empty() and not own(scene.ann, tap).may_use_key
  })
}

test "each of two bookings that were unticked on a dropped connection gets its own question"
    with scenarios, test_tabs {
  play(() => {
    scene = cast()
    Cast { kit, alder, ann, .. } = scene
    tap = tap_with(scene, :ticked)
    book(kit, alder, morning(2))
    door = add_job(kit, ann, "Door", 30)
    tick(ann, [morning(3)])
    book(kit, alder, morning(3))
    home = ann.open_tab("/")
    home.set_network(:offline)
    for day in [2, 3] { home.click(morning(day).label()) }
    expect home.is_checked(morning(2).label()) and home.is_checked(morning(3).label())
    home.set_network(:ok)
    for (day, answer) in [(2, "Keep it"), (3, "Give it up")] {
      expect is_asked(home, morning(day))
      wait(1s)
      home.click(answer)
    }

    expect own(ann, tap).status == :booked(morning(2)) and own(ann, door).status is :waiting
    expect ticked(ann) == [morning(2)]
  })
}

test "a tenant who has changed their mind by the time that the server replies isn't asked"
    with scenarios, test_tabs {
  way_in = each(WayIn.all)
  play(() => {
    scene = cast()
    tap = tap_with(scene, way_in)
    home = scene.ann.open_tab("/")
    home.set_network(:offline)
    book(scene.kit, scene.alder, morning(2))
    for _ in 0..2 { home.click(way_in.label) }
    home.set_network(:ok)
    wait(20s)
    expect not home.is_visible("Keep it") and home.is_checked(way_in.label)
    expect own(scene.ann, tap).status == :booked(morning(2))
  })
}

test "a tenant who races a confirmation either gets it refused, or is asked" with scenarios {
  way_in = each(WayIn.all)
  play(() => {
    scene = cast()
    Cast { kit, alder, ann, .. } = scene
    tap = tap_with(scene, way_in)
    seen = Seen.of(offered(kit, alder, morning(2)) else panic("there's a way in"))
    withdrawing = match way_in {
      :ticked => Server.home_times.set(morning(2), false)
      :by_key => Server.repairs.set_key(tap, false)
    }

    simulate(only: [], () => {
      sides = tasks.map_index(2, i => {
        if i == 0 {
          kit.post_call(Server.visits.confirm(seen)).status() == 200
        } else {
          ann.send(withdrawing) == morning(2)
        }
      })

      (is_confirmed, was_asked) = (sides[0], sides[1])
      expect was_asked == is_confirmed
      expect (own(ann, tap).status == :booked(morning(2))) == is_confirmed
      expect (own(ann, tap).may_use_key or ticked(ann) == [morning(2)]) == is_confirmed
    })
  })
}

type Day = Int where 2 <= it <= 3
type Seconds = Int where 1 <= it <= 40
type Line = good | down | slow | loses_reply
type Happening = click(WayIn) | book(Day) | call_off | line(Line) | pass(Seconds)

fn keep_if_asked(home: BrowserTab) {
  while home.is_visible("Keep it") {
    home.click("Keep it")
    wait(1s)
  }
}

test "a tenant keeps their booking until they agree, and can then give it up, whatever the network did" (
  first: WayIn,
  happenings: [Happening; 12],
) with scenarios, test_tabs {
  set_time_limit(5m)
  play(() => {
    scene = cast()
    Cast { kit, alder, ann, .. } = scene
    tap = tap_with(scene, first)
    home = ann.open_tab("/")
    for happening in happenings {
      keep_if_asked(home)
      match happening {
        :click(way_in) => home.click(way_in.label)
        :book(day) => if offered(kit, alder, morning(day)) is not none {
          book(kit, alder, morning(day))
        }
        :call_off => if own(ann, tap).status is :booked(half_day) {
          call_off(kit, half_day, ["Tap"])
        }
        :line(:good) => home.set_network(:ok)
        :line(:down) => home.set_network(:offline)
        :line(:slow) => home.set_network(:late_request(5s), optional: true)
        :line(:loses_reply) => home.set_network(:lost_reply(1), optional: true)
        :pass(seconds) => wait(1s * seconds)
      }
    }

    home.set_network(:ok)
    wait(1m)
    keep_if_asked(home)
    expect kit.send(Server.jobs.one(tap)).attempts.all(it => it.outcome is :taken_off)
    expect home.is_checked(WayIn.ticked.label) == ticked(ann).has(morning(2))
    expect home.is_checked(WayIn.by_key.label) == own(ann, tap).may_use_key

    was_booked = own(ann, tap).status is :booked(_)
    var questions = 0
    for way_in in WayIn.all.filter(it => home.is_checked(it.label)) {
      home.click(way_in.label)
      if not home.is_visible("Give it up") { continue }
      home.click("Give it up")
      questions += 1
      wait(1s)
    }

    expect own(ann, tap).status is :waiting and questions == if was_booked { 1 } else { 0 }
  })
}
