import test_tabs { css }
import server/scenarios { becomes_true, wait }
import ./helpers { afternoon, joined, morning, own, reported, signed_in, tenancy_of, tick, ticked }
import ./hours
import ./main { play }
import ./people
import ./scenes { Cast, cast }
import ./tenancies

test "a tenant ticks and unticks half days, and is told how they can be reached"
    with scenarios, test_tabs {
  play(() => {
    Cast { ann, bo, .. } = cast()
    _ = reported(ann, "Tap")
    tick(bo, [morning(4)])
    tab = ann.open_tab("/")
    expect tab.texts(css("article .status")) == ["Tick a time below, or allow the key"]
    expect not tab.is_checked("Thursday morning, Mar 4")
    expect tab.is_disabled("Monday morning, Mar 1") and tab.is_disabled("Sunday morning, Mar 7")

    for half_day in [morning(2), afternoon(3), morning(5), morning(2)] {
      tab.click(half_day.label())
    }

    expect ticked(ann) == [afternoon(3), morning(5)]
    expect tab.texts(css("article .status")) == ["Waiting for a visit at one of your 2 times"]

    tab.click("Allow the key for Tap")
    expect tab.texts(css("article .status")) == ["Waiting for a visit, at any time"]
  })
}

test "an untick that can't be saved goes back, and says so" with scenarios, test_tabs {
  play(() => {
    Cast { ann, .. } = cast()
    tick(ann, [morning(2)])
    tab = ann.open_tab("/")
    tab.set_network(:offline)
    tab.click("Tuesday morning, Mar 2")
    wait(1m)
    expect tab.is_checked("Tuesday morning, Mar 2")
    expect tab.has_text(css("body"), "The server can't be reached")
  })
}

test "a half day that has begun or is far off can't be ticked, nor any by a newcomer"
    with scenarios {
  play(() => {
    Cast { ann, .. } = cast()
    for half_day in [morning(1), morning(15)] {
      expect tick(ann, [half_day]) fails e and e.kind is :invalid
    }

    expect tick(joined("mal"), [morning(2)]) fails e and e.kind is :forbidden
  })
}

test "someone who is disabled or moved out no longer gives access" with scenarios {
  play(() => {
    Cast { kit, ann, bo, .. } = cast()
    (tap, ann_id) = (reported(ann, "Tap", may_use_key: true), tenancy_of(ann).value.tenant_id)
    tick(ann, [morning(2)])
    for is_disabled in [true, false] { kit.send(Server.people.set_disabled(ann_id, is_disabled)) }
    expect ticked(signed_in("ann")).is_empty() and not own(signed_in("ann"), tap).may_use_key

    tick(bo, [morning(2)])
    kit.send(Server.tenancies.end(tenancy_of(bo)))
    expect ticked(bo).is_empty()
  })
}

test "the calendar is only sent once a home is confirmed" with scenarios, test_tabs {
  play(() => {
    Cast { kit, alder, bo, .. } = cast()
    kit.send(Server.hours.set(morning(2), 0))
    (cy, di) = (joined("cy"), joined("di"))
    di.send(Server.tenancies.ask(alder, "4D"))
    kit.send(Server.tenancies.end(tenancy_of(bo)))
    for outsider in [bo, cy, di] { expect outsider.send(Server.home_times.mine()).is_empty() }

    for homeless in [bo, cy] {
      tab = homeless.open_tab("/")
      tab.type("Building", "Alder House")
      tab.type("Apartment", "3C")
      tab.click("Send to the caretaker")
      expect tab.has_text(css("main"), "confirm that you live in Alder House, 3C")
    }

    home = di.open_tab("/")
    expect home.is_visible("Where do you live?")
    kit.send(Server.tenancies.confirm(tenancy_of(di)))
    expect becomes_true(15s, () => home.is_visible("When will someone be home?"))
    expect home.texts(css(".day label"))[2..4] == ["No visits", "Afternoon"]
    expect kit.open_tab("/").address() == "/plan"
  })
}
