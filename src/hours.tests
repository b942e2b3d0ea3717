import random
import test_tabs { BrowserTab, css }
import server/scenarios { wait }
import ./helpers { add_job, afternoon, book, morning, reported, signed_in }
import ./main { play }
import ./scenes { Cast, cast }

test "the coming days follow the usual week, unless they're changed by themselves"
    with scenarios, test_tabs {
  play(() => {
    tab = signed_in("admin").open_tab("/hours")
    expect tab.value("Friday afternoon, Mar 5") == "240"
      and tab.value("Saturday morning, Mar 6") == "0"
    expect tab.is_disabled("Monday morning, Mar 1")

    tab.type("Tuesday morning, Mar 9", "Off")
    tab.type("Every Tuesday morning", "2 h")
    tab.reload()
    expect tab.value("Tuesday morning, Mar 2") == "120"
    expect tab.value("Tuesday afternoon, Mar 2") == "240"
    expect tab.value("Tuesday morning, Mar 9") == "0"
  })
}

test "the time zone decides which half days have begun" with scenarios, test_tabs {
  play(() => {
    tab = signed_in("admin").open_tab("/hours")
    tab.type("Time zone", "new york")
    tab.click("America/New_York")
    expect tab.is_enabled("Monday morning, Mar 1")
  })
}

test "a half day that has begun or is far off, and an unknown zone, are refused" with scenarios {
  play(() => {
    kit = signed_in("admin")
    for half_day in [morning(1), morning(15)] {
      expect kit.send(Server.hours.set(half_day, 60)) fails e and e.kind is :invalid
    }

    kit.send(Server.hours.set(afternoon(1), 60))
    expect kit.send(Server.hours.set_time_zone("Mars")) fails e and e.kind is :invalid
  })
}

// ## Choosing on a slow connection

// Presses the key once for each value, 150 ms apart, while each save takes 300 ms. The list has to
// show each value in turn, and then keep the last.
fn expect_steps(tab: BrowserTab, label: Str, key: Str, values: [Int]) {
  for i, value in values {
    tab.set_network(:late_request(300ms), optional: true)
    tab.press_in(label, key)
    for _ in 0..if i < values.size - 1 { 3 } else { 40 } {
      expect tab.value(label) == "{value}"
      wait(50ms)
    }
  }

  tab.reload()
  expect tab.value(label) == "{values[values.size - 1]}"
}

test "each press of a key goes on from the one before, in the hours" with scenarios, test_tabs {
  label = each("Every Monday morning", "Wednesday morning, Mar 3")
  play(() => {
    expect_steps(signed_in("admin").open_tab("/hours"), label, "arrowup", [210, 180, 150, 120])
  })
}

test "each press of a key goes on from the one before, in a length" with scenarios, test_tabs {
  is_own_page = each(false, true)
  play(() => {
    Cast { kit, ann, .. } = cast()
    tap = add_job(kit, ann, "Tap", 60)
    tab = kit.open_tab(if is_own_page { "/jobs/{tap}" } else { "/jobs" })
    expect_steps(tab, "Length of Tap", "arrowdown", [75, 90, 120])
  })
}

test "hours that are refused go back to what's saved, with the reason" with scenarios, test_tabs {
  label = each("Every Tuesday morning", "Tuesday morning, Mar 2")
  play(() => {
    Cast { kit, alder, ann, .. } = cast()
    _ = add_job(kit, ann, "Tap", 180, may_use_key: true)
    book(kit, alder, morning(2))
    tab = kit.open_tab("/hours")
    tab.set_network(:late_request(300ms))
    tab.type(label, "Off")
    wait(1s)
    expect tab.has_text(css("body"), "You have 3 h booked on Tuesday morning, Mar 2.")
    expect tab.value(label) == "240"
  })
}

const half_hours: List<Int> = [0, 30, 60, 90, 120, 150, 180, 210, 240]
const lengths: List<Int> = [10, 15, 20, 30, 45, 60, 75, 90, 120, 150, 180, 210, 240]

// Opening a page costs far more than a press, so this has a few long runs.
test "every list of hours or lengths shows and saves its own last choice"
    with scenarios, test_tabs {
  set_time_limit(5m)
  (is_hours, seed) = (each(false, true), each(0..4))
  play(() => {
    var rng = random.new(seed)
    Cast { kit, ann, .. } = cast()
    for title in ["Tap", "Door", "Fan"] { _ = add_job(kit, ann, title, 60) }

    _ = reported(ann, "Bulb")
    labels: List<Text> = if is_hours {
      ["Every Monday morning", "Every Monday afternoon", "Every Friday morning", morning(3).label()]
    } else {
      ["Length of Tap", "Length of Door", "Length of Fan", "Length of Bulb"]
    }

    choices = if is_hours { half_hours } else { lengths }
    var chosen: List<Int> = if is_hours { [240, 240, 240, 240] } else { [60, 60, 60, 0] }
    tab = kit.open_tab(if is_hours { "/hours" } else { "/jobs" })
    for _ in 0..60 {
      (list, is_down) = (rng.below(labels.size), rng.below(2) == 0)
      tab.set_network(:late_request(300ms), optional: true)
      tab.press_in(labels[list], if is_down { "arrowdown" } else { "arrowup" })
      was = chosen[list]
      next = if is_down {
        choices.first_where(it => it > was)
      } else {
        choices.last_where(it => it < was)
      }

      chosen[list] = next else was
      wait(1ms * rng.below(500))
      expect labels.map(label => tab.value(label)) == chosen.map(value => "{value}")
    }

    wait(10s)
    tab.reload()
    expect labels.map(label => tab.value(label)) == chosen.map(value => "{value}")
  })
}
