import test_tabs
import server/scenarios
import ./account { signed_in }
import ./calendar { afternoon, morning }
import ./main { play }

test "the coming days follow the usual week, unless they're changed by themselves"
    with scenarios, test_tabs {
  play(() => {
    tab = signed_in("admin").open_tab("/hours")
    expect tab.value("Friday afternoon, Mar 5") == "240"
      and tab.value("Saturday morning, Mar 6") == "0"
    expect tab.is_disabled("Monday morning, Mar 1")

    tab.type("Tuesday morning, Mar 9", "Off")
    tab.type("Every Tuesday morning", "2 h")
    tab.reload()
    expect tab.value("Tuesday morning, Mar 2") == "120"
    expect tab.value("Tuesday afternoon, Mar 2") == "240"
    expect tab.value("Tuesday morning, Mar 9") == "0"
  })
}

test "the time zone decides which half days have begun" with scenarios, test_tabs {
  play(() => {
    tab = signed_in("admin").open_tab("/hours")
    tab.type("Time zone", "new york")
    tab.click("America/New_York")
    expect tab.is_enabled("Monday morning, Mar 1")
  })
}

test "a half day that has begun or is far off, and an unknown zone, are refused" with scenarios {
  play(() => {
    kit = signed_in("admin")
    for half_day in [morning(1), morning(15)] {
      expect kit.send(Server.hours.set(half_day, 60)) fails e and e.kind is :invalid
    }

    kit.send(Server.hours.set(afternoon(1), 60))
    expect kit.send(Server.hours.set_time_zone("Mars")) fails e and e.kind is :invalid
  })
}
