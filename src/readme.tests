// Plays the example in README.md, so change the two together.
import test_tabs { css, open_tab }
import time
import server/scenarios { becomes_true, checkpoint, wait }
import ./helpers { mailed_code, morning, sign_in_by_form }
import ./main { play }

test "the example runs as it's written, on a weekday or at the weekend" with scenarios, test_tabs {
  set_time_limit(5m)

  // The hours since the scene began, and the day of the next morning in Pago Pago. In the first,
  // that's a whole day away, and in the second it's a Saturday.
  (hours_passed, day) = each((10, 2), (4 * 24 + 12, 6))
  play(() => {
    wait(1h * hours_passed)
    desk = open_tab("/")
    sign_in_by_form(desk, "admin", "a-password")
    desk.click("Buildings")
    desk.type("Name", "Alder House")
    desk.click("Add building")
    desk.click("Hours")
    for weekday in ["Saturday", "Sunday"] { desk.type("Every {weekday} morning", "4 h") }
    desk.type("Time zone", "Pago")
    desk.click("Pacific/Pago_Pago")

    (home, since) = (open_tab("/", browser: "private"), checkpoint())
    home.click("Create an account")
    home.type("Email", "ann@example.com")
    home.type("Name", "Ann")
    home.type("Password", "anns-long-password")
    home.click("Join")
    home.type("Code", mailed_code("ann", since))
    home.click("Join")
    home.type("Building", "Alder House")
    home.type("Apartment", "1A")
    home.click("Send to the caretaker")
    desk.click("People")
    desk.click("Confirm ann@example.com")

    expect becomes_true(15s, () => home.is_visible("Report a repair"))
    for title in ["Tap", "Window", "Bulb"] {
      home.click("Report a repair")
      home.type("What's wrong?", title)
      home.click("Send report")
    }

    first = morning(time.Day.of(day) else panic("it's in March")).label()
    home.click(first)
    desk.click("Jobs")
    for (title, length) in [("Tap", "1 h"), ("Window", "3 h 30 min"), ("Bulb", "15 min")] {
      desk.type("Length of {title}", length)
    }

    desk.click("Plan")
    expect desk.texts(css("article hgroup > *")) == ["Alder House", first]
    expect desk.texts(css(".merits, .total")) == ["Finishes the most", "1 h 15 min of 4 h · 2 jobs"]
    expect desk.texts(css("article li a")) == ["Tap", "Bulb"]
    desk.click("1 left out")
    expect desk.is_visible("Window (1A): doesn't fit")
    desk.click(css("button", text: "Confirm this visit"))
    desk.click("Book it")
    expect becomes_true(
      15s,
      () => home.is_visible("The caretaker is coming on {first}, 8 am to noon."),
    )

    desk.click("Hours")
    desk.type("Time zone", "Kiri")
    desk.click("Pacific/Kiritimati")
    desk.click("Visits")
    for button in ["Done: Tap", "Not finished: Bulb"] { desk.click(button) }
    expect desk.texts(css(".outcome")) == ["Done", "Not finished"]
    home.reload()
    expect home.texts(css("article h3")) == ["Bulb", "Window"]
    expect home.is_visible("Earlier repairs") and home.has_text(css("main li"), "Tap")
  })
}
