test "a visit's minutes count what's planned or was tried, and not what came off it" {
  var visit = Visit { building_id: "alder" }
  expect visit.minutes() == 0

  // Each length is a power of two, so no other choice of stops has the same total.
  outcomes: List<Outcome> = [
    :planned, :done, :unfinished, :no_answer, :taken_off, :withdrawn, :canceled,
  ]
  for i, outcome in outcomes {
    visit.stops[outcome.name] = Stop { minutes: 1 << i, outcome }
  }

  expect visit.minutes() == 1 + 2 + 4 + 8
}
