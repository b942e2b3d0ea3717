import ./helpers { afternoon, morning }

fn at(time_zone: Str, moment: Str) -> Calendar {
  Calendar(time_zone, time.parse(moment) else panic("that's a timestamp"))
}

test "a half day is coming until the minute that it starts" {
  expect at("UTC", "2027-03-01T07:59:59Z").is_coming(morning(1))
  expect not at("UTC", "2027-03-01T08:00:00Z").is_coming(morning(1))
  expect at("UTC", "2027-03-01T12:59:59Z").is_coming(afternoon(1))
  expect not at("UTC", "2027-03-01T13:00:00Z").is_coming(afternoon(1))
  expect not at("UTC", "2027-03-02T01:00:00Z").is_coming(afternoon(1))
}

test "two weeks are shown" {
  calendar = at("UTC", "2027-03-01T09:00:00Z")
  expect calendar.half_days().size == 28 and calendar.half_days().last() == afternoon(14)
  expect calendar.is_coming(afternoon(14)) and not calendar.is_coming(morning(15))
}

test "the buildings' clocks count, including when they go forward" {
  expect at("Pacific/Auckland", "2027-03-01T20:00:00Z").has_begun(morning(2))
  expect not at("America/New_York", "2027-03-13T12:30:00Z").has_begun(morning(13))
  expect at("America/New_York", "2027-03-14T12:30:00Z").has_begun(morning(14))
}
