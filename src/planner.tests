import ./helpers { afternoon, morning }

fn by_key(minutes: JobMinutes) -> Candidate {
  Candidate { job_id: "", minutes, may_use_key: true, home_times: [] }
}

fn at_home(minutes: JobMinutes, half_day: HalfDay) -> Candidate {
  Candidate { job_id: "", minutes, may_use_key: false, home_times: [half_day] }
}

fn verdicts(line: [Candidate], available: WorkingMinutes) -> List<Verdict> {
  fill(line, morning(2), [], available).map(placement => placement.verdict)
}

test "the oldest job goes first, even if younger ones would fill the time better" {
  expect verdicts([by_key(150), by_key(120), by_key(120)], 240) == [:by_key, :no_room, :no_room]
}

test "a job that doesn't fit is passed over, and the last minute can be used" {
  expect verdicts([by_key(180), by_key(61), by_key(60), by_key(1)], 240)
    == [:by_key, :no_room, :by_key, :no_room]
}

test "a job that can't be reached takes no time" {
  line = [at_home(240, afternoon(2)), at_home(240, morning(3)), at_home(240, morning(2))]
  expect verdicts(line, 240) == [:no_access, :no_access, :someone_home]
}

test "a job that's marked in the visit is passed over, and takes no more time" {
  line = [Candidate { ..by_key(60), job_id: "tap" }, by_key(60)]
  expect fill(line, morning(2), ["tap"], 60).map(it => it.verdict) == [:already_marked, :by_key]
}

test "the caretaker knocks if someone is home, even with a key" {
  expect verdicts([Candidate { ..at_home(30, morning(2)), may_use_key: true }], 30)
    == [:someone_home]
}

test "with no jobs or no hours, nothing is included" {
  expect verdicts([], 240).is_empty()
  expect verdicts([by_key(1)], 0) == [:no_room]
}
