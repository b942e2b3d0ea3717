// The specs that the claims in proposals.stet use, and the lemma that ties `offer` to
// fairness.stet. None of this runs.
part of proposals

// ## The board

spec fn is_sound(db: State, offered: Offer) -> Bool {
  is_current(db, offered.proposal)
    and offered.minutes == offered.proposal.stops.sum(stop => stop.minutes)
    and offered.minutes > 0
    and offered.urgent_jobs == fairness.urgent_stops(db, offered.proposal).size
}

spec fn may_precede(a: Offer, b: Offer) -> Bool {
  if a.urgent_jobs <= 0 { return b.urgent_jobs <= 0 and does_as_much(a, b) }
  if b.urgent_jobs <= 0 { return true }
  if a.proposal.half_day != b.proposal.half_day { return a.proposal.half_day < b.proposal.half_day }
  if a.urgent_jobs != b.urgent_jobs { return a.urgent_jobs > b.urgent_jobs }
  does_as_much(a, b)
}

spec fn is_most_work(offers: [Offer], chosen: Proposal?) -> Bool {
  proposal = chosen else return offers.is_empty()
  any best in offers {
    best.proposal == proposal and offers.all(it => does_as_much(best, it))
  }
}

spec fn does_as_much(a: Offer, b: Offer) -> Bool {
  (jobs_in_a, jobs_in_b) = (a.proposal.stops.size, b.proposal.stops.size)
  if a.minutes != b.minutes { return a.minutes > b.minutes }
  if jobs_in_a != jobs_in_b { return jobs_in_a > jobs_in_b }
  a.proposal.half_day <= b.proposal.half_day
}

// The building has an offer in each of these half days in which any of its jobs could be done.
spec fn covers(db: State, offers: [Offer], building_id: Text, half_days: [HalfDay]) -> Bool {
  every half_day in half_days {
    if fairness.has_work(db, building_id, half_day) {
      any it in offers {
        it.proposal.building_id == building_id and it.proposal.half_day == half_day
      }
    }
  }
}

// ## One offer

spec fn are_lines_of(db: State, building_id: Str, lines: Lines) -> Bool {
  is_line_of(db, building_id, true, lines.urgent)
    and is_line_of(db, building_id, false, lines.ordinary)
}

spec fn fits_the_hours(db: State, half_day: HalfDay, offered: Offer) -> Bool {
  freed = offered.proposal.comes_off.sum(it => it.minutes)
  offered.minutes == 0
    or db.booked_minutes(half_day) + offered.minutes - freed <= db.working_minutes(half_day)
}

spec fn has_way_in(lines: Lines, half_day: HalfDay, stop: Placement) -> Bool {
  any job in lines.urgent + lines.ordinary {
    job.job_id == stop.job_id and (job.may_use_key or job.home_times.has(half_day))
  }
}

// What `planner.fill` claims of its placements.
spec fn is_filling(
  line: [Candidate],
  half_day: HalfDay,
  marked: [Text],
  minutes: Int,
  placements: [Placement],
) -> Bool {
  placements.size == line.size
    and placements.sum(planner.time_taken) <= minutes
    and every i in 0..line.size {
      planner.is_fair(
        line[i],
        half_day,
        marked,
        minutes - placements[..i].sum(planner.time_taken),
        placements[i],
      )
    }
    and every i in 0..line.size {
      if placements[i].is_included() {
        (placements[i].verdict is :someone_home) == line[i].home_times.has(half_day)
      }
    }
}

// The three turns that `offer` takes make the proposal that fairness.stet asks for.
proof fn turns_are_fair(
  db: State,
  lines: Lines,
  proposal: Proposal,
  marked: [Text],
  movable: [Booking],
  urgent: [Placement],
  ordinary: [Placement],
) {
  spec building_id = proposal.building_id
  spec half_day = proposal.half_day
  spec planned = fairness.movable_jobs(db, building_id, half_day)
  spec first = fairness.urgent_round(db, building_id, half_day)
  spec urgent_minutes = urgent.sum(planner.time_taken)
  spec left_for_movable = first.minutes - urgent_minutes
  spec unbooked_or_freed =
    max(0, fairness.time_left(db, building_id, half_day) + fairness.length_of(proposal.comes_off))
  spec second = fairness.Round {
    ..first,
    is_urgent: false,
    minutes: unbooked_or_freed - urgent_minutes,
  }

  spec urgent_stops = urgent.filter(it => it.is_included())
  spec ordinary_stops = ordinary.filter(it => it.is_included())

  require every id: Text { marked.has(id) == fairness.is_marked(db, half_day, id) }
  require is_permutation(movable, planned) and fairness.is_by_age(db, movable)
  require is_filling(lines.urgent, half_day, marked, first.minutes, urgent)
  require if urgent_minutes > 0 {
    proposal.comes_off == planner.overflow(movable, left_for_movable)
  } else {
    proposal.comes_off.is_empty()
  }

  require is_filling(lines.ordinary, half_day, marked, second.minutes, ordinary)
  require proposal.stops == urgent_stops + ordinary_stops

  claim if are_lines_of(db, building_id, lines) {
    is_current(db, proposal) and fairness.urgent_stops(db, proposal) == urgent_stops
  }

  claim if are_lines_of(db, building_id, lines) and fairness.has_work(db, building_id, half_day) {
    proposal.stops.size > 0
  }

  claim proposal.stops.sum(stop => stop.minutes)
    == urgent_minutes + ordinary.sum(planner.time_taken)

  if are_lines_of(db, building_id, lines) {
    fairness.filling_is_fair(db, first, lines.urgent, marked, urgent)
    fairness.overflow_is_fair(db, left_for_movable, movable)
    fairness.cut_ignores_order(
      db,
      left_for_movable,
      movable,
      planned,
      planner.overflow(movable, left_for_movable),
    )
    fairness.filling_is_fair(db, second, lines.ordinary, marked, ordinary)
    prove urgent_stops.sum(it => it.minutes) == urgent_minutes
    prove if urgent_minutes != 0 {
      fairness.is_cut_to(db, left_for_movable, planned, proposal.comes_off)
    }

    fairness.rounds_make_current(db, proposal, urgent_stops, ordinary_stops)
    if fairness.has_work(db, building_id, half_day) { fairness.current_has_a_stop(db, proposal) }
  }
}
