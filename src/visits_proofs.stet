// The specs that the claims in visits.stet use, and the lemmas that prove them. None of this runs.
part of visits

// ## What confirming does

spec fn can_confirm(db: State, now: Moment, proposal: Proposal) -> Bool {
  is_current(db, proposal)
    and proposal.stops.size > 0
    and db.calendar(now).is_coming(proposal.half_day)
}

// Each job that was planned or marked in a visit still is, and in the same building, unless it had
// to make way.
spec fn keeps_work(before: State, after: State, seen: Proposal) -> Bool {
  every half_day: HalfDay, id: Text {
    if building_of_work(before, half_day, id) is some(building_id) {
      building_of_work(after, half_day, id) == building_id
        or (half_day == seen.half_day
          and building_id == seen.building_id
          and had_to_make_way(before, seen, id))
    }
  }
}

// The list said so, and adds an urgent job. This one is neither marked nor urgent, and keeping it
// would have run over the hours.
spec fn had_to_make_way(db: State, seen: Proposal, id: Text) -> Bool {
  stop = db.visits.row(seen.half_day)?.stops.get(id) else return false
  new_total = db.booked_minutes(seen.half_day)
    + seen.stops.sum(it => it.minutes)
    - seen.comes_off.sum(it => it.minutes)
  seen.comes_off.any(it => it.job_id == id)
    and seen.stops.any(it => db.repairs.row(it.job_id)?.urgency.is_urgent == true)
    and stop.outcome is :planned
    and db.repairs.row(id)?.urgency.is_urgent == false
    and new_total + stop.minutes > db.working_minutes(seen.half_day)
}

spec fn building_of_work(db: State, half_day: HalfDay, id: Text) -> Text? {
  visit = try db.visits.row(half_day)
  stop = try visit.stops.get(id)
  if stop.outcome is :planned | :done | :unfinished | :no_answer { visit.building_id } else { none }
}

// What the caretaker has marked is never written over.
spec fn keeps_marks(before: State, after: State) -> Bool {
  every half_day: HalfDay, id: Text {
    if before.visits.row(half_day)?.stops.get(id) is some(stop)
        and stop.outcome is :done | :unfinished | :no_answer {
      after.visits.row(half_day)?.stops.get(id) == stop
    }
  }
}

// The caretaker is never sent to a door whose tenant has withdrawn access.
spec fn books_only_with_access(before: State, after: State) -> Bool {
  every id: Text {
    after.repairs.row(id) == before.repairs.row(id) or has_way_in(after, id)
  }
}

spec fn has_way_in(db: State, id: Text) -> Bool {
  repair = db.repairs.row(id) else return false
  :booked(half_day) = repair.status else return true
  repair.may_use_key or db.is_home(repair.tenant_id, half_day)
}

// ## What calling off does

// Each job is as it was, or has been taken off its visit and is waiting again.
spec fn only_takes_off(before: State, after: State) -> Bool {
  every id: Text {
    match (before.repairs.row(id), after.repairs.row(id)) {
      (some(was), some(now)) if now != was => now.status is :waiting
        and now.attempts.size == was.attempts.size + 1
        and now.attempts.last()?.outcome is some(:taken_off)
      (was, now) => now == was
    }
  }
}

// ## Lemmas

proof fn safe_list_keeps_work(before: State, after: State, seen: Proposal) {
  require fairness.is_safe(before, seen)
    and seen.stops.size > 0
    and carries_out(before, after, seen)
  claim keeps_work(before, after, seen)

  prove every job in seen.comes_off { had_to_make_way(before, seen, job.job_id) }
  prove after.visits.row(seen.half_day)?.building_id == seen.building_id
  prove every id: Text {
    if building_of_work(before, seen.half_day, id) is some(building_id) {
      building_id == seen.building_id
    }
  }

  prove every id: Text {
    if building_of_work(before, seen.half_day, id) is not none
        and seen.comes_off.all(job => job.job_id != id) {
      building_of_work(after, seen.half_day, id) == seen.building_id
    }
  }
}

proof fn safe_list_keeps_marks(before: State, after: State, seen: Proposal) {
  require fairness.is_safe(before, seen) and carries_out(before, after, seen)
  claim keeps_marks(before, after)

  // A visit with a mark holds its half day, and the list names none of its marked jobs.
  prove every id: Text {
    if fairness.is_marked(before, seen.half_day, id) {
      before.booked_minutes(seen.half_day) > 0
        and seen.stops.all(stop => stop.job_id != id)
        and seen.comes_off.all(job => job.job_id != id)
    }
  }
}

proof fn safe_list_has_access(before: State, after: State, seen: Proposal) {
  require fairness.is_safe(before, seen) and carries_out(before, after, seen)
  claim books_only_with_access(before, after)

  prove every stop in seen.stops { has_way_in(after, stop.job_id) }
  prove every job in seen.comes_off { has_way_in(after, job.job_id) }
}
