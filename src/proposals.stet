// The visit that could be made to each building in each coming half day. None of this is saved, so
// it can't fall behind what tenants have said.
part proposals_proofs

import server/backend { Now, Staff }
import ../share/half_days { HalfDay }
import ./access
import ./buildings { ListedBuilding }
import ./fairness { is_current, is_line_of }
import ./planner { Booking, Candidate, Placement }
import ./rows { Repair }
import ./state { State }
import ./urgent_prospects { UrgentProspect }

// All that the caretaker's decision rests on: the jobs that it adds, and those that they push out.
pub data Proposal {
  building_id: Text,
  half_day: HalfDay,
  stops: List<Placement>,
  comes_off: List<Booking> = [],
}

// The jobs that confirming it would change.
pub fn Proposal.job_ids(self) -> List<Text> {
  @stops.map(stop => stop.job_id) + @comes_off.map(job => job.job_id)
}

// A proposal, with the figures to compare it by. `available` is the time that the jobs which stay
// in the visit leave.
pub data Offer {
  proposal: Proposal,
  minutes: Int,
  urgent_jobs: Int,
  available: Int,
  left_out: List<Placement>,
}

// `half_days` are those in which the caretaker works, and `offers` has the best first. `most_work`
// is the one that would be first if urgency didn't count.
pub data Board {
  buildings: List<ListedBuilding>,
  half_days: List<HalfDay>,
  offers: List<Offer>,
  most_work: Proposal?,
  urgent: List<UrgentProspect>,
}

export query board(staff: Staff, db: State, now: Now) -> Board {
  claim succeeds and every it in result.offers {
    is_sound(db, it) and db.calendar(now).is_coming(it.proposal.half_day)
  }

  claim succeeds
    and every i in 1..result.offers.size { may_precede(result.offers[i - 1], result.offers[i]) }

  claim succeeds and is_most_work(result.offers, result.most_work)
  claim succeeds
    and urgent_prospects.is_complete(db, result.offers, result.half_days, result.urgent)

  // A board that offered nothing would meet those claims, but not these.
  claim succeeds and every id: Text {
    if db.buildings.has(id) { covers(db, result.offers, id, result.half_days) }
  }

  claim succeeds and every half_day in db.calendar(now).half_days() {
    result.half_days.has(half_day)
      == (db.calendar(now).is_coming(half_day) and db.working_minutes(half_day) > 0)
  }

  calendar = db.calendar(now)
  half_days =
    calendar.half_days().filter(it => calendar.is_coming(it) and db.working_minutes(it) > 0)
  listed = buildings.by_name(db)
  by_work = most_work_first(all_offers(db, staff, listed, half_days))
  offers = urgent_first(by_work)
  Board {
    urgent: urgent_prospects.list(db, staff, offers, half_days),
    offers,
    most_work: by_work.first()?.proposal,
    buildings: listed,
    half_days,
  }
}

pub fn current(db: State, staff: Staff, building_id: Str, half_day: HalfDay) -> Proposal {
  claim result.building_id == building_id and result.half_day == half_day and is_current(db, result)

  offer(db, waiting_lines(db, staff, building_id), building_id, half_day).proposal
}

fn all_offers(
  db: State,
  staff: Staff,
  listed: [ListedBuilding],
  half_days: [HalfDay],
) -> List<Offer> {
  claim every it in result { is_sound(db, it) and half_days.has(it.proposal.half_day) }
  claim every building in listed { covers(db, result, building.id, half_days) }

  var offers = List<Offer>()
  for building in listed { offers.append(offers_for(db, staff, building.id, half_days)) }
  offers
}

fn offers_for(db: State, staff: Staff, building_id: Text, half_days: [HalfDay]) -> List<Offer> {
  claim every it in result { is_sound(db, it) and half_days.has(it.proposal.half_day) }
  claim covers(db, result, building_id, half_days)

  lines = waiting_lines(db, staff, building_id)
  var offers = half_days.map(half_day => offer(db, lines, building_id, half_day))
  offers.retain(it => it.minutes > 0)
  offers
}

fn most_work_first(offers: [Offer]) -> List<Offer> {
  claim is_permutation(result, offers)
  claim every j in 0..result.size {
    every i in 0..=j { does_as_much(result[i], result[j]) }
  }

  offers.sorted_by(it => (-it.minutes, -it.proposal.stops.size, it.proposal.half_day))
}

// The sort is stable, so the amount of work settles whatever urgency doesn't.
fn urgent_first(by_work: [Offer]) -> List<Offer> {
  proved require every j in 0..by_work.size {
    every i in 0..=j { does_as_much(by_work[i], by_work[j]) }
  }

  claim is_permutation(result, by_work)
  claim every i in 1..result.size { may_precede(result[i - 1], result[i]) }

  urgent = by_work.filter(it => it.urgent_jobs > 0)
  urgent.sorted_by(it => (it.proposal.half_day, -it.urgent_jobs))
    + by_work.filter(it => it.urgent_jobs <= 0)
}

// A building's jobs that are waiting and have a length, oldest first.
data Lines { urgent: List<Candidate>, ordinary: List<Candidate> }

fn waiting_lines(db: State, staff: Staff, building_id: Str) -> Lines {
  claim are_lines_of(db, building_id, result)

  open = access.open_jobs(db, staff, building_id)
  urgent = waiting_line(db, staff, open, is_urgent: true)
  prove is_line_of(db, building_id, true, urgent)
  ordinary = waiting_line(db, staff, open, is_urgent: false)
  prove is_line_of(db, building_id, false, ordinary)
  Lines { urgent, ordinary }
}

fn waiting_line(
  db: State,
  staff: Staff,
  open: [(Text, Repair)],
  is_urgent: Bool,
) -> List<Candidate> {
  proved require every j in 0..open.size {
    every i in 0..j { db.is_older(open[i].0, open[j].0) }
  }

  claim every j in 0..result.size {
    every i in 0..j { db.is_older(result[i].job_id, result[j].job_id) }
  }

  open.filter_map(((job_id, repair)) => {
    if repair.status is not :waiting or repair.urgency.is_urgent != is_urgent { return none }
    Candidate {
      job_id,
      minutes: try repair.minutes,
      may_use_key: repair.may_use_key,
      home_times: access.home_times(db, staff, repair.tenant_id),
    }
  })
}

// Gives out one half day's minutes in one building.
fn offer(db: State, lines: Lines, building_id: Str, half_day: HalfDay) -> Offer {
  // `board` and `current` rest on these.
  claim result.proposal.building_id == building_id and result.proposal.half_day == half_day
  claim result.minutes == result.proposal.stops.sum(stop => stop.minutes)
  claim if are_lines_of(db, building_id, lines) { is_current(db, result.proposal) }
  claim if are_lines_of(db, building_id, lines) {
    result.urgent_jobs == fairness.urgent_stops(db, result.proposal).size
  }

  claim if are_lines_of(db, building_id, lines) and fairness.has_work(db, building_id, half_day) {
    result.minutes > 0
  }

  // `is_current` seems to cover these harms, but they don't use fairness.stet, so they'd catch a
  // mistake there. The four hours would also catch one in working out the caretaker's hours.
  claim fits_the_hours(db, half_day, result)
  claim result.minutes <= 4 * 60
  claim every stop in result.proposal.stops { has_way_in(lines, half_day, stop) }

  unbooked = unbooked_minutes(db, building_id, half_day)
  movable = movable_jobs(db, building_id, half_day)
  marked = marked_jobs(db, half_day)

  // Waiting urgent jobs go first, and may have the time of the visit's ordinary jobs too.
  unbooked_or_movable = max(0, unbooked + movable.sum(it => it.minutes))
  urgent = planner.fill(lines.urgent, half_day, marked, unbooked_or_movable)
  urgent_minutes = urgent.sum(planner.time_taken)

  // Those ordinary jobs stay if they still fit.
  left_for_movable = unbooked_or_movable - urgent_minutes
  comes_off: List<Booking> = if urgent_minutes > 0 {
    planner.pushed_out(movable, left_for_movable)
  } else {
    []
  }

  // Waiting ordinary jobs get the rest.
  unbooked_or_freed = max(0, unbooked + comes_off.sum(it => it.minutes))
  ordinary = planner.fill(lines.ordinary, half_day, marked, unbooked_or_freed - urgent_minutes)

  stops = included(urgent) + included(ordinary)
  proposal = Proposal { building_id, half_day, stops, comes_off }
  proof turns_are_fair(db, lines, proposal, marked, movable, urgent, ordinary)
  Offer {
    minutes: proposal.stops.sum(stop => stop.minutes),
    urgent_jobs: urgent.count(it => it.is_included()),
    proposal,
    available: unbooked_or_freed,
    left_out: (urgent + ordinary).filter(it => not it.is_included()),
  }
}

fn included(placements: [Placement]) -> List<Placement> {
  placements.filter(it => it.is_included())
}

// A visit that has work in it can be topped up, but it leaves no time for any other building.
fn unbooked_minutes(db: State, building_id: Str, half_day: HalfDay) -> Int {
  claim result == fairness.time_left(db, building_id, half_day)

  if db.booked_building(half_day) is some(booked) and booked != building_id { return 0 }
  db.working_minutes(half_day) - db.booked_minutes(half_day)
}

// A coming visit only has any if a change of time zone has put it back in the future.
fn marked_jobs(db: State, half_day: HalfDay) -> List<Text> {
  claim every id: Text { result.has(id) == fairness.is_marked(db, half_day, id) }

  visit = db.visits.get(half_day) else return []
  visit.stops.keys().filter(id => {
    visit.stops.get(id) is some(stop) and stop.outcome.takes_time and stop.outcome is not :planned
  })
}

// The ordinary jobs that are planned in the building's own visit, oldest first.
fn movable_jobs(db: State, building_id: Str, half_day: HalfDay) -> List<Booking> {
  claim is_permutation(result, fairness.movable_jobs(db, building_id, half_day))
  claim fairness.is_by_age(db, result)
  claim result.sum(it => it.minutes) <= db.booked_minutes(half_day)
  claim if db.booked_building(half_day) is some(booked) and booked != building_id {
    result.is_empty()
  }

  visit = db.visits.get(half_day) else return []
  if visit.building_id != building_id { return [] }
  ids = visit.stops.keys()
  prove every j in 0..ids.size {
    every i in 0..j { ids[i] != ids[j] }
  }

  ordinary = ids.filter_map(job_id => {
    (stop, repair) = (try visit.stops.get(job_id), try db.repairs.get(job_id))
    if stop.outcome is not :planned or repair.booked_for() != half_day { return none }
    if repair.urgency.is_urgent { none } else { Booking { job_id, minutes: stop.minutes } }
  })

  prove every j in 0..ordinary.size {
    every i in 0..j { ordinary[i].job_id != ordinary[j].job_id }
  }

  prove ordinary.sum(it => it.minutes)
    <= ids.sum(id => if visit.stops.get(id) is some(stop) { rows.work_in(stop) } else { 0 })
  prove ordinary.sum(it => it.minutes) <= visit.stops.values().sum(rows.work_in)
  by_age = ordinary.sorted_by(it => (reported_at(db, it.job_id), it.job_id))
  prove every j in 0..by_age.size {
    every i in 0..j { by_age[i].job_id != by_age[j].job_id }
  }

  prove every it in by_age { db.repairs.row(it.job_id) is not none }
  by_age
}

fn reported_at(db: State, id: Str) -> Moment {
  db.repairs.get(id)?.reported else panic("a planned job is saved")
}
