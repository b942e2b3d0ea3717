// Where each waiting urgent job stands in the plan.
import server/backend { Staff }
import ../share/half_days { HalfDay }
import ./access
import ./fairness
import ./proposals { Offer }
import ./rows { Repair }
import ./state { State }

pub data UrgentProspect {
  key job_id: Text,
  building_id: Text,

  // The first half day in which it's proposed.
  soonest: HalfDay?,

  // The first one before that which would do, if it weren't booked for another building.
  taken: HalfDay?,
}

// Oldest first. `half_days` are the coming ones in which the caretaker works.
pub fn list(
  db: State,
  staff: Staff,
  offers: [Offer],
  half_days: [HalfDay],
) -> List<UrgentProspect> {
  claim is_complete(db, offers, half_days, result)

  access.waiting_urgent_jobs(db, staff)
    .map(((id, repair)) => prospect_of(db, staff, offers, half_days, id, repair))
}

fn prospect_of(
  db: State,
  staff: Staff,
  offers: [Offer],
  half_days: [HalfDay],
  job_id: Text,
  repair: Repair,
) -> UrgentProspect {
  claim result.job_id == job_id and is_true_of(db, offers, half_days, repair, result)

  soonest = offers
    .filter_map(offer => {
      if offer.proposal.stops.any(stop => stop.job_id == job_id) {
        offer.proposal.half_day
      } else {
        none
      }
    })
    .min()

  home_times = access.home_times(db, staff, repair.tenant_id)
  taken = half_days.filter(half_day => {
    (soonest is not some(proposed) or half_day < proposed)
      and (repair.may_use_key or home_times.has(half_day))
      and repair.minutes is some(minutes)
      and minutes <= db.working_minutes(half_day)
      and db.booked_building(half_day) is some(booked)
      and booked != repair.building_id
  })

  UrgentProspect { job_id, building_id: repair.building_id, soonest, taken: taken.min() }
}

// The list has every waiting urgent job and no other, oldest first, and is right about each.
pub spec fn is_complete(
  db: State,
  offers: [Offer],
  half_days: [HalfDay],
  listed: [UrgentProspect],
) -> Bool {
  has_them_all = every id: Text {
    if fairness.is_urgent(db, id) and db.repairs.row(id)?.status is some(:waiting) {
      any it in listed { it.job_id == id }
    }
  }

  is_right = every it in listed {
    db.repairs.row(it.job_id) is some(repair)
      and repair.status is :waiting
      and fairness.is_urgent(db, it.job_id)
      and is_true_of(db, offers, half_days, repair, it)
  }

  is_oldest_first = every j in 0..listed.size {
    every i in 0..j { db.is_older(listed[i].job_id, listed[j].job_id) }
  }

  has_them_all and is_right and is_oldest_first
}

spec fn is_true_of(
  db: State,
  offers: [Offer],
  half_days: [HalfDay],
  repair: Repair,
  prospect: UrgentProspect,
) -> Bool {
  opaque

  UrgentProspect { job_id, building_id, soonest, taken } = prospect
  is_proposed_then = soonest is not some(first)
    or any it in offers { it.proposal.half_day == first and adds(it, job_id) }
  is_proposed_no_sooner = every it in offers {
    not (adds(it, job_id) and is_sooner(it.proposal.half_day, soonest))
  }

  is_taken_then = taken is not some(held)
    or (half_days.has(held) and is_sooner(held, soonest) and is_in_the_way(db, repair, held))
  is_taken_no_sooner = every it in half_days {
    not (is_in_the_way(db, repair, it) and is_sooner(it, soonest) and is_sooner(it, taken))
  }

  building_id == repair.building_id
    and is_proposed_then
    and is_proposed_no_sooner
    and is_taken_then
    and is_taken_no_sooner
}

spec fn adds(offer: Offer, job_id: Text) -> Bool {
  any stop in offer.proposal.stops { stop.job_id == job_id }
}

// Any half day is sooner than none.
spec fn is_sooner(half_day: HalfDay, than: HalfDay?) -> Bool {
  if than is some(other) { half_day < other } else { true }
}

spec fn is_in_the_way(db: State, repair: Repair, half_day: HalfDay) -> Bool {
  (some(visit), some(minutes)) = (db.visits.row(half_day), repair.minutes) else return false
  visit.building_id != repair.building_id
    and visit.stops.values().sum(rows.work_in) > 0
    and minutes <= db.working_minutes(half_day)
    and (repair.may_use_key or db.is_home(repair.tenant_id, half_day))
}
