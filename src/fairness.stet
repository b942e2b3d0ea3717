// What a proposal has to be, in terms of the saved rows. Only claims use this.
import ../share/half_days { HalfDay }
import ./planner { Candidate }
import ./rows { Repair }
import ./state { State }

// The repair, if it's in that building, is waiting and has a length.
pub spec fn waiting_job(db: State, building_id: Str, id: Text) -> Repair? {
  repair = try db.repairs.row(id)
  is_ready = repair.status is :waiting and repair.minutes is not none
  if is_ready and repair.building_id == building_id { repair } else { none }
}

// The line has just the building's waiting jobs, oldest first, and so has none twice.
pub spec fn is_line_of(db: State, building_id: Str, line: [Candidate]) -> Bool {
  has_no_others = every job in line { is_as_saved(db, building_id, job) }
  has_them_all = every id: Text {
    if waiting_job(db, building_id, id) is not none {
      any job in line { job.job_id == id }
    }
  }

  is_oldest_first = every j in 0..line.size {
    every i in 0..j { db.is_older(line[i].job_id, line[j].job_id) }
  }

  has_no_others and has_them_all and is_oldest_first
}

// The job has its own length, its own key and its own tenant's times.
spec fn is_as_saved(db: State, building_id: Str, job: Candidate) -> Bool {
  repair = waiting_job(db, building_id, job.job_id) else return false
  repair.minutes == job.minutes
    and repair.may_use_key == job.may_use_key
    and every half_day: HalfDay {
      job.home_times.has(half_day) == db.is_home(repair.tenant_id, half_day)
    }
}
