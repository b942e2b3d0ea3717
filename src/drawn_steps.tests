// The steps that tests draw, and how each is played against the server in `estate()`.
import calls { Seen }
import server/scenarios { move_clock }
import ../share/half_days { HalfDay }
import ./diary
import ./helpers { afternoon, job, morning, offered, seen_urgency, tenancy_of }
import ./home_times
import ./hours
import ./jobs { JobStatus }
import ./people
import ./repairs
import ./rows { JobMinutes }
import ./scenes { Estate }
import ./tenancies { Tenancy }
import ./visits { Mark, Remaining }

// These number the estate's tenants, its jobs from the oldest, and three of its half days.
pub type Who = Int where 0 <= it < 3
pub type Which = Int where 0 <= it < 5
pub type When = Int where 0 <= it < 3
pub type Where = Int where 0 <= it < 2

const estate_titles: List<Text> = ["Tap", "Window", "Boiler", "Door", "Bulb"]
pub const tenant_of: List<Int> = [0, 1, 2, 1, 0]

pub fn half_day_of(when: Int) -> HalfDay { [morning(2), afternoon(3), morning(4)][when] }

pub fn ids_of(real: Estate) -> List<Text> { estate_titles.map(title => job(real.kit, title).id) }

pub fn homes_of(real: Estate) -> List<Tenancy> {
  [real.ann, real.bo, real.cy].map(tenant => tenancy_of(tenant).value)
}

// ## What changes the plan

pub type Step =
  | tick(Who, When, Bool)
  | allow_key(Which, Bool)
  | estimate(Which, JobMinutes)
  | set_hours(When, JobMinutes)
  | set_urgent(Which, Bool)
  | confirm(Where, When)

// A tenant agrees to give up any booking that their step ends.
pub fn perform(real: Estate, ids: [Text], step: Step) -> Bool {
  Estate { kit, ann, bo, cy, alder, mill } = real
  tenants = [ann, bo, cy]
  reply = match step {
    :tick(tenant, when, is_home) => tenants[tenant].post_call(
      Server.home_times.set(half_day_of(when), is_home, half_day_of(when))
    )
    :allow_key(job, has_key) => {
      booked = planned(real).first_where(it => it.0 == ids[job]).map(it => it.1)
      tenants[tenant_of[job]].post_call(Server.repairs.set_key(ids[job], has_key, booked))
    }
    :estimate(job, minutes) => kit.post_call(Server.jobs.set_length(ids[job], minutes))
    :set_hours(when, minutes) => kit.post_call(Server.hours.set(half_day_of(when), minutes))
    :set_urgent(job, is_urgent) =>
      kit.post_call(Server.jobs.set_urgent(seen_urgency(kit, estate_titles[job]), is_urgent))
    :confirm(building, when) => {
      proposal = offered(kit, [alder, mill][building], half_day_of(when)) else return false
      kit.post_call(Server.visits.confirm(Seen.of(proposal)))
    }
  }

  expect reply.status() < 500
  reply.status() == 200
}

// ## Everything else that can happen to a booking

pub type Hours = Int where 1 <= it <= 36
pub type Zone = Int where 0 <= it < 3

pub type Event =
  | plan(Step)
  | book(Where, When)
  | mark(Which, Mark)
  | call_off(When)
  | ask_to_hurry(Which)
  | cancel(Which)
  | close(Which, Bool)
  | reopen(Which)
  | disable(Who)
  | move_out(Who)
  | change_zone(Zone)
  | pass(Hours)

const zones: List<Text> = ["UTC", "Pacific/Honolulu", "Pacific/Auckland"]

pub fn bring_about(real: Estate, ids: [Text], homes: [Tenancy], event: Event) {
  Estate { kit, ann, bo, cy, .. } = real
  reply = match event {
    :plan(step) => {
      _ = perform(real, ids, step)
      return
    }
    :book(building, when) => {
      _ = perform(real, ids, :confirm(building, when))
      return
    }
    :pass(length) => return move_clock(1h * length)
    :mark(job, mark) => {
      :booked(half_day) = seen_status(real, ids[job]).value.status else return
      kit.post_call(Server.visits.mark(half_day, ids[job], mark))
    }
    :call_off(when) => {
      half_day = half_day_of(when)
      job_ids = planned(real).filter(it => it.1 == half_day).map(it => it.0)
      kit.post_call(Server.visits.call_off(Seen.of(Remaining { half_day, job_ids })))
    }
    :ask_to_hurry(job) =>
      [ann, bo, cy][tenant_of[job]].post_call(Server.repairs.ask_to_hurry(ids[job]))
    :cancel(job) => [ann, bo, cy][tenant_of[job]].post_call(Server.repairs.cancel(ids[job]))
    :close(job, is_done) => kit.post_call(Server.jobs.close(seen_status(real, ids[job]), is_done))
    :reopen(job) => kit.post_call(Server.jobs.reopen(seen_status(real, ids[job])))
    :disable(tenant) => kit.post_call(Server.people.set_disabled(homes[tenant].tenant_id, true))
    :move_out(tenant) => kit.post_call(Server.tenancies.end(Seen.of(homes[tenant])))
    :change_zone(zone) => kit.post_call(Server.hours.set_time_zone(zones[zone]))
  }

  expect reply.status() < 500
}

fn seen_status(real: Estate, id: Str) -> Seen<JobStatus> {
  Seen.of(JobStatus { id, status: real.kit.send(Server.jobs.one(id)).status })
}

// Whether a booking that this ends is one that the caretaker has decided not to keep.
pub fn is_calling_off(event: Event) -> Bool {
  event is not :plan(:tick(_, _, _) | :allow_key(_, _))
    | :cancel(_)
    | :mark(_, :done | :unfinished | :no_answer)
}

// ## What is booked

// The id and the half day of each job that the diary has as planned.
pub fn planned(real: Estate) -> List<(Text, HalfDay)> {
  real.kit.send(Server.diary.entries()).flat_map(entry => {
    entry.stops.filter(stop => stop.outcome is :planned).map(stop => (stop.job.id, entry.half_day))
  })
}

// The half days for which this tenant has a job booked.
pub fn expected_visits(real: Estate, name: Str) -> List<HalfDay> {
  booked = real.kit.send(Server.jobs.list(false)).filter_map(job => {
    if job.tenant == name and job.status is :booked(half_day) { some(half_day) } else { none }
  })

  Set.of(booked).into_list()
}
