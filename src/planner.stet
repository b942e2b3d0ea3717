// Gives out some of a half day's minutes to a line of jobs, oldest first.
import ../share/half_days { HalfDay }
import ./rows { JobMinutes, WorkingMinutes }

pub data Candidate {
  job_id: Text,
  minutes: JobMinutes,
  may_use_key: Bool,
  home_times: List<HalfDay>,
}

// The first two put a job in the visit, and the others leave it out.
pub type Verdict = someone_home | by_key | no_access | no_room | already_marked

pub data Placement { key job_id: Text, minutes: JobMinutes, verdict: Verdict }

pub fn Placement.is_included(self) -> Bool { @verdict is :someone_home | :by_key }

pub fn time_taken(placement: Placement) -> Int {
  if placement.is_included() { placement.minutes } else { 0 }
}

// Gives a verdict on each job in the line, which starts with the oldest. `marked` has the ids of
// the jobs that are marked in that half day's visit.
pub fn fill(
  line: [Candidate],
  half_day: HalfDay,
  marked: [Text],
  available: WorkingMinutes,
) -> List<Placement> {
  claim result.size == line.size
  claim every i in 0..line.size {
    is_fair(line[i], half_day, marked, available - result[..i].sum(time_taken), result[i])
  }

  // The caretaker never runs over, stands at a locked door, or uses a key without permission.
  claim result.sum(time_taken) <= available
  claim every i in 0..line.size {
    if result[i].verdict is :someone_home { line[i].home_times.has(half_day) }
  }

  claim every i in 0..line.size {
    if result[i].verdict is :by_key { line[i].may_use_key and not line[i].home_times.has(half_day) }
  }

  var placements = List<Placement>(), left: Int = available
  for done, job in line {
    invariant placements.size == done and 0 <= left == available - placements.sum(time_taken)
    invariant every i in 0..done {
      is_fair(line[i], half_day, marked, available - placements[..i].sum(time_taken), placements[i])
    }

    placement = Placement {
      job_id: job.job_id,
      minutes: job.minutes,
      verdict: judge(
        marked.has(job.job_id),
        job.home_times.has(half_day),
        job.may_use_key,
        fits: job.minutes <= left,
      ),
    }

    left -= time_taken(placement)
    placements.push(placement)
  }

  placements
}

table judge(is_marked: Bool, is_home: Bool, may_use_key: Bool, fits: Bool) -> Verdict {
  true  | _     | _     | _     => :already_marked
  false | false | false | _     => :no_access
  false | _     | _     | false => :no_room
  false | true  | _     | true  => :someone_home
  false | false | true  | true  => :by_key
}

// A job is included exactly when it isn't marked in that visit, can be reached, and fits in the
// time that older jobs have left.
pub spec fn is_fair(
  job: Candidate,
  half_day: HalfDay,
  marked: [Text],
  left: Int,
  placement: Placement,
) -> Bool {
  is_reachable = job.may_use_key or job.home_times.has(half_day)
  placement.job_id == job.job_id
    and placement.minutes == job.minutes
    and placement.is_included()
      == (not marked.has(job.job_id) and is_reachable and job.minutes <= left)
}

// A job that's planned in a visit, and so has a way in already.
pub data Booking { key job_id: Text, minutes: JobMinutes }

// The jobs that don't fit in what the older ones leave. The line starts with the oldest.
pub fn pushed_out(line: [Booking], available: Int) -> List<Booking> {
  claim result == overflow(line, available)
  claim 0 <= line.sum(it => it.minutes) - result.sum(it => it.minutes) <= max(0, available)

  var pushed = List<Booking>(), left = available
  for done, job in line {
    invariant pushed == overflow(line[..done], available)
    invariant left == available - line[..done].sum(it => it.minutes) + pushed.sum(it => it.minutes)

    if job.minutes <= left { left -= job.minutes } else { pushed.push(job) }
  }

  pushed
}

pub spec fn overflow(line: [Booking], available: Int) -> [Booking] {
  job = line.last() else return []
  earlier = overflow(line[..line.size - 1], available)
  fits = line.sum(it => it.minutes) - earlier.sum(it => it.minutes) <= available
  if fits { earlier } else { earlier + [job] }
}
