// The pieces of a job that several of the caretaker's screens show.
import ../../share/half_days { length_text }
import ../../src/jobs { Job }
import ../../src/rows { JobMinutes }

pub table Stage | label: Str       | tone: Literal {
  no_length     | "Needs a length" | "warning"
  no_access     | "No way in"      | "danger"
  ready         | "Ready to plan"  | "primary"
  canceled      | "Canceled"       | ""
}

pub fn stage_of(job: Job) -> Stage {
  match job.status {
    :waiting if job.minutes is none => :no_length
    :waiting if job.home_times.is_empty() and not job.may_use_key => :no_access
    :waiting => :ready
    :canceled => :canceled
  }
}

pub view StageBadge(job: Job) {
  stage = stage_of(job)

  <span class="badge {stage.tone}">{stage.label}</span>
}

const usual_lengths: List<Int> = [10, 15, 20, 30, 45, 60, 75, 90, 120, 150, 180, 210, 240]

pub view LengthSelect(job: Job) {
  <select
    aria-label="Length of {job.title}"
    disabled={job.status is not :waiting}
    value={job.minutes else 0}
    on.change={await Server.jobs.set_length(job.id, JobMinutes.of(value) else return)}
  >
    match job.minutes {
      none => <option value="0">"Choose…"</option>
      some(minutes) => if not usual_lengths.has(minutes) {
        <option value={minutes}>{length_text(minutes)}</option>
      }
    }
    for minutes in usual_lengths { <option value={minutes}>{length_text(minutes)}</option> }
  </select>
}
