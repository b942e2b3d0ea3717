// The pieces of a job that several of the caretaker's screens show.
import icons { Icon }
import ../../share/half_days { length_text }
import ../../src/jobs { Job }
import ../../src/rows { JobMinutes, Outcome, Urgency }

pub table Stage | label: Str       | tone: Literal {
  no_length     | "Needs a length" | "warning"
  no_access     | "No way in"      | "danger"
  too_long      | "Doesn't fit"    | "danger"
  ready         | "Ready to plan"  | "primary"
  booked        | "Booked"         | "success"
  done          | "Done"           | "success"
  canceled      | "Canceled"       | ""
}

pub fn stage_of(job: Job) -> Stage {
  claim if result is :ready {
    job.minutes is some(minutes) and minutes <= job.longest_shift
  }

  claim if result is :too_long { job.minutes is some(minutes) and minutes > job.longest_shift }

  match job.status {
    :waiting if job.minutes is none => :no_length
    :waiting if job.home_times.is_empty() and not job.may_use_key => :no_access
    :waiting if job.minutes is some(minutes) and minutes > job.longest_shift => :too_long
    :waiting => :ready
    :booked(_) => :booked
    :done(_) => :done
    :canceled => :canceled
  }
}

pub view StageBadge(job: Job) {
  stage = stage_of(job)

  <span class="badge {stage.tone}">{stage.label}</span>
}

pub table urgency_label(urgency: Urgency) -> Str {
  :urgent or :granted    => "Urgent"
  :asked                 => "Asked"
  :ordinary or :declined => "Ordinary"
}

pub view UrgencyBadge(job: Job) {
  if job.urgency.is_urgent {
    " " <span class="badge danger urgency"><Icon name={icons.siren}/>"Urgent"</span>
  } else if job.urgency is :asked {
    " " <span class="badge warning urgency">"Asked"</span>
  }
}

pub view KeyBadge() {
  " " <span class="badge"><Icon name={icons.key_round}/>"Use the key"</span>
}

pub view OutcomeBadge(outcome: Outcome) {
  (label, tone) = badge_for(outcome)

  <span class="badge outcome {tone}">{label}</span>
}

table badge_for(outcome: Outcome) -> (Literal, Literal) {
  :planned    => ("Planned", "primary")
  :done       => ("Done", "success")
  :unfinished => ("Not finished", "warning")
  :no_answer  => ("No answer", "warning")
  :taken_off  => ("Taken off", "")
  :withdrawn  => ("Access withdrawn", "danger")
  :canceled   => ("Canceled", "")
}

const usual_lengths: List<Int> = [10, 15, 20, 30, 45, 60, 75, 90, 120, 150, 180, 210, 240]

// This shows the last choice while it's being saved, so that an arrow key goes on from there.
pub view LengthSelect(job: Job) {
  live saving = Server.jobs.set_length.pending_for(job.id)
  live shown = if @saving is some(args) { some(Int(args.minutes)) } else { job.minutes }

  <select
    aria-label="Length of {job.title}"
    disabled={job.status is not :waiting}
    value={@shown else 0}
    on.change={Server.jobs.set_length(job.id, JobMinutes.of(value) else return)}
  >
    match @shown {
      none => <option value="0">"Choose…"</option>
      some(minutes) => if not usual_lengths.has(minutes) {
        <option value={minutes}>{length_text(minutes)}</option>
      }
    }
    for minutes in usual_lengths { <option value={minutes}>{length_text(minutes)}</option> }
  </select>
}

// Whether to say "Use the key" depends on the visit in which the job is listed, so it can't be read
// from the job. A proposal has a verdict for that, and a confirmed visit's stop has `by_key`.
pub view JobSummary(job: Job, says_use_key: Bool) {
  <div class="job">
    <a href="/jobs/{job.id}">{job.title}</a>
    <UrgencyBadge job={job}/>
    <small class="resident">
      "{job.apartment} · {job.tenant}"
      if says_use_key {
        <KeyBadge/>
      } else if job.may_use_key {
        " · key allowed"
      }
    </small>
    if not job.notes.is_blank() { <small class="typed note">{job.notes}</small> }
  </div>
}

// Shows how far some jobs fill the caretaker's hours, with a block for each.
pub view TimeBar(lengths: List<Int>, available: Int) {
  <div>
    <p class="total">
      <strong>{length_text(lengths.sum())}</strong>
      " of {length_text(available)} · {lengths.size.with_noun("job", "jobs")}"
    </p>
    <div class="time-bar" aria-hidden="true">
      for i, minutes in lengths key i {
        <span style.width="{100.0 * F64(minutes) / F64(available)}%"></span>
      }
    </div>
  </div>
}
