// One job, with the caretaker's private notes.
import calls
import editing { Draft }
import icons { Icon }
import locale
import widgets/dialog
import widgets/toasts
import ../../share/half_days { length_text }
import ../../src/jobs { Job, JobUrgency, JobStatus }
import ./job_parts { KeyBadge, LengthSelect, OutcomeBadge, StageBadge, UrgencyBadge, stage_of }
import ./layout { Shell }

view JobScreen(id: Text) at "/jobs/{id}" in Shell {
  live job = await Server.jobs.one(id)

  <title>{@job.title}</title>
  <header>
    <hgroup>
      <h1 class="typed">{@job.title}</h1>
      <p>
        "{@job.building}, {@job.apartment} · {@job.tenant} "
        <StageBadge job={@job}/>
        <UrgencyBadge job={@job}/>
        if @job.is_booked_by_key { <KeyBadge/> }
      </p>
    </hgroup>
    <StatusButtons job={@job}/>
  </header>
  if stage_of(@job) is :too_long { <WhatWouldHelp job={@job}/> }
  <div class="columns">
    <div class="wide stack">
      <h2>"Reported on {locale.moment_date(@job.reported)}"</h2>
      if @job.is_reported_by_caretaker { <p class="muted">"Reported for {@job.tenant}"</p> }
      if @job.details.is_blank() {
        <p class="muted">"They gave no details."</p>
      } else {
        <p class="typed">{@job.details}</p>
      }
      if @job.status is :waiting { <WaysIn job={@job}/> }
      if @job.status is :booked(_) or not @job.attempts.is_empty() { <Bookings job={@job}/> }
    </div>
    <div class="card stack">
      <label>"Estimated length" <LengthSelect job={@job}/></label>
      if @job.status is :waiting | :booked(_) { <UrgencyButtons job={@job}/> }
      <NotesForm job={@job}/>
    </div>
  </div>
}

view StatusButtons(job: Job) {
  live decision = calls.deciding_on(JobStatus { id: job.id, status: job.status })

  fn cancel() {
    if await dialog.confirm(
      "Cancel “{job.title}”?",
      accept: "Cancel it",
      decline: "Keep it",
      is_destructive: true,
    ) {
      await Server.jobs.close(@decision.seen, false)
    }
  }

  match job.status {
    :waiting => {
      <button class="ghost" on.click={await cancel()}>"Cancel the job"</button>
      <button on.click={await Server.jobs.close(@decision.seen, true)}>
        <Icon name={icons.check}/>"Done without a visit"
      </button>
    }
    :booked(_) => <a class="button" href="/visits">"See the visit"</a>
    :done(_) | :canceled => <button on.click={await Server.jobs.reopen(@decision.seen)}>
      "Reopen"
    </button>
  }
}

// Both buttons stay where they are, so that a double click can't undo its own choice. Neither is
// pressed while a request is unanswered.
view UrgencyButtons(job: Job) {
  live decision = calls.deciding_on(JobUrgency { id: job.id, urgency: job.urgency })

  <div class="row">
    <div class="segmented" role="group" aria-label="Urgency">
      <button
        aria-label="Make urgent"
        aria-pressed={job.urgency.is_urgent}
        on.click={await Server.jobs.set_urgent(@decision.seen, true)}
      >
        <Icon name={icons.siren}/>"Urgent"
      </button>
      <button
        aria-label="Make ordinary"
        aria-pressed={job.urgency is :ordinary | :declined}
        on.click={await Server.jobs.set_urgent(@decision.seen, false)}
      >
        "Ordinary"
      </button>
    </div>
    if job.urgency is :asked {
      <p>"{job.tenant} says that this can't wait. Choose one to answer."</p>
    }
  </div>
}

view WhatWouldHelp(job: Job) {
  <div class="alert warning">
    <Icon name={icons.clock}/>
    <div>
      <strong>
        if job.longest_shift == 0 {
          "You have no hours in any coming half day."
        } else {
          "You work {length_text(job.longest_shift)} at most in a half day when this can be reached."
        }
      </strong>
      <p>
        "It needs " <a href="/hours">"more hours"</a> ", a shorter length or another time."
      </p>
    </div>
  </div>
}

view Bookings(job: Job) {
  <h2>"Visits"</h2>
  <ol class="list">
    for i, attempt in job.attempts key i {
      <li><div>{attempt.half_day.label()}</div><OutcomeBadge outcome={attempt.outcome}/></li>
    }
    if job.status is :booked(half_day) {
      <li><div>{half_day.label()}</div><OutcomeBadge outcome={:planned}/></li>
    }
  </ol>
}

view WaysIn(job: Job) {
  <h2>"Ways in"</h2>
  if job.home_times.is_empty() and not job.may_use_key {
    <p class="muted">"{job.tenant} hasn't ticked a time when you work, or allowed the key."</p>
  }
  <div class="row ways-in">
    if job.may_use_key {
      <span class="badge"><Icon name={icons.key_round}/>"With the key, at any time"</span>
    }
    for half_day in job.home_times key half_day.label() {
      <span class="badge">{half_day.label()}</span>
    }
  </div>
}

view NotesForm(job: Job) {
  var draft = Draft.of(job.notes)

  <form
    edits={edit @draft}
    key={job.id}
    on.submit={
      await Server.jobs.set_notes(job.id, form)
      toasts.show("Your notes are saved.", kind: :success)
    }
  >
    <label>
      "Private notes"
      <textarea
        rows="4"
        value={edit @draft}
        placeholder="Parts to bring, what to watch for…"
      ></textarea>
    </label>
    <div class="row">
      <small class="muted">"Tenants never see these."</small>
      <button class="primary end">"Save notes"</button>
    </div>
  </form>
}
