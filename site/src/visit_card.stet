// One confirmed visit, which is the caretaker's list for that half day.
import calls
import icons { Icon }
import widgets/dialog
import ../../share/half_days { length_text }
import ../../src/diary { DiaryStop, Entry }
import ../../src/visits { Mark, Remaining }
import ./job_parts { JobSummary, OutcomeBadge, TimeBar }

pub view VisitCard(entry: Entry) {
  live planned = entry.stops.filter(stop => stop.outcome is :planned).map(stop => stop.job.id)
  live decision = calls.deciding_on(Remaining { half_day: entry.half_day, job_ids: @planned })

  fn call_off() {
    question = "Call off the visit on {entry.half_day.label()}?"
    detail = "The jobs that are left will wait for another visit."
    if await dialog.confirm(
      question,
      detail: detail,
      accept: "Call it off",
      decline: "Keep it",
      is_destructive: true,
    ) {
      await Server.visits.call_off(@decision.seen)
    }
  }

  <article class="card visit">
    <div class="stack">
      <hgroup>
        <h3>{entry.half_day.label()}</h3>
        <p>{entry.half_day.part().span}</p>
      </hgroup>
      <p>
        <strong>{entry.building.name}</strong>
        <br/>
        <span class="muted">{entry.building.address}</span>
      </p>
      <TimeBar
        lengths={entry.stops.filter(stop => stop.takes_time).map(stop => stop.minutes)}
        available={entry.available}
      />
      if not entry.has_begun or not @planned.is_empty() {
        <button
          class="small call-off"
          aria-label="Call off {entry.half_day.label()}"
          on.click={await call_off()}
        >
          "Call off"
        </button>
      }
    </div>
    <ol class="list">
      for stop in entry.stops key stop.job.id { <StopRow entry={entry} stop={stop}/> }
    </ol>
  </article>
}

view StopRow(entry: Entry, stop: DiaryStop) {
  fn mark(chosen: Mark) {
    await Server.visits.mark(entry.half_day, stop.job.id, chosen)
  }

  title = stop.job.title

  <li class.dropped={not stop.takes_time} tabindex="-1">
    <JobSummary job={stop.job} says_use_key={stop.by_key}/>
    <span class="number">{length_text(stop.minutes)}</span>
    <span class="marks" class.begun={entry.has_begun}>
      if stop.outcome is not :planned {
        <OutcomeBadge outcome={stop.outcome}/>
      } else if entry.has_begun {
        <button aria-label="No answer: {title}" on.click={await mark(:no_answer)}>
          "No answer"
        </button>
        <button aria-label="Not finished: {title}" on.click={await mark(:unfinished)}>
          "Not finished"
        </button>
        <button class="primary" aria-label="Done: {title}" on.click={await mark(:done)}>
          <Icon name={icons.check}/>"Done"
        </button>
      } else {
        <button class="ghost" aria-label="Take off: {title}" on.click={await mark(:taken_off)}>
          "Take off"
        </button>
      }
    </span>
  </li>
}
