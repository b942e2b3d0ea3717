// One confirmed visit, which is the caretaker's list for that half day.
import ../../share/half_days { length_text }
import ../../src/diary { DiaryStop, Entry }
import ../../src/rows { Outcome }
import ./job_parts { JobSummary, TimeBar }

pub view VisitCard(entry: Entry) {
  <article class="card visit">
    <div class="stack">
      <hgroup>
        <h3>{entry.half_day.label()}</h3>
        <p>{entry.half_day.part().span}</p>
      </hgroup>
      <p>
        <strong>{entry.building.name}</strong>
        <br/>
        <span class="muted">{entry.building.address}</span>
      </p>
      <TimeBar
        lengths={entry.stops.filter(stop => stop.takes_time).map(stop => stop.minutes)}
        available={entry.available}
      />
    </div>
    <ol class="list">
      for stop in entry.stops key stop.job.id { <StopRow stop={stop}/> }
    </ol>
  </article>
}

view StopRow(stop: DiaryStop) {
  <li class.dropped={not stop.takes_time} tabindex="-1">
    <JobSummary job={stop.job} by_key={stop.by_key}/>
    <span class="number">{length_text(stop.minutes)}</span>
    if stop.outcome is not :planned {
      (label, tone) = badge_for(stop.outcome)
      <span class="badge outcome {tone}">{label}</span>
    }
  </li>
}

table badge_for(outcome: Outcome) -> (Literal, Literal) {
  :planned   => ("Planned", "")
  :withdrawn => ("Access withdrawn", "danger")
  :canceled  => ("Canceled", "")
}
