// One proposed visit, with its jobs and those that it leaves out.
import calls
import locale
import widgets/dialog
import widgets/toasts
import ../../share/half_days { length_text }
import ../../src/jobs { Job }
import ../../src/proposals { Offer }
import ../../src/visits
import ./job_parts { JobSummary, TimeBar, UrgencyBadge }

pub view OfferCard(
  offer: Offer,
  building: Str,
  open_jobs: List<Job>,
  is_best: Bool,
  is_most_work: Bool,
  is_top_up: Bool,
) {
  live proposal = offer.proposal
  live decision = calls.deciding_on(@proposal)
  live pushed_out =
    @proposal.comes_off.filter_map(it => open_jobs.first_where(job => job.id == it.job_id))

  // Another card takes this one's place once it's booked, where a double click would book that too.
  fn confirm() {
    visit = "{building} on {@proposal.half_day.label()}"
    var detail: Text = "The tenants on this list will be told that you're coming."
    if not @pushed_out.is_empty() {
      titles = locale.list(@pushed_out.map(job => "“{job.title}”"))
      detail.add(" This takes {titles} off the visit, and whoever reported that will be told.")
    }

    if await dialog.confirm("Book {visit}?", detail: detail, accept: "Book it") {
      await Server.visits.confirm(@decision.seen)
      toasts.show("You're booked at {visit}.", kind: :success)
    }
  }

  <article class="card stack" class.best={is_best}>
    <hgroup>
      <h3>{building}</h3>
      <p>{@proposal.half_day.label()}</p>
    </hgroup>
    <div class="merits">
      if is_best and offer.urgent_jobs > 0 {
        <span class="badge primary">"Soonest for urgent work"</span>
      }
      if is_most_work { <span class="badge primary">"Finishes the most"</span> }
    </div>
    <TimeBar lengths={@proposal.stops.map(stop => Int(stop.minutes))} available={offer.available}/>
    <ol class="list">
      for stop in @proposal.stops {
        job = open_jobs.first_where(it => it.id == stop.job_id) else continue
        <li>
          <JobSummary job={job} says_use_key={stop.verdict is :by_key}/>
          <span class="number">{length_text(stop.minutes)}</span>
        </li>
      }
    </ol>
    if not @pushed_out.is_empty() { <ComesOff jobs={@pushed_out}/> }
    if not offer.left_out.is_empty() { <LeftOut offer={offer} open_jobs={open_jobs}/> }
    <footer class="stack">
      if not @proposal.comes_off.is_empty() {
        <small class="muted">
          "You're going then already. The rest of that visit stays as it is."
        </small>
      } else if is_top_up {
        <small class="muted">"You're going then already, and have this much time to spare."</small>
      }
      <button
        class.primary={is_best}
        aria-label="Confirm {building}, {@proposal.half_day.label()}"
        on.click={await confirm()}
      >
        if not @proposal.comes_off.is_empty() {
          "Confirm the change"
        } else if is_top_up {
          "Confirm the extra jobs"
        } else {
          "Confirm this visit"
        }
      </button>
    </footer>
  </article>
}

view ComesOff(jobs: List<Job>) {
  <div class="comes-off">
    <h4>"Comes off"</h4>
    <ol class="list">
      for job in jobs {
        <li>
          <JobSummary job={job} says_use_key={false}/>
          if job.minutes is some(minutes) { <span class="number">{length_text(minutes)}</span> }
        </li>
      }
    </ol>
  </div>
}

view LeftOut(offer: Offer, open_jobs: List<Job>) {
  <details>
    <summary>"{offer.left_out.size} left out"</summary>
    for placement in offer.left_out {
      job = open_jobs.first_where(it => it.id == placement.job_id) else continue
      reason = match placement.verdict {
        :no_room => "doesn't fit"
        :already_marked => "already marked in this visit"
        else => "no way in then"
      }

      <p class="muted">"{job.title} ({job.apartment}): {reason}"<UrgencyBadge job={job}/></p>
    }
  </details>
}
