// What the caretaker should see to before they trust the plan.
import locale
import ../../src/diary { Entry }
import ../../src/hours
import ../../src/jobs { Job }
import ../../src/people
import ./job_parts { stage_of }
import ./visits_screen { needs_marking }

pub view Reminders(entries: List<Entry>, open_jobs: List<Job>, has_buildings: Bool) {
  live everyone = Server.people.list()
  live schedule = Server.hours.schedule()
  live newcomers = (@everyone else []).count(person => person.home?.is_confirmed == false)
  live unmeasured = open_jobs.count(job => stage_of(job) is :no_length)
  live unreachable = open_jobs.count(job => stage_of(job) is :no_access)
  live too_long = open_jobs.count(job => stage_of(job) is :too_long)
  live requests = open_jobs.count(job => job.urgency is :asked)
  live unmarked = entries.count(needs_marking)
  var opened = Clock.now()

  <div class="row reminders">
    if @requests > 0 {
      <a href="/jobs">"{@requests.with_noun("request", "requests")} to hurry"</a>
    }
    if not has_buildings { <a href="/buildings">"Add your first building"</a> }
    if @schedule is some(saved)
        and locale.utc_offset(@opened, saved.time_zone) != locale.utc_offset(@opened) {
      <a href="/hours">"The desk's time zone is {saved.time_zone}, which isn't this device's"</a>
    }
    for entry in entries key "{entry.half_day.date} {entry.half_day.is_afternoon}" {
      if not entry.has_begun and entry.stops.any(stop => stop.outcome is :withdrawn) {
        <a href="/visits">"Access was withdrawn for {entry.half_day.label()}"</a>
      }
    }
    if @unmarked > 0 {
      <a href="/visits">"{@unmarked.with_noun("visit", "visits")} to mark"</a>
    }
    if @newcomers > 0 {
      <a href="/people">"{@newcomers.with_noun("newcomer", "newcomers")} to confirm"</a>
    }
    if @unmeasured > 0 {
      <a href="/jobs">"{@unmeasured.with_noun("job needs", "jobs need")} a length"</a>
    }
    if @unreachable > 0 {
      <a href="/jobs">"{@unreachable.with_noun("job has", "jobs have")} no way in"</a>
    }
    if @too_long > 0 {
      <a href="/jobs">"{@too_long.with_noun("job doesn't", "jobs don't")} fit"</a>
    }
  </div>
}
