// Every urgent job that's waiting, and how soon it could be done.
import ../../src/diary { Entry }
import ../../src/jobs { Job }
import ../../src/urgent_prospects { UrgentProspect }
import ./job_parts { StageBadge, UrgencyBadge, stage_of }
import ./plan_screen { Slot }

pub view UrgentJobs(
  listed: List<UrgentProspect>,
  open_jobs: List<Job>,
  booked: List<Entry>,
  on.open: Slot,
) {
  live urgent = Map.of(open_jobs.filter(job => job.urgency.is_urgent), job => (job.id, job))

  <div class="card urgent-jobs">
    <h2>"Urgent and waiting"</h2>
    <ol class="list">
      for prospect in listed {
        job = @urgent.get(prospect.job_id) else continue
        <li>
          <div>
            <a class="title" href="/jobs/{job.id}">{job.title}</a>
            <UrgencyBadge job={job}/>
            <small>"{job.building}, {job.apartment} · {job.tenant}"</small>
            if booked.first_where(entry => entry.half_day == prospect.taken) is some(visit) {
              <small class="in-the-way">
                "It could be done in place of "
                <a href="/visits">
                  "your visit to {visit.building.name} on {visit.half_day.label()}"
                </a>
                "."
              </small>
            }
          </div>
          <span class="prospect">
            if prospect.soonest is some(half_day) {
              <button
                aria-label="Proposed for {half_day.label()}: {job.title}"
                on.click={on.open(Slot { building_id: prospect.building_id, half_day })}
              >
                "Proposed for {half_day.label()}"
              </button>
            } else if stage_of(job) is :ready {
              <span class="badge danger">"No room"</span>
            } else {
              <StageBadge job={job}/>
            }
          </span>
        </li>
      }
    </ol>
  </div>
}
