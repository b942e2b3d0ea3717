// Every repair in every building, where the caretaker gives each a length.
import fields
import locale
import extra/data_table { DataTable }
import widgets/tabs
import ../../src/jobs { Job }
import ./job_parts { LengthSelect, StageBadge, UrgencyBadge, stage_of, urgency_label }
import ./layout { Shell }

data Line {
  id: Text,
  title: Text,
  building: Text,
  home: Text,
  reported: Moment,
  minutes: Int,
  access: Text,
  stage: Text,
  urgency: Text,
}

Line is fields.Fields

fn Line.new(job: Job) -> Line {
  Job { id, title, building, reported, .. } = job
  Line {
    id,
    title,
    building,
    home: "{job.apartment} · {job.tenant}",
    reported,
    minutes: job.minutes else 0,
    access: if job.may_use_key {
      "Key"
    } else {
      job.home_times.size.with_noun("half day", "half days")
    },
    stage: stage_of(job).label,
    urgency: urgency_label(job.urgency),
  }
}

view JobsScreen(edit closed: Bool = false) at "/jobs" in Shell {
  live listed = await Server.jobs.list(@closed)
  live columns = [
    data_table.column("title", "Job"),
    data_table.column("urgency", "Urgency", filter: true, hidden: @closed, searchable: false),
    data_table.column("building", "Building", filter: true),
    data_table.column("home", "Apartment"),
    data_table.column("reported", "Reported", searchable: false),
    data_table.column("access", "Access", hidden: @closed),
    data_table.column("minutes", "Length", searchable: false),
    data_table.column("stage", "Stage", filter: true),
  ]
  live table = data_table.table(
    @listed.map(job => Line(job)),
    line => line.id,
    @columns,
    default_sort: if @closed { "-reported" } else { "reported" },
  )

  <title>"Jobs"</title>
  <hgroup>
    <h1>"Jobs"</h1>
    <p>"A job can be planned once it has a length and a way in, and fits your hours."</p>
  </hgroup>
  <tabs.Tabs
    id="jobs"
    aria-label="Which jobs"
    items={[false, true]}
    selected={@closed}
    on.select={@closed = value}
  >
    view label(is_closed) {
      if is_closed { "Closed" } else { "Open" }
    }
  </tabs.Tabs>
  <tabs.Panel id="jobs">
    <DataTable table={@table} label="Jobs" empty="There are no jobs here.">
      view cell(line, field) {
        job = @listed.first_where(it => it.id == line.id) else return
        match field {
          "title" => <a href="/jobs/{job.id}">{job.title}</a>
          "urgency" if job.urgency is not :ordinary | :declined => <UrgencyBadge job={job}/>
          "reported" => "{locale.moment_date(job.reported)}"
          "minutes" => <LengthSelect job={job}/>
          "stage" => <StageBadge job={job}/>
          else => "{@table.cell_text(line, field)}"
        }
      }
    </DataTable>
  </tabs.Panel>
}
