// The caretaker's confirmed visits.
import ../../src/diary { Entry }
import ./layout { Shell }
import ./visit_card { VisitCard }

pub fn needs_marking(entry: Entry) -> Bool {
  entry.has_begun and entry.stops.any(stop => stop.outcome is :planned)
}

view VisitsScreen() at "/visits" in Shell {
  live entries = await Server.diary.entries()

  <title>"Visits"</title>
  <h1>"Visits"</h1>
  if @entries.is_empty() {
    <div class="empty">
      <p>"You haven't confirmed a visit lately."</p>
      <a class="button" href="/plan">"Plan a visit"</a>
    </div>
  }
  <VisitGroup title="Mark what got done" entries={@entries.filter(needs_marking)}/>
  <VisitGroup title="Coming up" entries={@entries.filter(entry => not entry.has_begun)}/>
  <VisitGroup
    title="In the last month"
    entries={@entries.filter(entry => entry.has_begun and not needs_marking(entry)).reversed()}
  />
}

view VisitGroup(title: Str, entries: List<Entry>) {
  if entries.is_empty() { return }
  <section>
    <h2>{title}</h2>
    for entry in entries key "{entry.half_day.date} {entry.half_day.is_afternoon}" {
      <VisitCard entry={entry}/>
    }
  </section>
}
