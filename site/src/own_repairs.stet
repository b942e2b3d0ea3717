// A tenant's lists of their own repairs.
import locale
import widgets/dialog
import ../../src/home_times { Tick }
import ../../src/repairs { OwnRepair }
import ../../src/rows { Outcome }
import ./coming_visits { is_over }
import ./giving_access { shows_key }

const by_caretaker = "Reported for you by the caretaker"

pub view OpenRepairs(listed: List<OwnRepair>, ticks: List<Tick>) {
  if listed.is_empty() {
    <p class="empty">"Nothing is waiting to be fixed."</p>
  } else {
    <div class="cards">
      for repair in listed {
        <RepairCard repair={repair} ticks={ticks}/>
      }
    </div>
  }
}

view RepairCard(repair: OwnRepair, ticks: List<Tick>) {
  live may_use_key = shows_key(repair, ticks)

  fn cancel() {
    question = "Cancel “{repair.title}”?"
    if await dialog.confirm(
      question,
      accept: "Cancel the repair",
      decline: "Keep it",
      is_destructive: true,
    ) {
      await Server.repairs.cancel(repair.id)
    }
  }

  <article class="card stack">
    <hgroup>
      <h3>{repair.title}</h3>
      <p>"Reported on {locale.moment_date(repair.reported, :month_and_day)}"</p>
      if repair.is_reported_by_caretaker { <p>{by_caretaker}</p> }
    </hgroup>
    <Outlook repair={repair} ticks={ticks}/>
    <Hurry repair={repair}/>
    if not repair.details.is_blank() { <p class="typed">{repair.details}</p> }
    if repair.status is :waiting and repair.last_attempt is some(attempt) {
      <small class="muted setback">"{attempt.half_day.label()}: {setback(attempt.outcome)}"</small>
    }
    <footer class="row">
      <label>
        <input
          type="checkbox"
          role="switch"
          aria-label="Allow the key for {repair.title}"
          checked={@may_use_key}
          on.change={giving_access.set_key(repair.id, checked)}
        />
        "Allow the key while I'm out"
      </label>
      <button class="ghost small end" aria-label="Cancel {repair.title}" on.click={await cancel()}>
        "Cancel"
      </button>
    </footer>
  </article>
}

view Outlook(repair: OwnRepair, ticks: List<Tick>) {
  times_offered = ticks.count(tick => tick.is_home and tick.is_worked and not tick.has_begun)

  if repair.status is :booked(half_day) {
    if not is_over(ticks, half_day) {
      <p class="status success">"Booked for {half_day.label()}"</p>
    } else {
      <p class="status">"The caretaker has yet to mark how it went"</p>
    }
  } else if repair.may_use_key {
    <p class="status primary">"Waiting for a visit, at any time"</p>
  } else if times_offered == 0 {
    <p class="status warning">"Tick a time below, or allow the key"</p>
  } else if times_offered == 1 {
    <p class="status primary">"Waiting for a visit at the time you ticked"</p>
  } else {
    <p class="status primary">"Waiting for a visit at one of your {times_offered} times"</p>
  }
}

view Hurry(repair: OwnRepair) {
  <p class="urgency">
    match repair.urgency {
      :urgent | :granted => <span class="badge danger">"Urgent"</span>
      :asked => <span class="badge warning">"You asked to hurry this"</span>
      :declined => <span class="badge">"In the usual order"</span>
      :ordinary => <button
        class="small"
        aria-label="This can't wait: {repair.title}"
        on.click={await Server.repairs.ask_to_hurry(repair.id)}
      >
        "This can't wait"
      </button>
    }
  </p>
}

// Why a repair that was booked is waiting again.
table setback(outcome: Outcome) -> Str {
  :done or :unfinished => "this turned out to need more work."
  :no_answer           => "nobody answered the door."
  :withdrawn           => "access was withdrawn."
  else                 => "this booking was called off."
}

pub view ClosedRepairs(listed: List<OwnRepair>) {
  if listed.is_empty() { return }
  <section>
    <h2>"Earlier repairs"</h2>
    <ul class="list">
      for repair in listed {
        <li>
          <div>
            {repair.title}<small>"Reported on {locale.moment_date(repair.reported)}"</small>
            if repair.is_reported_by_caretaker { <small>{by_caretaker}</small> }
          </div>
          if repair.status is :done(date) {
            <span class="badge success">"Done on {locale.date(date, :month_and_day)}"</span>
          } else {
            <span class="badge">"Canceled"</span>
          }
        </li>
      }
    </ul>
  </section>
}
