// The calendar on which a tenant ticks when they'll be home.
import ../../share/half_days { Part }
import ../../src/home_times { Tick }
import ../../src/repairs { OwnRepair }
import ./coming_visits { booked_in }
import ./fortnight { Fortnight }
import ./giving_access { shows_home }

pub view HomeCalendar(ticks: List<Tick>, repairs: List<OwnRepair>) {
  <section>
    <hgroup>
      <h2>"When will someone be home?"</h2>
      <p>
        "Mornings are {Part.morning.span}, and afternoons {Part.afternoon.span}. "
        "The more you tick, the sooner the caretaker can come. Your neighbors never see this."
      </p>
    </hgroup>
    <Fortnight shown={ticks.map(tick => tick.half_day)}>
      view cell(half_day) {
        if ticks.first_where(it => it.half_day == half_day) is some(tick) {
          <TickBox tick={tick} booked={booked_in(repairs, half_day)}/>
        }
      }
    </Fortnight>
  </section>
}

view TickBox(tick: Tick, booked: List<OwnRepair>) {
  live is_home = shows_home(tick, booked)
  live is_offered = tick.is_worked and not tick.has_begun

  <label
    class.ticked={@is_home}
    class.booked={not booked.is_empty()}
    class.closed={not @is_offered}
  >
    // A tick can always be taken back.
    <input
      type="checkbox"
      aria-label={tick.half_day.label()}
      checked={@is_home}
      disabled={not @is_offered and not @is_home}
      on.change={giving_access.set_home(tick.half_day, checked)}
    />
    if tick.is_worked { {tick.half_day.part().title} } else { "No visits" }
  </label>
}
