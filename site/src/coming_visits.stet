// Tells a tenant when the caretaker is coming to them.
import icons { Icon }
import locale
import ../../share/half_days { HalfDay }
import ../../src/home_times { Tick }
import ../../src/repairs { OwnRepair }

pub fn booked_in(repairs: [OwnRepair], half_day: HalfDay) -> List<OwnRepair> {
  repairs.filter(repair => repair.status == :booked(half_day))
}

pub view ComingVisits(ticks: List<Tick>, repairs: List<OwnRepair>) {
  for tick in ticks key tick.half_day.label() {
    titles = booked_in(repairs, tick.half_day).map(repair => "“{repair.title}”")
    if titles.is_empty() or tick.has_ended { continue }
    <div class="alert success coming-visit" role="status">
      <Icon name={icons.calendar_check}/>
      <div>
        <strong>
          "The caretaker is coming on {tick.half_day.label()}, {tick.half_day.part().span}."
        </strong>
        <p>
          "That's for {locale.list(titles)}. "
          if tick.is_home { "You said that someone will be home." } else { "They'll use the key." }
        </p>
      </div>
    </div>
  }
}

// A booking can be before the first tick, or after the last if the time zone has changed.
pub fn is_over(ticks: [Tick], half_day: HalfDay) -> Bool {
  ticks.all(tick => tick.has_ended or half_day < tick.half_day)
}
