// Draws the coming days as a calendar, with a cell for each morning and afternoon.
import time { Date }
import ../../share/half_days { HalfDay, Part, month_and_day, weekday_name }

pub view Fortnight(shown: List<HalfDay>, cell: view(HalfDay)) {
  <Days>
    for date in dates_of(shown) key "{date}" {
      <Day name={weekday_name(date)} detail={month_and_day(date)}>
        for part in Part.all { cell(HalfDay(date, part)) }
      </Day>
    }
  </Days>
}

pub fn dates_of(shown: [HalfDay]) -> List<Date> {
  shown.filter(half_day => not half_day.is_afternoon).map(half_day => half_day.date)
}

pub view Days(children: view()) { <div class="days">children()</div> }

pub view Day(name: Str, detail: Str = "", children: view()) {
  <div class="day">
    <p><strong>{name.first_bytes(3)}</strong>" "<span class="muted">{detail}</span></p>
    children()
  </div>
}
