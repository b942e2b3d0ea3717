// Which half days are still to come.
import time { Date }
import tzdata
import ../share/half_days { HalfDay, Part }

// Tenants tick, and the caretaker plans, this many days, starting with today.
const days_shown = 14

// What the clocks in the buildings show.
pub data Calendar { today: Date, hour: Int }

pub fn Calendar.new(time_zone: Str, now: Moment) -> Calendar {
  zone = tzdata.load(time_zone) else panic("only a known time zone is saved")
  local = zone.to_local(now)
  Calendar { today: local.date, hour: local.time.hour }
}

pub fn Calendar.has_begun(self, half_day: HalfDay) -> Bool {
  // The rules and the code both call this, so only this claim would notice a mistake in it.
  claim result
    == if half_day.date == @today {
      @hour >= if half_day.is_afternoon { 13 } else { 8 }
    } else {
      half_day.date < @today
    }

  (half_day.date, half_day.part().starts) <= (@today, @hour)
}

pub fn Calendar.has_ended(self, half_day: HalfDay) -> Bool {
  claim result
    == if half_day.date == @today {
      @hour >= if half_day.is_afternoon { 17 } else { 12 }
    } else {
      half_day.date < @today
    }

  (half_day.date, half_day.part().ends) <= (@today, @hour)
}

pub fn Calendar.is_coming(self, half_day: HalfDay) -> Bool {
  claim result == (not @has_begun(half_day) and 0 <= time.days_between(@today, half_day.date) <= 13)

  not @has_begun(half_day) and time.days_between(@today, half_day.date) < days_shown
}

// Every half day that's shown, in order, including today's that have begun.
pub fn Calendar.half_days(self) -> List<HalfDay> {
  claim every half_day: HalfDay {
    if @is_coming(half_day) { result.has(half_day) }
  }

  last = @today.plus_days(days_shown - 1) else panic("it isn't the year 9999")
  halves_of(@today.through(last))
}

fn halves_of(dates: [Date]) -> List<HalfDay> {
  claim every half_day: HalfDay { result.has(half_day) == dates.has(half_day.date) }

  var halves = List<HalfDay>()
  for date in dates {
    halves.push(HalfDay(date, :morning))
    halves.push(HalfDay(date, :afternoon))
  }

  halves
}
