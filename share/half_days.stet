// Mornings and afternoons, as the clocks in the buildings show them.
import json { Json }
import time { Date }

pub table Part | title: Str  | starts: Int | ends: Int | span: Str {
  morning      | "Morning"   | 8           | 12        | "8 am to noon"
  afternoon    | "Afternoon" | 13          | 17        | "1 to 5 pm"
}

pub const half_day_minutes = 240

claim every part: Part { (part.ends - part.starts) * 60 == half_day_minutes }

// This has a Bool in place of a Part so that it can be a table's key.
pub data HalfDay { date: Date, is_afternoon: Bool }

pub HalfDay is Ordered, Json

pub fn HalfDay.new(date: Date, part: Part) -> HalfDay {
  HalfDay { date, is_afternoon: part is :afternoon }
}

pub fn HalfDay.part(self) -> Part {
  if @is_afternoon { :afternoon } else { :morning }
}

pub fn HalfDay.label(self) -> Text {
  "{weekday_name(@date)} {@part().name}, {month_and_day(@date)}"
}

pub const weekday_names: [Str; 7] = [
  "Monday", "Tuesday", "Wednesday", "Thursday", "Friday", "Saturday", "Sunday",
]

pub fn weekday_name(date: Date) -> Text { weekday_names[date.weekday() - 1] }

pub fn month_and_day(date: Date) -> Text {
  "{time.month_names[date.month - 1].first_bytes(3)} {date.day}"
}

pub fn length_text(minutes: Int) -> Text {
  match (minutes / 60, minutes % 60) {
    (0, rest) => "{rest} min"
    (hours, 0) => "{hours} h"
    (hours, rest) => "{hours} h {rest} min"
  }
}

expect HalfDay(Date { year: 2027, month: 3, day: 7 }, :afternoon).label()
  == "Sunday afternoon, Mar 7"

expect [45, 60, 135].map(length_text) == ["45 min", "1 h", "2 h 15 min"]
