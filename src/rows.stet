// The rows that the server saves. state.stet has the tables that hold them.
import json { Json }
import time { Date }
import server/store
import ../share/half_days { HalfDay, half_day_minutes }
import ./calendar { Calendar }

// A form shows the message that follows each `where`.
pub type UserName = Text
  where not it.is_blank() and it.char_count() <= 100, "Enter a name of up to 100 characters."

pub type BuildingName = Text
  where not it.is_blank() and it.char_count() <= 60, "Enter a name of up to 60 characters."

pub type Address = Text where it.char_count() <= 200, "Keep the address to 200 characters."

pub data Building { name: BuildingName, address: Address }

pub type Apartment = Text
  where not it.is_blank() and it.char_count() <= 20, "Enter an apartment, in up to 20 characters."

// Anyone can join and name any apartment, so it counts for nothing until the caretaker confirms it.
pub data Home { building_id: Text, apartment: Apartment, is_confirmed: Bool = false }

// How long the caretaker can work in one half day. It's 0 if they're off.
pub type WorkingMinutes = Int where 0 <= it <= half_day_minutes, "A half day has up to 4 hours."

pub type Weekday = Int where 1 <= it <= 7

pub type Title = Text
  where not it.is_blank() and it.char_count() <= 80, "Say what's wrong, in up to 80 characters."

pub type Paragraph = Text where it.char_count() <= 2_000, "Keep this to 2,000 characters."

pub type JobMinutes = Int where 1 <= it <= half_day_minutes, "A job has to fit in a half day."

pub type Status = waiting | booked(HalfDay) | done(Date) | canceled

pub Status is Json

// A booking that has ended.
pub data Attempt { half_day: HalfDay, outcome: Outcome }

pub Attempt is Json

// A tenant's request to hurry is `asked` until the caretaker answers it, and then `declined` or
// `granted`. A job is plain `urgent` if nobody asked.
pub table Urgency | is_urgent: Bool | was_asked: Bool {
  ordinary        | false           | false
  urgent          | true            | false
  asked           | false           | true
  declined        | false           | true
  granted         | true            | true
}

pub Urgency is Json

// The rules and the code both read these columns, so only this claim would notice a mistake there.
claim every urgency: Urgency {
  urgency.is_urgent == (urgency is :urgent | :granted)
    and urgency.was_asked == (urgency is :asked | :declined | :granted)
}

// What the caretaker's choice makes of it.
pub fn Urgency.decided(self, is_urgent: Bool) -> Urgency {
  claim result.is_urgent == is_urgent and result.was_asked == @was_asked and result is not :asked

  match (@was_asked, is_urgent) {
    (false, false) => :ordinary
    (false, true) => :urgent
    (true, false) => :declined
    (true, true) => :granted
  }
}

// Tenants call this a repair, and the caretaker calls it a job. It has its own copy of the
// apartment, since it outlasts the tenancy.
pub data Repair {
  tenant_id: Text,
  building_id: Text,
  apartment: Apartment,
  title: Title,
  details: Paragraph,
  reported: Moment,
  may_use_key: Bool,
  minutes: JobMinutes? = none,
  status: Status = :waiting,
  attempts: List<Attempt> = [],
  urgency: Urgency = :ordinary,
  is_reported_by_caretaker: Bool = false,
}

pub fn Repair.is_open(self) -> Bool { @status is :waiting | :booked(_) }

pub fn Repair.booked_for(self) -> HalfDay? {
  claim every half_day: HalfDay { (result == half_day) == (@status == :booked(half_day)) }

  if @status is :booked(half_day) { half_day } else { none }
}

// The half day of its visit, if that's over and the caretaker hasn't said how it went.
pub fn Repair.awaits_mark(self, calendar: Calendar) -> HalfDay? {
  half_day = try @booked_for()
  if calendar.has_ended(half_day) { half_day } else { none }
}

pub fn Repair.needs_someone_home(self, calendar: Calendar) -> HalfDay? {
  // The rules and the code both call this, so only this claim would notice a mistake in it.
  claim every half_day: HalfDay {
    (result == half_day)
      == (@status == :booked(half_day) and not @may_use_key and not calendar.has_ended(half_day))
  }

  if @may_use_key or @awaits_mark(calendar) is not none { none } else { @booked_for() }
}

pub fn Repair.home(self) -> Home {
  Home { building_id: @building_id, apartment: @apartment, is_confirmed: true }
}

pub data RepairIndexes {
  tenant: store.Index<Text>,
  open_for_tenant: store.Index<Text>,
  open_in_building: store.Index<Text>,
  waiting_by_urgency: store.Index<Bool>,
}

pub RepairIndexes is store.Indexes<Text, Repair> {
  fn add_keys(edit self, _id: Text, repair: Repair) {
    @tenant.add(repair.tenant_id)
    if not repair.is_open() { return }
    @open_for_tenant.add(repair.tenant_id)
    @open_in_building.add(repair.building_id)
    if repair.status is :waiting { @waiting_by_urgency.add(repair.urgency.is_urgent) }
  }
}

// What has become of a job in a visit. One that came off it beforehand frees its time.
pub table Outcome | takes_time: Bool {
  planned         | true
  done            | true
  unfinished      | true
  no_answer       | true
  taken_off       | false
  withdrawn       | false
  canceled        | false
}

pub Outcome is Json

pub data Stop { minutes: JobMinutes, outcome: Outcome = :planned }

// The stops are by repair id, in the order that they were booked.
pub data Visit { building_id: Text, stops: Map<Text, Stop> = Map() }

pub fn Visit.minutes(self) -> Int {
  // The rule that a visit fits and the code that fills it both call this, so only these claims
  // would notice a mistake in it. They don't use `takes_time`, which could be wrong too.
  claim result == @stops.values().sum(work_in)
  claim result >= @stops.values().filter(it => it.outcome is :planned).sum(it => it.minutes)

  @stops.values().sum(stop => if stop.outcome.takes_time { Int(stop.minutes) } else { 0 })
}

// A job counts in full unless it came off the visit.
pub spec fn work_in(stop: Stop) -> Int {
  if stop.outcome is :taken_off | :withdrawn | :canceled { 0 } else { stop.minutes }
}

pub fn Visit.planned_ids(self) -> List<Text> {
  @stops.keys().filter(id => @stops.get(id)?.outcome is some(:planned))
}
