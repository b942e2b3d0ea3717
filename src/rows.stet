// The rows that the server saves. state.stet has the tables that hold them.
import ../share/half_days { half_day_minutes }

// A form shows the message that follows each `where`.
pub type UserName = Text
  where not it.is_blank() and it.char_count() <= 100, "Enter a name of up to 100 characters."

pub type BuildingName = Text
  where not it.is_blank() and it.char_count() <= 60, "Enter a name of up to 60 characters."

pub type Address = Text where it.char_count() <= 200, "Keep the address to 200 characters."

pub data Building { name: BuildingName, address: Address }

pub type Apartment = Text
  where not it.is_blank() and it.char_count() <= 20, "Enter an apartment, in up to 20 characters."

// Anyone can join and name any apartment, so it counts for nothing until the caretaker confirms it.
pub data Home { building_id: Text, apartment: Apartment, is_confirmed: Bool = false }

// How long the caretaker can work in one half day. It's 0 if they're off.
pub type WorkingMinutes = Int where 0 <= it <= half_day_minutes, "A half day has up to 4 hours."

pub type Weekday = Int where 1 <= it <= 7
