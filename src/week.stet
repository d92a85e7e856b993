// The days of the week, which ran on unbroken through every calendar change.
import time { DayNumber }

// 1 is Monday and 7 is Sunday, as for `time.Date.weekday`.
pub type Weekday = Int where 1 <= it <= 7

pub type Workday = Int where 1 <= it <= 6

pub const weekdays: [Str; 7] = [
  "Monday", "Tuesday", "Wednesday", "Thursday", "Friday", "Saturday", "Sunday",
]

// Returns the first Sunday on or after this day. Day 3, which is 4 January 1970, was a Sunday.
pub fn sunday_from(day: Int) -> Int { day + (3 - day).floor_mod(7) }

pub fn weekday_of(day: DayNumber) -> Weekday {
  claim result == time.Date.from_day_number(day).weekday()

  7 - (sunday_from(day) - day)
}

pub fn is_sunday(day: DayNumber) -> Bool {
  claim result == (time.Date.from_day_number(day).weekday() == 7)
  claim result == falls_on_sunday(day)

  sunday_from(day) == day
}

// The claims check the code against this, so it mustn't call `sunday_from`.
pub spec fn falls_on_sunday(day: Int) -> Bool { day.floor_mod(7) == 3 }
