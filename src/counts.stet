// Counts such as "Wednesday after", which lead from a starting day to one that's close by.
import time { DayNumber }
import ./week { Weekday, weekday_of, weekdays }

pub type Count = after(Weekday) | before(Weekday) | day_before | day_after | octave

// Whether `day` is this count away from `start`.
pub spec fn Count.joins(self, start: DayNumber, day: DayNumber) -> Bool {
  match self {
    :after(weekday) => start < day <= start + 7 and weekday_of(day) == weekday
    :before(weekday) => start - 7 <= day < start and weekday_of(day) == weekday
    :day_before => day == start - 1
    :day_after => day == start + 1
    :octave => day == start + 7
  }
}

// Returns the day that the count leads to. Day numbers run on through every calendar change.
pub fn Count.from(self, start: DayNumber) -> Int {
  claim every day: DayNumber { (day == result) == @joins(start, day) }

  match self {
    :after(weekday) => start + 7 - (weekday_of(start) - weekday).floor_mod(7)
    :before(weekday) => start - 7 + (weekday - weekday_of(start)).floor_mod(7)
    :day_before => start - 1
    :day_after => start + 1
    :octave => start + 7
  }
}

pub fn Count.name(self) -> Text {
  match self {
    :after(weekday) => "{weekdays[weekday - 1]} after"
    :before(weekday) => "{weekdays[weekday - 1]} before"
    :day_before => "Day before"
    :day_after => "Day after"
    :octave => "Octave of"
  }
}
