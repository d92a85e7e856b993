// Plain dates, such as "3 May" or the last of February, and the day that each is in a given year.
import time { DayNumber }
import ./almanac { Outcome, Year }
import ./week { is_sunday }
import ./written { Date, DayOfMonth, Month, months }

pub type PlainDay = nth(DayOfMonth) | last

// A day of a month, in no particular year. Any month can have any day, as in "31 April".
pub data PlainDate { month: Month, day: PlainDay }

pub fn PlainDate.name(self) -> Text {
  match @day {
    :nth(day) => "{day} {months[@month - 1]}"
    :last => "Last day of {months[@month - 1]}"
  }
}

// Whether the plain date stands for this date, whatever its weekday. Sweden may not have had it,
// unless it's a month's last.
pub spec fn PlainDate.stands_for(self, year: Year, date: Date) -> Bool {
  date.year == year.number and date.month == @month and match @day {
    :nth(day) => date.day == day
    :last => year.calendar.has(date) and every later: DayOfMonth {
      if later > date.day { not year.calendar.has(Date { ..date, day: later }) }
    }
  }
}

// Returns none for the last day of a month that a calendar change dropped whole.
fn PlainDate.day_of_month(self, year: Year) -> DayOfMonth? {
  claim every day: DayOfMonth {
    (result == day) == @stands_for(year, Date { year: year.number, month: @month, day })
  }

  if @day is :nth(day) { return day }
  for day in reverse 1..32 {
    if year.calendar.day_of(Date { year: year.number, month: @month, day }) is not none {
      return day
    }
  }

  none
}

pub fn PlainDate.find(self, year: Year, says_sunday: Bool) -> Outcome {
  claim every date: Date {
    if @stands_for(year, date) and year.calendar.day_of(date) is some(day) {
      is_allowed = not says_sunday or time.Date.from_day_number(day).weekday() == 7
      result == if is_allowed { :on(day) } else { :absent(:not_on_sunday) }
    }
  }

  claim result == :absent(:no_such_day)
    or any date: Date { @stands_for(year, date) and year.calendar.has(date) }

  // The harms: "Sunday" is given a weekday, or "last" a day that another of its month followed.
  claim if result is :on(day) and says_sunday { time.Date.from_day_number(day).weekday() == 7 }

  claim if result is :on(day) and @day is :last {
    every other: DayNumber {
      if year.calendar.date_of(other) is some(date)
          and date.year == year.number
          and date.month == @month {
        other <= day
      }
    }
  }

  number = @day_of_month(year) else return :absent(:no_such_day)
  day = year.calendar.day_of(Date { year: year.number, month: @month, day: number })
    else return :absent(:no_such_day)
  if says_sunday and not is_sunday(day) { :absent(:not_on_sunday) } else { :on(day) }
}

// Gives a month's last day the number that it had this year, if the month had any days.
pub fn PlainDate.numbered(self, year: Year) -> PlainDate {
  claim result.month == @month
  claim every day: DayOfMonth {
    (result.day == :nth(day)) == @stands_for(year, Date { year: year.number, month: @month, day })
  }

  day = @day_of_month(year) else return self
  PlainDate { ..self, day: :nth(day) }
}
