// The days that Sweden really had, and the modern date of each.
//
// A day is identified by its `time.DayNumber`, which runs on unbroken through every calendar
// change. So all counting is done in day numbers, and a date is only a day's label.
import csv
import time { DayNumber }
import ./written { Date, DayOfMonth, Month }

const last_day_number = time.Date { year: 9999, month: 12, day: 31 }.day_number()

pub type LeapRule = julian | gregorian

// The time between two calendar changes. Its last month ends on `last_day`, which can cut that
// month short, or add a leap day to it.
pub data Period {
  first_day: Date,
  last_day: Date,
  leap_years: LeapRule,
  modern_first_day: time.Date,
}

pub Period is csv.Csv

// `dates` has the date of every day in turn, from `first_day` on.
pub type Calendar { first_day: DayNumber, dates: List<Date> }
  claim @dates.size > 0 and @first_day + @dates.size - 1 <= last_day_number
  claim is_rising(@dates)

spec fn is_rising(dates: [Date]) -> Bool {
  every i in 0..dates.size, j in i + 1..dates.size { dates[i] < dates[j] }
}

pub type Error =
  | empty
  | impossible_period(Date)
  | out_of_order(Date)
  | not_adjoining(Date)
  | too_long

pub Error is Shown {
  fn text(self) -> Text {
    match self {
      :empty => "there are no periods"
      :impossible_period(start) => "the period from {start} has an impossible first or last day"
      :out_of_order(start) => "the period from {start} doesn't come after the one before it"
      :not_adjoining(start) =>
        "by its modern date, {start} isn't the day after the period before it"
      :too_long => "the periods run past the modern year 9999"
    }
  }
}

fn LeapRule.month_length(self, year: time.Year, month: Month) -> DayOfMonth {
  is_leap_year = year % 4 == 0 and (self is :julian or year % 100 != 0 or year % 400 == 0)
  match month {
    2 => if is_leap_year { 29 } else { 28 }
    4 | 6 | 9 | 11 => 30
    else => 31
  }
}

fn Period.month_length(self, year: time.Year, month: Month) -> DayOfMonth {
  is_last_month = year == @last_day.year and month == @last_day.month
  if is_last_month { @last_day.day } else { @leap_years.month_length(year, month) }
}

// The dates that a period should have, said without reference to the code that lists them.
spec fn Period.includes(self, date: Date) -> Bool {
  Date { year, month, day } = date
  has_leap_day = match @leap_years {
    :julian => year % 4 == 0
    :gregorian => year % 400 == 0 or (year % 4 == 0 and year % 100 != 0)
  }

  is_usual = day <= 28
    or (month == 2 and day == 29 and has_leap_day)
    or (month != 2 and day <= 30)
    or month is 1 | 3 | 5 | 7 | 8 | 10 | 12
  is_added = month == 2 and @last_day.month == 2 and year == @last_day.year
  @first_day <= date <= @last_day and (is_usual or is_added)
}

// Only February can be given an extra day.
fn Period.is_possible(self) -> Bool {
  Date { year, month, day } = @last_day
  @first_day <= @last_day
    and @first_day.day <= @month_length(@first_day.year, @first_day.month)
    and day <= if month == 2 { 30 } else { @leap_years.month_length(year, month) }
}

fn Period.date_after(self, date: Date) -> Date {
  require date < @last_day

  if date.day < @month_length(date.year, date.month) { return Date { ..date, day: date.day + 1 } }
  if date.month < 12 {
    return Date { year: date.year, month: date.month + 1, day: 1 }
  }

  Date { year: date.year + 1, month: 1, day: 1 }
}

fn Period.add_dates(self, edit dates: List<Date>) {
  proved require @is_possible() and is_rising(dates)
  proved require every date in dates { date < @first_day }
  claim is_rising(dates) and dates.size > 0
  claim (old dates).is_prefix_of(dates) and dates.get((old dates).size) == @first_day
  claim every date: Date {
    dates.has(date) == ((old dates).has(date) or @includes(date))
  }

  var date = @first_day
  dates.push(date)
  while date < @last_day {
    invariant is_rising(dates) and dates.last() == date and @includes(date)
    invariant every each: Date {
      dates.has(each) == ((old dates).has(each) or (@includes(each) and each <= date))
    }

    date = @date_after(date)
    dates.push(date)
  }
}

// Every period gives its own modern date, so a slip in the table shows up as a gap or an overlap.
pub fn Calendar.new(periods: [Period]) -> Calendar fails Error {
  claim if succeeds {
    every date: Date {
      result.has(date) == any period in periods { period.includes(date) }
    }
  }

  // With `counts_days`, this fixes the modern date of every day in the period.
  claim if succeeds {
    every period in periods {
      result.to_modern(period.first_day) == period.modern_first_day
    }
  }

  first_day = (periods.first() else fail :empty).modern_first_day.day_number()
  var dates = List<Date>()
  for at, period in periods {
    invariant every earlier in periods[..at] {
      dates.get(earlier.modern_first_day.day_number() - first_day) == earlier.first_day
    }

    start = period.first_day
    if not period.is_possible() { fail :impossible_period(start) }
    if dates.last() is some(previous) and previous >= start { fail :out_of_order(start) }
    if period.modern_first_day.day_number() != first_day + dates.size { fail :not_adjoining(start) }
    period.add_dates(edit dates)
  }

  if first_day + dates.size - 1 > last_day_number { fail :too_long }
  Calendar { first_day, dates }
}

pub spec fn Calendar.has(self, date: Date) -> Bool { @dates.has(date) }

pub fn Calendar.first_date(self) -> Date { @dates[0] }

pub fn Calendar.last_date(self) -> Date { @dates[@dates.size - 1] }

// Returns whether the table says anything about this date, if only that there was no such day.
pub fn Calendar.covers(self, date: Date) -> Bool { @first_date() <= date <= @last_date() }

pub fn Calendar.covers_year(self, year: time.Year) -> Bool {
  // Or else a feast beyond an end of the table would be said not to have occurred.
  claim result
    == ((any date in @dates { date <= Date { year, month: 1, day: 1 } })
      and any date in @dates { date >= Date { year, month: 12, day: 31 } })

  @covers(Date { year, month: 1, day: 1 }) and @covers(Date { year, month: 12, day: 31 })
}

// Returns the day with this date or, if there was none, the first day with a later one.
pub fn Calendar.day_from(self, date: Date) -> Int {
  claim every day: DayNumber {
    if @date_of(day) is some(each) { (day < result) == (each < date) }
  }

  @first_day + @dates.partition_point(each => each < date)
}

// Returns the first day with a later date.
pub fn Calendar.day_after(self, date: Date) -> Int {
  claim every day: DayNumber {
    if @date_of(day) is some(each) { (day < result) == (each <= date) }
  }

  @first_day + @dates.partition_point(each => each <= date)
}

// Returns none if there was no such day, or if it's outside the table.
pub fn Calendar.day_of(self, date: Date) -> DayNumber? {
  claim (result is not none) == @has(date)
  claim if result is some(day) { @date_of(day) == date }

  at = @dates.partition_point(each => each < date)
  if @dates.get(at) == date { @first_day + at } else { none }
}

pub fn Calendar.to_modern(self, date: Date) -> time.Date? {
  time.Date.from_day_number(try @day_of(date))
}

// Returns none if the day is outside the table.
pub fn Calendar.date_of(self, day: DayNumber) -> Date? { @dates.get(day - @first_day) }

pub fn Calendar.from_modern(self, modern: time.Date) -> Date? { @date_of(modern.day_number()) }

// Every date that Sweden had, and no other, has a modern date, which converts back to it.
pub proof fn converts_there_and_back(calendar: Calendar, date: Date) {
  claim (calendar.to_modern(date) is not none) == calendar.has(date)
  claim if calendar.to_modern(date) is some(modern) { calendar.from_modern(modern) == date }
}

pub proof fn converts_back_and_there(calendar: Calendar, modern: time.Date) {
  claim if calendar.from_modern(modern) is some(date) { calendar.to_modern(date) == modern }
}

// Conversion never puts a burial before the baptism, or both on one day.
pub proof fn keeps_order(calendar: Calendar, earlier: Date, later: Date) {
  require earlier < later

  claim if calendar.to_modern(earlier) is some(a) and calendar.to_modern(later) is some(b) {
    a.day_number() < b.day_number()
  }
}

// No month has more than 31 days, so that's as long as the rest of a year can be.
pub proof fn a_year_is_short(calendar: Calendar, day: DayNumber, date: Date) {
  require calendar.date_of(day) == date
  decreases last_day_number - day
  claim calendar.day_after(Date { year: date.year, month: 12, day: 31 }) - day
    <= 31 * (13 - date.month) - date.day + 1

  if DayNumber.of(day + 1) is some(next) and calendar.date_of(next) is some(next_date) {
    a_year_is_short(calendar, next, next_date)
  }
}

// No modern day is skipped, even where Sweden skipped dates: the next date is the next day.
pub proof fn counts_days(calendar: Calendar, date: Date, next: Date) {
  require date < next
  require every between: Date {
    if date < between < next { not calendar.has(between) }
  }

  claim if calendar.to_modern(date) is some(a) and calendar.to_modern(next) is some(b) {
    b.day_number() == a.day_number() + 1
  }
}
