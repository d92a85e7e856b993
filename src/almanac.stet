// Finds the day of a feast in a given year, and the feasts of a given day.
import time { DayNumber }
import ./calendar { Calendar }
import ./feasts { Feast, MonthDay, Number, Occasion, Rule, Series }
import ./written { Date }

// Easter is looked up and never computed, since Sweden kept it by rules of its own until 1844.
pub type Almanac { pub readonly calendar: Calendar, easters: Map<time.Year, DayNumber> }

pub type Year { calendar: read Calendar, pub readonly number: time.Year, easter: DayNumber }

// Why an occasion didn't occur in a year.
pub type Absence = no_such_day | no_such_sunday(sunday_count: Int) | not_on_sunday

pub type Outcome = on(DayNumber) | absent(Absence)

pub type Error = year_not_covered(Date) | not_a_sunday(Date) | repeated_year(Date)

pub Error is Shown {
  fn text(self) -> Text {
    match self {
      :year_not_covered(date) => "the calendar table doesn't cover all of {date.year}"
      :not_a_sunday(date) => "{date} wasn't a Sunday in Sweden"
      :repeated_year(date) => "{date.year} has more than one Easter"
    }
  }
}

// Day 3, which is 4 January 1970, was a Sunday.
fn sunday_from(day: Int) -> Int { day + (3 - day).floor_mod(7) }

fn is_sunday(day: Int) -> Bool { sunday_from(day) == day }

pub fn Almanac.new(take calendar: Calendar, easter_dates: [Date]) -> Almanac fails Error {
  var easters = Map<time.Year, DayNumber>()
  for date in easter_dates {
    if not calendar.covers_year(date.year) { fail :year_not_covered(date) }
    easter = calendar.day_of(date) else fail :not_a_sunday(date)
    if not is_sunday(easter) { fail :not_a_sunday(date) }
    if easters.has(date.year) { fail :repeated_year(date) }
    easters[date.year] = easter
  }

  Almanac { calendar, easters }
}

// Returns none if the table has no Easter for that year.
pub fn Almanac.year(self, number: time.Year) -> Year? {
  Year { calendar: @calendar, number, easter: try @easters.get(number) }
}

fn Year.date(self, at: MonthDay) -> Date { Date { year: @number, month: at.month, day: at.day } }

fn Year.is_leap(self) -> Bool {
  @calendar.day_of(Date { year: @number, month: 2, day: 29 }) is not none
}

// Returns the first day of the next year.
fn Year.end(self) -> Int {
  @calendar.day_after(Date { year: @number, month: 12, day: 31 })
}

// Returns none unless the day is in this year.
fn Year.own_day(self, day: Int) -> DayNumber? {
  number = try DayNumber.of(day)
  if @calendar.date_of(number)?.year == @number { number } else { none }
}

fn Year.fixed_date(self, usual: MonthDay, in_leap_years: MonthDay) -> Date {
  @date(if @is_leap() { in_leap_years } else { usual })
}

// Returns where a rule leads. For a date that a calendar change dropped, that's the next day.
fn Year.position(self, rule: Rule) -> Int {
  match rule {
    :fixed(usual, in_leap_years) => @calendar.day_from(@fixed_date(usual, in_leap_years))
    :sunday_from(earliest) => sunday_from(@calendar.day_from(@date(earliest)))
    :from_easter(offset) => @easter + offset
  }
}

// Returns none if the feast's date was dropped, or if its rule leads out of the year.
fn Year.feast_day(self, rule: Rule) -> DayNumber? {
  if rule is :fixed(usual, in_leap_years) {
    return @calendar.day_of(@fixed_date(usual, in_leap_years))
  }

  @own_day(@position(rule))
}

fn Year.find_sunday(self, feast_day: DayNumber, series: Series, number: Number) -> Outcome {
  first = sunday_from(if series.counting is :of { feast_day } else { feast_day + 1 })
  end = if series.until is some(rule) { min(@position(rule), @end()) } else { @end() }
  count = if first < end { (end - first).ceil_div(7) } else { 0 }
  if 1 <= number <= count { :on(first + 7 * (number - 1)) } else { :absent(:no_such_sunday(count)) }
}

pub fn Year.find(self, occasion: Occasion) -> Outcome {
  Occasion { feast, part } = occasion
  feast_day = @feast_day(feast.falls_on) else return :absent(:no_such_day)
  match part {
    :day(number) => :on(@own_day(feast_day + number - 1) else return :absent(:no_such_day))
    :on_sunday => if is_sunday(feast_day) { :on(feast_day) } else { :absent(:not_on_sunday) }
    :sunday(number) => @find_sunday(
      feast_day,
      feast.sundays else panic("an Occasion's Sunday is in a series"),
      number,
    )
  }
}

// The reverse lookup tries every occasion, so it can't disagree with `find`.
pub fn Year.occasions_on(self, day: DayNumber, all: [Feast]) -> List<Occasion> {
  all.flat_map(feast => feast.occasions()).filter(occasion => @find(occasion) == :on(day))
}
