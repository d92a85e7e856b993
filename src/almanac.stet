// Finds the day of a feast in a given year, and the feasts of a given day.
import time { DayNumber }
import ./calendar { Calendar }
import ./feasts { Feast, MonthDay, Occasion, Rule }
import ./written { Date }

// Easter is looked up and never computed, since Sweden kept it by rules of its own until 1844.
pub type Almanac { pub readonly calendar: Calendar, easters: Map<time.Year, DayNumber> }

pub type Year { calendar: read Calendar, pub readonly number: time.Year, easter: DayNumber }

// Why an occasion didn't occur in a year.
pub type Absence = no_such_day

pub type Outcome = on(DayNumber) | absent(Absence)

pub type Error = year_not_covered(Date) | not_a_sunday(Date) | repeated_year(Date)

pub Error is Shown {
  fn text(self) -> Text {
    match self {
      :year_not_covered(date) => "the calendar table doesn't cover all of {date.year}"
      :not_a_sunday(date) => "{date} wasn't a Sunday in Sweden"
      :repeated_year(date) => "{date.year} has more than one Easter"
    }
  }
}

// Day 3, which is 4 January 1970, was a Sunday.
fn sunday_from(day: Int) -> Int { day + (3 - day).floor_mod(7) }

fn is_sunday(day: Int) -> Bool { sunday_from(day) == day }

pub fn Almanac.new(take calendar: Calendar, easter_dates: [Date]) -> Almanac fails Error {
  var easters = Map<time.Year, DayNumber>()
  for date in easter_dates {
    if not calendar.covers_year(date.year) { fail :year_not_covered(date) }
    easter = calendar.day_of(date) else fail :not_a_sunday(date)
    if not is_sunday(easter) { fail :not_a_sunday(date) }
    if easters.has(date.year) { fail :repeated_year(date) }
    easters[date.year] = easter
  }

  Almanac { calendar, easters }
}

// Returns none if the table has no Easter for that year.
pub fn Almanac.year(self, number: time.Year) -> Year? {
  Year { calendar: @calendar, number, easter: try @easters.get(number) }
}

fn Year.date(self, at: MonthDay) -> Date { Date { year: @number, month: at.month, day: at.day } }

fn Year.is_leap(self) -> Bool {
  @calendar.day_of(Date { year: @number, month: 2, day: 29 }) is not none
}

// Returns none unless the day is in this year.
fn Year.own_day(self, day: Int) -> DayNumber? {
  number = try DayNumber.of(day)
  if @calendar.date_of(number)?.year == @number { number } else { none }
}

// Returns none if a calendar change dropped the feast's date.
fn Year.feast_day(self, rule: Rule) -> DayNumber? {
  match rule {
    :fixed(usual, in_leap_years) =>
      @calendar.day_of(@date(if @is_leap() { in_leap_years } else { usual }))
    :sunday_from(earliest) => @own_day(sunday_from(@calendar.day_from(@date(earliest))))
    :from_easter(offset) => @own_day(@easter + offset)
  }
}

pub fn Year.find(self, occasion: Occasion) -> Outcome {
  feast_day = @feast_day(occasion.feast.falls_on) else return :absent(:no_such_day)
  match occasion.part {
    :day(number) => :on(@own_day(feast_day + number - 1) else return :absent(:no_such_day))
  }
}

// The reverse lookup tries every occasion, so it can't disagree with `find`.
pub fn Year.occasions_on(self, day: DayNumber, all: [Feast]) -> List<Occasion> {
  all.flat_map(feast => feast.occasions()).filter(occasion => @find(occasion) == :on(day))
}
