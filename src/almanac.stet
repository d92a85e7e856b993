// The Easter table, and the church year that follows from it: the day of each feast and numbered
// Sunday, the feasts that were kept on a Sunday, and the occasions that fell on a given day.
import time { DayNumber }
import ./calendar { Calendar, a_year_is_short }
import ./feasts { Feast, MonthDay, Number, Occasion, Part, Rule, Series }
import ./week { falls_on_sunday, is_sunday, sunday_from }
import ./written { Date }

// Easter is looked up and never computed, since Sweden kept it by rules of its own until 1844.
pub type Almanac { pub readonly calendar: Calendar, easters: Map<time.Year, DayNumber> }
  claim every _, easter in @easters { falls_on_sunday(easter) }

pub type Year {
  pub readonly calendar: read Calendar,
  pub readonly number: time.Year,
  easter: DayNumber,
}
  claim falls_on_sunday(@easter)

// Why an occasion didn't occur in a year.
pub type Absence =
  | no_such_day
  | no_such_sunday(sunday_count: Int)
  | not_on_sunday
  | no_easter(year: Int)  // It would have to be counted from that year.

pub type Outcome = on(DayNumber) | absent(Absence)

pub type Error =
  | year_not_covered(Date)
  | not_a_sunday(Date)
  | out_of_season(Date)
  | repeated_year(Date)

pub Error is Shown {
  fn text(self) -> Text {
    match self {
      :year_not_covered(date) => "the calendar table doesn't cover all of {date.year}"
      :not_a_sunday(date) => "{date} wasn't a Sunday in Sweden"
      :out_of_season(date) => "{date} isn't from 22 March to 25 April, in either calendar"
      :repeated_year(date) => "{date.year} has more than one Easter"
    }
  }
}

// Counts the Sundays one by one, from `start` up to the day before `end`.
spec fn sundays_between(start: Int, end: Int) -> Int {
  decreases end - start

  if end <= start { return 0 }
  sundays_between(start, end - 1) + if falls_on_sunday(end - 1) { 1 } else { 0 }
}

proof fn sundays_by_weeks(start: Int, end: Int) {
  decreases end - start
  claim sundays_between(start, end) == max((end + 3).floor_div(7) - (start + 3).floor_div(7), 0)

  if start < end { sundays_by_weeks(start, end - 1) }
}

fn is_in_easter_season(month: Int, day: Int) -> Bool {
  (month == 3 and day >= 22) or (month == 4 and day <= 25)
}

// From 1740 to 1752 Sweden kept the new Easter in the old calendar, as early as 14 March. So it's
// enough for one of the day's two dates to be in season.
fn can_be_easter(date: Date, modern: time.Date) -> Bool {
  is_in_easter_season(date.month, date.day) or is_in_easter_season(modern.month, modern.day)
}

spec fn is_easter_row(calendar: Calendar, date: Date) -> Bool {
  modern = calendar.to_modern(date) else return false
  calendar.covers_year(date.year)
    and modern.weekday() == 7
    and (100 * date.month + date.day is 322..=425 or 100 * modern.month + modern.day is 322..=425)
}

spec fn is_easter_table(calendar: Calendar, dates: [Date]) -> Bool {
  every i in 0..dates.size {
    is_easter_row(calendar, dates[i]) and every j in 0..i { dates[j].year != dates[i].year }
  }
}

pub fn Almanac.new(take calendar: Calendar, easter_dates: [Date]) -> Almanac fails Error {
  claim succeeds == is_easter_table(old calendar, easter_dates)
  claim if succeeds { identical(result.calendar, old calendar) }

  // Each row's year has that row's Easter, and there are no other years.
  claim if succeeds {
    every date in easter_dates {
      result.year(date.year) is some(year) and result.calendar.date_of(year.easter) == date
    }
  }

  claim if succeeds {
    every number: time.Year {
      (result.year(number) is not none) == any date in easter_dates { date.year == number }
    }
  }

  var easters = Map<time.Year, DayNumber>()
  for at, date in easter_dates {
    invariant is_easter_table(calendar, easter_dates[..at])
    invariant every i in 0..at {
      easters.get(easter_dates[i].year) == calendar.day_of(easter_dates[i])
    }

    invariant every number: time.Year {
      easters.has(number) == any i in 0..at { easter_dates[i].year == number }
    }

    if not calendar.covers_year(date.year) { fail :year_not_covered(date) }
    easter = calendar.day_of(date) else fail :not_a_sunday(date)
    if not is_sunday(easter) { fail :not_a_sunday(date) }
    if not can_be_easter(date, time.Date.from_day_number(easter)) { fail :out_of_season(date) }
    if easters.has(date.year) { fail :repeated_year(date) }
    easters[date.year] = easter
  }

  Almanac { calendar, easters }
}

// Returns none if the table has no Easter for that year.
pub fn Almanac.year(self, number: time.Year) -> Year? {
  claim if result is some(year) {
    year.number == number and identical(year.calendar, @calendar)
  }

  Year { calendar: @calendar, number, easter: try @easters.get(number) }
}

// Returns a year in which the feast's Sundays would end before the feast. A season never runs into
// the next year, so one from Christmas until Epiphany would have every Sunday refused.
pub fn Almanac.year_with_backward_season(self, feast: Feast) -> time.Year? {
  until = try feast.sundays?.until
  for number, easter in @easters {
    year = Year { calendar: @calendar, number, easter }
    if year.position(until) < year.position(feast.falls_on) { return number }
  }

  none
}

// Returns a year outside which the feast would have a day. No request could find that day, so it
// would be said not to have occurred.
pub fn Almanac.year_too_short_for(self, feast: Feast) -> time.Year? {
  for number, easter in @easters {
    year = Year { calendar: @calendar, number, easter }
    fits = match year.feast_day(feast.falls_on) {
      some(first) => year.own_day(first + feast.days - 1) is not none
      // A date can be dropped, and some years have no Sunday from 26 December.
      none => feast.falls_on is not :from_easter(_)
    }

    if not fits { return number }
  }

  none
}

fn Year.date(self, at: MonthDay) -> Date { Date { year: @number, month: at.month, day: at.day } }

fn Year.is_leap(self) -> Bool {
  @calendar.day_of(Date { year: @number, month: 2, day: 29 }) is not none
}

// Returns the first day of the next year.
fn Year.end(self) -> Int {
  claim every day: DayNumber {
    if @calendar.date_of(day) is some(date) { (day < result) == (date.year <= @number) }
  }

  @calendar.day_after(Date { year: @number, month: 12, day: 31 })
}

// Whether Sweden had this day, and wrote it with this year.
pub spec fn Year.includes(self, day: Int) -> Bool {
  any number: DayNumber { number == day and @calendar.date_of(number)?.year == @number }
}

// Returns none unless the day is in this year.
pub fn Year.own_day(self, day: Int) -> DayNumber? {
  claim if result is some(number) { number == day and @includes(day) } else { not @includes(day) }

  number = try DayNumber.of(day)
  if @calendar.date_of(number)?.year == @number { number } else { none }
}

fn Year.fixed_date(self, usual: MonthDay, in_leap_years: MonthDay) -> Date {
  @date(if @is_leap() { in_leap_years } else { usual })
}

// Returns where a rule leads. For a date that a calendar change dropped, that's the next day.
fn Year.position(self, rule: Rule) -> Int {
  claim match rule {
    :fixed(usual, in_leap_years) => result == @calendar.day_from(@fixed_date(usual, in_leap_years))
    :sunday_from(MonthDay { month, day }) => falls_on_sunday(result)
      and result - 7 < @calendar.day_from(Date { year: @number, month, day }) <= result
    :from_easter(offset) => result == @easter + offset
  }

  match rule {
    :fixed(usual, in_leap_years) => @calendar.day_from(@fixed_date(usual, in_leap_years))
    :sunday_from(earliest) => sunday_from(@calendar.day_from(@date(earliest)))
    :from_easter(offset) => @easter + offset
  }
}

// Returns none if the feast's date was dropped, or if its rule leads out of the year.
fn Year.feast_day(self, rule: Rule) -> DayNumber? {
  claim if result is some(day) { @calendar.date_of(day)?.year == @number }
  claim if result is some(day) { day == @position(rule) }
  claim match rule {
    :fixed(usual, in_leap_years) => {
      at = if @calendar.has(Date { year: @number, month: 2, day: 29 }) {
        in_leap_years
      } else {
        usual
      }

      date = Date { year: @number, month: at.month, day: at.day }
      if result is some(day) { @calendar.date_of(day) == date } else { not @calendar.has(date) }
    }
    :sunday_from(_) | :from_easter(_) => (result is not none) == @includes(@position(rule))
  }

  if rule is :fixed(usual, in_leap_years) {
    return @calendar.day_of(@fixed_date(usual, in_leap_years))
  }

  @own_day(@position(rule))
}

// Whether the feast's row and this year call for it to be kept on a Sunday after its own date.
spec fn Year.moves(self, feast: Feast) -> Bool {
  feast.kept_on_sunday_from is some(first_year)
    and first_year <= @number
    and @feast_day(feast.falls_on) is some(own)
    and not falls_on_sunday(own)
    and any next in own + 1..=own + 7 { falls_on_sunday(next) and @includes(next) }
}

// Returns none unless the feast was moved this year.
fn Year.kept_sunday(self, feast: Feast) -> DayNumber? {
  claim (result is not none) == @moves(feast)

  first_year = try feast.kept_on_sunday_from
  feast_day = try @feast_day(feast.falls_on)
  if @number < first_year or is_sunday(feast_day) { none } else { @own_day(sunday_from(feast_day)) }
}

// Returns the days in which a feast's Sundays are counted. The second is the first day after them.
fn Year.season(self, feast: Feast, feast_day: DayNumber) -> (Int, Int) {
  series = feast.sundays else panic("only a feast with a series has a season")
  start = if series.counting is :of { feast_day } else { feast_day + 1 }
  (start, if series.until is some(rule) { min(@position(rule), @end()) } else { @end() })
}

fn count_sundays(start: Int, end: Int) -> Int {
  claim result == sundays_between(start, end)

  proof sundays_by_weeks(start, end)
  first = sunday_from(start)
  if first < end { (end - first).ceil_div(7) } else { 0 }
}

fn find_sunday(start: Int, end: Int, number: Number) -> Outcome {
  claim match result {
    :on(day) =>
      start <= day < end and falls_on_sunday(day) and sundays_between(start, day + 1) == number
    :absent(:no_such_sunday(count)) =>
      count == sundays_between(start, end) and not (1 <= number <= count)
    :absent(_) => false
  }

  count = count_sundays(start, end)
  if not (1 <= number <= count) { return :absent(:no_such_sunday(count)) }
  day = sunday_from(start) + 7 * (number - 1)
  proof sundays_by_weeks(start, day + 1)
  :on(day)
}

fn find_last_sunday(start: Int, end: Int) -> Outcome {
  claim match result {
    :on(day) => start <= day < end <= day + 7 and falls_on_sunday(day)
    :absent(reason) => reason == :no_such_sunday(0) and sundays_between(start, end) == 0
  }

  proof sundays_by_weeks(start, end)
  day = sunday_from(end - 7)
  if start <= day { :on(day) } else { :absent(:no_such_sunday(0)) }
}

pub fn Year.find(self, occasion: Occasion) -> Outcome {
  claim if result is :on(day) { @calendar.date_of(day)?.year == @number }

  // `numbered_sundays_are_counted` and `the_last_sunday_is_the_last` say the rest about a series.
  claim if @feast_day(occasion.feast.falls_on) is some(first) {
    match occasion.part {
      :day(number) => if @includes(first + number - 1) {
        result is :on(day) and day == first + number - 1
      } else {
        result == :absent(:no_such_day)
      }
      :next_sunday => every next in first + 1..=first + 7 {
        if falls_on_sunday(next) {
          if @includes(next) {
            result is :on(day) and day == next
          } else {
            result == :absent(:no_such_day)
          }
        }
      }
      :on_sunday => if time.Date.from_day_number(first).weekday() == 7 {
        result == :on(first)
      } else {
        result == :absent(:not_on_sunday)
      }
      :kept_on_sunday => if @moves(occasion.feast) {
        result is :on(day)
          and first < day < first + 7
          and time.Date.from_day_number(day).weekday() == 7
      } else {
        result == :absent(:no_such_day)
      }
      :sunday(_) | :last_sunday => result is :on(_) | :absent(:no_such_sunday(_))
    }
  } else {
    result == :absent(:no_such_day)
  }

  Occasion { feast, part } = occasion
  feast_day = @feast_day(feast.falls_on) else return :absent(:no_such_day)
  match part {
    :day(number) => :on(@own_day(feast_day + number - 1) else return :absent(:no_such_day))
    :next_sunday => :on(@own_day(sunday_from(feast_day + 1)) else return :absent(:no_such_day))
    :on_sunday => if is_sunday(feast_day) { :on(feast_day) } else { :absent(:not_on_sunday) }
    :kept_on_sunday => :on(@kept_sunday(feast) else return :absent(:no_such_day))
    :sunday(number) => {
      (start, end) = @season(feast, feast_day)
      find_sunday(start, end, number)
    }
    :last_sunday => {
      (start, end) = @season(feast, feast_day)
      find_last_sunday(start, end)
    }
  }
}

// Gives a last Sunday the number that it had this year. Any other occasion stays as it is.
pub fn Year.numbered(self, occasion: Occasion) -> Occasion {
  claim result.feast == occasion.feast and @find(result) == @find(occasion)
  claim if occasion.part is :last_sunday and @find(occasion) is :on(_) {
    result.part is :sunday(_)
  } else {
    result == occasion
  }

  if occasion.part is not :last_sunday { return occasion }
  feast_day = @feast_day(occasion.feast.falls_on) else return occasion
  (start, end) = @season(occasion.feast, feast_day)
  count = count_sundays(start, end)
  prove count <= 54 by {
    if @calendar.date_of(feast_day) is some(date) { a_year_is_short(@calendar, feast_day, date) }
    sundays_by_weeks(start, end)
  }

  if count == 0 { occasion } else { Occasion { ..occasion, part: :sunday(count) } }
}

// Says in full when the Sunday with this number is found, for any tables at all.
pub proof fn numbered_sundays_are_counted(
  year: Year,
  occasion: Occasion,
  number: Number,
  series: Series,
  feast_day: DayNumber,
) {
  require occasion.part == :sunday(number) and occasion.feast.sundays == series
  require year.feast_day(occasion.feast.falls_on) == feast_day

  spec start = if series.counting is :of { feast_day } else { feast_day + 1 }
  spec end = if series.until is some(rule) {
    min(year.position(rule), year.end())
  } else {
    year.end()
  }

  claim (year.find(occasion) is :on(_)) == (1 <= number <= sundays_between(start, end))
  claim if year.find(occasion) is :on(day) {
    time.Date.from_day_number(day).weekday() == 7 and sundays_between(start, day + 1) == number
  }

  claim if year.find(occasion) is :absent(:no_such_sunday(count)) {
    count == sundays_between(start, end)
  }

  // The harm: a Sunday of the next season, such as Advent, is given as a late Sunday of this one.
  claim if year.find(occasion) is :on(day)
      and series.until is some(rule)
      and year.feast_day(rule) is some(next_feast) {
    feast_day <= day < next_feast
  }
}

// The harms: a season's last Sunday is refused though it had one, or another Sunday followed it.
pub proof fn the_last_sunday_is_the_last(year: Year, last: Occasion, other: Occasion) {
  require last.part is :last_sunday and other.part is :sunday(_) and other.feast == last.feast

  claim if year.find(other) is :on(day) { year.find(last) is :on(last_day) and day <= last_day }
}

// Whether a book that names one occasion can mean the other, this year.
pub spec fn Year.can_mean(self, named: Occasion, meant: Occasion) -> Bool {
  meant.feast == named.feast and match named.part {
    :day(1) if @moves(named.feast) => meant.part is :day(1) | :kept_on_sunday
    :on_sunday if @moves(named.feast) => meant.part is :kept_on_sunday
    else => meant.part == named.part
  }
}

// Gives a moved feast its Sunday: beside the feast itself, or in place of the feast "on a Sunday".
pub fn Year.as_kept(self, named: Occasion) -> List<Occasion> {
  claim every meant: Occasion { result.has(meant) == @can_mean(named, meant) }
  claim result.size > 0

  // The harms: moving a feast loses a date, or adds a line that has none.
  claim if @find(named) is :on(_) { result.has(named) }
  claim every meant in result { meant == named or @find(meant) is :on(_) }

  is_moved = named.part is :day(1) | :on_sunday and @kept_sunday(named.feast) is not none
  if not is_moved { return [named] }
  kept = Occasion { ..named, part: :kept_on_sunday }
  if named.part is :on_sunday { [kept] } else { [kept, named] }
}

// Returns the part of a feast that `day` would be, if the feast and its season went on that long.
fn Year.candidates(self, day: DayNumber, feast: Feast) -> List<Part> {
  claim every occasion: Occasion {
    if occasion.feast == feast
        and occasion.part is :day(_) | :sunday(_) | :kept_on_sunday
        and @find(occasion) == :on(day) {
      result.has(occasion.part)
    }
  }

  claim every part in result { part is :day(_) | :sunday(_) | :kept_on_sunday }

  var parts = List<Part>()
  feast_day = @feast_day(feast.falls_on) else return parts
  if Number.of(day - feast_day + 1) is some(number) { parts.push(:day(number)) }
  if @kept_sunday(feast) == day { parts.push(:kept_on_sunday) }
  if feast.sundays is none { return parts }
  (start, _) = @season(feast, feast_day)
  if Number.of(count_sundays(start, day + 1)) is some(number) { parts.push(:sunday(number)) }
  parts
}

// The reverse lookup. It leaves out `:on_sunday`, which would only repeat the feast, and
// `:next_sunday`, which would name most Sundays after the one before.
pub fn Year.occasions_on(self, day: DayNumber, all: [Feast]) -> List<Occasion> {
  claim every occasion: Occasion {
    result.has(occasion)
      == (all.has(occasion.feast)
        and occasion.part is :day(_) | :sunday(_) | :kept_on_sunday
        and @find(occasion) == :on(day))
  }

  var found = List<Occasion>()
  for feast in all {
    spec earlier = found
    parts = @candidates(day, feast)
    for i, part in parts {
      invariant every occasion: Occasion {
        found.has(occasion)
          == (earlier.has(occasion)
            or (occasion.feast == feast
              and parts[..i].has(occasion.part)
              and @find(occasion) == :on(day)))
      }

      if feast.has(part) and @find(Occasion { feast, part }) == :on(day) {
        found.push(Occasion { feast, part })
      }
    }
  }

  found
}
