// The feasts, and the rule that places each one in a year.
import time
import unicode
import ./written { Date, DayOfMonth, Month }

pub data MonthDay { month: Month, day: DayOfMonth } where day <= longest(month)

// No feast was set on 30 February, though 1712 had one.
table longest(month: Month) -> DayOfMonth {
  2                 => 29
  4 or 6 or 9 or 11 => 30
  else              => 31
}

pub type Offset = Int where -366 <= it <= 366

pub type Rule =
  | fixed(usual: MonthDay, in_leap_years: MonthDay)
  | sunday_from(MonthDay)  // the first Sunday on or after that date
  | from_easter(Offset)

// Which day or Sunday is meant, or how many days there are.
pub type Number = Int where 0 <= it <= 999

pub type Name = Text
  where is_name(it), "must begin with a capital letter, and have no tab or line break"

// The 1st Sunday *after* Trinity is a week after it, but the 1st Sunday *of* Advent is Advent
// itself.
pub type Counting = after | of

// Sundays that are numbered from a feast. They stop before `until`, or else when the year ends.
pub data Series { counting: Counting, until: Rule? }

pub data Feast {
  name: Name,
  falls_on: Rule,
  days: Number,  // The great feasts went on for several.
  sundays: Series?,
  kept_on_sunday_from: time.Year? = none,
}
  where days >= 1
    and (sundays?.counting != :of or falls_on.is_always_sunday())
    and (kept_on_sunday_from is none or (days == 1 and falls_on is :fixed(_, _)))

pub type Part =
  | day(Number)     // The 1st is the feast itself.
  | sunday(Number)  // in the feast's series
  | last_sunday     // of that series, whichever number it had
  | next_sunday     // the Sunday after a feast that has no series
  | on_sunday       // the feast itself, which the book says was a Sunday
  | kept_on_sunday  // the Sunday to which the feast was moved

// Something that a parish book can name in place of a date.
pub data Occasion { feast: Feast, part: Part } where feast.has(part)

pub fn Feast.has(self, part: Part) -> Bool {
  match part {
    :day(number) => 1 <= number <= @days
    :sunday(_) | :last_sunday => @sundays is not none
    :next_sunday => @sundays is none
    :on_sunday => true
    :kept_on_sunday => @kept_on_sunday_from is not none
  }
}

fn is_name(text: Str) -> Bool {
  text.chars.first() is some(first)
    and unicode.is_upper(first)
    and not text.chars.any(c => c.is_unsafe_to_print())
}

fn MonthDay.read(text: Str) -> MonthDay? {
  date = try Date.read("0000-{text}")
  if date.day > longest(date.month) { return none }
  MonthDay { month: date.month, day: date.day }
}

pub fn Rule.read(text: Str) -> Rule? {
  match text.words().list() {
    ["easter"] => :from_easter(0)
    [word] if word.starts_with("easter+") or word.starts_with("easter-") =>
      :from_easter(try Offset.of(try word.trim_prefix("easter").to_int()))
    [date] => :fixed(try MonthDay.read(date), try MonthDay.read(date))
    [usual, "or", leap, "in", "leap", "years"] if usual != "02-29" =>
      :fixed(try MonthDay.read(usual), try MonthDay.read(leap))
    ["sunday", "from", date] => :sunday_from(try MonthDay.read(date))
    else => none
  }
}

pub fn Rule.is_always_sunday(self) -> Bool {
  match self {
    :fixed(_, _) => false
    :sunday_from(_) => true
    :from_easter(offset) => offset % 7 == 0
  }
}

// Returns the end of a phrase such as "3rd Sunday after Trinity".
pub fn Feast.series_name(self) -> Text {
  if @sundays?.counting == :of { "of {@name}" } else { "after {@name}" }
}

pub fn Occasion.name(self) -> Text {
  match @part {
    :day(1) => @feast.name
    :day(number) => "{ordinal(number)} day of {@feast.name}"
    :sunday(number) => "{ordinal(number)} Sunday {@feast.series_name()}"
    :last_sunday => "Last Sunday {@feast.series_name()}"
    :next_sunday => "Sunday after {@feast.name}"
    :on_sunday => "{@feast.name} on a Sunday"
    :kept_on_sunday => "{@feast.name}, kept on Sunday"
  }
}

fn ordinal(number: Number) -> Text {
  ending = match number % 10 {
    _ if number % 100 is 11..=13 => "th"
    1 => "st"
    2 => "nd"
    3 => "rd"
    else => "th"
  }

  "{number}{ending}"
}

expect [1, 2, 3, 4, 11, 13, 21, 22, 23].map(n => ordinal(n)).join(" ")
  == "1st 2nd 3rd 4th 11th 13th 21st 22nd 23rd"

test "a rule that's misspelled is refused" {
  expect Rule.read(
    each("", "easter7", "easter+", "easter+400", "13-01", "6-24", "monday from 11-27")
  ) is none
}

test "a rule is refused unless some year has its date" {
  date = each("02-30", "02-31", "04-31", "06-31", "09-31", "11-31")
  expect Rule.read(date) is none
  expect Rule.read("sunday from {date}") is none
  expect Rule.read("{date} or 03-01 in leap years") is none
  expect Rule.read("03-01 or {date} in leap years") is none
  expect Rule.read("02-29 or 03-01 in leap years") is none
}

test "a feast can fall on any day of a leap year" {
  first = time.Date { year: 2000, month: 1, day: 1 }
  for date in first.through(time.Date { year: 2000, month: 12, day: 31 }) {
    at = MonthDay { month: date.month, day: date.day }
    expect Rule.read("{date}".trim_prefix("2000-")) == :fixed(at, at)
  }
}
