import ./shipped { date, modern }

fn period(first_day: Str, last_day: Str, modern_first_day: Str) -> Period {
  Period {
    first_day: date(first_day),
    last_day: date(last_day),
    leap_years: :julian,
    modern_first_day: modern(modern_first_day),
  }
}

test "well-known days have their well-known modern dates" {
  sweden = shipped.loaded().almanac.calendar
  expect sweden.to_modern(date("1632-11-06")) == modern("1632-11-16")  // Lützen
  expect sweden.to_modern(date("1700-11-20")) == modern("1700-11-30")  // Narva
  expect sweden.to_modern(date("1709-06-28")) == modern("1709-07-08")  // Poltava
  expect sweden.to_modern(date("1712-02-30")) == modern("1712-03-11")
  expect sweden.to_modern(date("1718-11-30")) == modern("1718-12-11")  // Fredriksten
  expect sweden.to_modern(date("1753-02-17")) == modern("1753-02-28")
  expect sweden.to_modern(date("1753-03-01")) == modern("1753-03-01")
}

test "the days that Sweden never had have no modern date" {
  missing = each("1700-02-29", "1708-02-30", "1712-02-31", "1753-02-18", "1753-02-28", "1800-02-29")
  expect shipped.loaded().almanac.calendar.to_modern(date(missing)) is none
}

// The textbook formula for a Julian date, in a year that begins in March.
fn julian_date(day: DayNumber) -> Date {
  since_year_zero = day + 719_470
  year = (4 * since_year_zero + 3) / 1461
  in_year = since_year_zero - 1461 * year / 4
  month = (5 * in_year + 2) / 153
  Date {
    year: year + month / 10,
    month: (month + 2) % 12 + 1,
    day: in_year - (153 * month + 2) / 5 + 1,
  }
}

// Sweden's history, without the table. It was a day ahead of the Julian calendar from 1700 to 1712.
fn date_by_history(day: time.Date) -> Date {
  match "{day}" {
    text if text >= "1753-03-01" => date(text)
    "1712-03-11" => date("1712-02-30")
    text if "1700-03-11" <= text < "1712-03-11" => julian_date(day.day_number() + 1)
    else => julian_date(day.day_number())
  }
}

test "every day of the table has its historical date, and converts both ways" {
  sweden = shipped.loaded().almanac.calendar
  for day in modern("1500-01-10").through(modern("2099-12-31")) {
    expected = date_by_history(day)
    expect sweden.from_modern(day) == expected
    expect sweden.to_modern(expected) == day
  }
}

test "a table that can't be right is refused" {
  first = period("1699-01-01", "1700-02-28", "1699-01-11")
  expect Calendar.new([]) fails :empty
  expect Calendar.new([period("1699-02-29", "1700-02-28", "1699-03-11")]) fails :impossible_period(
    _
  )
  expect Calendar.new([period("1699-01-01", "1699-04-31", "1699-01-11")]) fails :impossible_period(
    _
  )
  expect Calendar.new([period("1699-01-02", "1699-01-01", "1699-01-12")]) fails :impossible_period(
    _
  )
  expect Calendar.new([
    first,
    period("1700-02-28", "1701-01-01", "1700-03-11"),
  ]) fails :out_of_order(_)
  expect Calendar.new([
    first,
    period("1700-03-01", "1701-01-01", "1700-03-12"),
  ]) fails :not_adjoining(_)
  expect Calendar.new([period("9999-01-01", "9999-12-31", "9999-03-15")]) fails :too_long
}
