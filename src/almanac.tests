import ./shipped { date, feast }

// Returns the date, or else the reason that there's none.
fn when(year: time.Year, name: Str, part: feasts.Part = :day(1)) -> Text {
  loaded = shipped.loaded()
  found = loaded.almanac.year(year) else panic("{year} has no Easter")
  match found.find(Occasion { feast: feast(loaded, name), part }) {
    :on(day) => "{loaded.almanac.calendar.date_of(day) else panic("it's in the calendar")}"
    :absent(reason) => "{reason}"
  }
}

test "movable feasts follow the table's Easter, and not the Julian or the Gregorian one" {
  expect when(1705, "Easter") == "1705-04-02"
  expect when(1744, "Easter", :day(3)) == "1744-03-20"
  expect when(1802, "Pentecost") == "1802-06-13"
}

test "counting back from Easter crosses each calendar change by real days" {
  expect when(1700, "Septuagesima") == "1700-01-28"
  expect when(1712, "Septuagesima") == "1712-02-18"
  expect when(1753, "Sexagesima") == "1753-02-14"
  expect when(1753, "Quinquagesima") == "1753-03-04"
}

test "St Matthias moves in a leap year, and was dropped in 1753" {
  expect when(1700, "St Matthias") == "1700-02-24"
  expect when(1712, "St Matthias") == "1712-02-25"
  expect when(1753, "St Matthias") == "no_such_day"
}

test "a feast that the book calls a Sunday has to have been one" {
  expect when(1723, "Epiphany", :on_sunday) == "1723-01-06"
  expect when(1720, "Epiphany", :on_sunday) == "not_on_sunday"
}

test "the Sunday after a feast is never the feast itself, and never in the next year" {
  expect when(1722, "Michaelmas", :next_sunday) == "1722-09-30"
  expect when(1723, "Michaelmas", :next_sunday) == "1723-10-06"
  expect when(1712, "St Matthias", :next_sunday) == "1712-03-02"
  expect when(1753, "Sexagesima", :next_sunday) == "1753-03-04"
  expect when(1753, "St Matthias", :next_sunday) == "no_such_day"
  expect when(1721, "Holy Innocents", :next_sunday) == "1721-12-31"
  expect when(1720, "Holy Innocents", :next_sunday) == "no_such_day"
}

// Returns the date of a day of a feast that lasts four.
fn nth_day(year: time.Year, rule: Str, number: Number) -> Date? {
  almanac = shipped.loaded().almanac
  found = almanac.year(year) else panic("{year} has no Easter")
  falls_on = Rule.read(rule) else panic("{rule} isn't a rule")
  long_feast = Feast { name: "Fair", falls_on, days: 4, sundays: none }
  :on(day) = found.find(Occasion { feast: long_feast, part: :day(number) }) else return none
  almanac.calendar.date_of(day)
}

test "a feast's later days follow it across a calendar change, but not into another year" {
  expect nth_day(1712, "02-28", 3) == date("1712-02-30")
  expect nth_day(1753, "02-16", 4) == date("1753-03-02")
  expect nth_day(1720, "12-30", 2) == date("1720-12-31")
  expect nth_day(1720, "12-30", 3) is none
  expect nth_day(1753, "02-28", 2) is none
}

test "Advent is the Sunday from 27 November to 3 December" {
  expect when(1720, "Advent") == "1720-11-27"
  expect when(1721, "Advent") == "1721-12-03"
}

test "the Sundays after Trinity stop at Advent" {
  expect when(1720, "Trinity", :sunday(3)) == "1720-07-03"
  expect when(1720, "Trinity", :sunday(23)) == "1720-11-20"
  expect when(1720, "Trinity", :sunday(each(0, 24, 999))) == "no_such_sunday(23)"
}

test "the early Easter of 1742 left no Sundays after Epiphany, and 28 after Trinity" {
  expect when(1742, "Epiphany", :sunday(1)) == "no_such_sunday(0)"
  expect when(1742, "Trinity", :sunday(28)) == "1742-11-21"
}

test "a feast on a Sunday is the first Sunday of its season, but not the first after itself" {
  expect when(1720, "Advent", :sunday(1)) == "1720-11-27"
  expect when(1721, "Advent", :sunday(4)) == "1721-12-24"
  expect when(1720, "Advent", :sunday(5)) == "no_such_sunday(4)"
  expect when(1723, "Epiphany", :sunday(1)) == "1723-01-13"
}

test "the Sundays after Christmas and New Year are missing in some years" {
  expect when(1721, "Christmas", :sunday(1)) == "1721-12-31"
  expect when(1720, "Christmas", :sunday(1)) == "no_such_sunday(0)"
  expect when(1723, "New Year", :sunday(1)) == "no_such_sunday(0)"
}

// Takes the Sundays of a year one at a time, as a parish did, and numbers them as they come.
test "in every year, the Sundays are numbered as they would be by crossing them off" {
  loaded = shipped.loaded()
  for number in 1600..=1900 {
    year = loaded.almanac.year(number) else panic("{number} has no Easter")
    for (name, until) in [
      ("Epiphany", "Septuagesima"),
      ("Easter", "Pentecost"),
      ("Trinity", "Advent"),
    ] {
      start = feast(loaded, name)
      :on(first) = year.find(Occasion { feast: start, part: :day(1) }) else panic("no {name}")
      :on(end) =
        year.find(Occasion { feast: feast(loaded, until), part: :day(1) }) else panic("no {until}")
      var count = 0
      for day in first + 1..end {
        if time.Date.from_day_number(day).weekday() != 7 { continue }
        count += 1
        expect year.find(Occasion { feast: start, part: :sunday(count) }) == :on(day)
      }

      expect year.find(Occasion { feast: start, part: :sunday(count + 1) })
        == :absent(:no_such_sunday(count))

      last = Occasion { feast: start, part: :last_sunday }
      numbered = Occasion { feast: start, part: :sunday(count) }
      expect year.find(last) == year.find(numbered)
      expect year.numbered(last) == if count == 0 { last } else { numbered }
    }
  }
}

test "an Easter table that can't be right is refused" {
  sweden = shipped.loaded().almanac.calendar
  expect Almanac.new(sweden, [date("1705-04-08")]) fails :not_a_sunday(_)
  expect Almanac.new(sweden, [date("1753-02-25")]) fails :not_a_sunday(_)
  expect Almanac.new(sweden, [date("1705-04-02"), date("1705-04-09")]) fails :repeated_year(_)
  expect Almanac.new(sweden, [date("2100-03-28")]) fails :year_not_covered(_)
}

test "an Easter is refused unless its Swedish or its modern date is from 22 March to 25 April" {
  sweden = shipped.loaded().almanac.calendar
  for text in ["1720-07-17", "1720-01-17", "1819-03-21", "1818-04-26", "1745-03-10", "1730-04-26"] {
    expect Almanac.new(sweden, [date(text)]) fails :out_of_season(_)
  }

  for text in ["1818-03-22", "1886-04-25", "1744-03-11", "1736-04-25"] {
    expect Almanac.new(sweden, [date(text)]) succeeds
  }
}
