// Checks the tables in tables/ against the church's rules, which are worked out here without them.
// If the sources show that a row is wrong, change it in both places.
import time { DayNumber }
import ./asking { ask_with, look_up_with }
import ./calendar { Calendar }
import ./feasts { Feast, Occasion, Part }
import ./shipped { modern }

// Meeus's formula. It counts from 22 March in the Julian calendar.
fn julian_easter(year: Int) -> DayNumber {
  moon = (19 * (year % 19) + 15) % 30
  to_sunday = (2 * (year % 4) + 4 * (year % 7) - moon + 34) % 7
  days_behind = year / 100 - year / 400 - 2
  modern("{year}-03-22").day_number() + days_behind + moon + to_sunday
}

// The formula of Meeus, Jones and Butcher.
fn gregorian_easter(year: Int) -> DayNumber {
  (golden, century, rest) = (year % 19, year / 100, year % 100)
  moon = (19 * golden + century - century / 4 - (century - (century + 8) / 25 + 1) / 3 + 15) % 30
  to_sunday = (32 + 2 * (century % 4) + 2 * (rest / 4) - moon - rest % 4) % 7
  weeks_back = (golden + 11 * moon + 22 * to_sunday) / 451
  modern("{year}-03-22").day_number() + moon + to_sunday - 7 * weeks_back
}

// From 1740 to 1843 Sweden followed the astronomers, who nearly always agreed with Rome.
fn swedish_easter(year: Int) -> DayNumber {
  match year {
    1705 | 1709 | 1711 => julian_easter(year) - 7
    _ if year < 1740 => julian_easter(year)
    1744 => gregorian_easter(year) - 7
    1802 | 1805 | 1818 => gregorian_easter(year) + 7
    else => gregorian_easter(year)
  }
}

test "the formulas give the Easters that are known from elsewhere" {
  expect julian_easter(2024) == modern("2024-05-05").day_number()
  expect gregorian_easter(1818) == modern("1818-03-22").day_number()
  expect gregorian_easter(1943) == modern("1943-04-25").day_number()
  expect gregorian_easter(1981) == modern("1981-04-19").day_number()
}

test "the Easter table has the years 1600 to 1900, each with the Easter that Sweden's rule gave" {
  loaded = shipped.loaded()
  easter = Occasion { feast: shipped.feast(loaded, "Easter"), part: :day(1) }
  for number in 1500..2100 {
    year = loaded.almanac.year(number)
    expect (year is not none) == (1600 <= number <= 1900)
    if year is some(found) { expect found.find(easter) == :on(swedish_easter(number)) }
  }
}

// St Matthias follows the leap day, which was 24 February.
table fixed_feast(month: Int, day: Int, is_leap_year: Bool) -> Str? {
  1  | 1  | _     => "New Year"
  1  | 6  | _     => "Epiphany"
  1  | 25 | _     => "Conversion of St Paul"
  2  | 2  | _     => "Candlemas"
  2  | 24 | false => "St Matthias"
  2  | 25 | true  => "St Matthias"
  3  | 25 | _     => "Annunciation"
  5  | 1  | _     => "St Philip and St James"
  6  | 24 | _     => "St John the Baptist"
  6  | 29 | _     => "St Peter and St Paul"
  7  | 2  | _     => "Visitation"
  7  | 25 | _     => "St James"
  8  | 10 | _     => "St Lawrence"
  8  | 24 | _     => "St Bartholomew"
  9  | 21 | _     => "St Matthew"
  9  | 29 | _     => "Michaelmas"
  10 | 28 | _     => "St Simon and St Jude"
  11 | 1  | _     => "All Saints"
  11 | 11 | _     => "Martinmas"
  11 | 30 | _     => "St Andrew"
  12 | 21 | _     => "St Thomas"
  12 | 25 | _     => "Christmas"
  12 | 26 | _     => "St Stephen"
  12 | 27 | _     => "St John the Evangelist"
  12 | 28 | _     => "Holy Innocents"
  _  | _  | _     => none
}

// These follow each other week by week.
const named_sundays: List<Text> = [
  "Septuagesima", "Sexagesima", "Quinquagesima", "Quadragesima", "Reminiscere", "Oculi", "Laetare",
  "Judica", "Palm Sunday", "Easter", "Quasimodogeniti", "Misericordia", "Jubilate", "Cantate",
  "Rogate", "Exaudi", "Pentecost", "Trinity",
]

fn weekday(day: DayNumber) -> Int { time.Date.from_day_number(day).weekday() }

// Returns the day of each feast that the year had.
fn feast_days(sweden: Calendar, year: time.Year) -> Map<Text, DayNumber> {
  var days = Map<Text, DayNumber>()
  is_leap_year = year % 4 == 0 and year is not 1700 | 1800 | 1900
  for day in days_of(sweden, year) {
    date = sweden.date_of(day) else panic("{year} is in the calendar")
    if fixed_feast(date.month, date.day, is_leap_year) is some(name) { days[name] = day }
  }

  easter_week = named_sundays.find("Easter") else panic("Easter is a Sunday")
  for week, name in named_sundays { days[name] = swedish_easter(year) + 7 * (week - easter_week) }
  days["Ash Wednesday"] = days["Quinquagesima"] + 3
  days["Maundy Thursday"] = days["Palm Sunday"] + 4
  days["Good Friday"] = days["Palm Sunday"] + 5
  days["Ascension"] = days["Rogate"] + 4

  // Advent is the fourth Sunday before Christmas.
  christmas_eve = days["Christmas"] - 1
  days["Advent"] = christmas_eve - weekday(christmas_eve) % 7 - 3 * 7
  days
}

fn days_of(sweden: Calendar, year: time.Year) -> List<DayNumber> {
  first = sweden.day_of(shipped.date("{year}-01-01")) else panic("{year} is in the calendar")
  last = sweden.day_of(shipped.date("{year}-12-31")) else panic("{year} is in the calendar")
  List.filled_by(last - first + 1, i => first + i)
}

fn nth(number: Int) -> Text {
  match number {
    1 | 21 => "{number}st"
    2 | 22 => "{number}nd"
    3 | 23 => "{number}rd"
    else => "{number}th"
  }
}

// Returns every name that a parish could use in the year, with its day.
fn church_year(sweden: Calendar, year: time.Year) -> Map<Text, DayNumber> {
  days = feast_days(sweden, year)
  var names = days
  for name in ["Easter", "Pentecost", "Christmas"] {
    for number in 2..=4 {
      names["{nth(number)} day of {name}"] = days[name] + number - 1
    }
  }

  for name in ["Candlemas", "Visitation", "Michaelmas", "All Saints"] {
    if year >= 1772 and weekday(days[name]) != 7 {
      names["{name}, kept on Sunday"] = days[name] + 7 - weekday(days[name])
    }
  }

  for (season, first, end) in [
    ("after New Year", days["New Year"] + 1, days["Epiphany"]),
    ("after Epiphany", days["Epiphany"] + 1, days["Septuagesima"]),
    ("of Quadragesima", days["Quadragesima"], days["Easter"]),
    ("after Easter", days["Easter"] + 1, days["Pentecost"]),
    ("after Ascension", days["Ascension"] + 1, days["Pentecost"]),
    ("after Pentecost", days["Pentecost"] + 1, days["Advent"]),
    ("after Trinity", days["Trinity"] + 1, days["Advent"]),
    ("of Advent", days["Advent"], days["Christmas"]),
    ("after Christmas", days["Christmas"] + 1, days["Christmas"] + 7),
  ] {
    var count = 0
    for day in first..end {
      if weekday(day) != 7 { continue }
      count += 1
      names["{nth(count)} Sunday {season}"] = day
    }
  }

  names
}

// Returns every feast, with more of its days and Sundays than any year had.
fn all_occasions(all: [Feast]) -> List<Occasion> {
  var parts: List<Part> = [:kept_on_sunday]
  for number in 0..=31 { parts.extend([:day(number), :sunday(number)]) }
  all.flat_map(feast => parts.filter(part => feast.has(part)).map(part => Occasion { feast, part }))
}

test "every year has just the feasts and Sundays that the church kept, each on its day" {
  loaded = shipped.loaded()
  occasions = all_occasions(loaded.feasts)
  for number in 1600..=1900 {
    year = loaded.almanac.year(number) else panic("{number} has no Easter")
    var found = Map<Text, DayNumber>()
    for occasion in occasions {
      if year.find(occasion) is :on(day) { found[occasion.name()] = day }
    }

    expect found == church_year(loaded.almanac.calendar, number)
  }
}

const weekdays: [Str; 7] = [
  "Monday", "Tuesday", "Wednesday", "Thursday", "Friday", "Saturday", "Sunday",
]

fn names_on(names: Map<Text, DayNumber>, day: Int) -> List<Text> {
  names.filter_map((name, on) => if on == day { copy name } else { none })
}

// These are the years of the three calendar changes, of the earliest and the latest Easter, of the
// first moved feasts, and of a Michaelmas that was a Sunday anyway.
test "each day's reply has its dates, its weekday and just its names" {
  loaded = shipped.loaded()
  sweden = loaded.almanac.calendar
  year = each(1700, 1712, 1753, 1742, 1886, 1771, 1772, 1776)
  (names, names_before) = (church_year(sweden, year), church_year(sweden, year - 1))
  for day in days_of(sweden, year) {
    date = sweden.date_of(day) else panic("{year} is in the calendar")
    reply = ask_with(loaded, "swedish {date}")
    day_name = weekdays[(day - swedish_easter(year) - 1).floor_mod(7)]
    expect reply.lines()[..2]
      == ["ok", "date\t{date}\t{day_name}\t{time.Date.from_day_number(day)}"]

    var expected = names_on(names, day)
    sunday = day - weekday(day)
    if day_name != "Sunday" {
      for name in names_on(names, sunday) + names_on(names_before, sunday) {
        expected.push("{day_name} after {name}")
      }
    }

    expect reply.lines()[2..].map(line => copy line).sorted()
      == expected.map(name => "name\t{name}").sorted()
  }
}

// Returns each count that leads from `start` to `day`, as a name begins with it.
fn counts_between(start: DayNumber, day: DayNumber) -> List<Text> {
  var counts = List<Text>()
  name = weekdays[weekday(day) - 1]
  if day - start is 1..=7 and name != "Sunday" { counts.push("{name} after") }
  if start - day is 1..=7 { counts.push("{name} before") }
  if day == start - 1 { counts.push("Day before") }
  if day == start + 1 { counts.push("Day after") }
  if day == start + 7 { counts.push("Octave of") }
  counts
}

// Returns the dates of every counted name in the year. It goes through the days of the year, and
// looks for starting days near each, which is the opposite of how the server finds them.
fn counted_year(sweden: Calendar, year: time.Year) -> Map<Text, List<Text>> {
  starts = [year - 1, year, year + 1]
    .filter(near => 1600 <= near <= 1900)
    .flat_map(near => church_year(sweden, near).entry_list())
  var dates = Map<Text, List<Text>>()
  for day in days_of(sweden, year) {
    date = sweden.date_of(day) else panic("{year} is in the calendar")
    for start in starts {
      if (start.value - day).abs() > 7 { continue }
      for count in counts_between(start.value, day) {
        dates.get_or_insert("{count} {start.key}", []).push("{date}")
      }
    }
  }

  dates
}

// These are the ends of the Easter table, the calendar changes, the earliest Easter, the first
// moved feasts, and a Christmas on each day of the week.
test "each count from each day that has a name is given just the days that it leads to" {
  loaded = shipped.loaded()
  year = each(1600, 1700, 1712, 1720, 1721, 1722, 1742, 1753, 1771, 1772, 1773, 1776, 1900)
  dates = counted_year(loaded.almanac.calendar, year)
  counts = weekdays[..6].map(name => "{name} after")
    + weekdays.map(name => "{name} before")
    + ["Day before", "Day after", "Octave of"]
  for occasion in all_occasions(loaded.feasts) {
    // A moved feast's Sunday is checked along with the feast, whose name gives both.
    if occasion.part is :kept_on_sunday { continue }
    for count in counts {
      if count == "Octave of" and occasion.part != :day(1) { continue }
      name = "{count} {occasion.name()}"
      var expected = List<Text>()
      for each_name in ["{name}", "{name}, kept on Sunday"] {
        for date in dates.get(each_name) else [] { expected.push("{date} {each_name}") }
      }

      if not dates.has(name) { expected.push("absent {name}") }
      lines = look_up_with(loaded, year, name)
      expect lines.filter(line => line != "did-not-occur") == expected.sorted()
    }
  }
}
