import ./shipped
import ./tables { Tables }
import ./written { DayOfMonth, Month }

// Returns each finding as its name, and then its date or the reason that it has none.
fn found_in(loaded: Tables, number: time.Year, reading: Reading) -> List<Text> {
  year = loaded.almanac.year(number) else panic("{number} has no Easter")
  find_all(loaded.almanac, year, [reading])
    .map(found => match found.outcome {
      :on(day) => {
        date = loaded.almanac.calendar.date_of(day) else panic("it's in the calendar")
        "{found.reading.name()}: {date}"
      }
      :absent(reason) => "{found.reading.name()}: {reason}"
    })
    .sorted()
}

fn counted_in(
  loaded: Tables,
  number: time.Year,
  count: Count,
  name: Str,
  part: feasts.Part = :day(1),
) -> List<Text> {
  found_in(loaded, number, :counted(count, Occasion { feast: shipped.feast(loaded, name), part }))
}

fn counted(number: time.Year, count: Count, name: Str, part: feasts.Part = :day(1)) -> List<Text> {
  counted_in(shipped.loaded(), number, count, name, part)
}

test "a weekday is counted from the same weekday by a whole week" {
  expect counted(1720, :after(4), "Ascension") == ["Thursday after Ascension: 1720-06-02"]
  expect counted(1720, :before(4), "Ascension") == ["Thursday before Ascension: 1720-05-19"]
}

test "a count crosses each calendar change by real days" {
  expect counted(1700, :octave, "St Matthias") == ["Octave of St Matthias: 1700-03-03"]
  expect counted(1712, :after(5), "Sexagesima") == ["Friday after Sexagesima: 1712-02-30"]
  expect counted(1753, :before(3), "Quinquagesima")
    == ["Wednesday before Quinquagesima: 1753-02-17"]
}

test "a count from the years on either side can give a year two days, or none" {
  expect counted(1722, :after(1), "Christmas")
    == ["Monday after Christmas: 1722-01-01", "Monday after Christmas: 1722-12-31"]
  expect counted(1721, :after(1), "Christmas") == ["Monday after Christmas: no_such_day"]
  expect counted(1720, :day_before, "New Year") == ["Day before New Year: 1720-12-31"]
}

test "a year with no Easter isn't counted from, and the day isn't said not to have existed" {
  expect counted(1900, :day_before, "New Year") == ["Day before New Year: no_easter(1901)"]
  expect counted(1600, :octave, "Christmas") == ["Octave of Christmas: no_easter(1599)"]
}

test "a last Sunday is named as it was in its own year" {
  expect counted(1720, :after(6), "Christmas", :last_sunday)
    == ["Saturday after 1st Sunday after Christmas: 1720-01-02"]
  expect counted(1742, :day_after, "Epiphany", :last_sunday)
    == ["Day after Last Sunday after Epiphany: no_such_sunday(0)"]
}

// The 26th of December was a Tuesday in 1786, a Sunday in 1790, and a Monday in 1791.
test "a moved feast's Sunday is counted from across the end of a year" {
  var sources = shipped.sources()
  sources.feasts.add("Fair,12-26,1,,,1700\n")
  loaded = tables.parse(sources)
  expect counted_in(loaded, 1786, :after(5), "Fair")
    == ["Friday after Fair, kept on Sunday: no_such_day", "Friday after Fair: 1786-12-29"]
  expect counted_in(loaded, 1790, :day_after, "Fair") == ["Day after Fair: 1790-12-27"]
  expect counted_in(loaded, 1791, :after(6), "Fair", :on_sunday)
    == ["Saturday after Fair on a Sunday: 1791-01-01"]
}

fn plain(number: time.Year, month: Month, day: DayOfMonth) -> List<Text> {
  found_in(shipped.loaded(), number, :plain(PlainDate { month, day: :nth(day) }))
}

test "a plain date is found just if Sweden had it that year" {
  expect plain(1720, 5, 3) == ["3 May: 1720-05-03"]
  expect plain(1720, 4, 31) == ["31 April: no_such_day"]
  expect plain(1700, 2, 29) == ["29 February: no_such_day"]
  expect plain(1712, 2, 30) == ["30 February: 1712-02-30"]
  expect plain(1753, 2, 18) == ["18 February: no_such_day"]
}
