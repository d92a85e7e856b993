import ./shipped { date }
import ./tables { Tables }

fn feast(loaded: Tables, name: Str) -> Feast {
  loaded.feasts.first_where(each => each.name == name) else panic("there's no {name}")
}

// Returns the date, or else the reason that there's none.
fn when(year: time.Year, name: Str, part: feasts.Part = :day(1)) -> Text {
  loaded = shipped.loaded()
  found = loaded.almanac.year(year) else panic("{year} has no Easter")
  match found.find(Occasion { feast: feast(loaded, name), part }) {
    :on(day) => "{loaded.almanac.calendar.date_of(day) else panic("it's in the calendar")}"
    :absent(reason) => "{reason}"
  }
}

test "movable feasts follow the table's Easter, and not the Julian or the Gregorian one" {
  expect when(1705, "Easter") == "1705-04-02"
  expect when(1744, "Easter", :day(3)) == "1744-03-20"
  expect when(1802, "Pentecost") == "1802-06-13"
}

test "counting back from Easter crosses each calendar change by real days" {
  expect when(1700, "Septuagesima") == "1700-01-28"
  expect when(1712, "Septuagesima") == "1712-02-18"
  expect when(1753, "Sexagesima") == "1753-02-14"
  expect when(1753, "Quinquagesima") == "1753-03-04"
}

test "St Matthias moves in a leap year, and was dropped in 1753" {
  expect when(1700, "St Matthias") == "1700-02-24"
  expect when(1712, "St Matthias") == "1712-02-25"
  expect when(1753, "St Matthias") == "no_such_day"
}

test "Advent is the Sunday from 27 November to 3 December" {
  expect when(1720, "Advent") == "1720-11-27"
  expect when(1721, "Advent") == "1721-12-03"
}

test "an Easter table that can't be right is refused" {
  sweden = shipped.loaded().almanac.calendar
  expect Almanac.new(sweden, [date("1705-04-08")]) fails :not_a_sunday(_)
  expect Almanac.new(sweden, [date("1753-02-25")]) fails :not_a_sunday(_)
  expect Almanac.new(sweden, [date("1705-04-02"), date("1705-04-09")]) fails :repeated_year(_)
  expect Almanac.new(sweden, [date("2100-03-28")]) fails :year_not_covered(_)
}
