// Checks the tables in tables/ against the church's rules, which are worked out here without them.
// If the sources show that a row is wrong, change it in both places.
import time { DayNumber }
import ./feasts { Occasion }
import ./shipped { modern }

// Meeus's formula. It counts from 22 March in the Julian calendar.
fn julian_easter(year: Int) -> DayNumber {
  moon = (19 * (year % 19) + 15) % 30
  to_sunday = (2 * (year % 4) + 4 * (year % 7) - moon + 34) % 7
  days_behind = year / 100 - year / 400 - 2
  modern("{year}-03-22").day_number() + days_behind + moon + to_sunday
}

// The formula of Meeus, Jones and Butcher.
fn gregorian_easter(year: Int) -> DayNumber {
  (golden, century, rest) = (year % 19, year / 100, year % 100)
  moon = (19 * golden + century - century / 4 - (century - (century + 8) / 25 + 1) / 3 + 15) % 30
  to_sunday = (32 + 2 * (century % 4) + 2 * (rest / 4) - moon - rest % 4) % 7
  weeks_back = (golden + 11 * moon + 22 * to_sunday) / 451
  modern("{year}-03-22").day_number() + moon + to_sunday - 7 * weeks_back
}

// From 1740 to 1843 Sweden followed the astronomers, who nearly always agreed with Rome.
fn swedish_easter(year: Int) -> DayNumber {
  match year {
    1705 | 1709 | 1711 => julian_easter(year) - 7
    _ if year < 1740 => julian_easter(year)
    1744 => gregorian_easter(year) - 7
    1802 | 1805 | 1818 => gregorian_easter(year) + 7
    else => gregorian_easter(year)
  }
}

test "the formulas give the Easters that are known from elsewhere" {
  expect julian_easter(2024) == modern("2024-05-05").day_number()
  expect gregorian_easter(1818) == modern("1818-03-22").day_number()
  expect gregorian_easter(1943) == modern("1943-04-25").day_number()
  expect gregorian_easter(1981) == modern("1981-04-19").day_number()
}

test "the Easter table has the years 1600 to 1900, each with the Easter that Sweden's rule gave" {
  loaded = shipped.loaded()
  easter = Occasion { feast: shipped.feast(loaded, "Easter"), part: :day(1) }
  for number in 1500..2100 {
    year = loaded.almanac.year(number)
    expect (year is not none) == (1600 <= number <= 1900)
    if year is some(found) { expect found.find(easter) == :on(swedish_easter(number)) }
  }
}
