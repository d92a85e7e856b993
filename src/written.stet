// Dates as they were written in Sweden at the time. `time.Date` can't hold them, since it has no
// 30 February, and only the modern leap years.
import time

pub type Month = Int where 1 <= it <= 12
pub type DayOfMonth = Int where 1 <= it <= 31

// Only a Calendar can say whether there was such a day.
pub data Date { year: time.Year, month: Month, day: DayOfMonth }

pub Date is Ordered

pub Date is Shown {
  fn text(self) -> Text {
    "{@year.zero_pad(4)}-{@month.zero_pad(2)}-{@day.zero_pad(2)}"
  }
}

pub Date is FromText {
  misfit = "must be a date, such as 1712-02-30"

  fn read(text: Str) -> Date? {
    [year, month, day] = text.split('-').list()[..] else return none
    Date {
      year: try time.Year.of(try read_digits(year, 4)),
      month: try Month.of(try read_digits(month, 2)),
      day: try DayOfMonth.of(try read_digits(day, 2)),
    }
  }
}

pub const months: [Str; 12] = [
  "January", "February", "March", "April", "May", "June", "July", "August", "September", "October",
  "November", "December",
]

fn read_digits(text: Str, count: Int) -> Int? {
  if text.size == count { text.parse_digits(10) } else { none }
}

test "a date reads back from its text" (date: Date) { expect Date.read("{date}") == date }

test "text that isn't a date is refused" {
  expect Date.read(
    each("", "1712-02", "1712-2-3", "1712-13-01", "1712-01-00", "1712-01-32", "+712-01-01")
  ) is none
}
