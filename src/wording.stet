// The wording of an answer's lines. README.md lists their fields.
import time
import ./almanac { Absence }
import ./feasts { Feast }
import ./findings { Finding }
import ./plain_dates { PlainDate }
import ./readings { Reading }
import ./tables { Tables }
import ./week { weekdays }
import ./written { Date }

pub fn date_line(date: Date, modern: time.Date) -> Text {
  "date\t{date}\t{weekdays[modern.weekday() - 1]}\t{modern}"
}

pub fn name_line(reading: Reading) -> Text { "name\t{reading.name()}" }

pub fn unknown_line(year: time.Year) -> Text { "unknown\t{no_easter(year)}" }

pub fn finding_line(tables: Tables, year: time.Year, found: Finding) -> Text {
  Finding { reading, outcome } = found
  match outcome {
    :on(day) => {
      date = tables.almanac.calendar.date_of(day) else panic("a year's days are in the calendar")
      "{date_line(date, time.Date.from_day_number(day))}\t{reading.name()}"
    }
    :absent(absence) => "absent\t{reading.name()}\t{explain(absence, reading, year)}"
  }
}

fn explain(absence: Absence, reading: Reading, year: time.Year) -> Text {
  match reading {
    :named(occasion) | :counted(_, occasion) => explain_feast(absence, occasion.feast, year)
    :plain(date) | :plain_on_sunday(date) => explain_date(absence, date, year)
  }
}

fn explain_feast(absence: Absence, feast: Feast, year: time.Year) -> Text {
  match absence {
    :no_such_day => no_such_day(year)
    :no_such_sunday(count) =>
      "{year} had {count.with_noun("Sunday", "Sundays")} {feast.series_name()}"
    :not_on_sunday => not_on_sunday(feast.name, year)
    :no_easter(other) => no_easter(other)
  }
}

// A plain date has no season and isn't counted, so these are its only reasons.
fn explain_date(absence: Absence, date: PlainDate, year: time.Year) -> Text {
  if absence is :not_on_sunday { not_on_sunday(date.name(), year) } else { no_such_day(year) }
}

fn no_such_day(year: Int) -> Text { "{year} had no such day" }

fn not_on_sunday(name: Str, year: Int) -> Text { "{name} wasn't on a Sunday in {year}" }

pub fn no_easter(year: Int) -> Text { "the Easter table doesn't have {year}" }
