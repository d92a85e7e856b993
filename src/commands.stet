// Answers the commands `feast`, `swedish` and `modern`, with the lines that follow `ok`.
import time
import ./almanac { Year }
import ./findings { Finding, gives, is_name_of }
import ./plain_dates { PlainDate }
import ./readings { Reading }
import ./refusals { Refusal }
import ./shown { is_finding, is_shown }
import ./tables { Tables }
import ./wording { date_line, finding_line, name_line, unknown_line }
import ./written { Date }

pub fn answer_feast(tables: Tables, argument: Str) -> List<Text> fails Refusal {
  claim if read_year(argument) is some((number, text))
      and tables.almanac.year(number) is some(year) {
    succeeds == any found: Finding {
      is_finding(tables, year, text, found) and found.outcome is :on(_)
    }
  } else {
    fails
  }

  claim if succeeds
      and read_year(argument) is some((number, text))
      and tables.almanac.year(number) is some(year) {
    every line: Text {
      result.has(line) == any found: Finding {
        is_shown(tables, year, text, found) and line == finding_line(tables, number, found)
      }
    }
  }

  (number, text) = read_year(argument) else fail refusals.bad_year()
  year = tables.almanac.year(number) else fail refusals.outside_easters(number)
  all = shown.find_phrase(tables, year, text) catch e { fail refusals.bad_phrase(e) }
  list_findings(tables, number, all)
}

// Gives each finding a line: first those that occurred, by date, and then those that didn't.
fn list_findings(tables: Tables, year: time.Year, all: [Finding]) -> List<Text> fails Refusal {
  claim succeeds == any found in all { found.outcome is :on(_) }
  claim if succeeds { result.size == all.size }
  claim if succeeds {
    every line: Text {
      result.has(line) == any found in all { line == finding_line(tables, year, found) }
    }
  }

  var dated = List<Text>(), absent = List<Text>()
  for at, found in all {
    invariant every line: Text {
      (dated.has(line) or absent.has(line))
        == any i in 0..at { line == finding_line(tables, year, all[i]) }
    }

    line = finding_line(tables, year, found)
    if found.outcome is :on(_) { dated.push(line) } else { absent.push(line) }
  }

  absent.sort()
  if dated.is_empty() { fail refusals.did_not_occur(year, absent) }
  dated.sorted() + absent
}

// Returns the year, and the phrase that follows it.
fn read_year(argument: Str) -> (time.Year, Str)? {
  end = argument.bytes.find_where(byte => byte.is_space()) else argument.size
  (try time.Year.of(try argument[..end].parse_digits(10)), argument[end..])
}

pub fn answer_swedish(tables: Tables, argument: Str) -> List<Text> fails Refusal {
  claim succeeds == (Date.read(argument) is some(date) and tables.almanac.calendar.has(date))
  claim if succeeds {
    Date.read(argument) is some(date)
      and tables.almanac.calendar.to_modern(date) is some(modern)
      and result == describe_day(tables, date, modern)
  }

  date = read_date(argument)
  if not tables.almanac.calendar.covers(date) {
    fail refusals.outside_calendar(tables.almanac.calendar)
  }

  modern = tables.almanac.calendar.to_modern(date) else fail refusals.no_swedish_date(date)
  describe_day(tables, date, modern)
}

// The harms: a plain date's line disagrees with a `swedish` request for it, or only one of the two
// says that there was such a day.
pub proof fn a_plain_date_is_the_swedish_date(
  tables: Tables,
  number: time.Year,
  plain: PlainDate,
  reading: Reading,
  found: Finding,
  date: Date,
  argument: Str,
) {
  require reading == :plain(plain) or reading == :plain_on_sunday(plain)
  require tables.almanac.year(number) is some(year)
    and gives(tables.almanac, year, reading, found)
    and plain.stands_for(year, date)
  require Date.read(argument) == date

  spec named = PlainDate { month: date.month, day: :nth(date.day) }

  claim if answer_swedish(tables, argument) returns lines {
    if reading is :plain_on_sunday(_) and tables.almanac.calendar.to_modern(date)?.weekday() != 7 {
      found == Finding { reading: :plain(named), outcome: :absent(:not_on_sunday) }
    } else {
      found.outcome is :on(_)
        and finding_line(tables, number, found) == "{lines[0]}\t{named.name()}"
    }
  }

  // That's exactly when `answer_swedish` fails.
  claim if not tables.almanac.calendar.has(date) {
    found == Finding { reading: :plain(named), outcome: :absent(:no_such_day) }
  }
}

pub fn answer_modern(tables: Tables, argument: Str) -> List<Text> fails Refusal {
  claim if Date.read(argument) is some(asked)
      and time.Date.of(asked.year, asked.month, asked.day) is some(modern)
      and tables.almanac.calendar.from_modern(modern) is some(date) {
    succeeds and result == describe_day(tables, date, modern)
  } else {
    fails
  }

  Date { year, month, day } = read_date(argument)
  modern = time.Date.of(year, month, day) else fail refusals.no_modern_date(argument)
  date = tables.almanac.calendar.from_modern(modern)
    else fail refusals.outside_calendar(tables.almanac.calendar)
  describe_day(tables, date, modern)
}

// The reverse lookup: a day's dates, and then each name that a parish book could give it.
fn describe_day(tables: Tables, date: Date, modern: time.Date) -> List<Text> {
  claim result.first() == date_line(date, modern)
  claim if tables.almanac.year(date.year) is some(year) {
    every line: Text {
      result[1..].has(line) == any reading: Reading {
        is_name_of(tables.almanac, year, tables.feasts, modern.day_number(), reading)
          and line == name_line(reading)
      }
    }
  }

  var lines: List<Text> = [date_line(date, modern)]
  year = tables.almanac.year(date.year) else return lines + [unknown_line(date.year)]
  names = findings.names_of(tables.almanac, year, tables.feasts, modern.day_number())
  for at, reading in names {
    invariant every line: Text {
      lines[1..].has(line) == any i in 0..at { line == name_line(names[i]) }
    }

    lines.push(name_line(reading))
  }

  lines
}

fn read_date(text: Str) -> Date fails Refusal { Date.read(text) else fail refusals.bad_date() }
