// Turns a request's datagram into its reply. README.md describes both.
import time
import ./almanac { Absence, Year }
import ./feasts { Feast }
import ./findings { Finding, gives, is_name_of }
import ./glossary
import ./phrase { is_reading }
import ./plain_dates { PlainDate }
import ./readings { Reading }
import ./tables { Tables }
import ./week { weekdays }
import ./written { Date }

pub const max_request_size = 1024
const max_reply_size = 65_507  // the most that a datagram can hold
const max_tag_size = 64

type Command = feast | swedish | modern

// The client chooses the tag, and uses it to tell which request a reply belongs to.
type Request { tag: Str, command: Command, argument: [u8] }

table Reason     | code: Str {
  bad_request    | "bad-request"
  no_such_date   | "no-such-date"
  outside_tables | "outside-tables"
  unknown_word   | "unknown-word"
  unreadable     | "unreadable"
  did_not_occur  | "did-not-occur"
  too_long       | "too-long"
}

type Refusal { reason: Reason, message: Text }

// Returns none for anything but a tag and a known command, which includes every reply. Two servers
// that replied to each other's refusals would never stop.
pub fn reply_to(tables: Tables, datagram: [u8]) -> Text? {
  claim never panics
  claim (result is not none) == (parse_request(datagram) is not none)
  claim if result is some(reply) { reply.size <= 65_507 }

  // The whole answer is sent under the request's tag. Only its size can get it refused.
  claim if parse_request(datagram) is some(request) and result is some(reply) {
    if answer(tables, request) returns lines {
      whole = ok_bytes(request.tag, lines)
      if whole.size <= 65_507 { reply.bytes == whole } else { is_refusal(reply, request.tag) }
    } else {
      is_refusal(reply, request.tag)
    }
  }

  request = try parse_request(datagram)
  reply = ok_reply(request.tag, answer(tables, request)) catch refusal {
    refusal.reply(request.tag)
  }

  if reply.size <= max_reply_size { return reply }

  // A reply that was cut short would hide some of the readings.
  Refusal { reason: :too_long, message: "the answer doesn't fit in a datagram" }.reply(request.tag)
}

spec fn ok_bytes(tag: [u8], lines: [Text]) -> [u8] {
  tag + " ok\n".bytes + lines.flat_map(line => line.bytes + ['\n'])
}

spec fn is_refusal(reply: [u8], tag: [u8]) -> Bool { (tag + " refused ".bytes).is_prefix_of(reply) }

fn ok_reply(tag: Str, lines: [Text]) -> Text {
  claim result.bytes == ok_bytes(tag, lines)

  var reply = "{tag} ok\n"
  for line in lines { reply.add("{line}\n") }
  reply
}

fn Refusal.reply(self, tag: Str) -> Text { "{tag} refused {@reason.code}\n{@message}\n" }

fn parse_request(datagram: [u8]) -> Request? {
  // The tag is the whole of the first word, so no two tags get the same one back.
  claim if result is some(Request { tag, .. }) {
    sent = datagram.trim()
    1 <= tag.size <= 64
      and tag.bytes.is_prefix_of(sent)
      and sent.get(tag.size) is some(next)
      and next.is_space()
      and every byte in tag.bytes { '!' <= byte <= '~' }
  }

  (tag, rest) = split_first_word(datagram)
  (command, argument) = split_first_word(rest)
  if tag.size > max_tag_size or not tag.all(byte => byte is '!'..='~') { return none }
  Request { tag: try tag.utf8(), command: try Command.from_name(try command.utf8()), argument }
}

fn split_first_word(bytes: [u8]) -> ([u8], [u8]) {
  trimmed = bytes.trim()
  end = trimmed.find_where(byte => byte.is_space()) else trimmed.size
  (trimmed[..end], trimmed[end..].trim())
}

fn answer(tables: Tables, request: Request) -> List<Text> fails Refusal {
  claim if request.argument.utf8() is some(argument) {
    match request.command {
      :feast => if answer_feast(tables, argument) returns lines {
        succeeds and result == lines
      } else {
        fails
      }
      :swedish => if answer_swedish(tables, argument) returns lines {
        succeeds and result == lines
      } else {
        fails
      }
      :modern => if answer_modern(tables, argument) returns lines {
        succeeds and result == lines
      } else {
        fails
      }
    }
  }

  argument = request.argument.utf8() else fail bad_request("the request isn't UTF-8")
  match request.command {
    :feast => answer_feast(tables, argument)
    :swedish => answer_swedish(tables, argument)
    :modern => answer_modern(tables, argument)
  }
}

// Whether some reading of the phrase gives this finding in the year.
spec fn is_finding(tables: Tables, year: Year, text: Str, found: Finding) -> Bool {
  opaque

  any reading: Reading {
    is_reading(tables.glossary, glossary.split(text), reading)
      and gives(tables.almanac, year, reading, found)
  }
}

// Whether the finding has a line of its own in the answer.
spec fn is_shown(tables: Tables, year: Year, text: Str, found: Finding) -> Bool {
  opaque

  is_finding(tables, year, text, found) and not any other: Finding {
    is_finding(tables, year, text, other) and other.overrules(found)
  }
}

fn answer_feast(tables: Tables, argument: Str) -> List<Text> fails Refusal {
  claim if read_year(argument) is some((number, text))
      and tables.almanac.year(number) is some(year) {
    succeeds == any found: Finding {
      is_finding(tables, year, text, found) and found.outcome is :on(_)
    }
  } else {
    fails
  }

  claim if succeeds
      and read_year(argument) is some((number, text))
      and tables.almanac.year(number) is some(year) {
    every line: Text {
      result.has(line) == any found: Finding {
        is_shown(tables, year, text, found) and line == finding_line(tables, number, found)
      }
    }
  }

  (number, text) = read_year(argument)
    else fail bad_request("expected a year and a phrase, such as 1720 Dom. 3 p. Trin.")
  year = tables.almanac.year(number)
    else fail Refusal { reason: :outside_tables, message: no_easter(number) }
  list_findings(tables, number, find_phrase(tables, year, text))
}

fn find_phrase(tables: Tables, year: Year, text: Str) -> List<Finding> fails Refusal {
  claim every found: Finding {
    is_shown(tables, year, text, found) == (succeeds and result.has(found))
  }

  claim if succeeds {
    every found in result {
      if found.outcome is :on(day) { year.includes(day) }
    }
  }

  all = findings.find_all(tables.almanac, year, read_phrase(tables, text))
  prove every found: Finding { is_finding(tables, year, text, found) == all.has(found) }
  findings.without_overruled(all)
}

// The harm: one plain date has two lines.
pub proof fn a_plain_date_has_one_line(
  tables: Tables,
  year: Year,
  text: Str,
  found: Finding,
  other: Finding,
) {
  require is_shown(tables, year, text, found) and is_shown(tables, year, text, other)

  claim if found.reading is :plain(_) and found.reading == other.reading { found == other }
}

// Gives each finding a line: first those that occurred, by date, and then those that didn't.
fn list_findings(tables: Tables, year: time.Year, all: [Finding]) -> List<Text> fails Refusal {
  claim succeeds == any found in all { found.outcome is :on(_) }
  claim if succeeds { result.size == all.size }
  claim if succeeds {
    every line: Text {
      result.has(line) == any found in all { line == finding_line(tables, year, found) }
    }
  }

  var dated = List<Text>(), absent = List<Text>()
  for at, found in all {
    invariant every line: Text {
      (dated.has(line) or absent.has(line))
        == any i in 0..at { line == finding_line(tables, year, all[i]) }
    }

    line = finding_line(tables, year, found)
    if found.outcome is :on(_) { dated.push(line) } else { absent.push(line) }
  }

  absent.sort()
  if dated.is_empty() {
    fail Refusal {
      reason: :did_not_occur,
      message: "that didn't occur in {year}\n{absent.join("\n")}",
    }
  }

  dated.sorted() + absent
}

fn finding_line(tables: Tables, year: time.Year, found: Finding) -> Text {
  Finding { reading, outcome } = found
  match outcome {
    :on(day) => {
      date = tables.almanac.calendar.date_of(day) else panic("a year's days are in the calendar")
      "{date_line(date, time.Date.from_day_number(day))}\t{reading.name()}"
    }
    :absent(absence) => "absent\t{reading.name()}\t{explain(absence, reading, year)}"
  }
}

// Returns the year, and the phrase that follows it.
fn read_year(argument: Str) -> (time.Year, Str)? {
  end = argument.bytes.find_where(byte => byte.is_space()) else argument.size
  (try time.Year.of(try argument[..end].parse_digits(10)), argument[end..])
}

fn read_phrase(tables: Tables, text: Str) -> List<Reading> fails Refusal {
  phrase.read(tables.glossary, text) catch e {
    fail match e {
      :unknown_word(word) => Refusal {
        reason: :unknown_word,
        message: "the glossary doesn't have `{printable(word)}`",
      }
      :unreadable => Refusal { reason: :unreadable, message: "those words don't name a day" }
    }
  }
}

fn printable(word: Str) -> Text {
  var shown = ""
  for c in word.chars {
    shown.push_char(if c.is_unsafe_to_print() { '\u{fffd}' } else { c })
  }

  shown
}

fn explain(absence: Absence, reading: Reading, year: time.Year) -> Text {
  match reading {
    :named(occasion) | :counted(_, occasion) => explain_feast(absence, occasion.feast, year)
    :plain(date) | :plain_on_sunday(date) => explain_date(absence, date, year)
  }
}

fn explain_feast(absence: Absence, feast: Feast, year: time.Year) -> Text {
  match absence {
    :no_such_day => no_such_day(year)
    :no_such_sunday(count) =>
      "{year} had {count.with_noun("Sunday", "Sundays")} {feast.series_name()}"
    :not_on_sunday => not_on_sunday(feast.name, year)
    :no_easter(other) => no_easter(other)
  }
}

// A plain date has no season and isn't counted, so these are its only reasons.
fn explain_date(absence: Absence, date: PlainDate, year: time.Year) -> Text {
  if absence is :not_on_sunday { not_on_sunday(date.name(), year) } else { no_such_day(year) }
}

fn answer_swedish(tables: Tables, argument: Str) -> List<Text> fails Refusal {
  claim succeeds == (Date.read(argument) is some(date) and tables.almanac.calendar.has(date))
  claim if succeeds {
    Date.read(argument) is some(date)
      and tables.almanac.calendar.to_modern(date) is some(modern)
      and result == describe_day(tables, date, modern)
  }

  date = read_date(argument)
  if not tables.almanac.calendar.covers(date) { fail outside_calendar(tables) }
  modern = tables.almanac.calendar.to_modern(date)
    else fail Refusal { reason: :no_such_date, message: "Sweden had no {date}" }
  describe_day(tables, date, modern)
}

// The harms: a plain date's line disagrees with a `swedish` request for it, or only one of the two
// says that there was such a day.
pub proof fn a_plain_date_is_the_swedish_date(
  tables: Tables,
  number: time.Year,
  plain: PlainDate,
  reading: Reading,
  found: Finding,
  date: Date,
  argument: Str,
) {
  require reading == :plain(plain) or reading == :plain_on_sunday(plain)
  require tables.almanac.year(number) is some(year)
    and gives(tables.almanac, year, reading, found)
    and plain.stands_for(year, date)
  require Date.read(argument) == date

  spec named = PlainDate { month: date.month, day: :nth(date.day) }

  claim if answer_swedish(tables, argument) returns lines {
    if reading is :plain_on_sunday(_) and tables.almanac.calendar.to_modern(date)?.weekday() != 7 {
      found == Finding { reading: :plain(named), outcome: :absent(:not_on_sunday) }
    } else {
      found.outcome is :on(_)
        and finding_line(tables, number, found) == "{lines[0]}\t{named.name()}"
    }
  }

  // That's exactly when `answer_swedish` fails.
  claim if not tables.almanac.calendar.has(date) {
    found == Finding { reading: :plain(named), outcome: :absent(:no_such_day) }
  }
}

fn answer_modern(tables: Tables, argument: Str) -> List<Text> fails Refusal {
  claim if Date.read(argument) is some(asked)
      and time.Date.of(asked.year, asked.month, asked.day) is some(modern)
      and tables.almanac.calendar.from_modern(modern) is some(date) {
    succeeds and result == describe_day(tables, date, modern)
  } else {
    fails
  }

  Date { year, month, day } = read_date(argument)
  modern = time.Date.of(year, month, day)
    else fail Refusal { reason: :no_such_date, message: "the modern calendar has no {argument}" }
  date = tables.almanac.calendar.from_modern(modern) else fail outside_calendar(tables)
  describe_day(tables, date, modern)
}

// The reverse lookup: a day's dates, and then each name that a parish book could give it.
fn describe_day(tables: Tables, date: Date, modern: time.Date) -> List<Text> {
  claim result.first() == date_line(date, modern)
  claim if tables.almanac.year(date.year) is some(year) {
    every line: Text {
      result[1..].has(line) == any reading: Reading {
        is_name_of(tables.almanac, year, tables.feasts, modern.day_number(), reading)
          and line == name_line(reading)
      }
    }
  }

  var lines: List<Text> = [date_line(date, modern)]
  year = tables.almanac.year(date.year) else return lines + ["unknown\t{no_easter(date.year)}"]
  names = findings.names_of(tables.almanac, year, tables.feasts, modern.day_number())
  for at, reading in names {
    invariant every line: Text {
      lines[1..].has(line) == any i in 0..at { line == name_line(names[i]) }
    }

    lines.push(name_line(reading))
  }

  lines
}

fn name_line(reading: Reading) -> Text { "name\t{reading.name()}" }

fn no_such_day(year: Int) -> Text { "{year} had no such day" }

fn not_on_sunday(name: Str, year: Int) -> Text { "{name} wasn't on a Sunday in {year}" }

fn no_easter(year: Int) -> Text { "the Easter table doesn't have {year}" }

fn read_date(text: Str) -> Date fails Refusal {
  Date.read(text) else fail bad_request("expected a date, such as 1712-02-30")
}

fn date_line(date: Date, modern: time.Date) -> Text {
  "date\t{date}\t{weekdays[modern.weekday() - 1]}\t{modern}"
}

fn bad_request(message: Str) -> Refusal { Refusal { reason: :bad_request, message } }

fn outside_calendar(tables: Tables) -> Refusal {
  range = "{tables.almanac.calendar.first_date()} to {tables.almanac.calendar.last_date()}"
  Refusal {
    reason: :outside_tables,
    message: "the calendar table covers Swedish dates from {range}",
  }
}
