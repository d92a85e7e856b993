// Turns a request's datagram into its reply. README.md describes both.
import time
import ./tables { Tables }
import ./written { Date }

pub const max_request_size = 1024
const max_tag_size = 64

type Command = swedish | modern

// The client chooses the tag, and uses it to tell which request a reply belongs to.
type Request { tag: Str, command: Command, argument: [u8] }

table Reason     | code: Str {
  bad_request    | "bad-request"
  no_such_date   | "no-such-date"
  outside_tables | "outside-tables"
}

type Refusal { reason: Reason, message: Text }

const weekdays: [Str; 7] = [
  "Monday", "Tuesday", "Wednesday", "Thursday", "Friday", "Saturday", "Sunday",
]

// Returns none for anything but a tag and a known command, which includes every reply. Two servers
// that replied to each other's refusals would never stop.
pub fn reply_to(tables: Tables, datagram: [u8]) -> Text? {
  request = try parse_request(datagram)
  lines = answer(tables, request) catch refusal {
    return "{request.tag} refused {refusal.reason.code}\n{refusal.message}\n"
  }

  "{request.tag} ok\n{lines.join("\n")}\n"
}

fn parse_request(datagram: [u8]) -> Request? {
  (tag, rest) = split_first_word(datagram)
  (command, argument) = split_first_word(rest)
  if tag.size > max_tag_size or not tag.all(byte => byte is '!'..='~') { return none }
  Request { tag: try tag.utf8(), command: try Command.from_name(try command.utf8()), argument }
}

fn split_first_word(bytes: [u8]) -> ([u8], [u8]) {
  trimmed = bytes.trim()
  end = trimmed.find_where(byte => byte.is_space()) else trimmed.size
  (trimmed[..end], trimmed[end..].trim())
}

fn answer(tables: Tables, request: Request) -> List<Text> fails Refusal {
  argument = request.argument.utf8() else fail bad_request("the request isn't UTF-8")
  match request.command {
    :swedish => answer_swedish(tables, argument)
    :modern => answer_modern(tables, argument)
  }
}

fn answer_swedish(tables: Tables, argument: Str) -> List<Text> fails Refusal {
  date = read_date(argument)
  if not tables.almanac.calendar.covers(date) { fail outside_calendar(tables) }
  modern = tables.almanac.calendar.to_modern(date)
    else fail Refusal { reason: :no_such_date, message: "Sweden had no {date}" }
  describe_day(tables, date, modern)
}

fn answer_modern(tables: Tables, argument: Str) -> List<Text> fails Refusal {
  Date { year, month, day } = read_date(argument)
  modern = time.Date.of(year, month, day)
    else fail Refusal { reason: :no_such_date, message: "the modern calendar has no {argument}" }
  date = tables.almanac.calendar.from_modern(modern) else fail outside_calendar(tables)
  describe_day(tables, date, modern)
}

// The reverse lookup: a day's dates, and then each name that a parish book could give it.
fn describe_day(tables: Tables, date: Date, modern: time.Date) -> List<Text> {
  var lines: List<Text> = [date_line(date, modern)]
  year = tables.almanac.year(date.year) else return lines + ["unknown\t{no_easter(date.year)}"]
  for occasion in year.occasions_on(modern.day_number(), tables.feasts) {
    lines.push("name\t{occasion.name()}")
  }

  lines
}

fn no_easter(year: time.Year) -> Text { "the Easter table doesn't have {year}" }

fn read_date(text: Str) -> Date fails Refusal {
  Date.read(text) else fail bad_request("expected a date, such as 1712-02-30")
}

fn date_line(date: Date, modern: time.Date) -> Text {
  "date\t{date}\t{weekdays[modern.weekday() - 1]}\t{modern}"
}

fn bad_request(message: Str) -> Refusal { Refusal { reason: :bad_request, message } }

fn outside_calendar(tables: Tables) -> Refusal {
  range = "{tables.almanac.calendar.first_date()} to {tables.almanac.calendar.last_date()}"
  Refusal {
    reason: :outside_tables,
    message: "the calendar table covers Swedish dates from {range}",
  }
}
