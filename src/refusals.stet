// Each reason to refuse a request: its code for the form, and its message for a person.
import time
import ./calendar { Calendar }
import ./phrase
import ./wording
import ./written { Date }

pub table Reason | code: Str {
  bad_request    | "bad-request"
  no_such_date   | "no-such-date"
  outside_tables | "outside-tables"
  unknown_word   | "unknown-word"
  unreadable     | "unreadable"
  did_not_occur  | "did-not-occur"
  too_long       | "too-long"
}

pub data Refusal { reason: Reason, message: Text }

pub fn not_utf8() -> Refusal {
  Refusal { reason: :bad_request, message: "the request isn't UTF-8" }
}

pub fn bad_year() -> Refusal {
  Refusal {
    reason: :bad_request,
    message: "expected a year and a phrase, such as 1720 Dom. 3 p. Trin.",
  }
}

pub fn bad_date() -> Refusal {
  Refusal { reason: :bad_request, message: "expected a date, such as 1712-02-30" }
}

pub fn no_swedish_date(date: Date) -> Refusal {
  Refusal { reason: :no_such_date, message: "Sweden had no {date}" }
}

pub fn no_modern_date(date: Str) -> Refusal {
  Refusal { reason: :no_such_date, message: "the modern calendar has no {date}" }
}

pub fn outside_easters(year: time.Year) -> Refusal {
  Refusal { reason: :outside_tables, message: wording.no_easter(year) }
}

pub fn outside_calendar(calendar: Calendar) -> Refusal {
  range = "{calendar.first_date()} to {calendar.last_date()}"
  Refusal {
    reason: :outside_tables,
    message: "the calendar table covers Swedish dates from {range}",
  }
}

pub fn bad_phrase(error: phrase.Error) -> Refusal {
  match error {
    :unknown_word(word) => Refusal {
      reason: :unknown_word,
      message: "the glossary doesn't have `{printable(word)}`",
    }
    :unreadable => Refusal { reason: :unreadable, message: "those words don't name a day" }
  }
}

fn printable(word: Str) -> Text {
  var shown = ""
  for c in word.chars {
    shown.push_char(if c.is_unsafe_to_print() { '\u{fffd}' } else { c })
  }

  shown
}

pub fn did_not_occur(year: time.Year, absent_lines: [Text]) -> Refusal {
  Refusal {
    reason: :did_not_occur,
    message: "that didn't occur in {year}\n{absent_lines.join("\n")}",
  }
}

pub fn too_long() -> Refusal {
  Refusal { reason: :too_long, message: "the answer doesn't fit in a datagram" }
}
