// Reads the operator's tables. They're checked as they load, so that a slip in one stops the server
// from starting, and doesn't become a wrong date in the index.
import csv
import io
import system
import ./calendar { Calendar, Period }

pub data Tables { calendar: Calendar }

// The text of each table's file.
pub data Sources { calendar: Text }

pub data Error { file: Text, problem: Text }

pub Error is Shown {
  fn text(self) -> LogLine { system.unquoted_line("{@file}: {@problem}") }
}

pub fn load(folder: Path) -> Tables {
  parse(Sources { calendar: io.read_text("{folder}/calendar.csv") })
}

pub fn parse(sources: Sources) -> Tables fails Error {
  calendar = Calendar.new(rows<Period>(sources.calendar)) catch e {
    fail Error { file: "calendar.csv", problem: "{e}" }
  }

  Tables { calendar }
}

fn rows<T: csv.Csv + Owned>(text: Str) -> List<T> {
  csv.decode<T>(text, ',', csv.RecordOptions { trim_cells: true })
}
