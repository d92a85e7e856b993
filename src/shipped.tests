// The tables in tables/, and other helpers that several files of tests share.
import ./tables { Sources, Tables }
import ./written { Date }

const calendar_csv: Str = embed "../tables/calendar.csv"

pub fn sources() -> Sources { Sources { calendar: calendar_csv } }

pub fn loaded() -> Tables {
  tables.parse(sources()) catch e { panic("{e}") }
}

pub fn date(text: Str) -> Date { Date.read(text) else panic("{text} isn't a date") }
