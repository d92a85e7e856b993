// The tables in tables/, and other helpers that several files of tests share.
import time
import ./feasts { Feast }
import ./tables { Sources, Tables }
import ./written { Date }

const calendar_csv: Str = embed "../tables/calendar.csv"
const easter_csv: Str = embed "../tables/easter.csv"
const feasts_csv: Str = embed "../tables/feasts.csv"
const glossary_csv: Str = embed "../tables/glossary.csv"

// The reply for 30 February 1712, after its tag.
pub const leap_day_reply = """
  ok
  date\t1712-02-30\tFriday\t1712-03-11
  name\tFriday after St Matthias
  name\tFriday after Sexagesima

  """

pub fn sources() -> Sources {
  Sources { calendar: calendar_csv, easter: easter_csv, feasts: feasts_csv, glossary: glossary_csv }
}

// The same, but feasts.csv lacks its last column, `kept_on_sunday_from`.
pub fn sources_without_moves() -> Sources {
  Sources {
    ..sources(),
    feasts: feasts_csv.lines().map(line => "{line.cut_last(',').0}\n").join(""),
  }
}

pub fn loaded() -> Tables {
  tables.parse(sources()) catch e { panic("{e}") }
}

pub fn feast(loaded: Tables, name: Str) -> Feast {
  loaded.feasts.first_where(each => each.name == name) else panic("there's no {name}")
}

pub fn date(text: Str) -> Date { Date.read(text) else panic("{text} isn't a date") }

pub fn modern(text: Str) -> time.Date {
  time.Date.read(text) else panic("{text} isn't a modern date")
}
