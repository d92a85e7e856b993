// The tables in tables/, and other helpers that several files of tests share.
import csv
import time
import ./feasts { Feast }
import ./tables { Sources, Tables }
import ./written { Date }

const calendar_csv: Str = embed "../tables/calendar.csv"
const easter_csv: Str = embed "../tables/easter.csv"
const feasts_csv: Str = embed "../tables/feasts.csv"
const glossary_csv: Str = embed "../tables/glossary.csv"

// The reply for 30 February 1712, after its tag.
pub const leap_day_reply = """
  ok
  date\t1712-02-30\tFriday\t1712-03-11
  name\tFriday after St Matthias
  name\tFriday after Sexagesima

  """

pub fn sources() -> Sources {
  Sources { calendar: calendar_csv, easter: easter_csv, feasts: feasts_csv, glossary: glossary_csv }
}

pub table Table | contents: Str {
  calendar      | calendar_csv
  easter        | easter_csv
  feasts        | feasts_csv
  glossary      | glossary_csv
}

// The shipped tables, with this text in place of one of them.
pub fn with_table(which: Table, text: Str) -> Sources {
  match which {
    :calendar => Sources { ..sources(), calendar: text }
    :easter => Sources { ..sources(), easter: text }
    :feasts => Sources { ..sources(), feasts: text }
    :glossary => Sources { ..sources(), glossary: text }
  }
}

pub fn with_more_rows(which: Table, rows: Str) -> Sources {
  with_table(which, "{which.contents}{rows}\n")
}

pub fn with_only_rows(which: Table, rows: Str) -> Sources {
  with_table(which, "{which.contents.lines()[0]}\n{rows}\n")
}

pub fn with_edit(which: Table, before: Str, after: Str) -> Sources {
  require which.contents.contains(before)

  with_table(which, which.contents.replace(before, after))
}

// The shipped tables, but feasts.csv lacks its last column, `kept_on_sunday_from`.
pub fn sources_without_moves() -> Sources {
  with_table(:feasts, feasts_csv.lines().map(line => "{line.cut_last(',').0}\n").join(""))
}

pub fn loaded() -> Tables {
  tables.parse(sources()) catch e { panic("{e}") }
}

// The shipped tables, without the glossary's rows that have any of these meanings, even as a part.
pub fn without_meanings(left_out: [Text]) -> Tables {
  rows = glossary_csv.lines().filter(row => {
    not row.cut(',').0.split('+').any(part => left_out.has(part.trim()))
  })

  tables.parse(with_table(:glossary, rows.join("\n"))) catch e { panic("{e}") }
}

pub data GlossaryRow is csv.Csv { meaning: Text, spellings: Text }

pub fn glossary_rows() -> List<GlossaryRow> {
  csv.decode<GlossaryRow>(glossary_csv, ',') catch e { panic("{e}") }
}

// Returns every spelling in the glossary's rows that have this meaning.
pub fn spellings_of(meaning: Str) -> List<Text> {
  glossary_rows()
    .filter(row => row.meaning == meaning)
    .flat_map(row => row.spellings.split(';').map(spelling => copy spelling.trim()))
}

pub fn feast(loaded: Tables, name: Str) -> Feast {
  loaded.feasts.first_where(each => each.name == name) else panic("there's no {name}")
}

pub fn date(text: Str) -> Date { Date.read(text) else panic("{text} isn't a date") }

pub fn modern(text: Str) -> time.Date {
  time.Date.read(text) else panic("{text} isn't a modern date")
}

// Returns each way to write a number in Roman numerals, using i and not j.
pub fn roman_forms(number: Int) -> List<Text> {
  in_full = "x".repeat(number / 10) + "v".repeat(number % 10 / 5) + "i".repeat(number % 5)
  [in_full, in_full.replace("viiii", "ix").replace("iiii", "iv")]
}
