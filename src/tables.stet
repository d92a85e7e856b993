// Reads the operator's tables. They're checked as they load, so that a slip in one stops the server
// from starting, and doesn't become a wrong date in the index.
import csv
import io
import system
import time
import ./almanac { Almanac }
import ./calendar { Calendar, Period }
import ./feasts { Counting, Feast, Name, Number, Rule, Series }
import ./glossary { Entry, Glossary, Term }
import ./grammar/meanings { can_name_a_day }
import ./splitting
import ./week { weekdays }
import ./written { Date, months }

pub data Tables { almanac: Almanac, feasts: List<Feast>, glossary: Glossary }

// The text of each table's file.
pub data Sources { calendar: Text, easter: Text, feasts: Text, glossary: Text }

// What sets one table's file apart from the others.
data Layout {
  optional_columns: [Str] = [],
  long_row_problem: Str? = none,  // the likely cause of a row with more cells than headings
}

data EasterRow is csv.Csv { easter: Date }

data FeastRow is csv.Csv {
  name: Name,
  falls_on: Text,
  days: Number,
  sundays: Counting?,
  until: Text?,
  kept_on_sunday_from: Text?,
}

const feasts_layout = Layout { optional_columns: ["kept_on_sunday_from"] }

// csv passes over a spreadsheet's blank row only if it isn't a valid record.
type Meaning = Text where not it.is_empty(), "can't be blank"

data GlossaryRow is csv.Csv { meaning: Meaning, spellings: Text }

const use_semicolons = "a spelling can't have a comma, so use semicolons between spellings"

// Outside quotes, a comma in a spelling gives its row an extra cell.
const glossary_layout = Layout { long_row_problem: use_semicolons }

pub data Error { file: Text, problem: Text }

pub Error is Shown {
  fn text(self) -> LogLine { system.unquoted_line("{@file}: {@problem}") }
}

// A fault in a row, which `row` names by its first cell or its line.
data BadRow { row: Text, problem: Text }

BadRow is Shown {
  fn text(self) -> Text { "{@row}: {@problem}" }
}

pub fn load(folder: Path) -> Tables {
  parse(Sources {
    calendar: io.read_text("{folder}/calendar.csv"),
    easter: io.read_text("{folder}/easter.csv"),
    feasts: io.read_text("{folder}/feasts.csv"),
    glossary: io.read_text("{folder}/glossary.csv"),
  })
}

pub fn parse(sources: Sources) -> Tables fails Error {
  sweden = Calendar.new(rows<Period>(sources.calendar)) catch e {
    fail Error { file: "calendar.csv", problem: "{e}" }
  }

  years = Almanac.new(sweden, rows<EasterRow>(sources.easter).map(row => row.easter)) catch e {
    fail Error { file: "easter.csv", problem: "{e}" }
  }

  all_feasts = parse_feasts(rows<FeastRow>(sources.feasts, feasts_layout), years) catch e {
    fail Error { file: "feasts.csv", problem: "{e}" }
  }

  words = parse_glossary(rows<GlossaryRow>(sources.glossary, glossary_layout), all_feasts) catch e {
    fail Error { file: "glossary.csv", problem: "{e}" }
  }

  Tables { almanac: years, feasts: all_feasts, glossary: words }
}

fn rows<T: csv.Csv + Owned>(text: Str, layout: Layout = Layout {}) -> List<T> {
  check_cells(text, csv.column_names<T>(), layout)
  options = csv.RecordOptions { trim_cells: true, allow_missing: layout.optional_columns }
  csv.decode<T>(text, ',', options)
}

// Refuses what's valid CSV, but would have `csv.decode` pass over something that was written.
fn check_cells(text: Str, own_headings: [Text], layout: Layout) {
  var reader = csv.reader(text, ',')
  if not reader.next() { return }
  headings = reader.row.map(cell => copy cell.trim())
  var fault = cell_fault(reader, headings) else heading_fault(reader, headings, own_headings)

  // The first fault is reported, unless the layout can explain a long row. That goes ahead of the
  // others wherever it is, so such a table is read to its end.
  var long_row: BadRow? = none
  while (fault is none or layout.long_row_problem is not none) and reader.next() {
    if long_row is none { long_row = long_row_fault(reader.row, headings, layout) }
    if fault is none { fault = cell_fault(reader, headings) }
  }

  if (long_row else fault) is some(found) { fail found }
}

fn heading_fault(reader: csv.Reader, headings: [Text], own_headings: [Text]) -> BadRow? {
  for at, heading in headings {
    if heading is "" | "note" { continue }
    if not own_headings.has(heading) {
      allowed = own_headings.join(", ")
      return line_fault(reader, "`{heading}` isn't one of this table's headings: {allowed} or note")
    }

    if headings[..at].has(heading) {
      return line_fault(reader, "two columns are headed `{heading}`")
    }
  }

  none
}

fn long_row_fault(cells: [Text], headings: [Text], layout: Layout) -> BadRow? {
  if cells.size <= headings.size or cells[0].is_blank() { return none }
  BadRow { row: cells[0].trim(), problem: try layout.long_row_problem }
}

fn cell_fault(reader: csv.Reader, headings: [Text]) -> BadRow? {
  for at, cell in reader.row {
    // A stray quote, such as a ditto mark, takes the rows up to the next one into its cell.
    if cell.chars.any(c => is_line_break(c)) {
      return line_fault(
        reader,
        "the cell in column {at + 1} has a line break in it, or a stray quote",
      )
    }

    has_heading = headings.get(at) is some(heading) and not heading.is_empty()
    if not has_heading and not cell.is_blank() {
      return line_fault(reader, "`{cell.trim()}` is in column {at + 1}, which has no heading")
    }
  }

  none
}

fn is_line_break(c: Char) -> Bool { c is '\n'..='\r' | '\u{85}' | '\u{2028}' | '\u{2029}' }

fn line_fault(reader: csv.Reader, problem: Str) -> BadRow {
  BadRow { row: "line {reader.line}", problem }
}

fn parse_feasts(all: [FeastRow], years: Almanac) -> List<Feast> {
  all.map(row => {
    if all.count(other => other.name == row.name) > 1 { fail row.fault("it's listed twice") }
    if row.days == 0 { fail row.fault("it must last at least a day") }
    (falls_on, sundays) = (row.rule(), row.series(all))
    if sundays?.counting == :of and not falls_on.is_always_sunday() {
      fail row.fault("it isn't always a Sunday, so it can't be the first of its Sundays")
    }

    kept_on_sunday_from = row.first_year_kept()
    if kept_on_sunday_from is not none and (row.days > 1 or falls_on is not :fixed(_, _)) {
      fail row.fault("it can only be kept on Sunday if it lasts one day and falls on a date")
    }

    feast = Feast { name: row.name, falls_on, days: row.days, sundays, kept_on_sunday_from }
    if years.year_too_short_for(feast) is some(year) {
      fail row.fault("in {year}, it would have a day outside the year")
    }

    if years.year_with_backward_season(feast) is some(year) {
      fail row.fault("in {year}, its Sundays would end before it")
    }

    feast
  })
}

fn FeastRow.rule(self) -> Rule {
  Rule.read(@falls_on) else fail @fault("`{@falls_on}` isn't a rule")
}

fn FeastRow.series(self, all: [FeastRow]) -> Series? {
  if @sundays is none and @until is none { return none }
  counting = @sundays else fail @fault("it has `until`, but not `sundays`")
  until = @until else fail @fault("it has `sundays`, but not `until`")
  if until == "end of year" { return Series { counting, until: none } }
  ending_feast =
    all.first_where(row => row.name == until) else fail @fault("`{until}` isn't a feast")
  if ending_feast.rule() == @rule() { fail @fault("its Sundays would end on its own day") }
  Series { counting, until: ending_feast.rule() }
}

fn FeastRow.first_year_kept(self) -> time.Year? {
  text = try @kept_on_sunday_from
  if text.size == 4 and text.parse_digits(10) is some(year) and 1000 <= year <= 9999 { return year }
  fail @fault("its `kept_on_sunday_from` must be a year of four digits")
}

fn FeastRow.fault(self, problem: Str) -> BadRow { BadRow { row: @name, problem } }

fn parse_glossary(all: [GlossaryRow], known: [Feast]) -> Glossary {
  var result = Glossary.new()
  for row in all {
    terms = glossary.mark_feast_day(row.terms(known))
    if not can_name_a_day(terms, known) { fail row.fault("no phrase can have that meaning") }

    // `split` would pass over the commas, and make one long spelling of several.
    if row.spellings.contains(",") { fail row.fault(use_semicolons) }
    for written_form in row.spellings.split(';') {
      spelling = splitting.split(written_form)
      if spelling.is_empty() { fail row.fault("one of its spellings is empty") }
      result.add(Entry { spelling, terms, is_ending: row.meaning == "ending" })
    }
  }

  result
}

// A feast's name begins with a capital, so it can't be mistaken for one of these words.
fn GlossaryRow.terms(self, known: [Feast]) -> List<Term> {
  if @meaning is "filler" | "ending" { return [] }
  @meaning.split('+').map(part => match part.trim() {
    "sunday" => :unit(:sunday)
    "day" => :unit(:day)
    "feast day" => :unit(:feast_day)
    "after" => :after
    "before" => :before
    "day before" => :count(:day_before)
    "day after" => :count(:day_after)
    "octave" => :count(:octave)
    "eve" => :eve
    "feria" => :feria
    "last" => :number(:last)
    word if number_in(weekdays[..6], word) is some(weekday) => :weekday(weekday)
    word if number_in(months, word) is some(month) => :month(month)
    digits if digits.parse_digits(10) is some(number) =>
      :number(:nth(Number.of(number) else fail @fault("that number is too large")))
    name => :feast(
      known.first_where(feast => feast.name == name) else fail @fault("`{name}` isn't a feast")
    )
  })
}

// Returns which of the names the word is in lower case, counting from 1.
fn number_in(names: [Str], word: Str) -> Int? {
  claim if result is some(number) { 1 <= number <= names.size }

  1 + try names.find_where(name => name.size == word.size and name.lower_ascii() == word)
}

fn GlossaryRow.fault(self, problem: Str) -> BadRow { BadRow { row: @meaning, problem } }
