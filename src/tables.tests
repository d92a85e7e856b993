// Checks what the tables load and refuse: first what goes for all four, and then each in turn.
import ./asking { look_up_with, readings }
import ./phrase
import ./shipped { Table, with_edit, with_more_rows, with_only_rows, with_table }

fn problem_with(sources: Sources) -> Text {
  _ = parse(sources) catch e { return "{e.file}: {e.problem}" }
  "none"
}

// Adds a column with this heading, and nothing in it.
fn with_column(table: Str, heading: Str) -> Text {
  lines = table.lines()
  "{lines[0]},{heading}\n" + lines[1..].map(line => "{line},\n").join("")
}

// --- Any table ---

// A few rows of each table, which load together. Each has a `note` column last.
table sample(which: Table) -> Str {
  :calendar => "first_day,last_day,leap_years,modern_first_day,note\n1800-01-01,1800-12-31,gregorian,1800-01-01,a\n1801-01-01,1801-12-31,gregorian,1801-01-01,b"
  :easter   => "easter,note\n1800-04-13,a\n1801-04-05,b"
  :feasts   => "name,falls_on,days,sundays,until,kept_on_sunday_from,note\nMichaelmas,09-29,1,,,1772,a\nLucia,12-13,1,,,,b"
  :glossary => "meaning,spellings,note\nsunday,Dom.; D.,a\nafter,post; p.,b"
}

fn cells_of(which: Table) -> List<List<Text>> {
  sample(which).lines().map(line => line.split(',').map(cell => copy cell))
}

// The samples, with these cells in place of one table's.
fn samples_with(which: Table, cells: [List<Text>]) -> Sources {
  texts = Table.all.map(other => {
    if other == which { cells.map(row => row.join(",")).join("\n") } else { copy sample(other) }
  })

  Sources { calendar: texts[0], easter: texts[1], feasts: texts[2], glossary: texts[3] }
}

// Returns the table and the line that a fault is reported at, or "none".
fn place_of_fault(which: Table, cells: [List<Text>]) -> Text {
  problem_with(samples_with(which, cells)).split_text(": ").list().first_items(2).join(": ")
}

// A spreadsheet saves a blank row as just its commas.
fn with_blank_rows(table: Str) -> Text {
  lines = table.lines()
  blank = ",".repeat(lines[0].count(","))
  lines.map(line => "{line}\r\n{blank}\r\n").join("")
}

test "blank rows change nothing, in any table" {
  Sources { calendar, easter, feasts, glossary } = shipped.sources()
  spaced = Sources {
    calendar: with_blank_rows(calendar),
    easter: with_blank_rows(easter),
    feasts: with_blank_rows(feasts),
    glossary: with_blank_rows(glossary),
  }

  expect problem_with(spaced) == "none"
  expect parse(spaced) == shipped.loaded()
}

test "any kind of line break, in any cell of any table, is refused at its row" {
  which = each(Table.all)
  line_break = each("\n", "\r\n", "\r", "\u{b}", "\u{c}", "\u{85}", "\u{2028}", "\u{2029}")
  original = cells_of(which)
  expect place_of_fault(which, original) == "none"
  for row, cells in original {
    for column, cell in cells {
      for broken in ["{line_break}{cell}", "{cell}{line_break}", "{cell}{line_break}{cell}"] {
        var changed = copy original
        changed[row][column] = "\"{broken}\""
        expect place_of_fault(which, changed) == "{which.name}.csv: line {row + 1}"
      }
    }
  }
}

test "no two stray quotes make one row of any table swallow another" {
  which = each(Table.all)
  var cells = cells_of(which)
  (first, second) = each((0, 1), (0, 2), (1, 2))
  column = each(0..cells[0].size)
  cells[first][column] = "\""
  cells[second][column] = "\""
  expect place_of_fault(which, cells) == "{which.name}.csv: line {first + 1}"
}

test "outside the glossary, a fault in a cell is reported before broken CSV further down" {
  which = each(Table.calendar, :easter, :feasts)
  var cells = cells_of(which)
  cells[1].push("x")
  cells[2].push("\"")
  expect place_of_fault(which, cells) == "{which.name}.csv: line 2"
}

test "whatever is written in one more column is refused, and isn't passed over" {
  which = each(Table.all)
  original = cells_of(which)
  for column in 0..=original[0].size {
    var cells = copy original
    for edit row in cells { row.insert(column, " ") }
    expect parse(samples_with(which, cells)) == parse(samples_with(which, original))

    for row in 1..cells.size {
      var changed = copy cells
      changed[row][column] = "x"
      for blank in ["", " "] {
        changed[0][column] = blank
        expect place_of_fault(which, changed) == "{which.name}.csv: line {row + 1}"
      }

      // Only one of two columns with the same heading could be read.
      for at, heading in original[0] {
        if heading == "note" { continue }
        changed[row][column] = original[row][at]
        changed[0][column] = " {heading}"
        expect place_of_fault(which, changed) == "{which.name}.csv: line 1"
      }
    }
  }
}

test "any table takes its own headings and note, and no other, even over an empty column" {
  which = each(Table.all)
  original = cells_of(which)
  own = original[0]
  for heading in Table.all.flat_map(other => cells_of(other)[0]) {
    for slip in [heading, heading.upper_ascii(), "{heading}s", heading[1..], "{heading}\u{a0}"] {
      var cells = copy original
      for edit row in cells { row[own.size - 1] = "" }
      cells[0][own.size - 1] = slip
      expected = if slip == "note" { "none" } else { "{which.name}.csv: line 1" }
      expect (slip, place_of_fault(which, cells)) == (slip, expected)
    }
  }
}

// --- calendar.csv ---

test "a slip in the calendar table is caught there, or by the Easters that it moves" {
  expect problem_with(with_edit(:calendar, "1712-02-30", "1712-02-29"))
    == "calendar.csv: by its modern date, 1712-03-01 isn't the day after the period before it"
  expect problem_with(with_edit(:calendar, "1712-02-30", "1712-02-31"))
    == "calendar.csv: the period from 1700-03-01 has an impossible first or last day"
  expect problem_with(with_edit(:calendar, "1712-03-01", "1712-02-01"))
    == "calendar.csv: the period from 1712-02-01 doesn't come after the one before it"
  expect problem_with(with_edit(:calendar, "gregorian", "julian"))
    == "easter.csv: 1800-04-13 wasn't a Sunday in Sweden"
}

// --- easter.csv ---

test "a fault in the Easter table says what's wrong with it" {
  expect problem_with(with_table(:easter, "easter\n1705-04-08\n"))
    == "easter.csv: 1705-04-08 wasn't a Sunday in Sweden"
  expect problem_with(with_table(:easter, "easter\n1720-07-17\n"))
    == "easter.csv: 1720-07-17 isn't from 22 March to 25 April, in either calendar"
  expect problem_with(with_table(:easter, "easter\n1720-04-17\n1720-04-10\n"))
    == "easter.csv: 1720 has more than one Easter"
  expect problem_with(with_table(:easter, "easter\n2100-03-28\n"))
    == "easter.csv: the calendar table doesn't cover all of 2100"
}

test "ditto marks are refused, and don't swallow the rows between them" {
  var sources = shipped.sources()
  for easter in ["1709-04-18", "1711-03-26"] {
    sources.easter =
      sources.easter.replace("{easter},a week before the Julian Easter", "{easter},\"")
  }

  expect problem_with(sources)
    == "easter.csv: line 111: the cell in column 2 has a line break in it, or a stray quote"
}

// --- feasts.csv ---

test "a fault in a feast is reported with its file and its row" {
  expect problem_with(with_more_rows(:feasts, "Easter,easter,1,,,"))
    == "feasts.csv: Easter: it's listed twice"
  expect problem_with(with_more_rows(:feasts, "Lucia,13 Dec,1,,,"))
    == "feasts.csv: Lucia: `13 Dec` isn't a rule"
  expect problem_with(with_more_rows(:feasts, "Lucia,12-13,0,,,"))
    == "feasts.csv: Lucia: it must last at least a day"
  expect problem_with(with_more_rows(:feasts, "lucia,12-13,1,,,")).contains("capital letter")
}

test "the until column can't be left out" {
  rows = Table.feasts.contents.lines().map(line => {
    var cells = line.split(',').list()
    _ = cells.remove(4)
    cells.join(",")
  })

  expect problem_with(with_table(:feasts, rows.join("\n")))
    == "feasts.csv: until: there's no column with this name, on line 1"
}

test "a feast's row with a cell too few or too many is refused at its line" {
  james = "St James,07-25,1,,,"
  expect problem_with(with_edit(:feasts, james, "St James,07-25,1,,"))
    == "feasts.csv: a row has a different number of cells than the header, on line 34"
  expect problem_with(with_edit(:feasts, james, "{james},x"))
    == "feasts.csv: line 34: `x` is in column 7, which has no heading"
}

test "a feast that would be said not to have occurred is refused" {
  expect problem_with(with_more_rows(:feasts, "Lucia,06-31,1,,,"))
    == "feasts.csv: Lucia: `06-31` isn't a rule"
  expect problem_with(with_more_rows(:feasts, "Lucia,{each("easter+390", "easter-630")},1,,,"))
    .ends_with("isn't a rule")
  expect problem_with(
    with_more_rows(:feasts, "Lucia,{each("easter+300,1", "easter-140,1", "12-25,8")},,,")
  ) == "feasts.csv: Lucia: in 1600, it would have a day outside the year"
  expect problem_with(with_more_rows(:feasts, "Lucia,easter+260,1,,,"))
    == "feasts.csv: Lucia: in 1603, it would have a day outside the year"
}

test "a feast may be missing in some years, and may last until the year ends" {
  expect problem_with(
    with_more_rows(:feasts, "Lucia,{each("02-29,1", "sunday from 12-26,1", "12-25,7")},,,")
  ) == "none"
}

test "a series of Sundays must say where it ends" {
  expect problem_with(with_more_rows(:feasts, "Lucia,12-13,1,after,,"))
    == "feasts.csv: Lucia: it has `sundays`, but not `until`"
  expect problem_with(with_more_rows(:feasts, "Lucia,12-13,1,,Christmas,"))
    == "feasts.csv: Lucia: it has `until`, but not `sundays`"
  expect problem_with(with_more_rows(:feasts, "Lucia,12-13,1,after,Jul,"))
    == "feasts.csv: Lucia: `Jul` isn't a feast"
  expect problem_with(with_more_rows(:feasts, "Lucia,12-13,1,after,Epiphany,"))
    == "feasts.csv: Lucia: in 1600, its Sundays would end before it"
  expect problem_with(with_more_rows(:feasts, "Lucia,03-23,1,after,Easter,"))
    == "feasts.csv: Lucia: in 1668, its Sundays would end before it"
}

test "a series is refused if it could have no Sundays, or if they'd be numbered wrongly" {
  expect problem_with(with_more_rows(:feasts, "Lucia,12-25,1,after,{each("Lucia", "Christmas")},"))
    == "feasts.csv: Lucia: its Sundays would end on its own day"
  expect problem_with(with_more_rows(:feasts, "Lucia,{each("12-13", "easter-46")},1,of,Christmas,"))
    == "feasts.csv: Lucia: it isn't always a Sunday, so it can't be the first of its Sundays"
}

fn moved_feasts(sources: Sources) -> List<(Text, time.Year)> {
  parse(sources).feasts.filter_map(feast => (feast.name, try feast.kept_on_sunday_from))
}

test "four feasts are kept on Sunday from 1772, and none if the table lacks the column" {
  expect moved_feasts(shipped.sources())
    == [("Candlemas", 1772), ("Visitation", 1772), ("Michaelmas", 1772), ("All Saints", 1772)]
  expect moved_feasts(shipped.sources_without_moves()).is_empty()
}

test "only a feast of one day that falls on a date can be kept on Sunday" {
  allowed = each("12-13,1,,", "12-13 or 12-14 in leap years,1,,", "12-13,1,after,Christmas")
  expect problem_with(with_more_rows(:feasts, "Lucia,{allowed},1772")) == "none"

  refused = each(
    "easter+39,1,after,Pentecost",
    "sunday from 11-27,1,of,Christmas",
    "12-25,4,after,end of year",
    "12-13,2,,",
  )
  expect problem_with(with_more_rows(:feasts, "Lucia,{refused},1772"))
    == "feasts.csv: Lucia: it can only be kept on Sunday if it lasts one day and falls on a date"
}

test "a feast is kept on Sunday from a year, and from nothing else" {
  year = each("soon", "-1", "17720", "1772-09-29")
  problem = problem_with(with_more_rows(:feasts, "Lucia,12-13,1,,,{year}"))
  expect problem.starts_with("feasts.csv: ") and problem.contains("kept_on_sunday_from")
}

test "72 isn't taken for the year from which a feast is kept on Sunday" {
  expect problem_with(with_edit(:feasts, "09-29,1,,,1772", "09-29,1,,,72"))
    == "feasts.csv: Michaelmas: its `kept_on_sunday_from` must be a year of four digits"
}

test "kept_on_sunday_from loads just if it's a year of four digits, and is then that year" {
  var cells = cells_of(:feasts)
  for year in [0, 1, 9, 72, 99, 772, 999, 1000, 1772, 9999, 10_000, 17_720] {
    for form in ["{year}", "{year.zero_pad(4)}", "0{year}", "+{year}", "-{year}", "{year}.0"] {
      cells[1][5] = form
      if form == "{year}" and 1000 <= year <= 9999 {
        expect moved_feasts(samples_with(:feasts, cells)).map(moved => Int(moved.1)) == [year]
      } else {
        expect (form, place_of_fault(:feasts, cells)) == (form, "feasts.csv: Michaelmas")
      }
    }
  }
}

test "a slip in the heading kept_on_sunday_from is refused, though a note column loads" {
  heading = each("Kept_on_sunday_from", "kept_on_sunday")
  expect problem_with(with_edit(:feasts, "kept_on_sunday_from", heading))
    .starts_with("feasts.csv: line 1: `{heading}` isn't one of this table's headings")

  with_note = with_table(:feasts, with_column(Table.feasts.contents, "note"))
  expect look_up_with(parse(with_note), 1790, "Mich.")
    == ["1790-09-29 Michaelmas", "1790-10-03 Michaelmas, kept on Sunday"]
  expect look_up_with(parse(shipped.sources_without_moves()), 1790, "Mich.")
    == ["1790-09-29 Michaelmas"]
}

// --- glossary.csv ---

// A feast of each kind, and the other meanings that a phrase can have.
const few_feasts = """
  name,falls_on,days,sundays,until
  Michaelmas,09-29,1,,
  Advent,sunday from 11-27,1,of,Christmas
  Christmas,12-25,4,after,end of year
  """

const few_meanings: List<Text> = [
  "sunday", "day", "after", "0", "1", "4", "5", "Michaelmas", "Advent", "Christmas",
]

// Each of `few_meanings` is spelled as itself.
fn small_sources(more_rows: Str) -> Sources {
  rows = few_meanings.map(meaning => "{meaning},{meaning}\n").join("")
  Sources {
    calendar: "first_day,last_day,leap_years,modern_first_day\n1800-01-01,1800-01-01,gregorian,1800-01-01",
    easter: "easter",
    feasts: few_feasts,
    glossary: "meaning,spellings\n{rows}{more_rows}",
  }
}

test "a glossary loads with a byte order mark, CRLF line ends and its columns in the other order" {
  rows = Table.glossary.contents.lines().map(line => line.split(',').list().reversed().join(","))
  loaded = parse(with_table(:glossary, "\u{feff}{rows.join("\r\n")}\r\n"))
  expect look_up_with(loaded, 1712, "Matth.") == ["1712-02-25 St Matthias", "1712-09-21 St Matthew"]
}

test "a glossary's row needs a known meaning, and no empty spelling" {
  expect problem_with(with_only_rows(:glossary, "2 + day + Easter,Påskmåndag; Fer. II Pasch."))
    == "none"
  expect problem_with(with_only_rows(:glossary, "Trinty,Trin."))
    == "glossary.csv: Trinty: `Trinty` isn't a feast"
  expect problem_with(with_only_rows(:glossary, ",Trin.")).contains("can't be blank")
  expect problem_with(with_only_rows(:glossary, "1000,M"))
    == "glossary.csv: 1000: that number is too large"
  expect problem_with(with_only_rows(:glossary, "Trinity,Trin.; ."))
    == "glossary.csv: Trinity: one of its spellings is empty"
}

test "spellings with commas between them are refused, and aren't taken for one long one" {
  expect problem_with(with_only_rows(:glossary, `St Matthew,"St Matthew, Matthaei, Matth., Matt."`))
    == "glossary.csv: St Matthew: a spelling can't have a comma, so use semicolons between spellings"
}

test "a row gives its reading to each spelling that it lists, or says to use semicolons" {
  (first_gap, second_gap) = (each(";", "; ", ",", ", ", " ,"), each(";", "; ", ",", ", ", ";,"))
  cell = "Mich.{first_gap}St Michael{second_gap}Mikaeli{each("", ",")}"
  quote = each("\"", "")
  sources = small_sources("Michaelmas,{quote}{cell}{quote}\n")
  if cell.contains(",") {
    expect problem_with(sources) == "glossary.csv: Michaelmas: {use_semicolons}"
    return
  }

  known = parse(sources).glossary
  for spelling in ["Mich.", "St Michael", "Mikaeli"] {
    expect readings(known, spelling) == ["Michaelmas"]
  }
}

test "a comma among spellings is reported before any fault but broken CSV, wherever it is" {
  start = each(
    "meaning,spellings\n",
    "meaning,spelling\n",
    "meaning,spellings\nafter,\"post\np.\"\n",
    "meaning,spellings\n,,p.\n",
  )
  glossary = "{start}sunday,Dom., D.\n"
  expect problem_with(with_table(:glossary, glossary)) == "glossary.csv: sunday: {use_semicolons}"
  expect problem_with(with_table(:glossary, "{glossary}day,\"Die\n"))
    .starts_with("glossary.csv: a quote isn't closed")
}

const matthew = "St Matthew,St Matthew; Matthaei; Matth.; Matt."

// Returns the line that has this text, counting from 1.
fn line_of(table: Str, text: Str) -> Int { table.cut_text(text).0.count("\n") + 1 }

test "a column with no heading loads only if there's nothing in it" {
  var sources = shipped.sources()
  line = line_of(sources.glossary, matthew)
  sources.glossary = with_column(sources.glossary, "")
  expect look_up_with(parse(sources), 1712, "Matth.")
    == ["1712-02-25 St Matthias", "1712-09-21 St Matthew"]

  sources.glossary = sources.glossary.replace("{matthew},", matthew.replace("ei;", "ei,"))
  expect problem_with(sources)
    == "glossary.csv: line {line}: `Matth.; Matt.` is in column 3, which has no heading"
}

test "spellings with line breaks between them are refused" {
  line = line_of(Table.glossary.contents, matthew)
  sources = with_edit(:glossary, matthew, "St Matthew,\"St Matthew\nMatthaei\nMatth.\nMatt.\"")
  expect problem_with(sources)
    == "glossary.csv: line {line}: the cell in column 2 has a line break in it, or a stray quote"
}

test "a meaning that no phrase could have is refused, since its reading would never be shown" {
  meaning = each("Candlemas + Annunciation", "20 + 3", "Easter + after", "after + 2", "day + day")
  expect problem_with(with_only_rows(:glossary, "{meaning},Mar."))
    == "glossary.csv: {meaning}: no phrase can have that meaning"
}

test "a meaning is refused if it's a day or a Sunday that no feast has" {
  meaning = each("5 + day + Easter", "2 + sunday + Michaelmas", "day + after", "0 + day")
  expect problem_with(with_only_rows(:glossary, "{meaning},Mar."))
    == "glossary.csv: {meaning}: no phrase can have that meaning"
}

test "a meaning can have a count or a part of one, but only at its start, and only one" {
  for meaning in [
    "monday",
    "before",
    "sunday + before",
    "before + Easter",
    "friday + after + 2",
    "feria",
    "feria + 7",
    "feria + after",
    "4 + before",
    "day before + sunday",
    "octave",
    "eve + Easter",
  ] {
    expect problem_with(with_only_rows(:glossary, "{meaning},Foo.")) == "none"
  }

  for meaning in [
    "monday + Easter",
    "Easter + before",
    "monday + after + friday",
    "day + before",
    "feria + 8",
    "feria + last",
    "octave + sunday",
    "eve + 2",
    "day after + octave",
  ] {
    expect problem_with(with_only_rows(:glossary, "{meaning},Foo."))
      == "glossary.csv: {meaning}: no phrase can have that meaning"
  }
}

test "a meaning can have a month, but only with what a plain date can have" {
  for meaning in [
    "may", "31 + february", "may + day", "last + may", "sunday + may", "day + sunday",
  ] {
    expect problem_with(with_only_rows(:glossary, "{meaning},Foo.")) == "none"
  }

  for meaning in [
    "0 + may",
    "32 + may",
    "last + 2 + may",
    "2 + day + may",
    "feast day + may",
    "may + june",
    "may + Easter",
    "sunday + sunday + may",
    "after + may",
    "monday + may",
    "day before + may",
  ] {
    expect problem_with(with_only_rows(:glossary, "{meaning},Foo."))
      == "glossary.csv: {meaning}: no phrase can have that meaning"
  }
}

// Tries every phrase that has these words in a row, apart from the order of the others.
fn is_part_of_a_phrase(known: Glossary, terms: [Text]) -> Bool {
  // A meaning with a number and "day" is no part of a plain date.
  is_feast_day = terms.has("day") and terms.any(term => term.to_int() is not none)
  month = if is_feast_day { "" } else { "may" }
  words = terms.join(" ")
  for unit in ["", "sunday", "day"] {
    for number in ["", "0", "1", "4", "5"] {
      for after in ["", "after"] {
        for feast in ["", "Michaelmas", "Advent", "Christmas", month] {
          _ = phrase.read(known, "{unit} {number} {after} {words} {feast}") catch _ { continue }
          return true
        }
      }
    }
  }

  false
}

test "a meaning loads exactly when some phrase that has it names a day" {
  known = parse(small_sources("may,may")).glossary
  var all: List<List<Text>> = [[]]
  for _ in 1..=3 {
    all = all.flat_map(terms => few_meanings.map(next => terms + [next]))
    for terms in all {
      meaning = terms.join(" + ")
      loads = problem_with(small_sources("{meaning},Foo.")) == "none"
      expect (meaning, loads) == (meaning, is_part_of_a_phrase(known, terms))
    }
  }
}
