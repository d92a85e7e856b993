import ./shipped

fn problem_with(sources: Sources) -> Text {
  _ = parse(sources) catch e { return "{e.file}: {e.problem}" }
  "none"
}

fn problem_with_feast(row: Str) -> Text {
  sources = shipped.sources()
  problem_with(Sources { ..sources, feasts: "{sources.feasts}{row}\n" })
}

test "a fault in a table is reported with its file and its row" {
  expect problem_with(Sources { ..shipped.sources(), easter: "easter\n1705-04-08\n" })
    == "easter.csv: 1705-04-08 wasn't a Sunday in Sweden"
  expect problem_with_feast("Easter,easter,1,,") == "feasts.csv: Easter: it's listed twice"
  expect problem_with_feast("Lucia,13 Dec,1,,") == "feasts.csv: Lucia: `13 Dec` isn't a rule"
  expect problem_with_feast("Lucia,12-13,0,,") == "feasts.csv: Lucia: it must last at least a day"
  expect problem_with_feast("lucia,12-13,1,,").contains("capital letter")
}

test "a series of Sundays must say where it ends" {
  expect problem_with_feast("Lucia,12-13,1,after,")
    == "feasts.csv: Lucia: it has `sundays`, but not `until`"
  expect problem_with_feast("Lucia,12-13,1,,Christmas")
    == "feasts.csv: Lucia: it has `until`, but not `sundays`"
  expect problem_with_feast("Lucia,12-13,1,after,Jul") == "feasts.csv: Lucia: `Jul` isn't a feast"
  expect problem_with_feast("Lucia,12-13,1,after,Epiphany")
    == "feasts.csv: Lucia: in 1600, its Sundays would end before it"
}

test "a feast that would be said not to have occurred is refused" {
  expect problem_with_feast("Lucia,06-31,1,,") == "feasts.csv: Lucia: `06-31` isn't a rule"
  expect problem_with_feast("Lucia,{each("easter+390", "easter-630")},1,,")
    .ends_with("isn't a rule")
  expect problem_with_feast("Lucia,{each("easter+300,1", "easter-140,1", "12-25,8")},,")
    == "feasts.csv: Lucia: in 1600, it would have a day outside the year"
  expect problem_with_feast("Lucia,easter+260,1,,")
    == "feasts.csv: Lucia: in 1603, it would have a day outside the year"
}

test "a feast may be missing in some years, and may last until the year ends" {
  expect problem_with_feast("Lucia,{each("02-29,1", "sunday from 12-26,1", "12-25,7")},,") == "none"
}

test "a series is refused if it could have no Sundays, or if they'd be numbered wrongly" {
  expect problem_with_feast("Lucia,12-25,1,after,{each("Lucia", "Christmas")}")
    == "feasts.csv: Lucia: its Sundays would end on its own day"
  expect problem_with_feast("Lucia,{each("12-13", "easter-46")},1,of,Christmas")
    == "feasts.csv: Lucia: it isn't always a Sunday, so it can't be the first of its Sundays"
}

fn problem_with_entry(row: Str) -> Text {
  problem_with(Sources { ..shipped.sources(), glossary: "meaning,spellings\n{row}\n" })
}

test "a glossary's row needs a known meaning, and no empty spelling" {
  expect problem_with_entry("2 + day + Easter,Påskmåndag; Fer. II Pasch.") == "none"
  expect problem_with_entry("Trinty,Trin.") == "glossary.csv: Trinty: `Trinty` isn't a feast"
  expect problem_with_entry("1000,M") == "glossary.csv: 1000: that number is too large"
  expect problem_with_entry("Trinity,Trin.; .")
    == "glossary.csv: Trinity: one of its spellings is empty"
}

test "a meaning that no phrase could have is refused, since its reading would never be shown" {
  meaning =
    each("Candlemas + Annunciation", "20 + 3", "Easter + after", "after + 2", "day + sunday")
  expect problem_with_entry("{meaning},Mar.")
    == "glossary.csv: {meaning}: no phrase can have that meaning"
}

test "a meaning is refused if it's a day or a Sunday that no feast has" {
  meaning = each("5 + day + Easter", "2 + sunday + Michaelmas", "day + after", "0 + day")
  expect problem_with_entry("{meaning},Mar.")
    == "glossary.csv: {meaning}: no phrase can have that meaning"
}

fn problem_with_easters(rows: Str) -> Text {
  problem_with(Sources { ..shipped.sources(), easter: "easter\n{rows}\n" })
}

test "a fault in the Easter table says what's wrong with it" {
  expect problem_with_easters("1720-07-17")
    == "easter.csv: 1720-07-17 isn't from 22 March to 25 April, in either calendar"
  expect problem_with_easters("1720-04-17\n1720-04-10")
    == "easter.csv: 1720 has more than one Easter"
  expect problem_with_easters("2100-03-28")
    == "easter.csv: the calendar table doesn't cover all of 2100"
}

fn problem_with_calendar(before: Str, after: Str) -> Text {
  sources = shipped.sources()
  problem_with(Sources { ..sources, calendar: sources.calendar.replace(before, after) })
}

test "a slip in the calendar table is caught there, or by the Easters that it moves" {
  expect problem_with_calendar("1712-02-30", "1712-02-29")
    == "calendar.csv: by its modern date, 1712-03-01 isn't the day after the period before it"
  expect problem_with_calendar("1712-02-30", "1712-02-31")
    == "calendar.csv: the period from 1700-03-01 has an impossible first or last day"
  expect problem_with_calendar("1712-03-01", "1712-02-01")
    == "calendar.csv: the period from 1712-02-01 doesn't come after the one before it"
  expect problem_with_calendar("gregorian", "julian")
    == "easter.csv: 1800-04-13 wasn't a Sunday in Sweden"
}
