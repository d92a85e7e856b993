import ./shipped

fn problem_with(sources: Sources) -> Text {
  _ = parse(sources) catch e { return "{e.file}: {e.problem}" }
  "none"
}

fn problem_with_feast(row: Str) -> Text {
  sources = shipped.sources()
  problem_with(Sources { ..sources, feasts: "{sources.feasts}{row}\n" })
}

test "a fault in a table is reported with its file and its row" {
  expect problem_with(Sources { ..shipped.sources(), easter: "easter\n1705-04-08\n" })
    == "easter.csv: 1705-04-08 wasn't a Sunday in Sweden"
  expect problem_with_feast("Easter,easter,1,,") == "feasts.csv: Easter: it's listed twice"
  expect problem_with_feast("Lucia,13 Dec,1,,") == "feasts.csv: Lucia: `13 Dec` isn't a rule"
  expect problem_with_feast("Lucia,12-13,0,,") == "feasts.csv: Lucia: it must last at least a day"
  expect problem_with_feast("lucia,12-13,1,,").contains("capital letter")
}

test "a series of Sundays must say where it ends" {
  expect problem_with_feast("Lucia,12-13,1,after,")
    == "feasts.csv: Lucia: it has `sundays`, but not `until`"
  expect problem_with_feast("Lucia,12-13,1,,Christmas")
    == "feasts.csv: Lucia: it has `until`, but not `sundays`"
  expect problem_with_feast("Lucia,12-13,1,after,Jul") == "feasts.csv: Lucia: `Jul` isn't a feast"
  expect problem_with_feast("Lucia,12-13,1,after,Epiphany")
    == "feasts.csv: Lucia: in 1600, its Sundays would end before it"
}

fn problem_with_entry(row: Str) -> Text {
  problem_with(Sources { ..shipped.sources(), glossary: "meaning,spellings\n{row}\n" })
}

test "a glossary's row needs a known meaning, and no empty spelling" {
  expect problem_with_entry("2 + day + Easter,Påskmåndag; Fer. II Pasch.") == "none"
  expect problem_with_entry("Trinty,Trin.") == "glossary.csv: Trinty: `Trinty` isn't a feast"
  expect problem_with_entry("1000,M") == "glossary.csv: 1000: that number is too large"
  expect problem_with_entry("Trinity,Trin.; .")
    == "glossary.csv: Trinity: one of its spellings is empty"
}
