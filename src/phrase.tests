import ./asking { readings, union }
import ./feasts { Part }
import ./shipped
import ./tables { Sources }

test "the usual ways to write a numbered Sunday all mean that Sunday" {
  known = shipped.loaded().glossary
  for text in [
    "Dom. 3 p. Trin.",
    "D:ca 3tia post Festum Trinit.",
    "Dom. iij Trin.",
    "3 Trin",
    "Dom. p. Trin. III",
    "Dominica tertia Trinitatis",
    "3:dje sönd. e. Tref.",
  ] {
    expect readings(known, text) == ["3rd Sunday after Trinity"]
  }
}

test "a number can be spelled out in more than one word" {
  known = shipped.loaded().glossary
  expect readings(known, each("Dom. vicesima tertia p. Trin.", "Tjugotredje sönd. e. Tref."))
    == ["23rd Sunday after Trinity"]
}

test "a feast is read alone, as a Sunday, or as one of its days" {
  known = shipped.loaded().glossary
  expect readings(known, "Festo Mich.") == ["Michaelmas"]
  expect readings(known, "Dom. Palm.") == ["Palm Sunday"]
  expect readings(known, "Dom. Epiph.") == ["Epiphany on a Sunday"]
  expect readings(known, each("Dom. p. Nativ. Chr.", "Sönd. e. Juldagen"))
    == ["1st Sunday after Christmas"]
  expect readings(known, each("Fer. 2 Pent.", "Annandag Pingst", "2 Pingstdagen"))
    == ["2nd day of Pentecost"]
}

test "an ambiguous phrase has every reading" {
  known = shipped.loaded().glossary
  expect readings(known, "Matth.") == ["St Matthew", "St Matthias"]
  expect readings(known, "Dom. Qu.") == ["Quadragesima", "Quasimodogeniti", "Quinquagesima"]
  expect readings(known, "Dom. 2 p. P.")
    == ["2nd Sunday after Easter", "2nd Sunday after Pentecost"]
  expect readings(known, each("2 Pasch.", "D. 2 Pasch."))
    == ["2nd Sunday after Easter", "2nd day of Easter"]
  expect readings(known, "Dom. 2 p. Adv.") == ["2nd Sunday of Advent", "3rd Sunday of Advent"]
}

test "a longer spelling leaves no doubt" {
  known = shipped.loaded().glossary
  expect readings(known, "Joh. Bapt.") == ["St John the Baptist"]
  expect readings(known, "Purif. Mar.") == ["Candlemas"]
}

test "a word that the glossary lacks is named, and never skipped" {
  known = shipped.loaded().glossary
  expect read(known, "Dom. 3 a. Pasch.") fails :unknown_word("a")
  expect read(known, "Dom. 2? Trin.") fails :unknown_word("?")
  expect read(known, "Joh. Bapt. foo bar") fails :unknown_word("foo")
}

test "known words that name no day are refused" {
  known = shipped.loaded().glossary
  text = each(
    "",
    "Dom. 3",
    "Dom. 2 3 Trin.",
    "Trin. Adv.",
    "Dom. p. 3 Trin.",
    "post Trin.",
    "Fer. 5 Pasch.",
    "Die 2 p. Nativ.",
    "Dom. 2 p. Mich.",
  )
  expect read(known, text) fails :unreadable
}

// With so few words, generated spellings often overlap.
type Token = a | b | c
type Spelling = List<Token> where 1 <= it.size <= 2
type Meaning = sunday | day | after | filler | two | easter | advent | trinity
type Row { spelling: Spelling, meaning: Meaning }
type Tokens = List<Token> where it.size <= 5
type Rows = List<Row> where it.size <= 12

table cell(meaning: Meaning) -> Str {
  :sunday  => "sunday"
  :day     => "day"
  :after   => "after"
  :filler  => "filler"
  :two     => "2"
  :easter  => "Easter"
  :advent  => "Advent"
  :trinity => "Trinity"
}

fn text_of(tokens: [Token]) -> Text { tokens.map(token => token.name).join(" ") }

// Spells the phrase out in every way, one row at a time, in words that have a single meaning.
fn spell_out(rows: [Row], tokens: [Token]) -> Set<Text> {
  if tokens.is_empty() { return Set<Text>.of([""]) }
  var all = Set<Text>()
  for row in rows {
    if tokens.first_items(row.spelling.size) != row.spelling[..] { continue }
    for rest in spell_out(rows, tokens[row.spelling.size..]) {
      all.add("{row.meaning.name} {rest}")
    }
  }

  all
}

fn glossary_of(lines: [Text]) -> Glossary {
  tables.parse(Sources {
    ..shipped.sources(),
    calendar: "first_day,last_day,leap_years,modern_first_day\n1800-01-01,1800-01-01,gregorian,1800-01-01",
    easter: "easter",
    glossary: "meaning,spellings\n{lines.join("\n")}",
  }).glossary
}

test "a phrase's readings are those of all the ways to spell it out" (rows: Rows, tokens: Tokens) {
  plain = glossary_of(Meaning.all.map(meaning => "{cell(meaning)},{meaning.name}"))
  var expected = Set<Text>()
  for text in spell_out(rows, tokens) {
    expected.extend(readings(plain, text) catch _ { [] })
  }

  ambiguous = glossary_of(rows.map(row => "{cell(row.meaning)},{text_of(row.spelling)}"))
  expect (readings(ambiguous, text_of(tokens)) catch _ { [] }) == expected.keys().sorted()
}

// Returns the readings under a glossary that has these rows, and each meaning spelled as itself.
fn readings_with(rows: [Text], text: Str) -> List<Text> {
  plain = Meaning.all.map(meaning => "{cell(meaning)},{meaning.name}")
  readings(glossary_of(plain + rows), text) catch _ { [] }
}

test "an ending after a colon is only an ending, whatever else the glossary spells with it" {
  ending = each("e", "t e")
  spelling = each("e", ending, "e easter", "2 {ending}", "sunday 2 {ending} easter")
  as_ending = "ending,{ending}"
  for meaning in Meaning.all {
    as_other = "{cell(meaning)},{spelling}"
    for form in ["2_", "2_ easter", "2_ advent", "sunday 2_ easter", "advent 2_"] {
      joined = form.replace("_", ":{ending}")
      expect readings_with([as_ending, as_other], joined) == readings_with([as_ending], joined)

      // It takes both the colon and the ending to rule the other spelling out.
      expect readings_with([as_other], joined)
        == readings_with([as_other], joined.replace(":", " "))
      for gap in ["", " ", ".", ": ", " :"] {
        text = form.replace("_", "{gap}{ending}")
        expect readings_with([as_ending, as_other], text)
          == union(readings_with([as_ending], text), readings_with([as_other], text))
      }
    }
  }
}

test "any spelling that loads is read when it's sent as it's written" {
  (first, second) = (each("2", "ii", "e", "t"), each("2", "e", "t e", "easter"))
  for gap in ["", " ", ".", ":", ": "] {
    for rest in ["", " easter", ":e", " 2:e", ":e easter"] {
      spelling = "{first}{gap}{second}{rest}"
      found = readings_with(["ending,e; t e", "Michaelmas,{spelling}"], spelling)
      expect (spelling, found.has("Michaelmas")) == (spelling, true)
    }
  }
}

test "there's no 0th Sunday, and it never becomes the 1st" {
  expect readings(shipped.loaded().glossary, "Dom. 0 p. Adv.") == ["0th Sunday of Advent"]
}

// Gives each reading as d2 for the 2nd day, s2 for the 2nd Sunday, "next" for the Sunday after, or
// "on" for "on a Sunday". One that's counted from has a star.
fn parts(known: Glossary, text: Str) -> Text {
  found = read(known, text) catch :unreadable { return "-" }
  found
    .map(reading => match reading {
      :named(occasion) => code_of(occasion.part)
      :counted(_, start) => "*{code_of(start.part)}"
      :plain(date) | :plain_on_sunday(date) => date.name()
    })
    .sorted()
    .join("+")
}

fn code_of(part: Part) -> Text {
  match part {
    :day(number) => "d{number}"
    :sunday(number) => "s{number}"
    :last_sunday => "last"
    :next_sunday => "next"
    :on_sunday => "on"
    :kept_on_sunday => "kept"
  }
}

test "each form of phrase is read as it should be, with each kind of feast" {
  known = shipped.loaded().glossary
  columns = ["Mich.", "Oculi", "Epiph.", "Trin.", "Nativ.", "Pasch.", "Adv."]
  for (expected, words) in [
    ("d1     d1     d1     d1     d1     d1     d1   ", ""),
    ("d1     d1     d1     d1     d1     d1     d1   ", "Fer."),
    ("on     d1     on     d1     on     d1     d1   ", "Dom."),
    ("-      -      s2     s2     d2+s2  d2+s2  s2   ", "2"),
    ("-      -      s5     s5     s5     s5     s5   ", "5"),
    ("d1     d1     d1     d1     d1     d1     d1   ", "Fer. 1"),
    ("-      -      -      -      d4     d4     -    ", "Fer. 4"),
    ("-      -      -      -      -      -      -    ", "Fer. 5"),
    ("-      -      s2     s2     s2     s2     s2   ", "Dom. 2"),
    ("-      -      -      -      -      -      -    ", "post"),
    ("-      -      -      -      -      -      -    ", "Fer. post"),
    ("-      -      -      -      -      -      -    ", "Die 2 post"),
    ("-      -      -      -      -      -      -    ", "Fer. 1 post"),
    ("*d1    *d1    *d1    *d1    *d1+d2 *d1+d2 *d1  ", "Fer. 2 post"),
    ("*d1    *d1    *d1    *d1    *d1+d4 *d1+d4 *d1  ", "4 Fer. post Die"),
    ("*d1    *d1    *d1    *d1    *d1    *d1    *d1  ", "Fer. 5 post"),
    ("*d1    *d1    *d1    *d1    *d1    *d1    *d1  ", "Fer. 2 ante"),
    ("*on    *d1    *on    *d1    *on    *d1    *d1  ", "Fer. 2 post Dom."),
    ("-      -      *s5    *s5    *s5    *s5    *s5  ", "Fer. 2 post 5"),
    ("-      -      -      -      -      -      -    ", "Lunae post Fer. 2 post"),
    ("*d1    *d1    *d1    *d1    *d1    *d1    *d1  ", "Pridie"),
    ("*on    *d1    *on    *d1    *on    *d1    *d1  ", "Postridie Dom."),
    ("*d1    *d1    *d1    *d1    *d1    *d1    *d1  ", "in Oct. Festo"),
    ("*d1    *d1    *d1+s8 *d1+s8 *d1+s8 *d1+s8 *d1+s8", "Octava"),
    ("-      -      s8     s8     s8     s8     s8   ", "Octava Dom."),
    ("-      -      -      -      -      -      -    ", "Octave of Die"),
    ("-      -      -      -      -      -      -    ", "Octave of 2"),
    ("-      -      -      -      -      -      -    ", "infra Oct."),
    ("next   next   s1     s1     s1     s1     s2   ", "Dom. post"),
    ("-      -      s2     s2     s2     s2     s2+s3", "2 post"),
    ("-      -      s1     s1     s1     s1     s1+s2", "Dom. 1 post"),
    ("-      -      last   last   last   last   last ", "ult."),
    ("-      -      last   last   last   last   last ", "Dom. ult."),
    ("-      -      last   last   last   last   last ", "D. ultima post"),
    ("-      -      -      -      -      -      -    ", "Fer. ult."),
    ("-      -      -      -      -      -      -    ", "Dom. 2 ult."),
    ("*d1    *d1    *d1    *d1    *d1    *d1    *d1  ", "Lunae post"),
    ("*d1    *d1    *d1    *d1    *d1    *d1    *d1  ", "Dom. ante"),
    ("*on    *d1    *on    *d1    *on    *d1    *d1  ", "Lunae ante Dom."),
    ("*next  *next  *s1    *s1    *s1    *s1    *s2  ", "Lunae post Dom. post"),
    ("-      -      -      -      -      -      -    ", "Lunae"),
    ("-      -      -      -      -      -      -    ", "ante"),
    ("-      -      -      -      -      -      -    ", "Die ante"),
    ("-      -      -      -      -      -      -    ", "Dom. 2 ante"),
    ("-      -      -      -      -      -      -    ", "Lunae post post"),
    ("-      -      -      -      -      -      -    ", "Lunae post Dom. ante"),
    ("-      -      -      -      -      -      -    ", "Dom. post Lunae post"),
  ] {
    found = columns.map(feast => parts(known, "{words} {feast}"))
    expect (words, found.join(" ")) == (words, expected.words().list().join(" "))
  }
}

test "apart from plain dates, dag is read just as day is" {
  known = shipped.loaded().glossary
  feast = each("Mich.", "Oculi", "Trin.", "Nativ.", "Adv.")
  for form in [
    "_", "_ 1", "4 _", "_ 5", "_ ult.", "_ Dom.", "_ 2 post", "Fer. 2 post _", "Octava _",
  ] {
    expect (form, parts(known, "{form.replace("_", "dag")} {feast}"))
      == (form, parts(known, "{form.replace("_", "day")} {feast}"))
  }
}

test "the parts of a phrase can come in any order, except that the feast follows after" {
  known = shipped.loaded().glossary
  all = ["Dom.", "3", "post", "Trin."]
  text = "{each(all)} {each(all)} {each(all)} {each(all)}"
  is_in_order = all.all(word => text.contains(word)) and text.contains("post Trin.")
  expect parts(known, text) == if is_in_order { "s3" } else { "-" }
}
