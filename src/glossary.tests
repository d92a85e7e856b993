import ./asking { readings }
import ./shipped
import ./tables

fn texts(phrase: Str) -> Text { split(phrase).map(word => word.text).join("|") }

fn senses(phrase: Str) -> List<Sense> { shipped.loaded().glossary.senses_of_last(split(phrase)) }

test "case, spaces and the marks of abbreviation make no difference" {
  expect texts(each("Dom. 3 p. Trin.", "DOM:3:P:TRIN:", " dom3p,trin\n")) == "dom|3|p|trin"
  expect texts("PA\u{30a}SK") == "påsk"
  expect texts("2? 2-3") == "2|?|2|-|3"
}

test "numbers are read in digits and in Roman numerals" {
  expect read_number(each("24", "024", "xxiv", "xxiiii", "xxiiij")) == 24
  expect read_number("xix") == 19
  expect read_number(each("1000", "99999999999999999999", "iix", "vv", "xxxx", "xå")) is none
}

test "a word has each of its meanings, alone and with the words before it" {
  expect senses("Matth.").size == 2
  expect senses("Purif. Mar.").map(sense => sense.length) == [1, 2, 1, 1, 1, 1]
  expect senses("Bapt.").is_empty()
}

test "an ordinal's ending has to be written on its number" {
  expect senses(each("3a", "3:a")) == [Sense { length: 1, terms: [] }]
  expect senses(each("3 a", "3. a", "3: a", "a")).is_empty()
  expect senses("iii:a") == [Sense { length: 2, terms: [:number(:nth(3))] }]
  expect senses(each("iiia", "iii a", "iii.a", "iii: a", "iii :a", "iii::a", "iix:a", ":a"))
    .is_empty()
}

// Returns each way to write a number in Roman numerals, using i and not j.
fn roman_forms(number: Int) -> List<Text> {
  in_full = "x".repeat(number / 10) + "v".repeat(number % 10 / 5) + "i".repeat(number % 5)
  [in_full, in_full.replace("viiii", "ix").replace("iiii", "iv")]
}

// The longest numeral is xxxviiii, so this tries every word that could be taken for one.
test "a word of the letters i, j, v and x is a number just if it's a numeral from 1 to 39" {
  var numerals = Map<Text, Number>()
  for number in 1..=39 {
    for form in roman_forms(number) { numerals[form] = number }
  }

  var words: List<Text> = [""]
  for _ in 1..=8 {
    words = words.flat_map(word => ["{word}i", "{word}j", "{word}v", "{word}x"])
    for word in words {
      expect read_number(word) == numerals.get(word.replace("j", "i"))
    }
  }
}

test "every number up to 999 is read in digits" {
  for number in 0..=999 { expect read_number("{number}") == number }
}

test "a word with any other letter isn't a number" {
  for letter in "abcdefghklmnopqrstuwyzåäö?+-".chars {
    for word in ["{letter}", "x{letter}", "{letter}i", "v{letter}i"] {
      expect read_number(word) is none
    }
  }
}

// Each word is marked with ^ if it's written straight on digits, or with : if a colon joins it.
fn marked(phrase: Str) -> Text {
  split(phrase)
    .map(word => match word.on_number {
      some(:direct) => "^{word.text}"
      some(:colon) => ":{word.text}"
      none => word.text
    })
    .join("|")
}

type Piece = letters | capitals | digits | sign
type Gap = nothing | space | tab | period | colon | comma | semicolon | colon_and_space

table gap_text(gap: Gap) -> Str {
  :nothing         => ""
  :space           => " "
  :tab             => "\t"
  :period          => "."
  :colon           => ":"
  :comma           => ","
  :semicolon       => ";"
  :colon_and_space => ": "
}

table piece_text(piece: Piece) -> (Str, Str) {
  :letters  => ("på", "på")
  :capitals => ("PÅ", "på")
  :digits   => ("12", "12")
  :sign     => ("?", "?")
}

test "a phrase is split at its marks, and where digits begin or end" (pieces: List<(Gap, Piece)>) {
  var phrase = "", expected = "", previous: Piece? = none
  for (gap, piece) in pieces {
    (as_written, as_read) = piece_text(piece)
    phrase += gap_text(gap) + as_written
    follows_digits = previous == :digits
    if previous is not none and (gap != :nothing or follows_digits != (piece == :digits)) {
      expected += match gap {
        :nothing if follows_digits => "|^"
        :colon if follows_digits => "|:"
        else => "|"
      }
    }

    expected += as_read
    previous = piece
  }

  expect marked(phrase) == expected
}

test "an ordinal with a colon ending means the same in Roman numerals as in digits" {
  // An operator may give a numeral's letters another meaning too.
  var sources = shipped.sources()
  sources.glossary.add(each("", "filler,i\nday before,V.\nChristmas,X.\nending,n de\n"))
  known = tables.parse(sources).glossary
  endings = shipped.spellings_of("ending") + ["n de"]
  form = each("_", "_ Påskdagen", "_ Advent", "Dom:_:Trin:", "Fer. _ p. Nativ.", "Maj d._")
  for number in 1..=39 {
    for numeral in Set.of(roman_forms(number)
        .flat_map(i => [i.upper_ascii(), i.replace("i", "j")])) {
      for ending in endings {
        text = form.replace("_", "{numeral}:{ending}")
        in_numerals = readings(known, text) catch e { ["{e}"] }
        in_digits = readings(known, form.replace("_", "{number}:{ending}")) catch e { ["{e}"] }
        expect (text, in_numerals) == (text, in_digits)
      }
    }
  }
}
