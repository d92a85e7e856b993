fn texts(phrase: Str) -> Text { split(phrase).map(word => word.text).join("|") }

test "case, spaces and the marks of abbreviation make no difference" {
  expect texts(each("Dom. 3 p. Trin.", "DOM:3:P:TRIN:", " dom3p,trin\n")) == "dom|3|p|trin"
  expect texts("PA\u{30a}SK") == "påsk"
  expect texts("2? 2-3") == "2|?|2|-|3"
}

// Each word is marked with ^ if it's written straight on digits, or with : if a colon joins it.
fn marked(phrase: Str) -> Text {
  split(phrase)
    .map(word => match word.on_number {
      some(:direct) => "^{word.text}"
      some(:colon) => ":{word.text}"
      none => word.text
    })
    .join("|")
}

type Piece = letters | capitals | digits | sign
type Gap = nothing | space | tab | period | colon | comma | semicolon | colon_and_space

table gap_text(gap: Gap) -> Str {
  :nothing         => ""
  :space           => " "
  :tab             => "\t"
  :period          => "."
  :colon           => ":"
  :comma           => ","
  :semicolon       => ";"
  :colon_and_space => ": "
}

table piece_text(piece: Piece) -> (Str, Str) {
  :letters  => ("på", "på")
  :capitals => ("PÅ", "på")
  :digits   => ("12", "12")
  :sign     => ("?", "?")
}

test "a phrase is split at its marks, and where digits begin or end" (pieces: List<(Gap, Piece)>) {
  var phrase = "", expected = "", previous: Piece? = none
  for (gap, piece) in pieces {
    (as_written, as_read) = piece_text(piece)
    phrase += gap_text(gap) + as_written
    follows_digits = previous == :digits
    if previous is not none and (gap != :nothing or follows_digits != (piece == :digits)) {
      expected += match gap {
        :nothing if follows_digits => "|^"
        :colon if follows_digits => "|:"
        else => "|"
      }
    }

    expected += as_read
    previous = piece
  }

  expect marked(phrase) == expected
}
