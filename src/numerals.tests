import ./shipped { roman_forms }

test "numbers are read in digits and in Roman numerals" {
  expect read_number(each("24", "024", "xxiv", "xxiiii", "xxiiij")) == 24
  expect read_number("xix") == 19
  expect read_number(each("1000", "99999999999999999999", "iix", "vv", "xxxx", "xå")) is none
}

// The longest numeral is xxxviiii, so this tries every word that could be taken for one.
test "a word of the letters i, j, v and x is a number just if it's a numeral from 1 to 39" {
  var numerals = Map<Text, Number>()
  for number in 1..=39 {
    for form in roman_forms(number) { numerals[form] = number }
  }

  var words: List<Text> = [""]
  for _ in 1..=8 {
    words = words.flat_map(word => ["{word}i", "{word}j", "{word}v", "{word}x"])
    for word in words {
      expect read_number(word) == numerals.get(word.replace("j", "i"))
    }
  }
}

test "every number up to 999 is read in digits" {
  for number in 0..=999 { expect read_number("{number}") == number }
}

test "a word with any other letter isn't a number" {
  for letter in "abcdefghklmnopqrstuwyzåäö?+-".chars {
    for word in ["{letter}", "x{letter}", "{letter}i", "v{letter}i"] {
      expect read_number(word) is none
    }
  }
}
