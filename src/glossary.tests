import ./shipped

fn texts(phrase: Str) -> Text { split(phrase).map(word => word.text).join("|") }

fn senses(phrase: Str) -> List<Sense> { shipped.loaded().glossary.senses_of_last(split(phrase)) }

test "case, spaces and the marks of abbreviation make no difference" {
  expect texts(each("Dom. 3 p. Trin.", "DOM:3:P:TRIN:", " dom3p,trin\n")) == "dom|3|p|trin"
  expect texts("PA\u{30a}SK") == "påsk"
  expect texts("2? 2-3") == "2|?|2|-|3"
}

test "numbers are read in digits and in Roman numerals" {
  expect read_number(each("24", "024", "xxiv", "xxiiii", "xxiiij")) == 24
  expect read_number("xix") == 19
  expect read_number(each("1000", "99999999999999999999", "iix", "vv", "xxxx", "xå")) is none
}

test "a word has each of its meanings, alone and with the words before it" {
  expect senses("Matth.").size == 2
  expect senses("Purif. Mar.").map(sense => sense.length) == [2, 1, 1, 1, 1]
  expect senses("Bapt.").is_empty()
}

test "an ordinal's ending has to be written on its digits" {
  expect senses(each("3a", "3:a")) == [Sense { length: 1, terms: [] }]
  expect senses(each("3 a", "3. a", "3: a", "a")).is_empty()
}
