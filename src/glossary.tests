import ./asking { readings }
import ./shipped { roman_forms }
import ./splitting { split }
import ./tables

fn senses(phrase: Str) -> List<Sense> { shipped.loaded().glossary.senses_of_last(split(phrase)) }

test "a word has each of its meanings, alone and with the words before it" {
  expect senses("Matth.").size == 2
  expect senses("Purif. Mar.").map(sense => sense.length) == [1, 2, 1, 1, 1, 1]
  expect senses("Bapt.").is_empty()
}

test "an ordinal's ending has to be written on its number" {
  expect senses(each("3a", "3:a")) == [Sense { length: 1, terms: [] }]
  expect senses(each("3 a", "3. a", "3: a", "a")).is_empty()
  expect senses("iii:a") == [Sense { length: 2, terms: [:number(:nth(3))] }]
  expect senses(each("iiia", "iii a", "iii.a", "iii: a", "iii :a", "iii::a", "iix:a", ":a"))
    .is_empty()
}

test "an ordinal with a colon ending means the same in Roman numerals as in digits" {
  // An operator may give a numeral's letters another meaning too.
  var sources = shipped.sources()
  sources.glossary.add(each("", "filler,i\nday before,V.\nChristmas,X.\nending,n de\n"))
  known = tables.parse(sources).glossary
  endings = shipped.spellings_of("ending") + ["n de"]
  form = each("_", "_ Påskdagen", "_ Advent", "Dom:_:Trin:", "Fer. _ p. Nativ.", "Maj d._")
  for number in 1..=39 {
    for numeral in Set.of(roman_forms(number)
        .flat_map(i => [i.upper_ascii(), i.replace("i", "j")])) {
      for ending in endings {
        text = form.replace("_", "{numeral}:{ending}")
        in_numerals = readings(known, text) catch e { ["{e}"] }
        in_digits = readings(known, form.replace("_", "{number}:{ending}")) catch e { ["{e}"] }
        expect (text, in_numerals) == (text, in_digits)
      }
    }
  }
}
