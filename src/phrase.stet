// Reads a phrase such as "Dom. 3 p. Trin." in every way that the glossary allows. This is the
// search through the words' senses, and grammar/ says which of them make sense together.
import ./glossary { Glossary, Sense, Term }
import ./grammar/parses { Parse }
import ./grammar/plain { DateDraft }
import ./grammar/uncounted { Draft }
import ./readings { Reading }
import ./splitting { Word }

pub type Error = unknown_word(Text) | unreadable

// Whether the first `length` words can be cut into runs, and each run given a sense that the
// glossary allows, so that together they say `parse`.
spec fn can_say(known: Glossary, words: [Word], length: Int, parse: Parse) -> Bool {
  decreases length

  if length <= 0 or length > words.size {
    return length == 0
      and (parse == :opening([])
        or parse == :whole(none, Draft {})
        or parse == :plain(DateDraft {}))
  }

  any sense: Sense, earlier: Parse {
    known.allows(words[..length], sense)
      and can_say(known, words, length - sense.length, earlier)
      and earlier.with_terms(sense.terms) == parse
  }
}

// Choices that say the same are merged at each word, so the work doesn't multiply with each
// ambiguous one.
fn parses_of(known: Glossary, words: [Word]) -> Set<Parse> {
  claim every parse: Parse {
    result.has(parse) == can_say(known, words, words.size, parse)
  }

  var by_length: List<Set<Parse>> = [Set.of(Parse.starts())]
  for at in 0..words.size {
    invariant by_length.size == at + 1
    invariant every length in 0..=at, parse: Parse {
      by_length[length].has(parse) == can_say(known, words, length, parse)
    }

    by_length.push(next_parses(by_length, known.senses_of_last(words[..at + 1])))
  }

  by_length[words.size]
}

spec fn follows(by_length: [Set<Parse>], sense: Sense, parse: Parse) -> Bool {
  sense.length <= by_length.size and any earlier in by_length[by_length.size - sense.length] {
    earlier.with_terms(sense.terms) == parse
  }
}

// `by_length[n]` has the parses of the first n words. Returns those for one more word.
fn next_parses(by_length: [Set<Parse>], senses: [Sense]) -> Set<Parse> {
  claim every parse: Parse {
    result.has(parse) == any sense in senses { follows(by_length, sense, parse) }
  }

  // Most words have one sense, and then there's nothing to merge.
  if senses is [only] {
    return continued(by_length[by_length.size - only.length], only.terms)
  }

  var parses = Set<Parse>()
  for at, sense in senses {
    invariant every parse: Parse {
      parses.has(parse) == any i in 0..at { follows(by_length, senses[i], parse) }
    }

    parses.add_all(continued(by_length[by_length.size - sense.length], sense.terms))
  }

  parses
}

fn continued(parses: Set<Parse>, terms: [Term]) -> Set<Parse> {
  claim every parse: Parse {
    result.has(parse) == any earlier in parses { earlier.with_terms(terms) == parse }
  }

  if terms.is_empty() { return parses }  // A filler changes nothing.

  var longer = Set<Parse>()
  for earlier in parses {
    if earlier.with_terms(terms) is some(parse) { longer.add(parse) }
  }

  longer
}

// Whether some choice of the glossary's meanings makes these words have this reading.
pub spec fn is_reading(known: Glossary, words: [Word], reading: Reading) -> Bool {
  any parse: Parse {
    can_say(known, words, words.size, parse) and parse.means(reading)
  }
}

// Every reading that the glossary allows is found, and no other.
fn readings_of(known: Glossary, words: [Word]) -> Set<Reading> {
  claim every reading: Reading { result.has(reading) == is_reading(known, words, reading) }

  var readings = Set<Reading>()
  for parse in parses_of(known, words) { readings.extend(parse.readings()) }
  readings
}

// Returns the first word that isn't part of any spelling.
fn find_unknown(known: Glossary, words: [Word]) -> Text? {
  var unknown: Text? = none, known_from = words.size
  for at, word in reverse words {
    for sense in known.senses_of_last(words[..at + 1]) {
      known_from = min(known_from, at + 1 - sense.length)
    }

    if at < known_from { unknown = word.text }
  }

  unknown
}

// Returns each reading once.
pub fn read(known: Glossary, text: Str) -> List<Reading> fails Error {
  claim succeeds == any reading: Reading { is_reading(known, splitting.split(text), reading) }
  claim if succeeds {
    every reading: Reading {
      result.has(reading) == is_reading(known, splitting.split(text), reading)
    }
  }

  claim if succeeds {
    every i in 0..result.size, j in 0..i { result[j] != result[i] }
  }

  words = splitting.split(text)
  readings = readings_of(known, words)
  if not readings.is_empty() { return readings.keys() }
  fail :unknown_word(find_unknown(known, words) else fail :unreadable)
}
