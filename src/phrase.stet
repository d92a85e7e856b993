// Reads a phrase such as "Dom. 3 p. Trin." in every way that the glossary allows.
import ./feasts { Feast }
import ./glossary { Glossary, Sense, Term, Unit }
import ./grammar/counted { Lead, lead_of, longest_count }
import ./grammar/plain { DateDraft }
import ./grammar/uncounted { Draft }
import ./readings { Reading }
import ./splitting { Word }

pub type Error = unknown_word(Text) | unreadable

// One way to take the words so far. A phrase is counted, uncounted or a plain date from its first
// word on, so there are three to begin.
type Parse =
  | opening(List<Term>)  // These terms may yet become a count.
  | whole(Lead?, Draft)  // The draft is the starting day, if there's a count.
  | plain(DateDraft)

fn Parse.starts() -> List<Parse> { [:opening([]), :whole(none, Draft {}), :plain(DateDraft {})] }

// Returns none if the terms make no sense here.
fn Parse.with_terms(self, terms: [Term]) -> Parse? {
  if terms.is_empty() { return self }
  match self {
    :opening(earlier) => open_with(earlier + terms)
    :whole(lead, draft) => :whole(lead, try draft.with_terms(terms))
    :plain(draft) => :plain(try draft.with_terms(terms))
  }
}

// The claims about readings call `Parse.with_terms`, so this says what it does. A count stays as it
// is, and an uncounted phrase is read as if there were no counts.
pub proof fn terms_are_added(parse: Parse, terms: [Term]) {
  require terms.size > 0

  claim match parse {
    :opening(earlier) => if earlier.size + terms.size <= 1 << 48 {
      parse.with_terms(terms) == open_with(earlier + terms)
    }
    :whole(lead, draft) => if draft.with_terms(terms) is some(longer) {
      parse.with_terms(terms) == :whole(lead, longer)
    } else {
      parse.with_terms(terms) is none
    }
    :plain(draft) => if draft.with_terms(terms) is some(longer) {
      parse.with_terms(terms) == :plain(longer)
    } else {
      parse.with_terms(terms) is none
    }
  }
}

// Reads the first terms of a counted phrase.
fn open_with(terms: [Term]) -> Parse? {
  // The terms are one whole count, and then the start of an uncounted phrase.
  claim every lead: Lead?, draft: Draft {
    (result == :whole(lead, draft))
      == (lead is not none and any length in 0..=terms.size {
        lead_of(terms[..length]) == lead and Draft {}.with_terms(terms[length..]) == draft
      })
  }

  // The harm: terms are given up on, though more would have made them a count.
  claim every lead_terms: List<Term> {
    if lead_of(lead_terms) is not none
        and terms.size < lead_terms.size
        and terms.is_prefix_of(lead_terms) {
      result is some(:opening(kept)) and kept == terms
    }
  }

  for length in 1..=min(terms.size, longest_count) {
    lead = lead_of(terms[..length]) else continue
    return :whole(lead, try Draft {}.with_terms(terms[length..]))
  }

  if terms.size >= longest_count or terms.any(term => term is :feast(_)) { return none }
  :opening(terms)
}

// Whether the words have this reading, by the rules in NOTES.md.
spec fn Parse.means(self, reading: Reading) -> Bool {
  if self is :plain(draft) { return draft.means(reading) }
  :whole(lead, draft) = self else return false
  is_bare_feast = draft.unit is none and draft.number is none and not draft.is_after
  match reading {
    :named(occasion) if lead is none => draft.names(occasion)
    :named(occasion) => lead?.feria is some(number)
      and occasion.part == :day(number)
      and draft.feast == occasion.feast
      and draft.number is none
      and draft.unit != :sunday
      and not draft.is_after
    :counted(count, start) => lead?.count == count
      and draft.names(start)
      and (is_bare_feast or lead?.needs_bare_feast != true)
    :plain(_) | :plain_on_sunday(_) => false
  }
}

fn Parse.readings(self) -> List<Reading> {
  claim every reading: Reading { result.has(reading) == @means(reading) }

  match self {
    :whole(none, draft) => draft.occasions().map(occasion => Reading.named(occasion))
    :whole(some(lead), draft) => lead.readings(draft)
    :plain(draft) => draft.readings()
    :opening(_) => []
  }
}

// Returns whether a phrase that has these terms in a row could name a day. It has to be a plain
// date or another uncounted one, unless they have a term that only a count can have.
pub fn can_name_a_day(terms: [Term], all: [Feast]) -> Bool {
  if DateDraft {}.with_terms(terms) is not none { return true }
  if terms.all(term => term is :unit(_) | :after | :number(_) | :feast(_)) {
    return can_be_finished(Parse.whole(none, Draft {}).with_terms(terms), all)
  }

  // These supply whatever the count lacks.
  heads: List<List<Term>> = [[], [:weekday(1)], [:feria], [:number(:nth(2))]]
  tails: List<List<Term>> = [[], [:before]]
  heads.any(head => tails.any(tail => can_be_finished(open_with(copy head + terms + tail), all)))
}

// Adding a feast, and perhaps a unit, is enough to find out, since a number or an "after" never
// mends a phrase that has both.
fn can_be_finished(parse: Parse?, all: [Feast]) -> Bool {
  some(:whole(lead, draft)) = parse else return false
  units: List<Unit?> = [none, :sunday, :day]
  all.any(feast => units.any(unit => {
    whole = Draft { ..draft, unit: draft.unit else unit, feast: draft.feast else feast }
    not Parse.whole(lead, whole).readings().is_empty()
  }))
}

// Whether the first `length` words can be cut into runs, and each run given a sense that the
// glossary allows, so that together they say `parse`.
spec fn can_say(known: Glossary, words: [Word], length: Int, parse: Parse) -> Bool {
  decreases length

  if length <= 0 or length > words.size {
    return length == 0
      and (parse == :opening([])
        or parse == :whole(none, Draft {})
        or parse == :plain(DateDraft {}))
  }

  any sense: Sense, earlier: Parse {
    known.allows(words[..length], sense)
      and can_say(known, words, length - sense.length, earlier)
      and earlier.with_terms(sense.terms) == parse
  }
}

// Choices that say the same are merged at each word, so the work doesn't multiply with each
// ambiguous one.
fn parses_of(known: Glossary, words: [Word]) -> Set<Parse> {
  claim every parse: Parse {
    result.has(parse) == can_say(known, words, words.size, parse)
  }

  var by_length: List<Set<Parse>> = [Set.of(Parse.starts())]
  for at in 0..words.size {
    invariant by_length.size == at + 1
    invariant every length in 0..=at, parse: Parse {
      by_length[length].has(parse) == can_say(known, words, length, parse)
    }

    by_length.push(next_parses(by_length, known.senses_of_last(words[..at + 1])))
  }

  by_length[words.size]
}

spec fn follows(by_length: [Set<Parse>], sense: Sense, parse: Parse) -> Bool {
  sense.length <= by_length.size and any earlier in by_length[by_length.size - sense.length] {
    earlier.with_terms(sense.terms) == parse
  }
}

// `by_length[n]` has the parses of the first n words. Returns those for one more word.
fn next_parses(by_length: [Set<Parse>], senses: [Sense]) -> Set<Parse> {
  claim every parse: Parse {
    result.has(parse) == any sense in senses { follows(by_length, sense, parse) }
  }

  // Most words have one sense, and then there's nothing to merge.
  if senses is [only] {
    return continued(by_length[by_length.size - only.length], only.terms)
  }

  var parses = Set<Parse>()
  for at, sense in senses {
    invariant every parse: Parse {
      parses.has(parse) == any i in 0..at { follows(by_length, senses[i], parse) }
    }

    parses.add_all(continued(by_length[by_length.size - sense.length], sense.terms))
  }

  parses
}

fn continued(parses: Set<Parse>, terms: [Term]) -> Set<Parse> {
  claim every parse: Parse {
    result.has(parse) == any earlier in parses { earlier.with_terms(terms) == parse }
  }

  if terms.is_empty() { return parses }  // A filler changes nothing.

  var longer = Set<Parse>()
  for earlier in parses {
    if earlier.with_terms(terms) is some(parse) { longer.add(parse) }
  }

  longer
}

// Whether some choice of the glossary's meanings makes these words have this reading.
pub spec fn is_reading(known: Glossary, words: [Word], reading: Reading) -> Bool {
  any parse: Parse {
    can_say(known, words, words.size, parse) and parse.means(reading)
  }
}

// Every reading that the glossary allows is found, and no other.
fn readings_of(known: Glossary, words: [Word]) -> Set<Reading> {
  claim every reading: Reading { result.has(reading) == is_reading(known, words, reading) }

  var readings = Set<Reading>()
  for parse in parses_of(known, words) { readings.extend(parse.readings()) }
  readings
}

// Returns the first word that isn't part of any spelling.
fn find_unknown(known: Glossary, words: [Word]) -> Text? {
  var unknown: Text? = none, known_from = words.size
  for at, word in reverse words {
    for sense in known.senses_of_last(words[..at + 1]) {
      known_from = min(known_from, at + 1 - sense.length)
    }

    if at < known_from { unknown = word.text }
  }

  unknown
}

// Returns each reading once.
pub fn read(known: Glossary, text: Str) -> List<Reading> fails Error {
  claim succeeds == any reading: Reading { is_reading(known, splitting.split(text), reading) }
  claim if succeeds {
    every reading: Reading {
      result.has(reading) == is_reading(known, splitting.split(text), reading)
    }
  }

  claim if succeeds {
    every i in 0..result.size, j in 0..i { result[j] != result[i] }
  }

  words = splitting.split(text)
  readings = readings_of(known, words)
  if not readings.is_empty() { return readings.keys() }
  fail :unknown_word(find_unknown(known, words) else fail :unreadable)
}
