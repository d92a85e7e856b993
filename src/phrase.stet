// Reads a phrase such as "Dom. 3 p. Trin." in every way that the glossary allows.
import ./feasts { Feast, Number, Occasion, Part }
import ./glossary { Glossary, Sense, Term, Unit, Word }

// What some words have said so far. Scribes put the parts in any order, but each only once.
data Draft {
  unit: Unit? = none,
  number: Number? = none,
  is_after: Bool = false,
  feast: Feast? = none,
}

pub type Error = unknown_word(Text) | unreadable

// Returns none if the term makes no sense here.
fn Draft.with_term(self, term: Term) -> Draft? {
  // The feast comes straight after "post", so "Dom. p. 3 Trin." isn't taken for "Dom. 3 p. Trin.".
  if @is_after and @feast is none and term is not :feast(_) { return none }
  match term {
    :unit(unit) if @unit is none => Draft { ..self, unit }
    :number(number) if @number is none => Draft { ..self, number }
    :after if @feast is none => Draft { ..self, is_after: true }
    :feast(feast) if @feast is none => Draft { ..self, feast }
    else => none
  }
}

fn Draft.with_terms(self, terms: [Term]) -> Draft? {
  var draft = self
  for term in terms { draft = try draft.with_term(term) }
  draft
}

// Returns whether any phrase could have these terms in a row.
pub fn can_combine(terms: [Term]) -> Bool { Draft {}.with_terms(terms) is not none }

// Returns what the words could mean, though the feast may not have such a part.
fn Draft.parts(self, feast: Feast) -> List<Part> {
  if @is_after { return @sundays_after(feast) }
  number = @number else {
    needs_sunday = @unit == :sunday and not feast.falls_on.is_always_sunday()
    return [if needs_sunday { :on_sunday } else { :day(1) }]
  }

  match @unit {
    some(:sunday) => [:sunday(number)]
    some(:day) => [:day(number)]
    // "2 Pasch." is Easter Monday, or the second Sunday after Easter.
    none => if feast.days > 1 { [:day(number), :sunday(number)] } else { [:sunday(number)] }
  }
}

fn Draft.sundays_after(self, feast: Feast) -> List<Part> {
  if @unit == :day or (@unit is none and @number is none) { return [] }
  if feast.sundays?.counting != :of { return [:sunday(@number else 1)] }

  // To the letter, "Dom. 2 p. Adv." is the third Sunday of Advent, but scribes often meant the
  // second.
  number = @number else return [:sunday(2)]
  if number > 0 and Number.of(number + 1) is some(next) {
    [:sunday(number), :sunday(next)]
  } else {
    [:sunday(number)]
  }
}

fn Draft.occasions(self) -> List<Occasion> {
  feast = @feast else return []
  @parts(feast).filter(part => feast.has(part)).map(part => Occasion { feast, part })
}

// Whether the first `length` words can be cut into runs, and each run given a sense that the
// glossary allows, so that together they say `draft`.
spec fn can_say(known: Glossary, words: [Word], length: Int, draft: Draft) -> Bool {
  decreases length

  if length <= 0 or length > words.size { return length == 0 and draft == Draft {} }
  any sense: Sense, earlier: Draft {
    known.allows(words[..length], sense)
      and can_say(known, words, length - sense.length, earlier)
      and earlier.with_terms(sense.terms) == draft
  }
}

// Choices that say the same are merged at each word, so the work doesn't multiply with each
// ambiguous one.
fn drafts_of(known: Glossary, words: [Word]) -> Set<Draft> {
  claim every draft: Draft {
    result.has(draft) == can_say(known, words, words.size, draft)
  }

  var by_length: List<Set<Draft>> = [Set.of([Draft {}])]
  for at in 0..words.size {
    invariant by_length.size == at + 1
    invariant every length in 0..=at, draft: Draft {
      by_length[length].has(draft) == can_say(known, words, length, draft)
    }

    by_length.push(next_drafts(by_length, known.senses_of_last(words[..at + 1])))
  }

  by_length[words.size]
}

spec fn follows(by_length: [Set<Draft>], sense: Sense, draft: Draft) -> Bool {
  sense.length <= by_length.size and any earlier in by_length[by_length.size - sense.length] {
    earlier.with_terms(sense.terms) == draft
  }
}

// `by_length[n]` has the drafts of the first n words. Returns those for one more word.
fn next_drafts(by_length: [Set<Draft>], senses: [Sense]) -> Set<Draft> {
  claim every draft: Draft {
    result.has(draft) == any sense in senses { follows(by_length, sense, draft) }
  }

  var drafts = Set<Draft>()
  for at, sense in senses {
    invariant every draft: Draft {
      drafts.has(draft) == any i in 0..at { follows(by_length, senses[i], draft) }
    }

    drafts.add_all(continued(by_length[by_length.size - sense.length], sense.terms))
  }

  drafts
}

fn continued(drafts: Set<Draft>, terms: [Term]) -> Set<Draft> {
  claim every draft: Draft {
    result.has(draft) == any earlier in drafts { earlier.with_terms(terms) == draft }
  }

  var longer = Set<Draft>()
  for earlier in drafts {
    if earlier.with_terms(terms) is some(draft) { longer.add(draft) }
  }

  longer
}

// Every reading that the glossary allows is found, and no other.
fn readings_of(known: Glossary, words: [Word]) -> Set<Occasion> {
  claim every occasion: Occasion {
    result.has(occasion) == any draft: Draft {
      can_say(known, words, words.size, draft) and draft.occasions().has(occasion)
    }
  }

  var readings = Set<Occasion>()
  for draft in drafts_of(known, words) { readings.extend(draft.occasions()) }
  readings
}

// Returns the first word that isn't part of any spelling.
fn find_unknown(known: Glossary, words: [Word]) -> Text? {
  var unknown: Text? = none, known_from = words.size
  for at, word in reverse words {
    for sense in known.senses_of_last(words[..at + 1]) {
      known_from = min(known_from, at + 1 - sense.length)
    }

    if at < known_from { unknown = word.text }
  }

  unknown
}

// Returns each reading once.
pub fn read(known: Glossary, text: Str) -> List<Occasion> fails Error {
  words = glossary.split(text)
  readings = readings_of(known, words)
  if not readings.is_empty() { return readings.keys() }
  fail :unknown_word(find_unknown(known, words) else fail :unreadable)
}
