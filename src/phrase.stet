// Reads a phrase such as "Dom. 3 p. Trin." in every way that the glossary allows.
import ./feasts { Feast, Number, Occasion, Part }
import ./glossary { Glossary, Sense, Term, Unit, Word }

// What some words have said so far. Scribes put the parts in any order, but each only once.
data Draft {
  unit: Unit? = none,
  number: Number? = none,
  is_after: Bool = false,
  feast: Feast? = none,
}

pub type Error = unknown_word(Text) | unreadable

// Returns none if the term makes no sense here.
fn Draft.with_term(self, term: Term) -> Draft? {
  // The feast comes straight after "post", so "Dom. p. 3 Trin." isn't taken for "Dom. 3 p. Trin.".
  if @is_after and @feast is none and term is not :feast(_) { return none }
  match term {
    :unit(unit) if @unit is none => Draft { ..self, unit }
    :number(number) if @number is none => Draft { ..self, number }
    :after if @feast is none => Draft { ..self, is_after: true }
    :feast(feast) if @feast is none => Draft { ..self, feast }
    else => none
  }
}

fn Draft.with_terms(self, terms: [Term]) -> Draft? {
  var draft = self
  for term in terms { draft = try draft.with_term(term) }
  draft
}

// Returns what the words could mean, though the feast may not have such a part.
fn Draft.parts(self, feast: Feast) -> List<Part> {
  if @is_after { return @sundays_after(feast) }
  number = @number else {
    needs_sunday = @unit == :sunday and not feast.falls_on.is_always_sunday()
    return [if needs_sunday { :on_sunday } else { :day(1) }]
  }

  match @unit {
    some(:sunday) => [:sunday(number)]
    some(:day) => [:day(number)]
    // "2 Pasch." is Easter Monday, or the second Sunday after Easter.
    none => if feast.days > 1 { [:day(number), :sunday(number)] } else { [:sunday(number)] }
  }
}

fn Draft.sundays_after(self, feast: Feast) -> List<Part> {
  if @unit == :day or (@unit is none and @number is none) { return [] }
  if feast.sundays?.counting != :of { return [:sunday(@number else 1)] }

  // To the letter, "Dom. 2 p. Adv." is the third Sunday of Advent, but scribes often meant the
  // second.
  number = @number else return [:sunday(2)]
  if Number.of(number + 1) is some(next) {
    [:sunday(number), :sunday(next)]
  } else {
    [:sunday(number)]
  }
}

fn Draft.occasions(self) -> List<Occasion> {
  feast = @feast else return []
  @parts(feast).filter(part => feast.has(part)).map(part => Occasion { feast, part })
}

// `senses[i]` has the senses that end at word i. Choices that say the same are merged at each word,
// so the work doesn't multiply with each ambiguous one.
fn drafts_of(senses: [List<Sense>]) -> Set<Draft> {
  var by_length: List<Set<Draft>> = [Set.of([Draft {}])]
  for ending_here in senses { by_length.push(next_drafts(by_length, ending_here)) }
  by_length[senses.size]
}

// `by_length[n]` has the drafts of the first n words. Returns those for one more word.
fn next_drafts(by_length: [Set<Draft>], senses: [Sense]) -> Set<Draft> {
  var drafts = Set<Draft>()
  for sense in senses {
    for earlier in by_length[by_length.size - sense.length] {
      if earlier.with_terms(sense.terms) is some(draft) { drafts.add(draft) }
    }
  }

  drafts
}

// Returns the position of the first word that isn't part of any spelling.
fn find_unknown(senses: [List<Sense>]) -> Int? {
  var unknown: Int? = none, known_from = senses.size
  for at, ending_here in reverse senses {
    for sense in ending_here { known_from = min(known_from, at + 1 - sense.length) }
    if at < known_from { unknown = at }
  }

  unknown
}

// Returns each reading once.
pub fn read(known: Glossary, text: Str) -> List<Occasion> fails Error {
  words = glossary.split(text)
  senses = List.filled_by(words.size, at => known.senses_of_last(words[..at + 1]))
  var readings = Set<Occasion>()
  for draft in drafts_of(senses) { readings.extend(draft.occasions()) }
  if not readings.is_empty() { return readings.keys() }
  if find_unknown(senses) is some(at) { fail :unknown_word(words[at].text) }
  fail :unreadable
}
