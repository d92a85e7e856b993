// Reads a phrase such as "Dom. 3 p. Trin." in every way that the glossary allows.
import time
import ./almanac { Year }
import ./counts { Count }
import ./feasts { Feast, Number, Occasion, Part }
import ./glossary { Glossary, Ordinal, Sense, Term, Unit }
import ./plain_dates { PlainDate, PlainDay }
import ./readings { Reading }
import ./splitting { Word }
import ./week { Workday }
import ./written { DayOfMonth, Month }

// What an uncounted phrase has said so far. Scribes put the parts in any order, but each only once.
data Draft {
  unit: Unit? = none,
  number: Ordinal? = none,
  is_after: Bool = false,
  feast: Feast? = none,
}

pub type Error = unknown_word(Text) | unreadable

spec fn Draft.says(self, term: Term) -> Bool {
  match term {
    :unit(unit) => @unit == unit
    :number(number) => @number == number
    :after => @is_after
    :feast(feast) => @feast == feast
    else => false
  }
}

// Whether `earlier` rules `term` out: each kind comes once, and "after" can't follow the feast.
spec fn rules_out(earlier: Term, term: Term) -> Bool {
  match term {
    :unit(_) => earlier is :unit(_)
    :number(_) => earlier is :number(_)
    :after => earlier is :after | :feast(_)
    :feast(_) => earlier is :feast(_)
    else => true
  }
}

spec fn Draft.has_room_for(self, term: Term) -> Bool {
  match term {
    :unit(_) => @unit is none
    :number(_) => @number is none
    :after => not @is_after and @feast is none
    :feast(_) => @feast is none
    else => false
  }
}

// Whether the last thing said before `terms[at]` is "after".
spec fn Draft.awaits_feast(self, terms: [Term], at: Int) -> Bool {
  if at == 0 { @is_after and @feast is none } else { terms.get(at - 1) == :after }
}

// Whether a phrase that has said this much, and then the terms before it, can have `terms[at]`.
spec fn Draft.accepts(self, terms: [Term], at: Int) -> Bool {
  term = terms.get(at) else return false
  @has_room_for(term)
    and (term is :feast(_) or not @awaits_feast(terms, at))
    and every i in 0..at { not rules_out(terms[i], term) }
}

// Returns none if the term makes no sense here.
fn Draft.with_term(self, term: Term) -> Draft? {
  // The feast comes straight after "post", so "Dom. p. 3 Trin." isn't taken for "Dom. 3 p. Trin.".
  if @is_after and @feast is none and term is not :feast(_) { return none }
  match term {
    :unit(unit) if @unit is none => Draft { ..self, unit }
    :number(number) if @number is none => Draft { ..self, number }
    :after if @feast is none => Draft { ..self, is_after: true }
    :feast(feast) if @feast is none => Draft { ..self, feast }
    else => none
  }
}

fn Draft.with_terms(self, terms: [Term]) -> Draft? {
  claim (result is not none) == every at in 0..terms.size { @accepts(terms, at) }

  // No word is passed over, and nothing is added.
  claim if result is some(longer) {
    every term: Term { longer.says(term) == (@says(term) or terms.has(term)) }
  }

  var draft = self
  for at, term in terms {
    invariant (draft.is_after and draft.feast is none) == @awaits_feast(terms, at)
    invariant every next: Term {
      draft.has_room_for(next)
        == (@has_room_for(next) and every i in 0..at { not rules_out(terms[i], next) })
    }

    draft = try draft.with_term(term)
  }

  draft
}

fn Draft.says_day(self) -> Bool { @unit is some(:day | :feast_day) }

// Returns what the words could mean, though the feast may not have such a part.
fn Draft.parts(self, feast: Feast) -> List<Part> {
  if @number == :last {
    return if @says_day() { [] } else { [:last_sunday] }
  }

  if @is_after { return @sundays_after(feast) }
  some(:nth(number)) = @number else {
    needs_sunday = @unit == :sunday and not feast.falls_on.is_always_sunday()
    return [if needs_sunday { :on_sunday } else { :day(1) }]
  }

  match @unit {
    some(:sunday) => [:sunday(number)]
    some(:day | :feast_day) => [:day(number)]
    // "2 Pasch." is Easter Monday, or the second Sunday after Easter.
    none => if feast.days > 1 { [:day(number), :sunday(number)] } else { [:sunday(number)] }
  }
}

fn Draft.sundays_after(self, feast: Feast) -> List<Part> {
  if @says_day() or (@unit is none and @number is none) { return [] }
  if @number is none and feast.sundays is none { return [:next_sunday] }
  is_own_first_sunday = feast.sundays?.counting == :of
  some(:nth(number)) = @number else return [:sunday(if is_own_first_sunday { 2 } else { 1 })]

  // To the letter, "Dom. 2 p. Adv." is the third Sunday of Advent, but scribes often meant the
  // second.
  if is_own_first_sunday and number > 0 and Number.of(number + 1) is some(next) {
    [:sunday(number), :sunday(next)]
  } else {
    [:sunday(number)]
  }
}

// Whether the words name this occasion, by the rules in NOTES.md.
spec fn Draft.names(self, occasion: Occasion) -> Bool {
  Occasion { feast, part } = occasion
  is_own_first_sunday = feast.sundays is some(series) and series.counting is :of
  says_day = @unit == :day or @unit == :feast_day
  @feast == feast and match (part, @number) {
    (:last_sunday, some(:last)) => not says_day
    (:last_sunday, _) | (_, some(:last)) => false
    (:on_sunday, none) =>
      @unit == :sunday and not @is_after and not feast.falls_on.is_always_sunday()
    (:next_sunday, none) => @unit == :sunday and @is_after
    (:on_sunday | :next_sunday, some(_)) => false
    (:kept_on_sunday, _) => false  // It depends on the year, so `Year.as_kept` adds it.
    (:day(day), none) =>
      day == 1 and not @is_after and (@unit != :sunday or feast.falls_on.is_always_sunday())
    (:day(day), some(:nth(written))) =>
      day == written and not @is_after and (says_day or (@unit is none and feast.days > 1))
    (:sunday(sunday), none) => @unit == :sunday
      and @is_after
      and sunday == if is_own_first_sunday { 2 } else { 1 }
    (:sunday(sunday), some(:nth(written))) => not says_day
      and (sunday == written
        or (@is_after and is_own_first_sunday and written > 0 and sunday == written + 1))
  }
}

fn Draft.occasions(self) -> List<Occasion> {
  claim every occasion: Occasion { result.has(occasion) == @names(occasion) }

  // The harm: one of an abbreviation's feasts is passed over, so that another looks certain. Only a
  // number can rule a feast out, or an "after" with no "Sunday".
  claim if @feast is some(feast) and @number is none and (@unit == :sunday or not @is_after) {
    any occasion in result { occasion.feast == feast }
  }

  feast = @feast else return []
  @parts(feast).filter(part => feast.has(part)).map(part => Occasion { feast, part })
}

// The claims about readings are about every Occasion, so they'd all stay true if `Feast.has` left
// out a part. This says that a number is never passed over if the feast's row allows it.
pub proof fn a_number_is_read(draft: Draft, feast: Feast, number: Number) {
  require draft.feast == feast and draft.number == :nth(number)

  claim if draft.unit is some(:day | :feast_day)
      and not draft.is_after
      and 1 <= number <= feast.days {
    any occasion in draft.occasions() { occasion.part == :day(number) }
  }

  claim if draft.unit is none | some(:sunday) and feast.sundays is not none {
    any occasion in draft.occasions() { occasion.part == :sunday(number) }
  }
}

// The harms: a Sunday is given a weekday's date, or "the Sunday after" isn't the next one.
pub proof fn a_sunday_is_the_right_one(year: Year, draft: Draft, occasion: Occasion) {
  require draft.names(occasion) and draft.unit == :sunday

  claim if year.find(occasion) is :on(day) { time.Date.from_day_number(day).weekday() == 7 }
  claim if draft.is_after and draft.number is none and year.find(occasion) is :on(day) {
    year.find(Occasion { ..occasion, part: :day(1) }) is :on(feast_day)
      and feast_day < day <= feast_day + 7
  }
}

// A count, as a phrase words it. `feria` is the 2 of "Fer. 2 post".
data Lead { count: Count, feria: Number? = none, needs_bare_feast: Bool = false }
  where feria is none or not needs_bare_feast

// Returns the count that these terms spell.
fn lead_of(terms: [Term]) -> Lead? {
  match terms {
    [:count(count)] => Lead { count, needs_bare_feast: count is :octave }
    // Or else "Julafton 2" would be the day before the 2nd day of Christmas.
    [:eve] => Lead { count: :day_before, needs_bare_feast: true }
    [:weekday(weekday), :after] => Lead { count: :after(weekday) }
    [:weekday(weekday), :before] => Lead { count: :before(weekday) }
    [:unit(:sunday), :before] => Lead { count: :before(7) }
    [:feria, :number(:nth(feria)), last] | [:number(:nth(feria)), :feria, last] => {
      weekday = try Workday.of(feria - 1)  // The first feria is Sunday.
      match last {
        :after => Lead { count: :after(weekday), feria }
        :before => Lead { count: :before(weekday) }
        else => none
      }
    }
    else => none
  }
}

const longest_count = 3

// What a plain date such as "d. 3 Maj" has said so far, in any order.
data DateDraft {
  says_day: Bool = false,
  says_sunday: Bool = false,
  day: PlainDay? = none,
  month: Month? = none,
}

// Whether a plain date would have two of a kind. It can have both "day" and "Sunday".
spec fn repeats(earlier: Term, term: Term) -> Bool {
  match term {
    :number(_) => earlier is :number(_)
    :month(_) => earlier is :month(_)
    else => earlier == term
  }
}

spec fn DateDraft.says(self, term: Term) -> Bool {
  match term {
    :unit(:day) => @says_day
    :unit(:sunday) => @says_sunday
    :number(:nth(number)) => @day is some(:nth(day)) and day == number
    :number(:last) => @day == :last
    :month(month) => @month == month
    else => false
  }
}

spec fn DateDraft.has_room_for(self, term: Term) -> Bool {
  match term {
    :unit(:day) => not @says_day
    :unit(:sunday) => not @says_sunday
    :number(:nth(number)) => @day is none and 1 <= number <= 31
    :number(:last) => @day is none
    :month(_) => @month is none
    else => false
  }
}

// Returns none if the term makes no sense here.
fn DateDraft.with_term(self, term: Term) -> DateDraft? {
  match term {
    :unit(:day) if not @says_day => DateDraft { ..self, says_day: true }
    :unit(:sunday) if not @says_sunday => DateDraft { ..self, says_sunday: true }
    :number(:nth(day)) if @day is none => DateDraft { ..self, day: :nth(try DayOfMonth.of(day)) }
    :number(:last) if @day is none => DateDraft { ..self, day: :last }
    :month(month) if @month is none => DateDraft { ..self, month }
    else => none
  }
}

// Adds the terms of one spelling.
fn DateDraft.with_terms(self, terms: [Term]) -> DateDraft? {
  claim (result is not none) == every at in 0..terms.size {
    @has_room_for(terms[at])
      and (every i in 0..at { not repeats(terms[i], terms[at]) })
      and not (terms[at] is :number(_) and terms.has(:unit(:day)))
  }

  // No word is passed over, and nothing is added.
  claim if result is some(longer) {
    every term: Term { longer.says(term) == (@says(term) or terms.has(term)) }
  }

  // A word such as "Annandag" names a day of a feast, so "Annandag Jul" isn't 2 July.
  if terms.has(:unit(:day)) and terms.any(term => term is :number(_)) { return none }

  var draft = self
  for at, term in terms {
    invariant every next: Term {
      draft.has_room_for(next)
        == (@has_room_for(next) and every i in 0..at { not repeats(terms[i], next) })
    }

    draft = try draft.with_term(term)
  }

  draft
}

spec fn DateDraft.means(self, reading: Reading) -> Bool {
  match reading {
    :plain(date) => @month == date.month and @day == date.day and not @says_sunday
    :plain_on_sunday(date) => @month == date.month and @day == date.day and @says_sunday
    :named(_) | :counted(_, _) => false
  }
}

fn DateDraft.readings(self) -> List<Reading> {
  (some(month), some(day)) = (@month, @day) else return []
  date = PlainDate { month, day }
  [if @says_sunday { :plain_on_sunday(date) } else { :plain(date) }]
}

// One way to take the words so far. A phrase is counted, uncounted or a plain date from its first
// word on, so there are three to begin.
type Parse =
  | opening(List<Term>)  // These terms may yet become a count.
  | whole(Lead?, Draft)  // The draft is the starting day, if there's a count.
  | plain(DateDraft)

fn Parse.starts() -> List<Parse> { [:opening([]), :whole(none, Draft {}), :plain(DateDraft {})] }

// Returns none if the terms make no sense here.
fn Parse.with_terms(self, terms: [Term]) -> Parse? {
  if terms.is_empty() { return self }
  match self {
    :opening(earlier) => open_with(earlier + terms)
    :whole(lead, draft) => :whole(lead, try draft.with_terms(terms))
    :plain(draft) => :plain(try draft.with_terms(terms))
  }
}

// The claims about readings call `Parse.with_terms`, so this says what it does. A count stays as it
// is, and an uncounted phrase is read as if there were no counts.
pub proof fn terms_are_added(parse: Parse, terms: [Term]) {
  require terms.size > 0

  claim match parse {
    :opening(earlier) => if earlier.size + terms.size <= 1 << 48 {
      parse.with_terms(terms) == open_with(earlier + terms)
    }
    :whole(lead, draft) => if draft.with_terms(terms) is some(longer) {
      parse.with_terms(terms) == :whole(lead, longer)
    } else {
      parse.with_terms(terms) is none
    }
    :plain(draft) => if draft.with_terms(terms) is some(longer) {
      parse.with_terms(terms) == :plain(longer)
    } else {
      parse.with_terms(terms) is none
    }
  }
}

// Reads the first terms of a counted phrase.
fn open_with(terms: [Term]) -> Parse? {
  // The terms are one whole count, and then the start of an uncounted phrase.
  claim every lead: Lead?, draft: Draft {
    (result == :whole(lead, draft))
      == (lead is not none and any length in 0..=terms.size {
        lead_of(terms[..length]) == lead and Draft {}.with_terms(terms[length..]) == draft
      })
  }

  // The harm: terms are given up on, though more would have made them a count.
  claim every lead_terms: List<Term> {
    if lead_of(lead_terms) is not none
        and terms.size < lead_terms.size
        and terms.is_prefix_of(lead_terms) {
      result is some(:opening(kept)) and kept == terms
    }
  }

  for length in 1..=min(terms.size, longest_count) {
    lead = lead_of(terms[..length]) else continue
    return :whole(lead, try Draft {}.with_terms(terms[length..]))
  }

  if terms.size >= longest_count or terms.any(term => term is :feast(_)) { return none }
  :opening(terms)
}

// Whether the words have this reading, by the rules in NOTES.md.
spec fn Parse.means(self, reading: Reading) -> Bool {
  if self is :plain(draft) { return draft.means(reading) }
  :whole(lead, draft) = self else return false
  is_bare_feast = draft.unit is none and draft.number is none and not draft.is_after
  match reading {
    :named(occasion) if lead is none => draft.names(occasion)
    :named(occasion) => lead?.feria is some(number)
      and occasion.part == :day(number)
      and draft.feast == occasion.feast
      and draft.number is none
      and draft.unit != :sunday
      and not draft.is_after
    :counted(count, start) => lead?.count == count
      and draft.names(start)
      and (is_bare_feast or lead?.needs_bare_feast != true)
    :plain(_) | :plain_on_sunday(_) => false
  }
}

fn Parse.readings(self) -> List<Reading> {
  claim every reading: Reading { result.has(reading) == @means(reading) }

  match self {
    :whole(none, draft) => draft.occasions().map(occasion => Reading.named(occasion))
    :whole(some(lead), draft) => lead.readings(draft)
    :plain(draft) => draft.readings()
    :opening(_) => []
  }
}

fn Lead.readings(self, draft: Draft) -> List<Reading> {
  says_more = draft.unit is not none or draft.number is not none or draft.is_after
  if says_more and @needs_bare_feast { return [] }
  counted = draft.occasions().map(start => Reading.counted(@count, start))
  number = @feria else return counted
  occasion = draft.day_of_feast(number) else return counted
  counted + [Reading.named(occasion)]
}

// "Fer. 2 p. Nativ." is also the 2nd day of Christmas. Returns none unless the draft is just a
// feast, and one that lasts that long.
fn Draft.day_of_feast(self, number: Number) -> Occasion? {
  feast = try @feast
  if @number is not none or @unit == :sunday or @is_after { return none }
  if feast.has(:day(number)) { Occasion { feast, part: :day(number) } } else { none }
}

// Returns whether a phrase that has these terms in a row could name a day. It has to be a plain
// date or another uncounted one, unless they have a term that only a count can have.
pub fn can_name_a_day(terms: [Term], all: [Feast]) -> Bool {
  if DateDraft {}.with_terms(terms) is not none { return true }
  if terms.all(term => term is :unit(_) | :after | :number(_) | :feast(_)) {
    return can_be_finished(Parse.whole(none, Draft {}).with_terms(terms), all)
  }

  // These supply whatever the count lacks.
  heads: List<List<Term>> = [[], [:weekday(1)], [:feria], [:number(:nth(2))]]
  tails: List<List<Term>> = [[], [:before]]
  heads.any(head => tails.any(tail => can_be_finished(open_with(copy head + terms + tail), all)))
}

// Adding a feast, and perhaps a unit, is enough to find out, since a number or an "after" never
// mends a phrase that has both.
fn can_be_finished(parse: Parse?, all: [Feast]) -> Bool {
  some(:whole(lead, draft)) = parse else return false
  units: List<Unit?> = [none, :sunday, :day]
  all.any(feast => units.any(unit => {
    whole = Draft { ..draft, unit: draft.unit else unit, feast: draft.feast else feast }
    not Parse.whole(lead, whole).readings().is_empty()
  }))
}

// Whether the first `length` words can be cut into runs, and each run given a sense that the
// glossary allows, so that together they say `parse`.
spec fn can_say(known: Glossary, words: [Word], length: Int, parse: Parse) -> Bool {
  decreases length

  if length <= 0 or length > words.size {
    return length == 0
      and (parse == :opening([])
        or parse == :whole(none, Draft {})
        or parse == :plain(DateDraft {}))
  }

  any sense: Sense, earlier: Parse {
    known.allows(words[..length], sense)
      and can_say(known, words, length - sense.length, earlier)
      and earlier.with_terms(sense.terms) == parse
  }
}

// Choices that say the same are merged at each word, so the work doesn't multiply with each
// ambiguous one.
fn parses_of(known: Glossary, words: [Word]) -> Set<Parse> {
  claim every parse: Parse {
    result.has(parse) == can_say(known, words, words.size, parse)
  }

  var by_length: List<Set<Parse>> = [Set.of(Parse.starts())]
  for at in 0..words.size {
    invariant by_length.size == at + 1
    invariant every length in 0..=at, parse: Parse {
      by_length[length].has(parse) == can_say(known, words, length, parse)
    }

    by_length.push(next_parses(by_length, known.senses_of_last(words[..at + 1])))
  }

  by_length[words.size]
}

spec fn follows(by_length: [Set<Parse>], sense: Sense, parse: Parse) -> Bool {
  sense.length <= by_length.size and any earlier in by_length[by_length.size - sense.length] {
    earlier.with_terms(sense.terms) == parse
  }
}

// `by_length[n]` has the parses of the first n words. Returns those for one more word.
fn next_parses(by_length: [Set<Parse>], senses: [Sense]) -> Set<Parse> {
  claim every parse: Parse {
    result.has(parse) == any sense in senses { follows(by_length, sense, parse) }
  }

  // Most words have one sense, and then there's nothing to merge.
  if senses is [only] {
    return continued(by_length[by_length.size - only.length], only.terms)
  }

  var parses = Set<Parse>()
  for at, sense in senses {
    invariant every parse: Parse {
      parses.has(parse) == any i in 0..at { follows(by_length, senses[i], parse) }
    }

    parses.add_all(continued(by_length[by_length.size - sense.length], sense.terms))
  }

  parses
}

fn continued(parses: Set<Parse>, terms: [Term]) -> Set<Parse> {
  claim every parse: Parse {
    result.has(parse) == any earlier in parses { earlier.with_terms(terms) == parse }
  }

  if terms.is_empty() { return parses }  // A filler changes nothing.

  var longer = Set<Parse>()
  for earlier in parses {
    if earlier.with_terms(terms) is some(parse) { longer.add(parse) }
  }

  longer
}

// Whether some choice of the glossary's meanings makes these words have this reading.
pub spec fn is_reading(known: Glossary, words: [Word], reading: Reading) -> Bool {
  any parse: Parse {
    can_say(known, words, words.size, parse) and parse.means(reading)
  }
}

// Every reading that the glossary allows is found, and no other.
fn readings_of(known: Glossary, words: [Word]) -> Set<Reading> {
  claim every reading: Reading { result.has(reading) == is_reading(known, words, reading) }

  var readings = Set<Reading>()
  for parse in parses_of(known, words) { readings.extend(parse.readings()) }
  readings
}

// Returns the first word that isn't part of any spelling.
fn find_unknown(known: Glossary, words: [Word]) -> Text? {
  var unknown: Text? = none, known_from = words.size
  for at, word in reverse words {
    for sense in known.senses_of_last(words[..at + 1]) {
      known_from = min(known_from, at + 1 - sense.length)
    }

    if at < known_from { unknown = word.text }
  }

  unknown
}

// Returns each reading once.
pub fn read(known: Glossary, text: Str) -> List<Reading> fails Error {
  claim succeeds == any reading: Reading { is_reading(known, splitting.split(text), reading) }
  claim if succeeds {
    every reading: Reading {
      result.has(reading) == is_reading(known, splitting.split(text), reading)
    }
  }

  claim if succeeds {
    every i in 0..result.size, j in 0..i { result[j] != result[i] }
  }

  words = splitting.split(text)
  readings = readings_of(known, words)
  if not readings.is_empty() { return readings.keys() }
  fail :unknown_word(find_unknown(known, words) else fail :unreadable)
}
