// The grammar of an uncounted phrase, such as "Dom. 3 p. Trin.", which names a feast or one of its
// days or Sundays.
import time
import ../almanac { Year }
import ../feasts { Feast, Number, Occasion, Part }
import ../glossary { Ordinal, Term, Unit }

// What an uncounted phrase has said so far. Scribes put the parts in any order, but each only once.
pub data Draft {
  unit: Unit? = none,
  number: Ordinal? = none,
  is_after: Bool = false,
  feast: Feast? = none,
}

spec fn Draft.says(self, term: Term) -> Bool {
  match term {
    :unit(unit) => @unit == unit
    :number(number) => @number == number
    :after => @is_after
    :feast(feast) => @feast == feast
    else => false
  }
}

// Whether `earlier` rules `term` out: each kind comes once, and "after" can't follow the feast.
spec fn rules_out(earlier: Term, term: Term) -> Bool {
  match term {
    :unit(_) => earlier is :unit(_)
    :number(_) => earlier is :number(_)
    :after => earlier is :after | :feast(_)
    :feast(_) => earlier is :feast(_)
    else => true
  }
}

spec fn Draft.has_room_for(self, term: Term) -> Bool {
  match term {
    :unit(_) => @unit is none
    :number(_) => @number is none
    :after => not @is_after and @feast is none
    :feast(_) => @feast is none
    else => false
  }
}

// Whether the last thing said before `terms[at]` is "after".
spec fn Draft.awaits_feast(self, terms: [Term], at: Int) -> Bool {
  if at == 0 { @is_after and @feast is none } else { terms.get(at - 1) == :after }
}

// Whether a phrase that has said this much, and then the terms before it, can have `terms[at]`.
spec fn Draft.accepts(self, terms: [Term], at: Int) -> Bool {
  term = terms.get(at) else return false
  @has_room_for(term)
    and (term is :feast(_) or not @awaits_feast(terms, at))
    and every i in 0..at { not rules_out(terms[i], term) }
}

// Returns none if the term makes no sense here.
fn Draft.with_term(self, term: Term) -> Draft? {
  // The feast comes straight after "post", so "Dom. p. 3 Trin." isn't taken for "Dom. 3 p. Trin.".
  if @is_after and @feast is none and term is not :feast(_) { return none }
  match term {
    :unit(unit) if @unit is none => Draft { ..self, unit }
    :number(number) if @number is none => Draft { ..self, number }
    :after if @feast is none => Draft { ..self, is_after: true }
    :feast(feast) if @feast is none => Draft { ..self, feast }
    else => none
  }
}

pub fn Draft.with_terms(self, terms: [Term]) -> Draft? {
  claim (result is not none) == every at in 0..terms.size { @accepts(terms, at) }

  // No word is passed over, and nothing is added.
  claim if result is some(longer) {
    every term: Term { longer.says(term) == (@says(term) or terms.has(term)) }
  }

  var draft = self
  for at, term in terms {
    invariant (draft.is_after and draft.feast is none) == @awaits_feast(terms, at)
    invariant every next: Term {
      draft.has_room_for(next)
        == (@has_room_for(next) and every i in 0..at { not rules_out(terms[i], next) })
    }

    draft = try draft.with_term(term)
  }

  draft
}

// Beside a feast, either kind of day is one of the feast's.
fn Draft.says_any_day(self) -> Bool { @unit is some(:day | :feast_day) }

// Returns what the words could mean, though the feast may not have such a part.
fn Draft.parts(self, feast: Feast) -> List<Part> {
  if @number == :last {
    return if @says_any_day() { [] } else { [:last_sunday] }
  }

  if @is_after { return @sundays_after(feast) }
  some(:nth(number)) = @number else {
    needs_sunday = @unit == :sunday and not feast.falls_on.is_always_sunday()
    return [if needs_sunday { :on_sunday } else { :day(1) }]
  }

  match @unit {
    some(:sunday) => [:sunday(number)]
    some(:day | :feast_day) => [:day(number)]
    // "2 Pasch." is Easter Monday, or the second Sunday after Easter.
    none => if feast.days > 1 { [:day(number), :sunday(number)] } else { [:sunday(number)] }
  }
}

fn Draft.sundays_after(self, feast: Feast) -> List<Part> {
  if @says_any_day() or (@unit is none and @number is none) { return [] }
  if @number is none and feast.sundays is none { return [:next_sunday] }
  is_own_first_sunday = feast.sundays?.counting == :of
  some(:nth(number)) = @number else return [:sunday(if is_own_first_sunday { 2 } else { 1 })]

  // To the letter, "Dom. 2 p. Adv." is the third Sunday of Advent, but scribes often meant the
  // second.
  if is_own_first_sunday and number > 0 and Number.of(number + 1) is some(next) {
    [:sunday(number), :sunday(next)]
  } else {
    [:sunday(number)]
  }
}

// Whether the words name this occasion, by the rules under "Ordinary phrases" in README.md and
// NOTES.md.
pub spec fn Draft.names(self, occasion: Occasion) -> Bool {
  Occasion { feast, part } = occasion
  is_own_first_sunday = feast.sundays is some(series) and series.counting is :of
  says_any_day = @unit == :day or @unit == :feast_day
  @feast == feast and match (part, @number) {
    (:last_sunday, some(:last)) => not says_any_day
    (:last_sunday, _) | (_, some(:last)) => false
    (:on_sunday, none) =>
      @unit == :sunday and not @is_after and not feast.falls_on.is_always_sunday()
    (:next_sunday, none) => @unit == :sunday and @is_after
    (:on_sunday | :next_sunday, some(_)) => false
    (:kept_on_sunday, _) => false  // It depends on the year, so `Year.as_kept` adds it.
    (:day(day), none) =>
      day == 1 and not @is_after and (@unit != :sunday or feast.falls_on.is_always_sunday())
    (:day(day), some(:nth(written))) =>
      day == written and not @is_after and (says_any_day or (@unit is none and feast.days > 1))
    (:sunday(sunday), none) => @unit == :sunday
      and @is_after
      and sunday == if is_own_first_sunday { 2 } else { 1 }
    (:sunday(sunday), some(:nth(written))) => not says_any_day
      and (sunday == written
        or (@is_after and is_own_first_sunday and written > 0 and sunday == written + 1))
  }
}

pub fn Draft.occasions(self) -> List<Occasion> {
  claim every occasion: Occasion { result.has(occasion) == @names(occasion) }

  // The harm: one of an abbreviation's feasts is passed over, so that another looks certain. Only a
  // number can rule a feast out, or an "after" with no "Sunday".
  claim if @feast is some(feast) and @number is none and (@unit == :sunday or not @is_after) {
    any occasion in result { occasion.feast == feast }
  }

  feast = @feast else return []
  @parts(feast).filter(part => feast.has(part)).map(part => Occasion { feast, part })
}

// "Fer. 2 p. Nativ." is also the 2nd day of Christmas. Returns none unless the draft is just a
// feast, and one that lasts that long.
pub fn Draft.day_of_feast(self, number: Number) -> Occasion? {
  feast = try @feast
  if @number is not none or @unit == :sunday or @is_after { return none }
  if feast.has(:day(number)) { Occasion { feast, part: :day(number) } } else { none }
}

// The claims about readings are about every Occasion, so they'd all stay true if `Feast.has` left
// out a part. This says that a number is never passed over if the feast's row allows it.
pub proof fn a_number_is_read(draft: Draft, feast: Feast, number: Number) {
  require draft.feast == feast and draft.number == :nth(number)

  claim if draft.unit is some(:day | :feast_day)
      and not draft.is_after
      and 1 <= number <= feast.days {
    any occasion in draft.occasions() { occasion.part == :day(number) }
  }

  claim if draft.unit is none | some(:sunday) and feast.sundays is not none {
    any occasion in draft.occasions() { occasion.part == :sunday(number) }
  }
}

// The harms: a Sunday is given a weekday's date, or "the Sunday after" isn't the next one.
pub proof fn a_sunday_is_the_right_one(year: Year, draft: Draft, occasion: Occasion) {
  require draft.names(occasion) and draft.unit == :sunday

  claim if year.find(occasion) is :on(day) { time.Date.from_day_number(day).weekday() == 7 }
  claim if draft.is_after and draft.number is none and year.find(occasion) is :on(day) {
    year.find(Occasion { ..occasion, part: :day(1) }) is :on(feast_day)
      and feast_day < day <= feast_day + 7
  }
}
