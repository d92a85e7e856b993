// The grammar of a plain date, such as "d. 3 Maj".
import ../glossary { Term }
import ../plain_dates { PlainDate, PlainDay }
import ../readings { Reading }
import ../written { DayOfMonth, Month }

// What a plain date has said so far, in any order.
pub data DateDraft {
  says_day: Bool = false,
  says_sunday: Bool = false,
  day: PlainDay? = none,
  month: Month? = none,
}

// Whether a plain date would have two of a kind. It can have both "day" and "Sunday".
spec fn repeats(earlier: Term, term: Term) -> Bool {
  match term {
    :number(_) => earlier is :number(_)
    :month(_) => earlier is :month(_)
    else => earlier == term
  }
}

spec fn DateDraft.says(self, term: Term) -> Bool {
  match term {
    :unit(:day) => @says_day
    :unit(:sunday) => @says_sunday
    :number(:nth(number)) => @day is some(:nth(day)) and day == number
    :number(:last) => @day == :last
    :month(month) => @month == month
    else => false
  }
}

spec fn DateDraft.has_room_for(self, term: Term) -> Bool {
  match term {
    :unit(:day) => not @says_day
    :unit(:sunday) => not @says_sunday
    :number(:nth(number)) => @day is none and 1 <= number <= 31
    :number(:last) => @day is none
    :month(_) => @month is none
    else => false
  }
}

// Returns none if the term makes no sense here, as a `feast_day` never does.
fn DateDraft.with_term(self, term: Term) -> DateDraft? {
  match term {
    :unit(:day) if not @says_day => DateDraft { ..self, says_day: true }
    :unit(:sunday) if not @says_sunday => DateDraft { ..self, says_sunday: true }
    :number(:nth(day)) if @day is none => DateDraft { ..self, day: :nth(try DayOfMonth.of(day)) }
    :number(:last) if @day is none => DateDraft { ..self, day: :last }
    :month(month) if @month is none => DateDraft { ..self, month }
    else => none
  }
}

pub fn DateDraft.with_terms(self, terms: [Term]) -> DateDraft? {
  claim (result is not none) == every at in 0..terms.size {
    @has_room_for(terms[at]) and every i in 0..at { not repeats(terms[i], terms[at]) }
  }

  // No word is passed over, and nothing is added.
  claim if result is some(longer) {
    every term: Term { longer.says(term) == (@says(term) or terms.has(term)) }
  }

  var draft = self
  for at, term in terms {
    invariant every next: Term {
      draft.has_room_for(next)
        == (@has_room_for(next) and every i in 0..at { not repeats(terms[i], next) })
    }

    draft = try draft.with_term(term)
  }

  draft
}

// The harm: a word for a day of a feast, such as "dag" or "Annandag", is taken for a month's day.
pub proof fn a_feast_day_is_no_plain_date(draft: DateDraft, terms: [Term]) {
  require terms.has(:unit(:feast_day))
    or (terms.has(:unit(:day)) and any term in terms { term is :number(_) })

  claim draft.with_terms(glossary.mark_feast_day(terms)) is none
}

pub spec fn DateDraft.means(self, reading: Reading) -> Bool {
  match reading {
    :plain(date) => @month == date.month and @day == date.day and not @says_sunday
    :plain_on_sunday(date) => @month == date.month and @day == date.day and @says_sunday
    :named(_) | :counted(_, _) => false
  }
}

pub fn DateDraft.readings(self) -> List<Reading> {
  (some(month), some(day)) = (@month, @day) else return []
  date = PlainDate { month, day }
  [if @says_sunday { :plain_on_sunday(date) } else { :plain(date) }]
}
