// Joins the three grammars, so that the search can follow all of them in one pass over the words.
import ../glossary { Term }
import ../readings { Reading }
import ./counted { Lead, lead_of, longest_count }
import ./plain { DateDraft }
import ./uncounted { Draft }

// One way to take the words so far. A phrase is counted, uncounted or a plain date from its first
// word on, so there are three to begin.
pub type Parse =
  | opening(List<Term>)  // These terms may yet become a count.
  | whole(Lead?, Draft)  // The draft is the starting day, if there's a count.
  | plain(DateDraft)

pub fn Parse.starts() -> List<Parse> {
  [:opening([]), :whole(none, Draft {}), :plain(DateDraft {})]
}

// Returns none if the terms make no sense here.
pub fn Parse.with_terms(self, terms: [Term]) -> Parse? {
  if terms.is_empty() { return self }
  match self {
    :opening(earlier) => open_with(earlier + terms)
    :whole(lead, draft) => :whole(lead, try draft.with_terms(terms))
    :plain(draft) => :plain(try draft.with_terms(terms))
  }
}

// The claims about readings call `Parse.with_terms`, so this says what it does. A count stays as it
// is, and an uncounted phrase is read as if there were no counts.
pub proof fn terms_are_added(parse: Parse, terms: [Term]) {
  require terms.size > 0

  claim match parse {
    :opening(earlier) => if earlier.size + terms.size <= 1 << 48 {
      parse.with_terms(terms) == open_with(earlier + terms)
    }
    :whole(lead, draft) => if draft.with_terms(terms) is some(longer) {
      parse.with_terms(terms) == :whole(lead, longer)
    } else {
      parse.with_terms(terms) is none
    }
    :plain(draft) => if draft.with_terms(terms) is some(longer) {
      parse.with_terms(terms) == :plain(longer)
    } else {
      parse.with_terms(terms) is none
    }
  }
}

// Reads the first terms of a counted phrase.
pub fn open_with(terms: [Term]) -> Parse? {
  // The terms are one whole count, and then the start of an uncounted phrase.
  claim every lead: Lead?, draft: Draft {
    (result == :whole(lead, draft))
      == (lead is not none and any length in 0..=terms.size {
        lead_of(terms[..length]) == lead and Draft {}.with_terms(terms[length..]) == draft
      })
  }

  // The harm: terms are given up on, though more would have made them a count.
  claim every lead_terms: List<Term> {
    if lead_of(lead_terms) is not none
        and terms.size < lead_terms.size
        and terms.is_prefix_of(lead_terms) {
      result is some(:opening(kept)) and kept == terms
    }
  }

  for length in 1..=min(terms.size, longest_count) {
    lead = lead_of(terms[..length]) else continue
    return :whole(lead, try Draft {}.with_terms(terms[length..]))
  }

  if terms.size >= longest_count or terms.any(term => term is :feast(_)) { return none }
  :opening(terms)
}

// Whether the words have this reading, by the rules under "Ordinary phrases", "Counted phrases" and
// "Plain dates" in README.md and NOTES.md.
pub spec fn Parse.means(self, reading: Reading) -> Bool {
  if self is :plain(draft) { return draft.means(reading) }
  :whole(lead, draft) = self else return false
  is_bare_feast = draft.unit is none and draft.number is none and not draft.is_after
  match reading {
    :named(occasion) if lead is none => draft.names(occasion)
    :named(occasion) => lead?.feria is some(number)
      and occasion.part == :day(number)
      and draft.feast == occasion.feast
      and draft.number is none
      and draft.unit != :sunday
      and not draft.is_after
    :counted(count, start) => lead?.count == count
      and draft.names(start)
      and (is_bare_feast or lead?.needs_bare_feast != true)
    :plain(_) | :plain_on_sunday(_) => false
  }
}

pub fn Parse.readings(self) -> List<Reading> {
  claim every reading: Reading { result.has(reading) == @means(reading) }

  match self {
    :whole(none, draft) => draft.occasions().map(occasion => Reading.named(occasion))
    :whole(some(lead), draft) => lead.readings(draft)
    :plain(draft) => draft.readings()
    :opening(_) => []
  }
}
