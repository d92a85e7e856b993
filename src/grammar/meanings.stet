// The check at startup that some phrase could use each of the glossary's meanings.
import ../feasts { Feast }
import ../glossary { Term, Unit }
import ./parses { Parse, open_with }
import ./plain { DateDraft }
import ./uncounted { Draft }

// Returns whether a phrase that has these terms in a row could name a day. It has to be a plain
// date or another uncounted one, unless they have a term that only a count can have.
pub fn can_name_a_day(terms: [Term], all: [Feast]) -> Bool {
  if DateDraft {}.with_terms(terms) is not none { return true }
  if terms.all(term => term is :unit(_) | :after | :number(_) | :feast(_)) {
    return can_be_finished(Parse.whole(none, Draft {}).with_terms(terms), all)
  }

  // Otherwise they have to overlap a count, and these supply what it lacks at either end. They're
  // enough because every count of several terms in `lead_of` can end in "before", and all of those
  // counts take the same starting days. So any one way to finish the count will do:
  // - A "before" that comes first needs a weekday, such as Monday.
  // - A number that comes first may need "feria", and a "feria" may need a number, such as 2.
  // - An "after" that comes first would end the count, leaving no place for a count's own term.
  // - A count that stops short needs only "before", since a head can give "feria" its number.
  heads: List<List<Term>> = [[], [:weekday(1)], [:feria], [:number(:nth(2))]]
  tails: List<List<Term>> = [[], [:before]]
  heads.any(head => tails.any(tail => can_be_finished(open_with(copy head + terms + tail), all)))
}

// Adding a feast, and perhaps a unit, is enough to find out, since a number or an "after" never
// mends a phrase that has both.
fn can_be_finished(parse: Parse?, all: [Feast]) -> Bool {
  some(:whole(lead, draft)) = parse else return false
  units: List<Unit?> = [none, :sunday, :day]
  all.any(feast => units.any(unit => {
    whole = Draft { ..draft, unit: draft.unit else unit, feast: draft.feast else feast }
    not Parse.whole(lead, whole).readings().is_empty()
  }))
}
