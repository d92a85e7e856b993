// The grammar of a counted phrase, such as "Fer. 4 p. Oculi": one count, and then an uncounted
// phrase, which is its starting day.
import ../counts { Count }
import ../feasts { Number }
import ../glossary { Term }
import ../readings { Reading }
import ../week { Workday }
import ./uncounted { Draft }

// A count, as a phrase words it. `feria` is the 2 of "Fer. 2 post".
pub data Lead { count: Count, feria: Number? = none, needs_bare_feast: Bool = false }
  where feria is none or not needs_bare_feast

// Returns the count that these terms spell. A new count may need a head or a tail in
// `can_name_a_day`.
pub fn lead_of(terms: [Term]) -> Lead? {
  match terms {
    [:count(count)] => Lead { count, needs_bare_feast: count is :octave }
    // Or else "Julafton 2" would be the day before the 2nd day of Christmas.
    [:eve] => Lead { count: :day_before, needs_bare_feast: true }
    [:weekday(weekday), :after] => Lead { count: :after(weekday) }
    [:weekday(weekday), :before] => Lead { count: :before(weekday) }
    [:unit(:sunday), :before] => Lead { count: :before(7) }
    [:feria, :number(:nth(feria)), last] | [:number(:nth(feria)), :feria, last] => {
      weekday = try Workday.of(feria - 1)  // The first feria is Sunday.
      match last {
        :after => Lead { count: :after(weekday), feria }
        :before => Lead { count: :before(weekday) }
        else => none
      }
    }
    else => none
  }
}

pub const longest_count = 3

pub fn Lead.readings(self, draft: Draft) -> List<Reading> {
  says_more = draft.unit is not none or draft.number is not none or draft.is_after
  if says_more and @needs_bare_feast { return [] }
  counted = draft.occasions().map(start => Reading.counted(@count, start))
  number = @feria else return counted
  occasion = draft.day_of_feast(number) else return counted
  counted + [Reading.named(occasion)]
}
