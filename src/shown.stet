// Which of a phrase's findings are shown: all of them, except that a plain date that has a day
// isn't also said to be absent.
import ./almanac { Year }
import ./findings { Finding, gives }
import ./phrase { is_reading }
import ./readings { Reading }
import ./splitting
import ./tables { Tables }

// Whether some reading of the phrase gives this finding in the year.
pub spec fn is_finding(tables: Tables, year: Year, text: Str, found: Finding) -> Bool {
  opaque

  any reading: Reading {
    is_reading(tables.glossary, splitting.split(text), reading)
      and gives(tables.almanac, year, reading, found)
  }
}

// Whether the finding has a line of its own in the answer.
pub spec fn is_shown(tables: Tables, year: Year, text: Str, found: Finding) -> Bool {
  opaque

  is_finding(tables, year, text, found) and not any other: Finding {
    is_finding(tables, year, text, other) and overrules(other, found)
  }
}

pub fn find_phrase(tables: Tables, year: Year, text: Str) -> List<Finding> fails phrase.Error {
  claim every found: Finding {
    is_shown(tables, year, text, found) == (succeeds and result.has(found))
  }

  claim if succeeds {
    every found in result {
      if found.outcome is :on(day) { year.includes(day) }
    }
  }

  all = findings.find_all(tables.almanac, year, phrase.read(tables.glossary, text))
  prove every found: Finding { is_finding(tables, year, text, found) == all.has(found) }
  without_overruled(all)
}

// The harm: one plain date has two lines.
pub proof fn a_plain_date_has_one_line(
  tables: Tables,
  year: Year,
  text: Str,
  found: Finding,
  other: Finding,
) {
  require is_shown(tables, year, text, found) and is_shown(tables, year, text, other)

  claim if found.reading is :plain(_) and found.reading == other.reading { found == other }
}

// Whether `found` is a plain date's day, and `other` says that the same date is absent. "D. 3 Maj"
// can have both, since "D." is "Sunday" as well as "day".
spec fn overrules(found: Finding, other: Finding) -> Bool {
  found.reading is :plain(_)
    and found.reading == other.reading
    and found.outcome is :on(_)
    and other.outcome is :absent(_)
}

fn without_overruled(take all: List<Finding>) -> List<Finding> {
  claim every found: Finding {
    result.has(found)
      == ((old all).has(found) and not any other in old all { overrules(other, found) })
  }

  dated = all.filter(found => found.reading is :plain(_) and found.outcome is :on(_))
  all.retain(
    found => found.outcome is :on(_) or not dated.any(other => other.reading == found.reading)
  )
  all
}
