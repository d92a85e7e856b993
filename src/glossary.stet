// Says what the indexers' glossary allows each word of a phrase to mean.
//
// A function whose name ends in `_spec` is the spec of the one that has the rest of its name. Keep
// the two apart, or one slip would change both.
part colon_endings

import ./counts { Count }
import ./feasts { Feast, Number }
import ./numerals { read_number, read_roman }
import ./splitting { Word }
import ./week { Workday }
import ./written { Month }

// A `feast_day` is a day of a feast, and so is no part of a plain date. It's the "dag" of "Femte
// dag Jul", and the day in "Annandag". A `day`, such as "Die", can be of a feast or of a month.
pub type Unit = sunday | day | feast_day

pub type Ordinal = nth(Number) | last

pub type Term =
  | unit(Unit)
  | after
  | number(Ordinal)
  | feast(Feast)
  | month(Month)  // Only a plain date can have one.
  // Only a count can have the rest.
  | weekday(Workday)
  | feria
  | before
  | count(Count)  // one that a single spelling gives
  | eve           // the day before a feast

// One meaning of one spelling. A filler has no terms. Nor does an ordinal's ending, which only
// counts on a number, so that the "a." (ante) in "3 a. Pasch." isn't passed over.
pub data Entry { spelling: List<Word>, terms: List<Term>, is_ending: Bool }
  where spelling.size > 0 and not (terms.has(:unit(:day)) and terms.any(term => term is :number(_)))

// Returns the terms of one spelling as an Entry has them. One that has both a number and "day"
// names a day of a feast, so that "Annandag Jul" isn't 2 July.
pub fn mark_feast_day(terms: [Term]) -> List<Term> {
  claim result.size == terms.size and every at in 0..terms.size {
    is_numbered_day = terms[at] == :unit(:day) and any term in terms { term is :number(_) }
    result[at] == if is_numbered_day { :unit(:feast_day) } else { terms[at] }
  }

  has_number = terms.any(term => term is :number(_))
  terms.map(term => if has_number and term is :unit(:day) { :unit(:feast_day) } else { term })
}

// What a run of `length` words may mean.
pub data Sense { length: Size, terms: List<Term> } where length > 0

pub type Glossary { by_last_word: Map<Text, List<Entry>> = Map() }

pub fn Glossary.new() -> Glossary { Glossary {} }

pub fn Glossary.add(edit self, take entry: Entry) {
  claim every words: List<Word>, each: Entry {
    @lists(words, each)
      == ((old self).lists(words, each) or (each == entry and each.is_spelled_by_spec(words)))
  }

  last_word = entry.spelling[entry.spelling.size - 1].text
  @by_last_word.get_or_insert(last_word, []).push(entry)
}

// Whether the last of these words spell the entry.
spec fn Entry.is_spelled_by_spec(self, words: [Word]) -> Bool {
  start = words.size - @spelling.size
  start >= 0
    and (words[start].on_number is not none or not @is_ending)
    and every i in 0..@spelling.size { words[start + i].text == @spelling[i].text }
}

fn Entry.is_spelled_by(self, words: [Word]) -> Bool {
  claim result == @is_spelled_by_spec(words)

  start = words.size - @spelling.size
  if start < 0 or (@is_ending and words[start].on_number is none) { return false }
  for i, word in @spelling {
    if words[start + i].text != word.text { return false }
  }

  true
}

// Whether the glossary has this entry, and the last of these words spell it.
spec fn Glossary.lists(self, words: [Word], entry: Entry) -> Bool {
  last = words.last() else return false
  @by_last_word.get(last.text) is some(entries)
    and entries.has(entry)
    and entry.is_spelled_by_spec(words)
}

// Whether the entry gives the last of these words this sense.
spec fn Glossary.gives(self, entry: Entry, words: [Word], sense: Sense) -> Bool {
  @lists(words, entry)
    and sense == entry.sense_in(words)
    and (entry.is_ending or not @hides_ending_spec(entry.spelling, words))
}

// Whether the glossary lets the last of these words have this sense.
pub spec fn Glossary.allows(self, words: [Word], sense: Sense) -> Bool {
  opaque

  last = words.last() else return false
  is_numeral = read_number(last.text) is some(number)
    and sense == Sense { length: 1, terms: [:number(:nth(number))] }
    and not @ends_in_colon_ending_spec(words)
  is_numeral or any entry: Entry { @gives(entry, words, sense) }
}

// Returns every meaning of the last word, whether alone or with some of those before it.
pub fn Glossary.senses_of_last(self, words: [Word]) -> List<Sense> {
  claim every sense: Sense { result.has(sense) == @allows(words, sense) }
  claim every sense in result { sense.length <= words.size }

  var senses = List<Sense>()
  last = words.last() else return senses
  is_only_ending = @ends_in_colon_ending(words)
  if read_number(last.text) is some(number) and not is_only_ending {
    senses.push(Sense { length: 1, terms: [:number(:nth(number))] })
  }

  entries = @by_last_word.get(last.text) else return senses
  spec as_numeral = senses
  for at, entry in entries {
    invariant every sense: Sense {
      senses.has(sense)
        == (as_numeral.has(sense) or any i in 0..at { @gives(entries[i], words, sense) })
    }

    if not entry.is_spelled_by(words) { continue }

    // This only saves time. A spelling of one word covers just the last word, which was checked
    // above, so `hides_ending` needn't look it up again for each entry.
    may_hide_ending = entry.spelling.size > 1 or is_only_ending
    if may_hide_ending and not entry.is_ending and @hides_ending(entry.spelling, words) { continue }

    senses.push(entry.sense_in(words))
  }

  senses
}
