// Says what the indexers' glossary allows each word of a phrase to mean.
import ./counts { Count }
import ./feasts { Feast, Number }
import ./numerals { read_number, read_roman }
import ./splitting { Word }
import ./week { Workday }
import ./written { Month }

// A `feast_day` is a `day` that can't be part of a plain date, as the "dag" of "Femte dag Jul"
// can't.
pub type Unit = sunday | day | feast_day

pub type Ordinal = nth(Number) | last

pub type Term =
  | unit(Unit)
  | after
  | number(Ordinal)
  | feast(Feast)
  | month(Month)  // Only a plain date can have one.
  // Only a count can have the rest.
  | weekday(Workday)
  | feria
  | before
  | count(Count)  // one that a single spelling gives
  | eve           // the day before a feast

// One meaning of one spelling. A filler has no terms. Nor does an ordinal's ending, which only
// counts on a number, so that the "a." (ante) in "3 a. Pasch." isn't passed over.
pub data Entry { spelling: List<Word>, terms: List<Term>, is_ending: Bool } where spelling.size > 0

// What a run of `length` words may mean.
pub data Sense { length: Size, terms: List<Term> } where length > 0

pub type Glossary { by_last_word: Map<Text, List<Entry>> = Map() }

pub fn Glossary.new() -> Glossary { Glossary {} }

pub fn Glossary.add(edit self, take entry: Entry) {
  claim every words: List<Word>, each: Entry {
    @lists(words, each)
      == ((old self).lists(words, each) or (each == entry and spells(words, each)))
  }

  last_word = entry.spelling[entry.spelling.size - 1].text
  @by_last_word.get_or_insert(last_word, []).push(entry)
}

// Whether the last of these words spell the entry.
spec fn spells(words: [Word], entry: Entry) -> Bool {
  start = words.size - entry.spelling.size
  start >= 0
    and (words[start].on_number is not none or not entry.is_ending)
    and every i in 0..entry.spelling.size { words[start + i].text == entry.spelling[i].text }
}

// Whether the glossary has this entry, and the last of these words spell it.
spec fn Glossary.lists(self, words: [Word], entry: Entry) -> Bool {
  last = words.last() else return false
  @by_last_word.get(last.text) is some(entries) and entries.has(entry) and spells(words, entry)
}

// Whether the last of these words are an ending that a colon joins to its number, as in "3:e".
spec fn Glossary.ends_in_colon_ending(self, words: [Word]) -> Bool {
  any entry: Entry {
    @lists(words, entry)
      and entry.is_ending
      and words[words.size - entry.spelling.size].on_number == :colon
  }
}

// Whether the last of these words have such an ending where the spelling has none.
spec fn Glossary.hides_ending(self, spelling: [Word], words: [Word]) -> Bool {
  start = words.size - spelling.size
  start >= 0 and any i in 0..spelling.size {
    @ends_in_colon_ending(words[..start + i + 1]) and not @ends_in_colon_ending(spelling[..i + 1])
  }
}

// Such an ending is only an ending, so a spelling can take it in only as one, as "13:de dag" does.
spec fn Glossary.gives(self, entry: Entry, words: [Word], sense: Sense) -> Bool {
  @lists(words, entry)
    and sense == entry.sense_in(words)
    and (entry.is_ending or not @hides_ending(entry.spelling, words))
}

// Whether the glossary lets the last of these words have this sense.
pub spec fn Glossary.allows(self, words: [Word], sense: Sense) -> Bool {
  opaque

  last = words.last() else return false
  is_numeral = read_number(last.text) is some(number)
    and sense == Sense { length: 1, terms: [:number(:nth(number))] }
    and not @ends_in_colon_ending(words)
  is_numeral or any entry: Entry { @gives(entry, words, sense) }
}

// Returns every meaning of the last word, whether alone or with some of those before it.
pub fn Glossary.senses_of_last(self, words: [Word]) -> List<Sense> {
  claim every sense: Sense { result.has(sense) == @allows(words, sense) }
  claim every sense in result { sense.length <= words.size }

  var senses = List<Sense>()
  last = words.last() else return senses
  is_only_ending = @has_colon_ending(words)
  if read_number(last.text) is some(number) and not is_only_ending {
    senses.push(Sense { length: 1, terms: [:number(:nth(number))] })
  }

  entries = @by_last_word.get(last.text) else return senses
  spec numerals = senses
  for at, entry in entries {
    invariant every sense: Sense {
      senses.has(sense)
        == (numerals.has(sense) or any i in 0..at { @gives(entries[i], words, sense) })
    }

    if not entry.ends(words) { continue }
    may_have_ending = entry.spelling.size > 1 or is_only_ending
    if may_have_ending and not entry.is_ending and @misreads_ending(entry.spelling, words) {
      continue
    }

    senses.push(entry.sense_in(words))
  }

  senses
}

fn Glossary.misreads_ending(self, spelling: [Word], words: [Word]) -> Bool {
  require spelling.size <= words.size
  claim result == @hides_ending(spelling, words)

  start = words.size - spelling.size
  for i in 0..spelling.size {
    if @has_colon_ending(words[..start + i + 1]) and not @has_colon_ending(spelling[..i + 1]) {
      return true
    }
  }

  false
}

fn Glossary.has_colon_ending(self, words: [Word]) -> Bool {
  claim result == @ends_in_colon_ending(words)

  last = words.last() else return false
  entries = @by_last_word.get(last.text) else return false
  entries.any(entry => entry.is_colon_ending_of(words))
}

// Returns what the entry means, where the last of these words spell it. An ending takes in the
// Roman numeral that it's on, so that "V:te" is the 5th even if "V." can be "Vigilia".
fn Entry.sense_in(self, words: [Word]) -> Sense {
  // The claims about senses call this, so this says that nothing else changes an entry's meaning.
  claim result == Sense { length: @spelling.size, terms: @terms }
    or (@is_ending
      and result.length == @spelling.size + 1
      and read_roman(words[words.size - result.length].text) is some(number)
      and result.terms is [:number(:nth(said))]
      and said == number)

  length = @spelling.size
  if @is_ending
      and words.get(words.size - length - 1) is some(numeral)
      and read_roman(numeral.text) is some(number) {
    return Sense { length: length + 1, terms: [:number(:nth(number))] }
  }

  Sense { length, terms: @terms }
}

fn Entry.is_colon_ending_of(self, words: [Word]) -> Bool {
  @is_ending and @ends(words) and words[words.size - @spelling.size].on_number == :colon
}

fn Entry.ends(self, words: [Word]) -> Bool {
  claim result == spells(words, self)

  start = words.size - @spelling.size
  if start < 0 or (@is_ending and words[start].on_number is none) { return false }
  for i, word in @spelling {
    if words[start + i].text != word.text { return false }
  }

  true
}
