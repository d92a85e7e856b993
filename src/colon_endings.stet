// A colon ending is an ordinal's ending that a colon joins to its number, as the "e" is in "3:e".
// Its words are only an ending, so that "3:e Advent" is never "3 efter Advent":
// - They aren't a numeral. `ends_in_colon_ending` finds them.
// - They're no part of another spelling, unless that has the colon ending too, as "13:de dag Jul"
//   does. `hides_ending` finds the spellings that don't.
// - A Roman numeral that they're on is read with them, as a number. `Entry.sense_in` does that.
//
// `Glossary.senses_of_last` applies all three, and `Glossary.allows` is its spec.
part of glossary

// Whether the last of these words are a colon ending.
spec fn Glossary.ends_in_colon_ending_spec(self, words: [Word]) -> Bool {
  any entry: Entry {
    @lists(words, entry)
      and entry.is_ending
      and words[words.size - entry.spelling.size].on_number == :colon
  }
}

fn Glossary.ends_in_colon_ending(self, words: [Word]) -> Bool {
  claim result == @ends_in_colon_ending_spec(words)

  last = words.last() else return false
  entries = @by_last_word.get(last.text) else return false
  entries.any(entry => {
    entry.is_ending
      and entry.is_spelled_by(words)
      and words[words.size - entry.spelling.size].on_number == :colon
  })
}

// Whether the last of these words have a colon ending where the spelling has none.
spec fn Glossary.hides_ending_spec(self, spelling: [Word], words: [Word]) -> Bool {
  start = words.size - spelling.size
  start >= 0 and any i in 0..spelling.size {
    @ends_in_colon_ending_spec(words[..start + i + 1])
      and not @ends_in_colon_ending_spec(spelling[..i + 1])
  }
}

fn Glossary.hides_ending(self, spelling: [Word], words: [Word]) -> Bool {
  require spelling.size <= words.size
  claim result == @hides_ending_spec(spelling, words)

  start = words.size - spelling.size
  for i in 0..spelling.size {
    if @ends_in_colon_ending(words[..start + i + 1])
        and not @ends_in_colon_ending(spelling[..i + 1]) {
      return true
    }
  }

  false
}

// Returns what the entry means, where the last of these words spell it. An ending takes in the
// Roman numeral that it's on, so that "V:te" is the 5th even if "V." can be "Vigilia".
fn Entry.sense_in(self, words: [Word]) -> Sense {
  // The claims about senses call this, so this says that nothing else changes an entry's meaning.
  claim result == Sense { length: @spelling.size, terms: @terms }
    or (@is_ending
      and result.length == @spelling.size + 1
      and read_roman(words[words.size - result.length].text) is some(number)
      and result.terms is [:number(:nth(said))]
      and said == number)

  length = @spelling.size
  if @is_ending
      and words.get(words.size - length - 1) is some(numeral)
      and read_roman(numeral.text) is some(number) {
    return Sense { length: length + 1, terms: [:number(:nth(number))] }
  }

  Sense { length, terms: @terms }
}
