// Splits a phrase, or a spelling in the glossary, into words.
import unicode
import ./numerals { read_roman }

// How a word is written on the number before it, as the "dje" is in "3dje", "3:dje" and "III:dje".
pub type Joint = direct | colon

pub data Word { text: Text, on_number: Joint? }

// Scribes end an abbreviation with a period or a colon, and often leave out the space. Any other
// sign stays in its word, so that a doubtful "2?" or "2-3" isn't taken for a plain number.
pub fn split(phrase: Str) -> List<Word> {
  var words = List<Word>(), previous: Char = ' ', before_previous: Char = ' '
  for c in unicode.name_key(phrase).chars {
    if not is_separator(c) {
      if is_separator(previous) or c.is_digit() != previous.is_digit() {
        words.push(Word { text: "", on_number: joint_after(words, before_previous, previous) })
      }

      words[words.size - 1].text.push_char(c)
    }

    before_previous = previous
    previous = c
  }

  words
}

fn is_separator(c: Char) -> Bool { c.is_space() or c is '.' | ':' | ',' | ';' }

fn joint_after(words: [Word], before_previous: Char, previous: Char) -> Joint? {
  if previous.is_digit() { return :direct }
  if previous != ':' or is_separator(before_previous) { return none }
  last = try words.last()
  if before_previous.is_digit() or read_roman(last.text) is not none { :colon } else { none }
}
