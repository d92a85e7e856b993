// Reads a word as a number, in digits or in Roman numerals.
import ./feasts { Number }

pub fn read_number(word: Str) -> Number? {
  Number.of(try (word.parse_digits(10) else read_roman(word)))
}

// Scribes write the last i as j, and a four as iiii. No Sunday needs an L.
pub fn read_roman(word: Str) -> Int? {
  tens = word.skip(0, "x")
  if tens > 3 { return none }
  ones = try roman_ones(word[tens..].replace("j", "i"))
  10 * tens + ones
}

table roman_ones(numeral: Str) -> Int? {
  ""              => 0
  "i"             => 1
  "ii"            => 2
  "iii"           => 3
  "iv" or "iiii"  => 4
  "v"             => 5
  "vi"            => 6
  "vii"           => 7
  "viii"          => 8
  "ix" or "viiii" => 9
  else            => none
}
