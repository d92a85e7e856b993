// Checks counted phrases, from the request to the reply.
import ./asking { ask, ask_with, look_up, look_up_with }
import ./shipped
import ./tables

test "a weekday is counted from a feast or a Sunday" {
  expect ask("feast 1720 Die Mercurii p. Oculi")
    == "ok\ndate\t1720-03-23\tWednesday\t1720-04-03\tWednesday after Oculi\n"
  expect look_up(1720, "Onsdagen efter 3 Trin.")
    == ["1720-07-06 Wednesday after 3rd Sunday after Trinity"]
  expect look_up(1720, "Torsdagen efter Ascens.") == ["1720-06-02 Thursday after Ascension"]
  expect look_up(1720, "Sabbato ante Palm.") == ["1720-04-09 Saturday before Palm Sunday"]
  expect look_up(1720, "Dom. ante Nativ.") == ["1720-12-18 Sunday before Christmas"]
}

test "Feria with a number is a weekday" {
  expect look_up(1720, each("Fer. 4 p. Oculi", "quarta feria post Dom. Oculi"))
    == ["1720-03-23 Wednesday after Oculi"]
  expect look_up(1720, "Fer. 6 p. Dom. ult. Trin.")
    == ["1720-11-25 Friday after 23rd Sunday after Trinity"]
}

test "a feria after a feast is also that day of it, and with no after is only that" {
  expect look_up(1719, "Fer. 2 p. Nativ.")
    == ["1719-12-26 2nd day of Christmas", "1719-12-28 Monday after Christmas"]
  expect look_up(1720, "Fer. 2 Pasch.") == ["1720-04-18 2nd day of Easter"]
}

test "the day before and the day after are counted, and an eve is the day before its feast" {
  expect look_up(1720, each("Julafton", "in Vigilia Nativ.")) == ["1720-12-24 Day before Christmas"]
  expect look_up(1720, "dagen efter Mich.") == ["1720-09-30 Day after Michaelmas"]
  expect look_up(1720, "Nyårsafton") == ["1720-12-31 Day before New Year"]
  expect look_up(1753, "Vigilia Matthiae") == ["did-not-occur", "absent Day before St Matthias"]
}

test "an octave is a week after a feast, and Octava is still the 8th" {
  expect look_up(1720, "in Octava Pent.")
    == ["1720-06-12 Octave of Pentecost", "1720-07-31 8th Sunday after Pentecost"]
  expect look_up(1720, "Dom. Octava Trin.") == ["1720-08-07 8th Sunday after Trinity"]
  expect look_up(1790, "Octava Mich.")
    == ["1790-10-06 Octave of Michaelmas", "1790-10-10 Octave of Michaelmas, kept on Sunday"]
}

test "an eve is a whole phrase" {
  expect look_up(1720, each("Julafton 2", "2 Julafton", "Julafton Dom.", "Dom. p. Julafton"))
    == ["unreadable"]
}

test "a weekday is counted in the days that Sweden had" {
  expect look_up(1712, "Fredagen efter Sexag.") == ["1712-02-30 Friday after Sexagesima"]
  expect look_up(1753, "Torsdagen efter Sexag.") == ["1753-03-01 Thursday after Sexagesima"]
}

test "every reading of the starting day is counted from" {
  expect look_up(1720, "Måndagen efter Dom. 6 p. Tr.") == [
    "1720-07-25 Monday after 6th Sunday after Trinity",
    "absent Monday after 6th Sunday after Epiphany",
  ]
}

test "a count from a starting day that didn't occur is absent, for the starting day's reason" {
  expect ask("feast 1720 Måndagen efter Dom. Epiph.").lines() == [
    "refused did-not-occur",
    "that didn't occur in 1720",
    "absent\tMonday after Epiphany on a Sunday\tEpiphany wasn't on a Sunday in 1720",
  ]
  expect ask("feast 1753 Måndagen efter Matth.").lines() == [
    "ok",
    "date\t1753-09-24\tMonday\t1753-09-24\tMonday after St Matthew",
    "absent\tMonday after St Matthias\t1753 had no such day",
  ]
}

test "the year asked is that of the day that's given" {
  expect look_up(1722, "Måndagen efter Jul")
    == ["1722-01-01 Monday after Christmas", "1722-12-31 Monday after Christmas"]
  expect look_up(1721, "Måndagen efter Jul") == ["did-not-occur", "absent Monday after Christmas"]
  expect look_up(1720, "Lördagen efter Dom. p. Nativ.")
    == ["1720-01-02 Saturday after 1st Sunday after Christmas"]
}

test "a day that would be counted from a year with no Easter is refused, with that reason" {
  expect ask("feast 1900 Dom. ante Circumc.").lines() == [
    "refused did-not-occur",
    "that didn't occur in 1900",
    "absent\tSunday before New Year\tthe Easter table doesn't have 1901",
  ]
}

test "a year that's missing from the middle of the Easter table isn't counted from" {
  loaded = tables.parse(shipped.with_edit(:easter, "1721-04-09,\n", ""))
  expect look_up_with(loaded, 1722, "Måndagen efter Jul") == ["1722-12-31 Monday after Christmas"]
  expect ask_with(loaded, "swedish 1722-01-01").lines()
    == ["ok", "date\t1722-01-01\tMonday\t1722-01-12", "name\tNew Year"]
  expect ask_with(loaded, "feast 1720 Nyårsafton").lines() == [
    "refused did-not-occur",
    "that didn't occur in 1720",
    "absent\tDay before New Year\tthe Easter table doesn't have 1721",
  ]
}

test "a moved feast's Sunday is counted from, just in the years that moved it" {
  kept = "1790-10-08 Friday after Michaelmas, kept on Sunday"
  expect look_up(1790, "Fredagen efter Mich.") == ["1790-10-01 Friday after Michaelmas", kept]
  expect look_up(1790, "Fredagen efter Dom. Mich.") == [kept]
  expect look_up(1771, "Fredagen efter Mich.") == ["1771-10-04 Friday after Michaelmas"]
  expect look_up(1776, "Fredagen efter Mich.") == ["1776-10-04 Friday after Michaelmas"]
}

test "a count is one of the known ones, comes first, and comes once" {
  phrase = each(
    "Fer. 8 p. Oculi",
    "Onsdagen Oculi",
    "Måndagen efter Julafton",
    "Pridie Pridie Nativ.",
    "Andra dagen efter Jul",
    "Onsdagen efter",
    "Oculi Onsdagen efter",
    "Dom. 2 ante Nativ.",
    "Dom. p. 3 Trin.",
    "Måndagen efter Dom. ante Nativ.",
  )
  expect look_up(1720, phrase) == ["unreadable"]
}

test "Sunday with after isn't a count, and D. with a number isn't a weekday" {
  expect look_up(1720, "D. 3 p. Trin.") == ["1720-07-03 3rd Sunday after Trinity"]
  expect look_up(1720, "D. p. Mich.") == ["1720-10-02 Sunday after Michaelmas"]
  expect look_up(1720, "{each("Die", "dag")} 4 p. Oculi") == ["unreadable"]
}

fn names(date: Str) -> List<Text> {
  ask("swedish {date}").lines().filter_map(line => copy try line.strip_prefix("name\t"))
}

test "a weekday is named after each name of the Sunday before it, following its own" {
  expect names("1720-07-06")
    == ["Wednesday after 4th Sunday after Pentecost", "Wednesday after 3rd Sunday after Trinity"]
  expect names("1720-01-01") == [
    "New Year",
    "Friday after 3rd day of Christmas",
    "Friday after 1st Sunday after Christmas",
    "Friday after St John the Evangelist",
  ]
  expect names("1720-07-03") == ["4th Sunday after Pentecost", "3rd Sunday after Trinity"]
}

test "the reverse lookup doesn't count from a year with no Easter, or into one" {
  expect names("1600-01-01") == ["New Year"]
  expect names("1901-01-01").is_empty()
}

const count_meanings: List<Text> = [
  "before", "feria", "monday", "tuesday", "wednesday", "thursday", "friday", "saturday",
  "day before", "day after", "octave", "eve", "last",
]

test "a glossary with no rows for counts loads, and reads none" {
  loaded = shipped.without_meanings(count_meanings)
  for phrase in ["Fer. 2 p. Nativ.", "dagen efter Mich.", "in Oct. Pent."] {
    expect look_up_with(loaded, 1720, phrase) == ["unreadable"]
  }

  expect look_up_with(loaded, 1720, "in Octava Pent.") == ["1720-07-31 8th Sunday after Pentecost"]
  expect look_up_with(loaded, 1720, "Onsdagen efter Oculi") == ["unknown-word"]
}

// These are the words that counts share with uncounted phrases.
test "the rows for counts cost no phrase a line" {
  (before, now) = (shipped.without_meanings(count_meanings), shipped.loaded())
  words = ["", "Fer.", "D.", "Dom.", "dagen", "2", "Octava", "in Oct.", "p.", "efter"]
  feast = each("Nativ.", "Påskdagen", "Mar.", "Tr. 3")
  var phrases: List<Text> = [copy feast]
  for _ in 1..=3 {
    phrases = phrases.flat_map(rest => words.map(word => "{word} {rest}"))
  }

  for phrase in phrases {
    lines = look_up_with(now, 1790, phrase)
    for line in look_up_with(before, 1790, phrase) {
      if line is not "unreadable" | "did-not-occur" {
        expect (phrase, lines.has(line)) == (phrase, true)
      }
    }
  }
}
