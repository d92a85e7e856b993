// Checks plain dates, from the request to the reply.
import ./asking { ask, ask_with, look_up, look_up_with }
import ./shipped { spellings_of }
import ./tables { Sources, Tables }

test "a plain date is given its weekday, its modern date and its name" {
  phrase = each("d. 3 Maj", "den 3:dje Maj", "Die III Maji", "tredje Maj", "Maj d. 3", "3 May")
  expect ask("feast 1720 {phrase}") == "ok\ndate\t1720-05-03\tTuesday\t1720-05-14\t3 May\n"
}

test "a plain date is in the calendar that Sweden had at the time" {
  for (request, line) in [
    ("1690 d. 14 Febr.", "1690-02-14\tFriday\t1690-02-24\t14 February"),
    ("1705 10 Aug.", "1705-08-10\tThursday\t1705-08-20\t10 August"),
    ("1712 d. 30 Febr.", "1712-02-30\tFriday\t1712-03-11\t30 February"),
    ("1720 d. 31 Januari", "1720-01-31\tSunday\t1720-02-11\t31 January"),
    ("1720 1:a Okt.", "1720-10-01\tSaturday\t1720-10-12\t1 October"),
    ("1790 d. 29 Septembris", "1790-09-29\tWednesday\t1790-09-29\t29 September"),
  ] {
    expect ask("feast {request}") == "ok\ndate\t{line}\n"
  }
}

test "a day that the month didn't have is refused, and so is a year with no Easter" {
  expect ask("feast 1720 d. 31 April").lines() == [
    "refused did-not-occur",
    "that didn't occur in 1720",
    "absent\t31 April\t1720 had no such day",
  ]
  expect look_up(each(1599, 1901), "d. 3 Maj") == ["outside-tables"]
}

test "a plain date is one month and one number from 1 to 31, and isn't a starting day" {
  phrase = each(
    "Maj",
    "d. Maj",
    "d. 3",
    "d. 0 Maj",
    "d. 32 Maj",
    "3 4 Maj",
    "3 Maj Juni",
    "d. 3 dag Maj",
    "ult. 3 Maj",
    "Dom. Maj",
    "Dom. Sönd. 3 Maj",
    "Tisdag 3 Maj",
    "3 post Maj",
    "d. 3 Maj Pent.",
    "Måndagen efter 3 Maj",
    "Fer. 2 p. 3 Maj",
    "Pridie 3 Maj",
    "Octava 3 Maj",
  )
  expect look_up(1720, phrase) == ["unreadable"]
}

test "a month that's spelled as a feast is gives the readings of both" {
  expect look_up(1720, "d. 2 Jul")
    == ["1720-07-02 2 July", "1720-12-26 2nd day of Christmas", "absent 2nd Sunday after Christmas"]
  expect look_up(1720, "d. 1 Sept.") == ["1720-02-14 Septuagesima", "1720-09-01 1 September"]
  expect look_up(1720, "d. 1 Mart.") == ["1720-03-01 1 March", "1720-11-11 Martinmas"]
  expect look_up(1720, "d. 12 Mar.") == ["1720-03-12 12 March"]
  expect look_up(1720, "Dom. 2 Jul")
    == ["did-not-occur", "absent 2 July", "absent 2nd Sunday after Christmas"]
  expect look_up(1720, "Måndagen efter d. 1 Sept.") == ["1720-02-15 Monday after Septuagesima"]
}

test "a plain date that says Sunday is given only if it was one" {
  first = "ok\ndate\t1722-07-01\tSunday\t1722-07-12\t1 July\n"
  expect ask("feast 1722 Söndagen den 1 Jul")
    == "{first}date\t1722-12-30\tSunday\t1723-01-10\t1st Sunday after Christmas\n"
  expect ask("feast 1722 Söndagen d. 1 Juli") == first
  expect ask("feast 1720 Dom. 3 Maj").lines() == [
    "refused did-not-occur",
    "that didn't occur in 1720",
    "absent\t3 May\t3 May wasn't on a Sunday in 1720",
  ]
}

test "a plain date that says Sunday is absent for lack of the day, or else for its weekday" {
  expect ask("feast 1720 Dom. 31 April").lines() == [
    "refused did-not-occur",
    "that didn't occur in 1720",
    "absent\t31 April\t1720 had no such day",
  ]
  expect ask("feast 1712 Dom. ult. Febr.").lines() == [
    "refused did-not-occur",
    "that didn't occur in 1712",
    "absent\t30 February\t30 February wasn't on a Sunday in 1712",
  ]
}

test "a plain date that says last is the last day that its month had" {
  expect ask("feast 1722 ult. Jul.").lines() == [
    "ok",
    "date\t1722-07-31\tTuesday\t1722-08-11\t31 July",
    "date\t1722-12-30\tSunday\t1723-01-10\t1st Sunday after Christmas",
  ]
  expect ask("feast 1712 ult. Febr.") == "ok\ndate\t1712-02-30\tFriday\t1712-03-11\t30 February\n"
  expect ask("feast 1753 d. ult. Febr.")
    == "ok\ndate\t1753-02-17\tWednesday\t1753-02-28\t17 February\n"
}

test "a plain date that says both is its month's last day, and never its last Sunday" {
  expect look_up(1720, "Dom. ult. Juli") == ["1720-07-31 31 July"]
  expect look_up(1722, "Sista söndagen Juli") == ["did-not-occur", "absent 31 July"]
}

test "a month that was dropped whole has no last day" {
  sources = shipped.sources()
  calendar = sources.calendar
    .replace("1753-02-17", "1753-01-31")
    .replace(
      "1753-03-01,2099-12-31,gregorian,1753-03-01",
      "1753-03-01,2099-12-31,gregorian,1753-02-12",
    )
  loaded = tables.parse(Sources { ..sources, calendar, easter: "easter\n1753-04-25" })
  expect look_up_with(loaded, 1753, each("ult. Febr.", "D. ult. Febr."))
    == ["did-not-occur", "absent Last day of February"]
}

test "a date that's read both as the last and by its number has one line" {
  var sources = shipped.sources()
  sources.glossary.add("31 + sunday,ult.\n")
  loaded = tables.parse(sources)
  expect look_up_with(loaded, 1720, "ult. Maj") == ["1720-05-31 31 May"]
  expect look_up_with(loaded, 1720, "ult. Juli") == ["1720-07-31 31 July"]
  expect look_up_with(loaded, 1720, "ult. Juni") == ["1720-06-30 30 June", "absent 31 June"]
}

test "a word for a day of a feast is no part of a plain date" {
  expect look_up(1720, "Annandag Jul") == ["1720-12-26 2nd day of Christmas"]
  expect look_up(1720, "Tredjedag Maj") == ["unreadable"]
}

test "the 13th and 20th days of Christmas are Epiphany and its octave, and aren't in July" {
  for day in ["Trettonde dag", "Trettonde dagen", "Trettondedag", "13:de dag"] {
    expect ask("feast 1720 {day} Jul") == "ok\ndate\t1720-01-06\tWednesday\t1720-01-17\tEpiphany\n"
  }

  for day in ["Tjugonde dag", "Tjugonde dagen", "Tjugondedag", "20:de dag"] {
    expect ask("feast 1720 {day} Jul")
      == "ok\ndate\t1720-01-13\tWednesday\t1720-01-24\tOctave of Epiphany\n"
  }

  expect look_up(1720, "1 Söndagen efter Trettonde dag Jul")
    == ["1720-01-10 1st Sunday after Epiphany"]
}

test "a spelling with a colon ending matches without the colon, but not in other numerals" {
  expect look_up(1720, "13de dag Jul") == ["1720-01-06 Epiphany"]
  expect look_up(1720, "Måndagen efter 13:de dag Jul") == ["1720-01-11 Monday after Epiphany"]
  expect look_up(1720, "XIII:de dag Jul") == ["unreadable"]

  loaded = tables.parse(shipped.with_more_rows(:glossary, "Epiphany,XIII:de dag Jul"))
  expect look_up_with(loaded, 1720, "XIII:de dag Jul") == ["1720-01-06 Epiphany"]
}

test "the 20th day of Christmas is an octave, so it has no Sunday after it" {
  expect look_up(1720, "Söndagen efter Tjugonde dag Jul") == ["unreadable"]
}

test "dag and dagen are no part of a plain date, though Die is" {
  expect look_up(1720, "Andra dag Jul") == ["1720-12-26 2nd day of Christmas"]
  expect look_up(1720, "Die 13 Jul.") == ["1720-07-13 13 July"]
  expect look_up(1720, each("Femte dag Jul", "Sista dag Jul", "3 dagen Maj", "den 3 dagen Maj"))
    == ["unreadable"]
}

test "an older glossary that gives dag the meaning day reads it in plain dates, but not Annandag" {
  loaded = tables.parse(shipped.with_edit(:glossary, "feast day,", "day,"))
  expect look_up_with(loaded, 1720, "3 dagen Maj") == ["1720-05-03 3 May"]
  expect look_up_with(loaded, 1720, "Andra dag Jul")
    == ["1720-07-02 2 July", "1720-12-26 2nd day of Christmas"]
  expect look_up_with(loaded, 1720, "Annandag Jul") == ["1720-12-26 2nd day of Christmas"]
  expect look_up_with(loaded, 1720, "Tredjedag Maj") == ["unreadable"]
}

test "den is passed over in any phrase" {
  expect look_up(1720, "den 3 söndagen efter Trin.") == ["1720-07-03 3rd Sunday after Trinity"]
  expect look_up(1720, "den 3 Die Maj") == ["1720-05-03 3 May"]
}

test "the reverse lookup gives no plain date as a name" {
  expect ask("swedish 1720-05-03").lines()[2..] == [
    "name\tTuesday after 2nd Sunday after Easter",
    "name\tTuesday after Misericordia",
    "name\tTuesday after St Philip and St James",
  ]
}

test "an operator can add spellings, and can still have a feast that's named as a month is" {
  var sources = shipped.sources()
  sources.feasts.add("May,05-01,1,,,\n")
  sources.glossary.add("may,Majus\n1 + may,Kal. Maji\nMay,Valborg\n")
  loaded = tables.parse(sources)
  expect look_up_with(loaded, 1720, "d. 3 Majus") == ["1720-05-03 3 May"]
  expect look_up_with(loaded, 1720, "Kal. Maji") == ["1720-05-01 1 May"]
  expect look_up_with(loaded, 1720, "Valborg") == ["1720-05-01 May"]
}

// Each month's English, Swedish and Latin name, and any abbreviation of four letters.
const month_names: List<Text> = [
  "January Januari Januarii",
  "February Februari Februarii Febr.",
  "March Mars Martii Mart.",
  "April April Aprilis",
  "May Maj Maji",
  "June Juni Junii",
  "July Juli Julii",
  "August Augusti Augusti",
  "September September Septembris Sept.",
  "October Oktober Octobris",
  "November November Novembris",
  "December December Decembris",
]

test "each month is known by its names, and by their first three letters" {
  loaded = shipped.loaded()
  for at, names in month_names {
    expected = "1720-{(at + 1).zero_pad(2)}-13 13 {names.cut(' ').0}"
    for name in names.words() {
      for spelling in [name, name[..3]] {
        expect (spelling, look_up_with(loaded, 1720, "Die 13 {spelling}")) == (spelling, [expected])
      }
    }
  }
}

test "the ordinals in words reach the end of a month, which has some more spellings" {
  for (first, second, line) in [
    ("den trettionde Maj", "Die tricesima Maii", "1720-05-30\tMonday\t1720-06-10\t30 May"),
    (
      "trettioförsta Decemb.",
      "tricesima prima Dec.",
      "1720-12-31\tSaturday\t1721-01-11\t31 December",
    ),
    (
      "vigesima nona Septemb.",
      "tjugonionde September",
      "1720-09-29\tThursday\t1720-10-10\t29 September",
    ),
    ("1 Octob.", "prima Octob.", "1720-10-01\tSaturday\t1720-10-12\t1 October"),
    ("30 Novemb.", "trigesima Novemb.", "1720-11-30\tWednesday\t1720-12-11\t30 November"),
  ] {
    for phrase in [first, second] { expect ask("feast 1720 {phrase}") == "ok\ndate\t{line}\n" }
  }
}

test "in every year, a plain date is the day that a swedish request gives, or else is absent" {
  loaded = shipped.loaded()
  month = each(1..=12)
  name = month_names[month - 1].cut(' ').0
  for year in 1600..=1900 {
    for day in 1..=31 {
      swedish = ask_with(loaded, "swedish {year}-{month.zero_pad(2)}-{day.zero_pad(2)}")
      expected = if swedish.starts_with("refused no-such-date\n") {
        "refused did-not-occur\nthat didn't occur in {year}\nabsent\t{day} {name}\t{year} had no such day\n"
      } else {
        "ok\n{swedish.lines()[1]}\t{day} {name}\n"
      }

      expect ask_with(loaded, "feast {year} {day} {name}") == expected
    }
  }
}

test "in every year, Sunday and last pick out the days that swedish requests say they should" {
  loaded = shipped.loaded()
  month = each(1..=12)
  name = month_names[month - 1].cut(' ').0
  for year in 1600..=1900 {
    var latest = 0
    for day in 1..=31 {
      date = "{year}-{month.zero_pad(2)}-{day.zero_pad(2)}"
      swedish = ask_with(loaded, "swedish {date}")
      if swedish.starts_with("ok\n") { latest = day }
      expected: List<Text> = if swedish.starts_with("ok\ndate\t{date}\tSunday\t") {
        ["{date} {day} {name}"]
      } else {
        ["did-not-occur", "absent {day} {name}"]
      }

      expect look_up_with(loaded, year, "Dom. {day} {name}") == expected

      // "D." is both "Sunday" and "day", and the date still has one line.
      expect ask_with(loaded, "feast {year} d. {day} {name}")
        == ask_with(loaded, "feast {year} {day} {name}")
    }

    for unit in ["", "Dom.", "d."] {
      expect ask_with(loaded, "feast {year} {unit} ult. {name}")
        == ask_with(loaded, "feast {year} {unit} {latest} {name}")
    }
  }
}

// Returns every phrase of up to `length` of these words.
fn phrases_of(words: [Str], length: Int) -> List<Text> {
  var phrases: List<Text> = [""]
  for _ in 0..length {
    phrases = phrases.flat_map(rest => words.map(word => "{word} {rest}")) + [""]
  }

  phrases
}

test "a phrase is a plain date just if it's a month, a number, and perhaps a day and a Sunday" {
  loaded = shipped.loaded()
  words = ["Maj", "3", "d.", "Fer.", "den", "Dom.", "Lunae", "post", "ult.", "Oculi"]
  for phrase in phrases_of(words, 4) {
    if not phrase.contains("Maj") { continue }
    said = phrase.words().filter(word => word is not "den" | "3" | "ult.").sorted().join(" ")
    day = if phrase.contains("3") { "3" } else { "31" }  // Both were Tuesdays.
    expected = match said {
      _ if phrase.count("3") + phrase.count("ult.") != 1 => "unreadable"
      "Maj" | "Maj d." | "Fer. Maj" => "1720-05-{day.pad_start(2, '0')} {day} May"
      "Dom. Maj" | "Dom. Maj d." | "Dom. Fer. Maj" | "Fer. Maj d." | "Maj d. d." =>
        "did-not-occur; absent {day} May"
      else => "unreadable"
    }

    expect (phrase, look_up_with(loaded, 1720, phrase).join("; ")) == (phrase, expected)
  }
}

const month_meanings: List<Text> = month_names.map(names => names.cut(' ').0.lower_ascii())

test "a glossary with no rows for months loads, and reads no plain date" {
  loaded = shipped.without_meanings(month_meanings)
  expect look_up_with(loaded, 1720, "d. 3 Maj") == ["unknown-word"]
  expect look_up_with(loaded, 1720, "Die 2 Jul") == ["1720-12-26 2nd day of Christmas"]
}

// These are the words that months share with other phrases.
test "the rows for months cost no phrase a line, and add none but plain dates" {
  (before, now) = (shipped.without_meanings(month_meanings), shipped.loaded())
  shared = each("Jul", "Mar.", "Mart.", "Sept.", "Nov. Anni", "in Oct. Jul")
  for start in phrases_of(["D.", "Fer.", "1", "2", "Annandag", "Octava", "p.", "Vig."], 3) {
    phrase = "{start} {shared}"
    expect (phrase, feast_lines(now, phrase)) == (phrase, feast_lines(before, phrase))
  }
}

// Returns the lines of a phrase's readings, apart from plain dates.
fn feast_lines(loaded: Tables, phrase: Str) -> List<Text> {
  look_up_with(loaded, 1790, phrase).filter(line => {
    line is not "unreadable" | "did-not-occur"
      and not month_names.any(names => line.ends_with(" {names.cut(' ').0}"))
  })
}

fn without_code(lines: [Text]) -> List<Text> {
  lines.filter(line => line is not "unknown-word" | "unreadable" | "did-not-occur")
}

test "a phrase with dag or dagen has just the lines that it would have if there were no months" {
  (before, now) = (shipped.without_meanings(month_meanings), shipped.loaded())
  var numbers = spellings_of("last")
  for number in 1..=31 {
    numbers += spellings_of("{number}") + ["{number}", "{number}:de"]
  }

  for month in month_meanings.flat_map(meaning => spellings_of(meaning)) {
    for number in numbers {
      for phrase in [
        "{number} dag {month}",
        "{month} dagen {number}",
        "Sönd. {number} dag {month}",
      ] {
        expect (phrase, without_code(look_up_with(now, 1720, phrase)))
          == (phrase, without_code(look_up_with(before, 1720, phrase)))
      }
    }
  }
}

test "a month that's also a feast has every line that its full name has" {
  loaded = shipped.loaded()
  (shared, in_full) =
    each(("Jul", "July"), ("Mar.", "March"), ("Mart.", "March"), ("Sept.", "September"))
  for start in phrases_of(["Dom.", "d.", "Die", "den", "1", "2", "ult."], 3) {
    lines = look_up_with(loaded, 1722, "{start} {shared}").filter(line => line.ends_with(in_full))
    expect (start, lines) == (start, without_code(look_up_with(loaded, 1722, "{start} {in_full}")))
  }
}
