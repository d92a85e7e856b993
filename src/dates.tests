// Checks plain dates, from the request to the reply.
import ./protocol
import ./shipped
import ./tables { Tables }

// Returns the reply to a request, without its tag.
fn reply_with(loaded: Tables, request: Str) -> Text {
  reply = protocol.reply_to(loaded, "7 {request}") else panic("there was no reply")
  reply.strip_prefix("7 ") else panic("the reply has another tag")
}

fn reply(request: Str) -> Text { reply_with(shipped.loaded(), request) }

fn ask_with(loaded: Tables, year: Int, phrase: Str) -> List<Text> {
  shipped.brief("7 {reply_with(loaded, "feast {year} {phrase}")}")
}

fn ask(year: Int, phrase: Str) -> List<Text> { ask_with(shipped.loaded(), year, phrase) }

test "a plain date is given its weekday, its modern date and its name" {
  phrase = each("d. 3 Maj", "den 3:dje Maj", "Die III Maji", "tredje Maj", "Maj d. 3", "3 May")
  expect reply("feast 1720 {phrase}") == "ok\ndate\t1720-05-03\tTuesday\t1720-05-14\t3 May\n"
}

test "a plain date is in the calendar that Sweden had at the time" {
  for (request, line) in [
    ("1690 d. 14 Febr.", "1690-02-14\tFriday\t1690-02-24\t14 February"),
    ("1705 10 Aug.", "1705-08-10\tThursday\t1705-08-20\t10 August"),
    ("1712 d. 30 Febr.", "1712-02-30\tFriday\t1712-03-11\t30 February"),
    ("1720 d. 31 Januari", "1720-01-31\tSunday\t1720-02-11\t31 January"),
    ("1720 1:a Okt.", "1720-10-01\tSaturday\t1720-10-12\t1 October"),
    ("1790 d. 29 Septembris", "1790-09-29\tWednesday\t1790-09-29\t29 September"),
  ] {
    expect reply("feast {request}") == "ok\ndate\t{line}\n"
  }
}

test "a day that the month didn't have is refused, and so is a year with no Easter" {
  expect reply("feast 1720 d. 31 April").lines() == [
    "refused did-not-occur",
    "that didn't occur in 1720",
    "absent\t31 April\t1720 had no such day",
  ]
  expect ask(each(1599, 1901), "d. 3 Maj") == ["outside-tables"]
}

test "a plain date is one month and one number from 1 to 31, and isn't a starting day" {
  phrase = each(
    "Maj",
    "d. Maj",
    "d. 3",
    "d. 0 Maj",
    "d. 32 Maj",
    "3 4 Maj",
    "3 Maj Juni",
    "d. 3 dag Maj",
    "ult. Maj",
    "Dom. 3 Maj",
    "Tisdag 3 Maj",
    "3 post Maj",
    "d. 3 Maj Pent.",
    "Måndagen efter 3 Maj",
    "Fer. 2 p. 3 Maj",
    "Pridie 3 Maj",
    "Octava 3 Maj",
  )
  expect ask(1720, phrase) == ["unreadable"]
}

test "a month that's spelled as a feast is gives the readings of both" {
  expect ask(1720, "d. 2 Jul")
    == ["1720-07-02 2 July", "1720-12-26 2nd day of Christmas", "absent 2nd Sunday after Christmas"]
  expect ask(1720, "d. 1 Sept.") == ["1720-02-14 Septuagesima", "1720-09-01 1 September"]
  expect ask(1720, "d. 1 Mart.") == ["1720-03-01 1 March", "1720-11-11 Martinmas"]
  expect ask(1720, "d. 12 Mar.") == ["1720-03-12 12 March"]
  expect ask(1720, "Dom. 2 Jul") == ["did-not-occur", "absent 2nd Sunday after Christmas"]
}

test "a word for a day of a feast is no part of a plain date" {
  expect ask(1720, "Annandag Jul") == ["1720-12-26 2nd day of Christmas"]
  expect ask(1720, "Tredjedag Maj") == ["unreadable"]
  expect ask(1720, "Andra dag Jul") == ["1720-07-02 2 July", "1720-12-26 2nd day of Christmas"]
}

test "den is passed over in any phrase" {
  expect ask(1720, "den 3 söndagen efter Trin.") == ["1720-07-03 3rd Sunday after Trinity"]
  expect ask(1720, "den 3 dagen Maj") == ["1720-05-03 3 May"]
}

test "the reverse lookup gives no plain date as a name" {
  expect reply("swedish 1720-05-03").lines()[2..] == [
    "name\tTuesday after 2nd Sunday after Easter",
    "name\tTuesday after Misericordia",
    "name\tTuesday after St Philip and St James",
  ]
}

test "an operator can add spellings, and can still have a feast that's named as a month is" {
  var sources = shipped.sources()
  sources.feasts.add("May,05-01,1,,,\n")
  sources.glossary.add("may,Maii\n1 + may,Kal. Maji\nMay,Valborg\n")
  loaded = tables.parse(sources)
  expect ask_with(loaded, 1720, "d. 3 Maii") == ["1720-05-03 3 May"]
  expect ask_with(loaded, 1720, "Kal. Maji") == ["1720-05-01 1 May"]
  expect ask_with(loaded, 1720, "Valborg") == ["1720-05-01 May"]
}
