import ./asking { ask, ask_with }
import ./shipped { leap_day_reply }
import ./tables { Sources }
import ./week { weekdays }

test "a phrase is given its date, its weekday, its modern date and its name in full" {
  expect ask("feast 1720 Dom. 3 p. Trin.")
    == "ok\ndate\t1720-07-03\tSunday\t1720-07-14\t3rd Sunday after Trinity\n"
  expect ask("feast 1705 Annandag Påsk")
    == "ok\ndate\t1705-04-03\tMonday\t1705-04-13\t2nd day of Easter\n"
}

test "an ambiguous phrase is given every date, in order" {
  expect ask("feast 1712 Matth.").lines() == [
    "ok",
    "date\t1712-02-25\tSunday\t1712-03-06\tSt Matthias",
    "date\t1712-09-21\tSunday\t1712-10-02\tSt Matthew",
  ]
}

test "a phrase with more than two readings is given them all, by date and not by the glossary" {
  expect ask("feast 1720 Mar.").lines() == [
    "ok",
    "date\t1720-02-02\tTuesday\t1720-02-13\tCandlemas",
    "date\t1720-03-25\tFriday\t1720-04-05\tAnnunciation",
    "date\t1720-07-02\tSaturday\t1720-07-13\tVisitation",
    "date\t1720-11-11\tFriday\t1720-11-22\tMartinmas",
  ]
  expect ask("feast 1720 2 Pasch.").lines() == [
    "ok",
    "date\t1720-04-18\tMonday\t1720-04-29\t2nd day of Easter",
    "date\t1720-05-01\tSunday\t1720-05-12\t2nd Sunday after Easter",
  ]
  expect ask("feast 1720 D. 2 Pasch.") == ask("feast 1720 2 Pasch.")
}

test "the Sunday after an ambiguous feast is given for each feast that it could be" {
  expect ask("feast 1720 Dom. p. Qu.").lines() == [
    "ok",
    "date\t1720-03-06\tSunday\t1720-03-17\tSunday after Quinquagesima",
    "date\t1720-03-13\tSunday\t1720-03-24\t2nd Sunday of Quadragesima",
    "date\t1720-05-01\tSunday\t1720-05-12\tSunday after Quasimodogeniti",
  ]
  expect ask("feast 1720 Dom. p. Mich.")
    == "ok\ndate\t1720-10-02\tSunday\t1720-10-13\tSunday after Michaelmas\n"
}

test "a Sunday in a feast's octave is the next one, though Octava can also be the 8th" {
  expect ask("feast 1720 Dom. in Octava Pent.").lines() == [
    "ok",
    "date\t1720-06-12\tSunday\t1720-06-23\t1st Sunday after Pentecost",
    "date\t1720-07-31\tSunday\t1720-08-11\t8th Sunday after Pentecost",
  ]
  expect ask("feast 1720 Dom. infra Oct. Epiph.")
    == "ok\ndate\t1720-01-10\tSunday\t1720-01-21\t1st Sunday after Epiphany\n"
}

test "the e of 3:e is only an ending, but that of 3 e. is efter" {
  third = "date\t1720-12-11\tSunday\t1720-12-22\t3rd Sunday of Advent"
  fourth = "date\t1720-12-18\tSunday\t1720-12-29\t4th Sunday of Advent"
  expect ask("feast 1720 3:e Advent").lines() == ["ok", third]
  expect ask("feast 1720 3 e. Advent").lines() == ["ok", third, fourth]
  expect ask("feast 1720 3:e Påskdagen")
    == "ok\ndate\t1720-04-19\tTuesday\t1720-04-30\t3rd day of Easter\n"
  expect ask("feast 1720 {each("3:e Trin.", "Dom. 3p. Trin.", "Dom:3:p:Trin:")}")
    == "ok\ndate\t1720-07-03\tSunday\t1720-07-14\t3rd Sunday after Trinity\n"
}

test "the e of III:e is only an ending too, but that of III e. is efter" {
  expect ask("feast 1720 {each("III:e", "III:dje", "3:e")} Påskdagen")
    == "ok\ndate\t1720-04-19\tTuesday\t1720-04-30\t3rd day of Easter\n"
  expect ask("feast 1720 III:e Advent")
    == "ok\ndate\t1720-12-11\tSunday\t1720-12-22\t3rd Sunday of Advent\n"
  expect ask("feast 1720 Dom. III e. Påsk")
    == "ok\ndate\t1720-05-08\tSunday\t1720-05-19\t3rd Sunday after Easter\n"
}

test "Dom. can be Domini after a feast of the Lord, but not before it" {
  expect ask("feast 1720 Ascens. Dom.").lines() == [
    "ok",
    "date\t1720-05-26\tThursday\t1720-06-06\tAscension",
    "absent\tAscension on a Sunday\tAscension wasn't on a Sunday in 1720",
  ]
  expect ask("feast 1720 Dom. 2 p. Epiph. Dom.")
    == "ok\ndate\t1720-01-17\tSunday\t1720-01-28\t2nd Sunday after Epiphany\n"
  expect ask("feast 1720 Dom. Epiph.").starts_with("refused did-not-occur\n")
}

test "Dom. can be Domini after Coena and Resurrectionis" {
  expect ask("feast 1720 Coena Dom.")
    == "ok\ndate\t1720-04-14\tThursday\t1720-04-25\tMaundy Thursday\n"
  expect ask("feast 1720 Dom. 2 p. {each("Resurr.", "Resurrectionis")} Dom.")
    == "ok\ndate\t1720-05-01\tSunday\t1720-05-12\t2nd Sunday after Easter\n"
}

test "a season's last Sunday is given under its number" {
  expect ask("feast 1720 {each("Dom. ult. p. Trin.", "ultima Trin.", "Last Sunday after Trinity")}")
    == "ok\ndate\t1720-11-20\tSunday\t1720-12-01\t23rd Sunday after Trinity\n"
  expect ask("feast 1720 {each("Sista söndagen i Advent", "Dom. ult. p. Adv.")}")
    == "ok\ndate\t1720-12-18\tSunday\t1720-12-29\t4th Sunday of Advent\n"
}

test "a Sunday that's read both as the last and by its number has one line" {
  var sources = shipped.sources()
  sources.glossary.add("23,ult.\n")
  expect ask_with(tables.parse(sources), "feast 1720 Dom. ult. Trin.")
    == ask("feast 1720 Dom. 23 Trin.")
}

test "a season that had no Sundays has no last one" {
  expect ask("feast 1742 Dom. ult. p. Epiph.").lines() == [
    "refused did-not-occur",
    "that didn't occur in 1742",
    "absent\tLast Sunday after Epiphany\t1742 had 0 Sundays after Epiphany",
  ]
  expect ask("feast 1720 Dom. ult. p. Mich.").starts_with("refused unreadable\n")
}

const michaelmas = "date\t1790-09-29\tWednesday\t1790-09-29\tMichaelmas"
const michaelmas_kept = "date\t1790-10-03\tSunday\t1790-10-03\tMichaelmas, kept on Sunday"

test "a moved feast is given its own date and its Sunday, or as a Sunday just that" {
  expect ask("feast 1790 {each("Mich.", "D. Mich.", "Fer. 1 Mich.")}").lines()
    == ["ok", michaelmas, michaelmas_kept]
  expect ask("feast 1790 Dom. Mich.").lines() == ["ok", michaelmas_kept]
  expect ask("feast 1790 Dom. p. Mich.")
    == "ok\ndate\t1790-10-03\tSunday\t1790-10-03\tSunday after Michaelmas\n"
}

test "a feast is moved from its row's year on, unless its date is a Sunday" {
  expect ask("feast 1772 Mich.").lines() == [
    "ok",
    "date\t1772-09-29\tTuesday\t1772-09-29\tMichaelmas",
    "date\t1772-10-04\tSunday\t1772-10-04\tMichaelmas, kept on Sunday",
  ]
  expect ask("feast 1770 Mich.") == "ok\ndate\t1770-09-29\tSaturday\t1770-09-29\tMichaelmas\n"
  expect ask("feast 1770 Dom. Mich.").lines() == [
    "refused did-not-occur",
    "that didn't occur in 1770",
    "absent\tMichaelmas on a Sunday\tMichaelmas wasn't on a Sunday in 1770",
  ]
  expect ask("feast 1776 Mich.") == "ok\ndate\t1776-09-29\tSunday\t1776-09-29\tMichaelmas\n"
  expect ask("feast 1776 Dom. Mich.")
    == "ok\ndate\t1776-09-29\tSunday\t1776-09-29\tMichaelmas on a Sunday\n"
}

test "of an abbreviation's feasts, only those that were moved are given a Sunday" {
  expect ask("feast 1790 Dom. Mar.").lines() == [
    "ok",
    "date\t1790-02-07\tSunday\t1790-02-07\tCandlemas, kept on Sunday",
    "date\t1790-07-04\tSunday\t1790-07-04\tVisitation, kept on Sunday",
    "absent\tAnnunciation on a Sunday\tAnnunciation wasn't on a Sunday in 1790",
    "absent\tMartinmas on a Sunday\tMartinmas wasn't on a Sunday in 1790",
  ]
}

test "no feast is moved if the table lacks the column" {
  expect ask_with(tables.parse(shipped.sources_without_moves()), "feast 1790 Mich.")
    == "ok\n{michaelmas}\n"
}

// The shipped tables, with one more feast, which is spelled as its name.
fn with_fair(falls_on: Str, kept_on_sunday_from: Str) -> Tables {
  var sources = shipped.sources()
  sources.feasts.add("Fair,{falls_on},1,,,{kept_on_sunday_from}\n")
  sources.glossary.add("Fair,Fair\n")
  tables.parse(sources) catch e { panic("{e}") }
}

// Walks from the feast's own date to a Sunday, and returns that day's line if it's a later one.
fn kept_line(unmoved: Tables, year: Int, name: Str) -> Text? {
  reply = ask_with(unmoved, "feast {year} {name}")
  ["ok\ndate", _, weekday, own, _] = reply.split('\t').list()[..] else return none
  if weekday == "Sunday" { return none }
  var day = shipped.modern(own)
  while day.weekday() != 7 { day = day.plus_days(1) else panic("it's long before 9999") }
  date = unmoved.almanac.calendar.from_modern(day) else panic("{day} is in the calendar")
  if date.year == year { "date\t{date}\tSunday\t{day}\t{name}, kept on Sunday" } else { none }
}

// These dates are at the ends of the year, or by a calendar change, or were dropped.
test "in every year, moving a feast adds its Sunday and changes nothing else" {
  falls_on =
    each("01-01", "02-17", "02-24 or 02-25 in leap years", "02-28", "02-29", "12-26", "12-31")
  (moved, unmoved) = (with_fair(falls_on, "1700"), with_fair(falls_on, ""))
  for year in 1600..=1900 {
    kept = if year >= 1700 { kept_line(unmoved, year, "Fair") } else { none }
    for text in ["Fair", "D. Fair", "Dom. Fair", "Dom. p. Fair"] {
      request = "feast {year} {text}"
      before = ask_with(unmoved, request)
      expected = match (text, kept) {
        ("Fair" | "D. Fair", some(line)) => "ok\n{before.lines()[1]}\n{line}\n"
        ("Dom. Fair", some(line)) => "ok\n{line}\n"
        else => before
      }

      expect (request, ask_with(moved, request)) == (request, expected)
    }
  }
}

test "a refusal lists every reading, however many there are" {
  expect ask("feast 1720 Dom. Mariae").lines() == [
    "refused did-not-occur",
    "that didn't occur in 1720",
    "absent\tAnnunciation on a Sunday\tAnnunciation wasn't on a Sunday in 1720",
    "absent\tCandlemas on a Sunday\tCandlemas wasn't on a Sunday in 1720",
    "absent\tVisitation on a Sunday\tVisitation wasn't on a Sunday in 1720",
  ]
}

test "a reading that didn't occur is shown after those that did" {
  expect ask("feast 1753 Matth.").lines() == [
    "ok",
    "date\t1753-09-21\tFriday\t1753-09-21\tSt Matthew",
    "absent\tSt Matthias\t1753 had no such day",
  ]
}

test "a Sunday that didn't occur is refused" {
  expect ask("feast 1720 Dom. 24 p. Trin.").lines() == [
    "refused did-not-occur",
    "that didn't occur in 1720",
    "absent\t24th Sunday after Trinity\t1720 had 23 Sundays after Trinity",
  ]
  expect ask("feast 1720 Dom. Epiph.").ends_with("\tEpiphany wasn't on a Sunday in 1720\n")
  expect ask("feast 1720 Dom. p. Innoc.")
    .ends_with("\tSunday after Holy Innocents\t1720 had no such day\n")
}

test "a phrase that can't be resolved is refused, with the reason" {
  expect ask("feast 1599 Trin.") == "refused outside-tables\nthe Easter table doesn't have 1599\n"
  expect ask("feast 1720 Dom. Trxn.") == "refused unknown-word\nthe glossary doesn't have `trxn`\n"
  expect ask("feast 1720 \u{1b}") == "refused unknown-word\nthe glossary doesn't have `\u{fffd}`\n"
  expect ask("feast 1720 {each("", "Dom. 3")}")
    == "refused unreadable\nthose words don't name a day\n"
  expect ask("feast {each("", "Trin.", "-1 Trin.", "17200 Trin.")}")
    .starts_with("refused bad-request\n")
}

test "an answer that's too long for a datagram is refused whole" {
  var sources = Sources { ..shipped.sources(), glossary: "meaning,spellings\n" }
  for i in 0..100 {
    name = "Feast {i} {"x".repeat(700)}"
    sources.feasts.add("{name},01-01,1,,,\n")
    sources.glossary.add("{name},F.\n")
  }

  expect ask_with(tables.parse(sources), "feast 1720 F.")
    == "refused too-long\nthe answer doesn't fit in a datagram\n"
}

test "each name that a day is given leads back to that day" {
  (loaded, unmoved) = (shipped.loaded(), tables.parse(shipped.sources_without_moves()))
  year = each(1700, 1712, 1742, 1753, 1776, 1790)
  for day in shipped.modern("{year}-01-12").through(shipped.modern("{year}-12-31")) {
    reply = ask_with(loaded, "modern {day}")
    [_, day_line, ..] = reply.lines()[..] else panic("there's no date")
    for name in reply.lines().filter_map(line => line.strip_prefix("name\t")) {
      // A count can also lead to a day at the other end of the year, which is left out here.
      if weekdays[..6].any(weekday => name.starts_with("{weekday} after ")) {
        other_end = if day_line.starts_with("date\t{year}-01-") { "12" } else { "01" }
        answer = ask_with(loaded, "feast {year} {name}")
        expect answer.lines().filter(line => not line.starts_with("date\t{year}-{other_end}-"))
          == ["ok", "{day_line}\t{name}"]
        continue
      }

      // A moved feast's own name leads to its Sunday as well.
      is_moved = year >= 1772 and name is "Candlemas" | "Visitation" | "Michaelmas" | "All Saints"
      more = if is_moved and kept_line(unmoved, year, name) is some(line) { "{line}\n" } else { "" }
      expect ask_with(loaded, "feast {year} {name}") == "ok\n{day_line}\t{name}\n{more}"
    }
  }
}

test "whatever follows a command, the reply has its tag" (
  command: Command,
  year: Bool,
  rest: List<u8>,
) {
  request = concat(["7 {command.name} ", if year { "1720 " } else { "" }, rest])
  reply = reply_to(shipped.loaded(), request) else panic("there was no reply")
  expect reply.starts_with("7 ok\n") or reply.starts_with("7 refused ")
  expect reply_to(shipped.loaded(), reply) is none
}

test "a Swedish date is given its weekday and its modern date" {
  expect ask("swedish 1712-02-30") == leap_day_reply
  expect ask(" swedish\t1718-11-29 \r\n").lines() == [
    "ok",
    "date\t1718-11-29\tSaturday\t1718-12-10",
    "name\tSaturday after 25th Sunday after Pentecost",
    "name\tSaturday after 24th Sunday after Trinity",
  ]
}

test "a date that can't be converted is refused, with the reason" {
  expect ask("swedish 1753-02-18") == "refused no-such-date\nSweden had no 1753-02-18\n"
  expect ask("swedish {each("1499-12-31", "2100-01-01")}")
    == "refused outside-tables\nthe calendar table covers Swedish dates from 1500-01-01 to 2099-12-31\n"
  expect ask("swedish {each("", "30 Feb 1712")}")
    == "refused bad-request\nexpected a date, such as 1712-02-30\n"
}

test "a modern date is given its Swedish date" {
  expect ask("modern 1712-03-11") == leap_day_reply
  expect ask("modern 1753-02-28")
    == "ok\ndate\t1753-02-17\tWednesday\t1753-02-28\nname\tWednesday after Sexagesima\n"
  expect ask("modern 1712-02-30") == "refused no-such-date\nthe modern calendar has no 1712-02-30\n"
  expect ask("modern {each("1500-01-09", "2100-01-01")}").starts_with("refused outside-tables\n")
}

test "a day is given the names of its feasts" {
  expect ask("swedish 1720-12-26").lines() == [
    "ok",
    "date\t1720-12-26\tMonday\t1721-01-06",
    "name\t2nd day of Christmas",
    "name\tSt Stephen",
    "name\tMonday after Christmas",
  ]
  expect ask("modern 1721-01-06") == ask("swedish 1720-12-26")
}

test "a Sunday is given its number in each series that it's in" {
  expect ask("swedish 1720-07-03").lines()[2..]
    == ["name\t4th Sunday after Pentecost", "name\t3rd Sunday after Trinity"]
}

test "a moved feast's Sunday is given its name, and its own date keeps its own" {
  expect ask("swedish 1790-10-03").lines()[2..] == [
    "name\t19th Sunday after Pentecost",
    "name\t18th Sunday after Trinity",
    "name\tMichaelmas, kept on Sunday",
  ]
  expect ask("swedish 1790-09-29").lines()[2..] == [
    "name\tMichaelmas",
    "name\tWednesday after 18th Sunday after Pentecost",
    "name\tWednesday after 17th Sunday after Trinity",
  ]
}

test "a day in a year with no Easter is converted, and its names are said to be unknown" {
  expect ask("swedish 2000-02-29")
    == "ok\ndate\t2000-02-29\tTuesday\t2000-02-29\nunknown\tthe Easter table doesn't have 2000\n"
}

test "a request that isn't UTF-8 is refused" {
  expect reply_to(shipped.loaded(), concat(["7 swedish ", [0xe5]]))
    == "7 refused bad-request\nthe request isn't UTF-8\n"
}

test "a tag of any size up to 64, and of any visible character, gets its reply" {
  loaded = shipped.loaded()
  for size in 1..=64 {
    for byte in 33..=126 {
      tag = "{Char(u8(byte))}".repeat(size)
      expect reply_to(loaded, "{tag} swedish 1712-02-30") == "{tag} {leap_day_reply}"
    }
  }
}

test "only a tag and a known command get a reply" {
  stray = each(
    "",
    "7",
    "swedish 1712-02-30",
    "7 ok\n",
    "7 refused bad-request\n",
    "å swedish 1712-02-30",
    "{"7".repeat(65)} swedish 1712-02-30",
  )
  expect reply_to(shipped.loaded(), stray) is none
}
