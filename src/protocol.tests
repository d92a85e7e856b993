import ./shipped

// Returns the reply to a request, without its tag.
fn ask(request: Str) -> Text {
  reply = reply_to(shipped.loaded(), "7 {request}") else panic("there was no reply")
  reply.strip_prefix("7 ") else panic("the reply has another tag")
}

test "a Swedish date is given its weekday and its modern date" {
  expect ask("swedish 1712-02-30") == "ok\ndate\t1712-02-30\tFriday\t1712-03-11\n"
  expect ask(" swedish\t1718-11-29 \r\n") == "ok\ndate\t1718-11-29\tSaturday\t1718-12-10\n"
}

test "a date that can't be converted is refused, with the reason" {
  expect ask("swedish 1753-02-18") == "refused no-such-date\nSweden had no 1753-02-18\n"
  expect ask("swedish {each("1499-12-31", "2100-01-01")}")
    == "refused outside-tables\nthe calendar table covers Swedish dates from 1500-01-01 to 2099-12-31\n"
  expect ask("swedish {each("", "30 Feb 1712")}")
    == "refused bad-request\nexpected a date, such as 1712-02-30\n"
}

test "a modern date is given its Swedish date" {
  expect ask("modern 1712-03-11") == "ok\ndate\t1712-02-30\tFriday\t1712-03-11\n"
  expect ask("modern 1753-02-28") == "ok\ndate\t1753-02-17\tWednesday\t1753-02-28\n"
  expect ask("modern 1712-02-30") == "refused no-such-date\nthe modern calendar has no 1712-02-30\n"
  expect ask("modern {each("1500-01-09", "2100-01-01")}").starts_with("refused outside-tables\n")
}

test "a day is given the names of its feasts" {
  expect ask("swedish 1720-12-26")
    == "ok\ndate\t1720-12-26\tMonday\t1721-01-06\nname\t2nd day of Christmas\nname\tSt Stephen\n"
  expect ask("modern 1721-01-06") == ask("swedish 1720-12-26")
}

test "a Sunday is given its number in each series that it's in" {
  expect ask("swedish 1720-07-03").lines()[2..]
    == ["name\t4th Sunday after Pentecost", "name\t3rd Sunday after Trinity"]
}

test "a day in a year with no Easter is converted, and its names are said to be unknown" {
  expect ask("swedish 2000-02-29")
    == "ok\ndate\t2000-02-29\tTuesday\t2000-02-29\nunknown\tthe Easter table doesn't have 2000\n"
}

test "a request that isn't UTF-8 is refused" {
  expect reply_to(shipped.loaded(), concat(["7 swedish ", [0xe5]]))
    == "7 refused bad-request\nthe request isn't UTF-8\n"
}

test "only a tag and a known command get a reply" {
  stray = each(
    "",
    "7",
    "swedish 1712-02-30",
    "7 ok\n",
    "7 refused bad-request\n",
    "å swedish 1712-02-30",
    "{"7".repeat(65)} swedish 1712-02-30",
  )
  expect reply_to(shipped.loaded(), stray) is none
}
