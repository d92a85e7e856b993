# Church Book Date Resolver

Old Swedish parish books often date a baptism by its feast or its Sunday, such as the third after
Trinity. This UDP server turns those into calendar dates for the people who index the books, allowing
for Sweden's calendar changes. Send it a year and a phrase such as "Dom. 3 p. Trin." or "d. 3 Maj",
and it returns each date that the phrase can mean, with its weekday and its modern date. Send it a
date, and it returns that day's names.

If you index books, read as far as [Limits](#limits). The sections after that are for whoever writes
an entry form, runs the server or keeps its tables.

## Trying it

Build and start the server from the top of the project:

    stet build
    tmp/main --listen 127.0.0.1:7120 --tables tables

Then, in another terminal that runs bash, define a function that sends one request:

    ask() { { printf '%s' "$1" >&3; timeout 2 dd bs=65507 count=1 status=none <&3; } 3<>/dev/udp/127.0.0.1/7120; }

Each request begins with a tag of your choosing, which its reply repeats. A `date` line has the Swedish
date, the weekday, the modern date and the phrase's reading in full.

    $ ask '1 feast 1720 Dom. 3 p. Trin.'
    1 ok
    date	1720-07-03	Sunday	1720-07-14	3rd Sunday after Trinity

    $ ask '2 feast 1712 Matth.'
    2 ok
    date	1712-02-25	Sunday	1712-03-06	St Matthias
    date	1712-09-21	Sunday	1712-10-02	St Matthew

    $ ask '3 feast 1720 Dom. XXIV Trin.'
    3 refused did-not-occur
    that didn't occur in 1720
    absent	24th Sunday after Trinity	1720 had 23 Sundays after Trinity

    $ ask '4 swedish 1720-12-26'
    4 ok
    date	1720-12-26	Monday	1721-01-06
    name	2nd day of Christmas
    name	St Stephen
    name	Monday after Christmas

    $ ask '5 modern 1712-03-11'
    5 ok
    date	1712-02-30	Friday	1712-03-11
    name	Friday after St Matthias
    name	Friday after Sexagesima

    $ ask '6 feast 1790 Mich.'
    6 ok
    date	1790-09-29	Wednesday	1790-09-29	Michaelmas
    date	1790-10-03	Sunday	1790-10-03	Michaelmas, kept on Sunday

    $ ask '7 feast 1720 Fer. 4 p. Oculi'
    7 ok
    date	1720-03-23	Wednesday	1720-04-03	Wednesday after Oculi

    $ ask '8 feast 1720 d. 3 Maj'
    8 ok
    date	1720-05-03	Tuesday	1720-05-14	3 May

## Writing a phrase

A phrase is an ordinary phrase, a counted phrase or a plain date. The year that you send with it is the
calendar year, even if the book starts its own at Advent. The server looks each word up in the
indexers' glossary, and the examples here use the one in tables/glossary.csv.

A phrase is given every reading that the glossary allows, so "Matth." is both St Matthias and St
Matthew. A reading that didn't occur that year has an `absent` line, which says why, and the phrase is
refused if none of them occurred. Two readings of one day are two lines, as in "Dom. I Adv.", so
compare the dates to tell whether a phrase is in doubt. [NOTES.md](NOTES.md) has the finer rules.

### Spelling

Case, spaces and the marks `. : , ;` don't matter, so "DOM:3:P:TRIN" is "Dom. 3 p. Trin.". Any other
sign, such as `?` or `-`, makes an unknown word, so a doubtful phrase is never guessed at. Fillers such
as "Festo", "Sancti" and "den" are passed over.

A number can be in digits, in Roman numerals or in words, as in "3", "iij", "tertia" and "tredje". The
Swedish "i" is also a Roman numeral, so "i Maj" is 1 May.

An ordinal's ending follows its digits directly or after a colon, as in "3dje" and "3:dje". A Roman
numeral needs the colon. After that colon, an ending is only an ending. So the "e" of "3:e Advent" or
"III:e Advent" isn't "efter", though that of "3e Advent" can be. Another spelling can take the ending in
only if it has the number and the colon too, as "13:de dag Jul" does.

### Ordinary phrases

An ordinary, or uncounted, phrase names one feast, with at most one number, one word for "Sunday" or
"day", and one for "after". So "Dom. 3 p. Trin." is "Sunday", 3, "after" and Trinity. The words can come
in any order, except that the feast comes straight after "after".

| With the feast | Example | Gives |
|-|-|-|
| nothing, or "day" | Mich., Fer. Pasch. | the feast itself |
| "Sunday" | Dom. Palm., Dom. Epiph. | the feast itself, if it fell on a Sunday that year, or else the Sunday to which it was moved |
| "Sunday" and a number, with or without "after" | Dom. 3 p. Trin., Dom. 3 Trin. | that Sunday of the feast's season |
| "day" and a number | Fer. 2 Pasch., Annandag Jul | that day of the feast |
| a number and "after" | 3 p. Trin. | that Sunday |
| just a number | 3 Trin., 2 Pasch. | that Sunday, and also that day if the feast lasted several |
| "Sunday" and "after" | Dom. p. Nativ., Dom. p. Mich. | the next Sunday, unless that's in the next year or past the end of the feast's season |

"After" needs a number or "Sunday" with it, so "post Trin." is refused. "ultima", "ult.", "sista" or
"last" can take the place of a Sunday's number, and the season's last Sunday is then given under its
numbered name. A feast whose date was dropped didn't occur that year, as with St Matthias in 1753.

### Feasts that were kept on Sunday

From 1772, the shipped tables have Candlemas, the Visitation, Michaelmas and All Saints kept on the next
Sunday, unless their date was one. "Mich." then gives both its own date and "Michaelmas, kept on
Sunday", and "Dom. Mich." gives just that Sunday. A feast isn't moved if its date was dropped, or if the
next Sunday is in the next year. In a year that didn't move it, no line mentions a move.

"Dom. p. Mich." still counts from the feast's own date. So when the feast was moved, it gives the Sunday
on which it was kept, and not the one after that.

### Counted phrases

A counted phrase is one count, followed by a starting day, which is any ordinary phrase.

| Count | Gives | Named like |
|-|-|-|
| Monday to Saturday, and any spelling of "after" | the nearest such weekday, 1 to 7 days later | Wednesday after Oculi |
| any weekday or Sunday, and "ante", "före" or "before" | the nearest, 1 to 7 days earlier | Sunday before Christmas |
| "Vigilia", "Vig.", "Pridie", "dagen före", "day before" | the day before | Day before Christmas |
| "Postridie", "dagen efter", "day after" | the next day | Day after Michaelmas |
| "Octava", "in Octava", "in Oct.", "Octave of", followed only by a feast's name | seven days later | Octave of Pentecost |

Weekdays are in English, Swedish or Latin, and "Fer. 2" to "Fer. 7" are Monday to Saturday. "Fer. 2
p. Nativ." is also the 2nd day of Christmas. "Julafton" and the other eves are the days before their
feasts. An octave is never counted from, so "Fer. 2 p. Octava Pent." is only the Monday after the 8th
Sunday after Pentecost.

The year asked is that of the day that's given, and the starting day may be in the year before or
after. So "Måndagen efter Jul" has two dates in 1722, and none in 1721.

### Plain dates

A plain date is a month and a number from 1 to 31, with or without one word for "day", in any order:
"d. 3 Maj", "den 3:dje Maj", "Die III Maji", "tredje Maj" or "Maj d. 3". It's the Swedish date in the
year asked, and is named like "3 May". If the month had no such day that year, it has an `absent` line,
so "30 Febr." has a date in 1712 alone. "Fer." is a word for "day" too, so "Fer. 2 Maj" is 2 May.

The shipped glossary has the months' English and Swedish names, their Latin genitives, the first three
letters of each, and "Febr.", "Mart.", "Maii", "Sept.", "Septemb.", "Octob.", "Novemb." and "Decemb.".

**"Jul", "Mar.", "Mart." and "Sept." are feasts too,** so "2 Jul" is 2 July as well as the 2nd day of
Christmas and the 2nd Sunday after it. "Annandag Jul" is only the 2nd day of Christmas, and so is
"Andra dag Jul", since "dag", "dagen", "Annandag", "Tredjedag" and "Fjärdedag" are no part of a plain
date. "Trettonde dag Jul" is Epiphany, "Tjugonde dag Jul" is its octave, and "Femte dag Jul" is
refused.

A plain date may also have one "Sunday", as in "Söndagen den 1 Jul". It's then given only if that date
was a Sunday, and otherwise has an `absent` line. It never means the month's nth Sunday. "Last" can take
the place of its number, so "ult. Febr." is 30 February in 1712 and 17 February in 1753. Either way it's
named like "31 July". With both, "Sista söndagen Juli" is 31 July if that was a Sunday, and never the
month's last Sunday. No reply has two lines for one plain date, and a `date` line wins, so "d. 3 Maj"
has one line though "d." can be "Sunday".

A plain date takes no feast, other weekday or "after". **It isn't counted from,** so in "Måndagen efter
d. 1 Sept." the last word is only Septuagesima.

## Looking up a date

Send a Swedish or a modern date, and you get both of its dates, its weekday and its names. Those are the
feasts, days of feasts, numbered Sundays and feasts kept on Sunday that fell on it. A day from Monday
to Saturday then has one more for each name of the Sunday before it, such as "Wednesday after Oculi".
Other counted names and plain dates are left out, as are "Epiphany on a Sunday" and "Sunday after
Michaelmas".

## Limits

- **The shipped tables are a starter that hasn't been checked against the sources.** The only moves that
  they know are those to the next Sunday, so the Annunciation is never moved out of Holy Week.
- The shipped calendar covers 1500 to 2099, and the shipped Easters cover 1600 to 1900. In a year with
  no Easter in the table, every phrase is refused, even a fixed feast or a plain date. A date in such a
  year is still converted, but its names aren't known.
- **A year with no Easter in the table isn't counted from,** even for a fixed feast. So "Nyårsafton" is
  refused in 1900, and its `absent` line says that the table doesn't have 1901. A day that would be
  counted from 1599 or 1901 is left out of any other answer too, and so is its name in reverse.
- Numbers go up to 999 in digits, and up to 39 in Roman numerals. The shipped glossary's Latin and
  Swedish ordinals go up to the 31st.
- A request can have at most 1,024 bytes, and its tag at most 64. An answer that doesn't fit in one
  datagram is refused, but that would take hundreds of readings.
- Each IPv4 address or IPv6 /64 has a quota: it may send and be sent 256 KiB a second, and can save up
  two seconds' worth. That's about 2,500 lookups a second, or half as many in reverse.

## The protocol

A request is one datagram of UTF-8. Its tag is made of visible ASCII characters of the form's choosing.
Give each request a new one, and ignore replies with any other.

| Request | Returns |
|-|-|
| `TAG feast YEAR PHRASE` | a `date` line for each day of each reading, in order of date, and then an `absent` line for each reading that didn't occur |
| `TAG swedish YYYY-MM-DD` | the `date` line of the day that had this date in Sweden, and a `name` line for each of its names |
| `TAG modern YYYY-MM-DD` | the same, for the day with this modern (Gregorian) date |

A reply is one datagram, whose lines end in LF. The first is `TAG ok` or `TAG refused CODE`. After
`ok` come these lines, with tabs between their fields:

| Line | Fields |
|-|-|
| `date` | the Swedish date, the weekday, the modern date and, for `feast`, the reading in full |
| `absent` | the reading in full, and why it didn't occur |
| `name` | a name of the day |
| `unknown` | why the day's names aren't known, which is that the year has no Easter in the table |

After `refused` comes a line that explains it to a person.

| Code | Meaning |
|-|-|
| `did-not-occur` | None of the readings occurred that year. Their `absent` lines follow. |
| `unknown-word` | A word isn't in the glossary. |
| `unreadable` | The words are known, but don't name a day. |
| `no-such-date` | There was no such day, as with 18 February 1753 in Sweden. |
| `outside-tables` | The tables don't cover that year or date. |
| `bad-request` | The year or date is malformed, or the request isn't UTF-8. |
| `too-long` | The answer doesn't fit in a datagram. |

A datagram gets no reply if it's too large, lacks a tag or a known command, or is over its sender's
quota. Requests change nothing, so if no reply comes, send the request again.

## Running the server

    tmp/main --listen HOST:PORT --tables FOLDER [--quota KIB]

Anyone who can reach the port may ask. The quota is there so that a forged sender can't use the server
to flood someone, and `--quota` changes it. It doesn't keep a flood from many addresses from crowding
out other requests. SIGTERM stops the server.

## The tables

The server reads four CSV files when it starts, and won't start if it finds a fault in one. You may
replace those in tables/ with your own. A blank row is passed over.

In any table, these are faults, and the message says which table and where:
- a cell with a line break in it, which is also what a pair of ditto marks (`"`) makes
- anything written in a column that has no heading. An empty one, as a spreadsheet saves it, is fine.
- a heading that's repeated, or that's neither one of the table's own nor `note`. Case matters.
  Nothing is read from a `note` column.

**calendar.csv** has a row for each period between calendar changes: its `first_day` and `last_day`
as they were written, whether its `leap_years` were `julian` or `gregorian`, and the
`modern_first_day`. A last day can cut a month short, or be an added leap day.

**easter.csv** has the Swedish date of each year's `easter`. An Easter has to be a Sunday, and
from 22 March to 25 April by its Swedish or its modern date.

**feasts.csv** has each feast's `name`, which begins with a capital, and these columns:
- `falls_on` is like `06-24`, `02-24 or 02-25 in leap years`, `easter`, `easter-63` or
  `sunday from 11-27`. A date has to be one that a leap year has.
- `days` is how many days it lasted. They all have to fall within the year.
- `sundays` is `after` if Sundays are numbered after it, `of` if it's always a Sunday and the first
  of them itself, or blank. They stop before `until`, which is a later feast or `end of year`.
- `kept_on_sunday_from` is blank or a year of four digits, from 1000 on, and the column can be left out.
  From that year on, the feast is [kept on Sunday](#feasts-that-were-kept-on-sunday). Only a feast that
  lasts one day and falls on a date can have a year.

**glossary.csv** gives a `meaning` its `spellings`, with semicolons between them. A spelling can have
several words, but no comma, and is ambiguous if it's in several rows. Digits and Roman numerals need no
entry. A meaning is one of these:
- a feast's name, a number, `last`, `sunday`, `day` or `after`, or several of those that one phrase
  could have, as in `2 + day`. Some uncounted phrase that has it must name a day, so `5 + day` is a
  fault unless a feast lasts that long.
- `feast day`, which is read wherever `day` is, except in a plain date. It's the meaning of "dag".
- a month, from `january` to `december`, alone or with a number, `last`, `sunday` or `day`, as in
  `1 + may`. A meaning that has `day` with a number or `last` is no part of a plain date.
- a part of a count: `monday` to `saturday`, `before`, or `feria`, which is a weekday with a number
- a whole count: `day before`, `day after`, `octave`, or `eve`, which is the day before but can be
  followed only by a feast. A count or a part of one can be joined to other meanings if some phrase
  could have them, as in `eve + Christmas`.
- `filler`, for a word that's passed over, such as "Sancti"
- `ending`, for what's written on the number of an ordinal, such as the "dje" in "3:dje"

A glossary with no rows for counts loads, and reads no counted phrases. The reverse lookup still gives
names such as "Wednesday after Oculi", and they can be sent back only once those rows are copied in.
One with no rows for months loads too, and reads no plain dates.

## What's proved, and what's tested

`stet prove` checks the proofs, and `stet test --scripts` runs the tests. These rules are proved, for
any tables that load. The list after them says where the proofs stop.
- **The calendar** has just the dates that its table describes, added leap days included. Each
  period starts on its row's modern date, and the next date is always the next day. Each date
  converts to a modern one and back to itself.
- **Easter** is on the date in its year's row, and no other year has one. An Easter table is
  accepted exactly when its dates are Sundays in season, one to a year, in years that the calendar
  covers.
- **A feast** falls on its date, or at its distance from Easter, or on the first Sunday from its
  date. It and each of its later days are found exactly when that year had the day. A feast "on a
  Sunday" is found exactly when it fell on one. If its Sundays have no numbers, the Sunday after it
  is found exactly when that's in the same year.
- **A moved feast** is kept on the next Sunday exactly when the year is its `kept_on_sunday_from` or
  later, the year had its date, that date wasn't a Sunday, and the next Sunday is in the same year.
  That Sunday is then given beside the feast itself, and in place of the feast "on a Sunday". Moving
  a feast never loses a date. It adds no `absent` line, unless the phrase counts from the feast.
- **The nth Sunday** of a season is found exactly when the season had that many. It's then a Sunday,
  the nth by counting, and before the feast that ends the season.
- **The last Sunday** of a season is found exactly when the season had any, and is the latest of them.
- **A counted day** is in the year asked, and is exactly its count away from a starting day that
  occurred, in days that Sweden had. None is left out, unless its starting day is in a year with no
  Easter in the table.
- **A plain date** is found exactly when the year asked had that day and, if it says "Sunday", the day
  was one. "Last" is the latest day that its month had. Its date, weekday and modern date are those
  that a `swedish` request for it gives.
- **A phrase** has every reading that the glossary's meanings allow, and no other, by the rules above
  and in NOTES.md. These are among them:
  - A counted phrase is one count, and then an uncounted phrase that names a feast.
  - A plain date is one month, one number from 1 to 31 or "last", and at most one "day" and one
    "Sunday".
  - An ending after a colon is only an ending, except in a spelling that has it after a colon too.
  - A phrase that says "Sunday" is only ever given a Sunday, and "the Sunday after" a feast only the
    next one. In a counted phrase, that goes for the starting day.
  - A feast alone is always read, as is the Sunday after it, and each numbered day or Sunday that
    its row allows.
- **A `feast` request** is `ok` exactly when its year has an Easter in the table and one of its readings
  occurred. That reply has a `date` line for each day of each reading, an `absent` line for each
  reading that has no day, and no other line. A moved feast's Sunday is one of the readings. A plain
  date that has a `date` line has no `absent` one.
- **A `swedish` or `modern` request** is `ok` exactly when the calendar has that day, and the reply has
  the day's `date` line. If the year has an Easter, the `name` lines are just these, and each leads
  back to that day:
  - the feasts, feast days, numbered Sundays and feasts kept on Sunday that fall on the day
  - from Monday to Saturday, one for each name of the Sunday before, if that Sunday's year has an Easter
- **A reply** begins with its request's tag. An answer is sent whole, or refused if it's too large
  for a datagram. It's sent at most once, to the sender, and only the quota holds it back.
- **No datagram** makes the code that works out the reply panic, short of running out of memory or
  time.

The proofs start once the tables have been read and the phrase has been split into words, and they
don't look inside the lines of a reply. So the rest is only tested:
- **Reading the tables** is tested, including what a feast's row and a glossary's meaning stand for, as
  in `easter-63`, `monday` or `may`, and that each spelling in the glossary is loaded. So is refusing
  faults in the feasts and the glossary, and in any table's headings and cells.
- **Reading a request** is tested: which datagrams are requests, and what their command, year and date
  are.
- **Splitting a phrase into words** is tested, including seeing that a colon joins one to its number.
  Numerals are tested on every number in digits, and on every word of up to eight of the letters i, j,
  v and x. Tests show that an ordinal with a colon ending means the same in Roman numerals as in digits.
- **Which words make which count** is tested, and so is that "last" is read for every season. Tests show
  that the glossary's rows for counts cost no phrase a date, and that those for months cost none a line.
- **A day's name, sent as a phrase,** is tested to be read as that name, which depends on the glossary.
- **The wording of a line** is tested, including its dates, its weekday and why it's absent. So are the
  order of the lines, and that none is repeated.
- **All that a refusal says** is tested, including its code and its `absent` lines, such as that for
  "31 April".
- **The server itself** is tested: the quota's counting, receiving datagrams, and starting and stopping.

The tables in tables/ are tested against rules that are written out separately: the modern date of
every day from 1500 to 2099, and Easter and every feast, moved feast and numbered Sunday of 1600 to
1900. So are the glossary's ordinals, its main names for each feast, its ambiguous spellings, its
octaves, its months, its weekdays and other counts, and where "Dom." is "Domini". So is every count
from every named day, in 13 years. That catches a slip, but not a mistake about history, since the
tests weren't taken from the sources either. If you correct a table, change src/history.tests,
src/calendar.tests, src/spellings.tests or src/dates.tests to match.

Your own tables get only the checks at startup. A slip that could be true, such as an Easter that's a
week out or Michaelmas on `09-28`, will load. **A glossary that's cut short can load, and so can a
comma that pushes spellings into a `note` column.** The spellings that were cut off or pushed out are
then lost.
