# Notes

## Open questions
None.

## Rules that must always hold
1. A date that I convert to the modern calendar and back is the same date, even 30 February 1712.
2. I'm never given a day that Sweden didn't have, or the wrong weekday for one that it had.
3. If my abbreviation can be read in several ways, I'm shown all of them.
4. A numbered Sunday that didn't occur that year is refused, and never becomes some other Sunday.
5. Looking up a date in reverse gives just the names that lead to that date, including those such as
   "Michaelmas, kept on Sunday" and "Wednesday after Oculi". Each of them, sent as a phrase with that
   date's year, gives that date.
6. My form never mistakes the answer to another question for mine, and no datagram stops the server.
7. A feast is given as kept on Sunday exactly when its row and the year call for it, and that day is
   the first Sunday after its own date. Its own date is never lost from an answer that had it.
8. A counted day is in the year that I asked for, and is exactly its count away from a starting day
   that occurred, in days that Sweden had. No such day is left out, except that a year with no Easter
   in the table isn't counted from.
9. Reading counts and last Sundays never costs a phrase a date that it has without them.
10. A plain date has the same weekday and modern date as a `swedish` request for it gives.
11. An ordinal with a colon ending means the same in Roman numerals as in digits, unless the glossary
    spells it out as part of a name.
12. A plain date that says "Sunday" is only ever given a Sunday, and one that says "last" only the
    latest day that its month had.
13. If a table loads, none of its rows has been swallowed by another, and nothing written in it
    outside a `note` column is passed over.

## Other rules
- The shipped tables are an unchecked starter, which the operator may replace. Their Easters have
  Sweden's departures from the usual rules in 1705, 1709, 1711, 1740 to 1752, 1802, 1805 and 1818.
- An Easter loads if it's a Sunday in season. It isn't compared with the Julian or Gregorian rule.
- The year is the calendar year, even if a book starts its own at Advent. One with no Easter in the
  table is refused, even for a fixed feast or a plain date.
- Two readings of one day are two lines, as in "Dom. I Adv.". So a form has to compare the dates, and
  not count the lines, to tell whether a phrase is in doubt.
- An uncounted phrase, other than a plain date, names one feast, with at most one number, one "Sunday"
  or "day", and one "after". They can come in any order, except that the feast follows "after".
- "After" can be left out of a numbered Sunday, as in "Dom. 3 Trin.". With "after" and no number, as
  in "Dom. p. Nativ." or "Dom. p. Mich.", it's the next Sunday, unless that's in the next year or
  past the end of the feast's season.
- A bare number before a feast of several days, as in "2 Pasch.", is both that day and that Sunday.
  Before any other feast, it's only the Sunday.
- "After" needs a number, "Sunday" or a weekday with it, so "post Trin." is refused.
- "in Octava", "in Oct.", "infra Octavam" and "infra Oct." are read as "post" is. "Octava" is also
  the 8th, so "Dom. in Octava Pent." is both the 1st and the 8th Sunday after Pentecost.
- Where the feast is its own first Sunday, "Dom. 2 p. Adv." is both the 2nd and the 3rd Sunday, and
  "Dom. p. Adv." is the 2nd.
- With no number and no "after", a phrase is the feast itself, as in "Fer. Pasch." or "Dom. Palm.".
- A 0th Sunday never occurred, even in "Dom. 0 p. Adv.".
- "Dom." with a fixed feast and no number, as in "Dom. Epiph.", is refused unless the feast fell on
  a Sunday that year, or was kept on one.
- From a feast's `kept_on_sunday_from`, it was kept on the next Sunday, unless its date was a Sunday
  or was dropped, or that Sunday is in the next year. Wherever the feast itself is a reading, that
  Sunday is then one too, and it takes the place of the `absent` line for the feast "on a Sunday".
  In any other year it has no line at all. "Dom. p. Mich." counts from the feast's own date.
- Straight after a Latin name of New Year, Epiphany, Misericordia, Ascension, Advent or Christmas,
  whole or abbreviated, "Dom." can also be "Domini", which is passed over. So it can after "Coena",
  "Resurrectionis" and "Resurr.", and nowhere else. The glossary lists each such pair, as in
  "Ascens. Dom.". "Ascension." and "Advent." count as Latin, and "Tr." doesn't.
- A Sunday counts in its season even if another feast falls on it, as on 26 December.
- A day that a feast never has ("Fer. 5 Pasch.") isn't a reading. Nor is a numbered Sunday of a
  feast that has no `sundays` in the table ("Dom. 2 p. Mich."), or its last Sunday.
- "Last" takes the place of a Sunday's number, and never of a day's, so "ult. Pasch." is only a
  Sunday. It's given under its numbered name, and is called "Last Sunday" only if there was none.
- A counted phrase is one count, and then an uncounted phrase, which is its starting day. The counts
  are Monday to Saturday with "after", any day of the week with "before", the day before, the day
  after and the octave. "Sunday" with "after" isn't one, and a second count is refused.
- "Feria" with a number from 2 to 7 on either side is Monday to Saturday. "D.", "Die" and "dag" with
  a number aren't weekdays.
- Only a feast's name can follow an octave. "Påskdagen", "Pingstdagen" and "Juldagen" count as names.
  An eve such as "Julafton" is a whole phrase, so "Julafton 2" and "Julafton Dom." are refused.
- "Fer. 2 p. Nativ." is also the 2nd day of Christmas. That takes "Feria" with a number from 2 to 7,
  and a feast that lasts that long, with no number or "Sunday" of its own. It can't be a starting day.
- Every reading of the starting day is counted from, in the year asked and in those on either side
  that have an Easter in the table. A reading that leads to no day of the year asked has one `absent`
  line. A moved feast's Sunday is a reading of its own, with such a line only in a year that moved it.
- A plain date is a month and a number from 1 to 31 or "last", with at most one word for "day" and one
  for "Sunday", in any order. It has nothing else but fillers, such as "den", and can't be a starting
  day.
- "Sista söndagen Juli" is 31 July if that was a Sunday, and never the month's last Sunday.
- If a calendar change dropped a whole month, "last" has an `absent` line like "Last day of February".
- A plain date is the Swedish date in the year asked. If that month had no such day, it has an
  `absent` line. So "30 Febr." has a date in 1712 alone, and "20 Febr." has none in 1753.
- "Jul", "Mar.", "Mart." and "Sept." are feasts as well as months, and are read as both. So "d. 2 Jul"
  is 2 July, and also the 2nd day of Christmas and the 2nd Sunday after it.
- "Annandag", "Tredjedag" and "Fjärdedag" name days of a feast, and are no part of a plain date.
- A spelling with a colon ending also matches without the colon, as in "13de dag Jul". Its number
  has to be written the same way, so "XIII:de dag Jul" is refused.
- "Feria" is a word for "day" and "i" is a numeral, so "Fer. 2 Maj" is 2 May, and "i Maj" is 1 May.
- In reverse, a day from Monday to Saturday is also named after each name of the Sunday before it.
  Other counted names are left out, as are "Epiphany on a Sunday" and "Sunday after Michaelmas".
- "Kept on Sunday" is a spelling of "Sunday", so that a moved feast's name can be sent as a phrase.
- A feast whose date was dropped didn't occur that year, as with St Matthias in 1753.
- A sign such as `?` or `-` is an unknown word, so a doubtful phrase is never guessed at.
- Numbers go up to 999 in digits, and up to 39 in Roman numerals.
- A blank row in a table is passed over.
- A year in `kept_on_sunday_from` is just four digits, from 1000 on, so `0072` and `1772.0` are faults.
