# Notes

## Open questions
None.

## Rules that must always hold
1. A date that I convert to the modern calendar and back is the same date, even 30 February 1712.
2. I'm never given a day that Sweden didn't have, or the wrong weekday for one that it had.
3. If my abbreviation can be read in several ways, I'm shown all of them. Reading it as a count or a
   last Sunday never costs it a date that it has without them.
4. A numbered Sunday that didn't occur that year is refused, and never becomes some other Sunday.
5. Looking up a date in reverse gives just the names that lead to that date, including those such as
   "Michaelmas, kept on Sunday" and "Wednesday after Oculi". Each of them, sent as a phrase with that
   date's year, gives that date.
6. My form never mistakes the answer to another question for mine, and no datagram stops the server.
7. A feast is given as kept on Sunday exactly when its row and the year call for it, and that day is
   the first Sunday after its own date. Its own date is never lost from an answer that had it.
8. A counted day is in the year that I asked for, and is exactly its count away from a starting day
   that occurred, in days that Sweden had. No such day is left out, except that a year with no Easter
   in the table isn't counted from.
9. A plain date has the same weekday and modern date as a `swedish` request for it gives. One that says
   "Sunday" is only ever given a Sunday, and one that says "last" only the latest day that its month had.
10. An ordinal with a colon ending means the same in Roman numerals as in digits, unless the glossary
    spells it out as part of a name.
11. If a table loads, none of its rows has been swallowed by another, and nothing written in it
    outside a `note` column is passed over.

## Other rules
These add to the rules in README.md.

### Spelling
- A spelling with a colon ending also matches without the colon, as in "13de dag Jul". Its number
  has to be written the same way, so "XIII:de dag Jul" is refused.
- "in Octava", "in Oct.", "infra Octavam" and "infra Oct." are read as "post" is. "Octava" is also
  the 8th, so "Dom. in Octava Pent." is both the 1st and the 8th Sunday after Pentecost.
- Straight after a Latin name of New Year, Epiphany, Misericordia, Ascension, Advent or Christmas,
  whole or abbreviated, "Dom." can also be "Domini", which is passed over. So it can after "Coena",
  "Resurrectionis" and "Resurr.", and nowhere else. The glossary lists each such pair, as in
  "Ascens. Dom.". "Ascension." and "Advent." count as Latin, and "Tr." doesn't.
- "Kept on Sunday" is a spelling of "Sunday", so that a moved feast's name can be sent as a phrase.

### Ordinary phrases
- A day that a feast never has ("Fer. 5 Pasch.") isn't a reading. Nor is a numbered Sunday of a
  feast that has no `sundays` in the table ("Dom. 2 p. Mich."), or its last Sunday.
- Where the feast is its own first Sunday, "Dom. 2 p. Adv." is both the 2nd and the 3rd Sunday, and
  "Dom. p. Adv." is the 2nd. A 0th Sunday never occurred, even in "Dom. 0 p. Adv.".
- A Sunday counts in its season even if another feast falls on it, as on 26 December.
- "Last" never stands for a day of a feast, so "ult. Pasch." is only a Sunday. It's called "Last
  Sunday" only if the season had none.

### Counted phrases
- The number of a feria that's a weekday can be on either side of it, as in "quarta feria post Oculi".
  No other word for "day" makes a weekday.
- A feria with "after" is also that day of the feast only if the feast lasts that long, and has no
  number or "Sunday" of its own. That day can't be a starting day.
- After an octave, "Påskdagen", "Pingstdagen" and "Juldagen" count as feasts' names. An eve such as
  "Julafton" is a whole phrase, so "Julafton 2" and "Julafton Dom." are refused.
- Every reading of the starting day is counted from, and one that leads to no day of the year asked
  has one `absent` line. A moved feast's Sunday is a reading of its own, with such a line only in a
  year that moved it.

### Plain dates
- If a calendar change dropped a whole month, "last" has an `absent` line like "Last day of February".

### Easter
- An Easter doesn't have to follow the Julian or the Gregorian rule. The shipped ones have Sweden's
  departures from those in 1705, 1709, 1711, 1740 to 1752, 1802, 1805 and 1818.
