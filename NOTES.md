# Notes

## Open questions
- **The spec speaks of a glossary and of supplied tables, but none came with it.** The server reads
  them from a folder that its operator names. Those in tables/ were written for this project, from
  general knowledge and not from the sources. Someone who knows the books should check them, or
  replace them with the indexers' own. The Easter table has Sweden's departures from the Julian and
  Gregorian rules in 1705, 1709, 1711, 1740 to 1752, 1802, 1805 and 1818.
- **Should a fixed feast be given the day on which it was kept, if that was moved?** The spec only
  speaks of fixed feasts, so each is given its own date. But from 1772, Candlemas, the Visitation,
  Michaelmas and All Saints were kept on a Sunday, and the Annunciation was moved out of Holy Week.
  Until that's decided, the tables can offer the Sunday as a second reading, by a feast such as
  `Michaelmas Sunday,sunday from 09-29` that has the same spellings.
- **Is the year always the calendar year?** It's taken to be. If a book starts its year at Advent,
  the indexer has to send the earlier year for those entries.
- **Should a phrase count days or Sundays that the tables don't number?** Today "Dom. 2 p. Mich.",
  "Fer. 2 p. Pasch." and "post Trin." are refused. So "Dom. 2 p. Qu." is read only as Quadragesima,
  and the "D." of "D. 2 p. Pasch." only as Sunday, with no sign that there was another choice. They
  could be counted to the letter, which would add lines to common phrases such as "D. 3 p. Trin.".
  For Sundays, a feast can already be given `sundays` in the table.
- **Should two readings of the same day be one line?** Each has its own, so "Dom. I Adv." gives that
  day as both "Advent" and "1st Sunday of Advent". A form has to compare the dates, and not count the
  lines, to tell whether a phrase is in doubt. Merging them would lose one of the names.
- **Should a fixed feast be found in a year that has no Easter in the table?** It's refused, so
  "Mich." works only from 1600 to 1900, though dates convert from 1500 to 2099. It could be answered
  whenever none of its readings needs Easter, or the Easter table could be made longer.
- **Should an operator's Easters be compared with the usual rules at startup?** They aren't, since
  Sweden's own were sometimes a week off, so any Sunday in season loads. The server could warn about
  one that's neither the Julian nor the Gregorian Easter.

## Rules that must always hold
1. A date that I convert to the modern calendar and back is the same date, even 30 February 1712.
2. I'm never given a day that Sweden didn't have, or the wrong weekday for one that it had.
3. If my abbreviation can be read in several ways, I'm shown all of them.
4. A numbered Sunday that didn't occur that year is refused, and never becomes some other Sunday.
5. Looking up a date in reverse gives just the names that lead to that date.
6. My form never mistakes the answer to another question for mine, and no datagram stops the server.

## Other rules
- A phrase names one feast, with at most one number, one "Sunday" or "day", and one "after". They
  can come in any order, except that the feast follows "after".
- "After" can be left out of a numbered Sunday, as in "Dom. 3 Trin.". With "after" and no number, as
  in "Dom. p. Nativ." or "Dom. p. Mich.", it's the next Sunday, unless that's in the next year or
  past the end of the feast's season.
- A bare number before a feast of several days, as in "2 Pasch.", is both that day and that Sunday.
  Before any other feast, it's only the Sunday.
- "After" needs a number or "Sunday" with it, so "post Trin." is refused.
- "in Octava", "in Oct.", "infra Octavam" and "infra Oct." are read as "post" is. "Octava" is also
  the 8th, so "Dom. in Octava Pent." is both the 1st and the 8th Sunday after Pentecost.
- Where the feast is its own first Sunday, "Dom. 2 p. Adv." is both the 2nd and the 3rd Sunday, and
  "Dom. p. Adv." is the 2nd.
- With no number and no "after", a phrase is the feast itself, as in "Fer. Pasch." or "Dom. Palm.".
- A 0th Sunday never occurred, even in "Dom. 0 p. Adv.".
- "Dom." with a fixed feast and no number, as in "Dom. Epiph.", is refused unless the feast fell on
  a Sunday that year.
- Straight after a Latin name of New Year, Epiphany, Misericordia, Ascension, Advent or Christmas,
  whole or abbreviated, "Dom." can also be "Domini", which is passed over. The glossary lists each
  such pair, as in "Ascens. Dom.". "Ascension." and "Advent." count as Latin, and "Tr." doesn't.
- A Sunday counts in its season even if another feast falls on it, as on 26 December.
- A day that a feast never has ("Fer. 5 Pasch.") isn't a reading. Nor is a numbered Sunday of a
  feast that has no `sundays` in the table ("Dom. 2 p. Mich."), or a weekday after a feast.
- A reverse lookup leaves out names such as "Epiphany on a Sunday" and "Sunday after Michaelmas".
- A feast whose date was dropped didn't occur that year, as with St Matthias in 1753.
- A sign such as `?` or `-` is an unknown word, so a doubtful phrase is never guessed at.
- Numbers go up to 999 in digits, and up to 39 in Roman numerals.
- A blank row in a table is passed over.
