# Reviews

## 2027-01-07, at 653ac0f

**Tried,** against the built server:
- Every month and number from 1600 to 1900, as a plain date and as `swedish` and `modern` requests,
  against a separate calendar. All 214,003 names from the reverse lookup were sent back as phrases.
  Nothing disagreed.
- About 190 phrases by hand, and 300,000 at random, which all got a reply with no repeated line.
- Empty, oversized and malformed datagrams, 40 forms at once, forms that had gone, and the quota.
- About 60 changed tables: cut short, doubled, saved by a spreadsheet, very large, reached through a
  link, and emptied while in use.

### Bugs, worst first

1. **Epiphany, written as "Trettonde dag Jul", is given only a date in July.**
   - Input: `feast 1720 Trettonde dag Jul`. "Trettonde dagen Jul" and "13:de dag Jul" do the same.
   - Right answer: one that has 1720-01-06, or else a refusal. "The 13th day of Christmas" is the
     ordinary Swedish name of Epiphany, and "Trettondedagen" gives that date. The rule for plain dates
     allows 13 July as a reading, but it mustn't look certain.
   - It gave: `ok`, and the one line 1720-07-13, "13 July". Before plain dates, it was `unreadable`.
   - Likewise "Tjugonde dag Jul", which is 13 January, gives only 20 July, and "Femte dag Jul" only 5 July.
2. **A comma between spellings still loses a reading, if the glossary has an empty third column.**
   - Input: the shipped glossary with the row `St Matthew,St Matthew; Matthaei, Matth.; Matt.`, and a
     comma at the end of the header and of every other row. A spreadsheet saves it like that, once
     the file has been opened with that slip in it. Then `feast 1712 Matth.`.
   - Right answer: the server doesn't start, and says to use semicolons, as it does without the
     empty column. README.md rules out the comma, and rule 3 in NOTES.md promises every reading.
   - It gave: a normal start, and then `ok` with only St Matthias, 1712-02-25. St Matthew was lost.

### For the owner to decide

These follow the written rules, but could hurt an indexer.

- **A month that's also a feast is read only as the feast, where a plain date isn't allowed.** Any
  other month is refused there, but these are `ok`, and wrong by months:
  - `feast 1722 Söndagen den 1 Jul` and `feast 1722 Dom. 1 Jul.` give only 30 December. 1 July was a
    Sunday that year.
  - `feast 1722 ult. Jul.`, the last of July, gives only 30 December.
  - `feast 1720 Måndagen efter d. 1 Sept.` gives only 15 February, after Septuagesima.
- **Other slips in the glossary lose a reading without a word.** With line breaks between the spellings
  in St Matthew's cell, or with bug 2's comma in a glossary that has a `note` column, "Matth." is only
  St Matthias. With the file cut off before "; Joh. Ev.", "Joh." is only St John the Baptist.
- **A slip in `kept_on_sunday_from` loads.** With `Kept_on_sunday_from` in the header, "1790 Mich."
  loses its Sunday. With `72` for 1772, "1700 Mich." gains one.
- **"The Sunday after" a feast never crosses New Year,** though a counted day does. 1 January 1721 was
  the Sunday after St Stephen's Day 1720. But "Dom. p. Steph." is `did-not-occur` in 1720, and in 1721
  gives only 31 December.
- **A day counted from a year with no Easter is left out with no line,** if the reading has another
  date. With 1721 taken out of easter.csv, "1722 Måndagen efter Jul" gives 31 December and not 1 January.
- **"i" is only a numeral before most feasts.** "1720 Söndagen i Påsk" gives only 24 April, the Sunday
  after Easter.

Two refusals are harmless, but uneven. "Söndagen eft. Påskdagen" and "Dom. p. Påskdagen" are
`unreadable`, though "efter" and "e." are read there. And a table's line that has only a space stops
the start, though an empty one is passed over.

## 2027-01-07, at 436d02a

This one looked where the review above didn't. The code is the same, so that review's bugs are still open.

**Tried,** against the built server:
- Every count from every feast, feast day, Sunday after a feast and last Sunday, and from a sample of
  the numbered Sundays, in each year from 1600 to 1900, against a separate model. None of the 726,915
  answers disagreed.
- About 360 requests by hand: endings on Roman numerals, octaves, fillers, the ends of the tables, and
  odd Unicode such as decomposed accents, a long s and other scripts' digits.
- About 60 changed tables: new feasts and meanings, feasts around the dropped days, other encodings,
  stray quotes, and a calendar that runs to 9999.
- IPv6, a second server on the same port, and a restart under load. 300,000 senders were all answered,
  and memory didn't grow. A sender far over its quota still got its share, and held up nobody else.
  The slowest of 320 phrases of about 1,000 bytes took under 1 ms.

### Bug

1. **After a Roman numeral, the ending ":e" is read as "efter", so a day of a feast becomes a Sunday weeks later.**
   - Input: `feast 1720 III:e Påskdagen`.
   - Right answer: one that has 1720-04-19, "3rd day of Easter", or else a refusal. "3:e Påskdagen" and
     "III Påskdagen" both give just that date, and "III:dje Påskdagen" is refused. README.md says "An
     ending after a colon is only an ending". Its fuller rule speaks only of digits, but the owner
     has already called this Sunday a fault for "3:e Påskdagen", and here it's the only date.
   - It gave: `ok`, and the one line 1720-05-08, "3rd Sunday after Easter".
   - Likewise, in 1720, "IV:e Pingstdagen" gives only 3 July, and not 8 June. "III:e Juldagen" is
     `did-not-occur`, and not 27 December. "III:e Advent" gives the 4th Sunday as well as the 3rd.

### For the owner to decide

These follow the written rules, but could hurt an indexer.

- **A period or a space before the "e" does the same with digits.** In 1720, "3.e Påskdagen" and
  "3: e Påskdagen" give only 8 May, though "3e Påskdagen" gives 19 April too.
- **A spelling with a colon ending loads, and never matches as it's written.** An operator who adds
  the row `Epiphany,13:de dag Jul` gets no warning, and "1720 13:de dag Jul" still gives only 13 July.
- **"Dom. Octava" is never the octave.** "1720 Dom. Octava Pent." gives only 31 July, though "in Octava
  Pent." and "Dom. in Octava Pent." give 12 June too. "Dominica Octava Paschae", which is the Sunday
  after Easter, is `did-not-occur`.
- **"S." and "Apost." are passed over, even where they rule a reading out.** "1720 Festo S. Jud. Apost.",
  which is St Jude on 28 October, gives only Judica, 3 April.
- **Two limits in README.md leave no sign in the reply.** "1777 Annunc." gives only 25 March, which was
  in Holy Week. "1790 Dom. p. Mich." gives only 3 October, the same day as "Dom. Mich.", and not the
  Sunday after the feast was kept.
- **Ditto marks in a `note` column swallow the rows between them, and the table loads.** With `"` as
  the note for 1709 and 1711 in easter.csv, 1710 and 1711 are `outside-tables`. With such notes on the
  glossary's rows on either side of St Matthew, "1712 Matth." is `ok` with only St Matthias.
