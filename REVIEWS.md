# Reviews

## 2027-01-07, at 653ac0f

**Tried,** against the built server:
- Every month and number from 1600 to 1900, as a plain date and as `swedish` and `modern` requests,
  against a separate calendar. All 214,003 names from the reverse lookup were sent back as phrases.
  Nothing disagreed.
- About 190 phrases by hand, and 300,000 at random, which all got a reply with no repeated line.
- Empty, oversized and malformed datagrams, 40 forms at once, forms that had gone, and the quota.
- About 60 changed tables: cut short, doubled, saved by a spreadsheet, very large, reached through a
  link, and emptied while in use.

### Bugs, worst first

1. **Epiphany, written as "Trettonde dag Jul", is given only a date in July.**
   - Input: `feast 1720 Trettonde dag Jul`. "Trettonde dagen Jul" and "13:de dag Jul" do the same.
   - Right answer: one that has 1720-01-06, or else a refusal. "The 13th day of Christmas" is the
     ordinary Swedish name of Epiphany, and "Trettondedagen" gives that date. The rule for plain dates
     allows 13 July as a reading, but it mustn't look certain.
   - It gave: `ok`, and the one line 1720-07-13, "13 July". Before plain dates, it was `unreadable`.
   - Likewise "Tjugonde dag Jul", which is 13 January, gives only 20 July, and "Femte dag Jul" only 5 July.
2. **A comma between spellings still loses a reading, if the glossary has an empty third column.**
   - Input: the shipped glossary with the row `St Matthew,St Matthew; Matthaei, Matth.; Matt.`, and a
     comma at the end of the header and of every other row. A spreadsheet saves it like that, once
     the file has been opened with that slip in it. Then `feast 1712 Matth.`.
   - Right answer: the server doesn't start, and says to use semicolons, as it does without the
     empty column. README.md rules out the comma, and rule 3 in NOTES.md promises every reading.
   - It gave: a normal start, and then `ok` with only St Matthias, 1712-02-25. St Matthew was lost.

### For the owner to decide

These follow the written rules, but could hurt an indexer.

- **A month that's also a feast is read only as the feast, where a plain date isn't allowed.** Any
  other month is refused there, but these are `ok`, and wrong by months:
  - `feast 1722 Söndagen den 1 Jul` and `feast 1722 Dom. 1 Jul.` give only 30 December. 1 July was a
    Sunday that year.
  - `feast 1722 ult. Jul.`, the last of July, gives only 30 December.
  - `feast 1720 Måndagen efter d. 1 Sept.` gives only 15 February, after Septuagesima.
- **Other slips in the glossary lose a reading without a word.** With line breaks between the spellings
  in St Matthew's cell, or with bug 2's comma in a glossary that has a `note` column, "Matth." is only
  St Matthias. With the file cut off before "; Joh. Ev.", "Joh." is only St John the Baptist.
- **A slip in `kept_on_sunday_from` loads.** With `Kept_on_sunday_from` in the header, "1790 Mich."
  loses its Sunday. With `72` for 1772, "1700 Mich." gains one.
- **"The Sunday after" a feast never crosses New Year,** though a counted day does. 1 January 1721 was
  the Sunday after St Stephen's Day 1720. But "Dom. p. Steph." is `did-not-occur` in 1720, and in 1721
  gives only 31 December.
- **A day counted from a year with no Easter is left out with no line,** if the reading has another
  date. With 1721 taken out of easter.csv, "1722 Måndagen efter Jul" gives 31 December and not 1 January.
- **"i" is only a numeral before most feasts.** "1720 Söndagen i Påsk" gives only 24 April, the Sunday
  after Easter.

Two refusals are harmless, but uneven. "Söndagen eft. Påskdagen" and "Dom. p. Påskdagen" are
`unreadable`, though "efter" and "e." are read there. And a table's line that has only a space stops
the start, though an empty one is passed over.
