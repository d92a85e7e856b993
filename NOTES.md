# Notes

## Open questions
- **The spec speaks of a glossary and of supplied tables, but none came with it.** The server reads
  them from a folder that its operator names. Those in tables/ were written for this project, from
  general knowledge and not from the sources. Someone who knows the books should check them, or
  replace them with the indexers' own.

## Rules that must always hold
1. A date that I convert to the modern calendar and back is the same date, even 30 February 1712.
2. I'm never given a day that Sweden didn't have, or the wrong weekday for one that it had.
3. If my abbreviation can be read in several ways, I'm shown all of them.
4. A numbered Sunday that didn't occur that year is refused, and never becomes some other Sunday.
5. Looking up a date in reverse gives just the names that lead to that date.
6. My form never mistakes the answer to another question for mine, and no datagram stops the server.
