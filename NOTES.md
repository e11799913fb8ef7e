# Notes

## Open questions about the spec
- **Does the "no" of one phrase negate the next?** Here it does, by the letter of the spec. With the
  example table, "no access due to leak" gets SKIP-ACCESS and its leak is cancelled. The other way
  is that a word of a phrase that was found negates nothing.
- **What ends a clause?** The spec doesn't say. Here it's the marks that README.md lists, a line
  break or the word "but". So "no dog, leak" reports a leak, and so do "no vis. leak" and
  "no (visible) leak", where the reader meant none. "No dog or leak" reports neither, and nor do
  "no dog and gate locked", "no dog / leak", "no dog • leak" and "no dog。leak", where the reader may
  have meant the second.
- **Is "no" a negation before a number?** Here it is, so "meter no 12 leak" has its leak cancelled.
  "Meter no. 12 leak" doesn't.
- **Should a symbol in a phrase count?** Here it doesn't, so the phrase "pressure <10" matches
  "pressure >10". The other ways are to match symbols, or to refuse such a phrase.
- **May a negation have several words?** Here it can't, and the cell "no sign of" is taken for three
  negations with no warning, so "smell of leak" is cancelled.
- **Is a backtick an apostrophe?** Here it isn't, so "don't" cancels nothing if it's typed with one.
- **Are the notes always well-formed CSV?** Here they must be. One unquoted `5" pipe` gets the whole
  day refused. A stray quote that opens a note, with another that ends a later one, is valid CSV,
  and makes one note of all the lines between. The other way is to allow only one line for a note.
- **Which phrase wins if two have the same rank and start at the same word?** Here the longer one,
  since it says more.
- **May a table list a phrase twice?** Here it's refused, since the spec gives each phrase one code
  and one rank, and the order of the rows mustn't choose between two.
- **Do skip codes outrank estimate codes?** Only if their ranks say so. A code is just a label.

## Rules that must always hold
1. A phrase with one of its negation words earlier in the same clause never sets the code.
2. Every phrase in a note is considered, even where phrases overlap, and the highest rank decides.
   Between equal ranks, the phrase that starts earlier decides.
3. A note gets no code only if it has no phrase that still stands, and never gets the code of a
   phrase that it doesn't have.
4. A note's code depends only on that note and the table, and never on the order of the table's
   rows or on the other notes.
5. The report lists each phrase that was found once: as deciding, overruled or cancelled.
6. Billing gets one row for every note, in the order given. If either file has a mistake, it gets
   no rows at all.

## Other rules that a user would notice
- A word is a run of letters and digits, in any script. Accents count, and there's no stemming:
  "dog" matches neither "dogs" nor "dog's", and "can't" doesn't match "cant".
- Punctuation stays inside a word in contractions (can't, with a straight or a curly apostrophe),
  numbers (1.5, 1,200, 10:30) and one-letter abbreviations (w/o, n/a).
- A hyphen that touches both words, a slash or any other symbol separates words but not clauses. So
  "gate-locked" matches "gate locked", and the "no" in "no leak/damage" reaches both.
- A sign that's drawn with letters, such as №, ™ or the º of "Nº", is a symbol too, so "№ 12" has no
  "no". Other forms of letters and digits count as plain ones, so "ＤＯＧ" is "dog", "m³" is "m3" and
  "1½" is "11/2".
- A phrase matches across the end of a clause only if it has one in the same place, as "locked but
  readable" does. Only a negation in its first clause can cancel it.
- In the table, a line break inside a phrase is only spacing, and doesn't end a clause.
- A phrase's own words don't cancel it, so "no access" may list "no" as a negation.
- A second negation doesn't undo the first.
- Each place where a note has a phrase is judged and reported by itself, so "no leak at meter, leak
  at valve" gets the leak's code.
- Every standing phrase but the deciding one is reported as overruled, even if it has the same code.
  Each list in the report is in order of precedence.
- Ids are copied unchanged, even if they're empty or repeated. The report is written for programs,
  so a cell that begins with = isn't escaped for a spreadsheet.
- Lines that are empty or have only spaces are skipped in both files, and so are the table's rows of
  empty cells. A table with no rows gives no note a code.
