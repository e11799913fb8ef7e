# Notes

## Rules that must always hold
Rows that have the same phrase, code and rank count as one row, here and below.

1. A phrase is cancelled exactly when it's negated or cleared, and then never sets the code.
   - It's negated when one of its negations is earlier in its clause, and is either the word just
     before it or outside all of that row's exceptions.
   - It's cleared when any of its row's remarks follows it, in the clause of its last word or the
     next, with no word inside one of that row's exceptions. A remark that's in the next clause, or
     whose last word is one of the row's negations, must end its clause.
   - Nothing but its own row's links, five at most, ever lies between a phrase and the remark that
     clears it. No link is one of its row's negations.
2. Every phrase in a note is considered, even where phrases overlap. Of those that stand, the
   highest rank decides, and between equal ranks, the one that starts earlier. A note gets no code
   only if none stands, and never gets the code of a phrase that it doesn't have.
3. A note's code depends only on that note and the table, and never on the other notes.
4. Billing gets one row for every note, in the order given, which lists each phrase that was found
   once: as deciding, overruled or cancelled. If either file has a mistake, it gets no rows at all.
5. The report never depends on the order of the table's rows, or of a cell's exceptions, remarks or
   links. Nor does it change if an exact copy of a row, or a row of blank cells, is added anywhere
   in the table.
6. Adding an exception never cancels a phrase that stood, and adding a remark or a link never makes
   a cancelled phrase stand. None of those changes whether another row's phrase stands.
7. No negation, exception, remark or link of a repeated row is lost.
8. An invisible character in a heading, a code or a rank never changes the report, or whether the
   files are accepted.

## Other rules that a user would notice
These are the ones that neither SPEC.md nor README.md gives.

### Words
- A word is a run of letters and digits, in any script. Accents count, and there's no stemming:
  "dog" matches neither "dogs" nor "dog's", and "can't" doesn't match "cant". Other forms of letters
  and digits count as plain ones, so "ＤＯＧ" is "dog", "m³" is "m3" and "1½" is "11/2".
- Punctuation stays inside a word in contractions (can't), numbers (1.5, 1,200, 10:30) and
  one-letter abbreviations (w/o, n/a). An apostrophe may be straight or curly, and unless it's
  between two letters it only separates words.
- A hyphen that touches both words only separates them, so "gate-locked" matches "gate locked". So
  does any symbol that README.md doesn't list as ending a clause. A sign that's drawn with letters,
  such as №, ™ or the º of "Nº", is such a symbol, so "№ 12" has no "no".

### Coding a note
- A phrase matches across the end of a clause only if it has one in the same place, as "locked but
  readable" does. Only a negation in its first clause can cancel it.
- A phrase's own words don't negate it, so "no access" may list "no" as a negation. A second
  negation doesn't undo the first.
- An exception covers its words even where it overlaps the row's phrase or a link, or runs on past
  the phrase. Covering those doesn't stop a remark.

### The table
- A line break inside a phrase is only spacing, and doesn't end a clause.
- An exception or a remark may begin with "but", or have a mark such as a full stop before its first
  word or after its last, since those aren't inside it. It may be listed twice, and so may a link.
- The wide and small forms of `< > =`, such as ＜, and a raised or lowered = are refused like the
  plain signs.
- A cell is checked even if it can have no effect. So links are checked in a row with no remarks,
  and a row that has only exceptions, remarks or links is refused.
- A row that has text only in ignored columns is skipped, but it must be below the header, and have
  as many cells. A table with no rows is accepted, and gives no note a code.
- Two rows have the same phrase if it has the same words, divided into clauses in the same way. So
  "Gate-Locked." repeats "gate locked", and "gate, locked" doesn't. Their spellings sort by Unicode
  code point, so the report shows "gate locked" rather than "gate-locked".
- Rows of one phrase that clash, in their code or rank or between a link and a negation, are
  reported at the row that brings the clash, with the line where the phrase was first listed. A
  mistake in that row's own cells is reported ahead of that.
- A heading with one s too many, such as `linkss`, is nearly right too. The hyphens and underscores
  of such a heading may be wide, or a hyphen typeset, but a dash isn't a hyphen. A missing or
  repeated column is reported ahead of it.

### CSV
- A heading, a code or a rank is what's inside its cell. So a space or an invisible character
  outside a cell's quotes is malformed CSV, as is an unquoted `5" pipe`. Only a byte-order mark that
  begins the file is let off.
- Ids are copied unchanged, even if they're empty, repeated or have invisible characters. The report
  is written for programs, so a cell that begins with = isn't escaped for a spreadsheet.
