# Notes

## Rules that must always hold
Rows that have the same phrase, code and rank count as one row, here and below.

1. A phrase is cancelled exactly when it's negated or cleared, and then never sets the code.
   - It's negated when one of its negations is earlier in its clause, and is either the word just
     before it or outside all of that row's exceptions.
   - It's cleared when one of its row's remarks follows it, in the clause of its last word or the
     next, with no word inside one of that row's exceptions. A remark that's in the next clause, or
     whose last word is one of the row's negations, must end its clause.
   - Nothing but its own row's links, five at most, ever lies between a phrase and the remark that
     clears it. No link is one of its row's negations.
2. Every phrase in a note is considered, even where phrases overlap, and the highest rank decides.
   Between equal ranks, the phrase that starts earlier decides.
3. A note gets no code only if it has no phrase that still stands, and never gets the code of a
   phrase that it doesn't have.
4. A note's code depends only on that note and the table, and never on the other notes. The report
   never depends on the order of the table's rows, or of a cell's exceptions, remarks or links.
5. The report lists each phrase that was found once: as deciding, overruled or cancelled.
6. Billing gets one row for every note, in the order given. If either file has a mistake, it gets
   no rows at all.
7. Adding an exception never cancels a phrase that stood, and never changes whether another row's
   phrase stands.
8. Adding a remark or a link never makes a cancelled phrase stand, and never changes whether another
   row's phrase stands.
9. Pasting in an exact copy of a row never changes the report.
10. No negation, exception, remark or link of a repeated row is lost.
11. An invisible character in a heading, a code or a rank never changes the report, or whether the
    files are accepted.
12. Adding a row of blank cells anywhere in the table never changes the report.

## Other rules that a user would notice
- Only the marks that README.md lists, a line break and the word "but" end a clause. So "no dog or
  leak", "no dog and gate locked" and "no dog / leak" cancel both phrases, while "no vis. leak"
  and "no (visible) leak" have a leak.
- "No" is a negation before a number too, unless an exception covers it. So "meter no 12 leak" has
  its leak cancelled, and "meter no. 12 leak" doesn't.
- A negation is one word. The cell "no sign of" is three of them, and gets no warning.
- The notes must be well-formed CSV. One unquoted `5" pipe` gets the whole day refused. A stray
  quote that opens a note, with another that ends a later one, makes one note of the lines between.
- Of two phrases that have the same rank and start at the same word, the longer one wins.
- Two rows have the same phrase if it has the same words, divided into clauses in the same way. So
  "Gate-Locked." repeats "gate locked", and "gate, locked" doesn't.
- A repeat with another code or rank is refused, so that the order of the rows never has to choose.
  The message has its own line, and the line where the phrase was first listed. A mistake in its
  own cells is reported ahead of that.
- A link and a negation that clash between rows are reported at the row that brings the second of
  them, with the line where the phrase was first listed.
- Spellings of a repeated phrase sort by Unicode code point, so the report shows "Leak" rather than
  "leak", and "gate locked" rather than "gate-locked".
- Only ranks order codes. A code is just a label, and a skip code needn't outrank an estimate code.
- A word is a run of letters and digits, in any script. Accents count, and there's no stemming:
  "dog" matches neither "dogs" nor "dog's", and "can't" doesn't match "cant".
- Punctuation stays inside a word in contractions (can't), numbers (1.5, 1,200, 10:30) and
  one-letter abbreviations (w/o, n/a). An apostrophe may be straight, curly or a backtick, and
  unless it's between two letters it only separates words.
- A hyphen that touches both words, a slash or any other symbol separates words but not clauses. So
  "gate-locked" matches "gate locked", and the "no" in "no leak/damage" reaches both.
- A sign that's drawn with letters, such as №, ™ or the º of "Nº", is a symbol too, so "№ 12" has no
  "no". Other forms of letters and digits count as plain ones, so "ＤＯＧ" is "dog", "m³" is "m3" and
  "1½" is "11/2".
- The wide and small forms of `< > =`, such as ＜, and a raised or lowered = are refused like the
  plain signs. Other symbols, such as ≈ and ⩽, only separate words.
- A phrase matches across the end of a clause only if it has one in the same place, as "locked but
  readable" does. Only a negation in its first clause can cancel it.
- Only `;` and `；` make a phrase a list, and only with a word somewhere on each side. So `leak;` and
  `; leak` both match "leak".
- In the table, a line break inside a phrase is only spacing, and doesn't end a clause. Inside an
  exception or a remark it's a mistake.
- An exception or a remark may begin with "but", or have a mark such as a full stop before its first
  word or after its last, since those aren't inside it. It may be listed twice, and so may a link.
- An exception covers its words even where it overlaps the row's phrase, or runs on past it.
- A row that has only exceptions, remarks or links isn't blank, and is refused.
- A mistake in a row's links is refused even if the row has no remarks.
- An exception only stops the remarks whose words it covers. It may cover the phrase or a link.
- Each of a row's remarks is tried at each place, so one that fails doesn't hide a shorter, longer
  or later one.
- A remark clears only its own row's phrase. So where just "leak" has the remark "fixed", "gas leak
  fixed" still gets the code of a row for "gas leak".
- A phrase's own words don't cancel it, so "no access" may list "no" as a negation.
- A second negation doesn't undo the first.
- Each place where a note has a phrase is judged and reported by itself, so "no leak at meter, leak
  at valve" gets the leak's code.
- Every standing phrase but the deciding one is reported as overruled, even if it has the same code.
  Each list in the report is in order of precedence.
- A heading with one s too many, such as `linkss`, is nearly right too. The hyphens and underscores
  of such a heading may be wide, or a hyphen typeset, but a dash isn't a hyphen. A missing or
  repeated column is reported ahead of it.
- Ids are copied unchanged, even if they're empty, repeated or have invisible characters. The report
  is written for programs, so a cell that begins with = isn't escaped for a spreadsheet.
- A heading, a code or a rank is what's inside its cell. So a space or an invisible character
  outside a cell's quotes is still malformed CSV, apart from a byte-order mark that begins the file.
- Lines that are empty or have only spaces are skipped in both files. A table with no rows gives no
  note a code.
- A cell is blank if it has only spaces and invisible characters. A table's row that has text only
  in ignored columns is skipped too, but it must be below the header, and have as many cells.
