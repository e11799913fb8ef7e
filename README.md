# notecode

Gives each meter reader's note one skip or estimate code, or none, from a table of phrases. It
reports the phrase that decided the code, those it overruled, and those that were cancelled, by a
negation as in "no leak" or by a remark as in "leak fixed".

    stet build -o tmp/notecode
    tmp/notecode examples/phrases.csv examples/notes.csv

For the notes "dog loose, gate locked", "no leak at meter", "dial fogged, est" and "read ok", that
prints:

    id,code,decided_by,overruled,cancelled
    1001,SKIP-DOG,dog loose [SKIP-DOG rank 90 word 1],gate locked [SKIP-LOCKED rank 70 word 3]; dog [SKIP-DOG rank 40 word 1],
    1002,,,,leak [SKIP-HAZARD rank 100 word 2]
    1003,EST-DIAL,dial fogged [EST-DIAL rank 50 word 1],est [EST-OTHER rank 10 word 3],
    1004,,,,

An empty `code` means none, and `word 3` is where in the note the phrase starts. A phrase that a
remark cleared is listed as `leak [SKIP-HAZARD rank 100 word 1 cleared at word 4]`, which is where
the earliest such remark starts. If a negation cancels it too, that part is left out.

## The files
Both are UTF-8 CSV with a header. Columns may be in any order, and other columns are ignored. A
heading's case doesn't count, nor do spaces of any kind around it, or invisible characters anywhere
in it. Those are the ones that a note ignores, such as U+200B, U+FEFF and the soft hyphen. Two
headings that name the same column are a mistake.

- **The table** has `phrase`, `code`, `rank` and `negations`. A rank is a whole number, and the
  largest is the highest. Negations are single words with spaces between them, such as `no not w/o`,
  or nothing. Invisible characters don't count anywhere in a code or a rank, and a code that has
  nothing else is a mistake.
- **The table may also have** one column of `exceptions`: wordings that aren't about that row's
  phrase, with semicolons between them, such as `no access; no key; no one home`. Blank pieces are
  skipped. An exception needs a word, and can't have a clause end inside it, such as a comma, a line
  break or "but". One that shares no word with its row's negations or remarks does nothing.
- **It may have one column `cleared_by`,** with the remarks that clear the row's phrase by following
  it, such as `fixed; not found; none`. They're written as exceptions are, and the same mistakes are
  refused.
- **It may have one column of `links`,** the words that may come between the phrase and a remark,
  such as `was at the valve`. They're written as negations are, and a link that's also one of its
  row's negations is a mistake. Links with no remarks do nothing.
- **A heading that's nearly right is a mistake,** even beside the right one. That's one in the table
  that differs from `exceptions`, `cleared_by` or `links` only in spaces, hyphens, underscores or a
  final s, such as `exception`, `Link` or `Cleared By`.
- **A phrase may be listed again,** anywhere in the table, with the same code and rank. Its rows
  then count as one, which has all of their negations, exceptions, remarks and links. So a link from
  one leads to a remark from another, and a link that's a negation in any of them is a mistake. So
  is a repeat with another code or rank: `HAZ` isn't `haz`, though `090` is `90`. If the rows spell
  the phrase differently, the report shows the spelling that sorts first, such as "Leak" before
  "leak".
- **A row has one phrase,** so a semicolon, plain or wide, between two of its words is a mistake.
  Give `leak` and `leaking` a row each.
- **A row of blank cells is skipped** anywhere in the table, and above the notes' header, however
  many cells it has. It still counts in line numbers. Below the notes' header, `,` is a note and
  gets its row.
- **Signs aren't matched,** so a phrase, an exception or a remark that has any of `< > = ≤ ≥ ≠` is a
  mistake. Notes may have them, and there they only separate words.
- **The notes** have `id` and `note`. If the file is left out or is `-`, they're read from standard
  input.

The exit code is 1 for a mistake in a file, with its line on standard error and no rows printed.
It's 2 for a wrong command line or a file that can't be read, and 3 if the output was lost. If
the program that reads the output closes the pipe early, it's 141.

## How a note is coded
1. Phrases match whole words, whatever their case or spacing, so `est` isn't found in "west". A
   backtick between two letters is an apostrophe.
2. A phrase is cancelled if one of its own negations comes earlier in the same clause. A clause ends
   at any of `, ; : . ! ? | ( ) [ ] • 。 、`, at a dash or a line break, and before the word "but".
3. But where the note has one of a row's exceptions, those words aren't negations for that row. So
   with the example table, "no access due to leak" has a leak, and "no access no sign of leak"
   doesn't. The word just before the phrase is never excepted: with the exception `meter no`, "meter
   no 12 leak" has a leak, and "meter no leak" doesn't. An exception is found as a phrase is, but
   sets no code and isn't reported.
4. A phrase is also cancelled if one of its row's remarks clears it, which takes all of these:
   - The remark starts after the phrase's last word. At most five words lie between, and each is one
     of the row's links. So "leak was fixed" is cleared, and "leak needs to be fixed" isn't.
   - It's in the clause of the phrase's last word, or in the next. Links may lie on either side of
     that clause end. Marks with no word between them are one clause end, and "but" must be a link
     or begin the remark.
   - If it's in the next clause, it ends that clause. So "leak - fixed" is cleared, and "leak, fixed
     gate" isn't.
   - If its last word is one of the row's negations, it ends its clause too. With the remark `no`,
     "leak no" is cleared, and "leak no dog" isn't.
   - None of its words is inside one of the row's exceptions. So the exception `inside fence` keeps
     the dog in "dog inside fence".

   One remark may clear several places. Remarks set no code, and neither they nor links use up any
   words: other phrases are still found there, and a "not" in a remark still negates what follows.
5. Of the phrases that remain, overlapping or not, the highest rank decides. A tie goes to the one
   that starts earlier, and then to the longer one.

A code is only a label, so a skip code beats an estimate code only if its rank says so. NOTES.md has
the finer points.

## Limits
Each of these can lose a code, or give a wrong one, with no warning. The notes are coded with the
example table, unless the row is given.

**In the table:**
- A list that's made with commas, slashes or lines is still one phrase, so `leak, leaking` finds
  neither word alone. So is one that's made with the small semicolon `﹔` or the Greek question mark
  (U+037E), which only end a clause. Likewise, `no access / no key` is one long exception.
- Other misspellings of a heading aren't caught. A column headed `exeptions` is ignored, so "no
  access due to leak" has its leak cancelled.
- Each word of the negations cell is a negation by itself. So "no sign of" is three, and cancels
  the leak in "smell of leak".
- Joined rows may clear a phrase that neither would alone. If one row of leak has the remark `fixed`
  and another the links `to be`, "leak to be fixed" is cleared.
- Signs that aren't refused only separate words, so `psi ≦10` matches "psi ≧10", and `-5` matches
  "read 5".

**Negations and remarks:**
- A negation may be about something else, and only the wordings that a row lists as exceptions are
  safe. "Could not read due to gas leak", "no entry gas leak" and "not a friendly dog" get no code.
  Nor do "no key est" and "no answer est", since the `est` row has no exceptions.
- "No" before a number is a negation unless an exception covers it, so "meter no 12 leak" has its
  leak cancelled.
- A remark may be about something else. "Leak, meter fixed" and "leak, meter not found" are cleared,
  since "meter" is a link, and so is "dog inside yard".
- A remark clears whatever doubt comes after it, so "leak fixed?", "leak fixed but still dripping"
  and "dog was tied up now loose" are cleared.
- A remark `no` can clear "leak at meter no. 12", unless an exception such as `meter no` covers it.

**Words and clauses:**
- "And", "or" and a slash don't end a clause, so "no dog / leak" has its leak cancelled. Nor do
  bullets and commas that aren't listed above, such as `●`, `▪`, `·` and the Arabic `،`.
- A comma between digits doesn't end one either, so "no dog at 12,2nd meter leak" gets no code.
- Every full stop outside a number does end one, so "no vis. leak" has a leak. So does "no .5 gal
  leak", since ".5" is a full stop and a 5, which the phrase `0.5 gal` doesn't match.
- A hyphen that touches only one word ends a clause. So "no water- or gas-leak" has a leak, and
  "gate -locked" gets no code.
- A circled number joins the word that it touches, so "①no dog ②leak" gets the dog's code.
- Words need a space or a mark between them, and a zero-width space isn't one. So in a script
  without spaces, the phrase `狗` isn't found in "有狗。".
- The Turkish ı and İ don't match their other case, so the phrase `sızıntı` isn't found in
  "SIZINTI".

**In the notes' file:**
- The notes must be well-formed CSV, or the whole day is refused. But a quoted note runs to its
  closing quote, over any lines, so two stray quotes can make one note of several. The others then
  get no rows.
- A second header is read as a note. If two files are run together, and the second has its columns
  the other way around, its notes are taken for ids and get no codes.
- A column with an empty heading is ignored. So if the header is `id,note,` with a comma at its end,
  the unquoted line `1,no dog, leak` is accepted, and its leak is dropped.

## What's proved and what's tested
The proofs about notes start from text that has been split into words and clauses, and from table
rows whose phrases and lists have been read. Both of those steps are only tested.

**Proved of files that are accepted:**
- The header is the first row that isn't blank. Each column is read from under its heading, whatever
  case that has, spaces around it or invisible characters in it.
- A row's code and rank are what its cells have, without the spaces around them or any invisible
  character. No code in the table is empty or has an invisible character.

**Proved of each note,** where a row means all the rows of one phrase, joined:
- Every phrase is found wherever a note has its words, divided into clauses in the same way, and
  nowhere else. Each place is counted once, overlapping or not, as either standing or cancelled.
- A phrase is cancelled exactly when a negation cancels it, by steps 2 and 3 above, or a remark
  clears it, by all of step 4. A cancelled phrase never sets the code, and the code is the same as
  if it hadn't been found.
- A cancelled phrase is marked as cleared exactly when no negation cancels it, and the mark is where
  the earliest remark that clears it starts. Nothing but its own row's links lies between the two,
  and no link is one of that row's negations.
- Giving a row more exceptions never cancels its phrase where it stood, and never changes where
  another row's phrase stands.
- Giving a row more remarks or links never makes its phrase stand where it was cancelled, and never
  changes where another row's phrase stands.
- A note gets a code exactly when some phrase isn't cancelled. It's the code of such a phrase, and
  no other such phrase has a higher rank, or the same rank and an earlier start.
- The standing phrases and the cancelled ones are each in order: by rank, then start, then length.
- Tables with the same phrases in any order give a note the same code, and the same standing and
  cancelled phrases. So do tables that differ only in the order of a cell's negations, exceptions,
  remarks or links.

**Proved of joining rows:**
- Each row that isn't blank has its phrase in the table, with that row's code and rank. No phrase is
  there twice or made up, and each has a word and a code.
- A phrase has all the negations, exceptions, remarks and links of its rows, and no others. It has
  the spelling that sorts first.
- A repeat is refused exactly when an earlier row of that phrase has another code or rank, or a link
  of either row is a negation of the other.
- Pasting in copies of rows, or moving rows, changes no note's code, nor its standing and cancelled
  phrases. If the table has no repeats, joining changes none of those either.

**Proved of the report:**
- Read back as CSV, the report has its header and then one row for each note, in the file's order.
  A row has that note's id and code, and is made from nothing but that note and the table.
- A run that succeeds prints that whole report. One that refuses a file, or can't read it, prints no
  rows. A run that fails never exits with 0, and if writing the report returns an error, it exits
  with 3.

The proofs cover calls that return, so they don't rule out a panic or running out of memory. They
rely on the claims of Stet's libraries, and the search library's rest on a check of its own tables
that it makes on every run.

**Only tested:**
- Splitting text into words and clauses, numbering the clauses in turn, and ignoring case. Of this,
  it's only proved that no word is empty or has a space or a `|`.
- Turning a table row's cells into its phrase, negations, exceptions, remarks and links, and doing
  so in the same way on any line.
- Which ways of typing a phrase count as the same one.
- Which files are accepted, apart from the rule for repeats, and the messages and line numbers. That
  includes refusing a list in a phrase or a heading that's nearly right.
- That invisible characters in a heading, a code or a rank, and blank rows in the table, never
  change the report or get the files refused, and that those characters are just the ones a note
  ignores.
- Writing the report's last three columns: `decided_by`, `overruled` and `cancelled`.
- Opening and reading the files that the command line names, noticing lost output, and the other
  exit codes.

Whole reports are compared with a separate model of the spec, on generated notes and shuffled
tables, with and without exceptions, remarks and links. Those include "but", words such as can't and
1.5, and phrases that run over a clause's end. Some have each phrase's lists dealt out among several
rows, which spell it differently, with copies pasted in.

Both files and the report are held in memory. Half a million notes against 20,000 phrases take
1.5 to 7 seconds and 100 to 200 MB, more as the phrases vary and the notes have more of them. At
worst, the search takes time in proportion to a note's length times that of the longest phrase.

Exceptions add little, if a row has a few. They're tried one by one, so 2,000 on one row add about 7
seconds if each of those notes needs them. A clause may be read once for each different cell of
exceptions among its phrases, which takes 4 seconds for a single clause with 20,000 such cells.

Remarks and links also add little if a row has a few, even in one huge clause. They too are tried
one by one, so if each of those notes needs them, 2,000 remarks on one row add about 10 seconds, and
2,000 links about 4.

A repeated row costs only the time to read it, and what it lists is tried once however many rows
list it. Pasting a row 20,000 times adds about a tenth of a second, however many notes there are.
