# notecode

Meter readers leave short notes such as "dog loose, gate locked", and billing needs a skip code or
an estimate code for each. notecode reads a day's notes and the analysts' table of phrases, and
gives each note one code, or none. Its report says which phrases led to that answer.

## Coding a day's notes
The table is a CSV file with a row for each phrase. This one is examples/phrases.csv:

```
phrase,code,rank,negations,exceptions,cleared_by,links
leak,SKIP-HAZARD,100,no not w/o,no access; no key; no answer,fixed; repaired; not found; none,is was has been now at the meter valve
dog loose,SKIP-DOG,90,no,no access; no key; no answer,,
dog,SKIP-DOG,40,no friendly,no access; no key; no answer; inside fence,inside; tied up,is was
gate locked,SKIP-LOCKED,70,no,no access; no key; no answer,,
no access,SKIP-ACCESS,60,,,,
dial fogged,EST-DIAL,50,,,,
est,EST-OTHER,10,no not don't,,,
```

Its first row says that a note with the word "leak" gets the code `SKIP-HAZARD`, unless it also has
a phrase with a rank above 100. The other four cells say when that word doesn't count:
- A **negation** cancels the phrase by coming before it, as in "no leak".
- An **exception** is a wording that's about something else, so its words don't cancel the phrase.
  "No access due to leak" still has a leak.
- A **remark**, in the column `cleared_by`, cancels the phrase by following it, as in "leak fixed".
  The phrase is then said to be cleared.
- A **link** is a word that may come between the phrase and a remark, as in "leak was fixed".

The notes are a CSV file too. These are examples/notes.csv:

```
id,note
1001,"dog loose, gate locked"
1002,no leak at meter
1003,"dial fogged, est"
1004,read ok
```

From the top of this project, build the program and run it on those two files:

```
stet build -o tmp/notecode
tmp/notecode examples/phrases.csv examples/notes.csv
```

It prints this report, which has one row for each note:

```
id,code,decided_by,overruled,cancelled
1001,SKIP-DOG,dog loose [SKIP-DOG rank 90 word 1],gate locked [SKIP-LOCKED rank 70 word 3]; dog [SKIP-DOG rank 40 word 1],
1002,,,,leak [SKIP-HAZARD rank 100 word 2]
1003,EST-DIAL,dial fogged [EST-DIAL rank 50 word 1],est [EST-OTHER rank 10 word 3],
1004,,,,
```

- `code` is the note's code, and is empty if the note gets none.
- `decided_by` is the phrase that set the code, with its rank and the word at which it starts.
- `overruled` lists the other phrases that stood, even those with the same code, from the strongest
  down.
- `cancelled` lists the phrases that were negated or cleared, in the same order. One that was
  cleared is shown as `leak [SKIP-HAZARD rank 100 word 1 cleared at word 4]`, which says where the
  earliest such remark starts. If it was negated too, that part is left out.

If the notes' file is left out or is `-`, the notes are read from standard input.

The exit code is 0 when the whole report was printed. It's 1 for a mistake in a file, with its line
on standard error and no rows printed. It's 2 for a wrong command line or a file that can't be read,
and 3 if the output was lost. If the program that reads the output closes the pipe early, it's 141.

## How a note is coded
1. Phrases match whole words, whatever their case or spacing, so `est` isn't found in "west". A
   backtick between two letters is an apostrophe.
2. A phrase is cancelled if one of its own negations comes earlier in the same clause. A clause ends
   at any of `, ; : . ! ? | ( ) [ ] • 。 、`, at a dash or a line break, and before the word "but".
3. But where the note has one of a row's exceptions, those words aren't negations for that row. So
   with the example table, "no access due to leak" has a leak, and "no access no sign of leak"
   doesn't. The word just before the phrase is never excepted: with the exception `meter no`, "meter
   no 12 leak" has a leak, and "meter no leak" doesn't. An exception is found as a phrase is, but
   sets no code and isn't reported.
4. A phrase is also cancelled if one of its row's remarks clears it, which takes all of these:
   - The remark starts after the phrase's last word. At most five words lie between, and each is one
     of the row's links. So "leak was fixed" is cleared, and "leak needs to be fixed" isn't.
   - It's in the clause of the phrase's last word, or in the next. Links may lie on either side of
     that clause end. Marks with no word between them are one clause end, and "but" must be a link
     or begin the remark.
   - If it's in the next clause, it ends that clause. So "leak - fixed" is cleared, and "leak, fixed
     gate" isn't.
   - If its last word is one of the row's negations, it ends its clause too. With the remark `no`,
     "leak no" is cleared, and "leak no dog" isn't.
   - None of its words is inside one of the row's exceptions. So the exception `inside fence` keeps
     the dog in "dog inside fence".

   One remark may clear several places. Remarks set no code, and neither they nor links use up any
   words: other phrases are still found there, and a "not" in a remark still negates what follows.
5. Of the phrases that remain, overlapping or not, the highest rank decides. A tie goes to the one
   that starts earlier, and then to the longer one.

Each place where a note has a phrase is judged and reported by itself, so "no leak at meter, leak at
valve" has a leak. A code is only a label, so a skip code beats an estimate code only if its rank
says so.

## Writing the files
Both files are UTF-8 CSV with a header. The notes need the columns `id` and `note`. The table needs
`phrase`, `code`, `rank` and `negations`, and may also have `exceptions`, `cleared_by` and `links`.
NOTES.md has the finer points that aren't given here.

### The table's cells
- **A phrase** is one wording, so a semicolon, plain or wide, between two of its words is a mistake.
  Give `leak` and `leaking` a row each.
- **A code** can't be empty, and **a rank** is a whole number, of which the largest is the highest.
  Invisible characters don't count anywhere in either. Those are the ones that a note ignores, such
  as U+200B, U+FEFF and the soft hyphen.
- **Negations and links** are single words with spaces between them, such as `no not w/o`, and the
  cell may be empty. A link that's also one of its row's negations is a mistake. Links do nothing in
  a row that has no remarks.
- **Exceptions and remarks** have semicolons between them, such as `no access; no key`, and blank
  pieces are skipped. Each needs a word, and can't have a clause end inside it, such as a comma, a
  line break or "but". An exception does nothing if it shares no word with its row's negations or
  remarks.
- **Signs aren't matched,** so a phrase, an exception or a remark that has any of `< > = ≤ ≥ ≠` is a
  mistake. Notes may have them, and there they only separate words.

### Repeated phrases
A phrase may be listed again, anywhere in the table, with the same code and rank. Its rows then
count as one, which has all of their negations, exceptions, remarks and links. So a link from one
leads to a remark from another, and a link that's a negation in any of them is a mistake. So is a
repeat with another code or rank: `HAZ` isn't `haz`, though `090` is `90`. If the rows spell the
phrase differently, the report shows the spelling that sorts first, such as "Leak" before "leak".

### Headings
Columns may be in any order, and other columns are ignored. A heading's case doesn't count, nor do
spaces of any kind around it, or invisible characters anywhere in it. Two headings that name the
same column are a mistake.

In the table, a heading that's nearly right is a mistake too, even beside the right one. That's one
that differs from `exceptions`, `cleared_by` or `links` only in spaces, hyphens, underscores or a
final s, such as `exception`, `Link` or `Cleared By`.

### Blank rows
A row is blank if its cells have only spaces and invisible characters. It's skipped anywhere in the
table, and above the notes' header, however many cells it has. Below the notes' header, only a line
that's empty or has only spaces is skipped, so `,` is a note and gets its row. Skipped rows still
count in line numbers.

## Limits
Each of these can lose a code, or give a wrong one, with no warning. The notes are coded with the
example table, unless the row is given.

**In the table:**
- A list that's made with commas, slashes or lines is still one phrase, so `leak, leaking` finds
  neither word alone. So is one that's made with the small semicolon `﹔` or the Greek question mark
  (U+037E), which only end a clause. Likewise, `no access / no key` is one long exception.
- Other misspellings of a heading aren't caught. A column headed `exeptions` is ignored, so "no
  access due to leak" has its leak cancelled.
- Each word of the negations cell is a negation by itself. So "no sign of" is three, and cancels
  the leak in "smell of leak".
- Joined rows may clear a phrase that neither would alone. If one row of leak has the remark `fixed`
  and another the links `to be`, "leak to be fixed" is cleared.
- Signs that aren't refused only separate words, so `psi ≦10` matches "psi ≧10", and `-5` matches
  "read 5".

**Negations and remarks:**
- A negation may be about something else, and only the wordings that a row lists as exceptions are
  safe. "Could not read due to gas leak", "no entry gas leak" and "not a friendly dog" get no code.
  Nor do "no key est" and "no answer est", since the `est` row has no exceptions.
- "No" before a number is a negation unless an exception covers it, so "meter no 12 leak" has its
  leak cancelled.
- A remark may be about something else. "Leak, meter fixed" and "leak, meter not found" are cleared,
  since "meter" is a link, and so is "dog inside yard".
- A remark clears whatever doubt comes after it, so "leak fixed?", "leak fixed but still dripping"
  and "dog was tied up now loose" are cleared.
- A remark `no` can clear "leak at meter no. 12", unless an exception such as `meter no` covers it.

**Words and clauses:**
- "And", "or" and a slash don't end a clause, so "no dog / leak" has its leak cancelled. Nor do
  bullets and commas that aren't listed above, such as `●`, `▪`, `·` and the Arabic `،`.
- A comma between digits doesn't end one either, so "no dog at 12,2nd meter leak" gets no code.
- Every full stop outside a number does end one, so "no vis. leak" has a leak. So does "no .5 gal
  leak", since ".5" is a full stop and a 5, which the phrase `0.5 gal` doesn't match.
- A hyphen that touches only one word ends a clause. So "no water- or gas-leak" has a leak, and
  "gate -locked" gets no code.
- A circled number joins the word that it touches, so "①no dog ②leak" gets the dog's code.
- Words need a space or a mark between them, and a zero-width space isn't one. So in a script
  without spaces, the phrase `狗` isn't found in "有狗。".
- The Turkish ı and İ don't match their other case, so the phrase `sızıntı` isn't found in
  "SIZINTI".

**In the notes' file:**
- The notes must be well-formed CSV, or the whole day is refused. But a quoted note runs to its
  closing quote, over any lines, so two stray quotes can make one note of several. The others then
  get no rows.
- A second header is read as a note. If two files are run together, and the second has its columns
  the other way around, its notes are taken for ids and get no codes.
- A column with an empty heading is ignored. So if the header is `id,note,` with a comma at its end,
  the unquoted line `1,no dog, leak` is accepted, and its leak is dropped.

## Time and memory
Both files and the report are held in memory. Half a million notes against 20,000 phrases take 1.5
to 7 seconds and 100 to 200 MB. Repeated rows cost only the time to read them. A row's negations,
exceptions, remarks and links are tried one by one, so thousands on one row can add about 10 seconds
to such a day. A huge note can take seconds too, if it has very long phrases, or thousands with
different exceptions in one clause.

## What's proved and what's tested
The proofs about notes start from text that has been split into words and clauses, and from table
rows whose phrases and lists have been read. Both of those steps are only tested.

**Proved of files that are accepted:**
- The header is the first row that isn't blank. Each column is read from under its heading, whatever
  case that has, spaces around it or invisible characters in it.
- A row's code and rank are what its cells have, without the spaces around them or any invisible
  character. No code in the table is empty or has an invisible character.

**Proved of each note,** where a row means all the rows of one phrase, joined:
- Every phrase is found wherever a note has its words, divided into clauses in the same way, and
  nowhere else. Each place is counted once, overlapping or not, as either standing or cancelled.
- A phrase is cancelled exactly when a negation cancels it, by steps 2 and 3 of "How a note is
  coded", or a remark clears it, by all of step 4. A cancelled phrase never sets the code, and the
  code is the same as if it hadn't been found.
- A cancelled phrase is marked as cleared exactly when no negation cancels it, and the mark is where
  the earliest remark that clears it starts. Nothing but its own row's links lies between the two,
  and no link is one of that row's negations.
- Giving a row more exceptions never cancels its phrase where it stood. Giving it more remarks or
  links never makes its phrase stand where it was cancelled.
- No change to one row's code, rank or lists changes where another row's phrase stands.
- A note gets a code exactly when some phrase isn't cancelled. It's the code of such a phrase, and
  no other such phrase has a higher rank, or the same rank and an earlier start.
- The standing phrases and the cancelled ones are each in order: by rank, then start, then length.
- Tables with the same phrases in any order give a note the same code, and the same standing and
  cancelled phrases. So do tables that differ only in the order of a cell's negations, exceptions,
  remarks or links.

**Proved of joining rows:**
- Each row has its phrase in the table, with that row's code and rank, unless it's blank in every
  column that's read. No phrase is there twice or made up, and each has a word and a code.
- A phrase has all the negations, exceptions, remarks and links of its rows, and no others. It has
  the spelling that sorts first.
- A repeat is refused exactly when an earlier row of that phrase has another code or rank, or a link
  of either row is a negation of the other.
- Pasting in copies of rows, or moving rows, changes no note's code, nor its standing and cancelled
  phrases. If the table has no repeats, joining changes none of those either.

**Proved of the report:**
- Read back as CSV, the report has its header and then one row for each note, in the file's order.
  A row has that note's id and code, and is made from nothing but that note and the table.
- A run that succeeds prints that whole report. One that refuses a file, or can't read it, prints no
  rows. A run that fails never exits with 0, and if writing the report returns an error, it exits
  with 3.

The proofs cover calls that return, so they don't rule out a panic or running out of memory. They
rely on the claims of Stet's libraries, and the search library's rest on a check of its own tables
that it makes on every run.

**Only tested:**
- Text is split into words and clauses as described above, the clauses are numbered in turn, and
  case is ignored. Of this, it's only proved that no word is empty or has a space or a `|`.
- A table row's cells become its phrase, negations, exceptions, remarks and links, in the same way
  on any line.
- Different ways of typing a phrase count as the same one.
- The right files are accepted, and the others get the right message and line number. That includes
  refusing a list in a phrase or a heading that's nearly right. Only the rule for repeats is proved.
- Invisible characters in a heading, a code or a rank, and blank rows in the table, never change the
  report or get the files refused. Those characters are just the ones that a note ignores.
- The report's last three columns, `decided_by`, `overruled` and `cancelled`, are written correctly.
- The program reads the files that the command line names, notices lost output, and gives the other
  exit codes.

Whole reports are compared with a separate model of the spec, on generated notes and shuffled
tables, with and without exceptions, remarks and links. Those include "but", words such as can't and
1.5, and phrases that run over a clause's end. Some have each phrase's lists dealt out among several
rows, which spell it differently, with copies pasted in.
