# Reviews
The three bugs below are fixed, and the owner has settled all 18 questions. A heading that's nearly
right (4) and a semicolon between a phrase's words (11) are now refused. The rest stay as they were,
and README.md gives them as limits.

## 2027-01-07, at fa9b4f4
One small bug, in reading the table's header. None was found in matching, ranking or joining rows.

### Bug: a no-break space beside an optional heading drops that column, with no warning
A heading that's pasted from a web page or an email may end in a no-break space (U+00A0):

    printf 'phrase,code,rank,negations,exceptions\302\240\nleak,HAZ,100,no,no access\n' > t.csv
    printf 'id,note\n1,no access due to leak\n' | tmp/main t.csv

- **The right answer** is `1,HAZ,leak [HAZ rank 100 word 5],,` by step 3 of README.md, or else a
  refusal. The analyst sees a column headed `exceptions`. It works with a plain space after it, and
  a no-break space counts as a space in a code, a rank, a note and a blank line.
- **The program** prints `1,,,,leak [HAZ rank 100 word 5]` and exits with 0, so the hazard is lost.

The same happens to `cleared_by` and `links`, so that "leak was fixed" keeps its code, and with
U+200B or U+FEFF before `exceptions`. A required heading with a no-break space is refused.

### For the owner to decide
Each of these was seen, and keeps to the rules as they're written, but gives a doubtful answer with
no warning. The notes were run with the example table, unless another is given.

1. **Should a remark about something else clear a hazard?** "leak, meter not found" and "leak at
   meter none at valve" get no code. These go further than "leak, meter fixed", which was accepted,
   since "meter not found" is an everyday note. "dog inside the fence" and "dog inside yard" get
   none either, though "dog inside fence" now keeps its code.
2. **Should a negation about something else cancel one?** "could not read due to gas leak", "no
   entry gas leak", "no dog and gas leak", "no dog / leak" and "meter no 12 leak" get no code. Nor
   does "not a friendly dog". Only the wordings that are listed as exceptions are safe.
3. **Should a doubt after a remark count?** "leak fixed?", "leak fixed but still dripping" and "dog
   was tied up now loose" get no code.
4. **Should a heading that's nearly right be refused?** A column headed `exception` or `cleared by`
   is ignored, with the same harm as the bug above.
5. **Should joining say when it changes a code?** With one row of leak that has the remark `fixed`,
   and another that has the remark `ruled out` and the links `to be`, "leak to be fixed" is cleared.
   Neither row would clear it alone. The ticket asks for this, but no district chose it.
6. **Should a note be allowed several lines?** The lines `1,"dog`, `2,leak` and `3,pipe 5"` make one
   note, so note 1 gets the leak's code, and notes 2 and 3 get no rows.
7. **Should a second header among the notes be refused?** Two files run together give billing an
   extra row, with the id `id`. If the second has its columns the other way around, its notes are
   taken for ids and get no codes.
8. **Should a cell of negations that reads as one wording be refused?** With `no sign of`, "smell of
   leak" is cancelled.
9. **Should more signs be refused in a phrase?** `psi ≦10` matches "psi ≧10", and `-5` matches
   "read 5".
10. **Are there notes in scripts without spaces?** The phrase `狗` isn't found in "有狗。". A
    zero-width space doesn't separate words either, in Thai or between "gas" and "leak".

### What was tried
- A model written afresh from README.md, on 3,000 random tables with repeated, respelled and
  shuffled rows. It agreed on all 166,860 report rows, and on the line of each of 219 refusals.
- The build from before rows were joined, on 500,000 notes and a large table without repeats. It
  gave the same report in about the same time.
- Every Unicode character between two words, and 4,000 pairs of randomly damaged files. There was no
  panic, and no rows were printed with a refusal.
- Odd ranks and headings, byte-order marks, CR and UTF-16 files, links, slow pipes, a full disk,
  closed streams, and the report piped back in. A file that's cut short is accepted if what's left
  is well formed, as with any CSV.
- Size. Pasting a row 20,000 times added no time that could be measured. Half a million notes took
  7 s against 20,000 varied phrases, and 12 s against one phrase with 2,000 negations, a cost that
  README.md doesn't give. A note of over a million words took under a second.

## 2027-01-07, at 1f38fe7
A second review of the same code, where the first didn't look. Two small bugs, both in reading the
table. The first review's bug and questions are still open.

### Bug: a code that's only an invisible character is accepted, and goes to billing
A cell that's pasted from a web page may look empty, but hold a zero-width space (U+200B):

    printf 'phrase,code,rank,negations\nleak,\342\200\213,100,no\ndog,DOG,40,no\n' > t.csv
    printf 'id,note\n1,"dog, leak"\n' | tmp/main t.csv

- **The right answer** is the refusal `line 2: the code is empty`, which a plain or no-break space
  gets. The program takes the same character for blank in a cell of exceptions, and in a blank row.
- **The program** exits with 0, and gives the note the code U+200B, which overrules `DOG`. To a
  person it looks like no code, and to a program it's an unknown one.

`HAZ` with that character after it also goes to billing as it is, and looks just like `HAZ`.

### Bug: a row of empty cells above the table's header gets the day refused
That's how a spreadsheet saves a table whose first row is blank:

    printf ',,,\nphrase,code,rank,negations\nleak,HAZ,100,no\n' > t.csv
    printf 'id,note\n1,leak\n' | tmp/main t.csv

- **The right answer** is `1,HAZ,leak [HAZ rank 100 word 1],,`, since NOTES.md says that the table's
  rows of empty cells are skipped, as empty lines are. An empty line is skipped there, and so is this
  row below the header.
- **The program** exits with 1, and says `line 1: the header has no column "phrase"`.

Below the header, such a row is refused too if it has more or fewer cells than the header.

### For the owner to decide
Each was seen, and gives a doubtful answer with no warning. The numbers go on from the first
review's, and the notes were run with the example table, unless another is given.

11. **Should a list in a phrase's cell be refused?** Exceptions and remarks are listed with
    semicolons, so an analyst may write the phrase `leak; leaking`. It's accepted, and matches
    neither "leak" nor "leaking". The same goes for the two words on two lines of the cell. And
    exceptions that are listed with slashes, as `no access / no key`, count as one long wording, so
    "no access due to leak" has its leak cancelled.
12. **Should the example table's `est` row have exceptions too?** "no key est" and "no answer est"
    get no code, so billing gets no estimate. The rows for leak, dog and gate list those wordings.
13. **Should every comma between digits join them?** "no dog at 12,2nd meter leak" and "no dog at
    9:30,2nd meter leak" get no code. With a space after the comma, the first gets the leak's.
14. **Is ".5" a number?** Its point ends a clause, so "no .5 gal leak" gets the leak's code, while
    "no 0.5 gal leak" doesn't. The phrase `5 psi` matches ".5 psi".
15. **Should a hyphen that touches only one word end a clause?** `no 2"-line leak` and "no water- or
    gas-leak" get the leak's code.
16. **Should other bullets and commas end a clause?** "no dog • leak" has a leak, but with `●`, `▪`,
    `·` or the Arabic `،` it gets no code. A circled number joins the word that it touches, so
    "①no dog ②leak" gets the dog's code and loses the leak.
17. **Should a cell under an empty heading be refused?** If the notes' header is `id,note,` with a
    comma at its end, the unquoted line `1,no dog, leak` is accepted and its leak is dropped. Without
    that comma, the line is refused.
18. **Are there notes in Turkish?** The phrases `sızıntı` and `kilitli` aren't found in their
    capitals, "SIZINTI" and "KİLİTLİ", though README.md says that case doesn't matter.

### What was tried
- Each of 15,155 letters that have a case or can be decomposed, in a phrase, a negation, an
  exception, a remark and a link, against its other forms in 126,372 notes. Only the Turkish ı and
  three letters of ancient Greek failed to match. A negation with Ŀ is refused, so it and two such
  letters were left out.
- All 23 cases that came with the spec and the tickets, past ones included. They still pass.
- About 150 notes and tables written by hand, with lists, numbers, markup and stray cells, and 100,000
  random ids with quotes and line breaks, which all came back unchanged.
- Wrong command lines, a terminal, pipes that don't block, a limit on the output's size, signals
  while reading and writing, and each file overwritten during a run. No partial report exited with 0.
- Size. A notes file of 4.4 GB took 5 s, and 14 million notes with a report of 2.6 GB took 48 s. Fifty
  districts' versions of 20,000 rows, with half a million notes, took 7 s. A million different
  phrases took 14 s and 3.3 GB. One note with 20,000 leaks took 1.5 GB if that row had 2,000
  negations. Huge words, piled-up accents and 16,384 columns each took under a second.
