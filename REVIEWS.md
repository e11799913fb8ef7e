# Reviews

## 2027-01-07, at fa9b4f4
One small bug, in reading the table's header. None was found in matching, ranking or joining rows.

### Bug: a no-break space beside an optional heading drops that column, with no warning
A heading that's pasted from a web page or an email may end in a no-break space (U+00A0):

    printf 'phrase,code,rank,negations,exceptions\302\240\nleak,HAZ,100,no,no access\n' > t.csv
    printf 'id,note\n1,no access due to leak\n' | tmp/main t.csv

- **The right answer** is `1,HAZ,leak [HAZ rank 100 word 5],,` by step 3 of README.md, or else a
  refusal. The analyst sees a column headed `exceptions`. It works with a plain space after it, and
  a no-break space counts as a space in a code, a rank, a note and a blank line.
- **The program** prints `1,,,,leak [HAZ rank 100 word 5]` and exits with 0, so the hazard is lost.

The same happens to `cleared_by` and `links`, so that "leak was fixed" keeps its code, and with
U+200B or U+FEFF before `exceptions`. A required heading with a no-break space is refused.

### For the owner to decide
Each of these was seen, and keeps to the rules as they're written, but gives a doubtful answer with
no warning. The notes were run with the example table, unless another is given.

1. **Should a remark about something else clear a hazard?** "leak, meter not found" and "leak at
   meter none at valve" get no code. These go further than "leak, meter fixed", which was accepted,
   since "meter not found" is an everyday note. "dog inside the fence" and "dog inside yard" get
   none either, though "dog inside fence" now keeps its code.
2. **Should a negation about something else cancel one?** "could not read due to gas leak", "no
   entry gas leak", "no dog and gas leak", "no dog / leak" and "meter no 12 leak" get no code. Nor
   does "not a friendly dog". Only the wordings that are listed as exceptions are safe.
3. **Should a doubt after a remark count?** "leak fixed?", "leak fixed but still dripping" and "dog
   was tied up now loose" get no code.
4. **Should a heading that's nearly right be refused?** A column headed `exception` or `cleared by`
   is ignored, with the same harm as the bug above.
5. **Should joining say when it changes a code?** With one row of leak that has the remark `fixed`,
   and another that has the remark `ruled out` and the links `to be`, "leak to be fixed" is cleared.
   Neither row would clear it alone. The ticket asks for this, but no district chose it.
6. **Should a note be allowed several lines?** The lines `1,"dog`, `2,leak` and `3,pipe 5"` make one
   note, so note 1 gets the leak's code, and notes 2 and 3 get no rows.
7. **Should a second header among the notes be refused?** Two files run together give billing an
   extra row, with the id `id`. If the second has its columns the other way around, its notes are
   taken for ids and get no codes.
8. **Should a cell of negations that reads as one wording be refused?** With `no sign of`, "smell of
   leak" is cancelled.
9. **Should more signs be refused in a phrase?** `psi ≦10` matches "psi ≧10", and `-5` matches
   "read 5".
10. **Are there notes in scripts without spaces?** The phrase `狗` isn't found in "有狗。". A
    zero-width space doesn't separate words either, in Thai or between "gas" and "leak".

### What was tried
- A model written afresh from README.md, on 3,000 random tables with repeated, respelled and
  shuffled rows. It agreed on all 166,860 report rows, and on the line of each of 219 refusals.
- The build from before rows were joined, on 500,000 notes and a large table without repeats. It
  gave the same report in about the same time.
- Every Unicode character between two words, and 4,000 pairs of randomly damaged files. There was no
  panic, and no rows were printed with a refusal.
- Odd ranks and headings, byte-order marks, CR and UTF-16 files, links, slow pipes, a full disk,
  closed streams, and the report piped back in. A file that's cut short is accepted if what's left
  is well formed, as with any CSV.
- Size. Pasting a row 20,000 times added no time that could be measured. Half a million notes took
  7 s against 20,000 varied phrases, and 12 s against one phrase with 2,000 negations, a cost that
  README.md doesn't give. A note of over a million words took under a second.
