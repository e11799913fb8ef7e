#!/bin/sh
# Runs the built program, $PROGRAM, on a large day and on one huge clause: with a plain table, with
# exceptions, with remarks too, with repeated rows, and with what can't be seen.
set -eu

awk 'BEGIN {
  print "phrase,code,rank,negations"
  print "leak,LEAK,100000,no"
  for (i = 0; i < 20000; i++) print "fault " i ",F" i "," i ",no not"
}' > table

# The leak is cancelled in every note, so the higher of the two faults decides.
awk 'BEGIN {
  print "id,note" > "notes"
  print "id,code" > "expected"
  for (i = 0; i < 500000; i++) {
    a = i % 20000; b = i * 7 % 20000
    print i ",\"Fault " a ", no leak at meter; fault " b "\"" > "notes"
    print i ",F" (a > b ? a : b) > "expected"
  }
}'
"$PROGRAM" table notes > out
cut -d, -f1,2 out | cmp - expected

# The rows in reverse give the very same report.
awk 'NR == 1 { print; next } { rows[NR] = $0 } END { for (i = NR; i > 1; i--) print rows[i] }' \
  table > reversed
"$PROGRAM" reversed notes | cmp - out

# One "no" cancels half a million leaks. Reading back from each of them would take many minutes.
awk 'BEGIN {
  printf "id,note\n1,fault 5 no"
  for (i = 0; i < 500000; i++) printf " leak"
  print ""
}' > long
"$PROGRAM" table long > out
test "$(tail -n 1 out | cut -d, -f1,2)" = 1,F5
test "$(tr ';' '\n' < out | grep -c 'leak \[LEAK')" = 500000

# Every row has exceptions, and every note's leak is saved by one.
sed '1s/$/,exceptions/; 2,$s/$/,no access; no key; no answer/' table > excepting
sed 's/no leak/no access to leak/' notes > saved
"$PROGRAM" excepting saved > out
test "$(cut -d, -f2 out | grep -cx LEAK)" = 500000

# One clause has a quarter of a million excepted negations, and every phrase of the table. Only the
# last leak comes after a "no" that isn't excepted.
awk 'BEGIN {
  printf "id,note\n1,"
  for (i = 0; i < 250000; i++) printf " no key leak"
  for (i = 0; i < 20000; i++) printf " fault %d", i
  print " no sign of leak"
}' > long
"$PROGRAM" excepting long > out
test "$(tail -n 1 out | cut -d, -f1,2)" = 1,LEAK
test "$(tail -n 1 out | cut -d, -f4 | tr ';' '\n' | wc -l)" -eq 269999
test "$(tail -n 1 out | cut -d, -f5)" = 'leak [LEAK rank 100000 word 790004]'

# Every row has remarks and links too. Each note's leak is cleared, so the faults decide as at first.
sed '1s/$/,cleared_by,links/; 2,$s/$/,fixed; repaired; not found; no,is was has been at the meter/' \
  excepting > clearing
sed 's/no leak at meter/leak at the meter has been fixed/' notes > fixed
"$PROGRAM" clearing fixed > out
cut -d, -f1,2 out | cmp - expected
test "$(cut -d, -f5 out | grep -cxF 'leak [LEAK rank 100000 word 3 cleared at word 9]')" = 500000

# One clause has a quarter of a million cleared leaks, and every phrase of the table before a "no"
# that's excepted. Only the last leak has too many links before its remark.
awk 'BEGIN {
  printf "id,note\n1,"
  for (i = 0; i < 250000; i++) printf " leak was fixed"
  for (i = 0; i < 20000; i++) printf " fault %d no key", i
  printf " leak"
  for (i = 0; i < 250000; i++) printf " was"
  print " fixed"
}' > long
"$PROGRAM" clearing long > out
test "$(tail -n 1 out | cut -d, -f1-3)" = '1,LEAK,leak [LEAK rank 100000 word 830001]'
test "$(tail -n 1 out | cut -d, -f4 | tr ';' '\n' | wc -l)" -eq 20000
test "$(tail -n 1 out | cut -d, -f5 | tr ';' '\n' | grep -c 'cleared at')" = 250000

# Pasting a row 20,000 times changes nothing. Trying each copy's lists on every note would take many
# minutes.
awk '{ print } NR == 2 { row = $0 } NR > 2 { print row }' clearing > pasted
"$PROGRAM" clearing fixed > out
"$PROGRAM" pasted fixed | cmp - out

# Nor does a zero-width space in every heading, code and rank, with a blank row before every row.
awk -F, -v OFS=, -v unseen="$(printf '\342\200\213')" '{
  for (i = 1; i <= NF; i++) if (NR == 1 || i == 2 || i == 3) $i = $i unseen
  print ",,"
  print
}' clearing > untidy
"$PROGRAM" untidy fixed | cmp - out

# Each of 200,000 rows adds something to all four of one phrase's lists, and none of it is lost.
awk 'BEGIN {
  print "phrase,code,rank,negations,exceptions,cleared_by,links"
  for (i = 0; i < 200000; i++) print "leak,LEAK,1,n" i ",n" i " key,r" i ",k" i
}' > joining
printf 'id,note\n1,n0 leak\n2,n199999 leak\n3,n100000 key leak\n4,leak k0 k199999 r100000\n' > few
test "$("$PROGRAM" joining few | cut -d, -f1,2 | tr '\n' ' ')" = 'id,code 1, 2, 3,LEAK 4, '
