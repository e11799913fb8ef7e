#!/bin/sh
# Runs the built program, $PROGRAM, on a large day and on one huge clause.
set -eu

awk 'BEGIN {
  print "phrase,code,rank,negations"
  print "leak,LEAK,100000,no"
  for (i = 0; i < 20000; i++) print "fault " i ",F" i "," i ",no not"
}' > table

# The leak is cancelled in every note, so the higher of the two faults decides.
awk 'BEGIN {
  print "id,note" > "notes"
  print "id,code" > "expected"
  for (i = 0; i < 500000; i++) {
    a = i % 20000; b = i * 7 % 20000
    print i ",\"Fault " a ", no leak at meter; fault " b "\"" > "notes"
    print i ",F" (a > b ? a : b) > "expected"
  }
}'
"$PROGRAM" table notes > out
cut -d, -f1,2 out | cmp - expected

# The rows in reverse give the very same report.
awk 'NR == 1 { print; next } { rows[NR] = $0 } END { for (i = NR; i > 1; i--) print rows[i] }' \
  table > reversed
"$PROGRAM" reversed notes | cmp - out

# One "no" cancels half a million leaks. Reading back from each of them would take many minutes.
awk 'BEGIN {
  printf "id,note\n1,fault 5 no"
  for (i = 0; i < 500000; i++) printf " leak"
  print ""
}' > long
"$PROGRAM" table long > out
test "$(tail -n 1 out | cut -d, -f1,2)" = 1,F5
test "$(tr ';' '\n' < out | grep -c 'leak \[LEAK')" = 500000
