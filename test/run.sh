#!/bin/sh
# Tests the output and exit codes of the built program, $PROGRAM. It runs in an empty folder.
set -eu

# Runs a command, saves what it prints in the files out and err, and checks its exit code.
expect_exit() {
  expected_code=$1
  shift
  code=0
  "$@" > out 2> err || code=$?
  if [ "$code" != "$expected_code" ]; then
    echo "$*: expected exit code $expected_code, but got $code: $(cat err)"
    exit 1
  fi
}

expect_text() {
  grep -qF -- "$2" "$1" || { echo "expected '$2' in $1, but got: $(cat "$1")"; exit 1; }
}

printf 'phrase,code,rank,negations\nleak,S1,9,no\ndog,S2,5,no\n' > table
printf 'id,note\n7,"no leak, dog"\n' > notes
cat > expected <<'END'
id,code,decided_by,overruled,cancelled
7,S2,dog [S2 rank 5 word 3],,leak [S1 rank 9 word 2]
END
expect_exit 0 "$PROGRAM" table notes
diff expected out
cat notes | expect_exit 0 "$PROGRAM" table
diff expected out

# Output that's lost, to a closed descriptor or a full disk, mustn't pass for a day's report.
expect_exit 3 sh -c '"$PROGRAM" table notes >&-'
expect_text err 'the output is incomplete'
if [ -w /dev/full ]; then
  expect_exit 3 sh -c '"$PROGRAM" table notes > /dev/full'
  expect_text err 'the disk is full'
fi

printf '8,no leak, dog\n' >> notes
expect_exit 1 "$PROGRAM" table notes
expect_text err 'notes, line 3'
expect_text err 'needs quotes'
diff /dev/null out

expect_exit 2 "$PROGRAM" table missing
expect_text err 'no such file or folder'

expect_exit 0 "$PROGRAM" --help
expect_text out usage
