#!/bin/sh
# Tests the output and exit codes of the built program, $PROGRAM. It runs in an empty folder.
set -eu

# Runs a command, saves what it prints in the files out and err, and checks its exit code.
expect_exit() {
  expected_code=$1
  shift
  code=0
  "$@" > out 2> err || code=$?
  if [ "$code" != "$expected_code" ]; then
    echo "$*: expected exit code $expected_code, but got $code: $(cat err)"
    exit 1
  fi
}

expect_text() {
  grep -qF -- "$2" "$1" || { echo "expected '$2' in $1, but got: $(cat "$1")"; exit 1; }
}

examples=$(dirname "$0")/../examples
cp "$examples/households.csv" "$examples/current.rules" "$examples/proposal.rules" .

expect_exit 0 "$PROGRAM" households.csv current.rules proposal.rules
diff "$examples/report.txt" out

expect_exit 0 "$PROGRAM" --millions households.csv current.rules proposal.rules
diff "$examples/report_in_millions.txt" out

statuses=$examples/statuses
expect_exit 0 "$PROGRAM" --min-sample 2 \
  "$statuses/households.csv" "$statuses/current.rules" "$statuses/proposal.rules"
diff "$statuses/report.txt" out

# A pipe can be read only once, and spaces around the numbers need the full CSV reader.
cat households.csv | expect_exit 0 "$PROGRAM" /dev/stdin current.rules proposal.rules
diff "$examples/report.txt" out

sed 's/,/, /g' households.csv > spaced.csv
expect_exit 0 "$PROGRAM" spaced.csv current.rules proposal.rules
diff "$examples/report.txt" out

printf 'weight,income,adults,children,note\n1,1,1,1,\351\n' > latin.csv
expect_exit 2 "$PROGRAM" latin.csv current.rules proposal.rules
expect_text err 'UTF-8'

expect_exit 1 "$PROGRAM" current.rules current.rules proposal.rules
expect_text err 'current.rules: line 1: the header has no column named weight'

expect_exit 2 "$PROGRAM" missing current.rules proposal.rules
expect_text err 'no such file or folder'

if [ -w /dev/full ]; then
  expect_exit 3 sh -c '"$PROGRAM" households.csv current.rules proposal.rules > /dev/full'
  expect_text err 'the report is incomplete'
fi

expect_exit 0 "$PROGRAM" --help
expect_text out usage
expect_text out --millions
