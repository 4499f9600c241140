#!/bin/sh
# Runs the built program on the example files, with the real clock, files and exit codes.
set -eu
cp "$(dirname "$0")"/../examples/* .

expect_exit() {
  expected=$1
  shift
  code=0
  "$PROGRAM" "$@" > out 2> err || code=$?
  [ "$code" = "$expected" ] || { echo "$*: exited with $code, not $expected: $(cat err)"; exit 1; }
}

expect_text() {
  grep -qF -- "$2" "$1" || { echo "expected '$2', but got: $(cat "$1")"; exit 1; }
}

expect_exit 0 date patterns.txt 'Coastal Studies' 12 11
expect_text out '12(10/11)  Jul/Aug 2019'

# Coverage can be read back as holdings.
"$PROGRAM" coverage patterns.txt holdings.csv --csv > ranges.csv
"$PROGRAM" expand patterns.txt holdings.csv > held
expect_exit 0 expand patterns.txt ranges.csv
diff held out

expect_exit 1 gaps patterns.txt holdings.csv --csv
expect_text out 'Coastal Studies,15(3),Apr 2022,2022-05-30,overdue'

expect_exit 1 citations patterns.txt citations.csv
expect_text out 'volume and issue swapped'

expect_exit 2 gaps patterns.txt citations.csv
expect_text err 'citations.csv:1: the header needs these columns: title, issues'
printf 'title \377\n' > binary
expect_exit 2 run binary
expect_exit 0 --help
expect_text out citations
