#!/bin/sh
# Runs the built program on a large database: 5,000 titles since 1950, of which one in 50 is a
# weekly, with a subscription for each year, 100,000 claims sent and 200,000 citations.
set -eu

awk 'BEGIN {
  print "title,issues" > "holdings.csv"
  for (n = 0; n < 5000; n++) {
    print "title Journal " n "\nfrom Oct 1950 as 1(1)" > "patterns.txt"
    print (n % 50 ? "volume Oct-Jun Jul+Aug Sep" : "volume Oct-Sep on Thu") > "patterns.txt"
    print "Journal " n ",\"1-30(3), 30(5)-70\"" > "holdings.csv"
  }

  # The only gap is 30(4). In half of the titles, that has been claimed three times.
  print "title,from,to,supplier,window" > "subscriptions.csv"
  print "title,issues,sent" > "sent.csv"
  for (n = 0; n < 5000; n++) {
    for (year = 2020; year >= 1950; year--) {
      print "Journal " n "," year "," year ",Agent " (n + year) % 100 "," > "subscriptions.csv"
    }
    for (k = 0; k < 20; k++) {
      print "Journal " n "," (k < 2 + n % 2 ? 30 : 31 + k) "," 2000 + k "-01-01" > "sent.csv"
    }
  }

  # One citation in 20 is a year out, and a few have a wild volume.
  print "id,title,volume,issue,date" > "citations.csv"
  for (n = 0; n < 200000; n++) {
    volume = 2 + n % 67
    print n ",Journal " int(n / 40) "," (n % 5001 ? volume : 999999) ",1,Oct " \
      (1949 + volume + (n % 20 == 7)) > "citations.csv"
  }
}'

# Checks a command's exit code, and how many rows it prints that have some text.
check() {
  expected_code=$1 text=$2 expected_rows=$3
  shift 3
  start=$(date +%s) code=0
  "$PROGRAM" "$@" --csv --today 2020-10-01 > out || code=$?
  rows=$(grep -cF -- "$text" out)
  echo "$1: exit code $code and $rows rows in $(($(date +%s) - start)) s"
  [ "$code" = "$expected_code" ] && [ "$rows" = "$expected_rows" ]
}

check 0 Journal 10000 coverage patterns.txt holdings.csv
check 1 Journal 5000 gaps patterns.txt holdings.csv
check 1 Journal 5000 gaps patterns.txt holdings.csv --subscriptions subscriptions.csv
check 1 ,2,claim, 2500 claims patterns.txt holdings.csv subscriptions.csv --sent sent.csv

# With nothing held, a title has one run of gaps, and a run of claims ends with each year's supplier.
echo title,issues > none.csv
check 1 Journal 5000 gaps patterns.txt none.csv --ranges
check 1 'Jan 2000 to' 5000 claims patterns.txt none.csv subscriptions.csv --sent sent.csv --ranges

check 1 disagree 19996 citations patterns.txt citations.csv
