#!/bin/sh
# Checks one wild citation for each of 5,000 titles. That takes about as long as checking ordinary
# ones, which is under a second.
set -eu

awk 'BEGIN {
  for (n = 0; n < 5000; n++) {
    print "title Journal " n "\nfrom Oct 1950 as 1(1)"
    print (n % 10 ? "volume Oct-Jun Jul+Aug Sep" : "volume Oct-Sep on Thu")
  }
}' > patterns.txt

# Takes the volume, issue and date that stand where 70,1,Oct 2019 was meant.
check() {
  awk -v cited="$1" 'BEGIN {
    print "id,title,volume,issue,date"
    for (n = 0; n < 5000; n++) print n ",Journal " n "," cited
  }' > citations.csv

  code=0
  timeout 15 "$PROGRAM" citations patterns.txt citations.csv --csv --today 2020-10-01 > out || code=$?
  rows=$(grep -cE ',70\(1\),[0-9 ]*Oct 2019,[a-z]*$' out || true)
  echo "$1: exit code $code and $rows rows"
  [ "$code" = 1 ] && [ "$rows" = 5000 ]
}

check '104233,1,Oct 2019'
check '2019,1,Oct 2019'
check '70,999999999,3 Oct 2019'
check '70,1,9999'
check '70,1,Oct 1019'
