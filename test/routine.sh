#!/bin/sh
# Runs README.md's example of --ranges and its daily routine, and compares what they print.
set -eu
top=$(dirname "$0")/..
cp -R "$top/examples" examples
ln -s "$PROGRAM" gapfinder

sed -n '/^## A run of gaps/,/^## Patterns/s/^    //p' "$top/README.md" > shown
is_command='^(touch |\./gapfinder |  --)'
grep -E "$is_command" shown > commands
grep -vE "$is_command" shown > expected
cat >> expected <<'END'
title            issue      date          due         status
Coastal Studies  13(4)      Jan 2020      2020-03-01  missing
Coastal Studies  14(10/11)  Jul/Aug 2021  2021-09-30  missing
Coastal Studies  15(3)      Apr 2022      2022-05-30  overdue
END

# The last command finds gaps.
code=0
sh commands > out 2>&1 || code=$?
diff expected out
[ "$code" = 1 ]
