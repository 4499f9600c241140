#!/bin/sh
# Runs the commands in README.md's console blocks, and compares what they print with what it shows.
set -eu
top=$(dirname "$0")/..
cp -R "$top/examples" examples
ln -s "$PROGRAM" gapfinder

# A command follows a prompt, and goes on after a backslash.
awk '
  /^```/ { is_shown = ($0 == "```console"); next }
  !is_shown { next }
  goes_on || sub(/^\$ /, "") { print > "commands"; goes_on = /\\$/; next }
  { print > "expected" }
' "$top/README.md"

sh commands > out 2>&1
diff expected out
