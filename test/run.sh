#!/bin/sh
# Tests the built program, $PROGRAM, on the sample. It runs in an empty folder.
set -eu
sample=$(dirname "$0")/../sample

# Runs the program on a map, and checks its exit code.
expect_exit() {
  code=0
  "$PROGRAM" "$2" "$sample/roll.csv" --units survey-feet --id-field PIN 2> err || code=$?
  if [ "$code" != "$1" ]; then
    echo "$2: expected exit code $1, but got $code: $(cat err)" >&2
    exit 1
  fi
}

expect_exit 1 "$sample/county.gml" > out
diff "$sample/report.txt" out

# A map may come through a pipe, and needn't be in UTF-8.
sed 's/UTF-8/windows-1252/' "$sample/county.gml" | expect_exit 1 /dev/stdin > out
diff "$sample/report.txt" out

# Entities that expand to gigabytes are refused.
{
  echo '<!DOCTYPE a [<!ENTITY e0 "aaaaaaaaaa">'
  for n in 1 2 3 4 5 6 7 8 9; do
    last="&e$((n - 1));"
    echo "<!ENTITY e$n \"$last$last$last$last$last$last$last$last$last$last\">"
  done
  echo ']><a>&e9;</a>'
} > bomb.gml
expect_exit 2 bomb.gml
grep -q amplification err

if [ -e /dev/full ]; then expect_exit 3 "$sample/county.gml" > /dev/full; fi
