#!/bin/sh
# Runs the built program, $PROGRAM, on the invented clan. It starts in an empty folder.
set -eu
book=$(dirname "$0")/../book

"$PROGRAM" term "$book/clan.csv" "$book/terms.csv" 陈世宁 陈文义 > out
grep -q 'birth line: 伯父' out
grep -q 'adoptive line: 嗣父' out
