#!/bin/sh
# Runs the built program, $PROGRAM, on the invented clan. It starts in an empty folder.
set -eu
book=$(dirname "$0")/../book

"$PROGRAM" term "$book/clan.csv" "$book/terms.csv" 陈世宁 陈文义 > out
grep -q 'birth line: 伯父' out
grep -q 'adoptive line: 嗣父' out

# This calls the real Python, and has to list as many corrections as it counts.
"$PROGRAM" compare "$book/clan.csv" "$book/terms.csv" > out
tail -n 1 out | grep -q "^1560 compared: .*, $(grep -c '(corrected)$' out) corrected, "

"$PROGRAM" children "$book/clan.csv" 陈文礼 > out
diff - out <<END
陈文礼 #3
  birth line:
    sons, eldest first: 陈世安 #17, 陈世宁 #18
    daughter: 陈世英 #19
  adoptive line:
    son: 陈世安 #17
    daughter: 陈世英 #19
END
