#!/bin/sh
# Runs the built program, $PROGRAM, on clans that are large, deep, wide or heavily intermarried.
set -eu
terms=$(dirname "$0")/../book/terms.csv

# Writes clan.csv with an awk program, which calls person(number, sex, rank, father, mother).
make_clan() {
  echo number,name,sex,generation,born,rank,father,mother,adoptive_father,adoptive_mother,spouses > clan.csv
  awk 'function person(n, sex, rank, father, mother) {
         print n ",p" n "," sex ",1,," rank "," father "," mother ",,,"
       }
       BEGIN {'"$1"'}' >> clan.csv
}

# Prints just the totals, since the corrections run to hundreds of megabytes.
totals() { { "$PROGRAM" compare clan.csv "$terms" "$@" || echo failed; } | tail -n 1; }

two_sons_each='person(1, "M"); for (n = 2; n <= size; n++) person(n, "M", n % 2 + 1, int(n / 2))'

echo "every pair of 1,000 people"
make_clan "size = 1000; $two_sons_each"
totals | grep -q '^999000 compared: .*, 0 not in the table$'

echo "one speaker among 200,000"
make_clan "size = 200000; $two_sons_each"
totals --from 200000 | grep -q '^199999 compared: .*, 0 not in the table$'

echo "a line of 100,000 generations"
make_clan 'person(0, "M"); for (n = 1; n <= 100000; n++) person(n, "M", 1, n - 1)'
timeout 20 "$PROGRAM" term clan.csv "$terms" 100000 0 > out
grep -q 'both lines: 远祖, 100,000 generations above (general row, line [0-9]*)$' out
timeout 20 "$PROGRAM" term clan.csv "$terms" 0 100000 > out
grep -q 'both lines: 远孙, 100,000 generations below (general row, line [0-9]*)$' out
echo 100001,p,F,1,,,,,,,0 >> clan.csv
timeout 20 "$PROGRAM" term clan.csv "$terms" 100001 100000 > out
grep -q 'both lines: 远孙, 100,000 generations below (general row, line [0-9]*)$' out

echo "two branches of 100,000 generations each"
make_clan 'person(0, "M"); for (n = 1; n <= 200000; n++) person(n, "M", "", n > 2 ? n - 2 : 0)'
timeout 20 "$PROGRAM" term clan.csv "$terms" 200000 199999 > out
grep -q 'both lines: 族兄弟, same generation (general row' out

# Each man marries a daughter of the next family, so everyone descends from all ten many times over.
echo "ten families who marry only each other, for 5,000 generations"
make_clan 'for (n = 0; n < 100000; n += 2) {
    next_family = n - n % 20 + (n + 2) % 20
    parents = n >= 20 ? (n - 20) "," (next_family - 19) : ","
    print n ",p" n ",M,1,,," parents ",,," (next_family + 1)
    print (n + 1) ",p" (n + 1) ",F,1,,," parents ",,,"
  }'
timeout 20 "$PROGRAM" term clan.csv "$terms" 99980 0 > out
grep -q 'both lines: 远祖, 4,999 generations above (general row' out
timeout 20 "$PROGRAM" term clan.csv "$terms" 99980 2 > out
test "$(grep -c ', 4,999 generations above$' out)" = 1

echo "100,000 brothers, ranked against their record numbers"
make_clan 'person(0, "M"); for (n = 1; n <= 100000; n++) person(n, "M", 100001 - n, 0)'
"$PROGRAM" term clan.csv "$terms" 1 2 > out
grep -q 'both lines: 兄,' out
timeout 20 "$PROGRAM" children clan.csv 0 > out
awk 'BEGIN { printf "p0 #0\n  both lines:\n    sons, eldest first: "
  for (n = 100000; n > 1; n--) printf "p%d #%d, ", n, n; print "p1 #1" }' | cmp - out

# The first 50,000 ranks are taken, so the sons who have none just fit before the last.
echo "100,000 brothers, half of them dated and unranked, and then one too many"
make_clan 'person(0, "M"); for (n = 1; n <= 50000; n++) person(n, "M", n, 0)
  for (n = 50001; n < 100000; n++) print n ",p" n ",M,1," (1000 + n % 1000) ",,0,,,,"
  print "100000,p,M,1,3000,100000,0,,,,"'
timeout 20 "$PROGRAM" term clan.csv "$terms" 100000 99999 > out
grep -q 'both lines: 兄,' out
echo 100001,p,M,1,2000,,0,,,, >> clan.csv
status=0
timeout 20 "$PROGRAM" children clan.csv 0 > out 2> error || status=$?
test "$status" = 2
grep -q '^kinship: clan.csv:100003: p #100001 has no rank' error

echo "a mother of 100,000 sons, each ranked first by a father of his own"
make_clan 'person(0, "F")
  for (n = 1; n < 200000; n += 2) { person(n, "M"); person(n + 1, "M", 1, n, 0) }'
timeout 20 "$PROGRAM" children clan.csv 0 > out
test "$(grep '^    sons, order unknown: ' out | tr ',' '\n' | grep -c '#')" = 100000

echo "a mother of 100,000 sons who have no father"
make_clan 'person(0, "F"); for (n = 1; n <= 100000; n++) person(n, "M", n, "", 0)'
timeout 20 "$PROGRAM" term clan.csv "$terms" 2 1 > out
grep -q 'both lines: 兄弟,' out

# Each man's father's mother is a sister of his mother's father, which doubles the closest routes.
echo "2^60 routes that tie"
make_clan 'for (n = 0; n < 300; n += 5) {
    person(n, "M", "", n + 1, n + 2)
    person(n + 1, "M", "", "", n + 3); person(n + 2, "F", "", n + 4)
    person(n + 3, "F", "", n + 5); person(n + 4, "M", "", n + 5)
  }
  person(300, "M")'
"$PROGRAM" term clan.csv "$terms" 0 300 > out
test "$(grep -c ', 180 generations above$' out)" = 1

echo "the same, with a row that's as long as they are"
{ cat "$terms"; awk 'BEGIN { for (n = 1; n < 180; n++) printf "father > "; print "father,远祖," }'; } > long.csv
timeout 20 "$PROGRAM" term clan.csv long.csv 0 300 > out
test "$(grep -c ', 180 generations above$' out)" = 1

echo "the same, with a general row that names one of them"
{ cat "$terms"; awk 'BEGIN { for (n = 1; n < 60; n++) printf "father > mother > father > "
  print "mother > father+,外远祖,5+ above" }'; } > general.csv
timeout 20 "$PROGRAM" term clan.csv general.csv 0 300 > out
test "$(grep -c ', 180 generations above$' out)" = 1
grep -q 'both lines: 外远祖, 180 generations above (general row' out

# Each man has eight sons with the next one's daughter, so there are eight ways from him to her.
echo "every pair of 600 people whose marriages aren't recorded, with the long exact row"
make_clan 'for (n = 0; n < 600; n += 10) {
    person(n, "M"); person(n + 1, "F", "", n < 590 ? n + 10 : "")
    for (son = 2; son < 10; son++) person(n + son, "M", "", n, n + 1)
  }'
timeout 60 "$PROGRAM" compare clan.csv long.csv > out
tail -n 1 out | grep -q '^359400 compared'

# Each man's father was 10 when he was born, and his mother was 100.
echo "200,000 people with dates and marriages, and then a mistake on the last line"
make_clan 'for (n = 0; n < 200000; n += 2) {
    generation = n % 1000 / 2
    parents = generation > 0 ? (n - 2) "," (n - 1) : ","
    print n ",p" n ",M,1," (1000 + 10 * generation) ",," parents ",,," (n + 1)
    print (n + 1) ",p" (n + 1) ",F,1," (910 + 10 * generation) ",,,,,,"
  }'
timeout 60 "$PROGRAM" term clan.csv "$terms" 199998 199997 > out
grep -q 'both lines: 母亲,' out
for last_row in 200000,p,F,1,9999,,,,,, 200000,p,F,1,1009,,0,,,, 200000,p,F,1,,,0,,,,0; do
  { cat clan.csv; echo "$last_row"; } > bad.csv
  status=0
  timeout 60 "$PROGRAM" compare bad.csv "$terms" --from 2 > out 2> error || status=$?
  test "$status" = 2
  test ! -s out
  grep -q '^kinship: bad.csv:200002: ' error
done
