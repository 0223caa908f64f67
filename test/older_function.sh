#!/bin/sh
# Runs a copy of the built program, $PROGRAM, with other functions in place of legacy/kinship.py.
set -eu
book=$(dirname "$0")/../book

mkdir copy
cp -RL "$PROGRAM" "$PROGRAM.foreign" copy
chmod -R u+w copy
program=copy/$(basename "$PROGRAM")
function_file=$(echo "$program".foreign/*/project/kinship.py)

# Runs compare with a function that does $1 for what #3 calls #$relative, and otherwise answers 某.
relative=17
compare_with() {
  rm -rf "$(dirname "$function_file")/__pycache__"
  cat > "$function_file" <<END
def kinship_term(me, other):
    if (me["number"], other["number"]) == (3, $relative):
        $1
    return "某"
END
  status=0
  "$program" compare "$book/clan.csv" "$book/terms.csv" > out 2> error || status=$?
}

expect_failure() {
  echo "$1"
  compare_with "$1"
  cat error
  test "$status" = 1
  test "$(wc -l < error)" -eq 1
  grep -q '^kinship: the older function failed: ' error
  test "$(grep -c ' compared: ' out)" = 0
}

compare_with 'return "甲"'
test "$status" = 0
grep -q 'old label: 甲 (corrected)' out

expect_failure 'raise KeyError(17)'
expect_failure 'return None'
grep -q 'it returned NoneType, not text, for what #3 calls #17' error

# Whatever else isn't text fails too, even if it could be turned into text.
for result in 0 False 1.5 'b"uncle"' '["甲"]' '("甲", "乙")' '{}' 'object()' 'kinship_term' '"\ud800"'; do
  expect_failure "return $result"
done

# So does every other way to end without a result.
expect_failure 'raise ValueError("two\nlines")'
expect_failure 'raise SystemExit(0)'

# The function is asked about a speaker paired with themselves too, though that label isn't used.
relative=3
expect_failure 'return None'
grep -q 'it returned NoneType, not text, for what #3 calls #3"' error
