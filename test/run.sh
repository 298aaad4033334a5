#!/bin/sh
# Runs the commands of README.md's example in an empty folder, and looks for the output that it
# shows.
set -eu
project=$(dirname "$0")/..

# The program is built already, as $PROGRAM.
stet() { test "$*" = build && mkdir tmp && ln -s "$PROGRAM" tmp/main; }
cp -R "$project/example" example

# Prints README.md's Nth block in this language, as in `block sh 1`.
block() {
  awk -v fence="\`\`\`$1" -v wanted="$2" '
    /^```/ { is_wanted = $0 == fence && ++seen == wanted; next }
    is_wanted' "$project/README.md"
}

# README.md breaks long lines, and indents what follows.
shown() { block json "$1" | sed 's/^ *//' | tr -d '\n'; }

last_list() { grep '^{"type":"list"' out | tail -n 1; }

expect_text() {
  test -n "$1" && grep -qF -- "$1" out || { echo "expected '$1', but got: $(cat out)"; exit 1; }
}

eval "$(block sh 1)" > out
test "$(last_list)" = "$(shown 1)"
expect_text '"amendment":"A5","status":"failed_check","reason":"a word would be doubled"'
expect_text '"amendment":"A7","status":"refused","reason":"it was filed after the cutoff"'
test "$(last_list | grep -o 'A[0-9]' | tr '\n' ' ')" = 'A4 A1 A2 A3 '

eval "$(block sh 2)" > out
expect_text "$(shown 2)"
expect_text "$(shown 3)"
expect_text '"amendment":"A2","status":"adopted","vote_on":"A1"'
expect_text '"amendment":"A3","status":"fell","vote_on":"A1"'
expect_text '"stage":"closed","version":1,"text":"The Minister shall answer a request within ten days, and shall publish the answer."'
test "$(last_list | grep -o 'A[0-9]')" = A6
test "$(tail -n 1 out)" = '{"type":"notice","sponsor":"Bruno","amendment":"A6","status":"undecided"}'
