#!/bin/sh
# Runs README.md's example through the built program, $PROGRAM, in an empty folder.
set -eu
example=$(dirname "$0")/../example

sit() {
  "$PROGRAM" "$example/bill.txt" "$example/rules.json" --checker "$example/checker" --journal sitting
}

last_list() { grep '^{"type":"list"' out | tail -n 1; }

expect_text() {
  grep -qF -- "$1" out || { echo "expected '$1', but got: $(cat out)"; exit 1; }
}

sit < "$example/filings.jsonl" > out
expect_text '"amendment":"A5","status":"failed_check","reason":"a word would be doubled"'
expect_text '"amendment":"A7","status":"refused","reason":"it was filed after the cutoff"'
test "$(last_list | grep -o 'A[0-9]' | tr '\n' ' ')" = 'A4 A1 A2 A3 '

sit < "$example/votes.jsonl" > out
expect_text '"amendment":"A2","status":"adopted","vote_on":"A1"'
expect_text '"amendment":"A3","status":"fell","vote_on":"A1"'
expect_text '"stage":"closed","version":1,"text":"The Minister shall answer a request within ten days, and shall publish the answer."'
test "$(last_list | grep -o 'A[0-9]')" = A6
test "$(tail -n 1 out)" = '{"type":"notice","sponsor":"Bruno","amendment":"A6","status":"undecided"}'
