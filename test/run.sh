#!/bin/sh
# Runs the built program, $PROGRAM, in an empty folder.
set -eu

echo '1. Answer within thirty days.' > bill.txt
echo '{"list_size":3,"order":[]}' > rules.json
"$PROGRAM" bill.txt rules.json > out <<'END'
{"type":"amendment","id":"A","sponsor":"Rossi","passage":1,"strike":"thirty","insert":"ten"}
{"type":"check","amendment":"A","result":"passed"}
{"type":"vote","amendment":"A","result":"adopted"}
END
grep -qF '"text":"Answer within ten days."' out
