#!/bin/sh
# What the simulated machine can't show: a checker's own children, and input that can't be read.
set -eu

echo '1. Answer within thirty days.' > bill.txt
echo '{"list_size":1,"order":[]}' > rules.json

# The checker's child holds a pipe open, so the reader only ends when that child has.
mkfifo held
printf '#!/bin/sh\nsleep 120 > held &\nwait\n' > checker
chmod +x checker

{
  echo '{"type":"amendment","id":"A","sponsor":"Rossi","passage":1,"strike":"thirty"}'
  exec 3< held
  echo '{"type":"check","amendment":"A","result":"failed"}'
  timeout 60 cat <&3 && touch stopped
} | "$PROGRAM" bill.txt rules.json --checker ./checker --timeout 10m > out
test -e stopped || { echo "a stopped check left its child running"; exit 1; }

code=0
"$PROGRAM" bill.txt rules.json --checker ./checker < . > out 2> errors || code=$?
test "$code" = 3
grep -qF "the input can't be read" errors
