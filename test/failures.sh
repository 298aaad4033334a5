#!/bin/sh
# What the simulated machine can't show: a checker's own children, an answer that's overtaken by an
# adoption, and input that can't be read.
set -eu

echo '1. Answer within thirty days.' > bill.txt
echo '{"list_size":1,"order":[]}' > rules.json

# The checker's child holds a pipe open, so the reader only ends when that child has.
mkfifo held
printf '#!/bin/sh\nsleep 120 > held &\nwait\n' > checker
chmod +x checker

{
  echo '{"type":"amendment","id":"A","sponsor":"Rossi","passage":1,"strike":"thirty"}'
  exec 3< held
  echo '{"type":"check","amendment":"A","result":"failed"}'
  timeout 60 cat <&3 && touch stopped
} | "$PROGRAM" bill.txt rules.json --checker ./checker --timeout 10m > out
test -e stopped || { echo "a stopped check left its child running"; exit 1; }

# On the first text, this checker passes A and exits, but its child keeps the answer from ending.
cat > checker <<'END'
#!/bin/sh
case $(cat) in
  *'"current":"Reply'*) echo 'failed: checked afresh' ;;
  *'"id":"A"'*) echo passed; (sleep 0.2; echo > answered; exec sleep 120) & ;;
  *) exec sleep 120 ;;
esac
END
mkfifo answered

{
  echo '{"type":"amendment","id":"A","sponsor":"Rossi","passage":1,"strike":"thirty"}'
  echo '{"type":"amendment","id":"B","sponsor":"Conti","passage":1,"strike":"Answer","insert":"Reply"}'
  timeout 60 cat answered
  echo '{"type":"check","amendment":"B","result":"passed"}'
  echo '{"type":"vote","amendment":"B","result":"adopted"}'
} | "$PROGRAM" bill.txt rules.json --checker ./checker --timeout 10m > out
test "$(grep '"amendment":"A","status"' out | cut -d , -f 4-)" = '"status":"received"}
"status":"failed_check","reason":"checked afresh"}'

code=0
"$PROGRAM" bill.txt rules.json --checker ./checker < . > out 2> errors || code=$?
test "$code" = 3
grep -qF "the input can't be read" errors
