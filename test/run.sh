#!/bin/sh
# Runs the built program, $PROGRAM, in an empty folder.
set -eu

echo '1. Answer within thirty days.' > bill.txt
echo '{"list_size":3,"order":[]}' > rules.json
printf '#!/bin/sh\necho passed\n' > checker
chmod +x checker
"$PROGRAM" bill.txt rules.json --checker ./checker > out <<'END'
{"type":"amendment","id":"A","sponsor":"Rossi","passage":1,"strike":"thirty","insert":"ten"}
END
grep -qF '"proposed":"Answer within ten days."' out
