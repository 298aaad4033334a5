#!/bin/sh
# Half a million amendments to one passage of 200 words, then votes, a restart and keeps. Starting
# half a million checkers would take minutes, so a clerk passes them while the checker hangs.
set -eu

awk 'BEGIN { printf "1."; for (i = 0; i < 200; i++) printf " w%d", i; print "" }' > bill.txt
echo '{"list_size":10,"order":["position"]}' > rules.json
printf '#!/bin/sh\nexec sleep 600\n' > checker
chmod +x checker

sit() { "$PROGRAM" bill.txt rules.json --checker ./checker --timeout 10m --journal sitting; }
count() { grep -c "\"status\":\"$1\"" out; }
last_list() { grep '^{"type":"list"' "$1" | tail -n 1; }

# Each word gets 2,500 amendments, in 500 groups of 5. Those that outlast the votes are passed again.
awk 'BEGIN {
  for (i = 0; i < 500000; i++) {
    printf "{\"type\":\"amendment\",\"id\":\"A%d\",\"sponsor\":\"Rossi\",\"passage\":1,", i
    printf "\"strike\":\"w%d\",\"insert\":\"x%d\"}\n", i % 200, int(i / 200) % 500
    printf "{\"type\":\"check\",\"amendment\":\"A%d\",\"result\":\"passed\"}\n", i
  }
  for (i = 0; i < 10; i++) printf "{\"type\":\"vote\",\"amendment\":\"A%d\",\"result\":\"adopted\"}\n", i
  for (i = 0; i < 500000; i++)
    if (i % 200 >= 10) printf "{\"type\":\"check\",\"amendment\":\"A%d\",\"result\":\"passed\",\"version\":10}\n", i
}' | sit > out

test "$(count passed_check) $(count adopted) $(count fell) $(count undecided)" = '975000 50 24950 475000'
last_list out | grep -qF '"votes":[{"amendment":"A10","sponsor":"Rossi","identical":["A100010","A200010","A300010","A400010"]'
test "$(last_list out | grep -o '"rivals":2495}' | wc -l)" = 10

sit < /dev/null > again
test "$(last_list again)" = "$(last_list out)"

# Keeps of two words each, which join up from w10 to w109, and then one of the whole passage.
awk 'BEGIN { for (i = 10; i < 109; i++) printf "{\"type\":\"keep\",\"passage\":1,\"words\":\"w%d w%d\"}\n", i, i + 1 }' |
  sit > out
test "$(count precluded) $(count undecided)" = '250000 225000'
grep -qF "\"kept\":[{\"at\":11,\"words\":\"$(seq -f w%g -s ' ' 10 109)\"}]" out

echo '{"type":"keep","passage":1,"whole":true}' | sit > out
test "$(count precluded)" = 225000
grep -qF '"stage":"closed"' out

# In a new sitting, half a million come after the cutoff, and the Government's half are taken up.
# They're still there once the rules no longer name it.
rm -r sitting
echo '{"list_size":10,"order":["position"],"may_file_late":["Government"]}' > rules.json
awk 'BEGIN {
  for (i = 0; i <= 500000; i++) {
    printf "{\"type\":\"amendment\",\"id\":\"A%d\",\"sponsor\":\"%s\",", i, i % 2 ? "Rossi" : "Government"
    printf "\"passage\":1,\"strike\":\"w%d\",\"insert\":\"x%d\"}\n", i % 200, int(i / 200) % 500
    if (i % 2 == 0) printf "{\"type\":\"check\",\"amendment\":\"A%d\",\"result\":\"passed\"}\n", i
    if (i == 0) print "{\"type\":\"cutoff\",\"passage\":1}"
  }
}' | sit > out
test "$(count received) $(count refused) $(count undecided)" = '250001 250000 250001'
grep -qF '"stage":"closing"' out

echo '{"list_size":10,"order":["position"]}' > rules.json
sit < /dev/null > again
test "$(last_list again)" = "$(last_list out)"
test "$(grep -c '"status":"undecided"' again)" = 250001
