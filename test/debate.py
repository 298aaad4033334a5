#!/usr/bin/env python3
"""A live debate on the built program: senators file, real checkers run or crash, and the chair
votes on the head of each list, all at once. The chair keeps its own copy of the bill."""
import json
import os
import random
import signal
import subprocess
import threading
import time

PASSAGES, FILINGS = 5, 1500
signal.alarm(240)
rng = random.Random(1)

# Every word is spelled differently, so a word's spelling is its identity.
texts = {number: [f"w{at}" for at in range(60)] for number in range(1, PASSAGES + 1)}
with open("bill.txt", "w") as file:
    file.writelines(f"{number}. {' '.join(words)}\n" for number, words in texts.items())
with open("rules.json", "w") as file:
    json.dump({"list_size": 4, "order": ["passage", "position"]}, file)
with open("checker", "w") as file:
    file.write("""#!/bin/sh
read -r request
case $request in
  *'7","sponsor"'*) echo 'failed: unlucky'; exit ;;
  *'00","sponsor"'*) id=$(echo "$request" | cut -d '"' -f 4); mkdir "tried-$id" 2> /dev/null && exit 9 ;;
esac
sleep 0.01
echo passed
""")
os.chmod("checker", 0o755)

desk = subprocess.Popen(
    [os.environ["PROGRAM"], "bill.txt", "rules.json", "--checker", "./checker", "--journal", "sitting"],
    stdin=subprocess.PIPE, stdout=subprocess.PIPE, stderr=subprocess.DEVNULL, text=True)
turn = threading.Lock()


def send(**event):
    with turn:
        desk.stdin.write(json.dumps(event) + "\n")
        desk.stdin.flush()


def invent_filing(number):
    at = rng.randrange(58)
    strike = " ".join(f"w{each}" for each in range(at, at + rng.randint(1, 2)))
    return dict(id=f"A{number}", sponsor="Rossi", passage=rng.randint(1, PASSAGES), strike=strike,
                insert=rng.choice(["", f"x{at}", f"y{at} z{at}"]))


filings = {f"A{number}": invent_filing(number) for number in range(FILINGS)}


def senators():
    for filing in filings.values():
        send(type="amendment", **filing)
        time.sleep(0.001)
    for number in texts:
        send(type="cutoff", passage=number)


def amended(filing):
    text, struck = f" {' '.join(texts[filing['passage']])} ", f" {filing['strike']} "
    assert struck in text, f"the words of {filing} are gone"
    return text.replace(struck, f" {filing['insert']} ").split()


threading.Thread(target=senators, daemon=True).start()
pending, passed, endings, on_the_floor = set(), set(), {}, None
for line in desk.stdout:
    report = json.loads(line)
    assert report["type"] != "bad_line", report
    if report["type"] == "notice":
        id, status = report["amendment"], report["status"]
        assert id not in endings, report
        if status == "received":
            pending.add(id)
        elif status == "passed_check":
            passed.add(id)
        elif status != "check_delayed":
            assert status != "failed_check" or id.endswith("7"), report
            pending.discard(id)
            endings[id] = status
        if report.get("vote_on") == id:
            on_the_floor = None
            if status == "adopted":
                texts[filings[id]["passage"]] = amended(filings[id])
                passed = {each for each in passed if filings[each]["passage"] != filings[id]["passage"]}
    elif report["type"] == "bill":
        assert {each["number"]: each["text"].split() for each in report["passages"]} == texts
        closed = {each["number"] for each in report["passages"] if each["stage"] == "closed"}
        assert not any(filings[id]["passage"] in closed for id in pending)
        if len(closed) == PASSAGES:
            desk.stdin.close()
    else:
        for vote in report["votes"]:
            for id in [vote["amendment"], *vote["identical"]]:
                assert id in pending and id in passed
                assert amended(filings[id]) == vote["proposed"].split()
        if report["votes"] and on_the_floor is None:
            on_the_floor = report["votes"][0]["amendment"]
            send(type="vote", amendment=on_the_floor, result="adopted" if rng.random() < 0.1 else "rejected")

assert desk.wait() == 0
assert endings.keys() == filings.keys()
assert {"adopted", "rejected", "fell"} <= set(endings.values())
