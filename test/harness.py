"""Helpers for the scripts that run the built program on a flood."""
import json
import os
import subprocess
import threading

WORDS = 200


def write_rules(**more):
    with open("rules.json", "w") as file:
        json.dump({"list_size": 10, "order": ["position"], **more}, file)


def prepare(passages=1, long_passages=1):
    """Writes the bill, the rules and a checker that hangs, so that clerks give the verdicts."""
    words = " ".join(f"w{at}" for at in range(WORDS))
    with open("bill.txt", "w") as file:
        for number in range(1, passages + 1):
            file.write(f"{number}. {words if number <= long_passages else 'Some words.'}\n")
    write_rules()
    with open("checker", "w") as file:
        file.write("#!/bin/sh\nexec sleep 600\n")
    os.chmod("checker", 0o755)


def line(**event):
    return json.dumps(event) + "\n"


def filing(id, passage=1, sponsor="Rossi", **draft):
    return line(type="amendment", id=id, sponsor=sponsor, passage=passage, **draft)


def check(id, **version):
    return line(type="check", amendment=id, result="passed", **version)


def passed(id, **draft):
    return filing(id, **draft) + check(id)


def vote(id, result):
    return line(type="vote", amendment=id, result=result)


def cutoff(passage):
    return line(type="cutoff", passage=passage)


def keep(passage, **what):
    return line(type="keep", passage=passage, **what)


def replacement(n):
    return dict(strike=f"w{n % WORDS}", insert=f"x{n}")


def batch(number, passage=1, draft=replacement):
    """Five hundred amendments of a flood, each with its verdict."""
    ids = range(number * 500, (number + 1) * 500)
    return "".join(passed(f"A{n}", passage=passage, **draft(n)) for n in ids)


def start(*options, **streams):
    command = [os.environ["PROGRAM"], "bill.txt", "rules.json", "--checker", "./checker"]
    return subprocess.Popen([*command, "--timeout", "10m", *options], **streams)


def trickle(pipe):
    with pipe, open("events", "rb") as file:
        while piece := file.read(1000):
            os.write(pipe.fileno(), piece)


def sit(events, *options, piped=False):
    """Sends the events from a file, or through a pipe in small pieces. Returns the processor's
    seconds, and the lines of output."""
    with open("events", "w") as file:
        file.writelines(events)
    with open("events") as file:
        desk = start(*options, stdin=subprocess.PIPE if piped else file, stdout=subprocess.PIPE)
    if piped:
        threading.Thread(target=trickle, args=[desk.stdin], daemon=True).start()
    reports = desk.stdout.readlines()
    _, status, usage = os.wait4(desk.pid, 0)
    assert status == 0, status
    return usage.ru_utime + usage.ru_stime, reports


def latest(kind, reports):
    return next(each for each in reversed(reports) if each.startswith(b'{"type":"%s"' % kind.encode()))


def count(status, reports):
    wanted = b'"status":"%s"' % status.encode()
    return sum(wanted in each for each in reports)


def expect_no_long_wait(case, seconds, usual):
    """Compares processor time with that of a like run, so it holds on a slow or a busy machine."""
    print(f"{case}: {seconds:.1f} s, against {usual:.1f} s")
    assert seconds < 5 * usual, case
