#!/usr/bin/env python3
"""A backlog takes little longer if events that make the list due are scattered through its flood
than if they come at its end. And such an event doesn't wait for the backlog to end."""
import signal
import socket
import subprocess
import threading

from harness import (
    expect_no_long_wait, filing, latest, line, passed, prepare, replacement, sit, start, vote)

signal.alarm(600)


def outcome(reports):
    notices = sorted(each for each in reports if each.startswith(b'{"type":"notice"'))
    return notices, latest("bill", reports), latest("list", reports)


def batch(number, passage, draft=replacement):
    ids = range(number * 500, (number + 1) * 500)
    return "".join(passed(f"A{n}", passage=passage, **draft(n)) for n in ids)


def compare(case, batches, urgent, last=(), piped=False):
    usual, apart = sit([*batches, *urgent, *last], piped=piped)
    scattered = (first + then for first, then in zip(batches, urgent))
    seconds, mixed = sit([*scattered, *last], piped=piped)
    assert outcome(mixed) == outcome(apart), case
    expect_no_long_wait(case, seconds, usual)


prepare(passages=1001)
flood = [batch(n, 1) for n in range(1000)]
cutoffs = [line(type="cutoff", passage=n + 2) for n in range(1000)]
compare("cutoffs for other passages", flood, cutoffs)

prepare(passages=1001, long_passages=1001)
compare("a cutoff after each passage's filings", [batch(n, n + 2) for n in range(1000)], cutoffs)

# The same goes for all else that makes the list due at once, and however the backlog arrives.
prepare(passages=402)
flood, others = flood[:400], range(2, 402)
compare("through a pipe", flood, cutoffs[:400], piped=True)
compare("rejections", flood, [vote(f"A{n * 500}", "rejected") for n in range(400)])
compare("keeps", flood, [line(type="keep", passage=p, words="Some") for p in others])
adoptions = [passed(f"B{p}", passage=p, strike="Some") + vote(f"B{p}", "adopted") for p in others]
compare("adoptions", flood, adoptions)

# A cutoff brings out a list of the other passages' votes, and each filing holds the one at the top.
flood = [batch(n, 1, lambda n: dict(strike="w7", insert=f"x{n}")) for n in range(400)]
flood[0] += "".join(passed(f"B{p}", passage=p, strike="words") for p in others) + cutoffs[400]
compare("filings that hold a vote", flood, [filing(f"C{p}", passage=p, strike="Some") for p in others],
        last=[line(type="check", amendment=f"C{p}", result="passed") for p in others])

# In a flood, a cutoff is answered whether the input then pauses, never pauses or fails.
clerk, input = socket.socketpair()
desk = start(stdin=input, stdout=subprocess.PIPE, stderr=subprocess.DEVNULL)
padding = b" " * 20_000 + b"\n"


def await_closing(number):
    assert any(b'{"number":%d,"stage":"closed"' % number in each for each in desk.stdout), number


def keep_sending(events):
    clerk.sendall(events.encode())
    while not answered.is_set():
        clerk.sendall(padding * 50)


answered = threading.Event()
sender = threading.Thread(target=keep_sending, daemon=True,
                          args=["".join(batch(n, 1) for n in range(400)) + cutoffs[0]])
sender.start()
await_closing(2)
answered.set()
sender.join()

clerk.sendall(cutoffs[1].encode() + padding)
await_closing(3)

input.sendall(b"Closing a socket that has unread bytes makes its peer's reads fail.")
clerk.sendall(cutoffs[2].encode() + padding)
clerk.close()
await_closing(4)
assert desk.wait() == 3
