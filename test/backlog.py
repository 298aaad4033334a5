#!/usr/bin/env python3
"""A backlog takes little longer if events that make the list due are scattered through its flood
than if they come at its end."""
import signal

from harness import (
    batch, check, cutoff, expect_no_long_wait, filing, keep, latest, passed, prepare, sit, vote)


def outcome(reports):
    notices = sorted(each for each in reports if each.startswith(b'{"type":"notice"'))
    return notices, latest("bill", reports), latest("list", reports)


def compare(case, batches, urgent, last=(), piped=False):
    usual, apart = sit([*batches, *urgent, *last], piped=piped)
    scattered = (first + then for first, then in zip(batches, urgent))
    seconds, mixed = sit([*scattered, *last], piped=piped)
    assert outcome(mixed) == outcome(apart), case
    expect_no_long_wait(case, seconds, usual)


def test_cutoffs():
    cutoffs = [cutoff(n + 2) for n in range(1000)]
    prepare(passages=1001)
    compare("cutoffs for other passages", [batch(n) for n in range(1000)], cutoffs)

    prepare(passages=1001, long_passages=1001)
    compare("a cutoff after each passage's filings", [batch(n, n + 2) for n in range(1000)], cutoffs)


def test_pipes_votes_and_keeps():
    prepare(passages=402)
    flood, others = [batch(n) for n in range(400)], range(2, 402)
    compare("through a pipe", flood, [cutoff(p) for p in others], piped=True)
    compare("rejections", flood, [vote(f"A{n * 500}", "rejected") for n in range(400)])
    compare("keeps", flood, [keep(p, words="Some") for p in others])
    adoptions = [passed(f"B{p}", passage=p, strike="Some") + vote(f"B{p}", "adopted") for p in others]
    compare("adoptions", flood, adoptions)


def test_filings_that_hold_a_vote():
    """A cutoff brings out a list of the other passages' votes, and each filing holds the top one."""
    prepare(passages=402)
    others = range(2, 402)
    flood = [batch(n, draft=lambda n: dict(strike="w7", insert=f"x{n}")) for n in range(400)]
    flood[0] += "".join(passed(f"B{p}", passage=p, strike="words") for p in others) + cutoff(402)
    filings = [filing(f"C{p}", passage=p, strike="Some") for p in others]
    compare("filings that hold a vote", flood, filings, last=[check(f"C{p}") for p in others])


signal.alarm(600)
test_cutoffs()
test_pipes_votes_and_keeps()
test_filings_that_hold_a_vote()
