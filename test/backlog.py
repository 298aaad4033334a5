#!/usr/bin/env python3
"""A backlog takes little longer if events that make the list due are scattered through its flood
than if they come at its end."""
from floods import expect_no_long_wait, latest, line, passed, prepare, replacement, sit


def outcome(reports):
    notices = sorted(each for each in reports if each.startswith(b'{"type":"notice"'))
    return notices, latest("bill", reports), latest("list", reports)


def batch(number, passage):
    ids = range(number * 500, (number + 1) * 500)
    return "".join(passed(f"A{n}", passage=passage, **replacement(n)) for n in ids)


def compare(case, batches, urgent):
    usual, apart = sit(batches + urgent)
    seconds, mixed = sit(first + then for first, then in zip(batches, urgent))
    assert outcome(mixed) == outcome(apart), case
    expect_no_long_wait(case, seconds, usual)


prepare(passages=1001)
flood = [batch(n, 1) for n in range(1000)]
cutoffs = [line(type="cutoff", passage=n + 2) for n in range(1000)]
compare("cutoffs for other passages", flood, cutoffs)

prepare(passages=1001, long_passages=1001)
compare("a cutoff after each passage's filings", [batch(n, n + 2) for n in range(1000)], cutoffs)
