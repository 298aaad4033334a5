#!/usr/bin/env python3
"""Many rejections make a restart after a flood take little longer than the flood alone does."""
import itertools
import shutil

from harness import (
    WORDS, check, count, expect_no_long_wait, latest, passed, prepare, replacement, sit, vote)


def rejection(id):
    return vote(id, "rejected")


def compare(case, flood, votes, rejected):
    shutil.rmtree("sitting", ignore_errors=True)
    sit(flood, "--journal", "sitting")
    usual, _ = sit([], "--journal", "sitting")
    _, reports = sit(votes, "--journal", "sitting")
    assert count("rejected", reports) == rejected, case

    seconds, again = sit([], "--journal", "sitting")
    assert latest("list", again) == latest("list", reports), case
    expect_no_long_wait(case, seconds, usual)


prepare()
flood = (passed(f"A{n}", **replacement(n)) for n in range(500_000))
compare("the largest flood", flood, [rejection(f"A{n * 200}") for n in range(2000)], 2000)


def padded_twins(n):
    """Groups of five, each of whose members strikes and puts back one more word than the last."""
    group, padding = divmod(n, 5)
    at = group % (WORDS - 5)
    rest = "".join(f" w{at + 1 + each}" for each in range(padding))
    return dict(strike=f"w{at}{rest}", insert=f"x{group}{rest}")


# However a flood is drafted, a rejection should cost only as much as the group that it ends.
orders = itertools.permutations("abcdefghi")
drafts = {
    "all on one word": (lambda n: dict(strike="w7", insert=f"x{n}"), 1),
    "each insertion everywhere": (lambda n: dict(after=f"w{n % WORDS}", insert=f"x{n // WORDS}"), 1),
    "the same words in every order": (lambda n: dict(after="w7", insert=" ".join(next(orders))), 1),
    "padded twins": (padded_twins, 5),
}

# An early rejection and an adoption come first, and there are more filings among the rest.
SIZE = 100_000
votes = [passed("R", strike="w0"), rejection("R"), passed("C", before="w0", insert="First:")]
votes.append(vote("C", "adopted"))
votes += [check(f"A{n}", version=1) for n in range(SIZE)]
votes += [passed(f"B{n}", strike="w8", insert=f"y{n}") + rejection(f"A{n * 25}") for n in range(4000)]

for case, (draft, group_size) in drafts.items():
    flood = (passed(f"A{n}", **draft(n)) for n in range(SIZE))
    compare(case, flood, votes, 1 + 4000 * group_size)
