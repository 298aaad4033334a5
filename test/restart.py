#!/usr/bin/env python3
"""Many rejections make a restart after a flood take little longer than the flood alone does."""
import shutil

from floods import expect_no_long_wait, latest, line, passed, prepare, replacement, sit


def rejection(id):
    return line(type="vote", amendment=id, result="rejected")


def compare(case, flood, votes, rejected):
    shutil.rmtree("sitting", ignore_errors=True)
    sit(flood, "--journal", "sitting")
    usual, _ = sit([], "--journal", "sitting")
    _, reports = sit(votes, "--journal", "sitting")
    assert sum(b'"status":"rejected"' in each for each in reports) == rejected, case

    seconds, again = sit([], "--journal", "sitting")
    assert latest("list", again) == latest("list", reports), case
    expect_no_long_wait(case, seconds, usual)


prepare()
flood = (passed(f"A{n}", **replacement(n)) for n in range(500_000))
compare("the largest flood", flood, [rejection(f"A{n * 200}") for n in range(2000)], 2000)
