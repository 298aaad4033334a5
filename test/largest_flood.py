#!/usr/bin/env python3
"""Half a million amendments to one passage of 200 words. Starting half a million checkers would take
minutes, so a clerk passes them while the checker hangs."""
import json
from itertools import chain

from harness import (
    WORDS, check, count, cutoff, filing, keep, latest, passed, prepare, sit, vote, write_rules)

SIZE = 500_000


def draft(n):
    """Each word gets 2,500 amendments, in 500 groups of 5."""
    return dict(strike=f"w{n % WORDS}", insert=f"x{n // WORDS % 500}")


def carry_on(journal, events=()):
    _, reports = sit(events, "--journal", journal, piped=True)
    return reports


def counts(reports, *statuses):
    return [count(status, reports) for status in statuses]


def passage_in(reports):
    return json.loads(latest("bill", reports))["passages"][0]


def test_votes(journal):
    """The amendments that outlast the votes are passed again."""
    reports = carry_on(journal, chain(
        (passed(f"A{n}", **draft(n)) for n in range(SIZE)),
        (vote(f"A{n}", "adopted") for n in range(10)),
        (check(f"A{n}", version=10) for n in range(SIZE) if n % WORDS >= 10)))
    assert counts(reports, "passed_check", "adopted", "fell", "undecided") == [975_000, 50, 24_950, 475_000]

    votes = json.loads(latest("list", reports))["votes"]
    assert (votes[0]["amendment"], votes[0]["sponsor"]) == ("A10", "Rossi")
    assert votes[0]["identical"] == ["A100010", "A200010", "A300010", "A400010"]
    assert [each["rivals"] for each in votes] == [2495] * 10

    assert latest("list", carry_on(journal)) == latest("list", reports)


def test_keeps_after_the_votes(journal):
    """Keeps of two words each join up from w10 to w109, and then the whole passage is kept."""
    reports = carry_on(journal, (keep(1, words=f"w{at} w{at + 1}") for at in range(10, 109)))
    assert counts(reports, "precluded", "undecided") == [250_000, 225_000]
    assert passage_in(reports)["kept"] == [{"at": 11, "words": " ".join(f"w{at}" for at in range(10, 110))}]

    reports = carry_on(journal, [keep(1, whole=True)])
    assert count("precluded", reports) == 225_000
    assert passage_in(reports)["stage"] == "closed"


def test_late_filings(journal):
    """The flood comes after the cutoff, and the Government's half is taken up. That's still there once
    the rules no longer name it."""
    def late(n):
        return filing(f"A{n}", **draft(n)) if n % 2 else passed(f"A{n}", sponsor="Government", **draft(n))

    write_rules(may_file_late=["Government"])
    reports = carry_on(journal, chain([late(0), cutoff(1)], map(late, range(1, SIZE + 1))))
    assert counts(reports, "received", "refused", "undecided") == [250_001, 250_000, 250_001]
    assert passage_in(reports)["stage"] == "closing"

    write_rules()
    again = carry_on(journal)
    assert latest("list", again) == latest("list", reports)
    assert count("undecided", again) == 250_001


prepare()
test_votes("sitting")
test_keeps_after_the_votes("sitting")
test_late_filings("late-sitting")
