#!/usr/bin/env python3
"""Asks for one day's results, on a server that hasn't the memory to hold the people who came later."""
import itertools

from harness import add_funnel, call, event, post_all, running

DAY = 86_400
FIRST_DAY = -365 * DAY  # 2026-01-01
PERIOD = "from=2026-01-01&through=2026-01-01"


def add_first_day():
    """Of four who land, one joins at once, one joins on another device, and one is disqualified."""
    nine = FIRST_DAY + 9 * 3600
    post_all([event("land", "visitor", who, nine, campaign="ads") for who in "pqrs"] + [
        event("join", "visitor", "p", nine + 60),
        event("join", "visitor", "q2", nine + 30 * DAY),
        event("spam", "account", "rae", FIRST_DAY + 19 * DAY),
    ])
    for visitor, account in [("q", "quinn"), ("q2", "quinn"), ("r", "rae")]:
        call("web", "POST", "/links", {"visitor": visitor, "account": account}, 201)
    return add_funnel([{"event": "land"}, {"event": "join"}], 30 * DAY, [{"event": "spam"}])


def results(path):
    routes = ["totals?", "report?", "breakdown?every=day&", "breakdown?property=campaign&"]
    return [call("ana", "GET", f"{path}/{route}{PERIOD}") for route in routes]


def people(part):
    return [step["people"] for step in part["steps"]]


def check_first_day(memory, later_events):
    with running(STET_MEMORY=memory):
        path = add_first_day()
        totals, report, by_day, by_campaign = expected = results(path)
        assert people(totals) == [3, 2], totals
        joined = report["steps"][1]
        assert joined["median_ms_since_previous"] == joined["median_ms_since_start"] == 1_296_030_000, report
        for reply, value in [(by_day, "2026-01-01"), (by_campaign, "ads")]:
            assert [(group["value"], people(group)) for group in reply["groups"]] == [(value, [3, 2])], reply

        while batch := list(itertools.islice(later_events, 1000)):
            post_all(batch)
        assert results(path) == expected


if __name__ == "__main__":
    # With such long IDs, any one of these crowds is too large for the memory.
    check_first_day("64M", (
        event(name, kind, f"{name}{n:0220}", FIRST_DAY + DAY + after)
        for name, kind, after in [("land", "visitor", 0), ("join", "account", 60), ("spam", "visitor", 29 * DAY)]
        for n in range(130_000)
    ))
