#!/usr/bin/env python3
"""Runs the built server with many people, one very busy person and the largest requests.

PEOPLE sets how many people there are, for timing it by hand.
"""
import os
import subprocess
import time
from concurrent.futures import ThreadPoolExecutor

from harness import SETTINGS, add_funnel, call, event, post_all, running

PEOPLE = int(os.environ.get("PEOPLE", 20_000))


def seconds(action, *args):
    began = time.monotonic()
    action(*args)
    return time.monotonic() - began


def check_is_quick(what, allowed, action, *args):
    """`allowed` gives the seconds that the action may take. It gets a few tries, since the machine may be busy."""
    for _ in range(5):
        limit, took = allowed(), seconds(action, *args)
        if took < limit:
            print(f"{what}: {took:.2f} s")
            return
    raise AssertionError(f"{what} took {took:.2f} s, and may take {limit:.2f} s")


def check_totals(path, expected):
    steps = call("vic", "GET", f"{path}/totals")["steps"]
    assert [step["people"] for step in steps] == expected, steps


def check_report(path, expected, medians=None):
    steps = call("ana", "GET", f"{path}/report")["steps"]
    assert [step["people"] for step in steps] == expected, steps
    assert medians is None or [step["median_ms_since_previous"] for step in steps[1:]] == medians, steps


def check_counts(path, expected, medians=None):
    print(f"totals of {expected[0]} people: {seconds(check_totals, path, expected):.2f} s")
    print(f"report of {expected[0]} people: {seconds(check_report, path, expected, medians):.2f} s")


def many_people():
    """Everyone visits, half fill in the form, and one in twenty finishes under an account."""
    events = [event("visit", "visitor", f"v{n}", n, page="/pricing") for n in range(PEOPLE)]
    events += [event("form", "visitor", f"v{n}", n + 30) for n in range(0, PEOPLE, 2)]
    events += [event("done", "account", f"a{n}", n + 90) for n in range(0, PEOPLE, 20)]
    print(f"{len(events)} events: {seconds(post_all, events):.2f} s")
    links = [{"visitor": f"v{n}", "account": f"a{n}"} for n in range(0, PEOPLE, 20)]
    with ThreadPoolExecutor(16) as pool:
        list(pool.map(lambda link: call("web", "POST", "/links", link, 201), links))
    return add_funnel([{"event": name} for name in ["visit", "form", "done"]], 600)


def one_busy_person():
    """The funnel is as large as one may be, and every event starts an attempt that never ends."""
    post_all([event("ping", "visitor", "busy", n, n=1) for n in range(50_000)])
    ping = {"event": "ping", "filters": [{"property": "n", "op": "at_least", "value": 1}] * 20}
    quit = {"event": "ping", "filters": [{"property": "n", "op": "is_not_set"}] * 20}
    check_counts(add_funnel([ping] * 19 + [{"event": "never"}], 10**9, [quit] * 20), [1] * 19 + [0])


def largest_bodies():
    wide = event("wide", "visitor", "w" * 200, 0, **{f"p{n}": n for n in range(69_000)})
    post_all([wide])
    for sender in ["web", "phone"]:
        post_all([wide], sender, "repeated")
    post_all([event("long", "visitor", "w", n, text="x" * 900) for n in range(1000)])
    choices = {"property": "p68999", "op": "one_of", "values": list(range(59_000, 69_000))}
    check_counts(add_funnel([{"event": "wide", "filters": [choices]}], 1), [1])


def events_that_share_a_name_and_a_time():
    """They're as quick to post as those that don't, whether they're new, repeats or share an id."""
    plain = seconds(post_all, [event("tick", "visitor", "t", n, n=n) for n in range(100_000)])
    same = [{**event("tock", "visitor", "t", 0, n=n), "id": f"{n}"} for n in range(100_000)]
    others = [{**each, "visitor": "u"} for each in same]
    for events, sender, counted_as in [(same, "web", "added"), (same, "phone", "repeated"), (others, "phone", "added")]:
        took = seconds(post_all, events, sender, counted_as)
        assert took < 4 * plain + 1, f"{took:.2f} s for {sender}'s {counted_as}, and {plain:.2f} s at different times"


def allowance_for_filters(name, people):
    """A filter may take four times as long as a funnel of this event that has none."""
    unfiltered = add_funnel([{"event": name}], 1)
    plain = min(seconds(check_totals, unfiltered, [people]) for _ in range(3))
    return lambda: 4 * plain + 0.1


def a_long_list_of_customers():
    post_all([event("login", "visitor", f"c{n}", n, org=n) for n in range(20_000)])
    allowed = allowance_for_filters("login", 20_000)
    listed = {"property": "org", "op": "one_of", "values": list(range(0, 20_000, 2))}
    path = add_funnel([{"event": "login", "filters": [listed]}], 1)
    check_is_quick("a list of customers", allowed, check_totals, path, [10_000])


def long_filters_are_as_quick_as_none():
    """A list or a text that fills the funnel's body isn't gone through for each event.

    A very long number is, as README.md says.
    """
    post_all([event("open", "visitor", "o", n, text=f"t{n}", number=n + 0.5, flag=True) for n in range(100_000)])
    allowed = allowance_for_filters("open", 1)
    for name, op, operand, people in [
        ("text", "one_of", {"values": [f"t{n}" for n in range(10_000, 17_000)]}, 1),
        ("text", "one_of", {"values": [0] * 32_000}, 0),
        ("number", "one_of", {"values": [n + 0.5 for n in range(9_000, 0, -1)]}, 1),
        ("flag", "one_of", {"values": [False] * 10_000}, 0),
        ("text", "equals", {"value": "t" * 64_000}, 0),
        ("text", "not_equals", {"value": "t" * 64_000}, 1),
        ("text", "contains", {"value": "t" * 64_000}, 0),
    ]:
        filtered = {"event": "open", "filters": [{"property": name, "op": op, **operand}]}
        as_step, as_disqualifier = add_funnel([filtered], 1), add_funnel([{"event": "never"}], 1, [filtered])
        check_is_quick(f"{op} on {name}", allowed, check_totals, as_step, [people])
        check_is_quick(f"{op} on {name} to disqualify", allowed, check_totals, as_disqualifier, [0])


def check_breakdown(who, target, first, shown):
    reply = call(who, "GET", target)
    assert (reply["groups"][0]["value"], len(reply["groups"])) == (first, shown), target
    parts = reply["groups"] + ([reply["other"]] if "other" in reply else [])
    assert sum(part["steps"][0]["people"] for part in parts) == PEOPLE, target


def people_who_each_have_their_own_value():
    """A breakdown stays within three times the report, even if the others are all ranked against a huge number."""
    post_all([event("land", "visitor", f"l{n}", n, text=f"t{n:07}", rising=n, falling=-n - 0.5, huge=10**30 + n)
              for n in range(1, PEOPLE)])
    post_all([event("land", "visitor", "l0", 0, text="t", rising=0, falling=-0.5, huge=-10**4000 - 1)])
    path = add_funnel([{"event": "land"}, {"event": "never"}], 600)

    def allowed():
        return 3 * seconds(check_report, path, [PEOPLE, 0]) + 0.05

    for who, query, first, shown in [
        ("ana", "property=text", "t", 20),
        ("ana", "property=rising&limit=1000", 0, 1000),
        ("ana", "property=falling&limit=1000", 0.5 - PEOPLE, 1000),
        ("ana", "property=huge&limit=1", float("-inf"), 1),  # Python reads it as a float.
        ("ana", "property=text&step=2", None, 1),
        ("ana", "every=day", "2027-01-01", (PEOPLE - 1) // 86_400 + 1),
        ("vic", "every=day", "2027-01-01", (PEOPLE - 1) // 86_400 + 1),
    ]:
        check_is_quick(f"{who}'s {query}", allowed, check_breakdown, who, f"{path}/breakdown?{query}", first, shown)


def refuses_a_token_with_two_roles():
    for name, other in [("ANALYST", "APPLICATION"), ("VIEWER", "APPLICATION"), ("VIEWER", "ANALYST")]:
        settings = {**SETTINGS, f"{name}_TOKENS": SETTINGS[f"{other}_TOKENS"]}
        ended = subprocess.run([os.environ["PROGRAM"]], env=settings, capture_output=True, timeout=30)
        assert ended.returncode == 2 and b"another role" in ended.stderr, ended


refuses_a_token_with_two_roles()
with running():
    signup = many_people()

with running():
    check_counts(signup, [PEOPLE, PEOPLE // 2, PEOPLE // 20], medians=[30_000, 60_000])
    one_busy_person()
    largest_bodies()
    events_that_share_a_name_and_a_time()
    long_filters_are_as_quick_as_none()
    a_long_list_of_customers()
    people_who_each_have_their_own_value()
