#!/usr/bin/env python3
"""Has one application use more idempotency keys in a day than the store allows by default."""
from multiprocessing.pool import Pool, ThreadPool

from harness import call, call_on, connect, event, running

KEYS = 100_001
PROCESSES, THREADS = 3, 16
ADDED, REPEATED = {"added": 1, "repeated": 0}, {"added": 0, "repeated": 1}


def ping(n):
    return {"events": [event("ping", "visitor", "busy", n)]}


def post_pings(first):
    with connect() as connection:
        for n in range(first, KEYS, PROCESSES * THREADS):
            assert call_on(connection, "web", "POST", "/events", ping(n), key=f"key-{n}") == ADDED


def post_share(process):
    with ThreadPool(THREADS) as pool:
        pool.map(post_pings, range(process * THREADS, (process + 1) * THREADS), 1)


if __name__ == "__main__":
    with running(), Pool(PROCESSES) as pool:
        pool.map(post_share, range(PROCESSES), 1)

    with running():
        assert call("web", "POST", "/events", ping(KEYS), key="one-more") == ADDED
        call("web", "POST", "/links", {"visitor": "busy", "account": "bea"}, 201, key="a-link")

        assert call("web", "POST", "/events", ping(0), key="key-0") == ADDED
        assert call("web", "POST", "/events", ping(0)) == REPEATED
        assert call("web", "POST", "/events", ping(-1), 409, key="key-0")["error"] == "key_reused"
