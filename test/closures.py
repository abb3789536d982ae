#!/usr/bin/env python3
"""Benches close and reopen while growers book, through two copies of the server on one database."""
import random
from concurrent.futures import ThreadPoolExecutor
from functools import partial

from service import PORT, book, call, must, new_grower, new_zone, server, week

AREA = 1000

with server(PORT), server(PORT + 1), ThreadPoolExecutor(16) as pool:
    growers = [new_grower(f"grower {n}") for n in range(4)]
    crop = must("POST", "/crops", {"name": "Fern", "cm2_per_pot": [AREA, AREA]})["id"]
    zone = new_zone("North", [AREA] * 20)
    rng = random.Random(1)

    # Each of these returns a request, which `count_accepted` sends to one server or the other.
    def booking(start):
        return partial(book, rng.choice(growers), zone, crop, 1, start)

    def closure(bench, first):
        weeks = {"from": week(first), "to": week(first + 1)}
        return partial(call, "PUT", f"/zones/{zone}/benches/{bench}/closure", weeks)

    def reopening(bench):
        return partial(call, "DELETE", f"/zones/{zone}/benches/{bench}/closure")

    def count_accepted(requests):
        rng.shuffle(requests)
        replies = list(pool.map(lambda n: requests[n](port=PORT + n % 2), range(len(requests))))
        for status, reply in replies:
            assert status < 300 or (status, reply["code"]) == (409, "zone_full"), reply
        return sum(status < 300 for status, _ in replies)

    # Each of these takes one bench's area in the same two weeks, so exactly 20 fit.
    benches = range(1, 21)
    assert count_accepted([closure(bench, 2) for bench in benches] + [booking(2) for _ in benches]) == 20

    # Now closures are replaced and dropped, while others book around them.
    count_accepted(
        [closure(bench, first) for bench in benches for first in (3, 4, 5)]
        + [reopening(bench) for bench in benches]
        + [booking(2 + n % 4) for n in range(60)]
    )
    closures = [bench["closure"] for bench in must("GET", f"/zones/{zone}/benches")["items"] if "closure" in bench]
    tightest = must("GET", "/forecast")["items"][0]["tightest_weeks"]
    assert tightest
    for tight in tightest:
        closed = sum(weeks["from"] <= tight["week"] <= weeks["to"] for weeks in closures)
        assert tight["reserved_cm2"] <= tight["capacity_cm2"] == AREA * (20 - closed), tight
