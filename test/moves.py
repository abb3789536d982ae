#!/usr/bin/env python3
"""Batches cross between zones, through two copies of the server on one database."""
import collections
import random
from concurrent.futures import ThreadPoolExecutor

from service import ADMIN, PORT, accepted, book, call, must, new_grower, new_zone, server, week

with server(PORT), server(PORT + 1), ThreadPoolExecutor(16) as pool:
    growers = [new_grower("ann"), new_grower("bob")]
    warm, cool = new_zone("Warm", [30_000]), new_zone("Cool", [100_000])
    crop = must("POST", "/crops", {"name": "Geranium", "cm2_per_pot": [100, 100, 225, 400]})["id"]

    def move(batch, moves, token, port):
        body = {"moves": [{"week": week(ahead), "zone_id": zone} for ahead, zone in moves]}
        return pool.submit(call, "POST", f"/batches/{batch}/move", body, token, port)

    def delay(batch, port):
        return pool.submit(call, "POST", f"/batches/{batch}/delay", {"weeks": 1}, ADMIN, port)

    def weeks_of(batch, field):
        return [held[field] for held in must("GET", f"/batches/{batch}")["weeks"]]

    # Warm has room for just one of these.
    ids = [accepted(book(token, cool, crop, 50, 1))["id"] for token in growers]
    sent = [move(ids[n], [(1, warm)], growers[n], PORT + n) for n in (0, 1)]
    statuses = [request.result()[0] for request in sent]
    assert sorted(statuses) == [200, 409], statuses
    loser = statuses.index(409)
    refusal = sent[loser].result()[1]
    assert (refusal["zone_id"], refusal["week"], refusal["needed_cm2"]) == (warm, week(4), 40_000), refusal
    assert weeks_of(ids[loser], "zone_id") == [cool] * 4

    # Two batches swap zones while each is delayed.
    must("POST", f"/batches/{ids[loser]}/cancel")
    ids[loser] = accepted(book(growers[loser], cool, crop, 10, 1))["id"]
    ways = [(cool, warm) if n == loser else (warm, cool) for n in (0, 1)]
    moved = [move(ids[n], [(3, ways[n][1])], growers[n], PORT + n) for n in (0, 1)]
    delayed = [delay(ids[n], PORT + 1 - n) for n in (0, 1)]
    assert [request.result()[0] for request in moved + delayed] == [200] * 4
    for n, (start, other) in enumerate(ways):
        was_delayed_first = moved[n].result()[1]["start_week"] == week(2)
        assert weeks_of(ids[n], "week") == [week(ahead) for ahead in range(2, 6)]
        assert weeks_of(ids[n], "zone_id") == [start, other if was_delayed_first else start, other, other]

    # A crowd crosses three zones, each of which has room for five in their last week. Each batch is
    # delayed twice, so weeks 3 and 4 stay in its life.
    rng = random.Random(1)
    zones = [new_zone(f"House {n}", [20_000]) for n in range(3)]
    ids = [accepted(book(ADMIN, zone, crop, 10, 1))["id"] for zone in zones * 4]
    jobs = [(batch, n < 2) for batch in ids for n in range(25)]
    rng.shuffle(jobs)
    sent = [
        delay(batch, PORT + n % 2) if is_delay else move(batch, zip((3, 4), rng.sample(zones, 2)), ADMIN, PORT + n % 2)
        for n, (batch, is_delay) in enumerate(jobs)
    ]
    delays = collections.Counter()
    for (batch, is_delay), request in zip(jobs, sent):
        status, reply = request.result()
        assert status == 200 or (status, reply["code"]) == (409, "zone_full"), reply
        delays[batch] += is_delay and status == 200

    reserved = collections.Counter()
    for batch in ids:
        assert weeks_of(batch, "area_cm2") == [1000, 1000, 2250, 4000]
        assert weeks_of(batch, "week")[0] == week(1 + delays[batch])
        for held in must("GET", f"/batches/{batch}")["weeks"]:
            reserved[held["zone_id"], held["week"]] += held["area_cm2"]
    assert max(reserved.values()) <= 20_000, reserved
