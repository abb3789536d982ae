#!/usr/bin/env python3
"""Growers and a manager crowd one zone, through two copies of the server on one database."""
import collections
from concurrent.futures import ThreadPoolExecutor

from service import ADMIN, PORT, book, call, must, new_grower, new_zone, server, week

CAPACITY = 20_000

with server(PORT), server(PORT + 1), ThreadPoolExecutor(24) as pool:
    growers = [new_grower(f"grower {n}") for n in range(4)]
    crop = must("POST", "/crops", {"name": "Fern", "cm2_per_pot": [1, 2, 5, 5]})["id"]
    zone = new_zone("North", [CAPACITY])

    # There's room for exactly 40 of these.
    replies = list(pool.map(lambda n: book(growers[n % 4], zone, crop, 100, 2, PORT + n % 2), range(120)))
    ids = [reply["id"] for status, reply in replies if status == 201]
    assert len(ids) == 40, len(ids)
    for status, reply in replies:
        assert status == 201 or (status, reply["week"]) == (409, week(4)), reply

    # Now those are delayed and cancelled, while others book around them.
    def act(n):
        batch, port = ids[n % 40], PORT + n % 2
        if n % 3 == 0:
            return call("POST", f"/batches/{batch}/delay", {"weeks": 1 + n % 4}, ADMIN, port)
        if n % 29 == 0:
            return call("POST", f"/batches/{batch}/cancel", None, ADMIN, port)
        return book(growers[n % 4], zone, crop, 100, 2 + n % 5, port)

    for status, reply in pool.map(act, range(300)):
        assert status in (200, 201) or reply.get("code") in ("zone_full", "batch_cancelled"), reply
        if status == 201:
            ids.append(reply["id"])

    reserved = collections.Counter()
    for batch in pool.map(lambda id: must("GET", f"/batches/{id}"), ids):
        areas = [held["area_cm2"] for held in batch["weeks"]]
        assert areas == ([] if batch["is_cancelled"] else [100, 200, 500, 500]), batch
        reserved.update({held["week"]: held["area_cm2"] for held in batch["weeks"]})
    assert max(reserved.values()) <= CAPACITY, reserved

    tightest = must("GET", "/forecast?top=52")["items"][0]["tightest_weeks"]
    assert {tight["week"]: tight["reserved_cm2"] for tight in tightest} == reserved
