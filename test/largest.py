#!/usr/bin/env python3
"""Sends the largest requests that the limits allow, and asks for the largest forecast."""
from concurrent.futures import ThreadPoolExecutor

from service import accepted, book, call, must, new_grower, new_zone, server, week

WIDE = "\N{HERB}" * 99  # With one more character, this is the longest name.

with server(), ThreadPoolExecutor(4) as pool:
    grower = new_grower(WIDE + "g")

    # The most pots of the widest crop, with the longest life.
    giant = must("POST", "/crops", {"name": WIDE + "a", "cm2_per_pot": [1_000_000] * 260})["id"]
    zones = [new_zone(WIDE + chr(ord("a") + n), [1_000_000_000]) for n in range(20)]
    status, refusal = book(grower, zones[0], giant, 10_000_000, 2)
    assert (status, refusal["week"], refusal["needed_cm2"]) == (409, week(2), 10**13), refusal

    # It's pushed out to the last week that can be reserved.
    status, batch = book(grower, zones[0], giant, 1000, 2)
    assert status == 201 and len(batch["weeks"]) == 260, batch
    assert must("POST", f"/batches/{batch['id']}/delay", {"weeks": 259})["last_week"] == week(520)
    status, refusal = call("DELETE", f"/zones/{zones[0]}/benches/1")
    assert (status, refusal["week"]) == (409, week(261)), refusal
    must("POST", f"/batches/{batch['id']}/cancel")

    # The oldest plants have one week left, which may be that last one.
    batch = accepted(book(grower, zones[0], giant, 1000, 520, age_weeks=259))
    assert batch["weeks"] == [{"week": week(520), "zone_id": zones[0], "area_cm2": 10**9}], batch
    must("POST", f"/batches/{batch['id']}/cancel")

    # The largest bench gets the longest closure, beside the longest batch and many other closures.
    hall = new_zone("Hall", [])

    def add_closed_bench(n):
        bench = must("POST", f"/zones/{hall}/benches", {"name": f"{WIDE[:97]}{n:03}", "area_cm2": 10**9})
        path = f"/zones/{hall}/benches/{bench['id']}/closure"
        assert must("PUT", path, longest)["closure"] == longest
        return path

    longest = {"from": week(1), "to": week(520)}
    closures = list(pool.map(add_closed_bench, range(200)))
    must("DELETE", closures[0])
    assert book(grower, hall, giant, 1000, 261)[0] == 201
    status, refusal = call("PUT", closures[0], longest)
    assert (status, refusal["week"], refusal["capacity_cm2"]) == (409, week(261), 0), refusal
    must("PUT", closures[1], longest)

    # The weeks before that batch have nothing reserved, and are ranked for their closures.
    tightest = must("GET", f"/forecast?zone_id={hall}&top=52&to={week(260)}")["items"][0]["tightest_weeks"]
    assert [(tight["week"], tight["free_cm2"]) for tight in tightest] == [(week(n), 10**9) for n in range(1, 53)]

    # A full page of zones, each with the most weeks, each with more batches than are shown.
    year = must("POST", "/crops", {"name": WIDE + "b", "cm2_per_pot": list(range(1, 53))})["id"]
    for status, reply in pool.map(lambda zone: book(grower, zone, year, 10, 2), zones * 21):
        assert status == 201, reply
    forecast = must("GET", "/forecast?top=52")["items"]
    assert len(forecast) == 20
    for zone in forecast:
        assert [tight["week"] for tight in zone["tightest_weeks"]] == [week(n) for n in range(53, 1, -1)]
        assert all(len(tight["batches"]["items"]) == 20 for tight in zone["tightest_weeks"])

    # The most moves, each to another zone, in a booking and then in a move that reverses them.
    tour = list(pool.map(lambda n: new_zone(f"Stop {n}", [1_000_000_000]), range(260)))

    def moves(zones):
        return [{"week": week(2 + n), "zone_id": zone} for n, zone in enumerate(zones)]

    def zones_of(batch):
        return [held["zone_id"] for held in batch["weeks"]]

    batch = accepted(book(grower, tour[0], giant, 1000, 2, moves=moves(tour)[1:]))
    assert zones_of(batch) == tour
    tour.reverse()
    assert zones_of(must("POST", f"/batches/{batch['id']}/move", {"moves": moves(tour)}, token=grower)) == tour
    assert zones_of(must("POST", f"/batches/{batch['id']}/delay", {"weeks": 259})) == tour
    assert zones_of(must("POST", f"/batches/{batch['id']}/cancel")) == []

    # A manager who has issued more than a full page of tokens is revoked.
    manager = must("POST", "/accounts", {"name": WIDE + "m", "role": "manager"})["id"]
    token = must("POST", f"/accounts/{manager}/token")["token"]
    list(pool.map(lambda n: new_grower(f"{WIDE[:97]}{n:03}", token), range(300)))

    def listed_issuers():
        return [account.get("token_issued_by") for account in must("GET", "/accounts?limit=100")["items"]]

    assert listed_issuers() == [None, 1, 1] + [manager] * 97
    must("DELETE", f"/accounts/{manager}/token")
    assert listed_issuers() == [None, 1] + [None] * 98
