#!/usr/bin/env python3
"""A manager is revoked while they issue tokens and their growers book, on two copies of the server."""
import time
from concurrent.futures import ThreadPoolExecutor

from service import ADMIN, PORT, book, call, must, new_zone, server


def new_account(name, role):
    return must("POST", "/accounts", {"name": name, "role": role})["id"]


def issue(account, by):
    return must("POST", f"/accounts/{account}/token", token=by)["token"]


def sign_in(token):
    return call("GET", "/zones", token=token)[0]


with server(PORT), server(PORT + 1), ThreadPoolExecutor(16) as pool:
    meg_id = new_account("meg", "manager")
    max_token = issue(new_account("max", "manager"), ADMIN)
    growers = [new_account(f"grower {n}", "grower") for n in range(9)]
    booking, from_meg, from_max = growers[:3], growers[3:6], growers[6:]
    crop = must("POST", "/crops", {"name": "Fern", "cm2_per_pot": [1]})["id"]

    for turn in range(30):
        zone = new_zone(f"zone {turn}", [100])
        meg = issue(meg_id, ADMIN)
        kept = {grower: issue(grower, meg) for grower in booking + from_max}

        def ask_for_token(account, by):
            return pool.submit(call, "POST", f"/accounts/{account}/token", None, by, PORT + 1)

        def listed():
            return sorted(item["id"] for item in must("GET", f"/batches?zone_id={zone}")["items"])

        def revoke():
            time.sleep(turn / 2000)  # Each turn meets the others a little later.
            assert call("DELETE", f"/accounts/{meg_id}/token")[0] == 204
            return listed()

        revocation = pool.submit(revoke)
        by_meg = [ask_for_token(grower, meg) for grower in from_meg]
        bookings = [pool.submit(book, kept[grower], zone, crop, 1, 2, PORT + 1) for grower in booking * 2]
        by_max = [ask_for_token(grower, max_token) for grower in from_max]

        replies = [sent.result() for sent in bookings]
        assert all(status in (201, 401) for status, _ in replies), replies
        booked = sorted(reply["id"] for status, reply in replies if status == 201)
        assert booked == revocation.result() == listed(), (booked, revocation.result())

        for status, reply in (sent.result() for sent in by_meg):
            assert status == 401 or (status, sign_in(reply["token"])) == (201, 401), reply
        for status, reply in (sent.result() for sent in by_max):
            assert status == 201 and sign_in(reply["token"]) == 200, reply
        assert all(sign_in(token) == 401 for token in [meg, *kept.values()])
