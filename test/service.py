"""Starts the built program and calls it, for the scripts beside this file."""
import contextlib
import datetime
import json
import os
import secrets
import subprocess
import time
import urllib.error
import urllib.request

ADMIN = secrets.token_hex(16)
PORT = int(os.environ["PORT"])
TODAY = datetime.datetime.now(datetime.timezone.utc).date()


def week(ahead):
    return "%d-W%02d" % (TODAY + datetime.timedelta(weeks=ahead)).isocalendar()[:2]


def call(method, path, body=None, token=ADMIN, port=PORT):
    request = urllib.request.Request(
        f"http://127.0.0.1:{port}{path}",
        data=None if body is None else json.dumps(body).encode(),
        headers={"authorization": f"Bearer {token}", "content-type": "application/json"},
        method=method,
    )
    try:
        reply = urllib.request.urlopen(request, timeout=60)
    except urllib.error.HTTPError as refusal:
        reply = refusal
    with reply:
        text = reply.read()
        return reply.status, json.loads(text) if text.startswith(b"{") else text


def accepted(answer):
    status, reply = answer
    assert status < 300, answer
    return reply


def must(method, path, body=None, **options):
    return accepted(call(method, path, body, **options))


def book(token, zone, crop, pots, start, port=PORT, **fields):
    """Books a batch from `start` weeks ahead. The other fields are `age_weeks` and `moves`."""
    batch = {"zone_id": zone, "crop_id": crop, "pots": pots, "start_week": week(start), **fields}
    return call("POST", "/batches", batch, token, port)


def new_grower(name, issuer=ADMIN):
    account = must("POST", "/accounts", {"name": name, "role": "grower"})
    return must("POST", f"/accounts/{account['id']}/token", token=issuer)["token"]


def new_zone(name, benches_cm2):
    zone = must("POST", "/zones", {"name": name})["id"]
    for index, area in enumerate(benches_cm2):
        must("POST", f"/zones/{zone}/benches", {"name": f"B{index}", "area_cm2": area})
    return zone


def is_up(port):
    try:
        return call("GET", "/healthz", port=port)[0] == 200
    except OSError:
        return False


@contextlib.contextmanager
def server(port=PORT):
    settings = dict(os.environ, PORT=str(port), ADMIN_TOKEN=ADMIN)
    with open(f"server-{port}.log", "w") as log:
        process = subprocess.Popen([os.environ["PROGRAM"]], env=settings, stdout=log, stderr=log)
    try:
        deadline = time.monotonic() + 60
        while not is_up(port):
            assert process.poll() is None and time.monotonic() < deadline, open(log.name).read()
            time.sleep(0.1)
        yield
    finally:
        process.terminate()
        process.wait()
