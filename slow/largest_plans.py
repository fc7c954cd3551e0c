#!/usr/bin/env python3
"""Checks that a month takes at most twice as long under the largest plan as under one with no
destinations, and that a whole page of such plans can be listed. It takes a few minutes.

    stet build && DATA=$(mktemp -d) kit/bin/with-database slow/largest_plans.py tmp/main
"""
import json
import os
import subprocess
import sys
import time
import urllib.error
import urllib.request

TOKEN = "the-admin-token-for-this-script"
PORT = os.environ.get("PORT", "8080")
ACCOUNTS = 3000
PLAIN = {
    "peak_price": 1, "off_peak_price": 1, "peak_windows": [{"from": "08:00", "until": "18:00"}],
    "minimum_seconds": 60, "increment_seconds": 30, "rounding": "half_up",
}
PREFIXES = [f"+{n * 7 ** 30 % 10 ** 20:020}" for n in range(5000)]
LARGEST = {**PLAIN, "destinations": [
    {"id": f"{n:0128}", "prefixes": PREFIXES[n::500], "peak_price": 1000, "off_peak_price": 1000,
     "minimum_seconds": 86_400, "increment_seconds": 86_400, "connection_fee": 1000}
    for n in range(500)]}


def send(method, path, body=None):
    request = urllib.request.Request(
        f"http://127.0.0.1:{PORT}{path}", method=method,
        data=None if body is None else json.dumps(body).encode(),
        headers={"authorization": f"Bearer {TOKEN}", "content-type": "application/json"})
    with urllib.request.urlopen(request, timeout=120) as reply:
        return json.load(reply)


def wait_until(is_done):
    deadline = time.monotonic() + 600
    while not is_done():
        assert time.monotonic() < deadline, "gave up waiting"
        time.sleep(0.2)


def is_up():
    try:
        return send("GET", "/plans") is not None
    except urllib.error.URLError:
        return False


def time_a_month(period, terms, has_numbers):
    """Returns the seconds that posting ten calls for each account took, and re-rating them."""
    send("POST", "/plans", {"id": period, "terms": terms})
    for n in range(ACCOUNTS):
        send("POST", "/accounts", {"id": f"{period}-{n}", "name": "A", "plan_id": period})
    records = [
        {"id": f"{period}-{n}", "account_id": f"{period}-{n % ACCOUNTS}",
         "called_number": PREFIXES[n % 5000] if has_numbers else None,
         "started_at": f"{period}-10T12:00:00Z", "duration_seconds": 70}
        for n in range(10 * ACCOUNTS)]

    start = time.monotonic()
    for at in range(0, len(records), 1000):
        assert send("POST", "/calls", {"records": records[at:at + 1000]})["rated"] == 1000
    posting = time.monotonic() - start

    # The new window changes every call's pieces.
    send("PUT", f"/plans/{period}/terms", {**terms, "peak_windows": []})
    start = time.monotonic()
    send("POST", f"/periods/{period}/rerate")
    wait_until(lambda: send("GET", f"/periods/{period}")["status"] == "open")
    return posting, time.monotonic() - start


server = subprocess.Popen([sys.argv[1]], env={**os.environ, "PORT": PORT, "ADMIN_TOKEN": TOKEN})
try:
    wait_until(is_up)
    plain = time_a_month("2027-01", PLAIN, has_numbers=False)
    largest = time_a_month("2027-02", LARGEST, has_numbers=True)
    for job, before, after in zip(["posting", "re-rating"], plain, largest):
        print(f"{job}: {before:.1f} s with no destinations, and {after:.1f} s with the most")
        assert after <= 2 * before

    for n in range(500):
        send("POST", "/plans", {"id": f"1-{n}", "terms": LARGEST})
    start = time.monotonic()
    assert [plan["terms"]["destinations"] for plan in send("GET", "/plans")["items"]] \
        == [LARGEST["destinations"]] * 500
    print(f"listing 500 of the largest plans: {time.monotonic() - start:.1f} s")
finally:
    server.terminate()
    server.wait()
