#!/usr/bin/env python3
"""Checks that a month takes at most twice as long under the largest plan as under one with no
destinations, and that a whole page of such plans can be listed. It takes a few minutes.

    stet build && DATA=$(mktemp -d) kit/bin/with-database slow/largest_plans.py tmp/main
"""
import os
import sys
import time

sys.path.append(os.path.join(os.path.dirname(__file__), "..", "test"))
from served import Server, rerate, send

ACCOUNTS = 3000
PLAIN = {
    "peak_price": 1, "off_peak_price": 1, "peak_windows": [{"from": "08:00", "until": "18:00"}],
    "minimum_seconds": 60, "increment_seconds": 30, "rounding": "half_up",
}
PREFIXES = [f"+{n * 7 ** 30 % 10 ** 20:020}" for n in range(5000)]
LARGEST = {**PLAIN, "destinations": [
    {"id": f"{n:0128}", "prefixes": PREFIXES[n::500], "peak_price": 1000, "off_peak_price": 1000,
     "minimum_seconds": 86_400, "increment_seconds": 86_400, "connection_fee": 1000}
    for n in range(500)]}


def time_a_month(period, terms, has_numbers):
    """Returns the seconds that posting ten calls for each account took, and re-rating them."""
    send("POST", "/plans", {"id": period, "terms": terms})
    for n in range(ACCOUNTS):
        send("POST", "/accounts", {"id": f"{period}-{n}", "name": "A", "plan_id": period})
    records = [
        {"id": f"{period}-{n}", "account_id": f"{period}-{n % ACCOUNTS}",
         "called_number": PREFIXES[n % 5000] if has_numbers else None,
         "started_at": f"{period}-10T12:00:00Z", "duration_seconds": 70}
        for n in range(10 * ACCOUNTS)]

    start = time.monotonic()
    for at in range(0, len(records), 1000):
        assert send("POST", "/calls", {"records": records[at:at + 1000]})["rated"] == 1000
    posting = time.monotonic() - start

    # The new window changes every call's pieces.
    send("PUT", f"/plans/{period}/terms", {**terms, "peak_windows": []})
    start = time.monotonic()
    rerate(period, seconds=600)
    return posting, time.monotonic() - start


with Server(sys.argv[1]):
    plain = time_a_month("2027-01", PLAIN, has_numbers=False)
    largest = time_a_month("2027-02", LARGEST, has_numbers=True)
    for job, before, after in zip(["posting", "re-rating"], plain, largest):
        print(f"{job}: {before:.1f} s with no destinations, and {after:.1f} s with the most")
        assert after <= 2 * before

    for n in range(500):
        send("POST", "/plans", {"id": f"1-{n}", "terms": LARGEST})
    start = time.monotonic()
    assert [plan["terms"]["destinations"] for plan in send("GET", "/plans")["items"]] \
        == [LARGEST["destinations"]] * 500
    print(f"listing 500 of the largest plans: {time.monotonic() - start:.1f} s")
