#!/usr/bin/env python3
"""Bills a month on two copies of the built server, in batches of the largest size, and compares
finance's sheet with amounts that are worked out here in fractions."""
import csv
import io
import math
import os
import random
import time
from collections import defaultdict
from concurrent.futures import ThreadPoolExecutor
from datetime import datetime, timedelta, timezone
from fractions import Fraction

from served import PORT, Server, await_rerating, refusal, rerate, send, wait_until

PORTS = [PORT, PORT + 1]
ACCOUNTS = [f"account-{n}" for n in range(50)]
TERMS = {
    "peak_price": 0.031, "off_peak_price": 0.007,
    "peak_windows": [{"from": "22:00", "until": "06:00"}],
    "minimum_seconds": 45, "increment_seconds": 10, "rounding": "up",
}


def name_of(account):
    return f'="{account}",\r\n Zoë '


def record(n):
    start = datetime(2027, 1, 1, tzinfo=timezone.utc) + timedelta(seconds=n * 263)
    return {"id": f"call-{n}", "account_id": ACCOUNTS[n % len(ACCOUNTS)],
            "started_at": start.isoformat(), "duration_seconds": n * 7 % 400}


def charge(call, terms):
    start = int(datetime.fromisoformat(call["started_at"]).timestamp())
    duration, step = call["duration_seconds"], terms["increment_seconds"]
    billed = max(math.ceil(duration / step) * step, terms["minimum_seconds"])
    hours = ((start + min(n, max(duration - 1, 0))) // 3600 % 24 for n in range(billed))
    peak = sum(hour >= 22 or hour < 6 for hour in hours)
    return (peak * Fraction(str(terms["peak_price"]))
            + (billed - peak) * Fraction(str(terms["off_peak_price"]))) / 60


def check_sheet(records, terms):
    totals = dict.fromkeys(ACCOUNTS, 0)
    for call in records:
        totals[call["account_id"]] += charge(call, terms)
    send("POST", "/periods/2027-01/close")
    rows = csv.DictReader(io.StringIO(send("GET", "/periods/2027-01/sheet.csv")))
    assert ({row["account_id"]: Fraction(row["amount_due"]) * 100 for row in rows}
            == {f"'{account}": math.ceil(total * 100) for account, total in totals.items()})
    rows = csv.DictReader(io.StringIO(send("GET", "/periods/2027-01/plain.csv")))
    assert ({row["account_id"]: (row["name"], Fraction(row["amount_due"]) * 100) for row in rows}
            == {account: (name_of(account), math.ceil(total * 100))
                for account, total in totals.items()})


def is_refused_as_outdated(period):
    refused = refusal("POST", f"/periods/{period}/close")
    assert refused in [None, (409, "period_outdated")]
    return refused is not None


def bill_a_month():
    send("POST", "/plans", {"id": "night", "terms": TERMS})
    for account in ACCOUNTS:
        send("POST", "/accounts", {"id": account, "name": name_of(account), "plan_id": "night"})

    # Each batch goes to both servers at once.
    records = [record(n) for n in range(10_000)]
    posts = [({"records": records[at:at + 1000]}, port)
             for at in range(0, len(records), 1000) for port in PORTS]
    with ThreadPoolExecutor(6) as pool:
        receipts = list(pool.map(lambda post: send("POST", "/calls", *post), posts))
    assert sum(receipt["rated"] for receipt in receipts) == len(records)
    assert sum(receipt["duplicates"] for receipt in receipts) == len(records)
    check_sheet(records, TERMS)

    corrected = {**TERMS, "peak_price": 0.013, "increment_seconds": 7}
    send("PUT", "/plans/night/terms", corrected)
    assert send("POST", "/periods/2027-01/reopen")["outdated"] == len(ACCOUNTS)
    assert is_refused_as_outdated("2027-01")
    rerate("2027-01")
    check_sheet(records, corrected)


def correct_a_plan_during_a_rerating():
    """Accounts with the same calls owe the same, though one server corrects their plan when the
    re-rating has done only some of them."""
    accounts = [f"twin-{n}" for n in range(300)]
    send("POST", "/plans", {"id": "flat", "terms": {**TERMS, "off_peak_price": 1}})
    for account in accounts:
        send("POST", "/accounts", {"id": account, "name": account, "plan_id": "flat"})
    send("POST", "/calls", {"records": [
        {"id": account, "account_id": account, "started_at": "2027-03-10T12:00:00Z",
         "duration_seconds": 60} for account in accounts]})

    send("PUT", "/plans/flat/terms", {**TERMS, "off_peak_price": 54})
    send("POST", "/periods/2027-03/rerate")
    wait_until(lambda: send("GET", "/periods/2027-03")["awaiting_rerating"] < len(accounts))
    send("PUT", "/plans/flat/terms", {**TERMS, "off_peak_price": 72}, PORTS[1])
    was_in_time = send("GET", "/periods/2027-03")["status"] == "rerating"
    await_rerating("2027-03")

    # On a busy machine the re-rating can end first, and then the month needs another.
    if is_refused_as_outdated("2027-03"):
        assert not was_in_time
        rerate("2027-03")
        send("POST", "/periods/2027-03/close")
    rows = csv.DictReader(io.StringIO(send("GET", "/periods/2027-03/sheet.csv")))
    assert [row["amount_due"] for row in rows] == ["72.00"] * len(accounts)


def correct_a_plan_during_a_batch():
    """One server corrects a plan at various points in the other's batch of a month's first calls.
    The month then closes just if they got the new price."""
    accounts = [f"racer-{n}" for n in range(100)]
    send("POST", "/plans", {"id": "raced", "terms": {**TERMS, "off_peak_price": 1}})
    for account in accounts:
        send("POST", "/accounts", {"id": account, "name": account, "plan_id": "raced"})

    for old_price in range(1, 21):
        period, new_price = f"{2030 + old_price}-01", old_price + 1
        with ThreadPoolExecutor(1) as pool:
            batch = pool.submit(send, "POST", "/calls", {"records": [
                {"id": f"{account}-{period}", "account_id": account, "duration_seconds": 60,
                 "started_at": f"{period}-10T12:00:00Z"} for account in accounts]})
            time.sleep((old_price - 1) / 1000)
            send("PUT", "/plans/raced/terms", {**TERMS, "off_peak_price": new_price}, PORTS[1])
        assert batch.result()["rated"] == len(accounts)

        price = old_price if is_refused_as_outdated(period) else new_price
        assert send("GET", f"/periods/{period}")["amount_due"] == price * len(accounts)


def correct_an_account_during_a_batch():
    """One server corrects an account at various points in the other's batch of the first calls of
    1,000 months. Those are then outdated just if they got the old zone, and a month that was closed
    keeps its download."""
    periods = [f"{2100 + n}-01" for n in range(1000)]
    longest_name = "\U0001f4de" * 200
    send("POST", "/plans", {"id": "zoned", "terms": {**TERMS, "peak_price": 2, "off_peak_price": 1}})

    def calls(account, months):
        return {"records": [
            {"id": f"{account}-{period}", "account_id": account, "duration_seconds": 60,
             "started_at": f"{period}-10T12:00:00Z"} for period in months]}

    for n in range(6):
        account, closed = f"zoned-{n}", f"2090-{n + 1:02}"
        send("POST", "/accounts", {"id": account, "name": "A", "plan_id": "zoned"})
        send("POST", "/calls", calls(account, [closed]))
        send("POST", f"/periods/{closed}/close")
        download = send("GET", f"/periods/{closed}/plain.csv")
        earlier = send("GET", f"/periods/{periods[-1]}")["outdated"]

        with ThreadPoolExecutor(1) as pool:
            batch = pool.submit(send, "POST", "/calls", calls(account, periods))
            time.sleep(n * n / 500)
            correction = {"name": longest_name, "time_zone": "Pacific/Auckland"}
            assert (send("PATCH", f"/accounts/{account}", correction, PORTS[1])
                    == {"id": account, "plan_id": "zoned", "current_plan_id": "zoned", **correction})
        assert batch.result()["rated"] == len(periods)

        price = 1 if send("GET", f"/periods/{periods[-1]}")["outdated"] > earlier else 2
        for period in [periods[0], periods[-1]]:
            assert send("GET", f"/periods/{period}/statements/{account}")["amount_due"] == price
        assert send("GET", f"/periods/{closed}/plain.csv") == download


def bill_the_largest_calls():
    """The longest ids and calls, under the most windows, and more calls than a re-rating's page."""
    account = "a" * 128
    terms = {**TERMS, "peak_price": 1000, "off_peak_price": 0, "peak_windows": [
        {"from": f"{hour:02}:00", "until": f"{hour + 1:02}:00"} for hour in range(0, 24, 2)]}
    send("POST", "/plans", {"id": "striped", "terms": terms})
    send("POST", "/accounts", {"id": account, "name": "A", "plan_id": "striped"})
    for numbers in [range(1000), range(1000, 1001)]:
        send("POST", "/calls", {"records": [
            {"id": f"{n:0128}", "account_id": account, "started_at": "2027-02-01T00:00:00Z",
             "duration_seconds": 604_800} for n in numbers]})

    path, peak_minutes = f"/periods/2027-02/statements/{account}", 1001 * 7 * 12 * 60
    assert send("GET", path)["amount_due"] == 1000 * peak_minutes
    assert [len(call["pieces"]) for call in send("GET", f"{path}/calls")["items"]] == [168] * 500
    send("PUT", "/plans/striped/terms", {**terms, "peak_price": 2})
    rerate("2027-02")
    assert send("GET", path)["amount_due"] == 2 * peak_minutes


def bill_by_the_largest_plan():
    """The most destinations and prefixes, nested at every depth and in no order, and a statement
    with more calls than a re-rating's page."""
    draw = random.Random(1)
    accounts = [f"caller-{n:03}" for n in range(250)]
    called = [draw.choice(["", "+"]) + "".join(draw.choices("047", k=20)) for _ in range(3000)]

    def largest_terms():
        starts = {number[:size] for number in called[:500] for size in range(1, 22)}
        prefixes = draw.sample(sorted(starts - {"0", "00"}), 5000)
        return {**TERMS, "destinations": [
            {"id": f"{n:0128}", "prefixes": prefixes[n::500], "peak_price": n / 100,
             "off_peak_price": n / 1000, "connection_fee": n / 10_000,
             **({"minimum_seconds": n} if n % 2 else {}),
             **({"increment_seconds": n} if n % 3 else {})} for n in range(500)]}

    def check_destinations(terms):
        by_prefix = {prefix: destination for destination in terms["destinations"]
                     for prefix in destination["prefixes"]}
        expected = defaultdict(Fraction)
        for call in records:
            start = call["called_number"]
            while start and start not in by_prefix:
                start = start[:-1]
            found = by_prefix.get(start, {"id": "", "connection_fee": 0})
            fee = Fraction(str(found["connection_fee"])) if call["duration_seconds"] else 0
            expected[call["account_id"], found["id"]] += charge(call, {**terms, **found}) + fee
        send("POST", "/periods/2027-04/close")
        rows = csv.DictReader(io.StringIO(send("GET", "/periods/2027-04/destinations.csv")))
        assert sorted(expected.items()) == [
            ((row["account_id"], row["destination"]), Fraction(int(row["total_ticks"]), 60_000_000))
            for row in rows]

    terms = largest_terms()
    send("POST", "/plans", {"id": "world", "terms": terms})
    for account in accounts:
        send("POST", "/accounts", {"id": account, "name": account, "plan_id": "world"})
    records = [
        {"id": f"numbered-{n}", "account_id": accounts[n % 250 if n < 1500 else 0],
         "called_number": number, "started_at": "2027-04-10T21:59:00Z", "duration_seconds": n % 150}
        for n, number in enumerate(called)]
    for at in range(0, len(records), 1000):
        send("POST", "/calls", {"records": records[at:at + 1000]})
    check_destinations(terms)

    corrected = largest_terms()
    send("PUT", "/plans/world/terms", corrected, PORTS[1])
    send("POST", "/periods/2027-04/reopen")
    rerate("2027-04")
    check_destinations(corrected)


with Server(os.environ["PROGRAM"], PORTS):
    bill_a_month()
    correct_a_plan_during_a_rerating()
    correct_a_plan_during_a_batch()
    correct_an_account_during_a_batch()
    bill_the_largest_calls()
    bill_by_the_largest_plan()
