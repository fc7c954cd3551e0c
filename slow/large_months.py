#!/usr/bin/env python3
"""Times the server on millions of calls. Each case needs an empty database, and takes minutes.

    stet build && DATA=$(mktemp -d) kit/bin/with-database slow/large_months.py tmp/main CASE
"""
import os
import sys
import time

sys.path.append(os.path.join(os.path.dirname(__file__), "..", "test"))
from served import TERMS, Server, add_accounts, pages, post, refusal, seed, send, sql, wait_until


def timed(job, most_seconds, action):
    start = time.monotonic()
    result = action()
    seconds = time.monotonic() - start
    print(f"{job}: {seconds:.3f} s", flush=True)
    assert seconds <= most_seconds
    return result


def new_month(_server):
    """50,000 accounts have a year of history, and Postgres hasn't analyzed the month after it."""
    add_accounts("select 'y-' || n from generate_series(0, 49999) n")
    for month in range(1, 13):
        seed(f"2024-{month:02}", "select id from account", 10)
    sql("analyze statement, rated_call, rated_by, account")
    for table in ["statement", "rated_call", "rated_by"]:
        sql(f"alter table {table} set (autovacuum_enabled = false)")

    timed("posting", 600, lambda: post(
        "2025-01", [(f"call-{n}", f"y-{n % 50_000}") for n in range(500_000)]))
    timed("closing", 5, lambda: send("POST", "/periods/2025-01/close"))
    rows = timed("destinations.csv", 5, lambda: send("GET", "/periods/2025-01/destinations.csv"))
    assert rows.splitlines()[1:] == sorted(
        f"y-{n},,10,1200,2.400000,144000000" for n in range(50_000))
    timed("plain.csv", 5, lambda: send("GET", "/periods/2025-01/plain.csv"))
    timed("a statement", 0.05, lambda: send("GET", "/periods/2025-01/statements/y-25000"))


def seed_big(calls):
    add_accounts("values ('big'), ('other')")
    seed("2026-12", "select 'big'", calls)


def listing(_server):
    seed_big(700_000)
    calls, slowest, start = [], 0, time.monotonic()
    for page, seconds in pages("/periods/2026-12/statements/big/calls"):
        calls += [(call["started_at"], call["id"]) for call in page]
        slowest = max(slowest, seconds)
        assert time.monotonic() - start < 40, f"only {len(calls)} calls were listed in time"
    print(f"all pages: {time.monotonic() - start:.1f} s, and the slowest: {slowest:.3f} s")
    assert calls == sorted(set(calls)) and len(calls) == 700_000


def december():
    return send("GET", "/periods/2026-12")


def correct_peak_price(price):
    send("PUT", "/plans/p/terms", {**TERMS, "peak_price": price})


def rerate_beside_batches(calls):
    seed_big(calls)
    correct_peak_price(0.20)
    send("POST", "/periods/2026-12/rerate")
    start, waits = time.monotonic(), []
    while (month := december())["status"] == "rerating":
        assert month["failing"] == []
        sent = time.monotonic()
        post("2027-01", [(f"other-{len(waits)}", "other")])
        waits.append(time.monotonic() - sent)
        assert waits[-1] < 30, f"a batch waited {waits[-1]:.0f} s"
        time.sleep(0.5)
    print(f"re-rating: {time.monotonic() - start:.0f} s, and the longest wait: {max(waits):.2f} s")
    assert (month["status"], month["amount_due"], month["outdated"]) == ("open", calls * 40 / 100, 0)
    assert month["failing"] == []


def large_account(_server):
    rerate_beside_batches(700_000)


def largest_account(_server):
    """This one takes most of an hour."""
    rerate_beside_batches(8_000_001)


def interrupted(server):
    """A correction, a new call and a crash all come partway through one statement."""
    def read_statement():
        shown = send("GET", "/periods/2026-12/statements/big")
        for figure in ["calls", "billed_seconds", "total_ticks"]:
            assert sum(int(spent[figure]) for spent in shown["destinations"]) == int(shown[figure])
        return shown

    seed_big(700_000)
    correct_peak_price(0.20)
    send("POST", "/periods/2026-12/rerate")
    wait_until(lambda: read_statement()["amount_due"] > 180_000)
    assert refusal("POST", "/periods/2026-12/close?as_rated=true") == (409, "period_rerating")

    correct_peak_price(0.30)
    post("2026-12", [("late", "big")])
    server.crash()
    server.start()
    assert december()["status"] == "rerating"
    wait_until(lambda: read_statement() and december()["status"] == "open", 900)
    assert (december()["amount_due"], december()["outdated"]) == (420_000.60, 0)
    assert sql("select count(*), charge_ticks from rated_call group by 2") == "700001|36000000"


CASES = {case.__name__: case
         for case in [new_month, listing, large_account, largest_account, interrupted]}


def main(program, case):
    with Server(program) as server:
        send("POST", "/plans", {"id": "p", "terms": TERMS})
        CASES[case](server)


main(*sys.argv[1:])
