#!/usr/bin/env python3
"""Re-rates a month at prices that would take one account's total past the limit."""
import os

from served import TERMS, Server, add_accounts, post, send, wait_until


def december():
    month = send("GET", "/periods/2026-12")
    return month["status"], month["failing"]


def amount_due(path=""):
    return send("GET", f"/periods/2026-12{path}")["amount_due"]


with Server(os.environ["PROGRAM"]) as server:
    send("POST", "/plans", {"id": "p", "terms": TERMS})
    add_accounts("values ('huge'), ('acme')")
    post("2026-12", [(f"week-{n}", "huge") for n in range(16_000)], seconds=604_800)
    post("2026-12", [("ordinary", "acme")])
    assert december() == ("open", []) and amount_due() == 13_708_800.24

    send("PUT", "/plans/p/terms", {**TERMS, "peak_price": 1000, "off_peak_price": 1000})
    send("POST", "/periods/2026-12/rerate")
    wait_until(lambda: december() == ("rerating", ["huge"]))
    assert amount_due("/statements/acme") == 2000
    server.crash()
    server.start()
    assert december() == ("rerating", ["huge"])
    assert send("GET", "/periods/2027-01")["failing"] == []

    send("PUT", "/plans/p/terms", TERMS)
    wait_until(lambda: december() != ("rerating", ["huge"]))
    assert december() == ("open", []) and amount_due() == 13_708_800.24
