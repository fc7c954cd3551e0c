#!/usr/bin/env python3
"""Checks that each job reads about as many stored calls as it's concerned with, however many others
there are, and whenever Postgres last analyzed them. Postgres does the counting, so a slow machine
makes no difference."""
import os

from served import TERMS, Server, add_accounts, pages, post, rerate, seed, send, sql, wait_until

PROGRAM = os.environ["PROGRAM"]
SMALL, EACH, BIG = 1000, 3, 20_000
SMALL_IDS = f"select 'small-' || n from generate_series(1, {SMALL}) n"
wasteful = []


def read_so_far():
    """The rows and the blocks. A connection reports them as it ends."""
    wait_until(lambda: "1" == sql("""
        select count(*) from pg_stat_activity
        where datname = current_database() and usename = current_user"""))
    return [int(count) for count in sql("""
        select seq_tup_read + (select sum(idx_tup_read) from pg_stat_user_indexes i
            where i.relid = t.relid),
          heap_blks_read + heap_blks_hit + idx_blks_read + idx_blks_hit
        from pg_stat_user_tables t join pg_statio_user_tables using (relid)
        where t.relname = 'rated_call'""").split("|")]


def check(job, calls, action):
    """A call may be looked up several times, and by way of several blocks."""
    before = read_so_far()
    with Server(PROGRAM):
        action()
    rows, blocks = [total - earlier for total, earlier in zip(read_so_far(), before)]
    if rows > 10 * calls or blocks > 100 * calls:
        wasteful.append(f"{job} read {rows} rows and {blocks} blocks for {calls} calls")


def check_gets(path, calls):
    """Postgres may change its plan once it has been asked five times."""
    check(path, 8 * calls, lambda: [send("GET", path) for _ in range(8)])


def check_writes(period):
    """Writes take turns, so none may take longer for a larger statement."""
    late = [(f"{period}-{n}", "big") for n in range(8)]
    check(f"posting in {period}", len(late), lambda: [post(period, [call]) for call in late])

    with Server(PROGRAM):
        send("PUT", "/plans/p/terms", {**TERMS, "peak_price": int(period[-2:])})
    check(f"re-rating {period}", SMALL * EACH + BIG, lambda: rerate(period))
    most = int(sql(f"""
        select count(*) from rated_call where period = '{period}'
        group by xmin::text order by 1 desc limit 1"""))
    if most > 1000:
        wasteful.append(f"re-rating {period} wrote {most} calls in one turn, more than any batch")


def check_month(period):
    check_writes(period)
    check_gets(f"/periods/{period}/statements/small-500", EACH)
    check_gets(f"/periods/{period}/statements/big", BIG)
    check_gets(f"/periods/{period}/statements/small-500/calls", EACH)
    path = f"/periods/{period}/statements/big/calls"
    check(path, BIG, lambda: list(pages(path)))
    with Server(PROGRAM):
        send("POST", f"/periods/{period}/close")
    check_gets(f"/periods/{period}/destinations.csv", SMALL * EACH + BIG)


def seed_month(period, days=28):
    seed(period, SMALL_IDS, EACH)
    seed(period, "select 'big'", BIG, days)


with Server(PROGRAM):
    send("POST", "/plans", {"id": "p", "terms": TERMS})
sql("alter table rated_call set (autovacuum_enabled = false)")
add_accounts(f"{SMALL_IDS} union select 'big'")

# The first month has never been analyzed, the second has, and the third began since then. In the
# second, all of the large statement's calls start together.
seed_month("2027-01")
check_month("2027-01")
seed_month("2027-02", days=0)
sql("analyze rated_call")
check_month("2027-02")
seed_month("2027-03")
check_month("2027-03")
assert not wasteful, "\n".join(["", *wasteful])
