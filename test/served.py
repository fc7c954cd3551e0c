"""Helpers for the scripts that run the built server on more calls than they have time to post."""
import json
import os
import subprocess
import time
import urllib.error
import urllib.request

TOKEN = "the-admin-token-for-this-script"
PORT = os.environ.get("PORT", "8080")
TERMS = {
    "peak_price": 0.12, "off_peak_price": 0.06, "peak_windows": [{"from": "08:00", "until": "18:00"}],
    "minimum_seconds": 60, "increment_seconds": 30, "rounding": "half_up",
}


def send(method, path, body=None):
    request = urllib.request.Request(
        f"http://127.0.0.1:{PORT}{path}", method=method,
        data=None if body is None else json.dumps(body).encode(),
        headers={"authorization": f"Bearer {TOKEN}", "content-type": "application/json"})
    with urllib.request.urlopen(request, timeout=150) as reply:
        return reply.read().decode() if path.endswith(".csv") else json.load(reply)


def pages(path):
    """Yields each of a list's pages, and the seconds that it took."""
    query = ""
    while True:
        start = time.monotonic()
        page = send("GET", path + query)
        yield page["items"], time.monotonic() - start
        if not page.get("next"):
            return
        query = f"?after={page['next']}"


def sql(statements):
    return subprocess.run(
        ["psql", "-XqAt", os.environ["DATABASE_URL"], "-c", statements],
        check=True, stdout=subprocess.PIPE, text=True).stdout.strip()


def wait_until(is_done, seconds=120):
    deadline = time.monotonic() + seconds
    while not is_done():
        assert time.monotonic() < deadline, "gave up waiting"
        time.sleep(0.05)


def is_up():
    try:
        return send("GET", "/plans") is not None
    except urllib.error.URLError:
        return False


class Server:
    """Runs the program inside a `with`."""

    def __init__(self, program):
        self.program = program

    def __enter__(self):
        self.process = subprocess.Popen(
            [self.program], env={**os.environ, "PORT": PORT, "ADMIN_TOKEN": TOKEN})
        wait_until(lambda: self.process.poll() is not None or is_up())
        return self

    def __exit__(self, *_):
        self.process.kill()
        self.process.wait()

    def restart(self):
        self.__exit__()
        self.__enter__()


def add_accounts(ids):
    sql(f"insert into account select id, id, 'UTC', 'p' from ({ids}) as added (id)")


def seed(period, account_ids, count, days=28):
    """Gives each account that a query lists a statement of two-minute peak calls, as posting them
    under TERMS would. They start in order through `days` days, and their ids are UUIDs."""
    sql(f"""
        insert into statement
        select '{period}', id, {count}, 120 * {count}, 14400000::bigint * {count}, 'half_up',
          0.24 * {count}
        from ({account_ids}) as seeded (id);
        insert into rated_by select '{period}', id, 'p', (select revision from plan where id = 'p')
        from ({account_ids}) as seeded (id);
        insert into rated_call
        select gen_random_uuid(), '{period}', id,
          timestamptz '{period}-01 08:00Z' + make_interval(days => at / 35000, secs => at % 35000),
          120, 120, '[{{"band":"peak","seconds":120}}]', 0.12, 0.06, 14400000
        from (select (n * {days}::bigint * 35000 / {count})::int from generate_series(0, {count} - 1) n)
            as starts (at),
          ({account_ids}) as seeded (id)""")


def post(period, calls, seconds=120):
    """Posts a call at noon for each pair of a call's id and an account's."""
    for at in range(0, len(calls), 1000):
        records = [
            {"id": id, "account_id": account_id, "started_at": f"{period}-10T12:00:00Z",
             "duration_seconds": seconds} for id, account_id in calls[at:at + 1000]]
        assert send("POST", "/calls", {"records": records})["rated"] == len(records)
