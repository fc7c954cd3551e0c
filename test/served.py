"""What the scripts in test/ and slow/ share: running the built server, sending it requests, and
giving its database more calls than there's time to post."""
import json
import os
import subprocess
import time
import urllib.error
import urllib.request

TOKEN = "the-admin-token-for-this-script"
PORT = int(os.environ.get("PORT", "8080"))
TERMS = {
    "peak_price": 0.12, "off_peak_price": 0.06, "peak_windows": [{"from": "08:00", "until": "18:00"}],
    "minimum_seconds": 60, "increment_seconds": 30, "rounding": "half_up",
}


def send(method, path, body=None, port=PORT):
    """Returns the reply's JSON, or a download's text. It raises an error if the request fails."""
    request = urllib.request.Request(
        f"http://127.0.0.1:{port}{path}", method=method,
        data=None if body is None else json.dumps(body).encode(),
        headers={"authorization": f"Bearer {TOKEN}", "content-type": "application/json"})
    with urllib.request.urlopen(request, timeout=120) as reply:
        # Only the sheet may have a byte order mark.
        text = reply.read().decode("utf-8-sig" if path.endswith("sheet.csv") else "utf-8")
    return text if path.endswith(".csv") else json.loads(text)


def refusal(method, path):
    """Sends a request, and returns its error's status and code, or None if it succeeded."""
    try:
        send(method, path)
    except urllib.error.HTTPError as error:
        return error.code, json.load(error)["code"]
    return None


def pages(path):
    """Yields each of a list's pages, and the seconds that it took."""
    query = ""
    while True:
        start = time.monotonic()
        page = send("GET", path + query)
        yield page["items"], time.monotonic() - start
        if not page.get("next"):
            return
        query = f"?after={page['next']}"


def sql(statements):
    return subprocess.run(
        ["psql", "-XqAt", os.environ["DATABASE_URL"], "-c", statements],
        check=True, stdout=subprocess.PIPE, text=True).stdout.strip()


def wait_until(is_done, seconds=120):
    deadline = time.monotonic() + seconds
    while not is_done():
        assert time.monotonic() < deadline, "gave up waiting"
        time.sleep(0.05)


def await_rerating(period, seconds=120):
    def is_done():
        month = send("GET", f"/periods/{period}")
        assert month["failing"] == [], "having more pages to do isn't a failure"
        return month["status"] == "open"

    wait_until(is_done, seconds)


def rerate(period, seconds=120):
    send("POST", f"/periods/{period}/rerate")
    await_rerating(period, seconds)


def is_up(port):
    try:
        return send("GET", "/plans", port=port) is not None
    except urllib.error.URLError:
        return False


class Server:
    """Runs the program inside a `with`. There's a copy on each port, and they start together."""

    def __init__(self, program, ports=(PORT,)):
        self.program, self.ports, self.copies = program, ports, []

    def __enter__(self):
        try:
            self.start()
        except BaseException:
            self.crash()
            raise
        return self

    def __exit__(self, *_):
        for copy in self.copies:
            copy.terminate()
            copy.wait()

    def start(self):
        def is_ready():
            assert all(copy.poll() is None for copy in self.copies), "the server didn't start"
            return all(is_up(port) for port in self.ports)

        settings = {**os.environ, "ADMIN_TOKEN": TOKEN}
        self.copies = [subprocess.Popen([self.program], env={**settings, "PORT": str(port)})
                       for port in self.ports]
        wait_until(is_ready)

    def crash(self):
        for copy in self.copies:
            copy.kill()
            copy.wait()


def add_accounts(ids):
    sql(f"insert into account select id, id, 'UTC', 'p' from ({ids}) as added (id)")


def seed(period, account_ids, count, days=28):
    """Gives each account that a query lists a statement of two-minute peak calls, as posting them
    under TERMS would. They start in order through `days` days, and their ids are UUIDs."""
    sql(f"""
        insert into statement
        select '{period}', id, {count}, 120 * {count}, 14400000::bigint * {count}, 'half_up',
          0.24 * {count}
        from ({account_ids}) as seeded (id);
        insert into rated_by select '{period}', id, 'p', (select revision from plan where id = 'p')
        from ({account_ids}) as seeded (id);
        insert into rated_call
        select gen_random_uuid(), '{period}', id,
          timestamptz '{period}-01 08:00Z' + make_interval(days => at / 35000, secs => at % 35000),
          120, 120, '[{{"band":"peak","seconds":120}}]', 0.12, 0.06, 14400000
        from (select (n * {days}::bigint * 35000 / {count})::int from generate_series(0, {count} - 1) n)
            as starts (at),
          ({account_ids}) as seeded (id)""")


def post(period, calls, seconds=120):
    """Posts a call at noon for each pair of a call's id and an account's."""
    for at in range(0, len(calls), 1000):
        records = [
            {"id": id, "account_id": account_id, "started_at": f"{period}-10T12:00:00Z",
             "duration_seconds": seconds} for id, account_id in calls[at:at + 1000]]
        assert send("POST", "/calls", {"records": records})["rated"] == len(records)
