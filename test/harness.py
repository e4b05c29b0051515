"""Starts the built server for a script, and calls it as the admin."""
import contextlib
import decimal
import json
import os
import secrets
import subprocess
import time
import urllib.error
import urllib.parse
import urllib.request

TOKEN = secrets.token_hex(16)
PSQL = ["psql", "-qXAt", "-v", "ON_ERROR_STOP=1", os.environ["DATABASE_URL"]]


def sql(statements):
    """Sends them straight to the server's database, and returns what they print."""
    return subprocess.check_output(PSQL + ["-c", statements], text=True).strip()


def wait_until(is_true):
    deadline = time.monotonic() + 20
    while not is_true():
        assert time.monotonic() < deadline, "it never happened"
        time.sleep(0.02)


class Client:
    def __init__(self, port, token=TOKEN):
        self.port, self.token = port, token

    def call(self, path, body=None):
        """Posts the body if there is one. Returns the status and the reply's JSON."""
        request = urllib.request.Request(
            f"http://127.0.0.1:{self.port}{path}",
            data=None if body is None else json.dumps(body).encode(),
            headers={"authorization": f"Bearer {self.token}", "content-type": "application/json"},
        )
        try:
            reply = urllib.request.urlopen(request, timeout=60)
        except urllib.error.HTTPError as refusal:
            reply = refusal
        return reply.status, json.loads(reply.read() or "null", parse_float=decimal.Decimal)

    def ok(self, path, body=None):
        status, reply = self.call(path, body)
        assert 200 <= status < 300, (path, body, status, reply)
        return reply

    def conflict(self, path, body):
        """Returns the code of a call that has to get 409."""
        status, reply = self.call(path, body)
        assert status == 409, (path, body, status, reply)
        return reply["code"]

    def timed(self, status, path, body=None, seconds=10):
        """Returns the reply to a call that has to get that status in time, and prints its time."""
        start = time.monotonic()
        got, reply = self.call(path, body)
        took = time.monotonic() - start
        print(f"{took:6.2f} s  {got} {path}")
        assert got == status and took < seconds, (path, got, reply, took)
        return reply

    def add_item(self, code, *pack_sizes):
        """Returns the new item's id."""
        item_id = self.ok("/items", {"code": code, "name": "screw"})["id"]
        for size in pack_sizes:
            self.ok(f"/items/{item_id}/pack-sizes", size)
        return item_id

    def rows(self, path, limit):
        """Returns all of a list, which it reads in pages of that size."""
        page = self.ok(f"{path}?limit={limit}")
        rows = page["items"]
        while page.get("next"):
            page = self.ok(f"{path}?limit={limit}&after={urllib.parse.quote(page['next'])}")
            rows += page["items"]
        return rows


@contextlib.contextmanager
def server(copy=0):
    port = int(os.environ["PORT"]) + copy
    settings = {**os.environ, "PORT": str(port), "ADMIN_TOKEN": TOKEN}
    process = subprocess.Popen([os.environ["PROGRAM"]], env=settings)
    try:
        client = Client(port)
        deadline = time.monotonic() + 60
        while True:
            try:
                client.ok("/items")
                break
            except OSError:
                assert process.poll() is None and time.monotonic() < deadline, "it didn't start"
                time.sleep(0.1)
        yield client
    finally:
        process.terminate()
        process.wait()
