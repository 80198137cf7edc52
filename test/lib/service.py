"""Runs the built server for a script, and calls it."""
import contextlib
import json
import os
import subprocess
import time
import urllib.error
import urllib.request

CALLIGRAPHER = "the-calligraphers-token-for-scripts"
PORT = int(os.environ["PORT"])


@contextlib.contextmanager
def running(port=PORT):
    settings = {**os.environ, "PORT": str(port), "CALLIGRAPHER_TOKEN": CALLIGRAPHER}
    server = subprocess.Popen([os.environ["PROGRAM"]], env=settings)
    try:
        deadline = time.monotonic() + 60
        while True:
            try:
                urllib.request.urlopen(f"http://127.0.0.1:{port}/healthz").close()
                break
            except OSError:
                assert server.poll() is None and time.monotonic() < deadline, "it didn't start"
                time.sleep(0.1)
        yield server
    finally:
        server.terminate()
        server.wait()


def call(token, method, path, body=None, port=PORT):
    """Returns the status and the JSON of the reply."""
    request = urllib.request.Request(
        f"http://127.0.0.1:{port}{path}",
        method=method,
        data=None if body is None else json.dumps(body, ensure_ascii=False).encode(),
        headers={"authorization": f"Bearer {token}", "content-type": "application/json"},
    )
    try:
        reply = urllib.request.urlopen(request, timeout=60)
    except urllib.error.HTTPError as refusal:
        reply = refusal
    with reply:
        return reply.status, json.loads(reply.read() or "null")


def must(status, *request, **options):
    got, body = call(*request, **options)
    assert got == status, (request[1:3], got, body)
    return body


class Wedding:
    def __init__(self):
        added = must(201, CALLIGRAPHER, "POST", "/weddings", {"name": "Test", "redo_fee_cents": 450})
        self.id = added["id"]
        self.path = f"/weddings/{self.id}"
        self.token = must(201, CALLIGRAPHER, "POST", f"{self.path}/token")["token"]

    def get(self, part):
        return must(200, CALLIGRAPHER, "GET", f"{self.path}/{part}")

    def edit(self, kind, port=PORT, **fields):
        return must(201, self.token, "POST", f"{self.path}/edits", {"type": kind, **fields}, port=port)

    def mark(self, lettering_id, action):
        must(204, CALLIGRAPHER, "POST", f"{self.path}/letterings/{lettering_id}/{action}")

    def start(self, envelope, port=PORT):
        """Returns the status."""
        body = {name: envelope[name] for name in ("household_id", "version")}
        body["accepts_too_wide"] = True
        return call(CALLIGRAPHER, "POST", f"{self.path}/letterings", body, port=port)[0]
