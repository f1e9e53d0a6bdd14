"""Starts the built server and calls it, for the scripts in test/."""
import contextlib
import http.client
import json
import os
import subprocess
import time

ADMIN_TOKEN = "the-admin-token-for-scripts"


def call(port, token, method, path, body=None):
    """Returns the status and the decoded body."""
    with contextlib.closing(http.client.HTTPConnection("127.0.0.1", port, timeout=120)) as link:
        headers = {"authorization": f"Bearer {token}", "content-type": "application/json"}
        link.request(method, path, None if body is None else json.dumps(body, separators=(",", ":")), headers)
        reply = link.getresponse()
        return reply.status, json.loads(reply.read() or "null")


def ok(port, token, method, path, body=None):
    status, answer = call(port, token, method, path, body)
    assert 200 <= status < 300, (method, path, status, answer)
    return answer


def hire(port, role):
    account = ok(port, ADMIN_TOKEN, "POST", "/accounts", {"name": role, "role": role})
    return ok(port, ADMIN_TOKEN, "POST", f"/accounts/{account['id']}/token")["token"]


def is_up(port):
    with contextlib.closing(http.client.HTTPConnection("127.0.0.1", port, timeout=5)) as link:
        try:
            link.request("GET", "/healthz")
            return link.getresponse().status == 200
        except OSError:
            return False


@contextlib.contextmanager
def server(port):
    """Runs a copy of the server, and kills it without warning at the end."""
    settings = {**os.environ, "PORT": str(port), "ADMIN_TOKEN": ADMIN_TOKEN}
    process = subprocess.Popen([os.environ["PROGRAM"]], env=settings)
    try:
        deadline = time.monotonic() + 60
        while not is_up(port):
            assert process.poll() is None and time.monotonic() < deadline, "it didn't start"
            time.sleep(0.1)
        yield process
    finally:
        process.kill()
        process.wait()
