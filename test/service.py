"""Starts and calls the built program, for the scripts beside this file. It isn't one itself."""
import json
import os
import secrets
import subprocess
import time
import urllib.error
import urllib.request
from contextlib import contextmanager

PORT = int(os.environ["PORT"])
TOKEN = secrets.token_hex(16)


def start(port=PORT, **settings):
    env = {**os.environ, "ADMIN_TOKEN": TOKEN, "PORT": str(port), **settings}
    return subprocess.Popen([os.environ["PROGRAM"]], env=env)


@contextmanager
def serving(ports=(PORT,)):
    """Runs a copy on each port, all on one database. They start at the same time."""
    servers = [start(port) for port in ports]
    try:
        for port in ports:
            wait_until_up(port)
        yield
    finally:
        for server in servers:
            server.terminate()
            server.wait()


def wait_until_up(port):
    for _ in range(300):
        try:
            return call("GET", "/maneuvers", port=port)
        except (urllib.error.URLError, ConnectionError):
            time.sleep(0.1)
    raise SystemExit("the server didn't start")


def send(method, path, body=None, port=PORT):
    """Sends a request as the admin, and returns the reply's status and JSON."""
    request = urllib.request.Request(
        f"http://127.0.0.1:{port}{path}",
        method=method,
        data=None if body is None else json.dumps(body).encode(),
        headers={"Authorization": f"Bearer {TOKEN}", "Content-Type": "application/json"},
    )
    try:
        reply = urllib.request.urlopen(request, timeout=60)
    except urllib.error.HTTPError as refusal:
        reply = refusal
    with reply:
        return reply.status, json.load(reply)


def call(method, path, body=None, port=PORT):
    """Returns the JSON for a request that has to succeed."""
    status, answer = send(method, path, body, port)
    assert status in (200, 201), (method, path, status, answer)
    return answer


def timed(method, path, body=None, limit=float("inf")):
    """Like `call`, but prints how many seconds it took, which have to be under the limit."""
    began = time.monotonic()
    answer = call(method, path, body)
    took = time.monotonic() - began
    print(f"{method} {path} took {took:.2f} s")
    assert took < limit
    return answer


def run_sql(statements):
    subprocess.run(
        ["psql", "-q", "-v", "ON_ERROR_STOP=1", os.environ["DATABASE_URL"]],
        input=statements, text=True, check=True,
    )
