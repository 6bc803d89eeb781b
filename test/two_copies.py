#!/usr/bin/env python3
"""Races requests through two copies of the built program that share a database."""
import json
import os
import secrets
import subprocess
import threading
import time
import urllib.error
import urllib.request
from collections import Counter
from concurrent.futures import ThreadPoolExecutor

TOKEN = secrets.token_hex(16)
PORTS = [int(os.environ["PORT"]) + n for n in range(2)]
ROUNDS = 20


def call(method, path, body=None, port=PORTS[0]):
    """Returns the status, or a refusal's code if it has one, and the reply's JSON."""
    request = urllib.request.Request(
        f"http://127.0.0.1:{port}{path}",
        method=method,
        data=None if body is None else json.dumps(body).encode(),
        headers={"Authorization": f"Bearer {TOKEN}", "Content-Type": "application/json"},
    )
    try:
        reply = urllib.request.urlopen(request, timeout=60)
    except urllib.error.HTTPError as refusal:
        reply = refusal
    with reply:
        answer = json.load(reply)
    return answer.get("code", reply.status), answer


def race(requests):
    """Sends them all at once, half through each copy, and counts their outcomes."""
    ready = threading.Barrier(len(requests))

    def send(n):
        ready.wait()
        return call(*requests[n], port=PORTS[n % 2])[0]

    with ThreadPoolExecutor(len(requests)) as pool:
        return Counter(pool.map(send, range(len(requests))))


def wait_until_up(port):
    for _ in range(300):
        try:
            return call("GET", "/maneuvers", port=port)
        except (urllib.error.URLError, ConnectionError):
            time.sleep(0.1)
    raise SystemExit("the server didn't start")


def maneuver(name):
    return {"name": name, "passing_grade": 3, "required_run": 2}


def enroll():
    return call("POST", "/students", {"name": "Amelia", "prior_hours": 0})[1]["id"]


def half_hour(student, hour, minute):
    return "POST", f"/students/{student}/attempts", {
        "maneuver_id": 1, "device": "aircraft",
        "started_at": f"2026-06-01T{hour:02}:{minute:02}:00Z", "minutes": 30, "grade": 4,
    }


def race_attempts():
    student = enroll()
    outcomes = race([half_hour(student, 9, minute) for minute in range(20)])
    assert outcomes == {201: 1, "overlaps": 19}, outcomes
    _, progress = call("GET", f"/students/{student}/progress")
    assert progress["maneuvers"][0]["aircraft_minutes"] == 30

    outcomes = race([half_hour(student, 12, 0)] * 20)
    assert outcomes == {201: 1, "already_logged": 19}, outcomes

    # Those that don't overlap mustn't get in each other's way.
    student = enroll()
    outcomes = race([half_hour(student, hour, 0) for hour in range(20)])
    assert outcomes == {201: 20}, outcomes


def race_names(path, body, name):
    ids = [call("POST", path, body(f"{name}, draft {n}"))[1]["id"] for n in range(4)]
    spellings = [name, name.upper(), f"{name} ", f" {name}"]
    outcomes = race(
        [("POST", path, body(each)) for each in spellings]
        + [("PATCH", f"{path}/{id}", {"name": each}) for id, each in zip(ids, spellings)]
    )
    assert outcomes[200] + outcomes[201] == 1 and outcomes["name_taken"] == 7, outcomes


servers = [
    subprocess.Popen(
        [os.environ["PROGRAM"]], env={**os.environ, "ADMIN_TOKEN": TOKEN, "PORT": str(port)}
    )
    for port in PORTS
]
try:
    for port in PORTS:
        wait_until_up(port)
    call("POST", "/maneuvers", maneuver("Stall"))
    for n in range(ROUNDS):
        race_attempts()
        race_names("/maneuvers", maneuver, f"turn {n}")
        race_names("/simulator-versions", lambda name: {"name": name}, f"v{n}")
finally:
    for server in servers:
        server.terminate()
        server.wait()
