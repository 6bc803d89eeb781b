#!/usr/bin/env python3
"""Races requests through two copies of the built program that share a database."""
import threading
from collections import Counter
from concurrent.futures import ThreadPoolExecutor

from service import PORT, call, send, serving

PORTS = [PORT, PORT + 1]
ROUNDS = 20


def race(requests):
    """Sends them all at once, half through each copy, and counts each status or refusal's code."""
    ready = threading.Barrier(len(requests))

    def outcome(n):
        ready.wait()
        status, answer = send(*requests[n], port=PORTS[n % 2])
        return answer.get("code", status)

    with ThreadPoolExecutor(len(requests)) as pool:
        return Counter(pool.map(outcome, range(len(requests))))


def maneuver(name):
    return {"name": name, "passing_grade": 3, "required_run": 2}


def enroll():
    return call("POST", "/students", {"name": "Amelia", "prior_hours": 0})["id"]


def half_hour(student, hour, minute):
    return "POST", f"/students/{student}/attempts", {
        "maneuver_id": 1, "device": "aircraft",
        "started_at": f"2026-06-01T{hour:02}:{minute:02}:00Z", "minutes": 30, "grade": 4,
    }


def race_attempts():
    student = enroll()
    outcomes = race([half_hour(student, 9, minute) for minute in range(20)])
    assert outcomes == {201: 1, "overlaps": 19}, outcomes
    progress = call("GET", f"/students/{student}/progress")
    assert progress["maneuvers"][0]["aircraft_minutes"] == 30

    outcomes = race([half_hour(student, 12, 0)] * 20)
    assert outcomes == {201: 1, "already_logged": 19}, outcomes

    # Those that don't overlap mustn't get in each other's way.
    student = enroll()
    outcomes = race([half_hour(student, hour, 0) for hour in range(20)])
    assert outcomes == {201: 20}, outcomes


def race_names(path, body, name):
    ids = [call("POST", path, body(f"{name}, draft {n}"))["id"] for n in range(4)]
    spellings = [name, name.upper(), f"{name} ", f" {name}"]
    outcomes = race(
        [("POST", path, body(each)) for each in spellings]
        + [("PATCH", f"{path}/{id}", {"name": each}) for id, each in zip(ids, spellings)]
    )
    assert outcomes[200] + outcomes[201] == 1 and outcomes["name_taken"] == 7, outcomes


with serving(PORTS):
    call("POST", "/maneuvers", maneuver("Stall"))
    for n in range(ROUNDS):
        race_attempts()
        race_names("/maneuvers", maneuver, f"turn {n}")
        race_names("/simulator-versions", lambda name: {"name": name}, f"v{n}")
