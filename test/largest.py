#!/usr/bin/env python3
"""Runs the largest trip that the limits allow through the built server."""
import datetime
import json
import os
import subprocess
import time
import urllib.error
import urllib.request
from concurrent.futures import ThreadPoolExecutor

ADMIN = "the-admin-token-for-this-script"
CHILDREN, PARTS, TRIPS, SLIPS = 1000, 50, 20, 100
slowest = {}


def call(method, path, body=None, token=ADMIN, status=None):
    request = urllib.request.Request(
        os.environ["URL"] + path,
        data=None if body is None else json.dumps(body).encode(),
        method=method,
        headers={"Authorization": f"Bearer {token}", "Content-Type": "application/json"},
    )
    began = time.monotonic()
    try:
        reply = urllib.request.urlopen(request, timeout=60)
    except urllib.error.HTTPError as refusal:
        reply = refusal
    text = reply.read()
    route = method + " " + "/".join(":id" if p.isdigit() else p for p in path.split("/"))
    slowest[route] = max(slowest.get(route, 0), time.monotonic() - began)
    expected = status or (201 if method == "POST" else 200)
    assert reply.status == expected, (method, path, reply.status, text[:300])
    return json.loads(text) if text else None


def start():
    with open("server.log", "a") as log:
        server = subprocess.Popen(
            [os.environ["PROGRAM"]], env={**os.environ, "ADMIN_TOKEN": ADMIN}, stderr=log
        )
    for _ in range(300):
        try:
            call("GET", "/accounts")
            return server
        except urllib.error.URLError:
            time.sleep(0.1)
    server.kill()
    raise SystemExit("the server didn't start: " + open("server.log").read())


def name(text):
    return text.rjust(200, "x")


def plan_from(first):
    numbers = range(first, first + PARTS)
    days = [str(datetime.date(2100, 1, 1) + datetime.timedelta(n)) for n in numbers]
    names = [name(f"É{n}")[1:] for n in numbers]  # É is two bytes.
    return {"dates": days, "destinations": names, "transportation": names, "activities": names}


def at_once(work, items):
    with ThreadPoolExecutor(8) as pool:
        return list(pool.map(work, items))


def add_family(number):
    guardian = call("POST", "/accounts", {"name": name(str(number)), "role": "guardian"})["id"]
    child = {"name": name(str(number)), "class": name("4A"), "guardians": [guardian]}
    token = call("POST", f"/accounts/{guardian}/token")["token"]
    return call("POST", "/children", child)["id"], token


def draft(children):
    return {"title": name("Outing"), "plan": plan, "children": children}


def sign(trip, child, parts):
    return call("POST", f"/trips/{trip}/children/{child}/slips", {"accepts": parts}, tokens[child])


def departure(trip):
    return call("GET", f"/trips/{trip}/departure")


server = start()
try:
    plan = plan_from(0)
    tokens = dict(at_once(add_family, range(CHILDREN + 1)))
    *children, one_too_many = sorted(tokens)
    call("POST", "/trips", draft(children + [one_too_many]), status=400)
    trip = call("POST", "/trips", draft(children))["id"]
    assert [line["missing"] for line in departure(trip)["not_cleared"]] == [plan] * CHILDREN
    assert all(at_once(lambda child: sign(trip, child, plan)["cleared"], children))

    # One guardian uses up both quotas.
    doubter = children[0]
    path = f"/trips/{trip}/children/{doubter}"
    for _ in range(SLIPS - 2):
        sign(trip, doubter, plan)
    sign(trip, doubter, plan_from(PARTS))
    for _ in range(SLIPS - 1):
        call("POST", path + "/withdrawals", {"parts": plan_from(PARTS)}, tokens[doubter], 204)
    assert call("GET", path)["cleared"]
    call("POST", path + "/withdrawals", {"parts": plan}, tokens[doubter], 204)
    assert call("GET", "/requests", token=tokens[doubter])["items"][0]["missing"] == plan

    extra = call("POST", "/trips", draft([one_too_many]))["id"]
    together = {"title": name("Together"), "plan": plan_from(1)}
    refusal = call("POST", "/trips/combine", {**together, "trips": [trip, extra]}, status=409)
    assert refusal["code"] == "too_many_children"

    groups = call("POST", f"/trips/{trip}/divide", {"into": [draft(children)] * TRIPS})["trips"]
    combined = call("POST", "/trips/combine", {**together, "trips": [g["id"] for g in groups]})
    assert combined["children"] == children
    trip = combined["id"]
    new_parts = {kind: parts[-1:] for kind, parts in plan_from(1).items()}
    lacking = departure(trip)["not_cleared"]
    assert sum(line["missing"] == new_parts for line in lacking) == CHILDREN - 1

    # Undo the change of plan. What was saved outlasts a kill.
    call("PATCH", f"/trips/{trip}", {"plan": plan})
    server.kill()
    server.wait()
    server = start()
    assert sorted(child["id"] for child in departure(trip)["cleared"]) == children[1:]

    for _ in range(100 - TRIPS):
        call("POST", "/trips", draft(children))
    for listing in ["/trips", "/children", "/accounts"]:
        assert len(call("GET", listing)["items"]) == 100
finally:
    server.kill()
    server.wait()
    for route, seconds in slowest.items():
        print(f"{seconds:6.2f} s at most for {route}")
