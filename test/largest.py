#!/usr/bin/env python3
"""Runs the largest trip that the limits allow through the built server."""
import datetime
from concurrent.futures import ThreadPoolExecutor

from served import Server, call, correct_all

CHILDREN, PARTS, TRIPS, SLIPS = 1000, 50, 20, 100


def name(text):
    return text.rjust(200, "x")


def plan_from(first):
    numbers = range(first, first + PARTS)
    days = [str(datetime.date(2100, 1, 1) + datetime.timedelta(n)) for n in numbers]
    names = [name(f"É{n}")[1:] for n in numbers]  # É is two bytes.
    return {"dates": days, "destinations": names, "transportation": names, "activities": names}


def at_once(work, items):
    with ThreadPoolExecutor(8) as pool:
        return list(pool.map(work, items))


def add_family(number):
    guardian = call("POST", "/accounts", {"name": name(str(number)), "role": "guardian"})["id"]
    child = {"name": name(str(number)), "class": name("4A"), "guardians": [guardian]}
    token = call("POST", f"/accounts/{guardian}/token")["token"]
    return call("POST", "/children", child)["id"], token


def draft(children):
    return {"title": name("Outing"), "plan": plan, "children": children}


def sign(trip, child, parts):
    return call("POST", f"/trips/{trip}/children/{child}/slips", {"accepts": parts}, tokens[child])


def departure(trip):
    return call("GET", f"/trips/{trip}/departure")


with Server() as server:
    plan = plan_from(0)
    tokens = dict(at_once(add_family, range(CHILDREN + 1)))
    *children, one_too_many = sorted(tokens)
    call("POST", "/trips", draft(children + [one_too_many]), status=400)
    trip = call("POST", "/trips", draft(children))["id"]
    assert [line["missing"] for line in departure(trip)["not_cleared"]] == [plan] * CHILDREN
    assert all(at_once(lambda child: sign(trip, child, plan)["cleared"], children))

    # One guardian uses up both quotas.
    doubter = children[0]
    path = f"/trips/{trip}/children/{doubter}"
    for _ in range(SLIPS - 2):
        sign(trip, doubter, plan)
    sign(trip, doubter, plan_from(PARTS))
    for _ in range(SLIPS - 1):
        call("POST", path + "/withdrawals", {"parts": plan_from(PARTS)}, tokens[doubter], 204)
    assert call("GET", path)["cleared"]
    call("POST", path + "/withdrawals", {"parts": plan}, tokens[doubter], 204)
    assert call("GET", "/requests", token=tokens[doubter])["items"][0]["missing"] == plan

    extra = call("POST", "/trips", draft([one_too_many]))["id"]
    together = {"title": name("Together"), "plan": plan_from(1)}
    refusal = call("POST", "/trips/combine", {**together, "trips": [trip, extra]}, status=409)
    assert refusal["code"] == "too_many_children"

    groups = call("POST", f"/trips/{trip}/divide", {"into": [draft(children)] * TRIPS})["trips"]
    combined = call("POST", "/trips/combine", {**together, "trips": [g["id"] for g in groups]})
    assert combined["children"] == children
    trip = combined["id"]
    new_parts = {kind: parts[-1:] for kind, parts in plan_from(1).items()}
    lacking = departure(trip)["not_cleared"]
    assert sum(line["missing"] == new_parts for line in lacking) == CHILDREN - 1

    # Undo the change of plan. What was saved outlasts a kill.
    call("PATCH", f"/trips/{trip}", {"plan": plan})
    server.kill()
    server.start()
    assert sorted(child["id"] for child in departure(trip)["cleared"]) == children[1:]

    # Every name is corrected three times, and nobody has to sign again.
    corrected = plan
    for turn in range(1, 4):
        corrected = correct_all(trip, corrected, plan_from(1000 * turn)["activities"])
    assert sorted(child["id"] for child in departure(trip)["cleared"]) == children[1:]
    [item] = call("GET", f"/trips/{trip}/chase")["items"]
    assert item["children"][0]["missing"] == corrected
    path = f"/trips/{trip}/children/{children[1]}"
    call("POST", path + "/withdrawals", {"parts": corrected}, tokens[children[1]], 204)
    page = call("POST", path + "/refusals", {}, tokens[children[1]])
    assert page["refused"] == corrected and len(page["corrections"]) == 9 * PARTS
    assert sign(trip, children[1], plan)["cleared"]

    for _ in range(100 - TRIPS):
        call("POST", "/trips", draft(children))
    for listing in ["/trips", "/children", "/accounts"]:
        assert len(call("GET", listing)["items"]) == 100
