#!/usr/bin/env python3
"""Asks the built server for the longest chase list and departure list that the limits allow."""
import pathlib
import sys
from concurrent.futures import ThreadPoolExecutor

sys.path.insert(0, str(pathlib.Path(__file__).resolve().parent.parent / "test"))
from served import Server, call, plan_of

CHILDREN, GUARDIANS = 1000, 10


def add_child(name):
    account = {"name": name, "role": "guardian"}
    guardians = [call("POST", "/accounts", account)["id"] for _ in range(GUARDIANS)]
    return call("POST", "/children", {"name": name, "class": name, "guardians": guardians})


def refuse(trip, child):
    path = f"/trips/{trip}/children/{child['id']}/refusals"
    return call("POST", path, {"guardian_id": child["guardians"][0]})["refused"]


def all_are_asked_and_then_refuse(names):
    plan = plan_of(names)
    children = [add_child(names[0]) for _ in range(CHILDREN)]
    draft = {"title": "Outing", "plan": plan, "children": [child["id"] for child in children]}
    trip = call("POST", "/trips", draft)["id"]
    items = call("GET", f"/trips/{trip}/chase")["items"]
    assert [(item["guardian"]["id"], item["children"]) for item in items] == [
        (guardian, [{"child": child, "missing": plan}])
        for child in children
        for guardian in child["guardians"]
    ]

    with ThreadPoolExecutor(4) as pool:
        assert all(pool.map(lambda child: refuse(trip, child) == plan, children))
    lacking = call("GET", f"/trips/{trip}/departure")["not_cleared"]
    assert lacking == [{"child": child, "missing": plan, "refused": plan} for child in children]
    assert call("GET", f"/trips/{trip}/chase") == {"items": [], "no_guardian": []}


with Server():
    # This letter's key is three times as long as it is, and a quote is twice as long in JSON.
    for filler in ["ΐ" * 99, '"' * 198]:
        all_are_asked_and_then_refuse([filler + f"{n:02}" for n in range(50)])
