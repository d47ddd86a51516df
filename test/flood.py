#!/usr/bin/env python3
"""Checks that teachers get the departure list, whatever one guardian has recorded."""
import datetime
import json
import os
import subprocess

from served import call, print_times, start

DAYS = [str(datetime.date(2100, 1, 1) + datetime.timedelta(n)) for n in range(50)]


def plan_of(names):
    return {"dates": DAYS, "destinations": names, "transportation": names, "activities": names}


def add_family(size):
    guardian = call("POST", "/accounts", {"name": "Guardian", "role": "guardian"})["id"]
    child = {"name": "Child", "class": "4A", "guardians": [guardian]}
    children = [call("POST", "/children", child)["id"] for _ in range(size)]
    return guardian, call("POST", f"/accounts/{guardian}/token")["token"], children


def add_trip(plan, children):
    return call("POST", "/trips", {"title": "Outing", "plan": plan, "children": children})["id"]


def store(guardian, parts, papers):
    """Saves each (kind, trip, child) directly, which is far quicker than a request for each."""
    lines = [f"create temp table sent as select $${json.dumps(parts)}$$::jsonb as parts;"]
    for kind, trip, child in papers:
        table, columns, values = {
            "slip": ("slip", "trip_id, accepted", f"{trip}, parts"),
            "named": ("withdrawal", "trip_ids, parts", f"array[{trip}], parts"),
            "everything": ("withdrawal", "trip_ids", f"array[{trip}]"),
        }[kind]
        lines.append(
            f"insert into {table} (child_id, guardian_id, recorded_by, {columns})"
            f" select {child}, {guardian}, {guardian}, {values} from sent;"
        )
    psql = ["psql", "-q1", "-v", "ON_ERROR_STOP=1", "-f", "-", os.environ["DATABASE_URL"]]
    subprocess.run(psql, input="\n".join(lines), text=True, check=True)


def expect_list(trip, cleared, lacking, plan):
    departure = call("GET", f"/trips/{trip}/departure")
    assert [child["id"] for child in departure["cleared"]] == cleared
    found = [(line["child"]["id"], line["missing"]) for line in departure["not_cleared"]]
    assert found == [(child, plan) for child in lacking]


def stored_by_an_older_build():
    plan = plan_of([f"{n:02}" + "É" * 99 for n in range(50)])
    guardian, _, children = add_family(20)
    _, token, [other] = add_family(1)
    trip = add_trip(plan, children + [other])
    call("POST", f"/trips/{trip}/children/{other}/slips", {"accepts": plan}, token)
    kinds = ["slip"] * 100 + ["named"] * 80
    store(guardian, plan, [(kind, trip, child) for child in children for kind in kinds])
    expect_list(trip, [other], children, plan)


server = start()
try:
    stored_by_an_older_build()
finally:
    server.kill()
    server.wait()
    print_times()
