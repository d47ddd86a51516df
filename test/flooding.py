"""Helpers for the scripts that flood the server with one guardian's papers."""
import json
import os
import subprocess

from served import call

MAX_PAPERS, MAX_BYTES = 10_000, 8_000_000


def add_family(size):
    guardian = call("POST", "/accounts", {"name": "Guardian", "role": "guardian"})["id"]
    child = {"name": "Child", "class": "4A", "guardians": [guardian]}
    children = [call("POST", "/children", child)["id"] for _ in range(size)]
    return guardian, call("POST", f"/accounts/{guardian}/token")["token"], children


def add_trip(plan, children):
    return call("POST", "/trips", {"title": "Outing", "plan": plan, "children": children})["id"]


def store(guardian, parts, papers):
    """Saves each (kind, trip, child) directly, which is far quicker than a request for each."""
    lines = [f"create temp table sent as select $${json.dumps(parts)}$$::jsonb as parts;"]
    for kind, trip, child in papers:
        table, columns, values = {
            "slip": ("slip", "trip_id, accepted", f"{trip}, parts"),
            "refusal": ("refusal", "trip_id, parts", f"{trip}, parts"),
            "named": ("withdrawal", "trip_ids, parts", f"array[{trip}], parts"),
            "everything": ("withdrawal", "trip_ids", f"array[{trip}]"),
        }[kind]
        lines.append(
            f"insert into {table} (child_id, guardian_id, recorded_by, {columns})"
            f" select {child}, {guardian}, {guardian}, {values} from sent;"
        )
    psql = ["psql", "-q1", "-v", "ON_ERROR_STOP=1", "-f", "-", os.environ["DATABASE_URL"]]
    subprocess.run(psql, input="\n".join(lines), text=True, check=True)


def expect_list(trip, cleared, lacking, plan):
    departure = call("GET", f"/trips/{trip}/departure")
    assert [child["id"] for child in departure["cleared"]] == cleared
    found = [(line["child"]["id"], line["missing"]) for line in departure["not_cleared"]]
    assert found == [(child, plan) for child in lacking]


def combined(trips, plan):
    while len(trips) > 1:
        together = {"trips": trips[:20], "title": "Together", "plan": plan}
        trips = trips[20:] + [call("POST", "/trips/combine", together)["id"]]
    return trips[0]


def resumed(trip, earlier, plan, children):
    piece = {"title": "Again", "plan": plan, "children": children, "resumes": earlier}
    return call("POST", f"/trips/{trip}/divide", {"into": [piece] * 2})["trips"][0]["id"]
