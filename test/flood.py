#!/usr/bin/env python3
"""Checks that teachers get the departure list, whatever one guardian has recorded."""
import datetime
import json
import os
import subprocess

from served import call, print_times, start

MAX_PAPERS, MAX_BYTES = 10_000, 8_000_000
DAYS = [str(datetime.date(2100, 1, 1) + datetime.timedelta(n)) for n in range(50)]


def plan_of(names):
    return {"dates": DAYS, "destinations": names, "transportation": names, "activities": names}


def add_family(size):
    guardian = call("POST", "/accounts", {"name": "Guardian", "role": "guardian"})["id"]
    child = {"name": "Child", "class": "4A", "guardians": [guardian]}
    children = [call("POST", "/children", child)["id"] for _ in range(size)]
    return guardian, call("POST", f"/accounts/{guardian}/token")["token"], children


def add_trip(plan, children):
    return call("POST", "/trips", {"title": "Outing", "plan": plan, "children": children})["id"]


def store(guardian, parts, papers):
    """Saves each (kind, trip, child) directly, which is far quicker than a request for each."""
    lines = [f"create temp table sent as select $${json.dumps(parts)}$$::jsonb as parts;"]
    for kind, trip, child in papers:
        table, columns, values = {
            "slip": ("slip", "trip_id, accepted", f"{trip}, parts"),
            "refusal": ("refusal", "trip_id, parts", f"{trip}, parts"),
            "named": ("withdrawal", "trip_ids, parts", f"array[{trip}], parts"),
            "everything": ("withdrawal", "trip_ids", f"array[{trip}]"),
        }[kind]
        lines.append(
            f"insert into {table} (child_id, guardian_id, recorded_by, {columns})"
            f" select {child}, {guardian}, {guardian}, {values} from sent;"
        )
    psql = ["psql", "-q1", "-v", "ON_ERROR_STOP=1", "-f", "-", os.environ["DATABASE_URL"]]
    subprocess.run(psql, input="\n".join(lines), text=True, check=True)


def expect_list(trip, cleared, lacking, plan):
    departure = call("GET", f"/trips/{trip}/departure")
    assert [child["id"] for child in departure["cleared"]] == cleared
    found = [(line["child"]["id"], line["missing"]) for line in departure["not_cleared"]]
    assert found == [(child, plan) for child in lacking]


def stored_by_an_older_build():
    plan = plan_of([f"{n:02}" + "É" * 99 for n in range(50)])
    guardian, _, children = add_family(20)
    _, token, [other] = add_family(1)
    trip = add_trip(plan, children + [other])
    call("POST", f"/trips/{trip}/children/{other}/slips", {"accepts": plan}, token)
    kinds = ["slip"] * 100 + ["named"] * 80
    store(guardian, plan, [(kind, trip, child) for child in children for kind in kinds])
    expect_list(trip, [other], children, plan)


def combined(trips, plan):
    while len(trips) > 1:
        together = {"trips": trips[:20], "title": "Together", "plan": plan}
        trips = trips[20:] + [call("POST", "/trips/combine", together)["id"]]
    return trips[0]


def resumed(trip, earlier, plan, children):
    piece = {"title": "Again", "plan": plan, "children": children, "resumes": earlier}
    return call("POST", f"/trips/{trip}/divide", {"into": [piece] * 2})["trips"][0]["id"]


def all_on_one_child(plan, pair):
    """Spends a guardian's whole allowance on trips that are then combined.

    Half goes on slips. The rest are pairs of a slip and a withdrawal, which bear on all of those.
    """
    guardian, token, [child] = add_family(1)
    size = len(json.dumps(plan, ensure_ascii=False).encode())
    kinds, spent = [], 0
    slips_first = min(MAX_PAPERS, MAX_BYTES // size) // 200 * 100
    while len(kinds) < MAX_PAPERS and spent < MAX_BYTES:
        for kind in ["slip", "slip"] if len(kinds) < slips_first else pair:
            kinds.append(kind)
            spent += 0 if kind == "everything" else size
    trips = [add_trip(plan, [child]) for _ in range(0, len(kinds), 100)]
    store(guardian, plan, [(each, trips[at // 100], child) for at, each in enumerate(kinds)])

    trip = combined(trips, plan)
    path = f"/trips/{trip}/children/{child}"
    is_cleared = pair[-1] == "slip"
    expect_list(trip, [child] * is_cleared, [child] * (not is_cleared), plan)
    assert call("GET", path)["cleared"] == is_cleared
    failure = call("POST", path + "/slips", {"accepts": plan}, token, status=409)
    assert failure["code"] == "too_much_recorded"
    call("POST", path + "/withdrawals", {}, token, status=204)
    expect_list(trip, [], [child], plan)

    # A trip that resumes just one of them still reads the others' voided slips.
    expect_list(resumed(trip, trips[0], plan, [child]), [], [child], plan)


def refusals_on_one_child(plan):
    """Spends a guardian's whole allowance on refusals, and on one slip a trip to answer them."""
    guardian, token, [child] = add_family(1)
    size = len(json.dumps(plan, ensure_ascii=False).encode())
    trips = [add_trip(plan, [child]) for _ in range(0, min(MAX_PAPERS, MAX_BYTES // size), 100)]
    kinds = ["refusal"] * 100 + ["slip"]
    store(guardian, plan, [(kind, trip, child) for trip in trips for kind in kinds])

    empty = add_trip(plan, [])
    trip = combined(trips + [empty], plan)
    path = f"/trips/{trip}/children/{child}"
    expect_list(trip, [child], [], plan)
    assert call("POST", path + "/refusals", {}, token, status=409)["code"] == "too_much_recorded"

    # A child who lacks something costs more, since the list then says what's refused.
    new_day = {**plan_of([]), "dates": ["2101-01-01"]}
    call("PATCH", f"/trips/{trip}", {"plan": {"dates": plan["dates"][1:] + new_day["dates"]}})
    expect_list(trip, [], [child], new_day)
    assert call("GET", path)["missing"] == new_day
    assert call("GET", "/requests", token=token)["items"][0]["missing"] == new_day
    assert call("GET", f"/trips/{trip}/chase")["items"][0]["children"][0]["missing"] == new_day

    # Each is followed again for a trip that resumes one without the child.
    expect_list(resumed(trip, empty, plan, [child]), [], [child], plan)


def unanswered_refusals_carried_over(plan):
    """Spends a guardian's allowance on refusals that all stand, and resumes another trip."""
    guardian, _, [child] = add_family(1)
    size = len(json.dumps(plan, ensure_ascii=False).encode())
    trips = [add_trip(plan, [child]) for _ in range(0, min(MAX_PAPERS, MAX_BYTES // size), 100)]
    store(guardian, plan, [("refusal", trip, child) for trip in trips for _ in range(100)])

    empty = add_trip(plan, [])
    trip = resumed(combined(trips + [empty], plan), empty, plan, [child])
    assert call("GET", f"/trips/{trip}/departure")["not_cleared"][0]["refused"] == plan
    assert len(call("GET", f"/trips/{trip}/children/{child}")["refusals"]) == 100 * len(trips)


if __name__ == "__main__":
    server = start()
    try:
        stored_by_an_older_build()

        # A no that has been answered is the costliest, since the search goes on to the next.
        for plan in [
            {**plan_of([]), "dates": DAYS[:1], "destinations": ["Zoo"]},
            plan_of([f"{n:02}" for n in range(50)]),
            # This letter's key is three times as long as it is.
            plan_of(["ΐ" * 99 + f"{n:02}" for n in range(50)]),
        ]:
            all_on_one_child(plan, ["named", "slip"])
            all_on_one_child(plan, ["slip", "everything"])
            refusals_on_one_child(plan)
            unanswered_refusals_carried_over(plan)
    finally:
        server.kill()
        server.wait()
        print_times()
