#!/usr/bin/env python3
"""Checks that teachers get the departure list, whatever one guardian has recorded."""
import json

from flooding import (
    MAX_BYTES, MAX_PAPERS, add_family, add_trip, combined, expect_list, resumed, store,
)
from served import DAYS, Server, call, plan_of


def stored_by_an_older_build():
    plan = plan_of([f"{n:02}" + "É" * 99 for n in range(50)])
    guardian, _, children = add_family(20)
    _, token, [other] = add_family(1)
    trip = add_trip(plan, children + [other])
    call("POST", f"/trips/{trip}/children/{other}/slips", {"accepts": plan}, token)
    kinds = ["slip"] * 100 + ["named"] * 80
    store(guardian, plan, [(kind, trip, child) for child in children for kind in kinds])
    expect_list(trip, [other], children, plan)


def all_on_one_child(plan, pair):
    """Spends a guardian's whole allowance on trips that are then combined.

    Half goes on slips. The rest are pairs of a slip and a withdrawal, which bear on all of those.
    """
    guardian, token, [child] = add_family(1)
    size = len(json.dumps(plan, ensure_ascii=False).encode())
    kinds, spent = [], 0
    slips_first = min(MAX_PAPERS, MAX_BYTES // size) // 200 * 100
    while len(kinds) < MAX_PAPERS and spent < MAX_BYTES:
        for kind in ["slip", "slip"] if len(kinds) < slips_first else pair:
            kinds.append(kind)
            spent += 0 if kind == "everything" else size
    trips = [add_trip(plan, [child]) for _ in range(0, len(kinds), 100)]
    store(guardian, plan, [(each, trips[at // 100], child) for at, each in enumerate(kinds)])

    trip = combined(trips, plan)
    path = f"/trips/{trip}/children/{child}"
    is_cleared = pair[-1] == "slip"
    expect_list(trip, [child] * is_cleared, [child] * (not is_cleared), plan)
    assert call("GET", path)["cleared"] == is_cleared
    failure = call("POST", path + "/slips", {"accepts": plan}, token, status=409)
    assert failure["code"] == "too_much_recorded"
    call("POST", path + "/withdrawals", {}, token, status=204)
    expect_list(trip, [], [child], plan)

    # A trip that resumes just one of them still reads the others' voided slips.
    expect_list(resumed(trip, trips[0], plan, [child]), [], [child], plan)


def refusals_on_one_child(plan):
    """Spends a guardian's whole allowance on refusals, and on one slip a trip to answer them."""
    guardian, token, [child] = add_family(1)
    size = len(json.dumps(plan, ensure_ascii=False).encode())
    trips = [add_trip(plan, [child]) for _ in range(0, min(MAX_PAPERS, MAX_BYTES // size), 100)]
    kinds = ["refusal"] * 100 + ["slip"]
    store(guardian, plan, [(kind, trip, child) for trip in trips for kind in kinds])

    empty = add_trip(plan, [])
    trip = combined(trips + [empty], plan)
    path = f"/trips/{trip}/children/{child}"
    expect_list(trip, [child], [], plan)
    assert call("POST", path + "/refusals", {}, token, status=409)["code"] == "too_much_recorded"

    # A child who lacks something costs more, since the list then says what's refused.
    new_day = {**plan_of([]), "dates": ["2101-01-01"]}
    call("PATCH", f"/trips/{trip}", {"plan": {"dates": plan["dates"][1:] + new_day["dates"]}})
    expect_list(trip, [], [child], new_day)
    assert call("GET", path)["missing"] == new_day
    assert call("GET", "/requests", token=token)["items"][0]["missing"] == new_day
    assert call("GET", f"/trips/{trip}/chase")["items"][0]["children"][0]["missing"] == new_day

    # Each is followed again for a trip that resumes one without the child.
    expect_list(resumed(trip, empty, plan, [child]), [], [child], plan)


def unanswered_refusals_carried_over(plan):
    """Spends a guardian's allowance on refusals that all stand, and resumes another trip."""
    guardian, _, [child] = add_family(1)
    size = len(json.dumps(plan, ensure_ascii=False).encode())
    trips = [add_trip(plan, [child]) for _ in range(0, min(MAX_PAPERS, MAX_BYTES // size), 100)]
    store(guardian, plan, [("refusal", trip, child) for trip in trips for _ in range(100)])

    empty = add_trip(plan, [])
    trip = resumed(combined(trips + [empty], plan), empty, plan, [child])
    assert call("GET", f"/trips/{trip}/departure")["not_cleared"][0]["refused"] == plan
    assert len(call("GET", f"/trips/{trip}/children/{child}")["refusals"]) == 100 * len(trips)


with Server():
    stored_by_an_older_build()

    # A no that has been answered is the costliest, since the search goes on to the next.
    for plan in [
        {**plan_of([]), "dates": DAYS[:1], "destinations": ["Zoo"]},
        plan_of([f"{n:02}" for n in range(50)]),
        # This letter's key is three times as long as it is.
        plan_of(["ΐ" * 99 + f"{n:02}" for n in range(50)]),
    ]:
        all_on_one_child(plan, ["named", "slip"])
        all_on_one_child(plan, ["slip", "everything"])
        refusals_on_one_child(plan)
        unanswered_refusals_carried_over(plan)
