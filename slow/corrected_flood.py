#!/usr/bin/env python3
"""Checks that teachers get the departure list when a flood of papers is in an earlier spelling."""
import json
import pathlib
import sys

sys.path.insert(0, str(pathlib.Path(__file__).resolve().parent.parent / "test"))
from flooding import MAX_BYTES, add_family, add_trip, combined, expect_list, store
from served import Server, call, correct_all, plan_of

# The quota allows the most of the shortest names, and each is then read as the longest.
SHORT = [f"{n:02}" for n in range(50)]
NEW_DAY = {**plan_of([]), "dates": ["2101-01-01"]}


def flood_and_correct(kinds):
    """Spends a guardian's allowance on these papers for each trip, and corrects each name twice."""
    plan = plan_of(SHORT)
    guardian, token, [child] = add_family(1)
    papers = MAX_BYTES // len(json.dumps(plan))
    trips = [add_trip(plan, [child]) for _ in range(0, papers, len(kinds))]
    store(guardian, plan, [(kind, trip, child) for trip in trips for kind in kinds])

    # The next child's papers are read after the flood has been judged.
    _, others_token, [other] = add_family(1)
    trip = combined(trips + [add_trip(plan, [other])], plan)
    call("POST", f"/trips/{trip}/children/{other}/slips", {"accepts": plan}, others_token)
    for filler in ["ΐ", "ΰ"]:
        plan = correct_all(trip, plan, [filler * 99 + name for name in SHORT])
    expect_list(trip, [child, other], [], plan)

    call("PATCH", f"/trips/{trip}", {"plan": {"dates": plan["dates"][1:] + NEW_DAY["dates"]}})
    expect_list(trip, [], [child, other], NEW_DAY)
    path = f"/trips/{trip}/children/{child}"
    assert call("GET", path)["missing"] == NEW_DAY
    assert call("GET", "/requests", token=token)["items"][0]["missing"] == NEW_DAY
    assert len(call("GET", f"/trips/{trip}/chase")["items"]) == 2
    call("POST", path + "/withdrawals", {}, token, status=204)
    missing = call("GET", f"/trips/{trip}/departure")["not_cleared"][0]["missing"]
    assert missing["activities"] == plan["activities"]


def flood_and_correct_elsewhere(kinds, is_refused):
    """The same, but the names are corrected on another half, which then takes that back."""
    plan, long_plan = plan_of(SHORT), plan_of(["ΐ" * 99 + name for name in SHORT])
    guardian, token, [child] = add_family(1)
    papers = MAX_BYTES // len(json.dumps(plan))
    trips = [add_trip(plan, [child]) for _ in range(0, papers, len(kinds))]
    store(guardian, plan, [(kind, trip, child) for trip in trips for kind in kinds])

    empty = add_trip(plan, [])
    together = combined(trips + [empty], plan)
    halves = [
        {"title": "Corrected", "plan": plan, "children": [child]},
        {"title": "Spelled right", "plan": long_plan, "children": [child], "resumes": empty},
        {"title": "Also right", "plan": long_plan, "children": [child]},
    ]
    corrected, *others = [
        half["id"] for half in call("POST", f"/trips/{together}/divide", {"into": halves})["trips"]
    ]
    for before, after in [(plan, long_plan), (long_plan, plan)]:
        correct_all(corrected, before, after["activities"])
        call("GET", f"/trips/{corrected}/departure")
        for trip in others:
            [line] = call("GET", f"/trips/{trip}/departure")["not_cleared"]
            assert line["missing"]["activities"] == long_plan["activities"]
            assert (line["refused"] == long_plan) == is_refused
            assert call("GET", f"/trips/{trip}/children/{child}")["missing"] == line["missing"]
    if "slip" in kinds:
        call("POST", f"/trips/{corrected}/children/{child}/withdrawals", {}, token, status=204)


with Server():
    flood_and_correct(["named", "slip"] * 50)
    flood_and_correct(["slip", "everything", "slip"] * 33)
    flood_and_correct(["refusal"] * 100 + ["slip"])
    flood_and_correct_elsewhere(["slip", "named"] * 50, False)
    flood_and_correct_elsewhere(["slip", "slip", "everything"] * 33, False)
    flood_and_correct_elsewhere(["refusal"] * 100 + ["slip"], False)
    flood_and_correct_elsewhere(["refusal"] * 100, True)
