#!/usr/bin/env python3
"""Runs the built server on a busy interchange, and on the longest pattern that it allows.

ROUTES sets how many routes call at the interchange. Each has 100 trips of 40 calls, and every trip
has a connection.
"""
import os
import timeit

from harness import (
    TOKEN, add_operator, add_route, add_stop, add_street, calls, connect, read_all, running_server,
    send, stop_body, timed)

ROUTES = int(os.environ.get("ROUTES", 10))
TRIPS = 100


def longest_pattern(operator, stops):
    pattern, trips = add_route(operator, stops, range(200))
    page = timed("GET", f"/trips?pattern_id={pattern}")
    assert [len(trip["calls"]) for trip in page["items"]] == [500] * 200
    timed("PUT", f"/trips/{trips[0]}", dict(code="T", calls=calls(stops, 5)))
    timed("POST", f"/stops/{stops[-1]}/removal")
    assert send("GET", f"/trips/{trips[0]}")["calls"] == calls(stops[:-1], 5)
    too_long = stops[:-1] + stops[:2]
    route = send("GET", f"/patterns/{pattern}")["route_id"]
    send("POST", "/patterns", dict(route_id=route, direction="inbound", stop_ids=too_long), 400)


def longest_way_back(operator):
    """All 500 calls are within 400 m of the last, but the second is 401 m from the first."""
    easts = [500_000, 500_401] + [500_200] * 498
    stops = [add_stop(f"W{i}", east) for i, east in enumerate(easts)]
    patterns = [add_route(operator, stops, range(10))[0] for _ in range(ROUTES)]
    refused = timed("POST", f"/stops/{stops[0]}/merge", dict(into=stops[-1]), 409)
    assert refused["code"] == "doubles_back" and refused["details"]["doubling_back"] == patterns
    timed("POST", f"/stops/{stops[-1]}/merge", dict(into=stops[0]))
    assert send("GET", f"/patterns/{patterns[-1]}")["stop_ids"] == stops[:-1] + stops[:1]


def interchange(operator, stops):
    before, hub, after, far = [add_stop(f"H{east}", east) for east in (0, 30, 60, 9000)]
    line = stops[:18] + [before, hub, after] + stops[18:37]
    routes = [add_route(operator, line, range(300, 300 + 5 * TRIPS, 5))[1] for _ in range(ROUTES)]
    for feeders, onward in zip(routes, routes[1:] + routes[:1]):
        for feeder, trip in zip(feeders, onward[1:] + onward[-1:]):
            connect(feeder, hub, trip, after)
    total = ROUTES * TRIPS

    timed("PUT", f"/stops/{hub}", stop_body("H30", 31))
    refused = timed("POST", f"/stops/{hub}/merge", dict(into=far), 409)
    assert len(refused["details"]["too_tight"]) == total

    preview = timed("GET", f"/stops/{hub}/merge-preview?into={before}")
    assert len(preview["trips"]) == total
    assert timed("POST", f"/stops/{hub}/merge", dict(into=before)) == preview
    assert read_all("/connections") == [moved["after"] for moved in preview["moved_connections"]]

    preview = timed("GET", f"/stops/{before}/removal-preview")
    assert timed("POST", f"/stops/{before}/removal") == preview
    assert read_all("/connections") == [moved["after"] for moved in preview["moved_connections"]]
    left = [call for call in calls(line, 300) if call["stop_id"] not in (before, hub)]
    assert send("GET", f"/trips/{routes[-1][0]}")["calls"] == left


def quickest(path, token):
    """The best of three, since the machine may be busy."""
    return min(timeit.repeat(lambda: send("GET", path, token=token), number=1, repeat=3))


FILTERS = dict(routes="/patterns?route_id=%d", patterns="/trips?pattern_id=%d", trips="/connections?trip_id=%d")


def operators_reads(operator):
    """The operator runs every line, so it sees all but unused stops, about as fast as a planner."""
    served = {id for pattern in read_all("/patterns") for id in pattern["stop_ids"]}
    paths = []
    for kind in ["stops", "routes", "patterns", "trips", "connections"]:
        items = [item for item in read_all(f"/{kind}") if kind != "stops" or item["id"] in served]
        assert read_all(f"/{kind}", operator.token) == items
        paths += [f"/{kind}", f"/{kind}/{items[-1]['id']}"]
        if kind in FILTERS:
            paths.append(FILTERS[kind] % items[-1]["id"])

    for path in paths:
        own, planners = quickest(path, operator.token), quickest(path, TOKEN)
        assert own < 0.2 + 10 * planners, f"{path}: {own:.2f} s, but {planners:.2f} s for a planner"


with running_server():
    operator = add_operator("Operator")
    stops = add_street("S", 500, first_at=10_000, apart=300)
    longest_pattern(operator, stops)
    longest_way_back(operator)
    interchange(operator, stops)
    operators_reads(operator)
