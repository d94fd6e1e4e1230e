#!/usr/bin/env python3
"""Runs the built server on a scheme of 20 changes to a street with 2,000 trips of 60 calls."""
import time

from harness import (
    add_draft, add_operator, add_route, add_street, calls, connect, merging, read_all, removing,
    running_server, send, timed)

TRIPS = 100


def thin_street(name, change_count, call_count, route_count):
    """A scheme thins a street from end to end, with removals and merges in turn.

    Returns the seconds that it took to preview and to make.
    """
    operator = add_operator(name)
    stops = add_street(name, call_count, first_at=200_000)
    routes = [add_route(operator, stops, range(300, 300 + 10 * TRIPS, 10))[1] for _ in range(route_count)]
    for i, (feeders, onward) in enumerate(zip(routes, routes[1:] + routes[:1])):
        at = stops[1 + i % 50]
        for feeder, trip in zip(feeders, onward[2:]):
            connect(feeder, at, trip, at)

    going = [1 + i * (call_count - 2) // change_count for i in range(change_count)]
    changes = [
        removing(stops[at]) if i % 2
        else merging(stops[at], stops[max(set(range(at)) - set(going))])
        for i, at in enumerate(going)]
    path = add_draft(changes)

    start = time.monotonic()
    preview = timed("GET", f"{path}/report")
    assert len(preview["trips"]) == route_count * TRIPS
    assert timed("POST", f"{path}/apply") == preview
    seconds = time.monotonic() - start
    assert timed("GET", f"{path}/report") == preview

    # All of the lines are this operator's, so its part is the whole.
    assert timed("GET", "/schemes", token=operator.token)["items"] == [send("GET", path)]
    assert timed("GET", f"{path}/report", token=operator.token) == preview

    left = [call for i, call in enumerate(calls(stops, 300)) if i not in going]
    assert send("GET", f"/trips/{routes[-1][0]}")["calls"] == left
    stored = {connection["id"]: connection for connection in read_all("/connections")}
    assert preview["moved_connections"]
    assert all(stored[moved["after"]["id"]] == moved["after"] for moved in preview["moved_connections"])
    return seconds


if __name__ == "__main__":
    with running_server():
        seconds = thin_street("T", change_count=20, call_count=60, route_count=20)
        assert seconds < 45, "one by one, these changes take a minute"
