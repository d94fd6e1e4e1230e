#!/usr/bin/env python3
"""Runs the built server on a scheme of 20 changes to a street with 2,000 trips of 60 calls."""
import time

from harness import add_route, calls, create, read_all, running_server, send, stop, timed

TRIPS = 100


def thin_street(name, change_count, call_count, route_count):
    """A scheme thins a street from end to end, with removals and merges in turn.

    Returns the seconds that it took to preview and to make.
    """
    operator = create("/accounts", name=name, role="operator")
    stops = [create("/stops", **stop(f"{name}{i}", 200_000 + 50 * i)) for i in range(call_count)]
    routes = [add_route(operator, stops, range(300, 300 + 10 * TRIPS, 10))[1] for _ in range(route_count)]
    for i, (feeders, onward) in enumerate(zip(routes, routes[1:] + routes[:1])):
        at = stops[1 + i % 50]
        for feeder, trip in zip(feeders, onward[2:]):
            create("/connections", **{"from": dict(trip_id=feeder, stop_id=at), "to": dict(trip_id=trip, stop_id=at)})

    going = [1 + i * (call_count - 2) // change_count for i in range(change_count)]
    changes = [
        dict(kind="removal", stop_id=stops[at]) if i % 2
        else dict(kind="merge", stop_id=stops[at], into=stops[max(set(range(at)) - set(going))])
        for i, at in enumerate(going)]
    path = f"/schemes/{create('/schemes', name=name, changes=changes)}"

    start = time.monotonic()
    preview = timed("GET", f"{path}/report")
    assert len(preview["trips"]) == route_count * TRIPS
    assert timed("POST", f"{path}/apply") == preview
    seconds = time.monotonic() - start
    assert timed("GET", f"{path}/report") == preview

    # All of the lines are this operator's, so its part is the whole.
    token = send("POST", f"/accounts/{operator}/token", expect=201)["token"]
    assert timed("GET", "/schemes", token=token)["items"] == [send("GET", path)]
    assert timed("GET", f"{path}/report", token=token) == preview

    left = [call for i, call in enumerate(calls(stops, 300)) if i not in going]
    assert send("GET", f"/trips/{routes[-1][0]}")["calls"] == left
    stored = {connection["id"]: connection for connection in read_all("/connections")}
    assert preview["moved_connections"]
    assert all(stored[moved["after"]["id"]] == moved["after"] for moved in preview["moved_connections"])
    return seconds


if __name__ == "__main__":
    with running_server():
        seconds = thin_street("T", change_count=20, call_count=60, route_count=20)
        assert seconds < 45, "one by one, these changes take a minute"
