#!/usr/bin/env python3
"""Makes schemes whose size is exactly README.md's limit, each large in a way of its own.

It takes a quarter of an hour. After `stet build`, run it on a new database:

    DATA=$(mktemp -d) PORT=8080 PROGRAM=tmp/main kit/bin/with-database slow/schemes_at_the_limit.py
"""
import itertools
import pathlib
import sys

sys.path.append(str(pathlib.Path(__file__).parent.parent / "test"))
from harness import (
    add_draft, add_operator, add_route, add_stop, add_street, connect, create, merging, removing,
    running_server, send, timed)

LIMIT = 1_200_000
LONGEST_CODE = "\x01" * 40  # JSON takes six bytes for each of these.


def make_at_limit(name, call_count, route_count, trips_each, connection_count=0):
    assert (call_count + 20) * route_count * max(trips_each, 1) + 20 * connection_count == LIMIT
    print(name, flush=True)
    operator = add_operator(name)
    stops = add_street(name, call_count)
    starts = [300 + 600 * (i % 2) for i in range(trips_each)]
    lines = [add_route(operator, stops, starts, LONGEST_CODE) for _ in range(route_count)]

    change_count = min(50, call_count - 2)
    going = [stops[1 + i * (call_count - 3) // (change_count - 1)] for i in range(change_count)]
    if connection_count:
        ends = zip(itertools.cycle(lines[0][1][::2]), itertools.cycle(lines[1][1][1::2]), itertools.cycle(going))
        for feeder, onward, at in itertools.islice(ends, connection_count):
            connect(feeder, at, onward, at)

    changes = [removing(id) for id in going]
    path = add_draft(changes)

    # One more pattern on a route is the least that can be added.
    route = send("GET", f"/patterns/{lines[0][0]}")["route_id"]
    extra = create("/patterns", route_id=route, direction="inbound", stop_ids=[stops[-1], stops[0]])
    for refused in [timed("GET", f"{path}/report", expect=409), timed("POST", f"{path}/apply", expect=409)]:
        assert refused["code"] == "too_large" and "details" not in refused
    send("DELETE", f"/patterns/{extra}", expect=204)

    # A refusal has the whole report in it too.
    far = add_stop(f"{name} far", 90_000)
    too_far = changes[1:] + [merging(going[0], far)]
    refused = timed("POST", f"{add_draft(too_far)}/apply", expect=409)
    assert refused["code"] == "too_far" and len(refused["details"]["patterns"]) == route_count
    del refused

    preview = timed("GET", f"{path}/report")
    assert preview["is_allowed"] and len(preview["trips"]) == route_count * trips_each
    assert len(preview["moved_connections"]) == connection_count
    assert timed("POST", f"{path}/apply") == preview
    assert timed("GET", f"{path}/report") == preview
    assert timed("GET", f"{path}/report", token=operator.token) == preview


with running_server():
    make_at_limit("Long trips", call_count=460, route_count=25, trips_each=100)
    make_at_limit("Long patterns", call_count=460, route_count=2_500, trips_each=1)
    make_at_limit("Short trips", call_count=4, route_count=50, trips_each=1_000)
    make_at_limit("Short patterns", call_count=4, route_count=50_000, trips_each=1)
    make_at_limit("Connections", call_count=60, route_count=2, trips_each=100, connection_count=59_200)
