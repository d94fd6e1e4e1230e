#!/usr/bin/env python3
"""Makes a scheme of nearly the largest size, and reads its report, while other work keeps every core busy.

It takes a few minutes. After `stet build`, run it on a new database:

    DATA=$(mktemp -d) PORT=8080 PROGRAM=tmp/main kit/bin/with-database slow/busy_machine.py
"""
import contextlib
import os
import pathlib
import subprocess
import sys

sys.path.append(str(pathlib.Path(__file__).parent.parent / "test"))
from harness import (
    add_draft, add_operator, add_route, add_street, at_once, removing, running_server, timed)


@contextlib.contextmanager
def busy_cores():
    spin = "import time\nwhile time.process_time() < 600: pass"
    others = [subprocess.Popen([sys.executable, "-c", spin]) for _ in range(4 * os.cpu_count())]
    try:
        yield
    finally:
        for other in others:
            other.kill()
            other.wait()


with running_server():
    north, south = add_operator("North"), add_operator("South")
    stops = add_street("S", 500)
    for _ in range(23):
        add_route(north, stops, range(300, 400))
    pattern, trips = add_route(south, stops[:3], [300])
    changes = [removing(stops[i]) for i in (1, 125, 249, 373, 498)]
    path = add_draft(changes)

    with busy_cores():
        made = timed("POST", f"{path}/apply")
        for part in at_once(*[lambda: timed("GET", f"{path}/report", token=south.token)] * 6):
            assert [change["stop_id"] for change in part["changes"]] == [stops[1]]
            assert [(it["id"], it["after"]) for it in part["patterns"]] == [(pattern, [stops[0], stops[2]])]
            assert [trip["id"] for trip in part["trips"]] == trips

        assert timed("GET", f"{path}/report") == made
        assert timed("GET", f"{path}/report", token=north.token) == dict(
            made, patterns=made["patterns"][:-1], trips=made["trips"][:-1])
