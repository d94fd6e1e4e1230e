#!/usr/bin/env python3
"""Runs the built server on 100 patterns of 500 calls, which each change rewrites from end to end."""
import time

from harness import (
    add_draft, add_operator, add_route, add_stop, add_street, at_once, merging, read_all, removing,
    running_server, send, timed)


def within_ten_seconds(path, body=None):
    start = time.monotonic()
    timed("POST", path, body)
    assert time.monotonic() - start < 10, path


def add_stop_meanwhile():
    time.sleep(0.2)
    return add_stop("New", 0)


def expect_patterns(stop_ids):
    assert [pattern["stop_ids"] for pattern in read_all("/patterns")] == [stop_ids] * 100


with running_server():
    north = add_operator("North")
    stops = add_street("S", 500)
    for _ in range(100):
        add_route(north, stops, [])

    _, added = at_once(
        lambda: within_ten_seconds(f"/stops/{stops[1]}/merge", dict(into=stops[2])), add_stop_meanwhile)
    assert send("GET", f"/stops/{added}")["code"] == "New"
    expect_patterns(stops[:1] + stops[2:])

    within_ten_seconds(f"/stops/{stops[10]}/removal")
    changes = [merging(stops[20], stops[21]), removing(stops[30])]
    within_ten_seconds(f"{add_draft(changes)}/apply")
    expect_patterns([id for i, id in enumerate(stops) if i not in (1, 10, 20, 30)])
