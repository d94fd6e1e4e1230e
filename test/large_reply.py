#!/usr/bin/env python3
"""Repeats a removal whose reply was too large for the built server to keep."""
import json

from harness import add_operator, add_route, add_street, read_all, running_server, send

with running_server():
    operator = add_operator("North")
    stops = add_street("S", 500)
    for _ in range(300):
        add_route(operator, stops, [])

    path = f"/stops/{stops[1]}/removal"
    report = send("POST", path, idempotency_key="k")
    assert len(json.dumps(report, separators=(",", ":"))) > 1 << 20
    assert send("POST", path, expect=409, idempotency_key="k")["code"] == "already_done"
    assert [pattern["stop_ids"] for pattern in read_all("/patterns")] == [stops[:1] + stops[2:]] * 300
