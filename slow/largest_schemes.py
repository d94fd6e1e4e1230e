#!/usr/bin/env python3
"""Runs schemes of 50 changes on the two largest streets that the limit on size has to admit.

It takes a few minutes. After `stet build`, run it on a new database:

    DATA=$(mktemp -d) PORT=8080 PROGRAM=tmp/main kit/bin/with-database slow/largest_schemes.py
"""
import pathlib
import sys

sys.path.append(str(pathlib.Path(__file__).parent.parent / "test"))
from busy_street import thin_street
from harness import running_server

with running_server():
    thin_street("L", change_count=50, call_count=500, route_count=20)
    thin_street("B", change_count=50, call_count=60, route_count=100)
