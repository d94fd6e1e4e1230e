#!/usr/bin/env python3
"""Keeps the built server from running for seconds at a time, as a busy machine may.

Whatever a request is in the middle of, that may make it slower, but mustn't make it fail.
"""
import itertools
import signal
import threading
import time

from harness import (
    add_draft, add_operator, add_route, add_stop, add_street, at_once, removing, running_server, send)

is_over = threading.Event()


def starve(server):
    try:
        for seconds in (4, 4, 12):
            time.sleep(0.5)
            server.send_signal(signal.SIGSTOP)
            time.sleep(seconds)
            server.send_signal(signal.SIGCONT)
    finally:
        is_over.set()


def again_and_again(call):
    def run():
        for i in itertools.takewhile(lambda _: not is_over.is_set(), itertools.count()):
            call(i)
    return run


with running_server() as server:
    operator = add_operator("South")
    stops = add_street("S", 60)
    add_route(operator, stops, range(300, 400))
    made, unmade = add_draft([removing(stops[1])]), add_draft([removing(stops[2])])
    send("POST", f"{made}/apply")

    at_once(lambda: starve(server), *map(again_and_again, [
        lambda _: send("GET", f"{made}/report", token=operator.token),
        lambda _: send("GET", f"{made}/report"),
        lambda _: send("GET", f"{unmade}/report"),
        lambda _: send("GET", f"/stops/{stops[2]}/removal-preview"),
        lambda _: send("GET", "/connections", token=operator.token),
        lambda _: send("GET", "/trips", token=operator.token),
        lambda i: send("POST", f"{add_draft([removing(add_stop(f'A{i}', 0))])}/apply"),
        lambda i: send("POST", f"/stops/{add_stop(f'B{i}', 0)}/removal"),
    ]))
