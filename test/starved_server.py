#!/usr/bin/env python3
"""Keeps the built server from running for seconds at a time, as a busy machine may.

Whatever a request is in the middle of, that may make it slower, but mustn't make it fail.
"""
import itertools
import signal
import threading
import time

from harness import add_route, at_once, create, running_server, send, stop

is_over = threading.Event()


def starve(server):
    try:
        for seconds in (4, 4, 12):
            time.sleep(0.5)
            server.send_signal(signal.SIGSTOP)
            time.sleep(seconds)
            server.send_signal(signal.SIGCONT)
    finally:
        is_over.set()


def again_and_again(call):
    def run():
        for i in itertools.takewhile(lambda _: not is_over.is_set(), itertools.count()):
            call(i)
    return run


def draft(stop_id):
    return f"/schemes/{create('/schemes', name='S', changes=[dict(kind='removal', stop_id=stop_id)])}"


with running_server() as server:
    operator = create("/accounts", name="South", role="operator")
    token = send("POST", f"/accounts/{operator}/token", expect=201)["token"]
    stops = [create("/stops", **stop(f"S{i}", 50 * i)) for i in range(60)]
    add_route(operator, stops, range(300, 400))
    made, unmade = draft(stops[1]), draft(stops[2])
    send("POST", f"{made}/apply")

    at_once(lambda: starve(server), *map(again_and_again, [
        lambda _: send("GET", f"{made}/report", token=token),
        lambda _: send("GET", f"{made}/report"),
        lambda _: send("GET", f"{unmade}/report"),
        lambda _: send("GET", f"/stops/{stops[2]}/removal-preview"),
        lambda _: send("GET", "/connections", token=token),
        lambda _: send("GET", "/trips", token=token),
        lambda i: send("POST", f"{draft(create('/stops', **stop(f'A{i}', 0)))}/apply"),
        lambda i: send("POST", f"/stops/{create('/stops', **stop(f'B{i}', 0))}/removal"),
    ]))
