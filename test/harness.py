"""What the scripts share: the built server, and calls that build a network on it."""
import concurrent.futures
import contextlib
import http.client
import json
import os
import subprocess
import threading
import time

TOKEN = "the planner's token for this script"


class PerThread(threading.local):
    def __init__(self):
        self.client = http.client.HTTPConnection("127.0.0.1", int(os.environ["PORT"]), timeout=300)


own = PerThread()


def send(method, path, body=None, expect=200, token=TOKEN):
    headers = {"authorization": f"Bearer {token}", "content-type": "application/json"}
    own.client.request(method, path, None if body is None else json.dumps(body), headers)
    reply = own.client.getresponse()
    text = reply.read()
    assert reply.status == expect, (method, path, reply.status, text[:500])
    return json.loads(text) if text else None


def timed(method, path, body=None, expect=200, token=TOKEN):
    start = time.monotonic()
    reply = send(method, path, body, expect, token)
    caller = "" if token == TOKEN else ", as an operator"
    print(f"{time.monotonic() - start:6.2f} s  {method} {path}{caller}", flush=True)
    return reply


def at_once(*calls):
    """Runs each on a connection of its own, and returns their results."""
    with concurrent.futures.ThreadPoolExecutor(len(calls)) as pool:
        return list(pool.map(lambda call: call(), calls))


def create(path, **body):
    return send("POST", path, body, 201)["id"]


def read_all(path, token=TOKEN):
    page = send("GET", path, token=token)
    items = page["items"]
    while page.get("next"):
        page = send("GET", f"{path}?after={page['next']}", token=token)
        items += page["items"]
    return items


def stop(code, east):
    return dict(code=code, name=code, easting=385_000 + east, northing=6_672_000, bearing=90)


def calls(stop_ids, start):
    """A call each minute."""
    times = ["%02d:%02d:00" % divmod(start + i, 60) for i in range(len(stop_ids))]
    return [dict(stop_id=id, arrival=at, departure=at) for id, at in zip(stop_ids, times)]


def add_route(operator, stop_ids, starts, trip_code="T"):
    route = create("/routes", code="R", name="Route", operator_id=operator)
    pattern = create("/patterns", route_id=route, direction="outbound", stop_ids=stop_ids)
    trips = [create("/trips", pattern_id=pattern, code=trip_code, calls=calls(stop_ids, at)) for at in starts]
    return pattern, trips


def wait_until_up():
    for _ in range(600):
        try:
            return send("GET", "/stops")
        except OSError:
            own.client.close()
            time.sleep(0.1)
    raise SystemExit("the server didn't start")


@contextlib.contextmanager
def running_server():
    with open("server.log", "w") as log:
        environment = dict(os.environ, ADMIN_TOKEN=TOKEN)
        server = subprocess.Popen([os.environ["PROGRAM"]], env=environment, stdout=log, stderr=log)
    try:
        wait_until_up()
        yield server
    except BaseException:
        print("".join(open("server.log").readlines()[-10:]))
        raise
    finally:
        server.terminate()
        server.wait()
