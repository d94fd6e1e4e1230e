"""What the scripts share: the built server, and calls that build a network on it."""
import collections
import concurrent.futures
import contextlib
import http.client
import json
import os
import subprocess
import threading
import time

TOKEN = "the planner's token for this script"


class PerThread(threading.local):
    def __init__(self):
        self.client = http.client.HTTPConnection("127.0.0.1", int(os.environ["PORT"]), timeout=300)


own = PerThread()


def send(method, path, body=None, expect=200, token=TOKEN, idempotency_key=None):
    headers = {"authorization": f"Bearer {token}", "content-type": "application/json"}
    if idempotency_key:
        headers["idempotency-key"] = idempotency_key
    own.client.request(method, path, None if body is None else json.dumps(body), headers)
    reply = own.client.getresponse()
    text = reply.read()
    assert reply.status == expect, (method, path, reply.status, text[:500])
    return json.loads(text) if text else None


def timed(method, path, body=None, expect=200, token=TOKEN):
    start = time.monotonic()
    reply = send(method, path, body, expect, token)
    caller = "" if token == TOKEN else ", as an operator"
    print(f"{time.monotonic() - start:6.2f} s  {method} {path}{caller}", flush=True)
    return reply


def at_once(*calls):
    """Runs each on a connection of its own, and returns their results."""
    with concurrent.futures.ThreadPoolExecutor(len(calls)) as pool:
        return list(pool.map(lambda call: call(), calls))


def create(path, **body):
    return send("POST", path, body, 201)["id"]


def read_all(path, token=TOKEN):
    page = send("GET", path, token=token)
    items = page["items"]
    while page.get("next"):
        page = send("GET", f"{path}?after={page['next']}", token=token)
        items += page["items"]
    return items


Operator = collections.namedtuple("Operator", "id token")


def add_operator(name):
    id = create("/accounts", name=name, role="operator")
    return Operator(id, send("POST", f"/accounts/{id}/token", expect=201)["token"])


def stop_body(code, east):
    return dict(code=code, name=code, easting=385_000 + east, northing=6_672_000, bearing=90)


def add_stop(code, east):
    return create("/stops", **stop_body(code, east))


def add_street(name, stop_count, first_at=0, apart=50):
    """A row of stops that runs east. Their codes begin with `name`."""
    return [add_stop(f"{name}{i}", first_at + apart * i) for i in range(stop_count)]


def calls(stop_ids, start):
    """A call each minute."""
    times = ["%02d:%02d:00" % divmod(start + i, 60) for i in range(len(stop_ids))]
    return [dict(stop_id=id, arrival=at, departure=at) for id, at in zip(stop_ids, times)]


def add_route(operator, stop_ids, starts, trip_code="T"):
    route = create("/routes", code="R", name="Route", operator_id=operator.id)
    pattern = create("/patterns", route_id=route, direction="outbound", stop_ids=stop_ids)
    trips = [create("/trips", pattern_id=pattern, code=trip_code, calls=calls(stop_ids, at)) for at in starts]
    return pattern, trips


def connect(feeder, off_at, onward, on_at):
    ends = {"from": dict(trip_id=feeder, stop_id=off_at), "to": dict(trip_id=onward, stop_id=on_at)}
    return create("/connections", **ends)


def merging(stop_id, into):
    return dict(kind="merge", stop_id=stop_id, into=into)


def removing(stop_id):
    return dict(kind="removal", stop_id=stop_id)


def add_draft(changes):
    """Returns the scheme's path."""
    return f"/schemes/{create('/schemes', name='Scheme', changes=changes)}"


def wait_until_up():
    for _ in range(600):
        try:
            return send("GET", "/stops")
        except OSError:
            own.client.close()
            time.sleep(0.1)
    raise SystemExit("the server didn't start")


@contextlib.contextmanager
def running_server():
    with open("server.log", "w") as log:
        environment = dict(os.environ, ADMIN_TOKEN=TOKEN)
        server = subprocess.Popen([os.environ["PROGRAM"]], env=environment, stdout=log, stderr=log)
    try:
        wait_until_up()
        yield server
    except BaseException:
        print("".join(open("server.log").readlines()[-10:]))
        raise
    finally:
        server.terminate()
        server.wait()
