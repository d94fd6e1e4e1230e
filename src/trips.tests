import keys { KeyChecks }
import server/scenarios
import ./helpers {
  add_interchange, add_operator, connect, retime, add_pattern, add_route, add_stop, add_trip,
  calls_of, planner, trip_json, with_server,
}

with scenarios
with Keys, KeyChecks = helpers.test_keys()

test "a trip has a time for each of its pattern's calls, and they never run backward" {
  with_server(() => {
    (a, b) = (add_stop("A", 0), add_stop("B", 100))
    pattern = add_pattern(add_route("1", add_operator("ann")), [a, b])
    for calls in [
      "{a} 08:00",
      "{b} 08:00, {a} 08:01",
      "{a} 08:01, {b} 08:00",
      "{a} 08:01-08:00, {b} 08:02",
      "{a} 08:00-08:03, {b} 08:02",
    ] {
      expect planner().post("/trips", trip_json(pattern, calls)).text_at("field") == "calls"
    }

    expect planner().post("/trips", trip_json(999, "{a} 08:00, {b} 08:01")).text_at("field")
      == "pattern_id"
    for calls in ["{a} 08:00, {b} 08:00", "{a} 23:58-23:59:30, {b} 24:10"] {
      expect calls_of(add_trip(pattern, calls)) == calls
    }

    expect planner().delete("/patterns/{pattern}").status() == 409
  })
}

test "an operator sees only its own trips" {
  with_server(() => {
    (ann, bo) = (add_operator("ann"), add_operator("bo"))
    (a, b) = (add_stop("A", 0), add_stop("B", 100))
    pattern = add_pattern(add_route("1", ann), [a, b])
    path = "/trips/{add_trip(pattern, "{a} 08:00, {b} 08:01")}"
    expect ann.client.get(path).text_at("calls.1.arrival") == "08:01:00"
    expect ann.client.get("/trips?pattern_id={pattern}").int_at("items.size") == 1
    expect bo.client.get(path).status() == 404
    expect bo.client.get("/trips?pattern_id={pattern}").int_at("items.size") == 0

    expect ann.client.delete(path).status() == 403
    expect planner().delete(path).status() == 204
    expect ann.client.get(path).status() == 404
  })
}

// This runs many times, and loses a different reply each time.
test "a retry doesn't add a trip twice, even if a reply is lost" {
  with_server(() => {
    (a, b) = (add_stop("A", 0), add_stop("B", 100))
    pattern = add_pattern(add_route("1", add_operator("ann")), [a, b])
    (client, body) =
      (planner().with_header("idempotency-key", "k"), trip_json(pattern, "{a} 08:00, {b} 08:01"))
    _ = simulate(only: [:lost_reply], () => client.post("/trips", body))
    expect client.post("/trips", body).status() == 201
    expect planner().get("/trips").int_at("items.size") == 1
  })
}

test "a trip can be retimed only as far as its connections allow" {
  with_server(() => {
    net = add_interchange()
    id = connect((net.feeder, net.b), (net.onward, net.x))
    early = retime(net.onward, "{net.x} 08:03:39, {net.y} 08:15")
    expect early.status() == 409 and early.text_at("code") == "too_tight"
    expect early.int_at("details.too_tight.0.id") == id
    expect calls_of(net.onward) == "{net.x} 08:05, {net.y} 08:15"

    expect retime(net.onward, "{net.x} 08:16, {net.y} 08:15").status() == 400
    expect retime(net.onward, "{net.x} 08:03:40, {net.y} 08:15").status() == 200
    expect calls_of(net.onward) == "{net.x} 08:03:40, {net.y} 08:15"

    late = "{net.a} 08:00, {net.b} 08:02:01, {net.c} 08:03, {net.d} 08:04"
    expect retime(net.feeder, late).int_at("details.too_tight.0.gap_seconds") == 99
  })
}
