import json
import keys { KeyChecks }
import server/scenarios { Reply }
import ./helpers {
  Line, add_interchange, add_line, add_pattern, add_stop, add_trip, all_rows, calls_at, calls_of,
  connect, empty_bodies, expect_removal, ids_at, merge_stop, planner, remove_stop, with_server,
}

with scenarios
with Keys, KeyChecks = helpers.test_keys()

fn merge_preview(stop: Int, into: Int) -> Reply {
  planner().get("/stops/{stop}/merge-preview?into={into}")
}

test "a preview shows the affected trips and every connection that gets too tight" {
  with_server(() => {
    net = add_interchange()
    _ = add_trip(add_pattern(net.route, [net.a, net.d]), "{net.a} 09:00, {net.d} 09:03")
    ids = [10, 11, 80].map(extra => connect((net.feeder, net.b), (net.onward, net.x), extra))
    _ = connect((net.feeder, net.c), (net.onward, net.x))

    preview = merge_preview(net.b, net.c)
    expect preview.json_at("is_allowed") == "false"
      and preview.json_at("refusals") == `["too_tight"]`
    expect preview.json_at("patterns.0.after") == "[{net.a},{net.c},{net.d}]"
    expect preview.int_at("trips.size") == 1 and preview.text_at("trips.0.code") == "feeder"
    expect calls_at(preview, "trips.0.before") == "{net.b} 08:02"
    expect calls_at(preview, "trips.0.after") == ""
    expect preview.int_at("moved_connections.size") == 3
    expect preview.int_at("too_tight.size") == 2
    expect preview.int_at("too_tight.0.id") == ids[1] and preview.int_at("too_tight.1.id") == ids[2]
    expect preview.int_at("too_tight.0.walk_seconds") == 151
    expect preview.int_at("too_tight.0.gap_seconds") == 150

    expect calls_of(net.feeder).contains("{net.b} 08:02,")
  })
}

test "a preview shows a call that moves, and a trip that would be too short" {
  with_server(() => {
    net = add_interchange()
    moved = merge_preview(net.b, net.x)
    expect moved.json_at("is_allowed") == "true"
    expect calls_at(moved, "trips.0.after") == "{net.x} 08:02"

    short = planner().get("/stops/{net.y}/removal-preview")
    expect short.json_at("refusals") == `["too_few_calls"]`
    expect short.int_at("trips.0.id") == net.onward
  })
}

test "a preview is for a planner, and needs stops that exist and differ" {
  with_server(() => {
    net = add_interchange()
    expect net.ann.client.get("/stops/{net.b}/removal-preview").status() == 403
    expect net.ann.client.get("/stops/{net.b}/merge-preview?into={net.c}").status() == 403
    expect merge_preview(999, net.b).status() == 404
    for into in [999, net.b] { expect merge_preview(net.b, into).text_at("field") == "into" }
  })
}

test "a merge does what its preview showed" {
  with_server(() => {
    net = add_interchange()
    twin = add_pattern(net.route, [net.a, net.c, net.d])
    id = connect((net.feeder, net.b), (net.onward, net.x), extra: 10)

    preview = merge_preview(net.b, net.c)
    done = merge_stop(net.b, net.c)
    expect done.status() == 200 and done.body == preview.body

    expect planner().get("/stops/{net.b}").status() == 404
    expect planner().get("/patterns/{net.pattern}").status() == 404
    expect planner().get("/trips/{net.feeder}").int_at("pattern_id") == twin
    expect calls_of(net.feeder) == "{net.a} 08:00, {net.c} 08:02:30, {net.d} 08:04"
    expect planner().get("/connections/{id}").body == preview.json_at("moved_connections.0.after")
    expect merge_stop(net.b, net.c).status() == 404
  })
}

test "a removal moves a connection to a neighboring call" {
  with_server(() => {
    net = add_interchange()
    id = connect((net.feeder, net.b), (net.onward, net.x))
    expect net.ann.client.post("/stops/{net.b}/removal", "").status() == 403
    expect remove_stop(net.b).status() == 200
    expect planner().get("/patterns/{net.pattern}").json_at("stop_ids")
      == "[{net.a},{net.c},{net.d}]"
    expect planner().get("/connections/{id}").int_at("from.stop_id") == net.c

    // An earlier call's removal only changes the position.
    expect remove_stop(net.a).int_at("moved_connections.size") == 0
    expect planner().get("/connections/{id}").int_at("from.stop_id") == net.c
    expect remove_stop(add_stop("unused", 0)).int_at("trips.size") == 0
  })
}

test "a refused change says why, and changes nothing" {
  with_server(() => {
    net = add_interchange()
    id = connect((net.feeder, net.b), (net.onward, net.x), extra: 11)
    across = add_stop("across", 500, bearing: 270)
    _ = add_pattern(net.route, [net.y, net.x], "inbound")
    before = all_rows()

    tight = merge_stop(net.b, net.c)
    expect tight.status() == 409 and tight.text_at("code") == "too_tight"
    expect tight.int_at("details.too_tight.0.id") == id
    expect remove_stop(net.b).text_at("code") == "too_tight"
    expect remove_stop(net.y).text_at("code") == "too_few_calls"
    for other in [across, net.x] {
      expect merge_stop(net.b, other).text_at("code") == "opposite_directions"
      expect merge_stop(other, net.b).text_at("code") == "opposite_directions"
    }

    expect all_rows() == before
  })
}

test "opposite stops aren't merged by way of others" {
  with_server(() => {
    [north, also_north, east, south] = [0, 1, 90, 179].map(
      bearing => add_stop("S{bearing}", 0, bearing: bearing)
    ) else panic("there are four")
    expect merge_stop(north, also_north).status() == 200
    expect merge_stop(also_north, east).status() == 200
    expect merge_stop(east, south).text_at("code") == "opposite_directions"
    expect merge_stop(south, east).text_at("code") == "opposite_directions"
  })
}

test "a terminus that a route uses both ways can be removed, but not merged with its other stops" {
  with_server(() => {
    (t, a, b) = (add_stop("T", 0), add_stop("A", 100), add_stop("B", 200))
    (d, c) = (add_stop("D", 200, 20, bearing: 270), add_stop("C", 100, 20, bearing: 270))
    line = add_line([t, a, b])
    inbound = add_pattern(line.route, [d, c, t], "inbound")
    for refused in [merge_stop(t, a), merge_stop(a, t)] {
      expect refused.status() == 409 and refused.text_at("code") == "opposite_directions"
    }

    expect remove_stop(t).status() == 200
    expect line.stop_ids() == [a, b]
    expect ids_at(planner().get("/patterns/{inbound}"), "stop_ids") == [d, c]
  })
}

// ## Slips that can't be undone

test "a removal that names a stop to merge into is refused" {
  with_server(() => {
    (a, b, c) = (add_stop("A", 0), add_stop("B", 100), add_stop("C", 200))
    line = add_line([a, b, c])
    path = "/stops/{b}/removal"
    expect planner().post(path, json.object().put("into", c).finish()).status() == 400
    expect planner().post("{path}?into={c}", "").status() == 400
    expect planner().get("{path}-preview?into={c}").status() == 400
    expect line.stop_ids() == [a, b, c]

    removed = planner().post(path, `{}`)
    expect removed.status() == 200 and ids_at(removed, "doubling_back") == []
    expect line.stop_ids() == [a, c]
  })
}

const other_bodies: List<Text> = [
  `{"into":1}`,
  `{"into":null}`,
  `{"Into":1}`,
  `{"into":1`,
  `{}{"into":1}`,
  `{"merge":{}}`,
  "into=1",
  "1",
  "[]",
  "null",
  `""`,
  " ",
]

test "a removal takes no body but an empty object, whatever type it's sent as" {
  with_server(() => {
    for body in empty_bodies + other_bodies {
      is_plain = empty_bodies.has(body)
      expect_removal(is_plain, path => planner().post(path, body))
      expect_removal(is_plain, path => planner().post(path, body, :form))
      expect_removal(is_plain, path => planner().post(path, body, :text))
    }
  })
}

test "a removal takes no JSON but an empty object" (sample: json.Sample) {
  body = json.encode_deep(sample.tree())
  with_server(() => expect_removal(body == `{}`, path => planner().post(path, body)))
}

// ## Distance and doubling back

test "stops are merged at 400 m, and no farther" {
  with_server(() => {
    (a, b, c) = (add_stop("A", 0), add_stop("B", 500), add_stop("C", 1000))
    (d, e) = (add_stop("D", 740, 320), add_stop("E", 900, 1))
    line = add_line([a, b, c])
    before = all_rows()

    preview = merge_preview(b, e)
    refused = merge_stop(b, e)
    expect refused.status() == 409
    expect refused.text_at("code") == "too_far" and refused.json_at("details") == preview.body
    expect preview.status() == 200 and preview.json_at("is_allowed") == "false"
    expect preview.json_at("refusals") == `["too_far"]`
    expect ids_at(preview, "patterns.0.after") == [a, e, c]
    expect all_rows() == before

    expect merge_stop(b, d).status() == 200
    expect calls_of(line.trip) == "{a} 08:00, {d} 08:01, {c} 08:02"
  })
}

test "distant stops aren't merged, even if no pattern calls at them" {
  with_server(() => {
    (a, b, c) =
      (add_stop("A", 0), add_stop("B", 0, 700_000), add_stop("C", 0, 700_000, bearing: 270))
    far = merge_stop(a, b)
    expect far.status() == 409 and far.text_at("code") == "too_far"
    both = merge_stop(a, c)
    expect both.status() == 409 and both.text_at("code") == "opposite_directions"
    expect both.json_at("details.refusals") == `["opposite_directions","too_far"]`
  })
}

fn expect_doubles_back(stop: Int, into: Int, lines: [Line]) {
  before = all_rows()
  preview = merge_preview(stop, into)
  refused = merge_stop(stop, into)
  expect refused.status() == 409
  expect refused.text_at("code") == "doubles_back" and refused.json_at("details") == preview.body
  expect preview.status() == 200 and preview.json_at("is_allowed") == "false"
  expect ids_at(preview, "doubling_back") == lines.map(line => line.pattern)
  expect all_rows() == before
}

test "a merge that turns a bus back is refused, until the stop in between is gone" {
  with_server(() => {
    (a, b, c) = (add_stop("A", 0), add_stop("B", 100), add_stop("C", 200))
    (d, e) = (add_stop("D", 300), add_stop("E", 900))
    line = add_line([a, b, c, d, e])
    _ = add_line([a, b, d, e])
    expect_doubles_back(b, d, [line])
    expect_doubles_back(d, b, [line])

    expect merge_stop(c, d).status() == 200
    expect merge_stop(b, d).status() == 200
    expect calls_of(line.trip) == "{a} 08:00, {d} 08:03, {e} 08:04"
  })
}

test "a loop is real if it goes more than 400 m from the stop that stays" {
  with_server(() => {
    (a, x, y, b) = (add_stop("A", 0), add_stop("X", 200), add_stop("Y", 401), add_stop("B", 1))
    line = add_line([a, x, y, b])
    expect_doubles_back(a, b, [line])
    expect merge_stop(b, a).status() == 200
    expect line.stop_ids() == [a, x, y, a]
  })
}

test "a short loop that a line already has doesn't stop a merge" {
  with_server(() => {
    (a, x, b, c) = (add_stop("A", 0), add_stop("X", 0, 100), add_stop("B", 50), add_stop("C", 900))
    line = add_line([a, x, a, b, c])
    merged = merge_stop(a, b)
    expect merged.status() == 200 and ids_at(merged, "doubling_back") == []
    expect calls_of(line.trip) == "{b} 08:00, {x} 08:01, {b} 08:03, {c} 08:04"
  })
}

test "a refusal lists every rule that would be broken, and the first is its code" {
  with_server(() => {
    (a, b, c) = (add_stop("A", 0), add_stop("B", 250), add_stop("C", 500))
    (f, g) = (add_stop("F", 0, 900), add_stop("G", 0, 30))
    (line, feeder) = (add_line([a, b, c]), add_line([f, g], start: "07:58"))
    id = connect((feeder.trip, g), (line.trip, a))

    refused = merge_stop(a, c)
    expect refused.status() == 409 and refused.text_at("code") == "too_far"
    expect refused.json_at("details.refusals") == `["too_far","doubles_back","too_tight"]`
    expect ids_at(refused, "details.doubling_back") == [line.pattern]
    expect refused.int_at("details.too_tight.0.id") == id
    expect refused.int_at("details.too_tight.0.gap_seconds") == 60
    expect refused.int_at("details.too_tight.0.walk_seconds") == 501
  })
}
