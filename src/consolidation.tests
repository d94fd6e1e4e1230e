import json
import keys { KeyChecks }
import server/scenarios { Reply }
import ./helpers {
  add_interchange, add_pattern, add_stop, add_trip, calls_of, connect, planner, show_calls,
  with_server,
}
import ./timetable { Call }

with scenarios
with Keys, KeyChecks = helpers.test_keys()

fn merge_preview(stop: Int, into: Int) -> Reply {
  planner().get("/stops/{stop}/merge-preview?into={into}")
}

fn calls_at(reply: Reply, path: Str) -> Text {
  show_calls(json.decode<List<Call>>(reply.json_at(path)))
}

test "a preview shows the affected trips and every connection that gets too tight" {
  with_server(() => {
    net = add_interchange()
    _ = add_trip(add_pattern(net.route, [net.a, net.d]), "{net.a} 09:00, {net.d} 09:03")
    ids = [10, 11, 80].map(extra => connect((net.feeder, net.b), (net.onward, net.x), extra))
    _ = connect((net.feeder, net.c), (net.onward, net.x))

    preview = merge_preview(net.b, net.c)
    expect preview.json_at("is_allowed") == "false"
      and preview.json_at("refusals") == `["too_tight"]`
    expect preview.json_at("patterns.0.after") == "[{net.a},{net.c},{net.d}]"
    expect preview.int_at("trips.size") == 1 and preview.text_at("trips.0.code") == "feeder"
    expect calls_at(preview, "trips.0.before") == "{net.b} 08:02"
    expect calls_at(preview, "trips.0.after") == ""
    expect preview.int_at("moved_connections.size") == 3
    expect preview.int_at("too_tight.size") == 2
    expect preview.int_at("too_tight.0.id") == ids[1] and preview.int_at("too_tight.1.id") == ids[2]
    expect preview.int_at("too_tight.0.walk_seconds") == 151
    expect preview.int_at("too_tight.0.gap_seconds") == 150

    expect calls_of(net.feeder).contains("{net.b} 08:02,")
  })
}

test "a preview shows a call that moves, and a trip that would be too short" {
  with_server(() => {
    net = add_interchange()
    moved = merge_preview(net.b, net.x)
    expect moved.json_at("is_allowed") == "true"
    expect calls_at(moved, "trips.0.after") == "{net.x} 08:02"

    short = planner().get("/stops/{net.y}/removal-preview")
    expect short.json_at("refusals") == `["too_few_calls"]`
    expect short.int_at("trips.0.id") == net.onward
  })
}

test "a preview is for a planner, and needs stops that exist and differ" {
  with_server(() => {
    net = add_interchange()
    expect net.ann.client.get("/stops/{net.b}/removal-preview").status() == 403
    expect net.ann.client.get("/stops/{net.b}/merge-preview?into={net.c}").status() == 403
    expect merge_preview(999, net.b).status() == 404
    for into in [999, net.b] { expect merge_preview(net.b, into).text_at("field") == "into" }
  })
}
