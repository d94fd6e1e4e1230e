import json
import keys { KeyChecks }
import server/scenarios
import ./helpers {
  add_interchange, add_operator, add_pattern, add_route, add_trip, connect, connection_json,
  planner, with_server,
}

with scenarios
with Keys, KeyChecks = helpers.test_keys()

test "a connection is promised only if there's time to walk it" {
  with_server(() => {
    net = add_interchange()
    from = (net.feeder, net.b)
    to = (net.onward, net.x)
    expect planner().post("/connections", connection_json(from, to, extra: 81)).text_at("code")
      == "too_tight"
    expect planner().post("/connections", connection_json(to, from)).text_at("code") == "too_tight"
    expect planner().get("/connections").int_at("items.size") == 0

    made = planner().post("/connections", connection_json(from, to, extra: 80))
    expect made.int_at("walk_seconds") == 180 and made.int_at("gap_seconds") == 180
    expect planner().get("/connections/{made.int_at("id")}").body == made.body
  })
}

test "a connection joins one call to one call of another route" {
  with_server(() => {
    net = add_interchange()
    from = (net.feeder, net.b)
    for to in [(net.feeder, net.c), (net.onward, net.a), (999, net.x)] {
      expect planner().post("/connections", connection_json(from, to)).text_at("field") == "to"
    }

    ring = add_pattern(add_route("3", net.ann), [net.b, net.c, net.b, net.d])
    trip = add_trip(ring, "{net.b} 08:10, {net.c} 08:12, {net.b} 08:14, {net.d} 08:16")
    body = connection_json(from, (trip, net.b))
    expect planner().post("/connections", body).text_at("field") == "to"
    second_call = body.replace(`"to":{`, `"to":{"position":2,`)
    expect planner().post("/connections", second_call).text_at("to.time") == "08:14:00"
  })
}

test "a trip can't be deleted until its connections are withdrawn" {
  with_server(() => {
    net = add_interchange()
    id = connect((net.feeder, net.b), (net.onward, net.x))
    for trip in [net.feeder, net.onward] {
      expect planner().delete("/trips/{trip}").status() == 409
    }

    expect planner().delete("/connections/{id}").status() == 204
    expect planner().delete("/trips/{net.feeder}").status() == 204
  })
}

test "an operator sees only its own end of a connection" {
  with_server(() => {
    net = add_interchange()
    path = "/connections/{connect((net.feeder, net.b), (net.onward, net.x))}"
    members: List<Text> = ["id", "from", "extra_walk_seconds"]
    expect json.decode<Map<Text, json.Tree>>(net.ann.client.get(path).body).keys() == members
    expect net.bo.client.get(path).text_at("to.time") == "08:05:00"
    expect not net.bo.client.get("/connections").contains(`"from"`)
    expect net.bo.client.get("/connections?trip_id={net.onward}").int_at("items.size") == 1
    expect net.bo.client.get("/connections?trip_id={net.feeder}").status() == 404

    stranger = add_operator("cy").client
    expect stranger.get(path).status() == 404
    expect stranger.get("/connections").int_at("items.size") == 0
  })
}
