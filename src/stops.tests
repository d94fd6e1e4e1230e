import keys { KeyChecks }
import server/scenarios { anonymous }
import ./helpers {
  add_interchange, add_operator, connect, add_stop, planner, stop_json, with_server,
}

with scenarios
with Keys, KeyChecks = helpers.test_keys()

test "a planner adds a stop, with a code of its own and a place in Finland" {
  with_server(() => {
    expect planner().post("/stops", stop_json("A", 0)).text_at("name") == "A street"
    expect planner().post("/stops", stop_json("A", 9)).text_at("code") == "code_taken"
    expect planner().post("/stops", stop_json("B", 6_000_000)).status() == 400
    expect planner().post("/stops", stop_json("B", 0, bearing: 360)).status() == 400
    expect planner().post("/stops", stop_json(" ", 0)).status() == 400
    expect add_operator("ann").client.post("/stops", stop_json("B", 0)).status() == 403
  })
}

test "codes are compared exactly" {
  with_server(() => {
    for code in ["H1", "h1", "H1 "] { _ = add_stop(code, 0) }
    again = planner().post("/stops", stop_json("H1", 0))
    expect again.status() == 409 and again.text_at("code") == "code_taken"
  })
}

test "a stop can be moved only as far as its connections allow" {
  with_server(() => {
    net = add_interchange()
    id = connect((net.feeder, net.b), (net.onward, net.x))
    for (stop, code, east) in [(net.b, "B", 581), (net.x, "X", 319)] {
      refused = planner().put("/stops/{stop}", stop_json(code, east))
      expect refused.status() == 409 and refused.int_at("details.too_tight.0.id") == id
    }

    expect planner().get("/connections/{id}").int_at("walk_seconds") == 100
    expect planner().put("/stops/{net.b}", stop_json("B", 580)).status() == 200
    expect planner().get("/connections/{id}").int_at("walk_seconds") == 180
    expect planner().put("/stops/{net.b}", stop_json("A", 580)).text_at("code") == "code_taken"
    expect planner().put("/stops/999", stop_json("Z", 0)).status() == 404
  })
}
