import keys { KeyChecks }
import tasks
import server/scenarios
import ./helpers {
  add_operator, add_pattern, add_route, add_stop, pattern_json, planner, with_server,
}

with scenarios
with Keys, KeyChecks = helpers.test_keys()

test "a pattern has two or more known stops, with none twice in a row" {
  with_server(() => {
    (route, a, b) = (add_route("1", add_operator("ann")), add_stop("A", 0), add_stop("B", 100))
    invalid: List<List<Int>> = [[], [a], [a, a, b], [a, 999]]
    for stop_ids in invalid {
      expect planner().post("/patterns", pattern_json(route, stop_ids)).text_at("field")
        == "stop_ids"
    }

    expect planner().post("/patterns", pattern_json(999, [a, b])).text_at("field") == "route_id"
    id = add_pattern(route, [b, a, b])
    expect planner().get("/patterns/{id}").json_at("stop_ids") == "[{b},{a},{b}]"

    expect planner().delete("/routes/{route}").status() == 409
    expect planner().delete("/patterns/{id}").status() == 204
    expect planner().delete("/routes/{route}").status() == 204
  })
}

test "when the same pattern is added twice at once, only one is kept" {
  with_server(() => {
    route = add_route("1", add_operator("ann"))
    body = pattern_json(route, [add_stop("A", 0), add_stop("B", 100)])
    statuses = tasks.map_index(2, _ => planner().post("/patterns", body).status())
    expect statuses.sorted() == [201, 409]
  })
}

test "an operator sees only its own patterns, and the stops that they call at" {
  with_server(() => {
    (ann, bo) = (add_operator("ann"), add_operator("bo"))
    (a, b, c) = (add_stop("A", 0), add_stop("B", 100), add_stop("C", 200))
    (anns_route, bos_route) = (add_route("1", ann), add_route("2", bo))
    (anns, bos) = (add_pattern(anns_route, [a, b]), add_pattern(bos_route, [b, c]))

    expect ann.client.get("/patterns/{anns}").json_at("stop_ids") == "[{a},{b}]"
    expect ann.client.get("/patterns/{bos}").status() == 404
    expect ann.client.get("/patterns?route_id={bos_route}").int_at("items.size") == 0
    expect planner().get("/patterns?route_id={bos_route}").int_at("items.0.id") == bos
    expect ann.client.get("/stops").int_at("items.size") == 2
    expect ann.client.get("/stops/{b}").text_at("code") == "B"
    expect ann.client.get("/stops/{c}").status() == 404
    expect planner().get("/stops").int_at("items.size") == 3
  })
}
