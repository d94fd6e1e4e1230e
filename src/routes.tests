import keys { KeyChecks }
import server/scenarios
import ./helpers { add_operator, add_route, planner, route_json, with_server }

with scenarios
with Keys, KeyChecks = helpers.test_keys()

test "an operator sees a route only while it runs it" {
  with_server(() => {
    (ann, bo) = (add_operator("ann"), add_operator("bo"))
    path = "/routes/{add_route("550", ann)}"
    expect ann.client.get(path).text_at("code") == "550"
    expect bo.client.get(path).status() == 404
    expect bo.client.get("/routes").int_at("items.size") == 0
    expect planner().get("/routes").int_at("items.size") == 1

    expect bo.client.put(path, route_json("550", bo.id)).status() == 403
    expect planner().put(path, route_json("550", bo.id)).status() == 200
    expect ann.client.get(path).status() == 404
    expect bo.client.get("/routes").int_at("items.size") == 1

    expect bo.client.delete(path).status() == 403
    expect planner().delete(path).status() == 204
    expect planner().get(path).status() == 404
  })
}

test "a route is run by an operator's account" {
  with_server(() => {
    ann = add_operator("ann")
    expect planner().get("/accounts").int_at("items.1.id") == ann.id
    admin_id = planner().get("/accounts").int_at("items.0.id")
    for id in [admin_id, 999] {
      expect planner().post("/routes", route_json("550", id)).text_at("field") == "operator_id"
    }
  })
}
