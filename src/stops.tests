import keys { KeyChecks }
import server/scenarios { anonymous }
import ./helpers { add_operator, add_stop, planner, stop_json, with_server }

with scenarios
with Keys, KeyChecks = helpers.test_keys()

test "a planner adds a stop, with a code of its own and a place in Finland" {
  with_server(() => {
    expect planner().post("/stops", stop_json("A", 0)).text_at("name") == "A street"
    expect planner().post("/stops", stop_json("A", 9)).text_at("code") == "code_taken"
    expect planner().post("/stops", stop_json("B", 6_000_000)).status() == 400
    expect planner().post("/stops", stop_json("B", 0, bearing: 360)).status() == 400
    expect planner().post("/stops", stop_json(" ", 0)).status() == 400
    expect add_operator("ann").client.post("/stops", stop_json("B", 0)).status() == 403
  })
}
