// These tests run the real server beside an empty database, on a simulated network and clock.
import server/db { Schema }
import server/scenarios { anonymous }
import server/test_db
import ./helpers { add_operator, add_stop, planner, stop_json }

with scenarios
with Keys, KeyChecks = helpers.test_keys()

fn with_server(scene: fn()) { test_db.run(main, database.Migrations.steps, scene) }

test "only planners hand out tokens, and a new token ends the last one" {
  with_server(() => {
    operator = add_operator("ann")
    path = "/accounts/{operator.id}/token"
    expect anonymous().post(path, "").status() == 401
    expect operator.client.post(path, "").status() == 403
    expect planner().post(path, "").status() == 201
    expect operator.client.post(path, "").status() == 401
  })
}

test "a planner adds a stop, with a code of its own and a place in Finland" {
  with_server(() => {
    expect planner().post("/stops", stop_json("A", 0)).text_at("name") == "A street"
    expect planner().post("/stops", stop_json("A", 9)).text_at("code") == "code_taken"
    expect planner().post("/stops", stop_json("B", 6_000_000)).status() == 400
    expect planner().post("/stops", stop_json("B", 0, bearing: 360)).status() == 400
    expect planner().post("/stops", stop_json(" ", 0)).status() == 400
    expect add_operator("ann").client.post("/stops", stop_json("B", 0)).status() == 403
  })
}
