// Tests of the server as a whole.
import server/scenarios { anonymous }
import ./helpers { add_operator, add_stop, planner, stop_json, with_server }

with scenarios
with Keys, KeyChecks = helpers.test_keys()

test "only planners hand out tokens, and a new token ends the last one" {
  with_server(() => {
    operator = add_operator("ann")
    path = "/accounts/{operator.id}/token"
    expect anonymous().post(path, "").status() == 401
    expect operator.client.post(path, "").status() == 403
    expect planner().post(path, "").status() == 201
    expect operator.client.post(path, "").status() == 401
  })
}
