import keys { KeyChecks }
import server/scenarios
import ./helpers { planner, with_server }

with scenarios
with Keys, KeyChecks = helpers.test_keys()

test "the admin's token is a setting, so a request can't replace it" {
  with_server(() => {
    refused = planner().post("/accounts/1/token", "")
    expect refused.status() == 409 and refused.text_at("code") == "admin_token"
    expect planner().get("/accounts").status() == 200
  })
}
