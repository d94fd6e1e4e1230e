// Accounts and their tokens.
import json
import keys { KeyChecks }
import tasks
import server/scenarios { Reply, TestClient, anonymous, wait }
import ./access { Role }
import ./database
import ./helpers {
  add_interchange, add_operator, all_rows, connection_json, create, pattern_json, planner,
  route_json, stop_json, trip_json, with_older_database, with_server, with_token,
}

with scenarios
with Keys, KeyChecks = helpers.test_keys()

test "only planners hand out tokens, and a new token ends the last one" {
  with_server(() => {
    operator = add_operator("ann")
    path = "/accounts/{operator.id}/token"
    expect anonymous().post(path, "").status() == 401
    expect operator.client.post(path, "").status() == 403
    expect planner().post(path, "").status() == 201
    expect operator.client.post(path, "").status() == 401
  })
}

test "the admin's token is a setting, so a request can't replace it" {
  with_server(() => {
    refused = planner().post("/accounts/1/token", "")
    expect refused.status() == 409 and refused.text_at("code") == "admin_token"
    expect planner().get("/accounts").status() == 200
  })
}

test "a token that an older build stored for the admin is ended" {
  stored: Sql = "update account set token_hash = sha256('stored')"
  first_new = each(database.create_stop, database.admin_has_no_stored_token)
  with_older_database(first_new, [stored], () => {
    expect with_token("admin", "stored").get("/routes").status() == 401
  })
}

// The admin, another planner and an operator.
type AccountId = Int where 1 <= it <= 3

test "only an account's latest token signs in" (replaced: [AccountId; 4]) {
  with_server(() => {
    for role in Role.all {
      _ = create("/accounts", json.object().put("name", "N").put("role", role).finish())
    }

    var latest = Map<Int, TestClient>(), ended = List<TestClient>()
    latest[1] = planner()
    for id in replaced {
      reply = planner().post("/accounts/{id}/token", "")
      if reply.status() == 201 {
        if latest.get(id) is some(last) { ended.push(last) }
        latest[id] = with_token("account {id}", reply.text_at("token"))
      } else {
        expect id == 1
      }

      for _, client in latest { expect client.get("/routes").status() == 200 }
      for client in ended { expect client.get("/routes").status() == 401 }
    }
  })
}

fn rows_without_account(id: Int) -> List<Text> {
  all_rows().filter(row => not row.starts_with("account ({id},"))
}

// Sends a new planner's request slowly, and replaces its token before all of it has arrived. The
// request has to be refused, and nothing but that planner's token may change.
fn expect_cut_off(send: fn(TestClient, Int) -> Reply) {
  id = create("/accounts", `{"name":"Eve","role":"planner"}`)
  path = "/accounts/{id}/token"
  thief = with_token("thief", planner().post(path, "").text_at("token"))
  before = rows_without_account(id)
  (late, replaced) = tasks.all(
    () => send(thief.with_slow_body(600ms), id),
    () => {
      wait(300ms)
      planner().post(path, "")
    },
  )

  expect late.status() == 401 and rows_without_account(id) == before
  expect with_token("eve", replaced.text_at("token")).get("/routes").status() == 200
}

test "a token that's been replaced can't get itself another, even if it had already asked" {
  with_server(() => expect_cut_off((thief, id) => thief.post("/accounts/{id}/token", `{}`)))
}

test "nothing is saved with a token once it's been replaced" {
  with_server(() => {
    net = add_interchange()
    calls = "{net.a} 09:00, {net.b} 09:01, {net.c} 09:02, {net.d} 09:03"
    writes: List<(Text, Text, Text)> = [
      ("POST", "/accounts", `{"name":"Mallory","role":"planner"}`),
      ("PUT", "/stops/{net.a}", stop_json("A", 1)),
      ("PUT", "/routes/{net.route}", route_json("1", net.bo.id)),
      ("POST", "/patterns", pattern_json(net.route, [net.a, net.d])),
      ("POST", "/trips", trip_json(net.pattern, calls)),
      ("DELETE", "/trips/{net.feeder}", `{}`),
      ("POST", "/connections", connection_json((net.feeder, net.b), (net.onward, net.x))),
      ("POST", "/stops/{net.b}/merge", json.object().put("into", net.c).finish()),
      ("POST", "/stops/{net.b}/removal", `{}`),
    ]

    for (method, path, body) in writes {
      expect_cut_off((thief, _) => thief.call(method, path, body))
    }
  })
}
