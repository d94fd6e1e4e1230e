// The names that each request takes in its query.
import keys { KeyChecks }
import server/scenarios { Reply, anonymous }
import ./helpers { add_line, add_operator, add_scheme, add_stop, planner, removing, with_server }

with scenarios
with Keys, KeyChecks = helpers.test_keys()

fn expect_unknown(reply: Reply, name: Str) {
  expect reply.status() == 400 and reply.text_at("field") == name
}

fn add_street() -> [Int; 4] {
  [add_stop("A", 0), add_stop("B", 100), add_stop("C", 200), add_stop("D", 300)]
}

test "a slip in the query doesn't remove or merge a stop" {
  with_server(() => {
    [a, b, c, d] = add_street()
    (line, path) = (add_line([a, b, c, d]), "/stops/{b}/removal")
    for name in ["Into", "into[]", "into_id"] {
      expect_unknown(planner().post("{path}?{name}={c}", ""), name)
      expect_unknown(planner().get("{path}-preview?{name}={c}"), name)
    }

    expect_unknown(planner().post("{path}?dry_run", ""), "dry_run")
    expect_unknown(planner().get("{path}-preview?dry_run"), "dry_run")
    expect_unknown(planner().post("/stops/{b}/merge?dry_run=true", "\{\"into\":{c}\}"), "dry_run")
    expect anonymous().post("{path}?dry_run", "").status() == 401
    expect add_operator("bo").client.post("{path}?dry_run", "").status() == 403
    expect line.stop_ids() == [a, b, c, d]

    expect planner().post(path, "").status() == 200
    expect line.stop_ids() == [a, c, d]
  })
}

test "a slip in the query doesn't make or drop a scheme, or widen a list" {
  with_server(() => {
    [a, b, c, d] = add_street()
    _ = add_line([a, b, c, d])
    path = "/schemes/{add_scheme([removing(c)])}"
    expect_unknown(planner().post("{path}/apply?dry_run=true", ""), "dry_run")
    expect_unknown(planner().delete("{path}?force=1"), "force")
    expect planner().get(path).text_at("status") == "draft"

    expect_unknown(planner().get("/trips?route_id=1"), "route_id")
    expect_unknown(planner().get("/stops/{a}?limit=2"), "limit")
    expect planner().get("/patterns?route_id=1&limit=1").int_at("items.size") == 1
    next = planner().get("/stops?limit=2").text_at("next")
    expect planner().get("/stops?limit=2&after={next}").int_at("items.0.id") == c
    expect anonymous().get("/healthz?x=1").status() == 200
  })
}
