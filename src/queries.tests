// The names that each request takes in its query.
import keys { KeyChecks }
import url
import server/scenarios { Reply, TestClient, anonymous }
import ./helpers {
  Interchange, Street, add_interchange, add_line, add_operator, add_pattern, add_route, add_scheme,
  add_stop, add_street, add_trip, all_rows, changes_json, connect, connection_json, empty_bodies,
  expect_removal, pattern_json, planner, removing, route_json, scheme_json, stop_json, trip_json,
  with_server,
}

with scenarios
with Keys, KeyChecks = helpers.test_keys()

fn expect_unknown(reply: Reply, name: Str) {
  expect reply.status() == 400 and reply.text_at("field") == name
}

test "a slip in the query doesn't remove or merge a stop" {
  with_server(() => {
    Street { a, b, c, d, .. } = add_street()
    (line, path) = (add_line([a, b, c, d]), "/stops/{b}/removal")
    for name in ["Into", "into[]", "into_id"] {
      expect_unknown(planner().post("{path}?{name}={c}", ""), name)
      expect_unknown(planner().get("{path}-preview?{name}={c}"), name)
    }

    expect_unknown(planner().post("{path}?dry_run", ""), "dry_run")
    expect_unknown(planner().get("{path}-preview?dry_run"), "dry_run")
    expect_unknown(planner().post("/stops/{b}/merge?dry_run=true", "\{\"into\":{c}\}"), "dry_run")
    expect anonymous().post("{path}?dry_run", "").status() == 401
    expect add_operator("bo").client.post("{path}?dry_run", "").status() == 403
    expect line.stop_ids() == [a, b, c, d]

    expect planner().post(path, "").status() == 200
    expect line.stop_ids() == [a, c, d]
  })
}

const empty_queries: List<Text> = ["", "?", "?&"]

const other_queries: List<Text> = [
  "?into=1", "?into=999", "?into=H1", "?into=", "?into", "?into=1&into=2", "?into=1&into=",
  "?note=x&into=1", "?%69nto=1", "?into=%FF", "?note=into", "?intone=1", "?%FF", "?=1",
]

test "a removal and its preview refuse `into` or any other name in the query, however it's written" {
  with_server(() => {
    kept = add_stop("B", 100)
    for query in empty_queries + other_queries {
      is_plain = empty_queries.has(query)
      for body in empty_bodies {
        expect_removal(is_plain, path => planner().post("{path}{query}", body))
      }

      expect planner().get("/stops/{kept}/removal-preview{query}").status()
        == if is_plain { 200 } else { 400 }
    }
  })
}

test "a slip in the query doesn't make or drop a scheme, or widen a list" {
  with_server(() => {
    Street { a, b, c, d, .. } = add_street()
    _ = add_line([a, b, c, d])
    path = "/schemes/{add_scheme([removing(c)])}"
    expect_unknown(planner().post("{path}/apply?dry_run=true", ""), "dry_run")
    expect_unknown(planner().delete("{path}?force=1"), "force")
    expect planner().get(path).text_at("status") == "draft"

    expect_unknown(planner().get("/trips?route_id=1"), "route_id")
    expect_unknown(planner().get("/stops/{a}?limit=2"), "limit")
    expect planner().get("/patterns?route_id=1&limit=1").int_at("items.size") == 1
    next = planner().get("/stops?limit=2").text_at("next")
    expect planner().get("/stops?limit=2&after={next}").int_at("items.0.id") == c
    expect anonymous().get("/healthz?x=1").status() == 200
  })
}

test "a query's names are judged after the path and the method, and before an id" {
  with_server(() => {
    expect planner().get("/nowhere?x").status() == 404
    expect planner().delete("/stops/1?x").status() == 405
    expect planner().get("/stops/999").status() == 404
    expect_unknown(planner().get("/stops/999?x"), "x")
  })
}

test "a page's limit is at most 200" {
  with_server(() => {
    expect planner().get("/stops?limit=200").status() == 200
    refused = planner().get("/stops?limit=201")
    expect refused.status() == 400 and refused.text_at("field") == "limit"
  })
}

// ## Every request

// A request that works, so long as the ones before it have been sent.
data Sample { method: Text, path: Text, body: Text = "", takes: List<Text> = [] }

fn Sample.send(self, client: TestClient, query: Str) -> Reply {
  client.call(@method, "{@path}{if @path.contains("?") { "&" } else { "?" }}{query}", @body)
}

fn listing(path: Str, filter: Text? = none) -> Sample {
  var takes: List<Text> = ["after", "limit"]
  if filter is some(name) { takes.push(name) }
  Sample { method: "GET", path, takes }
}

// One of each request in README.md.
fn add_samples(net: Interchange) -> List<Sample> {
  Interchange { ann, a, b, c, d, x, y, route, pattern, feeder, onward, .. } = net
  link = connect((feeder, b), (onward, x))
  (unused, spare) = (add_route("3", ann), add_pattern(route, [a, d]))
  trip = add_trip(spare, "{a} 09:00, {d} 09:03")
  (draft, dropped) = (add_scheme([removing(d)]), add_scheme([removing(d)]))
  retimed = "\{\"code\":\"T\",\"calls\":{planner().get("/trips/{trip}").json_at("calls")}\}"
  shown = [
    "/stops/{a}",
    "/routes/{route}",
    "/patterns/{pattern}",
    "/trips/{trip}",
    "/connections/{link}",
    "/schemes/{draft}",
    "/schemes/{draft}/report",
    "/stops/{b}/removal-preview",
  ]

  writes: List<(Text, Text, Text)> = [
    ("POST", "/accounts", `{"name":"Cy","role":"operator"}`),
    ("POST", "/accounts/{net.bo.id}/token", ""),
    ("POST", "/stops", stop_json("N", 0)),
    ("PUT", "/stops/{y}", stop_json("Z", 3_000)),
    ("POST", "/routes", route_json("4", ann.id)),
    ("PUT", "/routes/{route}", route_json("5", ann.id)),
    ("DELETE", "/routes/{unused}", ""),
    ("POST", "/trips", trip_json(2, "{x} 09:00, {y} 09:03")),
    ("PUT", "/trips/{trip}", retimed),
    ("DELETE", "/trips/{trip}", ""),
    ("POST", "/patterns", pattern_json(route, [a, y])),
    ("DELETE", "/patterns/{spare}", ""),
    ("POST", "/connections", connection_json((feeder, c), (onward, x))),
    ("DELETE", "/connections/{link}", ""),
    ("POST", "/schemes", scheme_json(changes_json([removing(d)]))),
    ("DELETE", "/schemes/{dropped}", ""),
    ("POST", "/schemes/{draft}/apply", ""),
    ("POST", "/stops/{b}/merge", "\{\"into\":{c}\}"),
    ("POST", "/stops/{add_stop("U", 0)}/removal", ""),
  ]

  reads: List<Sample> = [
    listing("/accounts"),
    listing("/stops"),
    listing("/routes"),
    listing("/schemes"),
    listing("/patterns", "route_id"),
    listing("/trips", "pattern_id"),
    listing("/connections", "trip_id"),
    Sample { method: "GET", path: "/stops/{b}/merge-preview?into={c}", takes: ["into"] },
  ]

  reads
    + shown.map(path => Sample { method: "GET", path })
    + writes.map(((method, path, body)) => Sample { method, path, body })
}

const names_in_use: List<Text> = ["after", "limit", "route_id", "pattern_id", "trip_id", "into"]

test "each request refuses the names that only others take, once it knows who's calling" {
  set_time_limit(2m)
  with_server(() => {
    net = add_interchange()
    for sample in add_samples(net) {
      before = all_rows()
      for name in names_in_use.filter(it => not sample.takes.has(it)) {
        for value in ["", "=", "=1"] {
          expect_unknown(sample.send(planner(), "{name}{value}"), name)
        }
      }

      expect sample.send(anonymous(), "x").status() == 401
      is_forbidden = sample.send(net.ann.client, "").status() == 403
      expect sample.send(net.ann.client, "x").status() == if is_forbidden { 403 } else { 400 }
      expect all_rows() == before

      own = sample.takes.filter(it => it != "into")
      query = own.map(it => "{it}={if it == "after" { "" } else { "1" }}").join("&")
      expect sample.send(planner(), query).status() < 300
    }
  })
}

test "no request takes any other name, even beside its own" (drawn: List<Text>, value: Text) {
  set_time_limit(2m)
  names = drawn.first_items(3).filter(it => not names_in_use.has(it))
  with_server(() => {
    samples = add_samples(add_interchange())
    before = all_rows()
    for name in names {
      for sample in samples {
        var query = sample.takes.map(it => "{it}=1").join("&")
        url.add_param(edit query, name, value)
        reply = sample.send(planner(), query)

        // The library leaves out a `field` that's empty.
        if name.is_empty() { expect reply.status() == 400 } else { expect_unknown(reply, name) }
      }
    }

    expect all_rows() == before
  })
}

test "a repeat with a slip in its query isn't sent the first reply" {
  with_server(() => {
    (retrying, id) = (planner().with_header("idempotency-key", "k"), add_stop("A", 0))
    expect retrying.post("/stops/{id}/removal", "").status() == 200
    expect_unknown(retrying.post("/stops/{id}/removal?Into=1", ""), "Into")
  })
}
