// Every request, from every caller. These tests find the requests by themselves, including any
// that's added later. The tests of each kind of row say what an operator reads of it.
import keys { KeyChecks }
import server/access_test { Customer }
import server/request_search
import server/scenarios { anonymous }
import server/two_worlds
import ./helpers {
  add_interchange, add_operator, add_pattern, add_route, add_scheme, add_stop, add_trip,
  apply_scheme, changes_json, connect, connection_json, create, merge_stop, merging, pattern_json,
  planner, remove_stop, removing, retime, route_json, scheme_json, stop_json, trip_json,
  with_server,
}

with scenarios
with Keys, KeyChecks = helpers.test_keys()

// An operator with two routes of its own that connect, and stops that can be merged and removed.
fn set_up_operator(name: Str) -> Customer {
  operator = add_operator(name)
  ids = List.filled_by(6, i => add_stop("{name} {i}", i * 10))
  [a, b, c, d, e, spare] = ids else panic("there are six")
  route = add_route("{name} 1", operator)
  feeder = add_trip(
    add_pattern(route, [a, b, c, d, e]),
    "{a} 08:00, {b} 08:01, {c} 08:02, {d} 08:03, {e} 08:04",
    name,
  )
  onward = add_trip(
    add_pattern(add_route("{name} 2", operator), [c, a], "inbound"),
    "{c} 08:09, {a} 08:10",
    name,
  )
  for stop in [b, c] { _ = connect((feeder, stop), (onward, c)) }
  expect planner().get("/stops/{spare}/merge-preview?into={a}").status() == 200
  expect merge_stop(spare, a).status() == 200
  expect remove_stop(add_stop("{name} unused", 0)).status() == 200
  _ = add_scheme([merging(d, e), removing(b)])
  _ = add_scheme([removing(d)])
  expect apply_scheme(add_scheme([removing(add_stop("{name} thinned", 0))])).status() == 200
  expect retime(onward, "{c} 08:08, {a} 08:10").status() == 200
  for list in ["/stops", "/routes", "/patterns", "/trips", "/connections"] {
    _ = operator.client.get("{list}?after={operator.client.get("{list}?limit=1").text_at("next")}")
  }

  Customer {
    people: [operator.client],
    staff: [planner()],
    staff_only: [
      "POST PUT DELETE /*", "/accounts/*", "/stops/:id/merge-preview", "/stops/:id/removal-preview",
    ],
  }
}

// The same, with two pages of schemes to read. The search below is far slower with these.
fn set_up_reader(name: Str) -> Customer {
  customer = set_up_operator(name)
  client = customer.people[0]
  route = client.get("/routes").int_at("items.0.id")
  ends = client.get("/stops")
  for i in 0..2 {
    thinned = add_stop("{name} thinned {i}", 0)
    _ = add_pattern(route, [ends.int_at("items.0.id"), thinned, ends.int_at("items.1.id")])
    body = scheme_json(changes_json([removing(thinned)]), name)
    expect apply_scheme(create("/schemes", body)).status() == 200
  }

  _ = client.get("/schemes?after={client.get("/schemes?limit=1").text_at("next")}")
  customer
}

test "an operator reads only its own lines, and changes nothing" {
  set_time_limit(10m)
  access_test.run(with_server, set_up_reader)
}

// Something that a planner does to Bo's lines alone.
type Secret =
  | new_route
  | new_pattern
  | new_trip
  | new_connection
  | retiming
  | moved_stop
  | merge
  | scheme

// Ann's feeder connects with Bo's trip, and Bo's second line calls at one of her stops. No reply to
// her may differ by a byte, so this also covers counts, pages and refusals.
test "an operator can't tell what happens to another's lines, even one that it connects with" {
  set_time_limit(10m)
  secret = each(Secret.all)
  two_worlds.run(with_server, worlds => {
    net = add_interchange()
    _ = connect((net.feeder, net.b), (net.onward, net.x))
    (route, near) = (add_route("3", net.bo), add_stop("Z", 390))
    pattern = add_pattern(route, [net.d, net.y])
    trip = add_trip(pattern, "{net.d} 07:00, {net.y} 07:10")

    _ = worlds.secretly(owner: net.bo.client, outsiders: [net.ann.client, anonymous()], () => {
      reply = match secret {
        :new_route => planner().post("/routes", route_json("4", net.bo.id))
        :new_pattern => planner().post("/patterns", pattern_json(route, [net.a, near]))
        :new_trip => planner().post("/trips", trip_json(pattern, "{net.d} 09:00, {net.y} 09:10"))
        :new_connection =>
          planner().post("/connections", connection_json((trip, net.d), (net.onward, net.x)))
        :retiming => retime(net.onward, "{net.x} 08:06, {net.y} 08:15")
        :moved_stop => planner().put("/stops/{net.x}", stop_json("X", 410))
        :merge => merge_stop(net.x, near)
        :scheme => apply_scheme(add_scheme([merging(net.x, near)]))
      }

      expect reply.status() < 300
      reply
    })
  })
}

// The scheme also merges Bo's end of their connection, or else it doesn't.
test "an operator can't tell what a scheme that it reads did to another's lines" {
  set_time_limit(10m)
  does_own_end_move = each(false, true)
  two_worlds.run(with_server, worlds => {
    net = add_interchange()
    _ = connect((net.feeder, net.b), (net.onward, net.x))
    own = if does_own_end_move { merging(net.b, net.c) } else { removing(net.d) }
    other = merging(net.x, add_stop("Z", 410))
    _ = worlds.secretly_either(
      owner: net.bo.client,
      outsiders: [net.ann.client],
      () => apply_scheme(add_scheme([other, own])),
      () => apply_scheme(add_scheme([own])),
    )

    expect net.ann.client.get("/schemes/1/report").status() == 200
    worlds.also_get(["/schemes/1", "/schemes/1/report"])
  })
}

test "no sequence of a planner's requests gets a 500" (seed: request_search.Seed) {
  set_time_limit(10m)
  request_search.run(with_server, seed, set_up_planner, requests: 200)
}

fn set_up_planner(name: Str) -> Customer {
  _ = set_up_operator(name)
  Customer { people: [planner()] }
}
