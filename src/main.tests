// Tests of the server as a whole.
import sql
import tasks
import server/access_test { Customer }
import server/db
import server/request_search
import server/scenarios { anonymous, set_peer, wait }
import server/test_db
import server/two_worlds
import ./helpers {
  add_interchange, add_operator, add_pattern, add_route, add_scheme, add_stop, add_trip, all_rows,
  apply_scheme, changes_json, connect, connection_json, create, merge_stop, merging, network_rows,
  pattern_json, planner, remove_stop, removing, retime, route_json, scheme_json, stop_json,
  trip_json, with_server,
}

with scenarios
with Keys, KeyChecks = helpers.test_keys()

test "only planners hand out tokens, and a new token ends the last one" {
  with_server(() => {
    operator = add_operator("ann")
    path = "/accounts/{operator.id}/token"
    expect anonymous().post(path, "").status() == 401
    expect operator.client.post(path, "").status() == 403
    expect planner().post(path, "").status() == 201
    expect operator.client.post(path, "").status() == 401
  })
}

// ## Several planners at once
// In each of these, either change is allowed alone, and the two together would break a rule.

fn expect_one_refused(first: fn() -> Int, second: fn() -> Int) {
  statuses =
    simulate(only: [], () => tasks.map_index(2, i => if i == 0 { first() } else { second() }))
  expect statuses.count(status => status < 300) == 1
  expect statuses.count(status => status == 409) == 1
}

test "two removals at once don't leave a trip with one call" {
  with_server(() => {
    net = add_interchange()
    expect remove_stop(net.a).status() == 200
    expect_one_refused(() => remove_stop(net.b).status(), () => remove_stop(net.d).status())
    expect planner().get("/trips/{net.feeder}").int_at("calls.size") == 2
  })
}

test "a merge and a new promise at once don't leave it too tight" {
  with_server(() => {
    net = add_interchange()
    body = connection_json((net.feeder, net.b), (net.onward, net.x), extra: 80)
    farther = add_stop("Z", 300)
    statuses = simulate(only: [], () => tasks.map_index(2, i => {
      if i == 0 {
        merge_stop(net.x, farther).status()
      } else {
        planner().post("/connections", body).status()
      }
    }))

    // If the merge comes first, the promise names a stop that's gone.
    expect statuses == [200, 400] or statuses == [409, 201]
  })
}

test "a merge and a retiming at once don't leave a connection too tight" {
  with_server(() => {
    net = add_interchange()
    _ = connect((net.feeder, net.b), (net.onward, net.x))
    expect_one_refused(
      () => merge_stop(net.b, net.c).status(),
      () => retime(net.onward, "{net.x} 08:04, {net.y} 08:15").status(),
    )
  })
}

test "two merges at once don't join opposite stops by way of a third" {
  with_server(() => {
    (north, east, south) =
      (add_stop("N", 0, bearing: 0), add_stop("E", 0), add_stop("S", 0, bearing: 180))
    expect_one_refused(
      () => merge_stop(north, east).status(),
      () => merge_stop(south, east).status(),
    )
  })
}

test "a merge and a new pattern at once don't turn a bus back" {
  with_server(() => {
    (a, b, c) = (add_stop("A", 0), add_stop("B", 100), add_stop("C", 200))
    route = add_route("1", add_operator("ann"))
    statuses = simulate(only: [], () => tasks.map_index(2, i => {
      if i == 0 {
        merge_stop(a, c).status()
      } else {
        planner().post("/patterns", pattern_json(route, [a, b, c])).status()
      }
    }))

    // If the merge comes first, the pattern names a stop that's gone.
    expect statuses == [200, 400] or statuses == [409, 201]
  })
}

test "a removal and a new pattern at once don't leave two that are identical" {
  with_server(() => {
    (a, b, c) = (add_stop("A", 0), add_stop("B", 100), add_stop("C", 200))
    route = add_route("1", add_operator("ann"))
    _ = add_pattern(route, [a, b, c])
    statuses = simulate(only: [], () => tasks.map_index(2, i => {
      if i == 0 {
        remove_stop(b).status()
      } else {
        planner().post("/patterns", pattern_json(route, [a, c])).status()
      }
    }))

    // If the pattern comes first, the removal unites the two.
    expect statuses == [200, 409] or statuses == [200, 201]
    expect planner().get("/patterns").int_at("items.size") == 1
  })
}

test "a scheme that two planners apply at once is made once" {
  with_server(() => {
    net = add_interchange()
    id = add_scheme([merging(net.b, net.c), removing(net.a)])
    replies = simulate(only: [], () => tasks.map_index(2, _ => apply_scheme(id)))
    expect replies.map(it => it.status()).sorted() == [200, 409]
    expect replies.any(it => it.status() == 409 and it.text_at("code") == "already_made")
  })
}

test "a scheme that's applied and deleted at once is either kept or never made" {
  with_server(() => {
    net = add_interchange()
    id = add_scheme([merging(net.b, net.c), removing(net.a)])
    before = network_rows()
    statuses = simulate(only: [], () => tasks.map_index(2, i => {
      if i == 0 { apply_scheme(id).status() } else { planner().delete("/schemes/{id}").status() }
    }))

    is_kept = planner().get("/schemes/{id}").status() == 200
    expect statuses == if is_kept { [200, 409] } else { [404, 204] }
    expect is_kept == (network_rows() != before)
  })
}

test "two schemes at once don't leave a trip with one call" {
  with_server(() => {
    net = add_interchange()
    first = add_scheme([merging(net.b, net.c), removing(net.a)])
    second = add_scheme([removing(net.d)])
    expect_one_refused(() => apply_scheme(first).status(), () => apply_scheme(second).status())
  })
}

// ## A long change among short ones
// A slow database makes a change take seconds, as one at a busy stop does.

test "a slow merge is made while another planner keeps retiming one of its trips" {
  with_server(() => {
    net = add_interchange()
    set_peer("sql", :slow(200ms))
    (merged, _) = tasks.all(
      () => merge_stop(net.b, net.c),
      () => {
        for i in 0..60 {
          calls = "{net.a} 07:{i.zero_pad(2)}, {net.b} 08:02, {net.c} 08:03, {net.d} 08:04"
          if retime(net.feeder, calls).status() != 200 { break }
        }
      },
    )

    expect merged.status() == 200
  })
}

type LongChange = merge | removal | scheme | moved_stop
type QuickEdit = new_stop | new_trip | new_connection | renamed_stop

test "no change fails because another planner keeps working" {
  set_time_limit(5m)
  (change, other) = (each(LongChange.all), each(QuickEdit.all))
  with_server(() => {
    net = add_interchange()
    pattern = add_pattern(net.route, [net.a, net.c, net.d])
    trip = trip_json(pattern, "{net.a} 09:00, {net.c} 09:02, {net.d} 09:04")
    set_peer("sql", :slow(200ms))
    (changed, _) = tasks.all(
      () => match change {
        :merge => merge_stop(net.b, net.c)
        :removal => remove_stop(net.b)
        :scheme => apply_scheme(add_scheme([merging(net.b, net.c)]))
        :moved_stop => planner().put("/stops/{net.c}", stop_json("C", 530))
      },
      () => {
        for i in 0..25 {
          reply = match other {
            :new_stop => planner().post("/stops", stop_json("N{i}", 0))
            :new_trip => planner().post("/trips", trip)
            :new_connection => planner()
              .post("/connections", connection_json((net.feeder, net.c), (net.onward, net.x)))
            :renamed_stop => planner().put("/stops/{net.c}", stop_json("C{i}", 540))
          }

          expect reply.status() < 300
        }
      },
    )

    expect changed.status() == 200
  })
}

test "reads and previews don't wait for a change" {
  with_server(() => {
    net = add_interchange()
    set_peer("sql", :slow(200ms))
    (_, statuses) = tasks.all(
      () => {
        // The removal is last in the queue, so a read that waited its turn would find no stop.
        _ = tasks.all(
          () => tasks.map_index(6, i => add_stop("N{i}", 0)),
          () => {
            wait(1s)
            expect remove_stop(net.b).status() == 200
          },
        )
      },
      () => {
        wait(2s)
        [net.ann.client.get("/stops/{net.b}"), planner().get("/stops/{net.b}/removal-preview")].map(
          it => it.status()
        )
      },
    )

    expect statuses == [200, 200]
  })
}

test "nobody sees a scheme half made" {
  set_time_limit(5m)
  with_server(() => {
    net = add_interchange()
    _ = connect((net.feeder, net.b), (net.onward, net.x))
    id = add_scheme([merging(net.b, net.c), removing(net.a)])
    other = add_scheme([merging(net.x, net.c), removing(net.d)])
    paths: List<Text> = [
      "/stops",
      "/patterns",
      "/trips",
      "/connections",
      "/schemes/{id}/report",
      "/schemes/{other}/report",
    ]

    before = paths.map(path => planner().get(path).body)
    set_peer("sql", :slow(200ms))
    (made, seen) = tasks.all(
      () => apply_scheme(id),
      () => tasks.map_index(paths.size, i => {
        var bodies = Set<Text>()
        until = Clock.now() + 15s
        while Clock.now() < until { bodies.add(planner().get(paths[i]).body) }
        bodies
      }),
    )

    // Each reader was there both before and after, and saw nothing else.
    expect made.status() == 200
    for i, path in paths {
      expect seen[i] == Set.of([copy before[i], planner().get(path).body])
    }
  })
}

test "an operator can read a scheme from the moment that it's made, and not before" {
  set_time_limit(5m)
  with_server(() => {
    net = add_interchange()
    id = add_scheme([merging(net.b, net.c)])
    paths: List<Text> = ["/schemes", "/schemes/{id}", "/schemes/{id}/report"]
    set_peer("sql", :slow(200ms))
    (made, seen) = tasks.all(
      () => apply_scheme(id),
      () => tasks.map_index(paths.size, i => {
        var sightings = Set<Bool>()
        until = Clock.now() + 15s
        while Clock.now() < until {
          // Her stop goes just as the scheme is made.
          had_gone = net.ann.client.get("/stops/{net.b}").status() == 404
          is_shown = net.ann.client.get(paths[i]).contains("merge")
          has_gone = net.ann.client.get("/stops/{net.b}").status() == 404
          expect if is_shown { has_gone } else { not had_gone }
          sightings.add(is_shown)
        }

        sightings
      }),
    )

    expect made.status() == 200 and seen.all(it => it.size == 2)
  })
}

// ## The database's own rules

// Sends a statement that no handler would, which the named rule has to refuse.
fn expect_broken(rule: Str, statement: sql.Statement) {
  with db.Pool = db.new_pool(), Db = test_db.of_scene() {
    complaint = db.transaction(tx => {
      tx.execute(statement)
      copy "it was saved"
    }) catch e {
      if e.cause is :constraint(name) | :duplicate(name) { copy name } else { "{e}" }
    }

    expect complaint.contains(rule)
  }
}

test "the database itself refuses a write that breaks a rule" {
  with_server(() => {
    net = add_interchange()
    _ = connect((net.feeder, net.b), (net.onward, net.x), extra: 80)
    unused = add_pattern(net.route, [net.a, net.d])
    other_end = add_pattern(net.route, [net.a, net.c])
    longer = add_pattern(net.route, [net.a, net.d, net.a])
    inbound = add_pattern(net.route, [net.a, net.d], "inbound")
    other_route = add_pattern(add_route("3", net.ann), [net.a, net.d])
    _ = add_pattern(net.route, [net.d, net.a])
    expect apply_scheme(add_scheme([removing(add_stop("Z", 0))])).status() == 200
    before = all_rows()

    expect_broken("times_run_forward", "update trip set arrivals[2] = 0")
    expect_broken("times_run_forward", "update trip set departures[1] = 0")
    expect_broken(
      "pattern_has_two_calls",
      "delete from pattern_call where pattern_id = {unused} and position = 1",
    )
    expect_broken("trip_times_each_call", "delete from pattern_call where position = 3")

    expect_broken(
      "pattern_has_no_repeat",
      "update pattern_call set stop_id = {net.a} where pattern_id = {unused}",
    )

    expect_broken("pattern_has_no_repeat", "insert into pattern_call values ({unused}, 2, {net.d})")

    // Each of these would make a pattern identical to `unused`.
    twins = "route_has_distinct_patterns"
    expect_broken(
      twins,
      "update pattern_call set stop_id = {net.d} where pattern_id = {other_end} and position = 1",
    )
    expect_broken(twins, "delete from pattern_call where pattern_id = {longer} and position = 2")
    expect_broken(twins, "update pattern set direction = 'outbound' where id = {inbound}")
    expect_broken(
      twins,
      "update pattern set direction = 'outbound', stops_hash = null where id = {inbound}",
    )
    expect_broken(twins, "update pattern set route_id = {net.route} where id = {other_route}")

    expect_broken("made_scheme_is_final", "update scheme set report = '[]'")
    expect_broken("made_scheme_is_final", "update scheme set report = null")
    expect_broken("made_scheme_is_kept", "delete from scheme")

    walk = "connection_can_be_walked"
    expect_broken(walk, "update trip set pattern_id = {unused} where id = {net.onward}")
    expect_broken(walk, "update stop set northing = northing + 1 where id = {net.x}")
    expect_broken(
      walk,
      "update trip set arrivals[2] = arrivals[2] + 1, departures[2] = departures[2] + 1",
    )
    expect_broken(walk, "update stop set easting = easting + 1 where id = {net.b}")
    expect_broken(
      walk,
      "update trip set arrivals[1] = 0, departures[1] = 0 where id = {net.onward}",
    )
    expect_broken(walk, "update pattern_call set stop_id = {net.a} where stop_id = {net.x}")
    expect_broken(walk, "update pattern_call set stop_id = {net.y} where stop_id = {net.b}")
    expect_broken(walk, "update connection set extra_walk_seconds = 81")
    expect_broken(walk, "update connection set from_position = 4")
    expect_broken(walk, "update connection set to_position = -1")
    expect_broken(walk, "insert into connection values (9, {net.feeder}, 2, {net.onward}, 0, 11)")
    expect all_rows() == before
  })
}

// Each statement is allowed alone, and both are sent before either is committed.
fn expect_one_saved(first: sql.Statement, second: sql.Statement) {
  with db.Pool = db.new_pool(), Db = test_db.of_scene() {
    are_saved = tasks.map_index(2, i => {
      db.transaction_no_retry(tx => {
        _ = tx.execute_and_count(if i == 0 { first } else { second })
        wait(100ms)
        tx.execute("set constraints all immediate")
        _ = tx.one<Int>("select 1")
        wait(100ms)
        true
      }) catch _ {
        false
      }
    })

    expect are_saved.count(it => it) == 1
  }
}

test "the database keeps its rules when other programs' writes overlap" {
  with_server(() => {
    net = add_interchange()
    _ = connect((net.feeder, net.b), (net.onward, net.x), extra: 79)
    expect_one_saved(
      "update stop set easting = easting + 1 where id = {net.b}",
      "update connection set extra_walk_seconds = 80",
    )

    (one, other) = (add_pattern(net.route, [net.a, net.b]), add_pattern(net.route, [net.a, net.c]))
    expect_one_saved(
      "update pattern_call set stop_id = {net.d} where pattern_id = {one} and position = 1",
      "update pattern_call set stop_id = {net.d} where pattern_id = {other} and position = 1",
    )

    last = add_pattern(net.route, [net.x, net.y])
    expect_one_saved(
      "update pattern_call set stop_id = {net.a} where pattern_id = {last} and position = 0",
      "update pattern_call set stop_id = {net.a} where pattern_id = {last} and position = 1",
    )
  })
}

// ## Every request, from every caller

// An operator with two routes of its own that connect, and stops that can be merged and removed.
fn set_up_operator(name: Str) -> Customer {
  operator = add_operator(name)
  ids = List.filled_by(6, i => add_stop("{name} {i}", i * 10))
  [a, b, c, d, e, spare] = ids else panic("there are six")
  route = add_route("{name} 1", operator)
  feeder = add_trip(
    add_pattern(route, [a, b, c, d, e]),
    "{a} 08:00, {b} 08:01, {c} 08:02, {d} 08:03, {e} 08:04",
    name,
  )
  onward = add_trip(
    add_pattern(add_route("{name} 2", operator), [c, a], "inbound"),
    "{c} 08:09, {a} 08:10",
    name,
  )
  for stop in [b, c] { _ = connect((feeder, stop), (onward, c)) }
  expect planner().get("/stops/{spare}/merge-preview?into={a}").status() == 200
  expect merge_stop(spare, a).status() == 200
  expect remove_stop(add_stop("{name} unused", 0)).status() == 200
  _ = add_scheme([merging(d, e), removing(b)])
  _ = add_scheme([removing(d)])
  expect apply_scheme(add_scheme([removing(add_stop("{name} thinned", 0))])).status() == 200
  expect retime(onward, "{c} 08:08, {a} 08:10").status() == 200
  for list in ["/stops", "/routes", "/patterns", "/trips", "/connections"] {
    _ = operator.client.get("{list}?after={operator.client.get("{list}?limit=1").text_at("next")}")
  }

  Customer {
    people: [operator.client],
    staff: [planner()],
    staff_only: [
      "POST PUT DELETE /*", "/accounts/*", "/stops/:id/merge-preview", "/stops/:id/removal-preview",
    ],
  }
}

// The same, with two pages of schemes to read. The search below is far slower with these.
fn set_up_reader(name: Str) -> Customer {
  customer = set_up_operator(name)
  client = customer.people[0]
  route = client.get("/routes").int_at("items.0.id")
  ends = client.get("/stops")
  for i in 0..2 {
    thinned = add_stop("{name} thinned {i}", 0)
    _ = add_pattern(route, [ends.int_at("items.0.id"), thinned, ends.int_at("items.1.id")])
    body = scheme_json(changes_json([removing(thinned)]), name)
    expect apply_scheme(create("/schemes", body)).status() == 200
  }

  _ = client.get("/schemes?after={client.get("/schemes?limit=1").text_at("next")}")
  customer
}

// This finds each request by itself, including any that's added later.
test "an operator reads only its own lines, and changes nothing" {
  set_time_limit(10m)
  access_test.run(with_server, set_up_reader)
}

// Something that a planner does to Bo's lines alone.
type Secret =
  | new_route
  | new_pattern
  | new_trip
  | new_connection
  | retiming
  | moved_stop
  | merge
  | scheme

// Ann's feeder connects with Bo's trip, and Bo's second line calls at one of her stops. No reply to
// her may differ by a byte, so this also covers counts, pages and refusals.
test "an operator can't tell what happens to another's lines, even one that it connects with" {
  set_time_limit(10m)
  secret = each(Secret.all)
  two_worlds.run(with_server, worlds => {
    net = add_interchange()
    _ = connect((net.feeder, net.b), (net.onward, net.x))
    (route, near) = (add_route("3", net.bo), add_stop("Z", 390))
    pattern = add_pattern(route, [net.d, net.y])
    trip = add_trip(pattern, "{net.d} 07:00, {net.y} 07:10")

    _ = worlds.secretly(owner: net.bo.client, outsiders: [net.ann.client, anonymous()], () => {
      reply = match secret {
        :new_route => planner().post("/routes", route_json("4", net.bo.id))
        :new_pattern => planner().post("/patterns", pattern_json(route, [net.a, near]))
        :new_trip => planner().post("/trips", trip_json(pattern, "{net.d} 09:00, {net.y} 09:10"))
        :new_connection =>
          planner().post("/connections", connection_json((trip, net.d), (net.onward, net.x)))
        :retiming => retime(net.onward, "{net.x} 08:06, {net.y} 08:15")
        :moved_stop => planner().put("/stops/{net.x}", stop_json("X", 410))
        :merge => merge_stop(net.x, near)
        :scheme => apply_scheme(add_scheme([merging(net.x, near)]))
      }

      expect reply.status() < 300
      reply
    })
  })
}

// The scheme also merges Bo's end of their connection, or else it doesn't.
test "an operator can't tell what a scheme that it reads did to another's lines" {
  set_time_limit(10m)
  does_own_end_move = each(false, true)
  two_worlds.run(with_server, worlds => {
    net = add_interchange()
    _ = connect((net.feeder, net.b), (net.onward, net.x))
    own = if does_own_end_move { merging(net.b, net.c) } else { removing(net.d) }
    other = merging(net.x, add_stop("Z", 410))
    _ = worlds.secretly_either(
      owner: net.bo.client,
      outsiders: [net.ann.client],
      () => apply_scheme(add_scheme([other, own])),
      () => apply_scheme(add_scheme([own])),
    )

    expect net.ann.client.get("/schemes/1/report").status() == 200
    worlds.also_get(["/schemes/1", "/schemes/1/report"])
  })
}

test "no sequence of a planner's requests gets a 500" (seed: request_search.Seed) {
  set_time_limit(10m)
  request_search.run(with_server, seed, set_up_planner, requests: 200)
}

fn set_up_planner(name: Str) -> Customer {
  _ = set_up_operator(name)
  Customer { people: [planner()] }
}
