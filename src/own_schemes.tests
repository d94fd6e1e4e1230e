// What an operator may read of schemes.
import json
import keys { KeyChecks }
import tasks
import server/scenarios { Reply, TestClient, kill, set_peer, start }
import ./connection_view { View }
import ./helpers {
  Line, Operator, Street, add_interchange, add_line, add_operator, add_pattern, add_scheme,
  add_stop, add_street, apply_scheme, calls_at, changes_json, client_of, connect, ids_at, merging,
  planner, remove_stop, removing, report_of, route_json, scheme_json, texts, with_old_schemes,
  with_server,
}
import ./rewrite { Change }

with scenarios
with Keys, KeyChecks = helpers.test_keys()

// North's 55 calls at A to F, and South's 71 at P, Q and R.
data Town {
  north: Operator,
  south: Operator,
  a: Int,
  b: Int,
  c: Int,
  d: Int,
  e: Int,
  f: Int,
  p: Int,
  q: Int,
  r: Int,
  line_55: Line,
  line_71: Line,
}

fn add_town() -> Town {
  (north, south) = (add_operator("North"), add_operator("South"))
  Street { a, b, c, d, e, f } = add_street()
  (p, q, r) = (add_stop("P", 0, 2000), add_stop("Q", 100, 2000), add_stop("R", 900, 2000))
  line_55 = add_line([a, b, c, d, e, f], code: "55", operator: north)
  line_71 = add_line([p, q, r], code: "71", operator: south)
  Town { north, south, a, b, c, d, e, f, p, q, r, line_55, line_71 }
}

fn Town.thinning(self) -> List<Change> { [merging(@b, @c), removing(@e)] }

fn make(changes: [Change]) -> Int {
  id = add_scheme(changes)
  expect apply_scheme(id).status() == 200
  id
}

fn listed(client: TestClient) -> List<Int> {
  page = client.get("/schemes")
  List.filled_by(page.int_at("items.size"), i => page.int_at("items.{i}.id"))
}

// The client lists the scheme, and reads it by its id, with just these changes.
fn expect_shown(client: TestClient, id: Int, changes: [Change]) {
  shown = "\{\"id\":{id},\"name\":\"Main street\",\"changes\":{changes_json(changes)},\"status\":\"made\"\}"
  expect client.get("/schemes/{id}").body == shown
  expect client.get("/schemes").contains(shown)
}

fn expect_hidden(client: TestClient, id: Int) {
  expect not listed(client).has(id)
  for suffix in ["", "/report"] {
    (hidden, missing) = (client.get("/schemes/{id}{suffix}"), client.get("/schemes/9999{suffix}"))
    expect hidden.status() == 404 and hidden.body == missing.body
  }
}

// One field of each item of a report's list.
fn fields(report: Reply, list: Str, field: Str) -> List<Text> {
  List.filled_by(report.int_at("{list}.size"), i => report.text_at("{list}.{i}.{field}"))
}

// The ends of a connection that are shown, and its gap and its walk if they are.
fn connection_at(report: Reply, path: Str) -> Text {
  view = json.decode<View>(report.json_at(path))
  var parts = List<Text>()
  if view.from is some(end) { parts.push("from {end.stop_id} {end.time}") }
  if view.to is some(end) { parts.push("to {end.stop_id} {end.time}") }
  if view.gap_seconds is some(seconds) { parts.push("gap {seconds}") }
  if view.walk_seconds is some(seconds) { parts.push("walk {seconds}") }
  parts.join(", ")
}

// ## Which schemes

test "an operator reads a scheme that changes its line once it's made, and not before" {
  with_server(() => {
    town = add_town()
    (north, id) = (town.north.client, add_scheme(town.thinning()))
    expect listed(north) == []
    expect_hidden(north, id)

    expect apply_scheme(id).status() == 200
    expect listed(north) == [id]
    expect_shown(north, id, town.thinning())

    Town { a, b, c, d, e, f, .. } = town
    report = report_of(north, id)
    expect fields(report, "changes", "stop_code") == ["B", "E"]
    expect ids_at(report, "patterns.0.after") == [a, c, d, f]
    expect calls_at(report, "trips.0.before") == "{b} 08:01, {c} 08:02, {d} 08:03, {e} 08:04"
    expect calls_at(report, "trips.0.after") == "{c} 08:02, {d} 08:03"
    expect report.body == report_of(planner(), id).body
  })
}

test "an operator can read a scheme from the moment that it's made, and not before" {
  set_time_limit(5m)
  with_server(() => {
    net = add_interchange()
    id = add_scheme([merging(net.b, net.c)])
    paths: List<Text> = ["/schemes", "/schemes/{id}", "/schemes/{id}/report"]
    set_peer("sql", :slow(200ms))
    (made, seen) = tasks.all(
      () => apply_scheme(id),
      () => tasks.map_index(paths.size, i => {
        var sightings = Set<Bool>()
        until = Clock.now() + 15s
        while Clock.now() < until {
          // Her stop goes just as the scheme is made.
          had_gone = net.ann.client.get("/stops/{net.b}").status() == 404
          is_shown = net.ann.client.get(paths[i]).contains("merge")
          has_gone = net.ann.client.get("/stops/{net.b}").status() == 404
          expect if is_shown { has_gone } else { not had_gone }
          sightings.add(is_shown)
        }

        sightings
      }),
    )

    expect made.status() == 200 and seen.all(it => it.size == 2)
  })
}

test "each operator lists only the schemes that changed its own lines" {
  with_server(() => {
    town = add_town()
    (north, south) = (town.north.client, town.south.client)
    first = make(town.thinning())
    expect listed(south) == []
    expect_hidden(south, first)

    (second, third) = (make([removing(town.q)]), make([removing(add_stop("Z", 0))]))
    expect listed(north) == [first] and listed(south) == [second]
    expect listed(planner()) == [first, second, third]
    for id in [second, third] { expect_hidden(north, id) }
  })
}

test "a scheme that was refused is still a hidden draft" {
  with_server(() => {
    town = add_town()
    id = add_scheme([removing(town.e), merging(town.b, town.d)])
    expect apply_scheme(id).status() == 409
    expect_hidden(town.north.client, id)
  })
}

test "an operator can't post, delete or apply a scheme" {
  with_server(() => {
    town = add_town()
    (north, made, draft) =
      (town.north.client, make(town.thinning()), add_scheme([removing(town.d)]))
    expect north.post("/schemes", scheme_json(changes_json([removing(town.d)]))).status() == 403
    for id in [made, draft] {
      expect north.delete("/schemes/{id}").status() == 403
      expect north.post("/schemes/{id}/apply", "").status() == 403
    }

    expect planner().get("/schemes/{draft}").text_at("status") == "draft"
  })
}

test "hidden schemes take no room on an operator's page" {
  set_time_limit(2m)
  with_server(() => {
    town = add_town()
    for _ in 0..250 { _ = add_scheme([removing(town.d)]) }
    id = make(town.thinning())
    shown = planner().get("/schemes/{id}").body
    expect town.north.client.get("/schemes").body == "\{\"items\":[{shown}]\}"
  })
}

test "an operator's list pages by id, whichever scheme was made first" {
  with_server(() => {
    town = add_town()
    north = town.north.client
    ids = [town.b, town.q, town.d].map(stop => add_scheme([removing(stop)]))
    for id in reverse ids { expect apply_scheme(id).status() == 200 }
    _ = add_scheme([removing(town.e)])

    page = north.get("/schemes?limit=1")
    expect page.json_at("items") == "[{north.get("/schemes/{ids[0]}").body}]"
    expect north.get("/schemes?limit=1&after={page.text_at("next")}").body
      == "\{\"items\":[{north.get("/schemes/{ids[2]}").body}]\}"
  })
}

test "a scheme goes with its route to another operator, and outlasts all but the route" {
  with_server(() => {
    town = add_town()
    (north, south, line) = (town.north.client, town.south.client, town.line_55)
    id = make(town.thinning())
    expect planner().put("/routes/{line.route}", route_json("55", town.south.id)).status() == 200
    expect_hidden(north, id)

    expect planner().delete("/trips/{line.trip}").status() == 204
    expect planner().delete("/patterns/{line.pattern}").status() == 204
    expect_shown(south, id, town.thinning())
    expect report_of(south, id).body == report_of(planner(), id).body

    expect planner().delete("/routes/{line.route}").status() == 204
    expect_hidden(south, id)
    expect_shown(planner(), id, town.thinning())
  })
}

test "a pattern with no trips counts, even if it's united into another" {
  with_server(() => {
    town = add_town()
    Town { a, b, c, d, e, f, .. } = town
    (north, x) = (town.north.client, add_stop("X", 100, 20))
    second = add_pattern(town.line_55.route, [a, x, b, c, d, e, f])
    id = make([removing(x)])
    expect listed(north) == [id]

    (list, report) = (north.get("/schemes"), report_of(north, id))
    expect report.json_at("trips") == "[]" and fields(report, "patterns", "id") == ["{second}"]
    expect ids_at(report, "patterns.0.after") == [a, b, c, d, e, f]
    expect report.int_at("patterns.0.united_into") == town.line_55.pattern

    expect remove_stop(d).status() == 200
    expect planner().delete("/trips/{town.line_55.trip}").status() == 204
    kill()
    start([])
    expect north.get("/schemes").body == list.body and report_of(north, id).body == report.body
  })
}

// ## Its own part

test "an operator sees all of a connection between two of its own lines" {
  with_server(() => {
    town = add_town()
    (north, b, c) = (town.north.client, town.b, town.c)
    line_56 =
      add_line([b, add_stop("G", 100, 900)], start: "08:05", code: "56", operator: town.north)
    _ = connect((town.line_55.trip, b), (line_56.trip, b))
    id = make([merging(b, c)])
    expect listed(north) == [id]

    report = report_of(north, id)
    expect fields(report, "patterns", "id") == ["{town.line_55.pattern}", "{line_56.pattern}"]
    expect fields(report, "trips", "code") == ["55", "56"]
    expect report.int_at("moved_connections.size") == 1
    expect connection_at(report, "moved_connections.0.before")
      == "from {b} 08:01:00, to {b} 08:05:00, gap 240, walk 0"
    expect connection_at(report, "moved_connections.0.after")
      == "from {c} 08:02:00, to {c} 08:05:00, gap 180, walk 0"
  })
}

test "an operator sees only its own end of a connection with another's line, and only if it moved" {
  with_server(() => {
    town = add_town()
    Town { b, c, d, p, .. } = town
    line_72 = add_line([b, p], start: "08:09", code: "72", operator: town.south)
    (both_move, one_moves) = (
      connect((town.line_55.trip, b), (line_72.trip, b)),
      connect((town.line_55.trip, d), (line_72.trip, b)),
    )

    id = make([merging(b, c)])
    north = report_of(town.north.client, id)
    expect fields(north, "patterns", "id") == ["{town.line_55.pattern}"]
    expect fields(north, "trips", "code") == ["55"]
    expect fields(north, "moved_connections", "after.id") == ["{both_move}"]
    expect connection_at(north, "moved_connections.0.before") == "from {b} 08:01:00"
    expect connection_at(north, "moved_connections.0.after") == "from {c} 08:02:00"

    south = report_of(town.south.client, id)
    expect fields(south, "trips", "code") == ["72"]
    expect fields(south, "moved_connections", "after.id") == ["{both_move}", "{one_moves}"]
    expect connection_at(south, "moved_connections.1.before") == "to {b} 08:09:00"
    expect south.json_at("moved_connections.1.after")
      == town.south.client.get("/connections/{one_moves}").body
  })
}

test "an end on a line that the scheme left alone stays its operator's, even once that's deleted" {
  with_server(() => {
    town = add_town()
    (north, b, c, g) = (town.north.client, town.b, town.c, add_stop("G", 150))
    onward = [town.north, town.south].map(
      it => add_line([g, town.p], start: "08:09", code: "56", operator: it)
    )
    links = onward.map(line => connect((town.line_55.trip, b), (line.trip, g)))
    id = make([merging(b, c)])
    expect_hidden(town.south.client, id)

    report = report_of(north, id)
    expect connection_at(report, "moved_connections.0.after")
      == "from {c} 08:02:00, to {g} 08:09:00, gap 420, walk 50"
    expect connection_at(report, "moved_connections.1.after") == "from {c} 08:02:00"

    for link in links {
      expect planner().delete("/connections/{link}").status() == 204
    }

    for line in onward + [town.line_55] {
      expect planner().delete("/trips/{line.trip}").status() == 204
      expect planner().delete("/patterns/{line.pattern}").status() == 204
    }

    expect report_of(north, id).body == report.body

    // Once the route has passed to South, so has that end.
    expect planner().put("/routes/{onward[0].route}", route_json("56", town.south.id)).status()
      == 200
    expect connection_at(report_of(north, id), "moved_connections.0.after") == "from {c} 08:02:00"
  })
}

test "of a scheme on several operators' lines, each sees the changes to its own" {
  with_server(() => {
    town = add_town()
    (x, unused) = (add_stop("X", 210), add_stop("Z", 0))
    _ = add_line([town.p, x, town.b], code: "72", operator: town.south)
    (of_both, of_north) = (merging(town.b, town.c), removing(town.e))

    // X is merged into a stop of North's, but that does nothing to North's line.
    (into_c, of_south) = (merging(x, town.c), removing(town.q))
    changes = [of_north, into_c, removing(unused), of_both, of_south]
    id = make(changes)
    expect_shown(town.north.client, id, [of_north, of_both])
    expect_shown(town.south.client, id, [into_c, of_both, of_south])
    expect_shown(planner(), id, changes)
    expect fields(report_of(town.north.client, id), "changes", "stop_code") == ["E", "B"]
    expect fields(report_of(town.south.client, id), "changes", "stop_code") == ["X", "B", "Q"]
  })
}

// ## Schemes that an older build made

test "an operator reads the schemes that an older build made" {
  with_old_schemes(() => {
    (north, south) = (client_of("North", 2), client_of("South", 3))
    expect listed(north) == [1] and listed(south) == [2]
    expect_shown(north, 1, [merging(2, 3), removing(5)])
    for id in [2, 3] { expect_hidden(north, id) }

    kept = texts("select report from scheme where report is not null order by id")
    for id in [1, 2] { expect report_of(planner(), id).body == kept[id - 1] }
    expect report_of(north, 1).body == kept[0]

    // The second is with a trip that was deleted before the upgrade, and the third is with North's.
    report = report_of(south, 2)
    expect List.filled_by(3, i => connection_at(report, "moved_connections.{i}.after"))
      == ["from 9 08:02:00, to 9 09:00:00, gap 3480, walk 0", "from 9 08:02:00", "from 9 08:02:00"]
  })
}
