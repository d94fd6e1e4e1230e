import keys { KeyChecks }
import tasks
import server/scenarios { Reply, kill, set_peer, start }
import ./helpers {
  Street, add_interchange, add_line, add_operator, add_pattern, add_route, add_scheme, add_stop,
  add_street, add_trip, all_rows, apply_scheme, calls_at, calls_of, changes_json, client_of,
  connect, create, ids_at, merge_stop, merging, network_rows, planner, remove_stop, removing,
  report_of, scheme_json, stop_json, with_server,
}
import ./rewrite { Change }

with scenarios
with Keys, KeyChecks = helpers.test_keys()

fn status_of(id: Int) -> Text { planner().get("/schemes/{id}").text_at("status") }

fn expect_made(id: Int) {
  preview = report_of(planner(), id)
  made = apply_scheme(id)
  expect made.status() == 200 and made.body == preview.body
  expect status_of(id) == "made" and report_of(planner(), id).body == made.body
}

fn expect_refused(id: Int, code: Str) {
  before = all_rows()
  refused = apply_scheme(id)
  expect refused.status() == 409 and refused.text_at("code") == code
  expect refused.json_at("details") == report_of(planner(), id).body
  expect status_of(id) == "draft" and all_rows() == before
}

// ## Drafts

test "a draft is saved, listed and dropped, and changes nothing" {
  with_server(() => {
    Street { a, b, c, d, e, f } = add_street()
    _ = add_line([a, b, c, d, e, f])
    before = network_rows()
    changes = changes_json([merging(b, c), removing(e)])

    posted = planner().post("/schemes", scheme_json(changes, name: "Hämeentie"))
    id = posted.int_at("id")
    expect posted.status() == 201 and posted.text_at("status") == "draft"
    expect posted.text_at("name") == "Hämeentie" and posted.json_at("changes") == changes
    expect planner().get("/schemes/{id}").body == posted.body

    second = add_scheme([removing(b)])
    page = planner().get("/schemes?limit=1")
    expect page.json_at("items") == "[{posted.body}]"
    expect planner().get("/schemes?after={page.text_at("next")}").int_at("items.0.id") == second

    expect planner().put("/schemes/{id}", scheme_json(changes)).status() == 405
    expect planner().delete("/schemes/{id}").status() == 204
    expect planner().get("/schemes/{id}").status() == 404
    expect planner().delete("/schemes/{id}").status() == 404
    expect planner().get("/schemes").int_at("items.size") == 1
    expect network_rows() == before
  })
}

test "a draft doesn't reserve its stops" {
  with_server(() => {
    Street { a, b, c, e, .. } = add_street()
    changes = [merging(b, c), removing(e)]
    id = add_scheme(changes)
    expect planner().put("/stops/{b}", stop_json("B", 110)).status() == 200
    expect merge_stop(c, a).status() == 200 and remove_stop(e).status() == 200
    expect planner().get("/schemes/{id}").json_at("changes") == changes_json(changes)
  })
}

test "a malformed or clashing scheme gets 400, and isn't saved" {
  with_server(() => {
    Street { b, c, d, .. } = add_street()
    further = List.filled_by(51, i => removing(add_stop("S{i}", i, 100)))
    malformed = [
      `{"stop_id":B}`,
      `{"stop_id":B,"into":C}`,
      `{"kind":"move","stop_id":B}`,
      `{"kind":"merge","stop_id":B}`,
      `{"kind":"merge","stop_id":B,"into":null}`,
      `{"kind":"merge","stop_id":B,"into":B}`,
      `{"kind":"merge","into":C}`,
      `{"kind":"removal","stop_id":B,"into":C}`,
      `{"kind":"removal","stop_id":B,"into":null}`,
      `{"kind":"removal","stop_id":B,"Into":C}`,
      `{"kind":"merge","kind":"removal","stop_id":B}`,
    ].map(entry => "[{entry.replace("B", "{b}").replace("C", "{c}")}]")
    unworkable: List<List<Change>> = [
      [],
      further,
      [merging(b, 999)],
      [removing(999)],
      [merging(b, c), removing(b)],
      [removing(b), removing(d), removing(b)],
      [merging(b, c), merging(c, d)],
      [removing(c), merging(b, c)],
    ]

    for changes in unworkable.map(it => changes_json(it)) + malformed[..] {
      expect planner().post("/schemes", scheme_json(changes)).status() == 400
    }

    for name in ["", " ", "ä".repeat(101)] {
      body = scheme_json(changes_json([removing(b)]), name)
      expect planner().post("/schemes", body).status() == 400
    }

    expect planner().get("/schemes").int_at("items.size") == 0
    _ = add_scheme([merging(b, c), merging(d, c)])
    _ = create("/schemes", scheme_json(changes_json(further[..50]), "ä".repeat(100)))
  })
}

// ## Previewing and making

test "a scheme lists each pattern and trip once, from its first difference to its last" {
  with_server(() => {
    Street { a, b, c, d, e, f } = add_street()
    line = add_line([a, b, c, d, e, f])
    id = add_scheme([merging(b, c), removing(e)])

    report = report_of(planner(), id)
    expect report.json_at("is_allowed") == "true" and report.json_at("refusals") == "[]"
    expect report.json_at("changes.0").replace("{b}", "b").replace("{c}", "c")
      == `{"kind":"merge","stop_id":b,"into":c,"refusals":[],"doubling_back":[],"stop_code":"B","stop_name":"B street"}`
    expect report.json_at("changes.1").replace("{e}", "e")
      == `{"kind":"removal","stop_id":e,"refusals":[],"doubling_back":[],"stop_code":"E","stop_name":"E street"}`
    expect report.int_at("patterns.size") == 1 and report.int_at("trips.size") == 1
    expect ids_at(report, "patterns.0.after") == [a, c, d, f]
    expect calls_at(report, "trips.0.before") == "{b} 08:01, {c} 08:02, {d} 08:03, {e} 08:04"
    expect calls_at(report, "trips.0.after") == "{c} 08:02, {d} 08:03"
    expect line.stop_ids() == [a, b, c, d, e, f]

    expect_made(id)
    expect calls_of(line.trip) == "{a} 08:00, {c} 08:02, {d} 08:03, {f} 08:05"
    for gone in [b, e] { expect planner().get("/stops/{gone}").status() == 404 }
  })
}

test "the changes are taken in order, and the rest as if a refused one weren't there" {
  with_server(() => {
    Street { a, b, c, d, e, f } = add_street()
    line = add_line([a, b, c, d, e, f])
    id = add_scheme([merging(b, d), merging(c, d)])

    report = report_of(planner(), id)
    expect report.json_at("is_allowed") == "false"
    expect report.json_at("refusals") == `["doubles_back"]`
    expect report.json_at("changes.0.refusals") == `["doubles_back"]`
    expect ids_at(report, "changes.0.doubling_back") == [line.pattern]
    expect report.json_at("changes.1.refusals") == "[]"
    expect ids_at(report, "changes.1.doubling_back") == []
    expect ids_at(report, "patterns.0.after") == [a, b, d, e, f]
    expect_refused(id, "doubles_back")

    expect_made(add_scheme([merging(c, d), merging(b, d)]))
    expect calls_of(line.trip) == "{a} 08:00, {d} 08:03, {e} 08:04, {f} 08:05"
  })
}

test "the order of the changes decides whether a bus doubles back" {
  with_server(() => {
    (a, x, f) = (add_stop("A", 0), add_stop("X", 50), add_stop("F", 100, 800))
    (b, e) = (add_stop("B", 100), add_stop("E", 1_000))
    line = add_line([a, x, f, b, e])
    expect_refused(add_scheme([removing(f), merging(a, b)]), "doubles_back")
    expect_made(add_scheme([merging(a, b), removing(f)]))
    expect line.stop_ids() == [b, x, b, e]
  })
}

test "a scheme is worked out afresh when it's applied, so it can do more than was previewed" {
  with_server(() => {
    Street { a, b, c, .. } = add_street()
    id = add_scheme([removing(b)])
    expect report_of(planner(), id).json_at("patterns") == "[]"

    north = add_operator("North")
    line = add_line([a, b, c], operator: north)
    colleague = client_of("Cy", create("/accounts", `{"name":"Cy","role":"planner"}`))
    made = colleague.post("/schemes/{id}/apply", "")
    expect made.status() == 200 and made.int_at("patterns.size") == 1
    expect made.int_at("patterns.0.id") == line.pattern and line.stop_ids() == [a, c]
    expect report_of(north.client, id).body == made.body
  })
}

// A connection goes from B to P. Its two ends are to be merged into C and Q.
data Transfer { b: Int, c: Int, p: Int, q: Int, connection: Int }

fn add_transfer(c: Int, p: Int, q: Int) -> Transfer {
  (a, b, r) = (add_stop("A", -900), add_stop("B", 0), add_stop("R", 0, 900))
  (feeder, onward) = (add_line([a, b]), add_line([p, r], start: "08:03"))
  Transfer { b, c, p, q, connection: connect((feeder.trip, b), (onward.trip, p)) }
}

fn Transfer.changes(self) -> List<Change> { [merging(@b, @c), merging(@p, @q)] }

fn Transfer.single_refusals(self) -> List<Text> {
  [(@b, @c), (@p, @q)].map(((stop, into)) => {
    planner().get("/stops/{stop}/merge-preview?into={into}").json_at("refusals")
  })
}

// A connection's two stops, its gap and its walk.
fn walk_at(reply: Reply, path: Str) -> List<Int> {
  fields: List<Text> = ["from.stop_id", "to.stop_id", "gap_seconds", "walk_seconds"]
  fields.map(field => reply.int_at("{path}.{field}"))
}

test "changes that pass alone can be too tight together" {
  with_server(() => {
    net = add_transfer(c: add_stop("C", 100), p: add_stop("P", 0), q: add_stop("Q", -100))
    expect net.single_refusals() == ["[]", "[]"]
    id = add_scheme(net.changes())

    report = report_of(planner(), id)
    expect report.json_at("refusals") == `["too_tight"]`
    for i in 0..2 { expect report.json_at("changes.{i}.refusals") == "[]" }
    expect report.int_at("too_tight.size") == 1
    expect report.int_at("too_tight.0.id") == net.connection
    expect walk_at(report, "too_tight.0") == [net.c, net.q, 120, 200]
    expect_refused(id, "too_tight")

    expect planner().delete("/connections/{net.connection}").status() == 204
    expect_made(id)
  })
}

test "an interchange can move, though either half alone is too tight" {
  with_server(() => {
    net = add_transfer(c: add_stop("C", 200), p: add_stop("P", 0, 30), q: add_stop("Q", 200, 30))
    expect net.single_refusals() == [`["too_tight"]`, `["too_tight"]`]
    id = add_scheme(net.changes())

    report = report_of(planner(), id)
    expect report.json_at("is_allowed") == "true" and report.int_at("moved_connections.size") == 1
    expect walk_at(report, "moved_connections.0.before") == [net.b, net.p, 120, 30]
    expect walk_at(report, "moved_connections.0.after") == [net.c, net.q, 120, 30]

    expect_made(id)
    expect planner().get("/connections/{net.connection}").body
      == report.json_at("moved_connections.0.after")
  })
}

test "a change meets the calls and the bearings that the earlier ones leave" {
  with_server(() => {
    (a, b, c) = (add_stop("A", 0), add_stop("B", 100), add_stop("C", 200))
    (p, q, r) = (
      add_stop("P", 0, 50, bearing: 0),
      add_stop("Q", 10, 50, bearing: 90),
      add_stop("R", 20, 50, bearing: 180),
    )
    _ = add_line([a, b, c])
    id = add_scheme([removing(a), removing(b), merging(p, q), merging(r, q)])

    report = report_of(planner(), id)
    expect List.filled_by(4, i => report.json_at("changes.{i}.refusals"))
      == ["[]", `["too_few_calls"]`, "[]", `["opposite_directions"]`]
    expect ids_at(report, "patterns.0.after") == [b, c]
    expect report.json_at("refusals") == `["opposite_directions","too_few_calls"]`
    expect_refused(id, "opposite_directions")
    expect merge_stop(r, q).status() == 200
  })
}

test "a pattern is united into the one that has its trips at the end" {
  with_server(() => {
    Street { a, b, c, d, e, f } = add_street()
    route = add_route("1", add_operator("ann"))
    (by_b, by_c) = (add_pattern(route, [a, b, d, e, f]), add_pattern(route, [a, c, d, e, f]))
    direct = add_pattern(route, [a, d, f])
    trips = [
      add_trip(by_b, "{a} 08:00, {b} 08:01, {d} 08:02, {e} 08:03, {f} 08:04"),
      add_trip(by_c, "{a} 08:00, {c} 08:01, {d} 08:02, {e} 08:03, {f} 08:04"),
    ]

    _ = add_trip(direct, "{a} 08:00, {d} 08:01, {f} 08:02")
    id = add_scheme([removing(b), removing(c), removing(e)])
    expect_made(id)
    expect planner().get("/patterns").int_at("items.size") == 1
    expect planner().get("/patterns").int_at("items.0.id") == direct

    report = report_of(planner(), id)
    expect report.int_at("patterns.size") == 2 and report.int_at("trips.size") == 2
    for i, pattern in [by_b, by_c] {
      expect report.int_at("patterns.{i}.id") == pattern
      expect ids_at(report, "patterns.{i}.after") == [a, d, f]
      expect report.int_at("patterns.{i}.united_into") == direct
      expect report.int_at("trips.{i}.id") == trips[i]
      expect report.int_at("trips.{i}.new_pattern_id") == direct
      expect calls_of(trips[i]) == "{a} 08:00, {d} 08:02, {f} 08:04"
    }
  })
}

test "a change whose stop has gone is refused, even if another has taken its code and place" {
  with_server(() => {
    Street { a, b, c, d, e, f } = add_street()
    _ = add_line([a, b, c, d, e, f])
    changes = [merging(b, c), removing(e)]
    (id, also_gone) = (add_scheme(changes), add_scheme([merging(c, f)]))
    expect remove_stop(c).status() == 200
    _ = add_stop("C", 200)
    expect planner().get("/schemes/{id}").json_at("changes") == changes_json(changes)

    report = report_of(planner(), id)
    expect report.json_at("refusals") == `["stop_gone"]`
    expect report.json_at("changes.0.refusals") == `["stop_gone"]`
    expect report.text_at("changes.0.stop_code") == "B"
    expect ids_at(report, "patterns.0.before") == [a, b, d, e, f]
    expect ids_at(report, "patterns.0.after") == [a, b, d, f]
    expect_refused(id, "stop_gone")

    // This merge would have been too far as well.
    expect report_of(planner(), also_gone)
        .json_at("changes.0")
        .replace("{c}", "c")
        .replace("{f}", "f")
      == `{"kind":"merge","stop_id":c,"into":f,"refusals":["stop_gone"],"doubling_back":[]}`

    expect planner().delete("/schemes/{id}").status() == 204
    for path in ["/schemes/{id}", "/schemes/{id}/report"] {
      expect planner().get(path).status() == 404
    }

    expect apply_scheme(id).status() == 404
  })
}

test "a stop remembers the bearing of each that a scheme merges into it" {
  with_server(() => {
    stays = add_stop("Q", 0)
    expect_made(add_scheme([45, 135].map(it => merging(add_stop("S{it}", 0, bearing: it), stays))))
    for bearing in [0, 180] {
      other = add_stop("S{bearing}", 0, bearing: bearing)
      expect merge_stop(other, stays).text_at("code") == "opposite_directions"
    }
  })
}

test "a scheme isn't made by a request that has a body, or names a stop to merge into" {
  with_server(() => {
    Street { b, c, .. } = add_street()
    id = add_scheme([removing(b)])
    path = "/schemes/{id}/apply"
    expect planner().post(path, "\{\"into\":{c}\}").status() == 400
    expect planner().post(path, scheme_json(changes_json([merging(b, c)]))).status() == 400
    expect planner().post("{path}?into={c}", "").status() == 400
    expect status_of(id) == "draft"
    expect planner().post(path, `{}`).status() == 200
  })
}

// A slow database makes the scheme take seconds, as one on a busy street does.
test "nobody sees a scheme half made" {
  set_time_limit(5m)
  with_server(() => {
    net = add_interchange()
    _ = connect((net.feeder, net.b), (net.onward, net.x))
    id = add_scheme([merging(net.b, net.c), removing(net.a)])
    other = add_scheme([merging(net.x, net.c), removing(net.d)])
    paths: List<Text> = [
      "/stops",
      "/patterns",
      "/trips",
      "/connections",
      "/schemes/{id}/report",
      "/schemes/{other}/report",
    ]

    before = paths.map(path => planner().get(path).body)
    set_peer("sql", :slow(200ms))
    (made, seen) = tasks.all(
      () => apply_scheme(id),
      () => tasks.map_index(paths.size, i => {
        var bodies = Set<Text>()
        until = Clock.now() + 15s
        while Clock.now() < until { bodies.add(planner().get(paths[i]).body) }
        bodies
      }),
    )

    // Each reader was there both before and after, and saw nothing else.
    expect made.status() == 200
    for i, path in paths {
      expect seen[i] == Set.of([copy before[i], planner().get(path).body])
    }
  })
}

// ## The record

test "a made scheme is kept, and its report outlasts what it names" {
  with_server(() => {
    Street { a, b, c, d, e, f } = add_street()
    line = add_line([a, b, c, d, e, f])
    id = add_scheme([merging(b, c), removing(e)])
    retrying = planner().with_header("idempotency-key", "k")
    made = retrying.post("/schemes/{id}/apply", "")
    expect made.text_at("changes.0.stop_code") == "B" and made.text_at("changes.1.stop_code") == "E"

    for again in [apply_scheme(id), planner().delete("/schemes/{id}")] {
      expect again.status() == 409 and again.text_at("code") == "already_made"
    }

    expect remove_stop(d).status() == 200
    expect planner().delete("/trips/{line.trip}").status() == 204
    kill()
    start([])
    expect report_of(planner(), id).body == made.body
    expect retrying.post("/schemes/{id}/apply", "").body == made.body

    changes = changes_json([merging(b, c), removing(e)])
    shown = "\{\"id\":{id},\"name\":\"Main street\",\"changes\":{changes},\"status\":\"made\"\}"
    expect planner().get("/schemes/{id}").body == shown
    expect planner().get("/schemes").json_at("items") == "[{shown}]"
  })
}
