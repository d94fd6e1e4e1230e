// What the scenes share: clients, and calls that build a network.
import json
import keys { FakeKeys }
import sql
import server/db { Schema }
import server/scenarios { Reply, TestClient, as_user }
import server/test_db
import ./database
import ./main
import ./rewrite { Change }
import ./service_time { Time }
import ./timetable { Call }

const admin_token: Str = "the admin's token for tests"

// The test database accepts any client, so its password is empty.
pub fn test_keys() -> FakeKeys {
  FakeKeys.with_keys([("DATABASE_URL", "".bytes), ("ADMIN_TOKEN", admin_token.bytes)])
}

// Runs the real server beside an empty database, on a simulated network and clock.
pub fn with_server(scene: fn()) { test_db.run(main.main, database.Migrations.steps, scene) }

// The same, on a database that starts with these rows.
pub fn with_rows(inserts: [Sql], scene: fn()) {
  test_db.run(main.main, database.Migrations.steps, inserts: inserts, scene)
}

// The same, on the database of an older build, which had only the steps before `first_new`. The
// server runs the rest as it starts.
pub fn with_older_database(first_new: db.Step, inserts: [Sql], scene: fn()) {
  steps = database.Migrations.steps
  shipped = steps.find_where(step => step.statement() == first_new.statement())
    else panic("that isn't one of the migrations")
  test_db.run(main.main, steps[..shipped], inserts: inserts, scene)
}

const old_schemes: Sql = embed "old_schemes.sql"

// The database is from before operators could read schemes, and has three.
pub fn with_old_schemes(scene: fn()) {
  with_older_database(first_new: database.index_made_schemes, inserts: [old_schemes], scene)
}

pub fn with_token(name: Str, token: Str) -> TestClient {
  as_user(name).with_header("authorization", "Bearer {token}")
}

pub fn planner() -> TestClient { with_token("admin", admin_token) }

// Sends a planner's request that has to add a row, and returns the row's id.
pub fn create(path: Str, body: Str) -> Int {
  reply = planner().post(path, body)
  expect reply.status() == 201
  reply.int_at("id")
}

pub data Operator { id: Int, client: TestClient }

pub fn add_operator(name: Str) -> Operator {
  id = create("/accounts", json.object().put("name", name).put("role", "operator").finish())
  Operator { id, client: client_of(name, id) }
}

pub fn client_of(name: Str, account_id: Int) -> TestClient {
  with_token(name, planner().post("/accounts/{account_id}/token", "").text_at("token"))
}

// The stop stands so many meters east and north of one corner.
pub fn stop_json(code: Str, east: Int, north: Int = 0, bearing: Int = 90) -> Text {
  json.object()
    .put("code", code)
    .put("name", "{code} street")
    .put("easting", 385_000 + east)
    .put("northing", 6_672_000 + north)
    .put("bearing", bearing)
    .finish()
}

pub fn add_stop(code: Str, east: Int, north: Int = 0, bearing: Int = 90) -> Int {
  create("/stops", stop_json(code, east, north, bearing))
}

// Five stops that are 100 m apart, and a sixth that's 500 m farther on.
pub data Street { a: Int, b: Int, c: Int, d: Int, e: Int, f: Int }

pub fn add_street() -> Street {
  Street {
    a: add_stop("A", 0),
    b: add_stop("B", 100),
    c: add_stop("C", 200),
    d: add_stop("D", 300),
    e: add_stop("E", 400),
    f: add_stop("F", 900),
  }
}

pub fn route_json(code: Str, operator_id: Int) -> Text {
  json.object()
    .put("code", code)
    .put("name", "Line {code}")
    .put("operator_id", operator_id)
    .finish()
}

pub fn add_route(code: Str, operator: Operator) -> Int {
  create("/routes", route_json(code, operator.id))
}

pub fn pattern_json(route_id: Int, stop_ids: [Int], direction: Str = "outbound") -> Text {
  json.object()
    .put("route_id", route_id)
    .put("direction", direction)
    .put("stop_ids", stop_ids)
    .finish()
}

pub fn add_pattern(route_id: Int, stop_ids: [Int], direction: Str = "outbound") -> Int {
  create("/patterns", pattern_json(route_id, stop_ids, direction))
}

// Reads calls that are written as "1 08:00, 2 08:02-08:03". Each is a stop's id and its times.
pub fn parse_calls(text: Str) -> List<Call> {
  text.split(',').map(call => {
    (stop_id, rest) = call.trim().cut(' ')
    (arrival, departure) = (rest else "").cut('-')
    Call {
      stop_id: stop_id.to_int() else panic("a call begins with a stop's id"),
      arrival: parse_time(arrival),
      departure: parse_time(departure else arrival),
    }
  })
}

pub fn parse_time(text: Str) -> Time { Time.read(text) else panic("that isn't a time") }

// Writes calls as `parse_calls` reads them.
pub fn show_calls(calls: [Call]) -> Text {
  calls
    .map(call => {
      arrival = "{call.stop_id} {show_time(call.arrival)}"
      if call.departure == call.arrival { arrival } else { "{arrival}-{show_time(call.departure)}" }
    })
    .join(", ")
}

fn show_time(time: Time) -> Text { copy "{time}".trim_suffix(":00") }

pub fn trip_json(pattern_id: Int, calls: Str, code: Str = "T") -> Text {
  json.object()
    .put("pattern_id", pattern_id)
    .put("code", code)
    .put("calls", parse_calls(calls))
    .finish()
}

pub fn add_trip(pattern_id: Int, calls: Str, code: Str = "T") -> Int {
  create("/trips", trip_json(pattern_id, calls, code))
}

pub fn retime(trip_id: Int, calls: Str) -> Reply {
  planner().put(
    "/trips/{trip_id}",
    json.object().put("code", "T").put("calls", parse_calls(calls)).finish(),
  )
}

pub fn calls_of(trip_id: Int) -> Text {
  show_calls(json.decode<List<Call>>(planner().get("/trips/{trip_id}").json_at("calls")))
}

// Each end is a trip's id and a stop's.
pub fn connection_json(from: (Int, Int), to: (Int, Int), extra: Int = 0) -> Text {
  json
    .object()
    .object("from", json.object().put("trip_id", from.0).put("stop_id", from.1))
    .object("to", json.object().put("trip_id", to.0).put("stop_id", to.1))
    .put("extra_walk_seconds", extra)
    .finish()
}

pub fn connect(from: (Int, Int), to: (Int, Int), extra: Int = 0) -> Int {
  create("/connections", connection_json(from, to, extra))
}

// Ann's feeder calls at A, B, C and D. Bo's onward trip leaves X, which is 100 m before B, three
// minutes after the feeder has reached B.
pub data Interchange {
  ann: Operator,
  bo: Operator,
  a: Int,
  b: Int,
  c: Int,
  d: Int,
  x: Int,
  y: Int,
  route: Int,
  pattern: Int,
  feeder: Int,
  onward: Int,
}

pub fn add_interchange() -> Interchange {
  (ann, bo) = (add_operator("ann"), add_operator("bo"))
  (a, b) = (add_stop("A", 0), add_stop("B", 500))
  (c, d) = (add_stop("C", 540), add_stop("D", 1_000))
  (x, y) = (add_stop("X", 400), add_stop("Y", 3_000))
  route = add_route("1", ann)
  pattern = add_pattern(route, [a, b, c, d])
  feeder = add_trip(pattern, "{a} 08:00, {b} 08:02, {c} 08:02:30, {d} 08:04", code: "feeder")
  onward = add_trip(add_pattern(add_route("2", bo), [x, y]), "{x} 08:05, {y} 08:15", code: "onward")
  Interchange { ann, bo, a, b, c, d, x, y, route, pattern, feeder, onward }
}

pub data Line { route: Int, pattern: Int, trip: Int }

// Adds a route with one pattern and one trip, whose calls are a minute apart. The route and the
// trip both have the code. Unless an operator is given, it has a new one.
pub fn add_line(
  stop_ids: [Int],
  start: Str = "08:00",
  code: Str = "1",
  operator: Operator? = none,
) -> Line {
  route = add_route(code, operator else add_operator("ann"))
  pattern = add_pattern(route, stop_ids)
  calls = List.filled_by(stop_ids.size, i => {
    time = Time { seconds: parse_time(start).seconds + 60 * i }
    Call { stop_id: stop_ids[i], arrival: time, departure: time }
  })

  Line { route, pattern, trip: add_trip(pattern, show_calls(calls), code) }
}

pub fn Line.stop_ids(self) -> List<Int> {
  ids_at(planner().get("/patterns/{@pattern}"), "stop_ids")
}

pub fn ids_at(reply: Reply, path: Str) -> List<Int> { json.decode<List<Int>>(reply.json_at(path)) }

pub fn calls_at(reply: Reply, path: Str) -> Text {
  show_calls(json.decode<List<Call>>(reply.json_at(path)))
}

pub fn merge_stop(id: Int, into: Int) -> Reply {
  planner().post("/stops/{id}/merge", json.object().put("into", into).finish())
}

pub fn remove_stop(id: Int) -> Reply { planner().post("/stops/{id}/removal", "") }

// A removal is made just if it's plain, and any other gets 400 and changes nothing.
pub fn expect_removal(is_plain: Bool, send: fn(Str) -> Reply) {
  id = add_stop("A", 0)
  before = all_rows()
  expect send("/stops/{id}/removal").status() == if is_plain { 200 } else { 400 }
  if not is_plain {
    expect all_rows() == before and remove_stop(id).status() == 200
  }
}

pub const empty_bodies: List<Text> = ["", `{}`, " \{ \}\n"]

pub fn merging(stop_id: Int, into: Int) -> Change { Change { stop_id, into } }
pub fn removing(stop_id: Int) -> Change { Change { stop_id } }

pub fn changes_json(changes: [Change]) -> Text {
  entries = changes.map(change => match change.into {
    some(into) => "\{\"kind\":\"merge\",\"stop_id\":{change.stop_id},\"into\":{into}\}"
    none => "\{\"kind\":\"removal\",\"stop_id\":{change.stop_id}\}"
  })

  "[{entries.join(",")}]"
}

pub fn scheme_json(changes: Str, name: Str = "Main street") -> Text {
  json.object().put("name", name).raw("changes", changes).finish()
}

pub fn add_scheme(changes: [Change]) -> Int {
  create("/schemes", scheme_json(changes_json(changes)))
}

pub fn apply_scheme(id: Int) -> Reply { planner().post("/schemes/{id}/apply", "") }

pub fn report_of(client: TestClient, scheme_id: Int) -> Reply {
  reply = client.get("/schemes/{scheme_id}/report")
  expect reply.status() == 200
  reply
}

// The whole network, as it's stored.
pub fn network_rows() -> List<Text> {
  texts("""
    select 'stop ' || stop::text from stop
    union all select 'route ' || route::text from route
    union all select 'pattern ' || pattern::text from pattern
    union all select 'call ' || pattern_call::text from pattern_call
    union all select 'trip ' || trip::text from trip
    union all select 'connection ' || connection::text from connection
    order by 1
    """)
}

// All that a request can save, which is the network, the accounts and the schemes.
pub fn all_rows() -> List<Text> {
  network_rows() + texts("""
    select 'account ' || account::text from account
    union all select 'scheme ' || scheme::text from scheme
    order by 1
    """)
}

// The one column of each of a query's rows.
pub fn texts(query: Sql) -> List<Text> {
  test_db.rows(query).map(row => row[0] else panic("the query has a null"))
}
