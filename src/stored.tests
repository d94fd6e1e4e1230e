// Runs drawn networks through the server and its SQL, and compares each step with the model.
import json { Json }
import keys { KeyChecks }
import random { Rng }
import sim { FaultKind }
import sql
import server/scenarios { Reply, TestClient }
import server/test_db
import ./connection_view { View }
import ./drawn { first_route_id, pick }
import ./geometry { Bearing }
import ./helpers {
  Interchange, Operator, Street, add_interchange, add_operator, add_pattern, add_route, add_scheme,
  add_trip, apply_scheme, changes_json, connect, create, merging, planner, removing, retime,
  route_json, show_calls, with_rows, with_server,
}
import ./model { Link, Spot, Stop, Trip, World }
import ./rewrite { Change }
import ./timetable { Pattern }

with scenarios
with Keys, KeyChecks = helpers.test_keys()

// The database hands out the ids that a drawn network has.
fn with_drawn_ids(scene: fn()) {
  sequences: Sql = """
    select setval('stop_id_seq', 100), setval('route_id_seq', 200), setval('pattern_id_seq', 300),
      setval('trip_id_seq', 400), setval('connection_id_seq', 500)
    """
  with_rows([sequences], scene)
}

fn drawn_stop_json(stop: Stop) -> Text {
  json.object()
    .put("code", "S{stop.id}")
    .put("name", "Street")
    .put("easting", stop.easting)
    .put("northing", stop.northing)
    .put("bearing", stop.bearing)
    .finish()
}

data NewEnd is Json { trip_id: Int, position: Size, stop_id: Int }

fn new_end(world: World, spot: Spot) -> NewEnd {
  stop_id = world.trip(spot.trip_id).calls[spot.position].stop_id
  NewEnd { trip_id: spot.trip_id, position: spot.position, stop_id }
}

// Returns the operator of each route.
fn add_world(world: World) -> List<Operator> {
  operators = List.filled_by(drawn.route_count, i => add_operator("operator {i}"))
  for i, operator in operators { expect add_route("{i}", operator) == first_route_id + i }
  for stop in world.stops { expect create("/stops", drawn_stop_json(stop)) == stop.id }
  for it in world.patterns {
    expect add_pattern(it.route_id, it.stop_ids, it.direction.name) == it.id
  }

  for it in world.trips {
    expect add_trip(it.pattern_id, show_calls(it.calls), it.code) == it.id
  }

  for link in world.links {
    body = json.object()
      .put("from", new_end(world, link.from))
      .put("to", new_end(world, link.to))
      .put("extra_walk_seconds", link.extra_walk_seconds)
    expect create("/connections", body.finish()) == link.id
  }

  operators
}

fn items<T: Json + Owned>(client: TestClient, path: Str) -> List<T> {
  json.decode<List<T>>(client.get(path).json_at("items"))
}

fn stored_world() -> World {
  var stops = items<Stop>(planner(), "/stops")

  // No reply shows these.
  for i, row in test_db.rows("select array_to_json(merged_bearings) from stop order by id") {
    stops[i].merged_bearings = json.decode<List<Bearing>>(row[0] else "null").sorted()
  }

  World {
    stops,
    patterns: items<Pattern>(planner(), "/patterns"),
    trips: items<Trip>(planner(), "/trips"),
    links: items<Link>(planner(), "/connections"),
  }
}

fn send(client: TestClient, change: Change) -> Reply {
  into = change.into else return client.post("/stops/{change.stop_id}/removal", "")
  client.post("/stops/{change.stop_id}/merge", json.object().put("into", into).finish())
}

// ## Steps
// Each sends a request, and returns the network that has to be stored afterward.

fn consolidate(world: World, change: Change) -> World {
  report = world.report(change)
  preview = match change.into {
    some(into) => planner().get("/stops/{change.stop_id}/merge-preview?into={into}")
    none => planner().get("/stops/{change.stop_id}/removal-preview")
  }

  expect preview.body == json.encode(report)

  reply = send(planner(), change)
  if report.refusals.first() is some(reason) {
    expect reply.status() == 409 and reply.text_at("code") == reason.name
    expect reply.json_at("details") == preview.body
    return world
  }

  expect reply.status() == 200 and reply.body == preview.body
  world.after(change)
}

// Most merges in so small a network are refused, so this looks for one that isn't.
fn likely_merge(edit rng: Rng, world: World) -> Change {
  allowed = world.changes().filter(it => it.into is not none and world.report(it).is_allowed)
  pick(edit rng, if allowed.is_empty() { world.changes() } else { allowed })
}

// An edit is refused just when it would leave a connection too tight.
fn edited(before: World, after: World, reply: Reply) -> World {
  too_tight = after.links.map(link => after.view(link)).filter(view => model.spare(view) < 0)
  if too_tight.is_empty() {
    expect reply.status() == 200
    return after
  }

  expect reply.status() == 409 and reply.json_at("details.too_tight") == json.encode(too_tight)
  before
}

fn move_stop(edit rng: Rng, world: World) -> World {
  var after = copy world
  edit stop = after.stops[rng.below(world.stops.size)]
  stop = Stop { ..drawn.stop(edit rng, stop.id), merged_bearings: stop.merged_bearings }
  reply = planner().put("/stops/{stop.id}", drawn_stop_json(stop))
  edited(world, after, reply)
}

fn retime_trip(edit rng: Rng, world: World) -> World {
  var after = copy world
  edit trip = after.trips[rng.below(world.trips.size)]
  trip.calls = drawn.calls(edit rng, trip.calls.map(call => call.stop_id))
  trip.code = "T"
  reply = retime(trip.id, show_calls(trip.calls))
  edited(world, after, reply)
}

// An operator is sent all of its route, and no more.
fn expect_own_lines(world: World, route_id: Int, client: TestClient) {
  patterns = world.patterns.filter(it => it.route_id == route_id)
  expect items<Pattern>(client, "/patterns") == patterns
  expect items<Trip>(client, "/trips")
    == world.trips.filter(it => world.route_of(it.id) == route_id)
  expect items<Stop>(client, "/stops").map(it => it.id)
    == world.stops.map(it => it.id).filter(id => patterns.any(it => it.stop_ids.has(id)))

  own_ends = world.links.filter_map(link => {
    (from, to) = world.ends(link)
    bare = View { id: link.id, from: none, to: none, extra_walk_seconds: link.extra_walk_seconds }

    if world.route_of(from.trip_id) == route_id { return some(View { ..bare, from }) }
    if world.route_of(to.trip_id) == route_id { return some(View { ..bare, to }) }
    none
  })

  expect client.get("/connections").json_at("items") == json.encode(own_ends)
}

test "each change to a drawn network stores just what the model and its preview say" (seed: u64) {
  set_time_limit(5m)
  var rng = random.new(seed)
  var world = drawn.world(edit rng, max_links: 8)
  with_drawn_ids(() => {
    operators = add_world(world)
    expect stored_world() == world
    for _ in 0..8 {
      world = match rng.below(8) {
        0 => move_stop(edit rng, world)
        1 => retime_trip(edit rng, world)
        2 | 3 => consolidate(world, Change { stop_id: pick(edit rng, world.stops).id })
        4 | 5 => consolidate(world, likely_merge(edit rng, world))
        else => consolidate(world, pick(edit rng, world.changes()))
      }

      expect stored_world() == world
    }

    for i, operator in operators { expect_own_lines(world, first_route_id + i, operator.client) }
  })
}

// ## Schemes

// Most schemes in so small a network are refused, so this looks for the longest that isn't.
fn likely_scheme(edit rng: Rng, world: World) -> List<Change> {
  tries = List.filled_by(40, _ => drawn.scheme(edit rng, world))
  copy tries.sorted_by(it => (not world.scheme_report(it).is_allowed, -it.size))[0]
}

fn make_scheme(world: World, id: Int, changes: [Change]) -> World {
  report = world.scheme_report(changes)
  expected = json.encode(report)
  expect planner().get("/schemes/{id}/report").body == expected

  reply = apply_scheme(id)
  if report.refusals.first() is some(reason) {
    expect reply.status() == 409 and reply.text_at("code") == reason.name
    expect reply.json_at("details") == expected
    return world
  }

  expect reply.status() == 200 and reply.body == expected
  world.after_scheme(changes)
}

// A made scheme, and the network that it was made on.
data Made { id: Int, before: World, changes: List<Change> }

fn expect_own_schemes(client: TestClient, route_ids: [Int], ids: [Int], made: [Made]) {
  var items = List<Text>()
  for id in ids {
    (shown, report) = (client.get("/schemes/{id}"), client.get("/schemes/{id}/report"))
    own = made.first_where(it => it.id == id and it.before.own_changes(it.changes, route_ids) != [])
    if own is some(it) {
      expect shown.json_at("changes") == changes_json(it.before.own_changes(it.changes, route_ids))
      expect report.body == json.encode(it.before.own_report(it.changes, route_ids))
      items.push(shown.body)
    } else {
      expect shown.status() == 404 and report.status() == 404
    }
  }

  expect client.get("/schemes").json_at("items") == "[{items.join(",")}]"
}

// All are drafted first, so a later one may find its stops gone, or remembering more bearings.
test "each scheme on a drawn network stores just what the model and its report say" (seed: u64) {
  set_time_limit(5m)
  var rng = random.new(seed)
  var world = drawn.world(edit rng, max_links: 5)
  schemes = List.filled_by(4, i => {
    if i % 2 == 0 { drawn.scheme(edit rng, world) } else { likely_scheme(edit rng, world) }
  })

  with_drawn_ids(() => {
    operators = add_world(world)
    ids = schemes.map(changes => add_scheme(changes))
    var records = Map<Int, Text>(), made = List<Made>()
    for i, changes in schemes {
      report = world.scheme_report(changes)
      if report.is_allowed {
        records[ids[i]] = json.encode(report)
        made.push(Made { id: ids[i], before: world, changes })
      }

      world = make_scheme(world, ids[i], changes)
      expect stored_world() == world
    }

    for id, record in records { expect planner().get("/schemes/{id}/report").body == record }
    for i, it in operators {
      expect_own_schemes(it.client, [first_route_id + i], ids, made)
    }

    // The second operator's route passes to the first.
    (heir, passed) = (operators[0], first_route_id + 1)
    expect planner().put("/routes/{passed}", route_json("1", heir.id)).status() == 200
    expect_own_schemes(heir.client, [first_route_id, passed], ids, made)
    expect_own_schemes(operators[1].client, [], ids, made)
  })
}

// ## Failures

// Taking B away from this unites one pattern, rewrites another, and moves a trip and a connection.
fn add_tangled_interchange() -> Interchange {
  net = add_interchange()
  _ = add_pattern(net.route, [net.a, net.c, net.d])
  _ = add_pattern(net.route, [net.d, net.b, net.a])
  _ = connect((net.feeder, net.b), (net.onward, net.x))
  net
}

fn expect_whole_or_nothing(
  is_merge: Bool,
  only: [FaultKind] = FaultKind.all,
  except: [FaultKind] = [],
) {
  with_server(() => {
    net = add_tangled_interchange()
    change = Change { stop_id: net.b, into: if is_merge { net.c } else { none } }
    before = stored_world()
    client = planner().with_header("idempotency-key", "k")

    reply = simulate(only, except, work: () => send(client, change))
    stored = stored_world()
    expect stored == before.after(change) or (stored == before and reply.end is not :status(200))

    // Whether or not it was saved, a retry is told what the change did.
    expect send(client, change).body == json.encode(before.report(change))
    expect stored_world() == before.after(change)
  })
}

// One test can't try all of a change's faults, so they're shared between two.
const lost_messages: List<FaultKind> = [:lost_request, :lost_reply, :silence]

test "a merge is saved whole or not at all, whichever message is lost" {
  set_time_limit(5m)
  expect_whole_or_nothing(is_merge: true, only: lost_messages)
}

test "a merge is saved whole or not at all, whatever else fails" {
  set_time_limit(5m)
  expect_whole_or_nothing(is_merge: true, except: lost_messages)
}

test "a removal is saved whole or not at all, whichever message is lost" {
  set_time_limit(5m)
  expect_whole_or_nothing(is_merge: false, only: lost_messages)
}

test "a removal is saved whole or not at all, whatever else fails" {
  set_time_limit(5m)
  expect_whole_or_nothing(is_merge: false, except: lost_messages)
}

// The scheme unites one pattern, rewrites two others, and moves two trips and a connection.
fn expect_scheme_whole_or_nothing(only: [FaultKind] = FaultKind.all, except: [FaultKind] = []) {
  with_server(() => {
    net = add_tangled_interchange()
    changes = [removing(net.b), merging(net.x, net.c)]
    path = "/schemes/{add_scheme(changes)}"
    (before, preview) = (stored_world(), planner().get("{path}/report"))
    after = before.after_scheme(changes)
    client = planner().with_header("idempotency-key", "k")

    reply = simulate(only, except, work: () => client.post("{path}/apply", ""))
    is_made = planner().get(path).text_at("status") == "made"
    expect is_made or reply.end is not :status(200)
    for operator in [net.ann, net.bo] {
      expect operator.client.get("{path}/report").status() == if is_made { 200 } else { 404 }
    }

    expect stored_world() == if is_made { copy after } else { copy before }

    // Whether or not it was saved, a retry is told what the scheme did.
    expect client.post("{path}/apply", "").body == preview.body
    expect stored_world() == after and planner().get("{path}/report").body == preview.body
  })
}

test "a scheme is saved whole or not at all, whichever message is lost" {
  set_time_limit(5m)
  expect_scheme_whole_or_nothing(only: lost_messages)
}

// A scheme's runs are longer, so its faults need a third test.
test "a scheme is saved whole or not at all, whatever is held up" {
  set_time_limit(5m)
  expect_scheme_whole_or_nothing(only: [:slow])
}

test "a scheme is saved whole or not at all, whatever else fails" {
  set_time_limit(5m)
  expect_scheme_whole_or_nothing(except: lost_messages + [:slow])
}
