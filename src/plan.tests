import random
import ./drawn
import ./helpers { parse_calls }
import ./report { Report }
import ./service_time { Seconds }

// Stops 1 to 9 stand 100 m apart along a street, and face east.
fn street() -> Network {
  var stops = Map<Int, Stop>()
  for id in 1..=9 {
    stops[id] = Stop { point: Point { easting: id * 100, northing: 7_000_000 }, bearings: [90] }
  }

  Network { stops, patterns: [], trips: [], connections: [] }
}

// Adds a pattern with one trip. They have the same id, which counts from 1.
fn Network.run(edit self, route_id: Int, calls: Str, direction: Direction = :outbound) {
  schedule = Schedule.of(parse_calls(calls)) else panic("the example runs backward")
  id = @patterns.size + 1
  @patterns.push(Pattern { id, route_id, direction, stop_ids: schedule.stop_ids() })
  @trips.push(Trip { id, pattern_id: id, code: "T", schedule })
}

// Each end is a trip's id and a position in it.
fn Network.connect(edit self, from: (Int, Size), to: (Int, Size), extra: Seconds = 0) {
  (off, on) = (@trips[from.0 - 1].schedule.calls[from.1], @trips[to.0 - 1].schedule.calls[to.1])
  connection = Connection {
    id: @connections.size + 1,
    from: End {
      trip_id: from.0,
      position: from.1,
      stop_id: off.stop_id,
      point: @stop(off.stop_id).point,
      time: off.arrival,
    },
    to: End {
      trip_id: to.0,
      position: to.1,
      stop_id: on.stop_id,
      point: @stop(on.stop_id).point,
      time: on.departure,
    },
    extra_walk_seconds: extra,
  }

  expect not connection.is_too_tight()
  @connections.push(connection)
}

// Each connection's new stops and its seconds to spare.
fn Plan.walks(self) -> List<(Int, Int, Int)> {
  @rewrites.connections.map(
    it => (it.after.from.stop_id, it.after.to.stop_id, it.after.spare_seconds())
  )
}

fn Network.merge(self, stop_id: Int, into: Int) -> Plan { Plan(self, Change { stop_id, into }) }
fn Network.remove(self, stop_id: Int) -> Plan { Plan(self, Change { stop_id }) }

test "patterns that become identical are united, within one route and direction" {
  var network = street()
  network.run(1, "1 08:00, 2 08:01, 4 08:02")
  network.run(1, "1 09:00, 4 09:02")
  network.run(1, "2 10:00, 1 10:01, 4 10:02")
  network.run(1, "1 11:00, 2 11:01, 4 11:02", :inbound)
  network.run(2, "1 12:00, 2 12:01, 4 12:02")
  network.run(2, "1 13:00, 4 13:01, 2 13:02")

  planned = network.remove(2)
  expect planned.refusals() == []
  expect planned.rewrites.patterns.map(it => (it.before.id, it.united_into else 0))
    == [(1, 2), (3, 2), (4, 0), (5, 0), (6, 5)]
  expect planned.rewrites.trips.map(it => (it.before.id, it.pattern_id))
    == [(1, 2), (3, 2), (4, 4), (5, 5), (6, 5)]
}

test "a change is refused if it leaves a pattern with one call, even one that has no trips" {
  var network = street()
  network.run(1, "1 08:00, 2 08:01")
  expect network.merge(1, 2).refusals() == [:too_few_calls]
  expect network.merge(1, 3).refusals() == []
  network.trips.clear()
  expect network.remove(2).refusals() == [:too_few_calls]
}

test "stops that face more than a right angle apart aren't merged" {
  var network = street()
  for (bearing, is_refused) in [(0, false), (180, false), (181, true), (270, true), (359, true)] {
    network.stops[2] = Stop { ..copy network.stop(2), bearings: [90, bearing] }
    expect network.merge(1, 2).joins_opposites == is_refused
    expect network.merge(2, 1).joins_opposites == is_refused
  }
}

test "stops that a route calls at in different directions aren't merged, however they face" {
  var network = street()
  network.run(1, "1 08:00, 2 08:01, 3 08:02")
  network.run(1, "4 09:00, 5 09:01, 6 09:02", :inbound)
  network.run(2, "7 09:00, 8 09:01, 9 09:02", :inbound)
  expect network.merge(2, 5).refusals() == [:opposite_directions]
  expect network.merge(5, 2).refusals() == [:opposite_directions]
  expect network.merge(3, 7).refusals() == []
  expect network.remove(2).refusals() == []
}

test "a merge lengthens a walk, and is refused one second past the gap" {
  var network = street()
  network.run(1, "1 08:00, 4 08:02")
  network.run(2, "5 08:06, 9 08:10")
  network.connect((1, 1), (2, 0), extra: 40)
  expect network.merge(4, 3).walks() == [(3, 5, 0)] and network.merge(4, 3).refusals() == []
  expect network.merge(5, 4).walks() == [(4, 4, 200)]

  network.connect((1, 1), (2, 0), extra: 41)
  expect network.merge(5, 6).walks() == [(4, 6, 0), (4, 6, -1)]
  expect network.merge(5, 6).refusals() == [:too_tight]
}

test "a collapsed call can make a connection too tight, though the walk is no longer" {
  var network = street()
  network.run(1, "1 08:00, 2 08:02, 3 08:04")
  network.run(2, "2 08:03, 9 08:10")
  network.connect((1, 1), (2, 0))
  expect network.merge(2, 3).walks() == [(3, 3, -60)]
  expect network.merge(3, 2).walks() == [(2, 2, 60)]
}

test "a connection at a removed stop moves to the neighbors that leave the most time" {
  var network = street()
  network.run(1, "1 08:00, 2 08:01, 5 08:02, 6 08:03")
  network.run(2, "9 08:04, 7 08:05, 5 08:06, 3 08:07, 1 08:08")
  network.connect((1, 2), (2, 2))
  expect network.remove(5).walks() == [(2, 3, 260)]
}

test "a connection doesn't move to where there's no ride, while there's another choice" {
  var network = street()
  network.run(1, "4 08:00, 5 08:01, 6 08:02")
  network.run(2, "6 08:09, 5 08:10, 4 08:11")
  network.connect((1, 1), (2, 1))
  expect network.remove(5).walks() == [(6, 6, 420)]
}

test "a connection elsewhere on a trip keeps its call, whose position may change" {
  var network = street()
  network.run(1, "1 08:00, 2 08:01, 3 08:02")
  network.run(2, "3 08:05, 9 08:10")
  network.connect((1, 2), (2, 0))
  ConnectionChange { before, after } = network.remove(2).rewrites.connections[0]
  expect after == Connection { ..before, from: End { ..before.from, position: 1 } }
}

// ## Against the slow model

// With a few connections many changes are allowed, and with hundreds each way of moving one is met.
test "every change to a small network agrees with the model" (seed: u64, is_crowded: Bool) {
  var rng = random.new(seed)
  world = drawn.world(edit rng, max_links: if is_crowded { 200 } else { 5 })
  network = drawn.network_of(world)
  for change in world.changes() {
    planned = Plan(network, change)
    expect Report(planned) == world.report(change)

    // A report leaves out a connection that only gets other positions.
    expect planned.rewrites.connections.map(it => (it.after.from.position, it.after.to.position))
      == world.after(change).links.map(it => (it.from.position, it.to.position))
  }
}

// The calls that a bus makes in between, each time that it leaves a stop and comes back.
fn loops_at(stop_id: Int, stop_ids: [Int]) -> List<List<Int>> {
  visits = List.filled_by(stop_ids.size, at => at).filter(at => stop_ids[at] == stop_id)
  List.filled_by(max(visits.size - 1, 0), i => copy stop_ids[visits[i] + 1..visits[i + 1]])
}

fn new_loops(gone: Int, into: Int, before: [Int], after: [Int]) -> List<List<Int>> {
  had = loops_at(gone, before) + loops_at(into, before)
  loops_at(into, after).filter(calls => not had.has(calls))
}

// The rule looks at a pattern before the merge. This looks at what passengers ride afterward.
test "each new loop at the stop that stays goes over 400 m away, if the merge is allowed" (
  seed: u64,
) {
  var rng = random.new(seed)
  world = drawn.world(edit rng, max_links: 0)
  network = drawn.network_of(world)
  for change in world.changes() {
    into = change.into else continue
    planned = Plan(network, change)
    if not planned.refusals().is_empty() { continue }
    for it in planned.rewrites.patterns {
      for calls in new_loops(change.stop_id, into, it.before.stop_ids, it.stop_ids) {
        expect calls.any(id => world.meters_apart(id, into) > 400.0)
      }
    }
  }
}

test "the drawn networks often have each kind of outcome" {
  var reports = List<Report>()
  for seed in 0..20 {
    var rng = random.new(u64(seed))
    world = drawn.world(edit rng, max_links: 5)
    reports.extend(world.changes().map(change => world.report(change)))
  }

  allowed = reports.filter(it => it.is_allowed)
  for is_merge in [true, false] {
    these = allowed.filter(it => (it.into is not none) == is_merge)
    expect these.count(it => it.patterns.any(pattern => pattern.united_into is not none)) >= 10
    expect these.count(it => not it.moved_connections.is_empty()) >= 10
  }

  real_loops = allowed.flat_map(it => it.patterns.flat_map(pattern => {
    new_loops(it.stop_id, it.into else return [], pattern.before, pattern.after)
  }))

  expect real_loops.size >= 10

  for refusal in Refusal.all.filter(it => it != :stop_gone) {
    expect reports.count(it => it.refusals == [refusal]) >= 10
  }
}
