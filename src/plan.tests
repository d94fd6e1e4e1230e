import ./helpers { parse_calls, show_calls }
import ./service_time { Seconds, Time }
import ./timetable { Call }

// Stops 1 to 9 stand 100 m apart along a street, and face east.
fn street() -> Network {
  var stops = Map<Int, Stop>()
  for id in 1..=9 {
    stops[id] = Stop { point: Point { easting: id * 100, northing: 7_000_000 }, bearings: [90] }
  }

  Network { stops, patterns: [], trips: [], connections: [] }
}

// Adds a pattern with one trip. They have the same id, which counts from 1.
fn Network.run(edit self, route_id: Int, calls: Str, direction: Direction = :outbound) {
  schedule = Schedule.of(parse_calls(calls)) else panic("the example runs backward")
  id = @patterns.size + 1
  @patterns.push(Pattern { id, route_id, direction, stop_ids: schedule.stop_ids() })
  @trips.push(Trip { id, pattern_id: id, code: "T", schedule })
}

// Each end is a trip's id and a position in it.
fn Network.connect(edit self, from: (Int, Size), to: (Int, Size), extra: Seconds = 0) {
  (off, on) = (@trips[from.0 - 1].schedule.calls[from.1], @trips[to.0 - 1].schedule.calls[to.1])
  connection = Connection {
    id: @connections.size + 1,
    from: End {
      trip_id: from.0,
      position: from.1,
      stop_id: off.stop_id,
      point: @stop(off.stop_id).point,
      time: off.arrival,
    },
    to: End {
      trip_id: to.0,
      position: to.1,
      stop_id: on.stop_id,
      point: @stop(on.stop_id).point,
      time: on.departure,
    },
    extra_walk_seconds: extra,
  }

  expect not connection.is_too_tight()
  @connections.push(connection)
}

// Each connection's new stops and its seconds to spare.
fn Plan.walks(self) -> List<(Int, Int, Int)> {
  @connections.map(it => (it.after.from.stop_id, it.after.to.stop_id, it.after.spare_seconds()))
}

fn Network.merge(self, stop_id: Int, into: Int) -> Plan { Plan(self, Change { stop_id, into }) }
fn Network.remove(self, stop_id: Int) -> Plan { Plan(self, Change { stop_id }) }

test "patterns that become identical are united, within one route and direction" {
  var network = street()
  network.run(1, "1 08:00, 2 08:01, 4 08:02")
  network.run(1, "1 09:00, 4 09:02")
  network.run(1, "2 10:00, 1 10:01, 4 10:02")
  network.run(1, "1 11:00, 2 11:01, 4 11:02", :inbound)
  network.run(2, "1 12:00, 2 12:01, 4 12:02")
  network.run(2, "1 13:00, 4 13:01, 2 13:02")

  planned = network.remove(2)
  expect planned.refusals() == []
  expect planned.patterns.map(it => (it.before.id, it.united_into else 0))
    == [(1, 2), (3, 2), (4, 0), (5, 0), (6, 5)]
  expect planned.trips.map(it => (it.before.id, it.pattern_id))
    == [(1, 2), (3, 2), (4, 4), (5, 5), (6, 5)]
}

test "a change is refused if it leaves a pattern with one call, even one that has no trips" {
  var network = street()
  network.run(1, "1 08:00, 2 08:01")
  expect network.merge(1, 2).refusals() == [:too_few_calls]
  expect network.merge(1, 3).refusals() == []
  network.trips.clear()
  expect network.remove(2).refusals() == [:too_few_calls]
}

test "stops that face more than a right angle apart aren't merged" {
  var network = street()
  for (bearing, is_refused) in [(0, false), (180, false), (181, true), (270, true), (359, true)] {
    network.stops[2] = Stop { ..copy network.stop(2), bearings: [90, bearing] }
    expect network.merge(1, 2).joins_opposites == is_refused
    expect network.merge(2, 1).joins_opposites == is_refused
  }
}

test "stops that a route calls at in different directions aren't merged, however they face" {
  var network = street()
  network.run(1, "1 08:00, 2 08:01, 3 08:02")
  network.run(1, "4 09:00, 5 09:01, 6 09:02", :inbound)
  network.run(2, "7 09:00, 8 09:01, 9 09:02", :inbound)
  expect network.merge(2, 5).refusals() == [:opposite_directions]
  expect network.merge(5, 2).refusals() == [:opposite_directions]
  expect network.merge(2, 8).refusals() == []
  expect network.remove(2).refusals() == []
}

test "a merge lengthens a walk, and is refused one second past the gap" {
  var network = street()
  network.run(1, "1 08:00, 4 08:02")
  network.run(2, "5 08:06, 9 08:10")
  network.connect((1, 1), (2, 0), extra: 40)
  expect network.merge(4, 3).walks() == [(3, 5, 0)] and network.merge(4, 3).refusals() == []
  expect network.merge(5, 4).walks() == [(4, 4, 200)]

  network.connect((1, 1), (2, 0), extra: 41)
  expect network.merge(5, 6).walks() == [(4, 6, 0), (4, 6, -1)]
  expect network.merge(5, 6).refusals() == [:too_tight]
}

test "a collapsed call can make a connection too tight, though the walk is no longer" {
  var network = street()
  network.run(1, "1 08:00, 2 08:02, 3 08:04")
  network.run(2, "2 08:03, 9 08:10")
  network.connect((1, 1), (2, 0))
  expect network.merge(2, 3).walks() == [(3, 3, -60)]
  expect network.merge(3, 2).walks() == [(2, 2, 60)]
}

test "a connection at a removed stop moves to the neighbors that leave the most time" {
  var network = street()
  network.run(1, "1 08:00, 2 08:01, 5 08:02, 6 08:03")
  network.run(2, "9 08:04, 7 08:05, 5 08:06, 3 08:07, 1 08:08")
  network.connect((1, 2), (2, 2))
  expect network.remove(5).walks() == [(2, 3, 260)]
}

test "a connection doesn't move to where there's no ride, while there's another choice" {
  var network = street()
  network.run(1, "4 08:00, 5 08:01, 6 08:02")
  network.run(2, "6 08:09, 5 08:10, 4 08:11")
  network.connect((1, 1), (2, 1))
  expect network.remove(5).walks() == [(6, 6, 420)]
}

test "a connection elsewhere on a trip keeps its call, whose position may change" {
  var network = street()
  network.run(1, "1 08:00, 2 08:01, 3 08:02")
  network.run(2, "3 08:05, 9 08:10")
  network.connect((1, 2), (2, 0))
  ConnectionChange { before, after } = network.remove(2).connections[0]
  expect after == Connection { ..before, from: End { ..before.from, position: 1 } }
}

// ## A slow model
// It follows NOTES.md, and calls none of the code that it checks.

// The old positions that make up each new call.
fn model_groups(calls: [Call], change: Change) -> List<(Int, List<Int>)> {
  var groups = List<(Int, List<Int>)>()
  for position, call in calls {
    stop_id = if call.stop_id != change.stop_id { call.stop_id } else { change.into else continue }
    if groups.is_empty() or groups[groups.size - 1].0 != stop_id { groups.push((stop_id, [])) }
    groups[groups.size - 1].1.push(position)
  }

  groups
}

fn model_calls(calls: [Call], change: Change) -> List<Call> {
  model_groups(calls, change).map(((stop_id, positions)) => {
    own = positions.filter(position => calls[position].stop_id == stop_id)
    timed = if own.is_empty() { positions } else { own }
    Call {
      stop_id,
      arrival: calls[timed[0]].arrival,
      departure: calls[timed[timed.size - 1]].departure,
    }
  })
}

// The new calls that the old one at `position` may become.
fn model_choices(
  calls: [Call],
  position: Int,
  change: Change,
  is_feeder: Bool,
) -> List<(Int, Call)> {
  (groups, new_calls) = (model_groups(calls, change), model_calls(calls, change))
  var earlier = List<(Int, Call)>(), later = List<(Int, Call)>()
  for at, (_, positions) in groups {
    if positions.any(it => it <= position) { earlier = [(at, new_calls[at])] }
    if positions.any(it => it >= position) and later.is_empty() { later = [(at, new_calls[at])] }
  }

  both = earlier + later
  rides = both.filter(((at, _)) => if is_feeder { at > 0 } else { at < groups.size - 1 })
  if rides.is_empty() { both } else { rides }
}

// On the street, the stops' ids give the distance.
fn model_spare(off: Call, on: Call, extra: Int) -> Int {
  on.departure.seconds - off.arrival.seconds - (on.stop_id - off.stop_id).abs() * 100 - extra
}

// There are few stops and routes, so that trips often loop, meet and become identical.
type FewStops = Int where 1 <= it <= 5
type FewSeconds = Int where 0 <= it <= 90
type FewRoutes = Int where 1 <= it <= 2
data DrawnCall { stop_id: FewStops, ride: FewSeconds, dwell: FewSeconds }

data DrawnTrip {
  route_id: FewRoutes,
  direction: Direction,
  start: u8,
  calls: [DrawnCall; 6],
  size: FewStops,
}

fn Network.run_drawn(edit self, drawn: DrawnTrip) {
  var calls = List<Call>(), now = Int(drawn.start) * 3
  for call in drawn.calls.first_items(drawn.size + 2) {
    if calls.last()?.stop_id == call.stop_id { continue }
    arrival = now + call.ride
    now = arrival + call.dwell
    calls.push(Call {
      stop_id: call.stop_id,
      arrival: Time { seconds: arrival },
      departure: Time { seconds: now },
    })
  }

  stop_ids = calls.map(call => call.stop_id)
  is_known = @patterns.any(
    it => it.route_id == drawn.route_id
      and it.direction == drawn.direction
      and it.stop_ids == stop_ids
  )
  if calls.size >= 2 and not is_known { @run(drawn.route_id, show_calls(calls), drawn.direction) }
}

// Promises every connection that can be walked.
fn Network.connect_all(edit self, extra: Seconds) {
  trips = copy @trips
  for feeder in trips {
    for onward in trips {
      if @patterns[feeder.id - 1].route_id == @patterns[onward.id - 1].route_id { continue }
      for from, off in feeder.schedule.calls {
        for to, on in onward.schedule.calls {
          if model_spare(off, on, extra) >= 0 {
            @connect((feeder.id, from), (onward.id, to), extra)
          }
        }
      }
    }
  }
}

fn expect_as_modeled(network: Network, change: Change) {
  planned = Plan(network, change)
  calls_after = network.trips.map(trip => model_calls(trip.schedule.calls, change))
  affected =
    network.trips.filter(trip => trip.schedule.calls.any(call => call.stop_id == change.stop_id))
  expect planned.trips.map(it => it.before) == affected

  is_too_short = calls_after.any(calls => calls.size < 2)
  expect planned.refusals().has(:too_few_calls) == is_too_short
  if is_too_short { return }

  var pattern_of = network.trips.map(trip => trip.pattern_id)
  for trip in planned.trips {
    expect trip.schedule?.calls == calls_after[trip.before.id - 1]
    pattern_of[trip.before.id - 1] = trip.pattern_id
  }

  // Two trips share a pattern just when they've become the same, and that pattern isn't deleted.
  shapes = network.patterns.map(
    it => (it.route_id, it.direction, calls_after[it.id - 1].map(call => call.stop_id))
  )
  for i, shape in shapes {
    for j, other in shapes { expect (pattern_of[i] == pattern_of[j]) == (shape == other) }
    expect shapes[pattern_of[i] - 1] == shape
  }

  for pattern in planned.patterns {
    expect pattern.stop_ids == shapes[pattern.before.id - 1].2
    expect (pattern.united_into is none) == pattern_of.has(pattern.before.id)
  }

  var is_too_tight = false
  expect planned.connections.size == network.connections.size
  for i, before in network.connections {
    offs = model_choices(
      network.trips[before.from.trip_id - 1].schedule.calls,
      before.from.position,
      change,
      true,
    )
    ons = model_choices(
      network.trips[before.to.trip_id - 1].schedule.calls,
      before.to.position,
      change,
      false,
    )
    choices = offs.flat_map(
      ((from, off)) => ons.map(
        ((to, on)) => (-model_spare(off, on, before.extra_walk_seconds), from, to)
      )
    )
    best = choices.sorted()[0]
    after = planned.connections[i].after
    expect (-after.spare_seconds(), Int(after.from.position), Int(after.to.position)) == best
    if best.0 > 0 { is_too_tight = true }
  }

  expect planned.refusals().has(:too_tight) == is_too_tight
}

test "every change to a small network agrees with the model" (
  trips: [DrawnTrip; 4],
  extra: FewSeconds,
) {
  var network = street()
  for trip in trips { network.run_drawn(trip) }
  network.connect_all(extra)
  for stop_id in 1..=5 {
    expect_as_modeled(network, Change { stop_id })
    for into in 1..=6 {
      if into != stop_id { expect_as_modeled(network, Change { stop_id, into }) }
    }
  }
}
