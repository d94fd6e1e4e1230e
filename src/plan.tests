import ./helpers { parse_calls }

// Stops 1 to 9 stand 100 m apart along a street, and face east.
fn street() -> Network {
  var stops = Map<Int, Stop>()
  for id in 1..=9 {
    stops[id] = Stop { point: Point { easting: id * 100, northing: 7_000_000 }, bearings: [90] }
  }

  Network { stops, patterns: [], trips: [] }
}

// Adds a pattern with one trip. They have the same id, which counts from 1.
fn Network.run(edit self, route_id: Int, calls: Str, direction: Direction = :outbound) {
  schedule = Schedule.of(parse_calls(calls)) else panic("the example runs backward")
  id = @patterns.size + 1
  @patterns.push(Pattern { id, route_id, direction, stop_ids: schedule.stop_ids() })
  @trips.push(Trip { id, pattern_id: id, code: "T", schedule })
}

fn Network.merge(self, stop_id: Int, into: Int) -> Plan { Plan(self, Change { stop_id, into }) }
fn Network.remove(self, stop_id: Int) -> Plan { Plan(self, Change { stop_id }) }

test "patterns that become identical are united, within one route and direction" {
  var network = street()
  network.run(1, "1 08:00, 2 08:01, 4 08:02")
  network.run(1, "1 09:00, 4 09:02")
  network.run(1, "2 10:00, 1 10:01, 4 10:02")
  network.run(1, "1 11:00, 2 11:01, 4 11:02", :inbound)
  network.run(2, "1 12:00, 2 12:01, 4 12:02")
  network.run(2, "1 13:00, 4 13:01, 2 13:02")

  planned = network.remove(2)
  expect planned.refusals() == []
  expect planned.patterns.map(it => (it.before.id, it.united_into else 0))
    == [(1, 2), (3, 2), (4, 0), (5, 0), (6, 5)]
  expect planned.trips.map(it => (it.before.id, it.pattern_id))
    == [(1, 2), (3, 2), (4, 4), (5, 5), (6, 5)]
}

test "a change is refused if it leaves a pattern with one call, even one that has no trips" {
  var network = street()
  network.run(1, "1 08:00, 2 08:01")
  expect network.merge(1, 2).refusals() == [:too_few_calls]
  expect network.merge(1, 3).refusals() == []
  network.trips.clear()
  expect network.remove(2).refusals() == [:too_few_calls]
}

test "stops that face more than a right angle apart aren't merged" {
  var network = street()
  for (bearing, is_refused) in [(0, false), (180, false), (181, true), (270, true), (359, true)] {
    network.stops[2] = Stop { ..copy network.stop(2), bearings: [90, bearing] }
    expect network.merge(1, 2).joins_opposites == is_refused
    expect network.merge(2, 1).joins_opposites == is_refused
  }
}

test "stops that a route calls at in different directions aren't merged, however they face" {
  var network = street()
  network.run(1, "1 08:00, 2 08:01, 3 08:02")
  network.run(1, "4 09:00, 5 09:01, 6 09:02", :inbound)
  network.run(2, "7 09:00, 8 09:01, 9 09:02", :inbound)
  expect network.merge(2, 5).refusals() == [:opposite_directions]
  expect network.merge(5, 2).refusals() == [:opposite_directions]
  expect network.merge(2, 8).refusals() == []
  expect network.remove(2).refusals() == []
}
