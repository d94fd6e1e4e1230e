// Works out all that a merge or a removal would do, and whether it's allowed. It reads and saves
// nothing, so a preview and the real change can't disagree.
import json { Json }
import ./geometry { Bearing, Point }
import ./rewrite { Change }
import ./timetable { Direction, Pattern, Schedule, min_calls }

// `bearings` has the stop's own, and those of the stops that were merged into it.
pub data Stop { point: Point, bearings: List<Bearing> }
pub data Trip { id: Int, pattern_id: Int, code: Text, schedule: Schedule }

// The whole network, or just the part that a change needs. That's every pattern of the routes that
// call at the stop, with their stops and the one to merge into, and the trips that call there.
pub data Network { stops: Map<Int, Stop>, patterns: List<Pattern>, trips: List<Trip> }

fn Network.stop(self, id: Int) -> read Stop {
  @stops.get(id) else panic("a network has each stop that it names")
}

// If the pattern would be identical to another, its trips go to that one, and it's deleted.
pub data PatternChange { before: Pattern, stop_ids: List<Int>, united_into: Int? }

// `schedule` is none if the trip would be left with too few calls.
pub data TripChange { before: Trip, pattern_id: Int, schedule: Schedule? }

pub type Plan {
  pub readonly change: Change,
  pub readonly joins_opposites: Bool,
  pub readonly patterns: List<PatternChange>,
  pub readonly trips: List<TripChange>,
}

pub fn Plan.new(network: Network, change: Change) -> Plan {
  patterns = change_patterns(network.patterns, change)
  Plan {
    change,
    joins_opposites: change.into is some(into) and are_opposite(network, change.stop_id, into),
    trips: change_trips(network.trips, patterns, change),
    patterns,
  }
}

pub type Refusal = opposite_directions | too_few_calls
pub Refusal is Json

// The change is allowed if there are none.
pub fn Plan.refusals(self) -> List<Refusal> { Refusal.all.filter(refusal => @has(refusal)) }

fn Plan.has(self, refusal: Refusal) -> Bool {
  match refusal {
    :opposite_directions => @joins_opposites
    :too_few_calls => @patterns.any(pattern => pattern.stop_ids.size < min_calls)
      or @trips.any(trip => trip.schedule is none)
  }
}

fn are_opposite(network: Network, a: Int, b: Int) -> Bool {
  face_apart = network.stop(a).bearings.any(one => {
    network.stop(b).bearings.any(other => geometry.face_apart(one, other))
  })

  if face_apart { return true }

  at_a = network.patterns.filter(pattern => pattern.stop_ids.has(a))
  at_b = network.patterns.filter(pattern => pattern.stop_ids.has(b))
  at_a.any(
    one => at_b.any(other => one.route_id == other.route_id and one.direction != other.direction)
  )
}

// Of several identical patterns, one that didn't change stays, or else the one that's listed first.
fn change_patterns(patterns: [Pattern], change: Change) -> List<PatternChange> {
  var staying = Map<(Int, Direction, List<Int>), Int>()
  for pattern in patterns {
    if pattern.stop_ids.has(change.stop_id) { continue }
    staying[(pattern.route_id, pattern.direction, copy pattern.stop_ids)] = pattern.id
  }

  var changes = List<PatternChange>()
  for pattern in patterns {
    if not pattern.stop_ids.has(change.stop_id) { continue }
    stop_ids = rewrite.kept_calls(pattern.stop_ids, change).map(call => call.stop_id)
    stays = staying.get_or_insert((pattern.route_id, pattern.direction, copy stop_ids), pattern.id)
    united_into: Int? = if stays == pattern.id { none } else { stays }
    changes.push(PatternChange { before: pattern, stop_ids, united_into })
  }

  changes
}

fn change_trips(trips: [Trip], patterns: [PatternChange], change: Change) -> List<TripChange> {
  united_into = Map.of(patterns, pattern => (pattern.before.id, pattern.united_into))
  trips.filter(trip => trip.schedule.stop_ids().has(change.stop_id)).map(trip => {
    united = united_into.get(trip.pattern_id) else panic("a trip's stops are its pattern's")
    TripChange {
      before: trip,
      pattern_id: united else trip.pattern_id,
      schedule: rewrite.new_schedule(trip.schedule, change),
    }
  })
}
