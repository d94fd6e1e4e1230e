// Works out all that a merge or a removal would do, and whether it's allowed. It reads and saves
// nothing, so a preview and the real change can't disagree.
part plan_terms

import json { Json }
import ./geometry { Bearing, Point }
import ./promise { Connection, End }
import ./rewrite { Change }
import ./timetable { Call, Direction, Pattern, Schedule, min_calls }

// `bearings` has the stop's own, and those of the stops that were merged into it.
pub data Stop { point: Point, bearings: List<Bearing> }
pub data Trip { id: Int, pattern_id: Int, code: Text, schedule: Schedule }

// The whole network, or just the part that some changes need. That's every pattern of the routes
// that call at a stop that goes, with their stops and those that the changes name, and the trips
// that call at such a stop, with their connections.
pub data Network {
  stops: Map<Int, Stop>,
  patterns: List<Pattern>,
  trips: List<Trip>,
  connections: List<Connection>,
}

// Patterns and trips are listed oldest first, and no two have the same id.
fn Network.is_in_order(self) -> Bool {
  claim if result { pattern_ids_rise(@patterns) and trip_ids_rise(@trips) }

  (every i in 1..@patterns.size { @patterns[i - 1].id < @patterns[i].id })
    and every i in 1..@trips.size { @trips[i - 1].id < @trips[i].id }
}

fn Network.stop(self, id: Int) -> read Stop {
  @stops.get(id) else panic("a network has each stop that it names")
}

// If the pattern would be identical to another, its trips go to that one, and it's deleted.
pub data PatternChange { before: Pattern, stop_ids: List<Int>, united_into: Int? }

// `schedule` is none if the trip would be left with too few calls.
pub data TripChange { before: Trip, pattern_id: Int, schedule: Schedule? }

// The two are equal if the change leaves the connection alone.
pub data ConnectionChange { before: Connection, after: Connection }

// What a change or a whole scheme does to the timetable. It has just the patterns and the trips
// that change, and every connection of the network.
pub data Rewrites {
  patterns: List<PatternChange>,
  trips: List<TripChange>,
  connections: List<ConnectionChange>,
}

pub type Plan {
  pub readonly change: Change,
  pub readonly joins_opposites: Bool,
  pub readonly is_too_far: Bool,
  pub readonly doubling_back: List<Int>,
  pub readonly rewrites: Rewrites,
}

pub fn Plan.new(network: Network, change: Change) -> Plan {
  require network.is_in_order()

  claim result.change == change
  claim result.joins_opposites
    == (change.into is some(into) and serve_opposite_directions(network, change.stop_id, into))

  claim result.is_too_far
    == (change.into is some(into) and not within_400_meters(network, change.stop_id, into))

  // These are the ids of just the patterns that would double back, lowest first and each once.
  claim result.doubling_back
    == network.patterns.filter(it => doubles_back(network, it.stop_ids, change)).map(it => it.id)

  claim every i in 1..result.doubling_back.size {
    result.doubling_back[i - 1] < result.doubling_back[i]
  }

  // A merge that may be saved joins stops that are at most 400 m apart.
  claim if keeps_the_rules(result) and change.into is some(into) {
    within_400_meters(network, change.stop_id, into)
  }

  // Nor does it turn any bus back.
  claim if keeps_the_rules(result) {
    every pattern in network.patterns { not doubles_back(network, pattern.stop_ids, change) }
  }

  // The plan has just the patterns that call at the stop, and each gets its rewritten stops.
  claim result.rewrites.patterns.map(it => it.before)
    == network.patterns.filter(pattern => pattern.stop_ids.has(change.stop_id))

  claim every it in result.rewrites.patterns {
    it.stop_ids == rewrite.rewritten(it.before.stop_ids, change)
  }

  claim unites_only_twins(network.patterns, result.rewrites.patterns, change)
  claim leaves_no_twins(network.patterns, result.rewrites.patterns, change)

  // The plan has just the trips that call at the stop, and each gets its rewritten schedule.
  claim result.rewrites.trips.map(it => it.before)
    == network.trips.filter(trip => trip.schedule.stop_ids().has(change.stop_id))

  claim every trip in result.rewrites.trips {
    trip.schedule == rewrite.new_schedule(trip.before.schedule, change)
  }

  claim every trip in result.rewrites.trips { follows_its_pattern(trip, result.rewrites.patterns) }

  // No promise is dropped, given to other trips or eased.
  claim result.rewrites.connections.size == network.connections.size
  claim every i, it in result.rewrites.connections {
    it.before == network.connections[i] and is_same_promise(it.before, it.after)
  }

  // So the time and the place that a connection is judged by are where its buses will really be.
  claim every it in result.rewrites.connections {
    is_repaired(it, result.rewrites.trips, network, change)
  }

  patterns = change_patterns(network.patterns, change)
  trips = change_trips(network.trips, patterns, change)
  Plan {
    change,
    joins_opposites: change.into is some(into) and are_opposite(network, change.stop_id, into),
    is_too_far: change.into is some(into) and not are_near(network, change.stop_id, into),
    doubling_back: network.patterns
      .filter(it => would_double_back(network, it.stop_ids, change))
      .map(it => it.id),
    rewrites: Rewrites { connections: change_connections(network, trips, change), patterns, trips },
  }
}

// Only a scheme is refused as `stop_gone`. A single change gets 404 or 400 before it's planned.
pub type Refusal =
  | stop_gone
  | opposite_directions
  | too_far
  | doubles_back
  | too_few_calls
  | too_tight

pub Refusal is Json

spec fn leaves_two_calls(planned: Plan) -> Bool {
  (every pattern in planned.rewrites.patterns { pattern.stop_ids.size >= 2 })
    and (every trip in planned.rewrites.trips { trip.schedule is not none })
}

spec fn leaves_time_to_walk(planned: Plan) -> Bool {
  every connection in planned.rewrites.connections { promise.can_be_walked(connection.after) }
}

pub spec fn keeps_the_rules(planned: Plan) -> Bool {
  not planned.joins_opposites
    and not planned.is_too_far
    and planned.doubling_back.is_empty()
    and leaves_two_calls(planned)
    and leaves_time_to_walk(planned)
}

// The change is allowed if there are none.
pub fn Plan.refusals(self) -> List<Refusal> {
  claim result.is_empty() == keeps_the_rules(self)

  // A planner is told of each rule that would be broken, and of no other.
  claim not result.has(:stop_gone)
  claim result.has(:opposite_directions) == @joins_opposites
  claim result.has(:too_far) == @is_too_far
  claim result.has(:doubles_back) == not @doubling_back.is_empty()
  claim result.has(:too_few_calls) == not leaves_two_calls(self)
  claim result.has(:too_tight) == not leaves_time_to_walk(self)

  Refusal.all.filter(refusal => @has(refusal))
}

fn Plan.has(self, refusal: Refusal) -> Bool {
  match refusal {
    :stop_gone => false
    :opposite_directions => @joins_opposites
    :too_far => @is_too_far
    :doubles_back => not @doubling_back.is_empty()
    :too_few_calls => @rewrites.patterns.any(pattern => pattern.stop_ids.size < min_calls)
      or @rewrites.trips.any(trip => trip.schedule is none)
    :too_tight => @rewrites.connections.any(connection => connection.after.is_too_tight())
  }
}

fn are_opposite(network: Network, a: Int, b: Int) -> Bool {
  face_apart = network.stop(a).bearings.any(one => {
    network.stop(b).bearings.any(other => geometry.face_apart(one, other))
  })

  if face_apart { return true }

  at_a = network.patterns.filter(pattern => pattern.stop_ids.has(a))
  at_b = network.patterns.filter(pattern => pattern.stop_ids.has(b))
  at_a.any(
    one => at_b.any(other => one.route_id == other.route_id and one.direction != other.direction)
  )
}

// A merge's two stops may be this far apart. A loop is only a real one if it goes farther.
pub const near_meters = 400

fn are_near(network: Network, a: Int, b: Int) -> Bool {
  claim result == within_400_meters(network, a, b)

  geometry.meters_between(network.stop(a).point, network.stop(b).point) <= near_meters
}

fn would_double_back(network: Network, stop_ids: [Int], change: Change) -> Bool {
  claim result == doubles_back(network, stop_ids, change)

  (gone, stays) = (change.stop_id, change.into else return false)

  // The bus's latest call at either stop, unless it has gone far away since.
  var left_at: Size? = none
  for at, stop_id in stop_ids {
    // It hasn't doubled back so far, and `left_at` is the only call that it could do so from.
    invariant not doubles_back(network, stop_ids[..at], change)
    invariant if left_at is some(from) { from < at }
    invariant every from in 0..at {
      (left_at == some(from))
        == ((stop_ids[from] == gone or stop_ids[from] == stays)
          and every since in from + 1..at { is_on_the_way(network, stop_ids[since], gone, stays) })
    }

    if stop_id == gone or stop_id == stays {
      if left_at is some(from) and stop_ids[from] != stop_id and from + 1 < at { return true }
      left_at = at
    } else if left_at is not none and not are_near(network, stop_id, stays) {
      left_at = none
    }
  }

  false
}

// Patterns are identical if they have the same route, direction and stops.
type Shape = (Int, Direction, List<Int>)

// Of several identical patterns, one that didn't change stays, or else the one that's listed first.
fn change_patterns(patterns: [Pattern], change: Change) -> List<PatternChange> {
  proved require pattern_ids_rise(patterns)

  claim result.map(it => it.before) == patterns.filter(it => it.stop_ids.has(change.stop_id))
  claim every it in result { it.stop_ids == rewrite.rewritten(it.before.stop_ids, change) }
  claim unites_only_twins(patterns, result, change)
  claim leaves_no_twins(patterns, result, change)

  var staying = Map<Shape, Int>()
  for at, pattern in patterns {
    // `staying` has just the shapes of the patterns so far that are left alone.
    invariant every shape, id in staying { is_left_alone(patterns, change, id, shape) }
    invariant every it in patterns[..at] {
      it.stop_ids.has(change.stop_id) or staying.has((it.route_id, it.direction, it.stop_ids))
    }

    if pattern.stop_ids.has(change.stop_id) { continue }
    staying[(pattern.route_id, pattern.direction, copy pattern.stop_ids)] = pattern.id
  }

  spec left_alone = staying
  var changes = List<PatternChange>()
  for at, pattern in patterns {
    // `staying` has every shape so far, each with a pattern that stays and isn't this one.
    invariant every it in changes { at == patterns.size or it.before.id < patterns[at].id }
    invariant every shape, id in left_alone { staying.get(shape) == some(id) }
    invariant every it in changes { staying.has(new_shape(it)) }
    invariant every shape, id in staying {
      is_left_alone(patterns, change, id, shape) or is_rewritten_to(changes, id, shape)
    }

    // So the two claims about twins already hold of the changes so far.
    invariant unites_only_twins(patterns, changes, change)
    invariant leaves_no_twins(patterns, changes, change)

    if not pattern.stop_ids.has(change.stop_id) { continue }
    stop_ids = rewrite.new_stop_ids(pattern.stop_ids, change)
    stays = staying.get_or_insert((pattern.route_id, pattern.direction, copy stop_ids), pattern.id)
    united_into: Int? = if stays == pattern.id { none } else { stays }
    changes.push(PatternChange { before: pattern, stop_ids, united_into })
  }

  changes
}

fn change_trips(trips: [Trip], patterns: [PatternChange], change: Change) -> List<TripChange> {
  proved require every it in patterns {
    it.stop_ids == rewrite.rewritten(it.before.stop_ids, change)
  }

  claim result.map(it => it.before)
    == trips.filter(trip => trip.schedule.stop_ids().has(change.stop_id))
  claim every it in result {
    it.schedule == rewrite.new_schedule(it.before.schedule, change)
  }

  claim every it in result { follows_its_pattern(it, patterns) }

  by_id = Map.of(patterns, pattern => (pattern.before.id, copy pattern))
  trips.filter(trip => trip.schedule.stop_ids().has(change.stop_id)).map(trip => {
    pattern = by_id.get(trip.pattern_id) else panic("a network has each trip's pattern")
    if pattern.before.stop_ids != trip.schedule.stop_ids() {
      panic("a trip's stops are its pattern's")
    }

    TripChange {
      before: trip,
      pattern_id: pattern.united_into else trip.pattern_id,
      schedule: rewrite.new_schedule(trip.schedule, change),
    }
  })
}

fn change_connections(
  network: Network,
  trips: [TripChange],
  change: Change,
) -> List<ConnectionChange> {
  proved require trip_ids_rise(trips.map(it => it.before))
  proved require every it in trips {
    it.schedule == rewrite.new_schedule(it.before.schedule, change)
  }

  claim every it in result { is_repaired(it, trips, network, change) }
  claim result.size == network.connections.size
  claim every i, it in result {
    it.before == network.connections[i] and is_same_promise(it.before, it.after)
  }

  trip_at = positions_by_id(trips, it => it.before.id)
  network.connections.map(before => {
    var arrivals: List<End> = [before.from], departures: List<End> = [before.to]
    if trip_at.get(before.from.trip_id) is some(i) {
      arrivals = new_ends(network, trips[i], before.from, :getting_off, change)
    }

    if trip_at.get(before.to.trip_id) is some(i) {
      departures = new_ends(network, trips[i], before.to, :getting_on, change)
    }

    ConnectionChange { before, after: roomiest(before, arrivals, departures) }
  })
}

type Side = getting_off | getting_on

// Returns where passengers could get off or on after the change, in place of `end`.
fn new_ends(network: Network, trip: TripChange, end: End, side: Side, change: Change) -> List<End> {
  proved require trip.schedule == rewrite.new_schedule(trip.before.schedule, change)

  claim every choice in result { choice.trip_id == end.trip_id }
  claim every choice in result { moves_along(trip, end, choice, side, network, change) }

  // The plan is refused anyway, and there's no trip left to move the end along.
  schedule = trip.schedule else return [end]

  var positions = rewrite.stand_ins(trip.before.schedule.stop_ids(), end.position, change)

  // Nobody rides to a trip's first call, or from its last.
  no_ride = match side {
    :getting_off => 0
    :getting_on => schedule.calls.size - 1
  }

  if positions.size > 1 { positions.retain(position => position != no_ride) }

  positions.map(position => {
    call = schedule.calls[position]
    time = match side {
      :getting_off => call.arrival
      :getting_on => call.departure
    }

    End {
      trip_id: end.trip_id,
      position,
      stop_id: call.stop_id,
      point: network.stop(call.stop_id).point,
      time,
    }
  })
}

// Chooses the ends that leave the most time to spare, and in a tie the earliest.
fn roomiest(connection: Connection, arrivals: [End], departures: [End]) -> Connection {
  claim arrivals.has(result.from) and departures.has(result.to)
  claim result.id == connection.id and result.extra_walk_seconds == connection.extra_walk_seconds

  choices = arrivals.flat_map(from => departures.map(to => Connection { ..connection, from, to }))
  choices.min_by(choice => -choice.spare_seconds()) else panic("every call has a stand-in")
}

// Says where each item is in its list. A map of the items themselves would copy all of their calls.
pub fn positions_by_id<T>(items: [T], id_of: pure fn(T) -> Int) -> Map<Int, Int> {
  claim every id, at in result { 0 <= at < items.size and id_of(items[at]) == id }
  claim every item in items { result.has(id_of(item)) }

  Map.of_pairs(List.filled_by(items.size, at => (id_of(items[at]), at)))
}
