// The terms that the claims in plan.stet and scheme_plan.stet use. None of this runs.
part of plan

// ## The network

pub spec fn trip_ids_rise(trips: [Trip]) -> Bool {
  every j, later in trips {
    every i in 0..j { trips[i].id < later.id }
  }
}

spec fn pattern_ids_rise(patterns: [Pattern]) -> Bool {
  every j, later in patterns {
    every i in 0..j { patterns[i].id < later.id }
  }
}

spec fn serve_opposite_directions(network: Network, a: Int, b: Int) -> Bool {
  (network.stops.get(a) is some(one)
      and network.stops.get(b) is some(other)
      and any x in one.bearings {
        any y in other.bearings { geometry.face_apart(x, y) }
      })
    or any out in network.patterns {
      any back in network.patterns {
        out.route_id == back.route_id
          and out.direction != back.direction
          and out.stop_ids.has(a)
          and back.stop_ids.has(b)
      }
    }
}

pub spec fn within_400_meters(network: Network, a: Int, b: Int) -> Bool {
  network.stops.get(a) is some(one)
    and network.stops.get(b) is some(other)
    and geometry.squared_distance(one.point, other.point) <= 400 * 400
}

// ## Patterns

// A call here is at neither of a merge's two stops, and is near the one that stays.
spec fn is_on_the_way(network: Network, stop_id: Int, gone: Int, stays: Int) -> Bool {
  stop_id != gone and stop_id != stays and within_400_meters(network, stop_id, stays)
}

// The bus goes from one of a merge's two stops to the other, by way of one or more such calls.
spec fn doubles_back(network: Network, stop_ids: [Int], change: Change) -> Bool {
  gone = change.stop_id
  change.into is some(stays) and any to in 0..stop_ids.size {
    any from in 0..to - 1 {
      ((stop_ids[from] == gone and stop_ids[to] == stays)
          or (stop_ids[from] == stays and stop_ids[to] == gone))
        and every at in from + 1..to { is_on_the_way(network, stop_ids[at], gone, stays) }
    }
  }
}

spec fn has_shape(pattern: Pattern, stop_ids: [Int], shape: Shape) -> Bool {
  pattern.route_id == shape.0 and pattern.direction == shape.1 and stop_ids == shape.2
}

spec fn new_shape(it: PatternChange) -> Shape {
  (it.before.route_id, it.before.direction, it.stop_ids)
}

spec fn is_left_alone(patterns: [Pattern], change: Change, id: Int, shape: Shape) -> Bool {
  any it in patterns {
    it.id == id and not it.stop_ids.has(change.stop_id) and has_shape(it, it.stop_ids, shape)
  }
}

spec fn is_rewritten_to(changes: [PatternChange], id: Int, shape: Shape) -> Bool {
  any it in changes {
    it.before.id == id and it.united_into is none and new_shape(it) == shape
  }
}

// A pattern is only united into an identical one that stays. That didn't change, or else is older.
spec fn unites_only_twins(patterns: [Pattern], changes: [PatternChange], change: Change) -> Bool {
  every it in changes {
    if it.united_into is some(id) {
      is_left_alone(patterns, change, id, new_shape(it))
        or (is_rewritten_to(changes, id, new_shape(it)) and id < it.before.id)
    }
  }
}

// A rewritten pattern that stays isn't identical to one that's left alone, or to an older one.
spec fn leaves_no_twins(patterns: [Pattern], changes: [PatternChange], change: Change) -> Bool {
  every j, it in changes {
    if it.united_into is none {
      (every other in patterns {
        other.stop_ids.has(change.stop_id) or not has_shape(other, other.stop_ids, new_shape(it))
      }) and every i in 0..j { new_shape(changes[i]) != new_shape(it) }
    }
  }
}

// The trip stays on its pattern, or goes where that is united into, and has that pattern's stops.
spec fn follows_its_pattern(trip: TripChange, changes: [PatternChange]) -> Bool {
  any pattern in changes {
    pattern.before.id == trip.before.pattern_id
      and trip.pattern_id == (pattern.united_into else pattern.before.id)
      and if trip.schedule is some(schedule) { schedule.stop_ids() == pattern.stop_ids }
  }
}

// ## Connections

pub spec fn is_same_promise(a: Connection, b: Connection) -> Bool {
  a.id == b.id
    and a.from.trip_id == b.from.trip_id
    and a.to.trip_id == b.to.trip_id
    and a.extra_walk_seconds == b.extra_walk_seconds
}

// The end has the stop and the time of its call in the schedule, and is where that stop stands.
spec fn is_at_call(end: End, side: Side, schedule: Schedule, network: Network) -> Bool {
  schedule.calls.get(end.position) is some(call)
    and end.stop_id == call.stop_id
    and end.time == (if side == :getting_off { call.arrival } else { call.departure })
    and network.stops.get(call.stop_id) is some(stop)
    and end.point == stop.point
}

// The new call at `position` takes the place of the old call `was`. It's the same visit to the same
// stop, unless that stop is gone. Then it's at the stop that stays, if any, and no call is skipped.
spec fn takes_over(calls: [Call], position: Int, was: Call, change: Change) -> Bool {
  calls.get(position) is some(call)
    and (if calls.get(position - 1) is some(last) { last.departure.seconds <= was.arrival.seconds })
    and (if calls.get(position + 1) is some(next) { was.departure.seconds <= next.arrival.seconds })
    and if was.stop_id == change.stop_id {
      change.into is none or change.into == some(call.stop_id)
    } else {
      call.stop_id == was.stop_id
        and call.arrival.seconds <= was.arrival.seconds
        and was.departure.seconds <= call.departure.seconds
    }
}

// The end goes to the call that takes over its own, or stays if the trip is left with too few.
spec fn moves_along(
  trip: TripChange,
  was: End,
  now: End,
  side: Side,
  network: Network,
  change: Change,
) -> Bool {
  schedule = trip.schedule else return now == was

  // Two visits may have the same times, so this goes by the order of the calls as well.
  is_at_call(now, side, schedule, network)
    and rewrite.may_replace(trip.before.schedule.stop_ids(), now.position, was.position, change)
    and if trip.before.schedule.calls.get(was.position) is some(call) {
      takes_over(schedule.calls, now.position, call, change)
    }
}

// An end moves along with its trip if that's rewritten, and otherwise stays as it was.
spec fn follows_its_trip(
  trips: [TripChange],
  was: End,
  now: End,
  side: Side,
  network: Network,
  change: Change,
) -> Bool {
  (now == was or any trip in trips { trip.before.id == was.trip_id }) and every trip in trips {
    if trip.before.id == was.trip_id { moves_along(trip, was, now, side, network, change) }
  }
}

spec fn is_repaired(
  it: ConnectionChange,
  trips: [TripChange],
  network: Network,
  change: Change,
) -> Bool {
  follows_its_trip(trips, it.before.from, it.after.from, :getting_off, network, change)
    and follows_its_trip(trips, it.before.to, it.after.to, :getting_on, network, change)
}
