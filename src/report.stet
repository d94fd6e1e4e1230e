// A plan as a planner reads it.
import json { Json }
import server/row_ids { Id }
import ./access { Trips }
import ./connection_view { View }
import ./plan { ConnectionChange, PatternChange, Plan, Refusal, Rewrites, TripChange }
import ./promise { End }
import ./timetable { Call, Direction }

pub data Report is Json {
  stop_id: Int,
  into: Int?,
  is_allowed: Bool,
  refusals: List<Refusal>,
  patterns: List<PatternReport>,
  trips: List<TripReport>,
  moved_connections: List<MovedConnection>,
  too_tight: List<View>,
  doubling_back: List<Int>,
}

// The part that a change's report and a scheme's share. Each has these fields as its own, since
// with a `format.Flat` an operator's read of a large report takes 10 to 20% longer.
pub data Effects {
  patterns: List<PatternReport>,
  trips: List<TripReport>,
  moved_connections: List<MovedConnection>,
  too_tight: List<View>,
}

pub data PatternReport {
  id: Int,
  route_id: Int,
  direction: Direction,
  before: List<Int>,
  after: List<Int>,
  united_into: Int?,
}

// `before` and `after` have only the stretch of calls that differs. There's no `after` if the trip
// would be left with too few.
pub data TripReport is Json {
  id: Id<Trips>,
  code: Text,
  pattern_id: Int,
  new_pattern_id: Int,
  before: List<Call>,
  after: List<Call>?,
}

pub TripReport is row_ids.Searchable {
  skip before
  skip after
}

pub data MovedConnection { before: View, after: View }

spec fn shows_pattern(shown: PatternReport, change: PatternChange) -> Bool {
  shown.id == change.before.id
    and shown.route_id == change.before.route_id
    and shown.direction == change.before.direction
    and shown.before == change.before.stop_ids
    and shown.after == change.stop_ids
    and shown.united_into == change.united_into
}

// Replacing the stretch `removed` of `was` with `added` gives `now`.
spec fn is_whole_difference(was: [Call], now: [Call], removed: [Call], added: [Call]) -> Bool {
  any start in 0..=was.size - removed.size {
    was[start..start + removed.size] == removed
      and now == was[..start] + added + was[start + removed.size..]
  }
}

spec fn shows_trip(shown: TripReport, change: TripChange) -> Bool {
  was = change.before
  shown.id.value == was.id
    and shown.code == was.code
    and shown.pattern_id == was.pattern_id
    and shown.new_pattern_id == change.pattern_id
    and match change.schedule {
      some(now) => shown.after is some(added)
        and is_whole_difference(was.schedule.calls, now.calls, shown.before, added)
      none => shown.after is none and shown.before == was.schedule.calls
    }
}

// Passengers would get off or on at another stop, or at another time.
spec fn is_noticed(change: ConnectionChange) -> Bool {
  (was, now) = (change.before, change.after)
  was.from.stop_id != now.from.stop_id
    or was.from.time != now.from.time
    or was.to.stop_id != now.to.stop_id
    or was.to.time != now.to.time
}

spec fn shows_move(shown: MovedConnection, change: ConnectionChange) -> Bool {
  connection_view.shows(shown.before, change.before)
    and connection_view.shows(shown.after, change.after)
}

// It has every connection that moves, and no others.
spec fn shows_just_the_moved(listed: [MovedConnection], changes: [ConnectionChange]) -> Bool {
  (every it in changes {
    if is_noticed(it) {
      any shown in listed { shows_move(shown, it) }
    }
  })
    and every shown in listed {
      any it in changes { is_noticed(it) and shows_move(shown, it) }
    }
}

// It has every connection that can't be walked, and no others.
spec fn shows_just_the_too_tight(listed: [View], changes: [ConnectionChange]) -> Bool {
  (every it in changes {
    promise.can_be_walked(it.after)
      or any shown in listed { connection_view.shows(shown, it.after) }
  })
    and every shown in listed {
      any it in changes {
        not promise.can_be_walked(it.after) and connection_view.shows(shown, it.after)
      }
    }
}

// It has just the rewritten patterns and trips, and the connections that move or are too tight.
pub spec fn shows_rewrites(shown: Effects, rewrites: Rewrites) -> Bool {
  shown.patterns.size == rewrites.patterns.size
    and (every i, it in rewrites.patterns { shows_pattern(shown.patterns[i], it) })
    and shown.trips.size == rewrites.trips.size
    and (every i, it in rewrites.trips { shows_trip(shown.trips[i], it) })
    and shows_just_the_moved(shown.moved_connections, rewrites.connections)
    and shows_just_the_too_tight(shown.too_tight, rewrites.connections)
}

spec fn Report.effects(self) -> Effects {
  Effects {
    patterns: @patterns,
    trips: @trips,
    moved_connections: @moved_connections,
    too_tight: @too_tight,
  }
}

pub fn Report.new(planned: Plan) -> Report {
  claim result.stop_id == planned.change.stop_id and result.into == planned.change.into
  claim result.is_allowed == plan.keeps_the_rules(planned)
  claim result.refusals == planned.refusals()
  claim result.doubling_back == planned.doubling_back
  claim shows_rewrites(result.effects(), planned.rewrites)

  Effects { patterns, trips, moved_connections, too_tight } = take Effects(planned.rewrites)
  refusals = planned.refusals()
  Report {
    stop_id: planned.change.stop_id,
    into: planned.change.into,
    is_allowed: refusals.is_empty(),
    refusals,
    patterns,
    trips,
    moved_connections,
    too_tight,
    doubling_back: planned.doubling_back,
  }
}

pub fn Effects.new(rewrites: Rewrites) -> Effects {
  claim shows_rewrites(result, rewrites)

  Effects {
    patterns: rewrites.patterns.map(report_pattern),
    trips: rewrites.trips.map(report_trip),
    moved_connections: list_moved(rewrites.connections),
    too_tight: list_too_tight(rewrites.connections),
  }
}

fn report_pattern(change: PatternChange) -> PatternReport {
  PatternReport {
    id: change.before.id,
    route_id: change.before.route_id,
    direction: change.before.direction,
    before: change.before.stop_ids,
    after: change.stop_ids,
    united_into: change.united_into,
  }
}

fn report_trip(change: TripChange) -> TripReport {
  claim shows_trip(result, change)

  trip = change.before
  var before = copy trip.schedule.calls, after = copy change.schedule?.calls
  if edit after is some(calls) { drop_common_ends(edit before, edit calls) }
  TripReport {
    id: Id<Trips>(trip.id),
    code: trip.code,
    pattern_id: trip.pattern_id,
    new_pattern_id: change.pattern_id,
    before,
    after,
  }
}

fn drop_common_ends(edit a: List<Call>, edit b: List<Call>) {
  claim is_whole_difference(old a, old b, a, b)

  while not a.is_empty() and a.last() == b.last() {
    _ = a.pop()
    _ = b.pop()
  }

  var same = 0
  while same < a.size and a.get(same) == b.get(same) { same += 1 }
  a.remove_range(0, same)
  b.remove_range(0, same)
}

fn list_moved(changes: [ConnectionChange]) -> List<MovedConnection> {
  claim shows_just_the_moved(result, changes)

  changes.filter(has_moved).map(it => MovedConnection {
    before: connection_view.view(it.before),
    after: connection_view.view(it.after),
  })
}

fn list_too_tight(changes: [ConnectionChange]) -> List<View> {
  claim shows_just_the_too_tight(result, changes)

  changes.filter(it => it.after.is_too_tight()).map(it => connection_view.view(it.after))
}

// Passengers don't notice a call that only gets another position.
fn has_moved(change: ConnectionChange) -> Bool {
  differ(change.before.from, change.after.from) or differ(change.before.to, change.after.to)
}

pub fn differ(a: End, b: End) -> Bool { a.stop_id != b.stop_id or a.time != b.time }
