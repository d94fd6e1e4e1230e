// A plan as a planner reads it.
import json { Json }
import server/row_ids { Id }
import ./access { Trips }
import ./connections
import ./plan { ConnectionChange, PatternChange, Plan, Refusal, TripChange }
import ./promise { End }
import ./timetable { Call, Direction }

pub data Report is Json {
  stop_id: Int,
  into: Int?,
  is_allowed: Bool,
  refusals: List<Refusal>,
  patterns: List<PatternReport>,
  trips: List<TripReport>,
  moved_connections: List<MovedConnection>,
  too_tight: List<connections.View>,
}

pub data PatternReport {
  id: Int,
  route_id: Int,
  direction: Direction,
  before: List<Int>,
  after: List<Int>,
  united_into: Int?,
}

// `before` and `after` have only the stretch of calls that differs. There's no `after` if the trip
// would be left with too few.
pub data TripReport is Json {
  id: Id<Trips>,
  code: Text,
  pattern_id: Int,
  new_pattern_id: Int,
  before: List<Call>,
  after: List<Call>?,
}

pub TripReport is row_ids.Searchable {
  skip before
  skip after
}

pub data MovedConnection { before: connections.View, after: connections.View }

pub fn Report.new(planned: Plan) -> Report {
  claim result.is_allowed == plan.keeps_the_rules(planned)
  claim every it in planned.connections {
    promise.can_be_walked(it.after) or result.too_tight.any(shown => shown.id == it.after.id)
  }

  refusals = planned.refusals()
  Report {
    stop_id: planned.change.stop_id,
    into: planned.change.into,
    is_allowed: refusals.is_empty(),
    refusals,
    patterns: planned.patterns.map(report_pattern),
    trips: planned.trips.map(report_trip),
    moved_connections: planned.connections.filter(has_moved).map(it => MovedConnection {
      before: connections.view(it.before),
      after: connections.view(it.after),
    }),
    too_tight: planned.connections
      .filter(it => it.after.is_too_tight())
      .map(it => connections.view(it.after)),
  }
}

fn report_pattern(change: PatternChange) -> PatternReport {
  PatternReport {
    id: change.before.id,
    route_id: change.before.route_id,
    direction: change.before.direction,
    before: change.before.stop_ids,
    after: change.stop_ids,
    united_into: change.united_into,
  }
}

fn report_trip(change: TripChange) -> TripReport {
  trip = change.before
  var before = copy trip.schedule.calls, after = copy change.schedule?.calls
  if edit after is some(calls) { drop_common_ends(edit before, edit calls) }
  TripReport {
    id: Id<Trips>(trip.id),
    code: trip.code,
    pattern_id: trip.pattern_id,
    new_pattern_id: change.pattern_id,
    before,
    after,
  }
}

fn drop_common_ends(edit a: List<Call>, edit b: List<Call>) {
  while not a.is_empty() and a.last() == b.last() {
    _ = a.pop()
    _ = b.pop()
  }

  var same = 0
  while same < a.size and a.get(same) == b.get(same) { same += 1 }
  a.remove_range(0, same)
  b.remove_range(0, same)
}

// Passengers don't notice a call that only gets another position.
fn has_moved(change: ConnectionChange) -> Bool {
  differ(change.before.from, change.after.from) or differ(change.before.to, change.after.to)
}

fn differ(a: End, b: End) -> Bool { a.stop_id != b.stop_id or a.time != b.time }
