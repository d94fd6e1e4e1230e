// The part of a made scheme's report that one operator may read.
import ./connections { View }
import ./promise { End }
import ./report { MovedConnection }
import ./scheme_report { SchemeReport }

// `route_ids` are the operator's. A report doesn't say whose a trip is unless the scheme changed
// it, so `linked_trip_ids` has the operator's trips that are at an end of a moved connection.
// A made scheme has no refusals, nothing too tight and no doubling back, so those need no
// narrowing.
pub fn narrow(
  take whole: SchemeReport,
  route_ids: Set<Int>,
  linked_trip_ids: Set<Int>,
) -> SchemeReport {
  whole.patterns.retain(pattern => route_ids.has(pattern.route_id))

  stop_ids = Set.of(whole.patterns.flat_map(pattern => copy pattern.before))
  whole.changes.retain(change => stop_ids.has(change.stop_id))

  pattern_ids = Set.of(whole.patterns.map(pattern => pattern.id))
  whole.trips.retain(trip => pattern_ids.has(trip.pattern_id))

  trip_ids = linked_trip_ids.union(Set.of(whole.trips.map(trip => trip.id.value)))
  whole.moved_connections = own_moves(whole.moved_connections, trip_ids)
  whole
}

// To list a connection of which only another's end moved would tell of a change to that line.
fn own_moves(moves: [MovedConnection], trip_ids: Set<Int>) -> List<MovedConnection> {
  moves
    .map(it => MovedConnection {
      before: own_ends(it.before, trip_ids),
      after: own_ends(it.after, trip_ids),
    })
    .filter(it => has_moved(it.before.from, it.after.from) or has_moved(it.before.to, it.after.to))
}

fn own_ends(view: View, trip_ids: Set<Int>) -> View {
  (from, to) = (if_own(view.from, trip_ids), if_own(view.to, trip_ids))
  if from is not none and to is not none { return view }
  View { id: view.id, from, to, extra_walk_seconds: view.extra_walk_seconds }
}

fn if_own(end: End?, trip_ids: Set<Int>) -> End? {
  if trip_ids.has((try end).trip_id) { end } else { none }
}

fn has_moved(before: End?, after: End?) -> Bool {
  before is some(was) and after is some(now) and report.differ(was, now)
}
