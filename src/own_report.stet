// The part of a made scheme's report that one operator may read.
import ./connection_view { View }
import ./promise { End }
import ./report { MovedConnection }
import ./scheme_report { SchemeReport }

// `shown` is `whole` if that's on one of the trips, and otherwise nothing.
spec fn shows_end(shown: End?, whole: End?, trip_ids: Set<Int>) -> Bool {
  if whole is some(end) and trip_ids.has(end.trip_id) { shown == whole } else { shown is none }
}

// The gap and the walk would give another's end away.
spec fn shows_view(shown: View, whole: View, trip_ids: Set<Int>) -> Bool {
  shown.id == whole.id
    and shown.extra_walk_seconds == whole.extra_walk_seconds
    and shows_end(shown.from, whole.from, trip_ids)
    and shows_end(shown.to, whole.to, trip_ids)
    and if shown.from is none or shown.to is none {
      shown.gap_seconds is none and shown.walk_seconds is none
    } else {
      shown == whole
    }
}

spec fn shows_move(shown: MovedConnection, whole: MovedConnection, trip_ids: Set<Int>) -> Bool {
  shows_view(shown.before, whole.before, trip_ids)
    and shows_view(shown.after, whole.after, trip_ids)
}

spec fn is_own_move(before: End?, after: End?, trip_ids: Set<Int>) -> Bool {
  before is some(was)
    and after is some(now)
    and trip_ids.has(was.trip_id)
    and trip_ids.has(now.trip_id)
    and (was.stop_id != now.stop_id or was.time != now.time)
}

spec fn moves_own_end(moved: MovedConnection, trip_ids: Set<Int>) -> Bool {
  is_own_move(moved.before.from, moved.after.from, trip_ids)
    or is_own_move(moved.before.to, moved.after.to, trip_ids)
}

// It has every connection whose end on one of the trips moved, and no others.
spec fn shows_just_own_moves(
  listed: [MovedConnection],
  moves: [MovedConnection],
  trip_ids: Set<Int>,
) -> Bool {
  (every it in moves {
    if moves_own_end(it, trip_ids) {
      any shown in listed { shows_move(shown, it, trip_ids) }
    }
  })
    and every shown in listed {
      any it in moves {
        moves_own_end(it, trip_ids) and shows_move(shown, it, trip_ids)
      }
    }
}

// `route_ids` are the operator's. A report doesn't say whose a trip is unless the scheme changed
// it, so `linked_trip_ids` has the operator's trips that are at an end of a moved connection.
// A made scheme has no refusals, nothing too tight and no doubling back, so those need no
// narrowing.
pub fn narrow(
  take whole: SchemeReport,
  route_ids: Set<Int>,
  linked_trip_ids: Set<Int>,
) -> SchemeReport {
  // It has all of the operator's patterns, their trips and the changes at their stops, and no
  // others.
  claim result.patterns == (old whole).patterns.filter(it => route_ids.has(it.route_id))
  claim result.trips
    == (old whole).trips.filter(trip => result.patterns.any(it => it.id == trip.pattern_id))
  claim result.changes == (old whole).changes.filter(
    change => result.patterns.any(it => it.before.has(change.stop_id))
  )

  claim shows_just_own_moves(
    result.moved_connections,
    (old whole).moved_connections,
    linked_trip_ids.union(Set.of(result.trips.map(trip => trip.id.value))),
  )

  whole.patterns.retain(pattern => route_ids.has(pattern.route_id))

  stop_ids = Set.of(whole.patterns.flat_map(pattern => copy pattern.before))
  prove every id: Int {
    stop_ids.has(id) == whole.patterns.any(it => it.before.has(id))
  }

  whole.changes.retain(change => stop_ids.has(change.stop_id))

  pattern_ids = Set.of(whole.patterns.map(pattern => pattern.id))
  prove every id: Int { pattern_ids.has(id) == whole.patterns.any(it => it.id == id) }
  whole.trips.retain(trip => pattern_ids.has(trip.pattern_id))

  trip_ids = linked_trip_ids.union(Set.of(whole.trips.map(trip => trip.id.value)))
  whole.moved_connections = own_moves(whole.moved_connections, trip_ids)
  whole
}

// To list a connection of which only another's end moved would tell of a change to that line.
fn own_moves(moves: [MovedConnection], trip_ids: Set<Int>) -> List<MovedConnection> {
  claim shows_just_own_moves(result, moves, trip_ids)

  moves
    .map(it => MovedConnection {
      before: own_ends(it.before, trip_ids),
      after: own_ends(it.after, trip_ids),
    })
    .filter(it => has_moved(it.before.from, it.after.from) or has_moved(it.before.to, it.after.to))
}

fn own_ends(view: View, trip_ids: Set<Int>) -> View {
  (from, to) = (if_own(view.from, trip_ids), if_own(view.to, trip_ids))
  if from is not none and to is not none { return view }
  connection_view.with_hidden_end(view.id, from, to, view.extra_walk_seconds)
}

fn if_own(end: End?, trip_ids: Set<Int>) -> End? {
  if trip_ids.has((try end).trip_id) { end } else { none }
}

fn has_moved(before: End?, after: End?) -> Bool {
  before is some(was) and after is some(now) and report.differ(was, now)
}
