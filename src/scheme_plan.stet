// Works out all that a scheme would do, and whether it's allowed. Each change is planned as a
// single one is, on a copy of the network, and the scheme does whatever differs at the end.
import ./plan { ConnectionChange, Network, PatternChange, Plan, Refusal, Trip, TripChange }
import ./rewrite { Change }
import ./timetable { Pattern }

// A change, with its own refusals. It's taken if there are none, and otherwise skipped.
pub data Step { change: Change, refusals: List<Refusal>, doubling_back: List<Int> }

// The last three compare the network before the scheme with the network at its end.
pub type SchemePlan {
  pub readonly steps: List<Step>,
  pub readonly patterns: List<PatternChange>,
  pub readonly trips: List<TripChange>,
  pub readonly connections: List<ConnectionChange>,
}

// Each change goes through the whole network, so the caller can `pause` after it.
pub fn SchemePlan.new<E>(network: Network, changes: [Change], pause: fn() fails E) -> SchemePlan {
  var now = copy network, united = Map<Int, Int>(), steps = List<Step>()
  for change in changes {
    steps.push(take_step(edit now, edit united, change))
    pause()
  }

  SchemePlan {
    steps,
    patterns: changed_patterns(network, now, united),
    trips: changed_trips(network, now),
    connections: List.filled_by(network.connections.size, i => ConnectionChange {
      before: network.connections[i],
      after: now.connections[i],
    }),
  }
}

// The scheme is allowed if there are none.
pub fn SchemePlan.refusals(self) -> List<Refusal> {
  Refusal.all.filter(refusal => if refusal == :too_tight {
    @connections.any(connection => connection.after.is_too_tight())
  } else {
    @steps.any(step => step.refusals.has(refusal))
  })
}

// `united` says, of each pattern that has been deleted, which one its trips went to then.
fn take_step(edit network: Network, edit united: Map<Int, Int>, change: Change) -> Step {
  if not change.stop_ids().all(id => network.stops.has(id)) {
    return Step { change, refusals: [:stop_gone], doubling_back: [] }
  }

  planned = Plan(network, change)

  // A later change may bring a connection's ends together again.
  refusals = planned.refusals().filter(refusal => refusal != :too_tight)
  if refusals.is_empty() {
    drop_stop(edit network.stops, change)
    rewrite_patterns(edit network.patterns, edit united, planned.patterns)
    rewrite_trips(edit network.trips, planned.trips)
    network.connections = planned.connections.map(it => it.after)
  }

  Step { change, refusals, doubling_back: planned.doubling_back }
}

fn drop_stop(edit stops: Map<Int, plan.Stop>, change: Change) {
  gone = stops.swap_remove(change.stop_id) else panic("a change that's taken has its stops")
  into = change.into else return
  edit stays = stops.get(into) else panic("a change that's taken has its stops")
  stays.bearings.extend(gone.bearings)
}

fn rewrite_patterns(
  edit patterns: List<Pattern>,
  edit united: Map<Int, Int>,
  changes: [PatternChange],
) {
  change_at = Map.of_pairs(List.filled_by(changes.size, i => (changes[i].before.id, i)))
  for edit pattern in patterns {
    change = changes[change_at.get(pattern.id) else continue]
    pattern.stop_ids = change.stop_ids
    if change.united_into is some(id) { united[pattern.id] = id }
  }

  patterns.retain(pattern => not united.has(pattern.id))
}

fn rewrite_trips(edit trips: List<Trip>, changes: [TripChange]) {
  change_at = Map.of_pairs(List.filled_by(changes.size, i => (changes[i].before.id, i)))
  for edit trip in trips {
    change = changes[change_at.get(trip.id) else continue]
    trip.pattern_id = change.pattern_id
    trip.schedule = change.schedule else panic("a change that leaves too few calls is skipped")
  }
}

fn changed_patterns(before: Network, after: Network, united: Map<Int, Int>) -> List<PatternChange> {
  stops_of = Map.of(after.patterns, pattern => (pattern.id, copy pattern.stop_ids))
  before.patterns.filter_map(pattern => {
    // The pattern that it was united into may itself have been united into another since.
    var heir = pattern.id
    while united.get(heir) is some(next) { heir = next }

    stop_ids = stops_of.get(heir) else panic("a pattern is only deleted by being united")
    if stop_ids == pattern.stop_ids { return none }
    united_into: Int? = if heir == pattern.id { none } else { heir }
    some(PatternChange { before: pattern, stop_ids, united_into })
  })
}

fn changed_trips(before: Network, after: Network) -> List<TripChange> {
  var changes = List<TripChange>()
  for i, was in before.trips {
    now = after.trips[i]
    if now == was { continue }
    changes.push(TripChange { before: was, pattern_id: now.pattern_id, schedule: now.schedule })
  }

  changes
}
