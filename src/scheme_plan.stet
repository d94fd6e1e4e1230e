// Works out all that a scheme would do, and whether it's allowed. Each change is planned as a
// single one is, on a copy of the network, and the scheme does whatever differs at the end.
part scheme_terms

import ./geometry
import ./promise
import ./plan {
  ConnectionChange, Network, PatternChange, Plan, Refusal, Rewrites, Trip, TripChange,
}
import ./rewrite { Change }
import ./timetable { Pattern, Schedule }

// A change, with its own refusals. It's taken if there are none, and otherwise skipped.
pub data Step { change: Change, refusals: List<Refusal>, doubling_back: List<Int> }

// `rewrites` compares the network before the scheme with the network at its end.
pub type SchemePlan { pub readonly steps: List<Step>, pub readonly rewrites: Rewrites }

// Each change goes through the whole network, so the caller can `pause` after it.
pub fn SchemePlan.new<E>(network: Network, changes: [Change], pause: fn() fails E) -> SchemePlan {
  claim if succeeds { result.steps.map(step => step.change) == changes }

  // No merge that's taken joins stops over 400 m apart.
  claim if succeeds { joins_only_near_stops(result.steps, network) }

  // Nor do stops that face apart end up as one, even by way of a third.
  claim if succeeds { joins_no_opposites(result.steps, network) }

  // A trip has the stops that the taken changes give it, one after another.
  claim if succeeds {
    every trip in result.rewrites.trips {
      network.trips.has(trip.before)
        and trip.schedule is some(schedule)
        and schedule.stop_ids() == rewritten_by(result.steps, trip.before.schedule.stop_ids())
    }
  }

  // No trip whose stops they change is left out.
  claim if succeeds {
    every was in network.trips {
      rewritten_by(result.steps, was.schedule.stop_ids()) == was.schedule.stop_ids()
        or any trip in result.rewrites.trips { trip.before == was }
    }
  }

  // Nobody at a stop that stays loses their bus.
  claim if succeeds {
    every trip in result.rewrites.trips {
      trip.schedule is some(now) and keeps_other_calls(trip.before.schedule, now, changes)
    }
  }

  // No promise is dropped, given to other trips or eased.
  claim if succeeds {
    result.rewrites.connections.size == network.connections.size
      and every i, it in result.rewrites.connections {
        it.before == network.connections[i] and plan.is_same_promise(it.before, it.after)
      }
  }

  var now = copy network, united = Map<Int, Int>(), steps = List<Step>()
  for at, change in changes {
    invariant steps.map(it => it.change) == changes[..at]
    invariant stops_follow(steps, network, now)
    invariant joins_only_near_stops(steps, network)
    invariant joins_no_opposites(steps, network)
    invariant now.trips.size == network.trips.size
    invariant every i, was in network.trips {
      now.trips[i].schedule.stop_ids() == rewritten_by(steps, was.schedule.stop_ids())
    }

    invariant every i, was in network.trips {
      keeps_other_calls(was.schedule, now.trips[i].schedule, changes)
    }

    invariant now.connections.size == network.connections.size
    invariant every i, was in network.connections { plan.is_same_promise(was, now.connections[i]) }

    spec so_far = now
    step = take_step(edit now, edit united, change)
    proof remembering_is_enough(steps, step, network, so_far)
    proof nothing_is_forgotten(steps, step, network, so_far, now)
    steps.push(step)
    pause()
  }

  rewrites = Rewrites {
    patterns: changed_patterns(network, now, united),
    trips: changed_trips(network, now),
    connections: List.filled_by(network.connections.size, i => ConnectionChange {
      before: network.connections[i],
      after: now.connections[i],
    }),
  }

  SchemePlan { steps, rewrites }
}

// No change is refused, and at the end there's time to walk every connection.
pub spec fn keeps_the_rules(planned: SchemePlan) -> Bool {
  (every step in planned.steps { step.refusals.is_empty() })
    and every connection in planned.rewrites.connections { promise.can_be_walked(connection.after) }
}

// The scheme is allowed if there are none.
pub fn SchemePlan.refusals(self) -> List<Refusal> {
  claim result.is_empty() == keeps_the_rules(self)

  // A planner is told of each rule that would be broken anywhere, and of no other.
  claim every refusal: Refusal {
    result.has(refusal)
      == ((any step in @steps { step.refusals.has(refusal) })
        or (refusal == :too_tight
          and any it in @rewrites.connections { not promise.can_be_walked(it.after) }))
  }

  is_too_tight = @rewrites.connections.any(connection => connection.after.is_too_tight())
  Refusal.all.filter(refusal => {
    @steps.any(step => step.refusals.has(refusal)) or (refusal == :too_tight and is_too_tight)
  })
}

// `united` says, of each pattern that has been deleted, which one its trips went to then.
fn take_step(edit network: Network, edit united: Map<Int, Int>, change: Change) -> Step {
  claim result.change == change

  // A change is refused as it would be alone, unless a stop is gone, and never for being too tight.
  claim if has_its_stops(old network, change) {
    every refusal: Refusal {
      result.refusals.has(refusal)
        == (refusal != :too_tight and Plan(old network, change).refusals().has(refusal))
    }
  } else {
    result.refusals == [:stop_gone]
  }

  // A refused change leaves no trace.
  claim result.refusals.is_empty()
    or (identical(network, old network) and identical(united, old united))

  claim if result.refusals.is_empty() {
    may_join(old network, change)
      and is_dropped((old network).stops, network.stops, change)
      and are_rewritten((old network).trips, network.trips, change)
      and network.connections.size == (old network).connections.size
      and every i, was in (old network).connections {
        plan.is_same_promise(was, network.connections[i])
      }
  }

  if not change.stop_ids().all(id => network.stops.has(id)) {
    return Step { change, refusals: [:stop_gone], doubling_back: [] }
  }

  planned = Plan(network, change)

  // A later change may bring a connection's ends together again.
  refusals = planned.refusals().filter(refusal => refusal != :too_tight)
  if refusals.is_empty() {
    drop_stop(edit network.stops, change)
    rewrite_patterns(edit network.patterns, edit united, planned.rewrites.patterns)
    rewrite_trips(edit network.trips, planned)
    network.connections = planned.rewrites.connections.map(it => it.after)
  }

  Step { change, refusals, doubling_back: planned.doubling_back }
}

fn drop_stop(edit stops: Map<Int, plan.Stop>, change: Change) {
  claim is_dropped(old stops, stops, change)

  gone = stops.swap_remove(change.stop_id) else panic("a change that's taken has its stops")
  into = change.into else return
  edit stays = stops.get(into) else panic("a change that's taken has its stops")
  stays.bearings.extend(gone.bearings)
}

fn rewrite_patterns(
  edit patterns: List<Pattern>,
  edit united: Map<Int, Int>,
  changes: [PatternChange],
) {
  change_at = plan.positions_by_id(changes, it => it.before.id)
  for edit pattern in patterns {
    change = changes[change_at.get(pattern.id) else continue]
    pattern.stop_ids = change.stop_ids
    if change.united_into is some(id) { united[pattern.id] = id }
  }

  patterns.retain(pattern => not united.has(pattern.id))
}

fn rewrite_trips(edit trips: List<Trip>, planned: Plan) {
  proved require plan.trip_ids_rise(trips)
  proved require planned.rewrites.trips.map(it => it.before)
    == trips.filter(trip => trip.schedule.stop_ids().has(planned.change.stop_id))
  proved require every it in planned.rewrites.trips {
    it.schedule == rewrite.new_schedule(it.before.schedule, planned.change)
  }

  claim are_rewritten(old trips, trips, planned.change)

  changes = planned.rewrites.trips
  change_at = plan.positions_by_id(changes, it => it.before.id)
  for edit trip in trips {
    change = changes[change_at.get(trip.id) else continue]
    trip.pattern_id = change.pattern_id
    trip.schedule = change.schedule else panic("a change that leaves too few calls is skipped")
  }
}

fn changed_patterns(before: Network, after: Network, united: Map<Int, Int>) -> List<PatternChange> {
  stops_of = Map.of(after.patterns, pattern => (pattern.id, copy pattern.stop_ids))
  before.patterns.filter_map(pattern => {
    // The pattern that it was united into may itself have been united into another since.
    var heir = pattern.id
    while united.get(heir) is some(next) { heir = next }

    stop_ids = stops_of.get(heir) else panic("a pattern is only deleted by being united")
    if stop_ids == pattern.stop_ids { return none }
    united_into: Int? = if heir == pattern.id { none } else { heir }
    some(PatternChange { before: pattern, stop_ids, united_into })
  })
}

fn changed_trips(before: Network, after: Network) -> List<TripChange> {
  claim every it in result {
    any i, was in before.trips {
      it.before == was and it.schedule == some(after.trips[i].schedule)
    }
  }

  claim every i, was in before.trips {
    after.trips[i] == was or any it in result { it.before == was }
  }

  var changes = List<TripChange>()
  for i, was in before.trips {
    now = after.trips[i]
    if now == was { continue }
    changes.push(TripChange { before: was, pattern_id: now.pattern_id, schedule: now.schedule })
  }

  changes
}
