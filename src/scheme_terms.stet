// The terms that the claims in scheme_plan.stet use. None of this runs.
part of scheme_plan

spec fn is_taken(step: Step) -> Bool { step.refusals.is_empty() }

// ## Stops

spec fn has_its_stops(network: Network, change: Change) -> Bool {
  network.stops.has(change.stop_id) and if change.into is some(into) { network.stops.has(into) }
}

spec fn face_alike(network: Network, a: Int, b: Int) -> Bool {
  if network.stops.get(a) is some(one) and network.stops.get(b) is some(other) {
    every x in one.bearings {
      every y in other.bearings { not geometry.face_apart(x, y) }
    }
  }
}

spec fn may_join(network: Network, change: Change) -> Bool {
  if change.into is some(into) {
    plan.within_400_meters(network, change.stop_id, into)
      and face_alike(network, change.stop_id, into)
  }
}

spec fn remembers(stop: plan.Stop, other: plan.Stop) -> Bool {
  every bearing in other.bearings { stop.bearings.has(bearing) }
}

// The stop is gone, and any that it's merged into remembers its bearings. Each other is as it was.
spec fn is_dropped(
  before: Map<Int, plan.Stop>,
  after: Map<Int, plan.Stop>,
  change: Change,
) -> Bool {
  before.get(change.stop_id) is some(gone)
    and (every id: Int { after.has(id) == (before.has(id) and id != change.stop_id) })
    and every id, now in after {
      before.get(id) is some(was)
        and now.point == was.point
        and now.bearings
          == if change.into == some(id) { was.bearings + gone.bearings } else { was.bearings }
    }
}

// Each stop that's left stands where it did, and remembers all that were merged into it.
spec fn stops_follow(steps: [Step], start: Network, now: Network) -> Bool {
  every id, stop in now.stops {
    start.stops.get(id) is some(was)
      and stop.point == was.point
      and remembers(stop, was)
      and every step in steps {
        if is_taken(step)
            and step.change.into == some(id)
            and start.stops.get(step.change.stop_id) is some(gone) {
          remembers(stop, gone)
        }
      }
  }
}

spec fn joins_only_near_stops(steps: [Step], start: Network) -> Bool {
  every step in steps {
    if is_taken(step) and step.change.into is some(into) {
      plan.within_400_meters(start, step.change.stop_id, into)
    }
  }
}

// A merged stop faces like the one that stays, and like each other that's merged into that one.
spec fn joins_no_opposites(steps: [Step], start: Network) -> Bool {
  every j, step in steps {
    if is_taken(step) and step.change.into is some(into) {
      face_alike(start, step.change.stop_id, into) and every i in 0..j {
        if is_taken(steps[i]) and steps[i].change.into == some(into) {
          face_alike(start, step.change.stop_id, steps[i].change.stop_id)
        }
      }
    }
  }
}

proof fn nothing_is_forgotten(
  steps: [Step],
  next: Step,
  start: Network,
  was: Network,
  now: Network,
) {
  require stops_follow(steps, start, was)
  require if is_taken(next) {
    is_dropped(was.stops, now.stops, next.change)
  } else {
    identical(now, was)
  }

  claim stops_follow(steps + [next], start, now)
}

// A merge is only judged against the stop that stays, but that remembers each earlier one.
proof fn remembering_is_enough(steps: [Step], next: Step, start: Network, now: Network) {
  require stops_follow(steps, start, now) and joins_no_opposites(steps, start)
  require if is_taken(next) { may_join(now, next.change) }

  claim joins_no_opposites(steps + [next], start)

  if is_taken(next) and next.change.into is some(into) {
    prove face_alike(start, next.change.stop_id, into)
    prove every step in steps {
      if is_taken(step) and step.change.into == some(into) {
        face_alike(start, next.change.stop_id, step.change.stop_id)
      }
    }
  }
}

// ## Trips

// Each trip that calls at the stop gets its rewritten schedule, and each other keeps its own.
spec fn are_rewritten(before: [Trip], after: [Trip], change: Change) -> Bool {
  after.size == before.size and every i, was in before {
    if was.schedule.stop_ids().has(change.stop_id) {
      rewrite.new_schedule(was.schedule, change) == some(after[i].schedule)
    } else {
      after[i].schedule == was.schedule
    }
  }
}

spec fn rewritten_by(steps: [Step], stop_ids: [Int]) -> [Int] {
  last = steps.last() else return stop_ids
  so_far = rewritten_by(steps[..steps.size - 1], stop_ids)
  if is_taken(last) and so_far.has(last.change.stop_id) {
    rewrite.rewritten(so_far, last.change)
  } else {
    so_far
  }
}

// At each stop that no change takes away, the bus is still there for all of the time that it was.
spec fn keeps_other_calls(before: Schedule, after: Schedule, changes: [Change]) -> Bool {
  every was in before.calls {
    (any change in changes { change.stop_id == was.stop_id }) or any call in after.calls {
      call.stop_id == was.stop_id
        and call.arrival.seconds <= was.arrival.seconds
        and was.departure.seconds <= call.departure.seconds
    }
  }
}
