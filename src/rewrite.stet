// What merging or removing a stop does to one list of calls.
import ./timetable { Call, Schedule, runs_forward }

// The stop is merged into another, or removed if there's none.
pub data Change { stop_id: Int, into: Int? = none } where into != some(stop_id)

// The stop that goes, and any that it's merged into.
pub fn Change.stop_ids(self) -> List<Int> {
  if @into is some(into) { [@stop_id, into] } else { [@stop_id] }
}

// A call that's left after a change. It has the arrival of the old call at position `first`, and
// the departure of the one at `last`. Those differ if neighboring repeats were collapsed.
data Kept { stop_id: Int, first: Size, last: Size }

// Returns the stop that the call at `position` is at after the change, or none if it's dropped.
fn stop_after(stop_ids: [Int], position: Size, change: Change) -> Int? {
  if stop_ids[position] != change.stop_id { return stop_ids[position] }
  into = try change.into

  // The bus already calls at the stop that stays, and that call says when it's really there.
  is_neighbor = stop_ids.get(position - 1) == into or stop_ids.get(position + 1) == into
  if is_neighbor { none } else { into }
}

// What a change is meant to do: each call at the stop moves to the other or is dropped, and
// neighboring repeats become one.
pub spec fn rewritten(stop_ids: [Int], change: Change) -> [Int] {
  last = stop_ids.last() else return []
  earlier = rewritten(stop_ids[..stop_ids.size - 1], change)
  moved = if last == change.stop_id { change.into } else { some(last) }
  stop_id = moved else return earlier
  if earlier.last() == some(stop_id) { earlier } else { earlier + [stop_id] }
}

spec fn is_beside(stop_ids: [Int], position: Int, stop_id: Int) -> Bool {
  stop_ids.get(position - 1) == some(stop_id) or stop_ids.get(position + 1) == some(stop_id)
}

// Whether the old call at `position` may give its times to a new one at `new_id`. A merged call
// doesn't, if the bus was already at the stop that stays just before or after it.
spec fn may_give_times(stop_ids: [Int], position: Int, new_id: Int, change: Change) -> Bool {
  if stop_ids.get(position) == some(change.stop_id) {
    change.into == some(new_id) and not is_beside(stop_ids, position, new_id)
  } else {
    stop_ids.get(position) == some(new_id)
  }
}

// Each kept call comes from old calls before `end`, in their order, and none repeats its neighbor.
spec fn comes_from(kept: [Kept], stop_ids: [Int], end: Int, change: Change) -> Bool {
  every i, call in kept {
    call.first <= call.last < end <= stop_ids.size
      and may_give_times(stop_ids, call.first, call.stop_id, change)
      and may_give_times(stop_ids, call.last, call.stop_id, change)
      and (i == 0 or kept[i - 1].stop_id != call.stop_id)
      and every earlier in 0..i { kept[earlier].last < call.first }
  }
}

spec fn covers(kept: [Kept], position: Int, stop_id: Int) -> Bool {
  any call in kept {
    call.stop_id == stop_id and call.first <= position <= call.last
  }
}

// The old call at `position` isn't lost, unless it's removed or its neighbor takes its place.
spec fn is_kept(kept: [Kept], stop_ids: [Int], position: Int, change: Change) -> Bool {
  if stop_ids.get(position) is some(stop_id) {
    if stop_id != change.stop_id {
      covers(kept, position, stop_id)
    } else {
      if change.into is some(into) {
        covers(kept, position, into) or is_beside(stop_ids, position, into)
      }
    }
  }
}

fn kept_calls(stop_ids: [Int], change: Change) -> List<Kept> {
  claim comes_from(result, stop_ids, stop_ids.size, change)
  claim every at in 0..stop_ids.size { is_kept(result, stop_ids, at, change) }
  claim result.map(call => call.stop_id) == rewritten(stop_ids, change)

  var kept = List<Kept>()
  for position in 0..stop_ids.size {
    // The first two claims already hold of the calls before this one.
    invariant comes_from(kept, stop_ids, position, change)
    invariant every at in 0..position { is_kept(kept, stop_ids, at, change) }

    // So does the third, unless the last call was dropped in favor of this one.
    spec so_far = kept.map(call => call.stop_id)

    invariant rewritten(stop_ids[..position], change) == so_far
      or (0 < position < stop_ids.size
        and change.into == some(stop_ids[position])
        and so_far.last() != change.into
        and rewritten(stop_ids[..position], change) == so_far + [stop_ids[position]])

    stop_id = stop_after(stop_ids, position, change) else continue
    if kept.last()?.stop_id == stop_id {
      kept[kept.size - 1].last = position
    } else {
      kept.push(Kept { stop_id, first: position, last: position })
    }
  }

  kept
}

pub fn new_stop_ids(stop_ids: [Int], change: Change) -> List<Int> {
  claim result == rewritten(stop_ids, change)
  claim not result.has(change.stop_id) and not timetable.has_neighboring_repeat(result)

  kept_calls(stop_ids, change).map(call => call.stop_id)
}

// Returns none if fewer than two calls would be left.
pub fn new_schedule(schedule: Schedule, change: Change) -> Schedule? {
  // So it's never none because the new times would run backward.
  claim (result is none) == (rewritten(schedule.stop_ids(), change).size < 2)
  claim if result is some(after) { after.stop_ids() == rewritten(schedule.stop_ids(), change) }

  // No call is left at the stop that's gone, and none repeats the one before it.
  claim if result is some(after) {
    every i, call in after.calls {
      call.stop_id != change.stop_id and (i == 0 or after.calls[i - 1].stop_id != call.stop_id)
    }
  }

  // Nobody at another stop loses their bus: it's still there for all of the time that it was.
  claim if result is some(after) {
    every was in schedule.calls {
      was.stop_id == change.stop_id or any call in after.calls {
        call.stop_id == was.stop_id
          and call.arrival.seconds <= was.arrival.seconds
          and was.departure.seconds <= call.departure.seconds
      }
    }
  }

  // No time is made up, or taken from a call that's dropped.
  claim if result is some(after) {
    every call in after.calls {
      (any at, was in schedule.calls {
        was.arrival == call.arrival
          and may_give_times(schedule.stop_ids(), at, call.stop_id, change)
      })
        and any at, was in schedule.calls {
          was.departure == call.departure
            and may_give_times(schedule.stop_ids(), at, call.stop_id, change)
        }
    }
  }

  calls = schedule.calls
  Schedule.of(kept_calls(schedule.stop_ids(), change).map(kept => Call {
    stop_id: kept.stop_id,
    arrival: calls[kept.first].arrival,
    departure: calls[kept.last].departure,
  }))
}

// No other kept call lies between the one at `at` and the old call at `position`. It includes that
// call, unless that was at the stop that's gone. Then it's at the stop that stays, if there is one.
spec fn stands_in(kept: [Kept], at: Int, stop_ids: [Int], position: Int, change: Change) -> Bool {
  0 <= at < kept.size
    and (at == 0 or kept[at - 1].last < position)
    and (at + 1 == kept.size or position < kept[at + 1].first)
    and if stop_ids.get(position) is some(stop_id) {
      if stop_id == change.stop_id {
        change.into is none or change.into == some(kept[at].stop_id)
      } else {
        kept[at].stop_id == stop_id and kept[at].first <= position <= kept[at].last
      }
    }
}

// Whether the new call at `at` may take the place of the old one at `position`.
pub spec fn may_replace(stop_ids: [Int], at: Int, position: Int, change: Change) -> Bool {
  stands_in(kept_calls(stop_ids, change), at, stop_ids, position, change)
}

// Returns the new positions that could stand in for the old call at `position`, earliest first.
// There are only two if that call was at a removed stop.
pub fn stand_ins(stop_ids: [Int], position: Size, change: Change) -> List<Size> {
  claim every at in result { may_replace(stop_ids, at, position, change) }

  kept = kept_calls(stop_ids, change)
  next = kept.find_where(call => call.last >= position) else kept.size
  prove next == 0 or kept[next - 1].last < position
  if kept.get(next) is some(call) and call.first <= position { return [next] }

  var neighbors = List<Size>()
  for at in max(next - 1, 0)..min(next + 1, kept.size) {
    if change.into is none or change.into == kept[at].stop_id { neighbors.push(at) }
  }

  neighbors
}
