// What merging or removing a stop does to one list of calls.
import ./timetable { Call, Schedule }

// The stop is merged into another, or removed if there's none.
pub data Change { stop_id: Int, into: Int? = none } where into != some(stop_id)

// A call that's left after a change. It has the arrival of the old call at position `first`, and
// the departure of the one at `last`. Those differ if neighboring repeats were collapsed.
pub data Kept { stop_id: Int, first: Size, last: Size }

// Returns the stop that the call at `position` is at after the change, or none if it's dropped.
fn stop_after(stop_ids: [Int], position: Size, change: Change) -> Int? {
  if stop_ids[position] != change.stop_id { return stop_ids[position] }
  into = try change.into

  // The bus already calls at the stop that stays, and that call says when it's really there.
  is_neighbor = stop_ids.get(position - 1) == into or stop_ids.get(position + 1) == into
  if is_neighbor { none } else { into }
}

pub fn kept_calls(stop_ids: [Int], change: Change) -> List<Kept> {
  var kept = List<Kept>()
  for position in 0..stop_ids.size {
    stop_id = stop_after(stop_ids, position, change) else continue
    if kept.last()?.stop_id == stop_id {
      kept[kept.size - 1].last = position
    } else {
      kept.push(Kept { stop_id, first: position, last: position })
    }
  }

  kept
}

// Returns none if fewer than two calls would be left.
pub fn new_schedule(schedule: Schedule, change: Change) -> Schedule? {
  calls = schedule.calls
  Schedule.of(kept_calls(schedule.stop_ids(), change).map(kept => Call {
    stop_id: kept.stop_id,
    arrival: calls[kept.first].arrival,
    departure: calls[kept.last].departure,
  }))
}

// Returns the new positions that could stand in for the old call at `position`, earliest first.
// There are only two if that call was at a removed stop.
pub fn stand_ins(kept: [Kept], position: Size, change: Change) -> List<Size> {
  next = kept.count(call => call.last < position)
  if kept.get(next) is some(call) and call.first <= position { return [next] }

  var neighbors = List<Size>()
  for at in max(next - 1, 0)..min(next + 1, kept.size) {
    if change.into is none or change.into == kept[at].stop_id { neighbors.push(at) }
  }

  neighbors
}
