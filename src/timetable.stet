// What a pattern and a trip are made of.
import json { Json }
import sql { Row }
import ./service_time { Time }

pub type Direction = outbound | inbound
pub Direction is Json
pub Direction is Row

// An ordered list of calls, which a route's trips share.
pub data Pattern is Json, Row { id: Int, route_id: Int, direction: Direction, stop_ids: List<Int> }

pub const min_calls = 2
pub const max_calls = 500

// A bus may come back to a stop, as on a loop, but not for its very next call.
pub fn has_neighboring_repeat(stop_ids: [Int]) -> Bool {
  any i in 1..stop_ids.size { stop_ids[i - 1] == stop_ids[i] }
}

pub data Call is Json { stop_id: Int, arrival: Time, departure: Time }

// A bus leaves no call before it has arrived, and reaches none before it has left the earlier ones.
pub spec fn runs_forward(calls: [Call]) -> Bool {
  every i in 0..calls.size {
    calls[i].arrival.seconds <= calls[i].departure.seconds
      and every earlier in 0..i { calls[earlier].departure.seconds <= calls[i].arrival.seconds }
  }
}

// A trip's calls. Times are only saved from one of these.
pub type Schedule { pub readonly calls: List<Call> }
  claim @calls.size >= 2
  claim runs_forward(@calls)

pub fn Schedule.of(calls: [Call]) -> Schedule? {
  claim (result is not none) == (calls.size >= 2 and runs_forward(calls))
  claim if result is some(schedule) { schedule.calls == calls }

  if calls.size < min_calls { return none }
  for i, call in calls {
    // The calls so far are in order, so it's enough to compare this one with the last of them.
    invariant runs_forward(calls[..i])

    if call.departure.seconds < call.arrival.seconds { return none }
    if i > 0 and call.arrival.seconds < calls[i - 1].departure.seconds { return none }
  }

  Schedule { calls }
}

pub fn Schedule.stop_ids(self) -> List<Int> {
  claim result.size == @calls.size and every i, call in @calls { result[i] == call.stop_id }

  @calls.map(call => call.stop_id)
}

pub fn Schedule.arrivals(self) -> List<Int> { @calls.map(call => call.arrival.seconds) }
pub fn Schedule.departures(self) -> List<Int> { @calls.map(call => call.departure.seconds) }
