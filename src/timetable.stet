// What a pattern and a trip are made of.
import json { Json }
import sql { Row }

pub type Direction = outbound | inbound
pub Direction is Json
pub Direction is Row

// An ordered list of calls, which a route's trips share.
pub data Pattern is Json, Row { id: Int, route_id: Int, direction: Direction, stop_ids: List<Int> }

pub const min_calls = 2
pub const max_calls = 500

// A bus may come back to a stop, as on a loop, but not for its very next call.
pub fn has_neighboring_repeat(stop_ids: [Int]) -> Bool {
  any i in 1..stop_ids.size { stop_ids[i - 1] == stop_ids[i] }
}
