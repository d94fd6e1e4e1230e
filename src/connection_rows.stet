// Reads stored connections. A row has only a trip and a position for each end, so the stop and the
// time are looked up from that call.
import sql { Row }
import server/db { Tx }
import ./access { Planner, Reader, TimedCall }
import ./connection_view { View }
import ./promise { Connection, End }
import ./refusal
import ./service_time { Seconds, Time }

pub data ConnectionRow is Row {
  id: Int,
  from_trip_id: Int,
  from_position: Size,
  to_trip_id: Int,
  to_position: Size,
  extra_walk_seconds: Seconds,
}

pub fn all_calls(planner: Planner) -> sql.Rows<TimedCall> {
  access.timed_calls(access.trips(planner).read_only())
}

pub fn end_at(call: TimedCall, seconds: Seconds) -> End {
  End {
    trip_id: call.trip_id,
    position: call.position,
    stop_id: call.stop_id,
    point: call.point,
    time: Time { seconds },
  }
}

// The calls at the ends of some connections, by trip and position.
type Ends { calls: Map<(Int, Int), TimedCall> }

fn load_ends(edit tx: Tx, calls: sql.Rows<TimedCall>, rows: [ConnectionRow]) -> Ends {
  trip_ids = rows.map(it => it.from_trip_id) + rows.map(it => it.to_trip_id)
  positions: List<Int> = rows.map(it => Int(it.from_position)) + rows.map(it => Int(it.to_position))

  // The limit has Postgres look each call up by its key, whatever it guesses of the tables' sizes.
  found = tx.all<TimedCall>("""
    select found.* from unnest({trip_ids}::int8[], {positions}::int8[]) wanted (trip_id, position),
      lateral (
        select * from {calls} c
        where c.trip_id = wanted.trip_id and c.position = wanted.position limit 1) found
    """)
  Ends { calls: Map.of(found, call => ((call.trip_id, Int(call.position)), call)) }
}

fn Ends.arrival(self, row: ConnectionRow) -> End? {
  @calls.get((row.from_trip_id, row.from_position)).map(call => end_at(call, call.arrival))
}

fn Ends.departure(self, row: ConnectionRow) -> End? {
  @calls.get((row.to_trip_id, row.to_position)).map(call => end_at(call, call.departure))
}

fn Ends.connection(self, row: ConnectionRow) -> Connection? {
  Connection {
    id: row.id,
    from: try @arrival(row),
    to: try @departure(row),
    extra_walk_seconds: row.extra_walk_seconds,
  }
}

// Each has just the ends that are on trips which the reader may read.
pub fn views(reader: Reader, edit tx: Tx, rows: [ConnectionRow]) -> List<View> {
  ends = load_ends(edit tx, access.timed_calls(access.visible_trips(reader)), rows)
  rows.map(row => {
    if ends.connection(row) is some(whole) { return connection_view.view(whole) }
    (from, to) = (ends.arrival(row), ends.departure(row))
    connection_view.with_hidden_end(row.id, from, to, row.extra_walk_seconds)
  })
}

// Returns every connection from or to one of these trips.
pub fn of_trips(planner: Planner, edit tx: Tx, trip_ids: [Int]) -> List<Connection> {
  rows = tx.all<ConnectionRow>("""
    select * from {access.connections(planner)}
    where from_trip_id = any({trip_ids}) or to_trip_id = any({trip_ids}) order by id
    """)
  ends = load_ends(edit tx, all_calls(planner), rows)
  rows.map(row => ends.connection(row) else panic("the database keeps both ends at a call"))
}

// Call this after changing the trips' times or moving one of their stops. Its failure undoes that.
pub fn refuse_if_too_tight(planner: Planner, edit tx: Tx, trip_ids: [Int]) {
  too_tight = of_trips(planner, edit tx, trip_ids).filter(it => it.is_too_tight())
  if not too_tight.is_empty() { fail refusal.too_tight(too_tight) }
}
