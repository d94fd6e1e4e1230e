// The requests that keep promised connections.
import error
import json { Json }
import sql { Row }
import server/db { Page, Tx }
import server/http { Created }
import server/row
import server/row_ids
import server/verbs { Verbs }
import ./access { Planner, Reader, TimedCall }
import ./fields { Paging }
import ./geometry
import ./promise { Connection, End }
import ./refusal
import ./service_time { Seconds, Time }
import ./writes

pub fn add_routes(edit router: http.Router<access.Caller>) {
  router.query("GET /connections", list_connections)
  router.query("GET /connections/:id", show_connection)
  writes.add(edit router, "POST /connections", create_connection)
  writes.add(edit router, "DELETE /connections/:id", delete_connection)
}

data ConnectionRow is Row {
  id: Int,
  from_trip_id: Int,
  from_position: Size,
  to_trip_id: Int,
  to_position: Size,
  extra_walk_seconds: Seconds,
}

fn visible_calls(reader: Reader) -> sql.Rows<TimedCall> {
  access.timed_calls(access.visible_trips(reader))
}

fn all_calls(planner: Planner) -> sql.Rows<TimedCall> {
  access.timed_calls(access.trips(planner).read_only())
}

fn end_at(call: TimedCall, seconds: Seconds) -> End {
  End {
    trip_id: call.trip_id,
    position: call.position,
    stop_id: call.stop_id,
    point: call.point,
    time: Time { seconds },
  }
}

// The calls at the ends of some connections, by trip and position.
type Ends { calls: Map<(Int, Int), TimedCall> }

fn load_ends(edit tx: Tx, calls: sql.Rows<TimedCall>, rows: [ConnectionRow]) -> Ends {
  trip_ids = rows.map(it => it.from_trip_id) + rows.map(it => it.to_trip_id)
  positions: List<Int> = rows.map(it => Int(it.from_position)) + rows.map(it => Int(it.to_position))

  // The limit has Postgres look each call up by its key, whatever it guesses of the tables' sizes.
  found = tx.all<TimedCall>("""
    select found.* from unnest({trip_ids}::int8[], {positions}::int8[]) wanted (trip_id, position),
      lateral (
        select * from {calls} c
        where c.trip_id = wanted.trip_id and c.position = wanted.position limit 1) found
    """)
  Ends { calls: Map.of(found, call => ((call.trip_id, Int(call.position)), call)) }
}

fn Ends.arrival(self, row: ConnectionRow) -> End? {
  @calls.get((row.from_trip_id, row.from_position)).map(call => end_at(call, call.arrival))
}

fn Ends.departure(self, row: ConnectionRow) -> End? {
  @calls.get((row.to_trip_id, row.to_position)).map(call => end_at(call, call.departure))
}

fn Ends.connection(self, row: ConnectionRow) -> Connection? {
  Connection {
    id: row.id,
    from: try @arrival(row),
    to: try @departure(row),
    extra_walk_seconds: row.extra_walk_seconds,
  }
}

// Returns every connection from or to one of these trips.
pub fn of_trips(planner: Planner, edit tx: Tx, trip_ids: [Int]) -> List<Connection> {
  rows = tx.all<ConnectionRow>("""
    select * from {access.connections(planner)}
    where from_trip_id = any({trip_ids}) or to_trip_id = any({trip_ids}) order by id
    """)
  ends = load_ends(edit tx, all_calls(planner), rows)
  rows.map(row => ends.connection(row) else panic("the database keeps both ends at a call"))
}

// Call this after changing the trips' times or moving one of their stops. Its failure undoes that.
pub fn refuse_if_too_tight(planner: Planner, edit tx: Tx, trip_ids: [Int]) {
  too_tight = of_trips(planner, edit tx, trip_ids).filter(it => it.is_too_tight())
  if too_tight.is_empty() { return }
  fail refusal.with_details(too_tight_error(), TooTight { too_tight: too_tight.map(view) })
}

pub fn too_tight_error() -> error.Error {
  error.conflict("a connection would be shorter than its walking time", code: "too_tight")
}

data TooTight is Json { too_tight: List<View> }

// An end on another operator's line is left out, along with the numbers that would give it away.
pub data View is Json {
  id: Int,
  from: End?,
  to: End?,
  extra_walk_seconds: Seconds,
  walk_seconds: Int? = none,
  gap_seconds: Int? = none,
}

pub View is row_ids.Searchable {
  skip from
  skip to
}

// The gap and the walk are exact, so one is shown as shorter than the other just when it is.
pub spec fn shows(shown: View, connection: Connection) -> Bool {
  shown.id == connection.id
    and shown.from == some(connection.from)
    and shown.to == some(connection.to)
    and shown.extra_walk_seconds == connection.extra_walk_seconds
    and shown.gap_seconds is some(gap)
    and shown.walk_seconds is some(walk)
    and gap == connection.to.time.seconds - connection.from.time.seconds
    and geometry.is_distance(
      walk - shown.extra_walk_seconds,
      connection.from.point,
      connection.to.point,
    )
    and (walk <= gap) == promise.can_be_walked(connection)
}

pub fn view(connection: Connection) -> View {
  claim shows(result, connection)

  View {
    id: connection.id,
    from: connection.from,
    to: connection.to,
    extra_walk_seconds: connection.extra_walk_seconds,
    walk_seconds: connection.walk_seconds(),
    gap_seconds: connection.gap_seconds(),
  }
}

fn Ends.view(self, row: ConnectionRow) -> View {
  if @connection(row) is some(whole) { return view(whole) }
  View {
    id: row.id,
    from: @arrival(row),
    to: @departure(row),
    extra_walk_seconds: row.extra_walk_seconds,
  }
}

data Filter is http.Query { trip_id: Int? = none }

fn list_connections(reader: Reader, edit tx: Tx, filter: Filter, paging: Paging) -> Page<View> {
  var rows = access.visible_connections(reader)
  if filter.trip_id is some(id) {
    // Otherwise an operator could learn which of another's trips its own connect with.
    _ = error.found(tx.one<Int>("select id from {access.visible_trips(reader)} where id = {id}"))
    rows = rows.where("from_trip_id = {id} or to_trip_id = {id}")
  }

  page = tx.page<ConnectionRow>(rows, "id", paging.page())
  ends = load_ends(edit tx, visible_calls(reader), page.items)
  Page { items: page.items.map(row => ends.view(row)), next: page.next }
}

fn show_connection(reader: Reader, edit tx: Tx, id: Int) -> View {
  row = error.found(tx.find<ConnectionRow>(access.visible_connections(reader), id))
  load_ends(edit tx, visible_calls(reader), [row]).view(row)
}

// The position is only needed if the trip calls at the stop more than once.
data NewEnd { trip_id: Int, stop_id: Int, position: Size? = none }
data NewConnection is Json { from: NewEnd, to: NewEnd, extra_walk_seconds: Seconds = 0 }

fn create_connection(planner: Planner, edit tx: Tx, new: NewConnection) -> Created<View> {
  from = find_call(planner, edit tx, "from", new.from)
  to = find_call(planner, edit tx, "to", new.to)
  route_ids = tx.all<Int>("""
    select distinct p.route_id
    from {access.trips(planner)} t join {access.patterns(planner)} p on p.id = t.pattern_id
    where t.id in ({from.trip_id}, {to.trip_id})
    """)
  if route_ids.size < 2 {
    fail error.with_field(error.bad_request("must be on another route"), "to")
  }

  id = row.required(tx.execute_one<Int>("""
    insert into {access.connections(planner)}
      (from_trip_id, from_position, to_trip_id, to_position, extra_walk_seconds)
    values ({from.trip_id}, {from.position}, {to.trip_id}, {to.position}, {new.extra_walk_seconds})
    returning id
    """))
  connection = Connection {
    id,
    from: end_at(from, from.arrival),
    to: end_at(to, to.departure),
    extra_walk_seconds: new.extra_walk_seconds,
  }

  if connection.is_too_tight() {
    fail error.conflict(
      "the walk takes {connection.walk_seconds()} s, and the buses are {connection.gap_seconds()} s apart",
      code: "too_tight",
    )
  }

  Created(view(connection))
}

fn find_call(planner: Planner, edit tx: Tx, field: Str, end: NewEnd) -> TimedCall {
  at_stop = tx.all<TimedCall>("""
    select * from {all_calls(planner)} c where c.trip_id = {end.trip_id} and c.stop_id = {end.stop_id}
    """)
  matches = at_stop.filter(call => end.position is none or end.position == call.position)
  if matches.size > 1 {
    fail error.with_field(
      error.bad_request("needs a position, since the trip calls there more than once"),
      field,
    )
  }

  error.check_field(field, copy matches.first(), "isn't a call of a trip")
}

fn delete_connection(planner: Planner, edit tx: Tx, id: Int) {
  tx.must_change("delete from {access.connections(planner)} where id = {id}")
}
