// The requests that keep promised connections.
import error
import json { Json }
import server/db { Page, Tx }
import server/http { Created }
import server/row
import server/verbs { Verbs }
import ./access { Planner, Reader, TimedCall }
import ./connection_rows { ConnectionRow, end_at }
import ./connection_view { View }
import ./fields { Paging }
import ./promise { Connection }
import ./queries { Taken, names_in }
import ./refusal
import ./service_time { Seconds }
import ./writes

pub fn add_routes(edit router: http.Router<access.Caller>) {
  router.query("GET /connections", list_connections)
  router.query("GET /connections/:id", show_connection)
  writes.add(edit router, "POST /connections", create_connection)
  writes.add(edit router, "DELETE /connections/:id", delete_connection)
}

pub const query_names = Taken { path: "/connections", names: names_in<Filter> + names_in<Paging> }

data Filter is http.Query { trip_id: Int? = none }

fn list_connections(reader: Reader, edit tx: Tx, filter: Filter, paging: Paging) -> Page<View> {
  var rows = access.visible_connections(reader)
  if filter.trip_id is some(id) {
    // Otherwise an operator could learn which of another's trips its own connect with.
    _ = error.found(tx.one<Int>("select id from {access.visible_trips(reader)} where id = {id}"))
    rows = rows.where("from_trip_id = {id} or to_trip_id = {id}")
  }

  page = tx.page<ConnectionRow>(rows, "id", paging.page())
  Page { items: connection_rows.views(reader, edit tx, page.items), next: page.next }
}

fn show_connection(reader: Reader, edit tx: Tx, id: Int) -> View {
  row = error.found(tx.find<ConnectionRow>(access.visible_connections(reader), id))
  connection_rows.views(reader, edit tx, [row])[0]
}

// The position is only needed if the trip calls at the stop more than once.
data NewEnd { trip_id: Int, stop_id: Int, position: Size? = none }
data NewConnection is Json { from: NewEnd, to: NewEnd, extra_walk_seconds: Seconds = 0 }

fn create_connection(planner: Planner, edit tx: Tx, new: NewConnection) -> Created<View> {
  from = find_call(planner, edit tx, "from", new.from)
  to = find_call(planner, edit tx, "to", new.to)
  route_ids = tx.all<Int>("""
    select distinct p.route_id
    from {access.trips(planner)} t join {access.patterns(planner)} p on p.id = t.pattern_id
    where t.id in ({from.trip_id}, {to.trip_id})
    """)
  if route_ids.size < 2 {
    fail error.with_field(error.bad_request("must be on another route"), "to")
  }

  id = row.required(tx.execute_one<Int>("""
    insert into {access.connections(planner)}
      (from_trip_id, from_position, to_trip_id, to_position, extra_walk_seconds)
    values ({from.trip_id}, {from.position}, {to.trip_id}, {to.position}, {new.extra_walk_seconds})
    returning id
    """))
  connection = Connection {
    id,
    from: end_at(from, from.arrival),
    to: end_at(to, to.departure),
    extra_walk_seconds: new.extra_walk_seconds,
  }

  if connection.is_too_tight() { fail refusal.too_tight_to_promise(connection) }
  Created(connection_view.view(connection))
}

fn find_call(planner: Planner, edit tx: Tx, field: Str, end: NewEnd) -> TimedCall {
  at_stop = tx.all<TimedCall>("""
    select * from {connection_rows.all_calls(planner)} c
    where c.trip_id = {end.trip_id} and c.stop_id = {end.stop_id}
    """)
  matches = at_stop.filter(call => end.position is none or end.position == call.position)
  if matches.size > 1 {
    fail error.with_field(
      error.bad_request("needs a position, since the trip calls there more than once"),
      field,
    )
  }

  error.check_field(field, copy matches.first(), "isn't a call of a trip")
}

fn delete_connection(planner: Planner, edit tx: Tx, id: Int) {
  tx.must_change("delete from {access.connections(planner)} where id = {id}")
}
