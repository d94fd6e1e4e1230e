// The requests that keep stops.
import error
import json { Json }
import sql { Row }
import server/db { Page, Tx }
import server/http { Created }
import server/row_ids { Id }
import server/verbs { Verbs }
import ./access { Planner, Reader, Stops }
import ./connection_rows
import ./fields { Code, Name, Paging }
import ./geometry { Bearing, Easting, Northing }
import ./queries { Taken, names_in }
import ./refusal
import ./request_limits
import ./writes

pub fn add_routes(edit router: http.Router<access.Caller>) {
  router.read("GET /stops", list_stops)
  router.read("GET /stops/:id", show_stop)
  writes.add(edit router, "POST /stops", create_stop)
  router.with(
    request_limits.whole_stop,
    group => writes.add(edit group, "PUT /stops/:id", replace_stop),
  )
}

pub const query_names = Taken { path: "/stops", names: names_in<Paging> }

data NewStop is Json {
  code: Code,
  name: Name,
  easting: Easting,
  northing: Northing,
  bearing: Bearing,
}

data Stop is Json, Row {
  id: Id<Stops>,
  code: Code,
  name: Name,
  easting: Easting,
  northing: Northing,
  bearing: Bearing,
}

fn list_stops(reader: Reader, paging: Paging) -> Page<Stop> {
  db.page<Stop>(access.visible_stops(reader), "id", paging.page())
}

fn show_stop(reader: Reader, id: Int) -> Stop {
  error.found(db.find<Stop>(access.visible_stops(reader), id))
}

fn create_stop(planner: Planner, edit tx: Tx, new: NewStop) -> Created<Stop> {
  added = tx.execute_one<Stop>("""
    insert into {access.stops(planner)} (code, name, easting, northing, bearing)
    values ({new.code}, {new.name}, {new.easting}, {new.northing}, {new.bearing})
    on conflict (code) do nothing returning *
    """)
    else fail refusal.code_taken()
  Created(added)
}

fn replace_stop(planner: Planner, edit tx: Tx, id: Int, new: NewStop) -> Stop {
  stops = access.stops(planner)
  if tx.one<Int>("select id from {stops} where code = {new.code} and id <> {id}") is not none {
    fail refusal.code_taken()
  }

  replaced = error.found(tx.execute_one<Stop>("""
    update {stops}
    set code = {new.code}, name = {new.name},
      easting = {new.easting}, northing = {new.northing}, bearing = {new.bearing}
    where id = {id} returning *
    """))
  trip_ids = tx.all<Int>("""
    select id from {access.trips(planner)}
    where pattern_id in (select c.pattern_id from {access.calls(planner)} c where c.stop_id = {id})
    """)
  connection_rows.refuse_if_too_tight(planner, edit tx, trip_ids)
  replaced
}
