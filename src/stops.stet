// The requests that keep stops.
import error
import json { Json }
import sql { Row }
import server/db { Page, Tx }
import server/http { Created }
import server/row_ids { Id }
import server/verbs { Verbs }
import ./access { Planner, Reader, Stops }
import ./fields { Code, Name, Paging }
import ./geometry { Bearing, Easting, Northing }

pub fn add_routes(edit router: http.Router<Text>) {
  router.read("GET /stops", list_stops)
  router.read("GET /stops/:id", show_stop)
  router.change("POST /stops", create_stop)
}

data NewStop is Json {
  code: Code,
  name: Name,
  easting: Easting,
  northing: Northing,
  bearing: Bearing,
}

data Stop is Json, Row {
  id: Id<Stops>,
  code: Code,
  name: Name,
  easting: Easting,
  northing: Northing,
  bearing: Bearing,
}

fn list_stops(reader: Reader, paging: Paging) -> Page<Stop> {
  db.page<Stop>(access.visible_stops(reader), "id", paging.page())
}

fn show_stop(reader: Reader, id: Int) -> Stop {
  error.found(db.find<Stop>(access.visible_stops(reader), id))
}

fn create_stop(planner: Planner, edit tx: Tx, new: NewStop) -> Created<Stop> {
  added = tx.execute_one<Stop>("""
    insert into {access.stops(planner)} (code, name, easting, northing, bearing)
    values ({new.code}, {new.name}, {new.easting}, {new.northing}, {new.bearing})
    on conflict (code) do nothing returning *
    """)
    else fail error.conflict("another stop has that code", code: "code_taken")
  Created(added)
}
