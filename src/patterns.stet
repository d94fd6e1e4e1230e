// The requests that keep route patterns. Only a merge or a removal changes a pattern's calls.
import error
import json { Json }
import sql { Row }
import server/db { Page, Tx }
import server/http { Created }
import server/row
import server/verbs { Verbs }
import ./access { Planner, Reader }
import ./fields { Paging }
import ./pattern_rows
import ./queries { Taken, names_in }
import ./refusal
import ./timetable { Direction, Pattern, max_calls, min_calls }
import ./writes

pub fn add_routes(edit router: http.Router<access.Caller>) {
  router.read("GET /patterns", list_patterns)
  router.read("GET /patterns/:id", show_pattern)
  writes.add(edit router, "POST /patterns", create_pattern)
  writes.add(edit router, "DELETE /patterns/:id", delete_pattern)
}

pub const query_names = Taken { path: "/patterns", names: names_in<Filter> + names_in<Paging> }

data Filter is http.Query { route_id: Int? = none }

fn list_patterns(reader: Reader, filter: Filter, paging: Paging) -> Page<Pattern> {
  var rows = pattern_rows.visible(reader)
  if filter.route_id is some(route_id) { rows = rows.where("route_id = {route_id}") }
  db.page<Pattern>(rows, "id", paging.page())
}

fn show_pattern(reader: Reader, id: Int) -> Pattern {
  error.found(db.find<Pattern>(pattern_rows.visible(reader), id))
}

type StopIds = List<Int>
  where min_calls <= it.size <= max_calls and not timetable.has_neighboring_repeat(it),
    "must have 2 to 500 stops, and no stop twice in a row"

data NewPattern is Json { route_id: Int, direction: Direction, stop_ids: StopIds }

fn create_pattern(planner: Planner, edit tx: Tx, new: NewPattern) -> Created<Pattern> {
  route = tx.one<Int>("select id from {access.routes(planner)} where id = {new.route_id}")
  route_id = error.check_field("route_id", route, "isn't a route")

  known = tx.all<Int>("select id from {access.stops(planner)} where id = any({new.stop_ids})")
  if not new.stop_ids.all(id => known.has(id)) {
    fail error.with_field(error.bad_request("one of these isn't a stop"), "stop_ids")
  }

  siblings =
    tx.all<Pattern>("select * from {pattern_rows.all(planner)} p where p.route_id = {route_id}")
  if siblings.any(other => other.direction == new.direction and other.stop_ids == new.stop_ids) {
    fail refusal.pattern_exists()
  }

  id = row.required(tx.execute_one<Int>("""
    insert into {access.patterns(planner)} (route_id, direction)
    values ({route_id}, {new.direction}) returning id
    """))
  insert_calls(planner, edit tx, id, new.stop_ids)
  Created(Pattern { id, route_id, direction: new.direction, stop_ids: new.stop_ids })
}

data CallRow is Row { pattern_id: Int, position: Int, stop_id: Int }

fn insert_calls(planner: Planner, edit tx: Tx, pattern_id: Int, stop_ids: [Int]) {
  rows = List.filled_by(stop_ids.size, position => CallRow {
    pattern_id,
    position,
    stop_id: stop_ids[position],
  })

  _ = tx.insert_all(access.calls(planner), rows)
}

fn delete_pattern(planner: Planner, edit tx: Tx, id: Int) {
  tx.must_change("delete from {access.patterns(planner)} where id = {id}")
}
