// The requests that keep bus routes. Each route is run by one operator.
import error
import json { Json }
import sql { Row }
import server/db { Page, Tx }
import server/http { Created }
import server/row
import server/row_ids { Id }
import server/verbs { Verbs }
import ./access { Planner, Reader, Routes }
import ./fields { Code, Name, Paging }
import ./queries { Taken, names_in }
import ./writes

pub fn add_routes(edit router: http.Router<access.Caller>) {
  router.read("GET /routes", list_routes)
  router.read("GET /routes/:id", show_route)
  writes.add(edit router, "POST /routes", create_route)
  writes.add(edit router, "PUT /routes/:id", replace_route)
  writes.add(edit router, "DELETE /routes/:id", delete_route)
}

pub const query_names = Taken { path: "/routes", names: names_in<Paging> }

data NewRoute is Json { code: Code, name: Name, operator_id: Int }
data Route is Json, Row { id: Id<Routes>, code: Code, name: Name, operator_id: Int }

fn list_routes(reader: Reader, paging: Paging) -> Page<Route> {
  db.page<Route>(access.visible_routes(reader), "id", paging.page())
}

fn show_route(reader: Reader, id: Int) -> Route {
  error.found(db.find<Route>(access.visible_routes(reader), id))
}

fn create_route(planner: Planner, edit tx: Tx, new: NewRoute) -> Created<Route> {
  check_operator(planner, edit tx, new.operator_id)
  added = tx.execute_one<Route>("""
    insert into {access.routes(planner)} (code, name, operator_id)
    values ({new.code}, {new.name}, {new.operator_id})
    returning *
    """)
  Created(row.required(added))
}

// This is also how a route passes to another operator, after a tender.
fn replace_route(planner: Planner, edit tx: Tx, id: Int, new: NewRoute) -> Route {
  check_operator(planner, edit tx, new.operator_id)
  replaced = tx.execute_one<Route>("""
    update {access.routes(planner)}
    set code = {new.code}, name = {new.name}, operator_id = {new.operator_id}
    where id = {id} returning *
    """)
  error.found(replaced)
}

fn delete_route(planner: Planner, edit tx: Tx, id: Int) {
  tx.must_change("delete from {access.routes(planner)} where id = {id}")
}

fn check_operator(planner: Planner, edit tx: Tx, id: Int) {
  found =
    tx.one<Int>("select id from {access.accounts(planner)} where id = {id} and role = 'operator'")
  _ = error.check_field("operator_id", found, "isn't an operator's account")
}
