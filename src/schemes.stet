// The requests that keep and preview schemes. scheme_plan.stet decides what each does.
import error
import json { Json }
import sql { Row }
import server/db { Page, Tx }
import server/http { Created }
import server/row
import server/row_ids { Id }
import server/verbs { Verbs }
import ./access { Planner, Schemes }
import ./fields { Name, Paging }
import ./scheme { Entries, Entry }
import ./scheme_plan { SchemePlan }
import ./scheme_report { SchemeReport, Sign }
import ./stops
import ./storage

pub fn add_routes(edit router: http.Router<access.Caller>) {
  router.read("GET /schemes", list_schemes)
  router.read("GET /schemes/:id", show_scheme)
  router.change("POST /schemes", create_scheme)
  router.change("DELETE /schemes/:id", delete_scheme)
  router.with(stops.whole_stop, group => { group.query("GET /schemes/:id/report", show_report) })
}

type Status = draft | made

data Scheme is Json, Row {
  id: Id<Schemes>,
  name: Name,
  changes: json.AsText<List<Entry>>,
  status: Status,
}

Status is Row

// This leaves out the reports, which may be many megabytes each.
fn all(planner: Planner) -> sql.Rows<Scheme> {
  """
    select id, name, changes, case when report is null then 'draft' else 'made' end as status
    from {access.schemes(planner)}
    """
}

fn list_schemes(planner: Planner, paging: Paging) -> Page<Scheme> {
  db.page<Scheme>(all(planner), "id", paging.page())
}

fn show_scheme(planner: Planner, id: Int) -> Scheme {
  error.found(db.find<Scheme>(all(planner), id))
}

data NewScheme is Json { name: Name, changes: Entries }

fn create_scheme(planner: Planner, edit tx: Tx, new: NewScheme) -> Created<Scheme> {
  named = new.changes.flat_map(entry => entry.change().stop_ids())
  known = tx.all<Int>("select id from {access.stops(planner)} where id = any({named})")
  if not named.all(id => known.has(id)) {
    fail error.with_field(error.bad_request("one of these names no stop"), "changes")
  }

  changes = json.AsText<List<Entry>>(new.changes)
  id = row.required(tx.execute_one<Id<Schemes>>("""
    insert into {access.schemes(planner)} (name, changes) values ({new.name}, {changes}) returning id
    """))
  Created(Scheme { id, name: new.name, changes, status: :draft })
}

fn delete_scheme(planner: Planner, edit tx: Tx, id: Int) {
  tx.must_change("delete from {access.schemes(planner)} where id = {id}")
}

fn show_report(planner: Planner, edit tx: Tx, id: Int) -> SchemeReport {
  draft = error.found(tx.find<Scheme>(all(planner), id))
  SchemeReport(make_plan(planner, edit tx, draft), load_signs(planner, edit tx, draft))
}

fn make_plan(planner: Planner, edit tx: Tx, draft: Scheme) -> SchemePlan {
  changes = draft.changes.value.map(entry => entry.change())
  SchemePlan(storage.load_network(planner, edit tx, changes), changes)
}

data SignRow is Row { id: Int, code: Text, name: Text }

fn load_signs(planner: Planner, edit tx: Tx, draft: Scheme) -> Map<Int, Sign> {
  going = draft.changes.value.map(entry => entry.stop_id)
  rows =
    tx.all<SignRow>("select id, code, name from {access.stops(planner)} where id = any({going})")
  Map.of(rows, it => (it.id, Sign { code: it.code, name: it.name }))
}
