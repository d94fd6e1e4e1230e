// The requests that keep, preview and make schemes. scheme_plan.stet decides what each does.
import error
import json { Json }
import sql { Row }
import server/db { Page, Tx }
import server/http { Created }
import server/row
import server/row_ids { Id }
import server/verbs { Verbs }
import ./access { Planner, Reader, SchemeRow, Schemes }
import ./extent { Extent }
import ./fields { Name, Paging }
import ./own_report
import ./queries { Taken, names_in }
import ./refusal
import ./request_limits
import ./scheme { Entries, Entry }
import ./scheme_plan { SchemePlan }
import ./scheme_report { SchemeReport, Sign }
import ./scheme_size
import ./storage
import ./writes

pub fn add_routes(edit router: http.Router<access.Caller>) {
  router.read("GET /schemes", list_schemes)
  router.read("GET /schemes/:id", show_scheme)
  writes.add(edit router, "POST /schemes", create_scheme)
  writes.add(edit router, "DELETE /schemes/:id", delete_scheme)
  router.with(request_limits.whole_street, group => {
    group.query("GET /schemes/:id/report", show_report)
    writes.add(edit group, "POST /schemes/:id/apply", apply)
  })
}

pub const query_names = Taken { path: "/schemes", names: names_in<Paging> }

type Status = draft | made

data Scheme is Json, Row {
  id: Id<Schemes>,
  name: Name,
  changes: json.AsText<List<Entry>>,
  status: Status,
}

Status is Row

// This leaves out the reports, which may be many megabytes each.
fn with_status(schemes: sql.Rows<SchemeRow>) -> sql.Rows<Scheme> {
  """
    select id, name, changes, case when report is null then 'draft' else 'made' end as status
    from {schemes} s
    """
}

fn visible(reader: Reader) -> sql.Rows<Scheme> { with_status(access.visible_schemes(reader)) }

fn all(planner: Planner) -> sql.Rows<Scheme> {
  with_status("select * from {access.schemes(planner)}")
}

fn list_schemes(reader: Reader, paging: Paging) -> Page<Scheme> {
  db.page<Scheme>(visible(reader), "id", paging.page())
}

fn show_scheme(reader: Reader, id: Int) -> Scheme {
  error.found(db.find<Scheme>(visible(reader), id))
}

data NewScheme is Json { name: Name, changes: Entries }

fn create_scheme(planner: Planner, edit tx: Tx, new: NewScheme) -> Created<Scheme> {
  named = new.changes.flat_map(entry => entry.change().stop_ids())
  known = tx.all<Int>("select id from {access.stops(planner)} where id = any({named})")
  if not named.all(id => known.has(id)) {
    fail error.with_field(error.bad_request("one of these names no stop"), "changes")
  }

  changes = json.AsText<List<Entry>>(new.changes)
  id = row.required(tx.execute_one<Id<Schemes>>("""
    insert into {access.schemes(planner)} (name, changes) values ({new.name}, {changes}) returning id
    """))
  Created(Scheme { id, name: new.name, changes, status: :draft })
}

fn find_draft(planner: Planner, edit tx: Tx, id: Int) -> Scheme {
  found = error.found(tx.find<Scheme>(all(planner), id))
  if found.status == :made { fail refusal.already_made() }
  found
}

fn delete_scheme(planner: Planner, edit tx: Tx, id: Int) {
  _ = find_draft(planner, edit tx, id)
  tx.must_change("delete from {access.schemes(planner)} where id = {id}")
}

fn show_report(reader: Reader, edit tx: Tx, id: Int) -> http.Response {
  // An operator is only sent a report that has been narrowed, and no draft is worked out for it.
  claim if reader.staff is none { whole_report never called and make_plan never called }
  claim before http.json(_, sent) {
    reader.staff is not none or last own_report.narrow returned part and sent == json.encode(part)
  }

  body = match access.as_planner(reader, edit tx) {
    some(planner) => whole_report(planner, edit tx, id)
    none => json.encode(operators_report(reader, edit tx, id))
  }

  http.json(200, body)
}

// A made scheme's report is sent as it was kept, so not even a later build changes it.
fn whole_report(planner: Planner, edit tx: Tx, id: Int) -> Text {
  kept = tx.one<Text>(
    "select report from {access.schemes(planner)} where id = {id} and report is not null"
  )
  if take kept is some(report) { return report }

  draft = find_draft(planner, edit tx, id)
  report = SchemeReport(make_plan(planner, edit tx, draft), load_signs(planner, edit tx, draft))
  json.encode(report)
}

fn operators_report(reader: Reader, edit tx: Tx, id: Int) -> SchemeReport {
  kept = error.found(tx.one<Text>("""
    select report from {access.visible_schemes(reader)} s where id = {id} and report is not null
    """))
  whole = json.decode_saved<SchemeReport>(kept) catch _ { panic("a kept report can be read back") }
  route_ids = tx.all<Int>("select id from {access.visible_routes(reader)}")
  trip_ids =
    tx.all<Int>("select trip_id from {access.visible_scheme_trips(reader)} where scheme_id = {id}")
  own_report.narrow(whole, Set.of(route_ids), Set.of(trip_ids))
}

// A scheme may remove stops, so this request has to be as plain as a removal's.
fn apply(planner: Planner, edit tx: Tx, id: Int, body: http.Body) -> SchemeReport {
  // What's saved is the one plan that was made, and only for a scheme that's still a draft.
  claim before storage.save_scheme(_, _, saved) { last make_plan returned made and made == saved }
  claim before make_plan(_, _, planned_for) {
    last find_draft(id: id) returned found and found == planned_for and found.status == :draft
  }

  claim storage.save_scheme.calls.size <= 1

  // The reply is that plan's report, and so is the record.
  claim if succeeds {
    any storage.save_scheme(_, _, saved) returned _ {
      last load_signs returned loaded and result == SchemeReport(saved, loaded)
    }
  }

  claim if succeeds { keep_report(id: id, report: result) called }
  claim before keep_report { storage.save_scheme returned _ }

  // A plan that keeps the rules isn't turned down.
  claim after make_plan returned made {
    not scheme_plan.keeps_the_rules(made) or storage.save_scheme called
  }

  if not fields.is_plain(body) { fail refusal.apply_has_body() }

  draft = find_draft(planner, edit tx, id)
  signs = load_signs(planner, edit tx, draft)
  planned = make_plan(planner, edit tx, draft)
  report = SchemeReport(planned, signs)
  if report.refusals.first() is some(reason) { fail refusal.of_plan(reason, report) }

  storage.save_scheme(planner, edit tx, planned)
  keep_report(planner, edit tx, id, report)
  report
}

// This is what makes a scheme "made".
fn keep_report(planner: Planner, edit tx: Tx, id: Int, report: SchemeReport) {
  tx.must_change(
    "update {access.schemes(planner)} set report = {json.encode(report)} where id = {id}"
  )
}

fn make_plan(planner: Planner, edit tx: Tx, draft: Scheme) -> SchemePlan {
  changes = draft.changes.value.map(entry => entry.change())
  needed = Extent(planner, edit tx, changes)
  scheme_size.refuse_if_too_large(planner, edit tx, needed)
  network = storage.load_network(planner, edit tx, needed)

  // A large scheme takes seconds, and the wait for this statement lets other requests run.
  SchemePlan(network, changes, pause: () => { _ = tx.one<Int>("select 1") })
}

data SignRow is Row { id: Int, code: Text, name: Text }

fn load_signs(planner: Planner, edit tx: Tx, draft: Scheme) -> Map<Int, Sign> {
  going = draft.changes.value.map(entry => entry.stop_id)
  rows =
    tx.all<SignRow>("select id, code, name from {access.stops(planner)} where id = any({going})")
  Map.of(rows, it => (it.id, Sign { code: it.code, name: it.name }))
}
