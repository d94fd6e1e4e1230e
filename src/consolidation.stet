// The requests that merge and remove stops. plan.stet decides what each does.
import error
import json { Json }
import server/db { Tx }
import server/http
import server/verbs { Verbs }
import ./access { Planner }
import ./extent { Extent }
import ./fields
import ./plan { Plan }
import ./queries { Taken, names_in }
import ./refusal
import ./report { Report }
import ./request_limits
import ./rewrite { Change }
import ./storage { load_network, save }
import ./writes

pub fn add_routes(edit router: http.Router<access.Caller>) {
  router.with(request_limits.whole_stop, group => {
    group.query("GET /stops/:id/merge-preview", preview_merge)
    group.query("GET /stops/:id/removal-preview", preview_removal)
    writes.add(edit group, "POST /stops/:id/merge", merge)
    writes.add(edit group, "POST /stops/:id/removal", remove)
  })
}

pub const query_names = Taken { path: "/stops/:id/merge-preview", names: names_in<MergeQuery> }

data MergeQuery is http.Query { into: Int }

fn preview_merge(planner: Planner, edit tx: Tx, id: Int, query: MergeQuery) -> Report {
  Report(make_plan(planner, edit tx, merging(id, query.into)))
}

fn preview_removal(planner: Planner, edit tx: Tx, id: Int) -> Report {
  Report(make_plan(planner, edit tx, Change { stop_id: id }))
}

data MergeRequest is Json { into: Int }

fn merge(planner: Planner, edit tx: Tx, id: Int, request: MergeRequest) -> Report {
  carry_out(planner, edit tx, merging(id, request.into))
}

fn remove(planner: Planner, edit tx: Tx, id: Int, body: http.Body) -> Report {
  if not fields.is_plain(body) { fail refusal.removal_has_body() }
  carry_out(planner, edit tx, Change { stop_id: id })
}

// The plan is made afresh in this transaction, since the network may have changed since a preview.
fn carry_out(planner: Planner, edit tx: Tx, change: Change) -> Report {
  // The reply is the report of the one plan that was made and saved.
  claim before save(_, _, saved) {
    saved.change == change and last make_plan returned made and made == saved
  }

  claim if succeeds {
    any save(_, _, saved) returned _ { result == Report(saved) }
  }

  claim save.calls.size <= 1

  // A plan that keeps the rules isn't turned down.
  claim after make_plan returned made { not plan.keeps_the_rules(made) or save called }

  planned = make_plan(planner, edit tx, change)
  if planned.refusals().first() is some(reason) { fail refusal.of_plan(reason, Report(planned)) }

  save(planner, edit tx, planned)
  Report(planned)
}

fn merging(stop_id: Int, into: Int) -> Change {
  if into == stop_id {
    fail error.with_field(error.bad_request("must be another stop"), "into")
  }

  Change { stop_id, into }
}

fn make_plan(planner: Planner, edit tx: Tx, change: Change) -> Plan {
  needed = Extent(planner, edit tx, [change])
  network = load_network(planner, edit tx, needed)
  if not network.stops.has(change.stop_id) { fail error.not_found() }
  if change.into is some(into) and not network.stops.has(into) {
    fail error.with_field(error.bad_request("isn't a stop"), "into")
  }

  Plan(network, change)
}
