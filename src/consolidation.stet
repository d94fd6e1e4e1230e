// The requests that merge and remove stops. plan.stet decides what each does.
import error
import sql { Row }
import server/db { Tx }
import server/http
import server/verbs { Verbs }
import ./access { Planner }
import ./connections
import ./geometry { Bearing, Point }
import ./patterns
import ./plan { Network, Plan }
import ./report { Report }
import ./rewrite { Change }
import ./stops
import ./timetable { Pattern, Schedule }
import ./trips { TripRow }

pub fn add_routes(edit router: http.Router<Text>) {
  router.with(stops.whole_stop, group => {
    group.query("GET /stops/:id/merge-preview", preview_merge)
    group.query("GET /stops/:id/removal-preview", preview_removal)
  })
}

data MergeQuery is http.Query { into: Int }

fn preview_merge(planner: Planner, edit tx: Tx, id: Int, query: MergeQuery) -> Report {
  Report(make_plan(planner, edit tx, merging(id, query.into)))
}

fn preview_removal(planner: Planner, edit tx: Tx, id: Int) -> Report {
  Report(make_plan(planner, edit tx, Change { stop_id: id }))
}

fn merging(stop_id: Int, into: Int) -> Change {
  if into == stop_id {
    fail error.with_field(error.bad_request("must be another stop"), "into")
  }

  Change { stop_id, into }
}

fn make_plan(planner: Planner, edit tx: Tx, change: Change) -> Plan {
  network = load_network(planner, edit tx, change)
  if not network.stops.has(change.stop_id) { fail error.not_found() }
  if change.into is some(into) and not network.stops.has(into) {
    fail error.with_field(error.bad_request("isn't a stop"), "into")
  }

  Plan(network, change)
}

data StopRow is Row { id: Int, point: Point, bearing: Bearing }

fn load_network(planner: Planner, edit tx: Tx, change: Change) -> Network {
  calling = tx.all<Int>(
    "select distinct pattern_id from {access.calls(planner)} where stop_id = {change.stop_id}"
  )
  siblings = tx.all<Pattern>("""
    select * from {patterns.all(planner)} p
    where p.route_id in (select own.route_id from {access.patterns(planner)} own where own.id = any({calling}))
    order by p.id
    """)

  var stop_ids = Set.of(siblings.flat_map(pattern => copy pattern.stop_ids))
  stop_ids.extend([change.stop_id, change.into else change.stop_id])
  stop_rows =
    tx.all<StopRow>("select * from {access.stops(planner)} where id = any({stop_ids.keys()})")
  trip_rows = tx.all<TripRow>(
    "select * from {trips.all(planner)} t where t.pattern_id = any({calling}) order by t.id"
  )

  Network {
    stops: Map.of(
      stop_rows,
      row => (row.id, plan.Stop { point: row.point, bearings: [row.bearing] }),
    ),
    patterns: siblings,
    trips: trip_rows.map(row => plan.Trip {
      id: row.id.value,
      pattern_id: row.pattern_id,
      code: row.code,
      schedule: Schedule.of(row.calls()) else panic("the database only keeps valid trips"),
    }),
    connections: connections.of_trips(planner, edit tx, trip_rows.map(row => row.id.value)),
  }
}
