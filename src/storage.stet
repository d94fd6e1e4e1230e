// Reads the part of the network that a plan needs, and saves a plan.
import sql { Row }
import server/db { Tx }
import server/row
import ./access { Planner }
import ./connection_rows
import ./extent { Extent }
import ./geometry { Bearing, Point }
import ./pattern_rows
import ./plan { Network, PatternChange, Plan, Rewrites }
import ./rewrite { Change }
import ./scheme_plan { SchemePlan }
import ./timetable { Pattern, Schedule }
import ./trip_rows { TripRow }

data StopRow is Row { id: Int, point: Point, bearing: Bearing, merged_bearings: List<Bearing> }

fn StopRow.bearings(self) -> List<Bearing> { @merged_bearings + [@bearing] }

pub fn load_network(planner: Planner, edit tx: Tx, extent: Extent) -> Network {
  calls = access.calls(planner).read_only()
  patterns = tx.all<Pattern>(
    "select * from {pattern_rows.with_stops(extent.patterns(planner), calls)} p order by p.id"
  )

  var stop_ids = Set.of(patterns.flat_map(pattern => copy pattern.stop_ids))
  stop_ids.extend(extent.changes.flat_map(change => change.stop_ids()))
  stop_rows =
    tx.all<StopRow>("select * from {access.stops(planner)} where id = any({stop_ids.keys()})")
  trips = tx.all<TripRow>(
    "select * from {trip_rows.with_stops(extent.trips(planner), calls)} t order by t.id"
  )

  Network {
    stops: Map.of(
      stop_rows,
      row => (row.id, plan.Stop { point: row.point, bearings: row.bearings() }),
    ),
    patterns,
    trips: trips.map(row => plan.Trip {
      id: row.id.value,
      pattern_id: row.pattern_id,
      code: row.code,
      schedule: Schedule.of(row.calls()) else panic("the database only keeps valid trips"),
    }),
    connections: connection_rows.of_trips(planner, edit tx, trips.map(row => row.id.value)),
  }
}

pub fn save(planner: Planner, edit tx: Tx, planned: Plan) {
  proved require plan.keeps_the_rules(planned)

  save_rewrites(planner, edit tx, planned.rewrites)
  delete_stop(planner, edit tx, planned.change)
}

// Only the scheme's end is written, so each row is rewritten once, however many changes touch it.
pub fn save_scheme(planner: Planner, edit tx: Tx, planned: SchemePlan) {
  proved require scheme_plan.keeps_the_rules(planned)

  save_rewrites(planner, edit tx, planned.rewrites)
  for step in planned.steps { delete_stop(planner, edit tx, step.change) }
}

fn save_rewrites(planner: Planner, edit tx: Tx, rewrites: Rewrites) {
  for trip in rewrites.trips {
    schedule = trip.schedule else panic("a plan that shortens a trip too much is refused")
    tx.must_change("""
      update {access.trips(planner)}
      set pattern_id = {trip.pattern_id},
        arrivals = {schedule.arrivals()}::int8[], departures = {schedule.departures()}::int8[]
      where id = {trip.before.id}
      """)
  }

  for pattern in rewrites.patterns {
    id = pattern.before.id
    if pattern.united_into is none {
      save_calls(planner, edit tx, pattern)
    } else {
      tx.must_change("delete from {access.patterns(planner)} where id = {id}")
    }
  }

  for connection in rewrites.connections {
    (before, after) = (connection.before, connection.after)
    if after.from.position == before.from.position and after.to.position == before.to.position {
      continue
    }

    tx.must_change("""
      update {access.connections(planner)}
      set from_position = {after.from.position}, to_position = {after.to.position}
      where id = {before.id}
      """)
  }
}

// The database's rules cost far less for a call that only gets another stop than for one that's
// deleted and added again. No change makes a pattern longer.
fn save_calls(planner: Planner, edit tx: Tx, pattern: PatternChange) {
  (calls, id, stop_ids) = (access.calls(planner), pattern.before.id, pattern.stop_ids)
  if stop_ids.size < pattern.before.stop_ids.size {
    tx.must_change("delete from {calls} where pattern_id = {id} and position >= {stop_ids.size}")
  }

  _ = tx.execute_and_count("""
    update {calls} set stop_id = ({stop_ids}::int8[])[position + 1]
    where pattern_id = {id} and stop_id <> ({stop_ids}::int8[])[position + 1]
    """)
}

// A foreign key refuses this if any call is still at the stop.
fn delete_stop(planner: Planner, edit tx: Tx, change: Change) {
  gone = row.required(
    tx.execute_one<StopRow>(
      "delete from {access.stops(planner)} where id = {change.stop_id} returning *"
    )
  )
  into = change.into else return
  tx.must_change("""
    update {access.stops(planner)}
    set merged_bearings = array(select distinct unnest(stop.merged_bearings || {gone.bearings()}::int8[]))
    where id = {into}
    """)
}
