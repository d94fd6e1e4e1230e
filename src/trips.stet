// The requests that keep timed trips.
import error
import json { Json }
import sql { Row }
import server/db { Page, Tx }
import server/http { Created }
import server/row
import server/row_ids { Id }
import server/verbs { Verbs }
import ./access { Calls, Planner, Reader, Trips }
import ./connections
import ./fields { Code, Paging }
import ./patterns
import ./service_time { Seconds, Time }
import ./timetable { Call, Pattern, Schedule }
import ./writes

pub fn add_routes(edit router: http.Router<access.Caller>) {
  // A page may have 100,000 calls.
  router.with(http.Options { cpu: 2s }, group => group.read("GET /trips", list_trips))
  router.read("GET /trips/:id", show_trip)
  writes.add(edit router, "POST /trips", create_trip)
  writes.add(edit router, "PUT /trips/:id", replace_trip)
  writes.add(edit router, "DELETE /trips/:id", delete_trip)
}

// A trip's row, with its pattern's stops. The three lists have an item for each call.
pub data TripRow is Row {
  id: Id<Trips>,
  pattern_id: Int,
  code: Code,
  stop_ids: List<Int>,
  arrivals: List<Seconds>,
  departures: List<Seconds>,
}

fn with_stops(trips: sql.Rows<Trips>, calls: sql.Rows<Calls>) -> sql.Rows<TripRow> {
  """
    select trip.id, trip.pattern_id, trip.code, trip.arrivals, trip.departures,
      array(select c.stop_id from {calls} c where c.pattern_id = trip.pattern_id order by c.position) as stop_ids
    from {trips}
    """
}

fn visible(reader: Reader) -> sql.Rows<TripRow> {
  with_stops(access.visible_trips(reader), access.visible_calls(reader))
}

pub fn all(planner: Planner) -> sql.Rows<TripRow> {
  with_stops(access.trips(planner).read_only(), access.calls(planner).read_only())
}

pub fn TripRow.calls(self) -> List<Call> {
  List.filled_by(@stop_ids.size, i => Call {
    stop_id: @stop_ids[i],
    arrival: Time { seconds: @arrivals[i] },
    departure: Time { seconds: @departures[i] },
  })
}

data TripView is Json { id: Id<Trips>, pattern_id: Int, code: Code, calls: List<Call> }
TripView is row_ids.Searchable { skip calls }

fn TripRow.view(self) -> TripView {
  TripView { id: @id, pattern_id: @pattern_id, code: @code, calls: @calls() }
}

data Filter is http.Query { pattern_id: Int? = none }

fn list_trips(reader: Reader, filter: Filter, paging: Paging) -> Page<TripView> {
  var rows = visible(reader)
  if filter.pattern_id is some(pattern_id) { rows = rows.where("pattern_id = {pattern_id}") }
  page = db.page<TripRow>(rows, "id", paging.page())
  Page { items: page.items.map(trip => trip.view()), next: page.next }
}

fn show_trip(reader: Reader, id: Int) -> TripView {
  error.found(db.find<TripRow>(visible(reader), id)).view()
}

// Each call names its stop, so times that were meant for the pattern as it was before a merge are
// refused, and not given to the wrong stops.
data NewTrip is Json { pattern_id: Int, code: Code, calls: List<Call> }

fn create_trip(planner: Planner, edit tx: Tx, new: NewTrip) -> Created<TripView> {
  found = tx.find<Pattern>(patterns.all(planner), new.pattern_id)
  pattern = error.check_field("pattern_id", found, "isn't a pattern")
  schedule = checked_schedule(new.calls, pattern.stop_ids)
  id = row.required(tx.execute_one<Id<Trips>>("""
    insert into {access.trips(planner)} (pattern_id, code, arrivals, departures)
    values ({pattern.id}, {new.code}, {schedule.arrivals()}::int8[], {schedule.departures()}::int8[])
    returning id
    """))
  Created(TripView { id, pattern_id: pattern.id, code: new.code, calls: schedule.calls })
}

data TripEdit is Json { code: Code, calls: List<Call> }

fn replace_trip(planner: Planner, edit tx: Tx, id: Int, new: TripEdit) -> TripView {
  trip = error.found(tx.find<TripRow>(all(planner), id))
  schedule = checked_schedule(new.calls, trip.stop_ids)
  tx.must_change("""
    update {access.trips(planner)}
    set code = {new.code}, arrivals = {schedule.arrivals()}::int8[], departures = {schedule.departures()}::int8[]
    where id = {id}
    """)
  connections.refuse_if_too_tight(planner, edit tx, [id])
  TripView { id: trip.id, pattern_id: trip.pattern_id, code: new.code, calls: schedule.calls }
}

fn checked_schedule(calls: [Call], stop_ids: [Int]) -> Schedule {
  if calls.map(call => call.stop_id) != stop_ids {
    fail error.with_field(error.bad_request("must be at the pattern's stops, in order"), "calls")
  }

  error.check_field("calls", Schedule.of(calls), "must have times that never run backward")
}

fn delete_trip(planner: Planner, edit tx: Tx, id: Int) {
  tx.must_change("delete from {access.trips(planner)} where id = {id}")
}
