// The requests that keep timed trips.
import error
import json { Json }
import server/db { Page, Tx }
import server/http { Created }
import server/row
import server/row_ids { Id }
import server/verbs { Verbs }
import ./access { Planner, Reader, Trips }
import ./connection_rows
import ./fields { Code, Paging }
import ./pattern_rows
import ./queries { Taken, names_in }
import ./request_limits
import ./timetable { Call, Pattern, Schedule }
import ./trip_rows { TripRow }
import ./writes

pub fn add_routes(edit router: http.Router<access.Caller>) {
  router.with(request_limits.page_of_trips, group => group.read("GET /trips", list_trips))
  router.read("GET /trips/:id", show_trip)
  writes.add(edit router, "POST /trips", create_trip)
  writes.add(edit router, "PUT /trips/:id", replace_trip)
  writes.add(edit router, "DELETE /trips/:id", delete_trip)
}

pub const query_names = Taken { path: "/trips", names: names_in<Filter> + names_in<Paging> }

data TripView is Json { id: Id<Trips>, pattern_id: Int, code: Code, calls: List<Call> }
TripView is row_ids.Searchable { skip calls }

fn view(trip: TripRow) -> TripView {
  TripView { id: trip.id, pattern_id: trip.pattern_id, code: trip.code, calls: trip.calls() }
}

data Filter is http.Query { pattern_id: Int? = none }

fn list_trips(reader: Reader, filter: Filter, paging: Paging) -> Page<TripView> {
  var rows = trip_rows.visible(reader)
  if filter.pattern_id is some(pattern_id) { rows = rows.where("pattern_id = {pattern_id}") }
  page = db.page<TripRow>(rows, "id", paging.page())
  Page { items: page.items.map(view), next: page.next }
}

fn show_trip(reader: Reader, id: Int) -> TripView {
  view(error.found(db.find<TripRow>(trip_rows.visible(reader), id)))
}

// Each call names its stop, so times that were meant for the pattern as it was before a merge are
// refused, and not given to the wrong stops.
data NewTrip is Json { pattern_id: Int, code: Code, calls: List<Call> }

fn create_trip(planner: Planner, edit tx: Tx, new: NewTrip) -> Created<TripView> {
  found = tx.find<Pattern>(pattern_rows.all(planner), new.pattern_id)
  pattern = error.check_field("pattern_id", found, "isn't a pattern")
  schedule = checked_schedule(new.calls, pattern.stop_ids)
  id = row.required(tx.execute_one<Id<Trips>>("""
    insert into {access.trips(planner)} (pattern_id, code, arrivals, departures)
    values ({pattern.id}, {new.code}, {schedule.arrivals()}::int8[], {schedule.departures()}::int8[])
    returning id
    """))
  Created(TripView { id, pattern_id: pattern.id, code: new.code, calls: schedule.calls })
}

data TripEdit is Json { code: Code, calls: List<Call> }

fn replace_trip(planner: Planner, edit tx: Tx, id: Int, new: TripEdit) -> TripView {
  trip = error.found(tx.find<TripRow>(trip_rows.all(planner), id))
  schedule = checked_schedule(new.calls, trip.stop_ids)
  tx.must_change("""
    update {access.trips(planner)}
    set code = {new.code}, arrivals = {schedule.arrivals()}::int8[], departures = {schedule.departures()}::int8[]
    where id = {id}
    """)
  connection_rows.refuse_if_too_tight(planner, edit tx, [id])
  TripView { id: trip.id, pattern_id: trip.pattern_id, code: new.code, calls: schedule.calls }
}

fn checked_schedule(calls: [Call], stop_ids: [Int]) -> Schedule {
  if calls.map(call => call.stop_id) != stop_ids {
    fail error.with_field(error.bad_request("must be at the pattern's stops, in order"), "calls")
  }

  error.check_field("calls", Schedule.of(calls), "must have times that never run backward")
}

fn delete_trip(planner: Planner, edit tx: Tx, id: Int) {
  tx.must_change("delete from {access.trips(planner)} where id = {id}")
}
