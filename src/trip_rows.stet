// Stored trips, each with its pattern's stops.
import sql { Row }
import server/row_ids { Id }
import ./access { Calls, Planner, Reader, Trips }
import ./fields { Code }
import ./service_time { Seconds, Time }
import ./timetable { Call }

// The three lists have an item for each call.
pub data TripRow is Row {
  id: Id<Trips>,
  pattern_id: Int,
  code: Code,
  stop_ids: List<Int>,
  arrivals: List<Seconds>,
  departures: List<Seconds>,
}

pub fn with_stops(trips: sql.Rows<Trips>, calls: sql.Rows<Calls>) -> sql.Rows<TripRow> {
  """
    select trip.id, trip.pattern_id, trip.code, trip.arrivals, trip.departures,
      array(select c.stop_id from {calls} c where c.pattern_id = trip.pattern_id order by c.position) as stop_ids
    from {trips}
    """
}

pub fn visible(reader: Reader) -> sql.Rows<TripRow> {
  with_stops(access.visible_trips(reader), access.visible_calls(reader))
}

pub fn all(planner: Planner) -> sql.Rows<TripRow> {
  with_stops(access.trips(planner).read_only(), access.calls(planner).read_only())
}

pub fn TripRow.calls(self) -> List<Call> {
  List.filled_by(@stop_ids.size, i => Call {
    stop_id: @stop_ids[i],
    arrival: Time { seconds: @arrivals[i] },
    departure: Time { seconds: @departures[i] },
  })
}
