// The limit on how much of the timetable one scheme may take in. README.md says how to work it out.
import server/db { Tx }
import server/row
import ./access { Planner }
import ./extent { Extent }
import ./refusal

// At this size a report has up to about 160 MB, and keeping it takes four times that in memory.
const max_size = 1_200_000

// A trip, a pattern or a connection takes about as long to save as this many calls do.
const row_size = 20

pub fn refuse_if_too_large(planner: Planner, edit tx: Tx, extent: Extent) {
  size = measure(planner, edit tx, extent)
  if size > max_size { fail refusal.too_large(size, max_size) }
}

// This counts the rows without reading them, since they may be too many to hold.
fn measure(planner: Planner, edit tx: Tx, extent: Extent) -> Int {
  (patterns, trips) = (extent.patterns(planner), extent.trips(planner))
  (calls, links) = (access.calls(planner), access.connections(planner))

  of_trips =
    tx.one<Int>("select coalesce(sum(cardinality(arrivals) + {row_size}), 0)::int8 from {trips}")

  // A trip has at least as much in it as its pattern, so it stands for both.
  of_patterns = tx.one<Int>("""
    select coalesce(sum((select count(*) from {calls} c where c.pattern_id = other.id) + {row_size}), 0)::int8
    from (select p.id from {patterns} p except select t.pattern_id from {trips} t) other
    """)
  of_connections = tx.one<Int>("""
    select count(*) * {row_size} from (
      select k.id from {links} k join {trips} t on t.id = k.from_trip_id
      union select k.id from {links} k join {trips} t on t.id = k.to_trip_id) linked
    """)
  row.required(of_trips) + row.required(of_patterns) + row.required(of_connections)
}
