// The limit on how much of the timetable one scheme may take in. README.md says how to work it out.
import server/db { Tx }
import server/row
import ./access { Planner }
import ./refusal
import ./rewrite { Change }

// At this size a report has up to about 160 MB, and keeping it takes four times that in memory.
const max_size = 1_200_000

// A trip, a pattern or a connection takes about as long to save as this many calls do.
const row_size = 20

pub fn refuse_if_too_large(planner: Planner, edit tx: Tx, changes: [Change]) {
  size = measure(planner, edit tx, changes.map(change => change.stop_id))
  if size > max_size { fail refusal.too_large(size, max_size) }
}

// This counts all that `storage.load_network` would read, without reading it.
fn measure(planner: Planner, edit tx: Tx, going: [Int]) -> Int {
  (patterns, calls) = (access.patterns(planner).read_only(), access.calls(planner))
  links = access.connections(planner)
  calling =
    patterns.where("id in (select c.pattern_id from {calls} c where c.stop_id = any({going}))")
  trips = access.trips(planner).read_only().where("pattern_id in (select p.id from {calling} p)")

  of_trips =
    tx.one<Int>("select coalesce(sum(cardinality(arrivals) + {row_size}), 0)::int8 from {trips}")

  // A trip has at least as much in it as its pattern, so it stands for both.
  of_patterns = tx.one<Int>("""
    select coalesce(sum((select count(*) from {calls} c where c.pattern_id = other.id) + {row_size}), 0)::int8
    from (
      select p.id from {patterns} p where p.route_id in (select own.route_id from {calling} own)
      except select t.pattern_id from {trips} t) other
    """)
  of_connections = tx.one<Int>("""
    select count(*) * {row_size} from (
      select k.id from {links} k join {trips} t on t.id = k.from_trip_id
      union select k.id from {links} k join {trips} t on t.id = k.to_trip_id) linked
    """)
  row.required(of_trips) + row.required(of_patterns) + row.required(of_connections)
}
