import keys { KeyChecks }
import sql
import server/db { Db, Tx }
import server/row
import server/scenarios
import server/test_db
import ./helpers { apply_scheme, connect, texts, with_old_schemes, with_rows, with_server }

with scenarios
with Keys, KeyChecks = helpers.test_keys()

// A thousand routes, each with a pattern of two stops, and a trip that connects with the next.
const thousand_routes: Sql = """
  insert into account (name, role) values ('O', 'operator');
  insert into stop (code, name, easting, northing, bearing)
    select n, 'S', 0, 7000000, 0 from generate_series(1, 1001) n;
  insert into route (code, name, operator_id) select n, 'R', 2 from generate_series(1, 1000) n;
  with added as (
      insert into pattern (route_id, direction) select id, 'outbound' from route order by id returning id)
    insert into pattern_call select id, n, id + n from added, generate_series(0, 1) n;
  insert into trip (pattern_id, code, arrivals, departures)
    select id, 'T', array[0, 60], array[0, 60] from pattern order by id;
  insert into connection (from_trip_id, from_position, to_trip_id, to_position, extra_walk_seconds)
    select n, 0, n + 1, 1, 0 from generate_series(1, 999) n;
  analyze stop, route, pattern, pattern_call, trip, connection
  """

fn rows_read(edit tx: Tx) -> Int {
  row.required(tx.one<Int>("""
    select coalesce(sum(seq_tup_read + idx_tup_fetch), 0)::int8 from pg_stat_xact_user_tables
    where relname in ('stop', 'route', 'pattern', 'pattern_call', 'trip', 'connection')
    """))
}

fn rows_checked(statement: sql.Statement) -> Int {
  with db.Pool = db.new_pool(), Db = test_db.of_scene() {
    db.transaction(tx => {
      before = rows_read(edit tx)
      tx.must_change(statement)
      tx.execute("set constraints all immediate")
      rows_read(edit tx) - before
    })
  }
}

fn expect_few_rows_checked(statement: sql.Statement) { expect 0 < rows_checked(statement) < 500 }

test "the database's rules only check the rows that a write can affect" {
  set_time_limit(2m)
  with_rows(thousand_routes, () => {
    expect_few_rows_checked(
      "update pattern_call set stop_id = 9 where pattern_id = 5 and position = 1"
    )
    expect_few_rows_checked("update stop set easting = 1 where id = 5")
    expect rows_checked("insert into route (code, name, operator_id) values ('R', 'R', 2)") == 0
    expect_few_rows_checked("update pattern set direction = 'inbound' where id = 5")
    expect_few_rows_checked("update trip set arrivals[2] = 59, departures[2] = 61 where id = 5")
    expect_few_rows_checked("update connection set extra_walk_seconds = 1 where id = 5")
  })
}

fn scheme_index() -> List<Text> {
  texts("""
    select format('scheme %s, route %s, stop %s', scheme_id, route_id, stop_id) from scheme_stop
    union all
    select format('scheme %s, route %s, trip %s', scheme_id, route_id, trip_id) from scheme_trip
    order by 1
    """)
}

test "a made scheme is indexed by route, whether it was made before the upgrade or after" {
  with_old_schemes(() => {
    upgraded: List<Text> = [
      "scheme 1, route 1, stop 2",
      "scheme 1, route 1, stop 5",
      "scheme 2, route 2, stop 8",
      "scheme 2, route 3, trip 3",
      "scheme 2, route 4, trip 5",
    ]

    expect scheme_index() == upgraded

    // The draft removes stop 4 from trip 1.
    _ = connect((1, 4), (3, 9))
    expect apply_scheme(3).status() == 200
    expect scheme_index()
      == upgraded
        + ["scheme 3, route 1, stop 4", "scheme 3, route 1, trip 1", "scheme 3, route 3, trip 3"]
  })
}

data Shape { routes: Int, patterns_each: Int, calls: Int, trips_each: Int }

// Every pattern calls at the first stops in turn, and ends at one of its own. Each trip connects
// with the next. With fewer stops, Postgres would check a call's foreign key by reading them all.
fn add_network(edit tx: Tx, shape: Shape) {
  Shape { routes, patterns_each, calls, trips_each } = shape
  tx.execute("insert into account (name, role) values ('O', 'operator')")
  tx.execute("""
    insert into stop (code, name, easting, northing, bearing)
    select n, 'S', 0, 7000000, 0 from generate_series(1, 2000) n
    """)
  tx.execute("""
    insert into route (code, name, operator_id) select n, 'R', 2 from generate_series(1, {routes}::int) n
    """)
  tx.execute("""
    insert into pattern (route_id, direction)
    select id, 'outbound' from route, generate_series(1, {patterns_each}::int)
    """)
  tx.execute("""
    insert into pattern_call
    select id, n - 1, case when n = {calls} then n + id else n end
    from pattern, generate_series(1, {calls}::int) n
    """)
  tx.execute("""
    insert into trip (pattern_id, code, arrivals, departures)
    select id, 'T', times, times
    from pattern, generate_series(1, {trips_each}::int), array_fill(0::int8, array[{calls}::int]) times
    """)
  tx.execute("""
    insert into connection (from_trip_id, from_position, to_trip_id, to_position, extra_walk_seconds)
    select id - 1, 1, id, 1, 0 from trip where id > 1
    """)
}

const shapes: List<Shape> = [
  Shape { routes: 2, patterns_each: 1, calls: 500, trips_each: 0 },
  Shape { routes: 1, patterns_each: 200, calls: 5, trips_each: 0 },
  Shape { routes: 200, patterns_each: 1, calls: 10, trips_each: 2 },
  Shape { routes: 2, patterns_each: 2, calls: 200, trips_each: 20 },
]

// Each shape is large in a way of its own, so that work which grows faster than the calls do shows
// up. Postgres plans differently until it has analyzed a table.
test "the database reads a few rows for each call that's rewritten, whatever the network's shape" {
  set_time_limit(5m)
  (shape, is_analyzed) = (shapes[each(0..shapes.size)], each(false, true))
  with_server(() => {
    with db.Pool = db.new_pool(), Db = test_db.of_scene() {
      db.transaction(tx => add_network(edit tx, shape))
      if is_analyzed {
        _ = db.execute("analyze stop, route, pattern, pattern_call, trip, connection")
      }

      patterns = shape.routes * shape.patterns_each
      checked = db.transaction(tx => {
        before = rows_read(edit tx)
        tx.must_change("update pattern_call set stop_id = stop_id + 1")
        tx.execute("update trip set departures[{shape.calls}::int] = 60")
        tx.execute("set constraints all immediate")
        rows_read(edit tx) - before
      })

      expect checked < 15 * patterns * shape.calls * (1 + shape.trips_each)
    }
  })
}
