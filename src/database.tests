import keys { KeyChecks }
import sql
import server/db { Db, Schema, Tx }
import server/row
import server/scenarios
import server/test_db
import ./helpers
import ./main

with scenarios
with Keys, KeyChecks = helpers.test_keys()

// A thousand routes, each with a pattern of two stops, and a trip that connects with the next.
const large_network: Sql = """
  insert into account (name, role) values ('O', 'operator');
  insert into stop (code, name, easting, northing, bearing)
    select n, 'S', 0, 7000000, 0 from generate_series(1, 1001) n;
  insert into route (code, name, operator_id) select n, 'R', 2 from generate_series(1, 1000) n;
  with added as (
      insert into pattern (route_id, direction) select id, 'outbound' from route order by id returning id)
    insert into pattern_call select id, n, id + n from added, generate_series(0, 1) n;
  insert into trip (pattern_id, code, arrivals, departures)
    select id, 'T', array[0, 60], array[0, 60] from pattern order by id;
  insert into connection (from_trip_id, from_position, to_trip_id, to_position, extra_walk_seconds)
    select n, 0, n + 1, 1, 0 from generate_series(1, 999) n;
  analyze stop, route, pattern, pattern_call, trip, connection
  """

fn rows_read(edit tx: Tx) -> Int {
  row.required(tx.one<Int>("""
    select coalesce(sum(seq_tup_read + idx_tup_fetch), 0)::int8 from pg_stat_xact_user_tables
    where relname in ('stop', 'route', 'pattern', 'pattern_call', 'trip', 'connection')
    """))
}

fn expect_few_rows_checked(statement: sql.Statement) {
  with db.Pool = db.new_pool(), Db = test_db.of_scene() {
    checked = db.transaction(tx => {
      tx.must_change(statement)
      before = rows_read(edit tx)
      tx.execute("set constraints all immediate")
      rows_read(edit tx) - before
    })

    expect 0 < checked < 500
  }
}

test "the database's rules only check the rows that a write can affect" {
  set_time_limit(2m)
  test_db.run(main.main, Migrations.steps, inserts: [large_network], () => {
    expect_few_rows_checked(
      "update pattern_call set stop_id = 9 where pattern_id = 5 and position = 1"
    )
    expect_few_rows_checked("update stop set easting = 1 where id = 5")
    expect_few_rows_checked("insert into route (code, name, operator_id) values ('R', 'R', 2)")
    expect_few_rows_checked("update pattern set direction = 'inbound' where id = 5")
    expect_few_rows_checked("update trip set arrivals[2] = 59, departures[2] = 61 where id = 5")
    expect_few_rows_checked("update connection set extra_walk_seconds = 1 where id = 5")
  })
}

fn scheme_index() -> List<Text> {
  rows = test_db.rows("""
    select format('scheme %s, route %s, stop %s', scheme_id, route_id, stop_id) from scheme_stop
    union all
    select format('scheme %s, route %s, trip %s', scheme_id, route_id, trip_id) from scheme_trip
    order by 1
    """)
  rows.map(row => row[0] else panic("it's never null"))
}

test "a made scheme is indexed by route, whether it was made before the upgrade or after" {
  helpers.with_old_schemes(() => {
    upgraded: List<Text> = [
      "scheme 1, route 1, stop 2",
      "scheme 1, route 1, stop 5",
      "scheme 2, route 2, stop 8",
      "scheme 2, route 3, trip 3",
      "scheme 2, route 4, trip 5",
    ]

    expect scheme_index() == upgraded

    // The draft removes stop 4 from trip 1.
    _ = helpers.connect((1, 4), (3, 9))
    expect helpers.apply_scheme(3).status() == 200
    expect scheme_index()
      == upgraded
        + ["scheme 3, route 1, stop 4", "scheme 3, route 1, trip 1", "scheme 3, route 3, trip 3"]
  })
}
