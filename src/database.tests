// The database's own rules and triggers, tried with statements that no handler would send.
import keys { KeyChecks }
import sql
import tasks
import server/db { Db, Tx }
import server/row
import server/scenarios { wait }
import server/test_db
import ./helpers {
  add_interchange, add_pattern, add_route, add_scheme, add_stop, all_rows, apply_scheme, connect,
  removing, texts, with_old_schemes, with_rows, with_server,
}

with scenarios
with Keys, KeyChecks = helpers.test_keys()

// ## What it refuses

// Sends a statement that no handler would, which the named rule has to refuse.
fn expect_broken(rule: Str, statement: sql.Statement) {
  with db.Pool = db.new_pool(), Db = test_db.of_scene() {
    complaint = db.transaction(tx => {
      tx.execute(statement)
      copy "it was saved"
    }) catch e {
      if e.cause is :constraint(name) | :duplicate(name) { copy name } else { "{e}" }
    }

    expect complaint.contains(rule)
  }
}

test "the database itself refuses a write that breaks a rule" {
  with_server(() => {
    net = add_interchange()
    _ = connect((net.feeder, net.b), (net.onward, net.x), extra: 80)
    unused = add_pattern(net.route, [net.a, net.d])
    other_end = add_pattern(net.route, [net.a, net.c])
    longer = add_pattern(net.route, [net.a, net.d, net.a])
    inbound = add_pattern(net.route, [net.a, net.d], "inbound")
    other_route = add_pattern(add_route("3", net.ann), [net.a, net.d])
    _ = add_pattern(net.route, [net.d, net.a])
    expect apply_scheme(add_scheme([removing(add_stop("Z", 0))])).status() == 200
    before = all_rows()

    expect_broken("times_run_forward", "update trip set arrivals[2] = 0")
    expect_broken("times_run_forward", "update trip set departures[1] = 0")
    expect_broken(
      "pattern_has_two_calls",
      "delete from pattern_call where pattern_id = {unused} and position = 1",
    )
    expect_broken("trip_times_each_call", "delete from pattern_call where position = 3")

    expect_broken(
      "pattern_has_no_repeat",
      "update pattern_call set stop_id = {net.a} where pattern_id = {unused}",
    )

    expect_broken("pattern_has_no_repeat", "insert into pattern_call values ({unused}, 2, {net.d})")

    // Each of these would make a pattern identical to `unused`.
    twins = "route_has_distinct_patterns"
    expect_broken(
      twins,
      "update pattern_call set stop_id = {net.d} where pattern_id = {other_end} and position = 1",
    )
    expect_broken(twins, "delete from pattern_call where pattern_id = {longer} and position = 2")
    expect_broken(twins, "update pattern set direction = 'outbound' where id = {inbound}")
    expect_broken(
      twins,
      "update pattern set direction = 'outbound', stops_hash = null where id = {inbound}",
    )
    expect_broken(twins, "update pattern set route_id = {net.route} where id = {other_route}")

    expect_broken("made_scheme_is_final", "update scheme set report = '[]'")
    expect_broken("made_scheme_is_final", "update scheme set report = null")
    expect_broken("made_scheme_is_kept", "delete from scheme")

    walk = "connection_can_be_walked"
    expect_broken(walk, "update trip set pattern_id = {unused} where id = {net.onward}")
    expect_broken(walk, "update stop set northing = northing + 1 where id = {net.x}")
    expect_broken(
      walk,
      "update trip set arrivals[2] = arrivals[2] + 1, departures[2] = departures[2] + 1",
    )
    expect_broken(walk, "update stop set easting = easting + 1 where id = {net.b}")
    expect_broken(
      walk,
      "update trip set arrivals[1] = 0, departures[1] = 0 where id = {net.onward}",
    )
    expect_broken(walk, "update pattern_call set stop_id = {net.a} where stop_id = {net.x}")
    expect_broken(walk, "update pattern_call set stop_id = {net.y} where stop_id = {net.b}")
    expect_broken(walk, "update connection set extra_walk_seconds = 81")
    expect_broken(walk, "update connection set from_position = 4")
    expect_broken(walk, "update connection set to_position = -1")
    expect_broken(walk, "insert into connection values (9, {net.feeder}, 2, {net.onward}, 0, 11)")
    expect all_rows() == before
  })
}

// Each statement is allowed alone, and both are sent before either is committed.
fn expect_one_saved(first: sql.Statement, second: sql.Statement) {
  with db.Pool = db.new_pool(), Db = test_db.of_scene() {
    are_saved = tasks.map_index(2, i => {
      db.transaction_no_retry(tx => {
        _ = tx.execute_and_count(if i == 0 { first } else { second })
        wait(100ms)
        tx.execute("set constraints all immediate")
        _ = tx.one<Int>("select 1")
        wait(100ms)
        true
      }) catch _ {
        false
      }
    })

    expect are_saved.count(it => it) == 1
  }
}

test "the database keeps its rules when other programs' writes overlap" {
  with_server(() => {
    net = add_interchange()
    _ = connect((net.feeder, net.b), (net.onward, net.x), extra: 79)
    expect_one_saved(
      "update stop set easting = easting + 1 where id = {net.b}",
      "update connection set extra_walk_seconds = 80",
    )

    (one, other) = (add_pattern(net.route, [net.a, net.b]), add_pattern(net.route, [net.a, net.c]))
    expect_one_saved(
      "update pattern_call set stop_id = {net.d} where pattern_id = {one} and position = 1",
      "update pattern_call set stop_id = {net.d} where pattern_id = {other} and position = 1",
    )

    last = add_pattern(net.route, [net.x, net.y])
    expect_one_saved(
      "update pattern_call set stop_id = {net.a} where pattern_id = {last} and position = 0",
      "update pattern_call set stop_id = {net.a} where pattern_id = {last} and position = 1",
    )
  })
}

// ## What it records

fn scheme_index() -> List<Text> {
  texts("""
    select format('scheme %s, route %s, stop %s', scheme_id, route_id, stop_id) from scheme_stop
    union all
    select format('scheme %s, route %s, trip %s', scheme_id, route_id, trip_id) from scheme_trip
    order by 1
    """)
}

test "a made scheme is indexed by route, whether this build made it or an older one" {
  with_old_schemes(() => {
    upgraded: List<Text> = [
      "scheme 1, route 1, stop 2",
      "scheme 1, route 1, stop 5",
      "scheme 2, route 2, stop 8",
      "scheme 2, route 3, trip 3",
      "scheme 2, route 4, trip 5",
    ]

    expect scheme_index() == upgraded

    // The draft removes stop 4 from trip 1.
    _ = connect((1, 4), (3, 9))
    expect apply_scheme(3).status() == 200
    expect scheme_index()
      == upgraded
        + ["scheme 3, route 1, stop 4", "scheme 3, route 1, trip 1", "scheme 3, route 3, trip 3"]
  })
}

// ## What its checks cost

// A thousand routes, each with a pattern of two stops, and a trip that connects with the next.
const thousand_routes: Sql = """
  insert into account (name, role) values ('O', 'operator');
  insert into stop (code, name, easting, northing, bearing)
    select n, 'S', 0, 7000000, 0 from generate_series(1, 1001) n;
  insert into route (code, name, operator_id) select n, 'R', 2 from generate_series(1, 1000) n;
  with added as (
      insert into pattern (route_id, direction) select id, 'outbound' from route order by id returning id)
    insert into pattern_call select id, n, id + n from added, generate_series(0, 1) n;
  insert into trip (pattern_id, code, arrivals, departures)
    select id, 'T', array[0, 60], array[0, 60] from pattern order by id;
  insert into connection (from_trip_id, from_position, to_trip_id, to_position, extra_walk_seconds)
    select n, 0, n + 1, 1, 0 from generate_series(1, 999) n;
  analyze stop, route, pattern, pattern_call, trip, connection
  """

fn rows_read(edit tx: Tx) -> Int {
  row.required(tx.one<Int>("""
    select coalesce(sum(seq_tup_read + idx_tup_fetch), 0)::int8 from pg_stat_xact_user_tables
    where relname in ('stop', 'route', 'pattern', 'pattern_call', 'trip', 'connection')
    """))
}

fn rows_checked(statement: sql.Statement) -> Int {
  with db.Pool = db.new_pool(), Db = test_db.of_scene() {
    db.transaction(tx => {
      before = rows_read(edit tx)
      tx.must_change(statement)
      tx.execute("set constraints all immediate")
      rows_read(edit tx) - before
    })
  }
}

fn expect_few_rows_checked(statement: sql.Statement) { expect 0 < rows_checked(statement) < 500 }

test "the database's rules only check the rows that a write can affect" {
  set_time_limit(2m)
  with_rows([thousand_routes], () => {
    expect_few_rows_checked(
      "update pattern_call set stop_id = 9 where pattern_id = 5 and position = 1"
    )
    expect_few_rows_checked("update stop set easting = 1 where id = 5")
    expect rows_checked("insert into route (code, name, operator_id) values ('R', 'R', 2)") == 0
    expect_few_rows_checked("update pattern set direction = 'inbound' where id = 5")
    expect_few_rows_checked("update trip set arrivals[2] = 59, departures[2] = 61 where id = 5")
    expect_few_rows_checked("update connection set extra_walk_seconds = 1 where id = 5")
  })
}

data Shape { routes: Int, patterns_each: Int, calls: Int, trips_each: Int }

// Every pattern calls at the first stops in turn, and ends at one of its own. Each trip connects
// with the next. With fewer stops, Postgres would check a call's foreign key by reading them all.
fn add_network(edit tx: Tx, shape: Shape) {
  Shape { routes, patterns_each, calls, trips_each } = shape
  tx.execute("insert into account (name, role) values ('O', 'operator')")
  tx.execute("""
    insert into stop (code, name, easting, northing, bearing)
    select n, 'S', 0, 7000000, 0 from generate_series(1, 2000) n
    """)
  tx.execute("""
    insert into route (code, name, operator_id) select n, 'R', 2 from generate_series(1, {routes}::int) n
    """)
  tx.execute("""
    insert into pattern (route_id, direction)
    select id, 'outbound' from route, generate_series(1, {patterns_each}::int)
    """)
  tx.execute("""
    insert into pattern_call
    select id, n - 1, case when n = {calls} then n + id else n end
    from pattern, generate_series(1, {calls}::int) n
    """)
  tx.execute("""
    insert into trip (pattern_id, code, arrivals, departures)
    select id, 'T', times, times
    from pattern, generate_series(1, {trips_each}::int), array_fill(0::int8, array[{calls}::int]) times
    """)
  tx.execute("""
    insert into connection (from_trip_id, from_position, to_trip_id, to_position, extra_walk_seconds)
    select id - 1, 1, id, 1, 0 from trip where id > 1
    """)
}

const shapes: List<Shape> = [
  Shape { routes: 2, patterns_each: 1, calls: 500, trips_each: 0 },
  Shape { routes: 1, patterns_each: 200, calls: 5, trips_each: 0 },
  Shape { routes: 200, patterns_each: 1, calls: 10, trips_each: 2 },
  Shape { routes: 2, patterns_each: 2, calls: 200, trips_each: 20 },
]

// Each shape is large in a way of its own, so that work which grows faster than the calls do shows
// up. Postgres plans differently until it has analyzed a table.
test "the database reads a few rows for each call that's rewritten, whatever the network's shape" {
  set_time_limit(5m)
  (shape, is_analyzed) = (shapes[each(0..shapes.size)], each(false, true))
  with_server(() => {
    with db.Pool = db.new_pool(), Db = test_db.of_scene() {
      db.transaction(tx => add_network(edit tx, shape))
      if is_analyzed {
        _ = db.execute("analyze stop, route, pattern, pattern_call, trip, connection")
      }

      patterns = shape.routes * shape.patterns_each
      checked = db.transaction(tx => {
        before = rows_read(edit tx)
        tx.must_change("update pattern_call set stop_id = stop_id + 1")
        tx.execute("update trip set departures[{shape.calls}::int] = 60")
        tx.execute("set constraints all immediate")
        rows_read(edit tx) - before
      })

      expect checked < 15 * patterns * shape.calls * (1 + shape.trips_each)
    }
  })
}
