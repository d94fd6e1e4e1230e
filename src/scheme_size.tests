// The limit on a scheme's size. slow/schemes_at_the_limit.py makes schemes that are right at it.
import keys { KeyChecks }
import sql
import server/scenarios
import ./helpers {
  add_operator, add_pattern, add_route, add_scheme, add_stop, add_trip, apply_scheme, connect,
  merging, planner, removing, texts, with_rows,
}

with scenarios
with Keys, KeyChecks = helpers.test_keys()

// An operator, and 500 stops that are 50 m apart.
const long_street: Sql = """
  insert into account (name, role) values ('North', 'operator');
  insert into stop (code, name, easting, northing, bearing)
    select n, 'S', 50 * n, 7000000, 90 from generate_series(1, 500) n
  """

// 40 routes, each with one pattern along the whole street and 100 trips.
const forty_routes: Sql = """
  insert into route (code, name, operator_id) select n, 'R', 2 from generate_series(1, 40) n;
  with added as (
      insert into pattern (route_id, direction) select id, 'outbound' from route order by id returning id)
    insert into pattern_call select id, n - 1, n from added, generate_series(1, 500) n;
  insert into trip (pattern_id, code, arrivals, departures)
    select id, 'T', times, times
    from pattern, generate_series(1, 100), array_fill(28800::int8, array[500]) times order by id
  """

// One pattern along the whole street, with 2,400 trips.
const one_crowded_route: Sql = """
  insert into route (code, name, operator_id) values ('R', 'R', 2);
  with added as (insert into pattern (route_id, direction) values (1, 'outbound') returning id)
    insert into pattern_call select id, n - 1, n from added, generate_series(1, 500) n;
  insert into trip (pattern_id, code, arrivals, departures)
    select 1, 'T', times, times from generate_series(1, 2400), array_fill(28800::int8, array[500]) times
  """

fn totals() -> List<Text> {
  texts("""
    select count(*) from stop
    union all select count(*) from pattern_call
    union all select sum(cardinality(arrivals)) from trip
    """)
}

test "a scheme that's too large to make isn't previewed as allowed, and stays a draft" {
  set_time_limit(5m)
  with_rows([long_street, forty_routes], () => {
    id = add_scheme([2, 126, 250, 374, 499].map(removing))
    before = totals()
    for reply in [planner().get("/schemes/{id}/report"), apply_scheme(id)] {
      expect reply.status() == 409
      expect reply.text_at("code") == "too_large" and not reply.contains("details")
    }

    expect planner().get("/schemes/{id}").text_at("status") == "draft" and totals() == before
    expect planner().delete("/schemes/{id}").status() == 204
  })
}

test "a draft that's too large can be posted, and is refused for nothing else" {
  set_time_limit(5m)
  with_rows([long_street, one_crowded_route], () => {
    id = add_scheme([merging(1, 500)])  // This is too far as well.
    for reply in [planner().get("/schemes/{id}/report"), apply_scheme(id)] {
      expect reply.status() == 409 and reply.text_at("code") == "too_large"
      expect reply.text_at("error").contains("1248000") and not reply.contains("details")
    }
  })
}

// The size that a refusal gives.
fn size_of(id: Int) -> Int {
  refused = planner().get("/schemes/{id}/report")
  expect refused.status() == 409 and apply_scheme(id).body == refused.body
  refused.text_at("error").words().filter_map(word => word.trim_chars(",").to_int())[0]
}

// All of its calls are at the same time.
fn add_instant_trip(pattern: Int, stop_ids: [Int], time: Str) -> Int {
  add_trip(pattern, stop_ids.map(id => "{id} {time}").join(", "))
}

test "a scheme's size counts just what README.md says" {
  set_time_limit(5m)
  with_rows([long_street, forty_routes], () => {
    (unused, elsewhere) = (add_stop("U", 0), add_operator("South"))
    id = add_scheme([removing(2), merging(126, 127), removing(unused)])
    var size = 4_000 * (500 + 20)
    expect size_of(id) == size

    // Nothing counts on a route that calls at no stop that goes, even if it's at one that stays.
    route = add_route("S", elsewhere)
    apart = add_instant_trip(add_pattern(route, [3, 127]), [3, 127], "09:00")
    expect size_of(id) == size

    // A pattern that's rewritten counts once, however often it calls at those stops.
    loop_stops: List<Int> = [2, 3, 126, 2]
    looping = add_pattern(1, loop_stops)
    size += 4 + 20
    expect size_of(id) == size

    // Its trips count in its place.
    first = add_instant_trip(looping, loop_stops, "07:00")
    expect size_of(id) == size
    _ = add_instant_trip(looping, loop_stops, "07:10")
    size += 4 + 20
    expect size_of(id) == size

    // The route's other patterns count, and their trips don't.
    sibling = add_pattern(1, [3, 4, 5], "inbound")
    others = ["07:00", "07:10"].map(time => add_instant_trip(sibling, [3, 4, 5], time))
    size += 3 + 20
    expect size_of(id) == size

    // A connection counts once, whether one end is on a trip that's rewritten or both are.
    _ = connect((others[0], 3), (apart, 3))
    expect size_of(id) == size
    for (from, to) in [(first, apart), (others[0], 101), (first, 101)] {
      _ = connect((from, 3), (to, 3))
      size += 20
      expect size_of(id) == size
    }

    // A scheme elsewhere in the same network is as small as ever.
    expect apply_scheme(add_scheme([removing(unused)])).status() == 200
  })
}
