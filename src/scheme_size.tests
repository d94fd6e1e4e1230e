// The limit on a scheme's size. slow/largest_schemes.py makes schemes that are right at it.
import keys { KeyChecks }
import sql
import server/db { Schema }
import server/scenarios
import server/test_db
import ./database
import ./helpers { add_scheme, apply_scheme, planner, removing }
import ./main

with scenarios
with Keys, KeyChecks = helpers.test_keys()

// 40 routes, each with one pattern along the same 500 stops and 100 trips.
const large_network: Sql = """
  insert into account (name, role) values ('North', 'operator');
  insert into stop (code, name, easting, northing, bearing)
    select n, 'S', 50 * n, 7000000, 90 from generate_series(1, 500) n;
  insert into route (code, name, operator_id) select n, 'R', 2 from generate_series(1, 40) n;
  with added as (
      insert into pattern (route_id, direction) select id, 'outbound' from route order by id returning id)
    insert into pattern_call select id, n - 1, n from added, generate_series(1, 500) n;
  insert into trip (pattern_id, code, arrivals, departures)
    select id, 'T', times, times
    from pattern, generate_series(1, 100), array_fill(28800::int8, array[500]) times order by id
  """

fn with_large_network(scene: fn()) {
  test_db.run(main.main, database.Migrations.steps, inserts: [large_network], scene)
}

fn totals() -> List<List<Text?>> {
  test_db.rows("""
    select count(*) from stop
    union all select count(*) from pattern_call
    union all select sum(cardinality(arrivals)) from trip
    """)
}

test "a scheme that's too large to make isn't previewed as allowed, and stays a draft" {
  set_time_limit(5m)
  with_large_network(() => {
    id = add_scheme([2, 126, 250, 374, 499].map(removing))
    before = totals()
    for reply in [planner().get("/schemes/{id}/report"), apply_scheme(id)] {
      expect reply.status() == 409
      expect reply.text_at("code") == "too_large" and not reply.contains("details")
    }

    expect planner().get("/schemes/{id}").text_at("status") == "draft" and totals() == before
    expect planner().delete("/schemes/{id}").status() == 204
  })
}
