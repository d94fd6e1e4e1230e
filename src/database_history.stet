// Migrations that are only history. Each rule here was added and later dropped, so none is in
// force. They stay because they've shipped. database.stet has what took their place.
import server/db_rules

// This was too slow on long patterns. `check_walks_by_pattern` replaced it, with triggers of the
// same name.
pub const connection_can_be_walked = db_rules.always(
  "connection_can_be_walked",
  "connection",
  """
    exists (
      select 1 from trip feeder
      join pattern_call off_call on off_call.pattern_id = feeder.pattern_id
      join stop off_stop on off_stop.id = off_call.stop_id
      join trip onward on onward.id = connection.to_trip_id
      join pattern_call on_call on on_call.pattern_id = onward.pattern_id
      join stop on_stop on on_stop.id = on_call.stop_id
      where feeder.id = connection.from_trip_id
        and off_call.position = connection.from_position
        and on_call.position = connection.to_position
        and onward.departures[on_call.position + 1] - feeder.arrivals[off_call.position + 1]
          >= connection.extra_walk_seconds + sqrt(
            (off_stop.easting - on_stop.easting) ^ 2 + (off_stop.northing - on_stop.northing) ^ 2))
    """,
)

pub const drop_connection_can_be_walked = db_rules.drop("connection_can_be_walked")

// So was this. `check_repeats_by_pattern` replaced it, with a trigger of the same name.
pub const pattern_has_no_repeat = db_rules.always(
  "pattern_has_no_repeat",
  "pattern",
  """
    not exists (
      select 1 from pattern_call here, pattern_call next
      where here.pattern_id = pattern.id and next.pattern_id = pattern.id
        and next.position = here.position + 1 and next.stop_id = here.stop_id)
    """,
)

pub const drop_pattern_has_no_repeat = db_rules.drop("pattern_has_no_repeat")

// In this, db_rules couldn't tie a call to its route, so each write checked every route. The next
// rule replaced it.
pub const route_has_no_identical_patterns = db_rules.always(
  "route_has_no_identical_patterns",
  "route",
  """
    (select count(*) = count(distinct (p.direction, array(
        select c.stop_id from pattern_call c where c.pattern_id = p.id order by c.position)))
      from pattern p where p.route_id = route.id)
    """,
)

pub const drop_route_has_no_identical_patterns = db_rules.drop("route_has_no_identical_patterns")

// This read the whole route for each call that was written. `check_distinct_patterns_by_hash`
// replaced it, with a unique key of the same name.
pub const route_has_distinct_patterns = db_rules.always(
  "route_has_distinct_patterns",
  "route",
  """
    not exists (
      select 1 from (
          select p.direction, array_agg(c.stop_id order by c.position) as stop_ids
          from pattern p join pattern_call c on c.pattern_id = p.id
          where p.route_id = route.id group by p.id, p.direction) shape
      group by shape.direction, shape.stop_ids having count(*) > 1)
    """,
)

pub const drop_route_has_distinct_patterns = db_rules.drop("route_has_distinct_patterns")
