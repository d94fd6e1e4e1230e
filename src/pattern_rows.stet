// Stored patterns, each with its stops in order.
import sql
import ./access { Calls, Patterns, Planner, Reader }
import ./timetable { Pattern }

pub fn with_stops(patterns: sql.Rows<Patterns>, calls: sql.Rows<Calls>) -> sql.Rows<Pattern> {
  """
    select pattern.id, pattern.route_id, pattern.direction,
      array(select c.stop_id from {calls} c where c.pattern_id = pattern.id order by c.position) as stop_ids
    from {patterns}
    """
}

pub fn visible(reader: Reader) -> sql.Rows<Pattern> {
  with_stops(access.visible_patterns(reader), access.visible_calls(reader))
}

pub fn all(planner: Planner) -> sql.Rows<Pattern> {
  with_stops(access.patterns(planner).read_only(), access.calls(planner).read_only())
}
