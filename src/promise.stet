// A promised connection, and whether there's time to walk it.
import json { Json }
import ./geometry { Point }
import ./service_time { Seconds, Time }

// Where and when passengers get off or on. `position` is the call's place in its trip, from 0.
pub data End is Json { trip_id: Int, position: Size, stop_id: Int, point: Point, time: Time }

// `from` is the feeder's arrival, and `to` is the onward trip's departure. The extra seconds are
// for what a straight line leaves out, such as stairs or a crossing.
pub data Connection { id: Int, from: End, to: End, extra_walk_seconds: Seconds }

// Passengers are taken to cover a meter of the straight line each second.
pub fn Connection.walk_seconds(self) -> Int {
  geometry.meters_between(@from.point, @to.point) + @extra_walk_seconds
}

pub fn Connection.gap_seconds(self) -> Int { @to.time.seconds - @from.time.seconds }

pub fn Connection.spare_seconds(self) -> Int { @gap_seconds() - @walk_seconds() }

// Someone who gets off the feeder, loses the extra seconds and then walks, reaches the other stop
// before the onward bus has left.
pub spec fn can_be_walked(connection: Connection) -> Bool {
  meters = connection.to.time.seconds - connection.from.time.seconds - connection.extra_walk_seconds
  meters >= 0
    and meters * meters >= geometry.squared_distance(connection.from.point, connection.to.point)
}

pub fn Connection.is_too_tight(self) -> Bool {
  claim result == not can_be_walked(self)

  @spare_seconds() < 0
}
