// A connection as a reply shows it.
import json { Json }
import server/row_ids
import ./geometry
import ./promise { Connection, End }
import ./service_time { Seconds }

pub data View is Json {
  id: Int,
  from: End?,
  to: End?,
  extra_walk_seconds: Seconds,
  walk_seconds: Int? = none,
  gap_seconds: Int? = none,
}

pub View is row_ids.Searchable {
  skip from
  skip to
}

// The gap and the walk are exact, so one is shown as shorter than the other just when it is.
pub spec fn shows(shown: View, connection: Connection) -> Bool {
  shown.id == connection.id
    and shown.from == some(connection.from)
    and shown.to == some(connection.to)
    and shown.extra_walk_seconds == connection.extra_walk_seconds
    and shown.gap_seconds is some(gap)
    and shown.walk_seconds is some(walk)
    and gap == connection.to.time.seconds - connection.from.time.seconds
    and geometry.is_distance(
      walk - shown.extra_walk_seconds,
      connection.from.point,
      connection.to.point,
    )
    and (walk <= gap) == promise.can_be_walked(connection)
}

pub fn view(connection: Connection) -> View {
  claim shows(result, connection)

  View {
    id: connection.id,
    from: connection.from,
    to: connection.to,
    extra_walk_seconds: connection.extra_walk_seconds,
    walk_seconds: connection.walk_seconds(),
    gap_seconds: connection.gap_seconds(),
  }
}

// For a reader who may not see both ends. The gap and the walk would give the hidden one away.
pub fn with_hidden_end(id: Int, from: End?, to: End?, extra_walk_seconds: Seconds) -> View {
  View { id, from, to, extra_walk_seconds }
}
