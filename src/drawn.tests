// Small random networks. They have few stops and routes, so that trips often loop, meet and become
// identical.
import random { Rng }
import ./geometry { Bearing, Point }
import ./model { Link, Spot, Stop, Trip, World }
import ./plan { Network }
import ./promise { Connection }
import ./rewrite { Change }
import ./service_time { Time }
import ./timetable { Call, Direction, Pattern, Schedule }

// Each kind of row has ids of its own, so that one can't pass for another.
const first_stop_id = 101
pub const first_route_id = 201
const first_pattern_id = 301
const first_trip_id = 401
const first_link_id = 501

const stop_count = 6
pub const route_count = 3

pub fn pick<T: Copy>(edit rng: Rng, items: [T]) -> T { items[rng.below(items.size)] }

// Half of these are multiples of 30, so that there are ties, and zeros.
fn amount(edit rng: Rng, most: Int) -> Int {
  n = rng.below(most + 1)
  if rng.below(2) == 0 { n - n % 30 } else { n }
}

// Most face roughly north, on either side of 0. Some are just a right angle apart, or just over.
const bearings: List<Bearing> = [0, 0, 0, 1, 10, 20, 45, 90, 315, 340, 359, 180]

// Each stop is on one of these blocks. They're 400 m apart, so some pairs are just near enough.
const blocks: List<(Int, Int)> = [(0, 0), (0, 0), (240, 320)]

pub fn stop(edit rng: Rng, id: Int) -> Stop {
  (east, north) = pick(edit rng, blocks)
  Stop {
    id,
    easting: 385_000 + east + amount(edit rng, 150),
    northing: 6_672_000 + north + amount(edit rng, 150),
    bearing: pick(edit rng, bearings),
  }
}

// A pattern is often an older one with one call changed, added or left out.
fn pattern(edit rng: Rng, older: [Pattern]) -> Pattern {
  id = first_pattern_id + older.size
  if not older.is_empty() and rng.below(2) == 0 {
    var variant = Pattern { ..pick(edit rng, older), id }
    at = rng.below(variant.stop_ids.size)
    if rng.below(2) == 0 { _ = variant.stop_ids.remove(at) }
    if rng.below(2) == 0 {
      variant.stop_ids.insert(at, first_stop_id + rng.below(stop_count))
    }

    return variant
  }

  Pattern {
    id,
    route_id: first_route_id + rng.below(route_count),
    direction: if rng.below(8) == 0 { Direction.inbound } else { :outbound },
    stop_ids: List.filled_by(4 + rng.below(5), _ => first_stop_id + rng.below(stop_count)),
  }
}

pub fn calls(edit rng: Rng, stop_ids: [Int]) -> List<Call> {
  var now = 8 * 3600 + amount(edit rng, 600)
  stop_ids.map(stop_id => {
    arrival = now + amount(edit rng, 90)
    now = arrival + amount(edit rng, 60)
    Call { stop_id, arrival: Time { seconds: arrival }, departure: Time { seconds: now } }
  })
}

// Every connection between two routes that can be walked.
fn possible_links(edit rng: Rng, world: World) -> List<Link> {
  spots = world.trips.flat_map(trip => List.filled_by(trip.calls.size, position => Spot {
    trip_id: trip.id,
    position,
  }))

  var links = List<Link>()
  for from in spots {
    for to in spots {
      if world.route_of(from.trip_id) == world.route_of(to.trip_id) { continue }
      link = Link { id: 0, from, to, extra_walk_seconds: amount(edit rng, 60) }
      if model.spare(world.view(link)) >= 0 { links.push(link) }
    }
  }

  links
}

// A pattern may have several trips, or none.
pub fn world(edit rng: Rng, max_links: Size) -> World {
  var drawn = World { stops: List.filled_by(stop_count, i => stop(edit rng, first_stop_id + i)) }
  while drawn.patterns.size < 6 {
    var new = pattern(edit rng, drawn.patterns)
    new.stop_ids.dedup()
    is_known = drawn.patterns.any(it => Pattern { ..copy it, id: new.id } == new)
    if new.stop_ids.size >= 2 and not is_known { drawn.patterns.push(new) }
  }

  for id in first_trip_id..first_trip_id + 7 {
    on = pick(edit rng, drawn.patterns)
    drawn.trips.push(Trip {
      id,
      pattern_id: on.id,
      code: "T{id}",
      calls: calls(edit rng, on.stop_ids),
    })
  }

  var links = possible_links(edit rng, drawn)
  rng.shuffle(edit links)
  for i, link in links.first_items(max_links) {
    drawn.links.push(Link { ..link, id: first_link_id + i })
  }

  drawn
}

// One to four stops go, and each is removed or merged into one of the others.
pub fn scheme(edit rng: Rng, world: World) -> List<Change> {
  var ids = world.stops.map(it => it.id)
  rng.shuffle(edit ids)
  staying = ids.split_off(1 + rng.below(min(4, ids.size - 1)))
  ids.map(stop_id => Change {
    stop_id,
    into: if rng.below(2) == 0 { none } else { pick(edit rng, staying) },
  })
}

// The same network, in the form that a plan takes.
pub fn network_of(world: World) -> Network {
  Network {
    stops: Map.of(
      world.stops,
      it => (
        it.id,
        plan.Stop {
          point: Point { easting: it.easting, northing: it.northing },
          bearings: it.bearings(),
        },
      ),
    ),
    patterns: world.patterns,
    trips: world.trips.map(it => plan.Trip {
      id: it.id,
      pattern_id: it.pattern_id,
      code: it.code,
      schedule: Schedule.of(it.calls) else panic("a drawn trip runs forward"),
    }),
    connections: world.links.map(link => {
      (from, to) = world.ends(link)
      Connection { id: link.id, from, to, extra_walk_seconds: link.extra_walk_seconds }
    }),
  }
}
