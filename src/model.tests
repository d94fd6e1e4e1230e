// A slow model of a whole network. It follows NOTES.md, and calls none of the code that it checks.
import json { Json }
import server/row_ids { Id }
import ./access { Trips }
import ./connection_view { View }
import ./geometry { Bearing, Easting, Northing, Point }
import ./plan { Refusal }
import ./promise { End }
import ./report { MovedConnection, PatternReport, Report, TripReport }
import ./rewrite { Change }
import ./scheme_report { ChangeReport, SchemeReport }
import ./service_time { Seconds }
import ./timetable { Call, Pattern }

pub data Stop is Json {
  id: Int,
  easting: Easting,
  northing: Northing,
  bearing: Bearing,
  merged_bearings: List<Bearing> = [],
}

pub data Trip is Json { id: Int, pattern_id: Int, code: Text, calls: List<Call> }
pub data Spot { trip_id: Int, position: Size }
pub data Link is Json { id: Int, from: Spot, to: Spot, extra_walk_seconds: Seconds }

// Each list is in order of id.
pub data World {
  stops: List<Stop> = [],
  patterns: List<Pattern> = [],
  trips: List<Trip> = [],
  links: List<Link> = [],
}

pub fn World.stop(self, id: Int) -> read Stop {
  @stops.first_where(it => it.id == id) else panic("there's no such stop")
}

pub fn World.trip(self, id: Int) -> read Trip {
  @trips.first_where(it => it.id == id) else panic("there's no such trip")
}

pub fn World.route_of(self, trip_id: Int) -> Int {
  pattern_id = @trip(trip_id).pattern_id
  (@patterns.first_where(it => it.id == pattern_id) else panic("there's no such pattern")).route_id
}

pub fn Stop.bearings(self) -> List<Bearing> { @merged_bearings + [@bearing] }

// ## Connections

fn World.end(self, spot: Spot, calls: [Call], is_feeder: Bool) -> End {
  call = calls[spot.position]
  stop = @stop(call.stop_id)
  End {
    trip_id: spot.trip_id,
    position: spot.position,
    stop_id: stop.id,
    point: Point { easting: stop.easting, northing: stop.northing },
    time: if is_feeder { call.arrival } else { call.departure },
  }
}

pub fn World.ends(self, link: Link) -> (End, End) {
  (
    @end(link.from, @trip(link.from.trip_id).calls, true),
    @end(link.to, @trip(link.to.trip_id).calls, false),
  )
}

fn view_between(link: Link, from: End, to: End) -> View {
  east = F64(from.point.easting - to.point.easting)
  north = F64(from.point.northing - to.point.northing)
  meters = (east * east + north * north).sqrt().ceil().to_int() else panic("it's a distance")
  View {
    id: link.id,
    from,
    to,
    extra_walk_seconds: link.extra_walk_seconds,
    walk_seconds: meters + link.extra_walk_seconds,
    gap_seconds: to.time.seconds - from.time.seconds,
  }
}

pub fn World.view(self, link: Link) -> View {
  (from, to) = @ends(link)
  view_between(link, from, to)
}

pub fn spare(view: View) -> Int {
  (view.gap_seconds else panic("it has both ends")) - (view.walk_seconds else panic("so it does"))
}

// ## A merge or a removal

// Each new call's stop, and the old positions that make it up.
fn groups(stop_ids: [Int], change: Change) -> List<(Int, List<Int>)> {
  var found = List<(Int, List<Int>)>()
  for position, old_id in stop_ids {
    stop_id = if old_id != change.stop_id { old_id } else { change.into else continue }
    if found.is_empty() or found[found.size - 1].0 != stop_id { found.push((stop_id, [])) }
    found[found.size - 1].1.push(position)
  }

  found
}

fn new_calls(calls: [Call], change: Change) -> List<Call> {
  groups(calls.map(call => call.stop_id), change).map(((stop_id, positions)) => {
    own = positions.filter(position => calls[position].stop_id == stop_id)
    timed = if own.is_empty() { positions } else { own }
    Call {
      stop_id,
      arrival: calls[timed[0]].arrival,
      departure: calls[timed[timed.size - 1]].departure,
    }
  })
}

// The ends that this one may become.
fn World.choices(self, spot: Spot, is_feeder: Bool, change: Change) -> List<End> {
  was = @trip(spot.trip_id).calls
  now = new_calls(was, change)
  if now.size < 2 { return [@end(spot, was, is_feeder)] }

  var earlier = List<Size>(), later = List<Size>()
  for at, (_, positions) in groups(was.map(call => call.stop_id), change) {
    if positions.any(it => it <= spot.position) { earlier = [at] }
    if positions.any(it => it >= spot.position) and later.is_empty() { later = [at] }
  }

  both = earlier + later
  rides = both.filter(at => if is_feeder { at > 0 } else { at < now.size - 1 })
  positions = if rides.is_empty() { both } else { rides }
  positions.map(position => @end(Spot { ..spot, position }, now, is_feeder))
}

fn World.new_ends(self, link: Link, change: Change) -> (End, End) {
  ons = @choices(link.to, false, change)
  pairs = @choices(link.from, true, change).flat_map(from => ons.map(to => (from, to)))
  pairs.sorted_by(
    ((from, to)) => (-spare(view_between(link, from, to)), from.position, to.position)
  )[0]
}

fn new_stop_ids(pattern: Pattern, change: Change) -> List<Int> {
  groups(pattern.stop_ids, change).map(((stop_id, _)) => stop_id)
}

// Returns the id of the pattern that stays, of those that end up identical to this one.
fn World.staying(self, pattern_id: Int, change: Change) -> Int {
  pattern = @patterns.first_where(it => it.id == pattern_id) else panic("there's no such pattern")
  twins = @patterns.filter(
    it => it.route_id == pattern.route_id
      and it.direction == pattern.direction
      and new_stop_ids(it, change) == new_stop_ids(pattern, change)
  )
  twins.sorted_by(it => (it.stop_ids.has(change.stop_id), it.id))[0].id
}

fn World.are_opposite(self, a: Int, b: Int) -> Bool {
  for one in @stop(a).bearings() {
    for other in @stop(b).bearings() {
      if not any turn in -90..=90 { (one + turn + 360) % 360 == other } { return true }
    }
  }

  routes = @patterns.map(it => it.route_id)
  serves = [(a, b), (b, a)]
  routes.any(route_id => serves.any(((out, back)) => {
    own = @patterns.filter(it => it.route_id == route_id)
    own.any(it => it.direction == :outbound and it.stop_ids.has(out))
      and own.any(it => it.direction == :inbound and it.stop_ids.has(back))
  }))
}

pub fn World.meters_apart(self, a: Int, b: Int) -> F64 {
  east = F64(@stop(a).easting - @stop(b).easting)
  north = F64(@stop(a).northing - @stop(b).northing)
  (east * east + north * north).sqrt()
}

// Tries every stretch of three calls or more.
fn World.doubles_back(self, pattern: Pattern, change: Change) -> Bool {
  into = change.into else return false
  two = [change.stop_id, into].sorted()
  ids = pattern.stop_ids
  for first in 0..ids.size {
    for last in first + 2..ids.size {
      if [ids[first], ids[last]].sorted() != two { continue }
      if ids[first + 1..last].all(id => not two.has(id) and @meters_apart(id, into) <= 400.0) {
        return true
      }
    }
  }

  false
}

fn trip_report(trip: Trip, new_pattern_id: Int, calls: [Call]) -> TripReport {
  var before = copy trip.calls, after = copy calls
  is_too_short = after.size < 2
  for _ in 0..2 {
    before.reverse()
    after.reverse()
    while not is_too_short and before.first() is some(call) and after.first() == call {
      _ = before.remove(0)
      _ = after.remove(0)
    }
  }

  TripReport {
    id: Id<Trips>(trip.id),
    code: trip.code,
    pattern_id: trip.pattern_id,
    new_pattern_id,
    before,
    after: if is_too_short { none } else { after },
  }
}

fn World.pattern_report(self, pattern: Pattern, change: Change) -> PatternReport {
  stays = @staying(pattern.id, change)
  PatternReport {
    id: pattern.id,
    route_id: pattern.route_id,
    direction: pattern.direction,
    before: pattern.stop_ids,
    after: new_stop_ids(pattern, change),
    united_into: if stays == pattern.id { none } else { stays },
  }
}

pub fn World.report(self, change: Change) -> Report {
  var moved_connections = List<MovedConnection>(), too_tight = List<View>()
  for link in @links {
    ((off, on), (from, to)) = (@ends(link), @new_ends(link, change))
    after = view_between(link, from, to)
    if [off, on].map(it => (it.stop_id, it.time)) != [from, to].map(it => (it.stop_id, it.time)) {
      moved_connections.push(MovedConnection { before: @view(link), after })
    }

    if spare(after) < 0 { too_tight.push(after) }
  }

  var refusals = List<Refusal>()
  if change.into is some(into) and @are_opposite(change.stop_id, into) {
    refusals.push(:opposite_directions)
  }

  if change.into is some(into) and @meters_apart(change.stop_id, into) > 400.0 {
    refusals.push(:too_far)
  }

  doubling_back = @patterns.filter(it => @doubles_back(it, change)).map(it => it.id)
  if not doubling_back.is_empty() { refusals.push(:doubles_back) }
  if @patterns.any(it => new_stop_ids(it, change).size < 2) { refusals.push(:too_few_calls) }
  if not too_tight.is_empty() { refusals.push(:too_tight) }
  Report {
    stop_id: change.stop_id,
    into: change.into,
    is_allowed: refusals.is_empty(),
    refusals,
    patterns: @patterns
      .filter(it => new_stop_ids(it, change) != it.stop_ids)
      .map(it => @pattern_report(it, change)),
    trips: @trips
      .filter(it => new_calls(it.calls, change) != it.calls)
      .map(it => trip_report(it, @staying(it.pattern_id, change), new_calls(it.calls, change))),
    moved_connections,
    too_tight,
    doubling_back,
  }
}

// The network once the change is made, whether or not it's allowed.
pub fn World.after(self, change: Change) -> World {
  var stops = @stops.filter(it => it.id != change.stop_id)
  for edit stop in stops {
    if stop.id != change.into { continue }
    stop.merged_bearings =
      Set.of(stop.merged_bearings + @stop(change.stop_id).bearings()).keys().sorted()
  }

  World {
    stops,
    patterns: @patterns
      .filter(it => @staying(it.id, change) == it.id)
      .map(it => Pattern { ..copy it, stop_ids: new_stop_ids(it, change) }),
    trips: @trips.map(it => Trip {
      ..copy it,
      pattern_id: @staying(it.pattern_id, change),
      calls: new_calls(it.calls, change),
    }),
    links: @links.map(link => {
      (from, to) = @new_ends(link, change)
      Link {
        ..link,
        from: Spot { ..link.from, position: from.position },
        to: Spot { ..link.to, position: to.position },
      }
    }),
  }
}

// Every removal and every merge that could be asked for.
pub fn World.changes(self) -> List<Change> {
  @stops.flat_map(gone => {
    others = @stops.filter(it => it.id != gone.id)
    others.map(it => Change { stop_id: gone.id, into: it.id }) + [Change { stop_id: gone.id }]
  })
}

// ## A scheme

data Outcome { end: World, changes: List<ChangeReport>, heirs: Map<Int, Int> }

// `heirs` says, of every pattern that there was at the start, which one has its trips now.
fn World.work_out(self, changes: [Change]) -> Outcome {
  var end = copy self, shown = List<ChangeReport>(), heirs = Map.of(@patterns, it => (it.id, it.id))
  for change in changes {
    ids = end.stops.map(it => it.id)
    exists = ids.has(change.stop_id)
    var refusals: List<Refusal> = [:stop_gone], doubling_back = List<Int>()
    if exists and ids.has(change.into else change.stop_id) {
      single = end.report(change)
      refusals = single.refusals.filter(it => it != :too_tight)
      doubling_back = single.doubling_back
    }

    if refusals.is_empty() {
      heirs = Map.of_pairs(heirs.map((id, heir) => (id, end.staying(heir, change))))
      end = end.after(change)
    }

    shown.push(ChangeReport {
      kind: if change.into is none { :removal } else { :merge },
      stop_id: change.stop_id,
      into: change.into,
      refusals,
      doubling_back,
      stop_code: if exists { "S{change.stop_id}" } else { none },
      stop_name: if exists { "Street" } else { none },
    })
  }

  Outcome { end, changes: shown, heirs }
}

// The network at the scheme's end, whether or not it's allowed.
pub fn World.after_scheme(self, changes: [Change]) -> World { @work_out(changes).end }

fn is_noticed(moved: MovedConnection) -> Bool {
  [moved.before.from, moved.before.to].map(at => (at?.stop_id, at?.time))
    != [moved.after.from, moved.after.to].map(at => (at?.stop_id, at?.time))
}

// A stop's code is taken to be S and its id, and its name to be Street.
pub fn World.scheme_report(self, changes: [Change]) -> SchemeReport {
  Outcome { end, changes: shown, heirs } = @work_out(changes)
  views = List.filled_by(@links.size, i => MovedConnection {
    before: @view(@links[i]),
    after: end.view(end.links[i]),
  })

  too_tight = views.map(it => it.after).filter(it => spare(it) < 0)
  own: List<Refusal> = [:stop_gone, :opposite_directions, :too_far, :doubles_back, :too_few_calls]
  var refusals = own.filter(refusal => shown.any(it => it.refusals.has(refusal)))
  if not too_tight.is_empty() { refusals.push(:too_tight) }

  patterns = @patterns.map(was => {
    now = end.patterns.first_where(it => heirs.get(was.id) == it.id) else panic("it has an heir")
    PatternReport {
      id: was.id,
      route_id: was.route_id,
      direction: was.direction,
      before: was.stop_ids,
      after: now.stop_ids,
      united_into: if now.id == was.id { none } else { now.id },
    }
  })

  SchemeReport {
    is_allowed: refusals.is_empty(),
    refusals,
    changes: shown,
    patterns: patterns.filter(it => it.after != it.before or it.united_into is not none),
    trips: @trips
      .filter(it => end.trip(it.id) != it)
      .map(it => trip_report(it, end.trip(it.id).pattern_id, end.trip(it.id).calls)),
    moved_connections: views.filter(is_noticed),
    too_tight,
  }
}

// ## An operator's part of a scheme
// Each is asked of the network before the scheme, for an operator that has these routes.

// The changes that take a stop from one of its patterns. It can read the scheme if there are any.
pub fn World.own_changes(self, changes: [Change], route_ids: [Int]) -> List<Change> {
  changes.filter(change => {
    @patterns.any(it => route_ids.has(it.route_id) and it.stop_ids.has(change.stop_id))
  })
}

// What the operator gets for this connection from GET /connections.
fn World.own_view(self, link: Link, route_ids: [Int]) -> View {
  var view = @view(link)
  if not route_ids.has(@route_of(link.from.trip_id)) { view.from = none }
  if not route_ids.has(@route_of(link.to.trip_id)) { view.to = none }
  if view.from is none or view.to is none {
    view.gap_seconds = none
    view.walk_seconds = none
  }

  view
}

pub fn World.own_report(self, changes: [Change], route_ids: [Int]) -> SchemeReport {
  (whole, end) = (@scheme_report(changes), @after_scheme(changes))
  going = @own_changes(changes, route_ids).map(it => it.stop_id)
  views = List.filled_by(@links.size, i => MovedConnection {
    before: @own_view(@links[i], route_ids),
    after: end.own_view(end.links[i], route_ids),
  })

  SchemeReport {
    is_allowed: true,
    refusals: [],
    changes: whole.changes.filter(it => going.has(it.stop_id)),
    patterns: whole.patterns.filter(it => route_ids.has(it.route_id)),
    trips: whole.trips.filter(it => route_ids.has(@route_of(it.id.value))),
    moved_connections: views.filter(is_noticed),
    too_tight: [],
  }
}
