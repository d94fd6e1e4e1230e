// Who is calling, and which rows they may reach. A statement takes each table from one of these
// functions, which narrow an operator's to its own lines, so a handler can't forget to.

import error
import json { Json }
import keys
import sql { Row }
import server/auth
import server/db { Tx }
import server/http { MaybeStaff, SignedIn, Staff }
import server/owned
import server/row_ids { Id }
import server/tables
import server/verbs
import ./geometry { Point }
import ./scheme { Entry }
import ./service_time { Seconds }

// ## Callers

// An account, and the stored token that it signed in with. The admin has none.
pub type Caller { account_id: Int, token_hash: [u8; 32]? }

// To the server library, planners are the staff. In a change, a Planner also has its turn: nobody
// else can write until it commits, so what its handler has checked stays true.
pub check Planner { staff: Staff<Caller> }

pub Planner is verbs.Caller<Caller> {
  checks = ["planner"]

  fn admit(take by: Staff<Caller>, _given: (), edit tx: Tx) -> Planner {
    tx.lock(owned.any_tenant<Authority>("all"))  // A read doesn't take this, or wait for it.

    // The token may have been replaced since it signed in, as while it waited.
    if by.id.token_hash is some(hash) {
      owner =
        tx.one<Int>("select id from {Accounts.whole().for_staff(by)} where token_hash = {hash}")
      if owner is none { fail error.new(401, code: "token_replaced") }
    }

    Planner { staff: by }
  }
}

// The library names its locks by tenant, and the transit authority is the only one.
type Authority {}
Authority is auth.TenantKind { name = "authority" }

// A planner or an operator.
pub type Reader = MaybeStaff<Caller>

// For a read that does more for a planner than for an operator.
pub fn as_planner(reader: Reader, edit tx: Tx) -> Planner? {
  Planner.admit(try reader.staff, (), edit tx)
}

// In order of rank, since the library knows a role by its number.
pub type Role = operator | planner
pub Role is Json
pub Role is Row

// The first migration adds this account, which is a planner.
pub const admin_id = 1

data TokenOwner is Row { id: Int, role: Role }

// The admin's token is a setting. Every other is stored, as its hash.
pub fn sign_in(request: http.SignInRequest, admin_token: keys.Key) -> auth.SignIn<Caller> {
  proof = auth.verify_key("ADMIN_TOKEN", request.bearer(), admin_token) catch e {
    return auth.key_unavailable(e)
  }

  if proof is not none {
    admin = Caller { account_id: admin_id, token_hash: none }
    return auth.by_proof_lookup_with_id(proof, _ => :found(admin, Int(Role.planner)), id_of)
  }

  auth.by_hash_with_id(request.bearer(), hash => {
    owner = Accounts.whole().find_by_token<TokenOwner>("token_hash", hash) else return :unknown
    :found(Caller { account_id: owner.id, token_hash: hash }, Int(owner.role))
  }, id_of)
}

fn id_of(caller: Caller) -> Text { "{caller.account_id}" }

// ## Tables
// Only a Planner gets rows that can be written.

pub type Accounts {}

Accounts is tables.OfMember {
  name = "account"
  member_column = "id"
}

pub fn accounts(planner: Planner) -> sql.Writable<Accounts, sql.Everyone> {
  Accounts.whole().for_staff(planner.staff)
}

pub type Stops {}
Stops is tables.Shared { name = "stop" }

// This allows an `Id<Stops>`. A change that replies with a row's text needs one, so that the reply
// isn't repeated after the row has been deleted.
pub Stops is row_ids.Table {
  Key = Int
  fn column() -> row_ids.Column { Stops.whole().ids_in("id") }
}

pub fn stops(_: Planner) -> sql.Writable<Stops, sql.Everyone> { Stops.rows() }

pub fn visible_stops(reader: Reader) -> sql.Rows<Stops> {
  all = Stops.rows().read_only()
  if reader.staff is not none { return all }
  all.where("id in (select pattern_call.stop_id from {visible_calls(reader)})")
}

pub type Routes {}
Routes is tables.Shared { name = "route" }

pub Routes is row_ids.Table {
  Key = Int
  fn column() -> row_ids.Column { Routes.whole().ids_in("id") }
}

pub fn routes(_: Planner) -> sql.Writable<Routes, sql.Everyone> { Routes.rows() }

// All else that an operator may read follows from its routes.
pub fn visible_routes(reader: Reader) -> sql.Rows<Routes> {
  all = Routes.rows().read_only()
  if reader.staff is not none { return all }
  all.where("operator_id = {reader.caller.id.account_id}")
}

pub type Patterns {}

Patterns is tables.Shared {
  name = "pattern"
  fixed = ["route_id", "direction"]
}

pub fn patterns(_: Planner) -> sql.Writable<Patterns, sql.Everyone> { Patterns.rows() }

pub fn visible_patterns(reader: Reader) -> sql.Rows<Patterns> {
  all = Patterns.rows().read_only()
  if reader.staff is not none { return all }
  all.where("route_id in (select route.id from {visible_routes(reader)})")
}

pub type Calls {}
Calls is tables.Shared { name = "pattern_call" }

pub fn calls(_: Planner) -> sql.Writable<Calls, sql.Everyone> { Calls.rows() }

pub fn visible_calls(reader: Reader) -> sql.Rows<Calls> {
  all = Calls.rows().read_only()
  if reader.staff is not none { return all }
  all.where("pattern_id in (select pattern.id from {visible_patterns(reader)})")
}

pub type Trips {}
Trips is tables.Shared { name = "trip" }

pub Trips is row_ids.Table {
  Key = Int
  fn column() -> row_ids.Column { Trips.whole().ids_in("id") }
}

pub fn trips(_: Planner) -> sql.Writable<Trips, sql.Everyone> { Trips.rows() }

pub fn visible_trips(reader: Reader) -> sql.Rows<Trips> {
  all = Trips.rows().read_only()
  if reader.staff is not none { return all }
  all.where("pattern_id in (select pattern.id from {visible_patterns(reader)})")
}

// One call of one trip.
pub data TimedCall is Row {
  trip_id: Int,
  position: Size,
  stop_id: Int,
  point: Point,
  arrival: Seconds,
  departure: Seconds,
}

// Whoever may read a trip may read its calls and their stops. Narrowing those as well would hide
// nothing more, and leads Postgres to a plan that's thousands of times slower.
pub fn timed_calls(of_trips: sql.Rows<Trips>) -> sql.Rows<TimedCall> {
  """
    select t.id as trip_id, c.position, c.stop_id, s.easting, s.northing,
      t.arrivals[c.position + 1] as arrival, t.departures[c.position + 1] as departure
    from {of_trips} t
    join {Calls.rows()} c on c.pattern_id = t.pattern_id
    join {Stops.rows()} s on s.id = c.stop_id
    """
}

pub type Connections {}

Connections is tables.Shared {
  name = "connection"
  fixed = ["from_trip_id", "to_trip_id"]
}

pub fn connections(_: Planner) -> sql.Writable<Connections, sql.Everyone> { Connections.rows() }

// An operator has to know of a connection at either end, since its bus has to keep it.
pub fn visible_connections(reader: Reader) -> sql.Rows<Connections> {
  all = Connections.rows().read_only()
  if reader.staff is not none { return all }
  trips = visible_trips(reader)
  all.where_any([
    "from_trip_id in (select trip.id from {trips})",
    "to_trip_id in (select trip.id from {trips})",
  ])
}

pub type Schemes {}

Schemes is tables.Shared {
  name = "scheme"
  fixed = ["name", "changes"]
}

pub Schemes is row_ids.Table {
  Key = Int
  fn column() -> row_ids.Column { Schemes.whole().ids_in("id") }
}

pub fn schemes(_: Planner) -> sql.Writable<Schemes, sql.Everyone> { Schemes.rows() }

// The stops that each made scheme took from each route. Only the database adds these.
type SchemeStops {}
SchemeStops is tables.Shared { name = "scheme_stop" }

fn own_scheme_stops(reader: Reader) -> sql.Rows<SchemeStops> {
  SchemeStops.rows()
    .read_only()
    .where("route_id in (select route.id from {visible_routes(reader)})")
}

pub data SchemeRow is Row { id: Int, name: Text, changes: json.AsText<List<Entry>>, report: Text? }

// An operator has the made schemes that took a stop from one of its routes, and of each only the
// changes that did. Careful: `report` is still whole, until own_report.narrow has had it.
pub fn visible_schemes(reader: Reader) -> sql.Rows<SchemeRow> {
  if reader.staff is not none { return "select * from {Schemes.rows()}" }
  own = own_scheme_stops(reader)
  """
    select id, name, report, (
        select coalesce(jsonb_agg(listed.change order by listed.at), '[]')
        from jsonb_array_elements(scheme.changes) with ordinality as listed (change, at)
        where (listed.change ->> 'stop_id')::int8 in (
          select scheme_stop.stop_id from {own} where scheme_stop.scheme_id = scheme.id)) as changes
    from {Schemes.rows()}
    where report is not null and id in (select scheme_stop.scheme_id from {own})
    """
}

// The route of each trip at an end of a connection that a made scheme moved.
pub type SchemeTrips {}
SchemeTrips is tables.Shared { name = "scheme_trip" }

pub fn visible_scheme_trips(reader: Reader) -> sql.Rows<SchemeTrips> {
  all = SchemeTrips.rows().read_only()
  if reader.staff is not none { return all }
  all.where("route_id in (select route.id from {visible_routes(reader)})")
}
