// What the database stores and checks today, table by table. All that's defined here is in force,
// and the steps that were later undone are in database_history.stet.
//
// A request that would break one of these rules is refused first, by code that says why. The
// database refuses any write that gets past that, and names the rule:
// - admin_has_no_stored_token
// - pattern_has_two_calls, pattern_has_no_repeat and route_has_distinct_patterns
// - times_are_paired, times_run_forward and trip_times_each_call
// - connection_can_be_walked
// - made_scheme_is_final and made_scheme_is_kept
import server/db
import server/db_rules
import server/idempotency_sql
import ./database_history as history

pub type Migrations {}

// At startup the server runs, in this order, any of these that it hasn't run before. To change a
// table, define a step beside the table's others, and add it at the end here. Never edit, reorder
// or remove one that has shipped.
pub Migrations is db.Schema {
  steps = [
    // Another app has another id, so neither starts on the other's database. Only change it if you
    // copy this project to begin a new app.
    db.app_id("d27a438b873dfdf8"),
    idempotency_sql.create_table,
    create_account,
    create_stop,
    create_route,
    create_pattern,
    pattern_has_two_calls,
    create_trip,
    trip_times_each_call,
    create_connection,
    history.connection_can_be_walked,
    remember_merged_bearings,
    history.pattern_has_no_repeat,
    history.route_has_no_identical_patterns,
    admin_has_no_stored_token,
    history.route_has_distinct_patterns,
    history.drop_route_has_no_identical_patterns,
    create_scheme,
    made_scheme_is_final,
    made_scheme_is_kept,
    index_made_schemes,
    hash_pattern_stops,
    check_distinct_patterns_by_hash,
    history.drop_route_has_distinct_patterns,
    check_repeats_by_pattern,
    history.drop_pattern_has_no_repeat,
    check_walks_by_pattern,
    history.drop_connection_can_be_walked,
  ]
}

// ## Accounts

const create_account = db.step(
  "create_account",
  """
    create table account (
      id bigserial primary key,
      name text not null,
      role text not null check (role in ('operator', 'planner')),
      token_hash bytea unique);
    insert into account (name, role) values ('admin', 'planner')
    """,
)

// The admin is account 1. A stored token would outlast a change of ADMIN_TOKEN.
pub const admin_has_no_stored_token = db.step(
  "admin_has_no_stored_token",
  """
    update account set token_hash = null where id = 1;
    alter table account
      add constraint admin_has_no_stored_token check (id <> 1 or token_hash is null)
    """,
)

// ## Stops and routes

pub const create_stop = db.step(
  "create_stop",
  """
    create table stop (
      id bigserial primary key,
      code text not null unique,
      name text not null,
      easting bigint not null check (easting between 0 and 1000000),
      northing bigint not null check (northing between 6500000 and 8000000),
      bearing integer not null check (bearing between 0 and 359))
    """,
)

// Without these, opposite stops could be merged by way of one that faces between them.
const remember_merged_bearings = db.step(
  "remember_merged_bearings",
  "alter table stop add column merged_bearings bigint[] not null default array[]::bigint[]",
)

const create_route = db.step(
  "create_route",
  """
    create table route (
      id bigserial primary key,
      code text not null,
      name text not null,
      operator_id bigint not null references account);
    create index route_by_operator on route (operator_id, id)
    """,
)

// ## Patterns and their calls

const create_pattern = db.step(
  "create_pattern",
  """
    create table pattern (
      id bigserial primary key,
      route_id bigint not null references route,
      direction text not null check (direction in ('outbound', 'inbound')));
    create index pattern_by_route on pattern (route_id, id);
    create table pattern_call (
      pattern_id bigint not null references pattern on delete cascade,
      position integer not null check (position >= 0),
      stop_id bigint not null references stop,
      primary key (pattern_id, position));
    create index call_by_stop on pattern_call (stop_id, pattern_id)
    """,
)

// Positions count from 0, and have no gaps.
const pattern_has_two_calls = db_rules.always(
  "pattern_has_two_calls",
  "pattern",
  """
    (select count(*) >= 2 and max(position) = count(*) - 1
      from pattern_call where pattern_id = pattern.id)
    """,
)

// A pattern's `stops_hash` is the hash of its stops, and `hash_stops` recomputes it whenever the
// row is written. So `set stops_hash = null` doesn't clear it, but brings it up to date.
//
// A statement that writes calls updates their patterns in that way, once each. The rules about a
// pattern's stops are checked on that update, since a `db_rules.always` would do its work for each
// call that's written, and may then read the whole pattern or route.
const hash_pattern_stops = db.step(
  "hash_pattern_stops",
  """
    alter table pattern add column stops_hash bytea;

    create function hash_stops() returns trigger language plpgsql set enable_seqscan = off as $$
      begin
        new.stops_hash := (
          select sha256(array_send(array_agg(stop_id order by position)))
          from pattern_call where pattern_id = new.id);
        return new;
      end $$;
    create trigger stops_are_hashed before insert or update on pattern
      for each row execute function hash_stops();

    create function touch_patterns() returns trigger language plpgsql set enable_seqscan = off as $$
      declare ids bigint[];
      begin
        if tg_op <> 'INSERT' then ids := array(select distinct pattern_id from old_calls); end if;
        if tg_op <> 'DELETE' then ids := ids || array(select distinct pattern_id from new_calls); end if;
        update pattern set stops_hash = null where id = any(ids);
        return null;
      end $$;
    create trigger added_calls_touch_patterns after insert on pattern_call
      referencing new table as new_calls execute function touch_patterns();
    create trigger changed_calls_touch_patterns after update on pattern_call
      referencing old table as old_calls new table as new_calls execute function touch_patterns();
    create trigger deleted_calls_touch_patterns after delete on pattern_call
      referencing old table as old_calls execute function touch_patterns();

    update pattern set stops_hash = null
    """,
)

// No two of a route's patterns have the same direction and stops.
const check_distinct_patterns_by_hash = db.step(
  "check_distinct_patterns_by_hash",
  """
    alter table pattern add constraint route_has_distinct_patterns
      unique (route_id, direction, stops_hash) deferrable initially deferred
    """,
)

// No pattern has the same stop twice in a row. 23R01 is the code of a broken rule in db_rules too,
// and gets 500.
const check_repeats_by_pattern = db.step(
  "check_repeats_by_pattern",
  """
    create function check_repeats() returns trigger language plpgsql set enable_seqscan = off as $$
      begin
        perform from (
            select stop_id = lag(stop_id) over (order by position) as is_repeat
            from pattern_call where pattern_id = new.id) calls
        where is_repeat;
        if found then
          raise using errcode = '23R01', constraint = tg_name,
            message = 'the transaction would break the rule ' || tg_name;
        end if;
        return null;
      end $$;
    create constraint trigger pattern_has_no_repeat after update on pattern
      deferrable initially deferred for each row execute function check_repeats()
    """,
)

// ## Trips

// A trip's times are arrays, so that a merge at a busy stop writes thousands of rows and not
// hundreds of thousands.
const create_trip = db.step(
  "create_trip",
  """
    create function runs_forward(arrivals bigint[], departures bigint[]) returns boolean
      language sql immutable
      return not exists (
        select from generate_subscripts(arrivals, 1) i
        where (arrivals[i] <= departures[i]) is not true or arrivals[i] < departures[i - 1]);
    create table trip (
      id bigserial primary key,
      pattern_id bigint not null references pattern,
      code text not null,
      arrivals bigint[] not null,
      departures bigint[] not null,
      constraint times_are_paired check (cardinality(arrivals) = cardinality(departures)),
      constraint times_run_forward check (runs_forward(arrivals, departures)));
    create index trip_by_pattern on trip (pattern_id, id)
    """,
)

const trip_times_each_call = db_rules.always(
  "trip_times_each_call",
  "trip",
  "cardinality(arrivals) = (select count(*) from pattern_call where pattern_id = trip.pattern_id)",
)

// ## Connections

// Each end is a trip, and the position of one of its calls.
const create_connection = db.step(
  "create_connection",
  """
    create table connection (
      id bigserial primary key,
      from_trip_id bigint not null references trip,
      from_position integer not null,
      to_trip_id bigint not null references trip,
      to_position integer not null,
      extra_walk_seconds integer not null check (extra_walk_seconds >= 0));
    create index connection_by_feeder on connection (from_trip_id, from_position);
    create index connection_by_onward_trip on connection (to_trip_id, to_position)
    """,
)

// Every connection can be walked in time. That's checked when it's written, and when a stop, a
// pattern or a trip under it changes.
//
// The settings and limits have Postgres look each row up by its key, whatever it guesses of the
// tables' sizes. Transactions that overlap take turns by updating walk_check, so that each sees the
// other's writes.
const check_walks_by_pattern = db.step(
  "check_walks_by_pattern",
  """
    create table walk_check (turns bigint not null);
    insert into walk_check values (0);

    create function timed_call(trip_id bigint, at integer)
      returns table (arrival bigint, departure bigint, easting bigint, northing bigint)
      language sql stable as $$
        select t.arrivals[at + 1], t.departures[at + 1], s.easting, s.northing
        from trip t, lateral (
          select * from stop
          where id = (select stop_id from pattern_call where pattern_id = t.pattern_id and position = at)
          limit 1) s
        where t.id = trip_id limit 1
      $$;

    create function check_walks() returns trigger language plpgsql
      set enable_seqscan = off set jit = off set plan_cache_mode = force_generic_plan as $$
      declare
        pattern_ids bigint[];
        trip_ids bigint[];
        connection_ids bigint[];
      begin
        update walk_check set turns = turns + 1 where xmin <> pg_current_xact_id()::xid;

        case tg_table_name
          when 'stop' then pattern_ids := array(select pattern_id from pattern_call where stop_id = new.id);
          when 'pattern' then pattern_ids := array[new.id];
          when 'trip' then trip_ids := array[new.id];
          when 'connection' then connection_ids := array[new.id];
        end case;
        if pattern_ids is not null then
          trip_ids := array(select id from trip where pattern_id = any(pattern_ids));
        end if;
        if trip_ids is not null then
          connection_ids := array(
            select id from connection where from_trip_id = any(trip_ids)
            union select id from connection where to_trip_id = any(trip_ids));
        end if;

        perform from connection c
        left join lateral timed_call(c.from_trip_id, c.from_position) off_call on true
        left join lateral timed_call(c.to_trip_id, c.to_position) on_call on true
        where c.id = any(connection_ids) and (
          on_call.departure - off_call.arrival >= c.extra_walk_seconds + sqrt(
            (off_call.easting - on_call.easting) ^ 2 + (off_call.northing - on_call.northing) ^ 2)
          ) is not true;
        if found then
          raise using errcode = '23R01', constraint = tg_name,
            message = 'the transaction would break the rule ' || tg_name;
        end if;
        return null;
      end $$;

    create constraint trigger connection_can_be_walked after update on stop
      deferrable initially deferred for each row
      when ((old.easting, old.northing) <> (new.easting, new.northing)) execute function check_walks();
    create constraint trigger connection_can_be_walked after update on pattern
      deferrable initially deferred for each row execute function check_walks();
    create constraint trigger connection_can_be_walked after update on trip
      deferrable initially deferred for each row execute function check_walks();
    create constraint trigger connection_can_be_walked after insert or update on connection
      deferrable initially deferred for each row execute function check_walks()
    """,
)

// ## Schemes

// A scheme has no foreign keys, since a draft reserves nothing and a record outlasts its stops.
// It's a draft until it has a report, which is text so that it's kept byte for byte.
const create_scheme = db.step(
  "create_scheme",
  """
    create table scheme (
      id bigserial primary key,
      name text not null,
      changes jsonb not null,
      report text)
    """,
)

const made_scheme_is_final =
  db_rules.on_update("made_scheme_is_final", "scheme", "old.report is null")

const made_scheme_is_kept =
  db_rules.on_delete("made_scheme_is_kept", "scheme", "old.report is null")

// These say whose each part of a made scheme is: the stops that it took from each route, and the
// route of each trip at an end of a connection that it moved. They outlast what they name. They
// follow from the report, so that schemes made before this step get theirs in the same way.
pub const index_made_schemes = db.step(
  "index_made_schemes",
  """
    create table scheme_stop (
      scheme_id bigint not null references scheme,
      route_id bigint not null,
      stop_id bigint not null,
      primary key (scheme_id, route_id, stop_id));
    create index scheme_stop_by_route on scheme_stop (route_id, scheme_id);
    create table scheme_trip (
      scheme_id bigint not null references scheme,
      trip_id bigint not null,
      route_id bigint not null,
      primary key (scheme_id, trip_id));

    create function index_scheme(made scheme) returns void language plpgsql as $$
      declare parts record;
      begin
        select * into parts
        from json_to_record(made.report::json) as report (patterns json, moved_connections json);

        insert into scheme_stop
        select distinct made.id, changed.route_id, change.stop_id
        from json_to_recordset(parts.patterns) as changed (route_id bigint, before bigint[])
        join jsonb_to_recordset(made.changes) as change (stop_id bigint)
          on change.stop_id = any(changed.before);

        insert into scheme_trip
        select made.id, trip.id, pattern.route_id
        from trip join pattern on pattern.id = trip.pattern_id
        where trip.id in (
          select (moved.before -> side ->> 'trip_id')::bigint
          from json_to_recordset(parts.moved_connections) as moved (before json),
            unnest(array['from', 'to']) side);
      end $$;

    create function index_new_scheme() returns trigger language plpgsql as $$
      begin
        perform index_scheme(new);
        return null;
      end $$;
    create trigger made_scheme_is_indexed after update on scheme
      for each row when (old.report is null and new.report is not null)
      execute function index_new_scheme();

    select index_scheme(scheme) from scheme where report is not null
    """,
)
