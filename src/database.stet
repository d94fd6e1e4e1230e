// The tables.
import server/db
import server/db_rules
import server/idempotency_sql

pub type Migrations {}

// At startup the server runs any of these that it hasn't run before. To change a table, add a step
// at the end, and never edit one that has run.
pub Migrations is db.Schema {
  steps = [
    // Another app has another id, so neither starts on the other's database. Only change it if you
    // copy this project to begin a new app.
    db.app_id("d27a438b873dfdf8"),
    idempotency_sql.create_table,
    db.step(
      "create_account",
      """
        create table account (
          id bigserial primary key,
          name text not null,
          role text not null check (role in ('operator', 'planner')),
          token_hash bytea unique);
        insert into account (name, role) values ('admin', 'planner')
        """,
    ),
    db.step(
      "create_stop",
      """
        create table stop (
          id bigserial primary key,
          code text not null unique,
          name text not null,
          easting bigint not null check (easting between 0 and 1000000),
          northing bigint not null check (northing between 6500000 and 8000000),
          bearing integer not null check (bearing between 0 and 359))
        """,
    ),
    db.step(
      "create_route",
      """
        create table route (
          id bigserial primary key,
          code text not null,
          name text not null,
          operator_id bigint not null references account);
        create index route_by_operator on route (operator_id, id)
        """,
    ),
    db.step(
      "create_pattern",
      """
        create table pattern (
          id bigserial primary key,
          route_id bigint not null references route,
          direction text not null check (direction in ('outbound', 'inbound')));
        create index pattern_by_route on pattern (route_id, id);
        create table pattern_call (
          pattern_id bigint not null references pattern on delete cascade,
          position integer not null check (position >= 0),
          stop_id bigint not null references stop,
          primary key (pattern_id, position));
        create index call_by_stop on pattern_call (stop_id, pattern_id)
        """,
    ),
    // Positions count from 0, and have no gaps.
    db_rules.always(
      "pattern_has_two_calls",
      "pattern",
      """
        (select count(*) >= 2 and max(position) = count(*) - 1
          from pattern_call where pattern_id = pattern.id)
        """,
    ),
    // A trip's times are arrays, so that a merge at a busy stop writes thousands of rows and not
    // hundreds of thousands.
    db.step(
      "create_trip",
      """
        create function runs_forward(arrivals bigint[], departures bigint[]) returns boolean
          language sql immutable
          return not exists (
            select from generate_subscripts(arrivals, 1) i
            where (arrivals[i] <= departures[i]) is not true or arrivals[i] < departures[i - 1]);
        create table trip (
          id bigserial primary key,
          pattern_id bigint not null references pattern,
          code text not null,
          arrivals bigint[] not null,
          departures bigint[] not null,
          constraint times_are_paired check (cardinality(arrivals) = cardinality(departures)),
          constraint times_run_forward check (runs_forward(arrivals, departures)));
        create index trip_by_pattern on trip (pattern_id, id)
        """,
    ),
    db_rules.always(
      "trip_times_each_call",
      "trip",
      "cardinality(arrivals) = (select count(*) from pattern_call where pattern_id = trip.pattern_id)",
    ),
    db.step(
      "create_connection",
      """
        create table connection (
          id bigserial primary key,
          from_trip_id bigint not null references trip,
          from_position integer not null,
          to_trip_id bigint not null references trip,
          to_position integer not null,
          extra_walk_seconds integer not null check (extra_walk_seconds >= 0));
        create index connection_by_feeder on connection (from_trip_id, from_position);
        create index connection_by_onward_trip on connection (to_trip_id, to_position)
        """,
    ),
    // The handlers refuse such a change first, and say why. This covers any that forgets to.
    db_rules.always(
      "connection_can_be_walked",
      "connection",
      """
        exists (
          select 1 from trip feeder
          join pattern_call off_call on off_call.pattern_id = feeder.pattern_id
          join stop off_stop on off_stop.id = off_call.stop_id
          join trip onward on onward.id = connection.to_trip_id
          join pattern_call on_call on on_call.pattern_id = onward.pattern_id
          join stop on_stop on on_stop.id = on_call.stop_id
          where feeder.id = connection.from_trip_id
            and off_call.position = connection.from_position
            and on_call.position = connection.to_position
            and onward.departures[on_call.position + 1] - feeder.arrivals[off_call.position + 1]
              >= connection.extra_walk_seconds + sqrt(
                (off_stop.easting - on_stop.easting) ^ 2 + (off_stop.northing - on_stop.northing) ^ 2))
        """,
    ),
    // Without these, opposite stops could be merged by way of one that faces between them.
    db.step(
      "remember_merged_bearings",
      "alter table stop add column merged_bearings bigint[] not null default array[]::bigint[]",
    ),
    db_rules.always(
      "pattern_has_no_repeat",
      "pattern",
      """
        not exists (
          select 1 from pattern_call here, pattern_call next
          where here.pattern_id = pattern.id and next.pattern_id = pattern.id
            and next.position = here.position + 1 and next.stop_id = here.stop_id)
        """,
    ),
    // This is a rule of the route, so that a write lists each of its patterns' stops only once.
    db_rules.always(
      "route_has_no_identical_patterns",
      "route",
      """
        (select count(*) = count(distinct (p.direction, array(
            select c.stop_id from pattern_call c where c.pattern_id = p.id order by c.position)))
          from pattern p where p.route_id = route.id)
        """,
    ),
    // A stored token would outlast a change of ADMIN_TOKEN.
    db.step(
      "admin_has_no_stored_token",
      """
        update account set token_hash = null where id = 1;
        alter table account
          add constraint admin_has_no_stored_token check (id <> 1 or token_hash is null)
        """,
    ),
    // This replaces a rule in which db_rules couldn't tie a call to its route, so that each write
    // checked every route.
    db_rules.always(
      "route_has_distinct_patterns",
      "route",
      """
        not exists (
          select 1 from (
              select p.direction, array_agg(c.stop_id order by c.position) as stop_ids
              from pattern p join pattern_call c on c.pattern_id = p.id
              where p.route_id = route.id group by p.id, p.direction) shape
          group by shape.direction, shape.stop_ids having count(*) > 1)
        """,
    ),
    db_rules.drop("route_has_no_identical_patterns"),
    // A scheme has no foreign keys, since a draft reserves nothing and a record outlasts its stops.
    // It's a draft until it has a report, which is text so that it's kept byte for byte.
    db.step(
      "create_scheme",
      """
        create table scheme (
          id bigserial primary key,
          name text not null,
          changes jsonb not null,
          report text)
        """,
    ),
    db_rules.on_update("made_scheme_is_final", "scheme", "old.report is null"),
    db_rules.on_delete("made_scheme_is_kept", "scheme", "old.report is null"),
    // These say whose each part of a made scheme is: the stops that it took from each route, and
    // the route of each trip at an end of a connection that it moved. They outlast what they name.
    // They follow from the report, so that old schemes and new ones get theirs in the same way.
    db.step(
      "index_made_schemes",
      """
        create table scheme_stop (
          scheme_id bigint not null references scheme,
          route_id bigint not null,
          stop_id bigint not null,
          primary key (scheme_id, route_id, stop_id));
        create index scheme_stop_by_route on scheme_stop (route_id, scheme_id);
        create table scheme_trip (
          scheme_id bigint not null references scheme,
          trip_id bigint not null,
          route_id bigint not null,
          primary key (scheme_id, trip_id));

        create function index_scheme(made scheme) returns void language plpgsql as $$
          declare parts record;
          begin
            select * into parts
            from json_to_record(made.report::json) as report (patterns json, moved_connections json);

            insert into scheme_stop
            select distinct made.id, changed.route_id, change.stop_id
            from json_to_recordset(parts.patterns) as changed (route_id bigint, before bigint[])
            join jsonb_to_recordset(made.changes) as change (stop_id bigint)
              on change.stop_id = any(changed.before);

            insert into scheme_trip
            select made.id, trip.id, pattern.route_id
            from trip join pattern on pattern.id = trip.pattern_id
            where trip.id in (
              select (moved.before -> side ->> 'trip_id')::bigint
              from json_to_recordset(parts.moved_connections) as moved (before json),
                unnest(array['from', 'to']) side);
          end $$;

        create function index_new_scheme() returns trigger language plpgsql as $$
          begin
            perform index_scheme(new);
            return null;
          end $$;
        create trigger made_scheme_is_indexed after update on scheme
          for each row when (old.report is null and new.report is not null)
          execute function index_new_scheme();

        select index_scheme(scheme) from scheme where report is not null
        """,
    ),
    // `db_rules.always` does its work for each call that's written, and may then read the whole
    // pattern or route. So a statement that writes calls now updates their patterns, once each, and
    // the three rules below are checked on that. The update also sets the pattern's hash.
    db.step(
      "hash_pattern_stops",
      """
        alter table pattern add column stops_hash bytea;

        create function hash_stops() returns trigger language plpgsql set enable_seqscan = off as $$
          begin
            new.stops_hash := (
              select sha256(array_send(array_agg(stop_id order by position)))
              from pattern_call where pattern_id = new.id);
            return new;
          end $$;
        create trigger stops_are_hashed before insert or update on pattern
          for each row execute function hash_stops();

        create function touch_patterns() returns trigger language plpgsql set enable_seqscan = off as $$
          declare ids bigint[];
          begin
            if tg_op <> 'INSERT' then ids := array(select distinct pattern_id from old_calls); end if;
            if tg_op <> 'DELETE' then ids := ids || array(select distinct pattern_id from new_calls); end if;
            update pattern set stops_hash = null where id = any(ids);
            return null;
          end $$;
        create trigger added_calls_touch_patterns after insert on pattern_call
          referencing new table as new_calls execute function touch_patterns();
        create trigger changed_calls_touch_patterns after update on pattern_call
          referencing old table as old_calls new table as new_calls execute function touch_patterns();
        create trigger deleted_calls_touch_patterns after delete on pattern_call
          referencing old table as old_calls execute function touch_patterns();

        update pattern set stops_hash = null
        """,
    ),
    db.step(
      "check_distinct_patterns_by_hash",
      """
        alter table pattern add constraint route_has_distinct_patterns
          unique (route_id, direction, stops_hash) deferrable initially deferred
        """,
    ),
    db_rules.drop("route_has_distinct_patterns"),
    // 23R01 is the code of a broken rule in db_rules too, and gets 500.
    db.step(
      "check_repeats_by_pattern",
      """
        create function check_repeats() returns trigger language plpgsql set enable_seqscan = off as $$
          begin
            perform from (
                select stop_id = lag(stop_id) over (order by position) as is_repeat
                from pattern_call where pattern_id = new.id) calls
            where is_repeat;
            if found then
              raise using errcode = '23R01', constraint = tg_name,
                message = 'the transaction would break the rule ' || tg_name;
            end if;
            return null;
          end $$;
        create constraint trigger pattern_has_no_repeat after update on pattern
          deferrable initially deferred for each row execute function check_repeats()
        """,
    ),
    db_rules.drop("pattern_has_no_repeat"),
    // The settings and limits have Postgres look each row up by its key, whatever it guesses of the
    // tables' sizes. Transactions that overlap take turns by updating walk_check, so that each sees
    // the other's writes.
    db.step(
      "check_walks_by_pattern",
      """
        create table walk_check (turns bigint not null);
        insert into walk_check values (0);

        create function timed_call(trip_id bigint, at integer)
          returns table (arrival bigint, departure bigint, easting bigint, northing bigint)
          language sql stable as $$
            select t.arrivals[at + 1], t.departures[at + 1], s.easting, s.northing
            from trip t, lateral (
              select * from stop
              where id = (select stop_id from pattern_call where pattern_id = t.pattern_id and position = at)
              limit 1) s
            where t.id = trip_id limit 1
          $$;

        create function check_walks() returns trigger language plpgsql
          set enable_seqscan = off set jit = off set plan_cache_mode = force_generic_plan as $$
          declare
            pattern_ids bigint[];
            trip_ids bigint[];
            connection_ids bigint[];
          begin
            update walk_check set turns = turns + 1 where xmin <> pg_current_xact_id()::xid;

            case tg_table_name
              when 'stop' then pattern_ids := array(select pattern_id from pattern_call where stop_id = new.id);
              when 'pattern' then pattern_ids := array[new.id];
              when 'trip' then trip_ids := array[new.id];
              when 'connection' then connection_ids := array[new.id];
            end case;
            if pattern_ids is not null then
              trip_ids := array(select id from trip where pattern_id = any(pattern_ids));
            end if;
            if trip_ids is not null then
              connection_ids := array(
                select id from connection where from_trip_id = any(trip_ids)
                union select id from connection where to_trip_id = any(trip_ids));
            end if;

            perform from connection c
            left join lateral timed_call(c.from_trip_id, c.from_position) off_call on true
            left join lateral timed_call(c.to_trip_id, c.to_position) on_call on true
            where c.id = any(connection_ids) and (
              on_call.departure - off_call.arrival >= c.extra_walk_seconds + sqrt(
                (off_call.easting - on_call.easting) ^ 2 + (off_call.northing - on_call.northing) ^ 2)
              ) is not true;
            if found then
              raise using errcode = '23R01', constraint = tg_name,
                message = 'the transaction would break the rule ' || tg_name;
            end if;
            return null;
          end $$;

        create constraint trigger connection_can_be_walked after update on stop
          deferrable initially deferred for each row
          when ((old.easting, old.northing) <> (new.easting, new.northing)) execute function check_walks();
        create constraint trigger connection_can_be_walked after update on pattern
          deferrable initially deferred for each row execute function check_walks();
        create constraint trigger connection_can_be_walked after update on trip
          deferrable initially deferred for each row execute function check_walks();
        create constraint trigger connection_can_be_walked after insert or update on connection
          deferrable initially deferred for each row execute function check_walks()
        """,
    ),
    db_rules.drop("connection_can_be_walked"),
  ]
}
