// Writes take turns, and reads don't wait for them.
import keys { KeyChecks }
import tasks
import server/db { Db }
import server/scenarios { Reply, set_peer, wait }
import server/test_db
import ./helpers {
  Interchange, add_interchange, add_line, add_pattern, add_scheme, add_stop, apply_scheme, connect,
  connection_json, merge_stop, merging, planner, remove_stop, removing, retime, stop_json, texts,
  trip_json, with_server,
}

with scenarios
with Keys, KeyChecks = helpers.test_keys()

// ## A long change among short ones
// A slow database makes a change take seconds, as one at a busy stop does.

test "a slow merge is made while another planner keeps retiming one of its trips" {
  with_server(() => {
    net = add_interchange()
    set_peer("sql", :slow(200ms))
    (merged, _) = tasks.all(
      () => merge_stop(net.b, net.c),
      () => {
        for i in 0..60 {
          calls = "{net.a} 07:{i.zero_pad(2)}, {net.b} 08:02, {net.c} 08:03, {net.d} 08:04"
          if retime(net.feeder, calls).status() != 200 { break }
        }
      },
    )

    expect merged.status() == 200
  })
}

type LongChange = merge | removal | scheme | moved_stop
type QuickEdit = new_stop | new_trip | new_connection | renamed_stop

test "no change fails because another planner keeps working" {
  set_time_limit(5m)
  (change, other) = (each(LongChange.all), each(QuickEdit.all))
  with_server(() => {
    net = add_interchange()
    pattern = add_pattern(net.route, [net.a, net.c, net.d])
    trip = trip_json(pattern, "{net.a} 09:00, {net.c} 09:02, {net.d} 09:04")
    set_peer("sql", :slow(200ms))
    (changed, _) = tasks.all(
      () => match change {
        :merge => merge_stop(net.b, net.c)
        :removal => remove_stop(net.b)
        :scheme => apply_scheme(add_scheme([merging(net.b, net.c)]))
        :moved_stop => planner().put("/stops/{net.c}", stop_json("C", 530))
      },
      () => {
        for i in 0..25 {
          reply = match other {
            :new_stop => planner().post("/stops", stop_json("N{i}", 0))
            :new_trip => planner().post("/trips", trip)
            :new_connection => planner()
              .post("/connections", connection_json((net.feeder, net.c), (net.onward, net.x)))
            :renamed_stop => planner().put("/stops/{net.c}", stop_json("C{i}", 540))
          }

          expect reply.status() < 300
        }
      },
    )

    expect changed.status() == 200
  })
}

// ## Behind a change that's held up

// Runs `scene` in the middle of a merge. That can't end first, since the test has locked its stop.
fn during_merge(net: Interchange, scene: fn()) {
  with db.Pool = db.new_pool() {
    var locker = test_db.of_scene()
    locker.idle_transaction_timeout = none
    with Db = locker {
      (_, merged) = tasks.all(
        () => db.transaction_no_retry(tx => {
          _ = tx.one<Int>("select id from stop where id = {net.b} for update")
          wait(2s)
          scene()
        }),
        () => {
          wait(1s)
          merge_stop(net.b, net.c)
        },
      )

      expect merged.status() == 200
    }
  }
}

// An interchange, with a small scheme made on Ann's line, and some stops that nothing calls at.
data Stocked { net: Interchange, scheme: Int, unused: List<Int> }

fn add_stocked() -> Stocked {
  net = add_interchange()
  _ = connect((net.feeder, net.b), (net.onward, net.x))
  scheme = add_scheme([removing(net.d)])
  expect apply_scheme(scheme).status() == 200
  Stocked { net, scheme, unused: List.filled_by(40, i => add_stop("U{i}", 0)) }
}

fn expect_prompt(read: fn() -> Reply) {
  start = Clock.now()
  expect read().status() == 200
  expect Clock.now() - start < 1s
}

fn Stocked.expect_prompt_reads(self) {
  expect_prompt(() => @net.ann.client.get("/connections"))
  expect_prompt(() => @net.ann.client.get("/schemes/{@scheme}/report"))
  expect_prompt(() => planner().get("/stops/{@unused[0]}/removal-preview"))
}

test "reads don't wait while 40 stops are renamed and one is removed behind a long change" {
  with_server(() => {
    stocked = add_stocked()
    going = add_stop("Going", 0)
    _ = add_line([stocked.net.a, going, stocked.net.y], operator: stocked.net.ann)
    ((statuses, removed), _) = tasks.all(
      () => {
        wait(3s)
        tasks.all(
          () => tasks.map_index(40, i => {
            planner().put("/stops/{stocked.unused[i]}", stop_json("R{i}", 0)).status()
          }),
          () => remove_stop(going),
        )
      },
      () => during_merge(stocked.net, () => {
        wait(5s)
        stocked.expect_prompt_reads()

        // A read that waited its turn would find no stop.
        expect_prompt(() => stocked.net.ann.client.get("/stops/{going}"))
        expect_prompt(() => planner().get("/stops/{going}/removal-preview"))
      }),
    )

    expect statuses.all(status => status == 200) and removed.status() == 200
    for i, id in stocked.unused {
      expect planner().get("/stops/{id}").text_at("code") == "R{i}"
    }
  })
}

test "reads don't wait while a client keeps hanging up and retrying behind a long change" {
  with_server(() => {
    stocked = add_stocked()
    during_merge(stocked.net, () => {
      for _ in 0..40 {
        _ = planner().with_timeout(200ms).put("/stops/{stocked.unused[0]}", stop_json("R", 0))
      }

      stocked.expect_prompt_reads()
    })
  })
}

// A stop's edit may wait for 5 minutes, and so the server counts it apart from a new stop.
type Write = new_stop | edited_stop | abandoned_stop

fn Stocked.write(self, kind: Write, code: Str) -> Reply {
  body = stop_json(code, 0)
  match kind {
    :new_stop => planner().post("/stops", body)
    :edited_stop => planner().put("/stops/{@unused[1]}", body)
    :abandoned_stop => planner().with_timeout(200ms).post("/stops", body)
  }
}

fn Stocked.expect_every_read_prompt(self) {
  Interchange { ann, a, b, c, route, pattern, feeder, .. } = @net
  shared_paths: List<Text> = [
    "/stops",
    "/stops/{a}",
    "/routes",
    "/routes/{route}",
    "/patterns",
    "/patterns/{pattern}",
    "/trips",
    "/trips/{feeder}",
    "/connections",
    "/connections/1",
    "/schemes",
    "/schemes/{@scheme}",
    "/schemes/{@scheme}/report",
    "/healthz",
  ]

  for_planners: List<Text> = [
    "/stops/{b}/merge-preview?into={c}",
    "/stops/{b}/removal-preview",
    "/accounts",
  ]
  _ = tasks.map(shared_paths, path => expect_prompt(() => ann.client.get(path)))
  _ = tasks.map(shared_paths + for_planners, path => expect_prompt(() => planner().get(path)))
}

// 600 is more than the requests that the server runs at once.
test "every read is prompt however many writes wait, and each write is saved or gets 503" {
  set_time_limit(2m)
  (kind, count) = (each(Write.all), each(50, 51, 600))
  with_server(() => {
    stocked = add_stocked()
    (replies, _) = tasks.all(
      () => {
        wait(3s)
        tasks.map_index(count, i => stocked.write(kind, "W{i}"), max_tasks: count)
      },
      () => during_merge(stocked.net, () => {
        wait(5s)
        stocked.expect_every_read_prompt()

        // Nor does a refusal wait.
        start = Clock.now()
        expect stocked.net.ann.client.post("/stops", stop_json("X", 0)).status() == 403
        expect planner().post("/stops?x", stop_json("X", 0)).status() == 400
        expect Clock.now() - start < 1s
      }),
    )

    wait(1m)
    saved = texts("select code from stop where code like 'W%'")
    if kind == :abandoned_stop {
      expect saved.size == 50
    } else {
      accepted = List.filled_by(count, i => i).filter(i => replies[i].status() != 503)
      expect accepted.size == 50 and accepted.all(i => replies[i].status() < 300)
      expect saved.all(code => accepted.any(i => code == "W{i}"))
      expect saved.size == if kind == :new_stop { 50 } else { 1 }
    }

    // Nothing is left holding a place.
    _ = add_stop("Last", 0)
  })
}

test "a new stop gives up waiting after 30 seconds, and a stop's edit waits for longer" {
  with_server(() => {
    stocked = add_stocked()
    (statuses, _) = tasks.all(
      () => {
        wait(3s)
        tasks.map_index(
          8,
          i => stocked.write(if i < 4 { :new_stop } else { :edited_stop }, "W{i}").status(),
        )
      },
      () => during_merge(stocked.net, () => wait(40s)),
    )

    expect statuses == [503, 503, 503, 503, 200, 200, 200, 200]
    expect texts("select code from stop where code like 'W%'").size == 1
  })
}

test "clients that are slow to send their bodies don't hold up a write" {
  with_server(() => {
    slow = planner().with_slow_body(10s)
    _ = tasks.all(
      () => tasks.map_index(4, i => slow.post("/stops", stop_json("S{i}", 0))),
      () => {
        wait(1s)
        expect_prompt(() => remove_stop(add_stop("A", 0)))
        expect planner().get("/stops").int_at("items.size") == 0
      },
    )
  })
}
