// Writes that wait for a long change, and the reads that mustn't.
import keys { KeyChecks }
import tasks
import server/db { Db }
import server/scenarios { Reply, wait }
import server/test_db
import ./helpers {
  Interchange, add_interchange, add_scheme, add_stop, apply_scheme, merge_stop, planner, removing,
  stop_json, with_server,
}

with scenarios
with Keys, KeyChecks = helpers.test_keys()

// Runs `scene` in the middle of a merge. That can't end first, since the test has locked its stop.
fn during_merge(net: Interchange, scene: fn()) {
  with db.Pool = db.new_pool() {
    var locker = test_db.of_scene()
    locker.idle_transaction_timeout = none
    with Db = locker {
      (_, merged) = tasks.all(
        () => db.transaction_no_retry(tx => {
          _ = tx.one<Int>("select id from stop where id = {net.b} for update")
          wait(2s)
          scene()
        }),
        () => {
          wait(1s)
          merge_stop(net.b, net.c)
        },
      )

      expect merged.status() == 200
    }
  }
}

// An interchange, with a small scheme made on Ann's line, and some stops that nothing calls at.
data Town { net: Interchange, scheme: Int, unused: List<Int> }

fn add_town() -> Town {
  net = add_interchange()
  _ = helpers.connect((net.feeder, net.b), (net.onward, net.x))
  scheme = add_scheme([removing(net.d)])
  expect apply_scheme(scheme).status() == 200
  Town { net, scheme, unused: List.filled_by(40, i => add_stop("U{i}", 0)) }
}

fn expect_prompt(read: fn() -> Reply) {
  start = Clock.now()
  expect read().status() == 200
  expect Clock.now() - start < 1s
}

fn Town.expect_prompt_reads(self) {
  expect_prompt(() => @net.ann.client.get("/connections"))
  expect_prompt(() => @net.ann.client.get("/schemes/{@scheme}/report"))
  expect_prompt(() => planner().get("/stops/{@unused[0]}/removal-preview"))
}

test "reads don't wait while 40 stops are renamed behind a long change" {
  with_server(() => {
    town = add_town()
    (statuses, _) = tasks.all(
      () => {
        wait(3s)
        tasks.map_index(40, i => {
          planner().put("/stops/{town.unused[i]}", stop_json("R{i}", 0)).status()
        })
      },
      () => during_merge(town.net, () => {
        wait(5s)
        town.expect_prompt_reads()
      }),
    )

    expect statuses.all(status => status == 200)
    for i, id in town.unused {
      expect planner().get("/stops/{id}").text_at("code") == "R{i}"
    }
  })
}

test "reads don't wait while a client keeps hanging up and retrying behind a long change" {
  with_server(() => {
    town = add_town()
    during_merge(town.net, () => {
      for _ in 0..40 {
        _ = planner().with_timeout(200ms).put("/stops/{town.unused[0]}", stop_json("R", 0))
      }

      town.expect_prompt_reads()
    })
  })
}
