// Starting the server.
import keys { FakeKeys, KeyChecks }
import server/db { Schema }
import server/scenarios { run_command }
import server/test_db

fn keys_with(admin_token: Str?) -> FakeKeys {
  var known = FakeKeys.with_keys([("DATABASE_URL", "".bytes)])
  if admin_token is some(token) { known.put("ADMIN_TOKEN", token) }
  known
}

fn expect_no_start() {
  test_db.run(main, database.Migrations.steps, autostart: false, () => {
    ended = run_command("")
    expect ended.exit_code != 0 and ended.stderr.contains("ADMIN_TOKEN")
  })
}

test "the server doesn't start without ADMIN_TOKEN"
    with scenarios, Keys, KeyChecks = keys_with(none) {
  expect_no_start()
}

test "the server doesn't start with an ADMIN_TOKEN of 15 bytes"
    with scenarios, Keys, KeyChecks = keys_with("0123456789abcde") {
  expect_no_start()
}
