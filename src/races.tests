// Several planners at once. In each race, either request is allowed alone, and the two together
// would break a rule.
import keys { KeyChecks }
import tasks
import server/scenarios { Reply }
import ./helpers {
  add_interchange, add_operator, add_pattern, add_route, add_scheme, add_stop, apply_scheme,
  connect, connection_json, merge_stop, merging, network_rows, pattern_json, planner, remove_stop,
  removing, retime, with_server,
}

with scenarios
with Keys, KeyChecks = helpers.test_keys()

// Sends both at once. The test is run again for each of many orders that their steps can take.
fn race(first: fn() -> Reply, second: fn() -> Reply) -> List<Reply> {
  simulate(only: [], () => tasks.map_index(2, i => if i == 0 { first() } else { second() }))
}

fn statuses_of(replies: [Reply]) -> List<Int> { replies.map(reply => reply.status()) }

fn expect_one_refused(first: fn() -> Reply, second: fn() -> Reply) {
  statuses = statuses_of(race(first, second))
  expect statuses.count(status => status < 300) == 1
  expect statuses.count(status => status == 409) == 1
}

test "two removals at once don't leave a trip with one call" {
  with_server(() => {
    net = add_interchange()
    expect remove_stop(net.a).status() == 200
    expect_one_refused(() => remove_stop(net.b), () => remove_stop(net.d))
    expect planner().get("/trips/{net.feeder}").int_at("calls.size") == 2
  })
}

test "a merge and a new promise at once don't leave it too tight" {
  with_server(() => {
    net = add_interchange()
    body = connection_json((net.feeder, net.b), (net.onward, net.x), extra: 80)
    farther = add_stop("Z", 300)
    statuses = statuses_of(
      race(() => merge_stop(net.x, farther), () => planner().post("/connections", body))
    )

    // If the merge comes first, the promise names a stop that's gone.
    expect statuses == [200, 400] or statuses == [409, 201]
  })
}

test "a merge and a retiming at once don't leave a connection too tight" {
  with_server(() => {
    net = add_interchange()
    _ = connect((net.feeder, net.b), (net.onward, net.x))
    expect_one_refused(
      () => merge_stop(net.b, net.c),
      () => retime(net.onward, "{net.x} 08:04, {net.y} 08:15"),
    )
  })
}

test "two merges at once don't join opposite stops by way of a third" {
  with_server(() => {
    (north, east, south) =
      (add_stop("N", 0, bearing: 0), add_stop("E", 0), add_stop("S", 0, bearing: 180))
    expect_one_refused(() => merge_stop(north, east), () => merge_stop(south, east))
  })
}

test "a merge and a new pattern at once don't turn a bus back" {
  with_server(() => {
    (a, b, c) = (add_stop("A", 0), add_stop("B", 100), add_stop("C", 200))
    route = add_route("1", add_operator("ann"))
    statuses = statuses_of(
      race(
        () => merge_stop(a, c),
        () => planner().post("/patterns", pattern_json(route, [a, b, c])),
      )
    )

    // If the merge comes first, the pattern names a stop that's gone.
    expect statuses == [200, 400] or statuses == [409, 201]
  })
}

test "a removal and a new pattern at once don't leave two that are identical" {
  with_server(() => {
    (a, b, c) = (add_stop("A", 0), add_stop("B", 100), add_stop("C", 200))
    route = add_route("1", add_operator("ann"))
    _ = add_pattern(route, [a, b, c])
    statuses = statuses_of(
      race(() => remove_stop(b), () => planner().post("/patterns", pattern_json(route, [a, c])))
    )

    // If the pattern comes first, the removal unites the two.
    expect statuses == [200, 409] or statuses == [200, 201]
    expect planner().get("/patterns").int_at("items.size") == 1
  })
}

test "a scheme that two planners apply at once is made once" {
  with_server(() => {
    net = add_interchange()
    id = add_scheme([merging(net.b, net.c), removing(net.a)])
    replies = race(() => apply_scheme(id), () => apply_scheme(id))
    expect statuses_of(replies).sorted() == [200, 409]
    expect replies.any(it => it.status() == 409 and it.text_at("code") == "already_made")
  })
}

test "a scheme that's applied and deleted at once is either kept or never made" {
  with_server(() => {
    net = add_interchange()
    id = add_scheme([merging(net.b, net.c), removing(net.a)])
    before = network_rows()
    statuses = statuses_of(race(() => apply_scheme(id), () => planner().delete("/schemes/{id}")))

    is_kept = planner().get("/schemes/{id}").status() == 200
    expect statuses == if is_kept { [200, 409] } else { [404, 204] }
    expect is_kept == (network_rows() != before)
  })
}

test "two schemes at once don't leave a trip with one call" {
  with_server(() => {
    net = add_interchange()
    first = add_scheme([merging(net.b, net.c), removing(net.a)])
    second = add_scheme([removing(net.d)])
    expect_one_refused(() => apply_scheme(first), () => apply_scheme(second))
  })
}
