import random
import ./drawn
import ./model { World }
import ./scheme_report { SchemeReport, Sign }

fn plan_of(network: Network, changes: [Change]) -> SchemePlan {
  SchemePlan(network, changes, pause: () => {})
}

fn report_of(world: World, changes: [Change]) -> SchemeReport {
  signs = Map.of(world.stops, it => (it.id, Sign { code: "S{it.id}", name: "Street" }))
  SchemeReport(plan_of(drawn.network_of(world), changes), signs)
}

test "schemes on a small network agree with the model" (seed: u64, is_crowded: Bool) {
  var rng = random.new(seed)
  world = drawn.world(edit rng, max_links: if is_crowded { 100 } else { 5 })
  for _ in 0..10 {
    changes = drawn.scheme(edit rng, world)

    // Sometimes a stop has gone since the scheme was drafted.
    since = drawn.pick(edit rng, world.changes())
    now = if rng.below(2) == 0 and world.report(since).is_allowed {
      world.after(since)
    } else {
      copy world
    }

    expect report_of(now, changes) == now.scheme_report(changes)

    // A report leaves out a connection that only gets other positions.
    planned = plan_of(drawn.network_of(now), changes)
    expect planned.rewrites.connections.map(it => (it.after.from.position, it.after.to.position))
      == now.after_scheme(changes).links.map(it => (it.from.position, it.to.position))
  }
}

test "a scheme of one change is refused as that change is, and otherwise does just what it does" (
  seed: u64,
) {
  var rng = random.new(seed)
  network = drawn.network_of(drawn.world(edit rng, max_links: 5))
  for stop_id in network.stops.keys() {
    into = drawn.pick(edit rng, network.stops.keys())
    change = Change { stop_id, into: if into == stop_id { none } else { into } }
    (single, planned) = (Plan(network, change), plan_of(network, [change]))
    own = single.refusals().filter(it => it != :too_tight)
    expect planned.refusals() == if own.is_empty() { single.refusals() } else { copy own }
    if not own.is_empty() { continue }
    expect planned.rewrites == single.rewrites
  }
}

test "the drawn schemes often have each kind of outcome" {
  var reports = List<SchemeReport>()
  for seed in 0..60 {
    var rng = random.new(u64(seed))
    world = drawn.world(edit rng, max_links: 3)
    for _ in 0..10 {
      changes = drawn.scheme(edit rng, world)
      if changes.size > 1 { reports.push(world.scheme_report(changes)) }
    }
  }

  allowed = reports.filter(it => it.is_allowed)
  expect allowed.count(it => it.patterns.any(pattern => pattern.united_into is not none)) >= 10
  expect allowed.count(it => not it.moved_connections.is_empty()) >= 10

  for refusal in Refusal.all.filter(it => it != :stop_gone) {
    expect reports.count(it => it.refusals == [refusal]) >= 10
  }
}

test "on a crowded network, a connection is often too tight halfway and not at the end" {
  var rescued = 0
  for seed in 0..200 {
    var rng = random.new(u64(seed))
    world = drawn.world(edit rng, max_links: 100)
    changes = drawn.scheme(edit rng, world)
    at_end = report_of(world, changes).too_tight.map(it => it.id)
    if report_of(world, changes[..1]).too_tight.any(it => not at_end.has(it.id)) { rescued += 1 }
  }

  expect rescued >= 10
}
