import random
import ./drawn { first_route_id, route_count }
import ./model { World }
import ./rewrite { Change }

// Every set of routes that an operator could have.
fn holdings() -> List<List<Int>> {
  List.filled_by(1 << route_count, bits => {
    List
      .filled_by(route_count, i => i)
      .filter(i => ((bits >> i) & 1) == 1)
      .map(i => first_route_id + i)
  })
}

fn allowed_schemes(seed: u64) -> (World, List<List<Change>>) {
  var rng = random.new(seed)
  world = drawn.world(edit rng, max_links: 8)
  tries = List.filled_by(10, _ => drawn.scheme(edit rng, world))
  (world, tries.filter(it => world.scheme_report(it).is_allowed))
}

fn part_of(world: World, changes: [Change], route_ids: [Int]) -> SchemeReport {
  linked = world.links.flat_map(link => [link.from.trip_id] + [link.to.trip_id])
  own = linked.filter(id => route_ids.has(world.route_of(id)))
  narrow(world.scheme_report(changes), Set.of(route_ids), Set.of(own))
}

test "each operator's part of a scheme agrees with the model" (seed: u64) {
  (world, schemes) = allowed_schemes(seed)
  for changes in schemes {
    for route_ids in holdings() {
      expect part_of(world, changes, route_ids) == world.own_report(changes, route_ids)
    }
  }
}

test "the drawn schemes often hide a change, a pattern, an end or a whole connection" {
  var changes_hidden = 0, patterns_hidden = 0, ends_hidden = 0, moves_hidden = 0, both_shown = 0
  for seed in 0..60 {
    (world, schemes) = allowed_schemes(u64(seed))
    for changes in schemes {
      whole = world.scheme_report(changes)
      part = world.own_report(changes, [first_route_id, first_route_id + 1])
      if part.patterns.is_empty() { continue }
      moves = part.moved_connections
      if part.changes != whole.changes { changes_hidden += 1 }
      if part.patterns != whole.patterns { patterns_hidden += 1 }
      if moves.size < whole.moved_connections.size { moves_hidden += 1 }
      if moves.any(it => it.after.gap_seconds is none) { ends_hidden += 1 }
      if moves.any(it => it.after.gap_seconds is not none) { both_shown += 1 }
    }
  }

  expect [changes_hidden, patterns_hidden, ends_hidden, moves_hidden, both_shown].all(n => n >= 5)
}
