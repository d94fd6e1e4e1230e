// Which stored patterns and trips some changes need. A plan is made from just these, and a scheme's
// size counts just these.
import sql
import server/db { Tx }
import ./access { Patterns, Planner, Trips }
import ./rewrite { Change }

// `calling` has the ids of the patterns that call at a stop that goes.
pub type Extent { pub readonly changes: List<Change>, calling: List<Int> }

// This is found before any change is made. That's enough, so long as no stop both goes and is
// merged into, since then no change brings a pattern to the stop of a later one.
pub fn Extent.new(planner: Planner, edit tx: Tx, changes: [Change]) -> Extent {
  going = changes.map(change => change.stop_id)
  calling = tx.all<Int>(
    "select distinct pattern_id from {access.calls(planner)} where stop_id = any({going})"
  )
  Extent { changes, calling }
}

// Every pattern of the routes that call at a stop that goes. One that doesn't call there may still
// become another's twin, or show that two stops serve opposite directions.
pub fn Extent.patterns(self, planner: Planner) -> sql.Rows<Patterns> {
  all = access.patterns(planner).read_only()
  all.where("route_id in (select own.route_id from {all} own where own.id = any({@calling}))")
}

// The trips that call at a stop that goes.
pub fn Extent.trips(self, planner: Planner) -> sql.Rows<Trips> {
  access.trips(planner).read_only().where("pattern_id = any({@calling})")
}
