// A scheme's plan as a planner reads it.
import json { Json }
import server/row_ids
import ./connection_view { View }
import ./plan { Refusal }
import ./report { Effects, MovedConnection, PatternReport, TripReport }
import ./scheme { Kind }
import ./scheme_plan { SchemePlan, Step }

pub data SchemeReport is Json {
  is_allowed: Bool,
  refusals: List<Refusal>,
  changes: List<ChangeReport>,
  patterns: List<PatternReport>,
  trips: List<TripReport>,
  moved_connections: List<MovedConnection>,
  too_tight: List<View>,
}

// A made scheme's report outlasts the stops and trips that it names, so a retry is sent it too.
pub SchemeReport is row_ids.Searchable {
  skip changes
  skip trips
}

// The code and the name are those of the stop that goes, unless it's gone already.
pub data ChangeReport {
  kind: Kind,
  stop_id: Int,
  into: Int?,
  refusals: List<Refusal>,
  doubling_back: List<Int>,
  stop_code: Text?,
  stop_name: Text?,
}

// What people know a stop by.
pub data Sign { code: Text, name: Text }

spec fn shows_step(shown: ChangeReport, step: Step) -> Bool {
  (shown.kind == :merge) == (step.change.into is not none)
    and shown.stop_id == step.change.stop_id
    and shown.into == step.change.into
    and shown.refusals == step.refusals
    and shown.doubling_back == step.doubling_back
}

spec fn SchemeReport.effects(self) -> Effects {
  Effects {
    patterns: @patterns,
    trips: @trips,
    moved_connections: @moved_connections,
    too_tight: @too_tight,
  }
}

// `signs` has each stop that goes and still exists, by its id.
pub fn SchemeReport.new(planned: SchemePlan, signs: Map<Int, Sign>) -> SchemeReport {
  claim result.is_allowed == scheme_plan.keeps_the_rules(planned)
  claim result.refusals == planned.refusals()

  // It has each of the plan's changes, and no others.
  claim result.changes.size == planned.steps.size
  claim every i, it in planned.steps { shows_step(result.changes[i], it) }

  claim report.shows_rewrites(result.effects(), planned.rewrites)

  Effects { patterns, trips, moved_connections, too_tight } = take Effects(planned.rewrites)
  refusals = planned.refusals()
  SchemeReport {
    is_allowed: refusals.is_empty(),
    refusals,
    changes: planned.steps.map(step => report_step(step, signs)),
    patterns,
    trips,
    moved_connections,
    too_tight,
  }
}

fn report_step(step: Step, signs: Map<Int, Sign>) -> ChangeReport {
  sign = signs.get(step.change.stop_id)
  ChangeReport {
    kind: if step.change.into is none { :removal } else { :merge },
    stop_id: step.change.stop_id,
    into: step.change.into,
    refusals: step.refusals,
    doubling_back: step.doubling_back,
    stop_code: copy sign?.code,
    stop_name: copy sign?.name,
  }
}
