// A scheme's list of changes, as a planner writes it.
import json { Json }
import ./rewrite { Change }

pub type Kind = merge | removal

pub data Entry { kind: Kind, stop_id: Int, into: Int? = none }
  where (kind == :merge) == (into is not none), "a merge needs `into`, and a removal takes none",
    into != some(stop_id), "a stop can't be merged into itself"

// A null `into` is refused too, since that removal may have been meant as a merge.
pub Entry is Json { null_is_none = false }

pub fn Entry.change(self) -> Change { Change { stop_id: @stop_id, into: @into } }

pub type Entries = List<Entry>
  where 1 <= it.size <= 50, "must have 1 to 50 changes",
    not has_clash(it), "no stop may go twice, or both go and be merged into"

fn has_clash(entries: [Entry]) -> Bool {
  entries.any(going => entries.count(it => it.change().stop_ids().has(going.stop_id)) > 1)
}
