import ./helpers { parse_calls, show_calls }

const merge_2_into_3 = Change { stop_id: 2, into: 3 }
const remove_2 = Change { stop_id: 2 }

fn after(calls: Str, change: Change) -> Text {
  schedule = Schedule.of(parse_calls(calls)) else panic("the example runs backward")
  show_calls((new_schedule(schedule, change) else return "too short").calls)
}

test "a call that only moves to the other stop keeps its times" {
  expect after("1 08:00, 2 08:02-08:03, 4 08:05", merge_2_into_3)
    == "1 08:00, 3 08:02-08:03, 4 08:05"
  expect after("2 08:00, 1 08:02, 3 08:05", merge_2_into_3) == "3 08:00, 1 08:02, 3 08:05"
}

test "neighbors collapse into one call, at the times of the stop that stays" {
  expect after("1 08:00, 2 08:02, 3 08:03-08:04", merge_2_into_3) == "1 08:00, 3 08:03-08:04"
  expect after("1 08:00, 3 08:02, 2 08:03-08:04", merge_2_into_3) == "1 08:00, 3 08:02"
  expect after("2 08:00, 3 08:01, 2 08:02, 3 08:03, 4 08:09", merge_2_into_3)
    == "3 08:01-08:03, 4 08:09"
}

test "a removal drops every call at the stop, and collapses a detour that only served it" {
  expect after("2 08:00, 1 08:02, 4 08:03, 2 08:04", remove_2) == "1 08:02, 4 08:03"
  expect after("1 08:00, 3 08:02, 2 08:04, 3 08:06", remove_2) == "1 08:00, 3 08:02-08:06"
}

test "a trip isn't left with one call" {
  expect after("2 08:00, 3 08:01", each(merge_2_into_3, remove_2)) == "too short"
  expect after("1 08:00, 2 08:01, 1 08:02", remove_2) == "too short"
}

expect stand_ins([1, 2, 3, 4], 3, each(merge_2_into_3, remove_2)) == [2]
expect stand_ins([1, 2, 3, 4], 1, merge_2_into_3) == [1]
expect stand_ins([1, 3, 2, 4], 2, merge_2_into_3) == [1]
expect stand_ins([1, 2, 3, 4], 1, remove_2) == [0, 1]
expect stand_ins([2, 3, 4], 0, remove_2) == [0]
expect stand_ins([1, 3, 2], 2, remove_2) == [1]
expect stand_ins([1, 3, 2, 3], 2, remove_2) == [1]
