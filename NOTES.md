# Notes

## Open questions about the spec
None.

## Rules that must always hold
1. Times along a trip never run backward.
2. Every trip keeps at least two calls.
3. A promised connection is never shorter than its walking time, and only ends when a planner
   withdraws it.
4. Stops that serve opposite directions are never merged.
5. A merge or a removal does all that its preview shows or nothing at all, and a bus still calls at
   every other stop that it did.
6. An operator reads only its own lines, and changes nothing.
7. Nothing is saved with a token once a request has replaced it.
8. A request that names a stop to merge into never makes a removal.
9. A refused request changes nothing.
10. No merge joins stops that are more than 400 m apart.
11. No merge makes a bus double back, as README.md defines it.
12. A scheme does all that its report shows or nothing, and at most once. Nobody ever sees it half
    made.
13. Every rule that holds of a merge or a removal holds of a scheme, with connections judged at its
    end.
14. A made scheme's report never changes.
15. From the moment that a scheme is made, an operator whose pattern it changed can read it, for as
    long as the route is its own.
16. No operator is ever shown a draft.
17. A request with a query name that it doesn't take changes nothing.
18. No read waits for a write, however many are waiting.
19. A scheme that's previewed as allowed never fails for its size.

## Other rules
- Two stops serve opposite directions if their bearings are more than 90° apart, or if some route
  calls at one going outbound and at the other going inbound. So a terminus that a route uses both
  ways can't be merged with another of that route's stops, though either can still be removed.
- A planner's bearings are taken as true, and a stop's own can always be corrected. So a planner can
  turn a stop, merge it and turn it back.
- Doubling back is only looked for between a merge's own two stops. So a real loop can still become
  a short one, when its farthest stop is merged, removed or moved.
- A walking time is the straight line between the connection's two stops at 1 m/s, rounded up, plus
  the extra seconds that the planner gave that connection for stairs or detours. So it changes when
  a stop is merged or moved. The extra seconds stay as they were.
- A collapsed call keeps the times of the stop that stays, since that's when the bus is really
  there. If the trip called there more than once, it keeps the first arrival and the last departure.
  A call that only moves to the other stop keeps its own times.
- A connection at a removed stop moves to the trip's call before or after, whichever leaves more
  time to spare. It doesn't move to the feeder's first call or the onward trip's last, where there's
  no ride to connect, unless there's no other choice.
- A change or a scheme is worked out afresh when it's made, and isn't tied to a preview. Its reply
  says what it did, which after a colleague's edit may be more than was previewed.
- In a scheme, each change moves a connection without looking ahead to the later ones. So the order
  of the changes can decide where it ends up, and whether it's too tight.
- A draft's size is measured afresh for each report and apply, and counts changes that would be
  refused. One that's too large can still be posted, and is refused for nothing else.
- A draft names its stops by id, so a new stop with the same code doesn't stand in for a gone one.
- A scheme's removal gets 400 even if its `into` is null. By rule 8, applying a scheme takes no body
  but `{}`.
- A query's names are judged after the 404 or 405 for a path or a method that doesn't exist, and
  before an id or a body is looked at.
- A retry of a scheme's apply, under the same idempotency key, gets its report even if the trips in
  it have since been deleted.
- Any planner may read, apply or drop any draft. Two schemes may have the same name.
- Codes are compared exactly, so "H1", "h1" and "H1 " are three codes.
- There are no calendars. The service holds the timetable of one service day.
- Changes are made one at a time, so they wait behind a long merge or removal. Most give up with 503
  after 30 seconds, but a merge, a removal or a stop's edit has 5 minutes, and applying a scheme has
  30. A write whose client has hung up keeps its place, and is still made.
- A copy of the server that hangs in the middle of a write, or loses its network then, holds up the
  other copies' writes for as long as 5 minutes. It can't be told from one on a busy machine.
- A merged or removed stop is deleted, and its code is free again. There's no undo. The stop that
  stays keeps its name and place.
- A stop remembers the bearings of those that were merged into it, and they count in later merges.
  Otherwise opposite stops could be joined by way of a third. Editing a stop replaces only its own
  bearing. That doesn't clear the remembered ones, and isn't compared with them.
- Patterns are identical if they have the same route, direction and stops, and a route never has two
  such. When they're united, one that didn't change stays, or else the oldest.
- A change that would leave a pattern with fewer than two calls is refused even if the pattern has
  no trips. The preview leaves a connection's end on such a pattern's trip where it is today, and
  measures the walk from there to the other end, which may move.
- A pattern never has the same stop twice in a row. Only a merge or a removal changes its calls, so
  to add a stop to a line, add a new pattern and its trips.
- Two calls of a trip may have the same time. A connection whose gap equals its walk is allowed.
- A connection joins trips of two different routes. Two that join the same calls are both kept.
- Only a stop's code has to be unique. Two towns may each have a route 1.
- Nothing is deleted along with something else: a route that has patterns, a pattern that has trips
  and a trip that has connections all get 409.
- An operator is one account. It sees the stops that its patterns call at. Of a connection with
  another operator's line it sees only its own end, and neither the gap nor the walk.
- Of a made scheme, an operator sees the name and its own part: the changes that took a stop from one
  of its patterns, its patterns and trips, and the connections whose end on one of its trips moved.
  As ever, it sees only its own end of a connection with another's line. If only the other end
  moved, the connection is left out.
- An operator's part of a scheme follows the routes that it has now, so it passes on when a route is
  handed over, and ends when the route is deleted. Nothing else changes it, not even deleting the
  patterns, trips and connections that it names.
- A report from before operators could read them doesn't say whose a trip was, unless the scheme
  changed it. If such a trip had been deleted by the upgrade, no operator sees its end of a connection.
- Any planner can add an account and replace an account's token, which ends the last one. The
  admin's is only replaced by changing `ADMIN_TOKEN`, and a request to replace it gets 409.
