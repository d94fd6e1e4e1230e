# Notes

## Open questions about the spec
None.

## Rules that must always hold
A *change* is a merge or a removal. Each rule about one also holds of a scheme, whose connections are
judged at its end.

1. Times along a trip never run backward.
2. Every trip keeps at least two calls.
3. A promised connection is never shorter than its walking time, and only ends when a planner
   withdraws it.
4. No merge joins stops that serve opposite directions or are more than 400 m apart, or makes a bus
   double back, as README.md defines it.
5. A change does all that its report shows or nothing, and at most once. Nobody ever sees it half
   made, and a bus still calls at every other stop that it did.
6. A refused request changes nothing. That includes one with a query name that it doesn't take, and
   a removal that names a stop to merge into, which is always refused.
7. An operator reads only its own lines, is never shown a draft, and changes nothing.
8. From the moment that a scheme is made, an operator whose pattern it changed can read it, for as
   long as the route is its own.
9. A made scheme's report never changes.
10. A scheme that's previewed as allowed never fails for its size.
11. Nothing is saved with a token once a request has replaced it.
12. No read waits for a write, however many are waiting.

## Other rules
### The network
- There are no calendars. The service holds the timetable of one service day.
- Only a stop's code has to be unique, so two towns may each have a route 1. Codes are compared
  exactly, so "H1", "h1" and "H1 " are three codes.
- Patterns are identical if they have the same route, direction and stops, and a route never has two
  such. A pattern never has the same stop twice in a row.
- Only a change alters a pattern's calls. To add a stop to a line, add a new pattern and its trips.
- Two calls of a trip may have the same time.
- A connection joins trips of two different routes. Two that join the same calls are both kept.
- A walking time is the straight line between the connection's two stops at 1 m/s, rounded up, plus
  the extra seconds that the planner gave that connection for stairs or detours. So it changes when
  a stop is merged or moved, while the extra seconds stay. A gap that equals the walk is enough.
- Nothing is deleted along with something else: a route that has patterns, a pattern that has trips
  and a trip that has connections all get 409.

### Merges and removals
- A change or a scheme is worked out afresh when it's made, and isn't tied to a preview. Its reply
  says what it did, which after a colleague's edit may be more than was previewed.
- A merged or removed stop is deleted, and its code is free again. There's no undo. The stop that
  stays keeps its name and place.
- Two stops serve opposite directions if their bearings are more than 90° apart, or if some route
  calls at one going outbound and at the other going inbound. So a terminus that a route uses both
  ways can't be merged with another of that route's stops, though either can still be removed.
- A stop remembers the bearings of those that were merged into it, and they count in later merges.
  Editing a stop replaces only its own bearing, and isn't compared with the remembered ones, which
  can't be seen or cleared. So a planner can turn a stop, merge it and turn it back.
- The 400 m and doubling back are only judged between a merge's own two stops. So merges in a row can
  move a call farther, and a real loop can become a short one when its farthest stop is merged,
  removed or moved.
- A collapsed call keeps the times of the stop that stays, since that's when the bus is really
  there. If the trip called there more than once, it keeps the first arrival and the last departure.
  A call that only moves to the other stop keeps its own times.
- A connection at a removed stop moves to the trip's call before or after, whichever leaves more
  time to spare, however long the walk. It doesn't move to the feeder's first call or the onward
  trip's last, where there's no ride to connect, unless there's no other choice.
- A change that would leave a pattern with fewer than two calls is refused even if the pattern has
  no trips. The preview leaves a connection's end on such a pattern's trip where it is today, and
  measures the walk from there to the other end, which may move.

### Schemes
- Each change is worked out without looking ahead to the later ones. So their order can decide
  whether a bus doubles back, where a connection ends up, and whether that's too tight.
- A draft's size is measured afresh for each report and apply, and counts changes that would be
  refused. One that's too large can still be posted, and is refused for nothing else.
- A draft names its stops by id, so a new stop with the same code doesn't stand in for a gone one.
- A scheme's removal gets 400 even if its `into` is null.
- A retry of a scheme's apply, under the same idempotency key, gets its report even if the trips in
  it have since been deleted.
- Any planner may read, apply or drop any draft. Two schemes may have the same name.
- A report that an older build kept, before operators could read schemes, doesn't say whose a trip was
  unless the scheme changed it. If such a trip was deleted before a newer build first started, no
  operator sees its end of a connection.

### Accounts
- Any planner can add an account and replace any account's token, which ends the last one. The
  admin's is only replaced by changing `ADMIN_TOKEN`, and a request to replace it gets 409. No account
  can be closed.

### Requests
- A query's names are judged after the 404 or 405 for a path or a method that doesn't exist, and
  before an id or a body is looked at.
- Most writes give up with 503 after waiting 30 seconds for their turn, but a merge, a removal or a
  stop's edit has 5 minutes, and applying a scheme has 30. A write whose client has hung up keeps its
  place, and is still made.
- A copy of the server that hangs in the middle of a write, or loses its network then, holds up the
  other copies' writes for as long as 5 minutes. It can't be told from one on a busy machine.
