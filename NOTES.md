# Notes

## Open questions about the spec
- **What makes two stops serve opposite directions?** Either of two things does. Their bearings are
  more than 90° apart, or some route calls at one going outbound and at the other going inbound. The
  second is strict: a terminus that a route uses both ways can't be merged with another of that
  route's stops, though either can still be removed.
- **Where does a walking time come from?** It's the straight line between the connection's two stops
  at 1 m/s, rounded up, plus the extra seconds that the planner gave that connection for stairs or
  detours. So it changes when a stop is merged or moved. The extra seconds stay as they were.
- **Which times does a collapsed call keep?** Those of the stop that stays, since that's when the bus
  is really there. If the trip called there more than once, it keeps the first arrival and the last
  departure. A call that only moves to the other stop keeps its own times.
- **What becomes of a connection at a removed stop?** It moves to the trip's call before or after,
  whichever leaves more time to spare. It doesn't move to the feeder's first call or the onward
  trip's last, where there's no ride to connect, unless there's no other choice.
- **Should a change be tied to its preview?** It isn't. It's worked out again when it's made, and
  its reply says what it did. So after a colleague's edit it may do more than was previewed. It could
  be refused unless it matches the preview.
- **How close do merged stops have to be?** There's no limit, and a moved call keeps its times, so a
  mistyped id can send a bus across the country in a minute. A largest distance would refuse that.
- **Can an edit get round the rule on opposite stops?** Yes: a planner can turn a stop, merge it and
  turn it back. And a wrong bearing that a stop remembers can't be seen or corrected. Edits could be
  compared with the remembered bearings, or could replace them.
- **Should a removal refuse a body?** It ignores one, so `{"into": 5}` sent to /removal by mistake
  removes the stop.
- **Are "H1", "h1" and "H1 " one code?** No. Codes are compared byte for byte.
- **Are there calendars?** No. The service holds the timetable of one service day.

## Rules that must always hold
1. Times along a trip never run backward.
2. Every trip keeps at least two calls.
3. A promised connection is never shorter than its walking time, and only ends when a planner
   withdraws it.
4. Stops that serve opposite directions are never merged.
5. A merge or a removal does all that its preview shows or nothing at all, and a bus still calls at
   every other stop that it did.
6. An operator reads only its own lines, and changes nothing.
7. Nothing is saved with a token once a request has replaced it.

## Other rules
- Changes are made one at a time, so they wait behind a long merge or removal. Most give up with 503
  after 30 seconds, but a merge, a removal or a stop's edit has 5 minutes. Reads take no turn.
- A merged or removed stop is deleted, and its code is free again. There's no undo. The stop that
  stays keeps its name and place.
- A stop remembers the bearings of those that were merged into it, and they count in later merges.
  Otherwise opposite stops could be joined by way of a third. Editing a stop replaces only its own
  bearing, and that isn't compared with the remembered ones.
- Patterns are identical if they have the same route, direction and stops, and a route never has two
  such. When they're united, one that didn't change stays, or else the oldest.
- A change that would leave a pattern with fewer than two calls is refused even if the pattern has
  no trips. The preview leaves a connection's end on such a pattern's trip where it is today, and
  measures the walk from there to the other end, which may move.
- A pattern never has the same stop twice in a row. Only a merge or a removal changes its calls, so
  to add a stop to a line, add a new pattern and its trips.
- Two calls of a trip may have the same time. A connection whose gap equals its walk is allowed.
- A connection joins trips of two different routes. Two that join the same calls are both kept.
- Only a stop's code has to be unique. Two towns may each have a route 1.
- Nothing is deleted along with something else: a route that has patterns, a pattern that has trips
  and a trip that has connections all get 409.
- An operator is one account. It sees the stops that its patterns call at. Of a connection with
  another operator's line it sees only its own end, and neither the gap nor the walk.
- Any planner can add an account and replace an account's token, which ends the last one. The
  admin's is only replaced by changing `ADMIN_TOKEN`, and a request to replace it gets 409.
