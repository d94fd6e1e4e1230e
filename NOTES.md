# Notes

## Open questions about the spec
- **What makes two stops serve opposite directions?** Either of two things does. Their bearings are
  more than 90° apart, or some route calls at one going outbound and at the other going inbound. The
  second is strict: a terminus that a route uses both ways can't be merged with another of that
  route's stops, though either can still be removed.
- **Where does a walking time come from?** It's the straight line between the connection's two stops
  at 1 m/s, rounded up, plus the extra seconds that the planner gave that connection for stairs or
  detours. So it changes when a stop is merged or moved. The extra seconds stay as they were.
- **Which times does a collapsed call keep?** Those of the stop that stays, since that's when the bus
  is really there. If the trip called there more than once, it keeps the first arrival and the last
  departure. A call that only moves to the other stop keeps its own times.
- **What becomes of a connection at a removed stop?** It moves to the trip's call before or after,
  whichever leaves more time to spare. It doesn't move to the feeder's first call or the onward
  trip's last, where there's no ride to connect, unless there's no other choice.
- **Are there calendars?** No. The service holds the timetable of one service day.

## Rules that must always hold
1. Times along a trip never run backward.
2. Every trip keeps at least two calls.
3. A promised connection is never shorter than its walking time, and only ends when a planner
   withdraws it.
4. Stops that serve opposite directions are never merged.
5. A merge or a removal does all that its preview shows or nothing at all, and a bus still calls at
   every other stop that it did.
6. An operator reads only its own lines, and changes nothing.
