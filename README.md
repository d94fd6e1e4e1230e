# Bus stop consolidation

This is an HTTP service for a transit authority that's thinning out bus stops which stand too close
together. Planners keep the timetable in it, and then merge or remove stops. The service repairs all
that depended on a stop, shows the result in a preview, and refuses a change that would break the
timetable. Bus operators can read their own lines, and change nothing. The data is kept in Postgres.

A *route* is a bus line, and each of its *patterns* is an ordered list of *calls* at stops. A *trip*
gives a time to each call of a pattern. A *connection* is a promise that passengers can walk from one
trip to another in time. A *scheme* makes several merges and removals as one, and keeps the record.

NOTES.md has the rules that must always hold, and the finer points that this page leaves out.
AGENTS.md is for whoever changes the code.

## Trying it
You need Stet, Postgres 14 or later, and curl 7.82 or later. Paste the commands into one shell, in
this folder. The replies are shown with line breaks added, and with `…` where a part is left out.

First build the server, start it on a new database, and wait until it answers.

```sh
stet build
export ADMIN_TOKEN=$(openssl rand -hex 16)
DATA=$(mktemp -d) kit/bin/with-database tmp/main 2> server.log &
curl -s --retry 60 --retry-delay 1 --retry-connrefused -o /dev/null 127.0.0.1:8080/healthz

api() {
  curl -s "127.0.0.1:8080$1" -H "Authorization: Bearer $ADMIN_TOKEN" ${2:+--json} ${2:+"$2"}
  echo
}
```

Add an operator, six stops along a street, and two lines. The 55 reaches stop 2 a minute before the 71
leaves it, and that connection is promised. Each reply has the `id` of what was added.

```sh
api /accounts '{"name": "Liikenne Oy", "role": "operator"}'
for east in 385000 385500 385540 386000 386050 386100; do
  api /stops '{"code": "H'$east'", "name": "Hämeentie", "easting": '$east', "northing": 6672000, "bearing": 90}'
done
api /routes '{"code": "55", "name": "Koskela", "operator_id": 2}'
api /routes '{"code": "71", "name": "Malmi", "operator_id": 2}'
api /patterns '{"route_id": 1, "direction": "outbound", "stop_ids": [1, 2, 3]}'
api /patterns '{"route_id": 2, "direction": "outbound", "stop_ids": [2, 4, 5]}'
api /trips '{"pattern_id": 1, "code": "55-0800", "calls": [
  {"stop_id": 1, "arrival": "08:00", "departure": "08:00"},
  {"stop_id": 2, "arrival": "08:02", "departure": "08:02"},
  {"stop_id": 3, "arrival": "08:03", "departure": "08:03"}]}'
api /trips '{"pattern_id": 2, "code": "71-0803", "calls": [
  {"stop_id": 2, "arrival": "08:03", "departure": "08:03"},
  {"stop_id": 4, "arrival": "08:05", "departure": "08:05"},
  {"stop_id": 5, "arrival": "08:06", "departure": "08:06"}]}'
api /connections '{"from": {"trip_id": 1, "stop_id": 2}, "to": {"trip_id": 2, "stop_id": 2}, "extra_walk_seconds": 30}'
```
```text
{"id":2}
{"id":1,"code":"H385000","name":"Hämeentie","easting":385000,"northing":6672000,"bearing":90}
…
{"id":1,"from":{…},"to":{…},"extra_walk_seconds":30,"walk_seconds":30,"gap_seconds":60}
```

Stops 2 and 3 are only 40 m apart. A preview shows that 2 can't be merged into 3, since the 55 would
then arrive just as the 71 leaves.

```sh
api '/stops/2/merge-preview?into=3'
```
```text
{"stop_id":2,"into":3,"is_allowed":false,"refusals":["too_tight"],
 "patterns":[…],"trips":[…],"moved_connections":[…],
 "too_tight":[{"id":1,"from":{…},"to":{…},"extra_walk_seconds":30,"walk_seconds":30,"gap_seconds":0}],
 "doubling_back":[]}
```

The other way round is allowed. This makes the merge, and the reply says what it changed.

```sh
api /stops/3/merge '{"into": 2}'
```
```text
{"stop_id":3,"into":2,"is_allowed":true,"refusals":[],
 "patterns":[{"id":1,"route_id":1,"direction":"outbound","before":[1,2,3],"after":[1,2]}],
 "trips":[{"id":1,"code":"55-0800","pattern_id":1,"new_pattern_id":1,
   "before":[{"stop_id":3,"arrival":"08:03:00","departure":"08:03:00"}],"after":[]}],
 "moved_connections":[],"too_tight":[],"doubling_back":[]}
```

Now draft a scheme that removes stop 4 and merges 5 into 6, and read its report. Nothing changes yet.

```sh
api /schemes '{"name": "East end", "changes": [
  {"kind": "removal", "stop_id": 4}, {"kind": "merge", "stop_id": 5, "into": 6}]}'
api /schemes/1/report
```
```text
{"id":1,"name":"East end","changes":[…],"status":"draft"}
{"is_allowed":true,"refusals":[],"changes":[…],
 "patterns":[{"id":2,"route_id":2,"direction":"outbound","before":[2,4,5],"after":[2,6]}],
 "trips":[…],"moved_connections":[],"too_tight":[]}
```

Applying it makes both changes, and replies with the same report. The last line stops the server.

```sh
api /schemes/1/apply '{}'
api /schemes/1
api /patterns/2
kill $!
```
```text
{"is_allowed":true,"refusals":[],…}
{"id":1,"name":"East end","changes":[…],"status":"made"}
{"id":2,"route_id":2,"direction":"outbound","stop_ids":[2,6]}
```

## Running it in production
`stet release` proves the claims, runs the tests and builds out/main. Run that with `DATABASE_URL` set
to your database, and `ADMIN_TOKEN` set to a secret of at least 16 bytes, which is the first planner's
token. It serves http://127.0.0.1:8080 unless `HOST` and `PORT` say otherwise, and `HOSTS` lists the
names that it answers to.

The server creates or updates its tables as it starts. Several copies can share a database, but stop
the old ones before you start a new build.

## Requests
Each request needs a bearer token, except /healthz, which doesn't ask the database. Operators may list
and read stops, routes, patterns, trips, connections and schemes, and read a scheme's report. The rest
is for planners.

| Path | Methods | Body |
|-|-|-|
| /accounts | GET, POST | `name`, and `role`, which is planner or operator |
| /accounts/:id/token | POST | None. The reply has the new token |
| /stops, /stops/:id | GET, POST, PUT | `code`, `name`, `easting` and `northing` in ETRS-TM35FIN meters, and `bearing`, the way that buses travel, in degrees from north |
| /routes, /routes/:id | GET, POST, PUT, DELETE | `code`, `name`, `operator_id` |
| /patterns?route_id=, /patterns/:id | GET, POST, DELETE | `route_id`, `direction`, which is outbound or inbound, and 2 to 500 `stop_ids` |
| /trips?pattern_id=, /trips/:id | GET, POST, PUT, DELETE | `pattern_id` (not in a PUT), `code`, `calls`. Times run up to 47:59:59, for night buses |
| /connections?trip_id=, /connections/:id | GET, POST, DELETE | `from`, `to` and optionally `extra_walk_seconds`. If a trip calls at the stop twice, add the call's `position`, from 0 |
| /stops/:id/merge-preview?into= | GET | |
| /stops/:id/removal-preview | GET | |
| /stops/:id/merge | POST | `into` |
| /stops/:id/removal | POST | None, or `{}` |
| /schemes, /schemes/:id | GET, POST, DELETE | `name`, and 1 to 50 `changes`, each `{"kind": "merge", "stop_id": 4, "into": 5}` or `{"kind": "removal", "stop_id": 4}` |
| /schemes/:id/report | GET | |
| /schemes/:id/apply | POST | None, or `{}` |

A removal with any other body gets 400, since it may have been meant as a merge.

In its query, a list takes `after`, `limit` and the filter that's shown above, and a merge's preview
takes `into`. Any other name gets 400, even with no value, and is the reply's `field`. That holds for
every request but /healthz, and a 401 or a 403 comes first.

A list has up to 200 `items`. If it has a `next`, pass that as `?after=`. A write that's sent again
with the same `idempotency-key` header isn't done twice, except that a token is always a new one.
If the first reply was over 1 MiB, as a busy stop's report can be, the repeat gets 409 `already_done`.

Writes are made one at a time. On each copy of the server, 50 can wait behind the one that's being
made. Any more get 503 at once, and change nothing. Reads don't wait for them, since writes hold at
most two of a copy's connections to the database. It has 16, and `SQL_POOL` should give it at least 5.

### Merges and removals
A preview, a merge and a removal reply with the same report: `is_allowed`, the `refusals`, the
`patterns` and `trips` that change, the `moved_connections`, those that are `too_tight`, and the
ids of the patterns that would be `doubling_back`, lowest first. A refused change gets 409 with the
report in `details`. Its `code` is the first of the `refusals`, which has all that apply, in this
order:

| Refusal | When |
|-|-|
| `opposite_directions` | A merge's stops serve opposite directions. This relies on the bearings that planners give, which are taken as true |
| `too_far` | A merge's stops now stand more than 400 m apart in a straight line, whether or not a pattern calls at them |
| `doubles_back` | Before a merge, some pattern goes from one of the two stops to the other by way of one or more calls, none at either of the two, and all at most 400 m from the stop that stays. A line that goes farther away in between is a real loop, and may be merged |
| `too_few_calls` | A pattern would be left with fewer than two calls |
| `too_tight` | A promised connection couldn't be walked in time. Moving a stop or retiming a trip can also be refused for this |

### Schemes
A new scheme gets 400 if a stop doesn't exist, goes twice, or both goes and is merged into. Its
`status` is `draft`. A draft can't be edited, and changes and reserves nothing.

Its changes are taken in order, each by the rules above, on the network that the earlier ones leave.
There are three differences:
- A change whose stop or `into` no longer exists is refused as `stop_gone`, and for nothing else.
- Connections move at each change, but are judged only at the end. So `too_tight` refuses the scheme,
  and never one change.
- A refused change refuses the scheme. The rest are still worked out, as if it weren't there.

A draft's report is worked out afresh each time. It has:
- `is_allowed`, and all the `refusals` that apply anywhere, with `stop_gone` first.
- `changes`, each as given, with its own `refusals` and `doubling_back`, and the `stop_code` and
  `stop_name` of the stop that goes, if that still exists.
- `patterns`, `trips`, `moved_connections` and `too_tight`, which compare the network before the
  scheme with the network at its end, lowest id first. A pattern's `united_into` and `after` are
  those of the pattern that has its trips at the end.

Applying a scheme works it out again. A refused one gets 409 as a merge does, and stays a draft.
Otherwise all of it is saved, the reply is its report, and its `status` becomes `made`. From then on
its report stays as it was replied, and applying or deleting it gets 409 `already_made`.

A scheme's *size* may be at most **1,200,000**. Take the trips that call at a stop that goes, and add up:
- for each of those trips, its calls plus 20
- for each connection from or to one of them, 20
- for each pattern that has none of them, on a route that calls at such a stop, its calls plus 20

So 2,000 trips of 500 calls come to 1,040,000, and 10,000 of 60 to 800,000, however many changes there
are. For a larger draft, both the report and the apply get 409 `too_large`, with its size in the
message and no report. It stays a draft, and has to be split. A made scheme is read whatever its size.

### What an operator sees
An operator is one account, and a route names its operator. It lists and reads its own routes, their
patterns and trips, the stops that those call at, and the connections from or to its trips. Anything
else gets 404. Wherever it's shown a connection with another operator's line, that line's end is left
out, along with the gap and the walk.

It also lists and reads the made schemes that changed a pattern of one of its routes, and never a
draft. The replies have the same forms as a planner's, with only its own part:
- `name` is shown whole, as the planner wrote it.
- `changes` has those that took a stop from one of its patterns.
- `patterns` and `trips` have those of its routes.
- `moved_connections` has those whose end on one of its trips moved. If only the other end moved, the
  connection is left out.

That part follows the routes that the operator has now, so it passes on when a route is handed over,
and ends when the route is deleted. Nothing else changes it, not even deleting the patterns, trips and
connections that it names.

## What's proved, and what isn't
`stet prove` shows that what's listed as proved holds for every input. The rest is tried on examples
and random inputs, by `stet test --scripts`.

A change reads part of the network, works out a *plan*, reports it and saves it. The proofs begin
with the network as it was read, and end at the report's fields and the call that saves. They can't
see what SQL does. A scheme makes such a plan for each of its changes, and then one of its own, which
compares its start with its end.

### Proved
These hold of one merge or removal:
- **Times.** A trip's schedule has at least two calls, and its times never run backward. Rewriting
  one only fails if fewer than two calls would be left.
- **Calls.** A plan rewrites just the patterns and trips that call at the stop. Each call there
  moves to the other stop or is dropped, neighboring repeats become one, and no other stop is lost,
  added or reordered. At each other stop the bus is still there for all of the time that it was.
  Every time is one that the trip had at that stop, or at the merged one if those weren't neighbors.
- **Patterns.** A pattern is only united into an identical one that stays, which didn't change or
  else is older. No rewritten pattern is left identical to another. A trip goes where its pattern
  does, and has the same stops.
- **Connections.** A plan keeps every one, between the same trips and with the same extra seconds.
  An end on a rewritten trip has the stop and time of one of its new calls, and that stop's place.
  That's the same visit as before, unless its stop is gone. Then it's at the stop that stays, or for
  a removal at a call that's next to the old one in time. An end on any other trip is unchanged,
  and so is one on a trip that would be left with too few calls.
- **Refusals.** A plan is refused exactly when it joins opposite stops or stops more than 400 m
  apart, makes a bus double back as defined above, leaves a pattern or a trip with fewer than two
  calls, or leaves a connection that can't be walked in time. A refused plan is never sent to be
  saved, and a merge or a removal sends every other plan to be saved.
- **The report** lists just the plan's patterns and trips, with all that differs in each, just the
  connections that move to another stop or time, just those that can't be walked, just the patterns
  that would double back, lowest first and each once, and just the rules that would be broken. Its
  gaps and walking times are exact. A change that succeeds replies with the report of the plan that
  it saved.

These hold of a scheme:
- **Changes.** Each is refused for just the reasons that a single change would be on the network that
  the earlier ones leave, apart from `too_tight`. If one of its stops is gone, it's refused for
  `stop_gone` alone. A refused change leaves that network as it was.
- **Stops.** No allowed merge joins stops over 400 m apart. No two stops end up as one if any of
  their bearings are more than 90° apart, even by way of a third.
- **Trips.** Each has the stops that the allowed changes give it in turn, and keeps at least two calls
  and times that run forward. At each stop that doesn't go, the bus is still there for all of the
  time that it was.
- **Connections.** Every one is kept, between the same trips and with the same extra seconds.
- **Refusals.** The scheme is refused exactly when a change is, or when its plan leaves a connection
  that can't be walked at the end. Applying a draft sends its plan to be saved, once, unless it's
  refused. A scheme that's refused, or that was read as already made, is never sent to be saved.
- **The report** lists just what's in the plan, with exact gaps and walking times. A scheme that
  succeeds replies with the report of the plan that it saved, and sends that report to be kept.

Carrying the patterns and the connections' ends from one change to the next is only tested. So it
isn't proved that a scheme as a whole turns no bus back, keeps a route's two directions apart or
leaves time to walk every connection. Postgres checks the last of those on every commit.

These hold of an operator's report:
- **Its part.** It has just the patterns of the operator's routes, their trips, and the changes that
  took a stop from those patterns. It has just the connections whose end on one of the operator's
  trips moved. An end on another's trip is left out, along with the gap and the walk.
- **The reply.** A request for a report never gets an operator more than such a part, and no draft
  is worked out for it.

Finding which routes and trips are the operator's, and which schemes it may read, is only tested.

This holds of the whole server:
- **Access.** Every request that can save requires a planner.

### Checked at run time
Each plan first checks two things that its proofs rely on: that patterns and trips were read in
order of id, and that each trip has its pattern's stops.

Postgres checks on every commit that times run forward, that each pattern has two calls and no stop
twice in a row, that no route has two identical patterns, that each trip has a time for every call,
and that every connection can be walked. It doesn't check for opposite stops, distant ones or
doubling back. It also refuses to update or delete a made scheme. In the transaction that makes one,
a trigger records whose routes it changed, which is what lets their operators read it.

### Only tested
- **The details of a plan.** These are which neighbor of a removed stop a connection moves to, the
  order of `refusals`, and that a report shows no more of a trip than differs. For a scheme, they also
  include where each pattern, trip and connection ends up, and each change's `doubling_back`,
  `stop_code` and `stop_name`. Whole reports on many random networks are compared with a slow model,
  in src/model.tests. Another test looks for short loops that an allowed merge has made.
- **Reading and saving.** No SQL is proved. So it's only tested that a request's plan is for the stops
  that it names, that a change does all that its preview shows, that a stop remembers merged bearings,
  and that a made scheme's report is read back as it was replied. Random networks are run through the
  server, and each reply and all that's stored are compared with the model.
- **The other refusals.** Tests cover malformed requests, unknown names in a query, a scheme's size,
  and a moved stop, a retimed trip or a new connection that would leave too little time to walk.
- **Failures.** A change is saved whole or not at all. One merge, one removal and one scheme each get
  every single fault that the simulator has, such as a crash or a lost reply, and are then retried.
- **Several callers at once.** Planners take turns, a scheme is made at most once, nobody sees one half
  made, and no read waits for a write. There are nine simulated races, each run in only a dozen or so
  orders, and reads are tried with as many as 600 writes sent behind a merge that's held up.
- **Who sees what.** Only an account's latest token works, even for a write that's under way. An
  operator reads only its own lines and its own part of made schemes, including those that an older
  build made. Eight kinds of change to one operator's lines make no difference to any reply to another.
  That leaves out timing, and gaps in ids, which show how many rows others have.
- **Size and load.** Saving takes time in step with the calls that are rewritten, a scheme at the limit
  on size can be made and read, and a busy machine makes requests slower without making them fail.

## Speed and memory
These times are from the built server on four cores. `stet test --scripts` runs the scripts in test/.
Those in slow/ take minutes, and each says how to run it.

| Change | Preview | Making it | Script |
|-|-|-|-|
| A merge or a removal at a stop with 10,000 trips and as many connections | 1 to 2 s | 8 s | test/busy_stop.py, with `ROUTES=100` |
| A merge or a removal on 100 patterns of 500 calls | | 2 s | test/long_patterns.py |
| A scheme of 20 changes, on 2,000 trips of 60 calls | 1 s | 3 s | test/busy_street.py |
| A scheme of 50 changes, on 10,000 trips of 60 calls or 2,000 of 500 | 4 s | 15 s | slow/largest_schemes.py |
| Five schemes that are exactly at the limit, the slowest with 50,000 patterns | up to 8 s | 15 to 80 s | slow/schemes_at_the_limit.py |

A request has 256 MiB, which was enough for 5,000 trips of 500 calls at one stop, but not for 7,000. A
scheme's report and apply have 1 GiB. An operator whose part is all of a 228 MB report reads it in about
as long as a planner does, 3 to 4 seconds. A server with only one core answers nothing else while it
writes out a report, which for the largest takes just over a second.

If a database is from a build in which operators couldn't yet read schemes, the first start on it reads
each kept report once, at about 100 MB a second.
