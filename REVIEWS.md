# Reviews

## 2027-01-07, of commit 4633f65
One bug was found, and it takes a very large scheme. No wrong answer, leak or lost data was found.

### What was tried
All of it was over HTTP, on four cores, with `stet run` and then `stet run --release`.
- 1,185 random schemes on 210 networks with three operators, of which 311 were made. Each reply was
  compared with its preview and with what was then stored, and each operator's list and report with
  its part as worked out separately, and again after its patterns and trips had been deleted.
- Strangers, and operators asking for drafts and others' schemes. Odd text in names, odd ids and
  paging, repeats under one idempotency key, a route changing hands, and a restart.
- Two applies, a delete and a removal racing on one scheme, 20 times.
- Full pages of schemes with 50 changes each, merges of up to 300 patterns, and reports of 116 to
  242 MB, read by up to 16 callers at once and while a planner made another scheme.

### Bug: an operator gets 503 for a large made scheme's report, which a planner can read
**Input.** There are 500 stops in a row, 50 m apart. North has 37 routes, each with one pattern along
all 500 and 100 trips. South has one route, with one trip along stops 0, 1 and 2, counting from 0. A
scheme removes stops 1, 125, 249, 373 and 498, and is made. Its report is 224 MB, and South's part
of that is 460 bytes. North and South each ask for `GET /schemes/:id/report`.

**Right answer.** 200 with its part. By rule 15 and the ticket, an operator whose pattern a made
scheme changed can read it, and README.md says that one reads a 228 MB report in 3 to 4 seconds.

**What it did.** It replied 503 "it can't be done now" after 4 to 10 seconds, to South as well as
North. This isn't the server turning callers away. Its log says "the transaction was idle for too
long between statements, and was rolled back". How often depends on the build and the load:

| Build | Reads at once | Operators' 503s | Planners' 503s |
|-|-|-|-|
| Development | 1 | 10 of 14 | 0 of 7 |
| Development | 6 | 12 of 12 | 0 of 6 |
| Release | 1 | 0 of 10 | 0 of 5 |
| Release | 8 | 1 of 32 | 0 of 16 |
| Release | 12 | 15 of 48 | 0 of 24 |

A 116 MB report failed too, for 1 of 8 reads at once, but only on the development build. On that
build the first apply of the scheme above also got 503, with the same line in the log and no other
caller. It stayed a draft, and a second try made it.

### For the owner to decide
README.md or NOTES.md allows each of these. Each was seen, and could hurt someone.
1. **An operator isn't told that its connection got tighter, if only the other end moved.** A scheme
   changed both North and South, and moved North's end of a connection between them. The time to
   spare fell from 220 s to 78 s. South's report had no `moved_connections`, though its bus is the one
   that has to wait.
2. **An operator loses a scheme when its route is handed over.** It got 404 as soon as the route was
   another's, and the new operator got 200. The ticket's first "Must hold" has no such end.
3. **A scheme's name is shown whole.** South read "North 55 loses B; South loses Q".
4. **The order of a scheme's changes decides whether a bus may double back.** Take the pattern A, X,
   F, B, E, where A, X and B are within 100 m and F is 800 m from B. "Remove F, merge A into B" is
   refused as `doubles_back`. "Merge A into B, remove F" is made, and leaves B, X, B, E.
5. **Merges in a row can move a call any distance.** Three merges of 400 m each moved one 1,200 m.
6. **Opposite stops can be merged by editing one first.** Stops that faced 90° and 270° were refused,
   and then merged once the first had been given the bearing 270.
7. **A promised connection can be left with no ride to it.** A feeder calls at A, B and C, with a
   connection from B. Removing A makes B its first call, and the report doesn't mention the connection.
8. **Applying a scheme can do more than was previewed.** One that was previewed with no patterns
   rewrote a pattern that had been added since. There's no undo.
9. **A scheme can be previewed as allowed, and be too large to make.** With 40 of North's routes in
   the bug above, the report is 242 MB. Applying it got 500 "it may have been done", and saved
   nothing. That's 4,000 trips and 5 changes, where README.md's example has 5,000 and 50.
10. **A merge on long patterns is slow to save.** 100 patterns of 500 calls took 47 s, though the
    preview took 0.1 s, and 300 patterns of 60 calls took 7 s. By NOTES.md, other writes wait
    meanwhile, and most give up after 30 s.

## 2027-01-07, a second review, of commit b64c8ef
The code is the same as above, and this review looked where that one didn't. One more bug was found,
and it takes a long change with others waiting. No wrong answer, leak or lost data was found.

### What was tried
All of it was over HTTP, on four cores, with the release build.
- A city of 8,000 stops, 400 routes, 1,200 patterns, 30,000 trips and 20,000 connections. Writes took
  2 to 22 ms as it grew. Every list was read to its end by a planner and by operators of three sizes.
  Merges, removals and schemes of up to 50 changes were made on it, with reads and writes meanwhile.
- Ten callers making 35,000 random requests to two copies of the server on one database. A copy was
  killed 26 times, the database's connections were cut 13 times, and each failed write was retried
  under its idempotency key. Afterward, the stops, trips, connections and made schemes were just those
  that had been acknowledged. Times ran forward, every connection could be walked, and each
  operator's lists had just its own part.
- 240 schemes made by the build from before the ticket, some with their trips since deleted. They
  were read after two new copies started at once, and again after `pg_dump` and `pg_restore`.
- Odd text, numbers, times, positions, paging and bodies on the requests that aren't about schemes,
  deleting what's in use, and a route with 400 patterns.

### Bug: reads wait for a long change, and can get 504, once 13 writes are waiting for it
**Input.** In the city above, a planner applies a scheme of 50 merges, which rewrites 649 patterns and
16,225 trips and takes 34 s. A second later, 13 unused stops are each sent a `PUT /stops/:id` at once.
A second after that, an operator asks for `GET /connections` and for an earlier scheme's report, and
a planner asks for a removal's preview.

For a smaller setup, give 100 routes one pattern each along the same 500 stops, with no trips. Merging
two neighbors there took 41 to 72 s, and can stand in for the scheme.

**Right answer.** 200 at once. NOTES.md says that changes wait behind a long one, but "Reads take no
turn". With 12 writes waiting, each of these reads took at most 0.04 s.

**What it did.** `GET /connections` hung for 30 s, and got 504 "the request took too long". So did
`GET /connections/:id`, in the smaller setup. The report and the preview hung until the scheme was made.
`GET /stops` kept answering at once. The log says that all the database connections were busy.

| Long change | Writes waiting | Slowest `GET /connections` | Slowest report or preview |
|-|-|-|-|
| The merge, 72 s | 12 `POST /stops` | 0.03 s | 0.04 s |
| The merge, 71 s | 13 `POST /stops` | 29 s, until the writes gave up | 29 s |
| The merge, 41 s | 13 `PUT /stops/:id` | 504 after 30 s | 39 s |
| The scheme, 34 s | 13 `PUT /stops/:id` | 504 after 30 s | 32 s |
| A like scheme, 34 s | One client's retries | 21 s | 21 s |

So it doesn't take 13 planners. In the last row, a single client sent one `PUT` with no idempotency
key, and hung up and sent it again each second.

### For the owner to decide
None of these is in the list above. Each was seen, and could hurt someone, but isn't clearly against
SPEC.md, README.md or NOTES.md.
1. **A misspelled `into` in the query removes the stop.** `POST /stops/:id/removal?into=7` gets 400, by
   rule 8. With `?Into=7`, `?into[]=7` or `?into_id=7` it got 200, and the call was dropped. Unknown
   names in a query are ignored, though in a body they're refused. So
   `POST /schemes/:id/apply?dry_run=true` made the scheme, and `GET /trips?route_id=1` listed every
   route's trips. There's no undo.
2. **A removal can turn a promised connection into a walk of any length.** One with a walk of 10 m and
   65 minutes between the buses became a walk of 2,990 m, and was allowed. The report shows it as
   moved. Only merges are held to 400 m.
3. **A busy stop's merge loses its report if the reply is lost.** With 4,500 trips the report was
   1.7 MB. A repeat under the same key got 409 `already_done`, and a single merge leaves no record.
4. **A remembered bearing can't be seen or corrected.** A stop that faced 0° was merged into one that
   faced 90°. Merging a 100° stop into that one was then refused as `opposite_directions`, even after
   it had been turned to 100° too. If the 0° was a typing mistake, nothing shows it or clears it.
5. **Removing the far stop of a spur leaves the bus standing.** A 08:00, B 08:10, X 08:20, B 08:30,
   C 08:40 became a wait at B from 08:10 to 08:30.
6. **The order of a scheme's changes decides whether a connection is too tight.** A feeder calls at
   P, X and Q, 100 m apart, with a connection from X. "Remove X, merge P into a stop 390 m back" is
   refused as `too_tight`. The other order is allowed, and ends with the same stops and times.
7. **A planner who leaves can keep a way in.** One planner replaced a colleague's token and kept it.
   After its own had been replaced, it still removed a stop as the colleague. No account can be
   closed.
