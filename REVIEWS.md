# Reviews

## 2027-01-07, of commit 4633f65
One bug was found, and it takes a very large scheme. No wrong answer, leak or lost data was found.

### What was tried
All of it was over HTTP, on four cores, with `stet run` and then `stet run --release`.
- 1,185 random schemes on 210 networks with three operators, of which 311 were made. Each reply was
  compared with its preview and with what was then stored, and each operator's list and report with
  its part as worked out separately, and again after its patterns and trips had been deleted.
- Strangers, and operators asking for drafts and others' schemes. Odd text in names, odd ids and
  paging, repeats under one idempotency key, a route changing hands, and a restart.
- Two applies, a delete and a removal racing on one scheme, 20 times.
- Full pages of schemes with 50 changes each, merges of up to 300 patterns, and reports of 116 to
  242 MB, read by up to 16 callers at once and while a planner made another scheme.

### Bug: an operator gets 503 for a large made scheme's report, which a planner can read
**Input.** There are 500 stops in a row, 50 m apart. North has 37 routes, each with one pattern along
all 500 and 100 trips. South has one route, with one trip along stops 0, 1 and 2, counting from 0. A
scheme removes stops 1, 125, 249, 373 and 498, and is made. Its report is 224 MB, and South's part
of that is 460 bytes. North and South each ask for `GET /schemes/:id/report`.

**Right answer.** 200 with its part. By rule 15 and the ticket, an operator whose pattern a made
scheme changed can read it, and README.md says that one reads a 228 MB report in 3 to 4 seconds.

**What it did.** It replied 503 "it can't be done now" after 4 to 10 seconds, to South as well as
North. This isn't the server turning callers away. Its log says "the transaction was idle for too
long between statements, and was rolled back". How often depends on the build and the load:

| Build | Reads at once | Operators' 503s | Planners' 503s |
|-|-|-|-|
| Development | 1 | 10 of 14 | 0 of 7 |
| Development | 6 | 12 of 12 | 0 of 6 |
| Release | 1 | 0 of 10 | 0 of 5 |
| Release | 8 | 1 of 32 | 0 of 16 |
| Release | 12 | 15 of 48 | 0 of 24 |

A 116 MB report failed too, for 1 of 8 reads at once, but only on the development build. On that
build the first apply of the scheme above also got 503, with the same line in the log and no other
caller. It stayed a draft, and a second try made it.

### For the owner to decide
README.md or NOTES.md allows each of these. Each was seen, and could hurt someone.
1. **An operator isn't told that its connection got tighter, if only the other end moved.** A scheme
   changed both North and South, and moved North's end of a connection between them. The time to
   spare fell from 220 s to 78 s. South's report had no `moved_connections`, though its bus is the one
   that has to wait.
2. **An operator loses a scheme when its route is handed over.** It got 404 as soon as the route was
   another's, and the new operator got 200. The ticket's first "Must hold" has no such end.
3. **A scheme's name is shown whole.** South read "North 55 loses B; South loses Q".
4. **The order of a scheme's changes decides whether a bus may double back.** Take the pattern A, X,
   F, B, E, where A, X and B are within 100 m and F is 800 m from B. "Remove F, merge A into B" is
   refused as `doubles_back`. "Merge A into B, remove F" is made, and leaves B, X, B, E.
5. **Merges in a row can move a call any distance.** Three merges of 400 m each moved one 1,200 m.
6. **Opposite stops can be merged by editing one first.** Stops that faced 90° and 270° were refused,
   and then merged once the first had been given the bearing 270.
7. **A promised connection can be left with no ride to it.** A feeder calls at A, B and C, with a
   connection from B. Removing A makes B its first call, and the report doesn't mention the connection.
8. **Applying a scheme can do more than was previewed.** One that was previewed with no patterns
   rewrote a pattern that had been added since. There's no undo.
9. **A scheme can be previewed as allowed, and be too large to make.** With 40 of North's routes in
   the bug above, the report is 242 MB. Applying it got 500 "it may have been done", and saved
   nothing. That's 4,000 trips and 5 changes, where README.md's example has 5,000 and 50.
10. **A merge on long patterns is slow to save.** 100 patterns of 500 calls took 47 s, though the
    preview took 0.1 s, and 300 patterns of 60 calls took 7 s. By NOTES.md, other writes wait
    meanwhile, and most give up after 30 s.
