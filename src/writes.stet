// How a route that saves is added, and how its requests wait for their turns.
import error
import json
import type_parts
import server/db { Tx }
import server/http { Input }
import server/marks
import server/repeats
import server/row_ids
import server/slots
import server/verbs
import ./access { Caller, Planner }

// A write that waits still counts as a running request, and a busy core runs only 64 of those.
const max_waiting = 50

// One write has its turn (see access.Planner), and the next waits for that in the database.
const max_connected = 2

// The other writes wait here, so that they leave the database's connections to reads.
fn queued<E>(write: fn() -> http.Response fails E) -> http.Response {
  writes = slots.Limit { name: "writes", max_per_key: 1 + max_waiting }
  reply = slots.try_run(writes, "all", () => {
    slots.run_when_free("connected writes", () => max_connected, forever, write)
      else fail error.unavailable("the write waited too long for its turn")
  })

  reply else fail error.unavailable("too many writes are waiting")
}

// This is the library's `router.change`, behind the queue. An `http.Order` could queue every write
// too, but only for 30 seconds, whatever its route allows.
pub fn add<A: record of Input, R: row_ids.Searchable + verbs.Outcome of db.Recorded>(
  edit router: http.Router<Caller>,
  route: Route<A>,
  handler: pure fn(Planner, edit Tx, ..A) -> R fails error.Error | json.Error allowing marks.InTx,
  key: repeats.Use = :optional,
) {
  from handler

  use = router.use_of_keys<R>(key)
  router.writes(route.planned, call => {
    sent_key = repeats.key_sent(call, use)
    queued(
      () => verbs.change_once<http.Router<Caller>, Planner, A, R>(
        call,
        sent_key,
        use,
        (planner, tx) => { handler(planner, edit tx, ..call.inputs<A>()) },
      )
    )
  })
}

// A method and a path, as in "PUT /stops/:id". It doesn't compile unless each `:name` is read.
pub type Route<A> { planned: read Planned }

type Planned = http.Planned<http.Writes, http.Staff<Caller>>

pub Route<A: record of Input> is FromLiteral<()> {
  fn plan(pieces: [Str], _known: [type_parts.Nothing?]) -> Planned fails type_parts.Refused {
    http.plan<http.Writes, Caller, http.Staff<Caller>>(pieces[0], ["planner"], http.taken_by<A>)
  }

  fn fill(plan: Planned, .._holes: ()) -> Route<A> { Route { planned: plan } }
}
