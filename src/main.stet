// An HTTP service on Postgres, where transit planners merge and remove bus stops. Any number of
// copies can share the database. NOTES.md lists the rules that must always hold, and README.md says
// what's proved. database.stet has the tables, and access.stet says who may reach which rows.

import cores
import keys
import settings
import system
import server/config
import server/db { Db, Tx }
import server/http
import server/kept_replies
import ./access { Role }
import ./accounts
import ./connections
import ./consolidation
import ./database
import ./patterns
import ./queries
import ./refusal
import ./routes
import ./schemes
import ./stops
import ./trips

fn add_routes(edit router: http.Router<access.Caller>) {
  // Only a planner gets into a route that can save.
  claim before http.Router.adds(_, route, _) { route.entry is :staff or not route.writes }

  accounts.add_routes(edit router)
  stops.add_routes(edit router)
  routes.add_routes(edit router)
  patterns.add_routes(edit router)
  trips.add_routes(edit router)
  connections.add_routes(edit router)
  consolidation.add_routes(edit router)
  schemes.add_routes(edit router)
  kept_replies.delete_when_expired(edit router)
  router.health("/healthz", () => true)
}

// A request gets 400 for any name in its query that these don't give it.
const query_names: List<queries.Taken> = [
  accounts.query_names,
  stops.query_names,
  routes.query_names,
  patterns.query_names,
  trips.query_names,
  connections.query_names,
  consolidation.query_names,
  schemes.query_names,
]

// HOSTS lists the names that the server answers to, and DATABASE_URL names the database.
pub fn main() {
  // The staff are just the planners, which the claim in add_routes takes for granted.
  claim before http.serve(config: served) {
    every role: Role { (Int(role) >= served.staff_role) == (role == :planner) }
  }

  system.private_file_modes()  // so that this machine's other users can't read what it saves
  host = settings.host("HOST") else "127.0.0.1"
  port = settings.port("PORT") else 8080
  admin_token = Keys.get("ADMIN_TOKEN") else fail config.invalid("ADMIN_TOKEN", "it isn't set")
  if not keys.has_min_size(admin_token, 16) {
    fail config.invalid("ADMIN_TOKEN", "it's under 16 bytes, so it could be guessed")
  }

  http_config = http.Config { max_body: 256 << 10, staff_role: Int(Role.planner) }

  // Check the settings first, since a migration can't be undone.
  http_config.validate(host)

  // Changes take turns, across all copies of the server (see access.Planner). If they were
  // serializable instead, a long merge would keep losing to short writes.
  var opened = db.open_from_settings(db.all_read_committed())

  // On a busy machine, a large report can take far longer than the usual 3 s between statements.
  opened.idle_transaction_timeout = 5m
  opened.migrate<database.Migrations>()

  // Up to four cores serve requests. They share what's created above, and the database's
  // connections. Each has its own copy of anything that's created inside this call.
  cores.each(config.core_count(port), _ => {
    with Db = opened {
      http.serve(
        host,
        port,
        http_config,
        request => access.sign_in(request, admin_token),
        refusal.respond,
        add_routes,
        order: queries.NamesChecked { taken: query_names },
      )
    }
  })
}
