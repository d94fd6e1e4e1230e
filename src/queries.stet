// Refuses any name in a query that its request doesn't take. The library would ignore it, so that a
// misspelled `into` would make a removal.
import error
import format
import url
import server/http
import ./access { Caller }

// The names that the GET at a route's path takes. A file of handlers lists these beside its routes.
pub data Taken { path: Text, names: List<Text> }

// The fields of a type that's read from the query.
pub const names_in<Q: http.Query>: List<Text> =
  format.names_of<Q, http.InQuery>().map(name => copy name)

// This is the library's usual order of refusals, and then the check of the query. Every request but
// /healthz goes through it, so a route that isn't in `taken` takes no names, and nor does any
// write.
pub data NamesChecked { taken: List<Taken> }

pub NamesChecked is http.Order<Caller> {
  fn answer(
    self,
    edit arrived: http.Arrived<Caller>,
    steps: http.OrderSteps<Caller>,
  ) -> http.Response {
    arrived.require_path()
    route = arrived.require_route()
    arrived.require_caller()
    @refuse_unknown_names(arrived.request(), route, arrived.pattern(route))
    arrived.run(steps, route)
  }
}

fn NamesChecked.refuse_unknown_names(self, request: http.Request, route: http.Match, path: Str) {
  (_, query) = request.target().cut('?')
  for param in url.parse_query(query else return) {
    if route.writes or not @taken.any(it => it.path == path and it.names.has(param.name)) {
      fail error.with_field(error.bad_request("isn't a name that this request takes"), param.name)
    }
  }
}
