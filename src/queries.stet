// The names that each request takes in its query. The library would ignore any other, so that a
// misspelled `into` would make a removal.
import error
import url
import server/http

// A handler can only be sent the names that are listed here. `pattern` is the route's path.
fn names_taken(route: http.Match, pattern: Str) -> List<Text> {
  if route.writes { return [] }
  match pattern {
    "/accounts" | "/stops" | "/routes" | "/schemes" => ["after", "limit"]
    "/patterns" => ["after", "limit", "route_id"]
    "/trips" => ["after", "limit", "pattern_id"]
    "/connections" => ["after", "limit", "trip_id"]
    "/stops/:id/merge-preview" => ["into"]
    else => []
  }
}

pub fn refuse_unknown_names(request: http.Request, route: http.Match, pattern: Str) {
  (_, query) = request.target().cut('?')
  taken = names_taken(route, pattern)
  for param in url.parse_query(query else return) {
    if not taken.has(param.name) {
      fail error.with_field(error.bad_request("isn't a name that this request takes"), param.name)
    }
  }
}
