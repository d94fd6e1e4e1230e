// The wording and the codes of refusals, and the reply that carries one. A 400 that names a
// field is worded where that field is checked, and the queue's 503s are in writes.stet.
import error
import json { Json }
import server/http
import ./connection_view { View }
import ./plan { Refusal }
import ./promise { Connection }

// ## Merges, removals and schemes

// `reason` is the first of the report's refusals.
pub fn of_plan<R: Json>(reason: Refusal, report: R) -> error.Error {
  with_details(explain(reason), report)
}

fn explain(reason: Refusal) -> error.Error {
  match reason {
    :stop_gone => error.conflict("a stop no longer exists", code: "stop_gone")
    :opposite_directions =>
      error.conflict("the stops serve opposite directions", code: "opposite_directions")
    :too_far =>
      error.conflict("the stops are more than {plan.near_meters} m apart", code: "too_far")
    :doubles_back => error.conflict("a bus would double back", code: "doubles_back")
    :too_few_calls =>
      error.conflict("a pattern would have fewer than two calls", code: "too_few_calls")
    :too_tight =>
      error.conflict("a connection would be shorter than its walking time", code: "too_tight")
  }
}

pub fn removal_has_body() -> error.Error {
  error.bad_request("a removal takes no body, or an empty JSON object")
}

pub fn apply_has_body() -> error.Error {
  error.bad_request("applying a scheme takes no body, or an empty JSON object")
}

pub fn already_made() -> error.Error {
  error.conflict("the scheme has already been made", code: "already_made")
}

pub fn too_large(size: Int, limit: Int) -> error.Error {
  error.conflict("the scheme's size is {size}, and the limit is {limit}", code: "too_large")
}

// ## Other writes

data TooTight is Json { too_tight: List<View> }

// For an edit to a stop or a trip, which would leave these connections too tight.
pub fn too_tight(connections: [Connection]) -> error.Error {
  with_details(explain(:too_tight), TooTight { too_tight: connections.map(connection_view.view) })
}

pub fn too_tight_to_promise(connection: Connection) -> error.Error {
  error.conflict(
    "the walk takes {connection.walk_seconds()} s, and the buses are {connection.gap_seconds()} s apart",
    code: "too_tight",
  )
}

pub fn code_taken() -> error.Error {
  error.conflict("another stop has that code", code: "code_taken")
}

pub fn pattern_exists() -> error.Error {
  error.conflict("the route already has that pattern", code: "pattern_exists")
}

pub fn admin_token() -> error.Error {
  error.conflict("the admin's token is the setting ADMIN_TOKEN", code: "admin_token")
}

// ## The reply

fn with_details<T: Json>(take refusal: error.Error, details: T) -> error.Error {
  error.with_attachment(refusal, "details", json.encode(details).into_bytes())
}

// The library's usual body, with "details" added if the failure has any.
pub fn respond(request: http.Request, e: error.Error) -> http.Response {
  (_, details) = e.attachments().first() else return http.json_errors(request, e)
  body = json.object()
    .put("error", e.public_message())
    .put("code", e.client_code())
    .raw("details", details.utf8() else panic("the details are JSON"))
    .finish()
  http.json(e.status, body)
}
