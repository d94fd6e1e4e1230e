// Refusals that show a planner what's in the way.
import error
import json { Json }
import server/http

pub fn with_details<T: Json>(take refusal: error.Error, details: T) -> error.Error {
  error.with_attachment(refusal, "details", json.encode(details).into_bytes())
}

// The library's usual body, with "details" added if the failure has any.
pub fn respond(request: http.Request, e: error.Error) -> http.Response {
  (_, details) = e.attachments().first() else return http.json_errors(request, e)
  body = json.object()
    .put("error", e.public_message())
    .put("code", e.client_code())
    .raw("details", details.utf8() else panic("the details are JSON"))
    .finish()
  http.json(e.status, body)
}
