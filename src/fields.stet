// The kinds of input that several requests share.
import json { Json }
import server/http
import server/owned

// Reads a list's `after` and `limit` from the query string.
pub type Paging = owned.Wanted<200>

pub type Name = Text
  where not it.is_blank() and it.char_count() <= 100, "must have 1 to 100 characters"

// What a sign or a printed timetable shows, such as "H1234" for a stop or "550B" for a route.
pub type Code = Text
  where not it.is_blank() and it.char_count() <= 40, "must have 1 to 40 characters"

data EmptyObject is Json {}

// Whether there's no body, or just an empty JSON object.
pub fn is_plain(body: http.Body) -> Bool {
  if body.bytes.is_empty() { return true }
  _ = json.decode_strict<EmptyObject>(body.bytes) catch _ { return false }
  true
}
