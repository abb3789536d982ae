// The library refuses an unknown field only on a route that reads a body, and never refuses an
// unknown query parameter. This is for a route that would do harm by ignoring either.
import error
import json { Json }
import server/http

data NoFields is Json {}

// Refuses any query parameter, and any body but an empty JSON object.
pub fn check_none(request: http.Request, body: http.Body) {
  if request.target().cut('?').1 is some(query) and query.split('&').any(part => part != "") {
    fail error.bad_request("this route takes no query parameters")
  }

  if body.bytes.is_empty() { return }
  _ = json.decode_strict<NoFields>(body.bytes) catch _ {
    fail error.bad_request("this route takes no body, or an empty JSON object")
  }
}
