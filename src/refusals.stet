// How the service says that a change would overfill a zone.
import error
import json { Json }
import server/http
import ./calendar { Week }

// After the change, `capacity_cm2` would be open in that week, and all of the zone's batches would
// need `needed_cm2`.
pub data ZoneFull { zone_id: Int, week: Week, capacity_cm2: Int, needed_cm2: Int }

const attachment_name: Str = "zone_full"

// Failing with this rolls the transaction back.
pub fn zone_full(full: ZoneFull) -> error.Error {
  body = json.object()
    .put("error", "the zone would overflow in week {full.week}")
    .put("code", "zone_full")
    .put("zone_id", full.zone_id)
    .put("week", full.week)
    .put("capacity_cm2", full.capacity_cm2)
    .put("needed_cm2", full.needed_cm2)
    .finish()
  refusal = error.conflict("the zone would overflow", code: "zone_full")
  error.with_attachment(refusal, attachment_name, body.into_bytes())
}

// Makes the response for every failure. It has the library's format, with more fields for ours.
pub fn respond(request: http.Request, failure: error.Error) -> http.Response {
  for (name, body) in failure.attachments() {
    if name == attachment_name { return http.json(failure.status, body.utf8_lossy()) }
  }

  http.json_errors(request, failure)
}
