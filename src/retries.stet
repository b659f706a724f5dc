// The answer to an action that's sent again under its idempotency key.
import error
import json { Json }
import server/http { Request, Response }
import ./events { Departure }
import ./prompt { Prompt }
import ./saving { ActionResponse }

data FirstResponse is Json { departures: List<Departure> }

// The stored response's prompt may no longer be safe to follow, so only its departures are kept.
pub fn answer(
  request: Request,
  stored: Response,
  read_prompt: fn() -> Prompt fails error.Error,
) -> Response {
  first = json.decode<FirstResponse>(stored.bytes() else panic("an action's reply has no secret"))
  current = read_prompt() catch error.Error { status: 404, .. } {
    gone = error.conflict("this was already done, on a test that's now gone", code: "already_done")
    return http.coded_errors(request, gone).header("x-already-done", "1")
  }

  http.json_of(200, ActionResponse { prompt: current, departures: first.departures }).as_repeat()
}
