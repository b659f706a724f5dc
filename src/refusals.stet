// What a crew is told when an action is refused.
import error
import server/http { Request, Response }
import ./events { Action }
import ./session { Refusal }

pub fn explain(reason: Refusal, action: Action) -> error.Error {
  match reason {
    :not_started => error.conflict("the test hasn't started", code: "not_started")
    :already_started => error.conflict("the test has already started", code: "already_started")
    :finished => error.conflict("the test has finished", code: "finished")
    :wrong_gauges => error.bad_request(ask_for_dials(action), code: "wrong_gauges")
    :unknown_gauge => error.bad_request("no gauge in use has that name", code: "unknown_gauge")
    :last_gauge => error.conflict("the last gauge can't be dropped", code: "last_gauge")
    :record_full => error.conflict("the test's record is full", code: "record_full")
  }
}

fn ask_for_dials(action: Action) -> error.Sentence {
  request: error.Sentence = "give a dial for each gauge in use, and no other"
  if action is not :reading(_) { return request }
  "{request}. A lost gauge can be dropped, or the test stopped by hand"
}

// Every bad change of limit is a `bad_request`, even one that names another of the plan's limits.
pub fn unknown_field_as_bad_request(request: Request, failure: error.Error) -> Response {
  if failure.client_code() != "unknown_name" { fail failure }
  http.coded_errors(request, error.with_code(failure, "bad_request"))
}
