// The routes that a crew uses at the pile.
import error
import json { Json }
import server/http { Request, Response, SignedIn }
import server/private_rows { Private }
import server/verbs { Verbs }
import ./access
import ./events { Action, Departure, Drop, Entry, Reading, Reset, Stop, Zero }
import ./prompt { Prompt }
import ./session { Refusal }
import ./state { database }

pub fn add_routes(edit router: http.Router<Text>) {
  router.read("GET /tests/:id/prompt", show_prompt)
  router.write("POST /tests/:id/start", start)
  router.write("POST /tests/:id/readings", add_reading)
  router.write("POST /tests/:id/gauge-resets", reset_gauge)
  router.write("POST /tests/:id/gauge-drops", drop_gauge)
  router.write("POST /tests/:id/stop", stop)
}

fn show_prompt(caller: SignedIn<Text>, request: Request, id: Str) -> Prompt {
  now = Clock.now()
  database.read(request, state => {
    session = access.to_read(state, caller, id).pile_test(state).session
    prompt.for_session(session, max(now, session.clock))
  })
}

fn start(caller: SignedIn<Text>, request: Request, id: Str, zero: Zero) -> Response {
  act(caller, request, id, :start(zero))
}

fn add_reading(caller: SignedIn<Text>, request: Request, id: Str, reading: Reading) -> Response {
  act(caller, request, id, :reading(reading))
}

fn reset_gauge(caller: SignedIn<Text>, request: Request, id: Str, reset: Reset) -> Response {
  act(caller, request, id, :reset(reset))
}

fn drop_gauge(caller: SignedIn<Text>, request: Request, id: Str, drop: Drop) -> Response {
  act(caller, request, id, :drop(drop))
}

fn stop(caller: SignedIn<Text>, request: Request, id: Str, why: Stop) -> Response {
  act(caller, request, id, :stop(why))
}

data ActionResponse is Json { prompt: Prompt, departures: List<Departure> }

// The session and its record are saved in one change, so neither can get ahead of the other.
fn act(caller: SignedIn<Text>, request: Request, id: Str, action: Action) -> Response {
  database.write(request, caller, (state, tx) => {
    pass = access.to_write(state, tx, id)
    var pile_test = pass.pile_test(state)
    edit session = pile_test.session

    (stage, was_stopped) = (session.stage_number(), session.is_stopped)
    departures = session.apply(action, tx.now) catch reason { fail explain(reason) }

    // A store that's short of room mustn't keep a pile under load.
    if session.is_stopped and not was_stopped { tx.allow_when_full() }

    entry = Entry {
      at: session.clock,
      by: access.name_in(tx),
      stage,
      action,
      load_kn: session.load,
      settlement_mm: session.settlement(),
      departures,
    }

    response = ActionResponse { prompt: prompt.for_session(session, session.clock), departures }
    state.record.insert((id, state.record.count_under(id)), Private(pass.engineer(), entry))
    state.tests.put(id, Private(pass.engineer(), pile_test))
    http.json_of(200, response)
  })
}

fn explain(reason: Refusal) -> error.Error {
  match reason {
    :not_started => error.conflict("the test hasn't started", code: "not_started")
    :already_started => error.conflict("the test has already started", code: "already_started")
    :finished => error.conflict("the test has finished", code: "finished")
    :wrong_gauges =>
      error.bad_request("give a dial for each gauge in use, and no other", code: "wrong_gauges")
    :unknown_gauge => error.bad_request("no gauge in use has that name", code: "unknown_gauge")
    :last_gauge => error.conflict("the last gauge can't be dropped", code: "last_gauge")
    :record_full => error.conflict("the test's record is full", code: "record_full")
  }
}
