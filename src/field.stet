// The routes that a crew uses at the pile.
import error
import json { Json }
import server/http { Request, Response, SignedIn }
import server/private_rows { Private }
import server/saved_state { Tx }
import server/verbs { Verbs }
import ./access
import ./events { Action, Departure, Drop, Entry, LimitChange, Reading, Reset, Stop, Zero }
import ./prompt { Prompt }
import ./room
import ./session { Refusal, Session }
import ./state { database, State }
import ./terms/rules
import ./terms/steps
import ./terms/stopping
import ./terms/storage

pub fn add_routes(edit router: http.Router<Text>) {
  // Each route that writes answers with the reply to its own kind of action.
  claim before http.answers(by, _, answer) {
    if by is :route(route) and route.writes and answer is :passed(sent) {
      any act(_, _, _, action) returned reply {
        route.text == route_for(action) and identical(sent, reply)
      }
    }
  }

  router.read("GET /tests/:id/prompt", show_prompt)
  router.write("POST /tests/:id/start", start)
  router.write("POST /tests/:id/readings", add_reading)
  router.write("POST /tests/:id/gauge-resets", reset_gauge)
  router.write("POST /tests/:id/gauge-drops", drop_gauge)
  router.write("POST /tests/:id/stop", stop)
  router.with_errors(unknown_field_as_bad_request, group => {
    group.write("POST /tests/:id/settlement-limit", change_limit)
  })
}

// Every bad change of limit is a `bad_request`, even one that names another of the plan's limits.
fn unknown_field_as_bad_request(request: Request, failure: error.Error) -> Response {
  if failure.client_code() != "unknown_name" { fail failure }
  http.coded_errors(request, error.with_code(failure, "bad_request"))
}

spec fn route_for(action: Action) -> Str {
  match action {
    :start(_) => "POST /tests/:id/start"
    :reading(_) => "POST /tests/:id/readings"
    :reset(_) => "POST /tests/:id/gauge-resets"
    :drop(_) => "POST /tests/:id/gauge-drops"
    :stop(_) => "POST /tests/:id/stop"
    :limit_change(_) => "POST /tests/:id/settlement-limit"
  }
}

pub spec fn was_asked_for(id: Str, action: Action) -> Bool {
  (any http.has_read<Text>(_, name, value) returned _ { name == "id" and value == id })
    and match action {
      :start(zero) => any http.has_read<Zero>(_, _, body) returned _ { identical(body, zero) }
      :reading(reading) => any http.has_read<Reading>(_, _, body) returned _ {
        identical(body, reading)
      }
      :reset(reset) => any http.has_read<Reset>(_, _, body) returned _ { body == reset }
      :drop(drop) => any http.has_read<Drop>(_, _, body) returned _ { body == drop }
      :stop(why) => any http.has_read<Stop>(_, _, body) returned _ { body == why }
      :limit_change(change) => any http.has_read<LimitChange>(_, _, body) returned _ {
        body == change
      }
    }
}

fn show_prompt(caller: SignedIn<Text>, request: Request, id: Str) -> Prompt {
  now = Clock.now()
  room.read(request, state => prompt_of(state, caller, id, now))
}

pub fn prompt_of(state: State, caller: SignedIn<Text>, id: Str, now: Moment) -> Prompt {
  claim if succeeds {
    storage.test_in(state, id) is some(saved)
      and identical(result, prompt.for_session(saved.session, max(now, saved.session.clock)))
  }

  session = access.to_read(state, caller, id).pile_test(state).session
  prompt.for_session(session, max(now, session.clock))
}

fn start(caller: SignedIn<Text>, request: Request, id: Str, zero: Zero) -> Response {
  act(caller, request, id, :start(zero))
}

fn add_reading(caller: SignedIn<Text>, request: Request, id: Str, reading: Reading) -> Response {
  act(caller, request, id, :reading(reading))
}

fn reset_gauge(caller: SignedIn<Text>, request: Request, id: Str, reset: Reset) -> Response {
  act(caller, request, id, :reset(reset))
}

fn drop_gauge(caller: SignedIn<Text>, request: Request, id: Str, drop: Drop) -> Response {
  act(caller, request, id, :drop(drop))
}

fn stop(caller: SignedIn<Text>, request: Request, id: Str, why: Stop) -> Response {
  act(caller, request, id, :stop(why))
}

fn change_limit(
  caller: SignedIn<Text>,
  request: Request,
  id: Str,
  change: LimitChange,
) -> Response {
  act(caller, request, id, :limit_change(change))
}

pub data ActionResponse is Json { prompt: Prompt, departures: List<Departure> }

fn act(caller: SignedIn<Text>, request: Request, id: Str, action: Action) -> Response {
  response = database.write(request, caller, (state, tx) => {
    claim if succeeds {
      any save_action(_, _, _, saved) returned response {
        identical(saved, action) and identical(result, http.json_of(200, response))
      }
    }

    http.json_of(200, save_action(edit state, edit tx, id, action))
  })

  if response.is_repeat { answer_retry(caller, request, id, response) } else { response }
}

data FirstResponse is Json { departures: List<Departure> }

// The stored response's prompt may no longer be safe to follow, so only its departures are kept.
fn answer_retry(caller: SignedIn<Text>, request: Request, id: Str, stored: Response) -> Response {
  first = json.decode<FirstResponse>(stored.bytes() else panic("an action's reply has no secret"))
  current = show_prompt(caller, request, id) catch error.Error { status: 404, .. } {
    gone = error.conflict("this was already done, on a test that's now gone", code: "already_done")
    return http.coded_errors(request, gone).header("x-already-done", "1")
  }

  http.json_of(200, ActionResponse { prompt: current, departures: first.departures }).as_repeat()
}

// The session and its record are saved in one change, so neither can get ahead of the other.
pub fn save_action(edit state: State, edit tx: Tx, id: Str, action: Action) -> ActionResponse {
  // Any of the crew may take any action that the session expects, but only the engineer may change
  // the limit.
  claim succeeds
    == (storage.is_crew(old state, id, tx.user_id)
      and (action is not :limit_change(_) or storage.is_engineer(old state, id, tx.user_id))
      and storage.test_in(old state, id) is some(was)
      and rules.is_expected(was.session, action))

  // That action goes on the record under their name, the session takes it at the change's time,
  // and they're told what was saved.
  claim if succeeds {
    storage.new_entry(old state, state, id, storage.record_size(old state, id)) is some(entry)
      and identical(entry.action, action)
      and (old tx).members.get(old tx.user_id)?.name == entry.by
      and (storage.test_in(old state, id), storage.test_in(state, id)) is (some(was), some(now))
      and storage.is_applied(was.session, now.session, entry, old tx.now)
      and storage.is_sound_step(was.session, now.session, entry, old tx.now)
      and result.departures == entry.departures
      and result.prompt == prompt.for_session(now.session, now.session.clock)
  }

  claim if succeeds {
    every each: Text {
      storage.record_size(state, each)
        == storage.record_size(old state, each) + if each == id { 1 } else { 0 }
    }
  }

  // Every stop, and every limit that's newly reached, may use the store's reserve.
  claim if succeeds
      and (storage.test_in(old state, id), storage.test_in(state, id)) is (some(was), some(now))
      and stopping.must_go_down(was.session, now.session, action) {
    Tx.allow_when_full called
  }

  pass = access.to_act(state, tx, id, action)
  var pile_test = pass.pile_test(state)
  edit session = pile_test.session

  spec found = session
  entry = take_step(edit session, action, tx.now, access.name_in(tx)) catch reason {
    fail explain(reason, action)
  }

  // A store that's short of room mustn't keep a pile under load.
  if calls_for_unloading(entry) { tx.allow_when_full() }

  response = ActionResponse {
    prompt: prompt.for_session(session, session.clock),
    departures: entry.departures,
  }

  spec stepped = session
  spec recorded = entry
  state.record.insert((id, state.record.count_under(id)), Private(pass.engineer(), entry))
  state.tests.put(id, Private(pass.engineer(), pile_test))

  // Without these, the claim above takes a long search.
  prove storage.test_in(old state, id) is some(was) and identical(was.session, found)
  prove storage.test_in(state, id) is some(now) and identical(now.session, stepped)
  prove identical(
    storage.new_entry(old state, state, id, storage.record_size(old state, id)),
    some(recorded),
  )
  response
}

fn calls_for_unloading(entry: Entry) -> Bool {
  entry.departures.any(departure => departure is :stopped(_) | :limit_reached(_))
}

fn take_step(edit session: Session, action: Action, now: Moment, by: Str) -> Entry {
  claim if succeeds { storage.is_applied(old session, session, result, now) }
  claim if succeeds { storage.is_sound_step(old session, session, result, now) }
  claim if succeeds { identical(result.action, action) and result.by == by }
  claim succeeds == rules.is_expected(old session, action)
  claim if succeeds and stopping.must_go_down(old session, session, action) {
    calls_for_unloading(result)
  }

  stage = session.stage_number()
  departures = session.apply(action, now)
  proof steps.lists_cause(departures, old session, session, action)
  Entry {
    at: session.clock,
    by,
    stage,
    action,
    load_kn: session.load,
    settlement_mm: session.settlement(),
    departures,
  }
}

fn explain(reason: Refusal, action: Action) -> error.Error {
  match reason {
    :not_started => error.conflict("the test hasn't started", code: "not_started")
    :already_started => error.conflict("the test has already started", code: "already_started")
    :finished => error.conflict("the test has finished", code: "finished")
    :wrong_gauges if action is :reading(_) => error.bad_request(
      "give a dial for each gauge in use, and no other. A lost gauge can be dropped, or the test stopped by hand",
      code: "wrong_gauges",
    )
    :wrong_gauges =>
      error.bad_request("give a dial for each gauge in use, and no other", code: "wrong_gauges")
    :unknown_gauge => error.bad_request("no gauge in use has that name", code: "unknown_gauge")
    :last_gauge => error.conflict("the last gauge can't be dropped", code: "last_gauge")
    :record_full => error.conflict("the test's record is full", code: "record_full")
  }
}
