// The routes that a crew uses at the pile.
import server/http { Request, Response, SignedIn }
import server/verbs { Verbs }
import ./access
import ./events { Action, Drop, LimitChange, Reading, Reset, Stop, Zero }
import ./prompt { Prompt }
import ./refusals
import ./retries
import ./room
import ./saving
import ./state { database, State }
import ./terms/storage

pub fn add_routes(edit router: http.Router<Text>) {
  // Each route that writes answers with the reply to its own kind of action.
  claim before http.answers(by, _, answer) {
    if by is :route(route) and route.writes and answer is :passed(sent) {
      any act(_, _, _, action) returned reply {
        route.text == route_for(action) and identical(sent, reply)
      }
    }
  }

  router.read("GET /tests/:id/prompt", show_prompt)
  router.write("POST /tests/:id/start", start)
  router.write("POST /tests/:id/readings", add_reading)
  router.write("POST /tests/:id/gauge-resets", reset_gauge)
  router.write("POST /tests/:id/gauge-drops", drop_gauge)
  router.write("POST /tests/:id/stop", stop)
  router.with_errors(refusals.unknown_field_as_bad_request, group => {
    group.write("POST /tests/:id/settlement-limit", change_limit)
  })
}

spec fn route_for(action: Action) -> Str {
  match action {
    :start(_) => "POST /tests/:id/start"
    :reading(_) => "POST /tests/:id/readings"
    :reset(_) => "POST /tests/:id/gauge-resets"
    :drop(_) => "POST /tests/:id/gauge-drops"
    :stop(_) => "POST /tests/:id/stop"
    :limit_change(_) => "POST /tests/:id/settlement-limit"
  }
}

pub spec fn was_asked_for(id: Str, action: Action) -> Bool {
  (any http.has_read<Text>(_, name, value) returned _ { name == "id" and value == id })
    and match action {
      :start(zero) => any http.has_read<Zero>(_, _, body) returned _ { identical(body, zero) }
      :reading(reading) => any http.has_read<Reading>(_, _, body) returned _ {
        identical(body, reading)
      }
      :reset(reset) => any http.has_read<Reset>(_, _, body) returned _ { body == reset }
      :drop(drop) => any http.has_read<Drop>(_, _, body) returned _ { body == drop }
      :stop(why) => any http.has_read<Stop>(_, _, body) returned _ { body == why }
      :limit_change(change) => any http.has_read<LimitChange>(_, _, body) returned _ {
        body == change
      }
    }
}

fn show_prompt(caller: SignedIn<Text>, request: Request, id: Str) -> Prompt {
  now = Clock.now()
  room.read(request, state => prompt_of(state, caller, id, now))
}

pub fn prompt_of(state: State, caller: SignedIn<Text>, id: Str, now: Moment) -> Prompt {
  claim if succeeds {
    storage.test_in(state, id) is some(saved)
      and identical(result, prompt.for_session(saved.session, max(now, saved.session.clock)))
  }

  session = access.to_read(state, caller, id).pile_test(state).session
  prompt.for_session(session, max(now, session.clock))
}

fn start(caller: SignedIn<Text>, request: Request, id: Str, zero: Zero) -> Response {
  act(caller, request, id, :start(zero))
}

fn add_reading(caller: SignedIn<Text>, request: Request, id: Str, reading: Reading) -> Response {
  act(caller, request, id, :reading(reading))
}

fn reset_gauge(caller: SignedIn<Text>, request: Request, id: Str, reset: Reset) -> Response {
  act(caller, request, id, :reset(reset))
}

fn drop_gauge(caller: SignedIn<Text>, request: Request, id: Str, drop: Drop) -> Response {
  act(caller, request, id, :drop(drop))
}

fn stop(caller: SignedIn<Text>, request: Request, id: Str, why: Stop) -> Response {
  act(caller, request, id, :stop(why))
}

fn change_limit(
  caller: SignedIn<Text>,
  request: Request,
  id: Str,
  change: LimitChange,
) -> Response {
  act(caller, request, id, :limit_change(change))
}

fn act(caller: SignedIn<Text>, request: Request, id: Str, action: Action) -> Response {
  response = database.write(request, caller, (state, tx) => {
    claim if succeeds {
      any saving.save_action(_, _, _, saved) returned response {
        identical(saved, action) and identical(result, http.json_of(200, response))
      }
    }

    http.json_of(200, saving.save_action(edit state, edit tx, id, action))
  })

  if not response.is_repeat { return response }
  retries.answer(request, response, () => show_prompt(caller, request, id))
}
