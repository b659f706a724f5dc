// Requests that are sent again under an idempotency key.
import random
import tasks
import server/scenarios { anonymous, wait }
import ../samples
import ./kit { Pile, Sent, crash_and_restart, limit_body, reset_body, sign_up, with_server }
import ./plans

with scenarios

// Has a technician complete stage 1 under a key.
fn complete_stage_under_key(pile: Pile) -> Sent {
  bob = pile.used_by(sign_up("bob"))
  pile.add_to_crew("bob")
  pile.read(100, "1")
  wait(1.1s)
  reading = bob.send_under_key("k", "readings", pile.reading_body(100, "1"))
  expect reading.first_reply.text_at("prompt.task") == "add_load"
  reading
}

// A route at the pile, and a body for it. Readings are often on target, so that stages end.
fn pick_action(pile: Pile, edit rng: random.Rng) -> (Text, Text) {
  mm = "{samples.pick(edit rng, [1, 1, 1, 1, 9, 30])}"
  match rng.below(12) {
    0 => ("stop", `{"reason":"rain"}`)
    1 => ("gauge-resets", reset_body("north", mm, "1"))
    2 => ("gauge-drops", `{"gauge":"north","reason":"it sticks"}`)
    3 => ("settlement-limit", limit_body(mm))
    else => {
      bars = [100, 200, 100, 0, 200, 300, 150, 0]
      bar = if pile.task() == "done" or rng.below(5) == 0 { 90 } else { bars[pile.stage() - 1] }
      ("readings", pile.reading_body(bar, mm))
    }
  }
}

test "a test is saved once for each idempotency key, even across a crash" {
  with_server(() => {
    (ann, body) = (sign_up("ann").with_header("idempotency-key", "k"), plans.sample().body())
    id = ann.post("/tests", body).text_at("id")
    crash_and_restart()
    expect ann.post("/tests", body).text_at("id") == id
    expect anonymous().post("/tests", body).status() == 401
  })
}

test "whatever fails, an acknowledged reading is kept and a retry doesn't save it twice" {
  with_server(() => {
    pile = Pile.started(plans.sample())
    keyed = [0, 1, 2].map(i => pile.with_key("key-{i}"))
    replies = simulate(() => tasks.map_index(3, i => keyed[i].send_reading(100, "1.11{i}")))

    saved = pile.record()
    for i, reply in replies {
      if reply.end is :status(200) { expect saved.contains(`"settlement_mm":1.11` + "{i}") }
    }

    for i, retrying in keyed { retrying.read(100, "1.11{i}") }
    expect pile.entry_count() == 4
  })
}

test "a retry after a stop says to unload, and is refused once the test is deleted" {
  with_server(() => {
    pile = Pile.through(0)
    reading = complete_stage_under_key(pile)
    pile.stop()
    for _ in 0..2 {
      retried = reading.retry()
      expect retried.status() == 200 and retried.text_at("prompt.task") == "release_load"
      expect retried.json_at("prompt.is_stopped") == "true"
      expect retried.json_at("prompt.target.load_kn") == "0.0"
      expect retried.json_at("departures") == "[]" and retried.header("x-already-done") == "1"
      crash_and_restart()
    }

    expect pile.entry_count() == 4
    pile.hold(0, "1")
    expect pile.delete().status() == 204
    refused = reading.retry()
    expect refused.status() == 409 and refused.text_at("error") == "already_done"
    expect refused.header("x-already-done") == "1"
  })
}

test "a retry after its stage has been reopened shows that stage" {
  with_server(() => {
    pile = Pile.through(0)
    reading = complete_stage_under_key(pile)
    pile.read(100, "9")
    retried = reading.retry()
    expect retried.json_at("departures") == "[]" and retried.int_at("prompt.target.stage") == 1
    expect retried.json_at("prompt.settlement_mm") == "9.000"
  })
}

test "any action's retry has its first departures and the prompt of the moment, and saves nothing" {
  seed = u64(each(0..12))
  with_server(() => {
    pile = Pile.planned(plans.two_cycles())
    var rng = random.new(seed), taken = List<Sent>()
    for i in 0..12 {
      zeroing: (Text, Text) = ("start", pile.zero_body())
      (route, body) = if i == 0 { zeroing } else { pick_action(pile, edit rng) }
      sent = pile.send_under_key("key-{i}", route, body)
      if sent.first_reply.status() == 200 { taken.push(sent) }

      // No reading falls due, or overdue, close to these times.
      wait(samples.pick(edit rng, [1_100, 1_100, 200_000]) * 1ms)
      for earlier in taken {
        retried = earlier.retry()
        expect retried.json_at("prompt") == pile.prompt().body
        expect retried.json_at("departures") == earlier.first_reply.json_at("departures")
      }

      expect pile.entry_count() == taken.size
    }
  })
}

test "a retry that races a stop never says to pump once the stop is answered" {
  with_server(() => {
    pile = Pile.through(0)
    reading = complete_stage_under_key(pile)
    tasks_shown = simulate(only: [], () => tasks.map_index(3, i => {
      if i == 0 { pile.stop() }
      reading.retry().text_at("prompt.task")
    }))

    expect tasks_shown[0] == "release_load"
    expect pile.entry_count() == 4
  })
}

test "a removed technician can't get an old reply again by repeating its key" {
  with_server(() => {
    pile = Pile.started(plans.sample())
    as_bob = pile.used_by(sign_up("bob")).with_key("k")
    pile.add_to_crew("bob")
    for _ in 0..2 { expect as_bob.send_reading(100, "1.234").contains("1.234") }

    pile.remove_from_crew("bob")
    repeated = as_bob.send_reading(100, "1.234")
    expect repeated.status() == 409 and not repeated.contains("1.234")
  })
}
