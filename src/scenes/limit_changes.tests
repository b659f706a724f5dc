// Changing the settlement limit of a test that's under way.
import tasks
import server/scenarios { TestClient, wait }
import ./kit { Pile, crash_and_restart, limit_body, second_cycle_skipped, sign_up, with_server }
import ./plans

with scenarios

const stopped_in_stage_2: List<Text> =
  ["limit_reached", "stopped stopping_limit", "stage_cut_short 2"] + second_cycle_skipped

// Asks for a change of limit that has to leave no trace, and returns the status and the error.
fn refusal(pile: Pile, client: TestClient, body: Str) -> Text {
  record = pile.record().body
  reply = pile.used_by(client).post("settlement-limit", body)
  expect pile.record().body == record and pile.limit() == "25.000"
  "{reply.status()} {reply.text_at("error")}"
}

test "the prompt and the report show the plan's settlement limit, from first to last" {
  with_server(() => {
    pile = Pile.planned()
    expect pile.limit() == "25.000"
    pile.zero()
    expect pile.limit() == "25.000"
    pile.stop()
    pile.hold(0, "0")
    expect pile.task() == "done" and pile.limit() == "25.000"
  })
}

test "a raised limit replaces the plan's, even after a restart" {
  with_server(() => {
    pile = Pile.through(1)
    pile.change_limit("40")
    for _ in 0..2 {
      expect pile.departures() == [`{"kind":"limit_changed","from_mm":25.000,"to_mm":40.000}`]
      expect pile.task() == "add_load" and pile.stage() == 2 and pile.limit() == "40.000"
      expect pile.plan().json_at("plan.limits.stop_at_settlement_mm") == "25.000"
      crash_and_restart()
    }

    for mm in ["25", "39.999"] {
      pile.read(200, mm)
      expect pile.departures().is_empty() and pile.task() == "hold"
    }

    pile.read(200, "40")
    expect pile.outline() == stopped_in_stage_2
    expect pile.task() == "release_load" and pile.stage() == 3
  })
}

test "a lowered limit stops the test sooner" {
  with_server(() => {
    pile = Pile.through(1)
    pile.change_limit("10")
    pile.read(200, "9.999")
    expect pile.departures().is_empty()
    pile.read(200, "10")
    expect pile.outline() == stopped_in_stage_2
    expect pile.task() == "release_load" and pile.stage() == 3
  })
}

test "a change of limit neither restarts a hold nor completes one" {
  with_server(() => {
    pile = Pile.through(0)
    pile.read(100, "1")
    before = pile.prompt()
    wait(1.1s)
    pile.change_limit("30")
    expect pile.stage() == 1 and pile.rows().is_empty()
    for field in ["hold_began_at", "reading_due_at"] {
      expect pile.prompt().text_at(field) == before.text_at(field)
    }

    pile.read(100, "1")
    expect pile.task() == "add_load" and pile.stage() == 2
  })
}

test "a changed limit lasts through the cycles, until it's changed again" {
  with_server(() => {
    pile = Pile.through(0)
    pile.change_limit("40")
    pile.go_through(4)
    expect pile.limit() == "40.000"
    pile.change_limit("30")
    expect pile.departures() == [`{"kind":"limit_changed","from_mm":40.000,"to_mm":30.000}`]

    pile.read(200, "29.999")
    expect pile.departures().is_empty()
    pile.read(200, "30")
    expect pile.outline()
      == ["limit_reached", "stopped stopping_limit", "stage_cut_short 5", "stage_skipped 6"]
    expect pile.task() == "release_load" and pile.prompt().json_at("target.load_kn") == "750.0"
  })
}

test "a change to the same limit is recorded, and only once for its key" {
  with_server(() => {
    pile = Pile.through(0)
    departures = `[{"kind":"limit_changed","from_mm":25.000,"to_mm":25.000}]`
    body = limit_body("25", "confirmed by the designer")
    for _ in 0..2 {
      reply = pile.with_key("k").post("settlement-limit", body)
      expect reply.json_at("departures") == departures
      expect reply.json_at("prompt") == pile.prompt().body
    }

    record = pile.record()
    expect record.int_at("entries.size") == 2 and record.text_at("entries.1.by") == "ann"
    expect record.json_at("entries.1.action")
      == `{"kind":"limit_change","stop_at_settlement_mm":25.000,"reason":"confirmed by the designer"}`
    expect record.json_at("entries.1.departures") == departures
  })
}

test "lowering the limit to where the pile already is stops the test at once" {
  with_server(() => {
    pile = Pile.through(1)
    pile.read(200, "10")
    pile.change_limit("10.001")
    expect pile.outline() == ["limit_changed"] and pile.task() == "hold"

    pile.change_limit("10")
    expect pile.outline()[0] == "limit_changed" and pile.outline()[1..] == stopped_in_stage_2
    expect pile.task() == "release_load" and pile.stage() == 3
  })
}

test "raising the limit undoes no stop, and brings back no cycle" {
  with_server(() => {
    pile = Pile.through(1)
    pile.read(200, "25")
    pile.change_limit("40")
    expect pile.outline() == ["limit_changed"]
    expect pile.task() == "release_load" and pile.stage() == 3

    pile.hold(100, "24")
    pile.hold(0, "22")
    expect pile.task() == "done" and pile.limit() == "40.000"
  })
}

test "a lowered limit is judged by where the pile is now, and keeps a rest's hold" {
  with_server(() => {
    pile = Pile.through(3)
    pile.read(0, "1")
    pile.change_limit("2")
    expect pile.maximum() == "3.000" and pile.outline() == ["limit_changed"]

    wait(1.1s)
    pile.change_limit("1")
    expect pile.outline()[..3] == ["limit_changed", "limit_reached", "stopped stopping_limit"]
    expect pile.outline()[3..] == second_cycle_skipped and pile.stage() == 4
    pile.read(0, "1")
    expect pile.task() == "done"
  })
}

test "a reading that races changes of limit is judged by the last one before it" {
  with_server(() => {
    pile = Pile.through(1)
    _ = simulate(only: [], () => tasks.map_index(3, i => {
      if i == 2 { pile.read(200, "30") } else { pile.change_limit(["35", "40"][i]) }
    }))

    record = pile.get("record?from=3")
    kinds = List.filled_by(3, i => record.text_at("entries.{i}.action.kind"))
    expect record.int_at("entries.size") == 3 and kinds.count(kind => kind == "reading") == 1
    expect pile.task() == if kinds[0] == "reading" { "release_load" } else { "hold" }

    last_change = if kinds[2] == "reading" { 1 } else { 2 }
    expect pile.limit() == record.json_at("entries.{last_change}.action.stop_at_settlement_mm")
  })
}

test "only the engineer changes the limit, and only while the test is under way" {
  with_server(() => {
    (pile, bob, eve) = (Pile.planned(plans.two_cycles()), sign_up("bob"), sign_up("eve"))
    pile.add_to_crew("bob")
    expect refusal(pile, pile.client, limit_body("40")) == "409 not_started"

    pile.zero()
    expect refusal(pile, bob, limit_body("40")) == "403 not_engineer"
    expect refusal(pile, eve, limit_body("40")) == "404 not_found"

    pile.stop()
    pile.hold(0, "0")
    expect refusal(pile, pile.client, limit_body("40")) == "409 finished"
  })
}

test "a change of limit needs a reason, and a figure that a plan could have" {
  with_server(() => {
    pile = Pile.through(0)
    var bodies = ["10000.001", "40.0001", "0", "-1", "null"].map(mm => limit_body(mm))
    for size in [0, 501] { bodies.push(limit_body("40", "x".repeat(size))) }
    bodies.push(`{"stop_at_settlement_mm":40}`)
    bodies.push(`{"reason":"why not"}`)
    bodies.push(`{"stop_at_settlement_mm":40,"stop_at_load_kn":2000,"reason":"why not"}`)
    for body in bodies { expect refusal(pile, pile.client, body) == "400 bad_request" }

    for mm in ["10000.000", "0.001"] {
      pile.change_limit(mm)
      expect pile.limit() == mm
    }
  })
}
