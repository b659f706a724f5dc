// These tests run the real server on a simulated network, disk and clock.
import tasks
import server/access_test { Customer }
import server/request_search
import server/scenarios { TestClient, anonymous, main_host, power_loss, start, wait }
import server/two_worlds
import ./scenes/kit {
  Pile, crash_and_restart, limit_body, second_cycle_skipped, sign_up, with_server,
}
import ./scenes/plans { cyclic, long_cycle }

with scenarios

test "whichever of several requests comes first, a stopping limit wins" {
  with_server(() => {
    pile = Pile.started(plans.sample())
    pile.read(100, "1")
    wait(30m)
    shown = ["1", "25", "1"]
    replies = simulate(only: [], () => tasks.map_index(3, i => pile.send_reading(100, shown[i])))
    expect replies[1].text_at("prompt.phase") == "unloading"
    expect pile.send_reading(100, "1").text_at("prompt.phase") == "unloading"
  })
}

test "a test can be stopped by hand, and the reason is kept" {
  with_server(() => {
    pile = Pile.started(plans.sample())
    expect pile.post("stop", `{"reason":"the beam lifts"}`).text_at("prompt.phase") == "unloading"
    expect pile.get("departures").text_at("entries.0.action.reason") == "the beam lifts"
  })
}

test "a limit that's reached after a stop takes more load off" {
  with_server(() => {
    pile = Pile.started()
    pile.hold(100, "1")
    pile.hold(200, "3")
    pile.stop()
    pile.read(150, "20")
    pile.read(150, "26")
    expect pile.task() == "release_load" and pile.prompt().json_at("target.load_kn") == "0.0"
    expect pile.departures() == [
      `{"kind":"limit_reached","limit":"settlement"}`,
      `{"kind":"stage_cut_short","stage":4,"target_kn":750.0}`,
    ]
    expect pile.rows() == ["1.000", "3.000", "3.000", "26.000"]
  })
}

test "a stopped pile that goes on plunging has more load taken off" {
  with_server(() => {
    pile = Pile.stopped_at_limit()
    pile.read(100, "100")
    expect pile.departures() == [
      `{"kind":"limit_reached","limit":"settlement"}`,
      `{"kind":"stage_cut_short","stage":3,"target_kn":500.0}`,
    ]
    expect pile.is_let_down_to_no_load() and pile.rows() == ["1.000", "25.000", "100.000"]
  })
}

test "a plunge is more than the gauge tolerance since the last row, under load" {
  with_server(() => {
    pile = Pile.stopped_at_limit()
    pile.read(100, "26")
    expect pile.departures().is_empty() and pile.task() == "hold"
    pile.read(100, "26.001")
    expect pile.outline() == ["limit_reached", "stage_cut_short 3"]
    expect pile.is_let_down_to_no_load()

    for mm in ["30", "40"] {
      pile.read(0, mm)
      expect pile.departures().is_empty()
      wait(1.1s)
    }

    expect pile.task() == "done"
  })
}

test "a plunge has to be read on target, and by half of the gauges" {
  with_server(() => {
    pile = Pile.stopped_at_limit()
    pile.read(200, "30")
    expect pile.outline() == ["load_off_target"] and pile.stage() == 3
    pile.read(100, "25", north: "250")
    expect pile.outline() == ["gauges_disagree"] and pile.task() == "hold"

    dials_mm = `{"north":25,"east":25,"south":27,"west":27}`
    pile.act("readings", `{"pressure_bar":100,"dials_mm":` + dials_mm + "}")
    expect pile.outline() == ["gauges_disagree", "limit_reached", "stage_cut_short 3"]
    expect pile.is_let_down_to_no_load()
  })
}

test "a stopped pile that sinks but is short of the limit is held" {
  with_server(() => {
    pile = Pile.through(1)
    pile.read(200, "3")
    pile.stop()
    pile.read(100, "20")
    expect pile.departures().is_empty() and pile.task() == "hold"
  })
}

test "the prompt and the report show the plan's settlement limit, from first to last" {
  with_server(() => {
    pile = Pile.planned()
    expect pile.limit() == "25.000"
    pile.zero()
    expect pile.limit() == "25.000"
    pile.stop()
    pile.hold(0, "0")
    expect pile.task() == "done" and pile.limit() == "25.000"
  })
}

const stopped_in_stage_2: List<Text> =
  ["limit_reached", "stopped stopping_limit", "stage_cut_short 2"] + second_cycle_skipped

test "a raised limit replaces the plan's, even after a restart" {
  with_server(() => {
    pile = Pile.through(1)
    pile.change_limit("40")
    for _ in 0..2 {
      expect pile.departures() == [`{"kind":"limit_changed","from_mm":25.000,"to_mm":40.000}`]
      expect pile.task() == "add_load" and pile.stage() == 2 and pile.limit() == "40.000"
      expect pile.plan().json_at("plan.limits.stop_at_settlement_mm") == "25.000"
      crash_and_restart()
    }

    for mm in ["25", "39.999"] {
      pile.read(200, mm)
      expect pile.departures().is_empty() and pile.task() == "hold"
    }

    pile.read(200, "40")
    expect pile.outline() == stopped_in_stage_2
    expect pile.task() == "release_load" and pile.stage() == 3
  })
}

test "a lowered limit stops the test sooner" {
  with_server(() => {
    pile = Pile.through(1)
    pile.change_limit("10")
    pile.read(200, "9.999")
    expect pile.departures().is_empty()
    pile.read(200, "10")
    expect pile.outline() == stopped_in_stage_2
    expect pile.task() == "release_load" and pile.stage() == 3
  })
}

test "a change of limit neither restarts a hold nor completes one" {
  with_server(() => {
    pile = Pile.through(0)
    pile.read(100, "1")
    before = pile.prompt()
    wait(1.1s)
    pile.change_limit("30")
    expect pile.stage() == 1 and pile.rows().is_empty()
    for field in ["hold_began_at", "reading_due_at"] {
      expect pile.prompt().text_at(field) == before.text_at(field)
    }

    pile.read(100, "1")
    expect pile.task() == "add_load" and pile.stage() == 2
  })
}

test "a changed limit lasts through the cycles, until it's changed again" {
  with_server(() => {
    pile = Pile.through(0)
    pile.change_limit("40")
    pile.go_through(4)
    expect pile.limit() == "40.000"
    pile.change_limit("30")
    expect pile.departures() == [`{"kind":"limit_changed","from_mm":40.000,"to_mm":30.000}`]

    pile.read(200, "29.999")
    expect pile.departures().is_empty()
    pile.read(200, "30")
    expect pile.outline()
      == ["limit_reached", "stopped stopping_limit", "stage_cut_short 5", "stage_skipped 6"]
    expect pile.task() == "release_load" and pile.prompt().json_at("target.load_kn") == "750.0"
  })
}

test "a change to the same limit is recorded, and only once for its key" {
  with_server(() => {
    pile = Pile.through(0)
    departures = `[{"kind":"limit_changed","from_mm":25.000,"to_mm":25.000}]`
    body = limit_body("25", "confirmed by the designer")
    for _ in 0..2 {
      reply = pile.with_key("k").post("settlement-limit", body)
      expect reply.json_at("departures") == departures
      expect reply.json_at("prompt") == pile.prompt().body
    }

    record = pile.record()
    expect record.int_at("entries.size") == 2 and record.text_at("entries.1.by") == "ann"
    expect record.json_at("entries.1.action")
      == `{"kind":"limit_change","stop_at_settlement_mm":25.000,"reason":"confirmed by the designer"}`
    expect record.json_at("entries.1.departures") == departures
  })
}

test "lowering the limit to where the pile already is stops the test at once" {
  with_server(() => {
    pile = Pile.through(1)
    pile.read(200, "10")
    pile.change_limit("10.001")
    expect pile.outline() == ["limit_changed"] and pile.task() == "hold"

    pile.change_limit("10")
    expect pile.outline()[0] == "limit_changed" and pile.outline()[1..] == stopped_in_stage_2
    expect pile.task() == "release_load" and pile.stage() == 3
  })
}

test "raising the limit undoes no stop, and brings back no cycle" {
  with_server(() => {
    pile = Pile.through(1)
    pile.read(200, "25")
    pile.change_limit("40")
    expect pile.outline() == ["limit_changed"]
    expect pile.task() == "release_load" and pile.stage() == 3

    pile.hold(100, "24")
    pile.hold(0, "22")
    expect pile.task() == "done" and pile.limit() == "40.000"
  })
}

test "a lowered limit is judged by where the pile is now, and keeps a rest's hold" {
  with_server(() => {
    pile = Pile.through(3)
    pile.read(0, "1")
    pile.change_limit("2")
    expect pile.maximum() == "3.000" and pile.outline() == ["limit_changed"]

    wait(1.1s)
    pile.change_limit("1")
    expect pile.outline()[..3] == ["limit_changed", "limit_reached", "stopped stopping_limit"]
    expect pile.outline()[3..] == second_cycle_skipped and pile.stage() == 4
    pile.read(0, "1")
    expect pile.task() == "done"
  })
}

test "a reading that races changes of limit is judged by the last one before it" {
  with_server(() => {
    pile = Pile.through(1)
    _ = simulate(only: [], () => tasks.map_index(3, i => {
      if i == 2 { pile.read(200, "30") } else { pile.change_limit(["35", "40"][i]) }
    }))

    record = pile.get("record?from=3")
    kinds = List.filled_by(3, i => record.text_at("entries.{i}.action.kind"))
    expect record.int_at("entries.size") == 3 and kinds.count(kind => kind == "reading") == 1
    expect pile.task() == if kinds[0] == "reading" { "release_load" } else { "hold" }

    last_change = if kinds[2] == "reading" { 1 } else { 2 }
    expect pile.limit() == record.json_at("entries.{last_change}.action.stop_at_settlement_mm")
  })
}

// Asks for a change of limit that has to leave no trace, and returns the status and the error.
fn refusal(pile: Pile, client: TestClient, body: Str) -> Text {
  record = pile.record().body
  reply = pile.used_by(client).post("settlement-limit", body)
  expect pile.record().body == record and pile.limit() == "25.000"
  "{reply.status()} {reply.text_at("error")}"
}

test "only the engineer changes the limit, and only while the test is under way" {
  with_server(() => {
    (pile, bob, eve) = (Pile.planned(plans.two_cycles()), sign_up("bob"), sign_up("eve"))
    pile.add_to_crew("bob")
    expect refusal(pile, pile.client, limit_body("40")) == "409 not_started"

    pile.zero()
    expect refusal(pile, bob, limit_body("40")) == "403 not_engineer"
    expect refusal(pile, eve, limit_body("40")) == "404 not_found"

    pile.stop()
    pile.hold(0, "0")
    expect refusal(pile, pile.client, limit_body("40")) == "409 finished"
  })
}

test "a change of limit needs a reason, and a figure that a plan could have" {
  with_server(() => {
    pile = Pile.through(0)
    var bodies = ["10000.001", "40.0001", "0", "-1", "null"].map(mm => limit_body(mm))
    for size in [0, 501] { bodies.push(limit_body("40", "x".repeat(size))) }
    bodies.push(`{"stop_at_settlement_mm":40}`)
    bodies.push(`{"reason":"why not"}`)
    bodies.push(`{"stop_at_settlement_mm":40,"stop_at_load_kn":2000,"reason":"why not"}`)
    for body in bodies { expect refusal(pile, pile.client, body) == "400 bad_request" }

    for mm in ["10000.000", "0.001"] {
      pile.change_limit(mm)
      expect pile.limit() == mm
    }
  })
}

// The store's own reserve is then the only room that's left.
fn nearly_fill_disk() {
  main_host().edit_disk(disk => { disk.free_bytes = 0 })
}

type Emergency = by_hand | settlement_limit | load_limit | limit_at_reset | lowered_limit

test "a nearly full disk refuses a plain reading, but saves a stop or a new limit" {
  (emergency, was_stopped) = (each(Emergency.all), each(false, true))
  with_server(() => {
    pile = Pile.started()
    pile.hold(100, "1")
    pile.read(200, "24.9")
    if was_stopped { pile.stop() }

    nearly_fill_disk()
    pile.read(200, "24.9", status: 507)
    match emergency {
      :by_hand => pile.stop()
      :settlement_limit => pile.read(200, "25")
      :load_limit => pile.read(320, "24.9")
      :limit_at_reset => pile.reset("north", from: "25.3", to: "0")
      :lowered_limit => pile.change_limit("24.9")
    }

    // The reserve isn't spent on anything less.
    pile.read(200, "24.9", status: 507)

    main_host().edit_disk(disk => { disk.free_bytes = 1_000_000_000 })
    power_loss()
    start([])
    expect pile.task() == "release_load" and pile.stage() == if was_stopped { 5 } else { 4 }
  })
}

test "a nearly full disk saves a plunge" {
  with_server(() => {
    pile = Pile.stopped_at_limit()
    nearly_fill_disk()
    pile.read(100, "26", status: 507)
    pile.read(100, "100")
    expect pile.is_let_down_to_no_load()
  })
}

// An engineer and a technician, who have sent a request to each route that's hard to guess.
fn set_up_customer(name: Str) -> Customer {
  (engineer, technician, spare) = (sign_up(name), sign_up("{name}-tech"), sign_up("{name}-spare"))
  plan = plans.sample()
  pile = Pile.started(plan, by: engineer)
  for person in [technician, spare] { pile.add_to_crew(person.name) }

  pile.used_by(technician).read(100, "1")
  pile.used_by(technician).reset("a", from: "1", to: "0")
  pile.act("settlement-limit", limit_body("40", "{name}'s designer says so"))
  Pile.started(plan, by: engineer).drop_gauge("c")
  unwanted = engineer.post("/tests", plan.body("{name}'s spare pile")).text_at("id")
  _ = engineer.delete("/tests/{unwanted}")
  _ = engineer.post("/tests", cyclic([long_cycle(1)]).body("{name}'s bridge"))
  Customer {
    people: [engineer, technician],
    refused: [
      (technician, "POST DELETE /tests/:id/crew/*"),
      (technician, "DELETE /tests/:id"),
      (technician, "POST /tests/:id/settlement-limit"),
    ],
    leavers: [(spare, engineer.new_request("DELETE", "{pile.path}/crew/{spare.name}", ""))],
  }
}

test "each route keeps crews apart" {
  set_time_limit(5m)

  // An engineer may name any member as a technician.
  access_test.run(with_server, set_up_customer, [:shared_input("POST /tests/:id/crew", "name")])
}

test "no sequence of requests breaks a rule" (seed: request_search.Seed) {
  request_search.run(with_server, seed, set_up_customer)
}

test "only its crew can tell that a test exists" {
  set_time_limit(5m)
  two_worlds.run(with_server, worlds => {
    (ann, bob, eve) = (sign_up("ann"), sign_up("bob"), sign_up("eve"))
    plan = plans.sample()

    // Bob works on two of Ann's other tests, whose rows lie on each side of the secret one's.
    shared_pile = Pile.started(plan, by: ann)
    shared_pile.add_to_crew("bob")
    secret = worlds.secretly(owner: ann, outsiders: [bob, eve, anonymous()], () => {
      pile = Pile.started(plan, by: ann)
      pile.read(90, "26")
      pile.plan()
    })

    Pile.started(plan, by: ann).add_to_crew("bob")
    shared_pile.used_by(bob).read(90, "1")
    for outsider in [bob, eve] { _ = outsider.delete("/tests/" + secret.text_at("id")) }
    _ = Pile.started(plan, by: eve)
    worlds.also_get(["/tests?limit=1", "{shared_pile.path}/record?limit=2"])
  })
}
