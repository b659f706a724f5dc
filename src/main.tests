// These tests run the real server on a simulated network, disk and clock.
import tasks
import server/access_test { Customer }
import server/request_search
import server/scenarios { TestClient, anonymous, main_host, power_loss, start, wait }
import server/two_worlds
import ./scenes/kit {
  Pile, crash_and_restart, limit_body, second_cycle_skipped, sign_up, with_server,
}
import ./scenes/plans { cycle, cyclic, long_cycle }

with scenarios

test "whichever of several requests comes first, a stopping limit wins" {
  with_server(() => {
    pile = Pile.started(plans.sample())
    pile.read(100, "1")
    wait(30m)
    shown = ["1", "25", "1"]
    replies = simulate(only: [], () => tasks.map_index(3, i => pile.send_reading(100, shown[i])))
    expect replies[1].text_at("prompt.phase") == "unloading"
    expect pile.send_reading(100, "1").text_at("prompt.phase") == "unloading"
  })
}

test "a test can be stopped by hand, and the reason is kept" {
  with_server(() => {
    pile = Pile.started(plans.sample())
    expect pile.post("stop", `{"reason":"the beam lifts"}`).text_at("prompt.phase") == "unloading"
    expect pile.get("departures").text_at("entries.0.action.reason") == "the beam lifts"
  })
}

test "a pile that moves before anyone pumps is held again" {
  with_server(() => {
    pile = Pile.started()
    pile.hold(100, "1")
    pile.read(100, "9")
    expect pile.task() == "hold" and pile.stage() == 1 and pile.rows().is_empty()
    expect pile.departures() == [`{"kind":"stage_reopened","stage":1,"target_kn":500.0}`]

    crash_and_restart()
    expect pile.task() == "hold" and pile.stage() == 1 and pile.rows().is_empty()

    wait(1.1s)
    pile.read(100, "9")
    expect pile.task() == "add_load" and pile.stage() == 2 and pile.rows() == ["9.000"]
  })
}

test "a pile that moves and sheds load before anyone pumps has drifted" {
  with_server(() => {
    pile = Pile.started()
    pile.hold(100, "1")
    pile.read(80, "9")
    expect pile.departure_kinds() == ["stage_reopened", "pressure_drift"]
    expect pile.task() == "restore_pressure" and pile.stage() == 1
  })
}

test "a stage is reopened at exactly the set rate, but not just below it" {
  is_slower = each(true, false)
  with_server(() => {
    pile = Pile.started(plans.quick(set_rate: 36))
    pile.hold(100, "1")
    pile.read(100, if is_slower { "1.009" } else { "1.010" })
    if is_slower {
      expect pile.departure_kinds() == ["load_off_target"]
      expect pile.task() == "add_load" and pile.stage() == 2
    } else {
      expect pile.departure_kinds() == ["stage_reopened"] and pile.stage() == 1
    }
  })
}

test "no stage is reopened once pumping has begun, even after a restart" {
  with_server(() => {
    pile = Pile.started()
    pile.hold(100, "1")
    pile.read(150, "2")
    for mm in ["9", "15"] {
      pile.read(100, mm)
      expect pile.departure_kinds() == ["load_off_target"]
      expect pile.task() == "add_load" and pile.stage() == 2
      crash_and_restart()
    }
  })
}

test "a reading at a limit stops the test, and reopens nothing" {
  with_server(() => {
    pile = Pile.started()
    pile.hold(100, "1")
    pile.read(100, "25")
    expect pile.task() == "release_load" and pile.rows() == ["1.000", "25.000"]
    expect pile.departure_kinds().has("stopped")
      and not pile.departure_kinds().has("stage_reopened")
  })
}

test "a limit that's reached after a stop takes more load off" {
  with_server(() => {
    pile = Pile.started()
    pile.hold(100, "1")
    pile.hold(200, "3")
    pile.stop()
    pile.read(150, "20")
    pile.read(150, "26")
    expect pile.task() == "release_load" and pile.prompt().json_at("target.load_kn") == "0.0"
    expect pile.departures() == [
      `{"kind":"limit_reached","limit":"settlement"}`,
      `{"kind":"stage_cut_short","stage":4,"target_kn":750.0}`,
    ]
    expect pile.rows() == ["1.000", "3.000", "3.000", "26.000"]
  })
}

test "a second cycle follows the first, with its stages numbered straight through" {
  with_server(() => {
    pile = Pile.through(4)
    for _ in 0..2 {
      expect pile.task() == "add_load" and pile.stage() == 5 and pile.phase() == "loading"
      expect pile.prompt().int_at("target.cycle") == 2
      expect pile.cycles() == ["1 1000.0 3.000 1.000 2.000 1.000"]
      expect pile.residual() == "null" and pile.rebound() == "null"
      crash_and_restart()
    }

    for (bar, mm) in [(200, "3.5"), (300, "8"), (150, "6.5"), (0, "2.5")] { pile.hold(bar, mm) }
    report = pile.report()
    expect pile.task() == "done" and report.int_at("rows.size") == 8
    for i in 0..8 {
      expect report.int_at("rows.{i}.cycle") == 1 + i / 4
      expect report.text_at("rows.{i}.phase") == if i % 4 < 2 { "loading" } else { "unloading" }
    }

    expect pile.get("departures").int_at("entries.size") == 0
    expect pile.cycles() == ["1 1000.0 3.000 1.000 2.000 1.000", "2 1500.0 8.000 2.500 5.500 1.500"]
    expect pile.maximum() == "8.000" and pile.residual() == "2.500" and pile.rebound() == "5.500"
  })
}

test "a rest waits for the gauges to agree, and confirming isn't enough" {
  with_server(() => {
    pile = Pile.through(3)
    pile.hold(0, "1", north: "2.2")
    expect pile.task() == "check_gauges" and pile.stage() == 4
    expect pile.prompt().json_at("waiting_for") == `["gauge_agreement"]`

    pile.drop_gauge("north")
    pile.act("readings", `{"pressure_bar":0,"dials_mm":{"east":1,"south":1,"west":1}}`)
    expect pile.task() == "add_load" and pile.stage() == 5
  })
}

test "a rest waits for movement to slow" {
  with_server(() => {
    pile = Pile.through(3)
    pile.read(0, "1.5")
    wait(1.1s)
    pile.read(0, "1")
    expect pile.task() == "hold" and pile.prompt().json_at("waiting_for") == `["slower_movement"]`
  })
}

test "a pile that moves after its rest, before anyone pumps, rests again" {
  with_server(() => {
    pile = Pile.through(4)
    pile.read(0, "0.5")
    expect pile.departures() == [`{"kind":"stage_reopened","stage":4,"target_kn":0.0}`]
    expect pile.task() == "hold" and pile.phase() == "unloading" and pile.rows().size == 3
    expect pile.cycles().is_empty()

    wait(1.1s)
    pile.read(0, "0.5")
    expect pile.task() == "add_load" and pile.stage() == 5
    expect pile.cycles() == ["1 1000.0 3.000 0.500 2.500 0.500"]
  })
}

test "a pile that resets show to be sinking is read before any more load" {
  with_server(() => {
    pile = Pile.through(1)
    for gauge in pile.gauges {
      pile.reset(gauge, from: "9", to: "0")
      expect pile.departure_kinds() == ["gauge_reset"]
      expect pile.task() == if gauge == "west" { "read_gauges" } else { "check_gauges" }
    }

    crash_and_restart()
    expect pile.task() == "read_gauges" and pile.stage() == 2 and pile.rows() == ["1.000"]
    expect pile.prompt().text_at("message")
      == "A gauge has moved since its last reading. Add no load until a reading is taken."

    pile.read(100, "0")
    expect pile.departure_kinds() == ["stage_reopened"]
    expect pile.task() == "hold" and pile.stage() == 1
    wait(1.1s)
    pile.read(100, "0")
    expect pile.task() == "add_load" and pile.stage() == 2 and pile.rows() == ["9.000"]
  })
}

test "a reset asks for a reading if it shows any movement in a gauge that's in use" {
  with_server(() => {
    pile = Pile.through(1)
    pile.reset("north", from: "1", to: "0")
    expect pile.task() == "add_load"
    pile.reset("east", from: "1.001", to: "0")
    expect pile.task() == "read_gauges"
    pile.drop_gauge("east")
    expect pile.task() == "add_load"
  })
}

test "a reset that shows the pile rising after a rest asks for a reading" {
  with_server(() => {
    pile = Pile.through(4)
    pile.reset("north", from: "0.5", to: "0")
    expect pile.task() == "read_gauges" and pile.stage() == 5
  })
}

test "a crew that pumps after such a reset has its reading judged as ever" {
  with_server(() => {
    pile = Pile.through(1)
    for gauge in pile.gauges { pile.reset(gauge, from: "1.5", to: "0") }
    pile.read(200, "1")
    expect pile.departures().is_empty() and pile.task() == "hold" and pile.stage() == 2
  })
}

test "a reset asks for no reading once pumping has begun" {
  with_server(() => {
    pile = Pile.through(1)
    pile.read(150, "2")
    pile.reset("north", from: "2.5", to: "0")
    expect pile.task() == "add_load"
  })
}

test "a limit in the first cycle gives up the second" {
  with_server(() => {
    pile = Pile.through(1)
    pile.read(200, "25")
    expect pile.outline()[..3] == ["limit_reached", "stopped stopping_limit", "stage_cut_short 2"]
    expect pile.outline()[3..] == second_cycle_skipped
    expect pile.task() == "release_load" and pile.stage() == 3

    pile.hold(100, "24")
    pile.hold(0, "22")
    expect pile.task() == "done" and pile.rows().size == 4
    expect pile.cycles() == ["1 1000.0 25.000 22.000 3.000 22.000"]
  })
}

test "a stopped pile that goes on plunging has more load taken off" {
  with_server(() => {
    pile = Pile.stopped_at_limit()
    pile.read(100, "100")
    expect pile.departures() == [
      `{"kind":"limit_reached","limit":"settlement"}`,
      `{"kind":"stage_cut_short","stage":3,"target_kn":500.0}`,
    ]
    expect pile.is_let_down_to_no_load() and pile.rows() == ["1.000", "25.000", "100.000"]
  })
}

test "a plunge is more than the gauge tolerance since the last row, under load" {
  with_server(() => {
    pile = Pile.stopped_at_limit()
    pile.read(100, "26")
    expect pile.departures().is_empty() and pile.task() == "hold"
    pile.read(100, "26.001")
    expect pile.outline() == ["limit_reached", "stage_cut_short 3"]
    expect pile.is_let_down_to_no_load()

    for mm in ["30", "40"] {
      pile.read(0, mm)
      expect pile.departures().is_empty()
      wait(1.1s)
    }

    expect pile.task() == "done"
  })
}

test "a plunge has to be read on target, and by half of the gauges" {
  with_server(() => {
    pile = Pile.stopped_at_limit()
    pile.read(200, "30")
    expect pile.outline() == ["load_off_target"] and pile.stage() == 3
    pile.read(100, "25", north: "250")
    expect pile.outline() == ["gauges_disagree"] and pile.task() == "hold"

    dials_mm = `{"north":25,"east":25,"south":27,"west":27}`
    pile.act("readings", `{"pressure_bar":100,"dials_mm":` + dials_mm + "}")
    expect pile.outline() == ["gauges_disagree", "limit_reached", "stage_cut_short 3"]
    expect pile.is_let_down_to_no_load()
  })
}

test "a stopped pile that sinks but is short of the limit is held" {
  with_server(() => {
    pile = Pile.through(1)
    pile.read(200, "3")
    pile.stop()
    pile.read(100, "20")
    expect pile.departures().is_empty() and pile.task() == "hold"
  })
}

test "the limit counts from the zero reading, through cycles and resets" {
  with_server(() => {
    pile = Pile.through(4)
    for gauge in pile.gauges { pile.reset(gauge, from: "1", to: "0") }
    pile.read(200, "24")
    expect pile.prompt().json_at("settlement_mm") == "25.000"
    expect pile.outline()
      == ["limit_reached", "stopped stopping_limit", "stage_cut_short 5", "stage_skipped 6"]
    expect pile.task() == "release_load" and pile.prompt().json_at("target.load_kn") == "750.0"
  })
}

test "a stop during a rest keeps its hold, and gives up the later cycles once" {
  with_server(() => {
    pile = Pile.through(3)
    pile.read(0, "1")
    pile.stop()
    expect pile.outline()[0] == "stopped by_hand" and pile.outline()[1..] == second_cycle_skipped
    pile.stop()
    expect pile.outline() == ["stopped by_hand"]

    wait(1.1s)
    pile.read(0, "1")
    expect pile.task() == "done" and pile.rebound() == "2.000"
  })
}

test "a rest that's stopped becomes the last stage, so confirming is then enough" {
  with_server(() => {
    pile = Pile.through(3)
    pile.hold(0, "1", north: "2.2")
    pile.stop()
    pile.read(0, "1", north: "4")
    expect pile.task() == "check_gauges"
    pile.read(0, "1", north: "4")
    expect pile.task() == "done"
  })
}

test "dropping all but one gauge stops a test that has another cycle to come" {
  with_server(() => {
    pile = Pile.through(2)
    for gauge in ["north", "east", "south"] { pile.drop_gauge(gauge) }
    expect pile.outline()[..3] == ["gauge_dropped", "stopped too_few_gauges", "stage_cut_short 3"]
    expect pile.outline()[3..] == second_cycle_skipped
    expect pile.task() == "release_load" and pile.stage() == 4
  })
}

test "whether a stop or the end of a rest comes first, the stop wins" {
  with_server(() => {
    pile = Pile.through(3)
    pile.read(0, "1")
    wait(1.1s)
    _ = simulate(only: [], () => tasks.map_index(2, i => {
      if i == 0 { pile.read(0, "1") } else { pile.stop() }
    }))

    expect pile.prompt().json_at("is_stopped") == "true"
    if pile.rows()[3..] == ["1.000"] {
      expect pile.task() == "done"
    } else {
      expect pile.task() == "read_gauges" and pile.stage() == 8
    }
  })
}

test "letting off too much doesn't pass a rest, and a later cycle may peak lower" {
  with_server(() => {
    pile = Pile.through(2, cyclic([cycle([500], [0])]))
    pile.read(0, "1")
    expect pile.outline() == ["load_off_target", "stage_cut_short 3"]
    expect pile.task() == "hold" and pile.stage() == 4
    wait(1.1s)
    pile.read(0, "1")
    expect pile.stage() == 5

    pile.hold(100, "2")
    pile.hold(0, "0.9")
    expect pile.cycles() == ["1 1000.0 3.000 1.000 2.000 1.000", "2 500.0 2.000 0.900 1.100 -0.100"]
    expect pile.maximum() == "3.000" and pile.residual() == "0.900" and pile.rebound() == "2.100"
  })
}

test "the prompt and the report show the plan's settlement limit, from first to last" {
  with_server(() => {
    pile = Pile.planned()
    expect pile.limit() == "25.000"
    pile.zero()
    expect pile.limit() == "25.000"
    pile.stop()
    pile.hold(0, "0")
    expect pile.task() == "done" and pile.limit() == "25.000"
  })
}

const stopped_in_stage_2: List<Text> =
  ["limit_reached", "stopped stopping_limit", "stage_cut_short 2"] + second_cycle_skipped

test "a raised limit replaces the plan's, even after a restart" {
  with_server(() => {
    pile = Pile.through(1)
    pile.change_limit("40")
    for _ in 0..2 {
      expect pile.departures() == [`{"kind":"limit_changed","from_mm":25.000,"to_mm":40.000}`]
      expect pile.task() == "add_load" and pile.stage() == 2 and pile.limit() == "40.000"
      expect pile.plan().json_at("plan.limits.stop_at_settlement_mm") == "25.000"
      crash_and_restart()
    }

    for mm in ["25", "39.999"] {
      pile.read(200, mm)
      expect pile.departures().is_empty() and pile.task() == "hold"
    }

    pile.read(200, "40")
    expect pile.outline() == stopped_in_stage_2
    expect pile.task() == "release_load" and pile.stage() == 3
  })
}

test "a lowered limit stops the test sooner" {
  with_server(() => {
    pile = Pile.through(1)
    pile.change_limit("10")
    pile.read(200, "9.999")
    expect pile.departures().is_empty()
    pile.read(200, "10")
    expect pile.outline() == stopped_in_stage_2
    expect pile.task() == "release_load" and pile.stage() == 3
  })
}

test "a change of limit neither restarts a hold nor completes one" {
  with_server(() => {
    pile = Pile.through(0)
    pile.read(100, "1")
    before = pile.prompt()
    wait(1.1s)
    pile.change_limit("30")
    expect pile.stage() == 1 and pile.rows().is_empty()
    for field in ["hold_began_at", "reading_due_at"] {
      expect pile.prompt().text_at(field) == before.text_at(field)
    }

    pile.read(100, "1")
    expect pile.task() == "add_load" and pile.stage() == 2
  })
}

test "a changed limit lasts through the cycles, until it's changed again" {
  with_server(() => {
    pile = Pile.through(0)
    pile.change_limit("40")
    pile.go_through(4)
    expect pile.limit() == "40.000"
    pile.change_limit("30")
    expect pile.departures() == [`{"kind":"limit_changed","from_mm":40.000,"to_mm":30.000}`]

    pile.read(200, "29.999")
    expect pile.departures().is_empty()
    pile.read(200, "30")
    expect pile.outline()
      == ["limit_reached", "stopped stopping_limit", "stage_cut_short 5", "stage_skipped 6"]
    expect pile.task() == "release_load" and pile.prompt().json_at("target.load_kn") == "750.0"
  })
}

test "a change to the same limit is recorded, and only once for its key" {
  with_server(() => {
    pile = Pile.through(0)
    departures = `[{"kind":"limit_changed","from_mm":25.000,"to_mm":25.000}]`
    body = limit_body("25", "confirmed by the designer")
    for _ in 0..2 {
      reply = pile.with_key("k").post("settlement-limit", body)
      expect reply.json_at("departures") == departures
      expect reply.json_at("prompt") == pile.prompt().body
    }

    record = pile.record()
    expect record.int_at("entries.size") == 2 and record.text_at("entries.1.by") == "ann"
    expect record.json_at("entries.1.action")
      == `{"kind":"limit_change","stop_at_settlement_mm":25.000,"reason":"confirmed by the designer"}`
    expect record.json_at("entries.1.departures") == departures
  })
}

test "lowering the limit to where the pile already is stops the test at once" {
  with_server(() => {
    pile = Pile.through(1)
    pile.read(200, "10")
    pile.change_limit("10.001")
    expect pile.outline() == ["limit_changed"] and pile.task() == "hold"

    pile.change_limit("10")
    expect pile.outline()[0] == "limit_changed" and pile.outline()[1..] == stopped_in_stage_2
    expect pile.task() == "release_load" and pile.stage() == 3
  })
}

test "raising the limit undoes no stop, and brings back no cycle" {
  with_server(() => {
    pile = Pile.through(1)
    pile.read(200, "25")
    pile.change_limit("40")
    expect pile.outline() == ["limit_changed"]
    expect pile.task() == "release_load" and pile.stage() == 3

    pile.hold(100, "24")
    pile.hold(0, "22")
    expect pile.task() == "done" and pile.limit() == "40.000"
  })
}

test "a lowered limit is judged by where the pile is now, and keeps a rest's hold" {
  with_server(() => {
    pile = Pile.through(3)
    pile.read(0, "1")
    pile.change_limit("2")
    expect pile.maximum() == "3.000" and pile.outline() == ["limit_changed"]

    wait(1.1s)
    pile.change_limit("1")
    expect pile.outline()[..3] == ["limit_changed", "limit_reached", "stopped stopping_limit"]
    expect pile.outline()[3..] == second_cycle_skipped and pile.stage() == 4
    pile.read(0, "1")
    expect pile.task() == "done"
  })
}

test "a reading that races changes of limit is judged by the last one before it" {
  with_server(() => {
    pile = Pile.through(1)
    _ = simulate(only: [], () => tasks.map_index(3, i => {
      if i == 2 { pile.read(200, "30") } else { pile.change_limit(["35", "40"][i]) }
    }))

    record = pile.get("record?from=3")
    kinds = List.filled_by(3, i => record.text_at("entries.{i}.action.kind"))
    expect record.int_at("entries.size") == 3 and kinds.count(kind => kind == "reading") == 1
    expect pile.task() == if kinds[0] == "reading" { "release_load" } else { "hold" }

    last_change = if kinds[2] == "reading" { 1 } else { 2 }
    expect pile.limit() == record.json_at("entries.{last_change}.action.stop_at_settlement_mm")
  })
}

// Asks for a change of limit that has to leave no trace, and returns the status and the error.
fn refusal(pile: Pile, client: TestClient, body: Str) -> Text {
  record = pile.record().body
  reply = pile.used_by(client).post("settlement-limit", body)
  expect pile.record().body == record and pile.limit() == "25.000"
  "{reply.status()} {reply.text_at("error")}"
}

test "only the engineer changes the limit, and only while the test is under way" {
  with_server(() => {
    (pile, bob, eve) = (Pile.planned(plans.two_cycles()), sign_up("bob"), sign_up("eve"))
    pile.add_to_crew("bob")
    expect refusal(pile, pile.client, limit_body("40")) == "409 not_started"

    pile.zero()
    expect refusal(pile, bob, limit_body("40")) == "403 not_engineer"
    expect refusal(pile, eve, limit_body("40")) == "404 not_found"

    pile.stop()
    pile.hold(0, "0")
    expect refusal(pile, pile.client, limit_body("40")) == "409 finished"
  })
}

test "a change of limit needs a reason, and a figure that a plan could have" {
  with_server(() => {
    pile = Pile.through(0)
    var bodies = ["10000.001", "40.0001", "0", "-1", "null"].map(mm => limit_body(mm))
    for size in [0, 501] { bodies.push(limit_body("40", "x".repeat(size))) }
    bodies.push(`{"stop_at_settlement_mm":40}`)
    bodies.push(`{"reason":"why not"}`)
    bodies.push(`{"stop_at_settlement_mm":40,"stop_at_load_kn":2000,"reason":"why not"}`)
    for body in bodies { expect refusal(pile, pile.client, body) == "400 bad_request" }

    for mm in ["10000.000", "0.001"] {
      pile.change_limit(mm)
      expect pile.limit() == mm
    }
  })
}

// The store's own reserve is then the only room that's left.
fn nearly_fill_disk() {
  main_host().edit_disk(disk => { disk.free_bytes = 0 })
}

type Emergency = by_hand | settlement_limit | load_limit | limit_at_reset | lowered_limit

test "a nearly full disk refuses a plain reading, but saves a stop or a new limit" {
  (emergency, was_stopped) = (each(Emergency.all), each(false, true))
  with_server(() => {
    pile = Pile.started()
    pile.hold(100, "1")
    pile.read(200, "24.9")
    if was_stopped { pile.stop() }

    nearly_fill_disk()
    pile.read(200, "24.9", status: 507)
    match emergency {
      :by_hand => pile.stop()
      :settlement_limit => pile.read(200, "25")
      :load_limit => pile.read(320, "24.9")
      :limit_at_reset => pile.reset("north", from: "25.3", to: "0")
      :lowered_limit => pile.change_limit("24.9")
    }

    // The reserve isn't spent on anything less.
    pile.read(200, "24.9", status: 507)

    main_host().edit_disk(disk => { disk.free_bytes = 1_000_000_000 })
    power_loss()
    start([])
    expect pile.task() == "release_load" and pile.stage() == if was_stopped { 5 } else { 4 }
  })
}

test "a nearly full disk saves a plunge" {
  with_server(() => {
    pile = Pile.stopped_at_limit()
    nearly_fill_disk()
    pile.read(100, "26", status: 507)
    pile.read(100, "100")
    expect pile.is_let_down_to_no_load()
  })
}

// An engineer and a technician, who have sent a request to each route that's hard to guess.
fn set_up_customer(name: Str) -> Customer {
  (engineer, technician, spare) = (sign_up(name), sign_up("{name}-tech"), sign_up("{name}-spare"))
  plan = plans.sample()
  pile = Pile.started(plan, by: engineer)
  for person in [technician, spare] { pile.add_to_crew(person.name) }

  pile.used_by(technician).read(100, "1")
  pile.used_by(technician).reset("a", from: "1", to: "0")
  pile.act("settlement-limit", limit_body("40", "{name}'s designer says so"))
  Pile.started(plan, by: engineer).drop_gauge("c")
  unwanted = engineer.post("/tests", plan.body("{name}'s spare pile")).text_at("id")
  _ = engineer.delete("/tests/{unwanted}")
  _ = engineer.post("/tests", cyclic([long_cycle(1)]).body("{name}'s bridge"))
  Customer {
    people: [engineer, technician],
    refused: [
      (technician, "POST DELETE /tests/:id/crew/*"),
      (technician, "DELETE /tests/:id"),
      (technician, "POST /tests/:id/settlement-limit"),
    ],
    leavers: [(spare, engineer.new_request("DELETE", "{pile.path}/crew/{spare.name}", ""))],
  }
}

test "each route keeps crews apart" {
  set_time_limit(5m)

  // An engineer may name any member as a technician.
  access_test.run(with_server, set_up_customer, [:shared_input("POST /tests/:id/crew", "name")])
}

test "no sequence of requests breaks a rule" (seed: request_search.Seed) {
  request_search.run(with_server, seed, set_up_customer)
}

test "only its crew can tell that a test exists" {
  set_time_limit(5m)
  two_worlds.run(with_server, worlds => {
    (ann, bob, eve) = (sign_up("ann"), sign_up("bob"), sign_up("eve"))
    plan = plans.sample()

    // Bob works on two of Ann's other tests, whose rows lie on each side of the secret one's.
    shared_pile = Pile.started(plan, by: ann)
    shared_pile.add_to_crew("bob")
    secret = worlds.secretly(owner: ann, outsiders: [bob, eve, anonymous()], () => {
      pile = Pile.started(plan, by: ann)
      pile.read(90, "26")
      pile.plan()
    })

    Pile.started(plan, by: ann).add_to_crew("bob")
    shared_pile.used_by(bob).read(90, "1")
    for outsider in [bob, eve] { _ = outsider.delete("/tests/" + secret.text_at("id")) }
    _ = Pile.started(plan, by: eve)
    worlds.also_get(["/tests?limit=1", "{shared_pile.path}/record?limit=2"])
  })
}
