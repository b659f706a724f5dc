// Tests of several cycles, and the rests between them.
import tasks
import server/scenarios { wait }
import ./kit { Pile, crash_and_restart, second_cycle_skipped, with_server }
import ./plans { cycle, cyclic }

with scenarios

test "a second cycle follows the first, with its stages numbered straight through" {
  with_server(() => {
    pile = Pile.through(4)
    for _ in 0..2 {
      expect pile.task() == "add_load" and pile.stage() == 5 and pile.phase() == "loading"
      expect pile.prompt().int_at("target.cycle") == 2
      expect pile.cycles() == ["1 1000.0 3.000 1.000 2.000 1.000"]
      expect pile.residual() == "null" and pile.rebound() == "null"
      crash_and_restart()
    }

    for (bar, mm) in [(200, "3.5"), (300, "8"), (150, "6.5"), (0, "2.5")] { pile.hold(bar, mm) }
    report = pile.report()
    expect pile.task() == "done" and report.int_at("rows.size") == 8
    for i in 0..8 {
      expect report.int_at("rows.{i}.cycle") == 1 + i / 4
      expect report.text_at("rows.{i}.phase") == if i % 4 < 2 { "loading" } else { "unloading" }
    }

    expect pile.get("departures").int_at("entries.size") == 0
    expect pile.cycles() == ["1 1000.0 3.000 1.000 2.000 1.000", "2 1500.0 8.000 2.500 5.500 1.500"]
    expect pile.maximum() == "8.000" and pile.residual() == "2.500" and pile.rebound() == "5.500"
  })
}

test "a rest waits for the gauges to agree, and confirming isn't enough" {
  with_server(() => {
    pile = Pile.through(3)
    pile.hold(0, "1", north: "2.2")
    expect pile.task() == "check_gauges" and pile.stage() == 4
    expect pile.prompt().json_at("waiting_for") == `["gauge_agreement"]`

    pile.drop_gauge("north")
    pile.act("readings", `{"pressure_bar":0,"dials_mm":{"east":1,"south":1,"west":1}}`)
    expect pile.task() == "add_load" and pile.stage() == 5
  })
}

test "a rest waits for movement to slow" {
  with_server(() => {
    pile = Pile.through(3)
    pile.read(0, "1.5")
    wait(1.1s)
    pile.read(0, "1")
    expect pile.task() == "hold" and pile.prompt().json_at("waiting_for") == `["slower_movement"]`
  })
}

test "letting off too much doesn't pass a rest, and a later cycle may peak lower" {
  with_server(() => {
    pile = Pile.through(2, cyclic([cycle([500], [0])]))
    pile.read(0, "1")
    expect pile.outline() == ["load_off_target", "stage_cut_short 3"]
    expect pile.task() == "hold" and pile.stage() == 4
    wait(1.1s)
    pile.read(0, "1")
    expect pile.stage() == 5

    pile.hold(100, "2")
    pile.hold(0, "0.9")
    expect pile.cycles() == ["1 1000.0 3.000 1.000 2.000 1.000", "2 500.0 2.000 0.900 1.100 -0.100"]
    expect pile.maximum() == "3.000" and pile.residual() == "0.900" and pile.rebound() == "2.100"
  })
}

test "a limit in the first cycle gives up the second" {
  with_server(() => {
    pile = Pile.through(1)
    pile.read(200, "25")
    expect pile.outline()[..3] == ["limit_reached", "stopped stopping_limit", "stage_cut_short 2"]
    expect pile.outline()[3..] == second_cycle_skipped
    expect pile.task() == "release_load" and pile.stage() == 3

    pile.hold(100, "24")
    pile.hold(0, "22")
    expect pile.task() == "done" and pile.rows().size == 4
    expect pile.cycles() == ["1 1000.0 25.000 22.000 3.000 22.000"]
  })
}

test "the limit counts from the zero reading, through cycles and resets" {
  with_server(() => {
    pile = Pile.through(4)
    for gauge in pile.gauges { pile.reset(gauge, from: "1", to: "0") }
    pile.read(200, "24")
    expect pile.prompt().json_at("settlement_mm") == "25.000"
    expect pile.outline()
      == ["limit_reached", "stopped stopping_limit", "stage_cut_short 5", "stage_skipped 6"]
    expect pile.task() == "release_load" and pile.prompt().json_at("target.load_kn") == "750.0"
  })
}

test "a stop during a rest keeps its hold, and gives up the later cycles once" {
  with_server(() => {
    pile = Pile.through(3)
    pile.read(0, "1")
    pile.stop()
    expect pile.outline()[0] == "stopped by_hand" and pile.outline()[1..] == second_cycle_skipped
    pile.stop()
    expect pile.outline() == ["stopped by_hand"]

    wait(1.1s)
    pile.read(0, "1")
    expect pile.task() == "done" and pile.rebound() == "2.000"
  })
}

test "a rest that's stopped becomes the last stage, so confirming is then enough" {
  with_server(() => {
    pile = Pile.through(3)
    pile.hold(0, "1", north: "2.2")
    pile.stop()
    pile.read(0, "1", north: "4")
    expect pile.task() == "check_gauges"
    pile.read(0, "1", north: "4")
    expect pile.task() == "done"
  })
}

test "dropping all but one gauge stops a test that has another cycle to come" {
  with_server(() => {
    pile = Pile.through(2)
    for gauge in ["north", "east", "south"] { pile.drop_gauge(gauge) }
    expect pile.outline()[..3] == ["gauge_dropped", "stopped too_few_gauges", "stage_cut_short 3"]
    expect pile.outline()[3..] == second_cycle_skipped
    expect pile.task() == "release_load" and pile.stage() == 4
  })
}

test "whether a stop or the end of a rest comes first, the stop wins" {
  with_server(() => {
    pile = Pile.through(3)
    pile.read(0, "1")
    wait(1.1s)
    _ = simulate(only: [], () => tasks.map_index(2, i => {
      if i == 0 { pile.read(0, "1") } else { pile.stop() }
    }))

    expect pile.prompt().json_at("is_stopped") == "true"
    if pile.rows()[3..] == ["1.000"] {
      expect pile.task() == "done"
    } else {
      expect pile.task() == "read_gauges" and pile.stage() == 8
    }
  })
}

test "a stop after a rest holds the next cycle's no-load stage, and that cycle is listed" {
  with_server(() => {
    pile = Pile.through(4)
    pile.stop()
    expect pile.outline()
      == ["stopped by_hand", "stage_cut_short 5", "stage_skipped 6", "stage_skipped 7"]
    expect pile.task() == "read_gauges" and pile.stage() == 8

    pile.hold(0, "1")
    expect pile.task() == "done" and pile.rebound() == "2.000"
    stages = List.filled_by(pile.rows().size, i => pile.report().int_at("rows.{i}.stage"))
    expect stages == [1, 2, 3, 4, 5, 8]
    expect pile.cycles()[1..] == ["2 0.0 1.000 1.000 0.000 0.000"]
  })
}
