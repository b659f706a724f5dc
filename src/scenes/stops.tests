// Stops, stopping limits and piles that plunge.
import tasks
import server/scenarios { wait }
import ./kit { Pile, with_server }
import ./plans

with scenarios

test "a test can be stopped by hand, and the reason is kept" {
  with_server(() => {
    pile = Pile.started(plans.sample())
    expect pile.post("stop", `{"reason":"the beam lifts"}`).text_at("prompt.phase") == "unloading"
    expect pile.get("departures").text_at("entries.0.action.reason") == "the beam lifts"
  })
}

test "whichever of several requests comes first, a stopping limit wins" {
  with_server(() => {
    pile = Pile.started(plans.sample())
    pile.read(100, "1")
    wait(30m)
    shown = ["1", "25", "1"]
    replies = simulate(only: [], () => tasks.map_index(3, i => pile.send_reading(100, shown[i])))
    expect replies[1].text_at("prompt.phase") == "unloading"
    expect pile.send_reading(100, "1").text_at("prompt.phase") == "unloading"
  })
}

test "a limit that's reached after a stop takes more load off" {
  with_server(() => {
    pile = Pile.started()
    pile.hold(100, "1")
    pile.hold(200, "3")
    pile.stop()
    pile.read(150, "20")
    pile.read(150, "26")
    expect pile.task() == "release_load" and pile.prompt().json_at("target.load_kn") == "0.0"
    expect pile.departures() == [
      `{"kind":"limit_reached","limit":"settlement"}`,
      `{"kind":"stage_cut_short","stage":4,"target_kn":750.0}`,
    ]
    expect pile.rows() == ["1.000", "3.000", "3.000", "26.000"]
  })
}

test "a stopped pile that goes on plunging has more load taken off" {
  with_server(() => {
    pile = Pile.stopped_at_limit()
    pile.read(100, "100")
    expect pile.departures() == [
      `{"kind":"limit_reached","limit":"settlement"}`,
      `{"kind":"stage_cut_short","stage":3,"target_kn":500.0}`,
    ]
    expect pile.is_let_down_to_no_load() and pile.rows() == ["1.000", "25.000", "100.000"]
  })
}

test "a plunge is more than the gauge tolerance since the last row, under load" {
  with_server(() => {
    pile = Pile.stopped_at_limit()
    pile.read(100, "26")
    expect pile.departures().is_empty() and pile.task() == "hold"
    pile.read(100, "26.001")
    expect pile.outline() == ["limit_reached", "stage_cut_short 3"]
    expect pile.is_let_down_to_no_load()

    for mm in ["30", "40"] {
      pile.read(0, mm)
      expect pile.departures().is_empty()
      wait(1.1s)
    }

    expect pile.task() == "done"
  })
}

test "a plunge has to be read on target, and by half of the gauges" {
  with_server(() => {
    pile = Pile.stopped_at_limit()
    pile.read(200, "30")
    expect pile.outline() == ["load_off_target"] and pile.stage() == 3
    pile.read(100, "25", north: "250")
    expect pile.outline() == ["gauges_disagree"] and pile.task() == "hold"

    dials_mm = `{"north":25,"east":25,"south":27,"west":27}`
    pile.act("readings", `{"pressure_bar":100,"dials_mm":` + dials_mm + "}")
    expect pile.outline() == ["gauges_disagree", "limit_reached", "stage_cut_short 3"]
    expect pile.is_let_down_to_no_load()
  })
}

test "a stopped pile that sinks but is short of the limit is held" {
  with_server(() => {
    pile = Pile.through(1)
    pile.read(200, "3")
    pile.stop()
    pile.read(100, "20")
    expect pile.departures().is_empty() and pile.task() == "hold"
  })
}
