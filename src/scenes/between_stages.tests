// A pile that moves after a stage has ended, and before anyone pumps.
import server/scenarios { wait }
import ./kit { Pile, crash_and_restart, with_server }
import ./plans

with scenarios

test "a pile that moves before anyone pumps is held again" {
  with_server(() => {
    pile = Pile.started()
    pile.hold(100, "1")
    pile.read(100, "9")
    expect pile.task() == "hold" and pile.stage() == 1 and pile.rows().is_empty()
    expect pile.departures() == [`{"kind":"stage_reopened","stage":1,"target_kn":500.0}`]

    crash_and_restart()
    expect pile.task() == "hold" and pile.stage() == 1 and pile.rows().is_empty()

    wait(1.1s)
    pile.read(100, "9")
    expect pile.task() == "add_load" and pile.stage() == 2 and pile.rows() == ["9.000"]
  })
}

test "a pile that moves and sheds load before anyone pumps has drifted" {
  with_server(() => {
    pile = Pile.started()
    pile.hold(100, "1")
    pile.read(80, "9")
    expect pile.departure_kinds() == ["stage_reopened", "pressure_drift"]
    expect pile.task() == "restore_pressure" and pile.stage() == 1
  })
}

test "a stage is reopened at exactly the set rate, but not just below it" {
  is_slower = each(true, false)
  with_server(() => {
    pile = Pile.started(plans.quick(set_rate: 36))
    pile.hold(100, "1")
    pile.read(100, if is_slower { "1.009" } else { "1.010" })
    if is_slower {
      expect pile.departure_kinds() == ["load_off_target"]
      expect pile.task() == "add_load" and pile.stage() == 2
    } else {
      expect pile.departure_kinds() == ["stage_reopened"] and pile.stage() == 1
    }
  })
}

test "no stage is reopened once pumping has begun, even after a restart" {
  with_server(() => {
    pile = Pile.started()
    pile.hold(100, "1")
    pile.read(150, "2")
    for mm in ["9", "15"] {
      pile.read(100, mm)
      expect pile.departure_kinds() == ["load_off_target"]
      expect pile.task() == "add_load" and pile.stage() == 2
      crash_and_restart()
    }
  })
}

test "a reading at a limit stops the test, and reopens nothing" {
  with_server(() => {
    pile = Pile.started()
    pile.hold(100, "1")
    pile.read(100, "25")
    expect pile.task() == "release_load" and pile.rows() == ["1.000", "25.000"]
    expect pile.departure_kinds().has("stopped")
      and not pile.departure_kinds().has("stage_reopened")
  })
}

test "a pile that moves after its rest, before anyone pumps, rests again" {
  with_server(() => {
    pile = Pile.through(4)
    pile.read(0, "0.5")
    expect pile.departures() == [`{"kind":"stage_reopened","stage":4,"target_kn":0.0}`]
    expect pile.task() == "hold" and pile.phase() == "unloading" and pile.rows().size == 3
    expect pile.cycles().is_empty()

    wait(1.1s)
    pile.read(0, "0.5")
    expect pile.task() == "add_load" and pile.stage() == 5
    expect pile.cycles() == ["1 1000.0 3.000 0.500 2.500 0.500"]
  })
}

test "a pile that resets show to be sinking is read before any more load" {
  with_server(() => {
    pile = Pile.through(1)
    for gauge in pile.gauges {
      pile.reset(gauge, from: "9", to: "0")
      expect pile.departure_kinds() == ["gauge_reset"]
      expect pile.task() == if gauge == "west" { "read_gauges" } else { "check_gauges" }
    }

    crash_and_restart()
    expect pile.task() == "read_gauges" and pile.stage() == 2 and pile.rows() == ["1.000"]
    expect pile.prompt().text_at("message")
      == "A gauge has moved since its last reading. Add no load until a reading is taken."

    pile.read(100, "0")
    expect pile.departure_kinds() == ["stage_reopened"]
    expect pile.task() == "hold" and pile.stage() == 1
    wait(1.1s)
    pile.read(100, "0")
    expect pile.task() == "add_load" and pile.stage() == 2 and pile.rows() == ["9.000"]
  })
}

test "a reset asks for a reading if it shows any movement in a gauge that's in use" {
  with_server(() => {
    pile = Pile.through(1)
    pile.reset("north", from: "1", to: "0")
    expect pile.task() == "add_load"
    pile.reset("east", from: "1.001", to: "0")
    expect pile.task() == "read_gauges"
    pile.drop_gauge("east")
    expect pile.task() == "add_load"
  })
}

test "a reset that shows the pile rising after a rest asks for a reading" {
  with_server(() => {
    pile = Pile.through(4)
    pile.reset("north", from: "0.5", to: "0")
    expect pile.task() == "read_gauges" and pile.stage() == 5
  })
}

test "a crew that pumps after such a reset has its reading judged as ever" {
  with_server(() => {
    pile = Pile.through(1)
    for gauge in pile.gauges { pile.reset(gauge, from: "1.5", to: "0") }
    pile.read(200, "1")
    expect pile.departures().is_empty() and pile.task() == "hold" and pile.stage() == 2
  })
}

test "a reset asks for no reading once pumping has begun" {
  with_server(() => {
    pile = Pile.through(1)
    pile.read(150, "2")
    pile.reset("north", from: "2.5", to: "0")
    expect pile.task() == "add_load"
  })
}

test "a reset before the very first load asks for no reading" {
  with_server(() => {
    pile = Pile.through(0)
    for gauge in pile.gauges {
      pile.reset(gauge, from: "0.5", to: "0")
      expect pile.departure_kinds() == ["gauge_reset"]
      expect pile.task() == "add_load" and pile.stage() == 1
    }

    expect pile.prompt().json_at("settlement_mm") == "0.500"
  })
}

test "pressure that's lost after a stage has ended doesn't withdraw the next load" {
  with_server(() => {
    pile = Pile.through(1)
    pile.read(0, "1")
    expect pile.departure_kinds() == ["load_off_target"]
    expect pile.task() == "add_load" and pile.stage() == 2
  })
}
