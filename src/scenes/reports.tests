// The table, the maximum settlement and the rebound.
import server/scenarios { wait }
import ./kit { Pile, crash_and_restart, with_server }
import ./plans

with scenarios

test "a whole test ends in a table and a rebound" {
  with_server(() => {
    pile = Pile.started(plans.sample())
    for (bar, mm) in [(100, "1.2"), (200, "3.4"), (300, "7.8"), (150, "6.1"), (0, "2.05")] {
      pile.read(bar, mm)
      wait(1h)
      pile.read(bar, mm)
    }

    report = pile.report()
    expect report.text_at("phase") == "finished" and report.int_at("rows.size") == 5
    expect report.json_at("rows.2.load_kn") == "1500.0"
    expect report.json_at("rows.2.settlement_mm") == "7.800"
    expect report.json_at("rebound_mm") == "5.750"
    expect pile.send_reading(0, "2").text_at("error") == "finished"
  })
}

test "a sound pile's maximum is null, then 0, and then its deepest row" {
  with_server(() => {
    pile = Pile.planned()
    expect pile.maximum() == "null"
    pile.zero()
    expect pile.maximum() == "0.000"

    for (bar, mm) in [(100, "1"), (200, "3"), (300, "7"), (150, "6"), (0, "2.5")] {
      pile.hold(bar, mm)
    }

    expect pile.maximum() == "7.000" and pile.rebound() == "4.500"
  })
}

test "the maximum counts a pile that sinks as the jack is let down" {
  with_server(() => {
    pile = Pile.started()
    pile.read(100, "25")
    pile.read(80, "33")
    expect pile.maximum() == "33.000" and pile.residual() == "null" and pile.rebound() == "null"

    pile.hold(0, "29")
    expect pile.rows() == ["25.000", "29.000"]
    expect pile.maximum() == "33.000" and pile.residual() == "29.000" and pile.rebound() == "4.000"

    before = pile.report().body
    crash_and_restart()
    expect pile.report().body == before
  })
}

test "the maximum counts a peak in the middle of a hold" {
  with_server(() => {
    pile = Pile.started()
    pile.hold(100, "2")
    pile.read(200, "25")
    pile.read(150, "26")
    wait(1.1s)
    pile.read(150, "25.5")
    pile.hold(0, "21")
    expect pile.rows() == ["2.000", "25.000", "25.500", "21.000"]
    expect pile.maximum() == "26.000" and pile.rebound() == "5.000"
  })
}

test "a plunge ends its stage, so it's a row as well as the maximum" {
  with_server(() => {
    pile = Pile.started()
    pile.hold(100, "2")
    pile.read(200, "25")
    pile.read(150, "31")
    wait(1.1s)
    pile.read(150, "30.5")
    pile.hold(0, "26")
    expect pile.rows() == ["2.000", "25.000", "31.000", "26.000"]
    expect pile.maximum() == "31.000" and pile.rebound() == "5.000"
  })
}

test "dropping a gauge that read deep lowers the maximum" {
  with_server(() => {
    pile = Pile.started()
    pile.read(100, "25")
    pile.read(80, "33", north: "33.8")
    expect pile.maximum() == "33.200"
    pile.drop_gauge("north")
    expect pile.maximum() == "33.000"
  })
}

test "dropping a stuck gauge raises the maximum" {
  with_server(() => {
    pile = Pile.started()
    pile.read(100, "25")
    pile.read(80, "33", north: "25")
    expect pile.maximum() == "25.000"
    pile.drop_gauge("north")
    expect pile.maximum() == "33.000"
  })
}

test "a mistyped dial in the middle of a stage isn't the maximum" {
  with_server(() => {
    pile = Pile.started()
    pile.read(100, "1")
    pile.read(100, "1", north: "11")
    expect pile.rows().is_empty() and pile.maximum() == "1.000"
  })
}

test "the maximum counts what a dial showed just before it was reset" {
  with_server(() => {
    pile = Pile.started()
    pile.read(100, "25")
    pile.reset("north", from: "25.8", to: "0")
    pile.hold(0, "22", north: "-3.8")
    expect pile.rows() == ["25.000", "22.000"]
    expect pile.maximum() == "25.200" and pile.rebound() == "3.200"
  })
}

test "a gauge that's dropped in a later cycle is left out of the earlier ones" {
  with_server(() => {
    pile = Pile.through(3)
    pile.hold(0, "1", north: "1.8")
    expect pile.cycles() == ["1 1000.0 3.000 1.200 1.800 1.200"]
    pile.read(200, "4")
    pile.drop_gauge("north")
    expect pile.cycles() == ["1 1000.0 3.000 1.000 2.000 1.000"]
  })
}

test "a cycle's greatest load counts a reading that's off target" {
  with_server(() => {
    pile = Pile.through(1)
    pile.read(300, "3")
    expect pile.task() == "release_load" and pile.stage() == 2

    for (bar, mm) in [(200, "3"), (100, "2.5"), (0, "1")] { pile.hold(bar, mm) }
    expect pile.cycles() == ["1 1500.0 3.000 1.000 2.000 1.000"]
  })
}
