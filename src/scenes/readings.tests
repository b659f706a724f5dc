// Taking readings, and seeing to the gauges.
import server/scenarios { wait }
import ./kit { Pile, with_server }
import ./plans

with scenarios

test "the prompt asks for a reading when one falls due" {
  with_server(() => {
    pile = Pile.started(plans.sample())
    expect pile.prompt().json_at("target.pressure_bar") == "100.0"
    expect pile.send_reading(100, "1").text_at("prompt.task") == "hold"
    wait(2m)
    expect pile.task() == "read_gauges"
  })
}

test "a reading that lacks a gauge is refused at a limit, and says what to do" {
  with_server(() => {
    pile = Pile.planned()
    not_zeroed = pile.post("start", `{"dials_mm":{}}`)
    expect not_zeroed.text_at("message") == "give a dial for each gauge in use, and no other"

    pile.zero()
    body = `{"pressure_bar":100,"dials_mm":{"east":30,"south":30,"west":30}}`
    refused = pile.post("readings", body)
    expect refused.status() == 400 and refused.text_at("error") == "wrong_gauges"
    expect refused.text_at("message")
      == "give a dial for each gauge in use, and no other. A lost gauge can be dropped, or the test stopped by hand"
    expect pile.entry_count() == 1
  })
}

test "a gauge is reset, and another is dropped" {
  with_server(() => {
    pile = Pile.started(plans.sample())
    pile.read(100, "9")
    pile.reset("a", from: "9.001", to: "-3")
    pile.drop_gauge("c")
    pile.act("readings", `{"pressure_bar":100,"dials_mm":{"a":-2.901,"b":9.1}}`)
    expect pile.record().json_at("entries.4.settlement_mm") == "9.100"
    expect pile.get("departures").int_at("entries.size") == 2
  })
}

test "a mistyped dial at the last reading doesn't finish the test" {
  with_server(() => {
    pile = Pile.started()
    pile.read(100, "25")
    pile.read(0, "22")
    wait(1.1s)
    pile.read(0, "22", north: "220")
    expect pile.task() == "check_gauges"
    expect pile.prompt().json_at("waiting_for") == `["gauge_agreement"]`

    pile.read(0, "22")
    expect pile.task() == "done"
    expect pile.maximum() == "25.000" and pile.residual() == "22.000" and pile.rebound() == "3.000"
  })
}

test "a pile that has tilted finishes once a reading confirms it" {
  is_confirmed = each(true, false)
  with_server(() => {
    pile = Pile.started()
    pile.read(100, "25")
    pile.read(0, "22", north: "20")
    expect pile.task() == "check_gauges"

    wait(1.1s)
    pile.read(0, "22", north: if is_confirmed { "19" } else { "18.999" })
    if is_confirmed {
      expect pile.task() == "done" and pile.residual() == "21.250" and pile.rebound() == "3.750"
    } else {
      expect pile.task() == "check_gauges" and pile.residual() == "null"
    }
  })
}
