// A test's record, and its pages.
import server/scenarios { power_loss, start, wait }
import ./kit { Pile, with_server }
import ./plans

with scenarios

test "readings and departures are on the record, and a hold outlasts a power cut" {
  with_server(() => {
    pile = Pile.started(plans.sample())
    expect pile.send_reading(90, "0.9").text_at("departures.0.kind") == "load_off_target"
    expect pile.send_reading(100, "1").int_at("departures.size") == 0
    power_loss()
    start([])
    wait(30m)
    pile.read(100, "1.01")
    pile.read(200, "2")

    record = pile.record()
    expect record.int_at("entries.size") == 5 and record.text_at("entries.4.by") == "ann"
    expect record.int_at("entries.3.stage") == 1 and record.int_at("entries.4.stage") == 2
    expect record.json_at("entries.3.settlement_mm") == "1.010"
    departures = pile.get("departures")
    expect departures.json_at("entries.0.load_kn") == "450.0"
    expect departures.text_at("entries.1.departures.0.kind") == "reading_overdue"

    next = pile.get("record?limit=3").text_at("next")
    expect pile.get("record?from={next}").int_at("entries.size") == 2
  })
}

test "a refused action says why, and leaves no entry" {
  with_server(() => {
    pile = Pile.started(plans.sample())
    again = pile.post("start", `{"dials_mm":{}}`)
    expect again.status() == 409 and again.text_at("error") == "already_started"
    no_dials = pile.post("readings", `{"pressure_bar":100,"dials_mm":{}}`)
    expect no_dials.status() == 400 and no_dials.text_at("error") == "wrong_gauges"
    expect pile.send_reading(-1, "0").status() == 400
    expect pile.send_reading(100, "0.0001").status() == 400
    expect pile.entry_count() == 1
  })
}

test "pages of any size give each entry once, in order" {
  with_server(() => {
    pile = Pile.started(plans.sample())
    for i, bar in [90, 100, 100, 90, 90, 100] { pile.read(bar, "{i + 1}") }

    for (list, expected) in [("record", "0123456"), ("departures", "145")] {
      for limit in 1..=8 {
        var seen = "", cursor = "", pages = 0
        loop {
          page = pile.get("{list}?limit={limit}&from={cursor}")
          pages += 1
          for i in 0..page.int_at("entries.size") {
            seen.add(page.json_at("entries.{i}.settlement_mm").trim_suffix(".000"))
          }

          if page.json_at("next") == "null" { break }
          cursor = page.text_at("next")
        }

        expect seen == expected and pages == expected.size.ceil_div(limit)
      }

      for odd in ["x", "-1", "8", "99999999999999999999"] {
        expect pile.get("{list}?from={odd}").body == pile.get("{list}").body
      }
    }
  })
}

test "a reused key or an unknown field is refused, and leaves no entry" {
  with_server(() => {
    pile = Pile.through(0)
    pile.with_key("k").read(100, "1")
    reused = pile.with_key("k").send_reading(100, "2")
    expect reused.status() == 409 and reused.text_at("error") == "key_reused"

    for (route, body) in [
      (
        "readings",
        `{"pressure_bar":100,"dials_mm":{"north":1,"east":1,"south":1,"west":1},"note":"x"}`,
      ),
      ("stop", `{"reason":"rain","note":"x"}`),
    ] {
      refused = pile.post(route, body)
      expect refused.status() == 400 and refused.text_at("error") == "unknown_name"
      expect refused.text_at("field") == "note"
    }

    expect pile.entry_count() == 2
  })
}
