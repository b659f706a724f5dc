import ./events { Drop, Reset }
import ./samples
import ./site { Site, at_stage, dials, started }

fn task(site: Site) -> Task { next_task(site.session, site.now) }

test "the technician is told to load, to hold, and then to read" {
  expect for_session(Session(samples.plan()), Moment.epoch()).task == :zero_gauges
  var site = started()
  expect for_session(site.session, site.now).message
    == "Pump up to 100.0 bar (500.0 kN), then take a reading."

  _ = site.read(0s, 100, 1)
  holding = for_session(site.session, site.now + 119s)
  expect holding.task == :hold and holding.reading_due_at == site.now + 2m
  expect holding.waiting_for == [:minimum_hold, :slower_movement]

  expect next_task(site.session, site.now + 120s) == :read_gauges
  expect not for_session(site.session, site.now + 150s).is_overdue
  expect for_session(site.session, site.now + 151s).is_overdue
}

test "drift is corrected in whichever direction it went" {
  var site = started()
  _ = site.read(0s, 100, 1)
  _ = site.read(1m, 90, 1)
  expect task(site) == :restore_pressure
  _ = site.read(1m, 110, 1)
  expect task(site) == :release_load
  site.complete_stage(1)
  expect task(site) == :add_load
}

test "a disagreeing gauge is dealt with before any more pumping" {
  var site = started()
  _ = site.read_each(0s, 60, dials(2, 0, 2))
  shown = for_session(site.session, site.now)
  expect shown.task == :check_gauges and shown.message.contains("Check b,")
  expect shown.gauges.map(gauge => gauge.disagrees) == [false, true, false]
}

test "after the last loading stage, the load comes off" {
  expect task(at_stage(3)) == :release_load
  done = at_stage(5)
  expect for_session(done.session, done.now).task == :done
}

test "in the last stage, the gauges are only checked while an unconfirmed reading still matters" {
  var site = at_stage(4)
  _ = site.read(0s, 0, 4)

  // The latest reading agreed, so it needs no confirming.
  _ = site.act(0s, :reset(Reset { gauge: "a", before_mm: 6, after_mm: 6 }))
  expect task(site) == :hold

  _ = site.read_each(0s, 0, dials(6, 4, 4))
  expect task(site) == :check_gauges

  var dropped = copy site, mended = copy site
  _ = dropped.act(0s, :drop(Drop { gauge: "a", reason: "it was kicked" }))
  _ = mended.act(0s, :reset(Reset { gauge: "a", before_mm: 4, after_mm: 4 }))
  _ = site.read_each(0s, 0, dials(6, 4, 4))
  for after in [dropped, mended, site] {
    expect task(after) == :hold
    expect not for_session(after.session, after.now).waiting_for.has(:gauge_agreement)
  }
}
