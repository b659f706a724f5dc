import ./events { LimitChange, Stop }
import ./plan { Cycle }
import ./samples
import ./site { Site, at_stage, dials, started }
import ./units { Pressure }

test "a test that goes to plan loads, unloads and finishes" {
  expect Session(samples.plan()).phase() == :planned
  expect at_stage(2).session.phase() == :loading
  expect at_stage(3).session.phase() == :unloading
  expect at_stage(5).session.phase() == :finished
}

test "load isn't added until the minimum hold has passed, counted from reaching the load" {
  var site = started()
  _ = site.read(1h, 100, 1)
  _ = site.read(30m - 1ms, 100, 1)
  expect site.session.stage == 0
  _ = site.read(1ms, 100, 1)
  expect site.session.stage == 1 and site.session.hold is none
}

test "load isn't added at exactly the set rate, but is just below it" {
  var site = started()
  _ = site.read(0s, 100, 0)
  _ = site.read(30m, 100, 1)
  _ = site.read(10m, 100, 1.04)
  expect site.session.stage == 0 and site.session.rate() == 0.24
  _ = site.read(10m, 100, 1.079)
  expect site.session.stage == 1
}

test "drifting pressure starts the hold again" {
  var site = started()
  expect site.read(0s, 95.9, 1) == [:load_off_target(OffTarget { target_kn: 500, load_kn: 479.5 })]
  expect site.read(0s, 96, 1).is_empty()
  expect site.read(2m, 104.1, 1) == [:pressure_drift(OffTarget { target_kn: 500, load_kn: 520.5 })]
  _ = site.read(1m, 104, 1)
  _ = site.read(29m, 100, 1)
  expect site.session.stage == 0
  _ = site.read(1m, 100, 1)
  expect site.session.stage == 1
}

test "a disagreeing gauge holds up loading, but not an unloading stage that has load" {
  var site = started()
  departures = site.read_each(0s, 100, dials(2, 0, 2))
  expect departures == [:gauges_disagree(Gauges { gauges: ["b"] })]
  _ = site.read_each(1h, 100, dials(2, 0, 2))
  expect site.session.stage == 0

  site = at_stage(3)
  for _ in 0..2 { _ = site.read_each(10m, 150, dials(3, 0, 3)) }
  expect site.session.stage == 4
}

test "setting the clock back doesn't start a hold earlier" {
  var site = started()
  _ = site.read(-1h, 100, 1)
  _ = site.read(1h, 100, 1)
  expect site.session.stage == 0
}

test "an action that's out of turn, or has the wrong gauges, is refused" {
  var planned = Session(samples.plan()), site = started(), done = at_stage(5)
  reading = Reading { pressure_bar: 100, dials_mm: dials(0, 0, 0) }
  expect planned.apply(:reading(reading), site.now) fails :not_started
  expect planned.apply(:start(Zero { dials_mm: Map() }), site.now) fails :wrong_gauges
  expect site.act(0s, :start(Zero { dials_mm: dials(0, 0, 0) })) fails :already_started
  expect site.read_each(0s, 100, Map.of_pairs([("a", 1), ("b", 1), ("x", 1)])) fails :wrong_gauges
  expect done.act(0s, :reading(reading)) fails :finished
}

test "reaching the settlement limit starts unloading, below the load that's on the pile" {
  var site = at_stage(1)
  expect site.read(0s, 200, 24.999).is_empty()
  expect site.read(2m, 200, 25) == [
    :limit_reached(Reached { limit: :settlement }),
    :stopped(Stopped { cause: :stopping_limit }),
    :stage_cut_short(Missed { stage: 2, target_kn: 1000 }),
    :stage_skipped(Missed { stage: 3, target_kn: 1500 }),
  ]
  expect site.session.phase() == :unloading and site.session.target().load_kn == 750

  // This pile has shed its load, so 750 kN would mean pumping again.
  site = at_stage(2)
  _ = site.read(0s, 140, 30)
  expect site.session.target().load_kn == 0
}

test "reaching the load limit starts unloading, and never at a higher stage" {
  var site = started()
  _ = site.read(0s, 319.9, 1)
  expect site.session.phase() == :loading
  expect site.read(0s, 320, 1).has(:limit_reached(Reached { limit: :load }))
  expect site.session.target().load_kn == 0
}

test "a limit wins over a hold that would otherwise have ended" {
  var site = started()
  _ = site.read(0s, 100, 24.999)
  _ = site.read(30m, 100, 25)
  expect site.session.phase() == :unloading
}

test "planned unloading waits for movement to slow, but unloading after a stop doesn't" {
  var site = at_stage(3)
  _ = site.read(0s, 150, 3)
  _ = site.read(10m, 150, 2)
  expect site.session.stage == 3

  site = at_stage(2)
  _ = site.read(0s, 300, 26)
  expect site.read(0s, 150, 26.5).is_empty()
  expect not site.read(10m, 150, 27).any(each => each is :stage_cut_short(_))
  expect site.session.stage == 4
}

test "a limit that's reached during planned unloading takes more load off" {
  var site = at_stage(3)
  _ = site.read(0s, 150, 25)
  expect site.session.target().load_kn == 0
}

test "letting off too much moves on, and letting off too little doesn't" {
  var site = at_stage(3)
  _ = site.read(0s, 160, 3)
  expect site.session.stage == 3
  expect site.read(0s, 0, 2).has(:stage_cut_short(Missed { stage: 4, target_kn: 750 }))
  expect site.session.stage == 4 and site.session.hold is not none
}

test "letting off too much doesn't skip a stage that the load is still on target for" {
  var site = about_to_unload([1000, 500, 0])
  var just_outside = copy site
  expect just_outside.read(0s, 95.9, 1).has(:stage_skipped(Missed { stage: 5, target_kn: 500 }))

  expect site.read(0s, 96, 1) == [
    :load_off_target(OffTarget { target_kn: 1000, load_kn: 480 }),
    :stage_cut_short(Missed { stage: 4, target_kn: 1000 }),
  ]
  expect site.session.target().load_kn == 500 and site.session.hold is not none
}

test "each stop by hand takes the load down a stage, but the last stage is still held" {
  var site = at_stage(2)
  for stage in [3, 4, 4] {
    expect site.act(0s, :stop(Stop { reason: "flood" })).has(:stopped(Stopped { cause: :by_hand }))
    expect site.session.stage == stage
  }
}

// A test that has finished loading, and is to unload by these stages.
fn about_to_unload(loads: [Int]) -> Site {
  unloading = loads.map(kn => Stage { load_kn: Kn(kn), min_hold_seconds: 600 })
  var site = Site { session: Session(Plan { ..samples.plan(), unloading }), now: Moment.epoch() }
  _ = site.act(0s, :start(Zero { dials_mm: dials(0, 0, 0) }))
  for _ in 0..3 { site.complete_stage(1) }
  site
}

test "after a stop, each action that newly reaches a limit takes the load down one stage" {
  var site = about_to_unload([1200, 900, 600, 300, 0])
  _ = site.act(0s, :stop(Stop { reason: "flood" }))
  expect site.session.target().load_kn == 900

  // Both limits at once, then neither anew, and then one of them again.
  for (bar, dial, target) in [(320, 25, 600), (320, 26, 600), (120, 24, 600), (120, 25, 300)] {
    departures = site.read(0s, Pressure(bar), Dial(dial))
    expect site.session.target().load_kn == Kn(target)
    expect not departures.any(each => each is :stopped(_))
  }
}

test "each plunge takes the load down one stage, and only a reading shows one" {
  var site = about_to_unload([1200, 900, 600, 300, 0])
  _ = site.read(0s, 240, 25)
  expect site.read(0s, 180, 25).is_empty() and site.session.target().load_kn == 900
  for gauge in ["a", "b", "c"] { expect site.act(0s, reset(gauge, 30, 30)).size == 1 }

  for (bar, dial, target) in [(180, 30, 600), (120, 31, 600), (120, 32, 300), (60, 34, 0)] {
    _ = site.read(0s, Pressure(bar), Dial(dial))
    expect site.session.target().load_kn == Kn(target)
  }
}

test "a limit that's reached in the last stage neither ends its hold nor restarts it" {
  var site = started()
  _ = site.act(0s, :stop(Stop { reason: "flood" }))
  _ = site.read(0s, 0, 1)
  expect site.read(2m, 0, 25) == [:limit_reached(Reached { limit: :settlement })]
  expect site.session.phase() == :unloading
  _ = site.read(18m, 0, 25)
  expect site.session.phase() == :finished
}

fn reset(gauge: Str, before_mm: Dial, after_mm: Dial) -> Action {
  :reset(Reset { gauge, before_mm, after_mm })
}

fn drop(gauge: Str) -> Action { :drop(Drop { gauge, reason: "it sticks" }) }

test "a reset changes neither the settlement nor the hold" {
  var site = started()
  _ = site.read(0s, 100, 9.123)
  expect site.act(1m, reset("b", 9.123, 0.5)) == [:gauge_reset(OneGauge { gauge: "b" })]
  expect site.session.settlement() == 9.123
  _ = site.read_each(29m, 100, dials(9.124, 0.501, 9.124))
  expect site.session.stage == 1 and site.session.gauges.all(gauge => gauge.settlement == 9.124)
}

test "a reset can't hide movement from the rate, or from the stopping limit" {
  var site = started()
  _ = site.read(0s, 100, 5)
  _ = site.act(1m, reset("b", 5.5, 5))
  _ = site.read(29m, 100, 5)
  expect site.session.stage == 0

  _ = site.read_each(1m, 100, dials(24.9, 24.4, 24.9))
  _ = site.act(1m, reset("b", 24.7, 0))
  expect site.session.phase() == :unloading
}

test "dropping a disagreeing gauge lets the next reading end the hold" {
  var site = started()
  for _ in 0..2 { _ = site.read_each(30m, 100, dials(2, 0, 2)) }
  _ = site.act(0s, drop("b"))
  expect site.session.stage == 0 and site.session.settlement() == 2
  expect site.read(0s, 100, 2) fails :wrong_gauges
  expect site.act(0s, reset("b", 0, 1)) fails :unknown_gauge
  _ = site.read_each(0s, 100, Map.of_pairs([("a", 2), ("c", 2)]))
  expect site.session.stage == 1
}

test "dropping a gauge can show that the limit has been reached" {
  var site = started()
  _ = site.read_each(0s, 100, dials(25.2, 0, 24.9))
  expect site.act(0s, drop("b")).has(:limit_reached(Reached { limit: :settlement }))
  expect site.session.phase() == :unloading
}

test "one gauge is enough to unload, but not to load" {
  var site = at_stage(1)
  _ = site.act(0s, drop("a"))
  expect site.act(0s, drop("b")).has(:stopped(Stopped { cause: :too_few_gauges }))
  expect site.session.phase() == :unloading
  expect site.act(0s, drop("c")) fails :last_gauge
}

test "a reading past its grace is a departure, and so is one that a stop leaves untaken" {
  var site = started()
  since = site.now
  _ = site.read(0s, 100, 1)
  expect site.read(150s, 100, 1).is_empty()
  late = site.read(181s, 100, 1)
  expect late == [:reading_overdue(Overdue { due_at: since + 300s, seconds_late: 31 })]
  expect site.act(10m, reset("a", 1, 0)).size == 1
  stopped = site.act(0s, :stop(Stop { reason: "dark" }))
  expect stopped[0] == :reading_overdue(Overdue { due_at: since + 600s, seconds_late: 331 })
}

test "a reading that comes just before the minimum hold is asked for again" {
  var site = started()
  since = site.now
  _ = site.read(0s, 100, 1)
  _ = site.read(30m - 2s, 100, 1)
  expect site.session.reading_due() == since + 30m
}

test "a test that goes on too long is stopped while there's room to record its unloading" {
  var site = at_stage(1)
  while site.session.actions < 4_999 { _ = site.act(0s, reset("a", 1, 1)) }
  expect site.session.phase() == :loading
  expect site.read(0s, 200, 2).has(:stopped(Stopped { cause: :long_record }))
  expect site.session.phase() == :unloading

  while site.session.actions < 10_000 { _ = site.act(0s, reset("a", 2, 2)) }
  expect site.read(0s, 150, 2) fails :record_full
}

test "readings before pumping are judged along with the finished hold's, whatever their load" {
  var site = at_stage(1)
  _ = site.read(5m, 50, 1.03)
  _ = site.read(5m, 104, 0.991)
  expect site.session.stage == 1

  // This is within 0.04 mm of the hold, but not of the first reading since.
  expect site.read(1m, 104, 0.985) == [:stage_reopened(Missed { stage: 1, target_kn: 500 })]
  _ = site.read(30m - 1ms, 100, 0.985)
  expect site.session.stage == 0
  _ = site.read(1ms, 100, 0.985)
  expect site.session.stage == 1
}

test "only the stage that has just finished is reopened, and only by a reading" {
  var site = at_stage(2)
  _ = site.act(0s, reset("a", 2.5, 2))
  expect site.session.stage == 2
  for dial in [Dial(2), 5, 9] {
    _ = site.read(0s, 100, dial)
    expect site.session.stage == 1 and site.session.ended.size == 1
  }

  site = at_stage(3)
  _ = site.read(0s, 300, 9)
  expect site.session.stage == 3
}

test "a stage that's reopened by the 5,000th entry is then cut short" {
  var site = at_stage(1)
  while site.session.actions < 4_999 { _ = site.act(0s, reset("a", 1, 1)) }
  expect site.read(0s, 100, 9)[..3] == [
    :stage_reopened(Missed { stage: 1, target_kn: 500 }),
    :stopped(Stopped { cause: :long_record }),
    :stage_cut_short(Missed { stage: 1, target_kn: 500 }),
  ]
  expect site.session.ended.size == 1 and site.session.phase() == :unloading
}

test "a test that went to plan doesn't finish on an unconfirmed reading, however slow it is" {
  var site = at_stage(4)
  _ = site.read(0s, 0, 4)
  _ = site.read_each(30h, 0, dials(4, 5.001, 4))
  expect site.session.hold is some(hold) and site.session.obstacles(hold) == [:gauge_agreement]
  _ = site.read_each(0s, 0, dials(4, 5.001, 4))
  expect site.session.phase() == :finished
}

test "a rest that's reopened by the 5,000th entry becomes the last stage" {
  one = samples.plan()
  plan = Plan { ..one, further_cycles: [Cycle { loading: one.loading, unloading: one.unloading }] }
  var site = Site { session: Session(plan), now: Moment.epoch() }
  _ = site.act(0s, :start(Zero { dials_mm: dials(0, 0, 0) }))
  for _ in 0..5 { site.complete_stage(1) }
  while site.session.actions < 4_999 { _ = site.act(0s, reset("a", 1, 1)) }

  departures = site.read(0s, 0, 0.5)
  expect departures.size == 7
    and departures[..3] == [
      :stage_reopened(Missed { stage: 5, target_kn: 0 }),
      :stopped(Stopped { cause: :long_record }),
      :stage_skipped(Missed { stage: 6, target_kn: 500 }),
    ]
  _ = site.read(20m, 0, 0.1)
  expect site.session.phase() == :finished and site.session.ended.size == 5
}

fn limit_change(stop_at_settlement_mm: Distance) -> Action {
  :limit_change(LimitChange { stop_at_settlement_mm, reason: "the designer says so" })
}

test "after a stop, a change of limit only takes load off if the pile has newly reached it" {
  var site = about_to_unload([1200, 900, 600, 300, 0])
  _ = site.read(0s, 240, 25)
  expect site.session.target().load_kn == 900

  // The pile stays at its limit, is left short of it, and then reaches it again.
  for (limit, target) in [(25, 900), (20, 900), (30, 900), (25, 600), (30, 600)] {
    departures = site.act(0s, limit_change(Distance(limit)))
    expect site.session.target().load_kn == Kn(target)
    expect not departures.any(each => each is :stopped(_))
  }

  _ = site.read(0s, 120, 30)
  expect site.session.target().load_kn == 300
}

test "a stage can still be reopened after a change of limit, even past the plan's" {
  var site = at_stage(1)
  _ = site.act(0s, limit_change(40))
  expect site.read(0s, 100, 30) == [:stage_reopened(Missed { stage: 1, target_kn: 500 })]
}

test "a change of limit only leaves a due reading untaken if it ends the hold" {
  var site = started()
  due_at = site.now + 120s
  _ = site.read(0s, 100, 1)
  expect site.act(3m, limit_change(2)) == [:limit_changed(Changed { from_mm: 25, to_mm: 2 })]
  expect site.act(0s, limit_change(1))[..3] == [
    :reading_overdue(Overdue { due_at, seconds_late: 60 }),
    :limit_changed(Changed { from_mm: 2, to_mm: 1 }),
    :limit_reached(Reached { limit: :settlement }),
  ]
}
