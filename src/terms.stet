// The terms in which the claims state the rules. None of this is built into the program, and it
// shares no arithmetic with the code that it judges.
import ./events { Action, Limit }
import ./gauge { Gauge, Sample }
import ./plan { Plan, Schedule }
import ./session { Hold, Session, StageEnd }
import ./terms/staging { cycle_end, is_loading, load_of_stage, stage_at, stage_count }
import ./units { Mm, MmPerHour }

// The trace goes back a whole window, and the gauge has moved slower than the limit since the last
// reading that's so old, and since each one after that.
pub spec fn has_slowed(trace: [Sample], window: Int, limit: MmPerHour) -> Bool {
  opaque

  latest = trace.last() else return false
  any start in 0..trace.size {
    ms_apart(trace[start], latest) >= window * 1_000
      and (every i in start + 1..trace.size { ms_apart(trace[i], latest) < window * 1_000 })
      and (every i in start..trace.size { is_slow(trace[i], latest, window, limit) })
  }
}

pub spec fn is_slow(earlier: Sample, later: Sample, window: Int, limit: MmPerHour) -> Bool {
  (later.settlement.units - earlier.settlement.units).abs() * 3_600_000
    < limit.units * max(ms_apart(earlier, later), window * 1_000)
}

spec fn ms_apart(earlier: Sample, later: Sample) -> Int { later.at.ms() - earlier.at.ms() }

pub spec fn all_agree(gauges: [Gauge], tolerance: Mm) -> Bool {
  every one in gauges {
    every other in gauges {
      (one.settlement.units - other.settlement.units).abs() <= tolerance.units
    }
  }
}

// The mean of the gauges has reached this depth, or half of them have.
pub spec fn is_as_deep_as(gauges: [Gauge], depth: Mm) -> Bool {
  opaque

  gauges.size > 0
    and (gauges.sum(gauge => gauge.settlement.units) >= depth.units * gauges.size
      or 2 * gauges.count(gauge => gauge.settlement >= depth) >= gauges.size)
}

pub spec fn limit_in_force(session: Session) -> Mm {
  session.changed_limit else session.plan.limits.stop_at_settlement_mm
}

pub spec fn has_reached(session: Session, limit: Limit) -> Bool {
  match limit {
    :settlement => is_as_deep_as(session.gauges, limit_in_force(session))
    :load => session.load >= session.plan.limits.stop_at_load_kn
  }
}

pub spec fn is_at_limit(session: Session) -> Bool {
  has_reached(session, :load) or has_reached(session, :settlement)
}

pub spec fn target(session: Session) -> Int { load_of_stage(session.plan, session.stage) }

spec fn adds_load(before: Session, after: Session) -> Bool { target(after) > target(before) }

pub spec fn is_near(load: Int, session: Session) -> Bool {
  is_near_stage(load, session.plan, session.stage)
}

pub spec fn is_near_stage(load: Int, plan: Plan, index: Int) -> Bool {
  (load - load_of_stage(plan, index)).abs() <= plan.limits.load_tolerance_kn.units
}

// The plan is fixed, no stop is ever undone, and nor is a stage unless the action reopens it.
pub spec fn goes_forward(before: Session, after: Session, action: Action) -> Bool {
  after.plan == before.plan
    and after.stage >= judged_stage(before, after, action)
    and (after.is_stopped or not before.is_stopped)
}

// The stage that the action is judged against.
pub spec fn judged_stage(before: Session, after: Session, action: Action) -> Int {
  if reopens(before, after, action) { before.stage - 1 } else { before.stage }
}

// A reading before pumping shows that the pile is no longer slow, but isn't at a limit.
pub spec fn reopens(before: Session, after: Session, action: Action) -> Bool {
  action is :reading(_)
    and is_before_pumping(before, after)
    and not is_at_limit(after)
    and not stays_slow(before, after)
}

// How a session shows that pumping is awaited. `calls_for_load_safely` says when it has to.
pub spec fn awaits_pumping(session: Session) -> Bool {
  (plan, stage) = (session.plan, session.stage)
  stage > 0
    and is_loading(plan, stage)
    and session.hold is none
    and not session.has_drifted
    and max(session.earlier_peak.units, session.load.units) - load_of_stage(plan, stage - 1)
      <= plan.limits.load_tolerance_kn.units
}

pub spec fn is_before_pumping(before: Session, after: Session) -> Bool {
  awaits_pumping(before)
    and after.load.units - load_of_stage(before.plan, before.stage - 1)
      <= before.plan.limits.load_tolerance_kn.units
}

// Each gauge is where the latest reading whose rate was judged left it.
pub spec fn are_as_judged(gauges: [Gauge]) -> Bool {
  every gauge in gauges {
    gauge.trace.last() is some(judged) and judged.settlement.units == gauge.settlement.units
  }
}

// Every gauge is slow, over the readings that were traced before and the one that led to `after`.
pub spec fn stays_slow(before: Session, after: Session) -> Bool {
  opaque

  limits = before.plan.limits
  after.gauges.size == before.gauges.size and every i, gauge in after.gauges {
    trace = before.gauges[i].trace + [Sample { at: after.clock, settlement: gauge.settlement }]
    has_slowed(trace, limits.rate_window_seconds, limits.settled_mm_per_hour)
  }
}

// Pumping is awaited from when the next load is called for until a reading is above the finished
// stage's. All that time, each reading is added to the finished hold's, and the latest is slow.
pub spec fn calls_for_load_safely(before: Session, after: Session, action: Action) -> Bool {
  is_awaited = if after.stage == before.stage {
    is_before_pumping(before, after)
  } else {
    before.stage < after.stage and is_loading(before.plan, after.stage)
  }

  limits = before.plan.limits
  awaits_pumping(after) == is_awaited
    and if is_awaited and action is :reading(_) {
      traces_reading(before, after, is_new_hold: false) and every gauge in after.gauges {
        has_slowed(gauge.trace, limits.rate_window_seconds, limits.settled_mm_per_hour)
      }
    }
}

pub spec fn loads_safely(before: Session, after: Session, action: Action) -> Bool {
  if not adds_load(before, after) { return true }
  action is :reading(_)
    and after.stage == before.stage + 1
    and is_loading(before.plan, after.stage)
    and completes_stage(before, after)
}

pub spec fn stops_at_limit(before: Session, after: Session) -> Bool {
  if not is_at_limit(after) { return true }
  after.is_stopped and not is_loading(before.plan, after.stage) and not adds_load(before, after)
}

// At least half of the gauges are deeper than they were at the last row, by more than the
// tolerance.
pub spec fn are_past_last_row(gauges: [Gauge], rows: [StageEnd], tolerance: Mm) -> Bool {
  opaque

  row = rows.last() else return false
  2 * gauges.count(gauge => {
    row.settlements.get(gauge.name) is some(was)
      and gauge.settlement.units - was.units > tolerance.units
  }) >= gauges.size
}

// A hold under load, on a pile that's past its settlement limit and still going down.
pub spec fn holds_plunging_pile(session: Session) -> Bool {
  session.hold is not none
    and target(session) > 0
    and has_reached(session, :settlement)
    and are_past_last_row(session.gauges, session.ended, session.plan.limits.gauge_tolerance_mm)
}

// The action was taken in a no-load stage, and another cycle is still to come.
pub spec fn is_rest(before: Session, after: Session) -> Bool {
  target(before) == 0 and before.stage + 1 < stage_count(before.plan) and not after.is_stopped
}

// Short of finishing, a test only leaves its cycle if it isn't stopped, and the pile has been at no
// load for the minimum hold, with its gauges agreeing and slow.
pub spec fn rests_before_reloading(before: Session, after: Session, action: Action) -> Bool {
  (plan, limits) = (before.plan, before.plan.limits)
  if not (cycle_end(plan, before.stage) < after.stage < stage_count(plan)) { return true }
  (some(hold), some(rest)) = (before.hold, stage_at(plan, before.stage)) else return false
  action is :reading(_)
    and not after.is_stopped
    and rest.load_kn == 0
    and after.load <= limits.load_tolerance_kn
    and after.clock.micros() - hold.since.micros() >= rest.min_hold_seconds * 1_000_000
    and all_agree(after.gauges, limits.gauge_tolerance_mm)
    and every gauge in after.gauges {
      has_slowed(gauge.trace, limits.rate_window_seconds, limits.settled_mm_per_hour)
    }
}

pub spec fn unloads_steadily(before: Session, after: Session) -> Bool {
  (is_loading(before.plan, before.stage) or is_rest(before, after) or not adds_load(before, after))
    and (needs_no_pumping(after) or not needs_no_pumping(before))
}

// Only a reading changes the load, which is its pressure times the calibration, to 0.1 kN.
pub spec fn follows_pressure(before: Session, after: Session, action: Action) -> Bool {
  :reading(reading) = action else return after.load == before.load
  -500
    < after.load.units * 1_000 - reading.pressure_bar.units * before.plan.jack_kn_per_bar.units
    <= 500
}

// The reading that led from `before` to `after` was at the stage's load, and came at least the
// minimum hold after the hold began. While loading or resting, it had every gauge agreeing and
// slow. Otherwise they needn't agree, and after a stop they needn't be slow.
pub spec fn completes_stage(before: Session, after: Session) -> Bool {
  hold = before.hold else return false
  stage = stage_at(before.plan, before.stage) else return false
  limits = before.plan.limits
  is_unloading = not is_loading(before.plan, before.stage) and not is_rest(before, after)
  is_near(after.load.units, before)
    and after.clock.micros() - hold.since.micros() >= stage.min_hold_seconds * 1_000_000
    and (is_unloading or all_agree(after.gauges, limits.gauge_tolerance_mm))
    and traces_reading(before, after, is_new_hold: false)
    and ((is_unloading and after.is_stopped) or every gauge in after.gauges {
      has_slowed(gauge.trace, limits.rate_window_seconds, limits.settled_mm_per_hour)
    })
}

// Only a reading that completes the last stage finishes a test, and only if it can be believed.
pub spec fn finishes_soundly(before: Session, after: Session, action: Action) -> Bool {
  if not (before.stage < stage_count(before.plan) <= after.stage) { return true }

  action is :reading(_)
    and target(before) == 0
    and not is_rest(before, after)
    and completes_stage(before, after)
    and is_believed(before.gauges, after.gauges, before.plan.limits.gauge_tolerance_mm)
}

// The gauges agree, or each is within the tolerance of where it was at the hold's previous reading.
pub spec fn is_believed(before: [Gauge], after: [Gauge], tolerance: Mm) -> Bool {
  opaque

  all_agree(after, tolerance)
    or (before.size == after.size and every i, gauge in after {
      before[i].trace.last() is some(previous)
        and (gauge.settlement.units - previous.settlement.units).abs() <= tolerance.units
    })
}

// A hold begins at a reading that's on target, and outlasts neither its stage nor a reading that
// isn't. The traces have just its readings.
pub spec fn keeps_true_hold(before: Session, after: Session, action: Action) -> Bool {
  hold = after.hold else return true
  goes_on = before.hold?.since == hold.since and after.stage == before.stage
  if action is not :reading(_) { return goes_on }
  is_near(after.load.units, after)
    and ((goes_on and traces_reading(before, after, is_new_hold: false))
      or (hold.since == after.clock and traces_reading(before, after, is_new_hold: true)))
}

// Within a stage, a reading that's on target starts a hold or extends it, and only one that isn't
// ends it. Otherwise a late reading or a drift could go unnoticed.
pub spec fn tracks_hold(before: Session, after: Session, action: Action) -> Bool {
  if after.stage != judged_stage(before, after, action) {
    return (after.hold?.last_read else after.clock) == after.clock
  }

  if action is not :reading(_) { return after.hold == before.hold }
  hold = after.hold else return not is_near(after.load.units, after)
  hold.since == (before.hold?.since else after.clock) and hold.last_read == after.clock
}

pub spec fn traces_reading(before: Session, after: Session, is_new_hold: Bool) -> Bool {
  after.gauges.size == before.gauges.size and every i, gauge in after.gauges {
    latest = Sample { at: after.clock, settlement: gauge.settlement }
    gauge.trace == if is_new_hold { [latest] } else { before.gauges[i].trace + [latest] }
  }
}

// About 9,000 years, in microseconds. Much beyond that, adding to a time clamps it.
pub const far_future = 1 << 58

// Whether the plan asks for a reading this many microseconds into a hold.
spec fn is_reading_time(schedule: Schedule, time: Int) -> Bool {
  past_list = time - (schedule.at_seconds.last() else 0) * 1_000_000
  if past_list > 0 {
    return past_list % (schedule.then_every_seconds * 1_000_000) == 0
  }

  any seconds in schedule.at_seconds { time == seconds * 1_000_000 }
}

// Whether that's a reading time which a reading at `elapsed` was too early for.
spec fn is_still_owed(schedule: Schedule, elapsed: Int, time: Int) -> Bool {
  is_reading_time(schedule, time) and time - elapsed > schedule.grace_seconds * 1_000_000
}

pub spec fn is_next_time(schedule: Schedule, elapsed: Int, next: Int) -> Bool {
  is_still_owed(schedule, elapsed, next)
    and every time in elapsed..next { not is_still_owed(schedule, elapsed, time) }
}

// `due` is the next reading time, or the end of the minimum hold if that comes sooner.
pub spec fn is_due(session: Session, hold: Hold, due: Moment) -> Bool {
  stage = stage_at(session.plan, session.stage) else return false
  (schedule, minimum) = (session.plan.readings, stage.min_hold_seconds * 1_000_000)
  (elapsed, next) =
    (hold.last_read.micros() - hold.since.micros(), due.micros() - hold.since.micros())
  (is_still_owed(schedule, elapsed, next) or (next == minimum and next > elapsed))
    and not (elapsed < minimum < next)
    and every time in elapsed..next { not is_still_owed(schedule, elapsed, time) }
}

pub spec fn follows_dials(before: Session, after: Session, action: Action) -> Bool {
  match action {
    :start(zero) => after.gauges.size == before.plan.gauges.size
      and every i, gauge in after.gauges {
        gauge.name == before.plan.gauges[i]
          and gauge.settlement == 0
          and zero.dials_mm.get(gauge.name) == gauge.dial
      }
    :reading(reading) => after.gauges.size == before.gauges.size and every i, was in before.gauges {
      reading.dials_mm.get(was.name) is some(dial)
        and has_moved(was, after.gauges[i], dial.units, dial.units)
    }
    :reset(reset) => after.gauges.size == before.gauges.size and every i, was in before.gauges {
      if was.name == reset.gauge {
        has_moved(was, after.gauges[i], reset.before_mm.units, reset.after_mm.units)
          and after.gauges[i].trace == was.trace
      } else {
        is_unmoved(was, after.gauges[i])
      }
    }
    :drop(drop) => after.gauges == before.gauges.filter(gauge => gauge.name != drop.gauge)
    :stop(_) | :limit_change(_) => after.gauges == before.gauges
  }
}

// The pile took the gauge's dial to `reached`, and it now shows `shown`.
spec fn has_moved(was: Gauge, now: Gauge, reached: Int, shown: Int) -> Bool {
  now.name == was.name
    and now.settlement.units == was.settlement.units + reached - was.dial.units
    and now.dial.units == shown
}

spec fn is_unmoved(was: Gauge, now: Gauge) -> Bool {
  now.name == was.name
    and now.settlement == was.settlement
    and now.dial == was.dial
    and now.trace == was.trace
}

// The record has room, the action is in its turn, and it names the right gauges.
pub spec fn is_expected(session: Session, action: Action) -> Bool {
  if session.actions >= 10_000 { return false }
  (plan, gauges) = (session.plan, session.gauges)
  is_running = session.is_started and session.stage < stage_count(plan)
  match action {
    :start(zero) => not session.is_started
      and zero.dials_mm.size == plan.gauges.size
      and every name in plan.gauges { zero.dials_mm.has(name) }
    :reading(reading) => is_running
      and reading.dials_mm.size == gauges.size
      and every gauge in gauges { reading.dials_mm.has(gauge.name) }
    :reset(reset) => is_running and any gauge in gauges { gauge.name == reset.gauge }
    :drop(drop) => is_running
      and gauges.size > 1
      and any gauge in gauges { gauge.name == drop.gauge }
    :stop(_) | :limit_change(_) => is_running
  }
}

// If the session is unloading, the last load that was read is within tolerance of its target, or
// above it.
pub spec fn needs_no_pumping(session: Session) -> Bool {
  session.load >= 0
    and (is_loading(session.plan, session.stage)
      or session.load.units >= target(session) - session.plan.limits.load_tolerance_kn.units)
}

// To the nearest whole number, and a tie goes to the even one.
pub spec fn rounded_mean(total: Int, count: Int) -> Int {
  if count <= 0 { return 0 }
  (below, twice_left) = (total.floor_div(count), 2 * total.floor_mod(count))
  if twice_left < count or (twice_left == count and below % 2 == 0) { below } else { below + 1 }
}

// What a gauge's dial shows, and how far the pile has sunk under it, in microns.
pub spec data Position { dial: Int, sunk: Int }

// Where these actions leave one gauge. A session refuses any that lacks the gauge's dial.
pub spec fn position_after(actions: [Action], name: Text) -> Position {
  latest = actions.last() else return Position { dial: 0, sunk: 0 }
  was = position_after(actions[..actions.size - 1], name)
  match latest {
    :start(zero) if zero.dials_mm.get(name) is some(dial) => Position { dial: dial.units, sunk: 0 }
    :reading(reading) if reading.dials_mm.get(name) is some(dial) => Position {
      dial: dial.units,
      sunk: was.sunk + dial.units - was.dial,
    }
    :reset(reset) if reset.gauge == name => Position {
      dial: reset.after_mm.units,
      sunk: was.sunk + reset.before_mm.units - was.dial,
    }
    else => was
  }
}

// What each gauge that the session still uses had measured after these actions, in microns.
pub spec fn measured(session: Session, actions: [Action]) -> [Int] {
  session.gauges.map(gauge => position_after(actions, gauge.name).sunk)
}

pub spec fn mean_after(session: Session, actions: [Action]) -> Int {
  rounded_mean(measured(session, actions).sum(), session.gauges.size)
}

pub spec fn agreed_after(session: Session, actions: [Action]) -> Bool {
  every one in measured(session, actions) {
    every other in measured(session, actions) {
      one - other <= session.plan.limits.gauge_tolerance_mm.units
    }
  }
}
