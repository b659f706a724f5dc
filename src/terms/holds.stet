// How a hold begins and ends, and when it completes a stage, a rest or the test.
import ../events { Action }
import ../gauge { Sample }
import ../session { Session }
import ./agreement { all_agree, is_believed }
import ./loads { is_near, target }
import ./rates { all_have_slowed }
import ./reopening { judged_stage }
import ./staging { cycle_end, is_loading, stage_at, stage_count }

// A hold begins at a reading that's on target, and outlasts neither its stage nor a reading that
// isn't. The traces have just its readings.
pub spec fn keeps_true_hold(before: Session, after: Session, action: Action) -> Bool {
  hold = after.hold else return true
  goes_on = before.hold?.since == hold.since and after.stage == before.stage
  if action is not :reading(_) { return goes_on }
  is_near(after.load.units, after)
    and ((goes_on and traces_reading(before, after, is_new_hold: false))
      or (hold.since == after.clock and traces_reading(before, after, is_new_hold: true)))
}

// Within a stage, a reading that's on target starts a hold or extends it, and only one that isn't
// ends it. Otherwise a late reading or a drift could go unnoticed.
pub spec fn tracks_hold(before: Session, after: Session, action: Action) -> Bool {
  if after.stage != judged_stage(before, after, action) {
    return (after.hold?.last_read else after.clock) == after.clock
  }

  if action is not :reading(_) { return after.hold == before.hold }
  hold = after.hold else return not is_near(after.load.units, after)
  hold.since == (before.hold?.since else after.clock) and hold.last_read == after.clock
}

pub spec fn traces_reading(before: Session, after: Session, is_new_hold: Bool) -> Bool {
  after.gauges.size == before.gauges.size and every i, gauge in after.gauges {
    latest = Sample { at: after.clock, settlement: gauge.settlement }
    gauge.trace == if is_new_hold { [latest] } else { before.gauges[i].trace + [latest] }
  }
}

// The reading that led from `before` to `after` was at the stage's load, and came at least the
// minimum hold after the hold began. While loading or resting, it had every gauge agreeing and
// slow. Otherwise they needn't agree, and after a stop they needn't be slow.
pub spec fn completes_stage(before: Session, after: Session) -> Bool {
  hold = before.hold else return false
  stage = stage_at(before.plan, before.stage) else return false
  limits = before.plan.limits
  is_unloading = not is_loading(before.plan, before.stage) and not is_rest(before, after)
  is_near(after.load.units, before)
    and after.clock.micros() - hold.since.micros() >= stage.min_hold_seconds * 1_000_000
    and (is_unloading or all_agree(after.gauges, limits.gauge_tolerance_mm))
    and traces_reading(before, after, is_new_hold: false)
    and ((is_unloading and after.is_stopped) or all_have_slowed(after.gauges, limits))
}

// The action was taken in a no-load stage, and another cycle is still to come.
pub spec fn is_rest(before: Session, after: Session) -> Bool {
  target(before) == 0 and before.stage + 1 < stage_count(before.plan) and not after.is_stopped
}

// Short of finishing, a test only leaves its cycle if it isn't stopped, and the pile has been at no
// load for the minimum hold, with its gauges agreeing and slow.
pub spec fn rests_before_reloading(before: Session, after: Session, action: Action) -> Bool {
  (plan, limits) = (before.plan, before.plan.limits)
  if not (cycle_end(plan, before.stage) < after.stage < stage_count(plan)) { return true }
  (some(hold), some(rest)) = (before.hold, stage_at(plan, before.stage)) else return false
  action is :reading(_)
    and not after.is_stopped
    and rest.load_kn == 0
    and after.load <= limits.load_tolerance_kn
    and after.clock.micros() - hold.since.micros() >= rest.min_hold_seconds * 1_000_000
    and all_agree(after.gauges, limits.gauge_tolerance_mm)
    and all_have_slowed(after.gauges, limits)
}

// Only a reading that completes the last stage finishes a test, and only if it can be believed.
pub spec fn finishes_soundly(before: Session, after: Session, action: Action) -> Bool {
  if not (before.stage < stage_count(before.plan) <= after.stage) { return true }

  action is :reading(_)
    and target(before) == 0
    and not is_rest(before, after)
    and completes_stage(before, after)
    and is_believed(before.gauges, after.gauges, before.plan.limits.gauge_tolerance_mm)
}
