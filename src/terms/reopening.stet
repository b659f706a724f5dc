// The wait for pumping after a stage has ended, in which a reading may reopen that stage.
import ../events { Action }
import ../gauge { Gauge }
import ../session { Session }
import ./holds { traces_reading }
import ./rates { all_have_slowed, stays_slow }
import ./staging { is_loading, load_of_stage }
import ./stopping { is_at_limit }

// How a session shows that pumping is awaited. `calls_for_load_safely` says when it has to.
pub spec fn awaits_pumping(session: Session) -> Bool {
  (plan, stage) = (session.plan, session.stage)
  stage > 0
    and is_loading(plan, stage)
    and session.hold is none
    and not session.has_drifted
    and max(session.earlier_peak.units, session.load.units) - load_of_stage(plan, stage - 1)
      <= plan.limits.load_tolerance_kn.units
}

pub spec fn is_before_pumping(before: Session, after: Session) -> Bool {
  awaits_pumping(before)
    and after.load.units - load_of_stage(before.plan, before.stage - 1)
      <= before.plan.limits.load_tolerance_kn.units
}

// Pumping is awaited from when the next load is called for until a reading is above the finished
// stage's. All that time, each reading is added to the finished hold's, and the latest is slow.
pub spec fn calls_for_load_safely(before: Session, after: Session, action: Action) -> Bool {
  is_awaited = if after.stage == before.stage {
    is_before_pumping(before, after)
  } else {
    before.stage < after.stage and is_loading(before.plan, after.stage)
  }

  awaits_pumping(after) == is_awaited
    and if is_awaited and action is :reading(_) {
      traces_reading(before, after, is_new_hold: false)
        and all_have_slowed(after.gauges, before.plan.limits)
    }
}

// Each gauge is where the latest reading whose rate was judged left it.
pub spec fn are_as_judged(gauges: [Gauge]) -> Bool {
  every gauge in gauges {
    gauge.trace.last() is some(judged) and judged.settlement.units == gauge.settlement.units
  }
}

// A reading before pumping shows that the pile is no longer slow, but isn't at a limit.
pub spec fn reopens(before: Session, after: Session, action: Action) -> Bool {
  action is :reading(_)
    and is_before_pumping(before, after)
    and not is_at_limit(after)
    and not stays_slow(before, after)
}

// The stage that the action is judged against.
pub spec fn judged_stage(before: Session, after: Session, action: Action) -> Int {
  if reopens(before, after, action) { before.stage - 1 } else { before.stage }
}
