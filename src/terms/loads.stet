// The load that's read, the target, and when that may rise.
import ../events { Action }
import ../plan { Plan }
import ../session { Session }
import ./holds { completes_stage, is_rest }
import ./staging { is_loading, load_of_stage }

// Only a reading changes the load, which is its pressure times the calibration, to 0.1 kN.
pub spec fn follows_pressure(before: Session, after: Session, action: Action) -> Bool {
  :reading(reading) = action else return after.load == before.load
  -500
    < after.load.units * 1_000 - reading.pressure_bar.units * before.plan.jack_kn_per_bar.units
    <= 500
}

pub spec fn target(session: Session) -> Int { load_of_stage(session.plan, session.stage) }

pub spec fn is_near(load: Int, session: Session) -> Bool {
  is_near_stage(load, session.plan, session.stage)
}

pub spec fn is_near_stage(load: Int, plan: Plan, index: Int) -> Bool {
  (load - load_of_stage(plan, index)).abs() <= plan.limits.load_tolerance_kn.units
}

pub spec fn adds_load(before: Session, after: Session) -> Bool { target(after) > target(before) }

pub spec fn loads_safely(before: Session, after: Session, action: Action) -> Bool {
  if not adds_load(before, after) { return true }
  action is :reading(_)
    and after.stage == before.stage + 1
    and is_loading(before.plan, after.stage)
    and completes_stage(before, after)
}

pub spec fn unloads_steadily(before: Session, after: Session) -> Bool {
  (is_loading(before.plan, before.stage) or is_rest(before, after) or not adds_load(before, after))
    and (needs_no_pumping(after) or not needs_no_pumping(before))
}

// If the session is unloading, the last load that was read is within tolerance of its target, or
// above it.
pub spec fn needs_no_pumping(session: Session) -> Bool {
  session.load >= 0
    and (is_loading(session.plan, session.stage)
      or session.load.units >= target(session) - session.plan.limits.load_tolerance_kn.units)
}
