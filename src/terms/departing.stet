// What counts as a departure from the plan, in terms of the session before and after an action.
import ../events { Action, Departure, Missed, OffTarget, Overdue }
import ../plan { Plan }
import ../session { Session }
import ./agreement { all_agree }
import ./holds { completes_stage }
import ./loads { is_near_stage, target }
import ./reopening { judged_stage, reopens }
import ./staging { cycle_end, is_loading, load_of_stage, stage_count }
import ./stopping { limit_in_force, must_go_down, newly_reaches, stop_cause }

pub spec fn are_all_that_occurred(
  departures: [Departure],
  before: Session,
  after: Session,
  action: Action,
) -> Bool {
  every each: Departure {
    lists(departures, each) == occurred(each, before, after, action)
  }
}

pub spec fn occurred(
  departure: Departure,
  before: Session,
  after: Session,
  action: Action,
) -> Bool {
  match departure {
    :reading_overdue(overdue) =>
      is_overdue(overdue, before, after.clock) and (action is :reading(_) or after.hold is none)
    :load_off_target(off) =>
      is_off_target(off, before, after, action) and not was_held(before, after, action)
    :pressure_drift(off) =>
      is_off_target(off, before, after, action) and was_held(before, after, action)
    :gauges_disagree(_) =>
      action is :reading(_) and not all_agree(after.gauges, before.plan.limits.gauge_tolerance_mm)
    :gauge_reset(one) => action is :reset(reset) and reset.gauge == one.gauge
    :gauge_dropped(one) => action is :drop(drop) and drop.gauge == one.gauge
    :limit_reached(reached) => newly_reaches(before, after, action, reached.limit)
    :stopped(stopped) => stop_cause(before, after, action) == stopped.cause
    :stage_cut_short(missed) =>
      is_missed(missed, before, after, action) and has_new_row(missed, before, after)
    :stage_skipped(missed) => is_given_up(missed, before, after, action)
      or (is_missed(missed, before, after, action) and not has_new_row(missed, before, after))
    :stage_reopened(missed) => reopens(before, after, action)
      and missed.stage == before.stage
      and is_in_plan(missed, before.plan)
    :limit_changed(changed) => action is :limit_change(change)
      and changed.from_mm == limit_in_force(before)
      and changed.to_mm == change.stop_at_settlement_mm
  }
}

// Like `has`, but it doesn't look at which gauges are said to disagree.
pub spec fn lists(departures: [Departure], departure: Departure) -> Bool {
  any each in departures {
    each == departure or (each is :gauges_disagree(_) and departure is :gauges_disagree(_))
  }
}

spec fn is_overdue(overdue: Overdue, session: Session, now: Moment) -> Bool {
  late = now.micros() - overdue.due_at.micros()
  session.reading_due() == overdue.due_at
    and late > session.plan.readings.grace_seconds * 1_000_000
    and overdue.seconds_late == late / 1_000_000
}

spec fn is_off_target(off: OffTarget, before: Session, after: Session, action: Action) -> Bool {
  stage = judged_stage(before, after, action)
  action is :reading(_)
    and not is_near_stage(after.load.units, before.plan, stage)
    and off.target_kn.units == load_of_stage(before.plan, stage)
    and off.load_kn == after.load
}

spec fn was_held(before: Session, after: Session, action: Action) -> Bool {
  before.hold is not none or reopens(before, after, action)
}

// The session went past this stage, and not because a reading finished its hold.
spec fn is_missed(missed: Missed, before: Session, after: Session, action: Action) -> Bool {
  judged_stage(before, after, action) < missed.stage <= after.stage
    and is_in_plan(missed, before.plan)
    and not finishes_hold(before, after, action)
}

// The action first stopped the test, and this stage is in a later cycle.
spec fn is_given_up(missed: Missed, before: Session, after: Session, action: Action) -> Bool {
  after.is_stopped
    and not before.is_stopped
    and is_in_later_cycle(missed, before.plan, judged_stage(before, after, action))
}

pub spec fn is_in_later_cycle(missed: Missed, plan: Plan, stage: Int) -> Bool {
  cycle_end(plan, stage) + 1 < missed.stage <= stage_count(plan) and is_in_plan(missed, plan)
}

// Short of a stop or a new limit, a finished hold ends just its own stage, and any other stage is
// only passed while unloading, once the load has fallen too low to be on target for it. A stopped
// test finishes past the cycles that it gave up.
pub spec fn passes_no_stage_needlessly(before: Session, after: Session, action: Action) -> Bool {
  if must_go_down(before, after, action) { return true }
  plan = before.plan
  if finishes_hold(before, after, action) {
    return after.stage <= before.stage + 1
      or (before.is_stopped and target(before) == 0 and after.stage == stage_count(plan))
  }

  every stage in judged_stage(before, after, action)..after.stage {
    not is_loading(plan, stage)
      and load_of_stage(plan, stage) - after.load.units > plan.limits.load_tolerance_kn.units
  }
}

// A stop or a new limit cuts any stage short that has load.
pub spec fn finishes_hold(before: Session, after: Session, action: Action) -> Bool {
  action is :reading(_)
    and (target(before) == 0 or not must_go_down(before, after, action))
    and completes_stage(before, after)
}

pub spec fn is_in_plan(missed: Missed, plan: Plan) -> Bool {
  missed.target_kn.units == load_of_stage(plan, missed.stage - 1)
}

// A stage that was reopened has lost its old row.
spec fn has_new_row(missed: Missed, before: Session, after: Session) -> Bool {
  kept = if missed.stage == before.stage { 0 } else { rows_for(before, missed.stage) }
  rows_for(after, missed.stage) > kept
}

// How many rows the table has for a stage, which is counted from 1.
pub spec fn rows_for(session: Session, stage: Int) -> Int {
  session.ended.count(end => end.stage + 1 == stage)
}
