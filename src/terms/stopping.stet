// The stopping limits, a pile that plunges past one, and all else that stops a test.
import ../events { Action, Limit, StopCause }
import ../gauge { Gauge }
import ../session { Session, StageEnd }
import ../units { Mm }
import ./loads { adds_load, is_near, target }
import ./staging { cycle_end, is_loading, stage_count }

pub spec fn limit_in_force(session: Session) -> Mm {
  session.changed_limit else session.plan.limits.stop_at_settlement_mm
}

// The mean of the gauges has reached this depth, or half of them have.
pub spec fn is_as_deep_as(gauges: [Gauge], depth: Mm) -> Bool {
  opaque

  gauges.size > 0
    and (gauges.sum(gauge => gauge.settlement.units) >= depth.units * gauges.size
      or 2 * gauges.count(gauge => gauge.settlement >= depth) >= gauges.size)
}

pub spec fn has_reached(session: Session, limit: Limit) -> Bool {
  match limit {
    :settlement => is_as_deep_as(session.gauges, limit_in_force(session))
    :load => session.load >= session.plan.limits.stop_at_load_kn
  }
}

pub spec fn is_at_limit(session: Session) -> Bool {
  has_reached(session, :load) or has_reached(session, :settlement)
}

pub spec fn stops_at_limit(before: Session, after: Session) -> Bool {
  if not is_at_limit(after) { return true }
  after.is_stopped and not is_loading(before.plan, after.stage) and not adds_load(before, after)
}

pub spec fn newly_reaches(before: Session, after: Session, action: Action, limit: Limit) -> Bool {
  has_reached(after, limit)
    and (not has_reached(before, limit)
      or (limit is :settlement and plunges(before, after, action)))
}

// A stopped test's reading is on target for a stage that has load, and deeper than the last row.
spec fn plunges(before: Session, after: Session, action: Action) -> Bool {
  action is :reading(_)
    and before.is_stopped
    and target(before) > 0
    and is_near(after.load.units, before)
    and are_past_last_row(after.gauges, before.ended, before.plan.limits.gauge_tolerance_mm)
}

// At least half of the gauges are deeper than they were at the last row, by more than the
// tolerance.
pub spec fn are_past_last_row(gauges: [Gauge], rows: [StageEnd], tolerance: Mm) -> Bool {
  opaque

  row = rows.last() else return false
  2 * gauges.count(gauge => {
    row.settlements.get(gauge.name) is some(was)
      and gauge.settlement.units - was.units > tolerance.units
  }) >= gauges.size
}

// A hold under load, on a pile that's past its settlement limit and still going down.
pub spec fn holds_plunging_pile(session: Session) -> Bool {
  session.hold is not none
    and target(session) > 0
    and has_reached(session, :settlement)
    and are_past_last_row(session.gauges, session.ended, session.plan.limits.gauge_tolerance_mm)
}

pub spec fn stop_cause(before: Session, after: Session, action: Action) -> StopCause? {
  own_cause(before, after, action) else forced_cause(before, after)
}

// Why the action itself stops the test.
pub spec fn own_cause(before: Session, after: Session, action: Action) -> StopCause? {
  match action {
    :stop(_) => :by_hand
    :drop(_) if after.gauges.size < 2 and has_loading_to_come(before) => :too_few_gauges
    else => none
  }
}

spec fn has_loading_to_come(session: Session) -> Bool {
  (plan, stage) = (session.plan, session.stage)
  not session.is_stopped
    and (is_loading(plan, stage) or cycle_end(plan, stage) + 1 < stage_count(plan))
}

// Why the test has to stop, whatever the action was.
pub spec fn forced_cause(before: Session, after: Session) -> StopCause? {
  if before.is_stopped { return none }
  if is_at_limit(after) { return :stopping_limit }
  if after.actions >= 5_000 { :long_record } else { none }
}

pub spec fn must_go_down(before: Session, after: Session, action: Action) -> Bool {
  stop_cause(before, after, action) is not none
    or any limit: Limit { newly_reaches(before, after, action, limit) }
}

// A stop of any cause, or a limit that's newly reached, calls for no load, or for less than both
// the old target and the last reading.
pub spec fn stop_takes_load_off(before: Session, after: Session, action: Action) -> Bool {
  if not must_go_down(before, after, action) { return true }
  is_lower =
    target(after) < min(target(before), after.load.units) and not is_near(after.load.units, after)
  after.is_stopped and (target(after) == 0 or is_lower)
}
