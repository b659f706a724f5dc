// The stopping limits, and a pile that plunges past one.
import ../events { Action, Limit }
import ../gauge { Gauge }
import ../session { Session, StageEnd }
import ../units { Mm }
import ./loads { adds_load, is_near, target }
import ./staging { is_loading }

pub spec fn limit_in_force(session: Session) -> Mm {
  session.changed_limit else session.plan.limits.stop_at_settlement_mm
}

// The mean of the gauges has reached this depth, or half of them have.
pub spec fn is_as_deep_as(gauges: [Gauge], depth: Mm) -> Bool {
  opaque

  gauges.size > 0
    and (gauges.sum(gauge => gauge.settlement.units) >= depth.units * gauges.size
      or 2 * gauges.count(gauge => gauge.settlement >= depth) >= gauges.size)
}

pub spec fn has_reached(session: Session, limit: Limit) -> Bool {
  match limit {
    :settlement => is_as_deep_as(session.gauges, limit_in_force(session))
    :load => session.load >= session.plan.limits.stop_at_load_kn
  }
}

pub spec fn is_at_limit(session: Session) -> Bool {
  has_reached(session, :load) or has_reached(session, :settlement)
}

pub spec fn stops_at_limit(before: Session, after: Session) -> Bool {
  if not is_at_limit(after) { return true }
  after.is_stopped and not is_loading(before.plan, after.stage) and not adds_load(before, after)
}

pub spec fn newly_reaches(before: Session, after: Session, action: Action, limit: Limit) -> Bool {
  has_reached(after, limit)
    and (not has_reached(before, limit)
      or (limit is :settlement and plunges(before, after, action)))
}

// A stopped test's reading is on target for a stage that has load, and deeper than the last row.
spec fn plunges(before: Session, after: Session, action: Action) -> Bool {
  action is :reading(_)
    and before.is_stopped
    and target(before) > 0
    and is_near(after.load.units, before)
    and are_past_last_row(after.gauges, before.ended, before.plan.limits.gauge_tolerance_mm)
}

// At least half of the gauges are deeper than they were at the last row, by more than the
// tolerance.
pub spec fn are_past_last_row(gauges: [Gauge], rows: [StageEnd], tolerance: Mm) -> Bool {
  opaque

  row = rows.last() else return false
  2 * gauges.count(gauge => {
    row.settlements.get(gauge.name) is some(was)
      and gauge.settlement.units - was.units > tolerance.units
  }) >= gauges.size
}

// A hold under load, on a pile that's past its settlement limit and still going down.
pub spec fn holds_plunging_pile(session: Session) -> Bool {
  session.hold is not none
    and target(session) > 0
    and has_reached(session, :settlement)
    and are_past_last_row(session.gauges, session.ended, session.plan.limits.gauge_tolerance_mm)
}
