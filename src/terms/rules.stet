// Which actions a session takes, and what each has to keep to.
import ../events { Action }
import ../session { Session }
import ./reopening { judged_stage }
import ./staging { stage_count }

// The record has room, the action is in its turn, and it names the right gauges.
pub spec fn is_expected(session: Session, action: Action) -> Bool {
  if session.actions >= 10_000 { return false }
  (plan, gauges) = (session.plan, session.gauges)
  is_running = session.is_started and session.stage < stage_count(plan)
  match action {
    :start(zero) => not session.is_started
      and zero.dials_mm.size == plan.gauges.size
      and every name in plan.gauges { zero.dials_mm.has(name) }
    :reading(reading) => is_running
      and reading.dials_mm.size == gauges.size
      and every gauge in gauges { reading.dials_mm.has(gauge.name) }
    :reset(reset) => is_running and any gauge in gauges { gauge.name == reset.gauge }
    :drop(drop) => is_running
      and gauges.size > 1
      and any gauge in gauges { gauge.name == drop.gauge }
    :stop(_) | :limit_change(_) => is_running
  }
}

// The plan is fixed, no stop is ever undone, and nor is a stage unless the action reopens it.
pub spec fn goes_forward(before: Session, after: Session, action: Action) -> Bool {
  after.plan == before.plan
    and after.stage >= judged_stage(before, after, action)
    and (after.is_stopped or not before.is_stopped)
}
