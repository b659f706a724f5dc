// Which actions a session takes, and the rules that each keeps. `Session.apply` claims these
// groups, and `storage.is_sound_step` asks for the same ones, so a rule that's added to a group is
// proved of what's saved too.
import ../events { Action }
import ../session { Session }
import ./departing
import ./dials
import ./holds
import ./limit_changes
import ./loads
import ./reopening
import ./staging { is_loading, stage_count }
import ./stopping

// The record has room, the action is in its turn, and it names the right gauges.
pub spec fn is_expected(session: Session, action: Action) -> Bool {
  if not record_has_room(session) { return false }
  (plan, gauges) = (session.plan, session.gauges)
  is_running = session.is_started and session.stage < stage_count(plan)
  match action {
    :start(zero) => not session.is_started
      and zero.dials_mm.size == plan.gauges.size
      and every name in plan.gauges { zero.dials_mm.has(name) }
    :reading(reading) => is_running
      and reading.dials_mm.size == gauges.size
      and every gauge in gauges { reading.dials_mm.has(gauge.name) }
    :reset(reset) => is_running and any gauge in gauges { gauge.name == reset.gauge }
    :drop(drop) => is_running
      and gauges.size > 1
      and any gauge in gauges { gauge.name == drop.gauge }
    :stop(_) | :limit_change(_) => is_running
  }
}

spec fn record_has_room(session: Session) -> Bool { session.actions < 10_000 }

pub spec fn about_progress(before: Session, after: Session, action: Action, now: Moment) -> Bool {
  after.is_started
    and after.actions == before.actions + 1
    and after.clock == max(before.clock, now)
    // The plan is fixed, no stop is ever undone, and nor is a stage unless the action reopens it.
    and after.plan == before.plan
    and after.stage >= reopening.judged_stage(before, after, action)
    and (after.is_stopped or not before.is_stopped)
    // No stage is lost from the table without cause.
    and departing.passes_no_stage_needlessly(before, after, action)
}

pub spec fn about_measuring(before: Session, after: Session, action: Action) -> Bool {
  // Settlement follows the dials, and a reset adds nothing to it and takes nothing away. The only
  // gauge to be lost is one that a drop names.
  dials.follows_dials(before, after, action)
    and loads.follows_pressure(before, after, action)
    // A hold is an unbroken run of readings that are on target.
    and holds.keeps_true_hold(before, after, action)
    and holds.tracks_hold(before, after, action)
}

pub spec fn about_loading(before: Session, after: Session, action: Action) -> Bool {
  // Load is only added by a reading that completes the stage.
  loads.loads_safely(before, after, action)
    // Until pumping begins, the next load is only called for while the pile is slow.
    and reopening.calls_for_load_safely(before, after, action)
    // Another cycle only begins after a full rest, and never after a stop.
    and holds.rests_before_reloading(before, after, action)
}

pub spec fn about_stopping(before: Session, after: Session, action: Action) -> Bool {
  // At a stopping limit, the session is stopped. While loading, the record has room for that.
  stopping.stops_at_limit(before, after)
    and (if is_loading(after.plan, after.stage) { record_has_room(after) })
    // A stop by hand is obeyed, and every stop takes load off. So does newly reaching a limit.
    and (if action is :stop(_) { after.is_stopped })
    and stopping.stop_takes_load_off(before, after, action)
    // No reading keeps a pile at its load while it's past its limit and still going down.
    and (if action is :reading(_) and after.stage == before.stage {
      not stopping.holds_plunging_pile(after)
    })
    // Only a change of limit moves the settlement limit, and it's no reading.
    and limit_changes.follows_limit_changes(before, after, action)
    and limit_changes.changes_only_limit(before, after, action)
}

pub spec fn about_unloading(before: Session, after: Session, action: Action) -> Bool {
  // Until a rest ends, unloading only goes down, and never to a target that needs pumping.
  loads.unloads_steadily(before, after)
    // A test never finishes on a reading whose gauges disagree, unless the one before confirms it.
    and holds.finishes_soundly(before, after, action)
}
