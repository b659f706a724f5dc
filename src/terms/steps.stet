// What each step of `Session.apply` does. Its claims are proved from these, which aren't rules in
// themselves. Those about the departures are opaque, or they'd swamp the other proofs.
import ../events { Action, Departure, Limit, Reached, StopCause, Stopped }
import ../gauge { Gauge }
import ../plan { Plan }
import ../session { Hold, Session }
import ../units { Mm }
import ./agreement { all_agree, is_believed }
import ./departing {
  are_all_that_occurred, finishes_hold, is_in_later_cycle, is_in_plan, lists, occurred, rows_for,
}
import ./holds { is_rest, keeps_true_hold }
import ./loads { is_near, target }
import ./rates { all_have_slowed }
import ./reopening { awaits_pumping, calls_for_load_safely, reopens }
import ./staging { cycle_end, is_loading, load_of_stage, stage_count }
import ./stopping {
  forced_cause, has_reached, is_at_limit, must_go_down, newly_reaches, own_cause, stop_cause,
}

// What's known after each of its main steps. `acted` is the session once the action itself is done,
// and `limited` once the limits have been enforced.
pub spec fn after_acting(
  was: Session,
  acted: Session,
  action: Action,
  departures: [Departure],
  new_limits: [Limit],
) -> Bool {
  lists_own(departures, was, acted, action) and every limit: Limit {
    new_limits.has(limit) == newly_reaches(was, acted, action, limit)
  }
}

pub spec fn after_limits(was: Session, acted: Session, limited: Session, action: Action) -> Bool {
  reopens(was, limited, action) == reopens(was, acted, action)
    and (if must_go_down(was, limited, action) {
      limited.is_stopped
    } else {
      identical(limited, acted)
    })
    and if action is :reading(_) and is_complete(limited) {
      completes_own_stage(was, limited, action)
    }
}

spec fn completes_own_stage(was: Session, now: Session, action: Action) -> Bool {
  now.stage == was.stage
    and not reopens(was, now, action)
    and finishes_hold(was, now, action)
    and if target(now) == 0 and not is_rest(now, now) {
      is_believed(was.gauges, now.gauges, now.plan.limits.gauge_tolerance_mm)
    }
}

// The departures were listed step by step, and this carries them over to the whole action.
pub spec fn after_stage_end(
  was: Session,
  acted: Session,
  limited: Session,
  now: Session,
  action: Action,
) -> Bool {
  (every limit: Limit {
    has_reached(now, limit) == has_reached(acted, limit)
      and newly_reaches(was, now, action, limit) == newly_reaches(was, acted, action, limit)
  })
    and reopens(was, now, action) == reopens(was, acted, action)
    and (identical(now, limited)
      or (finishes_hold(was, now, action) and not reopens(was, now, action)))
    and stop_cause(was, now, action)
      == (own_cause(was, acted, action) else forced_cause(acted, acted))
    and if limited.stage != was.stage { not finishes_hold(was, now, action) }
}

pub spec fn stays(was: Session, now: Session) -> Bool {
  now.stage == was.stage and identical(now.ended, was.ended)
}

pub spec fn unloads(was: Session, now: Session, ceiling: Int) -> Bool {
  last = cycle_end(was.plan, was.stage)
  if was.stage == last { return stays(was, now) }
  was.stage < now.stage <= last
    and cycle_end(was.plan, now.stage) == last
    and not is_loading(was.plan, now.stage)
    and (now.stage == last or target(now) < ceiling)
    and (every stage in was.stage + 1..now.stage {
      is_loading(was.plan, stage) or load_of_stage(was.plan, stage) >= ceiling
    })
    and every stage: Int {
      rows_for(now, stage) == rows_for(was, stage) + if stage == was.stage + 1 { 1 } else { 0 }
    }
}

pub spec fn keeps_positions(was: Session, now: Session) -> Bool {
  now.gauges.size == was.gauges.size and every i, gauge in now.gauges {
    earlier = was.gauges[i]
    gauge.name == earlier.name
      and gauge.dial == earlier.dial
      and gauge.settlement == earlier.settlement
  }
}

pub spec fn takes_back(was: Session, now: Session) -> Bool {
  now.stage == was.stage - 1 and every stage: Int {
    rows_for(now, stage) == if stage == was.stage { 0 } else { rows_for(was, stage) }
  }
}

pub spec fn performs(was: Session, now: Session, action: Action) -> Bool {
  if action is :reading(_) {
    return now.is_stopped == was.is_stopped
      and follows_reading(was, now, action)
      and (is_at_limit(now) or calls_for_load_safely(was, now, action))
      and keeps_true_hold(was, now, action)
      and (now.hold?.last_read else now.clock) == now.clock
  }

  if own_cause(was, now, action) is not none { return now.is_stopped and goes_down(was, now) }
  stays(was, now)
    and now.is_stopped == was.is_stopped
    and now.hold == was.hold
    and awaits_pumping(now) == awaits_pumping(was)
}

pub spec fn ends_if_complete(was: Session, now: Session) -> Bool {
  if not is_complete(was) { return identical(now, was) }
  next = if was.is_stopped and target(was) == 0 { stage_count(was.plan) } else { was.stage + 1 }
  now.stage == next and now.hold is none and not now.has_drifted and now.earlier_peak == 0
}

spec fn is_complete(session: Session) -> Bool {
  session.hold is some(hold) and may_end(session, hold)
}

pub spec fn may_end(session: Session, hold: Hold) -> Bool {
  limits = session.plan.limits
  must_agree = is_loading(session.plan, session.stage) or is_rest(session, session)
  hold.last_read.micros() - hold.since.micros() >= session.target().min_hold_seconds * 1_000_000
    and (not must_agree or all_agree(session.gauges, limits.gauge_tolerance_mm))
    and (target(session) > 0
      or session.hold is none
      or all_agree(session.gauges, limits.gauge_tolerance_mm)
      or traces_confirm(session.gauges, limits.gauge_tolerance_mm))
    and (session.is_stopped or all_have_slowed(session.gauges, limits))
}

// Whether the latest traced reading's gauges agreed, or the reading before it confirms them.
pub spec fn traces_confirm(gauges: [Gauge], tolerance: Mm) -> Bool {
  opaque

  (every one in gauges {
    every other in gauges {
      if (one.trace.last(), other.trace.last()) is (some(deep), some(shallow)) {
        deep.settlement.units - shallow.settlement.units <= tolerance.units
      }
    }
  })
    or every gauge in gauges {
      (trace, size) = (gauge.trace, gauge.trace.size)
      size >= 2
        and (trace[size - 1].settlement.units - trace[size - 2].settlement.units).abs()
          <= tolerance.units
    }
}

pub spec fn follows_reading(was: Session, now: Session, action: Action) -> Bool {
  if not reopens(was, now, action) { return follows_load(was, now) }
  takes_back(was, now)
    and (now.hold is not none) == is_near(now.load.units, now)
    and (now.hold?.since else now.clock) == now.clock
}

pub spec fn follows_load(was: Session, now: Session) -> Bool {
  if is_near(now.load.units, was) {
    return stays(was, now) and now.hold?.since == (was.hold?.since else now.clock)
  }

  if now.hold is some(hold) and hold.since != now.clock { return false }
  if is_loading(was.plan, was.stage) or now.load.units > target(was) { return stays(was, now) }
  unloads(was, now, now.load.units + was.plan.limits.load_tolerance_kn.units + 1)
}

pub spec fn obeys_limits(was: Session, now: Session, new_limits: [Limit]) -> Bool {
  goes_further = was.is_stopped and not new_limits.is_empty()
  if forced_cause(was, was) is none and not goes_further { return identical(now, was) }
  now.is_stopped and goes_down(was, now)
}

spec fn goes_down(was: Session, now: Session) -> Bool {
  ceiling = min(target(was), was.load.units - was.plan.limits.load_tolerance_kn.units)
  unloads(was, now, ceiling)
    and if now.stage == was.stage { now.hold == was.hold } else { now.hold is none }
}

// The departures of the action itself, before the limits are enforced.
pub spec fn lists_own(departures: [Departure], was: Session, now: Session, action: Action) -> Bool {
  opaque

  every each: Departure {
    lists(departures, each) == match each {
      :reading_overdue(_) | :limit_reached(_) => false
      :stopped(stopped) => own_cause(was, now, action) == stopped.cause
      :stage_cut_short(_) | :stage_skipped(_) => is_left_out(each, was, now)
      else => occurred(each, was, now, action)
    }
  }
}

pub proof fn lists_cause(departures: [Departure], was: Session, now: Session, action: Action) {
  require are_all_that_occurred(departures, was, now, action)
  claim if must_go_down(was, now, action) {
    any each in departures { each is :stopped(_) | :limit_reached(_) }
  }

  prove every cause: StopCause {
    each: Departure = :stopped(Stopped { cause })
    lists(departures, each) == occurred(each, was, now, action)
  }

  prove every limit: Limit {
    each: Departure = :limit_reached(Reached { limit })
    lists(departures, each) == occurred(each, was, now, action)
  }
}

pub spec fn adds_load_departures(
  earlier: [Departure],
  later: [Departure],
  was: Session,
  now: Session,
  was_held: Bool,
) -> Bool {
  opaque

  every each: Departure {
    is_added = match each {
      :load_off_target(off) | :pressure_drift(off) => (each is :pressure_drift(_)) == was_held
        and not is_near(was.load.units, was)
        and off.target_kn.units == target(was)
        and off.load_kn == was.load
      else => is_jumped(each, was.plan, was.stage, now.stage)
    }

    lists(later, each) == (lists(earlier, each) or is_added)
  }
}

pub spec fn adds_limits(
  earlier: [Departure],
  later: [Departure],
  new_limits: [Limit],
  was: Session,
  now: Session,
) -> Bool {
  opaque

  every each: Departure {
    is_added = match each {
      :limit_reached(new) => new_limits.has(new.limit)
      :stopped(stopped) => forced_cause(was, was) == stopped.cause
      else => is_left_out(each, was, now)
    }

    lists(later, each) == (lists(earlier, each) or is_added)
  }
}

pub spec fn adds_jump(
  earlier: [Departure],
  later: [Departure],
  plan: Plan,
  from: Int,
  to: Int,
) -> Bool {
  opaque

  every each: Departure {
    lists(later, each) == (lists(earlier, each) or is_jumped(each, plan, from, to))
  }
}

pub spec fn adds_later_cycles(earlier: [Departure], later: [Departure], session: Session) -> Bool {
  opaque

  every each: Departure {
    lists(later, each) == (lists(earlier, each) or skips_later_cycle(each, session))
  }
}

spec fn skips_later_cycle(departure: Departure, session: Session) -> Bool {
  departure is :stage_skipped(missed) and is_in_later_cycle(missed, session.plan, session.stage)
}

spec fn is_left_out(departure: Departure, was: Session, now: Session) -> Bool {
  is_jumped(departure, was.plan, was.stage, now.stage)
    or (now.is_stopped and not was.is_stopped and skips_later_cycle(departure, was))
}

// `from` and `to` are counted from 0, and a departure's stage from 1.
spec fn is_jumped(departure: Departure, plan: Plan, from: Int, to: Int) -> Bool {
  match departure {
    :stage_cut_short(missed) => from < to and missed.stage == from + 1 and is_in_plan(missed, plan)
    :stage_skipped(missed) => from + 1 < missed.stage <= to and is_in_plan(missed, plan)
    else => false
  }
}
