// What the technician should do next, and the figures behind that.
import json { Json }
import ./session { Obstacle, Phase, Session }
import ./terms/agreement
import ./terms/holds
import ./terms/loads
import ./terms/reopening
import ./terms/staging
import ./terms/stopping
import ./units { Bar, Dial, Kn, Mm, MmPerHour }

pub type Task =
  | zero_gauges
  | add_load
  | restore_pressure
  | release_load
  | check_gauges
  | hold
  | read_gauges
  | done

pub data Target { stage: Int, cycle: Int, load_kn: Kn, pressure_bar: Bar }
pub data GaugeStatus { name: Text, dial_mm: Dial, settlement_mm: Mm, disagrees: Bool }

pub data Prompt {
  task: Task,
  message: Text,
  phase: Phase,
  is_stopped: Bool,
  target: Target?,
  hold_began_at: Moment?,
  reading_due_at: Moment?,
  is_overdue: Bool,
  waiting_for: List<Obstacle>,
  load_kn: Kn,
  settlement_mm: Mm,
  stop_at_settlement_mm: Mm,
  rate_mm_per_hour: MmPerHour?,
  gauges: List<GaugeStatus>,
}

pub Prompt is Json { writes_null = true }

pub fn next_task(session: Session, now: Moment) -> Task {
  // Nobody is told to pump while unloading, or while the gauges disagree.
  claim if result is :add_load | :restore_pressure and loads.needs_no_pumping(session) {
    session.phase() is :loading
      and agreement.all_agree(session.gauges, session.plan.limits.gauge_tolerance_mm)
  }

  // A crew is always told to let off a load that's above its target, as it is after a stop.
  claim (result is :release_load)
    == (session.is_running()
      and session.load.units > loads.target(session)
      and not loads.is_near(session.load.units, session))

  // While the gauges disagree in a rest, they're to be checked, once the load is off.
  claim if session.is_running()
      and holds.is_rest(session, session)
      and not agreement.all_agree(session.gauges, session.plan.limits.gauge_tolerance_mm) {
    result is :check_gauges | :release_load
  }

  // Until pumping begins, the next load is called for just when the gauges agree, and show no
  // movement that a reading hasn't checked.
  claim if session.is_running() and reopening.awaits_pumping(session) {
    result
      == if not agreement.all_agree(session.gauges, session.plan.limits.gauge_tolerance_mm) {
        :check_gauges
      } else if reopening.are_as_judged(session.gauges) {
        :add_load
      } else {
        :read_gauges
      }
  }

  proof staging.rises_past_tolerance(session.plan, session.stage)
  match session.phase() {
    :planned => return :zero_gauges
    :finished => return :done
    :loading | :unloading => {}
  }

  is_off_target = not session.is_on_target()
  if is_off_target and session.load > session.target().load_kn { return :release_load }
  if session.waits_for_gauges() { return :check_gauges }
  if session.has_unread_movement() { return :read_gauges }
  if is_off_target {
    return if session.has_drifted { :restore_pressure } else { :add_load }
  }

  if session.reading_due() is some(due) and now < due { :hold } else { :read_gauges }
}

pub fn for_session(session: Session, now: Moment) -> Prompt {
  // The crew is shown the task, the load and the limit that the other claims are about.
  claim result.task == next_task(session, now)
  claim if result.target is some(shown) {
    shown.load_kn.units == loads.target(session)
      and shown.pressure_bar == session.plan.pressure_for(session.target().load_kn)
  } else {
    not session.is_running()
  }

  claim result.stop_at_settlement_mm == stopping.limit_in_force(session)

  (task, due, suspects) = (next_task(session, now), session.reading_due(), session.suspect_gauges())
  Prompt {
    task,
    message: describe(task, session),
    phase: session.phase(),
    is_stopped: session.is_stopped,
    target: session.stage_number().map(stage => {
      (cycle, load_kn) = (session.plan.cycle_of(session.stage), session.target().load_kn)
      Target { stage, cycle, load_kn, pressure_bar: session.plan.pressure_for(load_kn) }
    }),
    hold_began_at: session.hold?.since,
    reading_due_at: due,
    is_overdue: due is some(due_at) and session.plan.readings.is_late(due_at, now),
    waiting_for: if session.hold is some(hold) { session.obstacles(hold) } else { [] },
    load_kn: session.load,
    settlement_mm: session.settlement(),
    stop_at_settlement_mm: session.settlement_limit(),
    rate_mm_per_hour: session.rate(),
    gauges: session.gauges.map(gauge => GaugeStatus {
      name: gauge.name,
      dial_mm: gauge.dial,
      settlement_mm: gauge.settlement,
      disagrees: suspects.has(gauge.name),
    }),
  }
}

fn describe(task: Task, session: Session) -> Text {
  match task {
    :zero_gauges => "With no load on the pile, read every gauge to start the test."
    :add_load => "Pump up to {target_text(session)}, then take a reading."
    :restore_pressure =>
      "The pressure has dropped. Restore {target_text(session)}, then take a reading."
    :release_load => "Let the jack down to {target_text(session)}, then take a reading."
    :check_gauges => {
      names = session.suspect_gauges().join(", ")
      "The gauges disagree. Add no load. Check {names}, then read again or drop the faulty gauge."
    }
    :hold => "Hold {target_text(session)} until the next reading is due."
    :read_gauges if session.has_unread_movement() =>
      "A gauge has moved since its last reading. Add no load until a reading is taken."
    :read_gauges => "Hold {target_text(session)}, and take a reading now."
    :done => "The test is finished."
  }
}

fn target_text(session: Session) -> Text {
  load = session.target().load_kn
  "{session.plan.pressure_for(load)} bar ({load} kN)"
}
