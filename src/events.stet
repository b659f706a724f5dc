// What a crew does during a test, and the ways in which a test can depart from its plan.
import json { Json }
import ./plan { Distance, GaugeName }
import ./units { Dial, Kn, Mm, Pressure }

pub type Dials = Map<GaugeName, Dial>
pub type Reason = Text where 1 <= it.size <= 500

pub data Zero is Json { dials_mm: Dials }
pub data Reading is Json { pressure_bar: Pressure, dials_mm: Dials }

pub data Reset is Json { gauge: GaugeName, before_mm: Dial, after_mm: Dial }
pub data Drop is Json { gauge: GaugeName, reason: Reason }
pub data Stop is Json { reason: Reason }
pub data LimitChange is Json { stop_at_settlement_mm: Distance, reason: Reason }

pub type Action =
  | start(Zero)
  | reading(Reading)
  | reset(Reset)
  | drop(Drop)
  | stop(Stop)
  | limit_change(LimitChange)

pub Action is Json { tag = :member("kind") }

pub type Limit = settlement | load
pub type StopCause = stopping_limit | too_few_gauges | long_record | by_hand

pub data Overdue { due_at: Moment, seconds_late: Int }
pub data OffTarget { target_kn: Kn, load_kn: Kn }
pub data Gauges { gauges: List<Text> }
pub data OneGauge { gauge: Text }
pub data Reached { limit: Limit }
pub data Stopped { cause: StopCause }
pub data Missed { stage: Int, target_kn: Kn }
pub data Changed { from_mm: Mm, to_mm: Mm }

pub type Departure =
  | reading_overdue(Overdue)
  | load_off_target(OffTarget)  // before a hold began
  | pressure_drift(OffTarget)   // during a hold, which has to start again
  | gauges_disagree(Gauges)
  | gauge_reset(OneGauge)
  | gauge_dropped(OneGauge)
  | limit_reached(Reached)
  | stopped(Stopped)
  | stage_cut_short(Missed)
  | stage_skipped(Missed)
  | stage_reopened(Missed)  // The pile moved again before anyone pumped.
  | limit_changed(Changed)

pub Departure is Json { tag = :member("kind") }

// One line of a test's record.
pub data Entry {
  at: Moment,
  by: Text,
  stage: Int?,  // in which the action was taken, counted from 1
  action: Action,
  load_kn: Kn,
  settlement_mm: Mm,
  departures: List<Departure>,
}

pub Entry is Json
