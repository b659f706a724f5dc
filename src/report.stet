// The table of load against settlement, and the rebound.
import json { Json }
import ./events { Action }
import ./gauge { Gauge, disagreeing, mean }
import ./session { Phase, Session, StageEnd, dial_of }
import ./units { Kn, Mm, MmPerHour }

pub data Row {
  stage: Int,
  phase: Phase,
  target_kn: Kn,
  load_kn: Kn,
  settlement_mm: Mm,
  rate_mm_per_hour: MmPerHour?,
  held_seconds: Int,
  ended_at: Moment,
  is_cut_short: Bool,
}

Row is Json { writes_null = true }

pub data Report {
  phase: Phase,
  is_stopped: Bool,
  gauges: List<Text>,
  rows: List<Row>,
  max_settlement_mm: Mm?,
  residual_settlement_mm: Mm?,  // This and the rebound are only known once the test has finished.
  rebound_mm: Mm?,
}

pub Report is Json { writes_null = true }

// `actions` are all those on the session's record, oldest first.
pub fn for_session(session: Session, actions: [Action]) -> Report {
  rows = session.ended.map(end => row_for(session, end))
  deepest = (rows.map(row => row.settlement_mm) + agreed_settlements(session, actions)).max()
  residual: Mm? = if session.phase() is :finished { session.settlement() } else { none }
  Report {
    phase: session.phase(),
    is_stopped: session.is_stopped,
    gauges: session.gauges.map(gauge => gauge.name),
    rows,
    max_settlement_mm: deepest,
    residual_settlement_mm: residual,
    rebound_mm: if (deepest, residual) is (some(most), some(left)) { most - left } else { none },
  }
}

// The mean settlement after each action at which the gauges that are still in use agreed. Dropping
// a gauge changes both the earlier means and which of them count, so neither a running maximum nor
// the settlement in each entry of the record would do.
fn agreed_settlements(session: Session, actions: [Action]) -> List<Mm> {
  var gauges = session.gauges.map(gauge => Gauge(gauge.name, 0)), agreed = List<Mm>()
  for action in actions {
    for edit gauge in gauges { replay(edit gauge, action) }
    if disagreeing(gauges, session.plan.limits.gauge_tolerance_mm).is_empty() {
      agreed.push(mean(gauges.map(gauge => gauge.settlement)))
    }
  }

  agreed
}

fn replay(edit gauge: Gauge, action: Action) {
  match action {
    :start(zero) => gauge = Gauge(gauge.name, dial_of(zero.dials_mm, gauge.name))
    :reading(reading) => gauge.observe(dial_of(reading.dials_mm, gauge.name))
    :reset(reset) => if gauge.name == reset.gauge { gauge.reset(reset.before_mm, reset.after_mm) }
    :drop(_) | :stop(_) => {}
  }
}

// Every row uses the gauges that are still in use. Otherwise dropping one would put a step in the
// table, and that would be counted as rebound.
fn row_for(session: Session, end: StageEnd) -> Row {
  settlements = session.gauges.map(gauge => {
    end.settlements.get(gauge.name) else panic("no gauge is added during a test")
  })

  Row {
    stage: end.stage + 1,
    phase: if end.stage < session.plan.loading.size { :loading } else { :unloading },
    target_kn: session.plan.stage(end.stage).load_kn,
    load_kn: end.load,
    settlement_mm: mean(settlements),
    rate_mm_per_hour: end.rate,
    held_seconds: end.held.seconds(),
    ended_at: end.at,
    is_cut_short: end.is_cut_short,
  }
}
