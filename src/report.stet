// The table of load against settlement, and the rebound.
import json { Json }
import ./gauge { mean }
import ./session { Phase, Session, StageEnd }
import ./units { Kn, Mm, MmPerHour }

pub data Row {
  stage: Int,
  phase: Phase,
  target_kn: Kn,
  load_kn: Kn,
  settlement_mm: Mm,
  rate_mm_per_hour: MmPerHour?,
  held_seconds: Int,
  ended_at: Moment,
  is_cut_short: Bool,
}

Row is Json { writes_null = true }

pub data Report {
  phase: Phase,
  is_stopped: Bool,
  gauges: List<Text>,
  rows: List<Row>,
  max_settlement_mm: Mm?,
  residual_settlement_mm: Mm?,  // This and the rebound are only known once the test has finished.
  rebound_mm: Mm?,
}

pub Report is Json { writes_null = true }

pub fn for_session(session: Session) -> Report {
  rows = session.ended.map(end => row_for(session, end))
  deepest = rows.map(row => row.settlement_mm).max()
  residual: Mm? = if session.phase() is :finished { session.settlement() } else { none }
  Report {
    phase: session.phase(),
    is_stopped: session.is_stopped,
    gauges: session.gauges.map(gauge => gauge.name),
    rows,
    max_settlement_mm: deepest,
    residual_settlement_mm: residual,
    rebound_mm: if (deepest, residual) is (some(most), some(left)) { most - left } else { none },
  }
}

// Every row uses the gauges that are still in use. Otherwise dropping one would put a step in the
// table, and that would be counted as rebound.
fn row_for(session: Session, end: StageEnd) -> Row {
  settlements = session.gauges.map(gauge => {
    end.settlements.get(gauge.name) else panic("no gauge is added during a test")
  })

  Row {
    stage: end.stage + 1,
    phase: if end.stage < session.plan.loading.size { :loading } else { :unloading },
    target_kn: session.plan.stage(end.stage).load_kn,
    load_kn: end.load,
    settlement_mm: mean(settlements),
    rate_mm_per_hour: end.rate,
    held_seconds: end.held.seconds(),
    ended_at: end.at,
    is_cut_short: end.is_cut_short,
  }
}
