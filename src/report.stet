// The table of load against settlement, and the rebound.
import json { Json }
import ./events { Action }
import ./gauge { Gauge, disagreeing, mean }
import ./plan { Plan }
import ./session { Phase, Session, StageEnd, dial_of }
import ./terms/agreement { all_agree }
import ./terms/replay { agreed_after, mean_after, measured, position_after }
import ./terms/stopping
import ./units { Kn, Mm, MmPerHour }

pub data Row {
  stage: Int,
  cycle: Int,
  phase: Phase,
  target_kn: Kn,
  load_kn: Kn,
  settlement_mm: Mm,
  rate_mm_per_hour: MmPerHour?,
  held_seconds: Int,
  ended_at: Moment,
  is_cut_short: Bool,
}

Row is Json { writes_null = true }

pub data CycleResult {
  cycle: Int,
  max_load_kn: Kn,
  max_settlement_mm: Mm,
  residual_settlement_mm: Mm,
  rebound_mm: Mm,
  added_residual_mm: Mm,
}

pub data Report {
  phase: Phase,
  is_stopped: Bool,
  stop_at_settlement_mm: Mm,
  gauges: List<Text>,
  rows: List<Row>,
  cycles: List<CycleResult>,  // those whose no-load stage has a row
  max_settlement_mm: Mm?,
  residual_settlement_mm: Mm?,  // This and the rebound are only known once the test has finished.
  rebound_mm: Mm?,
}

pub Report is Json { writes_null = true }

// `actions` are all those on the session's record, oldest first.
pub fn for_session(session: Session, actions: [Action]) -> Report {
  // The maximum is at least each row's settlement, and each mean at which the gauges agreed.
  claim every row in result.rows {
    result.max_settlement_mm is some(most) and most >= row.settlement_mm
  }

  claim every n in 1..=actions.size {
    if agreed_after(session, actions[..n]) {
      result.max_settlement_mm is some(most) and most.units >= mean_after(session, actions[..n])
    }
  }

  // And it's one of those.
  claim if result.max_settlement_mm is some(most) {
    result.rows.any(row => row.settlement_mm == most) or any n in 1..=actions.size {
      agreed_after(session, actions[..n]) and most.units == mean_after(session, actions[..n])
    }
  }

  claim if result.phase is :finished and result.rows.last() is some(last) {
    result.residual_settlement_mm == last.settlement_mm
      and (result.max_settlement_mm, result.rebound_mm) is (some(most), some(rebound))
      and rebound == most - last.settlement_mm
      and rebound >= 0
  } else {
    result.residual_settlement_mm is none and result.rebound_mm is none
  }

  // Each cycle's rebound is exactly its maximum less its residual, and is never negative.
  claim fit_rows(result.cycles, result.rows)

  claim result.stop_at_settlement_mm == stopping.limit_in_force(session)

  rows = session.ended.map(end => row_for(session, end))
  agreed = agreed_settlements(session, actions)
  deepest = max_settlement(rows, agreed)
  prove every n in 1..=actions.size {
    if agreed_after(session, actions[..n]) {
      agreed[n - 1] is some(depth) and depth.units == mean_after(session, actions[..n])
    }
  }

  cycles = cycle_results(session, actions, rows, agreed)
  residual: Mm? = if session.phase() is :finished { rows.last()?.settlement_mm } else { none }
  Report {
    phase: session.phase(),
    is_stopped: session.is_stopped,
    stop_at_settlement_mm: session.settlement_limit(),
    gauges: session.gauges.map(gauge => gauge.name),
    rows,
    cycles,
    max_settlement_mm: deepest,
    residual_settlement_mm: residual,
    rebound_mm: if (deepest, residual) is (some(most), some(left)) { most - left } else { none },
  }
}

fn max_settlement(rows: [Row], agreed: [Mm?]) -> Mm? {
  claim every row in rows { result is some(most) and most >= row.settlement_mm }
  claim every each in agreed {
    if each is some(depth) { result is some(most) and most >= depth }
  }

  claim if result is some(most) {
    rows.any(row => row.settlement_mm == most) or any each in agreed { each == most }
  }

  (rows.map(row => row.settlement_mm) + agreed.filter_map(each => each)).max()
}

fn cycle_results(
  session: Session,
  actions: [Action],
  rows: [Row],
  agreed: [Mm?],
) -> List<CycleResult> {
  claim fit_rows(result, rows)

  var cycles = List<CycleResult>(), from = 0
  for at, last in rows {
    invariant fit_ends(cycles, rows[..at].filter(row => row.target_kn == 0), rows)

    if last.target_kn != 0 { continue }

    // A no-load stage that was saved without its count finished its test.
    to = session.ended[at].actions else actions.size
    deepest = max_settlement(rows.filter(row => row.cycle == last.cycle), agreed[from..to])
      else panic("the no-load row is one of its cycle's")
    cycles.push(CycleResult {
      cycle: last.cycle,
      max_load_kn: max_load(session.plan, actions[from..to]),
      max_settlement_mm: deepest,
      residual_settlement_mm: last.settlement_mm,
      rebound_mm: deepest - last.settlement_mm,
      added_residual_mm: last.settlement_mm - (cycles.last()?.residual_settlement_mm else 0),
    })

    from = to
  }

  cycles
}

// There's a cycle for each no-load row, in order, and its residual is that row's settlement.
spec fn fit_rows(cycles: [CycleResult], rows: [Row]) -> Bool {
  fit_ends(cycles, rows.filter(row => row.target_kn == 0), rows)
}

spec fn fit_ends(cycles: [CycleResult], ends: [Row], rows: [Row]) -> Bool {
  cycles.size == ends.size and every i, each in cycles {
    earlier = if i == 0 { 0 } else { ends[i - 1].settlement_mm.units }
    each.cycle == ends[i].cycle
      and each.residual_settlement_mm == ends[i].settlement_mm
      and each.added_residual_mm.units == each.residual_settlement_mm.units - earlier
      and each.rebound_mm.units == each.max_settlement_mm.units - each.residual_settlement_mm.units
      and each.rebound_mm >= 0
      and every row in rows {
        row.cycle != each.cycle or row.settlement_mm <= each.max_settlement_mm
      }
  }
}

fn max_load(plan: Plan, actions: [Action]) -> Kn {
  loads = actions.filter_map(action => {
    if action is :reading(reading) { plan.load_at(reading.pressure_bar) } else { none }
  })

  loads.max() else panic("only a reading ends a cycle")
}

// The mean settlement after each action, or none if the gauges that are still in use disagreed.
// Dropping a gauge changes both the earlier means and which of them count, so neither a running
// maximum nor the settlement in each entry of the record would do.
fn agreed_settlements(session: Session, actions: [Action]) -> List<Mm?> {
  claim are_agreed_means(result, session, actions, actions.size)

  var gauges = session.gauges.map(gauge => Gauge(gauge.name, 0)), agreed = List<Mm?>()
  for at, action in actions {
    invariant gauges.size == session.gauges.size
      and every i, gauge in gauges { is_replayed(gauge, session.gauges[i].name, actions[..at]) }

    spec done = actions[..at + 1]
    for edit gauge in gauges { replay(edit gauge, action) }

    prove gauges.map(gauge => gauge.settlement.units) == measured(session, done)
    prove all_agree(gauges, session.plan.limits.gauge_tolerance_mm) == agreed_after(session, done)
    if disagreeing(gauges, session.plan.limits.gauge_tolerance_mm).is_empty() {
      agreed.push(mean(gauges.map(gauge => gauge.settlement)))
    } else {
      agreed.push(none)
    }
  }

  agreed
}

spec fn is_replayed(gauge: Gauge, name: Text, actions: [Action]) -> Bool {
  position = position_after(actions, name)
  gauge.name == name
    and gauge.dial.units == position.dial
    and gauge.settlement.units == position.sunk
}

// There's one for each of the first `count` actions: the mean after it, if the gauges agreed.
spec fn are_agreed_means(means: [Mm?], session: Session, actions: [Action], count: Int) -> Bool {
  means.size == count and count <= actions.size and every i, found in means {
    done = actions[..i + 1]
    if found is some(agreed) {
      agreed_after(session, done) and agreed.units == mean_after(session, done)
    } else {
      not agreed_after(session, done)
    }
  }
}

fn replay(edit gauge: Gauge, action: Action) {
  match action {
    :start(zero) => gauge = Gauge(gauge.name, dial_of(zero.dials_mm, gauge.name))
    :reading(reading) => gauge.observe(dial_of(reading.dials_mm, gauge.name))
    :reset(reset) => if gauge.name == reset.gauge { gauge.reset(reset.before_mm, reset.after_mm) }
    :drop(_) | :stop(_) | :limit_change(_) => {}
  }
}

// Every row uses the gauges that are still in use. Otherwise dropping one would put a step in the
// table, and that would be counted as rebound.
fn row_for(session: Session, end: StageEnd) -> Row {
  settlements = session.gauges.map(gauge => {
    end.settlements.get(gauge.name) else panic("no gauge is added during a test")
  })

  Row {
    stage: end.stage + 1,
    cycle: session.plan.cycle_of(end.stage),
    phase: if session.plan.is_loading(end.stage) { :loading } else { :unloading },
    target_kn: session.plan.stage(end.stage).load_kn,
    load_kn: end.load,
    settlement_mm: mean(settlements),
    rate_mm_per_hour: end.rate,
    held_seconds: end.held.seconds(),
    ended_at: end.at,
    is_cut_short: end.is_cut_short,
  }
}
