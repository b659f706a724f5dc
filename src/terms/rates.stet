// When a gauge has slowed below the set rate.
import ../gauge { Gauge, Sample }
import ../plan { Limits }
import ../session { Session }
import ../units { MmPerHour }

pub spec fn all_have_slowed(gauges: [Gauge], limits: Limits) -> Bool {
  every gauge in gauges {
    has_slowed(gauge.trace, limits.rate_window_seconds, limits.settled_mm_per_hour)
  }
}

// The trace goes back a whole window, and the gauge has moved slower than the limit since the last
// reading that's so old, and since each one after that.
pub spec fn has_slowed(trace: [Sample], window: Int, limit: MmPerHour) -> Bool {
  opaque

  latest = trace.last() else return false
  any start in 0..trace.size {
    ms_apart(trace[start], latest) >= window * 1_000
      and (every i in start + 1..trace.size { ms_apart(trace[i], latest) < window * 1_000 })
      and (every i in start..trace.size { is_slow(trace[i], latest, window, limit) })
  }
}

pub spec fn is_slow(earlier: Sample, later: Sample, window: Int, limit: MmPerHour) -> Bool {
  (later.settlement.units - earlier.settlement.units).abs() * 3_600_000
    < limit.units * max(ms_apart(earlier, later), window * 1_000)
}

spec fn ms_apart(earlier: Sample, later: Sample) -> Int { later.at.ms() - earlier.at.ms() }

// Every gauge is slow, over the readings that were traced before and the one that led to `after`.
pub spec fn stays_slow(before: Session, after: Session) -> Bool {
  opaque

  limits = before.plan.limits
  after.gauges.size == before.gauges.size and every i, gauge in after.gauges {
    trace = before.gauges[i].trace + [Sample { at: after.clock, settlement: gauge.settlement }]
    has_slowed(trace, limits.rate_window_seconds, limits.settled_mm_per_hour)
  }
}
