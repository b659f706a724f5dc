// How a gauge's settlement follows its dial, through readings and resets.
import ../events { Action }
import ../gauge { Gauge }
import ../session { Session }

pub spec fn follows_dials(before: Session, after: Session, action: Action) -> Bool {
  match action {
    :start(zero) => after.gauges.size == before.plan.gauges.size
      and every i, gauge in after.gauges {
        gauge.name == before.plan.gauges[i]
          and gauge.settlement == 0
          and zero.dials_mm.get(gauge.name) == gauge.dial
      }
    :reading(reading) => after.gauges.size == before.gauges.size and every i, was in before.gauges {
      reading.dials_mm.get(was.name) is some(dial)
        and has_moved(was, after.gauges[i], dial.units, dial.units)
    }
    :reset(reset) => after.gauges.size == before.gauges.size and every i, was in before.gauges {
      if was.name == reset.gauge {
        has_moved(was, after.gauges[i], reset.before_mm.units, reset.after_mm.units)
          and after.gauges[i].trace == was.trace
      } else {
        is_unmoved(was, after.gauges[i])
      }
    }
    :drop(drop) => after.gauges == before.gauges.filter(gauge => gauge.name != drop.gauge)
    :stop(_) | :limit_change(_) => after.gauges == before.gauges
  }
}

// The pile took the gauge's dial to `reached`, and it now shows `shown`.
spec fn has_moved(was: Gauge, now: Gauge, reached: Int, shown: Int) -> Bool {
  now.name == was.name
    and now.settlement.units == was.settlement.units + reached - was.dial.units
    and now.dial.units == shown
}

spec fn is_unmoved(was: Gauge, now: Gauge) -> Bool {
  now.name == was.name
    and now.settlement == was.settlement
    and now.dial == was.dial
    and now.trace == was.trace
}
