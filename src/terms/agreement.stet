// What the gauges say together: their mean, whether they agree, and when they're believed.
import ../gauge { Gauge }
import ../units { Mm }

// To the nearest whole number, and a tie goes to the even one.
pub spec fn rounded_mean(total: Int, count: Int) -> Int {
  if count <= 0 { return 0 }
  (below, twice_left) = (total.floor_div(count), 2 * total.floor_mod(count))
  if twice_left < count or (twice_left == count and below % 2 == 0) { below } else { below + 1 }
}

pub spec fn all_agree(gauges: [Gauge], tolerance: Mm) -> Bool {
  every one in gauges {
    every other in gauges {
      (one.settlement.units - other.settlement.units).abs() <= tolerance.units
    }
  }
}

// The gauges agree, or each is within the tolerance of where it was at the hold's previous reading.
pub spec fn is_believed(before: [Gauge], after: [Gauge], tolerance: Mm) -> Bool {
  opaque

  all_agree(after, tolerance)
    or (before.size == after.size and every i, gauge in after {
      before[i].trace.last() is some(previous)
        and (gauge.settlement.units - previous.settlement.units).abs() <= tolerance.units
    })
}
