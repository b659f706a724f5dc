// The settlement gauges: what each has measured, how fast it's moving, and whether they agree.
import server/store
import ./plan { RateLimit }
import ./terms/agreement { all_agree, rounded_mean }
import ./terms/rates { has_slowed, is_slow }
import ./terms/steps
import ./terms/stopping { is_as_deep_as }
import ./units { Dial, Mm, MmPerHour, Seconds }

const ms_per_hour = 3_600_000

pub data Sample { at: Moment, settlement: Mm }

pub type Gauge {
  pub readonly name: Text,
  pub readonly dial: Dial,
  pub readonly settlement: Mm = 0,        // since the zero reading, across every reset
  pub readonly trace: List<Sample> = [],  // the latest hold's readings, then any before pumping
}

pub Gauge is store.Row
pub Gauge is Equal

pub fn Gauge.new(name: Str, zero: Dial) -> Gauge { Gauge { name, dial: zero } }

pub fn Gauge.observe(edit self, dial: Dial) {
  @settlement += dial - @dial
  @dial = dial
}

// `before` is what the dial showed just before it was moved, so that what the pile has sunk since
// the last reading isn't lost.
pub fn Gauge.reset(edit self, before: Dial, after: Dial) {
  claim @settlement == old @settlement + (before - old @dial) and @dial == after
  claim @name == old @name and @trace == old @trace

  @observe(before)
  @dial = after
}

pub fn Gauge.add_to_trace(edit self, at: Moment) {
  @trace.push(Sample { at, settlement: @settlement })
}

pub fn Gauge.clear_trace(edit self) { @trace.clear() }

// Whether the gauge is anywhere but at its trace's latest reading.
pub fn Gauge.has_left_trace(self) -> Bool { @trace.last()?.settlement != @settlement }

// How fast the gauge is moving, up or down, or none until the trace covers a whole window.
//
// The rate is measured from the last reading that's at least a window old. Movement since each
// later reading counts too, spread over one window, so a long quiet gap can't dilute a sudden drop.
pub fn Gauge.rate(self, window: Seconds) -> MmPerHour? {
  claim every limit: RateLimit {
    (result is some(rate) and rate < limit) == has_slowed(@trace, window, limit)
  }

  latest = try @trace.last()
  start = try @trace.find_last_where(sample => ms_between(sample, latest) >= window * 1_000)
  @trace[start..].map(sample => rate_between(sample, latest, window)).max()
}

fn ms_between(earlier: Sample, later: Sample) -> Int { later.at.ms() - earlier.at.ms() }

// Rounds down, so the result is below a limit exactly when the true rate is.
fn rate_between(earlier: Sample, later: Sample, window: Seconds) -> MmPerHour {
  claim every limit: RateLimit { (result < limit) == is_slow(earlier, later, window, limit) }

  moved = (later.settlement - earlier.settlement).abs()
  MmPerHour.units(moved.units * ms_per_hour / max(ms_between(earlier, later), window * 1_000))
}

// The rate of the fastest gauge. A mean would let a stuck gauge make the pile look slower.
pub fn fastest_rate(gauges: [Gauge], window: Seconds) -> MmPerHour? {
  claim every limit: RateLimit {
    (result is some(rate) and rate < limit)
      == every gauge in gauges { has_slowed(gauge.trace, window, limit) }
  }

  var fastest: MmPerHour = 0
  for gauge in gauges { fastest = max(fastest, try gauge.rate(window)) }

  fastest
}

// The names of the gauges that differ from the most others by more than the tolerance. It's empty
// if they all agree.
pub fn disagreeing(gauges: [Gauge], tolerance: Mm) -> List<Text> {
  claim result.is_empty() == all_agree(gauges, tolerance)

  most = gauges.map(gauge => dissent(gauge, gauges, tolerance)).max() else return []
  if most == 0 { return [] }
  prove any gauge in gauges { dissent(gauge, gauges, tolerance) > 0 }
  gauges.filter(gauge => dissent(gauge, gauges, tolerance) == most).map(gauge => gauge.name)
}

fn dissent(gauge: Gauge, gauges: [Gauge], tolerance: Mm) -> Int {
  gauges.count(other => (other.settlement - gauge.settlement).abs() > tolerance)
}

// Whether the gauges disagreed at the hold's latest reading, and its previous one doesn't confirm
// that. A pile that has really tilted reads the same twice, and a mistyped dial doesn't.
pub fn is_unconfirmed(gauges: [Gauge], tolerance: Mm) -> Bool {
  claim result != steps.traces_confirm(gauges, tolerance)

  gauges.any(one => gauges.any(other => one.read_deeper_than(other, tolerance)))
    and not gauges.all(gauge => gauge.read_alike_twice(tolerance))
}

fn Gauge.read_deeper_than(self, other: Gauge, tolerance: Mm) -> Bool {
  (some(own), some(others)) = (@trace.last(), other.trace.last()) else return false
  own.settlement - others.settlement > tolerance
}

fn Gauge.read_alike_twice(self, tolerance: Mm) -> Bool {
  [previous, latest] = @trace.last_items(2) else return false
  (latest.settlement - previous.settlement).abs() <= tolerance
}

pub fn mean(settlements: [Mm]) -> Mm {
  require not settlements.is_empty()
  claim result.units == rounded_mean(settlements.sum(each => each.units), settlements.size)

  settlements.sum().div(settlements.size, :half_even)
}

// Half of the gauges are enough, because a stuck one drags the mean down.
pub fn have_sunk_to(gauges: [Gauge], limit: Mm) -> Bool {
  claim result == is_as_deep_as(gauges, limit)

  if gauges.is_empty() { return false }
  gauges.sum(gauge => gauge.settlement) >= limit * gauges.size
    or 2 * gauges.count(gauge => gauge.settlement >= limit) >= gauges.size
}
