// A gauge that was zeroed at 0, and read at these seconds.
fn traced(readings: [(Int, Dial)]) -> Gauge {
  var gauge = Gauge("a", 0)
  for (seconds, dial) in readings {
    gauge.observe(dial)
    gauge.add_to_trace(Moment.from_seconds(seconds))
  }

  gauge
}

fn settled_by(dials: [Dial]) -> List<Gauge> {
  var gauges = List<Gauge>()
  for i, dial in dials {
    var gauge = Gauge("g{i}", 0)
    gauge.observe(dial)
    gauges.push(gauge)
  }

  gauges
}

test "settlement carries on across a reset" {
  var gauge = Gauge("a", 2.5)
  gauge.observe(24.101)
  gauge.reset(24.35, 1.007)
  expect gauge.settlement == 21.85
  gauge.observe(1.008)
  expect gauge.settlement == 21.851
}

test "there's no rate until the readings cover a window" {
  expect traced([]).rate(600) is none
  expect traced([(0, 1), (599, 1)]).rate(600) is none
  expect traced([(0, 1), (600, 1.04)]).rate(600) == 0.24
}

test "the rate leaves out what happened before the window" {
  expect traced([(0, 0), (600, 5), (900, 5.01), (1200, 5.02)]).rate(600) == 0.12
  expect traced([(0, 1), (1800, 1.1)]).rate(600) == 0.2
}

test "a long gap doesn't hide a sudden drop, and nor does a return to the same place" {
  expect traced([(0, 0), (36_000, 0), (36_060, 1)]).rate(600) == 6
  expect traced([(0, 0), (300, 1), (600, 0)]).rate(600) == 6
}

test "the fastest gauge sets the rate, whichever way it moves" {
  gauges = [traced([(0, 1), (600, 1)]), traced([(0, 1), (600, 0.9)])]
  expect fastest_rate(gauges, 600) == 0.6
  expect fastest_rate(gauges, 601) is none
}

test "the odd gauge out is named, or all of them if it can't be told" {
  expect disagreeing(settled_by([4, 5, 4.5]), 1).is_empty()
  expect disagreeing(settled_by([4, 5.001, 4]), 1) == ["g1"]
  expect disagreeing(settled_by([4, 4.2, 0, 4.1]), 1) == ["g2"]
  expect disagreeing(settled_by([4, 6]), 1) == ["g0", "g1"]
}

expect mean([1, 2, 2]) == 1.667

test "a depth is reached by the mean, or by half of the gauges" {
  expect have_sunk_to(settled_by([24, 24, 27]), 25)
  expect not have_sunk_to(settled_by([24, 24, 26.999]), 25)
  expect have_sunk_to(settled_by([25, 0, 25]), 25)
  expect have_sunk_to(settled_by([25, 0]), 25)
  expect not have_sunk_to(settled_by([5, 50, 5]), 25)
}
