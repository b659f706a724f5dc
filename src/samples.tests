// Plans for tests.
import json
import random
import ./plan { Cycle, Limits, Plan, Schedule, Stage }
import ./units { Kn, KnPerBar, Mm, MmPerHour, Seconds }

// The plan that most tests use. With 5 kN to the bar, its stages are at 100, 200 and 300 bar.
pub const plan_json = """
  \{
    "gauges": ["a", "b", "c"],
    "jack_kn_per_bar": 5,
    "loading": [
      \{"load_kn": 500, "min_hold_seconds": 1800},
      \{"load_kn": 1000, "min_hold_seconds": 1800},
      \{"load_kn": 1500, "min_hold_seconds": 3600}
    ],
    "unloading": [
      \{"load_kn": 750, "min_hold_seconds": 600},
      \{"load_kn": 0, "min_hold_seconds": 1200}
    ],
    "readings": \{"at_seconds": [120, 300, 600], "then_every_seconds": 600, "grace_seconds": 30},
    "limits": \{
      "settled_mm_per_hour": 0.24,
      "rate_window_seconds": 600,
      "load_tolerance_kn": 20,
      "gauge_tolerance_mm": 1,
      "stop_at_settlement_mm": 25,
      "stop_at_load_kn": 1600
    }
  }
  """

pub fn plan() -> Plan {
  json.try_decode<Plan>(plan_json) else panic("the sample plan is valid")
}

pub fn pick(edit rng: random.Rng, choices: [Int]) -> Int { choices[rng.below(choices.size)] }

// Any shape of plan, often with its stages, reading times and limits as close as they may be.
pub fn random_plan(edit rng: random.Rng, cycle_count: Size) -> Plan {
  jack = pick(edit rng, [500, 1_000, 2_865, 37_001])
  tolerance = jack / 1_000 + 2 + pick(edit rng, [0, jack / 25])  // Loads are in tenths of a kN.

  cycles = List.filled_by(
    cycle_count,
    _ => random_cycle(edit rng, jack, tolerance, most: 50 / cycle_count),
  )
  peak = cycles.flat_map(cycle => cycle.loading).map(stage => stage.load_kn.units).max()
    else panic("a cycle has stages")
  stopping_load = peak + tolerance + pick(edit rng, [1, jack / 5])

  Plan {
    gauges: List.filled_by(rng.between(2, 8), i => "g{i}"),
    jack_kn_per_bar: KnPerBar.units(jack),
    loading: cycles[0].loading,
    unloading: cycles[0].unloading,
    further_cycles: cycles[1..],
    readings: random_schedule(edit rng),
    limits: Limits {
      settled_mm_per_hour: MmPerHour.units(pick(edit rng, [1, 240, 250, 3_600])),
      rate_window_seconds: pick(edit rng, [1, 60, 600, 3_600]),
      load_tolerance_kn: Kn.units(tolerance),
      gauge_tolerance_mm: Mm.units(pick(edit rng, [50, 1_000, 30_000])),
      stop_at_settlement_mm: Mm.units(pick(edit rng, [8_000, 25_000, 90_001])),
      stop_at_load_kn: Kn.units(stopping_load),
    },
  }
}

// It has up to `most` stages each of loading and unloading.
fn random_cycle(edit rng: random.Rng, jack: Int, tolerance: Int, most: Int) -> Cycle {
  var loading = List<Stage>(), unloading = List<Stage>(), load = 0
  for _ in 0..if rng.below(20) == 0 { most } else { rng.between(1, most.ceil_div(10)) } {
    load += random_step(edit rng, jack, tolerance)
    loading.push(random_stage(edit rng, load))
  }

  while load > 0 {
    load -= random_step(edit rng, jack, tolerance)
    if load <= 2 * tolerance or unloading.size == most - 1 { load = 0 }
    unloading.push(random_stage(edit rng, load))
  }

  Cycle { loading, unloading }
}

// The least that two stages may differ by, or up to 100 bar more.
fn random_step(edit rng: random.Rng, jack: Int, tolerance: Int) -> Int {
  2 * tolerance + 1 + if rng.below(3) == 0 { 0 } else { rng.below(jack) }
}

fn random_stage(edit rng: random.Rng, load: Int) -> Stage {
  Stage { load_kn: Kn.units(load), min_hold_seconds: pick(edit rng, [1, 90, 600, 1_800]) }
}

fn random_schedule(edit rng: random.Rng) -> Schedule {
  grace_seconds = pick(edit rng, [0, 5, 30])
  gaps = [2 * grace_seconds + 1, 90, 600]
  var at_seconds = List<Seconds>()
  for _ in 0..rng.below(5) {
    at_seconds.push((at_seconds.last() else 0) + pick(edit rng, gaps))
  }

  Schedule { at_seconds, then_every_seconds: pick(edit rng, gaps), grace_seconds }
}
