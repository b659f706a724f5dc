// The plan that most tests use. With 5 kN to the bar, its stages are at 100, 200 and 300 bar.
import json
import ./plan { Plan }

pub const plan_json = """
  \{
    "gauges": ["a", "b", "c"],
    "jack_kn_per_bar": 5,
    "loading": [
      \{"load_kn": 500, "min_hold_seconds": 1800},
      \{"load_kn": 1000, "min_hold_seconds": 1800},
      \{"load_kn": 1500, "min_hold_seconds": 3600}
    ],
    "unloading": [
      \{"load_kn": 750, "min_hold_seconds": 600},
      \{"load_kn": 0, "min_hold_seconds": 1200}
    ],
    "readings": \{"at_seconds": [120, 300, 600], "then_every_seconds": 600, "grace_seconds": 30},
    "limits": \{
      "settled_mm_per_hour": 0.24,
      "rate_window_seconds": 600,
      "load_tolerance_kn": 20,
      "gauge_tolerance_mm": 1,
      "stop_at_settlement_mm": 25,
      "stop_at_load_kn": 1600
    }
  }
  """

pub fn plan() -> Plan {
  json.try_decode<Plan>(plan_json) else panic("the sample plan is valid")
}
