{
  "title": "River bridge, trial pile P1",
  "plan": {
    "gauges": ["north", "east", "south", "west"],
    "jack_kn_per_bar": 5,
    "loading": [
      {"load_kn": 500, "min_hold_seconds": 1800},
      {"load_kn": 1000, "min_hold_seconds": 1800},
      {"load_kn": 1500, "min_hold_seconds": 21600}
    ],
    "unloading": [
      {"load_kn": 750, "min_hold_seconds": 600},
      {"load_kn": 0, "min_hold_seconds": 3600}
    ],
    "readings": {"at_seconds": [120, 300, 600], "then_every_seconds": 600, "grace_seconds": 30},
    "limits": {
      "settled_mm_per_hour": 0.25,
      "rate_window_seconds": 600,
      "load_tolerance_kn": 20,
      "gauge_tolerance_mm": 1,
      "stop_at_settlement_mm": 25,
      "stop_at_load_kn": 1600
    }
  }
}
