// The plans that scenes send.
import json { Json }
import ../plan { Limits, Schedule, Stage }
import ../samples
import ../units { Kn, KnPerBar, MmPerHour }

// A plan as it's sent. Unlike a Plan, it may break the rules for stages.
pub data Draft {
  gauges: List<Text>,
  jack_kn_per_bar: KnPerBar,
  loading: List<Stage>,
  unloading: List<Stage>,
  further_cycles: List<DraftCycle>? = none,
  readings: Schedule,
  limits: Limits,
}

pub Draft is Json

pub data DraftCycle { loading: List<Stage>, unloading: List<Stage> }

data NewTest is Json { title: Text, plan: Draft }

// The body for `POST /tests`.
pub fn Draft.body(self, title: Str = "P1") -> Text { json.encode(NewTest { title, plan: self }) }

// The plan of src/samples.tests. Its gauges are a, b and c, and its holds take up to an hour.
pub fn sample() -> Draft {
  json.try_decode<Draft>(samples.plan_json) else panic("the sample plan can be read")
}

const example_json: [u8] = embed "../../example-plan.json"

// The example plan, with each minimum hold and the rate window cut to a second.
pub fn quick(set_rate: MmPerHour = 0.25) -> Draft {
  example =
    json.try_decode<NewTest>(example_json.utf8_lossy()) else panic("the example plan can be read")
  var draft = example.plan
  for edit stage in draft.loading { stage.min_hold_seconds = 1 }
  for edit stage in draft.unloading { stage.min_hold_seconds = 1 }
  draft.limits.rate_window_seconds = 1
  draft.limits.settled_mm_per_hour = set_rate
  draft
}

// The quick plan, with a first cycle of 500, 1,000, 500 and 0 kN, and then these.
pub fn cyclic(further_cycles: List<DraftCycle>?) -> Draft {
  first = cycle([500, 1000], [500, 0])
  Draft { ..quick(), loading: first.loading, unloading: first.unloading, further_cycles }
}

pub fn two_cycles() -> Draft { cyclic([cycle([1000, 1500], [750, 0])]) }

// The loads are in kN, and each is held for a second.
pub fn cycle(loading: [Int], unloading: [Int]) -> DraftCycle {
  DraftCycle { loading: quick_stages(loading), unloading: quick_stages(unloading) }
}

// A cycle of this many loading stages, which then unloads at once.
pub fn long_cycle(loading: Size) -> DraftCycle {
  cycle(List.filled_by(loading, i => 41 * (i + 1)), [0])
}

fn quick_stages(loads: [Int]) -> List<Stage> {
  loads.map(kn => Stage { load_kn: Kn(kn), min_hold_seconds: 1 })
}
