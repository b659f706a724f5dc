// A plan's stages and cycles.
import ../plan { Cycle, Plan, Stage }

pub spec fn cycles_of(plan: Plan) -> [Cycle] {
  [Cycle { loading: plan.loading, unloading: plan.unloading }] + plan.further_cycles
}

pub spec fn count_in(cycles: [Cycle]) -> Int {
  cycles.sum(cycle => cycle.loading.size + cycle.unloading.size)
}

// Stages are counted from 0, through each cycle's loading ones and then its unloading ones.
pub spec fn stage_in(cycles: [Cycle], index: Int) -> Stage? {
  claim (result is not none) == (0 <= index < count_in(cycles))

  first = try cycles.first()
  if index < 0 { return none }
  if index < first.loading.size { return first.loading[index] }
  past_top = index - first.loading.size
  if past_top < first.unloading.size { return first.unloading[past_top] }
  stage_in(cycles[1..], past_top - first.unloading.size)
}

pub spec fn stage_count(plan: Plan) -> Int {
  opaque

  claim 2 <= result <= 100

  count_in(cycles_of(plan))
}

pub spec fn stage_at(plan: Plan, index: Int) -> Stage? {
  opaque

  claim (result is not none) == (0 <= index < stage_count(plan))

  stage_in(cycles_of(plan), index)
}

// In tenths of a kN. There's no load before the first stage, or after the last.
pub spec fn load_of_stage(plan: Plan, index: Int) -> Int {
  stage_at(plan, index)?.load_kn.units else 0
}

pub spec fn is_loading(plan: Plan, index: Int) -> Bool {
  load_of_stage(plan, index) > load_of_stage(plan, index - 1)
}

// The no-load stage that ends this stage's cycle. Once the load has fallen, it falls until then.
pub spec fn cycle_end(plan: Plan, index: Int) -> Int {
  opaque

  decreases stage_count(plan) - index
  claim result >= index and load_of_stage(plan, result) == 0
  claim if index < stage_count(plan) { result < stage_count(plan) }
  claim every i in index..result { load_of_stage(plan, i) > 0 }
  claim if not is_loading(plan, index) {
    every i in index..=result { not is_loading(plan, i) }
  }

  if load_of_stage(plan, index) == 0 { return index }
  proof plan_falls_to_no_load(plan, index)
  cycle_end(plan, index + 1)
}

pub proof fn plan_falls_to_no_load(plan: Plan, index: Int) {
  claim if load_of_stage(plan, index) > 0 {
    index + 1 < stage_count(plan) and (is_loading(plan, index) or not is_loading(plan, index + 1))
  }

  if load_of_stage(plan, index) > 0 { falls_to_no_load(cycles_of(plan), index) }
}

spec fn load_in(cycles: [Cycle], index: Int) -> Int {
  stage_in(cycles, index)?.load_kn.units else 0
}

spec fn rises_and_falls(cycle: Cycle, step: Int) -> Bool {
  (up, down) = (cycle.loading, cycle.unloading)
  up[0].load_kn.units > step
    and (every i in 1..up.size { up[i].load_kn.units - up[i - 1].load_kn.units > step })
    and up[up.size - 1].load_kn > down[0].load_kn
    and (every i in 1..down.size { down[i - 1].load_kn > down[i].load_kn })
    and down[down.size - 1].load_kn == 0
}

proof fn falls_to_no_load(cycles: [Cycle], index: Int) {
  require every cycle in cycles { rises_and_falls(cycle, 0) }
  require load_in(cycles, index) > 0
  claim stage_in(cycles, index + 1) is not none
  claim load_in(cycles, index - 1) < load_in(cycles, index)
    or load_in(cycles, index + 1) < load_in(cycles, index)

  size = cycles[0].loading.size + cycles[0].unloading.size
  if index >= size { falls_to_no_load(cycles[1..], index - size) }
}

// No reading is on target for both a loading stage and the stage before it.
pub proof fn rises_past_tolerance(plan: Plan, index: Int) {
  claim if is_loading(plan, index) {
    load_of_stage(plan, index) - load_of_stage(plan, index - 1)
      > 2 * plan.limits.load_tolerance_kn.units
  }

  rises_by_steps(cycles_of(plan), index, 2 * plan.limits.load_tolerance_kn.units)
}

proof fn rises_by_steps(cycles: [Cycle], index: Int, step: Int) {
  require every cycle in cycles { rises_and_falls(cycle, step) }

  spec rise = load_in(cycles, index) - load_in(cycles, index - 1)
  claim rise <= 0 or rise > step

  if cycles.first() is some(first) {
    rises_by_steps(cycles[1..], index - first.loading.size - first.unloading.size, step)
  }
}
