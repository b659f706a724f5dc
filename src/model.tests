// Compares sessions of the sample plan with a plain model, which is written from SPEC.md and
// NOTES.md and calls none of the code. It counts in seconds, kN and microns, keeps the pile's true
// movement, and knows nothing of dials.
import random
import ./events { Dials, Drop, Reset, Stop }
import ./site { Site, started }
import ./units { Bar, Dial, Mm }

const loads = [500, 1000, 1500, 750, 0]
const holds = [1800, 1800, 3600, 600, 1200]
const first_unloading = 3
const last_stage = 4

data Seen { at: Int, sunk: Map<Text, Int> }

data Model {
  now: Int = 0,
  stage: Int = 0,
  load: Int = 0,
  is_stopped: Bool = false,
  sunk: Map<Text, Int> = Map.of_pairs([("a", 0), ("b", 0), ("c", 0)]),
  hold: List<Seen> = [],
}

fn Model.gauges_agree(self) -> Bool {
  @sunk.all((_, one) => @sunk.all((_, other) => one - other <= 1000))
}

// 0.24 mm an hour is a micron in 15 seconds.
fn Model.has_slowed(self) -> Bool {
  for seen in reverse @hold {
    age = @now - seen.at
    if @sunk.any(
      (name, sunk) => (sunk - (seen.sunk.get(name) else 0)).abs() * 15 >= max(age, 600)
    ) {
      return false
    }

    if age >= 600 { return true }
  }

  false
}

fn Model.unload_below(edit self, ceiling: Int) {
  if @stage == last_stage { return }
  @hold = []
  @stage = if @stage < first_unloading and 750 < ceiling { first_unloading } else { last_stage }
}

fn Model.stop(edit self) {
  @is_stopped = true
  @unload_below(min(loads[@stage], @load - 20))
}

fn Model.check_limits(edit self) {
  values = @sunk.values()
  is_too_deep =
    values.sum() >= 25_000 * values.size or values.count(sunk => sunk >= 25_000) * 2 >= values.size
  if (is_too_deep or @load >= 1600) and not @is_stopped { @stop() }
}

fn Model.read(edit self, load: Int) {
  @load = load
  if (load - loads[@stage]).abs() > 20 { @hold = [] }
  if @stage >= first_unloading and load < loads[@stage] - 20 { @unload_below(load + 20) }
  if (load - loads[@stage]).abs() <= 20 { @hold.push(Seen { at: @now, sunk: @sunk }) }
  @check_limits()

  first = @hold.first() else return
  if @now - first.at < holds[@stage] { return }
  if @stage < first_unloading and not @gauges_agree() { return }
  if not @is_stopped and not @has_slowed() { return }
  @stage += 1
  @hold = []
}

// The real session and the model, with the dials that connect them.
data Trial { site: Site, model: Model = Model {}, zeros: Map<Text, Int> = Map(), rng: random.Rng }

fn Trial.pick(edit self, choices: [Int]) -> Int { choices[@rng.below(choices.size)] }

fn Trial.dial(self, name: Str) -> Dial {
  Mm.units((@model.sunk.get(name) else 0) + (@zeros.get(name) else 0))
}

fn Trial.read(edit self, gap: Duration) {
  target = loads[@model.stage]
  is_steady = @rng.below(8) > 0
  off = if is_steady { @pick([0, 0, -20, 20]) } else { @pick([-21, 21, 21, -300, -750, 100]) }
  load = max(target + off, 0)
  was_holding = not @model.hold.is_empty()

  moved = if @rng.below(40) == 0 { 12_000 } else { @pick([0, 0, 1, 20, 39, 40, -40, 500]) }
  for name in @model.sunk.keys() {
    @model.sunk.get_or_insert(name, 0) += moved + if @rng.below(30) == 0 { 600 } else { 0 }
  }

  shown: Dials = Map.of(@model.sunk.keys(), name => (name, @dial(name)))
  departures = @site.read_each(gap, Bar.units(load * 2), shown)
  @model.read(load)

  is_off = (load - target).abs() > 20
  expect departures.any(it => it is :pressure_drift(_)) == (is_off and was_holding)
  expect departures.any(it => it is :load_off_target(_)) == (is_off and not was_holding)
  expect departures.any(it => it is :gauges_disagree(_)) == not @model.gauges_agree()
}

fn Trial.step(edit self) {
  seconds = @pick([0, 1, 120, 599, 600, 600, 600, 1200, 1800])
  @model.now += seconds
  names = @model.sunk.keys()
  gauge = names[@rng.below(names.size)]
  match @rng.below(100) {
    0 => {
      _ = @site.act(seconds * 1s, :stop(Stop { reason: "rain" }))
      @model.stop()
    }
    1 | 2 if names.size > 1 => {
      _ = @site.act(seconds * 1s, :drop(Drop { gauge, reason: "it sticks" }))
      @model.sunk.retain((name, _) => name != gauge)
      if names.size == 2 and @model.stage < first_unloading { @model.stop() }
      @model.check_limits()
    }
    3..=15 => {
      moved = @pick([0, 0, 45])
      @model.sunk.get_or_insert(gauge, 0) += moved
      before_mm = @dial(gauge)
      @zeros[gauge] = @rng.below(60_000) - 30_000
      _ = @site.act(seconds * 1s, :reset(Reset { gauge, before_mm, after_mm: @dial(gauge) }))
      @model.check_limits()
    }
    else => @read(seconds * 1s)
  }
}

// Returns the model as it ended.
fn run_trial(seed: u64) -> Model {
  var trial = Trial { site: started(), rng: random.new(seed) }
  for _ in 0..300 {
    trial.step()
    (session, model) = (trial.site.session, trial.model)
    expect session.stage == model.stage and session.is_stopped == model.is_stopped
    expect Map.of(session.gauges, gauge => (gauge.name, gauge.settlement.units)) == model.sunk
    if model.stage > last_stage { break }
  }

  trial.model
}

test "a session agrees with the model" (seed: u64) { _ = run_trial(seed) }

test "the trials reach the end, both with a stop and without one" {
  var stopped = 0, completed = 0
  for seed in 0..300 {
    model = run_trial(u64(seed))
    if model.stage <= last_stage { continue }
    if model.is_stopped { stopped += 1 } else { completed += 1 }
  }

  expect stopped >= 50 and completed >= 50
}
