// Compares sessions of the sample plan with a plain model, which is written from SPEC.md and
// NOTES.md and calls none of the code. It counts in seconds, kN and microns, keeps the pile's true
// movement, and knows nothing of dials.
import random
import ./events { Dials, Drop, Reset, Stop }
import ./report
import ./site { Site, zeroed_at }
import ./units { Bar, Dial, Mm }

const loads = [500, 1000, 1500, 750, 0]
const holds = [1800, 1800, 3600, 600, 1200]
const first_unloading = 3
const last_stage = 4

type Sunk = Map<Text, Int>  // by gauge
const unmoved: Sunk = Map.of_pairs([("a", 0), ("b", 0), ("c", 0)])

data Seen { at: Int, sunk: Sunk }

data Model {
  now: Int = 0,
  stage: Int = 0,
  load: Int = 0,
  is_stopped: Bool = false,
  sunk: Sunk = unmoved,
  hold: List<Seen> = [],
  at_stage_ends: List<Sunk> = [],
  after_actions: List<Sunk> = [unmoved],
}

// Leaves out the gauges that have been dropped since.
fn Model.in_use(self, sunk: Sunk) -> List<Int> {
  sunk.filter_map((name, depth) => if @sunk.has(name) { depth } else { none })
}

fn agree(depths: [Int]) -> Bool { depths.all(one => depths.all(other => one - other <= 1000)) }

fn Model.gauges_agree(self) -> Bool { agree(@sunk.values()) }

// To the nearest micron, and a tie goes to the even one.
fn average(depths: [Int]) -> Int {
  below = depths.sum().floor_div(depths.size)
  past_half = 2 * depths.sum().floor_mod(depths.size) - depths.size
  if past_half > 0 or (past_half == 0 and below % 2 != 0) { below + 1 } else { below }
}

fn Model.rows(self) -> List<Int> { @at_stage_ends.map(sunk => average(@in_use(sunk))) }

fn Model.deepest(self) -> Int {
  agreed = @after_actions.map(sunk => @in_use(sunk)).filter(depths => agree(depths))
  (@rows() + agreed.map(depths => average(depths))).max() else panic("the zero reading agrees")
}

// 0.24 mm an hour is a micron in 15 seconds.
fn Model.has_slowed(self) -> Bool {
  for seen in reverse @hold {
    age = @now - seen.at
    if @sunk.any(
      (name, sunk) => (sunk - (seen.sunk.get(name) else 0)).abs() * 15 >= max(age, 600)
    ) {
      return false
    }

    if age >= 600 { return true }
  }

  false
}

fn Model.unload_below(edit self, ceiling: Int) {
  if @stage == last_stage { return }
  @at_stage_ends.push(@sunk)
  @hold = []
  @stage = if @stage < first_unloading and 750 < ceiling { first_unloading } else { last_stage }
}

fn Model.stop(edit self) {
  @is_stopped = true
  @unload_below(min(loads[@stage], @load - 20))
}

fn Model.check_limits(edit self) {
  values = @sunk.values()
  is_too_deep =
    values.sum() >= 25_000 * values.size or values.count(sunk => sunk >= 25_000) * 2 >= values.size
  if (is_too_deep or @load >= 1600) and not @is_stopped { @stop() }
}

fn Model.read(edit self, load: Int) {
  @load = load
  if (load - loads[@stage]).abs() > 20 { @hold = [] }
  if @stage >= first_unloading and load < loads[@stage] - 20 { @unload_below(load + 20) }
  if (load - loads[@stage]).abs() <= 20 { @hold.push(Seen { at: @now, sunk: @sunk }) }
  @check_limits()

  first = @hold.first() else return
  if @now - first.at < holds[@stage] { return }
  if @stage < first_unloading and not @gauges_agree() { return }
  if not @is_stopped and not @has_slowed() { return }
  @at_stage_ends.push(@sunk)
  @stage += 1
  @hold = []
}

// The real session and the model, with the dials that connect them.
data Trial { site: Site, model: Model = Model {}, zeros: Map<Text, Int>, rng: random.Rng }

fn Trial.pick(edit self, choices: [Int]) -> Int { choices[@rng.below(choices.size)] }

fn Trial.dial(self, name: Str) -> Dial {
  Mm.units((@model.sunk.get(name) else 0) + (@zeros.get(name) else 0))
}

fn Trial.read(edit self, gap: Duration) {
  target = loads[@model.stage]
  is_steady = @rng.below(8) > 0
  off = if is_steady { @pick([0, 0, -20, 20]) } else { @pick([-21, 21, 21, -300, -750, 100]) }
  load = max(target + off, 0)
  was_holding = not @model.hold.is_empty()

  moved = if @rng.below(40) == 0 { 12_000 } else { @pick([0, 0, 1, 20, 39, 40, -40, 500]) }
  for name in @model.sunk.keys() {
    @model.sunk.get_or_insert(name, 0) += moved + if @rng.below(30) == 0 { 600 } else { 0 }
  }

  shown: Dials = Map.of(@model.sunk.keys(), name => (name, @dial(name)))
  departures = @site.read_each(gap, Bar.units(load * 2), shown)
  @model.read(load)

  is_off = (load - target).abs() > 20
  expect departures.any(it => it is :pressure_drift(_)) == (is_off and was_holding)
  expect departures.any(it => it is :load_off_target(_)) == (is_off and not was_holding)
  expect departures.any(it => it is :gauges_disagree(_)) == not @model.gauges_agree()
}

fn Trial.step(edit self) {
  seconds = @pick([0, 1, 120, 599, 600, 600, 600, 1200, 1800])
  @model.now += seconds
  names = @model.sunk.keys()
  gauge = names[@rng.below(names.size)]
  match @rng.below(100) {
    0 => {
      _ = @site.act(seconds * 1s, :stop(Stop { reason: "rain" }))
      @model.stop()
    }
    1 | 2 if names.size > 1 => {
      _ = @site.act(seconds * 1s, :drop(Drop { gauge, reason: "it sticks" }))
      @model.sunk.retain((name, _) => name != gauge)
      if names.size == 2 and @model.stage < first_unloading { @model.stop() }
      @model.check_limits()
    }
    3..=15 => {
      moved = @pick([0, 0, 45])
      @model.sunk.get_or_insert(gauge, 0) += moved
      before_mm = @dial(gauge)
      @zeros[gauge] = @rng.below(60_000) - 30_000
      _ = @site.act(seconds * 1s, :reset(Reset { gauge, before_mm, after_mm: @dial(gauge) }))
      @model.check_limits()
    }
    else => @read(seconds * 1s)
  }

  @model.after_actions.push(@model.sunk)
}

fn Trial.check_report(self) {
  shown = report.for_session(@site.session, @site.actions)
  expect shown.rows.map(row => row.settlement_mm.units) == @model.rows()
  expect shown.max_settlement_mm?.units == @model.deepest()
  if @model.stage > last_stage {
    residual = average(@model.sunk.values())
    expect shown.residual_settlement_mm?.units == residual
    expect shown.rebound_mm?.units == @model.deepest() - residual
  } else {
    expect shown.residual_settlement_mm is none and shown.rebound_mm is none
  }
}

// Returns the model as it ended.
fn run_trial(seed: u64) -> Model {
  var rng = random.new(seed)
  zeros = Map.of(unmoved.keys(), name => (name, rng.below(60_000) - 30_000))
  shown: Dials = Map.of(zeros.entry_list(), zero => (zero.key, Mm.units(zero.value)))
  var trial = Trial { site: zeroed_at(shown), zeros, rng }
  for _ in 0..300 {
    trial.step()
    (session, model) = (trial.site.session, trial.model)
    expect session.stage == model.stage and session.is_stopped == model.is_stopped
    expect Map.of(session.gauges, gauge => (gauge.name, gauge.settlement.units)) == model.sunk
    trial.check_report()
    if model.stage > last_stage { break }
  }

  trial.model
}

test "a session agrees with the model" (seed: u64) { _ = run_trial(seed) }

test "the trials reach the end, both with a stop and without one" {
  var stopped = 0, completed = 0
  for seed in 0..300 {
    model = run_trial(u64(seed))
    if model.stage <= last_stage { continue }
    if model.is_stopped { stopped += 1 } else { completed += 1 }
  }

  expect stopped >= 50 and completed >= 50
}
