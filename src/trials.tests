// Runs random sessions beside the plain model, and compares the two after every action.
import json
import random
import ./events { Action, Departure, Dials, Drop, LimitChange, Reading, Reset, Stop, Zero }
import ./model { Model, Move, Sunk }
import ./plan { Plan }
import ./prompt { Prompt }
import ./report
import ./samples
import ./session { Session }
import ./site { Site }
import ./units { Bar, Dial, Mm }

// The real session and the model, with the dials that connect them.
data Trial {
  site: Site,
  model: Model,
  zeros: Map<Text, Int>,
  rng: random.Rng,
  departures: List<Departure> = [],
}

fn Trial.pick(edit self, choices: [Int]) -> Int { samples.pick(edit @rng, choices) }

fn Trial.pick_gauge(edit self) -> Text { @model.sunk.keys()[@rng.below(@model.sunk.size)] }

// What would stop a test is rarer in one of more cycles, or the later ones would seldom be reached.
fn Trial.has_mishap(edit self, odds: Int) -> Bool {
  @rng.below(odds * (1 + 2 * @model.plan.further_cycles.size)) == 0
}

// Usually on target, and often right at the edge of the tolerance or at the stopping load. While
// loading, the crew often reads again before they pump, and now and then slips back afterward.
fn Trial.pick_pressure(edit self) -> Int {
  odds = if @model.before_pumping.is_empty() { 40 } else { 2 }
  is_behind = @model.is_loading() and @model.stage > 0 and @rng.below(odds) == 0
  aim = @model.stages[@model.stage - if is_behind { 1 } else { 0 }].load_kn
  (target, tolerance) = (aim.units * 1_000, @model.tolerance() * 1_000)
  jack = @model.plan.jack_kn_per_bar.units
  (lowest, highest) = ((target - tolerance).ceil_div(jack), (target + tolerance) / jack)
  if @rng.below(8) > 0 {
    return max(@pick([target / jack, target / jack, lowest, highest]), 0)
  }

  stopping = (@model.plan.limits.stop_at_load_kn.units * 1_000).ceil_div(jack)
  if @has_mishap(12) { return @pick([stopping - 1, stopping]) }

  other = @model.stages[@rng.below(@model.stages.size)].load_kn.units * 1_000
  near_other = (other + @pick([-tolerance, 0, tolerance])) / jack + @pick([0, 1])
  max(@pick([lowest - 1, highest + 1, highest + 1, near_other, near_other, 0]), 0)
}

// The pile mostly creeps at about the set rate. Now and then it plunges, or a gauge strays.
fn Trial.pick_movement(edit self) -> Sunk {
  limits = @model.plan.limits
  (limit, tolerance) = (@model.settlement_limit, limits.gauge_tolerance_mm.units)
  creep = limits.settled_mm_per_hour.units * limits.rate_window_seconds / 3_600
  leading = @model.sunk.values()[0]
  moved = if @has_mishap(50) {
    @pick([limits.stop_at_settlement_mm.units / 2, limit - leading - 1, limit - leading])
  } else {
    @pick([0, 0, 0, 1, creep / 2, creep - 1, creep, -creep, 500])
  }

  // After a stop, it often goes on sinking by about the gauge tolerance.
  sinks_on = @model.is_stopped and @rng.below(4) == 0
  further = if sinks_on { @pick([tolerance / 2, tolerance, tolerance + 1]) } else { 0 }

  do_level = @rng.below(20) == 0
  var sunk = @model.sunk
  for _, edit depth in sunk {
    depth = moved + further + if do_level { leading } else { depth }
  }

  if @rng.below(10) == 0 {
    strayed = @pick([tolerance * 3 / 5, tolerance * 3 / 5, tolerance, -tolerance - 1])
    sunk.get_or_insert(@pick_gauge(), 0) += strayed
  }

  sunk
}

// Usually about the plan's. Now and then, and often after a stop, it's right where the pile is.
fn Trial.pick_limit(edit self) -> Int {
  (planned, depths) = (@model.plan.limits.stop_at_settlement_mm.units, @model.sunk.values())
  if @has_mishap(8) or (@model.is_stopped and @rng.below(2) == 0) {
    return max(@pick(depths + [depths.sum() / depths.size]) + @pick([-1, 0, 1]), 1)
  }

  @pick([planned * 3 / 4, planned, 2 * planned, @model.settlement_limit])
}

fn Trial.pick_move(edit self) -> Move {
  gauge = @pick_gauge()
  match @rng.below(100) {
    0 if @has_mishap(1) => :stop
    1 | 2 if @model.sunk.size > 1 and @has_mishap(1) => :drop(gauge)
    3..=15 => :reset(gauge, (@model.sunk.get(gauge) else 0) + @pick([0, 0, 45]))
    16..=18 => :limit_change(@pick_limit())
    else => :reading(@pick_pressure(), @pick_movement())
  }
}

// Often just before or just as something falls due. Now and then the clock is set back.
fn Trial.pick_time(edit self) -> Int {
  (now, window) = (@model.now, @model.window())
  if @model.hold.first() is some(first) and @rng.below(4) == 0 {
    return max(first.at + @model.minimum_hold() - @pick([0, 1]), now)
  }

  if @model.reading_due() is some(due) and @rng.below(3) == 0 {
    grace = @model.grace()
    return due + @pick([-grace - 1, -grace, 0, grace, grace + 1])
  }

  now + @pick([-60_000, 0, 1, 1_000, 120_000, window - 1, window, window, 2 * window, 1_800_000])
}

fn Trial.dial(self, gauge: Str, sunk: Int) -> Dial { Mm.units(sunk + (@zeros.get(gauge) else 0)) }

fn Trial.dials(self, sunk: Sunk) -> Dials {
  Map.of(sunk.entry_list(), each => (each.key, @dial(each.key, each.value)))
}

fn Trial.move_dial(edit self, gauge: Str) { @zeros[gauge] = @rng.between(-30_000, 30_000) }

fn Trial.action_for(edit self, move: Move) -> Action {
  match move {
    :reading(pressure, sunk) =>
      :reading(Reading { pressure_bar: Bar.units(pressure), dials_mm: @dials(sunk) })
    :reset(gauge, sunk) => {
      before_mm = @dial(gauge, sunk)
      @move_dial(gauge)
      :reset(Reset { gauge, before_mm, after_mm: @dial(gauge, sunk) })
    }
    :drop(gauge) => :drop(Drop { gauge, reason: "it sticks" })
    :stop => :stop(Stop { reason: "rain" })
    :limit_change(limit) =>
      :limit_change(LimitChange { stop_at_settlement_mm: Mm.units(limit), reason: "new advice" })
  }
}

fn Trial.step(edit self) {
  (at, move) = (@pick_time(), @pick_move())
  action = @action_for(move)
  departures = @site.act(Moment.from_ms(at) - @site.now, action)
  @model.make(move, at)
  expect departures == @model.departures
  @departures.extend(departures)
}

fn Trial.check_prompt(self, now: Int) {
  shown = prompt.for_session(@site.session, Moment.from_ms(now))
  expect Prompt { ..shown, message: "" } == @model.prompt(now, @dials(@model.sunk))

  load = shown.target.map(target => "{target.pressure_bar} bar ({target.load_kn} kN)") else ""
  suspects = shown.gauges.filter(gauge => gauge.disagrees).map(gauge => gauge.name).join(", ")
  instruction: Text = match shown.task {
    :zero_gauges => "read every gauge"
    :add_load => "Pump up to {load}"
    :restore_pressure => "Restore {load}"
    :release_load => "Let the jack down to {load}"
    :check_gauges => "Add no load. Check {suspects},"
    :hold => "Hold {load} until"
    :read_gauges if @model.has_unread_movement() => "Add no load until a reading is taken"
    :read_gauges => "Hold {load}, and take a reading"
    :done => "finished"
  }

  expect shown.message.contains(instruction)
  if @model.has_unread_movement() { expect not shown.message.contains(" bar") }
}

// Returns the trial as it ended.
fn run_trial(plan: Plan, seed: u64) -> Trial {
  site = Site { session: Session(plan), now: Moment.epoch() }
  var trial = Trial { site, model: Model.started(plan), zeros: Map(), rng: random.new(seed) }
  for gauge in plan.gauges { trial.move_dial(gauge) }
  _ = trial.site.act(0s, :start(Zero { dials_mm: trial.dials(trial.model.sunk) }))

  for _ in 0..300 + 30 * plan.further_cycles.size {
    trial.step()
    later = max(trial.pick_time(), trial.model.now)
    (session, model) = (trial.site.session, trial.model)
    expect session.stage == model.stage
    for now in [model.now, later] { trial.check_prompt(now) }
    expect report.for_session(session, trial.site.actions) == model.report()
    if model.is_finished() { break }
  }

  trial
}

fn run_random_plan(seed: u64, cycles: Size = 1) -> Trial {
  var rng = random.new(seed)
  plan = samples.random_plan(edit rng, cycles)
  run_trial(plan, rng.next())
}

test "a session of the sample plan agrees with the model" (seed: u64) {
  _ = run_trial(samples.plan(), seed)
}

test "a session of any plan agrees with the model" (seed: u64) { _ = run_random_plan(seed) }

type SeveralCycles = Int where 2 <= it <= 10

test "a session of several cycles agrees with the model" (seed: u64, cycles: SeveralCycles) {
  _ = run_random_plan(seed, cycles)
}

test "the trials meet all twelve kinds of departure, and finish both with a stop and without one" {
  is_sample = each(true, false)
  var stopped = 0, completed = 0, kinds = Set<Text>()
  for seed in u64(0)..300 {
    trial = if is_sample { run_trial(samples.plan(), seed) } else { run_random_plan(seed) }
    for departure in trial.departures {
      kinds.add(json.parse(json.encode(departure)).at("kind").text())
    }

    if not trial.model.is_finished() { continue }
    if trial.model.is_stopped { stopped += 1 } else { completed += 1 }
  }

  expect stopped >= 50 and completed >= 50 and kinds.size == 12
}

test "the trials reopen rests, give up cycles, and finish tests of several cycles" {
  var reopened = 0, given_up = 0, completed = 0
  for seed in u64(0)..200 {
    trial = run_random_plan(seed, cycles: 3)
    reopened += trial.departures.count(
      each => each is :stage_reopened(rest) and rest.target_kn == 0
    )
    if not trial.model.is_finished() { continue }

    cycles = trial.model.report().rows.count(row => row.target_kn == 0)
    if cycles <= trial.model.plan.further_cycles.size { given_up += 1 }
    if cycles > 1 and not trial.model.is_stopped { completed += 1 }
  }

  expect reopened >= 20 and given_up >= 20 and completed >= 20
}

test "the trials have changes of limit that stop a test, and that take a stopped one down" {
  var stopped = 0, taken_down = 0
  for seed in u64(0)..300 {
    departures = run_random_plan(seed).departures
    for at in 0..departures.size {
      match departures[at..] {
        [:limit_changed(_), :limit_reached(_), :stopped(_), ..] => stopped += 1
        [:limit_changed(_), :limit_reached(_), :stage_cut_short(_), ..] => taken_down += 1
        else => {}
      }
    }
  }

  expect stopped >= 15 and taken_down >= 5
}
