// A plain model of a session, which is written from SPEC.md and NOTES.md and calls none of the
// code. It counts in milliseconds, tenths of a kN and microns, keeps the pile's true movement, and
// knows nothing of dials.
import ./events {
  Changed, Departure, Dials, Gauges, Limit, Missed, OffTarget, OneGauge, Overdue, Reached,
  StopCause, Stopped,
}
import ./plan { Cycle, Plan, Stage }
import ./prompt { GaugeStatus, Prompt, Target, Task }
import ./report { CycleResult, Report, Row }
import ./session { Obstacle, Phase }
import ./units { Bar, Kn, Mm, MmPerHour }

pub type Sunk = Map<Text, Int>  // by gauge

pub data Seen { at: Int, sunk: Sunk }

pub data Place { cycle: Int, phase: Phase }

// An action, with any load that it read and where it left the pile.
pub data Taken { cycle: Int, load: Int?, sunk: Sunk }

pub data Model {
  plan: Plan,
  stages: List<Stage>,
  places: List<Place>,  // by stage
  sunk: Sunk,
  after_actions: List<Taken>,
  settlement_limit: Int,
  now: Int = 0,
  stage: Int = 0,
  load: Int = 0,
  is_stopped: Bool = false,
  hold: List<Seen> = [],
  before_pumping: List<Seen> = [],  // the finished hold's readings and those since, until pumping
  drifted_in: Int? = none,          // the stage, if it has lost a hold since it was called for
  stage_ends: List<(Row, Sunk)> = [],
  departures: List<Departure> = [],  // at the latest action
}

pub fn Model.started(plan: Plan) -> Model {
  sunk = Map.of(plan.gauges, name => (Text(name), 0))
  first = Cycle { loading: plan.loading, unloading: plan.unloading }
  var stages = List<Stage>(), places = List<Place>()
  for i, cycle in [first] + plan.further_cycles {
    stages += cycle.loading + cycle.unloading
    places.grow_by(cycle.loading.size, Place { cycle: i + 1, phase: :loading })
    places.grow_by(cycle.unloading.size, Place { cycle: i + 1, phase: :unloading })
  }

  Model {
    plan,
    stages,
    places,
    sunk,
    after_actions: [Taken { cycle: 1, load: none, sunk }],
    settlement_limit: plan.limits.stop_at_settlement_mm.units,
  }
}

pub fn Model.is_loading(self) -> Bool { @phase() is :loading }
pub fn Model.is_finished(self) -> Bool { @stage == @stages.size }
pub fn Model.target(self) -> Int { @stages[@stage].load_kn.units }
pub fn Model.minimum_hold(self) -> Int { @stages[@stage].min_hold_seconds * 1_000 }
pub fn Model.tolerance(self) -> Int { @plan.limits.load_tolerance_kn.units }
pub fn Model.window(self) -> Int { @plan.limits.rate_window_seconds * 1_000 }

fn Model.phase(self) -> Phase {
  if @is_finished() { :finished } else { @places[@stage].phase }
}

fn Model.cycle(self) -> Int { @places[@stage].cycle }

// A stop gives up the later cycles.
fn Model.last_stage(self) -> Int {
  @places.find_last_where(place => not @is_stopped or place.cycle == @cycle())
    else panic("a cycle has stages")
}

fn Model.is_resting(self) -> Bool {
  @stage < @last_stage() and @places[@stage + 1].cycle != @cycle()
}

fn Model.has_loading_to_come(self) -> Bool {
  @places[@stage..@last_stage() + 1].any(place => place.phase is :loading)
}

fn Model.is_on_target(self) -> Bool { (@load - @target()).abs() <= @tolerance() }

// Leaves out the gauges that have been dropped since.
fn Model.in_use(self, sunk: Sunk) -> List<Int> {
  sunk.filter_map((name, depth) => if @sunk.has(name) { depth } else { none })
}

fn Model.agree(self, depths: [Int]) -> Bool {
  depths.all(one => depths.all(other => one - other <= @plan.limits.gauge_tolerance_mm.units))
}

// The gauges that are out of tolerance with the most others.
fn Model.suspects(self) -> List<Text> {
  depths = @sunk.values()
  for count in reverse 1..depths.size {
    found = @sunk.filter((_, one) => depths.count(other => not @agree([one, other])) == count)
    if not found.is_empty() { return found.keys() }
  }

  []
}

// To the nearest micron, and a tie goes to the even one.
fn average(depths: [Int]) -> Mm {
  below = depths.sum().floor_div(depths.size)
  past_half = 2 * depths.sum().floor_mod(depths.size) - depths.size
  Mm.units(if past_half > 0 or (past_half == 0 and below % 2 != 0) { below + 1 } else { below })
}

// As of the last of these readings, rounded down.
fn Model.rate(self, readings: [Seen]) -> MmPerHour? {
  latest = try readings.last()
  var fastest = 0
  for seen in reverse readings {
    age = latest.at - seen.at
    for name, _ in @sunk {
      moved = (latest.sunk.get(name) else 0) - (seen.sunk.get(name) else 0)
      fastest = max(fastest, moved.abs() * 3_600_000 / max(age, @window()))
    }

    if age >= @window() { return MmPerHour.units(fastest) }
  }

  none
}

fn Model.has_slowed(self, readings: [Seen]) -> Bool {
  @rate(readings) is some(rate) and rate < @plan.limits.settled_mm_per_hour
}

pub fn Model.grace(self) -> Int { @plan.readings.grace_seconds * 1_000 }

// Steps through the reading times, to the first that the last reading was too early for.
pub fn Model.reading_due(self) -> Int? {
  (began, last_read) = (try @hold.first()?.at, try @hold.last()?.at)
  var due = began, passed = 0
  while due - @grace() <= last_read {
    due = match @plan.readings.at_seconds.get(passed) {
      some(seconds) => began + seconds * 1_000
      none => due + @plan.readings.then_every_seconds * 1_000
    }

    passed += 1
  }

  hold_ends = began + @minimum_hold()
  if last_read < hold_ends < due { hold_ends } else { due }
}

fn Model.end_stage(edit self, is_cut_short: Bool) {
  row = Row {
    stage: @stage + 1,
    cycle: @cycle(),
    phase: @phase(),
    target_kn: Kn.units(@target()),
    load_kn: Kn.units(@load),
    settlement_mm: average(@sunk.values()),
    rate_mm_per_hour: @rate(@hold),
    held_seconds: (@now - (@hold.first()?.at else @now)) / 1_000,
    ended_at: Moment.from_ms(@now),
    is_cut_short,
  }

  @stage_ends.push((row, @sunk))
  @stage = if @stage == @last_stage() { @stages.size } else { @stage + 1 }
  @drifted_in = none
  @before_pumping = if @is_loading() and not is_cut_short { @hold } else { [] }
  @hold = []
}

// Returns whether the reading reopens the stage that has just finished.
fn Model.watch_finished_stage(edit self) -> Bool {
  if @before_pumping.is_empty() { return false }
  if @load - @stages[@stage - 1].load_kn.units > @tolerance() {
    @before_pumping = []
    return false
  }

  @before_pumping.push(Seen { at: @now, sunk: @sunk })
  if @has_slowed(@before_pumping) or not @limits_reached().is_empty() { return false }
  @before_pumping = []
  @stage -= 1
  _ = @stage_ends.pop()

  // A reopened rest takes back the actions since it ended.
  cycle = @cycle()
  for edit taken in @after_actions { taken.cycle = min(taken.cycle, cycle) }
  @departures.push(:stage_reopened(@missed()))
  true
}

fn Model.missed(self) -> Missed { Missed { stage: @stage + 1, target_kn: Kn.units(@target()) } }

fn Model.unload_until(edit self, is_low_enough: fn(Int) -> Bool) {
  last = @last_stage()
  if @stage == last { return }
  @departures.push(:stage_cut_short(@missed()))
  @end_stage(is_cut_short: true)
  while @stage < last and (@is_loading() or not is_low_enough(@target())) {
    @departures.push(:stage_skipped(@missed()))
    @stage += 1
  }
}

fn Model.stop(edit self, cause: StopCause) {
  @departures.push(:stopped(Stopped { cause }))
  planned_last = @last_stage()
  @is_stopped = true
  @go_down()
  for stage in @last_stage() + 1..=planned_last {
    @departures.push(:stage_skipped(Missed { stage: stage + 1, target_kn: @stages[stage].load_kn }))
  }
}

fn Model.go_down(edit self) {
  ceiling = min(@target(), @load - @tolerance())
  @unload_until(target => target < ceiling)
}

fn Model.limits_reached(self) -> List<Limit> {
  (depths, deepest) = (@sunk.values(), @settlement_limit)
  Limit.all.filter(limit => match limit {
    :settlement => depths.sum() >= deepest * depths.size
      or depths.count(depth => depth >= deepest) * 2 >= depths.size
    :load => @load >= @plan.limits.stop_at_load_kn.units
  })
}

// Whether a stopped pile is read on target for a stage that has load, and half of its gauges are
// deeper than at the last row by more than their tolerance.
fn Model.is_plunging(self) -> Bool {
  if not @is_stopped or @target() == 0 or not @is_on_target() { return false }
  (_, at_row) = @stage_ends.last() else panic("the stop cut a stage short")
  (was, now) = (@in_use(at_row), @sunk.values())
  var deeper = 0
  for i in 0..now.size {
    if now[i] > was[i] + @plan.limits.gauge_tolerance_mm.units { deeper += 1 }
  }

  deeper >= now.size - deeper
}

fn Model.read(edit self, pressure: Int, sunk: Sunk) {
  @load = (pressure * @plan.jack_kn_per_bar.units + 500) / 1_000
  @sunk = sunk
  if not @agree(sunk.values()) {
    @departures.push(:gauges_disagree(Gauges { gauges: @suspects() }))
  }

  was_held = @watch_finished_stage() or not @hold.is_empty()
  if not @is_on_target() {
    off = OffTarget { target_kn: Kn.units(@target()), load_kn: Kn.units(@load) }
    @departures.push(if was_held { :pressure_drift(off) } else { :load_off_target(off) })
    if was_held { @drifted_in = @stage }
    @hold = []
    if not @is_loading() and @load < @target() {
      (load, tolerance) = (@load, @tolerance())
      @unload_until(target => target - load <= tolerance)
    }
  }

  if @is_on_target() { @hold.push(Seen { at: @now, sunk }) }
}

// Whether the last stage's hold ends with a reading that needs confirming, and isn't confirmed.
fn Model.is_unconfirmed(self) -> Bool {
  latest = @in_use(@hold.last()?.sunk else return false)
  if @stage != @last_stage() or @agree(latest) { return false }
  previous = @in_use(@hold.get(@hold.size - 2)?.sunk else return true)
  any i in 0..latest.size { not @agree([latest[i], previous[i]]) }
}

fn Model.waits_for_gauges(self) -> Bool {
  (@is_loading() or @is_resting() or @is_unconfirmed()) and not @agree(@sunk.values())
}

fn Model.waiting_for(self) -> List<Obstacle> {
  (some(first), some(last)) = (@hold.first(), @hold.last()) else return []
  Obstacle.all.filter(obstacle => match obstacle {
    :minimum_hold => last.at - first.at < @minimum_hold()
    :gauge_agreement => @waits_for_gauges()
    :slower_movement => not @is_stopped and not @has_slowed(@hold)
  })
}

// Pressure is in tenths of a bar.
pub type Move =
  | reading(pressure: Int, sunk: Sunk)
  | reset(gauge: Text, sunk: Int)
  | drop(Text)
  | stop
  | limit_change(Int)

pub fn Model.make(edit self, move: Move, at: Int) {
  (due, reached_before, was_stopped) = (@reading_due(), @limits_reached(), @is_stopped)
  called_for = @stage
  @now = max(@now, at)
  @departures = []
  match move {
    :reading(pressure, sunk) => @read(pressure, sunk)
    :reset(gauge, sunk) => {
      @sunk[gauge] = sunk
      @departures.push(:gauge_reset(OneGauge { gauge }))
    }
    :drop(gauge) => {
      @sunk.retain((name, _) => name != gauge)
      @departures.push(:gauge_dropped(OneGauge { gauge }))
      if @sunk.size == 1 and @has_loading_to_come() { @stop(:too_few_gauges) }
    }
    :stop => @stop(:by_hand)
    :limit_change(limit) => {
      changed = Changed { from_mm: Mm.units(@settlement_limit), to_mm: Mm.units(limit) }
      @departures.push(:limit_changed(changed))
      @settlement_limit = limit
    }
  }

  plunges = move is :reading(_, _) and @stage == called_for and @is_plunging()
  for limit in @limits_reached() {
    is_new = not reached_before.has(limit) or (limit is :settlement and plunges)
    if is_new { @departures.push(:limit_reached(Reached { limit })) }
  }

  if was_stopped and @departures.any(each => each is :limit_reached(_)) { @go_down() }
  if not @limits_reached().is_empty() and not @is_stopped { @stop(:stopping_limit) }
  load: Int? = if move is :reading(_, _) { @load } else { none }
  @after_actions.push(Taken { cycle: @cycle(), load, sunk: @sunk })
  if move is :reading(_, _) and not @hold.is_empty() and @waiting_for().is_empty() {
    @end_stage(is_cut_short: false)
  }

  // The reading that was due has now been taken, or never will be.
  if due is some(due_at)
      and @now > due_at + @grace()
      and (move is :reading(_, _) or @hold.is_empty()) {
    overdue = Overdue { due_at: Moment.from_ms(due_at), seconds_late: (@now - due_at) / 1_000 }
    @departures.insert(0, :reading_overdue(overdue))
  }
}

// A stage could still be reopened, and a reset has left a gauge where no reading saw it.
pub fn Model.has_unread_movement(self) -> Bool {
  last_read = @after_actions.last_where(taken => taken.load is not none) else return false
  not @before_pumping.is_empty() and @in_use(last_read.sunk) != @sunk.values()
}

fn Model.task(self, now: Int) -> Task {
  if @is_finished() { return :done }
  if not @is_on_target() and @load > @target() { return :release_load }
  if @waits_for_gauges() { return :check_gauges }
  if @has_unread_movement() { return :read_gauges }
  if not @is_on_target() {
    return if @drifted_in == @stage { :restore_pressure } else { :add_load }
  }

  if now < (@reading_due() else now) { :hold } else { :read_gauges }
}

fn Model.target_shown(self) -> Target? {
  if @is_finished() { return none }
  jack = @plan.jack_kn_per_bar.units
  pressure_bar = Bar.units((2_000 * @target() + jack) / (2 * jack))
  Target { stage: @stage + 1, cycle: @cycle(), load_kn: Kn.units(@target()), pressure_bar }
}

// All of the prompt but its message, if the gauges show these dials.
pub fn Model.prompt(self, now: Int, dials: Dials) -> Prompt {
  due = @reading_due()
  Prompt {
    task: @task(now),
    message: "",
    phase: @phase(),
    is_stopped: @is_stopped,
    target: @target_shown(),
    hold_began_at: @hold.first().map(first => Moment.from_ms(first.at)),
    reading_due_at: due.map(at => Moment.from_ms(at)),
    is_overdue: now > (due else now) + @grace(),
    waiting_for: @waiting_for(),
    load_kn: Kn.units(@load),
    settlement_mm: average(@sunk.values()),
    stop_at_settlement_mm: Mm.units(@settlement_limit),
    rate_mm_per_hour: @rate(@hold),
    gauges: @sunk.map((name, depth) => GaugeStatus {
      name,
      dial_mm: dials.get(name) else panic("every gauge has a dial"),
      settlement_mm: Mm.units(depth),
      disagrees: @suspects().has(name),
    }),
  }
}

fn Model.deepest(self, rows: [Row], actions: [Taken]) -> Mm {
  agreed = actions.map(taken => @in_use(taken.sunk)).filter(depths => @agree(depths))
  (rows.map(row => row.settlement_mm) + agreed.map(depths => average(depths))).max()
    else panic("there's a row, or the zero reading")
}

fn Model.cycle_results(self, rows: [Row]) -> List<CycleResult> {
  var results = List<CycleResult>(), previous: Mm = 0
  for cycle in 1..=1 + @plan.further_cycles.size {
    last_stage = @places.count(place => place.cycle <= cycle)
    residual = rows.first_where(row => row.stage == last_stage)?.settlement_mm else continue
    actions = @after_actions.filter(taken => taken.cycle == cycle)
    deepest = @deepest(rows.filter(row => row.cycle == cycle), actions)
    results.push(CycleResult {
      cycle,
      max_load_kn: Kn.units(
        actions.filter_map(taken => taken.load).max() else panic("it was read")
      ),
      max_settlement_mm: deepest,
      residual_settlement_mm: residual,
      rebound_mm: deepest - residual,
      added_residual_mm: residual - previous,
    })

    previous = residual
  }

  results
}

pub fn Model.report(self) -> Report {
  rows = @stage_ends.map(((row, sunk)) => Row { ..row, settlement_mm: average(@in_use(sunk)) })
  deepest = @deepest(rows, @after_actions)
  residual: Mm? = if @is_finished() { average(@sunk.values()) } else { none }
  Report {
    phase: @phase(),
    is_stopped: @is_stopped,
    stop_at_settlement_mm: Mm.units(@settlement_limit),
    gauges: @sunk.keys(),
    rows,
    cycles: @cycle_results(rows),
    max_settlement_mm: deepest,
    residual_settlement_mm: residual,
    rebound_mm: residual.map(left => deepest - left),
  }
}
