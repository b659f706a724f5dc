// A plain model of a session, which is written from SPEC.md and NOTES.md and calls none of the
// code. It counts in milliseconds, tenths of a kN and microns, keeps the pile's true movement, and
// knows nothing of dials.
import ./plan { Plan, Stage }

pub type Sunk = Map<Text, Int>  // by gauge

pub data Seen { at: Int, sunk: Sunk }

pub data Model {
  plan: Plan,
  stages: List<Stage>,
  sunk: Sunk,
  after_actions: List<Sunk>,
  now: Int = 0,
  stage: Int = 0,
  load: Int = 0,
  is_stopped: Bool = false,
  hold: List<Seen> = [],
  at_stage_ends: List<Sunk> = [],
}

pub fn Model.started(plan: Plan) -> Model {
  sunk = Map.of(plan.gauges, name => (Text(name), 0))
  Model { plan, stages: plan.loading + plan.unloading, sunk, after_actions: [sunk] }
}

pub fn Model.is_loading(self) -> Bool { @stage < @plan.loading.size }
pub fn Model.is_finished(self) -> Bool { @stage == @stages.size }
pub fn Model.target(self) -> Int { @stages[@stage].load_kn.units }
pub fn Model.minimum_hold(self) -> Int { @stages[@stage].min_hold_seconds * 1_000 }
pub fn Model.tolerance(self) -> Int { @plan.limits.load_tolerance_kn.units }
pub fn Model.window(self) -> Int { @plan.limits.rate_window_seconds * 1_000 }

fn Model.is_on_target(self) -> Bool { (@load - @target()).abs() <= @tolerance() }

// Leaves out the gauges that have been dropped since.
fn Model.in_use(self, sunk: Sunk) -> List<Int> {
  sunk.filter_map((name, depth) => if @sunk.has(name) { depth } else { none })
}

fn Model.agree(self, depths: [Int]) -> Bool {
  depths.all(one => depths.all(other => one - other <= @plan.limits.gauge_tolerance_mm.units))
}

// To the nearest micron, and a tie goes to the even one.
pub fn average(depths: [Int]) -> Int {
  below = depths.sum().floor_div(depths.size)
  past_half = 2 * depths.sum().floor_mod(depths.size) - depths.size
  if past_half > 0 or (past_half == 0 and below % 2 != 0) { below + 1 } else { below }
}

pub fn Model.rows(self) -> List<Int> { @at_stage_ends.map(sunk => average(@in_use(sunk))) }

pub fn Model.deepest(self) -> Int {
  agreed = @after_actions.map(sunk => @in_use(sunk)).filter(depths => @agree(depths))
  (@rows() + agreed.map(depths => average(depths))).max() else panic("the zero reading agrees")
}

fn Model.has_slowed(self) -> Bool {
  for seen in reverse @hold {
    age = @now - seen.at
    allowed = @plan.limits.settled_mm_per_hour.units * max(age, @window())
    for name, sunk in @sunk {
      if (sunk - (seen.sunk.get(name) else 0)).abs() * 3_600_000 >= allowed { return false }
    }

    if age >= @window() { return true }
  }

  false
}

fn Model.end_stage(edit self) {
  @at_stage_ends.push(@sunk)
  @hold = []
  @stage += 1
}

fn Model.unload_below(edit self, ceiling: Int) {
  last = @stages.size - 1
  if @stage == last { return }
  @end_stage()
  while @stage < last and (@is_loading() or @target() >= ceiling) { @stage += 1 }
}

fn Model.stop(edit self) {
  @is_stopped = true
  @unload_below(min(@target(), @load - @tolerance()))
}

fn Model.is_at_limit(self) -> Bool {
  (depths, limit) = (@sunk.values(), @plan.limits.stop_at_settlement_mm.units)
  depths.sum() >= limit * depths.size
    or depths.count(depth => depth >= limit) * 2 >= depths.size
    or @load >= @plan.limits.stop_at_load_kn.units
}

fn Model.read(edit self, pressure: Int, sunk: Sunk) {
  @load = (pressure * @plan.jack_kn_per_bar.units + 500) / 1_000
  @sunk = sunk
  if not @is_on_target() {
    @hold = []
    if not @is_loading() and @load < @target() { @unload_below(@load + @tolerance()) }
  }

  if @is_on_target() { @hold.push(Seen { at: @now, sunk }) }
}

fn Model.may_move_on(self) -> Bool {
  first = @hold.first() else return false
  @now - first.at >= @minimum_hold()
    and (not @is_loading() or @agree(@sunk.values()))
    and (@is_stopped or @has_slowed())
}

// Pressure is in tenths of a bar.
pub type Move =
  | reading(pressure: Int, sunk: Sunk)
  | reset(gauge: Text, sunk: Int)
  | drop(Text)
  | stop

pub fn Model.make(edit self, move: Move, at: Int) {
  @now = max(@now, at)
  match move {
    :reading(pressure, sunk) => @read(pressure, sunk)
    :reset(gauge, sunk) => @sunk[gauge] = sunk
    :drop(gauge) => {
      @sunk.retain((name, _) => name != gauge)
      if @sunk.size == 1 and @is_loading() { @stop() }
    }
    :stop => @stop()
  }

  if @is_at_limit() and not @is_stopped { @stop() }
  if move is :reading(_, _) and @may_move_on() { @end_stage() }
  @after_actions.push(@sunk)
}
