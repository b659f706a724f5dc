// One run of a plan. Every decision to hold, add load or unload is made here, by `Session.apply`.
import server/store
import ./events {
  Action, Changed, Departure, Dials, Drop, Gauges, Limit, Missed, OffTarget, OneGauge, Overdue,
  Reached, Reading, Reset, StopCause, Stopped, Zero,
}
import ./gauge { Gauge, disagreeing, fastest_rate, have_sunk_to, is_unconfirmed, mean }
import ./plan { Distance, Plan, Stage }
import ./terms/agreement
import ./terms/departing
import ./terms/dials
import ./terms/holds
import ./terms/limit_changes
import ./terms/loads
import ./terms/rates
import ./terms/reading_times
import ./terms/reopening
import ./terms/rules
import ./terms/staging
import ./terms/steps
import ./terms/stopping
import ./units { Dial, Kn, Mm, MmPerHour }

// A test is stopped well before its record is full. Otherwise the reading that reaches a stopping
// limit could be refused, and there'd be no room to record the unloading.
const actions_before_stop = 5_000
const max_actions = 10_000

pub type Phase = planned | loading | unloading | finished

pub type Refusal =
  | not_started
  | already_started
  | finished
  | wrong_gauges
  | unknown_gauge
  | last_gauge
  | record_full

// An unbroken run of readings at the stage's load.
pub data Hold { since: Moment, last_read: Moment }

// How things stood when a stage ended.
pub data StageEnd {
  stage: Size,
  at: Moment,
  load: Kn,
  settlements: Map<Text, Mm>,  // by gauge
  rate: MmPerHour?,
  held: Duration,
  is_cut_short: Bool,
  actions: Size? = none,  // through the one that ended it. Builds without cycles didn't save this.
}

// What keeps a hold from ending.
pub type Obstacle = minimum_hold | gauge_agreement | slower_movement

pub type Session {
  pub readonly plan: Plan,
  pub readonly is_started: Bool = false,
  pub readonly is_stopped: Bool = false,  // The plan was given up, to get the load off.
  pub readonly stage: Size = 0,           // Past the plan's last stage, the test is finished.
  pub readonly gauges: List<Gauge> = [],
  pub readonly load: Kn = 0,          // at the last reading
  pub readonly earlier_peak: Kn = 0,  // the most that was read before that, since a stage ended
  pub readonly hold: Hold? = none,
  pub readonly has_drifted: Bool = false,  // A hold was lost in this stage.
  pub readonly ended: List<StageEnd> = [],
  pub readonly actions: Size = 0,
  pub readonly clock: Moment = Moment.epoch(),   // the time of the last action
  pub readonly changed_limit: Distance? = none,  // for settlement, in place of the plan's
}
  claim if @is_stopped { not @plan.is_loading(@stage) }

pub Session is store.Row
pub Session is Equal

pub fn Session.new(take plan: Plan) -> Session {
  claim loads.needs_no_pumping(result)

  Session { plan }
}

pub fn Session.phase(self) -> Phase {
  if not @is_started { return :planned }
  if @plan.is_loading(@stage) { return :loading }
  if @stage < @plan.stage_count() { :unloading } else { :finished }
}

pub fn Session.is_running(self) -> Bool { @phase() is :loading | :unloading }

pub fn Session.target(self) -> Stage { @plan.stage(@stage) }

// The stage as people count it, from 1.
pub fn Session.stage_number(self) -> Int? {
  if @is_running() { @stage + 1 } else { none }
}

pub fn Session.settlement(self) -> Mm {
  if @is_started { mean(@gauges.map(gauge => gauge.settlement)) } else { 0 }
}

pub fn Session.rate(self) -> MmPerHour? {
  if @hold is none { none } else { fastest_rate(@gauges, @plan.limits.rate_window_seconds) }
}

fn Session.has_slowed(self) -> Bool {
  fastest_rate(@gauges, @plan.limits.rate_window_seconds) is some(rate)
    and rate < @plan.limits.settled_mm_per_hour
}

// Whether a stage has finished and the next load is called for, but no reading has yet shown
// pumping. A stage that has had a hold is past that, even if it was reopened.
pub fn Session.awaits_pumping(self) -> Bool {
  claim result == reopening.awaits_pumping(self)

  @stage > 0
    and @plan.is_loading(@stage)
    and @hold is none
    and not @has_drifted
    and max(@earlier_peak, @load)
      <= @plan.stage(@stage - 1).load_kn + @plan.limits.load_tolerance_kn
}

// Every reading is traced until pumping begins, so any other movement was shown by a reset.
pub fn Session.has_unread_movement(self) -> Bool {
  @awaits_pumping() and @gauges.any(gauge => gauge.has_left_trace())
}

pub fn Session.suspect_gauges(self) -> List<Text> {
  disagreeing(@gauges, @plan.limits.gauge_tolerance_mm)
}

// Whether this is a cycle's no-load stage, and another cycle is still to come.
fn Session.is_resting(self) -> Bool {
  not @is_stopped and @stage + 1 < @plan.stage_count() and @target().load_kn == 0
}

// A faulty gauge is no reason to keep a pile under load, so of the unloading stages only those at
// no load wait. Load follows a rest, but the test's last stage only needs a reading to be
// confirmed.
pub fn Session.waits_for_gauges(self) -> Bool {
  if @suspect_gauges().is_empty() { return false }
  if @phase() is :loading or @is_resting() { return true }
  is_last_hold = @is_running() and @target().load_kn == 0 and @hold is not none
  is_last_hold and is_unconfirmed(@gauges, @plan.limits.gauge_tolerance_mm)
}

// A reading is also due as the minimum hold ends, since that may end the stage.
pub fn Session.reading_due(self) -> Moment? {
  claim if @hold is some(hold) {
    result is some(due) and due >= hold.last_read
  } else {
    result is none
  }

  claim if @hold is some(hold)
      and 0 <= hold.since.micros() <= hold.last_read.micros() <= reading_times.far_future {
    result is some(due) and reading_times.is_due(self, hold, due)
  }

  hold = try @hold
  (elapsed, minimum) = (hold.last_read - hold.since, @target().min_hold_seconds * 1s)
  next = @plan.readings.next_after(elapsed)
  hold.since + if elapsed < minimum { min(next, minimum) } else { next }
}

// Why the stage goes on, as of the hold's last reading.
pub fn Session.obstacles(self, hold: Hold) -> List<Obstacle> {
  claim if @is_running() { result.is_empty() == steps.may_end(self, hold) }

  var found = List<Obstacle>()
  if hold.last_read - hold.since < @target().min_hold_seconds * 1s { found.push(:minimum_hold) }
  if @waits_for_gauges() { found.push(:gauge_agreement) }

  // A failing pile may never slow, so after a stop that isn't waited for.
  if not @has_slowed() and not @is_stopped { found.push(:slower_movement) }
  found
}

pub fn Session.settlement_limit(self) -> Mm {
  @changed_limit else @plan.limits.stop_at_settlement_mm
}

fn Session.limits_reached(self) -> List<Limit> {
  claim every limit: Limit { result.has(limit) == stopping.has_reached(self, limit) }

  var reached = List<Limit>()
  if have_sunk_to(@gauges, @settlement_limit()) { reached.push(:settlement) }
  if @load >= @plan.limits.stop_at_load_kn { reached.push(:load) }
  reached
}

fn Session.is_at_limit(self) -> Bool { not @limits_reached().is_empty() }

pub fn Session.is_full(self) -> Bool { @actions >= max_actions }

fn Session.refusal(self, action: Action) -> Refusal? {
  if @phase() is :finished { return :finished }
  if @is_full() { return :record_full }
  if action is :start(_) and @is_started { return :already_started }
  if action is not :start(_) and not @is_started { return :not_started }
  match action {
    :start(zero) => check_dials(zero.dials_mm, @plan.gauges.map(name => Text(name)))
    :reading(reading) => check_dials(reading.dials_mm, @gauges.map(gauge => gauge.name))
    :reset(Reset { gauge, .. }) | :drop(Drop { gauge, .. }) if not @uses_gauge(gauge) =>
      :unknown_gauge
    :drop(_) if @gauges.size == 1 => :last_gauge
    :reset(_) | :drop(_) | :stop(_) | :limit_change(_) => none
  }
}

fn Session.uses_gauge(self, name: Str) -> Bool { @gauges.any(gauge => gauge.name == name) }

fn check_dials(dials: Dials, names: [Text]) -> Refusal? {
  if dials.size == names.size and names.all(name => dials.has(name)) { none } else { :wrong_gauges }
}

// Takes an action, and returns the departures from the plan that it shows or causes.
pub fn Session.apply(edit self, action: Action, now: Moment) -> List<Departure> {
  claim succeeds == rules.is_expected(old self, action)
  claim if fails { identical(self, old self) }

  // Add a new rule to one of these groups. A claim of its own would only cover what's saved once
  // it was added to `storage.is_sound_step` too.
  claim if succeeds { rules.about_progress(old self, self, action, now) }
  claim if succeeds { rules.about_measuring(old self, self, action) }
  claim if succeeds { rules.about_loading(old self, self, action) }
  claim if succeeds { rules.about_stopping(old self, self, action) }
  claim if succeeds { rules.about_unloading(old self, self, action) }
  claim if succeeds {
    departing.are_all_that_occurred(result, old self, self, action)
  }

  if @refusal(action) is some(reason) { fail reason }

  // The machine's clock can be set back, but a session's never goes back.
  @clock = max(@clock, now)
  @actions += 1

  before = @snapshot()
  var departures = List<Departure>()
  @perform(action, edit departures)
  spec acted = self

  // This follows every action, and comes before the only step that can add load.
  new_limits = @newly_reached(before, action)
  prove steps.after_acting(old self, self, action, departures, new_limits)
  @enforce_limits(new_limits, edit departures)
  spec limited = self
  prove steps.after_limits(old self, acted, self, action)

  if action is :reading(_) { @end_stage_if_complete() }
  prove steps.after_stage_end(old self, acted, limited, self, action)

  if @overdue_reading(before) is some(overdue) { departures.insert(0, :reading_overdue(overdue)) }
  departures
}

// What an action's later steps need to know of how things stood before it.
data Snapshot { stage: Size, hold: Hold?, reading_due: Moment?, limits_reached: List<Limit> }

fn Session.snapshot(self) -> Snapshot {
  Snapshot {
    stage: @stage,
    hold: @hold,
    reading_due: @reading_due(),
    limits_reached: @limits_reached(),
  }
}

fn Session.perform(edit self, action: Action, edit departures: List<Departure>) {
  claim dials.follows_dials(old self, self, action)
  claim loads.follows_pressure(old self, self, action)
  claim limit_changes.follows_limit_changes(old self, self, action)
  claim if old @is_started or action is :start(_) {
    @is_started and steps.performs(old self, self, action)
  }

  claim if (old @is_started or action is :start(_)) and (old departures).is_empty() {
    steps.lists_own(departures, old self, self, action)
  }

  match action {
    :start(zero) => @start(zero)
    :reading(reading) => @read(reading, edit departures)
    :reset(reset) => @reset_gauge(reset, edit departures)
    :drop(drop) => @drop_gauge(drop.gauge, edit departures)
    :stop(_) => @stop(:by_hand, edit departures)
    :limit_change(change) => @change_limit(change.stop_at_settlement_mm, edit departures)
  }
}

fn Session.start(edit self, zero: Zero) {
  @gauges = @plan.gauges.map(name => Gauge(name, dial_of(zero.dials_mm, name)))
  @is_started = true
}

pub fn dial_of(dials: Dials, name: Str) -> Dial {
  dials.get(name) else panic("an action that leaves out a gauge is refused")
}

fn Session.read(edit self, reading: Reading, edit departures: List<Departure>) {
  claim dials.follows_dials(old self, self, :reading(reading))
  claim @load == @plan.load_at(reading.pressure_bar)
  claim if @is_started { steps.follows_reading(old self, self, :reading(reading)) }
  claim if @is_started and not stopping.is_at_limit(self) {
    reopening.calls_for_load_safely(old self, self, :reading(reading))
  }

  claim if @is_started and (old departures).is_empty() {
    steps.lists_own(departures, old self, self, :reading(reading))
  }

  claim if @is_started and @hold is some(hold) {
    hold.last_read == @clock and holds.keeps_true_hold(old self, self, :reading(reading))
  }

  @observe(reading)
  suspects = @suspect_gauges()
  if not suspects.is_empty() {
    departures.push(:gauges_disagree(Gauges { gauges: suspects }))
  }

  spec observed = self
  is_reopened = @watch_finished_stage(edit departures)
  @judge_load(edit departures, was_held: is_reopened or @hold is not none)
  proof staging.rises_past_tolerance(@plan, old @stage)
  prove stopping.is_at_limit(self) == stopping.is_at_limit(observed)
  prove agreement.all_agree(@gauges, @plan.limits.gauge_tolerance_mm)
    == agreement.all_agree(observed.gauges, @plan.limits.gauge_tolerance_mm)
}

fn Session.observe(edit self, reading: Reading) {
  claim dials.follows_dials(old self, self, :reading(reading))
  claim every i, gauge in @gauges { gauge.trace == old @gauges[i].trace }

  @earlier_peak = max(@earlier_peak, @load)
  @load = @plan.load_at(reading.pressure_bar)
  for edit gauge in @gauges { gauge.observe(dial_of(reading.dials_mm, gauge.name)) }
}

// Until pumping begins, a reading's rate is judged along with the finished hold's readings. Returns
// whether it reopens that stage.
fn Session.watch_finished_stage(edit self, edit departures: List<Departure>) -> Bool {
  claim steps.keeps_positions(old self, self)
  claim result
    == ((old self).awaits_pumping()
      and not stopping.is_at_limit(old self)
      and not rates.stays_slow(old self, old self))
  claim if (old self).awaits_pumping() {
    holds.traces_reading(old self, self, is_new_hold: false)
  } else {
    identical(self, old self)
  }

  claim if result { steps.takes_back(old self, self) } else { steps.stays(old self, self) }

  if not @awaits_pumping() { return false }
  @trace_reading(is_new_hold: false)
  prove stopping.is_at_limit(self) == stopping.is_at_limit(old self)
  if @has_slowed() or @is_at_limit() { return false }

  finished = @stage - 1
  @stage = finished
  @ended.retain(end => end.stage != finished)
  departures.push(:stage_reopened(@missed(finished)))
  true
}

fn Session.judge_load(edit self, edit departures: List<Departure>, was_held: Bool) {
  claim steps.keeps_positions(old self, self)
  claim if @is_started { steps.follows_load(old self, self) }
  claim steps.adds_load_departures(old departures, departures, old self, self, was_held)
  claim if @hold is some(hold) {
    hold.last_read == @clock
      and loads.is_near(@load.units, self)
      and holds.traces_reading(
        old self,
        self,
        is_new_hold: old @hold is none or @stage != old @stage,
      )
  } else {
    identical(@gauges, old @gauges) and not loads.is_near(@load.units, self)
  }

  if not @is_on_target() { @leave_target(edit departures, was_held) }
  if @is_on_target() { @extend_hold() }
}

fn Session.leave_target(edit self, edit departures: List<Departure>, was_held: Bool) {
  off = OffTarget { target_kn: @target().load_kn, load_kn: @load }
  departures.push(if was_held { :pressure_drift(off) } else { :load_off_target(off) })
  @has_drifted = @has_drifted or was_held
  @hold = none

  // A pile that's being unloaded is never pumped back up to a stage that it has fallen below.
  if @phase() is :unloading and @load < off.target_kn {
    // A stage that's exactly the tolerance above the load is still on target. Loads go in steps of
    // 0.1 kN, so this is the lowest target that would need pumping.
    out_of_reach = @load + @plan.limits.load_tolerance_kn + 0.1
    @unload_below(out_of_reach, edit departures)
  }
}

fn Session.reset_gauge(edit self, reset: Reset, edit departures: List<Departure>) {
  claim dials.follows_dials(old self, self, :reset(reset))

  for edit gauge in @gauges {
    if gauge.name == reset.gauge { gauge.reset(reset.before_mm, reset.after_mm) }
  }

  departures.push(:gauge_reset(OneGauge { gauge: reset.gauge }))
}

fn Session.drop_gauge(edit self, name: Str, edit departures: List<Departure>) {
  @gauges.retain(gauge => gauge.name != name)
  departures.push(:gauge_dropped(OneGauge { gauge: name }))

  // Nothing would notice if a lone gauge were wrong.
  if @gauges.size < 2 and @has_loading_to_come() { @stop(:too_few_gauges, edit departures) }
}

fn Session.has_loading_to_come(self) -> Bool {
  @phase() is :loading or (not @is_stopped and @plan.cycle_end(@stage) + 1 < @plan.stage_count())
}

fn Session.change_limit(edit self, to_mm: Distance, edit departures: List<Departure>) {
  departures.push(:limit_changed(Changed { from_mm: @settlement_limit(), to_mm }))
  @changed_limit = to_mm
}

// The limits that the action has newly reached. A reading of a plunging pile reaches the settlement
// limit anew, even though the pile was already past it.
fn Session.newly_reached(self, before: Snapshot, action: Action) -> List<Limit> {
  is_plunge = action is :reading(_) and @stage == before.stage and @is_plunging()
  @limits_reached().filter(limit => {
    not before.limits_reached.has(limit) or (is_plunge and limit is :settlement)
  })
}

// Whether a stopped pile is held under load, and has gone on sinking since the table's last row.
fn Session.is_plunging(self) -> Bool {
  @is_stopped and @hold is not none and @target().load_kn > 0 and @has_sunk_since_last_row()
}

fn Session.has_sunk_since_last_row(self) -> Bool {
  claim result == stopping.are_past_last_row(@gauges, @ended, @plan.limits.gauge_tolerance_mm)

  row = @ended.last() else return false
  deeper = @gauges.count(gauge => {
    row.settlements.get(gauge.name) is some(was)
      and gauge.settlement - was > @plan.limits.gauge_tolerance_mm
  })

  2 * deeper >= @gauges.size
}

fn Session.enforce_limits(edit self, new_limits: [Limit], edit departures: List<Departure>) {
  claim steps.obeys_limits(old self, self, new_limits)
  claim steps.adds_limits(old departures, departures, new_limits, old self, self)

  departures += new_limits.map(limit => Departure.limit_reached(Reached { limit }))
  if @is_stopped {
    if not new_limits.is_empty() { @step_down(edit departures) }
  } else if @is_at_limit() {
    @stop(:stopping_limit, edit departures)
  } else if @actions >= actions_before_stop {
    @stop(:long_record, edit departures)
  }
}

fn Session.stop(edit self, cause: StopCause, edit departures: List<Departure>) {
  departures.push(:stopped(Stopped { cause }))
  @step_down(edit departures)
  if not @is_stopped { @skip_later_cycles(edit departures) }
  @is_stopped = true
}

fn Session.skip_later_cycles(self, edit departures: List<Departure>) {
  claim steps.adds_later_cycles(old departures, departures, self)

  for later in @plan.cycle_end(@stage) + 1..@plan.stage_count() {
    departures.push(:stage_skipped(@missed(later)))
  }
}

fn Session.step_down(edit self, edit departures: List<Departure>) {
  @unload_below(min(@target().load_kn, @load - @plan.limits.load_tolerance_kn), edit departures)
}

// Cuts this stage short for its cycle's next unloading stage below the ceiling, or else its last.
fn Session.unload_below(edit self, ceiling: Kn, edit departures: List<Departure>) {
  claim steps.adds_jump(old departures, departures, @plan, old @stage, @stage)
  claim steps.unloads(old self, self, ceiling.units)
  claim if @stage == old @stage { @hold == old @hold } else { @hold is none }

  last = @plan.cycle_end(@stage)
  if @stage == last { return }

  departures.push(:stage_cut_short(@missed(@stage)))
  var next = @stage + 1
  while next < last and (@plan.is_loading(next) or @plan.stage(next).load_kn >= ceiling) {
    departures.push(:stage_skipped(@missed(next)))
    next += 1
  }

  @end_stage(next, is_cut_short: true)
}

fn Session.missed(self, stage: Size) -> Missed {
  Missed { stage: stage + 1, target_kn: @plan.stage(stage).load_kn }
}

pub fn Session.is_on_target(self) -> Bool { @plan.limits.is_on_target(@load, @target().load_kn) }

fn Session.extend_hold(edit self) {
  @trace_reading(is_new_hold: @hold is none)
  @hold = Hold { since: @hold?.since else @clock, last_read: @clock }
}

fn Session.trace_reading(edit self, is_new_hold: Bool) {
  claim holds.traces_reading(old self, self, is_new_hold)
  claim steps.keeps_positions(old self, self)

  for edit gauge in @gauges {
    if is_new_hold { gauge.clear_trace() }
    gauge.add_to_trace(@clock)
  }
}

fn Session.end_stage_if_complete(edit self) {
  claim if (old self).is_running() { steps.ends_if_complete(old self, self) }

  if @hold is some(hold) and @obstacles(hold).is_empty() {
    proof staging.plan_falls_to_no_load(@plan, @stage)
    @end_stage(@next_stage(), is_cut_short: false)
  }
}

// A stopped test finishes with the cycle that it's in.
fn Session.next_stage(self) -> Size {
  if @is_stopped and @target().load_kn == 0 { @plan.stage_count() } else { @stage + 1 }
}

fn Session.end_stage(edit self, next: Size, is_cut_short: Bool) {
  require next > @stage
  proved require if @is_stopped { not @plan.is_loading(next) }

  @ended.push(StageEnd {
    stage: @stage,
    at: @clock,
    load: @load,
    settlements: Map.of(@gauges, gauge => (gauge.name, gauge.settlement)),
    rate: @rate(),
    held: if @hold is some(hold) { @clock - hold.since } else { 0s },
    is_cut_short,
    actions: @actions,
  })

  @hold = none
  @stage = next
  @has_drifted = false
  @earlier_peak = 0
}

// A wait for a reading ends with that reading, or with the hold.
fn Session.overdue_reading(self, before: Snapshot) -> Overdue? {
  due_at = try before.reading_due
  if @hold == before.hold or not @plan.readings.is_late(due_at, @clock) { return none }
  Overdue { due_at, seconds_late: (@clock - due_at).seconds() }
}
