// One run of a plan. Every decision to hold, add load or unload is made here, by `Session.apply`.
import server/store
import ./events { Action, Departure, Dials, Gauges, OffTarget, Reading, Zero }
import ./gauge { Gauge, disagreeing, fastest_rate, mean }
import ./plan { Plan, Stage }
import ./units { Dial, Kn, Mm, MmPerHour }

pub type Phase = planned | loading | unloading | finished
pub type Refusal = not_started | already_started | finished | wrong_gauges

// An unbroken run of readings at the stage's load.
pub data Hold { since: Moment, last_read: Moment }

// What keeps a hold from ending.
pub type Obstacle = minimum_hold | gauge_agreement | slower_movement

pub type Session {
  pub readonly plan: Plan,
  pub readonly is_started: Bool = false,
  pub readonly stage: Size = 0,  // Past the plan's last stage, the test is finished.
  pub readonly gauges: List<Gauge> = [],
  pub readonly load: Kn = 0,  // at the last reading
  pub readonly hold: Hold? = none,
  pub readonly clock: Moment = Moment.epoch(),  // the time of the last action
}

pub Session is store.Row
pub Session is Equal

pub fn Session.new(take plan: Plan) -> Session { Session { plan } }

pub fn Session.phase(self) -> Phase {
  if not @is_started { return :planned }
  if @stage < @plan.loading.size { return :loading }
  if @stage < @plan.stage_count() { :unloading } else { :finished }
}

pub fn Session.is_running(self) -> Bool { @phase() is :loading | :unloading }

pub fn Session.target(self) -> Stage { @plan.stage(@stage) }

// The stage as people count it, from 1.
pub fn Session.stage_number(self) -> Int? {
  if @is_running() { @stage + 1 } else { none }
}

pub fn Session.settlement(self) -> Mm {
  if @is_started { mean(@gauges.map(gauge => gauge.settlement)) } else { 0 }
}

pub fn Session.rate(self) -> MmPerHour? { fastest_rate(@gauges, @plan.limits.rate_window_seconds) }

pub fn Session.suspect_gauges(self) -> List<Text> {
  disagreeing(@gauges, @plan.limits.gauge_tolerance_mm)
}

// Why the stage goes on, as of the hold's last reading.
pub fn Session.obstacles(self, hold: Hold) -> List<Obstacle> {
  var found = List<Obstacle>()
  if hold.last_read - hold.since < @target().min_hold_seconds * 1s { found.push(:minimum_hold) }

  // A faulty gauge is no reason to keep a pile under load.
  if @phase() is :loading and not @suspect_gauges().is_empty() { found.push(:gauge_agreement) }

  has_slowed = @rate() is some(rate) and rate < @plan.limits.settled_mm_per_hour
  if not has_slowed { found.push(:slower_movement) }
  found
}

fn Session.refusal(self, action: Action) -> Refusal? {
  if @phase() is :finished { return :finished }
  if action is :start(_) and @is_started { return :already_started }
  if action is not :start(_) and not @is_started { return :not_started }
  match action {
    :start(zero) => check_dials(zero.dials_mm, @plan.gauges.map(name => Text(name)))
    :reading(reading) => check_dials(reading.dials_mm, @gauges.map(gauge => gauge.name))
  }
}

fn check_dials(dials: Dials, names: [Text]) -> Refusal? {
  if dials.size == names.size and names.all(name => dials.has(name)) { none } else { :wrong_gauges }
}

// Takes an action, and returns the departures from the plan that it shows or causes.
pub fn Session.apply(edit self, action: Action, now: Moment) -> List<Departure> {
  if @refusal(action) is some(reason) { fail reason }

  // The machine's clock can be set back, but a session's never goes back.
  @clock = max(@clock, now)

  var departures = List<Departure>()
  match action {
    :start(zero) => @start(zero)
    :reading(reading) => @read(reading, edit departures)
  }

  if action is :reading(_) and @hold is some(hold) and @obstacles(hold).is_empty() {
    @move_to(@stage + 1)
  }

  departures
}

fn Session.start(edit self, zero: Zero) {
  @gauges = @plan.gauges.map(name => Gauge(name, dial_of(zero.dials_mm, name)))
  @is_started = true
}

fn dial_of(dials: Dials, name: Str) -> Dial {
  dials.get(name) else panic("an action that leaves out a gauge is refused")
}

fn Session.read(edit self, reading: Reading, edit departures: List<Departure>) {
  @load = @plan.load_at(reading.pressure_bar)
  for edit gauge in @gauges { gauge.observe(dial_of(reading.dials_mm, gauge.name)) }

  suspects = @suspect_gauges()
  if not suspects.is_empty() {
    departures.push(:gauges_disagree(Gauges { gauges: suspects }))
  }

  if @is_on_target() { return @extend_hold() }
  off = OffTarget { target_kn: @target().load_kn, load_kn: @load }
  departures.push(if @hold is none { :load_off_target(off) } else { :pressure_drift(off) })
  @end_hold()
}

fn Session.is_on_target(self) -> Bool { @plan.limits.is_on_target(@load, @target().load_kn) }

fn Session.extend_hold(edit self) {
  @hold = Hold { since: @hold?.since else @clock, last_read: @clock }
  for edit gauge in @gauges { gauge.add_to_trace(@clock) }
}

fn Session.end_hold(edit self) {
  @hold = none
  for edit gauge in @gauges { gauge.clear_trace() }
}

fn Session.move_to(edit self, stage: Size) {
  @end_hold()
  @stage = stage
}
