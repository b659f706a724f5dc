// What the engineer decides before a test: its load stages, reading times and limits.
import json { Json }
import ./terms/reading_times
import ./terms/staging
import ./units { Bar, Kn, KnPerBar, Mm, MmPerHour, Pressure, Seconds }

pub type GaugeName = Text where 1 <= it.size <= 40
pub type Load = Kn where 0 <= it <= 1_000_000
pub type Calibration = KnPerBar where 0 < it <= 1_000
type LoadTolerance = Kn where 0 < it <= 1_000_000
pub type Distance = Mm where 0 < it <= 10_000
pub type RateLimit = MmPerHour where 0 < it <= 10_000
type Grace = Int where 0 <= it <= 3_600

pub data Stage is Json { load_kn: Load, min_hold_seconds: Seconds }

// When to read the gauges, counted from the start of each hold. A reading that's within the grace
// of its time, on either side, is on time.
pub data Schedule { at_seconds: List<Seconds>, then_every_seconds: Seconds, grace_seconds: Grace }
  where at_seconds.size <= 100, "can list at most 100 times",
    then_every_seconds > 2 * grace_seconds and is_spaced(at_seconds, 2 * grace_seconds),
    "must rise, by more than twice the grace each time"

fn is_spaced(times: [Seconds], gap: Int) -> Bool {
  every i in 0..times.size {
    times[i] - (if i == 0 { 0 } else { times[i - 1] }) > gap
  }
}

// The time of the next reading, after one that was taken this far into a hold.
pub fn Schedule.next_after(self, elapsed: Duration) -> Duration {
  claim if 0 <= elapsed.micros() <= reading_times.far_future {
    reading_times.is_next_time(self, elapsed.micros(), result.micros())
  }

  covered = elapsed + @grace_seconds * 1s
  if @at_seconds.first_where(time => time * 1s > covered) is some(time) { return time * 1s }
  (last, step) = ((@at_seconds.last() else 0) * 1s, @then_every_seconds * 1s)
  last + (covered - last).round_down(step) + step
}

pub fn Schedule.is_late(self, due: Moment, now: Moment) -> Bool { now - due > @grace_seconds * 1s }

pub data Limits {
  settled_mm_per_hour: RateLimit,
  rate_window_seconds: Seconds,
  load_tolerance_kn: LoadTolerance,
  gauge_tolerance_mm: Distance,
  stop_at_settlement_mm: Distance,
  stop_at_load_kn: Load,
}

type GaugeNames = List<GaugeName> where 2 <= it.size <= 8, "must have 2 to 8 names"
type Stages = List<Stage> where 1 <= it.size <= 50, "must have 1 to 50 stages"
type FurtherCycles = List<Cycle> where it.size <= 9, "can list at most 9 cycles"

// One loading of the pile, from no load and back to none.
pub data Cycle { loading: Stages, unloading: Stages }

// `loading` and `unloading` are the first cycle.
pub data Plan {
  gauges: GaugeNames,
  jack_kn_per_bar: Calibration,
  loading: Stages,
  unloading: Stages,
  further_cycles: FurtherCycles = [],
  readings: Schedule,
  limits: Limits,
}
  where Set.of(gauges).size == gauges.size, "must give each gauge a name of its own",
    Cycles(loading, unloading, further_cycles).stage_count() <= 100,
    "must have at most 100 stages in all",
    Cycles(loading, unloading, further_cycles).all(cycle => cycle.rises(limits)),
    "must raise the load by more than twice its tolerance at each loading stage",
    Cycles(loading, unloading, further_cycles).all(cycle => cycle.falls(limits)),
    "must lower the load by more than twice its tolerance at each unloading stage",
    Cycles(loading, unloading, further_cycles).all(cycle => cycle.ends_unloaded()),
    "must end with a stage at no load",
    Cycles(loading, unloading, further_cycles).all(cycle => cycle.stays_below_stop(limits)),
    "must keep each stage, with its tolerance, below the stopping load",
    load_from(10_000, jack_kn_per_bar) >= limits.stop_at_load_kn,
    "must have a jack that reaches the stopping load by 10,000 bar",
    load_from(0.1, jack_kn_per_bar) < limits.load_tolerance_kn,
    "must have a load tolerance that's more than 0.1 bar on the jack"

pub Plan is Json

// All of a plan's cycles in one shape, though its JSON and its saved form keep the first one apart.
// These only borrow the stages, since a plan is checked each time that it's read from the store.
data Cycles { first: CycleStages, further: read FurtherCycles }
data CycleStages { loading: read Stages, unloading: read Stages }

fn Cycles.new(loading: Stages, unloading: Stages, further: FurtherCycles) -> Cycles {
  Cycles { first: CycleStages { loading, unloading }, further }
}

fn Plan.cycles(self) -> Cycles { Cycles(@loading, @unloading, @further_cycles) }

fn Cycles.count(self) -> Size { 1 + @further.size }

fn Cycles.at(self, index: Size) -> CycleStages {
  if index == 0 { return @first }
  CycleStages { loading: @further[index - 1].loading, unloading: @further[index - 1].unloading }
}

fn Cycles.all(self, obeys: fn(CycleStages) -> Bool) -> Bool {
  every i in 0..@count() { obeys(@at(i)) }
}

fn Cycles.stage_count(self) -> Size {
  var total = 0
  for i in 0..@count() { total += @at(i).count() }
  total
}

fn CycleStages.count(self) -> Size { @loading.size + @unloading.size }

fn CycleStages.at(self, index: Size) -> Stage {
  if index < @loading.size { @loading[index] } else { @unloading[index - @loading.size] }
}

fn CycleStages.rises(self, limits: Limits) -> Bool {
  every i in 0..@loading.size {
    are_apart(if i == 0 { 0 } else { @loading[i - 1].load_kn }, @loading[i].load_kn, limits)
  }
}

fn CycleStages.falls(self, limits: Limits) -> Bool {
  every i in 0..@unloading.size {
    are_apart(
      @unloading[i].load_kn,
      if i == 0 { @loading[@loading.size - 1].load_kn } else { @unloading[i - 1].load_kn },
      limits,
    )
  }
}

fn CycleStages.ends_unloaded(self) -> Bool { @unloading[@unloading.size - 1].load_kn == 0 }

fn CycleStages.stays_below_stop(self, limits: Limits) -> Bool {
  @loading.all(stage => stage.load_kn + limits.load_tolerance_kn < limits.stop_at_load_kn)
}

// Whether no reading could be on target for both loads.
fn are_apart(lower: Load, higher: Load, limits: Limits) -> Bool {
  higher - lower > limits.load_tolerance_kn * 2
}

// Rounds to the nearest 0.1 kN.
fn load_from(pressure: Pressure, jack: Calibration) -> Kn {
  Kn.units((pressure.units * jack.units + 500) / 1_000)
}

pub fn Plan.load_at(self, pressure: Pressure) -> Kn {
  claim (result.units * 1_000 - pressure.units * @jack_kn_per_bar.units).abs() <= 500

  load_from(pressure, @jack_kn_per_bar)
}

// The pressure to pump to, to the nearest 0.1 bar.
pub fn Plan.pressure_for(self, load: Load) -> Bar {
  claim 2 * (result.units * @jack_kn_per_bar.units - load.units * 1_000).abs()
    <= @jack_kn_per_bar.units

  Bar.units((load.units * 1_000 + @jack_kn_per_bar.units / 2) / @jack_kn_per_bar.units)
}

pub fn Limits.is_on_target(self, load: Kn, target: Load) -> Bool {
  target - @load_tolerance_kn <= load <= target + @load_tolerance_kn
}

pub fn Plan.stage_count(self) -> Size {
  claim result == staging.stage_count(self)

  @cycles().stage_count()
}

// Stages are counted from 0, through each cycle's loading ones and then its unloading ones.
pub fn Plan.stage(self, index: Size) -> Stage {
  require index < @stage_count()
  claim staging.stage_at(self, index) == result

  cycles = @cycles()
  var left = index
  for i in 0..cycles.count() {
    invariant staging.stage_at(self, index) == staging.stage_in(staging.cycles_of(self)[i..], left)

    cycle = cycles.at(i)
    if left < cycle.count() { return cycle.at(left) }
    left -= cycle.count()
  }

  panic("every stage is in a cycle")
}

pub fn Plan.is_loading(self, index: Size) -> Bool {
  claim result == staging.is_loading(self, index)

  index == 0 or (index < @stage_count() and @stage(index).load_kn > @stage(index - 1).load_kn)
}

// The cycle that a stage is in, counted from 1. Only a cycle's last stage is at no load.
pub fn Plan.cycle_of(self, index: Size) -> Int {
  require index < @stage_count()

  var cycle = 1
  for earlier in 0..index {
    if @stage(earlier).load_kn == 0 { cycle += 1 }
  }

  cycle
}

// The no-load stage that ends this stage's cycle.
pub fn Plan.cycle_end(self, index: Size) -> Size {
  require index < @stage_count()
  claim result == staging.cycle_end(self, index)

  var end = index
  while @stage(end).load_kn > 0 { end += 1 }
  end
}
