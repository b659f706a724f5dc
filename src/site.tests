// A crew that works through the sample plan, for tests.
import ./events { Action, Departure, Dials, Reading, Zero }
import ./samples
import ./session { Session }
import ./units { Dial, Pressure }

pub data Site { session: Session, now: Moment, actions: List<Action> = [] }

pub fn dials(a: Dial, b: Dial, c: Dial) -> Dials { Map.of_pairs([("a", a), ("b", b), ("c", c)]) }

pub fn zeroed_at(shown: Dials) -> Site {
  var site = Site { session: Session(samples.plan()), now: Moment.from_seconds(1_800_000_000) }
  _ = site.act(0s, :start(Zero { dials_mm: shown }))
  site
}

// The gauges are zeroed at 0, so a dial shows its settlement until it's reset.
pub fn started() -> Site { zeroed_at(dials(0, 0, 0)) }

// A test whose earlier stages went to plan, with the pile 1 mm deeper at each.
pub fn at_stage(stage: Size) -> Site {
  var site = started(), dial: Dial = 0
  for _ in 0..stage {
    dial += 1
    site.complete_stage(dial)
  }

  site
}

pub fn Site.act(edit self, after: Duration, action: Action) -> List<Departure> {
  @now += after
  departures = @session.apply(action, @now)
  @actions.push(action)
  departures
}

pub fn Site.read_each(edit self, after: Duration, bar: Pressure, shown: Dials) -> List<Departure> {
  @act(after, :reading(Reading { pressure_bar: bar, dials_mm: shown }))
}

pub fn Site.read(edit self, after: Duration, bar: Pressure, dial: Dial) -> List<Departure> {
  @read_each(after, bar, dials(dial, dial, dial))
}

// Reads a pile that doesn't move, at the planned times, until the stage ends.
pub fn Site.complete_stage(edit self, dial: Dial) {
  stage = @session.stage
  bar = @session.plan.pressure_for(@session.target().load_kn)
  for gap in [60s, 120s, 180s, 300s, 600s, 600s, 600s, 600s, 600s] {
    _ = @read(gap, bar, dial)
    if @session.stage != stage { return }
  }

  panic("the stage didn't end")
}
