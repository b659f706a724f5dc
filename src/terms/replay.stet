// Where a record's actions left the gauges, from which the report finds its maximum.
import ../events { Action }
import ../session { Session }
import ./agreement { rounded_mean }

// What a gauge's dial shows, and how far the pile has sunk under it, in microns.
pub spec data Position { dial: Int, sunk: Int }

// Where these actions leave one gauge. A session refuses any that lacks the gauge's dial.
pub spec fn position_after(actions: [Action], name: Text) -> Position {
  latest = actions.last() else return Position { dial: 0, sunk: 0 }
  was = position_after(actions[..actions.size - 1], name)
  match latest {
    :start(zero) if zero.dials_mm.get(name) is some(dial) => Position { dial: dial.units, sunk: 0 }
    :reading(reading) if reading.dials_mm.get(name) is some(dial) => Position {
      dial: dial.units,
      sunk: was.sunk + dial.units - was.dial,
    }
    :reset(reset) if reset.gauge == name => Position {
      dial: reset.after_mm.units,
      sunk: was.sunk + reset.before_mm.units - was.dial,
    }
    else => was
  }
}

// What each gauge that the session still uses had measured after these actions, in microns.
pub spec fn measured(session: Session, actions: [Action]) -> [Int] {
  session.gauges.map(gauge => position_after(actions, gauge.name).sunk)
}

pub spec fn mean_after(session: Session, actions: [Action]) -> Int {
  rounded_mean(measured(session, actions).sum(), session.gauges.size)
}

pub spec fn agreed_after(session: Session, actions: [Action]) -> Bool {
  every one in measured(session, actions) {
    every other in measured(session, actions) {
      one - other <= session.plan.limits.gauge_tolerance_mm.units
    }
  }
}
