// When a reading is due.
import ../plan { Schedule }
import ../session { Hold, Session }
import ./staging { stage_at }

// About 9,000 years, in microseconds. Much beyond that, adding to a time clamps it.
pub const far_future = 1 << 58

// Whether the plan asks for a reading this many microseconds into a hold.
spec fn is_reading_time(schedule: Schedule, time: Int) -> Bool {
  past_list = time - (schedule.at_seconds.last() else 0) * 1_000_000
  if past_list > 0 {
    return past_list % (schedule.then_every_seconds * 1_000_000) == 0
  }

  any seconds in schedule.at_seconds { time == seconds * 1_000_000 }
}

// Whether that's a reading time which a reading at `elapsed` was too early for.
spec fn is_still_owed(schedule: Schedule, elapsed: Int, time: Int) -> Bool {
  is_reading_time(schedule, time) and time - elapsed > schedule.grace_seconds * 1_000_000
}

pub spec fn is_next_time(schedule: Schedule, elapsed: Int, next: Int) -> Bool {
  is_still_owed(schedule, elapsed, next)
    and every time in elapsed..next { not is_still_owed(schedule, elapsed, time) }
}

// `due` is the next reading time, or the end of the minimum hold if that comes sooner.
pub spec fn is_due(session: Session, hold: Hold, due: Moment) -> Bool {
  stage = stage_at(session.plan, session.stage) else return false
  (schedule, minimum) = (session.plan.readings, stage.min_hold_seconds * 1_000_000)
  (elapsed, next) =
    (hold.last_read.micros() - hold.since.micros(), due.micros() - hold.since.micros())
  (is_still_owed(schedule, elapsed, next) or (next == minimum and next > elapsed))
    and not (elapsed < minimum < next)
    and every time in elapsed..next { not is_still_owed(schedule, elapsed, time) }
}
