// What's stored, and how a saved test and its record change together.
import server/private_rows { Private }
import ../events { Action, Departure, Entry }
import ../session { Session }
import ../state { Crews, PileTest, Records, Seat, State }
import ./agreement { rounded_mean }
import ./departing
import ./rules

pub spec fn test_in(state: State, id: Str) -> PileTest? {
  row = try state.tests.row(id)
  row.read(private_rows.read_as(row.owner))
}

pub spec fn entry_in(records: Records, key: (Text, Int)) -> Entry? {
  row = try records.row(key)
  row.read(private_rows.read_as(row.owner))
}

pub spec fn departs(records: Records, id: Str, position: Int) -> Bool {
  entry_in(records, (id, position)) is some(entry) and not entry.departures.is_empty()
}

pub spec fn actions_in(records: Records, id: Str) -> [Action] {
  first_actions(records, id, records.count_in(:under(id)))
}

pub spec fn first_actions(records: Records, id: Str, count: Int) -> [Action] {
  if count <= 0 { return [] }
  latest = entry_in(records, (id, count - 1)) else return []
  first_actions(records, id, count - 1) + [latest.action]
}

pub spec fn seat_in(crews: Crews, id: Str, member: Str) -> Seat? {
  row = try crews.row((id, member))
  row.read(private_rows.read_as(row.owner))
}

pub spec fn record_size(state: State, id: Str) -> Int { state.record.count_in(:under(id)) }

pub spec fn new_entry(before: State, after: State, id: Str, position: Int) -> Entry? {
  if before.record.row((id, position)) is none {
    entry_in(after.record, (id, position))
  } else {
    none
  }
}

pub spec fn is_crew(state: State, id: Str, member: Str) -> Bool {
  state.crew.row((id, member)) is not none
}

pub spec fn is_engineer(state: State, id: Str, member: Str) -> Bool {
  state.tests.row(id) is some(stored) and stored.owner == member
}

// A claim can't call `apply` itself, since that edits the session.
fn applied(session: Session, action: Action, now: Moment) -> (Session, List<Departure>)? {
  var next = copy session
  departures = next.apply(action, now) catch _ { return none }
  (next, departures)
}

// The session and the entry's departures are just what `Session.apply` makes of the entry's action.
pub spec fn is_applied(before: Session, after: Session, entry: Entry, now: Moment) -> Bool {
  opaque

  (next, departures) = applied(before, entry.action, now) else return false
  identical(after, next) and entry.departures == departures
}

// The step keeps the rules about a session, and the entry is a true account of it. `State.rules`
// asks for this and not for `is_applied`, which the prover can't follow there.
pub spec fn is_sound_step(before: Session, after: Session, entry: Entry, now: Moment) -> Bool {
  opaque

  total = after.gauges.sum(gauge => gauge.settlement.units)
  rules.is_expected(before, entry.action)
    and rules.about_progress(before, after, entry.action, now)
    and rules.about_measuring(before, after, entry.action)
    and rules.about_loading(before, after, entry.action)
    and rules.about_stopping(before, after, entry.action)
    and rules.about_unloading(before, after, entry.action)
    and departing.are_all_that_occurred(entry.departures, before, after, entry.action)
    and entry.at == after.clock
    and (entry.stage else 0) == (if before.is_started { before.stage + 1 } else { 0 })
    and entry.load_kn == after.load
    and entry.settlement_mm.units == rounded_mean(total, after.gauges.size)
}

// A test begins as just its plan, and only changes along with a new entry.
pub spec fn changes_by_entries(before: State, after: State, id: Str) -> Bool {
  now = test_in(after, id) else return true
  was = test_in(before, id) else return identical(now.session, Session(now.session.plan))
  identical(now, was) or new_entry(before, after, id, record_size(before, id)) is not none
}

// A new entry comes last on its record, and is the step that its test took in this change.
pub spec fn is_true_entry(
  before: State,
  after: State,
  id: Str,
  position: Int,
  time: Moment,
) -> Bool {
  entry = new_entry(before, after, id, position) else return true
  (some(was), some(now)) = (test_in(before, id), test_in(after, id)) else return false
  position == record_size(before, id) and is_sound_step(was.session, now.session, entry, time)
}
