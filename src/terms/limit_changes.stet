// Changes to the settlement limit: what makes one, who may, and that each is on the record.
import ../events { Action }
import ../session { Session }
import ../state { State }
import ../units { Mm }
import ./stopping { limit_in_force, must_go_down }
import ./storage { entry_in, is_engineer, record_size, test_in }

// A change sets the settlement limit to its figure, and any other action leaves it alone.
pub spec fn follows_limit_changes(before: Session, after: Session, action: Action) -> Bool {
  :limit_change(change) = action else return limit_in_force(after) == limit_in_force(before)
  limit_in_force(after) == change.stop_at_settlement_mm
}

// Short of a stop or a newly reached limit, a change of limit leaves the stage, its hold and the
// table as they were.
pub spec fn changes_only_limit(before: Session, after: Session, action: Action) -> Bool {
  if action is not :limit_change(_) or must_go_down(before, after, action) { return true }
  after.stage == before.stage
    and after.hold == before.hold
    and after.is_stopped == before.is_stopped
    and identical(after.ended, before.ended)
}

// Only a test's engineer moves its limit.
pub spec fn is_left_to_engineer(before: State, after: State, id: Str, member: Str) -> Bool {
  (some(was), some(now)) = (test_in(before, id), test_in(after, id)) else return true
  is_engineer(before, id, member) or limit_in_force(now.session) == limit_in_force(was.session)
}

// The limit in force is that of the last change on the record, or the plan's if there's none.
pub spec fn is_as_recorded(state: State, id: Text) -> Bool {
  saved = test_in(state, id) else return record_size(state, id) == 0
  planned: Mm = saved.session.plan.limits.stop_at_settlement_mm
  limit_in_force(saved.session) == (last_set(state, id, record_size(state, id)) else planned)
}

// The figure of the last change of limit among a record's first `count` entries.
spec fn last_set(state: State, id: Text, count: Int) -> Mm? {
  if count <= 0 { return none }
  set_at(state, id, count - 1) else last_set(state, id, count - 1)
}

spec fn set_at(state: State, id: Text, position: Int) -> Mm? {
  if not (0 <= position <= Int.max_value()) { return none }  // No entry has such a key.
  entry = try entry_in(state.record, (id, position))
  if entry.action is :limit_change(change) { change.stop_at_settlement_mm } else { none }
}

// A write adds at most one entry to a test's record, and the limit only moves as that entry says.
// `State.rules` asks for this, so by the two lemmas below, `is_as_recorded` always holds.
pub spec fn moves_as_recorded(before: State, after: State, id: Text) -> Bool {
  (size, added) = (record_size(before, id), record_size(after, id) - record_size(before, id))
  match (test_in(before, id), test_in(after, id)) {
    (none, none) => added <= 0
    (none, some(now)) => added == 0 and now.session.changed_limit is none
    (some(_), none) => record_size(after, id) == 0
    (some(was), some(now)) => {
      (from, to) = (limit_in_force(was.session), limit_in_force(now.session))
      now.session.plan == was.session.plan
        and begin_alike(before, after, id, size)
        and if added == 0 {
          to == from
        } else {
          added == 1 and to == (set_at(after, id, size) else from)
        }
    }
  }
}

spec fn begin_alike(before: State, after: State, id: Text, count: Int) -> Bool {
  every position in 0..count { set_at(after, id, position) == set_at(before, id, position) }
}

pub proof fn starts_as_recorded(id: Text) { claim is_as_recorded(State {}, id) }

pub proof fn stays_as_recorded(before: State, after: State, id: Text) {
  require is_as_recorded(before, id) and moves_as_recorded(before, after, id)
  claim is_as_recorded(after, id)
}
