// Who may do what. Handlers look inside rows only through these functions.
import error
import server/http
import server/private_rows { Private, Reader }
import server/saved_state { Tx }
import ./events { Action, Entry }
import ./state { Crews, PileTest, Records, Seat, State }
import ./terms/storage { entry_in, is_crew, is_engineer, seat_in, test_in }

// Someone's right to use one test. Its reader would open the engineer's other tests too, so its
// methods find the rows themselves.
pub check Pass { pub readonly id: Text, reader: Reader }

pub fn to_read(state: State, caller: http.SignedIn<Text>, id: Str) -> Pass {
  claim succeeds == is_crew(state, id, caller.id)
  claim if succeeds { result.id == id }
  claim if succeeds {
    state.tests.row(id) is some(stored)
      and identical(result.reader, private_rows.read_as(stored.owner))
  }

  admit(state, caller.id, id)
}

pub fn to_write(state: State, tx: Tx, id: Str) -> Pass {
  claim succeeds == is_crew(state, id, tx.user_id)
  claim if succeeds { result.id == id }

  admit(state, tx.user_id, id)
}

pub fn to_manage(state: State, tx: Tx, id: Str) -> Pass {
  claim if succeeds {
    state.tests.row(id) is some(stored) and stored.owner == tx.user_id
  }

  pass = to_write(state, tx, id)
  if pass.engineer() != tx.user_id {
    fail error.forbidden("only the test's engineer may do that", code: "not_engineer")
  }

  pass
}

// Any of the crew may take readings, see to the gauges and stop the test.
pub fn to_act(state: State, tx: Tx, id: Str, action: Action) -> Pass {
  claim succeeds
    == (is_crew(state, id, tx.user_id)
      and (action is not :limit_change(_) or is_engineer(state, id, tx.user_id)))
  claim if succeeds { result.id == id }

  if action is :limit_change(_) { to_manage(state, tx, id) } else { to_write(state, tx, id) }
}

// Another crew's test gets 404, as if it didn't exist.
fn admit(state: State, member: Str, id: Str) -> Pass {
  if not state.crew.has((id, member)) { fail error.not_found() }
  stored = state.tests.get(id) else panic("a crew is stored with its test")
  Pass { id, reader: private_rows.read_as(stored.owner) }
}

pub fn Pass.engineer(self) -> Str { @reader.owner }

pub fn Pass.pile_test(self, state: State) -> PileTest {
  claim identical(test_in(state, @id), some(result))

  @open(state.tests.get(@id) else panic("a pass is only made for a stored test"))
}

// Each member's id and seat.
pub fn Pass.seats(self, crews: Crews) -> List<(Text, Seat)> {
  claim every (member, seat) in result { seat_in(crews, @id, member) == seat }

  crews.all().under(@id).to_list().map((((_, member), stored)) => (member, @open(stored)))
}

// Every action on the record, oldest first.
pub fn Pass.actions(self, records: Records) -> List<Action> {
  claim identical(result[..], storage.actions_in(records, @id))
  claim result.size == records.count_in(:under(@id))
  claim every position, action in result {
    entry_in(records, (@id, position)) is some(entry) and identical(entry.action, action)
  }

  var actions = List<Action>()
  for position in 0..records.count_under(@id) {
    invariant identical(actions[..], storage.first_actions(records, @id, position))

    actions.push(@entry(records, position).action)
  }

  actions
}

// Positions on a record are counted from 0.
pub fn Pass.entry(self, records: Records, position: Int) -> Entry {
  claim identical(entry_in(records, (@id, position)), some(result))

  @open(records.get((@id, position)) else panic("a record has no gaps"))
}

fn Pass.open<T: Copy + Owned>(self, stored: Private<T>) -> T {
  stored.read(@reader) else panic("all of a test's rows belong to its engineer")
}

pub fn name_in(tx: Tx) -> Text {
  tx.members.get(tx.user_id)?.name else panic("accounts are never removed")
}
