// Who may do what. Handlers look inside rows only through these functions.
import error
import server/http
import server/private_rows { Private, Reader }
import server/saved_state { Tx }
import ./state { PileTest, State }

// Someone's right to use one test.
pub check Pass { pub readonly id: Text, reader: Reader }

pub fn to_read(state: State, caller: http.SignedIn<Text>, id: Str) -> Pass {
  claim if succeeds {
    result.id == id and state.crew.row((id, caller.id)) is not none
  }

  admit(state, caller.id, id)
}

// Any of the crew may take readings, see to the gauges and stop the test.
pub fn to_write(state: State, tx: Tx, id: Str) -> Pass {
  claim if succeeds {
    result.id == id and state.crew.row((id, tx.user_id)) is not none
  }

  admit(state, tx.user_id, id)
}

pub fn to_manage(state: State, tx: Tx, id: Str) -> Pass {
  claim if succeeds {
    state.tests.row(id) is some(stored) and stored.owner == tx.user_id
  }

  pass = to_write(state, tx, id)
  if pass.engineer() != tx.user_id {
    fail error.forbidden("only the test's engineer may do that", code: "not_engineer")
  }

  pass
}

// Another crew's test gets 404, as if it didn't exist.
fn admit(state: State, member: Str, id: Str) -> Pass {
  if not state.crew.has((id, member)) { fail error.not_found() }
  stored = state.tests.get(id) else panic("a crew is stored with its test")
  Pass { id, reader: private_rows.read_as(stored.owner) }
}

pub fn Pass.engineer(self) -> Str { @reader.owner }

pub fn Pass.pile_test(self, state: State) -> PileTest {
  @open(state.tests.get(@id) else panic("a pass is only made for a stored test"))
}

pub fn Pass.open<T: Copy + Owned>(self, stored: Private<T>) -> T {
  stored.read(@reader) else panic("all of a test's rows belong to its engineer")
}

pub fn name_in(tx: Tx) -> Text {
  tx.members.get(tx.user_id)?.name else panic("accounts are never removed")
}
