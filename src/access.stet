// Who may do what. Handlers look inside rows only through these functions.
import error
import server/http
import server/private_rows { Private, Reader }
import server/saved_state { Tx }
import ./events { Entry }
import ./state { PileTest, State }

// Someone's right to use one test.
pub check Pass { pub readonly id: Text, reader: Reader }

pub fn to_read(state: State, caller: http.SignedIn<Text>, id: Str) -> Pass {
  admit(state, caller.id, id)
}

pub fn to_write(state: State, tx: Tx, id: Str) -> Pass { admit(state, tx.user_id, id) }

// Someone else's test gets 404, as if it didn't exist.
fn admit(state: State, member: Str, id: Str) -> Pass {
  stored = error.found(state.tests.get(id))
  if stored.owner != member { fail error.not_found() }
  Pass { id, reader: private_rows.read_as(stored.owner) }
}

pub fn Pass.engineer(self) -> Str { @reader.owner }

pub fn Pass.pile_test(self, state: State) -> PileTest {
  state.tests.get(@id)?.read(@reader) else panic("a pass is only made for a stored test")
}

pub fn Pass.entry(self, stored: Private<Entry>) -> Entry {
  stored.read(@reader) else panic("an entry has the same owner as its test")
}
