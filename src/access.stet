// Who may do what. Handlers look inside rows only through these functions.
import error
import server/private_rows
import ./state { PileTest, State }

// Someone else's test gets 404, as if it didn't exist.
pub fn pile_test(state: State, member: Str, id: Str) -> PileTest {
  stored = error.found(state.tests.get(id))
  error.found(stored.read(private_rows.read_as(member)))
}
