// Proves what someone outside a test's crew is told. Nothing calls this code. It covers the
// functions that the handlers pass their inputs to, so give each new route a case here.
import error
import server/http { Response, SignedIn }
import server/private_rows { Private }
import server/saved_state { Tx }
import ./crew
import ./events { Action }
import ./field
import ./planning
import ./results
import ./saving
import ./state { PileTest, State }

// The routes under /tests/:id.
pub type Read =
  | plan
  | crew
  | prompt(Moment)
  | report
  | entries(paging: results.Paging, only_departures: Bool)

pub type Write =
  | act(Action)
  | add_to_crew(name: Text, max_seats: Int)
  | remove_from_crew(Text)
  | delete

type Outcome = replied(Response) | refused(error.Error)

fn outcome_of_read(state: State, caller: SignedIn<Text>, id: Str, asked: Read) -> Outcome {
  response = match asked {
    :plan => http.json_of(200, planning.plan_of(state, caller, id))
    :crew => http.json_of(200, crew.crew_of(state, caller, id))
    :prompt(now) => http.json_of(200, field.prompt_of(state, caller, id, now))
    :report => http.json_of(200, results.report_of(state, caller, id))
    :entries(paging, only_departures) =>
      http.json_of(200, results.entries_of(state, caller, id, paging, only_departures))
  } catch refusal {
    return :refused(refusal)
  }

  :replied(response)
}

fn outcome_of_write(edit state: State, edit tx: Tx, id: Str, asked: Write) -> Outcome {
  response = match asked {
    :act(action) => http.json_of(200, saving.save_action(edit state, edit tx, id, action))
    :add_to_crew(name, max_seats) => crew.add_to_crew(edit state, tx, id, name, max_seats)
    :remove_from_crew(name) => crew.remove_from_crew(edit state, edit tx, id, name)
    :delete => planning.delete_test(edit state, tx, id)
  } catch refusal {
    return :refused(refusal)
  }

  :replied(response)
}

fn outcome_of_list(state: State, caller: SignedIn<Text>, paging: planning.Paging) -> Outcome {
  page = planning.tests_of(state, caller, paging) catch refusal { return :refused(refusal) }
  :replied(http.json_of(200, page))
}

// Whatever is stored, and whether or not the test exists, an outsider gets the same 404.
pub fn outsider_cannot_read(
  state: State,
  caller: SignedIn<Text>,
  id: Str,
  asked: Read,
) -> ProofOnly<Bool> fails nothing {
  claim result

  if state.crew.has((id, caller.id)) { return proof_only(true) }
  (outcome, missing) = (outcome_of_read(state, caller, id, asked), error.not_found())
  proof_only(outcome is :refused(refusal) and identical(refusal, missing))
}

pub fn outsider_cannot_write(
  edit state: State,
  edit tx: Tx,
  id: Str,
  asked: Write,
) -> ProofOnly<Bool> fails nothing {
  claim result

  if state.crew.has((id, tx.user_id)) { return proof_only(true) }
  (outcome, missing) = (outcome_of_write(edit state, edit tx, id, asked), error.not_found())
  proof_only(outcome is :refused(refusal) and identical(refusal, missing))
}

fn set_test(edit state: State, id: Str, row: Private<PileTest>?) {
  if row is some(stored) { state.tests.put(id, stored) } else { state.tests.remove(id) }
}

// A test's title, plan and session make no difference to what an outsider reads of any other test.
pub fn hidden_test_changes_no_read(
  edit state: State,
  caller: SignedIn<Text>,
  hidden_id: Str,
  other_row: Private<PileTest>?,
  id: Str,
  asked: Read,
) -> ProofOnly<Bool> fails nothing {
  claim result

  if state.crew.has((hidden_id, caller.id)) { return proof_only(true) }
  before = outcome_of_read(state, caller, id, asked)
  set_test(edit state, hidden_id, other_row)
  after = outcome_of_read(state, caller, id, asked)
  proof_only(identical(before, after))
}

pub fn hidden_test_changes_no_list(
  edit state: State,
  caller: SignedIn<Text>,
  hidden_id: Str,
  other_row: Private<PileTest>?,
  paging: planning.Paging,
) -> ProofOnly<Bool> fails nothing {
  claim result

  if state.crew.has((hidden_id, caller.id)) { return proof_only(true) }
  before = outcome_of_list(state, caller, paging)
  set_test(edit state, hidden_id, other_row)
  after = outcome_of_list(state, caller, paging)
  proof_only(identical(before, after))
}
