// These tests break each rule in `State.rules` on purpose. The routes never do, so nothing else
// would notice if a rule were weakened or removed.
import ./samples

fn is_allowed(user_id: Str, make_edit: fn(edit State)) -> Bool {
  before = State {}
  var after = copy before, tx = saved_state.fake_tx(user_id, Moment.epoch())
  make_edit(edit after)
  saved_state.run_rules(before, after, edit tx)
  tx.broken_rule is none
}

test "a test belongs to the engineer who planned it" {
  row = Private("ann", PileTest { title: "P1", plan: samples.plan() })
  expect is_allowed("ann", state => state.tests.insert("t", row))
  expect not is_allowed("bo", state => state.tests.insert("t", row))
}
