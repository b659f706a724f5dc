// These tests break each rule in `State.rules` on purpose. The routes never do, so nothing else
// would notice if a rule were weakened or removed.
import ./events { Zero }
import ./samples

fn pile_test(engineer: Str, title: Title) -> Private<PileTest> {
  Private(engineer, PileTest { title, session: Session(samples.plan()) })
}

fn entry(by: Str) -> Private<Entry> {
  Private("ann", Entry {
    at: Moment.epoch(),
    by,
    stage: none,
    action: :start(Zero { dials_mm: Map() }),
    load_kn: 0,
    settlement_mm: 0,
    departures: [],
  })
}

fn seat(name: Str) -> Private<Seat> { Private("ann", Seat { name }) }

// Whether the rules let `user_id` make this edit, when Ann has a test "t" with one entry,
// and Cy is its technician.
fn is_allowed(user_id: Str, make_edit: fn(edit State)) -> Bool {
  var before = State {}
  before.tests.insert("t", pile_test("ann", "P1"))
  before.record.insert(("t", 0), entry("ann"))
  for name in ["ann", "cy"] { before.crew.insert(("t", name), seat(name)) }
  var after = copy before, tx = saved_state.fake_tx(user_id, Moment.epoch())
  make_edit(edit after)
  saved_state.run_rules(before, after, edit tx)
  tx.broken_rule is none
}

test "a test belongs to the engineer who planned it" {
  expect is_allowed("ann", state => state.tests.insert("u", pile_test("ann", "P2")))
  expect not is_allowed("bo", state => state.tests.insert("u", pile_test("ann", "P2")))
}

test "the record is never rewritten" {
  expect is_allowed("ann", state => state.record.insert(("t", 1), entry("ann")))
  expect not is_allowed("ann", state => state.record.put(("t", 0), entry("bo")))
  expect not is_allowed("ann", state => state.record.remove(("t", 0)))
}

test "every change to a test is on its record" {
  expect not is_allowed("ann", state => state.tests.put("t", pile_test("ann", "P2")))
  expect is_allowed("ann", state => {
    state.tests.put("t", pile_test("ann", "P2"))
    state.record.insert(("t", 1), entry("ann"))
  })
}

test "only its crew can change a test or its record" {
  expect is_allowed("cy", state => state.record.insert(("t", 1), entry("cy")))
  expect not is_allowed("bo", state => state.record.insert(("t", 1), entry("bo")))
}

test "only its engineer can choose a test's crew" {
  expect is_allowed("ann", state => state.crew.insert(("t", "bo"), seat("bo")))
  expect not is_allowed("cy", state => state.crew.insert(("t", "bo"), seat("bo")))
  expect not is_allowed("cy", state => state.crew.remove(("t", "ann")))
}

fn delete_test(edit state: State) {
  state.tests.remove("t")
  state.record.remove(("t", 0))
  for name in ["ann", "cy"] { state.crew.remove(("t", name)) }
}

test "only its engineer can delete a test, and nothing of it is left" {
  expect is_allowed("ann", state => delete_test(edit state))
  expect not is_allowed("cy", state => delete_test(edit state))
  expect not is_allowed("ann", state => state.tests.remove("t"))
}

test "an engineer has at most 200 tests, and a crew at most 50 members" {
  row = pile_test("ann", "P2")
  expect is_allowed("ann", state => for i in 1..200 { state.tests.insert("{i}", row) })
  expect not is_allowed("ann", state => for i in 1..201 { state.tests.insert("{i}", row) })
  expect is_allowed("ann", state => for i in 2..50 { state.crew.insert(("t", "{i}"), seat("x")) })
  expect not is_allowed(
    "ann",
    state => for i in 2..51 { state.crew.insert(("t", "{i}"), seat("x")) },
  )
}
