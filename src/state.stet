// The stored data, and the rules that every change to it follows.
import server/private_rows { Private }
import server/saved_state { Tx }
import server/store
import ./events { Entry }
import ./session { Session }

pub type Title = Text where 1 <= it.size <= 200

pub data PileTest { title: Title, session: Session }

pub data Seat { name: Text }
pub data CrewIndexes { member: store.Index<Text> }

pub CrewIndexes is store.Indexes<(Text, Text), Private<Seat>> {
  fn add_keys(edit self, key: (Text, Text), _seat: Private<Seat>) { @member.add(key.1) }
}

pub type State {
  // By id. A row's owner is the test's engineer.
  pub tests: store.Table<Text, Private<PileTest>> = store.Table(),

  // By test and position, with the same owner as the test.
  pub record: store.Table<(Text, Int), Private<Entry>> = store.Table(),

  // By test and member, with the same owner as the test. The engineer has a seat too.
  pub crew: store.Table<(Text, Text), Private<Seat>, store.InMemory, CrewIndexes> = store.Table(),
}

pub State is store.Tables

fn State.engineer(self, id: Str) -> Text? { @tests.get(id)?.owner }

pub const database = saved_state.Database<State>.new()

pub State is saved_state.Stored {
  keeps_members = true

  fn rules(before: State, after: State, edit tx: Tx) {
    State { tests, record, crew } = after  // A new table won't compile until it's listed here.

    true_owner = tests.all_new_values(before.tests, row => row.owner, id => id == tx.user_id)
    tx.guard_rule("a test belongs to the engineer who planned it", true_owner)

    by_crew = tests.all_changes(before.tests, (id, was, _) => {
      was is none or before.crew.has((id, tx.user_id))
    }) and record.all_changes(before.record, ((id, _), _, _) => before.crew.has((id, tx.user_id)))

    tx.guard_rule("only its crew can change a test or its record", by_crew)

    by_engineer = crew.all_changes(before.crew, ((id, _), _, _) => after.engineer(id) == tx.user_id)
    tx.guard_rule("only its engineer can choose a test's crew", by_engineer)

    tx.guard_rule("the record is never rewritten", record.all_old_rows(before.record, _ => false))

    is_recorded = tests.all_changes(before.tests, (id, was, _) => {
      was is none or record.count_under(id) > before.record.count_under(id)
    })

    tx.guard_rule("every change to a test is on its record", is_recorded)
  }
}
