// The stored data, and the rules that every change to it follows.
import server/private_rows { Private }
import server/saved_state { Tx }
import server/store
import ./events { Entry }
import ./session { Session }
import ./terms/limit_changes
import ./terms/storage

pub type Title = Text where 1 <= it.size <= 200

pub data PileTest { title: Title, session: Session }

pub data TestIndexes { engineer: store.Index<Text> }

pub TestIndexes is store.Indexes<Text, Private<PileTest>> {
  fn add_keys(edit self, _id: Text, stored: Private<PileTest>) { @engineer.add(stored.owner) }
}

pub data Seat { name: Text }
pub data CrewIndexes { member: store.Index<Text> }

pub CrewIndexes is store.Indexes<(Text, Text), Private<Seat>> {
  fn add_keys(edit self, key: (Text, Text), _seat: Private<Seat>) { @member.add(key.1) }
}

// The tables that an action writes are on disk, so they can still grow when memory is full. A stop
// also needs memory to work in, and src/room.stet keeps that free by limiting the rest.
pub type State {
  // By id. A row's owner is the test's engineer.
  pub tests: store.Table<Text, Private<PileTest>, store.OnDisk, TestIndexes> = store.Table(),

  // By test and position, with the same owner as the test.
  pub record: store.Table<(Text, Int), Private<Entry>, store.OnDisk> = store.Table(),

  // By test and member, with the same owner as the test. The engineer has a seat too.
  pub crew: store.Table<(Text, Text), Private<Seat>, store.InMemory, CrewIndexes> = store.Table(),
}

pub State is store.Tables

// For functions that take one table. State spells these out, as its recorded layout does.
pub type Records = store.Table<(Text, Int), Private<Entry>, store.OnDisk>
pub type Crews = store.Table<(Text, Text), Private<Seat>, store.InMemory, CrewIndexes>

fn State.engineer(self, id: Str) -> Text? { @tests.get(id)?.owner }

pub const database = saved_state.Database<State>.new()

pub State is saved_state.Stored {
  keeps_members = true

  fn rules(before: State, after: State, edit tx: Tx) {
    State { tests, record, crew } = after  // A new table won't compile until it's listed here.

    true_owner = tests.all_new_values(before.tests, row => row.owner, id => id == tx.user_id)
    kept_true_owner = tx.keeps_rule("a test belongs to the engineer who planned it", true_owner)
    proved require kept_true_owner

    by_crew = tests.all_changes(before.tests, (id, was, _) => {
      was is none or before.crew.has((id, tx.user_id))
    }) and record.all_changes(before.record, ((id, _), _, _) => before.crew.has((id, tx.user_id)))

    kept_by_crew = tx.keeps_rule("only its crew can change a test or its record", by_crew)
    proved require kept_by_crew

    by_engineer = crew.all_changes(before.crew, ((id, _), _, _) => {
      (after.engineer(id) else before.engineer(id)) == tx.user_id
    })

    kept_by_engineer = tx.keeps_rule("only its engineer can choose a test's crew", by_engineer)
    proved require kept_by_engineer

    only_added =
      record.all_changes(before.record, ((id, _), was, _) => was is none or not tests.has(id))
    kept_only_added =
      tx.keeps_rule("the record is never rewritten, and is only deleted with its test", only_added)
    proved require kept_only_added

    deleted_whole = tests.all_changes(before.tests, (id, _, now) => {
      now is not none
        or (before.engineer(id) == tx.user_id
          and record.count_under(id) == 0
          and crew.count_under(id) == 0)
    })

    kept_deleted_whole =
      tx.keeps_rule("only its engineer can delete a test, and nothing of it is left", deleted_whole)
    proved require kept_deleted_whole

    is_recorded = tests.all_changes(before.tests, (id, was, now) => {
      was is none or now is none or record.count_under(id) > before.record.count_under(id)
    })

    kept_recorded = tx.keeps_rule("every change to a test is on its record", is_recorded)
    proved require kept_recorded

    // These carry the claims on `Session.apply` over to what's saved. They're only proved, since
    // checking them here would take each step twice.
    proved require every id: Text { storage.changes_by_entries(before, after, id) }
    proved require every id: Text {
      every position: Int { storage.is_true_entry(before, after, id, position, tx.now) }
    }

    // So are these, since a rule that runs can't look inside a test.
    proved require every id: Text {
      limit_changes.is_left_to_engineer(before, after, id, tx.user_id)
    }

    proved require every id: Text { limit_changes.moves_as_recorded(before, after, id) }

    few_tests = tests.count_by(it => it.engineer, tx.user_id) <= 200
    tx.guard_rule(
      "an engineer has at most 200 tests",
      few_tests,
      message: "You have too many tests.",
    )

    small_crew = crew.all_changes(before.crew, ((id, _), _, _) => crew.count_under(id) <= 50)
    tx.guard_rule("a crew has at most 50 members", small_crew, message: "The crew is full.")
  }
}
