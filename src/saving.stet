// Saves an action at the pile: the session takes it, and it goes on the record.
import json { Json }
import server/private_rows { Private }
import server/saved_state { Tx }
import ./access
import ./events { Action, Departure, Entry }
import ./prompt { Prompt }
import ./refusals
import ./session { Session }
import ./state { State }
import ./terms/rules
import ./terms/steps
import ./terms/stopping
import ./terms/storage

pub data ActionResponse is Json { prompt: Prompt, departures: List<Departure> }

// The session and its record are saved in one change, so neither can get ahead of the other.
pub fn save_action(edit state: State, edit tx: Tx, id: Str, action: Action) -> ActionResponse {
  // Any of the crew may take any action that the session expects, but only the engineer may change
  // the limit.
  claim succeeds
    == (storage.is_crew(old state, id, tx.user_id)
      and (action is not :limit_change(_) or storage.is_engineer(old state, id, tx.user_id))
      and storage.test_in(old state, id) is some(was)
      and rules.is_expected(was.session, action))

  // That action goes on the record under their name, the session takes it at the change's time,
  // and they're told what was saved.
  claim if succeeds {
    storage.new_entry(old state, state, id, storage.record_size(old state, id)) is some(entry)
      and identical(entry.action, action)
      and (old tx).members.get(old tx.user_id)?.name == entry.by
      and (storage.test_in(old state, id), storage.test_in(state, id)) is (some(was), some(now))
      and storage.is_applied(was.session, now.session, entry, old tx.now)
      and storage.is_sound_step(was.session, now.session, entry, old tx.now)
      and result.departures == entry.departures
      and result.prompt == prompt.for_session(now.session, now.session.clock)
  }

  claim if succeeds {
    every each: Text {
      storage.record_size(state, each)
        == storage.record_size(old state, each) + if each == id { 1 } else { 0 }
    }
  }

  // Every stop, and every limit that's newly reached, may use the store's reserve.
  claim if succeeds
      and (storage.test_in(old state, id), storage.test_in(state, id)) is (some(was), some(now))
      and stopping.must_go_down(was.session, now.session, action) {
    Tx.allow_when_full called
  }

  pass = access.to_act(state, tx, id, action)
  var pile_test = pass.pile_test(state)
  edit session = pile_test.session

  spec found = session
  entry = take_step(edit session, action, tx.now, access.name_in(tx)) catch reason {
    fail refusals.explain(reason, action)
  }

  // A store that's short of room mustn't keep a pile under load.
  if calls_for_unloading(entry) { tx.allow_when_full() }

  response = ActionResponse {
    prompt: prompt.for_session(session, session.clock),
    departures: entry.departures,
  }

  spec stepped = session
  spec recorded = entry
  state.record.insert((id, state.record.count_under(id)), Private(pass.engineer(), entry))
  state.tests.put(id, Private(pass.engineer(), pile_test))

  // Without these, the claim above takes a long search.
  prove storage.test_in(old state, id) is some(was) and identical(was.session, found)
  prove storage.test_in(state, id) is some(now) and identical(now.session, stepped)
  prove identical(
    storage.new_entry(old state, state, id, storage.record_size(old state, id)),
    some(recorded),
  )
  response
}

fn calls_for_unloading(entry: Entry) -> Bool {
  entry.departures.any(departure => departure is :stopped(_) | :limit_reached(_))
}

fn take_step(edit session: Session, action: Action, now: Moment, by: Str) -> Entry {
  claim if succeeds { storage.is_applied(old session, session, result, now) }
  claim if succeeds { storage.is_sound_step(old session, session, result, now) }
  claim if succeeds { identical(result.action, action) and result.by == by }
  claim succeeds == rules.is_expected(old session, action)
  claim if succeeds and stopping.must_go_down(old session, session, action) {
    calls_for_unloading(result)
  }

  stage = session.stage_number()
  departures = session.apply(action, now)
  proof steps.lists_cause(departures, old session, session, action)
  Entry {
    at: session.clock,
    by,
    stage,
    action,
    load_kn: session.load,
    settlement_mm: session.settlement(),
    departures,
  }
}
