// The routes that show what a test has found.
import json { Json }
import server/http { Request, SignedIn }
import server/verbs { Verbs }
import ./access
import ./events { Entry }
import ./report { Report }
import ./room
import ./state { database, Records, State }
import ./terms/storage

pub fn add_routes(edit router: http.Router<Text>) {
  router.read("GET /tests/:id/report", show_report)
  router.read("GET /tests/:id/record", show_record)
  router.read("GET /tests/:id/departures", show_departures)
}

fn show_report(caller: SignedIn<Text>, request: Request, id: Str) -> Report {
  room.read(request, state => report_of(state, caller, id))
}

pub fn report_of(state: State, caller: SignedIn<Text>, id: Str) -> Report {
  claim if succeeds {
    storage.test_in(state, id) is some(saved)
      and identical(result, report.for_session(saved.session, storage.actions_in(state.record, id)))
  }

  pass = access.to_read(state, caller, id)
  report.for_session(pass.pile_test(state).session, pass.actions(state.record))
}

type PageSize = Int where 1 <= it <= 1_000
pub data Paging is http.Query { from: Text = "", limit: PageSize = 200 }

pub data EntryPage { entries: List<Entry>, next: Text? }
EntryPage is Json { writes_null = true }

fn show_record(caller: SignedIn<Text>, request: Request, id: Str, paging: Paging) -> EntryPage {
  room.read(request, state => entries_of(state, caller, id, paging, only_departures: false))
}

fn show_departures(caller: SignedIn<Text>, request: Request, id: Str, paging: Paging) -> EntryPage {
  room.read(request, state => entries_of(state, caller, id, paging, only_departures: true))
}

pub fn entries_of(
  state: State,
  caller: SignedIn<Text>,
  id: Str,
  paging: Paging,
  only_departures: Bool,
) -> EntryPage {
  claim succeeds == storage.is_crew(state, id, caller.id)
  claim if succeeds {
    positions = asked_for(state.record, id, paging.from, only_departures)
    is_page(result, state.record, id, positions, paging.limit)
  }

  pass = access.to_read(state, caller, id)
  listed = positions_to_list(pass, state.record, paging.from, only_departures)
  EntryPage {
    entries: listed.first_items(paging.limit).map(position => pass.entry(state.record, position)),
    next: cursor_at(listed, paging.limit),
  }
}

spec fn is_page(page: EntryPage, records: Records, id: Str, positions: [Int], limit: Int) -> Bool {
  page.entries.size == min(positions.size, limit)
    and page.next == cursor_at(positions, limit)
    and every i, entry in page.entries {
      identical(storage.entry_in(records, (id, positions[i])), some(entry))
    }
}

spec fn asked_for(records: Records, id: Str, cursor: Str, only_departures: Bool) -> [Int] {
  positions = positions_from(cursor, records.count_in(:under(id)))
  if only_departures {
    positions.filter(each => storage.departs(records, id, each))
  } else {
    positions
  }
}

fn positions_to_list(
  pass: access.Pass,
  records: Records,
  cursor: Str,
  only_departures: Bool,
) -> List<Int> {
  claim result == asked_for(records, pass.id, cursor, only_departures)

  positions = positions_from(cursor, records.count_under(pass.id))
  if not only_departures { return positions }
  var departing = List<Int>()
  for done, position in positions {
    invariant departing == positions[..done].filter(each => storage.departs(records, pass.id, each))

    if not pass.entry(records, position).departures.is_empty() { departing.push(position) }
  }

  departing
}

fn cursor_at(positions: [Int], index: Int) -> Text? {
  positions.get(index).map(position => "{position}")
}

// A cursor is a position on the record. Anything else asks for the first page.
fn positions_from(cursor: Str, size: Int) -> List<Int> {
  first = if cursor.to_int() is some(position) and 0 <= position <= size { position } else { 0 }
  List.filled_by(size - first, i => first + i)
}
