// The routes that show what a test has found.
import json { Json }
import server/http { Request, SignedIn }
import server/verbs { Verbs }
import ./access
import ./events { Entry }
import ./report { Report }
import ./state { database, State }

pub fn add_routes(edit router: http.Router<Text>) {
  router.read("GET /tests/:id/report", show_report)
  router.read("GET /tests/:id/record", show_record)
  router.read("GET /tests/:id/departures", show_departures)
}

fn show_report(caller: SignedIn<Text>, request: Request, id: Str) -> Report {
  database.read(request, state => report_of(state, caller, id))
}

pub fn report_of(state: State, caller: SignedIn<Text>, id: Str) -> Report {
  pass = access.to_read(state, caller, id)
  report.for_session(pass.pile_test(state).session, pass.actions(state.record))
}

type PageSize = Int where 1 <= it <= 1_000
pub data Paging is http.Query { from: Text = "", limit: PageSize = 200 }

pub data EntryPage { entries: List<Entry>, next: Text? }
EntryPage is Json { writes_null = true }

fn show_record(caller: SignedIn<Text>, request: Request, id: Str, paging: Paging) -> EntryPage {
  database.read(request, state => entries_of(state, caller, id, paging, only_departures: false))
}

fn show_departures(caller: SignedIn<Text>, request: Request, id: Str, paging: Paging) -> EntryPage {
  database.read(request, state => entries_of(state, caller, id, paging, only_departures: true))
}

pub fn entries_of(
  state: State,
  caller: SignedIn<Text>,
  id: Str,
  paging: Paging,
  only_departures: Bool,
) -> EntryPage {
  pass = access.to_read(state, caller, id)
  page = pass.entries(state.record, paging.from, paging.limit, only_departures)
  EntryPage { entries: page.items, next: page.next }
}
