// The routes that show what a test has found.
import json { Json }
import server/http { Request, SignedIn }
import server/verbs { Verbs }
import ./access
import ./events { Entry }
import ./report { Report }
import ./state { database }

pub fn add_routes(edit router: http.Router<Text>) {
  router.read("GET /tests/:id/report", show_report)
  router.read("GET /tests/:id/record", show_record)
  router.read("GET /tests/:id/departures", show_departures)
}

fn show_report(caller: SignedIn<Text>, request: Request, id: Str) -> Report {
  database.read(request, state => {
    pass = access.to_read(state, caller, id)
    report.for_session(pass.pile_test(state).session, pass.actions(state))
  })
}

type PageSize = Int where 1 <= it <= 1_000
data Paging is http.Query { from: Text = "", limit: PageSize = 200 }

data EntryPage { entries: List<Entry>, next: Text? }
EntryPage is Json { writes_null = true }

fn show_record(caller: SignedIn<Text>, request: Request, id: Str, paging: Paging) -> EntryPage {
  page_of_entries(caller, request, id, paging, only_departures: false)
}

fn show_departures(caller: SignedIn<Text>, request: Request, id: Str, paging: Paging) -> EntryPage {
  page_of_entries(caller, request, id, paging, only_departures: true)
}

fn page_of_entries(
  caller: SignedIn<Text>,
  request: Request,
  id: Str,
  paging: Paging,
  only_departures: Bool,
) -> EntryPage {
  database.read(request, state => {
    pass = access.to_read(state, caller, id)
    page = pass.entries(state, paging.from, paging.limit, only_departures)
    EntryPage { entries: page.items, next: page.next }
  })
}
