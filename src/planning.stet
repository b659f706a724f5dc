// The routes by which an engineer sets up a test.
import error
import json { Json }
import server/http { Created, Request, Response, SignedIn }
import server/private_rows { Private }
import server/verbs { Verbs }
import ./access
import ./plan { Plan }
import ./session { Phase, Session }
import ./state { database, PileTest, Seat, Title }

pub fn add_routes(edit router: http.Router<Text>) {
  router.write("POST /tests", create)
  router.read("GET /tests", list)
  router.read("GET /tests/:id", show)
  router.write("DELETE /tests/:id", delete)
}

data NewTest is Json { title: Title, plan: Plan }
data TestResponse is Json { id: Text, title: Text, plan: Plan }

fn create(caller: SignedIn<Text>, request: Request, new: NewTest) -> Response {
  database.write(request, caller, (state, tx) => {
    id = tx.new_id()
    state.tests.insert(id, Private(tx.user_id, PileTest {
      title: new.title,
      session: Session(new.plan),
    }))

    state.crew.insert((id, tx.user_id), Private(tx.user_id, Seat { name: access.name_in(tx) }))
    Created(TestResponse { id, title: new.title, plan: new.plan }).respond()
  })
}

fn show(caller: SignedIn<Text>, request: Request, id: Str) -> TestResponse {
  database.read(request, state => {
    found = access.to_read(state, caller, id).pile_test(state)
    TestResponse { id, title: found.title, plan: found.session.plan }
  })
}

type PageSize = Int where 1 <= it <= 200
data Paging is http.Query { from: Text = "", limit: PageSize = 50 }

data Summary { id: Text, title: Text, phase: Phase }
data TestPage { tests: List<Summary>, next: Text? }
TestPage is Json { writes_null = true }

fn list(caller: SignedIn<Text>, request: Request, paging: Paging) -> TestPage {
  database.read(request, state => {
    seats = state.crew.all_with_key(it => it.member, caller.id)
    page = seats.page(paging.from, paging.limit, ((id, _), _) => {
      found = access.to_read(state, caller, id).pile_test(state)
      Summary { id, title: found.title, phase: found.session.phase() }
    })

    TestPage { tests: page.items, next: page.next }
  })
}

fn delete(caller: SignedIn<Text>, request: Request, id: Str) -> Response {
  database.write(request, caller, (state, tx) => {
    session = access.to_manage(state, tx, id).pile_test(state).session
    if session.is_running() and not session.is_full() {
      fail error.conflict("finish unloading the pile first", code: "running")
    }

    state.tests.remove(id)
    _ = state.record.remove_range(:under(id))
    _ = state.crew.remove_range(:under(id))
    http.empty(204)
  })
}
