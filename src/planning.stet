// The routes by which an engineer sets up a test.
import error
import json { Json }
import server/http { Created, Request, Response, SignedIn }
import server/private_rows { Private }
import server/saved_state { Tx }
import server/store { Page }
import server/verbs { Verbs }
import ./access
import ./plan { Plan }
import ./room
import ./session { Phase, Session }
import ./state { Crews, database, PileTest, Seat, State, Title }
import ./terms/storage

pub fn add_routes(edit router: http.Router<Text>) {
  router.write("POST /tests", create)
  router.read("GET /tests", list)
  router.read("GET /tests/:id", show)
  router.write("DELETE /tests/:id", delete)
}

data NewTest is Json { title: Title, plan: Plan }
pub data TestResponse is Json { id: Text, title: Text, plan: Plan }

fn create(caller: SignedIn<Text>, request: Request, new: NewTest) -> Response {
  max_seats = room.max_seats()  // The memory limit can't be read inside a write.
  database.write(request, caller, (state, tx) => {
    room.check_for_seat(state.crew, max_seats)
    id = tx.new_id()
    state.tests.insert(id, Private(tx.user_id, PileTest {
      title: new.title,
      session: Session(new.plan),
    }))

    state.crew.insert((id, tx.user_id), Private(tx.user_id, Seat { name: access.name_in(tx) }))
    Created(TestResponse { id, title: new.title, plan: new.plan }).respond()
  })
}

fn show(caller: SignedIn<Text>, request: Request, id: Str) -> TestResponse {
  room.read(request, state => plan_of(state, caller, id))
}

pub fn plan_of(state: State, caller: SignedIn<Text>, id: Str) -> TestResponse {
  found = access.to_read(state, caller, id).pile_test(state)
  TestResponse { id, title: found.title, plan: found.session.plan }
}

type PageSize = Int where 1 <= it <= 200
pub data Paging is http.Query { from: Text = "", limit: PageSize = 50 }

pub data Summary { id: Text, title: Text, phase: Phase }
pub data TestPage { tests: List<Summary>, next: Text? }
TestPage is Json { writes_null = true }

fn list(caller: SignedIn<Text>, request: Request, paging: Paging) -> TestPage {
  room.read(request, state => tests_of(state, caller, paging))
}

pub fn tests_of(state: State, caller: SignedIn<Text>, paging: Paging) -> TestPage {
  claim if succeeds {
    every listed in result.tests { storage.is_crew(state, listed.id, caller.id) }
  }

  claim succeeds == every id in ids_on_page(state.crew, caller.id, paging).items {
    storage.is_crew(state, id, caller.id)
  }

  claim if succeeds {
    ids = ids_on_page(state.crew, caller.id, paging)
    result.next == ids.next
      and result.tests.size == ids.items.size
      and every i, listed in result.tests { is_summary(listed, state, ids.items[i]) }
  }

  page = ids_on_page(state.crew, caller.id, paging)
  TestPage { tests: page.items.map(id => summary_of(state, caller, id)), next: page.next }
}

fn ids_on_page(crews: Crews, member: Str, paging: Paging) -> Page<Text> {
  seats = crews.all_with_key(it => it.member, member)
  seats.page<Text>(paging.from, paging.limit, ((id, _), _) => id)
}

spec fn is_summary(summary: Summary, state: State, id: Str) -> Bool {
  saved = storage.test_in(state, id) else return false
  summary == Summary { id, title: saved.title, phase: saved.session.phase() }
}

fn summary_of(state: State, caller: SignedIn<Text>, id: Str) -> Summary {
  claim succeeds == storage.is_crew(state, id, caller.id)
  claim if succeeds { is_summary(result, state, id) }

  found = access.to_read(state, caller, id).pile_test(state)
  Summary { id, title: found.title, phase: found.session.phase() }
}

fn delete(caller: SignedIn<Text>, request: Request, id: Str) -> Response {
  database.write(request, caller, (state, tx) => delete_test(edit state, tx, id))
}

pub fn delete_test(edit state: State, tx: Tx, id: Str) -> Response {
  session = access.to_manage(state, tx, id).pile_test(state).session
  if session.is_running() and not session.is_full() {
    fail error.conflict("finish unloading the pile first", code: "running")
  }

  state.tests.remove(id)
  _ = state.record.remove_range(:under(id))
  _ = state.crew.remove_range(:under(id))
  http.empty(204)
}
