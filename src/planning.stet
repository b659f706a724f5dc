// The routes by which an engineer sets up a test.
import json { Json }
import server/http { Created, Request, Response, SignedIn }
import server/private_rows { Private }
import server/verbs { Verbs }
import ./access
import ./plan { Plan }
import ./session { Session }
import ./state { database, PileTest, Title }

pub fn add_routes(edit router: http.Router<Text>) {
  router.write("POST /tests", create)
  router.read("GET /tests/:id", show)
}

data NewTest is Json { title: Title, plan: Plan }
data TestResponse is Json { id: Text, title: Text, plan: Plan }

fn create(caller: SignedIn<Text>, request: Request, new: NewTest) -> Response {
  database.write(request, caller, (state, tx) => {
    id = tx.new_id()
    state.tests.insert(id, Private(tx.user_id, PileTest {
      title: new.title,
      session: Session(new.plan),
    }))

    Created(TestResponse { id, title: new.title, plan: new.plan }).respond()
  })
}

fn show(caller: SignedIn<Text>, request: Request, id: Str) -> TestResponse {
  database.read(request, state => {
    found = access.to_read(state, caller, id).pile_test(state)
    TestResponse { id, title: found.title, plan: found.session.plan }
  })
}
