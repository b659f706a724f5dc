// The routes by which an engineer sets up a test.
import json { Json }
import server/http { Created, Request, Response, SignedIn }
import server/private_rows { Private }
import server/verbs { Verbs }
import ./state { database, PileTest, Title }

pub fn add_routes(edit router: http.Router<Text>) { router.write("POST /tests", create) }

data NewTest is Json { title: Title }
data TestResponse is Json { id: Text, title: Text }

fn create(caller: SignedIn<Text>, request: Request, new: NewTest) -> Response {
  database.write(request, caller, (state, tx) => {
    id = tx.new_id()
    state.tests.insert(id, Private(tx.user_id, PileTest { title: new.title }))
    Created(TestResponse { id, title: new.title }).respond()
  })
}
