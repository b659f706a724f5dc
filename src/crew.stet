// The routes by which an engineer chooses a test's technicians.
import error
import json { Json }
import server/http { Request, Response, SignedIn }
import server/private_rows { Private }
import server/saved_state { Tx }
import server/verbs { Verbs }
import ./access
import ./room
import ./state { database, Seat, State }

pub fn add_routes(edit router: http.Router<Text>) {
  router.read("GET /tests/:id/crew", show)
  router.write("POST /tests/:id/crew", add)
  router.write("DELETE /tests/:id/crew/:name", remove)
}

pub type Role = engineer | technician
pub data Person { name: Text, role: Role }
pub data CrewResponse is Json { crew: List<Person> }
data Technician is Json { name: Text }

fn show(caller: SignedIn<Text>, request: Request, id: Str) -> CrewResponse {
  room.read(request, state => crew_of(state, caller, id))
}

pub fn crew_of(state: State, caller: SignedIn<Text>, id: Str) -> CrewResponse {
  pass = access.to_read(state, caller, id)
  crew = pass.seats(state.crew).map(((member, seat)) => Person {
    name: seat.name,
    role: if member == pass.engineer() { :engineer } else { :technician },
  })

  CrewResponse { crew }
}

fn add(caller: SignedIn<Text>, request: Request, id: Str, new: Technician) -> Response {
  max_seats = room.max_seats()  // The memory limit can't be read inside a write.
  database.write(
    request,
    caller,
    (state, tx) => add_to_crew(edit state, tx, id, new.name, max_seats),
  )
}

// No address is ever confirmed here, so `by_name` wouldn't find a member who signed up with one.
pub fn add_to_crew(edit state: State, tx: Tx, id: Str, name: Str, max_seats: Int) -> Response {
  pass = access.to_manage(state, tx, id)
  member = tx.members.any_by_name(name)
    else fail error.bad_request("nobody has that name", code: "unknown_member")
  if not state.crew.has((id, member.id)) { room.check_for_seat(state.crew, max_seats) }
  state.crew.put((id, member.id), Private(pass.engineer(), Seat { name: member.name }))
  http.empty(204)
}

fn remove(caller: SignedIn<Text>, request: Request, id: Str, name: Str) -> Response {
  database.write(request, caller, (state, tx) => remove_from_crew(edit state, edit tx, id, name))
}

pub fn remove_from_crew(edit state: State, edit tx: Tx, id: Str, name: Str) -> Response {
  pass = access.to_manage(state, tx, id)
  member = error.found(tx.members.any_by_name(name))
  if not state.crew.has((id, member.id)) { fail error.not_found() }
  if member.id == pass.engineer() {
    fail error.conflict("the engineer can't be removed", code: "is_engineer")
  }

  state.crew.remove((id, member.id))
  tx.withhold_stored_responses(member.id)
  http.empty(204)
}
