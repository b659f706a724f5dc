// Keeps enough memory free to stop the largest test.
//
// Once three quarters of the limit is in use, a request gets less than a long hold needs, and the
// disk tables' caches go on growing after that. So all else has to stay well short of it. Of the
// least memory, 96 MB is below that line, and it's shared like this:
//
//   55 MB  the program and those caches
//   16 MB  seats on crews, at 200 bytes each
//    7 MB  members, each with all of their sessions
//   18 MB  one read and one action, of the largest test
import error
import runtime
import semaphore
import tasks
import server/http { Request }
import ./state { Crews, database, State }

const least_memory_mb = 128

// Together, these take under half of any further memory, since the caches grow with it too.
pub fn max_seats() -> Int { 80_000 + 1_000 * further_mb() }
pub fn max_members() -> Int { 1_000 + 20 * further_mb() }
pub fn max_reads() -> Int { 1 + further_mb() / 100 }

// A server always has a limit, except in a scene.
fn further_mb() -> Int {
  bytes = runtime.read(:memory_limit) else return 0
  max((bytes >> 20) - least_memory_mb, 0)
}

// A change to the store has to be pure, so it can't ask the runtime for the memory limit. Call
// `max_seats()` before the write, and pass its answer in.
pub fn check_for_seat(crews: Crews, max_seats: Int) {
  if crews.size() >= max_seats {
    fail error.new_with_cause(507, "the crews have all the memory that they may", :no_memory)
  }
}

pub locked port Reads = semaphore.Semaphore

// Reads take turns, since each may hold a whole test and its record.
pub fn read<T: Copy + Owned>(request: Request, f: fn(State) -> T fails error.Error) -> T {
  semaphore.with_permit(Reads, () => database.read(request, f)) catch tasks.CancelReason(_) {
    fail error.unavailable("the read didn't get its turn")
  }
}
