// A project's writes take turns by a lock in the database, and each one that waits for that holds a
// connection. So they queue here first, or one busy project could take every other's connections.
//
// Join a project's queue once the caller has been admitted and the body has been read, so that
// neither a stranger nor a slow sender holds up the rest. Join it in the handler, and not in an
// `http.Order`, where a few hundred waiting requests keep the server from starting others.
import error
import runtime
import server/http
import server/owned
import server/slots

// For a route that queues. Naming the usual limit makes its requests long calls, which have
// thousands of slots of their own, and so leave the few short ones to reads.
pub const options = http.Options { time_limit: 30s }

// This leaves a request some of its 30 seconds for the write itself.
const longest_wait = 25s

fn busy() -> error.Error {
  error.with_retry_after(error.unavailable(code: "project_busy"), 5s)
}

// A queue may fill a quarter of the long calls' slots, so a project's two leave half for the rest.
fn wait_in(queue: Str, write: fn() -> http.Response fails error.Error) -> http.Response {
  capacity = http.capacity() else panic("the server is running")
  places = slots.Limit { name: "places", max_per_key: capacity.max_long_running.ceil_div(4) }
  slots.try_run(places, queue, () => {
    slots.run_when_free(queue, () => 1, longest_wait, write) else fail busy()
  }) else fail busy()
}

// A project's uploads share a queue, whichever keys they came with.
// Parsing a body takes several times its size, so that's only done once there's room for it.
pub fn upload<T: Owned>(
  project: owned.Tenant,
  body_size: Size,
  parse: fn() -> T fails error.Error,
  save: fn(T) -> http.Response fails error.Error,
) -> http.Response {
  slots.run_when_free_by_size("bodies for {project.id}", body_size, room_for_bodies(), 0s, () => {
    uploaded = parse()
    wait_in("uploads to {project.id}", () => save(uploaded))
  }) else fail busy()
}

// Half of what the server keeps for all bodies, which is a quarter of its memory, or else 512 MiB.
fn room_for_bodies() -> Size {
  memory = runtime.read(:memory_limit) else return 256 << 20
  memory / 8
}

// Its other changes share a second, so that removing a member needn't wait for every upload.
pub fn change(project_id: Str, save: fn() -> http.Response fails error.Error) -> http.Response {
  wait_in("changes to {project_id}", save)
}

// For a write that takes no project's lock, but may wait for another by the same person.
pub fn personal(
  what: Str,
  caller: http.SignedIn<Text>,
  save: fn() -> http.Response fails error.Error,
) -> http.Response {
  wait_in("{what} by {caller.id}", save)
}
