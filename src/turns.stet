// A project's writes take turns by a lock in the database, and each one that waits for that holds a
// connection. So they queue here first, or one busy project could take every other's connections.
//
// Join a project's queue once the caller has been admitted and the body has been read, so that
// neither a stranger nor a slow sender holds up the rest. Join it in the handler, and not in an
// `http.Order`, where a few hundred waiting requests keep the server from starting others.
import backoff
import error
import runtime
import system
import tasks
import server/http { Request, Response }
import server/slots
import ./holds { Held }

// All of a write's waits together may take this long.
const longest_wait = 25s

// For a route that queues. Naming a limit makes its requests long calls, which have thousands of
// slots of their own, and so leave the few short ones to reads.
pub const options = http.Options { time_limit: longest_wait + 30s }

// For a route that may change all of a project's runs. The fullest project has some 60 GB of them,
// and takes minutes. The library lets a transaction last 30.
pub const long_change_options = http.Options { time_limit: longest_wait + long_change_time }

const long_change_time = 30m

// Each keeps a connection until it ends, so a copy has this many more than it needs for all else.
pub const max_long_changes = 12

// This goes by the route's time limit, so no route can take minutes and not count as one.
pub fn is_long_change(request: Request) -> Bool { request.time_limit_ms() >= long_change_time.ms() }

// A project's uploads share a queue, whichever keys they came with.
// Parsing a body takes several times its size, so that's only done once there's room for it.
pub fn upload<T: Owned>(
  request: Request,
  project_id: Str,
  body_size: Size,
  parse: fn() -> T fails error.Error,
  save: fn(T) -> Response fails error.Error | Held,
) -> Response {
  waiter = Waiter()
  slots.run_when_free_by_size("bodies for {project_id}", body_size, room_for_bodies(), 0s, () => {
    uploaded = parse()
    waiter.write_to(project_id, request, "uploads to {project_id}", () => save(uploaded))
  }) else fail busy()
}

// Half of what the server keeps for all bodies, which is a quarter of its memory, or else 512 MiB.
fn room_for_bodies() -> Size {
  memory = runtime.read(:memory_limit) else return 256 << 20
  memory / 8
}

// Its other changes share a second, so that removing a member needn't wait for every upload.
pub fn change(
  request: Request,
  project_id: Str,
  save: fn() -> Response fails error.Error | Held,
) -> Response {
  Waiter().write_to(project_id, request, "changes to {project_id}", save)
}

// For a write that takes no project's lock, but may wait for another by the same person.
pub fn personal(
  what: Str,
  caller: http.SignedIn<Text>,
  save: fn() -> Response fails error.Error | Held,
) -> Response {
  (waiter, queue) = (Waiter(), "{what} by {caller.id}")
  with_place_in(queue, () => waiter.in_line(queue, () => waiter.keep_trying(save)))
}

fn busy() -> error.Error {
  error.with_retry_after(error.unavailable(code: "project_busy"), 5s)
}

// A write that has yet to begin.
type Waiter { gives_up_at: MonotonicTime }

fn Waiter.new() -> Waiter { Waiter { gives_up_at: Clock.monotonic() + longest_wait } }

fn Waiter.time_left(self) -> Duration { max(@gives_up_at - Clock.monotonic(), 0s) }

// A queue may fill a quarter of the long calls' slots, so a project's two leave half for the rest.
fn with_place_in(queue: Str, write: fn() -> Response fails error.Error) -> Response {
  capacity = http.capacity() else panic("the server is running")
  places = slots.Limit { name: "places", max_per_key: capacity.max_long_running.ceil_div(4) }
  slots.try_run(places, queue, write) else fail busy()
}

fn Waiter.write_to(
  self,
  project_id: Str,
  request: Request,
  queue: Str,
  save: fn() -> Response fails error.Error | Held,
) -> Response {
  with_place_in(queue, () => {
    if not is_long_change(request) { return @in_turn(project_id, queue, save) }

    // These first have a line of their own. So a project asks for one of the few connections at a
    // time, and its other writes go on while it waits for that.
    @in_line("long changes to {project_id}", () => {
      slots.run_when_free("long changes", () => max_long_changes, @time_left(), () => {
        @in_turn(project_id, queue, save)
      }) else fail busy()
    })
  })
}

fn Waiter.in_line(self, line: Str, write: fn() -> Response fails error.Error) -> Response {
  slots.run_when_free(line, () => 1, @time_left(), write) else fail busy()
}

// The fronts of a project's two queues take turns to go to the database. If another copy has the
// project held, the one whose turn it is keeps trying.
fn Waiter.in_turn(
  self,
  project_id: Str,
  queue: Str,
  save: fn() -> Response fails error.Error | Held,
) -> Response {
  @in_line(queue, () => @in_line("turn at {project_id}", () => @keep_trying(save)))
}

fn Waiter.keep_trying(self, save: fn() -> Response fails error.Error | Held) -> Response {
  var pauses = backoff.Backoff(system.no_limit, first_delay: 10ms, max_delay: 250ms)
  loop {
    return save() catch Held(_) {
      if @time_left() == 0s or not pauses.wait() { fail busy() }
      continue
    }
  }
}
