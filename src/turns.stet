// A project's writes take turns by a lock in the database, and each one that waits for that holds a
// connection. So they queue here first, or one busy project could take every other's connections.
//
// Join a project's queue once the caller has been admitted and the body has been read, so that
// neither a stranger nor a slow sender holds up the rest. Join it in the handler, and not in an
// `http.Order`, where a few hundred waiting requests keep the server from starting others.
import backoff
import error
import system
import server/http { Request, Response, SignedIn }
import server/slots
import ./holds { Held }
import ./lobby { Lobby }
import ./shares

// ## Limits

// All of a write's waits together may take this long.
const longest_wait = 25s

// The fullest project has some 60 GB of runs, and takes minutes to change. This is also the longest
// that the library lets a transaction last.
const long_change_time = 30m

// For a route that queues. Naming a limit makes its requests long calls, which have thousands of
// slots of their own, and so leave the few short ones to reads.
pub const options = http.Options { time_limit: longest_wait + 30s }

// For a route that may change all of a project's runs.
pub const long_change_options = http.Options { time_limit: longest_wait + long_change_time }

// This goes by the route's time limit, so no route can take minutes and not count as one.
pub fn is_long_change(request: Request) -> Bool { request.time_limit_ms() >= long_change_time.ms() }

pub fn idempotency_key(request: Request) -> Str? { request.header("idempotency-key") }

// ## Writes

// It fails with Held if it can't begin yet, and is then called again.
type Save = fn() -> Response fails error.Error | Held

// A project's uploads share a queue, whichever keys they came with.
// A body is only parsed once there's room for it.
pub fn upload<T: Owned>(
  request: Request,
  caller: SignedIn<Text>,
  project_id: Str,
  body_size: Size,
  parse: fn() -> T fails error.Error,
  save: fn(T) -> Response fails error.Error | Held,
) -> Response {
  write = ProjectWrite(request, caller, project_id, "uploads to {project_id}", body_size)
  share = shares.current()
  with_memory("bodies for {project_id}", body_size, share.bytes_per_project, 0s, () => {
    if not write.waiter.may_wait() { fail busy() }

    // A parsed batch takes about as much memory again as its body, and more while it's being saved.
    // Observations take little, and would keep the room for minutes.
    parsed_size = if write.is_long { 0 } else { write.waiter.large_body_size }
    time_left = write.waiter.time_left()
    with_memory("parsed batches", parsed_size, share.bytes_of_batches, time_left, () => {
      uploaded = parse()
      write.run(() => save(uploaded))
    })
  })
}

// Its other changes share a second, so that removing a member needn't wait for every upload.
pub fn change(request: Request, caller: SignedIn<Text>, project_id: Str, save: Save) -> Response {
  ProjectWrite(request, caller, project_id, "changes to {project_id}", body_size: 0).run(save)
}

// For a write that takes no project's lock, but may wait for another by the same person.
pub fn personal(what: Str, caller: SignedIn<Text>, save: Save) -> Response {
  queue = "{what} by {caller.id}"
  waiter = Waiter([copy queue], body_size: 0)
  unless_full(queue, () => waiter.in_line(queue, () => waiter.keep_trying(queue, save)))
}

type ProjectWrite {
  is_long: Bool,
  sender_id: Text,
  key: Text?,
  queue: Text,
  turn: Text,       // The line in which the fronts of the project's two queues take turns.
  long_line: Text,  // The one in which its long changes wait for a connection.
  waiter: Waiter,
}

fn ProjectWrite.new(
  request: Request,
  caller: SignedIn<Text>,
  project_id: Str,
  take queue: Text,
  body_size: Size,
) -> ProjectWrite {
  is_long = is_long_change(request)
  (turn, long_line) = ("turn at {project_id}", "long changes to {project_id}")
  key = idempotency_key(request)
  var lines: List<Text> = [turn]
  if is_long { lines.push(long_line) }
  if key is some(sent) { lines.push(key_line(caller.id, sent)) }
  waiter = Waiter(lines, body_size)
  ProjectWrite { is_long, sender_id: caller.id, key, queue, turn, long_line, waiter }
}

fn ProjectWrite.run(self, save: Save) -> Response {
  unless_full(@queue, () => {
    @wait_for_key()
    if @is_long { @as_long_change(() => @in_turn(save)) } else { @in_turn(save) }
  })
}

// The library would have this wait for a long change that has the same key, in whichever project,
// while it kept this one's turn.
fn ProjectWrite.wait_for_key(self) {
  key = @key else return
  line = key_line(@sender_id, key)
  @waiter.in_line(
    line,
    () => @waiter.keep_trying(line, () => holds.check_key_is_free(@sender_id, key)),
  )
}

fn key_line(sender_id: Str, key: Str) -> Text { "repeats by {sender_id} of {key}" }

// A project asks for one of the few connections at a time, and its other writes go on meanwhile.
fn ProjectWrite.as_long_change(self, write: Write) -> Response {
  @waiter.in_line(@long_line, () => {
    var stall = some(Lobby.stall(@long_line, Clock.monotonic()))
    @waiter.in_line("long changes", at_a_time: shares.max_long_changes, () => {
      stall = none
      share = shares.current().bytes_of_long_changes
      with_memory("bodies of long changes", @waiter.large_body_size, share, 0s, write)
    })
  })
}

fn ProjectWrite.in_turn(self, save: Save) -> Response {
  @waiter.in_line(@queue, () => @waiter.in_line(@turn, () => {
    _stall = if @is_long { some(Lobby.stall(@turn, Clock.monotonic())) } else { none }
    @waiter.keep_trying(@turn, save)
  }))
}

// ## Waiting

type Write = fn() -> Response fails error.Error

fn busy() -> error.Error {
  error.with_retry_after(error.unavailable(code: "project_busy"), 5s)
}

// Counts the write toward this queue's length until it ends, and refuses it if that's too long.
fn unless_full(queue: Str, write: Write) -> Response {
  limit = slots.Limit { name: "queue lengths", max_per_key: shares.current().writes_per_queue }
  slots.try_run(limit, queue, write) else fail busy()
}

// Counts `bytes` toward the share that has this name, until the write ends.
fn with_memory(name: Str, bytes: Size, share: Size, wait: Duration, write: Write) -> Response {
  if bytes == 0 { return write() }
  slots.run_when_free_by_size(name, bytes, share, wait, write) else fail busy()
}

// A write that has yet to begin. `lines` has those ahead of it that may stall.
type Waiter {
  lines: List<Text>,
  large_body_size: Size,
  gives_up_at: MonotonicTime,
  ticket: lobby.Ticket,
}

fn Waiter.new(take lines: List<Text>, body_size: Size) -> Waiter {
  Waiter {
    lines,
    large_body_size: shares.large_body_size(body_size),
    gives_up_at: Clock.monotonic() + longest_wait,
    ticket: Lobby.new_ticket(),
  }
}

fn Waiter.time_left(self) -> Duration { max(@gives_up_at - Clock.monotonic(), 0s) }

fn Waiter.may_wait(self) -> Bool {
  Lobby.may_wait(@ticket.id, @lines, @large_body_size, shares.current().lobby, Clock.monotonic())
}

// The library asks how many may run at a time every second or so, and none ends the wait.
fn Waiter.in_line<R: Owned>(
  self,
  line: Str,
  at_a_time: Int = 1,
  write: fn() -> R fails error.Error,
) -> R {
  slots.run_when_free(line, () => if @may_wait() { at_a_time } else { none }, @time_left(), write)
    else fail busy()
}

// Call this at the front of `line`.
fn Waiter.keep_trying<R: Owned>(self, line: Str, save: fn() -> R fails error.Error | Held) -> R {
  var pauses = backoff.Backoff(system.no_limit, first_delay: 10ms, max_delay: 250ms)
  var stall: lobby.Stall? = none
  loop {
    return save() catch Held(_) {
      if stall is none { stall = Lobby.stall(line, Clock.monotonic()) }
      if @time_left() == 0s or not @may_wait() or not pauses.wait() { fail busy() }
      continue
    }
  }
}
