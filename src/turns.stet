// How a write waits for its project.
//
// A project's writes are saved one at a time, under a lock in the database, and each one that waits
// for that keeps a connection. So they wait here first, or one busy project could take them all.
// A write waits in a queue until its turn, and then keeps that turn until it ends.
//
// Once its caller has been admitted and its body has arrived, a write takes this path:
// 1. An upload takes memory for its body, and is then parsed (`upload`).
// 2. It's refused if the project has too many uploads, or too many other changes (`unless_full`).
// 3. It waits until no long change has its idempotency key (`wait_for_key`).
// 4. A long change waits for one of the connections that are kept for those (`as_long_change`).
// 5. It waits for its turn among its own kind, and then at the project (`in_project_turn`).
// 6. Its transaction begins at the project's gate, in src/holds.stet. The queues are only this
//    copy's, so another's long change may have shut that. It then tries again (`keep_trying`).
//
// In steps 3 to 6, a queue stalls while the write whose turn it is waits for a long change, or is
// one. Each write behind it then needs a place in src/lobby.stet, which all projects share.
//
// A write gets 503 `project_busy` if it would exceed one of the limits in src/shares.stet, or once
// its waits add up to `longest_wait`.
//
// Begin this path no sooner, or a stranger or a slow sender could hold up the rest. Begin it in the
// handler, and not in an `http.Order`, where a few hundred waiting requests keep the server from
// starting others.
import backoff
import error
import system
import server/http { Request, Response, SignedIn }
import server/slots
import ./holds { Held }
import ./lobby { Lobby }
import ./shares

// ## Routes

// All of a write's waits together may take this long.
const longest_wait = 25s

// The fullest project has some 60 GB of runs, and takes minutes to change. This is also the longest
// that the library lets a transaction last.
const long_change_time = 30m

// For a route that queues. Naming a limit makes its requests long calls, which have thousands of
// slots of their own, and so leave the few short ones to reads.
pub const options = http.Options { time_limit: longest_wait + 30s }

// For a route that may change all of a project's runs.
pub const long_change_options = http.Options { time_limit: longest_wait + long_change_time }

// This goes by the route's time limit, so no route can take minutes and not count as one.
pub fn is_long_change(request: Request) -> Bool { request.time_limit_ms() >= long_change_time.ms() }

pub fn idempotency_key(request: Request) -> Str? { request.header("idempotency-key") }

// ## Writes

// The rest of a write's path.
type Write = fn() -> Response fails error.Error

// Its transaction, which fails with Held if it can't begin yet, and is then called again.
type Save = fn() -> Response fails error.Error | Held

// A project's uploads share a queue, whichever keys they came with.
pub fn upload<T: Owned>(
  request: Request,
  caller: SignedIn<Text>,
  project_id: Str,
  body_size: Size,
  parse: fn() -> T fails error.Error,
  save: fn(T) -> Response fails error.Error | Held,
) -> Response {
  write = ProjectWrite(request, caller, project_id, "uploads to {project_id}", body_size)
  share = shares.current()
  with_memory("bodies for {project_id}", body_size, share.bytes_per_project, 0s, () => {
    if not write.waiter.may_wait() { fail busy() }  // before the work of parsing it

    // A parsed batch takes about as much memory again as its body, and more while it's being saved.
    // Observations take little, and would keep the memory for minutes.
    parsed_size = if write.is_long { 0 } else { write.waiter.large_body_size }
    time_left = write.waiter.time_left()
    with_memory("parsed batches", parsed_size, share.bytes_of_batches, time_left, () => {
      uploaded = parse()
      write.run(() => save(uploaded))
    })
  })
}

// Its other changes share a second, so that removing a member needn't wait for every upload.
pub fn change(request: Request, caller: SignedIn<Text>, project_id: Str, save: Save) -> Response {
  ProjectWrite(request, caller, project_id, "changes to {project_id}", body_size: 0).run(save)
}

// For a write that takes no project's lock, but may wait for another by the same person.
pub fn personal(what: Str, caller: SignedIn<Text>, save: Save) -> Response {
  queue = "{what} by {caller.id}"
  waiter = Waiter([copy queue], body_size: 0)
  unless_full(queue, () => waiter.in_turn(queue, () => waiter.keep_trying(queue, save)))
}

type ProjectWrite {
  is_long: Bool,
  sender_id: Text,
  idempotency_key: Text?,
  long_queue: Text,     // for the project's long changes
  kind_queue: Text,     // for its uploads, or else for its other changes
  project_queue: Text,  // for the one write of each kind whose turn it is
  waiter: Waiter,
}

fn ProjectWrite.new(
  request: Request,
  caller: SignedIn<Text>,
  project_id: Str,
  take kind_queue: Text,
  body_size: Size,
) -> ProjectWrite {
  (is_long, key) = (is_long_change(request), idempotency_key(request))
  (long_queue, project_queue) = ("long changes to {project_id}", "writes to {project_id}")

  var may_stall: List<Text> = [project_queue]
  if is_long { may_stall.push(long_queue) }
  if key is some(sent) { may_stall.push(key_queue(caller.id, sent)) }

  ProjectWrite {
    is_long,
    sender_id: caller.id,
    idempotency_key: key,
    long_queue,
    kind_queue,
    project_queue,
    waiter: Waiter(may_stall, body_size),
  }
}

fn ProjectWrite.run(self, save: Save) -> Response {
  unless_full(@kind_queue, () => {
    @wait_for_key()
    if @is_long { @as_long_change(() => @in_project_turn(save)) } else { @in_project_turn(save) }
  })
}

// The library would have this wait for a long change that has the same key, in whichever project,
// while it kept its turn at this one.
fn ProjectWrite.wait_for_key(self) {
  key = @idempotency_key else return
  queue = key_queue(@sender_id, key)
  @waiter.in_turn(queue, () => {
    @waiter.keep_trying(queue, () => holds.check_key_is_free(@sender_id, key))
  })
}

fn key_queue(sender_id: Str, key: Str) -> Text { "repeats by {sender_id} of {key}" }

// A project asks for one of the few connections at a time, and its other writes go on meanwhile.
fn ProjectWrite.as_long_change(self, write: Write) -> Response {
  @waiter.in_turn(@long_queue, () => {
    var stall = some(Lobby.stall(@long_queue, Clock.monotonic()))
    @waiter.in_turn("long changes", at_a_time: shares.max_long_changes, () => {
      stall = none  // It has a connection now. Dropping the stall ends it.
      share = shares.current().bytes_of_long_changes
      with_memory("bodies of long changes", @waiter.large_body_size, share, 0s, write)
    })
  })
}

fn ProjectWrite.in_project_turn(self, save: Save) -> Response {
  @waiter.in_turn(@kind_queue, () => @waiter.in_turn(@project_queue, () => {
    // A long change stalls the queue until this is dropped, at the end of its turn.
    _stall = if @is_long { some(Lobby.stall(@project_queue, Clock.monotonic())) } else { none }
    @waiter.keep_trying(@project_queue, save)
  }))
}

// ## Waiting

fn busy() -> error.Error {
  error.with_retry_after(error.unavailable(code: "project_busy"), 5s)
}

// Counts the write toward this queue's length until it ends, and refuses it if that's too long.
fn unless_full(queue: Str, write: Write) -> Response {
  limit = slots.Limit { name: "queue lengths", max_per_key: shares.current().writes_per_queue }
  slots.try_run(limit, queue, write) else fail busy()
}

// Counts `bytes` toward the share that has this name, until the write ends.
fn with_memory(name: Str, bytes: Size, share: Size, wait: Duration, write: Write) -> Response {
  if bytes == 0 { return write() }
  slots.run_when_free_by_size(name, bytes, share, wait, write) else fail busy()
}

// A write that has yet to begin.
type Waiter {
  queues: List<Text>,  // those on its path that may stall
  large_body_size: Size,
  gives_up_at: MonotonicTime,
  ticket: lobby.Ticket,  // Dropping this gives up any place in the lobby.
}

fn Waiter.new(take queues: List<Text>, body_size: Size) -> Waiter {
  Waiter {
    queues,
    large_body_size: shares.large_body_size(body_size),
    gives_up_at: Clock.monotonic() + longest_wait,
    ticket: Lobby.new_ticket(),
  }
}

fn Waiter.time_left(self) -> Duration { max(@gives_up_at - Clock.monotonic(), 0s) }

fn Waiter.may_wait(self) -> Bool {
  Lobby.may_wait(@ticket.id, @queues, @large_body_size, shares.current().lobby, Clock.monotonic())
}

// Runs `write` once it's this one's turn in the queue. The library asks how many may run at a time
// every second or so, and none ends the wait.
fn Waiter.in_turn<R: Owned>(
  self,
  queue: Str,
  at_a_time: Int = 1,
  write: fn() -> R fails error.Error,
) -> R {
  slots.run_when_free(queue, () => if @may_wait() { at_a_time } else { none }, @time_left(), write)
    else fail busy()
}

// Calls `save` until it isn't Held, during a turn in this queue. The first refusal stalls the
// queue, until this returns and so drops the stall.
fn Waiter.keep_trying<R: Owned>(self, queue: Str, save: fn() -> R fails error.Error | Held) -> R {
  var pauses = backoff.Backoff(system.no_limit, first_delay: 10ms, max_delay: 250ms)
  var stall: lobby.Stall? = none
  loop {
    return save() catch Held(_) {
      if stall is none { stall = Lobby.stall(queue, Clock.monotonic()) }
      if @time_left() == 0s or not @may_wait() or not pauses.wait() { fail busy() }
      continue
    }
  }
}
