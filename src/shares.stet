// How a copy of the service shares out its slots for requests and its memory, so that writes which
// wait can't take what other projects need. README.md and NOTES.md give the figures for 1 GB.
import runtime
import server/http
import ./lobby

// Each keeps a connection until it ends, so a copy has this many more than it needs for all else.
pub const max_long_changes = 12

pub data Shares {
  writes_per_queue: Int,
  bytes_per_project: Size,      // in the bodies of one project's uploads
  bytes_of_batches: Size,       // in those of all batches that are being parsed or saved
  bytes_of_long_changes: Size,  // in those of all long changes that have a connection
  lobby: lobby.Limits,          // for all writes that wait behind a long change
}

pub fn current() -> Shares {
  capacity = http.capacity() else panic("the server is running")
  Shares.of(capacity.max_long_running, runtime.read(:memory_limit))
}

// Each write that queues takes one of the `slots` for long calls.
fn Shares.of(slots: Int, memory_limit: Size?) -> Shares {
  // The server library keeps this much for all large bodies and replies.
  body_memory = if memory_limit is some(limit) { limit / 4 } else { 512 << 20 }
  Shares {
    writes_per_queue: slots.ceil_div(4),  // A project's two then leave half for the rest.
    bytes_per_project: body_memory / 2,
    bytes_of_batches: body_memory / 2,
    bytes_of_long_changes: body_memory / 2,
    lobby: lobby.Limits { places: slots / 2, bytes: body_memory / 4 },
  }
}

// How much of the library's memory for large bodies this one takes.
pub fn large_body_size(body_size: Size) -> Size {
  if body_size > (64 << 10) { body_size } else { 0 }
}
