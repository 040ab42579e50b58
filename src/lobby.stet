// Writes may wait 25 s for a held project, and each keeps a request's slot and its body. Every
// queue has a limit, but several together could still fill the server. So all of those writes
// share one lobby, which leaves room for the projects that aren't held.
//
// A write only needs a place there once a line that it's in has stalled. So one that waits behind
// its project's short writes is never refused for what's waiting elsewhere.

pub locked port Lobby = Room { new_ticket, leave, stall, end_stall, may_wait }

// Most changes of observations or seasons are over by then.
const patience = 1s

pub type Room {
  stalled_since: Map<Text, MonotonicTime> = Map(),
  body_sizes: Map<Int, Size> = Map(),  // by the ticket of each write that has a place
  last_ticket: Int = 0,
}

pub data Limits { places: Int, bytes: Int }

// A write keeps any place that it's given until this is dropped.
pub unique type Ticket { pub readonly id: Int } cleanup Lobby.leave(id)

// A line stands still until this is dropped. Only the write at its front makes one.
pub unique type Stall { line: Text } cleanup Lobby.end_stall(line)

pub fn Room.new() -> Room { Room {} }

pub fn Room.new_ticket(edit self) -> Ticket {
  @last_ticket += 1
  Ticket { id: @last_ticket }
}

pub fn Room.leave(edit self, ticket_id: Int) { @body_sizes.swap_remove(ticket_id) }

pub fn Room.stall(edit self, line: Str, now: MonotonicTime) -> Stall {
  if not @stalled_since.has(line) { @stalled_since[line] = now }
  Stall { line }
}

pub fn Room.end_stall(edit self, line: Str) { @stalled_since.swap_remove(line) }

// Gives the write a place if it needs one. Returns false if there's none.
pub fn Room.may_wait(
  edit self,
  ticket_id: Int,
  lines: [Text],
  body_size: Size,
  limits: Limits,
  now: MonotonicTime,
) -> Bool {
  is_stalled =
    lines.any(line => @stalled_since.get(line) is some(since) and now - since >= patience)
  if not is_stalled or @body_sizes.has(ticket_id) { return true }
  if @body_sizes.size >= limits.places { return false }
  if @body_sizes.values().sum() + body_size > limits.bytes { return false }

  @body_sizes[ticket_id] = body_size
  true
}
