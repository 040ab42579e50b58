// Writes may wait 25 s for a held project, and each keeps a request's slot and its body. Every
// project has a limit, but several together could still fill the server. So all of those writes
// share one lobby, which leaves enough for the projects that aren't held.
//
// A write only needs a place there once a queue on its path has stalled behind a long change. So
// one that waits behind its project's short writes is never refused for what's waiting elsewhere.
// src/turns.stet has a write's whole path.

pub locked port Lobby = Occupancy { new_ticket, leave, stall, end_stall, may_wait }

// Most changes of observations or seasons are over by then.
const patience = 1s

pub type Occupancy {
  stalled_since: Map<Text, MonotonicTime> = Map(),  // by the queue's name
  body_sizes: Map<Int, Size> = Map(),               // by the ticket of each write that has a place
  last_ticket: Int = 0,
}

pub data Limits { places: Int, bytes: Int }

// A write keeps any place that it's given until this is dropped.
pub unique type Ticket { pub readonly id: Int } cleanup Lobby.leave(id)

// A queue counts as stalled until this is dropped. Only the write whose turn it is makes one.
pub unique type Stall { queue: Text } cleanup Lobby.end_stall(queue)

pub fn Occupancy.new() -> Occupancy { Occupancy {} }

pub fn Occupancy.new_ticket(edit self) -> Ticket {
  @last_ticket += 1
  Ticket { id: @last_ticket }
}

pub fn Occupancy.leave(edit self, ticket_id: Int) { @body_sizes.swap_remove(ticket_id) }

pub fn Occupancy.stall(edit self, queue: Str, now: MonotonicTime) -> Stall {
  if not @stalled_since.has(queue) { @stalled_since[queue] = now }
  Stall { queue }
}

pub fn Occupancy.end_stall(edit self, queue: Str) { @stalled_since.swap_remove(queue) }

// Gives the write a place if it needs one. Returns false if there's none.
pub fn Occupancy.may_wait(
  edit self,
  ticket_id: Int,
  queues: [Text],
  body_size: Size,
  limits: Limits,
  now: MonotonicTime,
) -> Bool {
  is_stalled =
    queues.any(queue => @stalled_since.get(queue) is some(since) and now - since >= patience)
  if not is_stalled or @body_sizes.has(ticket_id) { return true }
  if @body_sizes.size >= limits.places { return false }
  if @body_sizes.values().sum() + body_size > limits.bytes { return false }

  @body_sizes[ticket_id] = body_size
  true
}
