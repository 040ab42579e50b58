import tasks

with Lobby = Occupancy.new()

const two_places = Limits { places: 2, bytes: 100 }

fn may_wait(ticket: Ticket, queue: Text, body_size: Size = 0) -> Bool {
  Lobby.may_wait(ticket.id, [queue], body_size, two_places, Clock.monotonic())
}

test "only the writes in a queue that has stood still for a second need a place" {
  tickets = List.filled_by(3, _ => Lobby.new_ticket())
  stall = Lobby.stall("Alps", Clock.monotonic())
  expect tickets.all(ticket => may_wait(ticket, "Alps"))

  _ = tasks.sleep(1s)
  expect tickets.map(ticket => may_wait(ticket, "Alps")) == [true, true, false]
  expect may_wait(tickets[0], "Alps") and may_wait(tickets[2], "Baltic", 1_000)

  _ = take stall
  expect may_wait(tickets[2], "Alps")
}

test "the lobby's bytes are shared by all queues, and come back when a write leaves" {
  _stalls = (Lobby.stall("Alps", Clock.monotonic()), Lobby.stall("Andes", Clock.monotonic()))
  (first, second) = (Lobby.new_ticket(), Lobby.new_ticket())
  _ = tasks.sleep(1s)
  expect may_wait(first, "Alps", 60) and not may_wait(second, "Andes", 60)

  _ = take first
  expect may_wait(second, "Andes", 60)
}
