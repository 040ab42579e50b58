// A project's writes take turns by a lock in the database, and each one that waits for that holds a
// connection. So they queue here first, or one busy project could take every other's connections.
import error
import server/http
import server/owned
import server/slots

// This leaves a request some of its 30 seconds for the write itself.
const longest_wait = 25s

fn wait_in(queue: Str, write: fn() -> http.Response fails error.Error) -> http.Response {
  slots.run_when_free(queue, () => 1, longest_wait, write)
    else fail error.with_retry_after(error.unavailable(code: "project_busy"), 5s)
}

// A project's uploads share a queue, whichever keys they came with. Join it once the body has been
// read, so that a slow sender doesn't hold up the rest.
pub fn upload(
  project: owned.Tenant,
  save: fn() -> http.Response fails error.Error,
) -> http.Response {
  wait_in("uploads to {project.id}", save)
}

const uploads: [Str] = [
  "PUT /projects/:project/observations/:variable",
  "POST /projects/:project/runs",
]

// Queues a project's other writes, which are given a connection before their handler begins. The
// caller hasn't been admitted yet, so each has their own queue, and a stranger can't delay a
// member.
pub data QueuedWrites {}

pub QueuedWrites is http.Order<Text> {
  fn answer(self, edit arrived: http.Arrived<Text>, steps: http.OrderSteps<Text>) -> http.Response {
    arrived.require_path()
    route = arrived.require_route()
    queue = queue_for(edit arrived, route) else return arrived.run(steps, route)
    wait_in(queue, () => arrived.run(steps, route))
  }
}

fn queue_for(edit arrived: http.Arrived<Text>, route: http.Match) -> Text? {
  if not route.writes or uploads.has("{route.method} {arrived.pattern(route)}") { return none }
  caller = try arrived.caller()
  (_, project) = try arrived.values(route).first_where(((name, _)) => name == "project")
  "writes by {caller} to {project}"
}
