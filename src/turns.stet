// A project's writes take turns by a lock in the database, and each one that waits for that holds a
// connection. So they queue here first, or one busy project could take every other's connections.
import error
import server/http
import server/owned
import server/slots
import ./access

// The largest body of any request but an upload.
pub const max_body = 65_536

// This leaves a request some of its 30 seconds for the write itself.
const longest_wait = 25s

fn wait_in(queue: Str, write: fn() -> http.Response fails error.Error) -> http.Response {
  slots.run_when_free(queue, () => 1, longest_wait, write)
    else fail error.with_retry_after(error.unavailable(code: "project_busy"), 5s)
}

// A project's uploads share a queue, whichever keys they came with. Join it once the body has been
// read, so that a slow sender doesn't hold up the rest.
pub fn upload(
  project: owned.Tenant,
  save: fn() -> http.Response fails error.Error,
) -> http.Response {
  wait_in("uploads to {project.id}", save)
}

// A logout waits for its session's writes to end, and so may wait for a busy project.
pub fn log_out(account_id: Str, end: fn() -> http.Response fails error.Error) -> http.Response {
  wait_in("logouts by {account_id}", end)
}

const uploads: [Str] = [
  "PUT /projects/:project/observations/:variable",
  "POST /projects/:project/runs",
]

// This doesn't take the project's lock, and would hold up a queue while it checks a password.
const add_key: Str = "POST /projects/:project/keys"

// Queues a project's other writes, which are given a connection before their handler begins. Its
// members share a queue. Anyone else has their own, so a stranger can't delay a member.
pub data QueuedWrites {}

pub QueuedWrites is http.Order<Text> {
  fn answer(self, edit arrived: http.Arrived<Text>, steps: http.OrderSteps<Text>) -> http.Response {
    arrived.require_path()
    route = arrived.require_route()
    queue = queue_for(edit arrived, steps, route) else return arrived.run(steps, route)
    wait_in(queue, () => arrived.run(steps, route))
  }
}

fn queue_for(
  edit arrived: http.Arrived<Text>,
  steps: http.OrderSteps<Text>,
  route: http.Match,
) -> Text? {
  name = "{route.method} {arrived.pattern(route)}"
  if not route.writes or uploads.has(name) { return none }
  caller = try arrived.caller()
  project: Text = (try arrived.values(route).first_where(((key, _)) => key == "project")).1

  // A slow sender mustn't hold up the rest. If the body is too large, `run` refuses it later.
  arrived.read_body(steps, max_body) catch error.Error { status: 413, .. } {}

  is_shared = name != add_key and access.is_member(caller, project)
  if is_shared { "writes to {project}" } else { "writes by {caller} to {project}" }
}
