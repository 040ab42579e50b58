// Accounts and their sessions.
import server/api_keys_sql
import server/auth
import server/http { Anyone, NoLimit, Request, Response, SignedIn }
import server/members
import server/members_sql
import server/verbs { Verbs }
import ./database { accounts }
import ./turns

pub fn add_routes(edit router: http.Router<Text>) {
  router.with(turns.options, group => group.write("POST /logout", log_out))

  // These hash a password, so they get a longer time limit. server/members limits their rates.
  router.with(members.slow, group => {
    group.write("POST /join", join)
    group.write("POST /login", log_in)
  })
}

// The bearer token is a session's or an upload key. A key only works on routes that accept its
// kind.
pub fn identify(request: http.SignInRequest) -> auth.SignIn<Text> {
  by_session = members_sql.identify_caller(request, accounts)
  if by_session is not :unknown | :bad { return by_session }
  api_keys_sql.by_api_key(request.bearer(), members_sql.account_of)
}

fn join(_: Anyone<NoLimit>, request: Request) -> Response {
  members.sign_up_by_name(request, accounts)
}

fn log_in(_: Anyone<NoLimit>, request: Request) -> Response {
  members.log_in_by_name(request, accounts)
}

// A session can't end in the middle of one of its writes, so this may wait for a busy project.
fn log_out(caller: SignedIn<Text>, request: Request) -> Response {
  turns.personal("logouts", caller, () => members.log_out(request, caller, accounts))
}
