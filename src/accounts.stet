// Accounts and their sessions.
import error
import server/api_keys_sql
import server/auth
import server/http { Anyone, NoLimit, Request, Response, SignedIn }
import server/members
import server/members_sql
import server/rules
import server/verbs { Verbs }
import ./database { accounts }
import ./holds
import ./turns

pub fn add_routes(edit router: http.Router<Text>) {
  router.with(turns.options, group => group.write("POST /logout", log_out))

  // These hash a password, so they get a longer time limit. server/members limits their rates.
  router.with(members.slow, group => {
    group.write("POST /join", join)
    group.write("POST /login", log_in)
  })
}

// The bearer token is a session's or an upload key. A key only works on routes that accept its
// kind.
pub fn identify(request: http.SignInRequest) -> auth.SignIn<Text> {
  by_session = members_sql.identify_caller(request, accounts)
  if by_session is not :unknown | :bad { return by_session }
  api_keys_sql.by_api_key(request.bearer(), members_sql.account_of)
}

fn join(_: Anyone<NoLimit>, request: Request) -> Response {
  members.sign_up_by_name(request, accounts)
}

fn log_in(_: Anyone<NoLimit>, request: Request) -> Response {
  members.log_in_by_name(request, accounts)
}

// A session can't end in the middle of one of its writes, so this may wait for a busy project.
// `members.log_out` would do that in the database, and may end the session even though it fails.
fn log_out(caller: SignedIn<Text>, request: Request) -> Response {
  turns.personal("logouts", caller, () => {
    // Another logout may already have ended it.
    end_session(caller, request) catch error.Error { status: 401, .. } {}
    http.empty(204)
  })
}

fn end_session(caller: SignedIn<Text>, request: Request) {
  sessions = members_sql.list_sessions(request, rules.caller(caller), accounts)
  current = sessions.first_where(session => session.is_current)
    else panic("listing them fails if it has ended")
  holds.between_writes(caller.id, tx => {
    members.end_session(edit tx, caller.id, current.id, accounts)
  })
}
