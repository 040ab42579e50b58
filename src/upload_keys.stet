// Keys for upload scripts. A key can push runs and observations to one project, and nothing else.
// It acts for the owner who created it, so it ends with their membership.
import json { Json }
import server/account
import server/api_keys_sql { Key }
import server/auth
import server/db { Page }
import server/http { Request, Response }
import server/idempotency_sql
import server/members
import server/members_sql
import server/owned
import server/verbs { Verbs }
import ./access { KeyKeeper }
import ./database { accounts }
import ./turns
import ./writes { Queuing }

pub fn add_routes(edit router: http.Router<Text>) {
  router.with(members.slow, group => group.write("POST /projects/:project/keys", add_key))
  router.read("GET /projects/:project/keys", list_keys)
  router.with(turns.options, group => group.write("DELETE /projects/:project/keys/:id", revoke_key))
}

type Label = Text where 1 <= it.char_count() <= 200
data NewKey is Json { label: Label, password: account.Password }

// A key outlasts its session, so this needs the password. The reply is the only time it's shown.
fn add_key(keeper: KeyKeeper, request: Request, new: NewKey) -> Response {
  turns.personal("new keys", keeper.caller, () => confirm_and_add(keeper, request, new))
}

fn confirm_and_add(keeper: KeyKeeper, request: Request, new: NewKey) -> Response {
  members.confirm_caller(request, keeper.caller, new.password, accounts)
  idempotency_sql.write(request, keeper.caller, tx => {
    token = auth.new_prefixed_token("key_")
    options = api_keys_sql.Options { sessions: accounts.sessions(), scopes: [access.upload_scope] }
    rights = api_keys_sql.Rights.scoped(keeper.project, [access.upload_scope])
    key = api_keys_sql.add(edit tx, keeper.caller, new.label, token, options, rights)
    http.json(201, json.encode(key)).with_token("key", token)
  })
}

fn list_keys(keeper: KeyKeeper, paging: owned.Wanted<100>) -> Page<Key> {
  api_keys_sql.list(keeper.project, paging.page(), members_sql.account_of)
}

fn revoke_key(caller: Queuing<KeyKeeper>, request: Request, id: Str) -> Response {
  caller.change(request, (keeper, tx) => api_keys_sql.revoke(edit tx, keeper.project, id))
}
