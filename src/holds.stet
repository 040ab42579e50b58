// A project is held while a long change to it is under way, in any copy of the service.
//
// Nothing may wait for that in the database, where it would keep a connection and its sender's
// locks, with no limit. So each of a project's writes first passes its gate, which is an advisory
// lock. Short writes share it, a long change has it alone, and whoever finds it shut is turned
// back. The project's own lock is then only ever waited for behind short writes.
import error
import sql
import server/db { Tx }
import server/marks
import server/row

// The transaction has been rolled back, and may be tried again.
pub data Held {}

pub fn pass_gate(edit tx: Tx, project_id: Str) {
  is_open =
    tx.one<Bool>("select pg_try_advisory_xact_lock_shared(hashtextextended({gate(project_id)}, 0))")
  if not row.required(is_open) { fail Held {} }
}

// The same, as a condition on a row's `project`.
pub fn passes_gate<T: sql.Named>() -> sql.Where<T> {
  "pg_try_advisory_xact_lock_shared(hashtextextended({gate("")} || project, 0))"
}

// `key` is the request's idempotency key. It and the sender are locked for the functions below to
// see. The next lock keeps out other long changes, so the wait for the gate is a short one.
pub fn shut_gate(edit tx: Tx, project_id: Str, sender_id: Str, key: Str?) {
  _ = tx.one<Text>("select pg_advisory_xact_lock_shared(hashtextextended({work(sender_id)}, 0))")
  if key is some(sent) {
    _ = tx.one<Text>("select pg_advisory_xact_lock(hashtextextended({use_of(sender_id, sent)}, 0))")
  }

  holder = "long change to {project_id}"
  is_first = tx.one<Bool>("select pg_try_advisory_xact_lock(hashtextextended({holder}, 0))")
  if not row.required(is_first) { fail Held {} }
  _ = tx.one<Text>("select pg_advisory_xact_lock(hashtextextended({gate(project_id)}, 0))")
}

// Fails with Held if one of this sender's long changes has this idempotency key.
pub fn check_key_is_free(sender_id: Str, key: Str) {
  is_free = db.one<Bool>(
    "select pg_try_advisory_xact_lock_shared(hashtextextended({use_of(sender_id, key)}, 0))"
  )
  if not row.required(is_free) { fail Held {} }
}

// Runs `save`, which takes the lock that each of this account's writes shares. Their new writes
// wait behind that, whichever projects they're for. So this doesn't ask for it during one of their
// long changes, and soon gives way to any other.
pub fn between_writes(
  account_id: Str,
  save: pure fn(edit Tx) fails error.Error allowing marks.InTx,
) {
  db.transaction(tx => {
    is_free =
      tx.one<Bool>("select pg_try_advisory_xact_lock(hashtextextended({work(account_id)}, 0))")
    if not row.required(is_free) { fail Held {} }
    tx.execute("set local lock_timeout = '250ms'")
    save(edit tx)
  }) catch error.Error(e) {
    if e.code == lock_not_available { fail Held {} }
    fail e
  }
}

const lock_not_available: Str = "55P03"

fn gate(project_id: Str) -> Text { "gate of {project_id}" }
fn use_of(sender_id: Str, key: Str) -> Text { "use by {sender_id} of {key}" }
fn work(sender_id: Str) -> Text { "long changes by {sender_id}" }
