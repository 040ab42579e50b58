// A project is held while a long change to it is under way, in any copy of the service.
//
// Nothing may wait for that in the database, where it would keep a connection and its sender's
// locks, with no limit. So a long change takes advisory locks, and whoever would have to wait for
// it tries one of those first, and is turned back. The project's own lock is then only ever waited
// for behind short writes. src/turns.stet has a write's whole path.
import error
import sql
import server/db { Tx }
import server/marks
import server/row

// The transaction has been rolled back, and may be tried again.
pub data Held {}

// ## What's locked
// Copies of different builds may share a database, so these names can't change.

// The project's short writes share this, and a long change has it alone.
fn gate_of(project_id: Str) -> Text { "gate of {project_id}" }

// A long change has this alone, which keeps out the project's others.
fn long_change_to(project_id: Str) -> Text { "long change to {project_id}" }

// Someone's long changes share this, and their logout needs it alone.
fn long_changes_by(sender_id: Str) -> Text { "long changes by {sender_id}" }

// A long change has this alone, if it was sent with an idempotency key.
fn use_of_key(sender_id: Str, key: Str) -> Text { "use by {sender_id} of {key}" }

// ## Who locks it

pub fn pass_gate(edit tx: Tx, project_id: Str) {
  lock_if_free(edit tx, gate_of(project_id), :shared)
}

// The same, as a condition on a row's `project`.
pub fn passes_gate<T: sql.Named>() -> sql.Where<T> {
  "pg_try_advisory_xact_lock_shared(hashtextextended({gate_of("")} || project, 0))"
}

// Other long changes are kept out first, so the wait for the gate is a short one.
pub fn shut_gate(edit tx: Tx, project_id: Str, sender_id: Str, idempotency_key: Str?) {
  wait_for_lock(edit tx, long_changes_by(sender_id), :shared)
  if idempotency_key is some(key) { wait_for_lock(edit tx, use_of_key(sender_id, key), :alone) }
  lock_if_free(edit tx, long_change_to(project_id), :alone)
  wait_for_lock(edit tx, gate_of(project_id), :alone)
}

// Fails with Held if one of this sender's long changes has this idempotency key.
pub fn check_key_is_free(sender_id: Str, key: Str) {
  check_is_free(db.one<Bool>(try_lock(use_of_key(sender_id, key), :shared)))
}

// Runs `save`, which takes the lock that each of this account's writes shares. Their new writes
// wait behind that, whichever projects they're for. So this doesn't ask for it during one of their
// long changes, and soon gives way to any other.
pub fn between_writes(
  account_id: Str,
  save: pure fn(edit Tx) fails error.Error allowing marks.InTx,
) {
  db.transaction(tx => {
    lock_if_free(edit tx, long_changes_by(account_id), :alone)
    tx.execute("set local lock_timeout = '250ms'")
    save(edit tx)
  }) catch error.Error(e) {
    if e.code == lock_not_available { fail Held {} }
    fail e
  }
}

const lock_not_available: Str = "55P03"

// ## Advisory locks
// Each lasts until the end of its transaction.

type Mode = shared | alone

fn wait_for_lock(edit tx: Tx, name: Str, mode: Mode) {
  _ = tx.one<Text>("""
    select case when {mode is :shared} then pg_advisory_xact_lock_shared(id)
      else pg_advisory_xact_lock(id) end
    from hashtextextended({name}, 0) id
    """)
}

// Fails with Held instead of waiting.
fn lock_if_free(edit tx: Tx, name: Str, mode: Mode) {
  check_is_free(tx.one<Bool>(try_lock(name, mode)))
}

fn try_lock(name: Str, mode: Mode) -> sql.Statement<Bool> {
  """
    select case when {mode is :shared} then pg_try_advisory_xact_lock_shared(id)
      else pg_try_advisory_xact_lock(id) end
    from hashtextextended({name}, 0) id
    """
}

fn check_is_free(got_lock: Bool?) {
  if not row.required(got_lock) { fail Held {} }
}
