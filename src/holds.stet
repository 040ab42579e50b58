// A project is held while a long change to it is under way, in any copy of the service.
//
// Nothing may wait for that in the database, where it would keep a connection and its sender's
// locks, with no limit. So each of a project's writes first passes its gate, which is an advisory
// lock. Short writes share it, a long change has it alone, and whoever finds it shut is turned
// back. The project's own lock is then only ever waited for behind short writes.
import server/db { Tx }
import server/row

// The transaction has been rolled back, and may be tried again.
pub data Held {}

pub fn pass_gate(edit tx: Tx, project_id: Str) {
  is_open =
    tx.one<Bool>("select pg_try_advisory_xact_lock_shared(hashtextextended({gate(project_id)}, 0))")
  if not row.required(is_open) { fail Held {} }
}

// The first lock keeps out other long changes, so the wait for the gate is a short one.
pub fn shut_gate(edit tx: Tx, project_id: Str) {
  holder = "long change to {project_id}"
  is_first = tx.one<Bool>("select pg_try_advisory_xact_lock(hashtextextended({holder}, 0))")
  if not row.required(is_first) { fail Held {} }
  _ = tx.one<Text>("select pg_advisory_xact_lock(hashtextextended({gate(project_id)}, 0))")
}

fn gate(project_id: Str) -> Text { "gate of {project_id}" }
