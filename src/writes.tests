// Writes to a project that isn't held. src/held_projects.tests has the rest.
import keys { FakeKeys }
import tasks
import server/scenarios { wait }
import ./labs { Lab, Write, statuses, time_of }
import ./scenes { join, new_run, observe, push, with_server }

with scenarios, Keys, KeyChecks = FakeKeys.with_keys([("DATABASE_URL", "".bytes)])

test "neither a slow upload nor anyone's slow write holds up a project's other writes" {
  write = each(Write.observe, :push, :set_role)
  with_server(() => {
    lab = Lab()
    (sender, stranger) = (lab.owner.with_slow_body(20s), join("bo").with_slow_body(20s))
    member = lab.with_new_owner("di").owner.with_slow_body(20s)
    _ = tasks.map_index(5, i => match i {
      0 => expect observe(sender, lab.project, [1], "pr").status() == 204
      1 => expect push(sender, lab.project, [new_run("slow")]).status() == 201
      2 => expect scenes.set_role(stranger, lab.project, "bo", "owner").status() == 404
      3 => expect scenes.set_role(member, lab.project, "di", "editor").status() == 204
      else => {
        wait(2s)
        began = Clock.now()
        expect lab.send(write) == statuses(write).0 and Clock.now() - began < 1s
      }
    })
  })
}

// The database is slowed, so these would take many seconds if they took turns with the member's.
test "a crowd of strangers' writes doesn't delay a member's" {
  write = each(Write.delete_run, :set_role, :push, :copy_run)
  with_server(() => {
    lab = Lab()
    strangers = List.filled_by(4, n => join("stranger{n}"))
    scenarios.set_peer("sql", :slow(20ms))
    _ = tasks.map_index(101, i => if i < 100 {
      expect strangers[i % 4].delete(lab.run).status() == 404
    } else {
      wait(1s)
      expect time_of(() => expect lab.send(write) == statuses(write).0) < 1s
    })
  })
}

test "a change that's repeated under its idempotency key gets its first reply" {
  write = each(Write.delete_run, :set_role, :remove_member, :revoke_key)
  with_server(() => {
    lab = Lab()
    keyed = Lab { ..copy lab, owner: lab.owner.with_header("idempotency-key", "change 1") }
    expect keyed.send(write) == 204 and keyed.send(write) == 204
    expect lab.send(write) == statuses(write).1
  })
}
