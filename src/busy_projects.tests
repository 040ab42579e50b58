// Projects whose changes take a long time.
import keys { FakeKeys }
import tasks
import server/scenarios { TestClient, wait }
import server/test_db
import ./labs { Lab, Write, hold_bulk, statuses, time_of }
import ./scenes {
  add_project, add_run, becomes_corrected, join, new_run, observe, push, with_server,
}

with scenarios, Keys, KeyChecks = FakeKeys.with_keys([("DATABASE_URL", "".bytes)])

test "scripts that wait to push to a busy project don't hold up anyone else" {
  with_server(() => {
    (ann, bo) = (join("ann"), join("bo"))
    project = add_project(ann)
    _ = add_run(ann, project, new_run("bulk"))
    scripts = List.filled_by(20, _ => scenes.script_with(scenes.request_key(ann, project, "ann")))
    _ = tasks.map_index(23, i => match i {
      0 => hold_bulk(15s)
      1 => {
        wait(1s)
        expect observe(ann, project, [1]).status() == 204
      }
      2 => {
        wait(8s)
        began = Clock.now()
        expect bo.get("/runs").status() == 200
        expect Clock.now() - began < 2s
      }
      else => {
        wait(3s)
        expect push(scripts[i - 3], project, [new_run("M{i}")]).status() == 201
      }
    })
  })
}

test "40 editors who each wait to delete a run don't hold up anyone else" {
  with_server(() => {
    (ann, bo) = (join("ann"), join("bo"))
    (project, his) = (add_project(ann), add_project(bo))
    _ = add_run(ann, project, new_run("bulk"))
    editors = List.filled_by(40, i => join("editor{i}"))
    for i in 0..40 { _ = scenes.set_role(ann, project, "editor{i}", "editor") }
    runs = List.filled_by(40, i => add_run(ann, project, new_run("M{i}")))
    _ = tasks.map_index(43, i => match i {
      0 => hold_bulk(10s)
      1 => {
        wait(1s)
        expect observe(ann, project, [1]).status() == 204
      }
      2 => {
        wait(6s)
        expect time_of(() => expect bo.get("{his}/runs").status() == 200) < 1s
        expect time_of(() => expect observe(bo, his, [1]).status() == 204) < 1s
      }
      else => {
        wait(2s)
        expect editors[i - 3].delete(runs[i - 3]).status() == 204
      }
    })

    expect test_db.rows("select model from run") == [[some("bulk")]]
  })
}

// At 14 ms for each of the largest runs, the fullest project takes over two minutes to delete.
test "a project whose runs take five minutes to change can be corrected again, and deleted" {
  with_server(() => {
    ann = join("ann").with_timeout(10m)
    project = add_project(ann)
    _ = observe(ann, project, [11, 21, 31])
    path = add_run(ann, project, new_run("bulk"))
    expect becomes_corrected(ann, path)

    expect behind_bulk(() => observe(ann, project, [12, 22, 32]).status()) == 204
    expect becomes_corrected(ann, path)
    expect ann.get("{path}/corrected.csv").body.lines()[1] == "2050-01-01,25,27"

    expect behind_bulk(() => scenes.set_seasons(ann, project, scenes.twelve_seasons).status())
      == 204
    expect becomes_corrected(ann, path)
    expect ann.get("{path}/mapping").json_at("seasons.0.months") == "[1]"

    expect behind_bulk(() => ann.delete(project).status()) == 204
    expect test_db.rows("select 1 from run").is_empty()
  })
}

fn behind_bulk(send: concurrent fn() -> Int) -> Int {
  (_, status) = tasks.all(
    () => hold_bulk(5m),
    () => {
      wait(10s)
      send()
    },
  )

  status
}

// ## Every kind of write

test "no write is refused because its project's other runs are slow to change" {
  write = each(Write.all)
  with_server(() => {
    lab = Lab()
    expect behind_bulk(() => lab.send(write)) == statuses(write).0
  })
}

// The crowd is larger than the 16 connections that the server has for all but long changes.
test "a crowd of writes to a busy project is served in the end, and holds up no other project" {
  (write, people) = (each(Write.all), each(1, 20))
  with_server(() => {
    (lab, bo) = (Lab(), join("bo"))
    his = add_project(bo)
    senders = [copy lab] + List.filled_by(people - 1, n => lab.with_new_owner("owner{n}"))
    _ = tasks.map_index(4, i => match i {
      0 => hold_bulk(15s)
      1 => {
        wait(1s)
        expect lab.send(:observe) == 204
      }
      2 => {
        wait(3s)
        (first, again) = statuses(write)
        expect tasks.map_index(20, n => senders[n % people].send(write)).sorted()
          == [first] + List.filled(19, again)
      }
      else => {
        wait(8s)
        began = Clock.now()
        expect observe(bo, his, [1]).status() == 204 and bo.get("/runs").status() == 200
        expect Clock.now() - began < 3s
      }
    })
  })
}

test "a write that has waited 25 s for its turn is refused, and saves nothing" {
  with_server(() => {
    lab = Lab()
    _ = tasks.map_index(3, i => match i {
      0 => hold_bulk(29s)
      1 => {
        wait(1s)
        expect lab.send(:observe) == 204
      }
      else => {
        wait(2s)
        refused = push(lab.owner, lab.project, [new_run("new")])
        expect refused.status() == 503 and refused.text_at("code") == "project_busy"
        expect refused.header("retry-after") == "5"
      }
    })

    expect lab.send(:push) == 201
  })
}

test "neither a slow upload nor anyone's slow write holds up a project's other writes" {
  write = each(Write.observe, :push, :set_role)
  with_server(() => {
    lab = Lab()
    (sender, stranger) = (lab.owner.with_slow_body(20s), join("bo").with_slow_body(20s))
    member = lab.with_new_owner("di").owner.with_slow_body(20s)
    _ = tasks.map_index(5, i => match i {
      0 => expect observe(sender, lab.project, [1], "pr").status() == 204
      1 => expect push(sender, lab.project, [new_run("slow")]).status() == 201
      2 => expect scenes.set_role(stranger, lab.project, "bo", "owner").status() == 404
      3 => expect scenes.set_role(member, lab.project, "di", "editor").status() == 204
      else => {
        wait(2s)
        began = Clock.now()
        expect lab.send(write) == statuses(write).0 and Clock.now() - began < 1s
      }
    })
  })
}

// The database is slowed, so these would take many seconds if they took turns with the member's.
test "a crowd of strangers' writes doesn't delay a member's" {
  write = each(Write.delete_run, :set_role, :push, :copy_run)
  with_server(() => {
    lab = Lab()
    strangers = List.filled_by(4, n => join("stranger{n}"))
    scenarios.set_peer("sql", :slow(20ms))
    _ = tasks.map_index(101, i => if i < 100 {
      expect strangers[i % 4].delete(lab.run).status() == 404
    } else {
      wait(1s)
      expect time_of(() => expect lab.send(write) == statuses(write).0) < 1s
    })
  })
}

test "a new key doesn't wait for a busy project, even behind another member's write" {
  with_server(() => {
    lab = Lab()
    second = lab.with_new_owner("di")
    _ = tasks.map_index(4, i => match i {
      0 => hold_bulk(10s)
      1 => {
        wait(1s)
        expect lab.send(:observe) == 204
      }
      2 => {
        wait(2s)
        expect lab.send(:delete_run) == 204
      }
      else => {
        wait(3s)
        expect time_of(() => expect second.send(:add_key) == 201) < 2s
      }
    })
  })
}

// A session can't end in the middle of one of its writes.
test "logouts that wait for a slow change don't hold up anyone else" {
  with_server(() => {
    (lab, bo) = (Lab(), join("bo"))
    _ = tasks.map_index(23, i => match i {
      0 => hold_bulk(15s)
      1 => {
        wait(1s)
        expect lab.send(:observe) == 204
      }
      2 => {
        wait(8s)
        expect time_of(() => expect bo.get("/runs").status() == 200) < 2s
      }
      else => {
        wait(3s)
        expect lab.owner.post("/logout", "").status() == 204
      }
    })

    expect lab.owner.get("/runs").status() == 401
  })
}

// Its sender is admitted before it queues, but what counts is their role once it's their turn.
test "a change that has queued is refused if its sender has been demoted meanwhile" {
  write =
    each(Write.choose_seasons, :delete_run, :set_role, :remove_member, :revoke_key, :delete_project)
  with_server(() => {
    lab = Lab()
    second = lab.with_new_owner("di")
    _ = tasks.map_index(4, i => match i {
      0 => hold_bulk(10s)
      1 => {
        wait(1s)
        expect lab.send(:observe) == 204
      }
      2 => {
        wait(2s)
        expect scenes.set_role(lab.owner, lab.project, "di", "viewer").status() == 204
      }
      else => {
        wait(3s)
        expect second.send(write) == 403
      }
    })

    expect lab.send(write) == 204
  })
}

test "a change that's repeated under its idempotency key gets its first reply" {
  write = each(Write.delete_run, :set_role, :remove_member, :revoke_key)
  with_server(() => {
    lab = Lab()
    keyed = Lab { ..copy lab, owner: lab.owner.with_header("idempotency-key", "change 1") }
    expect keyed.send(write) == 204 and keyed.send(write) == 204
    expect lab.send(write) == statuses(write).1
  })
}

// ## Copies, which have two projects

test "a run is copied out of a busy project at once, even while that is being deleted" {
  write = each(Write.observe, :delete_project)
  with_server(() => {
    lab = Lab()
    _ = tasks.map_index(3, i => match i {
      0 => hold_bulk(10s)
      1 => {
        wait(1s)
        expect lab.send(write) == 204
      }
      else => {
        wait(3s)
        expect time_of(() => expect scenes.copy_run(lab.owner, lab.run, lab.source).status() == 201)
          < 2s
      }
    })
  })
}

// What may happen while a copy waits for its turn.
type Meanwhile = original_deleted | source_deleted | removed_from_source | demoted | signed_out

test "a waiting copy doesn't hold up its original, and saves nothing if it may no longer be made" {
  meanwhile = each(Meanwhile.all)
  with_server(() => {
    lab = Lab()
    second = lab.with_new_owner("di")
    _ = tasks.map_index(5, i => match i {
      0 => hold_bulk(15s)
      1 => {
        wait(1s)
        expect lab.send(:observe) == 204
      }
      2 => if meanwhile is :demoted {
        wait(2s)  // This has to queue ahead of the copy, since it needs the same lock.
        expect scenes.set_role(lab.owner, lab.project, "di", "viewer").status() == 204
      }
      3 => {
        wait(4s)
        expect second.send(:copy_run) == if meanwhile is :signed_out { 401 } else { 404 }
      }
      else => {
        wait(6s)
        began = Clock.now()
        reply = match meanwhile {
          :original_deleted => lab.owner.delete(lab.original)
          :source_deleted => lab.owner.delete(lab.source)
          :removed_from_source => lab.owner.delete(scenes.member_path(lab.owner, lab.source, 1))
          :demoted => observe(lab.owner, lab.source, [1])
          :signed_out => second.owner.post("/logout", "")
        }

        expect reply.status() == 204 and Clock.now() - began < 3s
      }
    })

    expect lab.owner.get("{lab.project}/runs").int_at("total") == 2
  })
}
