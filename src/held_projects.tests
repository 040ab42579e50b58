// A project is held while a long change to it is under way. These test what waits for that, and
// what doesn't.
import keys { FakeKeys }
import tasks
import server/scenarios { Reply, TestClient, anonymous, as_user, becomes_true, wait }
import server/test_db
import ./labs {
  Lab, LongChange, Write, delayed, expect_at_once, is_busy, send_long, statuses, time_of,
  while_locked,
}
import ./scenes {
  add_project, add_run, becomes_corrected, join, new_run, observe, push, with_server,
}

with scenarios, Keys, KeyChecks = FakeKeys.with_keys([("DATABASE_URL", "".bytes)])

// ## Changes that take minutes

// Sends a write while its project's bulk is locked for five minutes.
fn expect_in_the_end(status: Int, send: concurrent fn() -> Reply) {
  while_locked(5m, lag: 1s, () => delayed(10s, () => expect send().status() == status))
}

// At 14 ms for each of the largest runs, the fullest project takes over two minutes to delete.
test "a project whose runs take five minutes to change can be corrected again, and deleted" {
  with_server(() => {
    ann = join("ann").with_timeout(10m)
    project = add_project(ann)
    _ = observe(ann, project, [11, 21, 31])
    path = add_run(ann, project, new_run("bulk"))
    expect becomes_corrected(ann, path)

    expect_in_the_end(204, () => observe(ann, project, [12, 22, 32]))
    expect becomes_corrected(ann, path)
    expect ann.get("{path}/corrected.csv").body.lines()[1] == "2050-01-01,25,27"

    expect_in_the_end(204, () => scenes.set_seasons(ann, project, scenes.twelve_seasons))
    expect becomes_corrected(ann, path)
    expect ann.get("{path}/mapping").json_at("seasons.0.months") == "[1]"

    expect_in_the_end(204, () => ann.delete(project))
    expect test_db.rows("select 1 from run").is_empty()
  })
}

test "no write is refused because its project's other runs are slow to change" {
  write = each(Write.all)
  with_server(() => {
    lab = Lab()
    expect_in_the_end(statuses(write).0, () => lab.reply_to(write))
  })
}

// ## The held project's own requests

test "a held project's own reads are answered at once, as it was before the change" {
  with_server(() => {
    lab = Lab()
    ann = lab.owner
    _ = observe(ann, lab.project, [8, 21, 40])
    run = add_run(ann, lab.project, new_run("CESM2", future: [15, 35]))
    expect scenes.becomes_corrected(ann, run)

    lab.while_held(:observe, 10s, () => {
      began = Clock.now()
      expect ann.get(run).text_at("status") == "corrected"
      expect ann.get("{run}/corrected.csv").body.lines()[1..]
        == ["2050-01-01,15,14.5", "2050-01-01,35,45"]
      expect ann.get("{run}/monthly.csv").body.lines()[1] == "1,23,20,23,25,29.75"
      expect Clock.now() - began < 2s
    })

    expect scenes.becomes_corrected(ann, run)
    expect ann.get("{run}/corrected.csv").body.lines()[1..]
      == ["2050-01-01,15,15.5", "2050-01-01,35,46"]
  })
}

test "a write that has waited 25 s for its turn is refused, and saves nothing" {
  with_server(() => {
    lab = Lab()
    lab.while_held(:observe, 29s, lag: 100ms, () => {
      refused = lab.reply_to(:push)
      expect refused.status() == 503 and refused.text_at("code") == "project_busy"
      expect refused.header("retry-after") == "5"
    })

    expect lab.send(:push) == 201
  })
}

test "observations that wait behind a change of seasons are refused, and aren't saved later" {
  with_server(() => {
    lab = Lab()
    lab.while_held(:choose_seasons, 45s, () => {
      expect time_of(() => expect is_busy(lab.reply_to(:observe))) < 31s
    })

    expect lab.owner.get("{lab.project}/observations").int_at("items.0.samples") == 1
  })
}

// All that a write can change in the lab's project. A long change moves the first two along.
fn contents(lab: Lab) -> List<List<Text?>> {
  id = lab.project.trim_prefix("/projects/")
  test_db.rows("""
    select 'revision ' || max(revision) from run where project = {id}
    union all select 'seasons ' || jsonb_array_length(seasons) from observations where project = {id}
    union all select model from run where project = {id}
    union all select role from st_seat where tenant = {id}
    union all select 'key' from st_key where holder = {id}
    order by 1
    """)
}

test "whichever change holds a project, a write that can't begin is refused and changes nothing" {
  set_time_limit(2m)
  change = each(labs.long_changes)
  write = each(Write.all.filter(write => write is not :add_key))  // That doesn't wait.
  with_server(() => {
    lab = Lab()
    lab.while_held(change, 45s, () => {
      expect 25s <= time_of(() => expect is_busy(lab.reply_to(write))) <= 30s
    })

    wait(5s)
    untouched = lab.twin()
    expect untouched.send(change) == 204
    expect contents(lab) == contents(untouched)
  })
}

test "a write that begins at the end of its wait still has time to finish" {
  with_server(() => {
    lab = Lab()
    batch = List.filled_by(10, n => new_run("M{n}"))
    while_locked(25s, () => {
      _ = tasks.all(
        () => delayed(1s, () => {
          expect lab.send(:choose_seasons) == 204
          scenarios.set_peer("sql", :slow(1s))  // as if the batch were a large one
        }),
        () => delayed(2s, () => {
          expect time_of(() => expect push(lab.owner, lab.project, batch).status() == 201) > 30s
        }),
      )
    })
  })
}

test "a new key doesn't wait for a busy project, even behind another member's write" {
  with_server(() => {
    lab = Lab()
    second = lab.with_new_owner("di")
    lab.while_held(:observe, 10s, lag: 35ms, () => {
      _ = tasks.all(
        () => expect lab.send(:delete_run) == 204,
        () => delayed(1s, () => expect_at_once(201, () => second.reply_to(:add_key))),
      )
    })
  })
}

// Its sender is admitted before it queues, but what counts is their role once it's their turn.
test "a change that has queued is refused if its sender has been demoted meanwhile" {
  write =
    each(Write.choose_seasons, :delete_run, :set_role, :remove_member, :revoke_key, :delete_project)
  with_server(() => {
    lab = Lab()
    second = lab.with_new_owner("di")
    lab.while_held(:observe, 10s, lag: 35ms, () => {
      _ = tasks.all(
        () => expect scenes.set_role(lab.owner, lab.project, "di", "viewer").status() == 204,
        () => delayed(1s, () => expect second.send(write) == 403),
      )
    })

    expect lab.send(write) == 204
  })
}

// ## Crowds that wait for one project

test "scripts that wait to push to a busy project don't hold up anyone else" {
  with_server(() => {
    (lab, bo) = (Lab(), join("bo"))
    (ann, project) = (lab.owner, lab.project)
    scripts = List.filled_by(20, _ => scenes.script_with(scenes.request_key(ann, project, "ann")))
    lab.while_held(:observe, 15s, lag: 50ms, () => {
      _ = tasks.all(
        () => delayed(1s, () => {
          _ = tasks.map_index(20, i => {
            expect push(scripts[i], project, [new_run("M{i}")]).status() == 201
          })
        }),
        () => delayed(6s, () => expect_at_once(200, () => bo.get("/runs"))),
      )
    })
  })
}

test "40 editors who each wait to delete a run don't hold up anyone else" {
  with_server(() => {
    (lab, bo) = (Lab(), join("bo"))
    (ann, project, his) = (lab.owner, lab.project, add_project(bo))
    before = test_db.rows("select model from run order by model")
    editors = List.filled_by(40, i => join("editor{i}"))
    for i in 0..40 { _ = scenes.set_role(ann, project, "editor{i}", "editor") }
    runs = List.filled_by(40, i => add_run(ann, project, new_run("M{i}")))
    lab.while_held(:observe, 10s, lag: 35ms, () => {
      _ = tasks.all(
        () => tasks.map_index(40, i => expect editors[i].delete(runs[i]).status() == 204),
        () => delayed(4s, () => {
          expect time_of(() => expect bo.get("{his}/runs").status() == 200) < 1s
          expect time_of(() => expect observe(bo, his, [1]).status() == 204) < 1s
        }),
      )
    })

    expect test_db.rows("select model from run order by model") == before
  })
}

// The crowd is larger than the 16 connections that the server has for all but long changes.
test "a crowd of writes to a busy project is served in the end, and holds up no other project" {
  (write, people) = (each(Write.all), each(1, 20))
  with_server(() => {
    (lab, bo) = (Lab(), join("bo"))
    his = add_project(bo)
    senders = [copy lab] + List.filled_by(people - 1, n => lab.with_new_owner("owner{n}"))
    (first, again) = statuses(write)
    lab.while_held(:observe, 15s, lag: 50ms, () => {
      _ = tasks.all(
        () => delayed(1s, () => {
          expect tasks.map_index(20, n => senders[n % people].send(write)).sorted()
            == [first] + List.filled(19, again)
        }),
        () => delayed(6s, () => {
          began = Clock.now()
          expect observe(bo, his, [1]).status() == 204 and bo.get("/runs").status() == 200
          expect Clock.now() - began < 3s
        }),
      )
    })
  })
}

// ## Many held projects

// Returns the paths of projects that each have observations and a bulk, which has been corrected.
fn bulky_projects(owner: TestClient, count: Size) -> List<Text> {
  projects = List.filled_by(count, _ => {
    project = add_project(owner)
    _ = observe(owner, project, [8, 21, 40])
    _ = add_run(owner, project, new_run("bulk"))
    project
  })

  expect becomes_true(
    1m,
    () => test_db.rows("select 1 from run where status = 'pending'").is_empty(),
  )
  projects
}

test "fourteen projects that are sent long changes don't hold up another" {
  with_server(() => {
    (ann, bo) = (join("ann").with_timeout(10m), join("bo"))
    (held, baltic) = (bulky_projects(ann, 14), add_project(bo))
    while_locked(10s, () => {
      _ = tasks.all(
        () => delayed(1s, () => {
          expect tasks.map(held, project => send_long(ann, project, :choose_seasons).status())
            == List.filled(14, 204)
        }),
        () => delayed(4s, () => {
          expect_at_once(200, () => bo.get("{baltic}/runs"))
          expect_at_once(201, () => push(bo, baltic, [new_run("new")]))
        }),
      )
    })
  })
}

// Sends the project a long change, and later a push. One that isn't carried doesn't hold it.
fn check_long_change(owner: TestClient, project: Str, kind: LongChange, is_carried: Bool) {
  _ = tasks.all(
    () => {
      reply = send_long(owner, project, kind)
      expect if is_carried { reply.status() == 204 } else { is_busy(reply) }
    },
    () => delayed(if is_carried { 20s } else { 5s }, () => {
      status = if is_carried and kind is :delete_project { 404 } else { 201 }
      waited = time_of(() => expect push(owner, project, [new_run("new")]).status() == status)
      expect (waited >= 2s) == is_carried
    }),
  )
}

test "however many long changes come, twelve are carried, and all else is served at once" {
  set_time_limit(2m)
  (kind, count) = (each(labs.long_changes), each(12, 30))
  with_server(() => {
    (ann, bo) = (join("ann").with_timeout(10m), join("bo"))
    (projects, baltic) = (bulky_projects(ann, count), add_project(bo))
    _ = observe(bo, baltic, [8, 21, 40])
    while_locked(40s, () => {
      _ = tasks.all(
        () => tasks.map_index(count, i => {
          delayed(
            1s + 100ms * i,
            () => check_long_change(ann, projects[i], kind, is_carried: i < 12),
          )
        }),
        () => delayed(8s, () => {
          expect_at_once(200, () => bo.get("{baltic}/runs"))
          expect_at_once(201, () => push(bo, baltic, [new_run("new")]))
          expect becomes_true(
            2s,
            () => bo.get("{baltic}/runs").text_at("items.0.status") == "corrected",
          )
        }),
      )
    })

    unchanged = test_db.rows("""
      select 1 from observations where amounts[1] = 8 and jsonb_array_length(seasons) = 1
      """)
    expect unchanged.size == count - 12 + 1
  })
}

test "long changes that wait for one project don't use up the twelve" {
  with_server(() => {
    (lab, bo) = (Lab(), join("bo"))
    baltic = add_project(bo)
    lab.while_held(:observe, 10s, () => {
      _ = tasks.map_index(31, i => if i < 30 {
        expect lab.send(if i % 2 == 0 { :observe } else { :choose_seasons }) == 204
      } else {
        wait(2s)
        expect_at_once(204, () => observe(bo, baltic, [8, 21, 40]))
      })
    })
  })
}

// ## Copies, which have two projects

test "a run is copied out of a busy project at once, even while that is being deleted" {
  change = each(Write.observe, :delete_project)
  with_server(() => {
    lab = Lab()
    lab.while_held(change, 10s, lag: 35ms, () => {
      wait(1s)
      expect_at_once(201, () => scenes.copy_run(lab.owner, lab.run, lab.source))
    })
  })
}

// What may happen while a copy waits for its turn.
type Meanwhile = original_deleted | source_deleted | removed_from_source | demoted | signed_out

test "a waiting copy doesn't hold up its original, and saves nothing if it may no longer be made" {
  meanwhile = each(Meanwhile.all)
  with_server(() => {
    lab = Lab()
    second = lab.with_new_owner("di")
    lab.while_held(:observe, 15s, lag: 50ms, () => {
      _ = tasks.all(
        // This has to queue ahead of the copy, since it needs the same lock.
        () => if meanwhile is :demoted {
          expect scenes.set_role(lab.owner, lab.project, "di", "viewer").status() == 204
        },
        () => delayed(2s, () => {
          expect second.send(:copy_run) == if meanwhile is :signed_out { 401 } else { 404 }
        }),
        () => delayed(4s, () => {
          began = Clock.now()
          reply = match meanwhile {
            :original_deleted => lab.owner.delete(lab.original)
            :source_deleted => lab.owner.delete(lab.source)
            :removed_from_source => lab.owner.delete(scenes.member_path(lab.owner, lab.source, 1))
            :demoted => observe(lab.owner, lab.source, [1])
            :signed_out => second.owner.post("/logout", "")
          }

          expect reply.status() == 204 and Clock.now() - began < 3s
        }),
      )
    })

    expect lab.owner.get("{lab.project}/runs").int_at("total") == 2
  })
}

// ## Logouts

fn new_session(name: Str) -> TestClient {
  as_user(name).with_login(anonymous().post("/login", scenes.login(name))).with_timeout(10m)
}

// A session can't end in the middle of one of its writes.
test "logouts that wait for a slow change don't hold up anyone else" {
  with_server(() => {
    (lab, bo) = (Lab(), join("bo"))
    lab.while_held(:observe, 15s, lag: 50ms, () => {
      _ = tasks.all(
        () => delayed(1s, () => {
          _ = tasks.map_index(20, _ => expect lab.owner.post("/logout", "").status() == 204)
        }),
        () => delayed(6s, () => expect_at_once(200, () => bo.get("/runs"))),
      )
    })

    expect lab.owner.get("/runs").status() == 401
  })
}

test "a logout during its sender's long change doesn't hold up their other projects" {
  with_server(() => {
    (lab, bo) = (Lab(), join("bo"))
    (baltic, second) = (add_project(bo), new_session("ann"))
    _ = scenes.set_role(bo, baltic, "ann", "editor")
    others = List.filled_by(14, _ => add_project(second))
    lab.while_held(:observe, 10s, () => {
      _ = tasks.all(
        () => expect lab.owner.post("/logout", "").status() == 204,
        () => {
          wait(500ms)
          expect_at_once(201, () => push(second, baltic, [new_run("hers")]))
          expect_at_once(201, () => push(bo, baltic, [new_run("his")]))
          _ = tasks.map(others, other => {
            expect_at_once(201, () => push(second, other, [new_run("hers")]))
            expect_at_once(201, () => second.post("/projects", scenes.new_project))
          })

          expect_at_once(200, () => bo.get("{baltic}/runs"))
        },
      )
    })

    expect lab.owner.get("/runs").status() == 401 and second.get("/runs").status() == 200
  })
}

test "a waiting logout delays no write, and ends its session just if it says so" {
  set_time_limit(2m)
  (change, time, is_idle) = (each(labs.long_changes), each(10s, 40s), each(false, true))
  with_server(() => {
    lab = Lab()
    elsewhere = Write.all.map(_ => Lab { ..lab.twin(), owner: new_session("ann") })
    leaving = if is_idle { new_session("ann") } else { copy lab.owner }

    // The twins have bulks too, but only this lab's is held.
    _ = scenes.add_run(lab.owner, lab.project, new_run("heavy"))
    lab.while_held(change, time, model: "heavy", () => {
      _ = tasks.all(
        () => {
          began = Clock.now()
          reply = leaving.post("/logout", "")
          expect if time < 25s { reply.status() == 204 } else { is_busy(reply) }
          expect Clock.now() - began <= 30s
        },
        () => {
          wait(500ms)
          for at, write in Write.all {
            expect time_of(() => expect elsewhere[at].send(write) == statuses(write).0) < 500ms
          }
        },
      )
    })

    wait(5s)
    expect leaving.get("/runs").status() == if time < 25s { 401 } else { 200 }
    expect elsewhere.all(other => other.owner.get("/runs").status() == 200)
  })
}

test "a steady stream of its sender's short writes doesn't keep a logout waiting" {
  with_server(() => {
    (ann, leaving) = (join("ann"), new_session("ann"))
    projects = List.filled_by(6, _ => add_project(ann))
    scenarios.set_peer("sql", :slow(5ms))
    until = Clock.now() + 3s
    _ = tasks.map_index(7, i => if i < 6 {
      wait(7ms * i)
      while Clock.now() < until {
        expect push(ann, projects[i], [new_run("{Clock.now()}")]).status() == 201
      }
    } else {
      wait(500ms)
      expect_at_once(204, () => leaving.post("/logout", ""))
    })
  })
}

// ## Corrections

// Gives `count` projects their observations, and holds each by this change `delay` later, amid its
// corrections. Another project's run then has to be corrected within `limit`.
fn check_corrections_beside(count: Size, change: LongChange, delay: Duration, limit: Duration) {
  (ann, bo) = (join("ann").with_timeout(10m), join("bo"))
  baltic = add_project(bo)
  _ = observe(bo, baltic, [8, 21, 40])
  projects = List.filled_by(count, _ => add_project(ann))
  for project in projects {
    _ = push(ann, project, List.filled_by(8, n => new_run("M{n}")) + [new_run("bulk")])
  }

  scenarios.set_peer("sql", :slow(10ms))
  _ = tasks.map(projects, project => expect observe(ann, project, [8, 21, 40]).status() == 204)
  wait(delay)
  while_locked(10s, () => {
    _ = tasks.all(
      () => delayed(100ms, () => {
        _ = tasks.map(projects, project => expect send_long(ann, project, change).status() == 204)
      }),
      () => delayed(3s, () => {
        run = add_run(bo, baltic, new_run("tiny", future: [15, 35]))
        expect becomes_true(limit, () => bo.get(run).text_at("status") == "corrected")
        expect bo.get("{run}/corrected.csv").body.lines()[1..]
          == ["2050-01-01,15,14.5", "2050-01-01,35,45"]
      }),
    )
  })

  expect becomes_true(
    15s,
    () => test_db.rows("select 1 from run where status = 'pending'").is_empty(),
  )
}

test "four changes of seasons amid corrections don't stop another project's" {
  with_server(() => check_corrections_beside(4, :choose_seasons, 0s, 3s))
}

// The delays put the changes before and among the corrections. A worker's limit on waiting for a
// lock doesn't follow the test's clock, so test/corrections.py tries that.
test "no long change delays another project's corrections, wherever it finds its own" {
  set_time_limit(5m)
  (change, count, delay) = (each(labs.long_changes), each(4, 12), each(0ms, 600ms, 750ms))
  with_server(() => check_corrections_beside(count, change, delay, 3s))
}

// ## Idempotency keys

test "a write that reuses the idempotency key of a long change waits outside its own project" {
  (change, time) = (each(labs.long_changes), each(8s, 40s))
  with_server(() => {
    (lab, bo) = (Lab(), join("bo"))
    baltic = add_project(bo)
    _ = scenes.set_role(bo, baltic, "ann", "editor")
    keyed = Lab { ..lab, owner: lab.owner.with_header("idempotency-key", "upload 1") }
    keyed.while_held(change, time, () => {
      _ = tasks.all(
        () => {
          reply = push(keyed.owner, baltic, [new_run("hers")])
          expect if time < 25s { reply.text_at("code") == "key_reused" } else { is_busy(reply) }
        },
        () => {
          wait(500ms)
          expect_at_once(201, () => push(bo, baltic, [new_run("his")]))
        },
      )
    })

    expect bo.get("{baltic}/runs").int_at("total") == 1
  })
}
