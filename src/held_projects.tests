// A project is held while a long change to it is under way. These test who else that may reach.
import keys { FakeKeys }
import tasks
import server/scenarios { Reply, TestClient, anonymous, as_user, becomes_true, wait }
import server/test_db
import ./labs { Lab, Write, hold_quietly, is_busy, time_of }
import ./scenes {
  add_project, add_run, join, new_run, observe, push, set_seasons, twelve_seasons, with_server,
}

with scenarios, Keys, KeyChecks = FakeKeys.with_keys([("DATABASE_URL", "".bytes)])

// ## Writes that wait too long

test "observations that wait behind a change of seasons are refused, and aren't saved later" {
  with_server(() => {
    lab = Lab()
    _ = tasks.map_index(3, i => match i {
      0 => hold_quietly(45s)
      1 => {
        wait(1s)
        expect lab.send(:choose_seasons) == 204
      }
      else => {
        wait(2s)
        expect time_of(() => expect is_busy(observe(lab.owner, lab.project, [9, 22, 41]))) < 31s
      }
    })

    expect lab.owner.get("{lab.project}/observations").int_at("items.0.samples") == 1
  })
}

// Runs `meanwhile` a second into this change, which can't finish until `time` has passed.
fn while_held(
  lab: Lab,
  change: Write,
  time: Duration,
  model: Str = "bulk",
  meanwhile: concurrent fn(),
) {
  _ = tasks.map_index(3, i => match i {
    0 => hold_quietly(time, model)
    1 => {
      wait(1s)
      expect lab.send(change) == 204
    }
    else => {
      wait(2s)
      meanwhile()
    }
  })
}

// All that a write can change in the lab's project. A long change moves the first two along.
fn contents(lab: Lab) -> List<List<Text?>> {
  id = lab.project.trim_prefix("/projects/")
  test_db.rows("""
    select 'revision ' || max(revision) from run where project = {id}
    union all select 'seasons ' || jsonb_array_length(seasons) from observations where project = {id}
    union all select model from run where project = {id}
    union all select role from st_seat where tenant = {id}
    union all select 'key' from st_key where holder = {id}
    order by 1
    """)
}

test "whichever change holds a project, a write that can't begin is refused and changes nothing" {
  set_time_limit(2m)
  change = each(labs.long_changes)
  write = each(Write.all.filter(write => write is not :add_key))  // That doesn't wait.
  with_server(() => {
    lab = Lab()
    while_held(lab, change, 45s, () => {
      expect 25s <= time_of(() => expect is_busy(lab.reply_to(write))) <= 30s
    })

    wait(5s)
    untouched = lab.twin()
    expect untouched.send(change) == 204
    expect contents(lab) == contents(untouched)
  })
}

test "a write that begins at the end of its wait still has time to finish" {
  with_server(() => {
    lab = Lab()
    _ = tasks.map_index(3, i => match i {
      0 => hold_quietly(25s)
      1 => {
        wait(1s)
        expect lab.send(:choose_seasons) == 204
        scenarios.set_peer("sql", :slow(1s))  // as if the batch were a large one
      }
      else => {
        wait(2s)
        batch = List.filled_by(10, n => new_run("M{n}"))
        expect time_of(() => expect push(lab.owner, lab.project, batch).status() == 201) > 30s
      }
    })
  })
}

test "a held project's own reads are answered at once, as it was before the change" {
  with_server(() => {
    lab = Lab()
    ann = lab.owner
    _ = observe(ann, lab.project, [8, 21, 40])
    run = add_run(ann, lab.project, new_run("CESM2", future: [15, 35]))
    expect scenes.becomes_corrected(ann, run)

    _ = tasks.map_index(3, i => match i {
      0 => hold_quietly(10s)
      1 => {
        wait(1s)
        expect observe(ann, lab.project, [9, 22, 41]).status() == 204
      }
      else => {
        wait(2s)
        began = Clock.now()
        expect ann.get(run).text_at("status") == "corrected"
        expect ann.get("{run}/corrected.csv").body.lines()[1..]
          == ["2050-01-01,15,14.5", "2050-01-01,35,45"]
        expect ann.get("{run}/monthly.csv").body.lines()[1] == "1,23,20,23,25,29.75"
        expect Clock.now() - began < 2s
      }
    })

    expect scenes.becomes_corrected(ann, run)
    expect ann.get("{run}/corrected.csv").body.lines()[1..]
      == ["2050-01-01,15,15.5", "2050-01-01,35,46"]
  })
}

// ## Many held projects

// Returns the paths of projects that each have observations and a bulk, which has been corrected.
fn bulky_projects(owner: TestClient, count: Size) -> List<Text> {
  projects = List.filled_by(count, _ => {
    project = add_project(owner)
    _ = observe(owner, project, [8, 21, 40])
    _ = add_run(owner, project, new_run("bulk"))
    project
  })

  expect becomes_true(
    1m,
    () => test_db.rows("select 1 from run where status = 'pending'").is_empty(),
  )
  projects
}

fn send_long(owner: TestClient, project: Str, kind: Write) -> Reply {
  match kind {
    :observe => observe(owner, project, [9, 22, 41])
    :choose_seasons => set_seasons(owner, project, twelve_seasons)
    :delete_project => owner.delete(project)
    else => panic("it's a long change")
  }
}

fn expect_at_once(status: Int, send: fn() -> Reply) {
  expect time_of(() => expect send().status() == status) < 2s
}

test "fourteen projects that are sent long changes don't hold up another" {
  with_server(() => {
    (ann, bo) = (join("ann").with_timeout(10m), join("bo"))
    (held, baltic) = (bulky_projects(ann, 14), add_project(bo))
    _ = tasks.map_index(3, i => match i {
      0 => hold_quietly(10s)
      1 => {
        wait(1s)
        expect tasks.map(held, project => send_long(ann, project, :choose_seasons).status())
          == List.filled(14, 204)
      }
      else => {
        wait(4s)
        expect_at_once(200, () => bo.get("{baltic}/runs"))
        expect_at_once(201, () => push(bo, baltic, [new_run("new")]))
      }
    })
  })
}

test "however many long changes come, twelve are carried, and all else is served at once" {
  set_time_limit(2m)
  (kind, count) = (each(labs.long_changes), each(12, 30))
  with_server(() => {
    (ann, bo) = (join("ann").with_timeout(10m), join("bo"))
    (projects, baltic) = (bulky_projects(ann, count), add_project(bo))
    _ = observe(bo, baltic, [8, 21, 40])
    _ = tasks.map_index(count + 2, i => if i == count {
      hold_quietly(40s)
    } else if i == count + 1 {
      wait(8s)
      expect_at_once(200, () => bo.get("{baltic}/runs"))
      expect_at_once(201, () => push(bo, baltic, [new_run("new")]))
      expect becomes_true(
        2s,
        () => bo.get("{baltic}/runs").text_at("items.0.status") == "corrected",
      )
    } else {
      wait(1s + 100ms * i)
      _ = tasks.all(
        () => {
          reply = send_long(ann, projects[i], kind)
          expect if i < 12 { reply.status() == 204 } else { is_busy(reply) }
        },
        () => {
          // A project isn't held by a change that's still waiting to begin.
          wait(if i < 12 { 20s } else { 5s })
          status = if i < 12 and kind is :delete_project { 404 } else { 201 }
          waited = time_of(() => expect push(ann, projects[i], [new_run("new")]).status() == status)
          expect (waited < 2s) == (i >= 12)
        },
      )
    })

    unchanged = test_db.rows("""
      select 1 from observations where amounts[1] = 8 and jsonb_array_length(seasons) = 1
      """)
    expect unchanged.size == count - 12 + 1
  })
}

test "long changes that wait for one project don't use up the twelve" {
  with_server(() => {
    (lab, bo) = (Lab(), join("bo"))
    baltic = add_project(bo)
    while_held(lab, :observe, 10s, () => {
      _ = tasks.map_index(31, i => if i < 30 {
        expect lab.send(if i % 2 == 0 { :observe } else { :choose_seasons }) == 204
      } else {
        wait(2s)
        expect_at_once(204, () => observe(bo, baltic, [8, 21, 40]))
      })
    })
  })
}

// ## Logouts

fn new_session(name: Str) -> TestClient {
  as_user(name).with_login(anonymous().post("/login", scenes.login(name))).with_timeout(10m)
}

test "a logout during its sender's long change doesn't hold up their other projects" {
  with_server(() => {
    (lab, bo) = (Lab(), join("bo"))
    (baltic, second) = (add_project(bo), new_session("ann"))
    _ = scenes.set_role(bo, baltic, "ann", "editor")
    others = List.filled_by(14, _ => add_project(second))
    while_held(lab, :observe, 10s, () => {
      _ = tasks.all(
        () => expect lab.owner.post("/logout", "").status() == 204,
        () => {
          wait(500ms)
          expect_at_once(201, () => push(second, baltic, [new_run("hers")]))
          expect_at_once(201, () => push(bo, baltic, [new_run("his")]))
          _ = tasks.map(others, other => {
            expect_at_once(201, () => push(second, other, [new_run("hers")]))
            expect_at_once(201, () => second.post("/projects", scenes.new_project))
          })

          expect_at_once(200, () => bo.get("{baltic}/runs"))
        },
      )
    })

    expect lab.owner.get("/runs").status() == 401 and second.get("/runs").status() == 200
  })
}

test "a waiting logout delays no write, and ends its session just if it says so" {
  set_time_limit(2m)
  (change, time, is_idle) = (each(labs.long_changes), each(10s, 40s), each(false, true))
  with_server(() => {
    lab = Lab()
    elsewhere = Write.all.map(_ => Lab { ..lab.twin(), owner: new_session("ann") })
    leaving = if is_idle { new_session("ann") } else { copy lab.owner }

    // The twins have bulks too, but only this lab's is held.
    _ = scenes.add_run(lab.owner, lab.project, new_run("heavy"))
    while_held(lab, change, time, model: "heavy", () => {
      _ = tasks.all(
        () => {
          began = Clock.now()
          reply = leaving.post("/logout", "")
          expect if time < 25s { reply.status() == 204 } else { is_busy(reply) }
          expect Clock.now() - began <= 30s
        },
        () => {
          wait(500ms)
          for at, write in Write.all {
            expect time_of(() => expect elsewhere[at].send(write) == labs.statuses(write).0) < 500ms
          }
        },
      )
    })

    wait(5s)
    expect leaving.get("/runs").status() == if time < 25s { 401 } else { 200 }
    expect elsewhere.all(other => other.owner.get("/runs").status() == 200)
  })
}

test "a steady stream of its sender's short writes doesn't keep a logout waiting" {
  with_server(() => {
    (ann, leaving) = (join("ann"), new_session("ann"))
    projects = List.filled_by(6, _ => add_project(ann))
    scenarios.set_peer("sql", :slow(5ms))
    until = Clock.now() + 3s
    _ = tasks.map_index(7, i => if i < 6 {
      wait(7ms * i)
      while Clock.now() < until {
        expect push(ann, projects[i], [new_run("{Clock.now()}")]).status() == 201
      }
    } else {
      wait(500ms)
      expect_at_once(204, () => leaving.post("/logout", ""))
    })
  })
}

// ## Corrections

// Gives `count` projects their observations, and holds each by this change `delay` later, amid its
// corrections. Another project's run then has to be corrected within `limit`.
fn check_corrections_beside(count: Size, change: Write, delay: Duration, limit: Duration) {
  (ann, bo) = (join("ann").with_timeout(10m), join("bo"))
  baltic = add_project(bo)
  _ = observe(bo, baltic, [8, 21, 40])
  projects = List.filled_by(count, _ => add_project(ann))
  for project in projects {
    _ = push(ann, project, List.filled_by(8, n => new_run("M{n}")) + [new_run("bulk")])
  }

  scenarios.set_peer("sql", :slow(10ms))
  _ = tasks.map(projects, project => expect observe(ann, project, [8, 21, 40]).status() == 204)
  wait(delay)
  _ = tasks.map_index(3, i => match i {
    0 => hold_quietly(10s)
    1 => {
      wait(100ms)
      _ = tasks.map(projects, project => expect send_long(ann, project, change).status() == 204)
    }
    else => {
      wait(3s)
      run = add_run(bo, baltic, new_run("tiny", future: [15, 35]))
      expect becomes_true(limit, () => bo.get(run).text_at("status") == "corrected")
      expect bo.get("{run}/corrected.csv").body.lines()[1..]
        == ["2050-01-01,15,14.5", "2050-01-01,35,45"]
    }
  })

  expect becomes_true(
    15s,
    () => test_db.rows("select 1 from run where status = 'pending'").is_empty(),
  )
}

test "four changes of seasons amid corrections don't stop another project's" {
  with_server(() => check_corrections_beside(4, :choose_seasons, 0s, 3s))
}

// The delays put the changes before and among the corrections. A worker's limit on waiting for a
// lock doesn't follow the test's clock, so test/corrections.py tries that.
test "no long change delays another project's corrections, wherever it finds its own" {
  set_time_limit(5m)
  (change, count, delay) = (each(labs.long_changes), each(4, 12), each(0ms, 600ms, 750ms))
  with_server(() => check_corrections_beside(count, change, delay, 3s))
}

// ## Idempotency keys

test "a write that reuses the idempotency key of a long change waits outside its own project" {
  (change, time) = (each(labs.long_changes), each(8s, 40s))
  with_server(() => {
    (lab, bo) = (Lab(), join("bo"))
    baltic = add_project(bo)
    _ = scenes.set_role(bo, baltic, "ann", "editor")
    keyed = Lab { ..lab, owner: lab.owner.with_header("idempotency-key", "upload 1") }
    while_held(keyed, change, time, () => {
      _ = tasks.all(
        () => {
          reply = push(keyed.owner, baltic, [new_run("hers")])
          expect if time < 25s { reply.text_at("code") == "key_reused" } else { is_busy(reply) }
        },
        () => {
          wait(500ms)
          expect_at_once(201, () => push(bo, baltic, [new_run("his")]))
        },
      )
    })

    expect bo.get("{baltic}/runs").int_at("total") == 1
  })
}
