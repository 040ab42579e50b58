import keys { FakeKeys }
import server/scenarios { anonymous }
import ./scenes { login, with_server }

// The test database accepts any client, so its password is empty.
with scenarios, Keys, KeyChecks = FakeKeys.with_keys([("DATABASE_URL", "".bytes)])

test "a name can only be taken once" {
  with_server(() => {
    expect anonymous().post("/join", login("ann")).status() == 200
    expect anonymous().post("/join", login("Ann")).status() == 409
  })
}

test "a session needs the password, and works until its member logs out" {
  with_server(() => {
    _ = scenes.join("ann")
    expect anonymous().post("/login", `{"name":"ann","password":"a wrong guess"}`).status() == 401
    ann = anonymous().with_login(anonymous().post("/login", login("ann")))
    expect ann.get("/projects").status() == 200
    expect ann.post("/logout", "").status() == 204
    expect ann.get("/projects").status() == 401
  })
}
