import keys { FakeKeys }
import server/scenarios { anonymous }
import ./scenes { login, with_server }

// The test database accepts any client, so its password is empty.
with scenarios, Keys, KeyChecks = FakeKeys.with_keys([("DATABASE_URL", "".bytes)])

test "a name can only be taken once" {
  with_server(() => {
    expect anonymous().post("/join", login("ann")).status() == 200
    expect anonymous().post("/join", login("Ann")).status() == 409
  })
}
