// These tests run the real server beside an empty database, on a simulated network and clock.
import keys { FakeKeys }
import server/db { Schema }
import server/scenarios { TestClient, anonymous, as_user }
import server/test_db

with scenarios

// The test database accepts any client, so its password is empty.
with Keys, KeyChecks = FakeKeys.with_keys([("DATABASE_URL", "".bytes)])

const preparer_token: Str = "the-token-of-the-preparer"

fn with_server(scene: fn()) {
  test_db.run(
    main,
    database.Migrations.steps,
    settings: ["PREPARER_TOKENS=pat:{preparer_token}"],
    scene,
  )
}

fn with_token(name: Str, token: Str) -> TestClient {
  as_user(name).with_header("authorization", "Bearer {token}")
}

fn preparer() -> TestClient { with_token("pat", preparer_token) }

test "only a preparer opens a file" {
  with_server(() => {
    expect anonymous().post("/files", "").status() == 401
    expect with_token("eve", "a guess").post("/files", "").status() == 401
    expect preparer().post("/files", "").status() == 201
  })
}
