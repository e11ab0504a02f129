import keys { FakeKeys }
import server/scenarios { anonymous }
import ./practice { couple, preparer, signed_in, with_server, with_token }

with scenarios

// The test database accepts any client, so its password is empty.
with Keys, KeyChecks = FakeKeys.with_keys([("DATABASE_URL", "".bytes)])

test "only a preparer opens a file" {
  with_server(() => {
    (ann, bo) = couple()
    expect ann.file == bo.file

    body = `{"first":{"name":"Cy"},"second":{"name":"Di"}}`
    expect anonymous().post("/files", body).status() == 401
    expect with_token("eve", "a guess").post("/files", body).status() == 401
    expect ann.browser.post("/files", body).status() == 403
    expect preparer().post("/files", body.replace("Di", " ")).status() == 400
  })
}

test "only a preparer hands out tokens, and a new token ends the last one" {
  with_server(() => {
    (ann, bo) = couple()
    expect bo.browser.post("/clients/{ann.id}/token", "").status() == 403
    expect signed_in("ann", ann.id).browser.get("/me").text_at("details.name") == "Ann"
    expect ann.browser.get("/me").status() == 401
    expect preparer().get("/me").status() == 403
  })
}

test "contact details are for their client and the preparer" {
  with_server(() => {
    (ann, bo) = couple()
    moved = `{"name":"Ann Lee","address":"4 Elm Street"}`
    expect ann.browser.put("/me/details", moved).status() == 204
    expect preparer().get("/clients/{ann.id}").json_at("details") == moved
    expect bo.browser.get("/me").json_at("details") == `{"name":"Bo"}`
    expect bo.browser.get("/clients/{ann.id}").status() == 403
    expect bo.browser.put("/clients/{ann.id}/details", moved).status() == 403

    expect preparer().put("/clients/{ann.id}/details", `{"name":"Ann"}`).status() == 204
    expect ann.browser.get("/me").json_at("details") == `{"name":"Ann"}`
  })
}
