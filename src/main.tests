import keys { FakeKeys }
import server/scenarios { anonymous }
import ./practice { couple, preparer, separated, signed_in, with_server, with_setting, with_token }

with scenarios

// The test database accepts any client, so its password is empty.
with Keys, KeyChecks = FakeKeys.with_keys([("DATABASE_URL", "".bytes)])

test "only a preparer opens a file" {
  with_server(() => {
    (ann, bo) = couple()
    expect ann.file == bo.file

    body = `{"first":{"name":"Cy"},"second":{"name":"Di"}}`
    expect anonymous().post("/files", body).status() == 401
    expect with_token("eve", "a guess").post("/files", body).status() == 401
    expect ann.browser.post("/files", body).status() == 403
    expect preparer().post("/files", body.replace("Di", " ")).status() == 400
  })
}

test "only a preparer hands out tokens, and a new token ends the last one" {
  with_server(() => {
    (ann, bo) = couple()
    expect bo.browser.post("/clients/{ann.id}/token", "").status() == 403
    expect signed_in("ann", ann.id).browser.get("/me").text_at("details.name") == "Ann"
    expect ann.browser.get("/me").status() == 401
    expect preparer().get("/me").status() == 403
  })
}

test "contact details are for their client and the preparer" {
  with_server(() => {
    (ann, bo) = couple()
    moved = `{"name":"Ann Lee","address":"4 Elm Street"}`
    expect ann.browser.put("/me/details", moved).status() == 204
    expect preparer().get("/clients/{ann.id}").json_at("details") == moved
    expect bo.browser.get("/me").json_at("details") == `{"name":"Bo"}`
    expect bo.browser.get("/clients/{ann.id}").status() == 403
    expect bo.browser.put("/clients/{ann.id}/details", moved).status() == 403

    expect preparer().put("/clients/{ann.id}/details", `{"name":"Ann"}`).status() == 204
    expect ann.browser.get("/me").json_at("details") == `{"name":"Ann"}`
  })
}

test "a preparer finds a client by name, and goes from their file to the joint one and back" {
  with_server(() => {
    (wife, husband) = couple()
    expect wife.browser.get(wife.file).text_at("clients.1.name") == "Bo"
    expect wife.browser.get("/clients").status() == 403

    (ann, bo) = separated(wife, husband)
    found = preparer().get("/clients?name=an")
    expect found.int_at("items.size") == 1
      and "/files/{found.text_at("items.0.file_id")}" == ann.file
    expect preparer().get("/clients?name=%25").int_at("items.size") == 0

    own = ann.browser.get(ann.file)
    expect own.text_at("stage") == "own" and own.int_at("clients.size") == 1
    joint = preparer().get("/files/{own.text_at("joint_id")}")
    expect joint.text_at("stage") == "separated"
    expect "/files/{joint.text_at("clients.1.file_id")}" == bo.file
  })
}

test "a client can't store idempotency keys without end" {
  with_setting("CLIENT_WRITES_PER_DAY=3", () => {
    (_, bo) = couple()
    statuses = List.filled_by(4, i => {
      bo.browser.with_header("idempotency-key", "{i}").put("/me/details", `{"name":"Bo"}`).status()
    })

    expect statuses == [204, 204, 204, 429]
  })
}
