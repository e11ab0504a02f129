import keys { FakeKeys }
import server/scenarios { anonymous, wait }
import ./practice {
  Person, add_named, couple, preparer, signed_in, try_dispute, with_server, with_setting,
  with_token,
}

with scenarios

// The test database accepts any client, so its password is empty.
with Keys, KeyChecks = FakeKeys.with_keys([("DATABASE_URL", "".bytes)])

test "only a preparer opens a file" {
  with_server(() => {
    (ann, bo) = couple()
    expect ann.file == bo.file

    body = `{"first":{"name":"Cy"},"second":{"name":"Di"}}`
    expect anonymous().post("/files", body).status() == 401
    expect with_token("eve", "a guess").post("/files", body).status() == 401
    expect ann.browser.post("/files", body).status() == 403
    expect preparer().post("/files", body.replace("Di", " ")).status() == 400
  })
}

test "only a preparer hands out tokens, and a new token ends the last one" {
  with_server(() => {
    (ann, bo) = couple()
    expect bo.browser.post("/clients/{ann.id}/token", "").status() == 403
    expect signed_in("ann", ann.id).browser.get("/me").text_at("details.name") == "Ann"
    expect ann.browser.get("/me").status() == 401
    expect preparer().get("/me").status() == 403
  })
}

test "a key stops a second upload but not a second token, and ends with its client's token" {
  with_server(() => {
    (ann, _) = couple()
    retrying = Person { ..ann, browser: ann.browser.with_header("idempotency-key", "k") }
    id = retrying.upload("Scan")
    expect retrying.upload("Scan") == id and ann.titles() == "Scan"

    pat = preparer().with_header("idempotency-key", "t")
    tokens = List.filled_by(2, _ => pat.post("/clients/{ann.id}/token", "").text_at("token"))
    expect tokens[0] != tokens[1] and with_token("ann", tokens[0]).get("/me").status() == 401

    browser = with_token("ann", tokens[1]).with_header("idempotency-key", "k")
    again = Person { ..ann, browser }
    expect again.upload("Scan") != id and again.titles() == "Scan, Scan"
  })
}

test "a client can't store idempotency keys without end" {
  with_setting("CLIENT_WRITES_PER_DAY=3", () => {
    (_, bo) = couple()
    statuses = List.filled_by(4, i => {
      bo.browser.with_header("idempotency-key", "{i}").put("/me/details", `{"name":"Bo"}`).status()
    })

    expect statuses == [204, 204, 204, 429]
  })
}

table Write      | usual_status: Int {
  details        | 204
  dispute        | 204
  upload         | 201
  refused_upload | 404
  misspelt       | 400
}

fn try_write(by: Person, write: Write, item: Str) -> Int {
  match write {
    :details => by.browser.put("/me/details", `{"phone":"555 0100"}`).status()
    :dispute => try_dispute(by.browser, by.file, item).status()
    :upload => by.try_upload("Scan").status()
    :refused_upload => by.try_upload("Scan", "&answers={by.id}").status()
    :misspelt => by.try_upload("Scan", "&owner=first").status()
  }
}

test "each of a client's writes counts toward their limit for the day, and toward nobody else's" {
  spent_on = each(Write.all)
  with_setting("CLIENT_WRITES_PER_DAY=2", () => {
    (ann, bo) = couple()
    deed = add_named(bo.file, "request", "Deed", "both")
    for _ in 0..2 {
      expect try_write(bo, spent_on, deed) == spent_on.usual_status
    }

    for write in Write.all { expect try_write(bo, write, deed) == 429 }

    expect bo.owed() == "Deed"
    expect try_write(ann, spent_on, deed) == spent_on.usual_status
    for _ in 0..3 {
      expect try_dispute(preparer(), bo.file, deed).status() == 204
    }

    wait(23h)
    expect try_write(bo, spent_on, deed) == 429
    wait(2h)
    expect try_write(bo, spent_on, deed) == spent_on.usual_status
  })
}
