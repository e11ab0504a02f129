import keys { FakeKeys }
import server/scenarios
import ./practice { Person, couple, preparer, separated, with_server }

with scenarios
with Keys, KeyChecks = FakeKeys.with_keys([("DATABASE_URL", "".bytes)])

fn Person.details(self) -> Text { @browser.get("/me").json_at("details") }

fn Person.sends(self, body: Str) -> Int { @browser.put("/me/details", body).status() }

fn Person.is_given(self, body: Str) -> Int {
  preparer().put("/clients/{@id}/details", body).status()
}

test "only a preparer changes a name, before or after the separation" {
  with_server(() => {
    (wife, husband) = couple()
    expect wife.is_given(`{"name":"Ann Quill"}`) == 204
    expect husband.is_given(`{"name":"Bo Quill"}`) == 204
    expect husband.sends(`{"name":"Ann Quill"}`) == 403

    (ann, bo) = separated(wife, husband)
    expect bo.sends(`{"name":"Ann Quill","phone":"555 0199"}`) == 403
    for body in [`{"name":"bo quill"}`, `{"name":"Bo Quill "}`] { expect bo.sends(body) == 403 }
    expect bo.details() == `{"name":"Bo Quill"}`
    found = preparer().get("/clients?name=Ann+Quill")
    expect found.int_at("items.size") == 1 and found.text_at("items.0.id") == ann.id

    expect bo.sends(`{"name":"Bo Quill","phone":"555 0199"}`) == 204
    expect bo.details() == `{"name":"Bo Quill","phone":"555 0199"}`
    expect bo.is_given(`{"name":"Bo Reed","phone":"555 0199"}`) == 204
    expect bo.details() == `{"name":"Bo Reed","phone":"555 0199"}`
  })
}

test "a detail that's left out stays as it was, and null removes one" {
  with_server(() => {
    (ann, _) = couple()
    full = `{"name":"Ann","email":"ann@example.com","phone":"555 0100","address":"4 Elm St"}`
    expect ann.sends(full) == 204
    expect ann.is_given(`{"name":"Anne"}`) == 204 and ann.details() == full.replace("Ann", "Anne")

    moved = `{"name":"Anne","email":"ann@example.com","address":"9 Oak Rd"}`
    expect ann.sends(`{"phone":null,"address":"9 Oak Rd"}`) == 204 and ann.details() == moved
    expect ann.sends(`{}`) == 204 and ann.is_given(`{}`) == 204 and ann.details() == moved
    for body in [`{"name":null}`, `{"name":"  ","email":null}`, `{"emial":null}`, "null", "[]"] {
      expect ann.is_given(body) == 400 and ann.sends(body) == 400 and ann.details() == moved
    }
  })
}
