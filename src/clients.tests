import json
import keys { FakeKeys }
import tasks
import server/scenarios
import ./practice { Person, couple, id_of, preparer, separated, with_server }

with scenarios
with Keys, KeyChecks = FakeKeys.with_keys([("DATABASE_URL", "".bytes)])

fn Person.details(self) -> Text { @browser.get("/me").json_at("details") }

fn Person.sends(self, body: Str) -> Int { @browser.put("/me/details", body).status() }

fn Person.is_given(self, body: Str) -> Int {
  preparer().put("/clients/{@id}/details", body).status()
}

test "a preparer finds a client by name, and goes from their file to the joint one and back" {
  with_server(() => {
    (wife, husband) = couple()
    expect wife.browser.get(wife.file).text_at("clients.1.name") == "Bo"
    expect wife.browser.get("/clients").status() == 403

    (ann, bo) = separated(wife, husband)
    found = preparer().get("/clients?name=an")
    expect found.int_at("items.size") == 1
      and "/files/{found.text_at("items.0.file_id")}" == ann.file
    expect preparer().get("/clients?name=%25").int_at("items.size") == 0

    own = ann.browser.get(ann.file)
    expect own.text_at("stage") == "own" and own.int_at("clients.size") == 1
    joint = preparer().get("/files/{own.text_at("joint_id")}")
    expect joint.text_at("stage") == "separated"
    expect "/files/{joint.text_at("clients.1.file_id")}" == bo.file
  })
}

test "contact details are for their client and the preparer" {
  with_server(() => {
    (ann, bo) = couple()
    moved = `{"name":"Ann","address":"4 Elm Street"}`
    expect ann.browser.put("/me/details", moved).status() == 204
    expect preparer().get("/clients/{ann.id}").json_at("details") == moved
    expect bo.browser.get("/me").json_at("details") == `{"name":"Bo"}`
    expect bo.browser.get("/clients/{ann.id}").status() == 403
    expect bo.browser.put("/clients/{ann.id}/details", moved).status() == 403

    expect preparer().put("/clients/{ann.id}/details", `{"address":null}`).status() == 204
    expect ann.browser.get("/me").json_at("details") == `{"name":"Ann"}`
  })
}

test "only a preparer changes a name, before or after the separation" {
  with_server(() => {
    (wife, husband) = couple()
    expect wife.is_given(`{"name":"Ann Quill"}`) == 204
    expect husband.is_given(`{"name":"Bo Quill"}`) == 204
    expect husband.sends(`{"name":"Ann Quill"}`) == 403

    (ann, bo) = separated(wife, husband)
    expect bo.sends(`{"name":"Ann Quill","phone":"555 0199"}`) == 403
    for body in [`{"name":"bo quill"}`, `{"name":"Bo Quill "}`] { expect bo.sends(body) == 403 }
    expect bo.details() == `{"name":"Bo Quill"}`
    found = preparer().get("/clients?name=Ann+Quill")
    expect found.int_at("items.size") == 1 and found.text_at("items.0.id") == ann.id

    expect bo.sends(`{"name":"Bo Quill","phone":"555 0199"}`) == 204
    expect bo.details() == `{"name":"Bo Quill","phone":"555 0199"}`
    expect bo.is_given(`{"name":"Bo Reed"}`) == 204
    expect bo.details() == `{"name":"Bo Reed","phone":"555 0199"}`
  })
}

test "a detail that's left out stays as it was, and null removes one" {
  with_server(() => {
    (ann, _) = couple()
    full = `{"name":"Ann","email":"ann@example.com","phone":"555 0100","address":"4 Elm St"}`
    expect ann.sends(full) == 204
    expect ann.is_given(`{"name":"Anne"}`) == 204 and ann.details() == full.replace("Ann", "Anne")

    moved = `{"name":"Anne","email":"ann@example.com","address":"9 Oak Rd"}`
    expect ann.sends(`{"phone":null,"address":"9 Oak Rd"}`) == 204 and ann.details() == moved
    expect ann.sends(`{}`) == 204 and ann.is_given(`{}`) == 204 and ann.details() == moved
    for body in [`{"name":null}`, `{"name":"  ","email":null}`, `{"emial":null}`, "null", "[]"] {
      expect ann.is_given(body) == 400 and ann.sends(body) == 400 and ann.details() == moved
    }
  })
}

test "a name has up to 200 characters and an address up to 500, and only a client has either" {
  with_server(() => {
    (ann, _) = couple()
    longest = json.object().put("name", "é".repeat(200)).put("address", "é".repeat(500)).finish()
    expect ann.is_given(longest) == 204
    for (field, size) in [("name", 201), ("address", 501)] {
      expect ann.is_given(json.object().put(field, "é".repeat(size)).finish()) == 400
    }

    expect ann.details() == longest
    expect preparer().put("/clients/{id_of(ann.file)}/details", `{"name":"Cy"}`).status() == 404
  })
}

// ## Any changes, against a plain map

type Detail = name | email | phone | address
type Sent = left_out | null | same | new

// What's sent for each `Detail`, in order.
data Change { is_by_preparer: Bool, sent: [Sent; 4] }
type Changes = List<Change> where it.size <= 8

test "a change to a client's details changes just those that it sends" (changes: Changes) {
  set_time_limit(120s)
  with_server(() => {
    (ann, bo) = couple()
    var saved = Map.of(Detail.all, detail => (copy detail.name, "first {detail.name}"))
    expect ann.is_given(json.encode(saved)) == 204

    for turn, change in changes {
      var body = Map<Text, Text?>(), wanted = copy saved
      for detail in Detail.all {
        match change.sent[Int(detail)] {
          :left_out => {}
          :null => body[detail.name] = none
          :same => body[detail.name] = saved.get(detail.name).map(value => copy value)
          :new => body[detail.name] = "{detail.name} {turn}"
        }
      }

      for field, value in body {
        if value is some(text) { wanted[field] = text } else { _ = wanted.swap_remove(field) }
      }

      text = json.encode(body)
      status = if change.is_by_preparer { ann.is_given(text) } else { ann.sends(text) }
      expect status == match change.sent[Int(Detail.name)] {
        :null => 400
        :new if not change.is_by_preparer => 403
        else => 204
      }

      if status == 204 { saved = wanted }
      expect json.decode<Map<Text, Text>>(ann.details()) == saved
    }

    expect bo.details() == `{"name":"Bo"}`
  })
}

test "writes at once keep each other's details, and a client can't put their old name back" {
  with_server(() => {
    (ann, _) = couple()
    statuses = simulate(only: [], () => tasks.map_index(4, i => match i {
      0 => ann.is_given(`{"name":"Anne"}`)
      1 => ann.is_given(`{"email":"a@b.c"}`)
      2 => ann.sends(`{"phone":"555"}`)
      else => ann.sends(`{"name":"Ann","address":"Elm"}`)
    }))

    expect (statuses, ann.details()) is (
      [204, 204, 204, 204],
      `{"name":"Anne","email":"a@b.c","phone":"555","address":"Elm"}`,
    ) | ([204, 204, 204, 403], `{"name":"Anne","email":"a@b.c","phone":"555"}`)
  })
}
