// Tests that try every route, including any that's added later, for what one client can learn of
// another.
import keys { FakeKeys }
import server/access_test { Customer }
import server/scenarios { Reply }
import server/two_worlds
import ./practice {
  Person, add_named, add_property, couple, preparer, separated, try_decide, try_dispute,
  with_server,
}

with scenarios
with Keys, KeyChecks = FakeKeys.with_keys([("DATABASE_URL", "".bytes)])

// Makes every kind of change that a client's own file can have, and returns the last reply.
fn start_a_new_life(ann: Person, shared_request: Str, unwanted_request: Str) -> Reply {
  _ = ann.upload("Lease")
  _ = ann.upload("Scan", "&answers={shared_request}")
  for kind in ["income", "dependent", "request"] { _ = add_named(ann.file, kind, "New", "first") }
  _ = add_property(ann.file, "Flat", `{"first":50,"others":50}`)
  closed = preparer().put("{ann.file}/requests/{unwanted_request}", `{"is_closed":true}`)
  expect closed.status() == 204
  ann.browser.put("/me/details", `{"name":"Ann Lee","address":"4 Elm Street"}`)
}

// The scene runs with and without Ann's changes, and Bo has to get the same replies in both.
test "Bo can't tell that anything was added to Ann's file" {
  set_time_limit(5m)
  two_worlds.run(with_server, worlds => {
    (wife, husband) = couple()
    deed = add_named(wife.file, "request", "Deed", "both")
    statement = add_named(wife.file, "request", "Statement", "both")
    _ = add_property(wife.file, "House", `{"first":50,"second":50}`)
    _ = wife.upload("Return", "&is_joint_return=true")
    (ann, bo) = separated(wife, husband)

    _ = worlds.secretly(
      owner: ann.browser,
      outsiders: [bo.browser],
      () => start_a_new_life(ann, deed, statement),
    )
    for file in [wife.file, ann.file, bo.file] { _ = try_dispute(bo.browser, file, deed) }
    _ = bo.upload("Copy", "&answers={deed}")
  })
}

fn set_up_couple(name: Str) -> Customer {
  (ann, bo) = couple()
  _ = ann.browser.put("/me/details", `{"name":"` + name + `"}`)
  request = add_named(ann.file, "request", "{name}'s deed", "both")
  _ = add_named(ann.file, "request", "{name}'s passport", "first")
  _ = add_named(ann.file, "request", "{name}'s W-2", "first")
  _ = ann.download(ann.upload("{name}'s scan", "&answers={request}"))
  _ = try_dispute(bo.browser, bo.file, add_named(ann.file, "dependent", "{name}'s child", "first"))
  salary = add_named(ann.file, "income", "{name}'s salary", "first")
  _ = try_decide(ann.file, salary, `{"owners":"both"}`)
  house = add_property(ann.file, "{name}'s house", `{"first":100}`)
  _ = try_decide(ann.file, house, `{"shares":{"first":50,"second":30,"others":20}}`)
  for list in ["{ann.file}/items", "/me/owed"] {
    _ = ann.browser.get("{list}?after={ann.browser.get("{list}?limit=1").text_at("next")}")
  }

  Customer {
    people: [ann.browser, bo.browser],
    staff: [preparer()],
    staff_only: [
      "POST /files",
      "/clients/*",
      "/questions",
      "POST /files/:file/items",
      "/files/:file/items/:id/decision",
      "/files/:file/requests/:id",
      "/files/:file/separation",
    ],
  }
}

test "each route keeps couples apart, and clients out of the preparer's work" {
  set_time_limit(5m)

  // Trying this route as staff would end the tokens that the test uses. main.tests covers it.
  access_test.run(with_server, set_up_couple, [:untested("/clients/:id/token")])
}
