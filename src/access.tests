// Tests that try every route, including any that's added later, for what one client can learn of
// another.
import json
import keys { FakeKeys }
import tasks
import server/access_test { Customer }
import server/scenarios { Reply }
import server/test_db
import server/two_worlds
import ./practice {
  Person, add_named, add_property, couple, former_couple, outcome, try_correct, try_set_closed,
  preparer, separated, try_decide, try_dispute, try_move, try_move_as_answer, with_server,
}

with scenarios
with Keys, KeyChecks = FakeKeys.with_keys([("DATABASE_URL", "".bytes)])

// Separates a couple, and returns the client who will have something to hide, and then the other.
fn mover_and_other(wife: Person, husband: Person, is_ann_moving: Bool) -> (Person, Person) {
  (ann, bo) = separated(wife, husband)
  if is_ann_moving { (ann, bo) } else { (bo, ann) }
}

// Makes every kind of change that a client's own file can have, and returns the last reply.
fn start_a_new_life(mover: Person, shared_request: Str, unwanted_request: Str) -> Reply {
  side = mover.browser.get("/me").text_at("side")
  _ = mover.upload("Lease", "&answers={shared_request}")
  expect try_set_closed(mover.file, shared_request, false).status() == 204
  _ = mover.upload("Scan", "&answers={shared_request}")
  _ = mover.upload("Scan")
  for kind in ["income", "dependent", "request"] { _ = add_named(mover.file, kind, "New", side) }
  _ = add_property(mover.file, "Flat", `{"` + side + `":50,"others":50}`)
  expect try_set_closed(mover.file, unwanted_request, true).status() == 204
  expect try_correct(mover.file, shared_request, "Deed, to 4 Elm Street").status() == 204
  expect preparer().put("/clients/{mover.id}/details", `{"name":"Lee"}`).status() == 204
  mover.browser.put("/me/details", `{"address":"4 Elm Street"}`)
}

// The preparer disputes a shared request and decides it each way, from each of those states, and
// leaves it with both clients. The watcher reads their lists after every step.
fn settle_every_way(joint: Str, request: Str, watcher: Person) {
  steps = "disputed first second disputed second first disputed both first both second both"
  for step in steps.words() {
    status = if step == "disputed" {
      try_dispute(preparer(), joint, request).status()
    } else {
      try_decide(joint, request, `{"owners":"` + step + `"}`).status()
    }

    expect status == 204
    _ = (watcher.titles(), watcher.owed())
  }
}

// The scene runs with and without one client's changes, and the other has to get the same replies
// in both.
test "neither client can tell that anything was added to the other's file" {
  set_time_limit(10m)
  is_ann_moving = each(true, false)
  two_worlds.run(with_server, worlds => {
    (wife, husband) = couple()
    deed = add_named(wife.file, "request", "Deed", "both")
    statement = add_named(wife.file, "request", "Statement", "both")
    _ = add_property(wife.file, "House", `{"first":50,"second":50}`)
    _ = wife.via_preparer().upload("Return", "&is_joint_return=true")
    (mover, other) = mover_and_other(wife, husband, is_ann_moving)

    _ = worlds.secretly(
      owner: mover.browser,
      outsiders: [other.browser],
      () => start_a_new_life(mover, deed, statement),
    )
    _ = (other.titles(), other.owed())
    for request in [deed, statement] { settle_every_way(wife.file, request, other) }
    for file in [wife.file, mover.file, other.file] { _ = try_dispute(other.browser, file, deed) }
    _ = other.upload("Copy", "&answers={deed}")
  })
}

test "neither client can tell that items were moved away and back" {
  set_time_limit(10m)
  two_worlds.run(with_server, worlds => {
    (wife, husband) = couple()
    deed = add_named(wife.file, "request", "Deed", "both")
    (ann, bo) = separated(wife, husband)
    paper = ann.via_preparer().upload("Scan", "&answers={deed}")
    flat = add_property(ann.file, "Flat", `{"first":40,"others":60}`)

    _ = worlds.secretly(owner: preparer(), outsiders: [ann.browser, bo.browser], () => {
      for file in [ann.file, bo.file] {
        expect try_move_as_answer(file, paper, deed).status() == 204
        expect try_move(file, flat).status() == 204
      }

      preparer().get("/moves")
    })

    for Person { browser, file, .. } in [ann, bo] {
      _ = try_dispute(browser, file, flat)
      _ = browser.put("{file}/requests/{deed}", `{"is_closed":false}`)
      _ = browser.put("{file}/items/{paper}/decision", `{"owners":"first"}`)
    }
  })
}

test "a client whose file is full takes no room from the other" {
  set_time_limit(120s)
  is_ann_moving = each(true, false)
  with_server(() => {
    (wife, husband) = couple()
    (mover, other) = mover_and_other(wife, husband, is_ann_moving)
    filled = outcome("""
      with added as (
        insert into item (file_id, kind, title, owners, first_share, second_share, others_share)
        select file_id, 'income', 'Job', side, 0, 0, 0 from client, generate_series(1, 9999)
        where client.id::text = {mover.id} returning file_id, id)
      insert into filing (file_id, item_id) select * from added
      """)
    expect filled == "saved"
    expect tasks.map_index(2, _ => mover.try_upload("Last").status()).sorted() == [201, 409]
    expect mover.try_upload("More").status() == 409
    expect other.try_upload("Lease").status() == 201

    // A moved item takes room in its new file, and leaves room in its old one.
    kim = add_named(other.file, "dependent", "Kim", "nobody")
    job = mover.browser.get("{mover.file}/items?kind=income&limit=1").text_at("items.0.id")
    expect try_move(other.file, kim).status() == 409 and other.titles() == "Kim, Lease"
    expect try_move(mover.file, job).status() == 204
    for_the_last_place =
      tasks.all(() => try_move(other.file, kim).status(), () => mover.try_upload("More").status())
    expect for_the_last_place is (204, 409) | (409, 201)
  })
}

fn set_up_couple(name: Str) -> Customer {
  (ann, bo) = couple()
  details = json.object().put("name", name).put("address", "{name}'s street").finish()
  _ = preparer().put("/clients/{ann.id}/details", details)
  _ = ann.browser.put("/me/details", details)
  request = add_named(ann.file, "request", "{name}'s deed", "both")
  _ = add_named(ann.file, "request", "{name}'s passport", "first")
  _ = add_named(ann.file, "request", "{name}'s W-2", "first")
  _ = ann.download(ann.upload("{name}'s scan", "&answers={request}"))
  _ = try_dispute(bo.browser, bo.file, add_named(ann.file, "dependent", "{name}'s child", "first"))
  salary = add_named(ann.file, "income", "{name}'s salary", "first")
  _ = try_decide(ann.file, salary, `{"owners":"both"}`)
  house = add_property(ann.file, "{name}'s house", `{"first":100}`)
  _ = try_decide(ann.file, house, `{"shares":{"first":50,"second":30,"others":20}}`)
  for list in ["{ann.file}/items", "/me/owed"] {
    _ = ann.browser.get("{list}?after={ann.browser.get("{list}?limit=1").text_at("next")}")
  }

  // Only a couple who have separated have anything to move.
  (_, former, _) = former_couple()
  _ = try_move(former.file, add_named(former.file, "income", "{name}'s job", "first"))

  Customer {
    people: [ann.browser, bo.browser],
    staff: [preparer()],
    staff_only: [
      "POST /files",
      "/clients/*",
      "/moves",
      "/questions",
      "POST /files/:file/items",
      "/files/:file/items/:id/decision",
      "/files/:file/items/:id/move",
      "/files/:file/items/:id/title",
      "/files/:file/requests/:id",
      "/files/:file/separation",
    ],
    never_changes: [([ann.browser, bo.browser], "select id, name from client order by id")],
  }
}

test "each route keeps couples apart, and clients out of the preparer's work" {
  set_time_limit(5m)

  // Trying this route as staff would end the tokens that the test uses. main.tests covers it.
  access_test.run(with_server, set_up_couple, [:untested("/clients/:id/token")], test_db.rows)
}
