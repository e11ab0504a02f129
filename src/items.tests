import keys { FakeKeys }
import tasks
import server/scenarios { Reply }
import ./practice {
  add_named, add_property, colleague, couple, preparer, separated, titles_at, try_add_named,
  try_decide, outcome, with_server,
}

with scenarios
with Keys, KeyChecks = FakeKeys.with_keys([("DATABASE_URL", "".bytes)])

test "both clients see the joint file's items, and nobody else does" {
  with_server(() => {
    (ann, bo) = couple()
    (stranger, _) = couple()
    _ = add_named(ann.file, "income", "Salary", "first")
    _ = add_named(ann.file, "dependent", "Sam", "both")
    expect ann.titles() == "Salary, Sam" and bo.titles() == "Salary, Sam"
    expect titles_at(bo.browser, "{bo.file}/items?kind=dependent") == "Sam"
    expect stranger.titles() == "" and stranger.browser.get("{ann.file}/items").status() == 404
    expect ann.browser.post("{ann.file}/items", `{"kind":"dependent","title":"Kit"}`).status()
      == 403
  })
}

test "a property's shares have to total one hundred percent" {
  with_server(() => {
    (ann, _) = couple()
    refused = [
      `{"first":50,"second":49.99}`,
      `{"first":50,"second":50,"others":1}`,
      `{"first":110,"second":-10}`,
      `{"first":50.001,"second":49.999}`,
      `{"others":100}`,
    ]
    for shares in refused {
      body = `{"kind":"property","title":"Cabin","shares":` + shares + "}"
      expect preparer().post("{ann.file}/items", body).status() == 400
    }

    shares = `{"first":33.33,"second":33.33,"others":33.34}`
    _ = add_property(ann.file, "Cabin", shares)
    listed = ann.browser.get("{ann.file}/items")
    expect listed.int_at("items.size") == 1 and listed.json_at("items.0.shares") == shares
  })
}

test "a list comes in pages" {
  with_server(() => {
    (ann, _) = couple()
    ids = ["A", "B", "C"].map(title => add_named(ann.file, "income", title, "first"))
    one = ann.browser.get("{ann.file}/items?limit=2")
    two = ann.browser.get("{ann.file}/items?limit=2&after={one.text_at("next")}")
    expect ids.all(id => one.contains(id) or two.contains(id))
    expect one.int_at("items.size") == 2 and two.int_at("items.size") == 1
  })
}

// ## One entry for each dependent

fn try_dependent(file: Str, title: Str, owners: Str = "nobody") -> Reply {
  try_add_named(preparer(), file, "dependent", title, owners)
}

fn expect_duplicate(reply: Reply) {
  expect reply.status() == 409 and reply.contains("duplicate_dependent")
  expect reply.contains("use a different title for a different person")
}

test "a dependent's title is taken only for that couple's dependents" {
  with_server(() => {
    (ann, _) = couple()
    (stranger, _) = couple()
    expect try_dependent(ann.file, "Sam Lee", "first").status() == 201
    expect_duplicate(try_dependent(ann.file, " sam  LEE ", "second"))
    expect try_dependent(ann.file, "Sam Lee Jr").status() == 201
    expect try_add_named(preparer(), ann.file, "income", "Sam Lee", "first").status() == 201
    expect try_dependent(stranger.file, "Sam Lee").status() == 201
    expect try_dependent(ann.file, "José").status() == 201
    expect_duplicate(try_dependent(ann.file, "JOSÉ"))
    expect ann.titles() == "José, Sam Lee, Sam Lee, Sam Lee Jr"
  })
}

test "a dependent's title stays taken in both own files, before and after a decision" {
  with_server(() => {
    (wife, husband) = couple()
    sam = add_named(wife.file, "dependent", "Sam", "both")
    (ann, bo) = separated(wife, husband)
    for file in [ann.file, bo.file] { expect_duplicate(try_dependent(file, "Sam")) }
    expect try_decide(wife.file, sam, `{"owners":"first"}`).status() == 204
    expect_duplicate(try_dependent(bo.file, "Sam"))
    expect ann.titles() == "Sam" and bo.titles() == ""
  })
}

test "a dependent's title goes to one of two preparers who add it to each own file at once" {
  with_server(() => {
    (wife, husband) = couple()
    (ann, bo) = separated(wife, husband)
    (hers, his) = simulate(
      only: [],
      () => tasks.all(
        () => try_add_named(preparer(), ann.file, "dependent", "Kim", "first").status(),
        () => try_add_named(colleague(), bo.file, "dependent", "Kim", "second").status(),
      ),
    )

    expect (hers, ann.titles(), his, bo.titles()) is (201, "Kim", 409, "") | (409, "", 201, "Kim")
  })
}

test "a dependent's title doesn't stop a retry of the request that added it" {
  with_server(() => {
    (ann, _) = couple()
    pat = preparer().with_header("idempotency-key", "k")
    id = try_add_named(pat, ann.file, "dependent", "Sam", "first").text_at("id")
    expect try_add_named(pat, ann.file, "dependent", "Sam", "first").text_at("id") == id
  })
}

test "a file that already has a dependent's title twice goes on working" {
  with_server(() => {
    (wife, husband) = couple()
    sam = add_named(wife.file, "dependent", "Sam", "both")
    duplicated = outcome("""
      with added as (
        insert into item (file_id, kind, title, owners, first_share, second_share, others_share)
        select id, 'dependent', 'Sam', 'second', 0, 0, 0 from file returning file_id, id)
      insert into filing (file_id, item_id) select * from added
      """)
    expect duplicated == "saved"

    (ann, bo) = separated(wife, husband)
    expect try_decide(wife.file, sam, `{"owners":"first"}`).status() == 204
    expect try_dependent(bo.file, "Kim").status() == 201
    expect_duplicate(try_dependent(bo.file, "SAM"))
    expect ann.titles() == "Sam" and bo.titles() == "Kim, Sam"
  })
}
