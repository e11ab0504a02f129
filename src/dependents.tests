import keys { FakeKeys }
import tasks
import server/scenarios { Reply }
import ./practice {
  add_named, colleague, correct, couple, expect_conflict, open_questions, outcome, preparer,
  separated, try_add_named, try_correct, try_decide, with_server,
}

with scenarios
with Keys, KeyChecks = FakeKeys.with_keys([("DATABASE_URL", "".bytes)])

fn try_dependent(file: Str, title: Str, owners: Str = "nobody") -> Reply {
  try_add_named(preparer(), file, "dependent", title, owners)
}

// The refusal also has to tell the preparer what to do.
fn expect_duplicate(reply: Reply) {
  expect_conflict(reply, "duplicate_dependent")
  expect reply.contains("use a different title for a different person")
}

// ## Adding

test "a dependent's title is taken only for that couple's dependents" {
  with_server(() => {
    (ann, _) = couple()
    (stranger, _) = couple()
    expect try_dependent(ann.file, "Sam Lee", "first").status() == 201
    expect_duplicate(try_dependent(ann.file, " sam  LEE ", "second"))
    expect try_dependent(ann.file, "Sam Lee Jr").status() == 201
    expect try_add_named(preparer(), ann.file, "income", "Sam Lee", "first").status() == 201
    expect try_dependent(stranger.file, "Sam Lee").status() == 201
    expect try_dependent(ann.file, "José").status() == 201
    expect_duplicate(try_dependent(ann.file, "JOSÉ"))
    expect ann.titles() == "José, Sam Lee, Sam Lee, Sam Lee Jr"
  })
}

test "the case of a dependent's title follows Unicode's default rules" {
  with_server(() => {
    (ann, _) = couple()
    expect try_dependent(ann.file, "Strauß").status() == 201
    expect_duplicate(try_dependent(ann.file, "STRAUSS"))
    for title in ["Aslı", "ASLI"] { expect try_dependent(ann.file, title).status() == 201 }
  })
}

test "a dependent's title stays taken in both own files, before and after a decision" {
  with_server(() => {
    (wife, husband) = couple()
    sam = add_named(wife.file, "dependent", "Sam", "both")
    (ann, bo) = separated(wife, husband)
    for file in [ann.file, bo.file] { expect_duplicate(try_dependent(file, "Sam")) }
    expect try_decide(wife.file, sam, `{"owners":"first"}`).status() == 204
    expect_duplicate(try_dependent(bo.file, "Sam"))
    expect ann.titles() == "Sam" and bo.titles() == ""
  })
}

test "a dependent's title goes to one of two preparers who add it to each own file at once" {
  with_server(() => {
    (wife, husband) = couple()
    (ann, bo) = separated(wife, husband)
    (hers, his) = simulate(
      only: [],
      () => tasks.all(
        () => try_add_named(preparer(), ann.file, "dependent", "Kim", "first").status(),
        () => try_add_named(colleague(), bo.file, "dependent", "Kim", "second").status(),
      ),
    )

    expect (hers, ann.titles(), his, bo.titles()) is (201, "Kim", 409, "") | (409, "", 201, "Kim")
  })
}

test "a dependent's title doesn't stop a retry of the request that added it" {
  with_server(() => {
    (ann, _) = couple()
    pat = preparer().with_header("idempotency-key", "k")
    id = try_add_named(pat, ann.file, "dependent", "Sam", "first").text_at("id")
    expect try_add_named(pat, ann.file, "dependent", "Sam", "first").text_at("id") == id
  })
}

test "a file that already has a dependent's title twice goes on working" {
  with_server(() => {
    (wife, husband) = couple()
    sam = add_named(wife.file, "dependent", "Sam", "both")
    duplicated = outcome("""
      with added as (
        insert into item (file_id, kind, title, owners, first_share, second_share, others_share)
        select id, 'dependent', 'Sam', 'second', 0, 0, 0 from file returning file_id, id)
      insert into filing (file_id, item_id) select * from added
      """)
    expect duplicated == "saved"

    (ann, bo) = separated(wife, husband)
    expect try_decide(wife.file, sam, `{"owners":"first"}`).status() == 204
    expect try_dependent(bo.file, "Kim").status() == 201
    expect_duplicate(try_dependent(bo.file, "SAM"))
    expect ann.titles() == "Sam" and bo.titles() == "Kim, Sam"
  })
}

// ## Correcting

test "a correction can't give a dependent the title of another in any of the couple's files" {
  with_server(() => {
    (wife, husband) = couple()
    sam = add_named(wife.file, "dependent", "Sam", "both")
    (ann, bo) = separated(wife, husband)
    kim = add_named(ann.file, "dependent", "Kim", "first")
    lou = add_named(bo.file, "dependent", "Lou", "second")
    expect_duplicate(try_correct(wife.file, sam, "Kim"))
    expect_duplicate(try_correct(ann.file, kim, " LOU "))
    expect_duplicate(try_correct(bo.file, lou, "sam"))
    expect (open_questions(), ann.titles(), bo.titles()) is ("Sam", "Kim", "Lou")

    // Its own title, one that was given up and another kind of item's are all free.
    correct(ann.file, add_named(ann.file, "income", "Job", "first"), "Sam")
    _ = add_named(ann.file, "income", "Kit", "first")
    for title in ["Kim", "KIM", "Kit"] { correct(ann.file, kim, title) }
    correct(bo.file, lou, "Kim")
    expect ann.titles() == "Kit, Kit, Sam" and bo.titles() == "Kim"
  })
}

test "a dependent whom a file already holds twice can be corrected, but not back again" {
  with_server(() => {
    (ann, _) = couple()
    _ = add_named(ann.file, "dependent", "Sam", "first")
    twin = add_named(ann.file, "dependent", "Twin", "second")
    expect outcome("update item set title = 'Sam'") == "saved"

    for title in ["Sam", "SAM", "Sam Jr"] { correct(ann.file, twin, title) }
    expect_duplicate(try_correct(ann.file, twin, "Sam"))
    expect ann.titles() == "Sam, Sam Jr"
  })
}

test "a corrected dependent's old title is taken for as long as the former partner keeps it" {
  with_server(() => {
    (wife, husband) = couple()
    sam = add_named(wife.file, "dependent", "Sam", "first")
    (ann, bo) = separated(wife, husband)
    kim = add_named(bo.file, "dependent", "Kim", "second")
    for title in ["Sammy", "Sam", "Samuel"] { correct(ann.file, sam, title) }
    for title in ["Sam", "Samuel"] {
      expect_duplicate(try_correct(bo.file, kim, title))
      expect_duplicate(try_dependent(bo.file, title, "second"))
    }

    expect try_decide(wife.file, sam, `{"owners":"second"}`).status() == 204
      and bo.titles() == "Kim, Sam"
    expect try_correct(wife.file, sam, "Samuel", for_both: true).status() == 204
    correct(bo.file, kim, "Sam")
    expect bo.titles() == "Sam, Samuel"
  })
}

test "a dependent's title goes to just one of two corrections and a new dependent at once" {
  with_server(() => {
    (wife, husband) = couple()
    sam = add_named(wife.file, "dependent", "Sam", "both")
    (ann, bo) = separated(wife, husband)
    lou = add_named(ann.file, "dependent", "Lou", "first")
    statuses = simulate(only: [], () => tasks.map_index(3, i => match i {
      0 => try_correct(wife.file, sam, "Kim").status()
      1 => try_correct(ann.file, lou, "Kim").status()
      else => try_add_named(colleague(), bo.file, "dependent", "Kim", "second").status()
    }))

    expect (statuses, open_questions(), ann.titles(), bo.titles()) is (
      [204, 409, 409],
      "Kim",
      "Lou",
      "",
    )
      | ([409, 204, 409], "Sam", "Kim", "")
      | ([409, 409, 201], "Sam", "Lou", "Kim")
  })
}
