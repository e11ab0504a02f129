import keys { FakeKeys }
import tasks
import server/scenarios
import ./practice {
  Person, add_named, couple, open_questions, try_dispute, preparer, separated, signed_in,
  try_decide, try_separate, try_set_closed, with_server,
}

with scenarios
with Keys, KeyChecks = FakeKeys.with_keys([("DATABASE_URL", "".bytes)])

test "an upload answers a request, until the preparer reopens it" {
  with_server(() => {
    (ann, bo) = couple()
    id = add_named(ann.file, "request", "Mortgage statement", "both")
    _ = add_named(ann.file, "income", "Salary", "first")
    expect ann.owed() == "Mortgage statement" and bo.owed() == "Mortgage statement"

    paper = ann.upload("Gas bill", "&answers={id}")
    expect ann.owed() == "" and bo.owed() == ""
    expect preparer().get("{ann.file}/items?kind=request").text_at("items.0.answer_id") == paper

    reopen = `{"is_closed":false}`
    expect ann.browser.put("{ann.file}/requests/{id}", reopen).status() == 403
    expect preparer().put("{ann.file}/requests/{id}", reopen).status() == 204
    expect ann.owed() == "Mortgage statement" and ann.download(paper).status() == 200

    expect preparer().put("{ann.file}/requests/{id}", `{"is_closed":true}`).status() == 204
    expect ann.owed() == ""
  })
}

test "an upload isn't kept if what it answers isn't one of the file's requests" {
  with_server(() => {
    (ann, _) = couple()
    (stranger, _) = couple()
    ids = [
      add_named(ann.file, "income", "Salary", "first"),
      add_named(stranger.file, "request", "W-2", "first"),
    ]
    for id in ids {
      expect ann.try_upload("W-2", "&answers={id}").status() == 404
    }

    expect ann.titles() == "Salary" and stranger.owed() == "W-2"
  })
}

test "when both clients answer a request at once, one is told that it's closed" {
  with_server(() => {
    (ann, bo) = couple()
    id = add_named(ann.file, "request", "Deed", "both")
    people = [ann, bo]
    statuses = simulate(only: [], () => {
      tasks.map_index(2, i => people[i].try_upload("Scan", "&answers={id}").status())
    })

    expect statuses.sorted() == [201, 409] and people[0].titles() == "Deed, Scan"
  })
}

test "a request that's reopened while it's given to the other client ends up on their list alone" {
  with_server(() => {
    (wife, husband) = couple()
    id = add_named(wife.file, "request", "Deed", "both")
    (ann, bo) = separated(wife, husband)
    expect try_set_closed(ann.file, id, true).status() == 204
    (reopened, decided) = simulate(
      only: [],
      () => tasks.all(
        () => try_set_closed(ann.file, id, false).status(),
        () => try_decide(wife.file, id, `{"owners":"second"}`).status(),
      ),
    )

    expect decided == 204 and ann.owed() == "" and bo.owed() == "Deed"
    expect (reopened, ann.titles()) is (204, "") | (409, "Deed")
  })
}

test "a request that's answered while it's given to the other client keeps its answer, or has none" {
  with_server(() => {
    (wife, husband) = couple()
    id = add_named(wife.file, "request", "Deed", "both")
    (ann, bo) = separated(wife, husband)
    (answered, decided) = simulate(
      only: [],
      () => tasks.all(
        () => ann.try_upload("Scan", "&answers={id}").status(),
        () => try_decide(wife.file, id, `{"owners":"second"}`).status(),
      ),
    )

    expect decided == 204 and ann.owed() == "" and bo.owed() == "Deed"
    expect (answered, ann.titles()) is (201, "Deed, Scan") | (404, "")
  })
}

test "a request that's reopened during a separation is owed, unless that was refused" {
  with_server(() => {
    (wife, _) = couple()
    id = add_named(wife.file, "request", "Deed", "first")
    expect try_set_closed(wife.file, id, true).status() == 204
    (reopened, divided) = simulate(
      only: [],
      () => tasks.all(
        () => try_set_closed(wife.file, id, false).status(),
        () => try_separate(wife.file).status(),
      ),
    )

    expect divided == 201
    expect (reopened, signed_in("ann", wife.id).owed()) is (204, "Deed") | (409, "")
  })
}

// ## Whose an answer is

// How the joint file lists an item, as in "first" or "first, disputed".
fn listed_as(by: Person, id: Str) -> Text {
  list = by.browser.get("{by.file}/items")
  for i in 0..list.int_at("items.size") {
    if list.text_at("items.{i}.id") != id { continue }
    owners = list.text_at("items.{i}.owners")
    return if list.json_at("items.{i}.is_disputed") == "true" {
      "{owners}, disputed"
    } else {
      owners
    }
  }

  "missing"
}

test "an answer that names no owner goes only to the client who was asked" {
  with_server(() => {
    (wife, husband) = couple()
    request = add_named(wife.file, "request", "Bank statement", "first")
    paper = wife.upload("Scan", "&answers={request}")
    expect listed_as(wife, paper) == "first"

    (ann, bo) = separated(wife, husband)
    expect ann.download(paper).status() == 200 and bo.download(paper).status() == 404
    expect open_questions() == ""
  })
}

test "an answer that names only the client who wasn't asked is refused" {
  with_server(() => {
    (wife, husband) = couple()
    request = add_named(wife.file, "request", "W-2", "first")
    expect husband.try_upload("Scan", "&answers={request}&owners=second").status() == 400
    expect wife.titles() == "W-2"

    (ann, _) = separated(wife, husband)
    expect ann.owed() == "W-2"
  })
}

test "an answer that names both keeps them, and one to a disputed request is disputed" {
  with_server(() => {
    (wife, husband) = couple()
    deed = add_named(wife.file, "request", "Deed", "first")
    lease = add_named(wife.file, "request", "Lease", "first")
    expect try_dispute(husband.browser, wife.file, deed).status() == 204
    hers = wife.upload("Hers", "&answers={deed}")
    theirs = wife.upload("Theirs", "&answers={lease}&owners=both")
    expect listed_as(wife, hers) == "first, disputed" and listed_as(wife, theirs) == "both"

    (ann, bo) = separated(wife, husband)
    expect ann.titles() == "Hers, Theirs" and bo.titles() == "Theirs"
    expect open_questions() == "Hers"
    expect preparer().get("/questions").text_at("items.0.question") == "disputed"
  })
}

test "an answer that races a dispute or a decision takes the request as it then is" {
  is_dispute = each(true, false)
  with_server(() => {
    (ann, bo) = couple()
    id = add_named(ann.file, "request", "Deed", "first")
    (paper, status) = simulate(
      only: [],
      () => tasks.all(
        () => ann.upload("Scan", "&answers={id}"),
        () => if is_dispute {
          try_dispute(bo.browser, bo.file, id).status()
        } else {
          try_decide(bo.file, id, `{"owners":"second"}`).status()
        },
      ),
    )

    expect (is_dispute, status, listed_as(ann, paper)) is (true, 204, "first, disputed")
      | (false, 204, "second")
      | (_, 409, "first")
  })
}
