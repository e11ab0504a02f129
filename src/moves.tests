import keys { FakeKeys }
import tasks
import time
import server/scenarios { Reply, wait }
import server/test_db
import ./practice {
  add_named, add_property, colleague, couple, entries, expect_conflict, former_couple, id_of,
  moves_of, open_questions, outcome, preparer, separated, try_add_named, try_decide, try_dispute,
  try_move, try_move_as_answer, try_set_closed, with_server,
}

with scenarios
with Keys, KeyChecks = FakeKeys.with_keys([("DATABASE_URL", "".bytes)])

test "a document is moved to the former partner's file, and back" {
  with_server(() => {
    (joint, ann, bo) = former_couple()
    lease = ann.via_preparer().upload("Lease")
    hers = entries(ann).body
    expect try_move(ann.file, lease).status() == 204
    expect ann.titles() == "" and entries(bo).body == hers
    for file in [ann.file, bo.file] {
      expect ann.browser.get("{file}/documents/{lease}").status() == 404
    }

    expect bo.download(lease).body == "the pages of Lease"
    expect try_move(ann.file, lease).status() == 404

    expect colleague().post("{bo.file}/items/{lease}/move", `{}`).status() == 204
    expect entries(ann).body == hers and bo.titles() == ""
    expect moves_of(joint) == ["Lease to second by pat", "Lease to first by quinn"]
  })
}

test "a dependent, a property and a request are moved" {
  with_server(() => {
    (_, ann, bo) = former_couple()
    ids = [
      add_named(ann.file, "dependent", "Kim", "first"),
      add_property(ann.file, "Flat", `{"first":40,"others":60}`),
      add_named(ann.file, "request", "Rent receipts", "first"),
    ]
    for id in ids { expect try_move(ann.file, id).status() == 204 }

    expect ann.titles() == "" and ann.owed() == ""
    expect bo.titles() == "Flat, Kim, Rent receipts" and bo.owed() == "Rent receipts"
    expect entries(bo, "?kind=property").json_at("items.0.share") == "40.00"
    again = try_add_named(preparer(), ann.file, "dependent", "Kim", "first")
    expect_conflict(again, "duplicate_dependent")
  })
}

test "a disputed request leaves the file when its answer is moved" {
  with_server(() => {
    (wife, husband) = couple()
    deed = add_named(wife.file, "request", "Deed", "first")
    (ann, bo) = separated(wife, husband)
    paper = ann.via_preparer().upload("Paper", "&answers={deed}")
    expect try_dispute(preparer(), wife.file, deed).status() == 204
    expect try_move(ann.file, paper).status() == 204
    expect ann.titles() == "" and bo.titles() == "Paper" and open_questions() == "Deed"
    expect try_decide(wife.file, deed, `{"owners":"first"}`).status() == 204
      and ann.owed() == "Deed"
  })
}

test "a client's upload and the joint file's items aren't moved, and a client moves nothing" {
  with_server(() => {
    (wife, husband) = couple()
    past = wife.via_preparer().upload("Return", "&is_joint_return=true")
    salary = add_named(wife.file, "income", "Salary", "first")
    expect_conflict(try_move(wife.file, salary), "not_own")

    (ann, bo) = separated(wife, husband)
    lease = ann.upload("My lease")
    before = (entries(ann).body, entries(bo).body)
    expect_conflict(try_move(ann.file, lease), "clients_own")
    for id in [salary, past] { expect_conflict(try_move(ann.file, id), "from_joint") }
    expect_conflict(try_move(wife.file, salary), "not_own")
    expect ann.browser.post("{ann.file}/items/{lease}/move", `{}`).status() == 403
    expect ann.browser.get("/moves").status() == 403
    expect (entries(ann).body, entries(bo).body) == before and moves_of(wife.file).is_empty()
  })
}

test "a request is only moved while it's open, and leaves its paper behind" {
  with_server(() => {
    (_, ann, bo) = former_couple()
    slip = add_named(ann.file, "request", "Pay slip", "first")
    paper = ann.upload("Paper", "&answers={slip}")
    expect_conflict(try_move(ann.file, slip), "closed")
    expect try_set_closed(ann.file, slip, false).status() == 204
    expect try_move(ann.file, slip).status() == 204
    expect bo.owed() == "Pay slip" and bo.titles() == "Pay slip" and not entries(bo).contains(paper)
    expect ann.titles() == "Paper" and ann.download(paper).status() == 200
  })
}

test "an item with no record of who added it is moved, unless it's a document" {
  with_server(() => {
    (_, ann, bo) = former_couple()
    as_an_earlier_build = outcome("""
      with added as (
          insert into item (file_id, kind, title, owners, first_share, second_share, others_share)
          select id, kind, kind, side, 0, 0, 0 from file, unnest(array['document', 'dependent']) kind
          where side = 'first' returning file_id, id, kind),
        saved as (insert into content select id, 'pages' from added where kind = 'document')
      insert into filing (file_id, item_id) select file_id, id from added
      """)
    expect as_an_earlier_build == "saved"

    lease = entries(ann, "?kind=document").text_at("items.0.id")
    kim = entries(ann, "?kind=dependent").text_at("items.0.id")
    expect_conflict(try_move(ann.file, lease), "clients_own")
    expect try_move(ann.file, kim).status() == 204
    expect ann.titles() == "document" and bo.titles() == "dependent"
  })
}

// ## Answering a request in the new file

test "a moved answer reopens one client's copy of a request, and can close the other's" {
  with_server(() => {
    (wife, husband) = couple()
    w2 = add_named(wife.file, "request", "W-2", "both")
    (ann, bo) = separated(wife, husband)
    paper = ann.via_preparer().upload("Paper", "&answers={w2}")
    expect try_move_as_answer(ann.file, paper, w2).status() == 204
    expect ann.owed() == "W-2" and not entries(ann).contains("answer_id")

    his = entries(bo, "?kind=request")
    expect bo.owed() == "" and his.json_at("items.0.is_closed") == "true"
    expect his.text_at("items.0.answer_id") == paper

    expect try_move(bo.file, paper).status() == 204
    expect ann.owed() == "W-2" and bo.owed() == "W-2"
  })
}

test "a move that can't answer its request changes nothing" {
  with_server(() => {
    (joint, ann, bo) = former_couple()
    hers = add_named(ann.file, "request", "Hers", "first")
    his = add_named(bo.file, "request", "His", "second")
    job = add_named(ann.file, "income", "Job", "first")
    paper = ann.via_preparer().upload("Paper", "&answers={hers}")
    before = entries(ann).body
    expect try_move_as_answer(ann.file, job, his).status() == 400

    expect try_set_closed(bo.file, his, true).status() == 204
    expect_conflict(try_move_as_answer(ann.file, paper, his), "closed")
    for id in [hers, paper] {
      expect try_move_as_answer(ann.file, paper, id).status() == 404
    }

    expect entries(ann).body == before and bo.titles() == "His" and moves_of(joint).is_empty()
  })
}

// ## The record

test "the record lists every couple's moves, oldest first and in pages" {
  with_server(() => {
    (joint, ann, bo) = former_couple()
    (their_joint, _, stranger) = former_couple()
    job = add_named(ann.file, "income", "Job", "first")
    kim = add_named(stranger.file, "dependent", "Kim", "second")
    wait(1h)
    began = Clock.now()
    for (file, id) in [(ann.file, job), (stranger.file, kim), (bo.file, job)] {
      expect try_move(file, id).status() == 204
    }

    expect moves_of(joint) == ["Job to second by pat", "Job to first by pat"]
    expect moves_of(their_joint) == ["Kim to first by pat"] and moves_of(ann.file).is_empty()

    one = preparer().get("/moves?limit=2")
    two = preparer().get("/moves?limit=2&after={one.text_at("next")}")
    expect one.text_at("items.0.item_id") == job and one.text_at("items.1.item_id") == kim

    moved_at = two.text_at("items.0.moved_at")
    expect time.parse(moved_at) is some(at) and began <= at <= Clock.now()
    entry = json.object()
      .put("item_id", job)
      .put("file_id", id_of(joint))
      .put("kind", "income")
      .put("title", "Job")
      .put("to", "first")
      .put("by", "pat")
      .put("moved_at", moved_at)
      .finish()
    expect two.json_at("items") == "[{entry}]"
  })
}

test "whatever fails, a move and its entry are saved together or not at all, and a retry moves once" {
  set_time_limit(120s)
  with_server(() => {
    (wife, husband) = couple()
    w2 = add_named(wife.file, "request", "W-2", "both")
    (ann, bo) = separated(wife, husband)
    paper = ann.via_preparer().upload("Paper", "&answers={w2}")
    pat = preparer().with_header("idempotency-key", "k")
    (path, body) = ("{ann.file}/items/{paper}/move", json.object().put("answers", w2).finish())
    reply = simulate(() => pat.post(path, body))

    // Whose request the paper answers, who owns it, and how many moves are recorded.
    saved = test_db.rows("""
      select file.side, item.owners, (select count(*) from move)
      from filing join file on file.id = filing.file_id join item on item.id = filing.answer_id
      """)
    is_whole = saved == [["second", "second", "1"]]
    expect is_whole or (saved == [["first", "first", "0"]] and reply.end is not :status(204))

    expect pat.post(path, body).status() == 204
    expect ann.owed() == "W-2" and bo.owed() == ""
    expect moves_of(wife.file) == ["Paper to second by pat"]
  })
}

// ## Several writes at once

test "moves that cross both succeed, and an item that's moved twice at once goes once" {
  with_server(() => {
    (joint, ann, bo) = former_couple()
    (a, b) = (ann.via_preparer().upload("A"), bo.via_preparer().upload("B"))
    statuses = simulate(only: [], () => tasks.map_index(3, i => {
      if i < 2 { try_move(ann.file, a).status() } else { try_move(bo.file, b).status() }
    }))

    expect statuses[..2].sorted() == [204, 404] and statuses[2] == 204
    expect ann.titles() == "B" and bo.titles() == "A"
    expect moves_of(joint).sorted() == ["A to second by pat", "B to first by pat"]
  })
}

test "a request that's answered while it's moved either stays with its answer, or goes open" {
  with_server(() => {
    (_, ann, bo) = former_couple()
    slip = add_named(ann.file, "request", "Slip", "first")
    (moved, answered) = simulate(
      only: [],
      () => tasks.all(
        () => try_move(ann.file, slip).status(),
        () => ann.try_upload("Paper", "&answers={slip}").status(),
      ),
    )

    expect (moved, answered, ann.titles(), bo.owed()) is (204, 404, "", "Slip")
      | (409, 201, "Paper, Slip", "")
  })
}

test "a request that's given to the other client while its answer is moved is theirs alone" {
  with_server(() => {
    (wife, husband) = couple()
    deed = add_named(wife.file, "request", "Deed", "second")
    (ann, bo) = separated(wife, husband)
    paper = bo.via_preparer().upload("Paper", "&answers={deed}")
    statuses = simulate(
      only: [],
      () => tasks.all(
        () => try_move(bo.file, paper).status(),
        () => try_decide(wife.file, deed, `{"owners":"first"}`).status(),
      ),
    )

    expect statuses == (204, 204)
    expect ann.titles() == "Deed, Paper" and ann.owed() == "Deed" and bo.titles() == ""
  })
}

test "a request that's answered by a move and an upload at once takes just one of them" {
  with_server(() => {
    (_, ann, bo) = former_couple()
    slip = add_named(bo.file, "request", "Slip", "second")
    paper = ann.via_preparer().upload("Paper")
    (moved, uploaded) = simulate(
      only: [],
      () => tasks.all(
        () => try_move_as_answer(ann.file, paper, slip).status(),
        () => bo.try_upload("Scan", "&answers={slip}").status(),
      ),
    )

    expect (moved, uploaded, ann.titles(), bo.titles()) is (204, 409, "", "Paper, Slip")
      | (409, 201, "Paper", "Scan, Slip")
  })
}
