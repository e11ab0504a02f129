import keys { FakeKeys }
import server/scenarios { wait }
import ./practice {
  add_named, add_property, couple, expect_conflict, id_of, open_questions, preparer, separated,
  titles_at, try_add_named, try_decide, try_dispute, try_separate, try_set_closed, with_server,
}

with scenarios
with Keys, KeyChecks = FakeKeys.with_keys([("DATABASE_URL", "".bytes)])

const to_ann: Str = `{"owners":"first"}`
const to_bo: Str = `{"owners":"second"}`

test "a disputed dependent is with neither client until the preparer decides" {
  with_server(() => {
    (wife, husband) = couple()
    joint = wife.file
    (kit, sam) =
      (add_named(joint, "dependent", "Kit", "first"), add_named(joint, "dependent", "Sam", "both"))
    expect try_dispute(husband.browser, joint, kit).status() == 204

    (ann, bo) = separated(wife, husband)
    expect ann.titles() == "" and bo.titles() == "" and open_questions() == "Kit, Sam"
    for refused in [`{"owners":"both"}`, `{"owners":"nobody"}`, `{}`, `{"shares":{"first":100}}`] {
      expect try_decide(joint, sam, refused).status() == 400
    }

    expect bo.browser.put("{joint}/items/{sam}/decision", to_bo).status() == 403
    expect bo.browser.get("/questions").status() == 403
    expect try_decide(joint, sam, to_bo).status() == 204
    expect ann.titles() == "" and bo.titles() == "Sam" and open_questions() == "Kit"
    expect preparer().get("/questions").text_at("items.0.question") == "disputed"
  })
}

test "after the separation, the preparer can reopen a question or correct a decision" {
  with_server(() => {
    (wife, husband) = couple()
    joint = wife.file
    sam = add_named(joint, "dependent", "Sam", "first")
    (ann, bo) = separated(wife, husband)
    expect try_dispute(bo.browser, joint, sam).status() == 404
      and try_dispute(ann.browser, ann.file, sam).status() == 409
    expect try_dispute(preparer(), joint, sam).status() == 204
    expect ann.titles() == "" and open_questions() == "Sam"

    expect try_decide(joint, sam, to_ann).status() == 204
      and try_decide(joint, sam, to_bo).status() == 204
    expect ann.titles() == "" and bo.titles() == "Sam" and open_questions() == ""
  })
}

test "a disputed document stays within reach, and a joint return can't be taken from anyone" {
  with_server(() => {
    (wife, husband) = couple()
    joint = wife.file
    (w2, receipt) = (wife.upload("W-2", "&owners=first"), wife.upload("Receipt"))
    past = wife.via_preparer().upload("Return", "&is_joint_return=true")
    expect try_dispute(husband.browser, joint, w2).status() == 204

    (ann, bo) = separated(wife, husband)
    expect ann.titles() == "Receipt, Return, W-2" and bo.titles() == "Receipt, Return"
    expect open_questions() == "Receipt, W-2"
    expect try_dispute(preparer(), joint, past).status() == 409
      and try_decide(joint, past, to_ann).status() == 409
    expect try_decide(joint, receipt, `{"owners":"nobody"}`).status() == 400
    expect try_decide(joint, receipt, to_bo).status() == 204
    expect ann.download(receipt).status() == 404 and bo.download(receipt).status() == 200

    // What's added later can't be handed to the other client.
    lease = ann.upload("Lease")
    expect try_decide(joint, lease, to_bo).status() == 404
      and try_decide(ann.file, lease, to_bo).status() == 409
  })
}

test "a disputed property keeps its shares until new ones total one hundred percent" {
  with_server(() => {
    (wife, husband) = couple()
    joint = wife.file
    house = add_property(joint, "House", `{"first":50,"second":50}`)
    expect try_dispute(wife.browser, joint, house).status() == 204

    (ann, bo) = separated(wife, husband)
    expect try_decide(joint, house, `{"shares":{"first":70,"second":50}}`).status() == 400
    expect try_decide(joint, house, to_ann).status() == 400
    expect bo.browser.get("{bo.file}/items").json_at("items.0.share") == "50.00"
    expect try_decide(joint, house, `{"shares":{"first":100}}`).status() == 204
    expect ann.browser.get("{ann.file}/items").json_at("items.0.share") == "100.00"
    expect bo.titles() == ""
  })
}

test "a client isn't asked again for a paper that they've sent" {
  with_server(() => {
    (wife, husband) = couple()
    joint = wife.file
    deed = add_named(joint, "request", "Deed", "both")
    (ann, bo) = separated(wife, husband)
    _ = ann.upload("Scan", "&answers={deed}")
    expect try_dispute(preparer(), joint, deed).status() == 204 and bo.owed() == ""
    expect try_decide(joint, deed, `{"owners":"both"}`).status() == 204
    expect ann.owed() == "" and bo.owed() == "Deed"
  })
}

test "a request can't be reopened while it's disputed, or for a client who no longer owes it" {
  with_server(() => {
    (wife, husband) = couple()
    joint = wife.file
    deed = add_named(joint, "request", "Deed", "both")
    (ann, bo) = separated(wife, husband)
    expect try_set_closed(bo.file, deed, true).status() == 204

    expect try_dispute(preparer(), joint, deed).status() == 204
    expect try_set_closed(bo.file, deed, false).status() == 409 and bo.owed() == ""
    expect try_decide(joint, deed, to_ann).status() == 204
    expect try_set_closed(bo.file, deed, false).status() == 409
      and bo.owed() == ""
      and ann.owed() == "Deed"
    expect try_decide(joint, deed, to_bo).status() == 204
    expect try_set_closed(bo.file, deed, false).status() == 204
      and bo.owed() == "Deed"
      and ann.owed() == ""
  })
}

test "a decision before the separation leaves nothing to ask, and questions can be listed by file" {
  with_server(() => {
    (ann, _) = couple()
    (other, _) = couple()
    expect try_decide(ann.file, add_named(ann.file, "dependent", "Sam", "both"), to_ann).status()
      == 204
    _ = add_named(other.file, "income", "Rent", "nobody")
    expect try_separate(ann.file).int_at("questions") == 0
    expect try_separate(other.file).int_at("questions") == 1
    expect titles_at(preparer(), "/questions?file_id={id_of(ann.file)}") == ""
    expect titles_at(preparer(), "/questions?file_id={id_of(other.file)}") == "Rent"
  })
}

test "a couple's questions are listed by the joint file's id, and not by an own file's" {
  with_server(() => {
    (wife, husband) = couple()
    _ = add_named(wife.file, "dependent", "Sam", "both")
    wait(1m)
    _ = preparer().post("{wife.file}/items", `{"kind":"income","title":"Rent"}`)
    (ann, _) = separated(wife, husband)
    hers = preparer().get("/questions?file_id={id_of(ann.file)}")
    expect hers.status() == 200 and hers.int_at("items.size") == 0

    joint_id = preparer().get(ann.file).text_at("joint_id")
    expect joint_id == id_of(wife.file)
    one = preparer().get("/questions?file_id={joint_id}&limit=1")
    two = preparer().get("/questions?file_id={joint_id}&limit=1&after={one.text_at("next")}")
    for (page, title, question) in [
      (one, "Sam", "claimed_by_both"),
      (two, "Rent", "no_named_owner"),
    ] {
      expect page.int_at("items.size") == 1 and page.text_at("items.0.title") == title
      expect page.text_at("items.0.question") == question
    }

    expect not two.body.contains(`"next"`)
  })
}

test "each conflict has a code that says why" {
  with_server(() => {
    (wife, husband) = couple()
    joint = wife.file
    past = wife.via_preparer().upload("Return", "&is_joint_return=true")
    deed = add_named(joint, "request", "Deed", "both")
    w2 = add_named(joint, "request", "W-2", "first")
    expect try_set_closed(joint, w2, true).status() == 204
    expect_conflict(try_dispute(preparer(), joint, w2), "closed")
    expect_conflict(wife.via_preparer().try_upload("Scan", "&answers={w2}"), "closed")
    expect_conflict(try_dispute(preparer(), joint, past), "joint_return")

    (ann, bo) = separated(wife, husband)
    expect_conflict(try_dispute(preparer(), ann.file, deed), "not_joint")
    expect_conflict(try_separate(joint), "separated")
    expect_conflict(try_add_named(preparer(), joint, "income", "Job", "first"), "separated")

    expect try_set_closed(bo.file, deed, true).status() == 204
    expect try_decide(joint, deed, to_ann).status() == 204
    expect_conflict(try_set_closed(bo.file, deed, false), "not_owed")
  })
}
