import keys { FakeKeys }
import server/scenarios
import ./practice {
  add_named, add_property, couple, preparer, separated, titles_at, try_separate, with_server,
}

with scenarios
with Keys, KeyChecks = FakeKeys.with_keys([("DATABASE_URL", "".bytes)])

test "each item goes to its named owners, and a joint return to both" {
  with_server(() => {
    (wife, husband) = couple()
    _ = add_named(wife.file, "income", "Salary", "first")
    _ = add_named(wife.file, "income", "Interest", "both")
    _ = add_named(wife.file, "dependent", "Kit", "second")
    _ = add_named(wife.file, "dependent", "Sam", "both")
    _ = add_property(wife.file, "House", `{"first":60,"second":30,"others":10}`)
    _ = add_property(wife.file, "Cabin", `{"second":100}`)
    (w2, receipt) = (wife.upload("W-2", "&owners=first"), wife.upload("Receipt"))
    past = wife.upload("2025 return", "&is_joint_return=true&owners=first")

    (ann, bo) = separated(wife, husband)
    expect ann.titles() == "2025 return, House, Interest, Receipt, Salary, W-2"
    expect bo.titles() == "2025 return, Cabin, House, Interest, Kit, Receipt"
    expect ann.download(w2).body == "the pages of W-2" and bo.download(w2).status() == 404
    for id in [past, receipt] {
      expect ann.download(id).status() == 200 and bo.download(id).status() == 200
    }

    house = ann.browser.get("{ann.file}/items?kind=property")
    expect house.json_at("items.0.share") == "60.00" and not house.contains("second")
  })
}

test "each client owes their own requests, and their own copy of a shared one" {
  with_server(() => {
    (wife, husband) = couple()
    _ = add_named(wife.file, "request", "W-2", "first")
    _ = add_named(wife.file, "request", "1099", "second")
    _ = add_named(wife.file, "request", "Receipts", "nobody")
    shared = add_named(wife.file, "request", "Deed", "both")
    _ = wife.upload("Scan", "&answers={add_named(wife.file, "request", "Passport", "both")}")

    (ann, bo) = separated(wife, husband)
    expect ann.owed() == "Deed, W-2" and bo.owed() == "1099, Deed"
    _ = ann.upload("My deed", "&answers={shared}")
    expect ann.owed() == "W-2" and bo.owed() == "1099, Deed"
  })
}

test "separating ends both tokens, and shuts the clients out of the joint file" {
  with_server(() => {
    (wife, husband) = couple()
    id = wife.upload("W-2", "&owners=first")
    expect wife.browser.post("{wife.file}/separation", "").status() == 403
    expect try_separate(wife.file).int_at("questions") == 0
    expect wife.browser.get("/me").status() == 401 and husband.browser.get("/me").status() == 401

    bo = practice.signed_in("bo", husband.id)
    expect bo.browser.get("{wife.file}/documents/{id}").status() == 404
    expect bo.browser.get("{wife.file}/items").status() == 404
    expect titles_at(preparer(), "{wife.file}/items") == "W-2"
  })
}

test "a file is separated once, and then all that's new goes in one client's file" {
  with_server(() => {
    (wife, husband) = couple()
    request = add_named(wife.file, "request", "Deed", "first")
    (ann, bo) = separated(wife, husband)
    expect try_separate(wife.file).status() == 409 and try_separate(ann.file).status() == 409

    job = `{"kind":"income","title":"New job"}`
    expect preparer().post("{wife.file}/items", job).status() == 409
    expect preparer().post("{wife.file}/documents?title=A", "a", :text).status() == 409
    expect preparer().put("{wife.file}/requests/{request}", `{"is_closed":true}`).status() == 409
    for query in ["&owners=both", "&owners=second", "&is_joint_return=true"] {
      expect ann.try_upload("Lease", query).status() == 400
    }

    expect preparer().post("{ann.file}/items", job).status() == 201
    _ = add_property(ann.file, "Flat", `{"first":50,"others":50}`)
    lease = ann.upload("Lease")
    expect ann.titles() == "Deed, Flat, Lease, New job" and bo.titles() == ""
    expect bo.download(lease).status() == 404
    expect bo.browser.get("{ann.file}/documents/{lease}").status() == 404
  })
}
