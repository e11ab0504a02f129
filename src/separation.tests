import keys { FakeKeys }
import tasks
import server/scenarios { wait }
import server/test_db
import ./practice {
  add_named, add_property, couple, preparer, separated, signed_in, titles_at, try_decide,
  try_dispute, try_separate, with_server,
}

with scenarios
with Keys, KeyChecks = FakeKeys.with_keys([("DATABASE_URL", "".bytes)])

test "each item goes to its named owners, and a joint return to both" {
  with_server(() => {
    (wife, husband) = couple()
    _ = add_named(wife.file, "income", "Salary", "first")
    _ = add_named(wife.file, "income", "Interest", "both")
    _ = add_named(wife.file, "dependent", "Kit", "second")
    _ = add_named(wife.file, "dependent", "Sam", "both")
    _ = add_property(wife.file, "House", `{"first":60,"second":30,"others":10}`)
    _ = add_property(wife.file, "Cabin", `{"second":100}`)
    (w2, receipt) = (wife.upload("W-2", "&owners=first"), wife.upload("Receipt"))
    past = wife.via_preparer().upload("2025 return", "&is_joint_return=true&owners=first")

    (ann, bo) = separated(wife, husband)
    expect ann.titles() == "2025 return, House, Interest, Receipt, Salary, W-2"
    expect bo.titles() == "2025 return, Cabin, House, Interest, Kit, Receipt"
    expect ann.download(w2).body == "the pages of W-2" and bo.download(w2).status() == 404
    for id in [past, receipt] {
      expect ann.download(id).status() == 200 and bo.download(id).status() == 200
    }

    house = ann.browser.get("{ann.file}/items?kind=property")
    expect house.json_at("items.0.share") == "60.00" and not house.contains("second")
  })
}

test "each client owes their own requests, and their own copy of a shared one" {
  with_server(() => {
    (wife, husband) = couple()
    _ = add_named(wife.file, "request", "W-2", "first")
    _ = add_named(wife.file, "request", "1099", "second")
    _ = add_named(wife.file, "request", "Receipts", "nobody")
    shared = add_named(wife.file, "request", "Deed", "both")
    _ = wife.upload("Scan", "&answers={add_named(wife.file, "request", "Passport", "both")}")

    (ann, bo) = separated(wife, husband)
    expect ann.owed() == "Deed, W-2" and bo.owed() == "1099, Deed"
    _ = ann.upload("My deed", "&answers={shared}")
    expect ann.owed() == "W-2" and bo.owed() == "1099, Deed"
  })
}

test "separating ends both tokens, and shuts the clients out of the joint file" {
  with_server(() => {
    (wife, husband) = couple()
    id = wife.upload("W-2", "&owners=first")
    expect wife.browser.post("{wife.file}/separation", "").status() == 403
    expect try_separate(wife.file).int_at("questions") == 0
    expect wife.browser.get("/me").status() == 401 and husband.browser.get("/me").status() == 401

    bo = signed_in("bo", husband.id)
    expect bo.browser.get("{wife.file}/documents/{id}").status() == 404
    expect bo.browser.get("{wife.file}/items").status() == 404
    expect titles_at(preparer(), "{wife.file}/items") == "W-2"
  })
}

test "a file is separated once, and then all that's new goes in one client's file" {
  with_server(() => {
    (wife, husband) = couple()
    request = add_named(wife.file, "request", "Deed", "first")
    (ann, bo) = separated(wife, husband)
    expect try_separate(wife.file).status() == 409 and try_separate(ann.file).status() == 409

    job = `{"kind":"income","title":"New job"}`
    expect preparer().post("{wife.file}/items", job).status() == 409
    expect preparer().post("{wife.file}/documents?title=A", "a", :text).status() == 409
    expect preparer().put("{wife.file}/requests/{request}", `{"is_closed":true}`).status() == 409
    for query in ["&owners=both", "&owners=second"] {
      expect ann.try_upload("Lease", query).status() == 400
    }

    expect ann.try_upload("Lease", "&is_joint_return=true").status() == 403
    expect ann.via_preparer().try_upload("Lease", "&is_joint_return=true").status() == 400
    expect preparer().post("{ann.file}/items", job).status() == 201
    _ = add_property(ann.file, "Flat", `{"first":50,"others":50}`)
    lease = ann.upload("Lease")
    expect ann.titles() == "Deed, Flat, Lease, New job" and bo.titles() == ""
    expect bo.download(lease).status() == 404
    expect bo.browser.get("{ann.file}/documents/{lease}").status() == 404
  })
}

test "of two separations at once, one succeeds" {
  with_server(() => {
    (ann, _) = couple()
    _ = ann.upload("W-2", "&owners=first")
    statuses = simulate(only: [], () => tasks.map_index(2, _ => try_separate(ann.file).status()))
    expect statuses.sorted() == [201, 409]
    expect signed_in("ann", ann.id).titles() == "W-2"
  })
}

test "what arrives during a separation is either sorted with the rest or refused" {
  with_server(() => {
    (wife, husband) = couple()
    request = `{"kind":"request","title":"Deed","owners":"second"}`
    statuses = simulate(only: [], () => tasks.map_index(3, i => match i {
      0 => try_separate(wife.file).status()
      1 => wife.try_upload("W-2", "&owners=first").status()
      else => preparer().post("{wife.file}/items", request).status()
    }))

    (ann, bo) = (signed_in("ann", wife.id), signed_in("bo", husband.id))
    expect statuses[0] == 201
    expect (statuses[1], ann.titles()) is (201, "W-2") | (401, "")
    expect (statuses[2], bo.titles()) is (201, "Deed") | (409, "")
  })
}

test "a dependent who's disputed during a separation is with neither client, unless that was refused" {
  with_server(() => {
    (wife, husband) = couple()
    sam = add_named(wife.file, "dependent", "Sam", "first")
    (disputed, divided) = simulate(
      only: [],
      () => tasks.all(
        () => try_dispute(husband.browser, wife.file, sam).status(),
        () => try_separate(wife.file).status(),
      ),
    )

    expect divided == 201
    expect (disputed, signed_in("ann", wife.id).titles()) is (204, "") | (401, "Sam")
  })
}

test "a slow request that began before the separation can't change anything after it" {
  // The transaction finds that the token has ended. After a long wait, the library refuses first.
  (delay, status) = each((200ms, 401), (10s, 503))
  with_server(() => {
    (wife, husband) = couple()
    slow = wife.browser.with_slow_body(delay)
    (late, _) = tasks.all(
      () => slow.put("/me/details", `{"name":"Ann","email":"not-ann@example.com"}`),
      () => {
        wait(delay / 4)
        try_separate(husband.file)
      },
    )
    expect late.status() == status
    expect signed_in("ann", wife.id).browser.get("/me").json_at("details") == `{"name":"Ann"}`
  })
}

test "opposite decisions at once leave a dependent with exactly one client" {
  with_server(() => {
    (wife, husband) = couple()
    sam = add_named(wife.file, "dependent", "Sam", "both")
    (ann, bo) = separated(wife, husband)
    decisions = [`{"owners":"first"}`, `{"owners":"second"}`]
    statuses = simulate(
      only: [],
      () => tasks.map_index(2, i => try_decide(wife.file, sam, decisions[i]).status()),
    )
    expect statuses == [204, 204]
    expect (ann.titles(), bo.titles()) is ("Sam", "") | ("", "Sam")
  })
}

test "whatever fails, a separation is whole or not at all, and a retry finishes it" {
  set_time_limit(120s)
  with_server(() => {
    (wife, husband) = couple()
    _ = wife.upload("W-2", "&owners=first")
    _ = add_named(wife.file, "request", "Deed", "both")
    pat = preparer().with_header("idempotency-key", "k")
    reply = simulate(() => pat.post("{wife.file}/separation", ""))

    counts = test_db.rows("select (select count(*) from file), count(*) from filing")[0]
    is_whole = counts == ["3", "5"]
    expect is_whole or (counts == ["1", "2"] and reply.end is not :status(201))

    expect pat.post("{wife.file}/separation", "").status() == 201
    expect signed_in("ann", wife.id).titles() == "Deed, W-2"
    expect signed_in("bo", husband.id).titles() == "Deed"
  })
}
