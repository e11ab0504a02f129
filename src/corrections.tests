import keys { FakeKeys }
import tasks
import server/scenarios { Reply, wait }
import ./practice {
  add_named, add_property, correct, couple, entries, expect_conflict, former_couple, moves_of,
  open_questions, preparer, separated, titles_at, try_correct, try_decide, try_dispute, try_move,
  with_server,
}

with scenarios
with Keys, KeyChecks = FakeKeys.with_keys([("DATABASE_URL", "".bytes)])

test "a corrected request keeps its id, its time and its place in the list" {
  with_server(() => {
    (ann, bo) = couple()
    form = add_named(ann.file, "request", "1099 for 2025", "both")
    wait(1m)
    _ = add_named(ann.file, "request", "Deed", "both")
    before = ann.browser.get("/me/owed").body
    wait(1m)
    for _ in 0..2 { correct(ann.file, form, "1099 for 2026") }

    for person in [ann, bo] {
      owed = person.browser.get("/me/owed")
      expect owed.body == before.replace("1099 for 2025", "1099 for 2026")
      expect owed.text_at("items.0.title") == "1099 for 2026"
      expect owed.text_at("items.1.title") == "Deed"
    }
  })
}

test "a client's upload and the request that it closed are corrected" {
  with_server(() => {
    (_, ann, _) = former_couple()
    request = add_named(ann.file, "request", "W2", "first")
    paper = ann.upload("IMG_2041", "&answers={request}")
    correct(ann.file, paper, "W-2.pdf")
    correct(ann.file, request, "W-2")

    expect ann.titles() == "W-2, W-2.pdf" and ann.owed() == ""
    expect entries(ann, "?kind=request").text_at("items.0.answer_id") == paper
    expect ann.download(paper).body == "the pages of IMG_2041"
    expect ann.download(paper).header("content-disposition").contains("W-2.pdf")
  })
}

test "a corrected dependent is still asked about" {
  with_server(() => {
    (wife, husband) = couple()
    sam = add_named(wife.file, "dependent", "Sma", "both")
    (ann, bo) = separated(wife, husband)
    correct(wife.file, sam, "Sam")

    asked = preparer().get("/questions")
    expect asked.int_at("items.size") == 1 and asked.text_at("items.0.title") == "Sam"
    expect asked.text_at("items.0.question") == "claimed_by_both"
    expect ann.titles() == "" and bo.titles() == ""
    expect try_decide(wife.file, sam, `{"owners":"second"}`).status() == 204
      and bo.titles() == "Sam"
  })
}

test "a correction in a separated joint file reaches both clients" {
  with_server(() => {
    (wife, husband) = couple()
    past = wife.via_preparer().upload("Return", "&is_joint_return=true")
    house = add_property(wife.file, "Huose", `{"first":60,"second":40}`)
    (ann, bo) = separated(wife, husband)
    correct(wife.file, past, "Return 2025")
    correct(wife.file, house, "House")

    for (person, share) in [(ann, "60.00"), (bo, "40.00")] {
      expect person.titles() == "House, Return 2025"
      expect person.download(past).body == "the pages of Return"
      expect entries(person, "?kind=property").json_at("items.0.share") == share
    }
  })
}

test "a correction goes with a moved item, and leaves the record of earlier moves alone" {
  with_server(() => {
    (joint, ann, bo) = former_couple()
    scan = ann.via_preparer().upload("Scan")
    expect try_move(ann.file, scan).status() == 204
    correct(bo.file, scan, "Lease")
    expect try_move(bo.file, scan).status() == 204

    expect ann.titles() == "Lease" and bo.titles() == ""
    expect moves_of(joint) == ["Scan to second by pat", "Lease to first by pat"]
  })
}

test "a correction needs a preparer, a title and a file that has the item" {
  with_server(() => {
    (joint, ann, bo) = former_couple()
    receipt = ann.upload("Receipt")
    path = "{ann.file}/items/{receipt}/title"
    expect ann.browser.put(path, `{"title":"Mine"}`).status() == 403
    expect preparer().put(path, `{}`).status() == 400
    for title in ["   ", "é".repeat(201), "a\u{0}b"] {
      expect try_correct(ann.file, receipt, title).status() == 400
    }

    for file in [bo.file, joint] { expect try_correct(file, receipt, "Bill").status() == 404 }
    expect ann.titles() == "Receipt"

    correct(ann.file, receipt, "é".repeat(200))
    expect ann.titles() == "é".repeat(200)
  })
}

// ## An item from the joint file, in a client's own file

test "a correction in one client's file shows everywhere but in their former partner's" {
  is_in_anns = each(true, false)
  with_server(() => {
    (wife, husband) = couple()
    deed = add_named(wife.file, "request", "Deed", "both")
    scan = wife.upload("Scan")
    (ann, bo) = separated(wife, husband)
    (client, partner) = if is_in_anns { (ann, bo) } else { (bo, ann) }
    before = entries(partner).body
    for title in ["Deed, to Elm St", "Deed, to Elm Street"] { correct(client.file, deed, title) }
    correct(client.file, scan, "Elm.pdf")

    expect client.owed() == "Deed, to Elm Street" and open_questions() == "Elm.pdf"
    expect titles_at(preparer(), "{wife.file}/items") == client.titles()
    expect client.download(scan).header("content-disposition").contains("Elm.pdf")
    expect entries(partner).body == before and partner.owed() == "Deed"
    expect partner.download(scan).status() == 200 and not partner.download(scan).contains("Elm")

    correct(partner.file, deed, "Deed, to Oak Road")
    expect client.owed() == "Deed, to Elm Street" and partner.owed() == "Deed, to Oak Road"
    expect try_correct(wife.file, deed, "Deed, to Oak Road", for_both: true).status() == 204
    expect client.owed() == "Deed, to Oak Road" and partner.owed() == "Deed, to Oak Road"
  })
}

test "a decision doesn't bring a client a correction from their former partner's file" {
  with_server(() => {
    (wife, husband) = couple()
    salary = add_named(wife.file, "income", "Salary", "first")
    (ann, bo) = separated(wife, husband)
    expect try_correct(bo.file, salary, "Wages").status() == 404
    correct(ann.file, salary, "Salary at Acme")

    expect try_decide(wife.file, salary, `{"owners":"second"}`).status() == 204
      and bo.titles() == "Salary"
    expect try_decide(wife.file, salary, `{"owners":"first"}`).status() == 204
    expect ann.titles() == "Salary at Acme"
  })
}

// ## Two titles for one item

// The `title`, `first_title` and `second_title` of a list's only entry, as far as it has them.
fn titles_of(list: Reply) -> List<Text> {
  expect list.int_at("items.size") == 1
  ["title", "first_title", "second_title"]
    .filter(field => list.body.contains(`"` + field + `":`))
    .map(field => list.text_at("items.0.{field}"))
}

fn titles_in(file: Str) -> List<Text> { titles_of(preparer().get("{file}/items")) }

test "the joint file shows that the clients' titles differ, and only corrects both when asked to" {
  with_server(() => {
    (wife, husband) = couple()
    (joint, deed) = (wife.file, add_named(wife.file, "request", "Deed", "both"))
    (ann, bo) = separated(wife, husband)
    hers = "Deed, send to 4 Elm St"
    correct(ann.file, deed, hers)

    expect_conflict(try_correct(joint, deed, hers), "titles_differ")
    expect_conflict(try_correct(joint, deed, "Title deed", for_both: false), "titles_differ")
    expect bo.owed() == "Deed" and titles_in(joint) == [hers, hers, "Deed"]
    expect titles_in(ann.file) == [hers] and titles_of(entries(ann)) == [hers]
    expect titles_in(bo.file) == ["Deed"] and titles_of(entries(bo)) == ["Deed"]

    expect try_correct(joint, deed, "Title deed", for_both: true).status() == 204
    expect ann.owed() == "Title deed" and bo.owed() == "Title deed"
    expect titles_in(joint) == ["Title deed"]
    correct(joint, deed, "Deeds")
  })
}

test "a question shows the title that's kept for a client who doesn't have the item" {
  with_server(() => {
    (wife, husband) = couple()
    (joint, sam) = (wife.file, add_named(wife.file, "dependent", "Sam", "first"))
    (ann, bo) = separated(wife, husband)
    expect try_correct(ann.file, sam, "Kim", for_both: true).status() == 204
    expect try_dispute(preparer(), joint, sam).status() == 204
    expect titles_of(preparer().get("/questions")) == ["Kim", "Kim", "Sam"]

    expect try_decide(joint, sam, `{"owners":"second"}`).status() == 204 and bo.titles() == "Sam"
    correct(bo.file, sam, "Kim")
    expect titles_in(joint) == ["Kim"]
  })
}

// ## Several writes at once

test "each client gets their own correction, when both come at once with a decision" {
  with_server(() => {
    (wife, husband) = couple()
    deed = add_named(wife.file, "request", "Deed", "both")
    (ann, bo) = separated(wife, husband)
    statuses = simulate(only: [], () => tasks.map_index(3, i => match i {
      0 => try_correct(ann.file, deed, "Hers").status()
      1 => try_correct(bo.file, deed, "His").status()
      else => try_decide(wife.file, deed, `{"owners":"both"}`).status()
    }))

    expect statuses == [204, 204, 204] and ann.owed() == "Hers" and bo.owed() == "His"
  })
}

test "a joint correction doesn't overwrite a client's own that comes at the same moment" {
  with_server(() => {
    (wife, husband) = couple()
    deed = add_named(wife.file, "request", "Deed", "both")
    (ann, bo) = separated(wife, husband)
    (own, joint) = simulate(
      only: [],
      () => tasks.all(
        () => try_correct(ann.file, deed, "Hers").status(),
        () => try_correct(wife.file, deed, "Ours").status(),
      ),
    )

    expect own == 204 and ann.owed() == "Hers"
    expect (joint, bo.owed()) is (204, "Ours") | (409, "Deed")
  })
}

test "an item that's corrected while it's moved is recorded under the title that it went with" {
  with_server(() => {
    (joint, ann, bo) = former_couple()
    scan = ann.via_preparer().upload("Scan")
    (moved, corrected) = simulate(
      only: [],
      () => tasks.all(
        () => try_move(ann.file, scan).status(),
        () => try_correct(ann.file, scan, "Lease").status(),
      ),
    )

    expect (moved, corrected, bo.titles()) is (204, 204, "Lease") | (204, 404, "Scan")
    expect moves_of(joint) == ["{bo.titles()} to second by pat"]
  })
}
