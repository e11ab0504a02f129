import keys { FakeKeys }
import server/scenarios
import ./practice { add_named, add_property, couple, preparer, titles_at, with_server }

with scenarios
with Keys, KeyChecks = FakeKeys.with_keys([("DATABASE_URL", "".bytes)])

test "both clients see the joint file's items, and nobody else does" {
  with_server(() => {
    (ann, bo) = couple()
    (stranger, _) = couple()
    _ = add_named(ann.file, "income", "Salary", "first")
    _ = add_named(ann.file, "dependent", "Sam", "both")
    expect ann.titles() == "Salary, Sam" and bo.titles() == "Salary, Sam"
    expect titles_at(bo.browser, "{bo.file}/items?kind=dependent") == "Sam"
    expect stranger.titles() == "" and stranger.browser.get("{ann.file}/items").status() == 404
    expect ann.browser.post("{ann.file}/items", `{"kind":"dependent","title":"Kit"}`).status()
      == 403
  })
}

test "a property's shares have to total one hundred percent" {
  with_server(() => {
    (ann, _) = couple()
    refused = [
      `{"first":50,"second":49.99}`,
      `{"first":50,"second":50,"others":1}`,
      `{"first":110,"second":-10}`,
      `{"first":50.001,"second":49.999}`,
      `{"others":100}`,
    ]
    for shares in refused {
      body = `{"kind":"property","title":"Cabin","shares":` + shares + "}"
      expect preparer().post("{ann.file}/items", body).status() == 400
    }

    shares = `{"first":33.33,"second":33.33,"others":33.34}`
    _ = add_property(ann.file, "Cabin", shares)
    listed = ann.browser.get("{ann.file}/items")
    expect listed.int_at("items.size") == 1 and listed.json_at("items.0.shares") == shares
  })
}

test "a list comes in pages" {
  with_server(() => {
    (ann, _) = couple()
    ids = ["A", "B", "C"].map(title => add_named(ann.file, "income", title, "first"))
    one = ann.browser.get("{ann.file}/items?limit=2")
    two = ann.browser.get("{ann.file}/items?limit=2&after={one.text_at("next")}")
    expect ids.all(id => one.contains(id) or two.contains(id))
    expect one.int_at("items.size") == 2 and two.int_at("items.size") == 1
  })
}
