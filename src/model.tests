// Compares the server with a plain list of items. The model is written from SPEC.md and NOTES.md,
// and calls none of the server's code.
import json { Json, RawJson }
import keys { FakeKeys }
import server/scenarios { TestClient }
import ./practice {
  Person, add_named, add_property, couple, separated, try_decide, try_dispute, preparer,
  with_server,
}

with scenarios
with Keys, KeyChecks = FakeKeys.with_keys([("DATABASE_URL", "".bytes)])

type Names = nobody | first | second | both

table Who | alone: Names {
  ann     | :first
  bo      | :second
}

type Thing = income | property | dependent | document | joint_return | request

// `is_new` means that it was added after the separation. `answers` has the id of each client's
// paper.
data Item {
  id: Text,
  title: Text,
  thing: Thing,
  names: Names,
  is_new: Bool,
  is_disputed: Bool = false,
  answers: Map<Who, Text> = Map(),
}

fn Item.is_in_doubt(self) -> Bool {
  if @thing == :joint_return { return false }
  @is_disputed or @names == :nobody or (@thing == :dependent and @names == :both)
}

fn Item.is_with(self, who: Who) -> Bool {
  is_named = @names == who.alone or @names == :both
  match @thing {
    :joint_return => true
    :document => @names == :nobody or is_named
    :property => is_named
    :income | :dependent => is_named and not @is_in_doubt()
    :request => @answers.has(who) or (is_named and not @is_in_doubt())
  }
}

// Ann's, Bo's and other people's percentages of a property. No two that are shown are the same.
table percentages(names: Names) -> [Str; 3] {
  :nobody => ["0.00", "0.00", "100.00"]
  :first  => ["75.00", "0.00", "25.00"]
  :second => ["0.00", "100.00", "0.00"]
  :both   => ["33.33", "66.67", "0.00"]
}

fn shares_of(names: Names) -> Text {
  [first, second, others] = percentages(names)
  `{"first":` + first + `,"second":` + second + `,"others":` + others + "}"
}

fn add_item(edit model: List<Item>, by: Person, thing: Thing, names: Names, is_new: Bool) {
  if thing == :property and names == :nobody { return }
  title = "{thing.name} {model.size}"
  id = match thing {
    :property => add_property(by.file, title, shares_of(names))
    :document => by.upload(title, "&owners={names.name}")
    :joint_return => by.upload(title, "&is_joint_return=true")
    :income | :dependent | :request => add_named(by.file, thing.name, title, names.name)
  }

  model.push(Item { id, title, thing, names, is_new })
}

// A number picks one of the items so far.
type Step = add(Who, Thing) | dispute(u8) | decide(u8, Names) | answer(Who, u8)

fn take_step(edit model: List<Item>, joint: Str, people: [Person], step: Step) {
  match step {
    :add(who, thing) => if thing != :joint_return {
      add_item(edit model, people[Int(who)], thing, who.alone, true)
    }
    :dispute(pick) => {
      edit item = model[Int(pick) % model.size]
      status = try_dispute(preparer(), joint, item.id)
      expect status
        == if item.is_new { 404 } else if item.thing == :joint_return { 409 } else { 204 }
      if status == 204 { item.is_disputed = true }
    }
    :decide(pick, names) => {
      edit item = model[Int(pick) % model.size]
      decision = if item.thing == :property {
        `{"shares":` + shares_of(names) + "}"
      } else {
        `{"owners":"` + names.name + `"}`
      }

      settles = names != :nobody and not (item.thing == :dependent and names == :both)
      status = try_decide(joint, item.id, decision)
      expect status
        == if item.is_new {
          404
        } else if item.thing == :joint_return {
          409
        } else if settles {
          204
        } else {
          400
        }

      if status == 204 {
        item.names = names
        item.is_disputed = false
      }
    }
    :answer(who, pick) => {
      requests = model.filter(item => item.thing == :request)
      request = requests[Int(pick) % requests.size]
      title = "answer {model.size}"
      reply = people[Int(who)].try_upload(title, "&answers={request.id}")
      expect reply.status()
        == if request.answers.has(who) { 409 } else if request.is_with(who) { 201 } else { 404 }
      if reply.status() != 201 { return }

      for edit item in model {
        if item.id == request.id { item.answers[who] = reply.text_at("id") }
      }

      model.push(Item {
        id: reply.text_at("id"),
        title,
        thing: :document,
        names: who.alone,
        is_new: true,
      })
    }
  }
}

// One item of a list, as the JSON of each of its fields but `created_at`.
type Fields = Map<Text, Text>

fn quoted(fields: [(Str, Str)]) -> Fields {
  Map.of(fields, ((name, value)) => (copy name, json.quote(value)))
}

fn Item.as_owed(self) -> Fields { quoted([("id", @id), ("title", @title)]) }

fn Item.as_entry(self, who: Who) -> Fields {
  var fields = quoted([("id", @id), ("title", @title), ("kind", @thing.name)])
  if @thing == :property { fields["share"] = percentages(@names)[Int(who)] }
  if @thing == :request { fields["is_closed"] = "{@answers.has(who)}" }
  if @answers.get(who) is some(id) { fields["answer_id"] = json.quote(id) }
  fields
}

fn Item.as_question(self, joint: Str) -> Fields {
  why = if @is_disputed {
    "disputed"
  } else if @names == :nobody {
    "no_named_owner"
  } else {
    "claimed_by_both"
  }

  quoted([
    ("id", @id),
    ("title", @title),
    ("kind", @thing.name),
    ("file_id", joint.trim_prefix("/files/")),
    ("owners", @names.name),
    ("question", why),
  ])
}

// The list has to have just these items, in any order, and each has to have just these fields.
fn expect_list(browser: TestClient, path: Str, expected: [Fields]) {
  listed = json.decode<List<Map<Text, RawJson>>>(browser.get(path).json_at("items"))
  shown = listed.map(item => {
    var fields = Map<Text, Text>()
    for name, value in item {
      if name != "created_at" { fields[name] = value.text() }
    }

    fields
  })

  expect by_title(shown) == by_title(expected)
}

fn by_title(items: [Fields]) -> List<Fields> { items.sorted_by(item => item.get("title") else "") }

fn compare(model: [Item], joint: Str, people: [Person]) {
  in_doubt = model.filter(item => item.is_in_doubt())
  expect_list(preparer(), "/questions", in_doubt.map(item => item.as_question(joint)))
  for who in Who.all {
    person = people[Int(who)]
    held = model.filter(item => item.is_with(who))
    expect_list(person.browser, "{person.file}/items", held.map(item => item.as_entry(who)))
    owed = held.filter(item => item.thing == :request and not item.answers.has(who))
    expect_list(person.browser, "/me/owed", owed.map(item => item.as_owed()))
  }
}

type Start = List<(Thing, Names, Bool)> where it.size <= 6
type Steps = List<Step> where it.size <= 10

// Each of `start` is an item of the joint file, and whether Bo disputes it.
fn play(start: [(Thing, Names, Bool)], steps: [Step]) {
  (wife, husband) = couple()
  var model = List<Item>()
  add_item(edit model, wife, :request, :both, false)
  for (thing, names, is_disputed) in start {
    at = model.size
    add_item(edit model, wife, thing, names, false)
    if is_disputed and model.size > at and thing != :joint_return {
      expect try_dispute(husband.browser, wife.file, model[at].id) == 204
      model[at].is_disputed = true
    }
  }

  (ann, bo) = separated(wife, husband)
  people = [ann, bo]
  compare(model, wife.file, people)
  for step in steps {
    take_step(edit model, wife.file, people, step)
    compare(model, wife.file, people)
  }

  for item in model.filter(item => item.thing is :document | :joint_return) {
    opened = people.map(person => person.download(item.id).status() == 200)
    expect opened == Who.all.map(who => item.is_with(who)) and opened.has(true)
  }
}

test "the server agrees with the model on every kind of item" {
  var start = List<(Thing, Names, Bool)>()
  for thing in Thing.all {
    for names in Names.all { start += [(thing, names, false), (thing, names, true)] }
  }

  with_server(() => play(start, []))
}

test "the server agrees with the model after any steps" (start: Start, steps: Steps) {
  set_time_limit(120s)
  with_server(() => play(start, steps))
}
