// Compares the server with a plain list of items. The model is written from SPEC.md and NOTES.md,
// and calls none of the server's code.
import keys { FakeKeys }
import server/scenarios
import ./practice {
  Person, add_named, add_property, couple, open_questions, separated, try_decide, try_dispute,
  preparer, with_server,
}

with scenarios
with Keys, KeyChecks = FakeKeys.with_keys([("DATABASE_URL", "".bytes)])

type Who = ann | bo
type Thing = income | property | dependent | document | joint_return | request

// `is_new` means that it was added after the separation.
data Item {
  id: Text,
  title: Text,
  thing: Thing,
  named: List<Who>,
  is_new: Bool,
  is_disputed: Bool = false,
  answered_by: List<Who> = [],
}

fn Item.is_in_doubt(self) -> Bool {
  if @thing == :joint_return { return false }
  @is_disputed or @named.is_empty() or (@thing == :dependent and @named.size == 2)
}

fn Item.is_with(self, who: Who) -> Bool {
  match @thing {
    :joint_return => true
    :document => @named.is_empty() or @named.has(who)
    :property => @named.has(who)
    :income | :dependent => @named.has(who) and not @is_in_doubt()
    :request => @answered_by.has(who) or (@named.has(who) and not @is_in_doubt())
  }
}

type Names = nobody | first | second | both

table people_in(names: Names) -> List<Who> {
  :nobody => []
  :first  => [:ann]
  :second => [:bo]
  :both   => [:ann, :bo]
}

table shares_of(names: Names) -> Str {
  :nobody => `{"others":100}`
  :first  => `{"first":75,"others":25}`
  :second => `{"second":100}`
  :both   => `{"first":33.33,"second":66.67}`
}

fn add_item(edit model: List<Item>, by: Person, thing: Thing, names: Names, is_new: Bool) {
  if thing == :property and names == :nobody { return }
  title = "{thing.name} {model.size}"
  id = match thing {
    :property => add_property(by.file, title, shares_of(names))
    :document => by.upload(title, "&owners={names.name}")
    :joint_return => by.upload(title, "&is_joint_return=true")
    :income | :dependent | :request => add_named(by.file, thing.name, title, names.name)
  }

  model.push(Item { id, title, thing, named: people_in(names), is_new })
}

// A number picks one of the items so far.
type Step = add(Who, Thing) | dispute(u8) | decide(u8, Names) | answer(Who, u8)

fn take_step(edit model: List<Item>, joint: Str, people: [Person], step: Step) {
  match step {
    :add(who, thing) => if thing != :joint_return {
      add_item(
        edit model,
        people[Int(who)],
        thing,
        if who == :ann { :first } else { :second },
        true,
      )
    }
    :dispute(pick) => {
      edit item = model[Int(pick) % model.size]
      status = try_dispute(preparer(), joint, item.id)
      expect status
        == if item.is_new { 404 } else if item.thing == :joint_return { 409 } else { 204 }
      if status == 204 { item.is_disputed = true }
    }
    :decide(pick, names) => {
      edit item = model[Int(pick) % model.size]
      decision = if item.thing == :property {
        `{"shares":` + shares_of(names) + "}"
      } else {
        `{"owners":"` + names.name + `"}`
      }

      settles = names != :nobody and not (item.thing == :dependent and names == :both)
      status = try_decide(joint, item.id, decision)
      expect status
        == if item.is_new {
          404
        } else if item.thing == :joint_return {
          409
        } else if settles {
          204
        } else {
          400
        }

      if status == 204 {
        item.named = people_in(names)
        item.is_disputed = false
      }
    }
    :answer(who, pick) => {
      requests = model.filter(item => item.thing == :request)
      request = requests[Int(pick) % requests.size]
      title = "answer {model.size}"
      reply = people[Int(who)].try_upload(title, "&answers={request.id}")
      expect reply.status()
        == if request.answered_by.has(who) { 409 } else if request.is_with(who) { 201 } else { 404 }
      if reply.status() != 201 { return }

      for edit item in model {
        if item.id == request.id { item.answered_by.push(who) }
      }

      model.push(Item {
        id: reply.text_at("id"),
        title,
        thing: :document,
        named: [who],
        is_new: true,
      })
    }
  }
}

fn titles(items: [Item]) -> Text { items.map(item => item.title).sorted().join(", ") }

fn compare(model: [Item], people: [Person]) {
  expect open_questions() == titles(model.filter(item => item.is_in_doubt()))
  for who in Who.all {
    held = model.filter(item => item.is_with(who))
    expect people[Int(who)].titles() == titles(held)
    owed = held.filter(item => item.thing == :request and not item.answered_by.has(who))
    expect people[Int(who)].owed() == titles(owed)
  }
}

type Start = List<(Thing, Names, Bool)> where it.size <= 6
type Steps = List<Step> where it.size <= 10

// Each of `start` is an item of the joint file, and whether Bo disputes it.
fn play(start: [(Thing, Names, Bool)], steps: [Step]) {
  (wife, husband) = couple()
  var model = List<Item>()
  add_item(edit model, wife, :request, :both, false)
  for (thing, names, is_disputed) in start {
    at = model.size
    add_item(edit model, wife, thing, names, false)
    if is_disputed and model.size > at and thing != :joint_return {
      expect try_dispute(husband.browser, wife.file, model[at].id) == 204
      model[at].is_disputed = true
    }
  }

  (ann, bo) = separated(wife, husband)
  people = [ann, bo]
  compare(model, people)
  for step in steps {
    take_step(edit model, wife.file, people, step)
    compare(model, people)
  }

  for item in model.filter(item => item.thing is :document | :joint_return) {
    opened = people.map(person => person.download(item.id).status() == 200)
    expect opened == Who.all.map(who => item.is_with(who)) and opened.has(true)
  }
}

test "the server agrees with the model on every kind of item" {
  var start = List<(Thing, Names, Bool)>()
  for thing in Thing.all {
    for names in Names.all { start += [(thing, names, false), (thing, names, true)] }
  }

  with_server(() => play(start, []))
}

test "the server agrees with the model after any steps" (start: Start, steps: Steps) {
  set_time_limit(120s)
  with_server(() => play(start, steps))
}
