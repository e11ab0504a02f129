// Compares the server with a plain list of items. The model is written from SPEC.md and NOTES.md,
// and calls none of the server's code.
import json { Json, RawJson }
import keys { FakeKeys }
import server/scenarios { TestClient }
import ./practice {
  Person, add_named, add_property, couple, expect_conflict, id_of, preparer, signed_in,
  try_add_named, try_correct, try_decide, try_dispute, try_move, try_move_as_answer, try_separate,
  try_set_closed, with_server,
}

with scenarios
with Keys, KeyChecks = FakeKeys.with_keys([("DATABASE_URL", "".bytes)])

type Names = nobody | first | second | both

table Who | alone: Names {
  ann     | :first
  bo      | :second
}

type Thing = income | property | dependent | document | joint_return | request

type File = joint | own(Who)

const every_file: List<File> = [:joint, :own(:ann), :own(:bo)]

// Two of these are the same title just when they have the same `child`.
table Spelling   | child: Int | title: Str {
  plain          | 1          | "José Lee"
  other_case     | 1          | "jOSÉ lEE"
  padded         | 1          | "  José Lee "
  spread         | 1          | "José   Lee"
  pasted         | 1          | "JOSE\u{301}\u{a0}Lee\t"
  unaccented     | 2          | "Jose Lee"
  joined         | 3          | "JoséLee"
  longer         | 4          | "José Lee Jr"
  greek          | 5          | "Νίκος"
  greek_capitals | 5          | "ΝΊΚΟΣ"
}

// `is_new` means that it was added after the separation. `closed` has each file where a request is
// closed, with the id of the paper if one closed it. `moved_share` is the share that a property
// took with it when it was moved. `title` is the one that it was added with, and `corrections` has
// each later one, with the file that it was given in.
data Item {
  id: Text,
  title: Text,
  thing: Thing,
  names: Names,
  is_new: Bool,
  is_disputed: Bool = false,
  is_clients_upload: Bool = false,
  closed: Map<File, Text?> = Map(),
  moved_share: Text? = none,
  corrections: List<(File, Text)> = [],
}

// Only a move brings a client a title that was given in the other's file.
fn Item.title_in(self, file: File) -> Text {
  var title = @title
  for (given_in, correction) in @corrections {
    if @is_new or file == :joint or given_in == :joint or given_in == file { title = correction }
  }

  title
}

fn Item.has_two_titles(self) -> Bool { @title_in(:own(:ann)) != @title_in(:own(:bo)) }

fn Item.is_called(self, spelling: Spelling, file: File) -> Bool {
  Spelling.all.any(same => same.child == spelling.child and @title_in(file) == same.title)
}

fn Item.takes_up(self, spelling: Spelling) -> Bool {
  @thing == :dependent and every_file.any(file => @is_called(spelling, file))
}

fn Item.is_closed_in(self, file: File) -> Bool { @closed.has(file) }

fn Item.is_in_doubt(self) -> Bool {
  if @thing == :joint_return or @is_closed_in(:joint) { return false }
  @is_disputed or @names == :nobody or (@thing == :dependent and @names == :both)
}

// Whether the file should have it, leaving aside that a client keeps a request that they've closed.
fn Item.belongs_in(self, file: File) -> Bool {
  :own(who) = file else return not @is_new
  is_named = @names == who.alone or @names == :both
  match @thing {
    :joint_return => true
    :document => @names == :nobody or is_named
    :property => is_named
    :income | :dependent => is_named and not @is_in_doubt()
    :request => is_named and not @is_in_doubt() and not @is_closed_in(:joint)
  }
}

fn Item.is_in(self, file: File) -> Bool { @belongs_in(file) or @is_closed_in(file) }

// `joint` is the joint file's path, and `moves` is the record, oldest first.
data Model {
  joint: Text,
  people: List<Person>,
  items: List<Item> = [],
  moves: List<Fields> = [],
  is_separated: Bool = false,
}

fn Model.person(self, who: Who) -> Person { @people[Int(who)] }

fn Model.file_of(self, who: Who) -> File {
  if @is_separated { :own(who) } else { :joint }
}

// Ann's, Bo's and other people's percentages of a property. No two that are shown are the same.
table percentages(names: Names) -> [Str; 3] {
  :nobody => ["0.00", "0.00", "100.00"]
  :first  => ["75.00", "0.00", "25.00"]
  :second => ["0.00", "100.00", "0.00"]
  :both   => ["33.33", "66.67", "0.00"]
}

fn shares_of(names: Names) -> Text {
  [first, second, others] = percentages(names)
  `{"first":` + first + `,"second":` + second + `,"others":` + others + "}"
}

fn Item.share_of(self, who: Who) -> Text { @moved_share else percentages(@names)[Int(who)] }

// ## Steps, each of which is taken on both the server and the model

fn Model.open() -> Model {
  (ann, bo) = couple()
  Model { joint: ann.file, people: [ann, bo] }
}

fn Model.separate(edit self) {
  expect try_separate(@joint).int_at("questions") == @items.count(item => item.is_in_doubt())
  @people = Who.all.map(who => signed_in(who.name, @person(who).id))
  @is_separated = true
}

// After the separation, an item is the client's alone, whatever `wanted` says.
fn Model.add(edit self, who: Who, thing: Thing, wanted: Names) {
  names = if @is_separated {
    who.alone
  } else if thing == :joint_return {
    Names.both
  } else {
    wanted
  }

  if (thing == :property and names == :nobody) or (thing == :joint_return and @is_separated) {
    return
  }

  (by, title) = (@person(who), "{thing.name} {@items.size}")
  id = match thing {
    :property => add_property(by.file, title, shares_of(names))
    :document => by.upload(title, "&owners={names.name}")
    :joint_return => by.via_preparer().upload(title, "&is_joint_return=true")
    :income | :dependent | :request => add_named(by.file, thing.name, title, names.name)
  }

  is_clients_upload = thing == :document
  @items.push(Item { id, title, thing, names, is_new: @is_separated, is_clients_upload })
}

// The preparer uploads a document for the client.
fn Model.scan(edit self, who: Who) {
  title = "scan {@items.size}"
  id = @person(who).via_preparer().upload(title, "&owners={who.alone.name}")
  @items.push(Item { id, title, thing: :document, names: who.alone, is_new: @is_separated })
}

// The preparer adds a dependent, or else an income source, whose title may have been used before.
fn Model.enter(edit self, who: Who, is_dependent: Bool, spelling: Spelling, wanted: Names) {
  thing: Thing = if is_dependent { :dependent } else { :income }
  names = if @is_separated { who.alone } else { wanted }
  is_taken = @items.any(item => item.takes_up(spelling))

  title = spelling.title
  reply = try_add_named(preparer(), @person(who).file, thing.name, title, names.name)
  expect reply.status() == if is_dependent and is_taken { 409 } else { 201 }
  if reply.status() != 201 { return }

  @items.push(Item { id: reply.text_at("id"), title, thing, names, is_new: @is_separated })
}

// The status for a dispute or a decision, if the item can't have one.
fn Item.refusal(self) -> Int? {
  if @is_new { return 404 }
  if @thing == :joint_return or @is_closed_in(:joint) { 409 } else { none }
}

fn Model.dispute(edit self, at: Int) {
  by = if @is_separated { preparer() } else { @person(:bo).browser }
  status = try_dispute(by, @joint, @items[at].id).status()
  expect status == (@items[at].refusal() else 204)
  if status == 204 { @items[at].is_disputed = true }
}

fn Model.decide(edit self, at: Int, names: Names) {
  edit item = @items[at]
  decision = if item.thing == :property {
    `{"shares":` + shares_of(names) + "}"
  } else {
    `{"owners":"` + names.name + `"}`
  }

  settles = names != :nobody and not (item.thing == :dependent and names == :both)
  status = try_decide(@joint, item.id, decision).status()
  expect status == (item.refusal() else if settles { 204 } else { 400 })
  if status == 204 {
    item.names = names
    item.is_disputed = false
  }
}

// How an answer is sent. If `names` is none, `owners` is left out.
data Upload { names: Names? = none, is_by_preparer: Bool = false, is_joint_return: Bool = false }

fn Upload.status(self, request: Item, file: File) -> Int {
  named = @names else :nobody
  if @is_joint_return and not @is_by_preparer { return 403 }
  if file is :own(who) and (@is_joint_return or (named != :nobody and named != who.alone)) {
    return 400
  }

  if request.thing != :request or not request.is_in(file) { return 404 }
  if request.is_closed_in(file) { return 409 }
  is_for_the_other = (request.names, named) is (:first, :second) | (:second, :first)
  if is_for_the_other and not @is_joint_return { 400 } else { 201 }
}

// The answer is uploaded to the file that the client is in.
fn Model.answer(edit self, at: Int, who: Who, upload: Upload = Upload {}) {
  (request, file, title) = (@items[at], @file_of(who), "answer {@items.size}")
  by = if upload.is_by_preparer { @person(who).via_preparer() } else { @person(who) }
  owners = upload.names.map(names => "&owners={names.name}") else ""
  reply =
    by.try_upload(title, "&answers={request.id}&is_joint_return={upload.is_joint_return}{owners}")
  expect reply.status() == upload.status(request, file)
  if reply.status() != 201 { return }

  named = upload.names else :nobody
  (thing, names, is_disputed) = if upload.is_joint_return {
    (Thing.joint_return, Names.both, false)
  } else if @is_separated {
    (Thing.document, who.alone, false)
  } else {
    (Thing.document, if named == :nobody { request.names } else { named }, request.is_disputed)
  }

  id = reply.text_at("id")
  @items[at].closed[file] = id
  is_clients_upload = not upload.is_by_preparer
  @items.push(Item {
    id,
    title,
    thing,
    names,
    is_new: @is_separated,
    is_disputed,
    is_clients_upload,
  })
}

// The preparer closes or reopens a request, in the file that the client is in.
fn Model.set_closed(edit self, at: Int, who: Who, is_closed: Bool) {
  (item, file) = (@items[at], @file_of(who))
  status = try_set_closed(@person(who).file, item.id, is_closed).status()
  has_request = item.thing == :request and item.is_in(file)
  expect status
    == if not has_request { 404 } else if is_closed or item.belongs_in(file) { 204 } else { 409 }
  if status != 204 or item.is_closed_in(file) == is_closed { return }

  if is_closed { @items[at].closed[file] = none } else { _ = @items[at].closed.swap_remove(file) }
}

// Each reason to refuse a move, as a status and a word of the reply. Any of them will do.
fn Item.move_refusals(self, from: File, to: File, answered: Item?) -> List<(Int, Text)> {
  var reasons = List<(Int, Text)>()
  if from == :joint { reasons.push((409, "not_own")) }
  if not @is_in(from) { reasons.push((404, "")) }
  if not @is_new { reasons.push((409, "from_joint")) }
  if @is_clients_upload { reasons.push((409, "clients_own")) }
  if @is_closed_in(from) { reasons.push((409, "closed")) }
  if answered is some(request) {
    if @thing != :document { reasons.push((400, "")) }
    if request.thing != :request or not request.is_in(to) { reasons.push((404, "")) }
    if request.is_closed_in(to) { reasons.push((409, "closed")) }
  }

  reasons
}

// The preparer moves an item out of the file that the client is in. `answers` picks another item.
fn Model.move(edit self, at: Int, who: Who, answers: Int?) {
  other: Who = if who == :ann { :bo } else { :ann }
  (item, from, to) = (@items[at], @file_of(who), @file_of(other))
  reply = match answers {
    some(request) => try_move_as_answer(@person(who).file, item.id, @items[request].id)
    none => try_move(@person(who).file, item.id)
  }

  refusals = item.move_refusals(from, to, answers.map(request => @items[request]))
  if not refusals.is_empty() {
    expect refusals.any(((status, word)) => reply.status() == status and reply.body.contains(word))
    return
  }

  expect reply.status() == 204
  for edit request in @items {
    if request.closed.get(from) is some(some(paper)) and paper == item.id {
      _ = request.closed.swap_remove(from)
    }
  }

  if answers is some(request) { @items[request].closed[to] = item.id }
  if item.thing == :property { @items[at].moved_share = item.share_of(who) }
  @items[at].names = other.alone
  @moves.push(@items[at].as_move(@joint))
}

// Moves the paper that answered the client's copy of a request, if one did.
fn Model.move_answer(edit self, at: Int, who: Who, answers_again: Bool) {
  some(some(id)) = @items[at].closed.get(@file_of(who)) else return
  paper = @items.find_where(item => item.id == id) else panic("the model keeps every item")
  @move(paper, who, if answers_again { at } else { none })
}

// Until the separation, each `wanted` file is the joint one. If `for_both` is none, it's left out.
fn Model.correct(edit self, at: Int, wanted: File, spelling: Spelling, for_both: Bool? = none) {
  (file, path) = match wanted {
    :joint => (File.joint, @joint)
    :own(who) => (@file_of(who), @person(who).file)
  }

  item = @items[at]
  is_taken = item.thing == :dependent
    and @items.any(other => other.id != item.id and other.takes_up(spelling))
  reply = try_correct(path, item.id, spelling.title, for_both)
  if not item.is_in(file) {
    expect reply.status() == 404
  } else if is_taken {
    expect_conflict(reply, "duplicate_dependent")
  } else if file == :joint and item.has_two_titles() and for_both != true {
    expect_conflict(reply, "titles_differ")
  } else {
    expect reply.status() == 204
    @items[at].corrections.push((file, spelling.title))
  }
}

type Action =
  | dispute
  | decide(Names)
  | answer(Who)
  | answer_with(Who, Upload)
  | close(Who)
  | reopen(Who)
  | move(Who, u8?)
  | move_answer(Who, Bool)
  | correct(File, Spelling, Bool?)

fn Model.act(edit self, at: Int, action: Action) {
  match action {
    :dispute => @dispute(at)
    :decide(names) => @decide(at, names)
    :answer(who) => @answer(at, who)
    :answer_with(who, upload) => @answer(at, who, upload)
    :close(who) => @set_closed(at, who, true)
    :reopen(who) => @set_closed(at, who, false)
    :move(who, answers) => @move(at, who, answers.map(pick => Int(pick) % @items.size))
    :move_answer(who, answers_again) => @move_answer(at, who, answers_again)
    :correct(file, spelling, for_both) => @correct(at, file, spelling, for_both)
  }
}

// A number picks one of the items so far. The first is a request that both clients owe, and it has
// a step of its own so that several actions often meet there.
type Step =
  | add(Who, Thing, Names)
  | enter(Who, Bool, Spelling, Names)
  | scan(Who)
  | on_any(u8, Action)
  | on_first(Action)

fn Model.take_step(edit self, step: Step) {
  match step {
    :add(who, thing, names) => @add(who, thing, names)
    :enter(who, is_dependent, spelling, names) => @enter(who, is_dependent, spelling, names)
    :scan(who) => @scan(who)
    :on_any(pick, action) => @act(Int(pick) % @items.size, action)
    :on_first(action) => @act(0, action)
  }

  @compare()
}

// ## What everyone is shown

// One item of a list, as the JSON of each of its fields but the time.
type Fields = Map<Text, Text>

fn quoted(fields: [(Str, Str)]) -> Fields {
  Map.of(fields, ((name, value)) => (copy name, json.quote(value)))
}

fn Item.as_owed(self, file: File) -> Fields { quoted([("id", @id), ("title", @title_in(file))]) }

fn Item.add_both_titles(self, edit fields: Fields) {
  if not @has_two_titles() { return }
  fields["first_title"] = json.quote(@title_in(:own(:ann)))
  fields["second_title"] = json.quote(@title_in(:own(:bo)))
}

fn Item.as_entry(self, file: File) -> Fields {
  var fields = quoted([("id", @id), ("title", @title_in(file)), ("kind", @thing.name)])
  if @thing == :request { fields["is_closed"] = "{@is_closed_in(file)}" }
  if @closed.get(file) is some(some(id)) { fields["answer_id"] = json.quote(id) }
  match file {
    :own(who) => if @thing == :property { fields["share"] = @share_of(who) }
    :joint => {
      fields["owners"] = json.quote(@names.name)
      fields["is_disputed"] = "{@is_disputed}"
      if @thing == :property { fields["shares"] = shares_of(@names) }
      @add_both_titles(edit fields)
    }
  }

  fields
}

fn Item.as_question(self, joint: Str) -> Fields {
  why = if @is_disputed {
    "disputed"
  } else if @names == :nobody {
    "no_named_owner"
  } else {
    "claimed_by_both"
  }

  var fields = quoted([
    ("id", @id),
    ("title", @title_in(:joint)),
    ("kind", @thing.name),
    ("file_id", id_of(joint)),
    ("owners", @names.name),
    ("question", why),
  ])
  @add_both_titles(edit fields)
  fields
}

fn Item.as_move(self, joint: Str) -> Fields {
  quoted([
    ("item_id", @id),
    ("file_id", id_of(joint)),
    ("kind", @thing.name),
    ("title", @title_in(:joint)),
    ("to", @names.name),
    ("by", "pat"),
  ])
}

fn read_list(browser: TestClient, path: Str) -> List<Fields> {
  listed = json.decode<List<Map<Text, RawJson>>>(browser.get(path).json_at("items"))
  listed.map(item => {
    var fields = Map<Text, Text>()
    for name, value in item {
      if name is not "created_at" | "moved_at" { fields[name] = value.text() }
    }

    fields
  })
}

// The list has to have just these items, in any order, and each has to have just these fields.
fn expect_list(browser: TestClient, path: Str, expected: [Fields]) {
  expect by_id(read_list(browser, path)) == by_id(expected)
}

fn by_id(items: [Fields]) -> List<Fields> { items.sorted_by(item => item.get("id") else "") }

fn Model.expect_items(self, browser: TestClient, path: Str, file: File) {
  held = @items.filter(item => item.is_in(file))
  expect_list(browser, "{path}/items", held.map(item => item.as_entry(file)))
}

fn Model.compare(self) {
  asked = @items.filter(item => @is_separated and item.is_in_doubt())
  expect_list(preparer(), "/questions", asked.map(item => item.as_question(@joint)))
  expect read_list(preparer(), "/moves") == @moves
  @expect_items(preparer(), @joint, :joint)
  for who in Who.all {
    (person, file) = (@person(who), @file_of(who))
    @expect_items(person.browser, person.file, file)
    owed = @items.filter(
      item => item.thing == :request and item.is_in(file) and not item.is_closed_in(file)
    )
    expect_list(person.browser, "/me/owed", owed.map(item => item.as_owed(file)))
  }
}

fn Model.compare_documents(self) {
  for item in @items.filter(item => item.thing is :document | :joint_return) {
    expect Who.all.any(who => item.is_in(@file_of(who)))
    for who in Who.all {
      reply = @person(who).download(item.id)
      if item.is_in(@file_of(who)) {
        expect reply.status() == 200 and reply.body == "the pages of {item.title}"
      } else {
        expect reply.status() == 404
      }
    }
  }
}

// ## Tests

type Start = List<(Thing, Names, Bool)> where it.size <= 6
type EarlySteps = List<Step> where it.size <= 5
type Steps = List<Step> where it.size <= 10

// Each of `start` is an item of the joint file, and whether Bo disputes it. The couple separates
// between `early` and `late`.
fn play(start: [(Thing, Names, Bool)], early: [Step], late: [Step]) {
  var model = Model.open()
  model.add(:ann, :request, :both)
  for (thing, names, is_disputed) in start {
    at = model.items.size
    model.add(:ann, thing, names)
    if is_disputed and model.items.size > at { model.dispute(at) }
  }

  model.compare()
  for step in early { model.take_step(step) }
  model.separate()
  model.compare()
  for step in late { model.take_step(step) }
  model.compare_documents()
}

test "the server agrees with the model on every kind of item" {
  var start = List<(Thing, Names, Bool)>()
  for thing in Thing.all {
    for names in Names.all { start += [(thing, names, false), (thing, names, true)] }
  }

  with_server(() => play(start, [], []))
}

test "the server agrees with the model after any steps" (
  start: Start,
  early: EarlySteps,
  late: Steps,
) {
  set_time_limit(120s)
  with_server(() => play(start, early, late))
}

test "the server agrees with the model on a dependent's title, however it's spelled" {
  var spellings: List<Spelling> = [each(Spelling.all)]
  spellings.extend(Spelling.all)
  steps = spellings.map(spelling => Step.enter(:ann, true, spelling, :first))
  with_server(() => play([], steps, []))
}

test "the server agrees with the model on a dependent's title, wherever it was first used" {
  set_time_limit(120s)
  (was_dependent, names) = (each(true, false), each(Names.all))
  steps: List<Step> = [
    :enter(if names == :second { :bo } else { :ann }, was_dependent, :plain, names),
    :enter(:ann, true, :other_case, :first),
    :enter(:bo, true, :spread, :second),
    :enter(:bo, false, :plain, :second),
  ]

  separates_at = each(0..3)
  with_server(() => play([], steps[..separates_at], steps[separates_at..]))
}

fn every_upload() -> List<Upload> {
  var uploads = List<Upload>()
  for is_by_preparer in [false, true] {
    for is_joint_return in [false, true] {
      uploads.push(Upload { is_by_preparer, is_joint_return })
      for names in Names.all {
        uploads.push(Upload { names, is_by_preparer, is_joint_return })
      }
    }
  }

  uploads
}

test "the server agrees with the model on every answer to every request" {
  set_time_limit(5m)
  (owners, is_disputed, is_late) = (each(Names.all), each(false, true), each(false, true))
  uploads = every_upload()
  with_server(() => {
    var model = Model.open()
    for at in 0..uploads.size {
      model.add(:ann, :request, owners)
      if is_disputed { model.dispute(at) }
    }

    if is_late { model.separate() }
    for at, upload in uploads { model.answer(at, :bo, upload) }
    if not is_late { model.separate() }
    model.compare()
    model.compare_documents()
  })
}

// Each client's copy of a request is left open, answered, or closed by the preparer.
fn pasts() -> List<List<Action>> {
  for_ann: List<List<Action>> = [[], [:answer(:ann)], [:close(:ann)]]
  for_bo: List<List<Action>> = [[], [:answer(:bo)], [:close(:bo)]]
  for_ann.flat_map(hers => for_bo.map(his => hers + his))
}

// Generated steps seldom reach each of these, so this takes a request that both clients owed to
// each state, once for every action.
test "the server agrees with the model on every action, in every state of a shared request" {
  set_time_limit(5m)
  (owners, is_disputed) = (each(Names.first, :second, :both), each(false, true))
  var actions: List<Action> = [:dispute]
  for names in Names.all { actions.push(:decide(names)) }
  for who in Who.all { actions += [:answer(who), :close(who), :reopen(who)] }

  with_server(() => {
    var model = Model.open()
    for _ in 0..pasts().size * actions.size { model.add(:ann, :request, :both) }
    model.separate()
    for i, past in pasts() {
      for j, action in actions {
        at = i * actions.size + j
        for earlier in past { model.act(at, earlier) }
        model.decide(at, owners)
        if is_disputed { model.dispute(at) }
        model.act(at, action)
      }
    }

    model.compare()
  })
}

test "the server agrees with the model on moving every kind of item, from each file and back" {
  set_time_limit(120s)
  owner = each(Who.all)
  with_server(() => {
    var model = Model.open()
    for is_late in [false, true] {
      if is_late { model.separate() }
      for thing in Thing.all { model.add(owner, thing, :both) }
      model.scan(owner)
      model.add(owner, :request, :both)
      model.answer(model.items.size - 1, owner, Upload { is_by_preparer: true })
      for who in [Who.ann, :bo, :ann] {
        for at in 0..model.items.size {
          model.move(at, who, at)  // Nothing can answer itself.
          model.move(at, who, none)
        }

        model.compare()
        model.compare_documents()
      }
    }
  })
}

test "the server agrees with the model on moving an answer, in every state of a shared request" {
  set_time_limit(120s)
  (owners, is_disputed) = (each(Names.first, :second, :both), each(false, true))
  with_server(() => {
    var cases = List<(Who, Action, Bool)>()
    for (who, other) in [(Who.ann, Who.bo), (Who.bo, Who.ann)] {
      for past in [Action.reopen(other), :answer(other), :close(other)] {
        cases += [(who, past, false), (who, past, true)]
      }
    }

    var model = Model.open()
    for _ in cases { model.add(:ann, :request, :both) }
    model.separate()
    for at, (who, past, answers_again) in cases {
      model.answer(at, who, Upload { is_by_preparer: true })
      model.act(at, past)
      model.decide(at, owners)
      if is_disputed { model.dispute(at) }
      model.move_answer(at, who, answers_again)
    }

    model.compare()
    model.compare_documents()
  })
}

test "the server agrees with the model on correcting every kind of item, in each file" {
  set_time_limit(120s)
  (names, is_disputed) = (each(Names.all), each(false, true))
  with_server(() => {
    var model = Model.open()
    for is_late in [false, true] {
      if is_late { model.separate() }
      for thing in Thing.all {
        model.add(:ann, thing, names)
        if is_disputed { model.dispute(model.items.size - 1) }
      }

      model.add(:ann, :request, names)
      model.answer(model.items.size - 1, :ann)
    }

    for turn, file in every_file + [File.joint, File.joint] {
      for_both = if turn > every_file.size { some(true) } else { none }
      for at in 0..model.items.size {
        model.correct(at, file, Spelling.all[(at + turn) % Spelling.all.size], for_both)
      }

      model.compare()
    }

    model.compare_documents()
  })
}

// Up to two corrections in the clients' own files. They leave the two with the same title, or with
// ones that differ only in case.
fn own_corrections() -> List<List<Action>> {
  var choices: List<List<Action>> = [[]]
  for who in Who.all {
    for spelling in [Spelling.plain, :other_case] {
      choices.push([:correct(:own(who), spelling, none)])
    }
  }

  choices.flat_map(earlier => choices.map(later => earlier + later))
}

test "the server agrees with the model on every correction, whatever titles the clients have" {
  set_time_limit(120s)
  for_both = each(none, some(false), some(true))
  cases = own_corrections().flat_map(past => every_file.map(file => (past, file)))
  with_server(() => {
    var model = Model.open()
    for _ in cases { model.enter(:ann, false, :plain, :both) }
    model.separate()
    for at, (past, file) in cases {
      for earlier in past { model.act(at, earlier) }
      model.correct(at, file, :other_case, for_both)
    }

    model.compare()
    for at in 0..cases.size { model.dispute(at) }
    model.compare()
  })
}
