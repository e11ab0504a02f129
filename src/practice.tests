// What the scenes share. They run the real server beside an empty database, on a simulated network
// and clock. A helper whose name begins with `try_` returns the reply, whatever its status.
import json
import sql
import server/db { Schema }
import server/scenarios { Reply, TestClient, as_user }
import server/test_db
import ./database
import ./main

const preparer_token: Str = "the-token-of-the-preparer"
const colleague_token: Str = "the-token-of-their-colleague"

pub fn with_server(scene: fn()) { with_old_database(database.Migrations.steps.size, [], scene) }

// The database starts with that many migrations and the rows of `inserts`. The server runs the
// rest.
pub fn with_old_database(migrations: Int, inserts: [Sql], scene: fn()) {
  run_server(migrations, inserts, [], scene)
}

// `setting` is an environment variable, as in "NAME=value".
pub fn with_setting(setting: Str, scene: fn()) {
  run_server(database.Migrations.steps.size, [], [copy setting], scene)
}

fn run_server(migrations: Int, inserts: [Sql], take settings: List<Text>, scene: fn()) {
  settings.push("PREPARER_TOKENS=pat:{preparer_token},quinn:{colleague_token}")
  test_db.run(
    main.main,
    database.Migrations.steps[..migrations],
    settings: settings,
    inserts: inserts,
    scene,
  )
}

// Returns why the database refused a statement, or "saved".
pub fn outcome(statement: sql.Statement) -> Text {
  with db.Pool = db.new_pool(), db.Db = test_db.of_scene() {
    db.transaction(tx => tx.execute(statement)) catch e { return e.operator_message() }
  }

  "saved"
}

pub fn with_token(name: Str, token: Str) -> TestClient {
  as_user(name).with_header("authorization", "Bearer {token}")
}

pub fn preparer() -> TestClient { with_token("pat", preparer_token) }

// A second preparer.
pub fn colleague() -> TestClient { with_token("quinn", colleague_token) }

// A client who is signed in. `file` is the path of the file that they were in then.
pub data Person { id: Text, file: Text, browser: TestClient }

// The helpers name a file by its path. This returns its id.
pub fn id_of(file: Str) -> Text { file.trim_prefix("/files/") }

pub fn signed_in(name: Str, id: Str) -> Person {
  browser = with_token(name, preparer().post("/clients/{id}/token", "").text_at("token"))
  Person { id, file: "/files/{browser.get("/me").text_at("file_id")}", browser }
}

// Opens a joint file. Ann is its first client, and Bo its second. A test that goes on to separate
// them calls Ann `wife` and Bo `husband` until then, so `wife.file` stays the joint file's path.
pub fn couple() -> (Person, Person) {
  opened = preparer().post("/files", `{"first":{"name":"Ann"},"second":{"name":"Bo"}}`)
  (
    signed_in("ann", opened.text_at("first_client_id")),
    signed_in("bo", opened.text_at("second_client_id")),
  )
}

pub fn try_add_named(by: TestClient, file: Str, kind: Str, title: Str, owners: Str) -> Reply {
  body = json.object().put("kind", kind).put("title", title).put("owners", owners).finish()
  by.post("{file}/items", body)
}

// The preparer adds an income source, a dependent or a request. This returns its id.
pub fn add_named(file: Str, kind: Str, title: Str, owners: Str) -> Text {
  try_add_named(preparer(), file, kind, title, owners).text_at("id")
}

pub fn add_property(file: Str, title: Str, shares: Str) -> Text {
  body = `{"kind":"property","title":` + json.quote(title) + `,"shares":` + shares + "}"
  preparer().post("{file}/items", body).text_at("id")
}

// The titles in a list, in alphabetical order and with commas between them.
pub fn titles_at(browser: TestClient, path: Str) -> Text {
  reply = browser.get(path)
  List
    .filled_by(reply.int_at("items.size"), i => reply.text_at("items.{i}.title"))
    .sorted()
    .join(", ")
}

pub fn Person.titles(self) -> Text { titles_at(@browser, "{@file}/items") }

// `query` has any fields besides the title, as in "&owners=first".
pub fn Person.try_upload(self, title: Str, query: Str = "") -> Reply {
  path = "{@file}/documents?title={title.percent_encode()}{query}"
  @browser.post(path, "the pages of {title}", :text)
}

pub fn Person.upload(self, title: Str, query: Str = "") -> Text {
  @try_upload(title, query).text_at("id")
}

// The preparer, working in this client's file.
pub fn Person.via_preparer(self) -> Person { Person { ..self, browser: preparer() } }

pub fn Person.download(self, id: Str) -> Reply { @browser.get("{@file}/documents/{id}") }

pub fn Person.owed(self) -> Text { titles_at(@browser, "/me/owed") }

pub fn try_separate(file: Str) -> Reply { preparer().post("{file}/separation", "") }

// Separates a couple, which ends their tokens. Returns Ann and Bo, signed in to their own files.
pub fn separated(wife: Person, husband: Person) -> (Person, Person) {
  expect try_separate(wife.file).status() == 201
  (signed_in("ann", wife.id), signed_in("bo", husband.id))
}

pub fn try_dispute(browser: TestClient, file: Str, id: Str) -> Reply {
  browser.post("{file}/items/{id}/dispute", "")
}

pub fn try_decide(file: Str, id: Str, decision: Str) -> Reply {
  preparer().put("{file}/items/{id}/decision", decision)
}

pub fn try_set_closed(file: Str, id: Str, is_closed: Bool) -> Reply {
  preparer().put("{file}/requests/{id}", json.object().put("is_closed", is_closed).finish())
}

pub fn try_move(file: Str, id: Str) -> Reply { preparer().post("{file}/items/{id}/move", `{}`) }

pub fn try_move_as_answer(file: Str, id: Str, request: Str) -> Reply {
  preparer().post("{file}/items/{id}/move", json.object().put("answers", request).finish())
}

pub fn open_questions() -> Text { titles_at(preparer(), "/questions") }

// If `for_both` is none, it isn't sent.
pub fn try_correct(file: Str, id: Str, title: Str, for_both: Bool? = none) -> Reply {
  var body = json.object().put("title", title)
  if for_both is some(flag) { body = body.put("for_both", flag) }
  preparer().put("{file}/items/{id}/title", body.finish())
}

pub fn correct(file: Str, id: Str, title: Str) {
  expect try_correct(file, id, title).status() == 204
}

// Returns the joint file's path, Ann and Bo.
pub fn former_couple() -> (Text, Person, Person) {
  (wife, husband) = couple()
  (ann, bo) = separated(wife, husband)
  (wife.file, ann, bo)
}

pub fn entries(person: Person, query: Str = "") -> Reply {
  person.browser.get("{person.file}/items{query}")
}

// A couple's record, in order, as in "Lease to second by pat".
pub fn moves_of(joint: Str) -> List<Text> {
  reply = preparer().get("/moves?file_id={id_of(joint)}")
  List.filled_by(reply.int_at("items.size"), i => {
    (title, to) = (reply.text_at("items.{i}.title"), reply.text_at("items.{i}.to"))
    "{title} to {to} by {reply.text_at("items.{i}.by")}"
  })
}

pub fn expect_conflict(reply: Reply, code: Str) {
  expect reply.status() == 409 and reply.text_at("code") == code
}
