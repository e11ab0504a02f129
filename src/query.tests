import keys { FakeKeys }
import server/scenarios { Reply, anonymous, served_routes }
import server/test_db
import ./practice { couple, former_couple, id_of, preparer, with_server }

with scenarios
with Keys, KeyChecks = FakeKeys.with_keys([("DATABASE_URL", "".bytes)])

fn expect_unknown(reply: Reply, name: Str) {
  expect reply.status() == 400
  expect reply.text_at("code") == "unknown_name" and reply.text_at("field") == name
}

test "an upload with a misspelt query name isn't saved" {
  with_server(() => {
    (ann, _) = couple()
    expect_unknown(ann.try_upload("Lease", "&owner=first"), "owner")
    expect_unknown(ann.via_preparer().try_upload("Return", "&joint_return=true"), "joint_return")
    expect_unknown(preparer().post("{ann.file}/documents?title=Smith&Sons", "a", :text), "Sons")
    expect_unknown(ann.browser.post("{ann.file}/documents?titel=Lease", "a", :text), "titel")
    expect ann.titles() == ""

    path = "{ann.file}/documents?title=Smith%26Sons&owners=first"
    expect ann.browser.post(path, "a", :text).status() == 201 and ann.titles() == "Smith&Sons"
  })
}

test "a list, a separation and a client's own page refuse a name that they don't take" {
  with_server(() => {
    (ann, _) = couple()
    id = id_of(ann.file)
    expect_unknown(preparer().get("/questions?file={id}"), "file")
    expect_unknown(preparer().get("/moves?fileid={id}"), "fileid")
    expect_unknown(preparer().post("{ann.file}/separation?dry_run=true", ""), "dry_run")
    expect preparer().get(ann.file).text_at("stage") == "joint"
    expect_unknown(ann.browser.get("/me?x=1"), "x")

    expect ann.browser.get("/me/owed?limit=1").status() == 200
    expect preparer().get("{ann.file}/items?kind=request&limit=5").status() == 200
    expect anonymous().get("/healthz?x=1").status() == 200
  })
}

test "the caller is checked before the query's names" {
  with_server(() => {
    (_, ann, bo) = former_couple()
    expect anonymous().get("/me?x=1").status() == 401
    expect ann.browser.get("/questions?x=1").status() == 403
    expect ann.browser.get("{bo.file}/items?x=1").status() == 404
  })
}

// As README.md lists them. A route that isn't here takes no names.
table names_taken(route: Str) -> Str {
  "GET /clients"                => "name limit after"
  "GET /me/owed"                => "limit after"
  "GET /files/:file/items"      => "kind limit after"
  "GET /questions"              => "file_id limit after"
  "GET /moves"                  => "file_id limit after"
  "POST /files/:file/documents" => "title owners is_joint_return answers"
  else                          => ""
}

// Every route's names, those of paths and bodies, and near misses.
const names: Str = """
  name kind file_id limit after title owners is_joint_return answers
  file id for_both Title LIMIT owners[] é
  """

fn saved_rows() -> List<List<List<Text?>>> {
  [
    test_db.rows("select file::text from file order by id"),
    test_db.rows("select client::text from client order by id"),
    test_db.rows("select item::text from item order by id"),
  ]
}

test "every route, including any that's added later, takes its own query names and no others" {
  set_time_limit(120s)
  with_server(() => {
    (_, ann, _) = former_couple()
    before = saved_rows()
    routes = served_routes().filter(((_, pattern)) => pattern != "/healthz")
    expect not routes.is_empty()
    for (method, pattern) in routes {
      by = if pattern == "/me" or pattern.starts_with("/me/") { ann.browser } else { preparer() }
      path = pattern.replace("/files/:file", ann.file).replace(":id", ann.id)
      for name in names.words() {
        reply = by.call(method, "{path}?{name.percent_encode()}=", "")
        if names_taken("{method} {pattern}").words().has(name) {
          expect not reply.contains("unknown_name")
        } else {
          expect_unknown(reply, name)
        }
      }
    }

    expect saved_rows() == before
  })
}
