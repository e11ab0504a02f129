import keys { FakeKeys }
import server/scenarios { Reply, anonymous }
import ./practice { couple, preparer, with_server }

with scenarios
with Keys, KeyChecks = FakeKeys.with_keys([("DATABASE_URL", "".bytes)])

fn expect_unknown(reply: Reply, name: Str) {
  expect reply.status() == 400
  expect reply.text_at("code") == "unknown_name" and reply.text_at("field") == name
}

test "an upload with a misspelt query name isn't saved" {
  with_server(() => {
    (ann, _) = couple()
    expect_unknown(ann.try_upload("Lease", "&owner=first"), "owner")
    expect_unknown(ann.via_preparer().try_upload("Return", "&joint_return=true"), "joint_return")
    expect_unknown(preparer().post("{ann.file}/documents?title=Smith&Sons", "a", :text), "Sons")
    expect_unknown(ann.browser.post("{ann.file}/documents?titel=Lease", "a", :text), "titel")
    expect ann.titles() == ""

    path = "{ann.file}/documents?title=Smith%26Sons&owners=first"
    expect ann.browser.post(path, "a", :text).status() == 201 and ann.titles() == "Smith&Sons"
  })
}

test "a list, a separation and a client's own page refuse a name that they don't take" {
  with_server(() => {
    (ann, _) = couple()
    id = ann.file.trim_prefix("/files/")
    expect_unknown(preparer().get("/questions?file={id}"), "file")
    expect_unknown(preparer().get("/moves?fileid={id}"), "fileid")
    expect_unknown(preparer().post("{ann.file}/separation?dry_run=true", ""), "dry_run")
    expect preparer().get(ann.file).text_at("stage") == "joint"
    expect_unknown(ann.browser.get("/me?x=1"), "x")

    expect ann.browser.get("/me/owed?limit=1").status() == 200
    expect preparer().get("{ann.file}/items?kind=request&limit=5").status() == 200
    expect anonymous().get("/healthz?x=1").status() == 200
  })
}
