import keys { FakeKeys }
import server/scenarios { Reply }
import server/test_db
import ./practice {
  Person, add_named, couple, former_couple, preparer, separated, try_set_closed, with_server,
}

with scenarios
with Keys, KeyChecks = FakeKeys.with_keys([("DATABASE_URL", "".bytes)])

test "a document comes back byte for byte, as a download" {
  with_server(() => {
    (ann, bo) = couple()
    bytes = List.filled_by(256, i => u8(i))
    id = ann.browser.call_with_bytes("POST", "{ann.file}/documents?title=W-2.pdf", bytes)
      .text_at("id")
    expect bo.download(id).bytes() == bytes
    expect bo.download(id).header("content-disposition").starts_with("attachment")
    expect preparer().get("{ann.file}/documents/{id}").bytes() == bytes
  })
}

test "a document can't be reached through another file" {
  with_server(() => {
    (ann, _) = couple()
    (stranger, _) = couple()
    id = ann.upload("W-2")
    expect stranger.download(id).status() == 404
    expect stranger.browser.get("{ann.file}/documents/{id}").status() == 404
    expect stranger.browser.post("{ann.file}/documents?title=A", "a", :text).status() == 404
  })
}

test "only a document can be downloaded, and it needs a title and some bytes" {
  with_server(() => {
    (ann, _) = couple()
    expect ann.download(add_named(ann.file, "income", "Salary", "first")).status() == 404
    expect ann.try_upload(" ").status() == 400
    expect ann.browser.post("{ann.file}/documents?title=A", "", :text).status() == 400
  })
}

test "a document with an odd title can still be opened" {
  with_server(() => {
    (ann, _) = couple()
    for title in ["a\r\nset-cookie: b", `../"é"\`, "📄".repeat(200)] {
      expect ann.download(ann.upload(title)).body == "the pages of {title}"
    }
  })
}

test "only a preparer uploads a joint return" {
  with_server(() => {
    (wife, husband) = couple()
    expect husband.try_upload("Return", "&is_joint_return=true").status() == 403
    expect wife.titles() == ""
    id = husband.via_preparer().upload("Return", "&is_joint_return=true")

    (ann, bo) = separated(wife, husband)
    expect ann.download(id).status() == 200 and bo.download(id).status() == 200
    expect bo.try_upload("Another", "&is_joint_return=true").status() == 403
    expect bo.titles() == "Return"
  })
}

test "a document is saved with whether a preparer uploaded it" {
  with_server(() => {
    (wife, husband) = couple()
    (ann, _) = separated(wife, husband)
    expect ann.try_upload("Forged", "&is_from_preparer=true").status() == 400
    _ = ann.upload("Hers")
    _ = ann.via_preparer().upload("Pat's")
    expect test_db.rows("select title from item where is_from_preparer") == [["Pat's"]]
  })
}

// ## The body has to be the whole file itself

const w2: Str = "%PDF-1.4 w2"

// Each of `headers` is a line such as "Content-Encoding: gzip". A scene only sends the last of each
// name, so test/odd-uploads.py repeats them.
fn Person.try_answer(self, request: Str, headers: [Str]) -> Reply {
  var call = @browser.new_request("POST", "{@file}/documents?title=W2.pdf&answers={request}", w2)
  for line in headers {
    (name, value) = line.cut(':')
    call.headers.push((copy name, copy (value else "").trim()))
  }

  call.send()
}

fn expect_refusal(reply: Reply, status: Int) {
  expect reply.status() == status and reply.contains("send the whole file itself as the body")
}

test "a form, a compressed file or a part of one isn't saved, and closes no request" {
  with_server(() => {
    (_, ann, _) = former_couple()
    request = add_named(ann.file, "request", "W2", "first")
    expect_refusal(ann.try_answer(request, ["Content-Type: multipart/form-data; boundary=x"]), 415)
    expect_refusal(ann.try_answer(request, ["Content-Type: Multipart/Mixed; boundary=x"]), 415)
    expect_refusal(ann.try_answer(request, ["Content-Encoding: gzip"]), 415)
    expect_refusal(ann.try_answer(request, ["Content-Range: bytes 0-2/11"]), 400)
    expect ann.titles() == "W2" and ann.owed() == "W2"

    plain = ["Content-Type: application/x-www-form-urlencoded", "Content-Encoding: identity"]
    reply = ann.try_answer(request, plain)
    expect reply.status() == 201 and ann.owed() == ""
    expect ann.download(reply.text_at("id")).body == w2
  })
}

test "an upload is refused for its names, then its caller, then its headers and then its size" {
  with_server(() => {
    (ann, _) = couple()
    form = ann.browser.with_header("content-type", "multipart/form-data; boundary=x")
    path = "{ann.file}/documents?title=Scan"
    unknown = form.post("{path}&is_joint_return=true&owner=first&x=1", w2, :text)
    expect unknown.status() == 400 and unknown.text_at("code") == "unknown_name"
    expect unknown.text_at("field") == "owner"
    expect form.post("{path}&is_joint_return=true", w2, :text).status() == 403
    expect form.post(path, "", :text).status() == 415
    expect ann.browser.post(path, "", :text).status() == 400
    expect ann.titles() == ""
  })
}

// What a header says about a body, with the status that it earns if that isn't the file itself.
table Said        | refusal: Int? | line: Str {
  pdf             | none          | "Content-Type: application/pdf"
  zipped_file     | none          | "Content-Type: application/gzip"
  curls_default   | none          | "Content-Type: application/x-www-form-urlencoded"
  odd_type        | none          | "Content-Type: multiparty"
  odd_parameter   | none          | "Content-Type: text/plain; name=multipart/form-data"
  identity        | none          | "Content-Encoding: identity"
  identities      | none          | "Content-Encoding: Identity, IDENTITY"
  form            | 415           | "Content-Type: multipart/form-data; boundary=x"
  other_multipart | 415           | "Content-Type: MULTIPART/x-new"
  gzip            | 415           | "Content-Encoding: GZip"
  one_of_several  | 415           | "Content-Encoding: identity, br"
  unknown_coding  | 415           | "Content-Encoding: identity2"
  part            | 400           | "Content-Range: bytes 0-10/99"
  any_range       | 400           | "Content-Range: bytes 0-10/11"
}

// The header is left out, or says one of those things.
fn choices(header: Str) -> List<List<Said>> {
  var found: List<List<Said>> = [[]]
  for said in Said.all.filter(said => said.line.starts_with(header)) { found.push([said]) }
  found
}

test "an upload is saved just when no header says that it isn't the file itself" {
  set_time_limit(120s)
  (content_type, range) = (each(choices("Content-Type")), each(choices("Content-Range")))
  with_server(() => {
    for encoding in choices("Content-Encoding") {
      (ann, _) = couple()
      request = add_named(ann.file, "request", "W2", "first")
      said = content_type + encoding + range
      for by in [ann, ann.via_preparer()] {
        reply = by.try_answer(request, said.map(header => header.line))
        if said.filter_map(header => header.refusal).max() is some(status) {
          expect_refusal(reply, status)
          expect ann.titles() == "W2" and ann.owed() == "W2"
        } else {
          expect ann.download(reply.text_at("id")).body == w2 and ann.owed() == ""
          expect try_set_closed(ann.file, request, false).status() == 204
        }
      }
    }
  })
}
