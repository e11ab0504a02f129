// The routes that upload and download documents.
import error
import uuid { Uuid }
import server/db { Tx }
import server/http { Created }
import server/row
import server/verbs { Verbs }
import ./access { InFile }
import ./items { Added }
import ./ownership { Owners }
import ./query { NoQuery, OnlyNames }
import ./requests
import ./sorting { Kind }
import ./titles { Title }

const max_document_bytes = 20 << 20
const max_bytes_per_file = 1 << 30

pub fn add_routes(edit router: http.Router<Text>) {
  router.with(http.Options { max_body: max_document_bytes, cpu: 2s }, group => {
    group.change("POST /files/:file/documents", upload)
    group.query("GET /files/:file/documents/:id", download)
  })
}

data Label is http.Query {
  title: Title,
  owners: Owners = :nobody,
  is_joint_return: Bool = false,
  answers: Uuid? = none,  // the request that asked for it
}

fn upload(
  file: InFile,
  edit tx: Tx,
  _: OnlyNames<Label>,
  label: Label,
  request: http.Request,
  body: http.Body,
) -> Created<Added> {
  if label.is_joint_return and not file.is_preparer() {
    fail error.forbidden("only a preparer may upload a joint return")
  }

  check_body_is_the_file(request)
  if body.bytes.is_empty() { fail error.bad_request("the document is empty") }
  check_room(edit tx, file, body.bytes.size)

  (kind, owners) = if label.is_joint_return {
    (Kind.joint_return, Owners.both)
  } else {
    (Kind.document, label.owners)
  }

  id = items.add(edit tx, file, kind, label.title, owners)
  tx.execute("insert into {file.stored_contents()} (item_id, bytes) values ({id}, {body.bytes})")
  if label.answers is some(request_id) { requests.answer(edit tx, file, request_id, id) }
  Created(Added { id })
}

// The body is saved as it comes, so a form, a compressed file or a part of one would be damaged.
fn check_body_is_the_file(request: http.Request) {
  is_form = header_lines(request, "content-type").any(line => line.starts_with("multipart/"))
  is_encoded = header_lines(request, "content-encoding")
    .any(line => line.split(',').any(coding => coding.trim() is not "identity" | ""))
  if is_form or is_encoded {
    fail error.new(415, "send the whole file itself as the body, and not in a form or an encoding")
  }

  if not header_lines(request, "content-range").is_empty() {
    fail error.bad_request("send the whole file itself as the body, and not a range of it")
  }
}

// Returns each line of a header, in lower case. Neither way of reading one does alone, since each
// fails with 400 for a paper that should be saved: `header_bytes` if the header is sent twice, and
// `headers_with_prefix` if it isn't UTF-8, as when a content type has a file name in Latin-1. A
// header that's both still gets 400.
fn header_lines(request: http.Request, name: Str) -> List<Text> {
  only = request.header_bytes(http.HeaderToRead.of(name)) catch error.Error { status: 400, .. } {
    return request.headers_with_prefix(name)
      .filter(((sent, _)) => sent.equals_no_case_ascii(name))
      .map(((_, value)) => value.lower_ascii())
  }

  if only is some(value) { [value.utf8_lossy().lower_ascii()] } else { [] }
}

// Fails unless the file can take that many more bytes.
pub fn check_room(edit tx: Tx, file: InFile, size: Int) {
  used = row.required(
    tx.one<Int>("select coalesce(sum(octet_length(bytes)), 0) from {file.stored_contents()}")
  )
  if used > max_bytes_per_file - size { fail error.conflict("this file is full") }
}

pub fn size_of(edit tx: Tx, file: InFile, id: Uuid) -> Int {
  row.required(
    tx.one<Int>("select octet_length(bytes) from {file.contents()} where item_id = {id}")
  )
}

// It's always sent as a download, so that a browser can't run what one client left for another.
fn download(file: InFile, edit tx: Tx, id: Uuid, _: NoQuery) -> http.Response {
  title = error.found(tx.one<Text>("select title from {file.items()} where id = {id}"))
  bytes = error.found(tx.one<List<u8>>("select bytes from {file.contents()} where item_id = {id}"))
  http.user_file_download("application/octet-stream", title, bytes)
}
