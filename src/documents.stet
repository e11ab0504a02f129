// The routes that upload and download documents.
import error
import uuid { Uuid }
import server/db { Tx }
import server/http { Created }
import server/row
import server/verbs { Verbs }
import ./access { InFile }
import ./items { Added, Title }
import ./ownership { Owners }
import ./requests
import ./sorting { Kind }

const max_document_bytes = 20 << 20
const max_bytes_per_file = 1 << 30

pub fn add_routes(edit router: http.Router<Text>) {
  router.with(http.Options { max_body: max_document_bytes, cpu: 2s }, group => {
    group.change("POST /files/:file/documents", upload)
    group.query("GET /files/:file/documents/:id", download)
  })
}

data Label is http.Query {
  title: Title,
  owners: Owners = :nobody,
  is_joint_return: Bool = false,
  answers: Uuid? = none,  // the request that asked for it
}

fn upload(file: InFile, edit tx: Tx, label: Label, body: http.Body) -> Created<Added> {
  if label.is_joint_return and not file.is_preparer() {
    fail error.forbidden("only a preparer may upload a joint return")
  }

  if body.bytes.is_empty() { fail error.bad_request("the document is empty") }
  check_room(edit tx, file, body.bytes.size)

  (kind, owners) = if label.is_joint_return {
    (Kind.joint_return, Owners.both)
  } else {
    (Kind.document, label.owners)
  }

  id = items.add(edit tx, file, kind, label.title, owners)
  tx.execute("insert into {file.contents_added()} (item_id, bytes) values ({id}, {body.bytes})")
  if label.answers is some(request_id) { requests.answer(edit tx, file, request_id, id) }
  Created(Added { id })
}

// Fails unless the file can take that many more bytes.
pub fn check_room(edit tx: Tx, file: InFile, size: Int) {
  used = row.required(
    tx.one<Int>("select coalesce(sum(octet_length(bytes)), 0) from {file.contents_added()}")
  )
  if used > max_bytes_per_file - size { fail error.conflict("this file is full") }
}

pub fn size_of(edit tx: Tx, file: InFile, id: Uuid) -> Int {
  row.required(
    tx.one<Int>("select octet_length(bytes) from {file.contents()} where item_id = {id}")
  )
}

// It's always sent as a download, so that a browser can't run what one client left for another.
fn download(file: InFile, edit tx: Tx, id: Uuid) -> http.Response {
  title = error.found(tx.one<Text>("select title from {file.items()} where id = {id}"))
  bytes = error.found(tx.one<List<u8>>("select bytes from {file.contents()} where item_id = {id}"))
  http.user_file_download("application/octet-stream", title, bytes)
}
