// Requests for missing papers. Each file that has a request keeps its own record of the answer.
import error
import json { Json }
import sql { Row }
import uuid { Uuid }
import server/db { Page, Tx }
import server/http
import server/verbs { Verbs }
import ./access { Client, Filed, InFile, PreparerInFile }
import ./items { Paging }

pub fn add_routes(edit router: http.Router<Text>) {
  router.query("GET /me/owed", list_owed)
  router.change("PUT /files/:file/requests/:id", open_or_close)
}

data Owed is Json, Row { id: Uuid, title: Text, created_at: Moment }

fn list_owed(me: Client, edit tx: Tx, paging: Paging) -> Page<Owed> {
  owed = me.file.items().where("kind = 'request' and not is_closed")
  tx.page<Owed>(owed, "created_at, id", paging.page())
}

// Fails with 404 unless the file has this request.
fn find_request(edit tx: Tx, file: InFile, id: Uuid) -> Filed {
  error.found(tx.find<Filed>(file.items().where("kind = 'request'"), id))
}

// Closes a request with a document that has just been uploaded.
pub fn answer(edit tx: Tx, file: InFile, id: Uuid, document_id: Uuid) {
  if find_request(edit tx, file, id).is_closed {
    fail error.conflict("that request is closed", code: "closed")
  }

  tx.must_change(
    "update {file.filings()} set is_closed = true, answer_id = {document_id} where item_id = {id}"
  )
}

data Wanted is Json { is_closed: Bool }

// The preparer closes a request that's no longer needed, or reopens one that got the wrong paper.
// That paper stays in the file.
fn open_or_close(preparer: PreparerInFile, edit tx: Tx, id: Uuid, wanted: Wanted) {
  file = preparer.file
  file.stage.check_in_use()
  request = find_request(edit tx, file, id)
  if request.is_closed == wanted.is_closed { return }
  if not wanted.is_closed {
    file.stage.check_may_reopen(request.owners, request.is_disputed)
  }

  tx.must_change("""
    update {file.filings()} set is_closed = {wanted.is_closed}, answer_id = null where item_id = {id}
    """)
}
