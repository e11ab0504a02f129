// Requests for missing papers. Each file that has a request keeps its own record of the answer.
import error
import json { Json }
import sql { Row }
import uuid { Uuid }
import server/db { Page, Tx }
import server/http
import server/row
import server/verbs { Verbs }
import ./access { Client, Filed, InFile, PreparerInFile }
import ./query { NoQuery, OnlyNames, Paging }
import ./sorting { Facts }

pub fn add_routes(edit router: http.Router<Text>) {
  router.query("GET /me/owed", list_owed)
  router.change("PUT /files/:file/requests/:id", open_or_close)
}

data Owed is Json, Row { id: Uuid, title: Text, created_at: Moment }

fn list_owed(me: Client, edit tx: Tx, _: OnlyNames<Paging>, paging: Paging) -> Page<Owed> {
  owed = me.file.items().where("kind = 'request' and not is_closed")
  tx.page<Owed>(owed, "created_at, id", paging.page())
}

// A closed request can't be answered, disputed, decided or moved.
pub fn closed_error() -> error.Error { error.conflict("that request is closed", code: "closed") }

// Fails with 404 unless the file has this request.
fn find_request(edit tx: Tx, file: InFile, id: Uuid) -> Filed {
  error.found(tx.find<Filed>(file.items().where("kind = 'request'"), id))
}

// Returns what a joint file's new paper becomes by answering the request.
fn as_answer(paper: Facts, request: Filed) -> Facts {
  spec is_filed_document = succeeds and paper.kind == :document

  claim fails
    == (paper.kind != :joint_return
      and (request.owners, paper.owners) is (:first, :second) | (:second, :first))
  claim if succeeds { result.id == paper.id and result.kind == paper.kind }
  claim if paper.kind == :joint_return { succeeds and result == paper }
  claim if is_filed_document {
    result.is_disputed == request.is_disputed
      and result.owners == if paper.owners == :nobody { request.owners } else { paper.owners }
  }

  // At the separation, a client who was asked alone gets the paper, and the other only gets it if
  // it names them both.
  claim if is_filed_document and request.owners is :first | :second {
    sorting.place(result.kind, result.owners, result.is_disputed).holders
      == if paper.owners == :both { :both } else { request.owners }
  }

  // Answering a request doesn't keep a dispute from the preparer.
  claim if is_filed_document and request.is_disputed {
    sorting.place(result.kind, result.owners, result.is_disputed).question == some(:disputed)
  }

  if paper.kind == :joint_return { return paper }
  owners = match (request.owners, paper.owners) {
    (asked, :nobody) => asked
    (:first, :second) | (:second, :first) =>
      fail error.bad_request("an answer to one client's request can't be the other's alone")
    (_, named) => named
  }

  Facts { ..paper, owners, is_disputed: request.is_disputed }
}

// Closes a request with a document that has just been uploaded or moved. In a joint file, that also
// settles whose the document is.
pub fn answer(edit tx: Tx, file: InFile, id: Uuid, document_id: Uuid) {
  request = find_request(edit tx, file, id)
  if request.is_closed { fail closed_error() }

  if file.stage == :joint {
    paper = row.required(tx.find<Facts>(file.stored_items(), document_id))
    tx.save(file.stored_items(), paper, as_answer(paper, request))
  }

  tx.must_change(
    "update {file.filings()} set is_closed = true, answer_id = {document_id} where item_id = {id}"
  )
}

// If the document answers a request, this leaves the file as if that had never been answered.
pub fn withdraw_answer(edit tx: Tx, file: InFile, document_id: Uuid) {
  request =
    tx.one<Filed>("select * from {file.items()} where answer_id = {document_id}") else return

  // It's reopened even if it then leaves, since the database keeps any request that's closed.
  tx.must_change(
    "update {file.filings()} set is_closed = false, answer_id = null where item_id = {request.id}"
  )
  if not file.stage.owes(request.owners, request.is_disputed) {
    tx.must_change("delete from {file.filings()} where item_id = {request.id}")
  }
}

data Wanted is Json { is_closed: Bool }

// The preparer closes a request that's no longer needed, or reopens one that got the wrong paper.
// That paper stays in the file.
fn open_or_close(preparer: PreparerInFile, edit tx: Tx, id: Uuid, _: NoQuery, wanted: Wanted) {
  file = preparer.file
  file.stage.check_in_use()
  request = find_request(edit tx, file, id)
  if request.is_closed == wanted.is_closed { return }
  if not wanted.is_closed {
    file.stage.check_may_reopen(request.owners, request.is_disputed)
  }

  tx.must_change("""
    update {file.filings()} set is_closed = {wanted.is_closed}, answer_id = null where item_id = {id}
    """)
}
