// Moving an item that a preparer put in the wrong client's own file.
import error
import json { Json }
import uuid { Uuid }
import server/db { Tx }
import server/http
import server/verbs { Verbs }
import ./access { Filed, InFile, PreparerInBoth }
import ./documents
import ./items
import ./requests

pub fn add_routes(edit router: http.Router<Text>) {
  router.change("POST /files/:file/items/:id/move", move_item)
}

// Where an item of a client's own file came from. Earlier builds didn't record who added one.
type Origin = joint_file | preparer | client_or_unknown

fn origin_of(edit tx: Tx, file: InFile, id: Uuid) -> Origin {
  match tx.one<Bool>("select is_from_preparer from {file.items_added()} where id = {id}") {
    none => :joint_file
    some(true) => :preparer
    some(false) => :client_or_unknown
  }
}

fn check_may_move(item: Filed, origin: Origin) {
  if origin == :joint_file {
    fail error.conflict("that came from the joint file, so it can't be moved", code: "from_joint")
  }

  // Clients can only add documents, so any other item is a preparer's.
  if item.kind == :document and origin != :preparer {
    fail error.conflict("that document counts as the client's own upload", code: "clients_own")
  }

  if item.is_closed {
    fail error.conflict("that request is closed", code: "closed")
  }
}

// `answers` is a request in the new file, for the document to close.
data Wanted is Json { answers: Uuid? = none }

fn move_item(preparer: PreparerInBoth, edit tx: Tx, id: Uuid, wanted: Wanted) {
  (from, to) = (preparer.from, preparer.to)
  item = error.found(tx.find<Filed>(from.items(), id))
  check_may_move(item, origin_of(edit tx, from, id))
  if wanted.answers is not none and item.kind != :document {
    fail error.bad_request("only a document can answer a request")
  }

  items.check_room(edit tx, to)
  if item.kind == :document {
    documents.check_room(edit tx, to, documents.size_of(edit tx, from, id))
    requests.withdraw_answer(edit tx, from, id)
  }

  hand_over(edit tx, preparer, item)
  if wanted.answers is some(request_id) { requests.answer(edit tx, to, request_id, id) }
}

// Leaves the item's rows as if it had been added to the other file.
fn hand_over(edit tx: Tx, preparer: PreparerInBoth, item: Filed) {
  (from, to) = (preparer.from, preparer.to)
  (owners, shares) = (to.stage.owners_of_new_item(:nobody), item.shares.swapped())
  tx.must_change("delete from {from.filings()} where item_id = {item.id}")
  tx.must_change("""
    update {preparer.items_to_move()}
    set file_id = {to.id}, owners = {owners},
      first_share = {shares.first}, second_share = {shares.second}
    where id = {item.id}
    """)
  tx.execute("insert into {to.filings()} (file_id, item_id) values ({to.id}, {item.id})")
}
