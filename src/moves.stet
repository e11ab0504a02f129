// Moving an item that a preparer put in the wrong client's own file, and the record of those moves.
import error
import json { Json }
import sql { Row }
import uuid { Uuid }
import server/db { Page, Tx }
import server/http
import server/verbs { Verbs }
import ./access { Filed, InFile, Preparer, PreparerInBothOwnFiles }
import ./documents
import ./items
import ./ownership { Side }
import ./query { ByJointFile, NoQuery, OnlyNames, Paging }
import ./requests
import ./sorting { Kind }

pub fn add_routes(edit router: http.Router<Text>) {
  router.change("POST /files/:file/items/:id/move", move_item)
  router.query("GET /moves", list_moves)
}

// ## Moving

// Where an item of a client's own file came from. Earlier builds didn't record who added one.
type Origin = joint_file | preparer | client_or_unknown

fn origin_of(edit tx: Tx, file: InFile, id: Uuid) -> Origin {
  match tx.one<Bool>("select is_from_preparer from {file.stored_items()} where id = {id}") {
    none => :joint_file
    some(true) => :preparer
    some(false) => :client_or_unknown
  }
}

fn check_may_move(item: Filed, origin: Origin) {
  claim succeeds == match origin {
    :joint_file => false
    :preparer => not item.is_closed
    :client_or_unknown => item.kind != :document and not item.is_closed
  }

  if origin == :joint_file {
    fail error.conflict("that came from the joint file, so it can't be moved", code: "from_joint")
  }

  // Clients can only add documents, so any other item is a preparer's.
  if item.kind == :document and origin != :preparer {
    fail error.conflict("that document counts as the client's own upload", code: "clients_own")
  }

  if item.is_closed { fail requests.closed_error() }
}

// `answers` is a request in the new file, for the document to close.
data Wanted is Json { answers: Uuid? = none }

fn move_item(preparer: PreparerInBothOwnFiles, edit tx: Tx, id: Uuid, _: NoQuery, wanted: Wanted) {
  // The former partner is never handed a client's upload, or anything from the joint file.
  claim before hand_over(_, _, handed) {
    any origin_of(_, file, item_id) returned origin {
      file.id == preparer.from.id
        and item_id == handed.id
        and origin != :joint_file
        and (origin == :preparer or handed.kind != :document)
    }
  }

  (from, to) = (preparer.from, preparer.to)
  item = error.found(tx.find<Filed>(from.items(), id))
  check_may_move(item, origin_of(edit tx, from, item.id))
  if wanted.answers is not none and item.kind != :document {
    fail error.bad_request("only a document can answer a request")
  }

  items.check_room(edit tx, to)
  if item.kind == :document {
    documents.check_room(edit tx, to, documents.size_of(edit tx, from, id))
    requests.withdraw_answer(edit tx, from, id)
  }

  hand_over(edit tx, preparer, item)
  if wanted.answers is some(request_id) { requests.answer(edit tx, to, request_id, id) }
  record_move(edit tx, preparer, item)
}

// Leaves the item's rows as if it had been added to the other file.
fn hand_over(edit tx: Tx, preparer: PreparerInBothOwnFiles, item: Filed) {
  (from, to) = (preparer.from, preparer.to)
  (owners, shares) = (to.stage.owners_of_new_item(:nobody), item.shares.swapped())
  tx.must_change("delete from {from.filings()} where item_id = {item.id}")
  tx.must_change("""
    update {preparer.items_to_move()}
    set file_id = {to.id}, owners = {owners},
      first_share = {shares.first}, second_share = {shares.second}
    where id = {item.id}
    """)
  tx.execute("insert into {to.filings()} (file_id, item_id) values ({to.id}, {item.id})")
}

// ## The record

// now() would be when the transaction began, which may be before a move that it then waited for.
fn record_move(edit tx: Tx, preparer: PreparerInBothOwnFiles, item: Filed) {
  :own(side) = preparer.to.stage else panic("a file that came from a joint file is a client's own")
  tx.execute("""
    insert into {access.all_moves(preparer.staff)}
      (item_id, file_id, title, to_side, moved_by, moved_at)
    values ({item.id}, {preparer.joint_id}, {item.title}, {side}, {preparer.staff.id},
      clock_timestamp())
    """)
}

// `file_id` is the joint file's. `id` only orders moves that have the same time.
data Moved {
  id: Int = 0,
  item_id: Uuid,
  file_id: Uuid,
  kind: Kind,
  title: Text,
  to: Side,
  by: Text,
  moved_at: Moment,
}

Moved is Json { skip id }

Moved is Row {
  to as "to_side"
  by as "moved_by"
}

fn list_moves(
  preparer: Preparer,
  edit tx: Tx,
  _: OnlyNames<ByJointFile, Paging>,
  filter: ByJointFile,
  paging: Paging,
) -> Page<Moved> {
  var rows: sql.Rows<Moved> = """
    select move.*, item.kind
    from {access.all_moves(preparer)} join {access.all_items(preparer)} on item.id = move.item_id
    """
  if filter.file_id is some(file_id) { rows = rows.where("file_id = {file_id}") }
  tx.page<Moved>(rows, "moved_at, id", paging.page())
}
