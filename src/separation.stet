// Turning a joint file into two. sorting.stet decides where each item goes, and this saves that.
import error
import json { Json }
import sql { Row }
import uuid { Uuid }
import server/db { Tx }
import server/http { Created }
import server/row
import server/verbs { Verbs }
import ./access { Preparer, PreparerInFile }
import ./ownership { Side, includes }
import ./query { NoQuery }
import ./sorting { Facts, Placement, Question }

pub fn add_routes(edit router: http.Router<Text>) {
  router.with(http.Options { cpu: 2s }, group => {
    group.change("POST /files/:file/separation", separate)
  })
}

data Separated is Json { first_file_id: Uuid, second_file_id: Uuid, questions: Int }

// The joint file stays as the practice's record, with its closed requests. No client can reach it.
fn separate(preparer: PreparerInFile, edit tx: Tx, _: NoQuery) -> Created<Separated> {
  (staff, joint) = (preparer.staff, preparer.file)
  if joint.stage != :joint {
    fail error.conflict("this file is already separated", code: "separated")
  }

  tx.must_change("update {access.all_files(staff)} set separated_at = now() where id = {joint.id}")
  first_file_id = open_own_file(edit tx, staff, joint.id, :first)
  second_file_id = open_own_file(edit tx, staff, joint.id, :second)

  open_items =
    tx.all<Facts>("select id, kind, owners, is_disputed from {joint.items()} where not is_closed")
  sort_items(edit tx, preparer, open_items)

  questions = row.required(
    tx.one<Int>("select count(*) from {joint.stored_items()} where question is not null")
  )
  Created(Separated { first_file_id, second_file_id, questions })
}

// Puts the client in a new file, and returns its id. This also ends their token, since their former
// partner may know it.
fn open_own_file(edit tx: Tx, staff: Preparer, joint_id: Uuid, side: Side) -> Uuid {
  id = row.required(
    tx.execute_one<Uuid>(
      "insert into {access.all_files(staff)} (joint_id, side) values ({joint_id}, {side}) returning id"
    )
  )
  tx.must_change("""
    update {access.all_clients(staff)}
    set file_id = {id}, token_hash = null, sign_in_id = gen_random_uuid()
    where file_id = {joint_id} and side = {side}
    """)
  id
}

// Rule 6 in NOTES.md, without the tables in sorting.stet.
spec fn is_owed_by(item: Facts, side: Side) -> Bool {
  item.kind == :request
    and not item.is_disputed
    and (item.owners, side) is (:both, _) | (:first, :first) | (:second, :second)
}

// The claims below use this to carry what's proved of `place` over to the ids that are saved.
spec fn placed(item: Facts) -> Placement { sorting.place(item.kind, item.owners, item.is_disputed) }

fn ids_to_file(items: [Facts], side: Side) -> List<Uuid> {
  claim every item in items {
    if includes(placed(item).holders, side) { result.has(item.id) }
  }

  claim every id in result {
    any item in items { item.id == id and includes(placed(item).holders, side) }
  }

  // A client gets each request that they owe, and no other.
  claim every item in items {
    if is_owed_by(item, side) { result.has(item.id) }
  }

  claim every id in result {
    any item in items {
      item.id == id and (item.kind != :request or is_owed_by(item, side))
    }
  }

  items.filter(item => includes(item.placement().holders, side)).map(item => item.id)
}

fn ids_to_unfile(items: [Facts], side: Side) -> List<Uuid> {
  claim every item in items {
    if not includes(placed(item).holders, side) { result.has(item.id) }
  }

  claim every id in result {
    any item in items { item.id == id and not includes(placed(item).holders, side) }
  }

  // A client loses each request that they don't owe, and none that they do.
  claim every item in items {
    if item.kind == :request and not is_owed_by(item, side) { result.has(item.id) }
  }

  claim every id in result {
    any item in items { item.id == id and not is_owed_by(item, side) }
  }

  items.filter(item => not includes(item.placement().holders, side)).map(item => item.id)
}

fn ids_to_ask_about(items: [Facts], question: Question) -> List<Uuid> {
  claim every item in items {
    if placed(item).question == some(question) { result.has(item.id) }
  }

  claim every id in result {
    any item in items { item.id == id and placed(item).question == some(question) }
  }

  items.filter(item => item.placement().question == question).map(item => item.id)
}

pub proof fn no_item_is_dropped(items: [Facts]) {
  claim every item in items {
    ids_to_file(items, :first).has(item.id)
      or ids_to_file(items, :second).has(item.id)
      or ids_to_ask_about(items, :disputed).has(item.id)
      or ids_to_ask_about(items, :no_named_owner).has(item.id)
      or ids_to_ask_about(items, :claimed_by_both).has(item.id)
  }
}

data NewFiling is Row { file_id: Uuid, item_id: Uuid }

// Puts items of a separated joint file into the right clients' files, takes them out of the
// other's, and records any questions. A request that a client has closed stays on their record, so
// that they aren't asked for it again.
pub fn sort_items(edit tx: Tx, preparer: PreparerInFile, items: [Facts]) {
  (staff, joint) = (preparer.staff, preparer.file)
  for side in Side.all {
    // The lock keeps a request from being answered or reopened there meanwhile.
    file_id = row.required(tx.one<Uuid>("""
      select id from {access.all_files(staff)}
      where joint_id = {joint.id} and side = {side} for no key update
      """))
    filings = ids_to_file(items, side).map(item_id => NewFiling { file_id, item_id })
    _ = tx.insert_all(access.all_filings(staff), filings, "(file_id, item_id) do nothing")
    tx.execute("""
      delete from {access.all_filings(staff)}
      where file_id = {file_id} and item_id = any({ids_to_unfile(items, side)}) and not is_closed
      """)
  }

  for question in Question.all {
    ids = ids_to_ask_about(items, question)
    tx.execute("update {joint.stored_items()} set question = {question} where id = any({ids})")
  }
}
