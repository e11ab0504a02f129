// Disputes about a joint file's items, and the preparer's decisions. Both may come before or after
// the separation.
import error
import format { Flat }
import json { Json }
import sql { Row }
import uuid { Uuid }
import server/db { Page, Tx }
import server/http
import server/verbs { Verbs }
import ./access { InFile, Preparer, PreparerInFile }
import ./items
import ./ownership { Owners, Shares }
import ./query { ByJointFile, NoQuery, OnlyNames, Paging }
import ./requests
import ./separation
import ./sorting { Facts, Kind, Question }
import ./titles { KeptTitles, ShownTitles }

pub fn add_routes(edit router: http.Router<Text>) {
  router.change("POST /files/:file/items/:id/dispute", dispute)
  router.change("PUT /files/:file/items/:id/decision", decide)
  router.query("GET /questions", list_questions)
}

// Fails unless this is an item that a separation sorts by its owners.
fn disputable_item(edit tx: Tx, file: InFile, id: Uuid) -> Facts {
  if file.stage is :own(_) {
    fail error.conflict("this isn't a joint file", code: "not_joint")
  }

  item = error.found(tx.find<Facts>(file.stored_items(), id))
  if item.kind == :joint_return {
    fail error.conflict("a joint return always goes to both clients", code: "joint_return")
  }

  if tx.one<Bool>("select is_closed from {file.filings()} where item_id = {id}") == true {
    fail requests.closed_error()
  }

  item
}

// A client can only reach the joint file until it's separated. After that, they tell the preparer.
fn dispute(file: InFile, edit tx: Tx, id: Uuid, _: NoQuery) {
  item = disputable_item(edit tx, file, id)
  tx.must_change("update {file.stored_items()} set is_disputed = true where id = {id}")
  if file.stage == :separated {
    separation.sort_items(edit tx, file.as_preparer(), [Facts { ..item, is_disputed: true }])
  }
}

data Decision is Json { owners: Owners? = none, shares: Shares? = none }

// Returns the owners that the decision names, if it leaves nothing to ask.
fn Decision.owners_for(self, kind: Kind) -> Owners {
  proved require kind != :joint_return
  claim if succeeds {
    result != :nobody and not (kind == :dependent and result == :both)
  }

  claim if succeeds and kind == :property {
    @shares is some(shares) and shares.owners() == some(result)
  }

  claim if kind != :property and @shares is none and @owners is some(:first | :second) {
    succeeds and some(result) == @owners
  }

  claim if kind is :income | :document | :request and @shares is none and @owners == some(:both) {
    succeeds and result == :both
  }

  claim if kind == :property and @owners is none and @shares is some(shares) {
    succeeds == (shares.owners() is not none)
  }

  if kind == :property {
    (none, some(shares)) =
      (@owners, @shares) else fail error.bad_request("give only the property's shares")
    return items.owners_by(shares)
  }

  (some(owners), none) =
    (@owners, @shares) else fail error.bad_request("give only the item's owners")
  if sorting.question_about(kind, owners, false) is not none {
    fail error.bad_request("an item needs an owner, and a dependent exactly one")
  }

  owners
}

// The preparer may also decide about an item that nobody has disputed, or decide again, since
// that's how a mistake is put right.
fn decide(preparer: PreparerInFile, edit tx: Tx, id: Uuid, _: NoQuery, decision: Decision) {
  file = preparer.file
  item = disputable_item(edit tx, file, id)
  owners = decision.owners_for(item.kind)
  shares = decision.shares else Shares {}
  tx.must_change("""
    update {file.stored_items()}
    set owners = {owners}, is_disputed = false, question = null,
      first_share = {shares.first}, second_share = {shares.second}, others_share = {shares.others}
    where id = {id}
    """)

  if file.stage == :separated {
    separation.sort_items(edit tx, preparer, [Facts { ..item, owners, is_disputed: false }])
  }
}

// An item that waits for a decision, as it's saved. `file_id` is the joint file's.
data Waiting is Row {
  id: Uuid,
  file_id: Uuid,
  kind: Kind,
  title: Text,
  kept: KeptTitles,
  created_at: Moment,
  owners: Owners,
  question: Question,
}

// The same item, as the preparer is shown it.
data Asked is Json {
  id: Uuid,
  file_id: Uuid,
  kind: Kind,
  titles: Flat<ShownTitles>,
  created_at: Moment,
  owners: Owners,
  question: Question,
}

fn Waiting.as_asked(self) -> Asked {
  Asked {
    id: @id,
    file_id: @file_id,
    kind: @kind,
    titles: Flat(titles.in_joint_file(@title, @kept)),
    created_at: @created_at,
    owners: @owners,
    question: @question,
  }
}

fn list_questions(
  preparer: Preparer,
  edit tx: Tx,
  _: OnlyNames<ByJointFile, Paging>,
  filter: ByJointFile,
  paging: Paging,
) -> Page<Asked> {
  var rows: sql.Rows<Waiting> =
    "select * from {access.all_items(preparer)} where question is not null"
  if filter.file_id is some(file_id) { rows = rows.where("file_id = {file_id}") }
  page = tx.page<Waiting>(rows, "created_at, id", paging.page())
  Page { items: page.items.map(item => item.as_asked()), next: page.next }
}
