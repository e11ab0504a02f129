// The routes that add a file's items and list them.
import error
import format { Flat }
import json { Json }
import uuid { Uuid }
import server/db { Page, Tx }
import server/http { Created }
import server/row
import server/verbs { Verbs }
import ./access { Filed, InFile, PreparerInFile }
import ./dependents
import ./ownership { Owners, Percent, Shares, Side }
import ./query { NoQuery, OnlyNames, Paging }
import ./sorting { Kind }
import ./stage { Stage }
import ./titles { KeptTitles, ShownTitles, Title }

pub fn add_routes(edit router: http.Router<Text>) {
  router.with(dependents.comparing_titles, group => {
    group.change("POST /files/:file/items", add_item)
  })

  router.query("GET /files/:file/items", list_items)
}

// ## Adding

const max_items_per_file = 10_000

data Named { title: Title, owners: Owners = :nobody }
data Property { title: Title, shares: Shares }
type NewItem = income(Named) | dependent(Named) | request(Named) | property(Property)
NewItem is Json { tag = :member("kind") }

pub data Added is Json { id: Uuid }

fn add_item(preparer: PreparerInFile, edit tx: Tx, _: NoQuery, new: NewItem) -> Created<Added> {
  file = preparer.file
  id = match new {
    :income(named) => add(edit tx, file, :income, named.title, named.owners)
    :dependent(named) => add(edit tx, file, :dependent, named.title, named.owners)
    :request(named) => add(edit tx, file, :request, named.title, named.owners)
    :property(Property { title, shares }) =>
      add(edit tx, file, :property, title, owners_by(shares), shares)
  }

  Created(Added { id })
}

pub fn owners_by(shares: Shares) -> Owners {
  shares.owners() else fail error.bad_request("shares must total 100, and a client must have one")
}

// Adds an item to the file, and returns its id. Only a property has shares.
pub fn add(
  edit tx: Tx,
  file: InFile,
  kind: Kind,
  title: Str,
  named: Owners,
  shares: Shares = Shares {},
) -> Uuid {
  // A joint return goes to both clients for good, so neither may add one.
  proved require kind != :joint_return or file.is_preparer()

  owners = file.stage.owners_of_new_item(named)
  check_room(edit tx, file)
  if kind == :dependent {
    dependents.check_no_duplicate(edit tx, file.as_preparer(), title)
  }

  id = row.required(tx.execute_one<Uuid>("""
    insert into {file.stored_items()}
      (file_id, kind, title, owners, first_share, second_share, others_share, is_from_preparer)
    values ({file.id}, {kind}, {title}, {owners}, {shares.first}, {shares.second}, {shares.others},
      {file.is_preparer()})
    returning id
    """))
  tx.execute("insert into {file.filings()} (file_id, item_id) values ({file.id}, {id})")
  id
}

// Fails unless the file can take one more item.
pub fn check_room(edit tx: Tx, file: InFile) {
  count = row.required(tx.one<Int>("select count(*) from {file.stored_items()}"))
  if count >= max_items_per_file { fail error.conflict("this file has too many items") }
}

// ## Listing

// A field that's none is left out of the JSON.
data Entry is Json {
  id: Uuid,
  kind: Kind,
  titles: Flat<ShownTitles>,
  created_at: Moment,
  owners: Owners? = none,
  shares: Shares? = none,
  share: Percent? = none,
  is_disputed: Bool? = none,
  is_closed: Bool?,
  answer_id: Uuid?,
}

// A client's own file shows their share of a property, and nothing of who else owns or claims an
// item.
fn entry_for(item: Filed, stage: Stage) -> Entry {
  spec is_property = item.kind == :property
  spec shown = result.titles.value

  claim result.id == item.id and result.kind == item.kind and shown.title == item.title
  claim result.is_closed == if item.kind == :request { some(item.is_closed) } else { none }
  claim result.answer_id == item.answer_id
  claim if stage is :own(side) {
    result.owners is none
      and result.shares is none
      and result.is_disputed is none
      and shown.first_title is none
      and shown.second_title is none
      and result.share == if is_property { some(item.shares.of(side)) } else { none }
  } else {
    result.owners == some(item.owners)
      and result.is_disputed == some(item.is_disputed)
      and result.shares == if is_property { some(item.shares) } else { none }
  }

  var entry = Entry {
    id: item.id,
    kind: item.kind,
    titles: Flat(match stage {
      :own(_) => titles.in_own_file(item.title)
      :joint | :separated => titles.in_joint_file(item.title, item.kept)
    }),
    created_at: item.created_at,
    is_closed: if item.kind == :request { item.is_closed } else { none },
    answer_id: item.answer_id,
  }

  match stage {
    :own(side) => if item.kind == :property { entry.share = item.shares.of(side) }
    :joint | :separated => {
      entry.owners = item.owners
      entry.is_disputed = item.is_disputed
      if item.kind == :property { entry.shares = item.shares }
    }
  }

  entry
}

// Nothing in a client's entry, including any field that's added later, depends on the item's
// owners, on a dispute, on anyone else's share or on the titles that are kept.
pub proof fn entry_tells_nothing_of_others(
  item: Filed,
  side: Side,
  owners: Owners,
  shares: Shares,
  is_disputed: Bool,
  kept: KeptTitles,
) {
  require shares.of(side) == item.shares.of(side)

  claim identical(
    entry_for(Filed { ..item, owners, shares, is_disputed, kept }, :own(side)),
    entry_for(item, :own(side)),
  )
}

data Filter is http.Query { kind: Kind? = none }

fn list_items(
  file: InFile,
  edit tx: Tx,
  _: OnlyNames<Filter, Paging>,
  filter: Filter,
  paging: Paging,
) -> Page<Entry> {
  var rows = file.items()
  if filter.kind is some(kind) { rows = rows.where("kind = {kind}") }
  page = tx.page<Filed>(rows, "created_at, id", paging.page())
  Page { items: page.items.map(item => entry_for(item, file.stage)), next: page.next }
}
