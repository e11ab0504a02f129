// The tables. A statement has to take each one from a function here, so a handler can't forget
// which rows its caller may reach.
part of access

pub type Files {}

Files is tables.Shared {
  name = "file"
  fixed = ["joint_id", "side"]
}

pub type Clients {}

Clients is tables.Shared {
  name = "client"
  fixed = ["side"]
}

pub type Items {}

Items is tables.Shared {
  name = "item"
  fixed = ["kind", "is_from_preparer"]
}

pub type Filings {}

Filings is tables.Shared {
  name = "filing"
  fixed = ["file_id", "item_id"]
}

pub type Contents {}

Contents is tables.Shared {
  name = "content"
  fixed = ["item_id", "bytes"]
}

pub type Moves {}
Moves is tables.Shared { name = "move" }

pub fn all_files(_: Preparer) -> sql.Writable<Files, sql.Everyone> { Files.rows() }

pub fn all_clients(_: Preparer) -> sql.Writable<Clients, sql.Everyone> { Clients.rows() }

pub fn all_items(_: Preparer) -> sql.Rows<Items> { Items.rows().read_only() }

pub fn all_filings(_: Preparer) -> sql.Writable<Filings, sql.Everyone> { Filings.rows() }

pub fn all_moves(_: Preparer) -> sql.Writable<Moves, sql.Everyone> { Moves.rows() }

pub fn Client.own_row(self) -> sql.Writable<Clients, sql.Everyone> {
  Clients.rows().restrict_to("id = {@id}")
}

// Those who are in the file, or who were until it was separated. A client's own file has only them.
pub fn InFile.clients(self) -> sql.Rows<Clients> {
  files = Files.rows().where("id = {@id} or joint_id = {@id}")
  Clients.rows().where("file_id in (select file.id from {files})").read_only()
}

pub fn InFile.filings(self) -> sql.Writable<Filings, sql.Everyone> {
  Filings.rows().restrict_to("file_id = {@id}")
}

// An item as one file has it, with that file's title for it and its record of any answer. `kept` is
// only read for a joint file, so nothing here tells a client of their former partner's title.
pub data Filed {
  id: Uuid,
  kind: Kind,
  title: Text,
  kept: KeptTitles,
  created_at: Moment,
  owners: Owners,
  shares: Shares,
  is_disputed: Bool,
  is_closed: Bool,
  answer_id: Uuid?,
}

pub Filed is Row

type TitleColumns {}

// All that the file has, wherever it was added. Don't join this to the filings again. Until
// Postgres has statistics on a new file, that can take time in the square of the file's size.
pub fn InFile.items(self) -> sql.Rows<Filed> {
  titles: sql.Fragment<TitleColumns> = match @stage {
    :own(:first) =>
      "coalesce(item.first_title, item.title) as title, null as first_title, null as second_title"
    :own(:second) =>
      "coalesce(item.second_title, item.title) as title, null as first_title, null as second_title"
    :joint | :separated => "item.title, item.first_title, item.second_title"
  }

  """
    select item.id, item.kind, {titles}, item.created_at, item.owners, item.is_disputed,
      item.first_share, item.second_share, item.others_share, filing.is_closed, filing.answer_id
    from {@filings()} join {Items.rows()} on item.id = filing.item_id
    """
}

// What was added to the file or moved into it, and hasn't been moved out. That leaves out what an
// own file got from the joint file.
pub fn InFile.stored_items(self) -> sql.Writable<Items, sql.Everyone> {
  Items.rows().restrict_to("file_id = {@id}")
}

// This is the only way to change an item's file.
pub fn PreparerInBothOwnFiles.items_to_move(self) -> sql.Writable<Items, sql.Everyone> {
  Items.rows().restrict_to("file_id = {@from.id}", after_write: "file_id = {@to.id}")
}

// All that the file has, including what came from the joint file.
pub fn PreparerInFileAndJoint.items_to_correct(self) -> sql.Writable<Items, sql.Everyone> {
  Items.rows().where("id in (select filing.item_id from {@file.filings()})")
}

pub fn InFile.contents(self) -> sql.Rows<Contents> {
  Contents.rows().where("item_id in (select filing.item_id from {@filings()})").read_only()
}

// The bytes of the documents in `stored_items`.
pub fn InFile.stored_contents(self) -> sql.Writable<Contents, sql.Everyone> {
  Contents.rows().restrict_to("item_id in (select item.id from {@stored_items()})")
}
