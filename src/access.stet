// Who is calling, and which rows they may reach. A statement has to take each table from one of
// these functions, so a handler can't forget the rule.
import error
import settings
import sql { Row }
import uuid { Uuid }
import server/auth
import server/config
import server/db { Tx }
import server/http { MaybeStaff, SignedIn, Staff }
import server/rate
import server/row
import server/tables
import server/verbs
import ./ownership { Owners, Shares, Side }
import ./sorting { Kind }
import ./stage { Stage }
import ./titles { KeptTitles }

// ## Callers

// In order of rank, since the library knows a role by its number.
pub type Role = client | preparer

// A preparer works on all of the practice's files.
pub type Preparer = Staff<Text>

data SignIn is Row { sign_in_id: Uuid }

// A client is known by an id that lasts only as long as their token. Each transaction looks it up
// again, so a slow request can't outlive the token that it came with.
pub fn sign_in(request: http.SignInRequest, preparers: config.Tokens) -> auth.SignIn<Text> {
  proof = auth.verify_token(request.bearer(), preparers)
  if proof is not none { return auth.by_proof(proof, Int(Role.preparer)) }

  auth.by_hash(request.bearer(), hash => {
    found = Clients.whole().find_by_token<SignIn>("token_hash", hash) else return :unknown
    :found("{found.sign_in_id}", Int(Role.client))
  })
}

// Someone who may use the file in the path: a preparer, or a client who is in that file now.
pub check InFile {
  pub readonly id: Uuid,
  pub readonly stage: Stage,
  pub readonly joint_id: Uuid?,
  staff: Preparer?,
  is_locked: Bool,
}

data FileRow is Row { id: Uuid, joint_id: Uuid?, side: Side?, separated_at: Moment? }

// This asks the database and not the route, since an upload's caller is first admitted in a
// transaction that only reads.
fn is_writing(edit tx: Tx) -> Bool {
  row.required(tx.one<Bool>("select current_setting('transaction_read_only') = 'off'"))
}

// A file's writes take turns, so what one has read stays true until it commits. Locks are taken in
// this order: a joint file, its own files, clients, and then the couple's dependents.
fn load_file(edit tx: Tx, id: Uuid, staff: Preparer?) -> InFile {
  is_locked = is_writing(edit tx)
  file = error.found(
    if is_locked {
      tx.one<FileRow>("select * from {Files.rows()} where id = {id} for no key update")
    } else {
      tx.find<FileRow>(Files.rows(), id)
    }
  )

  stage: Stage = match (file.side, file.separated_at) {
    (some(side), _) => :own(side)
    (none, some(_)) => :separated
    (none, none) => :joint
  }

  InFile { id, stage, joint_id: file.joint_id, staff, is_locked }
}

// A client who is signed in, and the file that they're in.
pub check Client { pub readonly id: Uuid, pub readonly file: InFile }

data ClientIds is Row { id: Uuid, file_id: Uuid }

fn client_of(edit tx: Tx, caller: SignedIn<Text>) -> Client {
  if caller.role != Int(Role.client) { fail error.forbidden("this is for a client") }

  sign_in_id = uuid.parse(caller.id) else panic("sign_in gives each client a UUID")
  signed_in = Clients.rows().where("sign_in_id = {sign_in_id}")
  ended = error.new(401, code: "token_ended")
  found = tx.one<ClientIds>("select id, file_id from {signed_in}") else fail ended
  file = load_file(edit tx, found.file_id, none)

  // The write that this one waited for may have been the separation.
  if file.is_locked {
    _ = tx.one<Uuid>("select id from {signed_in} for no key update") else fail ended
  }

  Client { id: found.id, file }
}

pub data ClientLimits { writes_per_day: Int }

// Even a write that adds nothing to the file can store an idempotency key for a day.
fn count_write(caller: SignedIn<Text>, request: http.Request) {
  if caller.role != Int(Role.client) or not request.may_write() { return }

  n = settings.Given<ClientLimits>.get().writes_per_day
  rate.enforce(rate.Rate { name: "client writes", n, per: 24h }, caller.id)
}

pub Client is verbs.Caller<Text> {
  checks = ["client"]
  fn enter(by: SignedIn<Text>, request: http.Request) { count_write(by, request) }
  fn admit(take by: SignedIn<Text>, _given: (), edit tx: Tx) -> Client { client_of(edit tx, by) }
}

data FilePath { file: Uuid }

pub InFile is verbs.Caller<Text> {
  checks = ["in file"]
  fn enter(by: MaybeStaff<Text>, request: http.Request) { count_write(by.caller, request) }
  fn admit(take by: MaybeStaff<Text>, given: FilePath, edit tx: Tx) -> InFile {
    if by.staff is not none { return load_file(edit tx, given.file, by.staff) }

    // Another client's file gets 404, as if it didn't exist.
    file = client_of(edit tx, by.caller).file
    if file.id != given.file { fail error.not_found() }
    file
  }
}

pub check PreparerInFile { pub readonly staff: Preparer, pub readonly file: InFile }

pub PreparerInFile is verbs.Caller<Text> {
  checks = ["preparer"]
  fn admit(take by: Preparer, given: FilePath, edit tx: Tx) -> PreparerInFile {
    PreparerInFile { staff: by, file: load_file(edit tx, given.file, by) }
  }
}

// A preparer, with the client's own file that's in the path, and then their former partner's.
pub check PreparerInBoth {
  pub readonly staff: Preparer,
  pub readonly joint_id: Uuid,
  pub readonly from: InFile,
  pub readonly to: InFile,
}

pub PreparerInBoth is verbs.Caller<Text> {
  checks = ["preparer"]
  fn admit(take by: Preparer, given: FilePath, edit tx: Tx) -> PreparerInBoth {
    joint_id = error.found(tx.find<FileRow>(Files.rows(), given.file)).joint_id
      else fail error.conflict("this isn't a client's own file", code: "not_own")

    other_id = row.required(
      tx.one<Uuid>(
        "select id from {Files.rows()} where joint_id = {joint_id} and id <> {given.file}"
      )
    )

    // Whoever locks both own files has the joint file's lock first, so they can't deadlock.
    _ = load_file(edit tx, joint_id, by)
    PreparerInBoth {
      staff: by,
      joint_id,
      from: load_file(edit tx, given.file, by),
      to: load_file(edit tx, other_id, by),
    }
  }
}

// A preparer in any file, whose write locks the joint file first. So it may change an item that
// came from there.
pub check PreparerWithJoint { pub readonly preparer: PreparerInFile }

pub PreparerWithJoint is verbs.Caller<Text> {
  checks = ["preparer"]
  fn admit(take by: Preparer, given: FilePath, edit tx: Tx) -> PreparerWithJoint {
    if error.found(tx.find<FileRow>(Files.rows(), given.file)).joint_id is some(joint_id) {
      _ = load_file(edit tx, joint_id, by)
    }

    file = load_file(edit tx, given.file, by)
    PreparerWithJoint { preparer: PreparerInFile { staff: by, file } }
  }
}

pub fn InFile.is_preparer(self) -> Bool { @staff is not none }

pub fn InFile.as_preparer(self) -> PreparerInFile {
  claim succeeds == @is_preparer()

  PreparerInFile { staff: @staff else fail error.forbidden(), file: self }
}

// ## Tables

pub type Files {}

Files is tables.Shared {
  name = "file"
  fixed = ["joint_id", "side"]
}

pub type Clients {}

Clients is tables.Shared {
  name = "client"
  fixed = ["side"]
}

pub type Items {}

Items is tables.Shared {
  name = "item"
  fixed = ["kind", "is_from_preparer"]
}

pub type Filings {}

Filings is tables.Shared {
  name = "filing"
  fixed = ["file_id", "item_id"]
}

pub type Contents {}

Contents is tables.Shared {
  name = "content"
  fixed = ["item_id", "bytes"]
}

pub type Moves {}
Moves is tables.Shared { name = "move" }

pub fn all_files(_: Preparer) -> sql.Writable<Files, sql.Everyone> { Files.rows() }

pub fn all_clients(_: Preparer) -> sql.Writable<Clients, sql.Everyone> { Clients.rows() }

pub fn all_items(_: Preparer) -> sql.Rows<Items> { Items.rows().read_only() }

pub fn all_filings(_: Preparer) -> sql.Writable<Filings, sql.Everyone> { Filings.rows() }

pub fn all_moves(_: Preparer) -> sql.Writable<Moves, sql.Everyone> { Moves.rows() }

pub fn Client.own_row(self) -> sql.Writable<Clients, sql.Everyone> {
  Clients.rows().restrict_to("id = {@id}")
}

// Those who are in the file, or who were until it was separated. A client's own file has only them.
pub fn InFile.clients(self) -> sql.Rows<Clients> {
  files = Files.rows().where("id = {@id} or joint_id = {@id}")
  Clients.rows().where("file_id in (select file.id from {files})").read_only()
}

pub fn InFile.filings(self) -> sql.Writable<Filings, sql.Everyone> {
  Filings.rows().restrict_to("file_id = {@id}")
}

// An item as one file has it, with that file's title for it and its record of any answer. `kept` is
// only read for a joint file, so nothing here tells a client of their former partner's title.
pub data Filed {
  id: Uuid,
  kind: Kind,
  title: Text,
  kept: KeptTitles,
  created_at: Moment,
  owners: Owners,
  shares: Shares,
  is_disputed: Bool,
  is_closed: Bool,
  answer_id: Uuid?,
}

pub Filed is Row

type TitleColumns {}

// All that the file has, wherever it was added. Don't join this to the filings again. Until
// Postgres has statistics on a new file, that can take time in the square of the file's size.
pub fn InFile.items(self) -> sql.Rows<Filed> {
  titles: sql.Fragment<TitleColumns> = match @stage {
    :own(:first) =>
      "coalesce(item.first_title, item.title) as title, null as first_title, null as second_title"
    :own(:second) =>
      "coalesce(item.second_title, item.title) as title, null as first_title, null as second_title"
    :joint | :separated => "item.title, item.first_title, item.second_title"
  }

  """
    select item.id, item.kind, {titles}, item.created_at, item.owners, item.is_disputed,
      item.first_share, item.second_share, item.others_share, filing.is_closed, filing.answer_id
    from {@filings()} join {Items.rows()} on item.id = filing.item_id
    """
}

pub fn InFile.items_added(self) -> sql.Writable<Items, sql.Everyone> {
  Items.rows().restrict_to("file_id = {@id}")
}

// This is the only way to change an item's file.
pub fn PreparerInBoth.items_to_move(self) -> sql.Writable<Items, sql.Everyone> {
  Items.rows().restrict_to("file_id = {@from.id}", after_write: "file_id = {@to.id}")
}

// All that the file has, including what came from the joint file.
pub fn PreparerWithJoint.items_to_correct(self) -> sql.Writable<Items, sql.Everyone> {
  Items.rows().where("id in (select filing.item_id from {@preparer.file.filings()})")
}

pub fn InFile.contents(self) -> sql.Rows<Contents> {
  Contents.rows().where("item_id in (select filing.item_id from {@filings()})").read_only()
}

pub fn InFile.contents_added(self) -> sql.Writable<Contents, sql.Everyone> {
  Contents.rows().restrict_to("item_id in (select item.id from {@items_added()})")
}

// Returns the couple's dependents in all three of their files, so it's only for a preparer. Another
// call for that couple waits until this transaction ends.
pub fn PreparerInFile.lock_dependents(self, edit tx: Tx) -> sql.Rows<Items> {
  // The two own files have separate locks, and it's too late to take the joint file's.
  joint_id = @file.joint_id else @file.id
  lock_name = "dependents of {joint_id}"
  tx.execute("select pg_advisory_xact_lock(hashtextextended({lock_name}, 0))")

  files = Files.rows().where("id = {joint_id} or joint_id = {joint_id}")
  Items.rows().where("kind = 'dependent' and file_id in (select file.id from {files})").read_only()
}
