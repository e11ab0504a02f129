// Who is calling, and which rows they may reach. This file has the kinds of caller, one of which is
// each handler's first parameter. The rest is in parts, so that it can stay private to this module.
part access/sign_in, access/write_limit, access/locking, access/tables

import error
import settings
import sql { Row }
import uuid { Uuid }
import server/auth
import server/config
import server/db { Tx }
import server/http { MaybeStaff, SignedIn, Staff }
import server/rate
import server/row
import server/tables
import server/verbs
import ./ownership { Owners, Shares, Side }
import ./sorting { Kind }
import ./stage { Stage }
import ./titles { KeptTitles }

// A preparer works on all of the practice's files.
pub type Preparer = Staff<Text>

// Someone who may use the file in the path: a preparer, or a client who is in that file now.
pub check InFile {
  pub readonly id: Uuid,
  pub readonly stage: Stage,
  pub readonly joint_id: Uuid?,
  staff: Preparer?,
  is_locked: Bool,
}

// A client who is signed in, and the file that they're in.
pub check Client { pub readonly id: Uuid, pub readonly file: InFile }

data ClientIds is Row { id: Uuid, file_id: Uuid }

fn client_of(edit tx: Tx, caller: SignedIn<Text>) -> Client {
  if caller.role != Int(Role.client) { fail error.forbidden("this is for a client") }

  sign_in_id = uuid.parse(caller.id) else panic("sign_in gives each client a UUID")
  signed_in = Clients.rows().where("sign_in_id = {sign_in_id}")
  ended = error.new(401, code: "token_ended")
  found = tx.one<ClientIds>("select id, file_id from {signed_in}") else fail ended
  file = load_file(edit tx, found.file_id, none)

  // The write that this one waited for may have been the separation.
  if file.is_locked {
    _ = tx.one<Uuid>("select id from {signed_in} for no key update") else fail ended
  }

  Client { id: found.id, file }
}

pub Client is verbs.Caller<Text> {
  checks = ["client"]
  fn enter(by: SignedIn<Text>, request: http.Request) { count_write(by, request) }
  fn admit(take by: SignedIn<Text>, _given: (), edit tx: Tx) -> Client { client_of(edit tx, by) }
}

data FilePath { file: Uuid }

pub InFile is verbs.Caller<Text> {
  checks = ["in file"]
  fn enter(by: MaybeStaff<Text>, request: http.Request) { count_write(by.caller, request) }
  fn admit(take by: MaybeStaff<Text>, given: FilePath, edit tx: Tx) -> InFile {
    if by.staff is not none { return load_file(edit tx, given.file, by.staff) }

    // Another client's file gets 404, as if it didn't exist.
    file = client_of(edit tx, by.caller).file
    if file.id != given.file { fail error.not_found() }
    file
  }
}

// A preparer in any file. A write locks only that file.
pub check PreparerInFile { pub readonly staff: Preparer, pub readonly file: InFile }

pub PreparerInFile is verbs.Caller<Text> {
  checks = ["preparer"]
  fn admit(take by: Preparer, given: FilePath, edit tx: Tx) -> PreparerInFile {
    PreparerInFile { staff: by, file: load_file(edit tx, given.file, by) }
  }
}

// A preparer in any file. A write locks that file and any joint file that it came from, so it may
// change an item that came from there.
pub check PreparerInFileAndJoint { pub readonly file: InFile }

pub PreparerInFileAndJoint is verbs.Caller<Text> {
  checks = ["preparer"]
  fn admit(take by: Preparer, given: FilePath, edit tx: Tx) -> PreparerInFileAndJoint {
    _ = lock_joint_file_of(edit tx, given.file)
    PreparerInFileAndJoint { file: load_file(edit tx, given.file, by) }
  }
}

// A preparer in a client's own file, `from`, and in their former partner's, `to`. A write locks all
// three of the couple's files.
pub check PreparerInBothOwnFiles {
  pub readonly staff: Preparer,
  pub readonly joint_id: Uuid,
  pub readonly from: InFile,
  pub readonly to: InFile,
}

pub PreparerInBothOwnFiles is verbs.Caller<Text> {
  checks = ["preparer"]
  fn admit(take by: Preparer, given: FilePath, edit tx: Tx) -> PreparerInBothOwnFiles {
    joint_id = lock_joint_file_of(edit tx, given.file)
      else fail error.conflict("this isn't a client's own file", code: "not_own")

    other_id = row.required(
      tx.one<Uuid>(
        "select id from {Files.rows()} where joint_id = {joint_id} and id <> {given.file}"
      )
    )

    PreparerInBothOwnFiles {
      staff: by,
      joint_id,
      from: load_file(edit tx, given.file, by),
      to: load_file(edit tx, other_id, by),
    }
  }
}

pub fn InFile.is_preparer(self) -> Bool { @staff is not none }

pub fn InFile.as_preparer(self) -> PreparerInFile {
  claim succeeds == @is_preparer()

  PreparerInFile { staff: @staff else fail error.forbidden(), file: self }
}
