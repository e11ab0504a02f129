// Who is calling, and which rows they may reach. A statement has to take each table from one of
// these functions, so a handler can't forget the rule.
import error
import sql { Row }
import uuid { Uuid }
import server/auth
import server/config
import server/db { Tx }
import server/http { MaybeStaff, SignedIn, Staff }
import server/tables
import server/verbs

// ## Callers

// In order of rank, since the library knows a role by its number.
pub type Role = client | preparer

// A preparer works on all of the practice's files.
pub type Preparer = Staff<Text>

data SignIn is Row { sign_in_id: Uuid }

// A client is known by an id that lasts only as long as their token. Each transaction looks it up
// again, so a slow request can't outlive the token that it came with.
pub fn sign_in(request: http.SignInRequest, preparers: config.Tokens) -> auth.SignIn<Text> {
  proof = auth.verify_token(request.bearer(), preparers)
  if proof is not none { return auth.by_proof(proof, Int(Role.preparer)) }

  auth.by_hash(request.bearer(), hash => {
    found = Clients.whole().find_by_token<SignIn>("token_hash", hash) else return :unknown
    :found("{found.sign_in_id}", Int(Role.client))
  })
}

// A client who is signed in.
pub check Client { pub readonly id: Uuid, file_id: Uuid }

data ClientIds is Row { id: Uuid, file_id: Uuid }

fn client_of(edit tx: Tx, caller: SignedIn<Text>) -> Client {
  if caller.role != Int(Role.client) { fail error.forbidden("this is for a client") }

  sign_in_id = uuid.parse(caller.id) else panic("sign_in gives each client a UUID")
  found = tx.one<ClientIds>(
    "select id, file_id from {Clients.rows()} where sign_in_id = {sign_in_id}"
  ) else fail error.new(401, code: "token_ended")
  Client { id: found.id, file_id: found.file_id }
}

pub Client is verbs.Caller<Text> {
  checks = ["client"]
  fn admit(take by: SignedIn<Text>, _given: (), edit tx: Tx) -> Client { client_of(edit tx, by) }
}

// ## Tables

pub type Files {}
Files is tables.Shared { name = "file" }

pub type Clients {}

Clients is tables.Shared {
  name = "client"
  fixed = ["side"]
}

pub fn all_files(_: Preparer) -> sql.Writable<Files, sql.Everyone> { Files.rows() }

pub fn all_clients(_: Preparer) -> sql.Writable<Clients, sql.Everyone> { Clients.rows() }

pub fn Client.own_row(self) -> sql.Writable<Clients, sql.Everyone> {
  Clients.rows().restrict_to("id = {@id}")
}
