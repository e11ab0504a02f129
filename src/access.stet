// Who is calling, and which rows they may reach. A statement has to take each table from one of
// these functions, so a handler can't forget the rule.
import sql
import server/auth
import server/config
import server/http { Staff }
import server/tables

// ## Callers

// In order of rank, since the library knows a role by its number.
pub type Role = client | preparer

// A preparer works on all of the practice's files.
pub type Preparer = Staff<Text>

pub fn sign_in(request: http.SignInRequest, preparers: config.Tokens) -> auth.SignIn<Text> {
  auth.by_proof(auth.verify_token(request.bearer(), preparers), Int(Role.preparer))
}

// ## Tables

pub type Files {}
Files is tables.Shared { name = "file" }

pub fn all_files(_: Preparer) -> sql.Writable<Files, sql.Everyone> { Files.rows() }
