// The routes for a client's contact details and their token.
import error
import json { Json }
import sql { Row }
import uuid { Uuid }
import server/auth
import server/db { Page, Tx }
import server/http
import server/verbs { Verbs }
import ./access { Client, Clients, Preparer, Role }
import ./ownership { Side }
import ./query { NoQuery, OnlyNames, Paging }

pub fn add_routes(edit router: http.Router<Text>) {
  router.query("GET /me", show_me)
  router.change("PUT /me/details", change_my_details)
  router.query("GET /clients", list_clients)
  router.query("GET /clients/:id", show_client)
  router.change("PUT /clients/:id/details", change_details)

  // A token is never stored, so a retry can't be sent the same one. It gets a new one.
  router.change("POST /clients/:id/token", replace_token, key: :ignored)
}

type Name = Text where not it.is_blank() and it.char_count() <= 200
type Contact = Text where it.char_count() <= 500

pub data Details {
  name: Name,
  email: Contact? = none,
  phone: Contact? = none,
  address: Contact? = none,
}

pub Details is Json
pub Details is Row

data Profile is Json, Row { id: Uuid, file_id: Uuid, side: Side, details: Details }

// A client without their contact details, so their partner may be shown it.
pub data Listed { id: Uuid, file_id: Uuid, side: Side, name: Text }
pub Listed is Json
pub Listed is Row

fn show_me(me: Client, edit tx: Tx, _: NoQuery) -> Profile {
  error.found(tx.find<Profile>(me.own_row(), me.id))
}

data Search is http.Query { name: Name? = none }

// This is how a preparer finds a file.
fn list_clients(
  preparer: Preparer,
  edit tx: Tx,
  _: OnlyNames<Search, Paging>,
  search: Search,
  paging: Paging,
) -> Page<Listed> {
  var rows = access.all_clients(preparer)
  if search.name is some(part) {
    rows = rows.where("name ilike '%' || {db.escape_like(part)} || '%'")
  }

  tx.page<Listed>(rows, "name, id", paging.page())
}

fn show_client(preparer: Preparer, edit tx: Tx, id: Uuid, _: NoQuery) -> Profile {
  error.found(tx.find<Profile>(access.all_clients(preparer), id))
}

fn change_my_details(me: Client, edit tx: Tx, _: NoQuery, changes: http.Patch<Details>) {
  save_details(edit tx, me.own_row(), me.id, changes, by: :client)
}

fn change_details(
  preparer: Preparer,
  edit tx: Tx,
  id: Uuid,
  _: NoQuery,
  changes: http.Patch<Details>,
) {
  save_details(edit tx, access.all_clients(preparer), id, changes, by: :preparer)
}

fn save_details(
  edit tx: Tx,
  clients: sql.Writable<Clients, sql.Everyone>,
  id: Uuid,
  changes: http.Patch<Details>,
  by: Role,
) {
  saved = error.found(tx.find_for_update<Profile>(clients, id))
  details = changes.applied_to(saved.details)

  // A preparer finds a file by its client's name, so a client mustn't be able to take another's.
  if by != :preparer and details.name != saved.details.name {
    fail error.forbidden("only a preparer may change a name")
  }

  tx.save(clients, saved, Profile { ..saved, details })
}

// The client's last token stops working.
fn replace_token(preparer: Preparer, edit tx: Tx, id: Uuid, _: NoQuery) -> http.Response {
  token = auth.new_token()
  tx.must_change("""
    update {access.all_clients(preparer)}
    set token_hash = {token.hash}, sign_in_id = gen_random_uuid() where id = {id}
    """)
  http.json_with_token(201, "token", token)
}
