// The tables, and the rules that the database keeps whichever route writes to it.
import server/db
import server/idempotency_sql

pub type Migrations {}

// At startup the server runs any of these that it hasn't run before. To change a table, add a step
// at the end, and never edit one that has run.
//
// Ids are random, since a gap in a sequence would tell a client that someone else added something.
pub Migrations is db.Schema {
  steps = [
    db.app_id("bd65085af08ae7da"),
    idempotency_sql.create_table,
    db.step(
      "create_file",
      """
        create table file (
          id uuid primary key default gen_random_uuid(),
          created_at timestamptz not null default now())
        """,
    ),
    db.step(
      "create_client",
      """
        create table client (
          id uuid primary key default gen_random_uuid(),
          file_id uuid not null references file,
          side text not null check (side in ('first', 'second')),
          name text not null,
          email text,
          phone text,
          address text,
          token_hash bytea unique,
          sign_in_id uuid not null unique default gen_random_uuid(),
          unique (file_id, side))
        """,
    ),
  ]
}
