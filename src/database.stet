// The tables, and the rules that the database keeps whichever route writes to it.
import server/db
import server/db_rules
import server/idempotency_sql

pub type Migrations {}

// At startup the server runs any of these that it hasn't run before. To change a table, add a step
// at the end, and never edit one that has run.
//
// Ids are random, since a gap in a sequence would tell a client that someone else added something.
pub Migrations is db.Schema {
  steps = [
    db.app_id("bd65085af08ae7da"),
    idempotency_sql.create_table,
    db.step(
      "create_file",
      """
        create table file (
          id uuid primary key default gen_random_uuid(),
          created_at timestamptz not null default now())
        """,
    ),
    db.step(
      "create_client",
      """
        create table client (
          id uuid primary key default gen_random_uuid(),
          file_id uuid not null references file,
          side text not null check (side in ('first', 'second')),
          name text not null,
          email text,
          phone text,
          address text,
          token_hash bytea unique,
          sign_in_id uuid not null unique default gen_random_uuid(),
          unique (file_id, side))
        """,
    ),
    // An item is stored once, under the file that it was added or last moved to. A filing says that
    // a file has it.
    db.step(
      "create_item",
      """
        create table item (
          id uuid primary key default gen_random_uuid(),
          file_id uuid not null references file,
          kind text not null check (
            kind in ('income', 'property', 'dependent', 'document', 'joint_return', 'request')),
          title text not null,
          owners text not null check (owners in ('nobody', 'first', 'second', 'both')),
          first_share numeric(5, 2) not null check (first_share >= 0),
          second_share numeric(5, 2) not null check (second_share >= 0),
          others_share numeric(5, 2) not null check (others_share >= 0),
          created_at timestamptz not null default now(),
          constraint shares_total check (
            first_share + second_share + others_share
              = case kind when 'property' then 100 else 0 end));
        create index item_by_file on item (file_id);
        create table filing (
          file_id uuid not null references file,
          item_id uuid not null references item,
          primary key (file_id, item_id));
        create index filing_by_item on filing (item_id)
        """,
    ),
    db.step(
      "create_content",
      "create table content (item_id uuid primary key references item, bytes bytea not null)",
    ),
    db.step(
      "close_requests",
      """
        alter table filing
          add is_closed boolean not null default false,
          add answer_id uuid check (answer_id is null or is_closed),
          add foreign key (file_id, answer_id) references filing (file_id, item_id);
        create index filing_by_answer on filing (answer_id) where answer_id is not null
        """,
    ),
    // A client's own file names the joint file that it came from, and which client it's for.
    db.step(
      "separate_files",
      """
        alter table file
          add separated_at timestamptz,
          add joint_id uuid references file,
          add side text check (side in ('first', 'second')),
          add check ((joint_id is null) = (side is null)),
          add check (joint_id is null or separated_at is null),
          add unique (joint_id, side);
        alter table item
          add question text check (question in ('disputed', 'no_named_owner', 'claimed_by_both'))
        """,
    ),
    db.step(
      "dispute_items",
      """
        alter table item add is_disputed boolean not null default false;
        create index item_with_question on item (created_at, id) where question is not null
        """,
    ),

    // These rules are checked before each commit. No route should be able to break one. They speak
    // of the files that clients are in now, so they don't depend on how sorting.stet works.
    db_rules.always(
      "document_is_reachable",
      "item",
      """
        kind not in ('document', 'joint_return')
          or (select count(*) from filing join client on client.file_id = filing.file_id
              where filing.item_id = item.id) >= case kind when 'joint_return' then 2 else 1 end
        """,
    ),
    db_rules.on_delete("content_is_kept", "content", "false"),
    db_rules.always(
      "property_is_whole",
      "item",
      """
        kind <> 'property'
          or others_share + (
            select coalesce(sum(case client.side when 'first' then item.first_share else item.second_share end), 0)
            from filing join client on client.file_id = filing.file_id
            where filing.item_id = item.id) = 100
        """,
    ),
    db_rules.always(
      "dependent_has_one_file",
      "item",
      """
        kind <> 'dependent'
          or (select count(*) from filing join file on file.id = filing.file_id
              where filing.item_id = item.id and file.joint_id is not null)
            <= case when is_disputed or owners in ('both', 'nobody') then 0 else 1 end
        """,
    ),

    // Together, these keep what's added after a separation from the other client.
    db_rules.on_insert(
      "separated_file_gets_nothing_new",
      "item",
      """
        exists (select 1 from file where file.id = new.file_id and file.separated_at is null)
        """,
    ),
    db_rules.on_insert(
      "only_joint_items_are_shared",
      "filing",
      """
        exists (
          select 1 from item, file
          where item.id = new.item_id and file.id = new.file_id
            and (item.file_id = file.id or item.file_id = file.joint_id))
        """,
    ),
    db_rules.always(
      "client_is_in_their_own_file",
      "client",
      """
        exists (
          select 1 from file
          where file.id = client.file_id and file.separated_at is null
            and (file.side is null or file.side = client.side))
        """,
    ),

    // Earlier builds could reopen a request for a client who no longer owed it.
    db.step(
      "unfile_requests_not_owed",
      """
        delete from filing using item, file
        where item.id = filing.item_id and file.id = filing.file_id
          and item.kind = 'request' and file.side is not null and not filing.is_closed
          and (item.is_disputed or item.owners not in (file.side, 'both'))
        """,
    ),
    // An item is only where it was added if that file is still in use, or if it was closed there.
    // Otherwise the preparer is asked about it if it's in doubt, and each named owner has it if it
    // isn't. And a request is open in a client's own file only if it names them and isn't disputed.
    //
    // That's one rule because each subquery on `filing` adds to the cost of every filing.
    db_rules.always(
      "item_is_sorted",
      "item",
      """
        (select
          case
            when bool_or(file.id = item.file_id and (file.separated_at is null or filing.is_closed))
              then item.question is null and count(*) = 1
            when item.is_disputed or item.owners = 'nobody'
                or (item.kind = 'dependent' and item.owners = 'both')
              then item.question is not null
            else item.question is null
              and count(*) filter (where file.side is not null and item.owners in (file.side, 'both'))
                = case item.owners when 'both' then 2 else 1 end
          end
          and bool_and(
            item.kind <> 'request' or file.side is null or filing.is_closed
              or (item.owners in (file.side, 'both') and not item.is_disputed))
        from filing join file on file.id = filing.file_id
        where filing.item_id = item.id)
        """,
    ),

    // The rules above look at the rows as they now are. These refuse changes that would break a
    // rule of NOTES.md and leave no sign of it.
    db_rules.on_delete("item_is_kept", "item", "false"),
    db_rules.on_delete("closed_request_is_kept", "filing", "not old.is_closed"),
    db_rules.on_update(
      "filing_stays_put",
      "filing",
      "new.file_id = old.file_id and new.item_id = old.item_id",
    ),
    db_rules.on_update(
      "separated_file_closes_nothing",
      "filing",
      "exists (select 1 from file where file.id = new.file_id and file.separated_at is null)",
    ),
    db_rules.on_update(
      "separation_is_final",
      "file",
      "old.separated_at is null or new.separated_at = old.separated_at",
    ),

    // These refuse a separation or an upload that's only half done.
    db_rules.on_insert(
      "own_file_needs_a_separation",
      "file",
      """
        new.joint_id is null or exists (
          select 1 from file joint where joint.id = new.joint_id and joint.separated_at is not null)
        """,
    ),
    db_rules.on_insert(
      "document_has_content",
      "item",
      """
        new.kind not in ('document', 'joint_return')
          or exists (select 1 from content where content.item_id = new.id)
        """,
    ),

    // This is false for an item that an earlier build saved, whoever added it.
    db.step(
      "record_who_adds_items",
      "alter table item add is_from_preparer boolean not null default false",
    ),
    // `file_id` is the joint file's. These can be numbered, since no client is shown them.
    db.step(
      "create_move",
      """
        create table move (
          id bigserial primary key,
          item_id uuid not null references item,
          file_id uuid not null references file,
          to_side text not null check (to_side in ('first', 'second')),
          moved_by text not null,
          moved_at timestamptz not null);
        create index move_by_item on move (item_id, id);
        create index move_by_file on move (file_id, moved_at, id);
        create index move_by_time on move (moved_at, id)
        """,
    ),

    // An item only changes files by a move that's allowed and whole, and whose entry is then kept.
    // This is a trigger since, as a rule, it would add to the cost of every filing and separation.
    db.step(
      "check_moves",
      """
        create function check_move() returns trigger language plpgsql as $$
          begin
            if new.is_from_preparer <> old.is_from_preparer
              or (old.kind = 'document' and not old.is_from_preparer)
              or not exists (
                select 1 from file source join file target on target.joint_id = source.joint_id
                where source.id = old.file_id and target.id = new.file_id)
            then
              raise check_violation using constraint = 'move_is_allowed';
            end if;
            if not exists (
              select 1 from filing join file on file.id = filing.file_id
              where filing.item_id = new.id and file.id = new.file_id and file.side = new.owners
                and file.side = (
                  select move.to_side from move where move.item_id = new.id order by move.id desc limit 1))
            then
              raise check_violation using constraint = 'move_is_whole';
            end if;
            return null;
          end $$;
        create constraint trigger check_move after update on item
          deferrable initially deferred for each row
          when (new.file_id <> old.file_id or new.is_from_preparer <> old.is_from_preparer)
          execute function check_move()
        """,
    ),
    db_rules.on_update("move_is_final", "move", "false"),
    db_rules.on_delete("move_is_kept", "move", "false"),

    // An entry has its own copy of the title. None could be corrected before this, so the old
    // entries take their items'. The rule that an entry is final is lifted just for that.
    db_rules.drop("move_is_final"),
    db.step(
      "record_moved_titles",
      """
        alter table move add title text;
        update move set title = item.title from item where item.id = move.item_id;
        alter table move alter title set not null
        """,
    ),
    db_rules.on_update("move_stays_final", "move", "false"),

    // A client's own file shows one of these in place of `title`, if that was given in their former
    // partner's file. An older build would show it to them, so it mustn't start.
    db.step("keep_titles", "alter table item add first_title text, add second_title text")
      .block_rollback(),
  ]
}
