// No route should be able to break the database's rules, so these tests send it plain statements.
import keys { FakeKeys }
import sql
import server/scenarios
import server/test_db
import ./practice {
  add_named, add_property, couple, outcome, separated, signed_in, try_dispute, try_move,
  try_set_closed, preparer, with_old_database, with_server,
}

with scenarios
with Keys, KeyChecks = FakeKeys.with_keys([("DATABASE_URL", "".bytes)])

fn unfile(title: Str, side: Str) -> Text {
  outcome("""
    delete from filing where item_id in (select id from item where title = {title})
      and file_id in (select id from file where side = {side})
    """)
}

fn file_with(title: Str, side: Str) -> Text {
  outcome("""
    insert into filing (file_id, item_id)
    select file.id, item.id from file, item where file.side = {side} and item.title = {title}
    """)
}

test "the database refuses to lose a document" {
  with_server(() => {
    (ann, bo) = couple()
    _ = (ann.upload("Deed"), ann.via_preparer().upload("Return", "&is_joint_return=true"))
    _ = ann.upload("Lease", "&owners=both")
    _ = separated(ann, bo)
    expect unfile("Deed", "first") == "saved"
    expect unfile("Deed", "second").contains("document_is_reachable")
    expect unfile("Lease", "first").contains("item_is_sorted")
    expect unfile("Return", "second").contains("document_is_reachable")
    expect outcome("delete from content").contains("content_is_kept")
  })
}

test "the database refuses to lose part of a property" {
  with_server(() => {
    (ann, bo) = couple()
    _ = add_property(ann.file, "House", `{"first":60,"second":40}`)
    _ = separated(ann, bo)
    expect unfile("House", "second").contains("property_is_whole")
    expect outcome("update item set first_share = 70").contains("shares_total")
  })
}

test "the database refuses to file a dependent twice, or a disputed one at all" {
  with_server(() => {
    (ann, bo) = couple()
    _ = add_named(ann.file, "dependent", "Kit", "first")
    _ = add_named(ann.file, "dependent", "Sam", "both")
    _ = separated(ann, bo)
    expect file_with("Kit", "second").contains("dependent_has_one_file")
    expect file_with("Sam", "second").contains("dependent_has_one_file")
    expect outcome("update item set is_disputed = true").contains("dependent_has_one_file")
  })
}

test "the database refuses to show one client what's new in the other's file" {
  with_server(() => {
    (wife, husband) = couple()
    (ann, _) = separated(wife, husband)
    _ = ann.upload("Lease")
    expect file_with("Lease", "second").contains("only_joint_items_are_shared")

    into_joint_file = outcome("""
      insert into item (file_id, kind, title, owners, first_share, second_share, others_share)
      select id, 'income', 'New job', 'first', 0, 0, 0 from file where joint_id is null
      """)
    expect into_joint_file.contains("separated_file_gets_nothing_new")

    moved = outcome("""
      update client set file_id = (select id from file where side = 'first') where side = 'second'
      """)
    expect moved.contains("client_is_in_their_own_file")
  })
}

test "the database refuses to put a request on the list of a client who doesn't owe it" {
  with_server(() => {
    (wife, husband) = couple()
    joint = wife.file
    _ = add_named(joint, "request", "W-2", "first")
    _ = add_named(joint, "request", "Receipts", "nobody")
    expect try_set_closed(joint, add_named(joint, "request", "Passport", "both"), true).status()
      == 204
    deed = add_named(joint, "request", "Deed", "both")
    (ann, _) = separated(wife, husband)
    expect try_set_closed(ann.file, deed, true).status() == 204
      and try_dispute(preparer(), joint, deed).status() == 204

    for title in ["W-2", "Receipts", "Passport", "Deed"] {
      expect file_with(title, "second").contains("item_is_sorted")
    }

    reopened = outcome(
      "update filing set is_closed = false where file_id in (select id from file where side = 'first')"
    )
    expect reopened.contains("item_is_sorted")
    disputed =
      outcome("update item set is_disputed = true, question = 'disputed' where title = 'W-2'")
    expect disputed.contains("item_is_sorted")
  })
}

test "the database refuses to drop an item from its owner's file, or a question about one" {
  kind = each("request", "income")
  with_server(() => {
    (wife, husband) = couple()
    for owners in ["nobody", "first", "both"] { _ = add_named(wife.file, kind, owners, owners) }
    expect outcome("delete from filing").contains("item_is_sorted")

    (ann, _) = separated(wife, husband)
    _ = add_named(ann.file, kind, "new", "first")
    for title in ["first", "both", "new"] {
      expect unfile(title, "first").contains("item_is_sorted")
    }

    expect outcome("update item set question = null").contains("item_is_sorted")
    expect outcome("update item set owners = 'both' where title = 'first'")
      .contains("item_is_sorted")
    expect outcome("update item set owners = 'first' where title = 'nobody'")
      .contains("item_is_sorted")
  })
}

test "the database refuses a separation that leaves an item unsorted" {
  with_server(() => {
    (ann, _) = couple()
    _ = add_named(ann.file, "request", "Deed", "both")
    half_done = outcome("""
      with joint as (update file set separated_at = now() returning id),
        own as (insert into file (joint_id, side) select joint.id, client.side from joint, client returning id, side)
      update client set file_id = own.id from own where own.side = client.side
      """)
    expect half_done.contains("item_is_sorted")
  })
}

test "the database refuses to be rid of a request by deleting it, or closing it in the joint file" {
  with_server(() => {
    (wife, husband) = couple()
    _ = add_named(wife.file, "request", "Receipts", "nobody")
    _ = separated(wife, husband)
    expect outcome("with unfiled as (delete from filing) delete from item").contains("item_is_kept")

    closed =
      outcome("with closed as (update filing set is_closed = true) update item set question = null")
    expect closed.contains("separated_file_closes_nothing")
  })
}

test "the database refuses to take a closed request from a client, or to move it to the other" {
  with_server(() => {
    (wife, husband) = couple()
    deed = add_named(wife.file, "request", "Deed", "both")
    (ann, _) = separated(wife, husband)
    expect try_set_closed(ann.file, deed, true).status() == 204
    expect try_dispute(preparer(), wife.file, deed).status() == 204
    expect unfile("Deed", "first").contains("closed_request_is_kept")

    moved = outcome(
      "update filing set file_id = (select id from file where side = 'second') where is_closed"
    )
    expect moved.contains("filing_stays_put")
  })
}

test "the database refuses an own file with no separation, and to undo a separation" {
  with_server(() => {
    (ann, bo) = couple()
    early = outcome("insert into file (joint_id, side) select id, 'first' from file")
    expect early.contains("own_file_needs_a_separation")
    _ = separated(ann, bo)
    expect outcome("update file set separated_at = null").contains("separation_is_final")
  })
}

test "the database refuses a document that has nothing to open" {
  kind = each("document", "joint_return")
  with_server(() => {
    _ = couple()
    empty = outcome("""
      with added as (
        insert into item (file_id, kind, title, owners, first_share, second_share, others_share)
        select id, {kind}, 'Scan', 'both', 0, 0, 0 from file returning file_id, id)
      insert into filing (file_id, item_id) select * from added
      """)
    expect empty.contains("document_has_content")
  })
}

type MovePart = owner | old_filing | new_filing | entry

// Moves every item to the file that the client is in, leaving out the `skipped` parts of that.
fn move_all_to(client_id: Str, skipped: [MovePart] = []) -> Text {
  outcome("""
    with target as (
        select file.* from file join client on client.file_id = file.id
        where client.id::text = {client_id}),
      moved as (
        update item set file_id = target.id,
          owners = case when {skipped.has(:owner)} then owners else 'second' end
        from target returning item.id, item.title),
      unfiled as (delete from filing where not {skipped.has(:old_filing)}),
      filed as (
        insert into filing (file_id, item_id)
        select target.id, moved.id from target, moved where not {skipped.has(:new_filing)})
    insert into move (item_id, file_id, title, to_side, moved_by, moved_at)
    select moved.id, target.joint_id, moved.title, target.side, 'pat', now() from target, moved
    where not {skipped.has(:entry)}
    """)
}

test "the database refuses to move a client's upload, or to call it a preparer's" {
  with_server(() => {
    (wife, husband) = couple()
    (ann, bo) = separated(wife, husband)
    _ = ann.upload("Lease")
    expect move_all_to(bo.id).contains("move_is_allowed")
    expect outcome("update item set is_from_preparer = true").contains("move_is_allowed")
  })
}

test "the database refuses to move an item to another couple, or out of a joint file" {
  is_from_joint = each(false, true)
  with_server(() => {
    (wife, husband) = couple()
    if is_from_joint { _ = add_named(wife.file, "income", "Job", "first") }
    (ann, bo) = separated(wife, husband)
    if not is_from_joint { _ = add_named(ann.file, "income", "Job", "first") }

    (other_wife, other_husband) = couple()
    (_, stranger) = separated(other_wife, other_husband)
    expect move_all_to(if is_from_joint { bo.id } else { stranger.id }).contains("move_is_allowed")
  })
}

test "the database refuses half a move, and any change to the record" {
  with_server(() => {
    (wife, husband) = couple()
    (ann, bo) = separated(wife, husband)
    lease = ann.via_preparer().upload("Lease")

    // The entry for an earlier move to the same file mustn't do for this one.
    for file in [ann.file, bo.file] { expect try_move(file, lease).status() == 204 }
    expect move_all_to(bo.id, [:entry]).contains("move_is_whole")
    expect move_all_to(bo.id, [:owner]).contains("move_is_whole")
    expect move_all_to(bo.id, [:old_filing]).contains("item_is_sorted")
    expect move_all_to(bo.id, [:new_filing]).contains("move_is_whole")
    expect move_all_to(bo.id) == "saved"

    expect outcome("update move set moved_by = 'quinn'").contains("move_stays_final")
    expect outcome("delete from move").contains("move_is_kept")
  })
}

// ## Upgrades

// How many migrations an older build had. Steps are only added at the end, so these don't change.
const before_requests_were_unfiled = 16  // The next is "unfile_requests_not_owed".
const before_moves_had_titles = 30  // The next drops "move_is_final", for "record_moved_titles".

const old_joint_file: Sql = """
  with joint as (insert into file default values returning id),
    clients as (
      insert into client (file_id, side, name)
      select id, side, side from joint, unnest(array['first', 'second']) side),
    requests as (
      insert into item
        (file_id, kind, first_share, second_share, others_share, title, owners, is_disputed)
      select joint.id, 'request', 0, 0, 0, request.* from joint, (values
        ('Deed', 'both', false), ('W-2', 'first', false),
        ('Lease', 'both', true), ('Passport', 'first', false)) request
      returning file_id, id)
  insert into filing (file_id, item_id) select * from requests
  """

// This leaves each client with all four requests, of which only the passport is closed.
const old_separation: Sql = """
  with joint as (update file set separated_at = now() returning id),
    own as (
      insert into file (joint_id, side)
      select joint.id, client.side from joint, client returning id, side),
    moved as (update client set file_id = own.id from own where own.side = client.side),
    asked as (update item set question = 'disputed' where is_disputed)
  insert into filing (file_id, item_id, is_closed)
  select own.id, item.id, title = 'Passport' from own, item
  """

test "an upgrade takes a wrongly reopened request off the client's list, and nothing else" {
  with_old_database(before_requests_were_unfiled, [old_joint_file, old_separation], () => {
    clients = preparer().get("/clients")
    ann = signed_in("ann", clients.text_at("items.0.id"))
    bo = signed_in("bo", clients.text_at("items.1.id"))
    expect ann.owed() == "Deed, W-2" and bo.owed() == "Deed" and bo.titles() == "Deed, Passport"
  })
}

// Each client has an income source that was moved to them, and whose title is their side.
const old_moves: Sql = """
  with joint as (insert into file (separated_at) values (now()) returning id),
    own as (
      insert into file (joint_id, side)
      select id, side from joint, unnest(array['first', 'second']) side returning id, side),
    clients as (insert into client (file_id, side, name) select id, side, side from own),
    added as (
      insert into item (file_id, kind, title, owners, first_share, second_share, others_share)
      select id, 'income', side, side, 0, 0, 0 from own returning file_id, id, owners),
    filed as (insert into filing (file_id, item_id) select file_id, id from added)
  insert into move (item_id, file_id, to_side, moved_by, moved_at)
  select added.id, joint.id, owners, 'pat', now() from added, joint order by owners
  """

test "an upgrade gives each entry in the record of moves its item's title" {
  with_old_database(before_moves_had_titles, [old_moves], () => {
    record = preparer().get("/moves")
    expect record.text_at("items.0.title") == "first"
    expect record.text_at("items.1.title") == "second"
  })
}

// ## Conflicts

// A sequence isn't rolled back, so it counts the tries.
const conflicts_at_first: Sql = """
  create sequence tries;
  create function conflict() returns trigger language plpgsql as $$
    begin
      if nextval('tries') <= 20 then raise serialization_failure; end if;
      return new;
    end $$;
  create trigger conflict before insert on file for each row execute function conflict()
  """

test "a write that conflicts twenty times is still saved" {
  with_old_database(Migrations.steps.size, [conflicts_at_first], () => {
    opened = preparer().post("/files", `{"first":{"name":"Ann"},"second":{"name":"Bo"}}`)
    expect opened.status() == 201 and test_db.rows("select id from file").size == 1
  })
}
