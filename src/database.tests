// No route should be able to break the database's rules, so these tests send it plain statements.
import keys { FakeKeys }
import sql
import server/scenarios
import server/test_db
import ./practice { add_named, add_property, couple, separated, with_server }

with scenarios
with Keys, KeyChecks = FakeKeys.with_keys([("DATABASE_URL", "".bytes)])

// Returns why the database refused a statement, or "saved".
fn outcome(statement: sql.Statement) -> Text {
  with db.Pool = db.new_pool(), db.Db = test_db.of_scene() {
    db.transaction(tx => tx.execute(statement)) catch e { return e.operator_message() }
  }

  "saved"
}

fn unfile(title: Str, side: Str) -> Text {
  outcome("""
    delete from filing where item_id in (select id from item where title = {title})
      and file_id in (select id from file where side = {side})
    """)
}

fn file_with(title: Str, side: Str) -> Text {
  outcome("""
    insert into filing (file_id, item_id)
    select file.id, item.id from file, item where file.side = {side} and item.title = {title}
    """)
}

test "the database refuses to lose a document" {
  with_server(() => {
    (ann, bo) = couple()
    _ = (ann.upload("Deed", "&owners=both"), ann.upload("Return", "&is_joint_return=true"))
    _ = separated(ann, bo)
    expect unfile("Deed", "first") == "saved"
    expect unfile("Deed", "second").contains("document_is_reachable")
    expect unfile("Return", "second").contains("document_is_reachable")
    expect outcome("delete from content").contains("content_is_kept")
  })
}

test "the database refuses to lose part of a property" {
  with_server(() => {
    (ann, bo) = couple()
    _ = add_property(ann.file, "House", `{"first":60,"second":40}`)
    _ = separated(ann, bo)
    expect unfile("House", "second").contains("property_is_whole")
    expect outcome("update item set first_share = 70").contains("shares_total")
  })
}

test "the database refuses to file a dependent twice, or a disputed one at all" {
  with_server(() => {
    (ann, bo) = couple()
    _ = add_named(ann.file, "dependent", "Kit", "first")
    _ = add_named(ann.file, "dependent", "Sam", "both")
    _ = separated(ann, bo)
    expect file_with("Kit", "second").contains("dependent_has_one_file")
    expect file_with("Sam", "second").contains("dependent_has_one_file")
    expect outcome("update item set is_disputed = true").contains("dependent_has_one_file")
  })
}

test "the database refuses to show one client what's new in the other's file" {
  with_server(() => {
    (wife, husband) = couple()
    (ann, _) = separated(wife, husband)
    _ = ann.upload("Lease")
    expect file_with("Lease", "second").contains("only_joint_items_are_shared")

    into_joint_file = outcome("""
      insert into item (file_id, kind, title, owners, first_share, second_share, others_share)
      select id, 'income', 'New job', 'first', 0, 0, 0 from file where joint_id is null
      """)
    expect into_joint_file.contains("separated_file_gets_nothing_new")

    moved = outcome("""
      update client set file_id = (select id from file where side = 'first') where side = 'second'
      """)
    expect moved.contains("client_is_in_their_own_file")
  })
}
