// A file's writes take turns, so what one has read stays true until it commits. Locks are taken in
// this order: a joint file, its own files, clients, and then the couple's dependents.
part of access

data FileRow is Row { id: Uuid, joint_id: Uuid?, side: Side?, separated_at: Moment? }

// This asks the database and not the route, since an upload's caller is first admitted in a
// transaction that only reads.
fn is_writing(edit tx: Tx) -> Bool {
  row.required(tx.one<Bool>("select current_setting('transaction_read_only') = 'off'"))
}

fn lock_file(edit tx: Tx, id: Uuid) -> FileRow? {
  tx.one<FileRow>("select * from {Files.rows()} where id = {id} for no key update")
}

// Reads a file, and in a write locks it.
fn load_file(edit tx: Tx, id: Uuid, staff: Preparer?) -> InFile {
  is_locked = is_writing(edit tx)
  file =
    error.found(if is_locked { lock_file(edit tx, id) } else { tx.find<FileRow>(Files.rows(), id) })

  stage: Stage = match (file.side, file.separated_at) {
    (some(side), _) => :own(side)
    (none, some(_)) => :separated
    (none, none) => :joint
  }

  InFile { id, stage, joint_id: file.joint_id, staff, is_locked }
}

// Returns the id of the joint file that a client's own file came from, and in a write locks that.
// It's none for a joint file. A write that reaches beyond an own file calls this before it loads
// that file, so that two of them can't deadlock.
fn lock_joint_file_of(edit tx: Tx, id: Uuid) -> Uuid? {
  joint_id = try error.found(tx.find<FileRow>(Files.rows(), id)).joint_id
  if is_writing(edit tx) { _ = lock_file(edit tx, joint_id) }
  joint_id
}

// Returns the couple's dependents in all three of their files, so it's only for a preparer. Another
// call for that couple waits until this transaction ends.
pub fn PreparerInFile.lock_dependents(self, edit tx: Tx) -> sql.Rows<Items> {
  // The two own files have separate locks, and it's too late to take the joint file's.
  joint_id = @file.joint_id else @file.id
  lock_name = "dependents of {joint_id}"
  tx.execute("select pg_advisory_xact_lock(hashtextextended({lock_name}, 0))")

  files = Files.rows().where("id = {joint_id} or joint_id = {joint_id}")
  Items.rows().where("kind = 'dependent' and file_id in (select file.id from {files})").read_only()
}
