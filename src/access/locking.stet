// Reading a file, and locking it for a write.
part of access

data FileRow is Row { id: Uuid, joint_id: Uuid?, side: Side?, separated_at: Moment? }

// This asks the database and not the route, since an upload's caller is first admitted in a
// transaction that only reads.
fn is_writing(edit tx: Tx) -> Bool {
  row.required(tx.one<Bool>("select current_setting('transaction_read_only') = 'off'"))
}

// A file's writes take turns, so what one has read stays true until it commits. Locks are taken in
// this order: a joint file, its own files, clients, and then the couple's dependents.
fn load_file(edit tx: Tx, id: Uuid, staff: Preparer?) -> InFile {
  is_locked = is_writing(edit tx)
  file = error.found(
    if is_locked {
      tx.one<FileRow>("select * from {Files.rows()} where id = {id} for no key update")
    } else {
      tx.find<FileRow>(Files.rows(), id)
    }
  )

  stage: Stage = match (file.side, file.separated_at) {
    (some(side), _) => :own(side)
    (none, some(_)) => :separated
    (none, none) => :joint
  }

  InFile { id, stage, joint_id: file.joint_id, staff, is_locked }
}
