// Correcting an item's title.
import error
import json { Json }
import uuid { Uuid }
import server/db { Tx }
import server/http
import server/verbs { Verbs }
import ./access { Filed, PreparerWithJoint }
import ./items { Title }

pub fn add_routes(edit router: http.Router<Text>) {
  router.change("PUT /files/:file/items/:id/title", correct_title)
}

data Correction is Json { title: Title }

fn correct_title(caller: PreparerWithJoint, edit tx: Tx, id: Uuid, correction: Correction) {
  (file, title) = (caller.preparer.file, correction.title)
  item = error.found(tx.find<Filed>(file.items(), id))

  // A file may already hold duplicates, and respelling one doesn't make another.
  if item.kind == :dependent and items.title_key(title) != items.title_key(item.title) {
    items.check_no_duplicate(edit tx, caller.preparer, title)
  }

  tx.must_change("update {file.items_added()} set title = {title} where id = {id}")
}
