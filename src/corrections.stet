// Correcting an item's title. titles.stet decides who is shown the new one, and this saves that.
import error
import json { Json }
import uuid { Uuid }
import server/db { Tx }
import server/http
import server/row
import server/verbs { Verbs }
import ./access { Filed, PreparerInFileAndJoint }
import ./dependents
import ./query { NoQuery }
import ./titles { SavedTitles, Title }

pub fn add_routes(edit router: http.Router<Text>) {
  router.with(dependents.comparing_titles, group => {
    group.change("PUT /files/:file/items/:id/title", correct_title)
  })
}

data Correction is Json { title: Title, for_both: Bool = false }

fn correct_title(
  preparer: PreparerInFileAndJoint,
  edit tx: Tx,
  id: Uuid,
  _: NoQuery,
  correction: Correction,
) {
  (file, title) = (preparer.file, correction.title)
  item = error.found(tx.find<Filed>(file.items(), id))

  // A file may already hold duplicates, and respelling one doesn't make another.
  if item.kind == :dependent and dependents.title_key(title) != dependents.title_key(item.title) {
    dependents.check_no_duplicate(edit tx, file.as_preparer(), title, corrected: id)
  }

  saved = row.required(tx.find<SavedTitles>(preparer.items_to_correct(), id))
  corrected = saved.corrected_in(file.id, file.stage, title, correction.for_both)
  tx.save(preparer.items_to_correct(), saved, corrected)
}
