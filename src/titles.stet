// Correcting an item's title.
import error
import json { Json }
import sql { Row }
import uuid { Uuid }
import server/db { Tx }
import server/http
import server/row
import server/verbs { Verbs }
import ./access { Filed, InFile, PreparerWithJoint }
import ./items { Title }
import ./ownership { Side }
import ./query { NoQuery }
import ./stage { Stage }

pub fn add_routes(edit router: http.Router<Text>) {
  router.with(items.comparing_titles, group => {
    group.change("PUT /files/:file/items/:id/title", correct_title)
  })
}

// `title` is the latest. If that was given in one client's own file, to an item from the joint
// file, the other client's field has the title that they keep.
pub data Titles { id: Uuid, file_id: Uuid, title: Text, first_title: Text?, second_title: Text? }
pub Titles is Row

// `InFile.items` does this in SQL.
spec fn shown(titles: Titles, stage: Stage) -> Text {
  match stage {
    :own(:first) => titles.first_title else titles.title
    :own(:second) => titles.second_title else titles.title
    :joint | :separated => titles.title
  }
}

// Each title that a file shows, or would show if it were given the item.
pub fn Titles.all(self) -> List<Text> {
  claim every stage: Stage { result.has(shown(self, stage)) }

  [some(@title), @first_title, @second_title].filter_map(title => title)
}

// Takes an item's saved titles, and returns the first client's and the second's if those differ.
pub fn if_different(title: Str, first_title: Text?, second_title: Text?) -> (Text?, Text?) {
  (first, second) = (first_title else title, second_title else title)
  if first == second { (none, none) } else { (first, second) }
}

// The former partner's title is kept even if they don't have the item, since a decision may yet
// give it to them.
fn Titles.corrected_in(self, file: InFile, title: Str, for_both: Bool) -> Titles {
  spec differ = shown(self, :own(:first)) != shown(self, :own(:second))
  spec is_for_one = file.stage is :own(_) and @file_id != file.id

  claim fails == (differ and not for_both and not is_for_one)
  claim if succeeds { result.id == @id and result.file_id == @file_id }
  claim if succeeds {
    shown(result, file.stage) == title and shown(result, :separated) == title
  }

  claim if succeeds and @file_id == file.id {
    every stage: Stage { shown(result, stage) == title }
  }

  // A former partner is shown nothing new of an item from the joint file.
  claim every partner: Side {
    if succeeds and @file_id != file.id and file.stage is :own(side) and side != partner {
      shown(result, :own(partner)) == shown(self, :own(partner))
    }
  }

  // While the two have different titles, at least one keeps theirs, unless the preparer says not.
  claim if succeeds and differ and not for_both {
    any side: Side { shown(result, :own(side)) == shown(self, :own(side)) }
  }

  var corrected = Titles { ..self, title, first_title: none, second_title: none }
  if file.stage is :own(side) and @file_id != file.id {
    match side {
      :first => corrected.second_title = @second_title else @title
      :second => corrected.first_title = @first_title else @title
    }
  } else if not for_both and if_different(@title, @first_title, @second_title) is not (none, none) {
    fail error.conflict(
      "the clients have different titles for this, so send for_both to give both of them this one",
      code: "titles_differ",
    )
  }

  corrected
}

data Correction is Json { title: Title, for_both: Bool = false }

fn correct_title(
  caller: PreparerWithJoint,
  edit tx: Tx,
  id: Uuid,
  _: NoQuery,
  correction: Correction,
) {
  (file, title) = (caller.preparer.file, correction.title)
  item = error.found(tx.find<Filed>(file.items(), id))

  // A file may already hold duplicates, and respelling one doesn't make another.
  if item.kind == :dependent and items.title_key(title) != items.title_key(item.title) {
    items.check_no_duplicate(edit tx, caller.preparer, title, corrected: id)
  }

  saved = row.required(tx.find<Titles>(caller.items_to_correct(), id))
  tx.save(caller.items_to_correct(), saved, saved.corrected_in(file, title, correction.for_both))
}
