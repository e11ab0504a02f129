// An item's titles: which one each file shows, and what a correction does to them.
import error
import sql { Row }
import uuid { Uuid }
import ./ownership { Side }
import ./stage { Stage }

pub type Title = Text where not it.is_blank() and it.char_count() <= 200

// `title` is the latest. If that was given in one client's own file, to an item from the joint
// file, the other client's field has the title that they keep.
pub data Titles { id: Uuid, file_id: Uuid, title: Text, first_title: Text?, second_title: Text? }
pub Titles is Row

// `InFile.items` does this in SQL.
spec fn shown(titles: Titles, stage: Stage) -> Text {
  match stage {
    :own(:first) => titles.first_title else titles.title
    :own(:second) => titles.second_title else titles.title
    :joint | :separated => titles.title
  }
}

// Each title that a file shows, or would show if it were given the item.
pub fn Titles.all(self) -> List<Text> {
  claim every stage: Stage { result.has(shown(self, stage)) }

  [some(@title), @first_title, @second_title].filter_map(title => title)
}

// Takes an item's saved titles, and returns the first client's and the second's if those differ.
pub fn if_different(title: Str, first_title: Text?, second_title: Text?) -> (Text?, Text?) {
  (first, second) = (first_title else title, second_title else title)
  if first == second { (none, none) } else { (first, second) }
}

// `given_in` and `stage` are those of the file in which the title is corrected. The former
// partner's title is kept even if they don't have the item, since a decision may yet give it to
// them.
pub fn Titles.corrected_in(
  self,
  given_in: Uuid,
  stage: Stage,
  title: Str,
  for_both: Bool,
) -> Titles {
  spec differ = shown(self, :own(:first)) != shown(self, :own(:second))
  spec is_for_one = stage is :own(_) and @file_id != given_in

  claim fails == (differ and not for_both and not is_for_one)
  claim if succeeds { result.id == @id and result.file_id == @file_id }
  claim if succeeds {
    shown(result, stage) == title and shown(result, :separated) == title
  }

  claim if succeeds and @file_id == given_in {
    every other: Stage { shown(result, other) == title }
  }

  // A former partner is shown nothing new of an item from the joint file.
  claim every partner: Side {
    if succeeds and @file_id != given_in and stage is :own(side) and side != partner {
      shown(result, :own(partner)) == shown(self, :own(partner))
    }
  }

  // While the two have different titles, at least one keeps theirs, unless the preparer says not.
  claim if succeeds and differ and not for_both {
    any side: Side { shown(result, :own(side)) == shown(self, :own(side)) }
  }

  var corrected = Titles { ..self, title, first_title: none, second_title: none }
  if stage is :own(side) and @file_id != given_in {
    match side {
      :first => corrected.second_title = @second_title else @title
      :second => corrected.first_title = @first_title else @title
    }
  } else if not for_both and if_different(@title, @first_title, @second_title) is not (none, none) {
    fail error.conflict(
      "the clients have different titles for this, so send for_both to give both of them this one",
      code: "titles_differ",
    )
  }

  corrected
}
