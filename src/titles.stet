// An item's titles: which one each file shows, and what a correction does to them.
import error
import json { Json }
import sql { Row }
import uuid { Uuid }
import ./ownership { Side }
import ./stage { Stage }

pub type Title = Text where not it.is_blank() and it.char_count() <= 200

// ## As they're saved

// When an item from the joint file is corrected in one client's own file, the other client keeps
// the title that they had. A client for whom none is kept has the item's latest title.
pub data KeptTitles { for_first: Text? = none, for_second: Text? = none }

pub KeptTitles is Row {
  for_first as "first_title"
  for_second as "second_title"
}

// Returns the title that this client has.
fn KeptTitles.title_of(self, side: Side, latest: Str) -> Str {
  match side {
    :first => @for_first else latest
    :second => @for_second else latest
  }
}

fn KeptTitles.differ(self, latest: Str) -> Bool {
  @title_of(:first, latest) != @title_of(:second, latest)
}

// All of an item's titles. Never show these to a client, since even `latest` may have been given in
// their former partner's file. `file_id` is the file that the item is stored under.
pub data SavedTitles { id: Uuid, file_id: Uuid, latest: Text, kept: KeptTitles }
pub SavedTitles is Row { latest as "title" }

// `InFile.items` does this in SQL.
spec fn shown(titles: SavedTitles, stage: Stage) -> Text {
  match stage {
    :own(:first) => titles.kept.for_first else titles.latest
    :own(:second) => titles.kept.for_second else titles.latest
    :joint | :separated => titles.latest
  }
}

// Each title that a file shows, or would show if it were given the item.
pub fn SavedTitles.all(self) -> List<Text> {
  claim every stage: Stage { result.has(shown(self, stage)) }

  [some(@latest), @kept.for_first, @kept.for_second].filter_map(title => title)
}

// `given_in` and `stage` are those of the file in which the title is corrected. The former
// partner's title is kept even if they don't have the item, since a decision may yet give it to
// them.
pub fn SavedTitles.corrected_in(
  self,
  given_in: Uuid,
  stage: Stage,
  title: Str,
  for_both: Bool,
) -> SavedTitles {
  spec differ = shown(self, :own(:first)) != shown(self, :own(:second))
  spec is_for_one = stage is :own(_) and @file_id != given_in

  claim fails == (differ and not for_both and not is_for_one)
  claim if succeeds { result.id == @id and result.file_id == @file_id }
  claim if succeeds {
    shown(result, stage) == title and shown(result, :separated) == title
  }

  claim if succeeds and @file_id == given_in {
    every other: Stage { shown(result, other) == title }
  }

  // A former partner is shown nothing new of an item from the joint file.
  claim every partner: Side {
    if succeeds and @file_id != given_in and stage is :own(side) and side != partner {
      shown(result, :own(partner)) == shown(self, :own(partner))
    }
  }

  // While the two have different titles, at least one keeps theirs, unless the preparer says not.
  claim if succeeds and differ and not for_both {
    any side: Side { shown(result, :own(side)) == shown(self, :own(side)) }
  }

  var corrected = SavedTitles { ..self, latest: title, kept: KeptTitles {} }
  if stage is :own(side) and @file_id != given_in {
    match side {
      :first => corrected.kept.for_second = @kept.title_of(:second, @latest)
      :second => corrected.kept.for_first = @kept.title_of(:first, @latest)
    }
  } else if not for_both and @kept.differ(@latest) {
    fail error.conflict(
      "the clients have different titles for this, so send for_both to give both of them this one",
      code: "titles_differ",
    )
  }

  corrected
}

// ## As they're shown

// The titles in a reply. `first_title` and `second_title` are the titles that the two clients have,
// and are only there if those differ.
pub type ShownTitles {
  pub readonly title: Text,
  pub readonly first_title: Text? = none,
  pub readonly second_title: Text? = none,
}

pub ShownTitles is Json

pub fn in_own_file(title: Str) -> ShownTitles { ShownTitles { title } }

// The clients' titles can only differ after the separation, when neither can read the joint file.
pub fn in_joint_file(latest: Str, kept: KeptTitles) -> ShownTitles {
  if not kept.differ(latest) { return ShownTitles { title: latest } }

  ShownTitles {
    title: latest,
    first_title: kept.title_of(:first, latest),
    second_title: kept.title_of(:second, latest),
  }
}
