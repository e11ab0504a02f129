// The rule that a couple never gets a second dependent with the same title.
import error
import unicode
import uuid { Uuid }
import server/db { Tx }
import server/http
import ./access { PreparerInFile }
import ./titles { SavedTitles }

// A page of dependents who each have two long titles can take more than the usual CPU time.
pub const comparing_titles = http.Options { cpu: 2s }

// Fails if the couple has a dependent of that title, apart from `corrected`. This isn't left to a
// unique index, since older files may hold duplicates, and what Postgres knows of accented letters
// depends on its locale.
pub fn check_no_duplicate(
  edit tx: Tx,
  preparer: PreparerInFile,
  title: Str,
  corrected: Uuid? = none,
) {
  key = title_key(title)
  dependents = preparer.lock_dependents(edit tx)

  // Comparing three full files' titles at one go would hold up other requests for seconds.
  var wanted = db.PageRequest { limit: 1000 }
  loop {
    page = tx.page<SavedTitles>(dependents, "id", wanted)
    taken = page.items.filter(other => some(other.id) != corrected).flat_map(other => other.all())
    if taken.any(other => title_key(other) == key) {
      fail error.conflict(
        "this couple already has that dependent, so use a different title for a different person",
        code: "duplicate_dependent",
      )
    }

    if page.next is none { return }
    wanted.after = page.next
  }
}

// Titles that differ only in case or spacing have the same key.
pub fn title_key(title: Str) -> Text { unicode.name_key(unicode.words(title).join(" ")) }
