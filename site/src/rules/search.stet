// Searching overlooks long vowels and glottal stops, since people often don't know where they go.
import ./book { Book }
import ./entry { Entry }
import ./lists
import ./spelling { loose }

// The word that was typed comes first, then its look-alikes, and then any that only contain it.
pub fn entries(book: Book, typed: Str) -> List<Entry> {
  (exact, wanted) = (spelling.tidy(typed), loose(typed))
  found = book.entries.values().filter(entry => {
    loose(entry.spelling).contains(wanted) or loose(entry.meaning).contains(wanted)
  })

  lists.alphabetical(found)
    .sorted_by(entry => (not spelling.same(entry.spelling, exact), loose(entry.spelling) != wanted))
}
