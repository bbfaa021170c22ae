// Searching overlooks long vowels and glottal stops, since people often don't know where they go.
import ./book { Book }
import ./entry { Entry }
import ./lists
import ./readiness
import ./sentence { Sentence }
import ./spelling { loose }

// The word that was typed comes first, then its look-alikes, and then any that only contain it.
pub fn entries(book: Book, typed: Str) -> List<Entry> {
  (exact, wanted) = (spelling.tidy(typed), loose(typed))
  found = book.entries.values().filter(entry => {
    loose(entry.spelling).contains(wanted) or loose(entry.meaning).contains(wanted)
  })

  lists.alphabetical(found)
    .sorted_by(entry => (not spelling.same(entry.spelling, exact), loose(entry.spelling) != wanted))
}

pub fn sentences(book: Book, typed: Str) -> List<Sentence> {
  wanted = loose(typed)
  if wanted.is_empty() { return lists.newest_first(book) }
  lists.newest_first(book).filter(sentence => {
    loose(sentence.text()).contains(wanted) or loose(sentence.translation).contains(wanted)
  })
}

pub table Shelf | label: Str        | when_empty: Str {
  every_one     | "All"             | "There are no sentences yet."
  unmatched     | "Words to match"  | "Every word of every sentence has its meaning."
  untaught      | "Untaught words"  | "No lesson uses a word before it’s taught."
  spare         | "Not in a lesson" | "Every sentence is in a lesson."
}

pub fn Shelf.holds(self, book: Book, sentence: Sentence) -> Bool {
  match self {
    :every_one => true
    :unmatched => not sentence.is_all_linked()
    :untaught => readiness.uses_untaught(book, sentence)
    :spare => book.lesson(sentence.lesson) is none
  }
}
