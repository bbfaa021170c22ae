// Searching overlooks long vowels and glottal stops, since people often don't know where they go.
// It takes full stops, commas, question marks and exclamation marks for spaces.
import unicode
import ./book { Book }
import ./entry { Entry }
import ./lists
import ./readiness
import ./sentence { Sentence }
import ./spelling { loose, unmarked }

// The word that was typed comes first, then its look-alikes, and then any that only contain it.
pub fn entries(book: Book, typed: Str) -> List<Entry> {
  claim every _, entry in book.entries {
    if unmarked(entry.spelling) == unmarked(typed) { result.has(entry) }
  }

  claim every _, entry in book.entries {
    result.has(entry) == (is_found(entry.spelling, typed) or is_found(entry.meaning, typed))
  }

  claim result.all_distinct(entry => entry.id)

  (exact, wanted) = (unpunctuated(spelling.tidy(typed)), searched(typed))
  found = book.entries.values().filter(entry => {
    searched(entry.spelling).contains(wanted) or searched(entry.meaning).contains(wanted)
  })

  prove every _, entry in book.entries {
    if unmarked(entry.spelling) == unmarked(typed) { is_found(entry.spelling, typed) }
  } by {
    marks_change_no_search(entry.spelling, typed, typed, typed)
  }

  lists.alphabetical(found).sorted_by(entry => {
    (not spelling.same(unpunctuated(entry.spelling), exact), searched(entry.spelling) != wanted)
  })
}

// What a search compares, of what's typed and of what's in the book.
fn searched(text: Str) -> Text { unpunctuated(loose(text)) }

fn unpunctuated(text: Str) -> Text {
  spaced = text.replace(".", " ").replace(",", " ").replace("?", " ").replace("!", " ")
  unicode.words(spaced).map(word => "{word}").join(" ")
}

pub fn is_blank(typed: Str) -> Bool { unpunctuated(typed).is_empty() }

spec fn is_found(text: Str, typed: Str) -> Bool { searched(text).contains(searched(typed)) }

pub fn sentences(book: Book, typed: Str) -> List<Sentence> {
  claim every _, sentence in book.sentences {
    result.has(sentence)
      == (is_found(sentence.text(), typed) or is_found(sentence.translation, typed))
  }

  wanted = searched(typed)
  if wanted.is_empty() { return lists.newest_first(book) }
  lists.newest_first(book).filter(sentence => {
    searched(sentence.text()).contains(wanted) or searched(sentence.translation).contains(wanted)
  })
}

// So neither the marks that are typed nor those in the book decide what a search finds.
pub proof fn marks_change_no_search(text: Str, look_alike: Str, typed: Str, retyped: Str) {
  require unmarked(text) == unmarked(look_alike) and unmarked(typed) == unmarked(retyped)
  claim is_found(text, typed) == is_found(look_alike, retyped)

  // A search sees both texts only through `loose`, which can't tell look-alikes apart.
  spelling.marks_are_overlooked(text, look_alike)
  spelling.marks_are_overlooked(typed, retyped)
}

pub table Shelf | label: Str        | when_empty: Str {
  every_one     | "All"             | "There are no sentences yet."
  unmatched     | "Words to match"  | "Every word of every sentence has its meaning."
  untaught      | "Untaught words"  | "No lesson uses a word before it’s taught."
  spare         | "Not in a lesson" | "Every sentence is in a lesson."
}

pub fn Shelf.holds(self, book: Book, sentence: Sentence) -> Bool {
  match self {
    :every_one => true
    :unmatched => not sentence.is_all_linked()
    :untaught => readiness.uses_untaught(book, sentence)
    :spare => book.lesson(sentence.lesson) is none
  }
}
