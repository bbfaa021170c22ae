part of book

pub fn Book.remember(edit self, take past: Past) {
  claim identical(self, Book { ..old self, past: old past })

  @past = past
}

// Never gives out an id that `other` has, which its copies may know something by.
pub fn Book.skip_ids_of(edit self, other: Book) {
  claim identical(self, Book { ..old self, next_id: max(old @next_id, other.next_id) })

  @next_id = max(@next_id, other.next_id)
}

// A book made of these parts, unless it would break one of Book's claims.
pub fn assembled(
  take lessons: List<Lesson>,
  take entries: WordList,
  take sentences: Map<SentenceId, Sentence>,
  take pairs: List<Pair>,
  next_id: Int,
  take past: Past,
) -> Book? {
  claim if result is some(book) {
    (book.lessons, book.pairs) == (old lessons, old pairs)
      and identical(book.entries, old entries)
      and identical(book.sentences, old sentences)
      and book.past.versions == (old past).versions
  }

  is_sound = next_id <= largest_next_id
    and lessons.all(lesson => Int(lesson.id) < next_id)
    and lessons.all(lesson => lessons.count(other => other.id == lesson.id) == 1)
    and entries.all((id, entry) => entry.id == id and Int(id) < next_id)
    and pairs.all(pair => joins_registers(pair, entries))
    and sentences.all((id, sentence) => {
      sentence.id == id
        and Int(id) < next_id
        and not sentence.words.is_empty()
        and matching.are_links_true(sentence.words, entries)
        and (sentence.is_all_linked() or not sentence.is_approved())
    })

  if is_sound { Book { lessons, entries, sentences, pairs, next_id, past } } else { none }
}
