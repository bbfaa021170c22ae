// The word book. Other modules can read it, but only the methods in its parts can change it, and
// each of those has to keep the claims below.
import unicode
import ./entry { Entry, EntryId, Lesson, LessonId, Register, WordList }
import ./matching
import ./refusal { Refusal, longest_sentence }
import ./sentence { Sentence, SentenceId }
import ./spelling
import ./word { Word }

part book/entries, book/lessons, book/sentences

pub type Book {
  pub readonly lessons: List<Lesson> = [],
  pub readonly entries: WordList = Map(),
  pub readonly sentences: Map<SentenceId, Sentence> = Map(),
  next_id: Int = 1,
}
  // A word in a sentence is always spelled just as the entry that it's linked to, marks and all.
  claim every _, sentence in @sentences { matching.are_links_true(sentence.words, @entries) }
  // Nothing that's added can take the place of something that's there.
  claim every id, entry in @entries { entry.id == id and Int(id) < @next_id }
  claim every id, sentence in @sentences { sentence.id == id and Int(id) < @next_id }
  claim every lesson in @lessons { Int(lesson.id) < @next_id }

pub fn Book.new() -> Book { Book {} }

// Text that isn't Samoan is kept as it's typed, apart from the spaces around it.
fn required(typed: Str, refusal: Refusal) -> Text {
  text = unicode.trim(typed)
  if text.is_empty() { fail refusal }
  text
}
