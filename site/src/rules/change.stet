// Each thing that a volunteer can do, as a value. The page previews a change and saves it through
// the same function, so the two can't disagree.
import ./book { Book, NewEntry }
import ./entry { EntryId, LessonId, Register }
import ./sentence { Sentence, SentenceId }
import ./word { Word }

pub type Change =
  | add_lesson(title: Text)
  | rename_lesson(id: LessonId, title: Text)
  | order_lessons(order: List<LessonId>)
  | remove_lesson(id: LessonId)
  | add_entry(new: NewEntry, keeps_links: Bool)
  | describe_entry(id: EntryId, meaning: Text, register: Register, note: Text)
  | respell(id: EntryId, spelling: Text)
  | move_entry(id: EntryId, lesson: LessonId?)
  | remove_entry(id: EntryId)
  | pair(one: EntryId, other: EntryId)
  | unpair(one: EntryId, other: EntryId)
  | add_sentence(text: Text, earlier: List<Word>, translation: Text, lesson: LessonId?)
  | edit_sentence(id: SentenceId, text: Text, earlier: List<Word>, translation: Text)
  | place_sentence(id: SentenceId, lesson: LessonId?)
  | remove_sentence(id: SentenceId)
  | choose_meaning(id: SentenceId, at: Int, meaning: EntryId)
  | split_phrase(id: SentenceId, at: Int)
  | join_phrase(id: SentenceId, phrase: Text)
  | approve(seen: Sentence, speaker: Text)
  | ask_for_change(id: SentenceId, speaker: Text, comment: Text)

// The book as it would be after a change. This fails with a Refusal if the change can't be made.
pub fn changed(take book: Book, change: Change) -> Book {
  match change {
    :add_lesson(title) => _ = book.add_lesson(title)
    :rename_lesson(id, title) => book.rename_lesson(id, title)
    :order_lessons(order) => for id in order { book.move_lesson(id, before: none) }
    :remove_lesson(id) => book.remove_lesson(id)
    :add_entry(new, keeps_links) => _ = book.add_entry(new, keeps_links)
    :describe_entry(id, meaning, register, note) => book.describe_entry(id, meaning, register, note)
    :respell(id, spelling) => book.respell(id, spelling)
    :move_entry(id, lesson) => book.move_entry(id, lesson)
    :remove_entry(id) => book.remove_entry(id)
    :pair(one, other) => book.pair(one, other)
    :unpair(one, other) => book.unpair(one, other)
    :add_sentence(text, earlier, translation, lesson) =>
      _ = book.add_sentence(text, translation, lesson, earlier)
    :edit_sentence(id, text, earlier, translation) =>
      book.edit_sentence(id, text, translation, earlier)
    :place_sentence(id, lesson) => book.place_sentence(id, lesson)
    :remove_sentence(id) => book.remove_sentence(id)
    :choose_meaning(id, at, meaning) => book.choose_meaning(id, at, meaning)
    :split_phrase(id, at) => book.split_phrase(id, at)
    :join_phrase(id, phrase) => book.join_phrase(id, phrase)
    :approve(seen, speaker) => book.approve(seen, speaker)
    :ask_for_change(id, speaker, comment) => book.ask_for_change(id, speaker, comment)
  }

  book
}
