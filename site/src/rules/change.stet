// Each thing that a volunteer can do, as a value. The page previews a change and saves it through
// the same function, so the two can't disagree.
import ./book as rules { Book, NewEntry }
import ./entry { EntryId, LessonId, Register }
import ./refusal { Refusal }
import ./sentence { Sentence, SentenceId }
import ./word { Word }

pub type Change =
  | add_lesson(title: Text)
  | rename_lesson(id: LessonId, title: Text)
  | order_lessons(order: List<LessonId>)
  | remove_lesson(id: LessonId)
  | add_entry(new: NewEntry, keeps_links: Bool)
  | describe_entry(id: EntryId, meaning: Text, register: Register, note: Text)
  | respell(id: EntryId, spelling: Text)
  | move_entry(id: EntryId, lesson: LessonId?)
  | remove_entry(id: EntryId)
  | pair(one: EntryId, other: EntryId)
  | unpair(one: EntryId, other: EntryId)
  | add_sentence(text: Text, earlier: List<Word>, translation: Text, lesson: LessonId?)
  | edit_sentence(id: SentenceId, text: Text, earlier: List<Word>, translation: Text)
  | translate(id: SentenceId, translation: Text)
  | place_sentence(id: SentenceId, lesson: LessonId?)
  | remove_sentence(id: SentenceId)
  | choose_meaning(id: SentenceId, at: Int, meaning: EntryId)
  | split_phrase(id: SentenceId, at: Int)
  | join_phrase(id: SentenceId, phrase: Text)
  | approve(seen: Sentence, speaker: Text)
  | approve_batch(seen: List<Sentence>, speaker: Text)
  | ask_for_change(id: SentenceId, speaker: Text, comment: Text)

// The book as it would be after a change. This fails with a Refusal if the change can't be made.
pub fn changed(take book: Book, change: Change) -> Book {
  claim if succeeds { is_done(change, old book, result) }

  // Whatever the change, it approves nothing and ends no request behind a speaker's back.
  claim if succeeds and change is not :approve(_, _) | :approve_batch(_, _) {
    rules.keeps_approvals_honest(old book, result)
  }

  claim if succeeds and change is not :approve(_, _) | :ask_for_change(_, _, _) {
    rules.keeps_requests(old book, result)
  }

  claim if succeeds
      and change is not :respell(_, _) | :edit_sentence(_, _, _, _) | :translate(_, _) {
    rules.keeps_texts(old book, result)
  }

  // Nothing is lost but what the change names.
  claim if succeeds {
    every id, _ in old book.entries { result.entries.has(id) or change == :remove_entry(id) }
  }

  claim if succeeds {
    every id, _ in old book.sentences { result.sentences.has(id) or change == :remove_sentence(id) }
  }

  match change {
    :add_lesson(title) => _ = book.add_lesson(title)
    :rename_lesson(id, title) => book.rename_lesson(id, title)
    :order_lessons(order) => book.order_lessons(order)
    :remove_lesson(id) => book.remove_lesson(id)
    :add_entry(new, keeps_links) => _ = book.add_entry(new, keeps_links)
    :describe_entry(id, meaning, register, note) => book.describe_entry(id, meaning, register, note)
    :respell(id, spelling) => book.respell(id, spelling)
    :move_entry(id, lesson) => book.move_entry(id, lesson)
    :remove_entry(id) => book.remove_entry(id)
    :pair(one, other) => book.pair(one, other)
    :unpair(one, other) => book.unpair(one, other)
    :add_sentence(text, earlier, translation, lesson) =>
      _ = book.add_sentence(text, translation, lesson, earlier)
    :edit_sentence(id, text, earlier, translation) =>
      book.edit_sentence(id, text, translation, earlier)
    :translate(id, translation) => {
      text = (book.sentences.get(id) else fail Refusal.gone).text()
      book.edit_sentence(id, text, translation)
    }
    :place_sentence(id, lesson) => book.place_sentence(id, lesson)
    :remove_sentence(id) => book.remove_sentence(id)
    :choose_meaning(id, at, meaning) => book.choose_meaning(id, at, meaning)
    :split_phrase(id, at) => book.split_phrase(id, at)
    :join_phrase(id, phrase) => book.join_phrase(id, phrase)
    :approve(seen, speaker) => book.approve(seen, speaker)
    :approve_batch(seen, speaker) => book.approve_batch(seen, speaker)
    :ask_for_change(id, speaker, comment) => book.ask_for_change(id, speaker, comment)
  }

  book
}

// Each change does what it says, and no more. The definitions are beside Book's methods.
pub spec fn is_done(change: Change, before: Book, after: Book) -> Bool {
  match change {
    :add_lesson(title) => rules.is_lesson_added(title, before, after)
    :rename_lesson(id, title) => rules.is_renamed(id, title, before, after)
    :order_lessons(order) => rules.is_ordered(order, before, after)
    :remove_lesson(id) => rules.is_lesson_removed(id, before, after)
    :add_entry(new, keeps_links) => any id, added in after.entries {
      rules.is_added(id, new, before, after) and rules.is_found(added, keeps_links, before, after)
    }
    :describe_entry(id, meaning, register, note) =>
      rules.is_described(id, meaning, register, note, before, after)
    :respell(id, spelling) => rules.is_respelled(id, spelling, before, after)
    :move_entry(id, lesson) => rules.is_moved(id, lesson, before, after)
    :remove_entry(id) => rules.is_removed(id, before, after)
    :pair(one, other) =>
      rules.only_pair_differs(one, other, before, after) and rules.are_paired(one, other, after)
    :unpair(one, other) =>
      rules.only_pair_differs(one, other, before, after) and not rules.are_paired(one, other, after)
    :add_sentence(text, earlier, translation, lesson) => any id, added in after.sentences {
      not before.sentences.has(id)
        and added.lesson == lesson
        and rules.is_saved_as(id, text, earlier, translation, before, after)
    }
    :edit_sentence(id, text, earlier, translation) =>
      rules.is_saved_as(id, text, earlier, translation, before, after)
    :translate(id, translation) => before.sentences.get(id) is some(was)
      and rules.is_saved_as(id, was.text(), [], translation, before, after)
      and after.sentences[id].words == was.words
    :place_sentence(id, lesson) => rules.is_placed(id, lesson, before, after)
    :remove_sentence(id) =>
      rules.only_sentence_differs(id, before, after) and not after.sentences.has(id)
    :choose_meaning(id, at, meaning) => rules.is_chosen(id, at, meaning, before, after)
    :split_phrase(id, at) => rules.is_split(id, at, before, after)
    :join_phrase(id, phrase) => rules.is_joined(id, phrase, before, after)
    :approve(seen, speaker) => rules.is_approved_by(speaker, seen, before, after)
    :approve_batch(seen, speaker) => rules.is_batch_approved_by(speaker, seen, before, after)
    :ask_for_change(id, speaker, comment) => rules.is_asked_for(id, speaker, comment, before, after)
  }
}
