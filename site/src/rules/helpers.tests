// Shorthand for building a book in a test, and for reading it back.
import ./book { Book, NewEntry }
import ./entry { EntryId, LessonId }
import ./sentence { SentenceId }

pub fn teach(edit book: Book, spelling: Str, meaning: Str, lesson: LessonId? = none) -> EntryId {
  book.add_entry(NewEntry { spelling, meaning, lesson })
}

pub fn write(edit book: Book, text: Str, lesson: LessonId? = none) -> SentenceId {
  book.add_sentence(text, "A translation.", lesson)
}

pub fn approve_all(edit book: Book) {
  for sentence in book.sentences.values() { book.approve(sentence, "Mele") }
}

// Each word's meaning, or a question mark.
pub fn gloss(book: Book, id: SentenceId) -> Text {
  meanings = book.sentences[id].words.map(word => {
    if word.entry is some(entry) { "{book.entries[entry].meaning}" } else { "?" }
  })

  meanings.join(" | ")
}

// A spelling that has several meanings needs one of them too.
pub fn entry_id(book: Book, spelling: Str, meaning: Str = "") -> EntryId {
  found = book.entries.values().filter(each => {
    each.spelling == spelling and (meaning == "" or each.meaning == meaning)
  })

  [only] = found else panic("there isn't just one entry for {spelling}")
  only.id
}

pub fn sentence_id(book: Book, text: Str) -> SentenceId {
  found = book.sentences.values().filter(each => each.text() == text)
  [only] = found else panic("there isn't just one sentence that reads {text}")
  only.id
}

pub fn titles(book: Book) -> List<Text> { book.lessons.map(lesson => lesson.title) }
