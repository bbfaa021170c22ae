// The lists that the screens show, in the order that they show them.
import ./book { Book }
import ./entry { Entry, LessonId }
import ./spelling

// The words that a lesson teaches, or those that no lesson does.
pub fn words_in(book: Book, lesson: LessonId?) -> List<Entry> {
  alphabetical(book.entries.values().filter(entry => book.lesson(entry.lesson)?.id == lesson))
}

// Words that differ only by their marks come side by side.
pub fn alphabetical(entries: [Entry]) -> List<Entry> {
  entries.sorted_by(entry => (spelling.loose(entry.spelling), entry.spelling[..], entry.id))
}
