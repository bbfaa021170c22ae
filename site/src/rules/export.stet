// The files that the book is saved to and opened from.
import csv
import json
import ./book { Book }
import ./lists

pub fn to_file(book: Book) -> Text { json.encode(book) }

// This is none for a file that isn't a book, and for a book that breaks its rules.
pub fn from_file(text: Str) -> Book? { json.try_decode<Book>(text) }

// The word list for a spreadsheet, which needs the byte order mark to show the long vowels.
pub fn word_list(book: Book) -> Text {
  var sheet = csv.Writer.for_people(',')
  sheet.write_row(["Samoan", "Meaning", "Used as", "Counterparts", "Lesson", "Note"])
  for entry in lists.alphabetical(book.entries.values()) {
    counterparts = book.counterparts(entry.id).map(each => each.spelling).join(", ")
    lesson = if book.lesson_number(entry.lesson) is some(number) { "{number}" } else { "" }
    sheet.write_row([
      entry.spelling,
      entry.meaning,
      entry.register.label,
      counterparts,
      lesson,
      entry.note,
    ])
  }

  "\u{feff}{sheet.take_text()}"
}
