// Shorthand for page tests: the book that's in storage, and the steps that many of them take.
import test_tabs { BrowserTab, css, wait }
import ./rules/book { Book }
import ./rules/export

const storage_key = "book"

pub fn saved_json(tab: BrowserTab) -> Text {
  tab.stored(:unsent, storage_key) else panic("nothing is saved")
}

pub fn saved_book(tab: BrowserTab) -> Book {
  export.from_file(saved_json(tab)) else panic("what's saved isn't a book")
}

// The page takes this for another tab's save. A tab that's frozen in the background, or kept for
// the Back button, misses such a save, and `is_heard: false` stands for that.
pub fn store_text(tab: BrowserTab, text: Str, is_heard: Bool = true) {
  tab.store(:unsent, storage_key, text, is_heard: is_heard)
}

pub fn store_book(tab: BrowserTab, book: Book, is_heard: Bool = true) {
  store_text(tab, export.to_file(book), is_heard: is_heard)
}

// Works on the saved book as another tab would.
pub fn work_in(tab: BrowserTab, work: fn(edit Book)) {
  var book = saved_book(tab)
  work(edit book)
  store_book(tab, book)
}

// The page ignores a press that comes too soon after another in the same place.
pub fn press_in_turn(tab: BrowserTab, buttons: [Str]) {
  for button in buttons {
    wait(1s)
    tab.click(button)
  }
}

// Each of the steps below starts from any screen, and none reloads the page, which would end Undo.

pub fn open_review(tab: BrowserTab) { tab.click(css("nav a[href='/review']")) }

// Opens the page of the first word that a search finds.
pub fn open_word(tab: BrowserTab, typed: Str) {
  tab.click("Words")
  tab.type("Search words", typed)
  tab.click(css("tbody tr:first-child a"))
}

pub fn correct_word(tab: BrowserTab, was: Str, now: Str) {
  open_word(tab, was)
  tab.click("Correct spelling")
  tab.type(css("#spelling"), now)
  tab.click("Correct it")
}

pub fn add_lesson(tab: BrowserTab, title: Str) {
  tab.click("Course")
  tab.click("Add a lesson")
  tab.paste("Title", title)
  tab.press("enter")
}
