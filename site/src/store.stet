// The book that this browser keeps, and the only ways in which the page changes it.
import storage
import extra/undo
import widgets/dialog
import widgets/toasts
import ./rules/book { Book }
import ./rules/change { Change }
import ./rules/meanwhile { changed_since }
import ./rules/sample

const storage_key = "book"

// Undo would erase another tab's work, so that work ends the history here. A frozen tab doesn't
// hear of it, so this is read again before a whole book is put in its place.
live saved = storage.slot(
  storage_key,
  sample.course(),
  area: :unsent,
  shows_notice: false,
  on.outside_change: forget_history(),
)

// Before the slot above saves over a text that it can't read, it copies that to this key.
live unread = storage.slot<Text>("book.unread", "", from_text: verbatim, area: :unsent)

fn verbatim(text: Str) -> Text? { text }

var history = undo.History<Book>.new(max_steps: 50)

pub live book = @saved.value
pub live is_unreadable = @saved.is_unreadable
pub live set_aside = @unread.found
pub live has_save_failed = @saved.has_failed
pub live can_undo = @history.can_undo()
pub live can_redo = @history.can_redo()

// Saves a change and announces it as `done`, or else fails with the book's refusal. `seen` is the
// book that the person was going by.
pub fn save(seen: Book, change: Change, done: Str) {
  before = @saved.change(newest => replace(edit newest, changed_since(seen, copy newest, change)))
  if before == @book { return }
  @history.record(before)
  offer_undo(done)
}

// The same for a control that has no place of its own to show a refusal.
pub fn attempt(change: Change, done: Str) {
  save(copy @book, change, done) catch refusal { toasts.show(refusal.message(), kind: :error) }
}

// Puts another book in this one's place, if the person agrees to `question`.
pub fn replace_book(take other: Book, question: Str) {
  words = @book.entries.size.with_noun("word", "words")
  sentences = @book.sentences.size.with_noun("sentence", "sentences")
  detail = "This replaces the book that’s here, which has {words} and {sentences}."
  if not await dialog.confirm(question, detail, accept: "Replace it", is_destructive: true) {
    return
  }

  @saved.read_again()
  @history.record(@book)
  @saved.set(other)
  offer_undo("The book was replaced.")
}

pub fn saved_text() -> Text { Storage.get(:unsent, storage_key) else "" }

// A toast only lasts while its change is the latest, so its button can't undo another.
action offer_undo(done: Text) {
  restart if running

  if await toasts.show_with_button(done, "Undo that", duration: 6s) { step_back() }
}

pub fn undo_change() {
  offer_undo.stop()
  step_back()
}

// This is only public so that the claim in app.stet can name it.
pub fn step_back() {
  @saved.read_again()
  var earlier = copy @book
  if @history.undo(edit earlier) { @saved.set(earlier) }
}

pub fn redo_change() {
  offer_undo.stop()
  @saved.read_again()
  var later = copy @book
  if @history.redo(edit later) { @saved.set(later) }
}

fn forget_history() {
  offer_undo.stop()
  @history.clear()
}
