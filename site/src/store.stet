// The book that this browser keeps, and the only ways in which the page changes it.
import storage
import widgets/dialog
import widgets/toasts
import ./rules/book { Book }
import ./rules/change { Change }
import ./rules/combining { Combination }
import ./rules/export
import ./rules/meanwhile { changed_since }
import ./rules/past { Version }
import ./rules/refusal { Refusal }
import ./rules/sample
import ./rules/tracking
import ./rules/undoing { Steps }

const storage_key = "book"

// Undo would erase another tab's work, so that work ends the history here. A frozen tab doesn't
// hear of it, so this is read again before a whole book is put in its place.
live saved = storage.slot(
  storage_key,
  sample.course(),
  area: :unsent,
  shows_notice: false,
  on.outside_change: hear_other_tab(),
)

// Before the slot above saves over a text that it can't read, it copies that to this key.
live unread = storage.slot<Text>("book.unread", "", from_text: verbatim, area: :unsent)

fn verbatim(text: Str) -> Text? { text }

// While a save has failed, the slot keeps this tab's book, and hears of no other tab's work.
var text_at_failure = ""
live other_tabs = storage.watch(storage_key, on.outside_change: catch_up())

task note_failure {
  run while @saved.has_failed

  @text_at_failure = saved_text()
}

var history = Steps()
var last_saved: Book? = none  // The book that the history leads back from.

pub live book = @saved.value
pub live is_unreadable = @saved.is_unreadable
pub live set_aside = @unread.found
pub live has_save_failed = @saved.has_failed
pub live can_undo = @history.can_undo()
pub live can_redo = @history.can_redo()

// Saves a change and announces it as `done`, or else fails with the book's refusal. `seen` is the
// book that the person was going by.
pub fn save(seen: Book, change: Change, done: Str) {
  before = @saved.change(newest => {
    replace(edit newest, tracking.tracked(newest, changed_since(seen, copy newest, change)))
  })

  if before == @book { return }
  @history.record_change(before)
  announce(done)
}

fn announce(done: Str) {
  @last_saved = @book
  offer_undo(done)
}

// The same for a control that has no place of its own to show a refusal.
pub fn attempt(change: Change, done: Str) {
  save(copy @book, change, done) catch refusal { toasts.show(refusal.message(), kind: :error) }
}

// Puts another book in this one's place, if the person agrees to `question`.
pub fn replace_book(take other: Book, question: Str) {
  words = @book.entries.size.with_noun("word", "words")
  sentences = @book.sentences.size.with_noun("sentence", "sentences")
  detail = "This replaces the book that’s here, which has {words} and {sentences}."
  if not await dialog.confirm(question, detail, accept: "Replace it", is_destructive: true) {
    return
  }

  @saved.read_again()
  before = copy @book
  put(other)
  @history.record_replacement(before)
  announce("The book was replaced.")
}

// Saves a combination that was previewed when the book was as in `seen`, unless it no longer is.
pub fn bring_in(seen: Book, found: Combination) {
  @saved.read_again()
  @saved.change(newest => {
    if newest != seen { fail Refusal.changed_meanwhile }
    newest = found.after
  })

  @history.record_copy(found)
  announce("The copy was brought in.")
}

// The text to download. The book keeps its version, so that it will know a copy that comes back.
pub fn book_file() -> Text {
  @saved.read_again()
  if not tracking.is_sealed(@book) {
    version = new_version()
    @saved.change(newest => newest = tracking.sealed(newest, version))
    @last_saved = @book
  }

  export.to_file(@book)
}

// This is small enough for any program that reads JSON to keep it exact.
pub fn new_version() -> Version { Version(Random.below(1 << 48)) }

pub fn saved_text() -> Text { Storage.get(:unsent, storage_key) else "" }

// A toast only lasts while its change is the latest, so its button can't undo another.
action offer_undo(done: Text) {
  restart if running

  if await toasts.show_with_button(done, "Undo that", duration: 6s) { step_back() }
}

pub fn undo_change() {
  offer_undo.stop()
  step_back()
}

// This is only public so that the claim in app.stet can name it.
pub fn step_back() {
  catch_up()
  if @history.undo(@book) is some(earlier) { put(earlier) }
}

pub fn redo_change() {
  offer_undo.stop()
  catch_up()
  if @history.redo(@book) is some(later) { put(later) }
}

// After a failed save, the slot's `set` would write over what another tab has saved since, where
// `change` fails again.
fn put(whole: Book) {
  @saved.change(newest => newest = copy whole)
  @last_saved = @book
}

// A download saves the book, but leaves no work for Undo to erase.
fn hear_other_tab() {
  if @last_saved is some(own) and tracking.is_download_of(@book, own) { return }
  end_history()
}

// Undoing all of the unsaved work would put the other tab's book in its place, with no way back.
fn catch_up() {
  @saved.read_again()
  if not @saved.has_failed or saved_text() == @text_at_failure { return }
  earlier = export.from_file(replace(edit @text_at_failure, saved_text())) else sample.course()
  if export.from_file(@text_at_failure) is some(now) and tracking.is_download_of(now, earlier) {
    return
  }

  end_history()
}

fn end_history() {
  offer_undo.stop()
  @history = Steps()
}
