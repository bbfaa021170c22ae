// The book that this browser keeps, and the only ways in which the page changes it.
import storage
import widgets/dialog
import widgets/toasts
import ./rules/book { Book }
import ./rules/change { Change }
import ./rules/combining { Combination }
import ./rules/export
import ./rules/meanwhile { changed_since }
import ./rules/past { Version }
import ./rules/refusal { Refusal }
import ./rules/sample
import ./rules/tracking
import ./rules/undoing { Steps }

const storage_key = "book"

// A frozen tab doesn't hear of another's work, so this is read again before a whole book is put in
// its place.
live saved = storage.slot(
  storage_key,
  sample.course(),
  area: :unsent,
  shows_notice: false,
  on.outside_change: hear_other_tab(),
)

// Before the slot above saves over a text that it can't read, it copies that to this key.
live unread = storage.slot<Text>("book.unread", "", from_text: verbatim, area: :unsent)

fn verbatim(text: Str) -> Text? { text }

live other_tabs = storage.watch(storage_key, on.outside_change: check_other_tabs())

var history = Steps()
var last_stored = Stored.text("")  // What storage held when this tab last saved, or heard another.

pub live book = @saved.value
pub live is_unreadable = @saved.is_unreadable
pub live set_aside = @unread.found
pub live has_save_failed = @saved.has_failed
pub live can_undo = @history.can_undo()
pub live can_redo = @history.can_redo()

// Saves a change and announces it as `done`, or else fails with the book's refusal. `seen` is the
// book that the person was going by.
pub fn save(seen: Book, change: Change, done: Str) {
  before = write(newest => {
    replace(edit newest, tracking.tracked(newest, changed_since(seen, copy newest, change)))
  })

  if before == @book { return }
  @history.record_change(before)
  offer_undo(done)
}

// The same for a control that has no place of its own to show a refusal.
pub fn attempt(change: Change, done: Str) {
  save(copy @book, change, done) catch refusal { toasts.show(refusal.message(), kind: :error) }
}

// Puts another book in this one's place, if the person agrees to `question`.
pub fn replace_book(take other: Book, question: Str) {
  words = @book.entries.size.with_noun("word", "words")
  sentences = @book.sentences.size.with_noun("sentence", "sentences")
  detail = "This replaces the book that’s here, which has {words} and {sentences}."
  if not await dialog.confirm(question, detail, accept: "Replace it", is_destructive: true) {
    return
  }

  @saved.read_again()
  before = copy @book
  put(other)
  @history.record_replacement(before)
  offer_undo("The book was replaced.")
}

// Saves a combination that was previewed when the book was as in `seen`, unless it no longer is.
pub fn bring_in(seen: Book, found: Combination) {
  @saved.read_again()
  write(newest => {
    if newest != seen { fail Refusal.changed_meanwhile }
    newest = found.after
  })

  @history.record_copy(found)
  offer_undo("The copy was brought in.")
}

// The text to download. The book keeps its version, so that it will know a copy that comes back.
pub fn book_file() -> Text {
  @saved.read_again()
  if not tracking.is_sealed(@book) {
    version = new_version()
    write(newest => newest = tracking.sealed(newest, version))
  }

  export.to_file(@book)
}

// This is small enough for any program that reads JSON to keep it exact.
pub fn new_version() -> Version { Version(Random.below(1 << 48)) }

pub fn saved_text() -> Text { Storage.get(:unsent, storage_key) else "" }

// A toast only lasts while its change is the latest, so its button can't undo another.
action offer_undo(done: Text) {
  restart if running

  if await toasts.show_with_button(done, "Undo that", duration: 6s) { step_back() }
}

pub fn undo_change() {
  offer_undo.stop()
  step_back()
}

// This is only public so that the claim in app.stet can name it.
pub fn step_back() {
  check_other_tabs()
  if @history.undo(@book) is some(earlier) { put(earlier) }
}

pub fn redo_change() {
  offer_undo.stop()
  check_other_tabs()
  if @history.redo(@book) is some(later) { put(later) }
}

// After a failed save, the slot's `set` would write over what another tab has saved since, where
// `change` fails again.
fn put(whole: Book) { write(newest => newest = copy whole) }

// Every save goes through here, so that it isn't taken for another tab's.
fn write<R: Owned, E>(make_change: pure fn(edit Book) -> R fails E) -> R fails E {
  had_failed = @saved.has_failed
  result = @saved.change(make_change)

  // A save that fails again has neither changed storage nor looked at it.
  if not (had_failed and @saved.has_failed) { @last_stored = stored() }
  result
}

// What's in storage. While saves fail, the slot has this tab's own book, so there's only the text.
type Stored = book(Frozen<Book>) | text(Text)

fn stored() -> Stored {
  if @saved.has_failed { :text(saved_text()) } else { :book(Frozen.of(@book)) }
}

fn Stored.opened(self) -> Frozen<Book> {
  match self {
    :book(kept) => kept
    :text(text) => Frozen.of(export.from_file(text) else sample.course())
  }
}

// The slot calls `hear_other_tab` itself, except while saves fail. A frozen tab isn't told of
// another's save, so this is also called before Undo and Redo.
fn check_other_tabs() {
  @saved.read_again()
  if @saved.has_failed and stored() != @last_stored { hear_other_tab() }
}

// Undo would erase another tab's work, so that work ends the history here. A download saves the
// book too, but leaves nothing for Undo to erase.
fn hear_other_tab() {
  now = stored()
  if not tracking.is_download_of(now.opened(), @last_stored.opened()) {
    offer_undo.stop()
    @history = Steps()
  }

  @last_stored = now
}
