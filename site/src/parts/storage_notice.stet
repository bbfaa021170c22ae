import ../store
import ./downloads { download }

// Says when the book on the screen isn't the one in storage, and offers a way to keep the work.
pub view StorageNotice() {
  if store.has_save_failed {
    <div class="alert danger row" role="alert">
      "This browser couldn’t save your changes. They’ll be lost when you close the page. "
      <button on.click={download(store.book_file(), "json")}>"Download the book now"</button>
    </div>
  }
  if store.is_unreadable {
    <div class="alert danger row" role="alert">
      "The book that’s saved in this browser couldn’t be read, so this is the sample. "
      <button on.click={download(store.saved_text(), "txt")}>"Download what was saved"</button>
    </div>
  }
}
