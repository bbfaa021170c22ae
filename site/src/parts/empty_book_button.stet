import ../rules/book { Book }
import ../store

pub view EmptyBookButton() {
  <button on.click={await store.replace_book(Book(), "Start an empty book?")}>
    "Start an empty book"
  </button>
}
