import ./combining/work { add_word, approve, ask, correct, delete, link_words, make, put_in_order }
import ./combining/work { remove_word, two_copies }
import ./helpers { entry_id, sentence_id }

test "a book doesn't differ from itself" {
  (book, _) = two_copies()
  expect summary(book, book).is_empty()
}

test "each kind of difference is listed once, and a review isn't a change" {
  var (before, after) = two_copies()
  make(edit after, :rename_lesson(after.lessons[0].id, "Hello"))
  make(edit after, :add_lesson("Travel"))
  add_word(edit after, "moa", "chicken")
  remove_word(edit after, "inu")
  link_words(edit after, "meaʻai", "taumafa")
  correct(edit after, "igoa", "īgoa")
  approve(edit after, "ʻO Sina loʻu īgoa.", "Sample speaker")
  ask(edit after, "Tōfā soifua.", "Too formal.")
  delete(edit after, "ʻO ā mai ʻoe?")

  found = summary(before, after)
  (name, goodbye) = (sentence_id(after, "ʻO Sina loʻu īgoa."), sentence_id(after, "Tōfā soifua."))
  expect found.lessons
    == Differences { added: [after.lessons[4].id], changed: [after.lessons[0].id], removed: [] }
  expect found.words == Differences {
    added: [entry_id(after, "moa")],
    changed: [entry_id(before, "igoa")],
    removed: [entry_id(before, "inu")],
  }

  expect found.sentences
    == Differences { added: [], changed: [name], removed: [sentence_id(before, "ʻO ā mai ʻoe?")] }
  expect (found.approved, found.asked_for) == ([name], [goodbye])
  expect found.links.added.size == 1 and not found.is_reordered

  put_in_order(edit after, [2, 1, 3, 4, 5])
  expect summary(before, after).is_reordered
}
