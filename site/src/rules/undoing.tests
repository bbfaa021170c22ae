import ./combining/work { add_word, ask, bring_in, correct, download, make, preview, reword }
import ./combining/work { two_copies, undone }
import ./helpers { entry_id, sentence_id }

test "undoing what has been downloaded is a change, and its id isn't used again" {
  (earlier, _) = two_copies()
  var book = copy earlier
  make(edit book, :add_lesson("Travel"))
  expect undone(book, earlier) == earlier

  travel = book.lessons[4].id
  book = undone(download(edit book), earlier)
  expect book.past.changed.keys() == [(:lesson(travel), :presence)]
  make(edit book, :add_lesson("Animals"))
  expect book.lessons[4].id != travel
}

// I bring in the copy, do some `work` that she then brings in, and undo both.
fn undo_past_copy(edit mine: Book, edit theirs: Book, work: fn(edit Book)) -> Steps {
  var steps = Steps()
  found = preview(mine, download(edit theirs))
  steps.record_copy(found)
  mine = found.after
  steps.record_change(mine)
  work(edit mine)
  _ = bring_in(edit theirs, edit mine)
  for _ in 0..2 {
    mine = steps.undo(copy mine) else panic("there's no step to undo")
  }

  steps
}

test "a correction that's redone after its Undo was sent reaches the copy again" {
  var (mine, theirs) = two_copies()
  add_word(edit theirs, "moa", "chicken")
  var steps =
    undo_past_copy(edit mine, edit theirs, (edit book) => correct(edit book, "Sina", "Sīna"))
  _ = bring_in(edit theirs, edit mine)
  for _ in 0..2 {
    mine = steps.redo(copy mine) else panic("there's no step to redo")
  }

  expect bring_in(edit theirs, edit mine) == 0 and theirs.entries == mine.entries
  expect theirs.entries.size == 40 and theirs.entries.any((_, each) => each.spelling == "Sīna")
}

test "the copy's first file can be brought in again, and has its word once" {
  var (mine, theirs) = two_copies()
  add_word(edit theirs, "moa", "chicken")
  file = download(edit theirs)
  _ = undo_past_copy(edit mine, edit theirs, (edit book) => correct(edit book, "Sina", "Sīna"))
  found = preview(mine, file)
  expect found.notes.clashes.is_empty()
  expect found.after.entries.values().map(each => each.spelling)
    == file.entries.values().map(each => each.spelling)
}

test "a detail that the copy changed, and that I changed again and undid, is asked about" {
  var (mine, theirs) = two_copies()
  reword(edit theirs, "inu", "sip")
  _ = undo_past_copy(edit mine, edit theirs, (edit book) => reword(edit book, "inu", "gulp"))
  expect preview(mine, download(edit theirs)).notes.clashes.map(each => each.detail) == [:meaning]
}

test "what I did to the copy's own word stays with that word" {
  var (mine, theirs) = two_copies()
  add_word(edit theirs, "moa", "chicken")
  _ = undo_past_copy(edit mine, edit theirs, (edit book) => reword(edit book, "moa", "hen"))
  expect bring_in(edit mine, edit theirs) == 0
    and mine.entries[entry_id(mine, "moa")].meaning == "hen"
}

test "the copy's comment outlasts a correction that ended its request and was undone" {
  var (mine, theirs) = two_copies()
  ask(edit theirs, "ʻO Sina lou tina.", "This says wedge")
  _ = undo_past_copy(edit mine, edit theirs, (edit book) => correct(edit book, "Sina", "Sīna"))
  _ = (bring_in(edit theirs, edit mine), bring_in(edit mine, edit theirs))
  for book in [mine, theirs] {
    expect book.sentences[sentence_id(book, "ʻO Sina lou tina.")].comments().size == 1
  }
}
