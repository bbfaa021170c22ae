// Undo and Redo, under random work and exchanges.
import ../../book { Book }
import ../../combining { Combination }
import ../../undoing { Steps }
import ../work { add_word, bring_in, download, preview }
import ./checks { check_end_up_equal, check_exchange, contents }
import ./generators { Who, Work, do_work, small_book, with_picks }

// A book in its tab.
data Desk { book: Book, steps: Steps = Steps() }

fn Desk.work(edit self, work: Work) {
  before = copy @book
  do_work(edit @book, work)
  if @book != before { @steps.record_change(before) }
}

fn Desk.confirm(edit self, found: Combination) {
  @steps.record_copy(found)
  @book = found.after
}

fn Desk.undo(edit self) {
  if @steps.undo(copy @book) is some(earlier) { @book = earlier }
}

fn Desk.redo(edit self) {
  if @steps.redo(copy @book) is some(later) { @book = later }
}

test "undoing my work reaches a copy just the same if Undo goes on past that copy's additions" (
  works: [Work; 4],
  is_sent_between: Bool,
  is_redone: Bool,
) {
  set_time_limit(120s)
  var mine = Desk { book: small_book() }
  var theirs = copy mine.book
  add_word(edit theirs, "moa", "chicken")
  mine.confirm(preview(mine.book, download(edit theirs)))
  brought_in = copy mine.book
  for work in works { mine.work(work) }

  // Work on the copy's own word has a test of its own, in rules/undoing.tests.
  moa = brought_in.entries.keys()[3]
  if mine.book.past.changed.any((key, _) => key.0 == :word(moa)) { return }
  _ = bring_in(edit theirs, edit mine.book) catch :nothing_new { return }

  while mine.steps.can_undo() {
    if is_sent_between { _ = download(edit mine.book) }
    mine.undo()
  }

  expect contents(mine.book) == contents(small_book())
  if is_redone {
    _ = download(edit mine.book)
    mine.redo()
  }

  clashes = bring_in(edit theirs, edit mine.book) catch :nothing_new { 0 }
  expect clashes == 0 and contents(theirs) == contents(brought_in)
  add_word(edit theirs, "lima", "hand")
  expect bring_in(edit mine.book, edit theirs) == 0 and contents(mine.book) == contents(theirs)
}

type Press =
  | work(Who, Work)
  | undo(Who, times: Who)
  | redo(Who, times: Who)
  | bring_in(Who, from: Who, picks: [Bool; 3])

test "whatever is done, undone and passed around, the rules hold, and the books end up equal" (
  presses: [Press; 16],
) {
  set_time_limit(120s)
  var desks = List.filled(3, Desk { book: small_book() })
  for press in presses {
    match press {
      :work(who, work) => desks[who].work(work)
      :undo(who, times) => for _ in 0..=times { desks[who].undo() }
      :redo(who, times) => for _ in 0..=times { desks[who].redo() }
      :bring_in(who, from, picks) => {
        file = download(edit desks[from].book)
        found = with_picks(desks[who].book, file, picks) catch :nothing_new { continue }
        check_exchange(found, file)
        desks[who].confirm(found)
      }
    }
  }

  check_end_up_equal(desks[0].book, desks[1].book)
}
