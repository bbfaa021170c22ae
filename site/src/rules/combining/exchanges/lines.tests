// Review's lines, under random work and exchanges.
import ../../batches { Cause, sole_cause }
import ../../book { Book }
import ../../past { Item }
import ../../sentence { Sentence }
import ../work { bring_in, download, make, preview }
import ./checks { is_same, name }
import ./generators { Pick, Round, Spelling, Work, do_work, play, small_book }

// Whether `now` is a sentence that a speaker approved as `seen`, but for what its line names.
fn differs_only_by(cause: Cause, seen: Sentence, book: Book, now: Sentence, after: Book) -> Bool {
  (seen.translation, seen.words.size) == (now.translation, now.words.size)
    and List.filled_by(now.words.size, at => at).all(at => {
      (earlier, word) = (seen.words[at], now.words[at])
      (some(was), some(id)) = (earlier.entry, word.entry) else return false
      (before, entry) = (book.entries[was], after.entries[id])
      (from, to) =
        (before.lesson.map(it => Item.lesson(it)), entry.lesson.map(it => Item.lesson(it)))
      is_same(book, :word(was), after, :word(id))
        and (earlier.before, earlier.after) == (word.before, word.after)
        and ((earlier.text, before.spelling) == (word.text, entry.spelling)
          or (id == cause.word and cause.was is not none))
        and (is_same(book, from, after, to) or (id == cause.word and cause.is_moved))
    })
}

test "whatever is done and passed around, a line's sentences were approved but for what it names" (
  rounds: [Round; 16],
) {
  set_time_limit(120s)
  var books = List.filled(3, small_book()), approved = List<Book>()
  for round in [Round.approve_all(0)].list() + rounds.list() {
    play(edit books, round)
    for edit each in books { approved.push(download(edit each)) }
    for after in books {
      for _, now in after.sentences {
        cause = sole_cause(after, now) else continue
        expect approved.any(book => book.sentences.any((_, seen) => {
          seen.is_approved() and differs_only_by(cause, seen, book, now, after)
        }))
      }
    }
  }
}

type WordChange = correct(Spelling) | move(lesson: Pick) | both(Spelling, lesson: Pick)

fn change_word(edit book: Book, word: Int, change: WordChange) {
  if change is :correct(spelled) | :both(spelled, _) {
    do_work(edit book, :respell(word % 6, spelled))
  }

  if change is :move(to) | :both(_, to) { do_work(edit book, :move_word(word % 6, to)) }
}

// Each sentence that a line could have, with the word that it waits for.
fn causes(book: Book) -> List<Text> {
  book.sentences.values()
    .filter_map(each => {
      Cause { word, was, is_moved } = try sole_cause(book, each)
      "{each.text()} {name(book, word)} {was else ""} {is_moved}"
    })
    .sorted()
}

test "whatever came before, approvals that cross with a word's change give the lines that they would have given first" (
  earlier: [Work; 6],
  word: Pick,
  change: WordChange,
  is_passed_on: Bool,
) {
  set_time_limit(120s)
  var mine = small_book()
  for work in earlier { do_work(edit mine, work) }
  var theirs = download(edit mine)
  for each in theirs.sentences.values().filter(it => it.is_all_linked()) {
    make(edit theirs, :approve(each, "Sione"))
  }

  file = download(edit theirs)
  var in_turn = (preview(mine, file) catch :nothing_new { return }).after
  change_word(edit in_turn, word, change)
  change_word(edit mine, word, change)

  _ = bring_in(edit theirs, edit mine) catch :nothing_new { return }
  mine = preview(mine, if is_passed_on { download(edit theirs) } else { file }).after
  expect causes(mine) == causes(in_turn) and causes(theirs) == causes(in_turn)
}
