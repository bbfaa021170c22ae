// Three volunteers work at random on a small book, and pass files around. exchanges/ has the
// generators, the shared checks, and such tests of details, lines, comments and Undo.
import ../book { Book }
import ./exchanges/checks { check_end_up_equal, check_exchange, contents }
import ./exchanges/generators { Pick, Spelling, Who, Work, do_work, small_book, with_picks }
import ./work { bring_in, download, undone }

type Step =
  | work(Who, [Work; 2])
  | undo_after_download(Who, Work)
  | send(Who)
  | open(Who, file: Pick)
  | bring_in(Who, file: Pick, picks: [Bool; 3])

test "whatever is done and passed around, the rules hold, and an exchange ends with equal books" (
  steps: [Step; 14],
) {
  set_time_limit(120s)
  var books = List.filled(3, small_book()), files = List<Book>()
  for step in steps {
    match step {
      :work(who, works) => for work in works { do_work(edit books[who], work) }
      :undo_after_download(who, work) => {
        earlier = copy books[who]
        do_work(edit books[who], work)
        files.insert(0, download(edit books[who]))
        books[who] = undone(books[who], earlier)
      }
      :send(who) => files.insert(0, download(edit books[who]))
      :open(who, at) => books[who] = files.get(at) else continue
      :bring_in(who, at, picks) => {
        file = if at < 3 { download(edit books[at]) } else { files.get(at - 3) else continue }
        found = with_picks(books[who], file, picks) catch :nothing_new { continue }
        check_exchange(found, file)
        books[who] = found.after
      }
    }
  }

  check_end_up_equal(books[0], books[1])
}

// A word is added and then corrected, which is how a spelling comes to be listed but not linked.
test "a copy that's the only one with any work is taken as it is, with no clash" (
  added: Spelling,
  corrected: Spelling,
  works: [Work; 3],
) {
  set_time_limit(120s)
  var mine = small_book()
  var theirs = copy mine
  do_work(edit theirs, :add_word(added, 2, 0, true))
  do_work(edit theirs, :respell(3, corrected))
  for work in works { do_work(edit theirs, work) }
  clashes = bring_in(edit mine, edit theirs) catch :nothing_new { 0 }
  expect clashes == 0 and contents(mine) == contents(theirs)
}
